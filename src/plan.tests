import ./links { find_links, honors }
import ./samples { Sample, cell }
import ./wishes { find_hints }

fn planned(cells: [Summary], given: Set<Text> = Set()) -> List<Size> {
  links = find_links(cells, given)
  propose(cells, links, find_hints(cells, links).filter_map(edge_of))
}

test "a writer that comes between a source and its reader moves out" {
  expect planned([cell(1, "a ="), cell(3, "a ="), cell(2, "= a")]) == [0, 2, 1]
}

test "sections that reuse a name keep their order, though they ran the other way round" {
  expect planned([cell(3, "t ="), cell(4, "= t"), cell(2, "= t"), cell(1, "t =")]) == [0, 1, 3, 2]
  expect planned([cell(3, "t ="), cell(1, "t ="), cell(4, "= t"), cell(2, "= t")]) == [0, 2, 1, 3]
}

test "sections that reuse a name swap if the upper one needs the lower one's result" {
  cells = [cell(3, "t ="), cell(4, "= t a"), cell(1, "t ="), cell(2, "a = t")]
  expect planned(cells) == [2, 3, 0, 1]
}

test "cells that only share a scratch name don't drag each other along" {
  cells = [
    cell(5, "t = a"),
    cell(3, "t ="),
    cell(2, "t ="),
    cell(1, "t a ="),
    cell(6, "t ="),
    cell(7, "= t"),
  ]
  expect planned(cells) == [3, 0, 1, 2, 4, 5]
}

test "a cell that never ran can't overwrite what another needs" {
  expect planned([cell(1, "a ="), cell(none, "a ="), cell(2, "= a")]) == [0, 2, 1]
}

test "a read without a link keeps the definition that's above it" {
  // The cell that sets `a` was run again, after the one that reads it.
  expect planned([cell(3, "= b"), cell(5, "a ="), cell(2, "b = a")]) == [1, 2, 0]
  expect planned([cell(3, "a = b c"), cell(none, "= a"), cell(1, "b ="), cell(2, "c =")])
    == [2, 3, 0, 1]
}

test "a link wins over a definition that's above a read with no link" {
  expect planned([cell(2, "a = b"), cell(1, "b = a")]) == [1, 0]
}

test "every proposal has each cell once, and honors the links" (samples: List<Sample>) {
  cells = samples.map(sample => sample.summary())
  links = find_links(cells, Set.of(["d"]))
  backward =
    propose_from(file_order(cells.size).reversed(), cells, links, []) else panic("it's small")
  for order in [planned(cells, Set.of(["d"])), backward] {
    expect order.sorted() == List.filled_by(cells.size, index => index)
    expect honors(cells, order, links)
  }
}
