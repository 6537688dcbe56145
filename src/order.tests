import ./links { find_broken }
import ./samples { Sample, all_orders, cell, is_above }

expect has_each_once([2, 0, 1], 3)
expect not has_each_once([0, 1], 3) and not has_each_once([0, 1, 1], 3)

fn chosen(cells: [Summary]) -> List<Size> {
  choice = choose_order(cells, Set(), usual_search_limit)
  expect choice.unsettled.is_empty()
  choice.order
}

// The model works from the spec's words, and calls none of the program's code.

// The cells that a read depends on, in the order that they ran.
fn indicated(cells: [Summary], reader: Size, name: Str) -> List<Size> {
  limit = (cells[reader].counter else return [], reader)
  var times = List<(Size, Size)>()
  for index, cell in cells {
    time = (cell.counter else continue, index)
    if cell.writes.has(name) and time < limit { times.push(time) }
  }

  earlier = times.sorted().map(time => time.1)
  copy earlier[earlier.find_last_where(index => not cells[index].unsure.has(name)) else 0..]
}

// The reads that `order` gets wrong.
fn wrong_reads(cells: [Summary], order: [Size]) -> Set<(Size, Text)> {
  var wrong = Set<(Size, Text)>()
  for at, reader in order {
    for name in cells[reader].reads {
      wanted = indicated(cells, reader, name)
      above = order[..at].filter(index => cells[index].writes.has(name))
      if above.last_items(wanted.size) != wanted { wrong.add((reader, name)) }
    }
  }

  wrong
}

fn is_right(cells: [Summary], order: [Size]) -> Bool {
  for at, reader in order {
    counter = cells[reader].counter
    is_tied_below = order[..at].any(above => above > reader and cells[above].counter == counter)
    if counter is not none and is_tied_below { return false }
  }

  wrong_reads(cells, order).is_empty()
}

test "the order agrees with a model of the spec" (samples: List<Sample>) {
  cells = samples.map(sample => sample.summary())
  unchanged = List.filled_by(cells.size, index => Size(index))
  order = chosen(cells)
  expect order.sorted() == unchanged
  expect is_right(cells, order)
  expect (order == unchanged) == is_right(cells, unchanged)
}

test "so do the reads that are found to be broken" (samples: List<Sample>) {
  cells = samples.map(sample => sample.summary())
  unchanged = List.filled_by(cells.size, index => Size(index))
  broken = find_broken(cells, Set(), unchanged).map(link => (link.reader, link.name))
  expect Set.of(broken) == wrong_reads(cells, unchanged)
}

test "cells that may set a name come in the order that they ran, if another reads it" {
  cells = [cell(3, "a? ="), cell(2, "a? ="), cell(1, "a ="), cell(4, "= a")]
  expect chosen(cells) == [2, 1, 0, 3]
  expect chosen(cells[..3]) == [0, 1, 2]
}

test "a second pass moves nothing" (samples: List<Sample>) {
  cells = samples.map(sample => sample.summary())
  straightened = chosen(cells).map(index => cells[index])
  expect chosen(straightened).is_sorted()
}

// For each read with no link, the nearest definition above it in the file, and the reader.
fn definitions(cells: [Summary]) -> List<(Size, Size)> {
  var pairs = List<(Size, Size)>()
  for reader, summary in cells {
    for name in summary.reads {
      source = cells[..reader].find_last_where(above => above.writes.has(name)) else continue
      if indicated(cells, reader, name).is_empty() { pairs.push((source, reader)) }
    }
  }

  pairs
}

// Expects that no right order keeps all of the definitions that the chosen one does, and another.
fn expect_none_better(cells: [Summary], orders: [List<Size>]) {
  order = chosen(cells)
  pairs = definitions(cells)
  kept = pairs.filter(((source, reader)) => is_above(order, source, reader))
  if kept.size == pairs.size { return }

  for other in orders {
    also_kept = pairs.filter(((source, reader)) => is_above(other, source, reader))
    is_better = also_kept.size > kept.size and kept.all(pair => also_kept.has(pair))
    expect not (is_better and is_right(cells, other))
  }
}

test "a definition stays above a read with no link, if any order allows it" (samples: [Sample; 6]) {
  expect_none_better(samples.map(sample => sample.summary()), all_orders(6))
}

test "that holds for every notebook of three cells and two names" {
  names = ["", "a", "b", "a b"]
  lines = names.flat_map(writes => names.map(reads => "{writes} = {reads}"))
  counters = each(all_orders(3))
  orders = all_orders(3)
  for top in lines {
    for middle in lines {
      for bottom in lines {
        cells = [cell(counters[0], top), cell(counters[1], middle), cell(counters[2], bottom)]
        expect_none_better(cells, orders)
      }
    }
  }
}
