import ./links { find_broken }
import ./reruns { find_reruns }
import ./samples { Sample, all_orders, cell, is_above }

expect has_each_once([2, 0, 1], 3)
expect not has_each_once([0, 1], 3) and not has_each_once([0, 1, 1], 3)

fn chosen(cells: [Summary], allows_reruns: Bool = false) -> List<Size> {
  reruns: List<Link> = if allows_reruns { find_reruns(cells, Set()) } else { [] }
  choice = choose_order(cells, Set(), reruns, usual_search_limit)
  expect choice.given_up.is_empty()
  choice.order
}

// The model works from the spec's words, and calls none of the program's code.

// The cells that a read depends on, in the order that they ran.
fn indicated(cells: [Summary], reader: Size, name: Str) -> List<Size> {
  limit = (cells[reader].counter else return [], reader)
  var times = List<(Size, Size)>()
  for index, cell in cells {
    time = (cell.counter else continue, index)
    if cell.writes.has(name) and time < limit { times.push(time) }
  }

  earlier = times.sorted().map(time => time.1)
  copy earlier[earlier.find_last_where(index => not cells[index].unsure.has(name)) else 0..]
}

// The reads that `order` gets wrong.
fn wrong_reads(cells: [Summary], order: [Size]) -> Set<(Size, Text)> {
  var wrong = Set<(Size, Text)>()
  for at, reader in order {
    for name in cells[reader].reads {
      wanted = indicated(cells, reader, name)
      above = order[..at].filter(index => cells[index].writes.has(name))
      if above.last_items(wanted.size) != wanted { wrong.add((reader, name)) }
    }
  }

  wrong
}

fn is_right(cells: [Summary], order: [Size]) -> Bool {
  for at, reader in order {
    counter = cells[reader].counter
    is_tied_below = order[..at].any(above => above > reader and cells[above].counter == counter)
    if counter is not none and is_tied_below { return false }
  }

  wrong_reads(cells, order).is_empty()
}

test "the order agrees with a model of the spec" (samples: List<Sample>) {
  cells = samples.map(sample => sample.summary())
  unchanged = List.filled_by(cells.size, index => Size(index))
  order = chosen(cells)
  expect order.sorted() == unchanged
  expect is_right(cells, order)
  expect (order == unchanged) == is_right(cells, unchanged)
}

test "the reads that are found to be broken agree with a model of the spec" (
  samples: List<Sample>,
) {
  cells = samples.map(sample => sample.summary())
  unchanged = List.filled_by(cells.size, index => Size(index))
  broken = find_broken(cells, Set(), unchanged).map(link => (link.reader, link.name))
  expect Set.of(broken) == wrong_reads(cells, unchanged)
}

test "cells that may set a name come in the order that they ran, if another reads it" {
  cells = [cell(3, "a? ="), cell(2, "a? ="), cell(1, "a ="), cell(4, "= a")]
  expect chosen(cells) == [2, 1, 0, 3]
  expect chosen(cells[..3]) == [0, 1, 2]
}

test "a second pass moves nothing" (samples: List<Sample>) {
  cells = samples.map(sample => sample.summary())
  straightened = chosen(cells).map(index => cells[index])
  expect chosen(straightened).is_sorted()
}

// For each read with no link, the nearest definition above it in the file, and the reader.
fn definitions(cells: [Summary]) -> List<(Size, Size)> {
  var pairs = List<(Size, Size)>()
  for reader, summary in cells {
    for name in summary.reads {
      source = cells[..reader].find_last_where(above => above.writes.has(name)) else continue
      if indicated(cells, reader, name).is_empty() { pairs.push((source, reader)) }
    }
  }

  pairs
}

// Expects that no right order keeps all of the definitions that the chosen one does, and another.
fn expect_none_better(cells: [Summary], orders: [List<Size>]) {
  order = chosen(cells)
  pairs = definitions(cells)
  kept = pairs.filter(((source, reader)) => is_above(order, source, reader))
  if kept.size == pairs.size { return }

  for other in orders {
    also_kept = pairs.filter(((source, reader)) => is_above(other, source, reader))
    is_better = also_kept.size > kept.size and kept.all(pair => also_kept.has(pair))
    expect not (is_better and is_right(cells, other))
  }
}

test "a definition stays above a read with no link, if any order allows it" (samples: [Sample; 6]) {
  expect_none_better(samples.map(sample => sample.summary()), all_orders(6))
}

// Every notebook of three cells and two names that has these counters.
fn small_notebooks(counters: [Size]) -> List<List<Summary>> {
  names = ["", "a", "b", "a b"]
  lines = names.flat_map(writes => names.map(reads => "{writes} = {reads}"))
  var notebooks = List<List<Summary>>()
  for top in lines {
    for middle in lines {
      for bottom in lines {
        notebooks.push([
          cell(counters[0], top),
          cell(counters[1], middle),
          cell(counters[2], bottom),
        ])
      }
    }
  }

  notebooks
}

test "a definition stays above its read in each three-cell notebook that allows it" {
  orders = all_orders(3)
  for cells in small_notebooks(each(orders)) { expect_none_better(cells, orders) }
}

// For each read that has a rerun cell, that cell and the reader.
fn rerun_pairs(cells: [Summary]) -> List<(Size, Size)> {
  var pairs = List<(Size, Size)>()
  for reader, summary in cells {
    counter = summary.counter else continue
    for name in summary.reads {
      others = List
        .filled_by(cells.size, index => Size(index))
        .filter(other => other != reader and cells[other].writes.has(name))
      if others is [only] and cells[only].counter is some(later) and later > counter {
        pairs.push((only, reader))
      }
    }
  }

  pairs
}

fn kept_by(order: [Size], pairs: [(Size, Size)]) -> Set<(Size, Size)> {
  Set.of(pairs.filter(((source, reader)) => is_above(order, source, reader)))
}

// Expects a right order, to which no other adds a rerun cell, or a definition at no such cost.
fn expect_reruns_first(cells: [Summary], orders: [List<Size>]) {
  order = chosen(cells, allows_reruns: true)
  expect is_right(cells, order)
  expect chosen(order.map(index => cells[index]), allows_reruns: true).is_sorted()

  reruns = rerun_pairs(cells)
  for pairs in [copy reruns, reruns + definitions(cells)] {
    kept = kept_by(order, pairs)
    if kept == Set.of(pairs) { continue }
    for other in orders {
      also_kept = kept_by(other, pairs)
      expect not (also_kept.size > kept.size and also_kept.has_all(kept) and is_right(cells, other))
    }
  }

  unchanged = order.sorted()
  if is_right(cells, unchanged) and order != unchanged {
    (before, after) = (kept_by(unchanged, reruns), kept_by(order, reruns))
    expect after.size > before.size and after.has_all(before)
  }
}

test "a rerun cell goes above its read, if any order allows it" (samples: [Sample; 5]) {
  expect_reruns_first(samples.map(sample => sample.summary()), all_orders(5))
}

test "a rerun cell goes above its read in each three-cell notebook that allows it" {
  orders = all_orders(3)
  for cells in small_notebooks(each(orders)) { expect_reruns_first(cells, orders) }
}

test "a rerun cell goes above its read even if that costs another read its definition" {
  // Cell [2]'s `a` has two cells that may set it, so the one above it is no rerun cell.
  cells = [cell(5, "a = c"), cell(2, "b = a"), cell(7, "c = b"), cell(9, "a =")]
  expect chosen(cells) == [0, 1, 2, 3]
  expect chosen(cells, allows_reruns: true) == [1, 2, 0, 3]
}

// The fewest cells to drag. The rest are the most that keep their order.
fn dragged(order: [Size]) -> Int {
  var longest = List<Int>()  // The most that keep their order, of those up to each cell.
  for at, index in order {
    before = List.filled_by(at, above => if order[above] < index { longest[above] } else { 0 })
    longest.push(1 + (before.max() else 0))
  }

  order.size - (longest.max() else 0)
}

test "if sorting by counter is right, another order has to drag fewer cells" (
  samples: [Sample; 6],
  allows_reruns: Bool,
) {
  cells = samples.map(sample => Summary { ..sample.summary(), counter: sample.counter })
  sorted = List.filled_by(6, index => Size(index)).sorted_by(index => cells[index].counter else 0)

  // Sorting puts no definition above a read with no link, so it's wrong if another order can.
  pairs = definitions(cells) + if allows_reruns { rerun_pairs(cells) } else { [] }
  order = chosen(cells, allows_reruns)
  expect order == sorted or dragged(order) < dragged(sorted) or not kept_by(order, pairs).is_empty()
}

test "dragging fewer cells doesn't cost a never-run cell the definition that it would get" {
  cells = [cell(2, "= a"), cell(3, "="), cell(none, "a? = a"), cell(0, "a ="), cell(5, "= a")]
  expect is_above(chosen(cells), 3, 2)
}

type Line = sets | changes | reads | other
type Extra = never_ran | run_again | imports
type Slot = Size where it < 9

test "a misplaced cell goes back, whatever never-run and rerun cells are elsewhere" (
  lines: [Line; 8],
  from: Slot,
  to: Slot,
  extras: [(Extra, Slot)?; 3],
) {
  var cells: List<Summary> = [cell(0, "df =")]
  for at, line in lines {
    cells.push(cell(Size(at + 1), match line {
      :sets => "df = pd"
      :changes => "df = df"
      :reads => "= df"
      :other => "="
    }))
  }

  cells.insert(to, cells.remove(from))
  alone = chosen(cells).map(index => cells[index].counter else 0)
  expect alone.is_sorted() or alone == cells.map(each => each.counter else 0)

  for at, extra in extras {
    (kind, slot) = extra else continue
    cells.insert(slot, match kind {
      :never_ran => cell(none, "x =")
      :run_again => cell(Size(20 + at), "y =")
      :imports => cell(Size(20 + at), if at == 0 { "pd =" } else { "np =" })
    })
  }

  // If `pd` is imported too low for that order, one that drags just one cell drags fewer.
  order = chosen(cells, allows_reruns: true)
  is_too_low = rerun_pairs(cells).any(((source, reader)) => {
    cells[..source].any(
      above => above.counter is some(n) and (cells[reader].counter else 0) <= n < 20
    )
  })

  counters = order.filter_map(index => cells[index].counter)
  expect counters.filter(counter => counter < 20) == alone or (is_too_low and dragged(order) == 1)
}
