import ./samples { Sample }

expect has_each_once([2, 0, 1], 3)
expect not has_each_once([0, 1], 3) and not has_each_once([0, 1, 1], 3)

// The model works from the spec's words, and calls none of the program's code.

// The cell that the counters point to.
fn indicated(cells: [Summary], reader: Size, name: Str) -> Size? {
  limit = (try cells[reader].counter, reader)
  var best: (Size, Size)? = none
  for index, cell in cells {
    time = (cell.counter else continue, index)
    if cell.writes.has(name) and time < limit and time >= (best else time) { best = time }
  }

  (try best).1
}

fn is_right(cells: [Summary], order: [Size]) -> Bool {
  for at, reader in order {
    for name in cells[reader].reads {
      wanted = indicated(cells, reader, name) else continue
      if order[..at].last_where(above => cells[above].writes.has(name)) != wanted { return false }
    }
  }

  true
}

test "the order agrees with a model of the spec" (samples: List<Sample>) {
  cells = samples.map(sample => sample.summary())
  unchanged = List.filled_by(cells.size, index => Size(index))
  order = choose_order(cells, Set())
  expect order.sorted() == unchanged
  expect is_right(cells, order)
  expect (order == unchanged) == is_right(cells, unchanged)
}
