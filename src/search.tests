import ./links { edge_of, find_links, honors, run_order }
import ./samples { Sample, all_orders, cell, is_above }

fn search(cells: [Summary], above: Size, below: Size, limit: Int = 1_000_000) -> Outcome {
  var budget = limit
  links = find_links(cells, Set.of(["d"]))
  supplies = links.filter_map(edge_of)
  find_order(cells, links, run_order(cells), supplies, Edge { above, below }, edit budget)
}

test "a writer that has to be above a reader goes above its source too" {
  cells = [cell(1, "a ="), cell(3, "a ="), cell(2, "= a")]
  expect search(cells, 1, 2) == :found([1, 0, 2])
  expect search(cells, 1, 2, limit: 5) == :gave_up
}

test "a writer can't go above a reader if it needs that reader's source" {
  expect search([cell(1, "a b ="), cell(3, "a = b"), cell(2, "= a")], 1, 2) is :impossible(_)
}

test "choices that aren't to blame aren't tried again" {
  // Pulling cell 62 up takes 20 writers along, and there are two places for each.
  var cells = List<Summary>(), needs = ""
  for n in 0..20 {
    cells.append([cell(1, "t{n} ="), cell(3, "= t{n}"), cell(4, "t{n} u{n} =")])
    needs.add(" u{n}")
  }

  cells.append([cell(1, "a b ="), cell(2, "x ="), cell(9, "a = b{needs}"), cell(5, "= a x")])
  cells.append(List.filled(30, cell(3, "= x")))
  expect search(cells, 62, 61, limit: 100_000) is :impossible(_)
}

type Index = Size where it < 5

test "an order is found exactly if there is one" (
  samples: [Sample; 5],
  above: Index,
  below: Index,
) {
  if above == below { return }
  cells = samples.map(sample => sample.summary())
  links = find_links(cells, Set.of(["d"]))
  good =
    all_orders(5).filter(order => is_above(order, above, below) and honors(cells, order, links))
  outcome = search(cells, above, below)
  expect if outcome is :found(order) {
    good.has(order)
  } else {
    outcome is :impossible(_) and good.is_empty()
  }
}
