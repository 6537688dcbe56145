import ./missing { find_missing }
import ./samples { cell }

test "a read comes from the last writer that ran before it" {
  cells = [cell(9, "a ="), cell(7, "= a"), cell(5, "a ="), cell(2, "a ="), cell(none, "a =")]
  expect find_links(cells, Set()) == [Link { reader: 1, name: "a", source: 2 }]
}

test "an update reads the version before its own" {
  cells = [cell(2, "a = a"), cell(1, "a ="), cell(3, "= a")]
  expect find_links(cells, Set())
    == [Link { reader: 0, name: "a", source: 1 }, Link { reader: 2, name: "a", source: 0 }]
}

test "of two cells with one counter, the upper ran first" {
  expect run_order([cell(none, ""), cell(4, ""), cell(4, ""), cell(0, "")]) == [3, 1, 2, 0]
}

test "the counters give no link to a missing definition, or to a cell that never ran" {
  expect find_links([cell(2, "a ="), cell(1, "= a b"), cell(none, "= a")], Set()).is_empty()
}

test "a given name has to be read before a later cell replaces it" {
  cells = [cell(2, "sum ="), cell(1, "= sum")]
  links = find_links(cells, Set.of(["sum"]))
  expect links == [Link { reader: 1, name: "sum", source: none }]
  expect honors(cells, [1, 0], links) and not honors(cells, [0, 1], links)
}

test "a link isn't honored if its source is below, is overwritten or is left out" {
  cells = [cell(1, "a ="), cell(2, "= a"), cell(3, "a =")]
  links = find_links(cells, Set())
  expect honors(cells, each([0, 1, 2], [2, 0, 1]), links)
  expect not honors(cells, each([1, 0, 2], [0, 2, 1], [2, 1, 1], [0, 2, 2]), links)
}

test "a read is linked back through each cell that may have set the name, to one that surely did" {
  cells = [cell(1, "a? ="), cell(2, "a ="), cell(3, "a? ="), cell(4, "= a"), cell(5, "a? =")]
  expect find_links(cells, Set())
    == [Link { reader: 2, name: "a", source: 1 }, Link { reader: 3, name: "a", source: 2 }]
}

test "if no cell surely set a name, only a given value needs to be kept from later cells" {
  cells = [cell(3, "a ="), cell(1, "a? ="), cell(2, "= a")]
  expect find_broken(cells, Set(), [0, 1, 2]).is_empty()
  expect find_broken(cells, Set.of(["a"]), [0, 1, 2]) == [Link { reader: 2, name: "a", source: 1 }]
  expect find_missing(cells, Set(), [0, 1, 2]).is_empty()
}
