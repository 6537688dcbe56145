import ./samples { cell }

test "a missing read's rerun cell is the only other that may set the name" {
  (reads, sets) = (cell(2, each("= a", "a = a")), cell(3, each("a =", "a? =")))
  expect find_reruns([reads, sets], Set()) == [Link { reader: 0, name: "a", source: 1 }]
  expect find_reruns([sets, reads], Set()) == [Link { reader: 1, name: "a", source: 0 }]
}

test "a read has no rerun cell if a second cell may set the name, even one that never ran" {
  second = cell(each(1, 9, none), each("a =", "a? ="))
  expect find_reruns([cell(2, "= a"), cell(3, "a ="), second], Set()).is_empty()
}

test "a read has a rerun cell only if both have run, and the rerun cell later" {
  expect find_reruns([cell(2, "= a"), cell(each(1, 2, none), "a =")], Set()).is_empty()
  expect find_reruns([cell(none, "= a"), cell(3, "a =")], Set()).is_empty()
}

test "a read that isn't missing has no rerun cell" {
  filled = Summary { ..cell(2, "a? = a"), filled_reads: Set.of(["a"]) }
  expect find_reruns([filled, cell(3, "a =")], Set()).is_empty()
  expect find_reruns([cell(2, "= a b.c"), cell(3, "a b.c =")], Set.of(["a"])).is_empty()
}
