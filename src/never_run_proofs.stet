// Proves when the order makes no difference to a never-run cell. None of this runs.
part of never_run

// If no order gives a never-run cell more to do, an order that's right for the input is right.
pub proof fn same_calls_spoil_nothing(after: Analysis, before: Analysis, order: [Size]) {
  require has_calls_from(after, before, order), are_seen(after.cells, before)
  require has_counters_of(after.cells, before.cells)
  require not depends_on_order(before), before.honors_links(order)
  claim after.honors_links(order)
  claim every cell: Size, name: Text {
    if gets(after.cells, cell, name) { gets(before.cells, cell, name) }
  }

  prove every reader: Size, name: Text, source: Size {
    depends_on(after.cells, reader, name, source) == depends_on(before.cells, reader, name, source)
  }

  prove every reader: Size, name: Text {
    if is_supplied(before.cells, before.given, order, reader, name) {
      is_supplied(after.cells, before.given, order, reader, name)
    }
  }
}

proof fn same_without_functions(before: Analysis, order: [Size], moved: Analysis, cell: Size) {
  require before.is_summed_up(), before.definitions.has_no_function()
  require is_real_order(before, order, moved), cell < before.cells.size
  claim every name: Text {
    gets(moved.cells, place(order, cell), name) == gets(before.cells, cell, name)
      and sets(moved.cells, place(order, cell), name) == sets(before.cells, cell, name)
  }

  at = Size(place(order, cell))
  prove moved.definitions.has_no_function()
  here = Held { definitions: before.definitions, cell }
  there = Held { definitions: moved.definitions, cell: at }
  prove every name: Text, inner: Use { not here.holds(name, inner) }
  prove every name: Text, inner: Use { not there.holds(name, inner) }
  code = before.definitions.cells[cell]
  functions.same_functions_same_uses(code.used.steps, here, there)
  prove sums_up(before.cells[cell], code.counter, code.used, here)
  prove sums_up(moved.cells[at], code.counter, code.used, there)
}

// This keeps `depends_on_order` from becoming true of every notebook with a never-run cell, which
// would empty the claims that make an exception for it.
pub proof fn only_functions_depend_on_order(before: Analysis) {
  require before.is_summed_up(), before.definitions.has_no_function()
  claim not depends_on_order(before)

  prove every order: List<Size>, moved: Analysis, cell: Size, name: Text {
    if is_real_order(before, order, moved) and cell < before.cells.size {
      gets(moved.cells, place(order, cell), name) == gets(before.cells, cell, name)
        and sets(moved.cells, place(order, cell), name) == sets(before.cells, cell, name)
    }
  } by {
    same_without_functions(before, order, moved, cell)
  }
}
