// Finds the reads of a name that has been set, but has no value by then.
import ./analysis { Analysis }
import ./builtins
import ./chains { has_run, is_order }
import ./links { Summary, run_order }
import ./meaning { gets, is_run_order, may_fill, place, ran_before, sets, surely_sets }

spec fn removes(cells: [Summary], cell: Int, name: Str) -> Bool {
  surely_sets(cells, cell, name) and not may_fill(cells, cell, name)
}

// Whether `a` comes before `b`, for a read by `reader`. If that never ran, `order` decides.
spec fn precedes(cells: [Summary], order: [Size], reader: Size, a: Size, b: Size) -> Bool {
  if has_run(cells, reader) { ran_before(cells, a, b) } else { place(order, a) < place(order, b) }
}

// Whether the header or an earlier cell may have left a value in the name, that none has surely
// removed since.
spec fn may_have_value(found: Analysis, order: [Size], reader: Size, name: Str) -> Bool {
  cells = found.cells
  (found.given.has(name) and not found.emptied_by_header.has(name) and every other: Size {
    not (removes(cells, other, name) and precedes(cells, order, reader, other, reader))
  })
    or any source: Size {
      may_fill(cells, source, name)
        and precedes(cells, order, reader, source, reader)
        and every other: Size {
          not (removes(cells, other, name)
            and precedes(cells, order, reader, source, other)
            and precedes(cells, order, reader, other, reader))
        }
    }
}

// A dotted name may be any attribute, and a builtin is back once the name is deleted.
fn needs_value(found: Analysis, name: Str) -> Bool {
  not name.has('.') and not (builtins.names.has(name) and found.given.has(name))
}

// Whether the cell reads the name where neither it nor anything before it can have left a value.
pub spec fn finds_no_value(found: Analysis, order: [Size], reader: Size, name: Str) -> Bool {
  reader < found.cells.size
    and needs_value(found, name)
    and (found.cells[reader].lacks.has(name)
      or (gets(found.cells, reader, name)
        and not found.cells[reader].excused.has(name)
        and not may_have_value(found, order, reader, name)))
}

// Whether that's so even though the name has been set.
pub spec fn is_deleted(found: Analysis, order: [Size], reader: Size, name: Str) -> Bool {
  finds_no_value(found, order, reader, name)
    and (found.cells[reader].lacks.has(name) or found.given.has(name) or any other: Size {
      sets(found.cells, other, name) and precedes(found.cells, order, reader, other, reader)
    })
}

// Takes whether each name that's been set may have a value, and brings that past the cell.
fn step_past(edit has_value: Map<Text, Bool>, cell: Summary) {
  for name in cell.writes {
    edit value = has_value.get_or_insert(name, false)
    value = not cell.emptied.has(name) or (value and cell.unsure.has(name))
  }
}

// The names that the cell reads after their values were removed.
fn deleted_in(found: Analysis, cell: Summary, has_value: Map<Text, Bool>) -> List<Text> {
  unfilled =
    cell.reads.filter(name => has_value.get(name) is some(false) and not cell.excused.has(name))
  unfilled.union(cell.lacks).keys().filter(name => needs_value(found, name))
}

// Returns such reads by the cells that `have_run`, or else by the others, if all run in `order`.
fn deleted_along(found: Analysis, order: [Size], have_run: Bool) -> Set<(Size, Text)> {
  var deleted = Set<(Size, Text)>()
  var has_value = Map.of(found.given.keys(), name => (name, not found.emptied_by_header.has(name)))
  for reader in order {
    cell = found.cells[reader]
    if (cell.counter is not none) == have_run {
      deleted.extend(deleted_in(found, cell, has_value).map(name => (reader, name)))
    }

    step_past(edit has_value, cell)
  }

  deleted
}

// Returns the cell and the name of each such read.
pub fn find_deleted(found: Analysis, order: [Size]) -> Set<(Size, Text)> {
  proved require is_order(found.cells, order)
  claim every reader: Size, name: Text {
    result.has((reader, name)) == is_deleted(found, order, reader, name)
  }

  deleted_along(found, run_order(found.cells), true).union(deleted_along(found, order, false))
}
