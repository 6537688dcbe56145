// Finds the reads of a name that has been set, but has no value by then.
import ./analysis { Analysis }
import ./chains { has_run, is_order }
import ./links { run_order }
import ./meaning { gets, is_run_order, may_fill, needs_value, place, ran_before, sets, surely_sets }
import ./missing { can_be_missing }
import ./summary { Summary }

spec fn removes(cells: [Summary], cell: Int, name: Str) -> Bool {
  surely_sets(cells, cell, name) and not may_fill(cells, cell, name)
}

// Whether `a` comes before `b`, for a read by `reader`. If that never ran, `order` decides.
spec fn precedes(cells: [Summary], order: [Size], reader: Size, a: Size, b: Size) -> Bool {
  if has_run(cells, reader) { ran_before(cells, a, b) } else { place(order, a) < place(order, b) }
}

// Whether the header or an earlier cell may have left a value in the name, that none has surely
// removed since.
spec fn may_have_value(analysis: Analysis, order: [Size], reader: Size, name: Str) -> Bool {
  cells = analysis.cells
  (analysis.given.has(name) and not analysis.unfilled_by_header.has(name) and every other: Size {
    not (removes(cells, other, name) and precedes(cells, order, reader, other, reader))
  })
    or any source: Size {
      may_fill(cells, source, name)
        and precedes(cells, order, reader, source, reader)
        and every other: Size {
          not (removes(cells, other, name)
            and precedes(cells, order, reader, source, other)
            and precedes(cells, order, reader, other, reader))
        }
    }
}

// Whether the cell reads the name where neither it nor anything before it can have left a value.
pub spec fn finds_no_value(analysis: Analysis, order: [Size], reader: Size, name: Str) -> Bool {
  reader < analysis.cells.size
    and needs_value(analysis.given, name)
    and (analysis.cells[reader].removed_reads.has(name)
      or (gets(analysis.cells, reader, name)
        and not analysis.cells[reader].filled_reads.has(name)
        and not may_have_value(analysis, order, reader, name)))
}

spec fn has_been_set(analysis: Analysis, order: [Size], reader: Size, name: Str) -> Bool {
  analysis.given.has(name) or any other: Size {
    sets(analysis.cells, other, name) and precedes(analysis.cells, order, reader, other, reader)
  }
}

// Whether it finds no value even though the name has been set.
pub spec fn is_deleted(analysis: Analysis, order: [Size], reader: Size, name: Str) -> Bool {
  opaque
  finds_no_value(analysis, order, reader, name)
    and (analysis.cells[reader].removed_reads.has(name)
      or has_been_set(analysis, order, reader, name))
}

// Whether the name may have a value once the first `count` cells of `sequence` have run, or none if
// it hasn't been set.
spec fn value_after(analysis: Analysis, sequence: [Size], count: Int, name: Str) -> Bool? {
  if count <= 0 or count > sequence.size {
    return if analysis.given.has(name) { not analysis.unfilled_by_header.has(name) } else { none }
  }

  (cell, before) = (sequence[count - 1], value_after(analysis, sequence, count - 1, name))
  if not sets(analysis.cells, cell, name) { return before }
  may_fill(analysis.cells, cell, name)
    or (before is some(true) and not removes(analysis.cells, cell, name))
}

proof fn value_by_place(analysis: Analysis, sequence: [Size], count: Int, name: Str) {
  require 0 <= count <= sequence.size
  claim (value_after(analysis, sequence, count, name) is not none)
    == (analysis.given.has(name) or any at in 0..count { sets(analysis.cells, sequence[at], name) })
  claim (value_after(analysis, sequence, count, name) is some(true))
    == ((analysis.given.has(name)
        and not analysis.unfilled_by_header.has(name)
        and every at in 0..count { not removes(analysis.cells, sequence[at], name) })
      or any at in 0..count {
        may_fill(analysis.cells, sequence[at], name)
          and every later in at + 1..count { not removes(analysis.cells, sequence[later], name) }
      })

  if count > 0 { value_by_place(analysis, sequence, count - 1, name) }
}

// Whether `sequence` has the cells that precede the one at `at` above it, in their order.
spec fn leads_up_to(cells: [Summary], order: [Size], sequence: [Size], at: Int) -> Bool {
  0 <= at < sequence.size
    and (every cell: Size {
      if cell < cells.size and precedes(cells, order, sequence[at], cell, sequence[at]) {
        any above in 0..at { sequence[above] == cell }
      }
    })
    and every a in 0..=at {
      every b in 0..=at {
        precedes(cells, order, sequence[at], sequence[a], sequence[b]) == (a < b)
      }
    }
}

proof fn value_at_read(analysis: Analysis, order: [Size], sequence: [Size], at: Int, name: Str) {
  require leads_up_to(analysis.cells, order, sequence, at)
  claim (value_after(analysis, sequence, at, name) is not none)
    == has_been_set(analysis, order, sequence[at], name)
  claim (value_after(analysis, sequence, at, name) is some(true))
    == may_have_value(analysis, order, sequence[at], name)

  value_by_place(analysis, sequence, at, name)
}

// Takes whether each name that's been set may have a value, and brings that past the cell.
fn step_past(edit has_value: Map<Text, Bool>, cell: Summary) {
  claim every name: Text {
    has_value.get(name) == stepped((old has_value).get(name), cell, cell.writes, name)
  }

  for at, name in cell.writes {
    invariant every each: Text {
      has_value.get(each) == stepped((old has_value).get(each), cell, cell.writes[..at], each)
    }

    edit value = has_value.get_or_insert(name, false)
    value = not cell.unfilled_writes.has(name) or (value and cell.unsure.has(name))
  }
}

spec fn stepped(before: Bool?, cell: Summary, writes: [Text], name: Text) -> Bool? {
  if not writes.has(name) { return before }
  not cell.unfilled_writes.has(name) or (before is some(true) and cell.unsure.has(name))
}

// The names that the cell reads after their values were removed.
fn deleted_in(analysis: Analysis, cell: Summary, has_value: Map<Text, Bool>) -> List<Text> {
  claim every name: Text {
    result.has(name)
      == (needs_value(analysis.given, name)
        and (cell.removed_reads.has(name)
          or (cell.reads.has(name)
            and not cell.filled_reads.has(name)
            and has_value.get(name) is some(false))))
  }

  var names = cell.removed_reads.keys()
  for name in cell.reads {
    invariant every each: Text {
      names.has(each)
        == (cell.removed_reads.has(each)
          or (cell.reads.has(each)
            and not _rest.has(each)
            and not cell.filled_reads.has(each)
            and has_value.get(each) is some(false)))
    }

    if has_value.get(name) is some(false) and not cell.filled_reads.has(name) { names.push(name) }
  }

  names.filter(name => can_be_missing(analysis.given, name))
}

// Returns such reads by the cells that `have_run`, or else by the others. `sequence` has the order
// that counts for those.
fn deleted_along(
  analysis: Analysis,
  sequence: [Size],
  have_run: Bool,
  order: ProofOnly<[Size]>,
) -> Set<(Size, Text)> {
  proved require every at, cell in sequence {
    if has_run(analysis.cells, cell) == have_run {
      leads_up_to(analysis.cells, order, sequence, at)
    }
  }

  claim every reader: Size, name: Text {
    result.has((reader, name))
      == (sequence.has(reader)
        and has_run(analysis.cells, reader) == have_run
        and is_deleted(analysis, order, reader, name))
  }

  var deleted = Set<(Size, Text)>()
  var has_value =
    Map.of(analysis.given.keys(), name => (name, not analysis.unfilled_by_header.has(name)))
  for at, reader in sequence {
    invariant every name: Text {
      has_value.get(name) == value_after(analysis, sequence, at, name)
    }

    invariant every done: Size, name: Text {
      deleted.has((done, name))
        == (sequence[..at].has(done)
          and has_run(analysis.cells, done) == have_run
          and is_deleted(analysis, order, done, name))
    }

    cell = analysis.cells[reader]
    if (cell.counter is not none) == have_run {
      names = deleted_in(analysis, cell, has_value)
      prove every name: Text { names.has(name) == is_deleted(analysis, order, reader, name) } by {
        value_at_read(analysis, order, sequence, at, name)
      }

      deleted.extend(names.map(name => (reader, name)))
    }

    step_past(edit has_value, cell)
  }

  deleted
}

// Returns the cell and the name of each such read.
pub fn find_deleted(analysis: Analysis, order: [Size]) -> Set<(Size, Text)> {
  proved require is_order(analysis.cells, order)
  claim every reader: Size, name: Text {
    result.has((reader, name)) == is_deleted(analysis, order, reader, name)
  }

  as_run = run_order(analysis.cells)
  prove is_run_order(analysis.cells, as_run)
  deleted_along(analysis, as_run, true, proof_only(order))
    .union(deleted_along(analysis, order, false, proof_only(order)))
}
