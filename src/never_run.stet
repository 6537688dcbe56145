// Allows for the calls that never-run cells make.
//
// Such a cell calls whichever functions end up above it, so what it reads and changes depends on
// the order, which in turn has to allow for that.
import ./analysis { Analysis }
import ./arrange { places_in }
import ./chains { has_run, is_order, is_supplied }
import ./definitions { Definitions, Held }
import ./effects { Use }
import ./functions
import ./meaning { depends_on, gets, place, sets }
import ./reordering { is_reordered, reordered }
import ./summary { Summary, sums_up }

part never_run_proofs

// What an order is chosen for: the cells' summaries, and the names that exist before any runs.
pub data Basis { cells: Frozen<List<Summary>>, given: Set<Text> }

// No variable has this name. If it's given, a cell that sets it has to be below all that read it.
const barrier = ""

// Whether `order` has each of the notebook's cells once, and `moved` is its analysis in that order.
spec fn is_real_order(before: Analysis, order: [Size], moved: Analysis) -> Bool {
  is_order(before.cells, order) and is_reordered(moved, before, order)
}

// Whether some order of the notebook has the cell read the name.
spec fn may_get(before: Analysis, cell: Size, name: Str) -> Bool {
  opaque
  any order: List<Size>, moved: Analysis {
    is_real_order(before, order, moved) and gets(moved.cells, place(order, cell), name)
  }
}

// Whether some order has it set the name.
spec fn may_set(before: Analysis, cell: Size, name: Str) -> Bool {
  opaque
  any order: List<Size>, moved: Analysis {
    is_real_order(before, order, moved) and sets(moved.cells, place(order, cell), name)
  }
}

// Whether some order has a never-run cell read or set a name that it doesn't in the input. This
// compares names, since two summaries that say the same can differ in how they list them.
pub spec fn depends_on_order(before: Analysis) -> Bool {
  opaque
  any cell: Size, name: Text {
    cell < before.cells.size
      and not has_run(before.cells, cell)
      and ((may_get(before, cell, name) and not gets(before.cells, cell, name))
        or (may_set(before, cell, name) and not sets(before.cells, cell, name)))
  }
}

// Whether `summary` has nothing that the cell doesn't do in some order.
spec fn is_seen(summary: Summary, before: Analysis, cell: Size) -> Bool {
  (every name in summary.reads { may_get(before, cell, name) })
    and every name in summary.writes { may_set(before, cell, name) }
}

spec fn are_seen(cells: [Summary], before: Analysis) -> Bool {
  cells.size == before.cells.size and every cell, summary in cells {
    has_run(before.cells, cell) or is_seen(summary, before, Size(cell))
  }
}

// Whether `summary` is the cell's own. If that never ran, it may also have names that the cell
// reads in other orders, and that it may set there.
spec fn is_widened(summary: Summary, before: Analysis, cell: Size) -> Bool {
  own = before.cells.get(cell) else return false
  if own.counter is not none { return identical(summary, own) }

  summary.counter is none and every name: Text {
    (summary.reads.has(name) == own.reads.has(name)
        or (summary.reads.has(name) and may_get(before, cell, name)))
      and if summary.writes.has(name) == own.writes.has(name) {
        summary.unsure.has(name) == own.unsure.has(name)
      } else {
        summary.writes.has(name) and summary.unsure.has(name) and may_set(before, cell, name)
      }
  }
}

spec fn are_widened(cells: [Summary], before: Analysis) -> Bool {
  cells.size == before.cells.size
    and every cell, summary in cells { is_widened(summary, before, Size(cell)) }
}

// Whether `summary` is `plain` and the barrier. A cell that ran reads that, and one that never ran
// sets it if it may call a function.
spec fn has_barrier(summary: Summary, plain: Summary, definitions: Definitions) -> Bool {
  ran = plain.counter is not none
  calls = any name in plain.reads { definitions.has_function(name) }
  summary.counter == plain.counter
    and identical(summary.unsure, plain.unsure)
    and every name: Text {
      summary.reads.has(name) == (plain.reads.has(name) or (name == barrier and ran))
        and summary.writes.has(name)
          == (plain.writes.has(name) or (name == barrier and not ran and calls))
    }
}

spec fn Basis.adds_barrier(self, plain: Basis, definitions: Definitions) -> Bool {
  (every name: Text {
    @given.has(name) == (plain.given.has(name) or name == barrier)
  })
    and @cells.size == plain.cells.size
    and every cell, summary in @cells.value { has_barrier(summary, plain.cells[cell], definitions) }
}

// Whether the basis is the notebook's, with no barrier.
pub spec fn Basis.is_plainly_for(self, before: Analysis) -> Bool {
  are_widened(@cells, before) and identical(@given, before.given)
}

// Whether the basis has the notebook's own cells and names, and nothing else but what the never-run
// cells do in other orders, and the barrier that puts their calls last.
pub spec fn Basis.is_for(self, before: Analysis) -> Bool {
  opaque
  @is_plainly_for(before) or any plain: Basis {
    plain.is_plainly_for(before) and @adds_barrier(plain, before.definitions)
  }
}

spec fn has_counters_of(cells: [Summary], others: [Summary]) -> Bool {
  cells.size == others.size and every index, cell in cells { cell.counter == others[index].counter }
}

fn widen(edit summary: Summary, seen: Summary) {
  claim summary.counter == old summary.counter and every name: Text {
    is_added = seen.writes.has(name) and not (old summary).writes.has(name)
    summary.reads.has(name) == ((old summary).reads.has(name) or seen.reads.has(name))
      and summary.writes.has(name) == ((old summary).writes.has(name) or is_added)
      and summary.unsure.has(name) == ((old summary).unsure.has(name) or is_added)
  }

  added = Set.of(seen.writes).difference(Set.of(summary.writes))
  summary.reads.add_all(seen.reads)
  summary.writes.append(added.keys())
  summary.unsure.add_all(added)
}

// Takes each never-run cell to do what `seen` has of it as well.
pub fn Basis.allow_for(edit self, seen: [Summary]) {
  claim has_counters_of(@cells, old @cells)
  claim every before: Analysis {
    if (old self).is_plainly_for(before) and are_seen(seen, before) { @is_plainly_for(before) }
  }

  @cells.edit_value(cells => {
    for index, edit cell in cells {
      if cell.counter is none { widen(edit cell, seen[index]) }
    }
  })
}

fn add_barrier(edit summary: Summary, definitions: Definitions) {
  claim has_barrier(summary, old summary, definitions)

  if summary.counter is not none {
    summary.reads.add(barrier)
  } else if summary.reads.any(name => definitions.has_function(name)) {
    summary.writes.push(barrier)
  }
}

// Has each never-run cell that may call a function go below all that ran, where it can't harm them.
pub fn Basis.put_calls_last(edit self, before: Analysis) {
  claim has_counters_of(@cells, old @cells)
  claim if (old self).is_plainly_for(before) { @is_for(before) }

  spec plain = self
  @given.add(barrier)
  @cells.edit_value(cells => {
    for edit cell in cells { add_barrier(edit cell, before.definitions) }
  })

  prove @adds_barrier(plain, before.definitions)
}

// Whether `moved` is the analysis of the notebook that `order` makes, and `cells` has its summary
// of each never-run cell.
spec fn agrees_with(cells: [Summary], before: Analysis, moved: Analysis, order: [Size]) -> Bool {
  opaque
  is_reordered(moved, before, order) and every at, index in order {
    has_run(before.cells, index) or identical(cells.get(index), moved.cells.get(at))
  }
}

// Whether `after` is `before`, but for what the never-run cells do, which it takes from `order`.
pub spec fn has_calls_from(after: Analysis, before: Analysis, order: [Size]) -> Bool {
  identical(after, Analysis { ..before, cells: after.cells })
    and after.cells.size == before.cells.size
    and (every index, cell in before.cells.value {
      cell.counter is none or identical(after.cells[index], cell)
    })
    and ((every cell in before.cells.value { cell.counter is not none })
      or any moved: Analysis { agrees_with(after.cells, before, moved, order) })
}

pub fn with_calls_from(before: Analysis, order: [Size]) -> Analysis {
  proved require is_order(before.cells, order), before.is_summed_up()
  claim has_calls_from(result, before, order)
  claim are_seen(result.cells, before) and has_counters_of(result.cells, before.cells)

  (moved, places) = (reordered(before, order), places_in(order))
  cells = List.filled_by(before.cells.size, index => {
    if before.cells[index].counter is none {
      copy moved.cells[places[index]]
    } else {
      copy before.cells[index]
    }
  })

  prove every at, index in order { index < cells.size and places[index] == at }
  prove is_real_order(before, order, moved)
  prove every at, index in order { moved.cells[at].counter == before.cells[index].counter }
  Analysis { ..before, cells: Frozen.of(cells) }
}
