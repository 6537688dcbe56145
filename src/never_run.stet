// Allows for the calls that never-run cells make.
//
// Such a cell calls whichever functions end up above it, so what it reads and changes depends on
// the order, which in turn has to allow for that.
import ./analysis { Analysis }
import ./arrange { places_in }
import ./chains { has_run, is_order }
import ./definitions { Definitions }
import ./reordering { is_reordered, reordered }
import ./summary { Summary }

// What an order is chosen for: the cells' summaries, and the names that exist before any runs.
pub data Basis { cells: Frozen<List<Summary>>, given: Set<Text> }

// No variable has this name. If it's given, a cell that sets it has to be below all that read it.
const barrier = ""

pub spec fn has_counters_of(cells: [Summary], others: [Summary]) -> Bool {
  cells.size == others.size and every index, cell in cells { cell.counter == others[index].counter }
}

// Takes each never-run cell to do what `seen` has of it as well.
pub fn Basis.allow_for(edit self, seen: [Summary]) {
  claim has_counters_of(@cells, old @cells)

  @cells.edit_value(cells => {
    for index, edit cell in cells {
      if cell.counter is not none { continue }
      added = Set.of(seen[index].writes).difference(Set.of(cell.writes))
      cell.reads.add_all(seen[index].reads)
      cell.writes.append(added.keys())
      cell.unsure.add_all(added)
    }
  })
}

// Has each never-run cell that may call a function go below all that ran, where it can't harm them.
pub fn Basis.put_calls_last(edit self, definitions: Definitions) {
  claim has_counters_of(@cells, old @cells)

  @given.add(barrier)
  @cells.edit_value(cells => {
    for edit cell in cells {
      if cell.counter is not none {
        cell.reads.add(barrier)
      } else if cell.reads.any(name => definitions.has_function(name)) {
        cell.writes.push(barrier)
      }
    }
  })
}

// Whether `moved` is the analysis of the notebook that `order` makes, and `cells` has its summary
// of each never-run cell.
spec fn agrees_with(cells: [Summary], before: Analysis, moved: Analysis, order: [Size]) -> Bool {
  opaque
  is_reordered(moved, before, order) and every at, index in order {
    has_run(before.cells, index) or identical(cells.get(index), moved.cells.get(at))
  }
}

// Whether `after` is `before`, but for what the never-run cells do, which it takes from `order`.
pub spec fn has_calls_from(after: Analysis, before: Analysis, order: [Size]) -> Bool {
  identical(after, Analysis { ..before, cells: after.cells })
    and after.cells.size == before.cells.size
    and (every index, cell in before.cells.value {
      cell.counter is none or identical(after.cells[index], cell)
    })
    and ((every cell in before.cells.value { cell.counter is not none })
      or any moved: Analysis { agrees_with(after.cells, before, moved, order) })
}

// Whether some order changes what a never-run cell does.
pub spec fn depends_on_order(before: Analysis) -> Bool {
  opaque
  any after: Analysis, order: List<Size> {
    has_calls_from(after, before, order) and not identical(after.cells, before.cells)
  }
}

pub proof fn order_matters(after: Analysis, before: Analysis, order: List<Size>) {
  require has_calls_from(after, before, order)
  claim identical(after.cells, before.cells) or depends_on_order(before)
}

// Whether the basis has just the input's summaries, unless some order changes them.
pub spec fn Basis.is_for(self, before: Analysis) -> Bool {
  (identical(@cells, before.cells) and identical(@given, before.given)) or depends_on_order(before)
}

pub fn with_calls_from(before: Analysis, order: [Size]) -> Analysis {
  proved require is_order(before.cells, order), before.definitions.cells.size == before.cells.size
  claim has_calls_from(result, before, order)

  (moved, places) = (reordered(before, order), places_in(order))
  cells = List.filled_by(before.cells.size, index => {
    if before.cells[index].counter is none {
      copy moved.cells[places[index]]
    } else {
      copy before.cells[index]
    }
  })

  prove every at, index in order { index < cells.size and places[index] == at }
  Analysis { ..before, cells: Frozen.of(cells) }
}
