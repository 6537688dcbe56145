// Finds an order in which the never-run cells do no harm.
//
// Such a cell calls whichever functions end up above it, so what it reads and changes depends on
// the order, which in turn has to allow for that. So this chooses an order, and looks at what they
// do in it. If that spoils it, it chooses again, allowing for all that they've been seen to do.
import ./analysis { Analysis }
import ./arrange { places_in }
import ./definitions { Definitions }
import ./hints { Choice }
import ./links { Link, Summary, find_links, find_lost, honors, replay }
import ./order { choose_order, usual_search_limit }

// What an order is chosen for: the cells' summaries, and the names that exist before any runs.
pub data Plan { cells: Frozen<List<Summary>>, given: Set<Text> }

// `placed` is the input's analysis, but has what the never-run cells do in the chosen order.
pub data Settled { plan: Plan, choice: Choice, placed: Analysis }

// Each try could move a call below yet another function, so it takes a limit to keep this fast.
const max_tries = 10

// No variable has this name. If it's given, a cell that sets it has to be below all that read it.
const barrier = ""

fn allow_for(edit cells: List<Summary>, placed: [Summary]) {
  for index, edit cell in cells {
    if cell.counter is not none { continue }
    added = Set.of(placed[index].writes).difference(Set.of(cell.writes))
    cell.reads.add_all(placed[index].reads)
    cell.writes.append(added.keys())
    cell.unsure.add_all(added)
  }
}

// Has each never-run cell that may call a function go below all that ran, where it can't harm them.
fn Plan.put_calls_last(edit self, definitions: Definitions) {
  @given.add(barrier)
  @cells.edit_value(cells => {
    for edit cell in cells {
      if cell.counter is not none {
        cell.reads.add(barrier)
      } else if cell.reads.any(name => definitions.has_function(name)) {
        cell.writes.push(barrier)
      }
    }
  })
}

// The never-run cells' reads of functions, each with the source that it gets in `order`.
fn find_calls(placed: Analysis, order: [Size]) -> List<Link> {
  replay(placed.cells, order).keys().filter(link => {
    placed.cells[link.reader].counter is none and placed.definitions.has_function(link.name)
  })
}

// Returns the analysis with each never-run cell summed up as it is once the cells are in `order`.
fn place(found: Analysis, order: [Size]) -> Analysis {
  (result, places) = (found.reordered(order), places_in(order))
  cells = List.filled_by(found.cells.size, index => {
    if found.cells[index].counter is none {
      copy result.cells[places[index]]
    } else {
      copy found.cells[index]
    }
  })

  Analysis { ..found, cells: Frozen.of(cells) }
}

pub fn settle(found: Analysis) -> Settled {
  reruns = found.reruns()
  var plan = Plan { cells: found.cells, given: found.given }, calls = List<Link>()
  for tries in 0..=max_tries {
    if tries == max_tries { plan.put_calls_last(found.definitions) }

    // The limit is halved each time, so that all of the searches take at most twice as long as one.
    choice = choose_order(plan.cells, plan.given, reruns, usual_search_limit >> tries, calls)
    if tries == 0
        and (choice.order.is_sorted() or found.cells.all(cell => cell.counter is not none)) {
      return Settled { plan, choice, placed: found }
    }

    // A name that a call turns out to read should keep the definition that was above it, too.
    placed = place(found, choice.order)
    is_done = honors(placed.cells, choice.order, find_links(placed.cells, placed.given))
      and (tries == max_tries
        or find_lost(placed.cells, choice.order)
          .all(lost => plan.cells[lost.reader].reads.has(lost.name)))
    if is_done { return Settled { plan, choice, placed } }

    plan.cells.edit_value(cells => allow_for(edit cells, placed.cells))
    calls = find_calls(placed, choice.order)
  }

  panic("a cell that's below all that ran can't break their links")
}
