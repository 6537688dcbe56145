// Finds an order in which the never-run cells do no harm.
//
// Such a cell calls whichever functions end up above it, so what it reads and changes depends on
// the order, which in turn has to allow for that. So this chooses an order, and looks at what they
// do in it. If that spoils it, it chooses again, allowing for all that they've been seen to do.
import ./analysis { Analysis }
import ./arrange { places_in }
import ./chains { has_run, is_order }
import ./choice { Choice, choose_order, is_favored, usual_search_limit }
import ./definitions { Definitions }
import ./drafts { find_gains }
import ./links { Link, Summary, file_order, find_links, find_lost, honors }
import ./meaning { keeps_ties }

// What an order is chosen for: the cells' summaries, and the names that exist before any runs.
pub data Plan { cells: Frozen<List<Summary>>, given: Set<Text> }

// `placed` is the input's analysis, but has what the never-run cells do in the chosen order.
pub data Settled { plan: Plan, choice: Choice, placed: Analysis }

// Each try could move a call below yet another function, so it takes a limit to keep this fast.
const max_tries = 10

// No variable has this name. If it's given, a cell that sets it has to be below all that read it.
const barrier = ""

spec fn has_counters_of(cells: [Summary], others: [Summary]) -> Bool {
  cells.size == others.size and every index, cell in cells { cell.counter == others[index].counter }
}

fn allow_for(edit cells: List<Summary>, placed: [Summary]) {
  claim has_counters_of(cells, old cells)

  for index, edit cell in cells {
    if cell.counter is not none { continue }
    added = Set.of(placed[index].writes).difference(Set.of(cell.writes))
    cell.reads.add_all(placed[index].reads)
    cell.writes.append(added.keys())
    cell.unsure.add_all(added)
  }
}

// Has each never-run cell that may call a function go below all that ran, where it can't harm them.
fn Plan.put_calls_last(edit self, definitions: Definitions) {
  claim has_counters_of(@cells, old @cells)

  @given.add(barrier)
  @cells.edit_value(cells => {
    for edit cell in cells {
      if cell.counter is not none {
        cell.reads.add(barrier)
      } else if cell.reads.any(name => definitions.has_function(name)) {
        cell.writes.push(barrier)
      }
    }
  })
}

// Whether `moved` is the analysis of the notebook that `order` makes, and `cells` has its summary
// of each never-run cell.
spec fn agrees_with(cells: [Summary], found: Analysis, moved: Analysis, order: [Size]) -> Bool {
  opaque
  moved.is_reordered(found, order) and every at, index in order {
    has_run(found.cells, index) or identical(cells.get(index), moved.cells.get(at))
  }
}

// Whether `placed` is `found`, but for what the never-run cells do, which it takes from `order`.
pub spec fn is_placed(placed: Analysis, found: Analysis, order: [Size]) -> Bool {
  identical(placed, Analysis { ..found, cells: placed.cells })
    and placed.cells.size == found.cells.size
    and (every index, cell in found.cells.value {
      cell.counter is none or identical(placed.cells[index], cell)
    })
    and ((every cell in found.cells.value { cell.counter is not none })
      or any moved: Analysis { agrees_with(placed.cells, found, moved, order) })
}

// Whether some order changes what a never-run cell does.
spec fn depends_on_order(found: Analysis) -> Bool {
  opaque
  any placed: Analysis, order: List<Size> {
    is_placed(placed, found, order) and not identical(placed.cells, found.cells)
  }
}

proof fn order_matters(placed: Analysis, found: Analysis, order: List<Size>) {
  require is_placed(placed, found, order)
  claim identical(placed.cells, found.cells) or depends_on_order(found)
}

// Whether the plan has just the input's summaries, unless some order changes them.
pub spec fn Plan.is_for(self, found: Analysis) -> Bool {
  (identical(@cells, found.cells) and identical(@given, found.given)) or depends_on_order(found)
}

fn place(found: Analysis, order: [Size]) -> Analysis {
  proved require is_order(found.cells, order), found.definitions.cells.size == found.cells.size
  claim is_placed(result, found, order)

  (moved, places) = (found.reordered(order), places_in(order))
  cells = List.filled_by(found.cells.size, index => {
    if found.cells[index].counter is none {
      copy moved.cells[places[index]]
    } else {
      copy found.cells[index]
    }
  })

  prove every at, index in order { index < cells.size and places[index] == at }
  Analysis { ..found, cells: Frozen.of(cells) }
}

fn honors_links(placed: Analysis, order: [Size]) -> Bool {
  proved require is_order(placed.cells, order)
  claim result == placed.honors_links(order)

  proof chains.links_are_the_rule(placed.cells, placed.given, order)
  honors(placed.cells, order, find_links(placed.cells, placed.given))
}

// Whether each read that wasn't planned for keeps a definition above it, if it had one.
fn loses_no_new_read(placed: [Summary], planned: [Summary], order: [Size]) -> Bool {
  claim if identical(placed, planned) { result }

  find_lost(placed, order).all(lost => planned[lost.reader].reads.has(lost.name))
}

pub fn settle(found: Analysis) -> Settled {
  proved require found.is_summed_up()
  claim is_permutation(result.choice.order, file_order(found.cells.size))
  claim is_placed(result.placed, found, result.choice.order)
  claim is_order(result.placed.cells, result.choice.order)
  claim result.placed.honors_links(result.choice.order)
  claim keeps_ties(found.cells, result.choice.order)
  claim if found.is_good_order(file_order(found.cells.size)) {
    result.choice.order == file_order(found.cells.size)
  }

  claim result.plan.is_for(found)
  claim is_favored(result.plan.cells, result.plan.given, found.reruns(), result.choice)

  spec unchanged = file_order(found.cells.size)
  proof chains.permutation_is_order(found.cells, unchanged, unchanged)
  proof chains.links_are_the_rule(found.cells, found.given, unchanged)

  // `gains` has the definitions that the last order gave the calls, which the next should too.
  reruns = found.reruns()
  var plan = Plan { cells: found.cells, given: found.given }, gains = List<Link>()
  for tries in 0..=max_tries {
    invariant has_counters_of(plan.cells, found.cells)
    invariant tries == 0 or (depends_on_order(found) and not found.is_good_order(unchanged))
    invariant tries > 0
      or (identical(plan.cells, found.cells) and identical(plan.given, found.given))

    if tries == max_tries { plan.put_calls_last(found.definitions) }

    // The limit is halved each time, so that all of the searches take at most twice as long as one.
    choice = choose_order(plan.cells, plan.given, reruns, usual_search_limit >> tries, gains)
    proof chains.permutation_is_order(found.cells, choice.order, unchanged)
    proof chains.links_are_the_rule(found.cells, found.given, choice.order)
    if tries == 0
        and (choice.order == file_order(found.cells.size)
          or found.cells.all(cell => cell.counter is not none)) {
      return Settled { plan, choice, placed: found }
    }

    placed = place(found, choice.order)
    proof order_matters(placed, found, choice.order)
    is_done = honors_links(placed, choice.order)
      and (tries == max_tries or loses_no_new_read(placed.cells, plan.cells, choice.order))
    if is_done { return Settled { plan, choice, placed } }

    plan.cells.edit_value(cells => allow_for(edit cells, placed.cells))
    gains = find_gains(placed.cells, choice.order)
  }

  panic("a cell that's below all that ran can't break their links")
}
