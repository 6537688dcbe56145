// Finds a notebook's new order. Every notebook enters by `order_cells`, and goes on this way:
//
// 1. order.stet has an order chosen. If never-run cells spoil it by what they call there, it allows
//    for that (never_run.stet) and has another one chosen. Most notebooks need only one try.
// 2. choice.stet finds the links, and keeps the file's order if that's good. Otherwise it takes the
//    next two steps, sorts by counter if that's no worse, and checks the outcome.
// 3. drafts.stet has the planner start from several orders, and keeps the best proposal. The
//    planner (plan.stet) decides the turns of each variable's writers, and arrange.stet then sorts
//    the cells. That's quick and honors the links, but may drop a wish: a rerun cell or a
//    definition that had better be above a read with no link.
// 4. wishes.stet wins back the wishes that were dropped. For each, search.stet tries every way to
//    take turns, until it finds an order, shows that there's none, or runs out of budget.
import ./analysis { Analysis }
import ./chains { is_order }
import ./choice { Choice, choose_order, is_favored, usual_search_limit }
import ./drafts { find_gains }
import ./links { Link, file_order, find_links, find_lost, honors }
import ./meaning { gets, keeps_ties }
import ./never_run { Basis, depends_on_order, has_calls_from, with_calls_from }
import ./summary { Summary }

pub data Ordering {
  choice: Choice,
  basis: Basis,     // What the cells were taken to do when it was chosen.
  after: Analysis,  // The input's analysis, but with what the never-run cells do in that order.
}

// Each try could move a call below yet another function, so it takes a limit to keep this fast.
const max_tries = 10

fn honors_links(after: Analysis, order: [Size]) -> Bool {
  proved require is_order(after.cells, order)
  claim result == after.honors_links(order)

  proof chains.links_are_the_rule(after.cells, after.given, order)
  honors(after.cells, order, find_links(after.cells, after.given))
}

// Whether each read that wasn't expected keeps a definition above it, if it had one.
fn loses_no_new_read(after: [Summary], expected: [Summary], order: [Size]) -> Bool {
  claim if every cell: Size, name: Text {
    if gets(after, cell, name) { gets(expected, cell, name) }
  } {
    result
  }

  find_lost(after, order).all(lost => expected[lost.reader].reads.has(lost.name))
}

// `before` is the input's analysis.
pub fn order_cells(before: Analysis) -> Ordering {
  proved require before.is_summed_up()
  claim is_permutation(result.choice.order, file_order(before.cells.size))
  claim has_calls_from(result.after, before, result.choice.order)
  claim is_order(result.after.cells, result.choice.order)
  claim result.after.honors_links(result.choice.order)
  claim keeps_ties(before.cells, result.choice.order)
  claim if before.is_good_order(file_order(before.cells.size)) {
    result.choice.order == file_order(before.cells.size)
  }

  claim depends_on_order(before)
    or is_favored(before.cells, before.given, before.reruns(), result.choice)
  claim result.basis.is_for(before)
  claim is_favored(result.basis.cells, result.basis.given, before.reruns(), result.choice)

  spec unchanged = file_order(before.cells.size)
  proof chains.permutation_is_order(before.cells, unchanged, unchanged)
  proof chains.links_are_the_rule(before.cells, before.given, unchanged)

  // `gains` has the definitions that the last order gave the calls, which the next should too.
  reruns = before.reruns()
  var basis = Basis { cells: before.cells, given: before.given }, gains = List<Link>()
  for tries in 0..=max_tries {
    // The basis has no barrier until the last try.
    invariant tries > max_tries or basis.is_plainly_for(before)
    invariant tries == 0 or (depends_on_order(before) and not before.is_good_order(unchanged))
    invariant tries > 0
      or (identical(basis.cells, before.cells) and identical(basis.given, before.given))

    if tries == max_tries { basis.put_calls_last(before) }

    // The limit is halved each time, so that all of the searches take at most twice as long as one.
    choice = choose_order(basis.cells, basis.given, reruns, usual_search_limit >> tries, gains)
    proof chains.permutation_is_order(before.cells, choice.order, unchanged)
    if tries == 0
        and (choice.order == file_order(before.cells.size)
          or before.cells.all(cell => cell.counter is not none)) {
      return Ordering { basis, choice, after: before }
    }

    after = with_calls_from(before, choice.order)
    prove if not depends_on_order(before) {
      after.honors_links(choice.order) and every cell: Size, name: Text {
        if gets(after.cells, cell, name) { gets(before.cells, cell, name) }
      }
    } by {
      never_run.same_calls_spoil_nothing(after, before, choice.order)
    }

    is_done = honors_links(after, choice.order)
      and (tries == max_tries or loses_no_new_read(after.cells, basis.cells, choice.order))
    if is_done { return Ordering { basis, choice, after } }

    basis.allow_for(after.cells)
    gains = find_gains(after.cells, choice.order)
  }

  panic("a cell that's below all that ran can't break their links")
}
