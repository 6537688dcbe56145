// Chooses an order for one set of summaries. The planner only proposes one, and it's checked here.
import ./arrange { count_moves, places_in }
import ./drafts { choose_draft }
import ./links { Link, file_order, find_links, find_ties, honors, run_order }
import ./meaning {
  happens, is_hint, is_outweighed, is_required, is_ruled_out, keeps, keeps_ties, place,
}
import ./summary { Summary }
import ./wishes {
  blocked_is_outweighed, find_hints, is_blocked, kept_in, stays_blocked, win_back_all,
}

// `given_up` has the wishes on which the search gave up.
pub data Choice { order: List<Size>, given_up: List<Link> = [] }

// This is about a second of searching, or a few in a huge notebook.
pub const usual_search_limit = 20_000_000

// Whether `order` lists each of `count` cells exactly once.
fn has_each_once(order: [Size], count: Size) -> Bool { order.sorted() == file_order(count) }

fn follows_ties(cells: [Summary], order: [Size]) -> Bool {
  claim result == keeps_ties(cells, order)

  places = places_in(order)
  find_ties(cells).all(tie => places[tie.above] < places[tie.below])
}

// Whether `order` keeps each of the reruns that `other` does, and another.
fn keeps_more(order: [Size], other: [Size], reruns: [Link]) -> Bool {
  (kept, rival) = (kept_in(order, reruns), kept_in(other, reruns))
  kept.has_all(rival) and not rival.has_all(kept)
}

// Whether every cell has run, and `order` keeps no rerun cell or definition above its read. Sorting
// by counter keeps none, so it's a right answer only if that's so of every right answer.
spec fn could_sort(cells: [Summary], given: Set<Text>, reruns: [Link], order: [Size]) -> Bool {
  (every cell in cells { cell.counter is not none }) and every link: Link {
    if reruns.has(link) or is_hint(cells, given, link) { not keeps(order, link) }
  }
}

// Whether the choice meets the rules that decide among the orders that honor the links.
pub spec fn is_favored(cells: [Summary], given: Set<Text>, reruns: [Link], choice: Choice) -> Bool {
  opaque
  order = choice.order

  // A rerun cell goes above its read, unless the links, the ties and the other rerun cells that are
  // above theirs rule that out, or the search gave up on it.
  keeps_reruns = every rerun in reruns {
    keeps(order, rerun)
      or is_ruled_out(cells, given, reruns, order, rerun)
      or choice.given_up.has(rerun)
  }

  // A definition stays above a read with no link, unless those rules and the other such definitions
  // that are kept rule that out, or the search gave up on it.
  keeps_hints = every hint: Link {
    if is_hint(cells, given, hint) {
      keeps(order, hint)
        or is_outweighed(cells, given, reruns, order, hint)
        or choice.given_up.has(hint)
    }
  }

  // If sorting by counter is as right, another order is chosen only if it drags none or fewer
  // cells.
  beats_sorting = not could_sort(cells, given, reruns, order)
    or order == file_order(cells.size)
    or order == run_order(cells)
    or count_moves(order) < count_moves(run_order(cells))
  keeps_reruns and keeps_hints and beats_sorting
}

// Returns the cells by their counters, if that's as right as `order` and drags no more of them.
fn prefer_sorted(cells: [Summary], wishes: [Link], order: [Size]) -> List<Size> {
  claim result == order or every wish in wishes { not keeps(order, wish) }
  claim if (every cell in cells { cell.counter is not none })
      and (every wish in wishes { not keeps(result, wish) }) {
    result == run_order(cells) or count_moves(result) < count_moves(run_order(cells))
  }

  sorted = run_order(cells)
  is_as_good = cells.all(cell => cell.counter is not none)
    and count_moves(sorted) <= count_moves(order)
    and kept_in(order, wishes).is_empty()
  if is_as_good { sorted } else { copy order }
}

// `reruns` has the reads that have a rerun cell, each with that as its source. The sources of
// the `gains` go above their readers too, where that's easy.
pub fn choose_order(
  cells: [Summary],
  given: Set<Text>,
  reruns: [Link],
  search_limit: Int,
  gains: [Link] = [],
) -> Choice {
  proved require every rerun in reruns { rerun.reader < cells.size }
  claim is_permutation(result.order, file_order(cells.size))
  claim every link: Link {
    if is_required(cells, given, link) { happens(cells, result.order, link) }
  }

  claim if (every link: Link {
    if is_required(cells, given, link) { happens(cells, file_order(cells.size), link) }
  }) and (every rerun in reruns { keeps(file_order(cells.size), rerun) }) {
    result.order == file_order(cells.size)
  }

  // The result still says which cell ran first.
  claim keeps_ties(cells, result.order)
  claim is_favored(cells, given, reruns, result)

  links = find_links(cells, given)
  unchanged = file_order(cells.size)
  prove every cell: Size {
    if cell < cells.size { unchanged[cell] == cell and place(unchanged, cell) == cell }
  }

  is_honored = honors(cells, unchanged, links)
  if is_honored and reruns.all(rerun => rerun.source is some(source) and source < rerun.reader) {
    return Choice { order: unchanged }
  }

  hints = find_hints(cells, links)
  wishes = reruns + copy hints
  proposed = choose_draft(cells, links, copy wishes + gains)

  // A rerun cell that can't go above its read is no reason to move anything.
  draft = if is_honored and not keeps_more(proposed, unchanged, reruns) {
    unchanged
  } else {
    proposed
  }

  won = win_back_all(cells, links, reruns, hints, draft, search_limit)
  choice = Choice { order: prefer_sorted(cells, wishes, won.order), given_up: copy won.given_up }
  if not has_each_once(choice.order, cells.size)
      or not honors(cells, choice.order, links)
      or not follows_ties(cells, choice.order) {
    panic("the planner proposed a wrong order")
  }

  prove every wish: Link {
    (not is_blocked(cells, links, reruns, won.order, wish)
        or is_blocked(cells, links, reruns, choice.order, wish))
      and (not is_blocked(cells, links, reruns + hints, won.order, wish)
        or is_blocked(cells, links, reruns + hints, choice.order, wish))
  } by {
    stays_blocked(cells, links, reruns, won.order, reruns, choice.order, wish)
  }

  prove if could_sort(cells, given, reruns, choice.order) {
    every wish in wishes { not keeps(choice.order, wish) }
  }

  prove every wish: Link {
    (not is_blocked(cells, links, reruns, choice.order, wish)
        or is_ruled_out(cells, given, reruns, choice.order, wish))
      and (not is_blocked(cells, links, reruns + hints, choice.order, wish)
        or is_outweighed(cells, given, reruns, choice.order, wish))
  } by {
    blocked_is_outweighed(cells, given, links, reruns, hints, choice.order, wish)
  }

  choice
}
