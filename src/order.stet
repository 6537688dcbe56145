// Decides the order of the cells. The planner only proposes one, and it's checked here.
import ./arrange { places_in }
import ./hints { Choice, blocked_is_outweighed, find_hints, is_blocked, win_back }
import ./links { Link, Summary, edge_of, file_order, find_links, find_ties, honors }
import ./meaning { happens, is_hint, is_outweighed, is_required, keeps, keeps_ties, place }
import ./plan

// This is about a second of searching, or a few in a huge notebook.
pub const usual_search_limit = 20_000_000

// Whether `order` lists each of `count` cells exactly once.
fn has_each_once(order: [Size], count: Size) -> Bool { order.sorted() == file_order(count) }

fn follows_ties(cells: [Summary], order: [Size]) -> Bool {
  claim result == keeps_ties(cells, order)

  places = places_in(order)
  find_ties(cells).all(tie => places[tie.above] < places[tie.below])
}

pub fn choose_order(cells: [Summary], given: Set<Text>, search_limit: Int) -> Choice {
  claim is_permutation(result.order, file_order(cells.size))
  claim every link: Link {
    if is_required(cells, given, link) { happens(cells, result.order, link) }
  }

  claim if every link: Link {
    if is_required(cells, given, link) { happens(cells, file_order(cells.size), link) }
  } {
    result.order == file_order(cells.size)
  }

  // The result still says which cell ran first.
  claim keeps_ties(cells, result.order)

  // A definition stays above a read with no link, unless the links, the ties and the other such
  // definitions that are kept rule that out, or the search gave up on it.
  claim every hint: Link {
    if is_hint(cells, given, hint) {
      keeps(result.order, hint)
        or is_outweighed(cells, given, result.order, hint)
        or result.unsettled.has(hint)
    }
  }

  links = find_links(cells, given)
  unchanged = file_order(cells.size)
  prove every cell: Size {
    if cell < cells.size { unchanged[cell] == cell and place(unchanged, cell) == cell }
  }

  if honors(cells, unchanged, links) { return Choice { order: unchanged } }

  hints = find_hints(cells, links)
  draft = plan.propose(cells, links, hints.filter_map(edge_of))
  choice = win_back(cells, links, hints, draft, search_limit)
  if not has_each_once(choice.order, cells.size)
      or not honors(cells, choice.order, links)
      or not follows_ties(cells, choice.order) {
    panic("the planner proposed a wrong order")
  }

  prove every hint in hints {
    if is_blocked(cells, links, hints, choice.order, hint) {
      is_outweighed(cells, given, choice.order, hint)
    }
  } by {
    blocked_is_outweighed(cells, given, links, hints, choice.order, hint)
  }

  choice
}
