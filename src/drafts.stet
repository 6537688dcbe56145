// Has the planner start from several orders, and keeps the proposal that drags the fewest cells.
// Pulling one source up can change the turns of a variable, and so swap whole sections.
import ./arrange { count_moves, longest_rise, places_in }
import ./links { Link, edge_of, file_order, find_writers, replay, run_order }
import ./plan
import ./summary { Summary }
import ./wishes { kept_in }

// For each link that the file's order breaks, its two cells and any that's in their way.
fn find_suspects(cells: [Summary], links: [Link]) -> Set<Size> {
  writers = find_writers(cells)
  var suspects = Set<Size>()
  for link in links {
    setters = writers.get(link.name) else continue
    nearest: Size? = setters.get(setters.partition_point(cell => cell < link.reader) - 1)
    if nearest == link.source { continue }

    suspects.add(link.reader)
    if link.source is some(source) { suspects.add(source) }
    if nearest is some(writer) { suspects.add(writer) }
  }

  suspects
}

// Whether each cell's counter is a guide to where it belongs. It's not if the cell never ran, or
// may have been run again: a wish needs it, or it ran later than every suspect.
fn find_guides(cells: [Summary], wishes: [Link], suspects: Set<Size>) -> List<Bool> {
  latest = suspects.filter_map(cell => cells[cell].counter).max()
  sources = Set.of(wishes.filter_map(wish => wish.source))
  List.filled_by(cells.size, cell => {
    cells[cell].counter is some(counter)
      and latest is some(last)
      and counter <= last
      and not sources.has(Size(cell))
  })
}

// Takes the most guides that are already in the order that they ran, and puts each other one that's
// in `loose` where its counter falls among them. The rest of the cells stay where they are.
fn put_back(ranks: [Size], is_guide: [Bool], loose: Set<Size>) -> List<Size> {
  all = file_order(ranks.size)
  steady = longest_rise(all.filter(cell => is_guide[cell]).map(cell => ranks[cell]))

  // Each key begins with the number of steady cells up to it. One that's put back goes no further
  // than it has to, so it's first among those with that number if it goes down, and last if up.
  var keys = List<(Size, Int, Size)>(), passed: Size = 0
  for cell, rank in ranks {
    if steady.get(passed) == rank {
      passed += 1
      keys.push((passed, 0, rank))
    } else if is_guide[cell] and loose.has(cell) {
      earlier = steady.partition_point(other => other < rank)
      keys.push((earlier, if earlier < passed { 2 } else { 0 }, rank))
    } else {
      keys.push((passed, 1, cell))
    }
  }

  all.sorted_by(cell => keys[cell])
}

// Of two orders that drag as many cells, the one that's nearer to the counters' order costs less.
// The guides count first.
fn cost(order: [Size], ranks: [Size], is_guide: [Bool]) -> (Int, Int, Int) {
  guides = order.filter(cell => is_guide[cell])
  (
    count_moves(order),
    count_moves(guides.map(cell => ranks[cell])),
    count_moves(order.map(cell => ranks[cell])),
  )
}

// The gains: the never-run cells' reads that have no definition above them in the file, but get one
// in `order`.
pub fn find_gains(cells: [Summary], order: [Size]) -> List<Link> {
  if cells.all(cell => cell.counter is not none) { return [] }

  writers = find_writers(cells)
  replay(cells, order).keys().filter(link => {
    cells[link.reader].counter is none
      and cells[link.reader].reads.has(link.name)
      and link.source is not none
      and writers[link.name][0] >= link.reader
  })
}

// Returns an order that honors the links, and keeps the wishes that it readily can.
pub fn choose_draft(cells: [Summary], links: [Link], wishes: [Link]) -> List<Size> {
  ranks = places_in(run_order(cells))
  suspects = find_suspects(cells, links)
  is_guide = find_guides(cells, wishes, suspects)

  // Any of three may be best: to put back every guide, just the suspects, or none.
  var starts =
    [Set.of(file_order(cells.size)), suspects, Set()].map(loose => put_back(ranks, is_guide, loose))
  starts.dedup()

  var best = plan.propose(cells, links, wishes.filter_map(edge_of))
  var least = cost(best, ranks, is_guide)

  // No other start may cost a read the definition that the first proposal gives it.
  with_gains = find_gains(cells, best) + wishes
  edges = with_gains.filter_map(edge_of)
  for start in starts {
    if count_moves(start) > least.0 { continue }
    order = plan.propose_from(start, cells, links, edges) else continue
    price = cost(order, ranks, is_guide)
    if price < least and kept_in(order, with_gains).has_all(kept_in(best, with_gains)) {
      best = order
      least = price
    }
  }

  best
}
