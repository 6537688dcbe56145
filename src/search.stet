// Searches for an order that honors the links and follows some edges as well. Unlike the planner,
// it tries every way in which the writers of a variable could take turns.
//
// It sorts the cells along the edges, and looks for a writer that has come between a source and its
// reader. That has to go above the source or below the reader, so it tries an edge for each. The
// problem is NP-complete, so the search has a budget.
import graph
import ./arrange { Edge, arrange_near, places_in }
import ./links { Link, replay }
import ./meaning { cannot_follow, follows, is_allowed, place }
import ./summary { Summary }

// `:impossible` has some of the edges, which no order that honors the links can follow together.
pub type Outcome = found(List<Size>) | impossible(Set<Edge>) | gave_up

// Returns a cycle that `added` makes with some of the edges.
fn find_cycle(count: Size, edges: [Edge], added: Edge) -> Set<Edge>? {
  claim if result is some(cycle) {
    (every edge in cycle { edge == added or edges.has(edge) }) and every order: List<Size> {
      any edge in cycle { not follows(order, edge) }
    }
  }

  pairs = edges.map(each => (Int(each.above), Int(each.below)))
  whole = graph.Graph.from_edges(count, pairs) else panic("there are more than 2^30 edges")
  path = try whole.shortest_path(added.below, cell => cell == added.above)

  known = Set.of(edges)
  var cycle = Set.of([added]), end = added.below
  for next in path[1..] {
    invariant every order: List<Size> {
      place(order, added.above) < place(order, end)
        or any edge in cycle { not follows(order, edge) }
    }

    step = Edge { above: end, below: Size(next) }
    if not known.has(step) { panic("a path follows the edges") }
    cycle.add(step)
    end = step.below
  }

  if end != added.above { panic("a path ends at its goal") }
  cycle
}

// Whether every order that honors the links follows one of the edges.
spec fn must_follow_one(cells: [Summary], links: [Link], edges: [Edge]) -> Bool {
  every order: List<Size> {
    if is_allowed(cells, links, order) {
      any edge in edges { follows(order, edge) }
    }
  }
}

// If `order` breaks a link, returns the edges that would get one writer out of its way.
// It takes the broken link nearest the cell `moved`, and the first writer that's in its way. Any
// would be right, but in trials this choice made the search much faster.
fn find_remedies(cells: [Summary], links: [Link], order: [Size], moved: Size) -> List<Edge>? {
  claim if result is some(remedies) { must_follow_one(cells, links, remedies) }

  actual = replay(cells, order)
  places = places_in(order)
  broken = links.filter(link => not actual.has(link))
  link = try broken.min_by(link => (places[link.reader] - places[moved]).abs())

  first = if link.source is some(source) { places[source] + 1 } else { 0 }
  writer = order[first..places[link.reader]].first_where(cell => cells[cell].writes.has(link.name))
    else panic("only a writer can break a link whose source is above its reader")

  if writer == link.reader or writer == link.source { panic("an order has each cell once") }

  prove every other: List<Size> {
    if is_allowed(cells, links, other) {
      follows(other, Edge { above: link.reader, below: writer })
        or (link.source is some(above) and follows(other, Edge { above: writer, below: above }))
    }
  } by {
    if is_allowed(cells, links, other) {
      meaning.writer_is_out_of_the_way(cells, links, other, link, writer)
    }
  }

  below_reader = Edge { above: link.reader, below: writer }
  source = link.source else return [below_reader]
  [Edge { above: writer, below: source }, below_reader]
}

// Looks for an order near `start` that honors the links, and follows `edges` and `added`. The
// `edges` have to put each source above its readers, and mustn't form a cycle. Each step takes the
// number of cells, names and edges from `budget`.
pub fn find_order(
  cells: [Summary],
  links: [Link],
  start: [Size],
  edges: [Edge],
  added: Edge,
  edit budget: Int,
) -> Outcome {
  claim if result is :impossible(blamed) {
    cannot_follow(cells, links, blamed)
      and every edge in blamed { edge == added or edges.has(edge) }
  }

  budget -= edges.size
    + cells.sum(cell => 1 + cell.reads.size + cell.writes.size + cell.unsure.size)
  if budget < 0 { return :gave_up }

  if find_cycle(cells.size, edges, added) is some(cycle) { return :impossible(cycle) }

  all_edges = edges + [added]
  order = arrange_near(start, all_edges)
  remedies = find_remedies(cells, links, order, added.below) else return :found(order)

  // `start` honors the links, so the remedy that it follows is the likelier to work.
  places = places_in(start)
  to_try = remedies.sorted_by(edge => places[edge.above] > places[edge.below])
  var blamed = Set<Edge>()
  for at, remedy in to_try {
    invariant every edge in blamed { edge == added or edges.has(edge) }
    invariant every other: List<Size> {
      if is_allowed(cells, links, other) and any tried in to_try[..at] { follows(other, tried) } {
        any edge in blamed { not follows(other, edge) }
      }
    }

    outcome = find_order(cells, links, start, all_edges, remedy, edit budget)

    // If the remedy isn't to blame, another would fail in the same way.
    if outcome is :impossible(reasons) and reasons.has(remedy) {
      blamed.extend(reasons.keys().filter(reason => reason != remedy))
    } else {
      return outcome
    }
  }

  :impossible(blamed)
}
