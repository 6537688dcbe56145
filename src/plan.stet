// Proposes an order that honors the links.
//
// A source has to come before its readers, and no other writer of the variable may come between
// them. So the writers of each variable take turns, and once the turns are chosen, the rest is a
// topological sort. The turns begin as a draft has them. Wherever that leads to a cycle, they go
// back to the order in which they ran, which is known to work.
import graph
import ./arrange { Edge, arrange, arrange_near, places_in }
import ./links { Link, edge_of, file_order, find_ties, run_order }
import ./summary { Summary }

// `writers` is in the order of their turns, and `readers` is keyed by their source.
type Variable { writers: List<Size> = [], readers: Map<Size?, List<Size>> = Map() }

// Returns the variables that have links, with their writers in the order of `draft`.
fn variables_of(cells: [Summary], links: [Link], draft: [Size]) -> List<Variable> {
  var variables = Map<Text, Variable>()
  for link in links {
    edit variable = variables.get_or_insert(link.name, Variable {})
    variable.readers.get_or_insert(link.source, []).push(link.reader)
  }

  for cell in draft {
    for name in cells[cell].writes {
      if edit variables.get(name) is some(variable) { variable.writers.push(cell) }
    }
  }

  variables.values()
}

// The edges that make a writer wait for the turn before its own, and for all who read from that
// one.
fn Variable.handover(self, turn: Size) -> List<Edge> {
  previous: Size? = @writers.get(turn - 1)
  var finished: List<Size> = @readers.get(previous) else []
  if previous is some(writer) { finished.push(writer) }

  below = @writers[turn]
  finished.filter(above => above != below).map(above => Edge { above, below })
}

fn handovers(variables: [Variable]) -> List<Edge> {
  var edges = List<Edge>()
  for variable in variables {
    for turn in 0..variable.writers.size { edges.append(variable.handover(turn)) }
  }

  edges
}

// Finds each run of turns whose handovers are on a cycle, and sorts it by when its writers ran. A
// writer that gets the variable from another stays in the run, or else one that's in the way of a
// long chain of updates would take a pass for each.
fn Variable.restore_run_order(edit self, cycles: Cycles, ranks: [Size]) {
  linked = Set.of(@readers.values().join([]))
  var sorted = List<Size>()
  for turn in 1..=@writers.size {
    is_joined = @writers.get(turn) is some(writer)
      and (linked.has(writer) or @handover(turn).any(edge => cycles.has(edge)))
    if is_joined { continue }
    sorted.append(@writers[sorted.size..turn].sorted_by(writer => ranks[writer]))
  }

  @writers = sorted
}

// The strongly connected component of each cell.
type Cycles { components: List<u32> }

fn Cycles.new(count: Size, edges: [Edge]) -> Cycles {
  pairs = edges.map(edge => (Int(edge.above), Int(edge.below)))
  whole = graph.Graph.from_edges(count, pairs) else panic("there are more than 2^30 edges")
  Cycles { components: whole.strongly_connected_components().labels }
}

fn Cycles.has(self, edge: Edge) -> Bool { @components[edge.above] == @components[edge.below] }

// Follows all of the edges, and those wishes that don't close a cycle.
fn arrange_with_wishes(start: [Size], edges: [Edge], wishes: [Edge]) -> List<Size> {
  cycles = Cycles(start.size, edges + wishes)
  arrange_near(start, edges + wishes.filter(wish => not cycles.has(wish)))
}

// The edges that hold whatever the turns: a source is above its readers, and cells with the same
// counter keep their order.
pub fn fixed_edges(cells: [Summary], links: [Link]) -> List<Edge> {
  links.filter_map(edge_of) + find_ties(cells)
}

// Returns an order near `start`, whose turns begin as `draft` has them. It follows the `wishes`
// too, where the turns that were chosen allow it. Returns none if that takes too many passes.
fn mend(
  cells: [Summary],
  links: [Link],
  wishes: [Edge],
  start: [Size],
  draft: [Size],
  max_passes: Int,
) -> List<Size>? {
  ranks = places_in(run_order(cells))
  fixed = fixed_edges(cells, links)
  var variables = variables_of(cells, links, draft)

  // This ends, because a cycle has an edge that goes against the run order. That can only be a
  // handover between two turns that ran the other way round, so each pass leaves fewer such pairs.
  for _ in 0..max_passes {
    edges = copy fixed + handovers(variables)
    cycles = Cycles(cells.size, edges)
    if not edges.any(edge => cycles.has(edge)) { return arrange_with_wishes(start, edges, wishes) }

    for edit variable in variables { variable.restore_run_order(cycles, ranks) }
  }

  none
}

// Starts from the file's order, and has the turns begin as they are once sources are above their
// readers.
pub fn propose(cells: [Summary], links: [Link], wishes: [Edge]) -> List<Size> {
  start = file_order(cells.size)
  draft = arrange_with_wishes(start, fixed_edges(cells, links), wishes)
  mend(cells, links, wishes, start, draft, Int.max_value()) else panic("the passes end")
}

// Starts from another order, and has the turns begin as they are once it follows the wishes. It's
// only an alternative, so in a huge notebook it gives up after a few passes.
pub fn propose_from(start: [Size], cells: [Summary], links: [Link], wishes: [Edge]) -> List<Size>? {
  draft = arrange_with_wishes(start, [], wishes)
  mend(cells, links, wishes, draft, draft, 4 + 200_000 / (cells.size + 1))
}

// Takes an order that honors the links and follows `kept`, and returns another that does, with the
// same turns but as near to the file's order as `arrange` can find.
pub fn tidy(cells: [Summary], links: [Link], kept: [Edge], order: [Size]) -> List<Size> {
  turns = handovers(variables_of(cells, links, order))
  arrange(cells.size, fixed_edges(cells, links) + turns + kept)
}
