// Proposes an order that honors the links.
//
// A source has to come before its readers, and no other writer of the variable may come between
// them. So the writers of each variable take turns, and once the turns are chosen, the rest is a
// topological sort. The turns begin as the file has them. Wherever that leads to a cycle, they go
// back to the order in which they ran, which is known to work.
import graph
import ./arrange { Edge, arrange }
import ./links { Link, Summary, file_order, replay, run_order }

// `writers` is in the order of their turns, and `readers` is keyed by their source.
type Variable { writers: List<Size> = [], readers: Map<Size?, List<Size>> = Map() }

// An edge that keeps the turn `earlier` from overlapping the turn `later`.
data Handover { edge: Edge, earlier: Size, later: Size }

// Returns the variables that have links, with their writers in the order of `draft`.
fn variables_of(cells: [Summary], links: [Link], draft: [Size]) -> List<Variable> {
  var variables = Map<Text, Variable>()
  for link in links {
    edit variable = variables.get_or_insert(link.name, Variable {})
    variable.readers.get_or_insert(link.source, []).push(link.reader)
  }

  for cell in draft {
    for name in cells[cell].writes {
      if edit variables.get(name) is some(variable) { variable.writers.push(cell) }
    }
  }

  variables.values()
}

// Writers whose values nobody reads only have to keep out of the others' turns. They aren't ordered
// among themselves, so moving one doesn't drag the rest along.
fn Variable.handovers(self) -> List<Handover> {
  var handovers = List<Handover>(), unread = List<Size>()
  var readers = @readers.get(none) else [], turn_being_read: Size = 0
  for later, below in @writers {
    for above in readers {
      if above != below {
        handovers.push(Handover { edge: Edge { above, below }, earlier: turn_being_read, later })
      }
    }

    next_readers = @readers.get(below) else {
      unread.push(later)
      continue
    }

    for earlier in replace(edit unread, []) {
      handovers.push(Handover { edge: Edge { above: @writers[earlier], below }, earlier, later })
    }

    readers = next_readers
    turn_being_read = later
  }

  handovers
}

// Sorts each range of turns that the `stuck` handovers span by when they ran.
fn Variable.restore_run_order(edit self, stuck: [Handover], ranks: [Size]) {
  var reach = List.filled_by(@writers.size, turn => turn)
  for handover in stuck {
    reach[handover.earlier] = max(reach[handover.earlier], handover.later)
  }

  var start = 0, end = 0
  for turn in 0..@writers.size {
    end = max(end, reach[turn])
    if end == turn {
      @writers[start..turn + 1].sort_by(writer => ranks[writer])
      start = turn + 1
    }
  }
}

// The strongly connected component of each cell.
type Cycles { components: List<u32> }

fn Cycles.new(count: Size, edges: [Edge]) -> Cycles {
  pairs = edges.map(edge => (Int(edge.above), Int(edge.below)))
  whole = graph.Graph.from_edges(count, pairs) else panic("there are more than 2^30 edges")
  Cycles { components: whole.strongly_connected_components().labels }
}

fn Cycles.has(self, edge: Edge) -> Bool { @components[edge.above] == @components[edge.below] }

fn edge_of(link: Link) -> Edge? { Edge { above: try link.source, below: link.reader } }

// The counters say nothing about a read whose cell never ran, or whose source was run again later.
// But if it has a definition above it in the file, it's better to keep that there.
fn find_hints(cells: [Summary], links: [Link]) -> List<Edge> {
  linked = Set.of(links.map(link => (link.reader, link.name)))
  replay(cells, file_order(cells.size))
    .keys()
    .filter(link => not linked.has((link.reader, link.name)))
    .filter_map(edge_of)
}

// Follows all of the edges, and those hints that don't close a cycle.
fn arrange_with_hints(count: Size, edges: [Edge], hints: [Edge]) -> List<Size> {
  cycles = Cycles(count, edges + hints)
  arrange(count, edges + hints.filter(hint => not cycles.has(hint)))
}

pub fn propose(cells: [Summary], links: [Link]) -> List<Size> {
  var ranks = List.filled(cells.size, Size(0))
  for rank, cell in run_order(cells) { ranks[cell] = rank }

  supplies = links.filter_map(edge_of)
  hints = find_hints(cells, links)
  var variables = variables_of(cells, links, arrange_with_hints(cells.size, supplies, hints))

  // This ends, because a cycle has an edge that goes against the run order. That can only be a
  // handover between two turns that ran the other way round, so each pass leaves fewer such pairs.
  loop {
    handovers = variables.map(variable => variable.handovers())
    edges = copy supplies + handovers.flat_map(group => group.map(handover => handover.edge))
    cycles = Cycles(cells.size, edges)
    if not edges.any(edge => cycles.has(edge)) {
      return arrange_with_hints(cells.size, edges, hints)
    }

    for at, candidates in handovers {
      variables[at].restore_run_order(
        candidates.filter(handover => cycles.has(handover.edge)),
        ranks,
      )
    }
  }
}
