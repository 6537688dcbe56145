// Works out which cell supplied each variable. A cell is known by its position in the file.
import ./arrange { Edge }
import ./chains { has_run, is_awaited, is_broken, is_order, is_supplied }
import ./meaning {
  depends_on, follows, gets, happens, holder, is_indicated, is_lost, is_nearest_above, is_needed,
  is_required, is_run_order, keeps_ties, meets, ran_before, sets, surely_sets,
}
import ./summary { Summary }

// Says that the cell `reader` gets the variable `name` from the cell `source`. If that's none, no
// cell has set the variable yet. A cell that only may set a variable gets it too, since it may pass
// the old value on. So a read that depends on several cells is a chain of links.
pub data Link { reader: Size, name: Text, source: Size? }

pub fn edge_of(link: Link) -> Edge? { Edge { above: try link.source, below: link.reader } }

// Returns an edge to each cell from the nearest one above it that has the same counter.
pub fn find_ties(cells: [Summary]) -> List<Edge> {
  claim every order: List<Size> {
    keeps_ties(cells, order) == every tie in result { follows(order, tie) }
  }

  var ties = List<Edge>(), latest = Map<Size, Size>()
  for below, cell in cells {
    invariant every counter, above in latest { above < below and cells[above].counter == counter }
    invariant every tie in ties {
      tie.above < tie.below < below
        and cells[tie.above].counter is not none
        and cells[tie.above].counter == cells[tie.below].counter
    }

    invariant every upper in 0..below {
      if cells[upper].counter is some(counter) {
        latest.get(counter) is some(last) and upper <= last
      }
    }

    invariant every order: List<Size> {
      if every tie in ties { follows(order, tie) } { keeps_ties(cells[..below], order) }
    }

    counter = cell.counter else continue
    if latest.get(counter) is some(above) { ties.push(Edge { above, below }) }
    latest[counter] = below
  }

  ties
}

// Whether `writers` has those of the first `count` cells that may set the name, from the top down.
pub spec fn lists_writers(writers: [Size], cells: [Summary], count: Int, name: Str) -> Bool {
  (every cell: Size {
    writers.has(cell) == (cell < count and sets(cells, cell, name))
  })
    and every later in 0..writers.size {
      every earlier in 0..later { writers[earlier] <= writers[later] }
    }
}

// Returns the cells that may set each name, from the top down.
pub fn find_writers(cells: [Summary]) -> Map<Text, List<Size>> {
  claim every name: Text {
    lists_writers(result.get(name) else [], cells, cells.size, name)
  }

  var writers = Map<Text, List<Size>>()
  for index, cell in cells {
    invariant every name: Text { lists_writers(writers.get(name) else [], cells, index, name) }

    for at, name in cell.writes {
      invariant every each: Text {
        count = if cell.writes[..at].has(each) { index + 1 } else { index }
        lists_writers(writers.get(each) else [], cells, count, each)
      }

      writers.get_or_insert(name, []).push(index)
    }
  }

  writers
}

// Returns where each value comes from, that a cell reads or may pass on, if the cells run in
// `order`.
pub fn replay(cells: [Summary], order: [Size]) -> Set<Link> {
  claim every link: Link { result.has(link) == happens(cells, order, link) }

  var links = Set<Link>(), writers = Map<Text, Size>()
  for at, reader in order {
    invariant every name: Text { writers.get(name) == holder(cells, order, at, name) }
    invariant every link: Link {
      links.has(link)
        == (meets(cells, link.reader, link.name) and any done in 0..at {
          order[done] == link.reader and holder(cells, order, done, link.name) == link.source
        })
    }

    add_reads(edit links, reader, cells[reader].reads, writers)
    add_reads(edit links, reader, cells[reader].unsure, writers)
    add_writes(edit writers, reader, cells[reader].writes)
  }

  links
}

fn add_reads(edit links: Set<Link>, reader: Size, names: Set<Text>, writers: Map<Text, Size>) {
  claim every link: Link {
    links.has(link)
      == ((old links).has(link)
        or (link.reader == reader
          and names.has(link.name)
          and link.source == writers.get(link.name)))
  }

  for name in names { links.add(Link { reader, name, source: writers.get(name) }) }
}

fn add_writes(edit writers: Map<Text, Size>, writer: Size, names: [Text]) {
  claim every name: Text {
    writers.get(name) == if names.has(name) { writer } else { (old writers).get(name) }
  }

  for at, name in names {
    invariant every other: Text {
      writers.get(other) == if names[..at].has(other) { writer } else { (old writers).get(other) }
    }

    writers[name] = writer
  }
}

pub fn file_order(count: Size) -> List<Size> {
  claim result.size == count and every index in 0..count { result[index] == index }

  List.filled_by(count, index => Size(index))
}

// The order in which the author ran the cells, followed by those that never ran.
pub fn run_order(cells: [Summary]) -> List<Size> {
  file_order(cells.size)
    .sorted_by(index => (cells[index].counter is none, cells[index].counter else 0, index))
}

pub fn replay_as_run(cells: [Summary]) -> Set<Link> {
  claim every link: Link {
    is_indicated(cells, link)
      == (link.reader < cells.size and result.has(link) and cells[link.reader].counter is not none)
  }

  claim every link in result { link.reader < cells.size }

  order = run_order(cells)
  prove every link: Link {
    is_indicated(cells, link)
      == (happens(cells, order, link) and cells[link.reader].counter is not none)
  } by {
    meaning.run_order_makes_indicated_reads(cells, order, link)
  }

  replay(cells, order)
}

// Whether the cell only may set the name, and a read depends on it.
spec fn passes_on(cells: [Summary], cell: Int, name: Str) -> Bool {
  opaque
  not surely_sets(cells, cell, name) and any reader in 0..cells.size {
    gets(cells, reader, name) and depends_on(cells, reader, name, cell)
  }
}

// Takes the names that are read after the cell before they're surely set, and makes those the ones
// that are from its start on. Returns the names whose old values it may pass on to such a read.
fn step_back(edit awaited: Set<Text>, cell: Summary) -> List<Text> {
  claim every name: Text {
    result.has(name)
      == ((old awaited).has(name) and cell.writes.has(name) and cell.unsure.has(name))
  }

  claim every name: Text {
    awaited.has(name)
      == (cell.reads.has(name)
        or ((old awaited).has(name) and (cell.unsure.has(name) or not cell.writes.has(name))))
  }

  passed = cell.writes.filter(name => cell.unsure.has(name) and awaited.has(name))
  for at, name in cell.writes {
    invariant every each: Text {
      awaited.has(each)
        == ((old awaited).has(each) and (cell.unsure.has(each) or not cell.writes[..at].has(each)))
    }

    if not cell.unsure.has(name) { _ = awaited.swap_remove(name) }
  }

  awaited.add_all(cell.reads)
  passed
}

// Returns the names that each cell passes on.
fn find_passed_on(cells: [Summary]) -> List<Set<Text>> {
  claim result.size == cells.size and every cell, names in result {
    every name: Text { names.has(name) == passes_on(cells, cell, name) }
  }

  order = run_order(cells)
  prove is_run_order(cells, order)
  var passed = List.filled(cells.size, Set<Text>()), awaited = Set<Text>()
  for at, cell in reverse order {
    invariant every name: Text { awaited.has(name) == is_awaited(cells, order, at, name) }
    invariant every done in at..order.size {
      every name: Text {
        passed[order[done]].has(name) == passes_on(cells, order[done], name)
      }
    }

    prove every name: Text {
      passes_on(cells, cell, name)
        == (awaited.has(name) and cells[cell].writes.has(name) and cells[cell].unsure.has(name))
    } by {
      chains.awaited_is_depended_on(cells, order, at, name)
    }

    passed[cell] = if cells[cell].counter is not none {
      Set.of(step_back(edit awaited, cells[cell]))
    } else {
      Set()
    }
  }

  passed
}

// Returns the links that the counters indicate. `given` has the names that exist before any cell
// runs. A read of one of those has a link even if no cell supplied it, so that it stays above a
// cell that sets the name later.
pub fn find_links(cells: [Summary], given: Set<Text>) -> List<Link> {
  claim every link: Link { result.has(link) == is_required(cells, given, link) }

  passed = find_passed_on(cells)
  replay_as_run(cells).keys().filter(link => {
    cells[link.reader].counter is not none
      and (link.source is not none or given.has(link.name))
      and (is_read(cells, link) or passed[link.reader].has(link.name))
  })
}

// Whether the link's cell reads the name, and doesn't just pass it on.
fn is_read(cells: [Summary], link: Link) -> Bool { cells[link.reader].reads.has(link.name) }

// Returns the last link of each read that has a link anywhere in its chain that `order` breaks.
pub fn find_broken(cells: [Summary], given: Set<Text>, order: [Size]) -> List<Link> {
  proved require is_order(cells, order)
  claim every link in result { is_broken(cells, given, order, link.reader, link.name) }
  claim every reader: Size, name: Text {
    if is_broken(cells, given, order, reader, name) {
      any link in result { link.reader == reader and link.name == name }
    }
  }

  actual = replay(cells, order)
  links =
    find_links(cells, given).sorted_by(link => (cells[link.reader].counter else 0, link.reader))
  prove every reader: Size, name: Text {
    if is_needed(cells, reader, name)
        and has_run(cells, reader)
        and not is_supplied(cells, given, order, reader, name) {
      any link in links { link.reader == reader and link.name == name }
    }
  } by {
    chains.unsupplied_has_link(cells, given, order, reader, name)
  }

  var spoiled = Set<(Size, Text)>()
  for at, link in links {
    invariant every reader: Size, name: Text {
      if spoiled.has((reader, name)) { not is_supplied(cells, given, order, reader, name) }
    }

    invariant every done in links[..at] {
      is_supplied(cells, given, order, done.reader, done.name)
        or spoiled.has((done.reader, done.name))
    }

    proof chains.one_link(cells, given, order, link)
    proof chains.source_is_needed(cells, link)
    gets_spoiled = link.source is some(source)
      and cells[source].unsure.has(link.name)
      and spoiled.has((source, link.name))
    if gets_spoiled or not actual.has(link) { spoiled.add((link.reader, link.name)) }
  }

  links.filter(link => spoiled.has((link.reader, link.name)) and is_read(cells, link))
}

// Whether running the cells in `order` gives each linked read its value from the right cell.
pub fn honors(cells: [Summary], order: [Size], links: [Link]) -> Bool {
  claim result == every link in links { happens(cells, order, link) }

  actual = replay(cells, order)
  links.all(link => actual.has(link))
}

// Returns the reads that have a definition above them in the file, each with the nearest one.
pub fn find_nearest(cells: [Summary]) -> List<Link> {
  claim every link: Link { result.has(link) == is_nearest_above(cells, link) }

  order = file_order(cells.size)
  prove every link: Link {
    (happens(cells, order, link)
        and link.source is not none
        and gets(cells, link.reader, link.name))
      == is_nearest_above(cells, link)
  } by {
    meaning.source_in_file_order(cells, order, link)
  }

  replay(cells, order).keys().filter(link => link.source is not none and is_read(cells, link))
}

// Returns those of them that have no definition above them in `order`.
pub fn find_lost(cells: [Summary], order: [Size]) -> List<Link> {
  claim every link: Link { result.has(link) == is_lost(cells, order, link) }

  actual = replay(cells, order)
  find_nearest(cells).filter(link => actual.has(Link { ..link, source: none }))
}
