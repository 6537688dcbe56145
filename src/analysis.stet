// Reads the code in a notebook, and sums up each cell.
import ./builtins
import ./chains { breaks_nothing }
import ./code { Code, is_code_in, read_code }
import ./definitions { Definitions, Held, Rerun }
import ./links { Link, file_order, find_writers }
import ./meaning { is_rerun, keeps }
import ./notebook { Notebook }
import ./reruns { find_replaced_builtins, find_reruns, is_imported_first }
import ./summary { Summary, is_emptied, is_lacked, is_wanted, is_written, summarize, sums_up }
import ./usage { Usage }

pub data Analysis {
  cells: Frozen<List<Summary>>,
  given: Set<Text>,  // The names that exist before the first cell runs.
  emptied_by_header: Set<Text>,
  missing_in_header: List<Text>,
  definitions: Frozen<Definitions>,
  allows_reruns: Bool,
}

// Whether each cell has its own summary, and the header gives what it sets.
pub spec fn Analysis.is_summed_up(self) -> Bool {
  @cells.size == @definitions.cells.size
    and (every index, summary in @cells {
      code = @definitions.cells[index]
      sums_up(summary, code.counter, code.used, Held {
        definitions: @definitions,
        cell: Size(index),
      })
    })
    and every name: Text {
      top = Held { definitions: @definitions, cell: none }
      is_builtin = builtins.names.has(name)
        and not (@allows_reruns and is_imported_first(@cells, @definitions.cells, name))
      @given.has(name) == (is_written(@definitions.header, top, name) or is_builtin)
        and @emptied_by_header.has(name) == is_emptied(@definitions.header, name)
        and @missing_in_header.has(name)
          == ((is_wanted(@definitions.header, top, name)
              or is_lacked(@definitions.header, top, name))
            and not builtins.names.has(name)
            and not name.has('.'))
    }
}

// Whether each read follows its rerun cell's functions, and none is assumed unless that's allowed.
spec fn Analysis.follows_reruns(self) -> Bool {
  opaque
  (@allows_reruns or @definitions.reruns.is_empty()) and every link: Link {
    if @has_rerun(link) { @definitions.is_followed(link) }
  }
}

pub spec fn Analysis.describes(self, book: Notebook) -> Bool {
  is_code_in(book, @definitions.header, @definitions.cells)
    and @is_summed_up()
    and @follows_reruns()
}

// Whether each read comes from the cells that the counters indicate, if they run in `order`.
pub spec fn Analysis.honors_links(self, order: [Size]) -> Bool {
  breaks_nothing(@cells, @given, order)
}

// Whether each rerun cell is above its read as well.
pub spec fn Analysis.is_good_order(self, order: [Size]) -> Bool {
  @honors_links(order) and every link: Link {
    if @has_rerun(link) { keeps(order, link) }
  }
}

pub spec fn Analysis.has_rerun(self, link: Link) -> Bool {
  @allows_reruns and is_rerun(@cells, @given, link)
}

// The reads that have a rerun cell, each with that as its source.
pub fn Analysis.reruns(self) -> List<Link> {
  claim every link: Link { result.has(link) == @has_rerun(link) }

  if @allows_reruns { find_reruns(@cells, @given) } else { [] }
}

// The names that the header reads without a value.
fn missing_in(header: Summary) -> List<Text> {
  claim every name: Text {
    result.has(name)
      == (((header.reads.has(name) and not header.excused.has(name)) or header.lacks.has(name))
        and not builtins.names.has(name)
        and not name.has('.'))
  }

  unfilled = header.reads.difference(header.excused).union(header.lacks)
  unfilled.keys().filter(name => not builtins.names.has(name) and not name.has('.'))
}

fn summarize_all(take definitions: Definitions, allows_reruns: Bool) -> Analysis {
  claim result.is_summed_up() and result.allows_reruns == allows_reruns
  claim identical(result.definitions, definitions)

  // The header stays at the top, so every cell can count on what it defines.
  top = summarize(none, definitions.header, Held { definitions, cell: none })
  prove every name: Text {
    held = Held { definitions, cell: none }
    top.writes.has(name) == is_written(definitions.header, held, name)
      and (top.reads.has(name) and not top.excused.has(name))
        == is_wanted(definitions.header, held, name)
      and top.lacks.has(name) == is_lacked(definitions.header, held, name)
      and top.emptied.has(name) == is_emptied(definitions.header, name)
  }

  cells = List.filled_by(definitions.cells.size, index => {
    code = definitions.cells[index]
    summarize(code.counter, code.used, Held { definitions, cell: Size(index) })
  })

  replaced: Set<Text> = if allows_reruns {
    find_replaced_builtins(cells, definitions.cells)
  } else {
    Set()
  }

  given = Set.of(top.writes).union(builtins.names.difference(replaced))

  Analysis {
    cells: Frozen.of(cells),
    given,
    emptied_by_header: top.emptied,
    missing_in_header: missing_in(top),
    definitions: Frozen.of(definitions),
    allows_reruns,
  }
}

// Has the reads in `reruns` follow their rerun cells' functions.
fn Analysis.assume_reruns(edit self, reruns: [Link]) {
  claim identical(@definitions.header, old @definitions.header)
  claim identical(@definitions.cells, old @definitions.cells)

  // If just one cell may set a name, it's the rerun cell of any earlier read that turns up.
  // Assuming that now saves a pass for each function in a chain of calls.
  for name, writers in find_writers(@cells) {
    if writers is [cell] and not @given.has(name) and not @cells[cell].emptied.has(name) {
      @definitions.edit_value(all => all.assume_rerun(name, Rerun { cell }))
    }
  }

  // If the reader may set it too, a read that came before that one has no rerun cell.
  for rerun in reruns {
    if not @cells[rerun.reader].writes.has(rerun.name) { continue }
    cell = rerun.source else panic("a rerun has a source")
    since = @cells[rerun.reader].counter else panic("a rerun's reader has run")
    @definitions.edit_value(all => all.assume_rerun(rerun.name, Rerun { cell, since }))
  }
}

// Whether this sums up that code, and follows its reruns.
spec fn Analysis.is_of(self, header: Usage, cells: [Code]) -> Bool {
  identical(@definitions.header, header)
    and identical(@definitions.cells[..], cells)
    and @is_summed_up()
    and @follows_reruns()
}

fn analyze_code(take header: Usage, take cells: List<Code>, allows_reruns: Bool) -> Analysis {
  claim result.is_of(header, cells) and result.allows_reruns == allows_reruns

  var definitions = Definitions(header, cells)

  // Following a rerun cell's function can lead to more reads that have one. This ends, because each
  // pass assumes a rerun for another name, and cells only gain names that they read and may set.
  loop {
    invariant identical(definitions.header, old header) and identical(definitions.cells, old cells)
    invariant allows_reruns or definitions.reruns.is_empty()

    var found = summarize_all(definitions, allows_reruns)
    unfollowed = found.reruns().filter(rerun => not found.definitions.accounts_for(rerun))
    if unfollowed.is_empty() { return found }

    found.assume_reruns(unfollowed)
    definitions = (take found.definitions).into_owned()
  }
}

pub fn analyze(book: Notebook, allows_reruns: Bool = false) -> Analysis {
  claim if succeeds {
    result.describes(book) and result.allows_reruns == allows_reruns
  }

  (header, cells) = read_code(book)
  analyze_code(header, cells, allows_reruns)
}

// Whether this is the analysis of the same code as `other`, with its cells in `order`.
pub spec fn Analysis.is_reordered(self, other: Analysis, order: [Size]) -> Bool {
  opaque
  @definitions.cells.size == order.size
    and @cells.size == order.size
    and identical(@definitions.header, other.definitions.header)
    and (every at, index in order {
      index < other.definitions.cells.size
        and identical(@definitions.cells[at], other.definitions.cells[index])
    })
    and @is_summed_up()
    and @allows_reruns == other.allows_reruns
}

// Returns the analysis that the notebook gets once its cells are in `order`.
pub fn Analysis.reordered(self, order: [Size]) -> Analysis {
  claim result.is_reordered(self, order)

  analyze_code(@definitions.header, order.map(index => @definitions.cells[index]), @allows_reruns)
}

// Returns that analysis, if it says something else of any cell or name than this one does. It can,
// since the order decides which function a read follows where the counters don't, and whether an
// import replaces a builtin.
pub fn Analysis.changed_by(self, order: [Size]) -> Analysis? {
  if order.is_sorted() or not (@allows_reruns or @definitions.has_any_function()) { return none }

  moved = @reordered(order)
  is_same =
    moved.given == @given and file_order(order.size).all(at => moved.cells[at] == @cells[order[at]])
  if is_same { none } else { moved }
}
