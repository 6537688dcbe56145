// What a whole notebook does: each cell's summary, and the names that exist before any runs.
import ./builtins
import ./chains { breaks_nothing }
import ./code { is_code_in, read_code }
import ./definitions { Definitions, Held }
import ./links { Link }
import ./meaning { is_rerun, keeps, needs_value }
import ./missing { missing_in }
import ./notebook { Notebook }
import ./passes { analyze_code }
import ./reruns { find_replaced_builtins, find_reruns, is_imported_first }
import ./summary {
  Summary, gets_removed, gets_unfilled, is_written, leaves_unfilled, summarize, sums_up,
}

pub data Analysis {
  cells: Frozen<List<Summary>>,
  given: Set<Text>,               // The names that exist before the first cell runs.
  unfilled_by_header: Set<Text>,  // Those that the header sets, but can't leave a value in.
  missing_in_header: List<Text>,
  definitions: Frozen<Definitions>,
  allows_reruns: Bool,
}

// Whether each cell has its own summary, and the header gives what it sets.
pub spec fn Analysis.is_summed_up(self) -> Bool {
  @cells.size == @definitions.cells.size
    and (every index, summary in @cells {
      code = @definitions.cells[index]
      sums_up(summary, code.counter, code.used, Held {
        definitions: @definitions,
        cell: Size(index),
      })
    })
    and every name: Text {
      top = Held { definitions: @definitions, cell: none }
      is_builtin = builtins.names.has(name)
        and not (@allows_reruns and is_imported_first(@cells, @definitions.cells, name))
      @given.has(name) == (is_written(@definitions.header, top, name) or is_builtin)
        and @unfilled_by_header.has(name) == leaves_unfilled(@definitions.header, name)
        and @missing_in_header.has(name)
          == ((gets_unfilled(@definitions.header, top, name)
              or gets_removed(@definitions.header, top, name))
            and needs_value(builtins.names, name))
    }
}

// Whether each read follows its rerun cell's functions, and none is assumed unless that's allowed.
pub spec fn Analysis.follows_reruns(self) -> Bool {
  opaque
  (@allows_reruns or @definitions.reruns.is_empty()) and every link: Link {
    if @has_rerun(link) { @definitions.is_followed(link) }
  }
}

pub spec fn Analysis.describes(self, book: Notebook) -> Bool {
  is_code_in(book, @definitions.header, @definitions.cells)
    and @is_summed_up()
    and @follows_reruns()
}

// Whether each read comes from the cells that the counters indicate, if they run in `order`.
pub spec fn Analysis.honors_links(self, order: [Size]) -> Bool {
  breaks_nothing(@cells, @given, order)
}

// Whether each rerun cell is above its read as well.
pub spec fn Analysis.is_good_order(self, order: [Size]) -> Bool {
  @honors_links(order) and every link: Link {
    if @has_rerun(link) { keeps(order, link) }
  }
}

pub spec fn Analysis.has_rerun(self, link: Link) -> Bool {
  @allows_reruns and is_rerun(@cells, @given, link)
}

// The reads that have a rerun cell, each with that as its source.
pub fn Analysis.reruns(self) -> List<Link> {
  claim every link: Link { result.has(link) == @has_rerun(link) }

  if @allows_reruns { find_reruns(@cells, @given) } else { [] }
}

pub fn summarize_all(take definitions: Definitions, allows_reruns: Bool) -> Analysis {
  claim result.is_summed_up() and result.allows_reruns == allows_reruns
  claim identical(result.definitions, definitions)

  // The header stays at the top, so every cell can count on what it defines.
  top = summarize(none, definitions.header, Held { definitions, cell: none })
  prove every name: Text {
    held = Held { definitions, cell: none }
    top.writes.has(name) == is_written(definitions.header, held, name)
      and (top.reads.has(name) and not top.filled_reads.has(name))
        == gets_unfilled(definitions.header, held, name)
      and top.removed_reads.has(name) == gets_removed(definitions.header, held, name)
      and top.unfilled_writes.has(name) == leaves_unfilled(definitions.header, name)
  }

  cells = List.filled_by(definitions.cells.size, index => {
    code = definitions.cells[index]
    summarize(code.counter, code.used, Held { definitions, cell: Size(index) })
  })

  replaced: Set<Text> = if allows_reruns {
    find_replaced_builtins(cells, definitions.cells)
  } else {
    Set()
  }

  given = Set.of(top.writes).union(builtins.names.difference(replaced))

  Analysis {
    cells: Frozen.of(cells),
    given,
    unfilled_by_header: top.unfilled_writes,
    missing_in_header: missing_in(top),
    definitions: Frozen.of(definitions),
    allows_reruns,
  }
}

pub fn analyze(book: Notebook, allows_reruns: Bool = false) -> Analysis {
  claim if succeeds {
    result.describes(book) and result.allows_reruns == allows_reruns
  }

  (header, cells) = read_code(book)
  analyze_code(header, cells, allows_reruns)
}
