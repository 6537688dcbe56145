// Reads the code in a notebook, and sums up each cell.
import scan
import ./builtins
import ./links { Link, Summary }
import ./meaning { happens, is_required }
import ./notebook { Cell, Notebook, Unreadable, byte_order_mark }
import ./usage { Usage }

pub data Analysis {
  cells: List<Summary>,
  given: Set<Text>,  // The names that exist before the first cell runs.
  missing_in_header: List<Text>,
}

// Whether the summary has the cell's counter, and the names that the Python reader finds in its
// code.
pub spec fn sums_up(summary: Summary, cell: Cell) -> Bool {
  opaque
  summary.counter == cell.counter and usage.of_code(cell.code) returns used and every name: Text {
    summary.reads.has(name) == (used.reads.has(name) or used.members.has(name))
      and summary.writes.has(name) == used.writes.has(name)
  }
}

// Whether each cell has its own summary, and the header gives what it sets.
pub spec fn Analysis.describes(self, book: Notebook) -> Bool {
  @cells.size == book.cells.size
    and (every index, summary in @cells { sums_up(summary, book.cells[index]) })
    and usage.of_code(book.header.trim_prefix(byte_order_mark)) returns header
    and every name: Text {
      @given.has(name) == (header.writes.has(name) or builtins.names.has(name))
        and @missing_in_header.has(name)
          == (header.reads.has(name) and not builtins.names.has(name))
    }
}

// Whether each read comes from the cell that the counters indicate, if the cells run in `order`.
pub spec fn Analysis.is_good_order(self, order: [Size]) -> Bool {
  every link: Link {
    if is_required(@cells, @given, link) { happens(@cells, order, link) }
  }
}

fn usage_of(code: Str, first_line: Int) -> Usage {
  claim if succeeds { usage.of_code(code) returns used and identical(result, used) }

  usage.of_code(code) catch rejected {
    line = first_line + scan.position(code, rejected.offset).line - 1
    fail Unreadable { line, message: rejected.message }
  }
}

fn summarize(cell: Cell) -> Summary {
  claim if succeeds { sums_up(result, cell) }

  used = usage_of(cell.code, cell.line)
  reads = used.reads.union(used.members).keys()
  Summary { counter: cell.counter, reads, writes: used.writes.keys() }
}

pub fn analyze(book: Notebook) -> Analysis {
  claim if succeeds { result.describes(book) }

  // The header stays at the top, so every cell can count on what it defines.
  header = usage_of(book.header.trim_prefix(byte_order_mark), 1)
  given = header.writes.union(builtins.names)

  cells = book.cells.map(summarize)
  missing_in_header = header.reads.difference(builtins.names).keys()
  Analysis { cells, given, missing_in_header }
}
