// Reads the code in a notebook, and sums up each cell.
import scan
import ./builtins
import ./links { Summary }
import ./notebook { Notebook, Unreadable, byte_order_mark }
import ./usage { Usage }

pub data Analysis {
  cells: List<Summary>,
  given: Set<Text>,  // The names that exist before the first cell runs.
  missing_in_header: List<Text>,
}

fn usage_of(code: Str, first_line: Int) -> Usage {
  usage.of_code(code) catch rejected {
    line = first_line + scan.position(code, rejected.offset).line - 1
    fail Unreadable { line, message: rejected.message }
  }
}

pub fn analyze(book: Notebook) -> Analysis {
  // The header stays at the top, so every cell can count on what it defines.
  header = usage_of(book.header.trim_prefix(byte_order_mark), 1)
  given = header.writes.union(builtins.names)

  cells = book.cells.map(cell => {
    used = usage_of(cell.code, cell.line)
    Summary { counter: cell.counter, reads: used.reads.keys(), writes: used.writes.keys() }
  })

  missing_in_header = header.reads.difference(builtins.names).keys()
  Analysis { cells, given, missing_in_header }
}
