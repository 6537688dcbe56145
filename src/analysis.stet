// Reads the code in a notebook, and sums up each cell.
import scan
import ./builtins
import ./definitions { Code, Definitions, Held }
import ./lambdas { find_reads, is_read }
import ./links { Link, Summary }
import ./meaning { happens, is_required }
import ./notebook { Cell, Notebook, Unreadable, byte_order_mark }
import ./usage { Usage }

pub data Analysis {
  cells: List<Summary>,
  given: Set<Text>,  // The names that exist before the first cell runs.
  missing_in_header: List<Text>,
  definitions: Definitions,
}

// Whether the code has the cell's counter, and what the Python reader finds in it.
spec fn is_code_of(code: Code, cell: Cell) -> Bool {
  opaque
  code.counter == cell.counter
    and usage.of_code(cell.code) returns used
    and identical(code.used, used)
}

// Whether the summary has the code's counter and what it sets, and all that it reads, whether
// itself or through the lambdas that variables hold for it.
spec fn sums_up(summary: Summary, definitions: Definitions, index: Size) -> Bool {
  opaque
  definitions.cells.get(index) is some(code)
    and summary.counter == code.counter
    and every name: Text {
      summary.reads.has(name) == is_read(code.used.steps, Held { definitions, cell: index }, name)
        and summary.writes.has(name) == code.used.writes.has(name)
    }
}

// Whether each cell has its own summary, and the header gives what it sets.
pub spec fn Analysis.describes(self, book: Notebook) -> Bool {
  @cells.size == book.cells.size
    and @definitions.cells.size == book.cells.size
    and (every index, code in @definitions.cells { is_code_of(code, book.cells[index]) })
    and (every index, summary in @cells { sums_up(summary, @definitions, Size(index)) })
    and usage.of_code(book.header.trim_prefix(byte_order_mark)) returns header
    and identical(@definitions.header, header)
    and every name: Text {
      @given.has(name) == (header.writes.has(name) or builtins.names.has(name))
        and @missing_in_header.has(name)
          == (is_read(header.steps, Held { definitions: @definitions, cell: none }, name)
            and not builtins.names.has(name)
            and not name.has('.'))
    }
}

// Whether each read comes from the cell that the counters indicate, if the cells run in `order`.
pub spec fn Analysis.is_good_order(self, order: [Size]) -> Bool {
  every link: Link {
    if is_required(@cells, @given, link) { happens(@cells, order, link) }
  }
}

fn line_at(code: Str, first_line: Int, offset: Size) -> Int {
  first_line + scan.position(code, offset).line - 1
}

fn usage_of(code: Str, first_line: Int) -> Usage {
  claim if succeeds { usage.of_code(code) returns used and identical(result, used) }

  usage.of_code(code) catch rejected {
    var message = copy rejected.message
    if rejected.opened is some(offset) {
      message.add(" below line {line_at(code, first_line, offset)}")
    }

    fail Unreadable { line: line_at(code, first_line, rejected.offset), message }
  }
}

fn code_of(cell: Cell) -> Code {
  claim if succeeds { is_code_of(result, cell) }

  Code { counter: cell.counter, used: usage_of(cell.code, cell.line) }
}

fn summarize(definitions: Definitions, index: Size) -> Summary {
  claim sums_up(result, definitions, index)

  code = definitions.cells[index]
  names = find_reads(code.used.steps, Held { definitions, cell: index }).keys()

  // Variables are reported before submodules.
  reads = Set.of(names.sorted_by(name => name.has('.')))
  Summary { counter: code.counter, reads, writes: code.used.writes.keys() }
}

pub fn analyze(book: Notebook) -> Analysis {
  claim if succeeds { result.describes(book) }

  header = usage_of(book.header.trim_prefix(byte_order_mark), 1)
  definitions = Definitions(header, book.cells.map(code_of))

  // The header stays at the top, so every cell can count on what it defines.
  given = definitions.header.writes.union(builtins.names)

  cells = List.filled_by(book.cells.size, index => summarize(definitions, Size(index)))
  in_header = find_reads(definitions.header.steps, Held { definitions, cell: none }).keys()
  missing_in_header = in_header.filter(name => not builtins.names.has(name) and not name.has('.'))
  Analysis { cells, given, missing_in_header, definitions }
}
