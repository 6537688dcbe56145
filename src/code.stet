// Reads the Python in a notebook's header and cells, or refuses it with its line.
import scan
import ./notebook { Cell, Notebook, Unreadable, byte_order_mark }
import ./usage { Usage, stray_decorator }

pub data Code { counter: Size?, used: Usage }

// Whether the code has the cell's counter, and what the Python reader finds in it.
spec fn is_code_of(code: Code, cell: Cell) -> Bool {
  opaque
  code.counter == cell.counter
    and usage.of_code(cell.code) returns used
    and identical(code.used, used)
}

pub spec fn is_code_in(book: Notebook, header: Usage, cells: [Code]) -> Bool {
  cells.size == book.cells.size
    and (every index, code in cells { is_code_of(code, book.cells[index]) })
    and usage.of_code(book.header.trim_prefix(byte_order_mark)) returns used
    and identical(header, used)
}

fn line_at(code: Str, first_line: Int, offset: Size) -> Int {
  first_line + scan.position(code, offset).line - 1
}

fn usage_of(code: Str, first_line: Int) -> Usage {
  claim if succeeds { usage.of_code(code) returns used and identical(result, used) }

  usage.of_code(code) catch rejected {
    var message = copy rejected.message
    if rejected.opened is some(offset) {
      message.add(" below line {line_at(code, first_line, offset)}")
    }

    fail Unreadable { line: line_at(code, first_line, rejected.offset), message }
  }
}

fn code_of(cell: Cell) -> Code {
  claim if succeeds { is_code_of(result, cell) }

  Code { counter: cell.counter, used: usage_of(cell.code, cell.line) }
}

// Refuses a decorator that's cut off from a definition, or that a move could put above one.
fn check_decorators(book: Notebook, header: Usage, cells: [Code]) {
  if not cells.any(code => code.used.begins_with_definition) { return }

  if header.last_decorator is some(offset) {
    fail Unreadable {
      line: line_at(book.header.trim_prefix(byte_order_mark), 1, offset),
      message: stray_decorator,
    }
  }

  for index, cell in book.cells {
    offset = cells[index].used.last_decorator else continue
    fail Unreadable { line: line_at(cell.code, cell.line, offset), message: stray_decorator }
  }
}

// Returns what the header does by itself, and what each cell does.
pub fn read_code(book: Notebook) -> (Usage, List<Code>) {
  claim if succeeds { is_code_in(book, result.0, result.1) }

  header = usage_of(book.header.trim_prefix(byte_order_mark), 1)
  cells = book.cells.map(code_of)
  check_decorators(book, header, cells)
  (header, cells)
}
