// Words what the user is told. Its line numbers are those of the input.
import ./links { Link }
import ./notebook { Cell, Notebook }
import ./summary { Summary }

pub data Problem { line: Int, message: Text }

// Whether it's for this line, and has `words` and then the name in backticks.
pub spec fn Problem.says(self, line: Int, words: Str, name: Str) -> Bool {
  opaque
  @line == line and @message.bytes.contains(words.bytes + " `".bytes + name.bytes + "`".bytes)
}

pub spec fn Problem.has_word(self, line: Int, word: Str) -> Bool {
  opaque
  @line == line and @message.bytes.contains(word.bytes)
}

// Words a message such as "cell [3] reads `a`, but …".
fn problem_with(line: Int, subject: Str, verb: Str, name: Str, rest: Str) -> Problem {
  claim result.says(line, verb, name)

  message = "{subject} {verb} `{name}`{rest}"
  Problem { line, message }
}

fn label(cell: Cell) -> Text {
  if cell.counter is some(counter) { "cell [{counter}]" } else { "cell [ ]" }
}

fn label_with_line(cell: Cell) -> Text { "{label(cell)} at line {cell.line}" }

// `writers` has the cells that define the missing name.
pub fn undefined_read(book: Notebook, cells: [Summary], missing: Link, writers: [Size]) -> Problem {
  claim result.says(book.cells[missing.reader].line, "reads", missing.name)

  reader = book.cells[missing.reader]
  reason = if writers.all(writer => writer == missing.reader) {
    "no other cell defines it"
  } else if reader.counter is none {
    "no cell above it defines it"
  } else if missing.source is some(source) {
    if cells[source].unfilled_writes.has(missing.name) {
      "no cell that ran before it defines it"
    } else {
      "no cell that ran before it defines it; it will get the value from "
        + label_with_line(book.cells[source])
    }
  } else {
    "no cell that ran before it defines it, and none above it does"
  }

  problem_with(reader.line, label(reader), "reads", missing.name, ", but {reason}")
}

pub fn undefined_in_header(name: Str) -> Problem {
  claim result.says(1, "reads", name)

  problem_with(1, "the header", "reads", name, ", but doesn't define it first")
}

pub fn deleted_read(reader: Cell, name: Str) -> Problem {
  claim result.says(reader.line, "reads", name)

  rest = ", but by then it's been deleted, or was only an `except`'s name"
  problem_with(reader.line, label(reader), "reads", name, rest)
}

pub fn lost_definition(book: Notebook, lost: Link) -> Problem {
  claim result.says(book.cells[lost.reader].line, "reads", lost.name)

  reader = book.cells[lost.reader]
  source = book.cells[lost.source else panic("a lost definition has a cell")]
  rest = ", but is now above its definition in {label_with_line(source)}"
  problem_with(reader.line, label(reader), "reads", lost.name, rest)
}

pub fn broken_link(book: Notebook, cells: [Summary], link: Link) -> Problem {
  claim result.says(book.cells[link.reader].line, "read", link.name)

  reader = book.cells[link.reader]
  rest = match link.source {
    none => " before any cell had set it, but won't in this order"
    some(source) if cells[source].unsure.has(link.name) =>
      " from {label_with_line(book.cells[source])} or from before it, but may not in this order"
    some(source) => " from {label_with_line(book.cells[source])}, but won't in this order"
  }

  problem_with(reader.line, label(reader), "read", link.name, rest)
}

pub fn repeated_counter(cell: Cell, other_line: Int) -> Problem {
  message =
    "{label(cell)} has the same counter as line {other_line}, and is taken to have run later"
  Problem { line: cell.line, message }
}

pub fn given_up_wish(book: Notebook, wish: Link) -> Problem {
  claim result.says(book.cells[wish.reader].line, "had", wish.name)

  reader = book.cells[wish.reader]
  source = book.cells[wish.source else panic("a wish has a source")]
  rest = " from {label_with_line(source)}, "
    + "and the search for an order that keeps that above it took too long"
  problem_with(reader.line, label(reader), "had", wish.name, rest)
}

pub fn overtaken_import(line: Int, above: Cell) -> Problem {
  claim result.has_word(line, "__future__")

  message = "the new order puts {label_with_line(above)} above this `from __future__` import, "
    + "which Python wants first"
  Problem { line, message }
}

pub fn moved_comment(line: Int) -> Problem {
  claim result.has_word(line, "encoding")

  message = "the new order puts this comment in the first two lines, "
    + "where Python takes it to name the file's encoding"
  Problem { line, message }
}
