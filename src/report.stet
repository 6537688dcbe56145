// Words what the user is told. Its line numbers are those of the input.
import ./analysis { Analysis }
import ./hints { Choice }
import ./links { Link, find_links, find_missing, replay }
import ./notebook { Cell, Notebook }

pub data Problem { line: Int, message: Text }

fn label(cell: Cell) -> Text {
  if cell.counter is some(counter) { "cell [{counter}]" } else { "cell [ ]" }
}

fn label_with_line(cell: Cell) -> Text { "{label(cell)} at line {cell.line}" }

// `writers` has the cells that define the missing name.
fn describe_missing(book: Notebook, missing: Link, writers: [Size]) -> Problem {
  reader = book.cells[missing.reader]
  reason = if writers.all(writer => writer == missing.reader) {
    "no other cell defines it"
  } else if reader.counter is none {
    "no cell above it defines it"
  } else if missing.source is some(source) {
    "no cell that ran before it defines it; it will get the value from "
      + label_with_line(book.cells[source])
  } else {
    "no cell that ran before it defines it, and none above it does"
  }

  Problem { line: reader.line, message: "{label(reader)} reads `{missing.name}`, but {reason}" }
}

fn missing_definitions(book: Notebook, found: Analysis, order: [Size]) -> List<Problem> {
  var writers = Map<Text, List<Size>>()
  for index, cell in found.cells {
    for name in cell.writes { writers.get_or_insert(name, []).push(index) }
  }

  in_header = found.missing_in_header.map(name => {
    Problem { line: 1, message: "the header reads `{name}`, but doesn't define it first" }
  })

  in_header + find_missing(found.cells, found.given, order).map(missing => {
    describe_missing(book, missing, writers.get(missing.name) else [])
  })
}

fn broken_links(book: Notebook, found: Analysis, order: [Size]) -> List<Problem> {
  actual = replay(found.cells, order)
  find_links(found.cells, found.given).filter(link => not actual.has(link)).map(link => {
    reader = book.cells[link.reader]
    wanted = if link.source is some(source) {
      "from {label_with_line(book.cells[source])}"
    } else {
      "before any cell had set it"
    }

    message = "{label(reader)} read `{link.name}` {wanted}, but won't in this order"
    Problem { line: reader.line, message }
  })
}

fn repeated_counters(book: Notebook) -> List<Problem> {
  var repeats = List<Problem>(), lines = Map<Size, Int>()
  for cell in book.cells {
    counter = cell.counter else continue
    if lines.get(counter) is some(line) {
      message = "{label(cell)} has the same counter as line {line}, and is taken to have run later"
      repeats.push(Problem { line: cell.line, message })
    }

    lines[counter] = cell.line
  }

  repeats
}

fn describe_unsettled(book: Notebook, hint: Link) -> Problem? {
  reader = book.cells[hint.reader]
  message = "{label(reader)} had `{hint.name}` from {label_with_line(book.cells[try hint.source])}"
    + ", and the search for an order that keeps that above it took too long"
  Problem { line: reader.line, message }
}

// Returns what may keep the notebook from doing in the chosen order what it did for its author.
pub fn problems(book: Notebook, found: Analysis, choice: Choice) -> List<Problem> {
  (
    repeated_counters(book)
      + broken_links(book, found, choice.order)
      + missing_definitions(book, found, choice.order)
      + choice.unsettled.filter_map(hint => describe_unsettled(book, hint))
  ).sorted_by(problem => problem.line)
}
