// States what the user is sure to be told, and when there's nothing to tell. None of this runs.
import ./analysis { Analysis }
import ./chains { is_broken, is_order }
import ./choice { Choice }
import ./deleted { finds_no_value, is_deleted }
import ./encoding { find_moved_comment }
import ./links { Link }
import ./meaning { is_lost, is_undefined, keeps, may_fill, place, sets }
import ./messages { Problem }
import ./notebook { Notebook }
import ./summary { Summary }

// Whether a message for this line has `words`, and then the name in backticks.
pub spec fn mentions(problems: [Problem], line: Int, words: Str, name: Str) -> Bool {
  any problem in problems { problem.says(line, words, name) }
}

// Whether the read has no definition, not even a rerun cell that's above it in `order`.
pub spec fn is_missing(analysis: Analysis, order: [Size], reader: Int, name: Str) -> Bool {
  opaque
  is_undefined(analysis.cells, analysis.given, order, reader, name) and not any rerun: Link {
    analysis.has_rerun(rerun)
      and rerun.reader == reader
      and rerun.name == name
      and keeps(order, rerun)
  }
}

// Whether each read that has no definition is reported, by its name and its cell's line.
pub spec fn has_all_undefined(
  problems: [Problem],
  book: Notebook,
  analysis: Analysis,
  order: [Size],
) -> Bool {
  (every name in analysis.missing_in_header { mentions(problems, 1, "reads", name) })
    and every reader, cell in book.cells {
      every name: Text {
        if is_missing(analysis, order, reader, name) {
          mentions(problems, cell.line, "reads", name)
        }
      }
    }
}

// Whether each read of a name that's been set, but has no value by then, is reported in that way.
pub spec fn has_all_deleted(
  problems: [Problem],
  book: Notebook,
  analysis: Analysis,
  order: [Size],
) -> Bool {
  every reader: Size, name: Text {
    if is_deleted(analysis, order, reader, name) {
      book.cells.get(reader) is some(cell) and mentions(problems, cell.line, "reads", name)
    }
  }
}

pub spec fn has_all_missing(
  problems: [Problem],
  book: Notebook,
  analysis: Analysis,
  order: [Size],
) -> Bool {
  has_all_undefined(problems, book, analysis, order)
    and has_all_deleted(problems, book, analysis, order)
}

// Whether a read that the counters give no value goes unreported only if reruns are allowed, and
// the one other cell that may set its name is above it and may leave a value there.
pub spec fn hides_nothing(
  problems: [Problem],
  book: Notebook,
  analysis: Analysis,
  order: [Size],
) -> Bool {
  opaque
  every reader, cell in book.cells {
    every name: Text {
      if (is_undefined(analysis.cells, analysis.given, order, reader, name)
            or finds_no_value(analysis, order, Size(reader), name))
          and not mentions(problems, cell.line, "reads", name) {
        analysis.allows_reruns and any source: Size {
          may_fill(analysis.cells, source, name)
            and place(order, source) < place(order, Size(reader))
            and every other: Size {
              not sets(analysis.cells, other, name) or other == source or other == reader
            }
        }
      }
    }
  }
}

pub proof fn nothing_is_hidden(
  problems: [Problem],
  book: Notebook,
  analysis: Analysis,
  order: [Size],
) {
  require is_order(analysis.cells, order), has_all_missing(problems, book, analysis, order)
  claim hides_nothing(problems, book, analysis, order)
}

// Whether each read that `order` gets wrong is reported.
pub spec fn has_all_broken(
  problems: [Problem],
  book: Notebook,
  analysis: Analysis,
  order: [Size],
) -> Bool {
  every reader: Size, name: Text {
    if is_broken(analysis.cells, analysis.given, order, reader, name) {
      book.cells.get(reader) is some(cell) and mentions(problems, cell.line, "read", name)
    }
  }
}

// Whether each read that `order` leaves without the definitions that it had above it is reported.
pub spec fn has_all_lost(
  problems: [Problem],
  book: Notebook,
  before: [Summary],
  order: [Size],
) -> Bool {
  every link: Link {
    if is_lost(before, order, link) {
      book.cells.get(link.reader) is some(cell)
        and mentions(problems, cell.line, "reads", link.name)
    }
  }
}

// Whether each definition that the search gave up on is reported.
pub spec fn has_all_given_up(problems: [Problem], book: Notebook, choice: Choice) -> Bool {
  every wish in choice.given_up {
    book.cells.get(wish.reader) is some(cell) and mentions(problems, cell.line, "had", wish.name)
  }
}

spec fn future_imports(analysis: Analysis, cell: Size) -> [Int] {
  if analysis.definitions.cells.get(cell) is some(code) { code.used.future_imports } else { [] }
}

// Whether the cell at `at` in `order` has one above it that was below it in the file.
spec fn is_overtaken(order: [Size], at: Int) -> Bool {
  0 <= at < order.size and any above in 0..at { order[above] > order[at] }
}

// Whether each `from __future__` import in such a cell is reported, by its own line.
pub spec fn has_all_imports(
  problems: [Problem],
  book: Notebook,
  analysis: Analysis,
  order: [Size],
) -> Bool {
  every at, index in order {
    every lines in future_imports(analysis, index) {
      if is_overtaken(order, at) {
        book.cells.get(index) is some(cell)
          and any problem in problems { problem.has_word(cell.line + lines, "__future__") }
      }
    }
  }
}

// Whether each line that `order` puts where it may keep Python from starting is reported.
pub spec fn has_all_displaced(
  problems: [Problem],
  book: Notebook,
  analysis: Analysis,
  order: [Size],
) -> Bool {
  has_all_imports(problems, book, analysis, order)
    and if find_moved_comment(book, order) is some(line) {
      any problem in problems { problem.has_word(line, "encoding") }
    } else {
      true
    }
}

pub spec fn overtakes_no_import(analysis: Analysis, order: [Size]) -> Bool {
  every at, index in order {
    not is_overtaken(order, at) or future_imports(analysis, index).is_empty()
  }
}

pub spec fn displaces_nothing(book: Notebook, analysis: Analysis, order: [Size]) -> Bool {
  overtakes_no_import(analysis, order) and find_moved_comment(book, order) is none
}

pub spec fn misses_nothing(analysis: Analysis, order: [Size]) -> Bool {
  analysis.missing_in_header.is_empty() and every reader: Size, name: Text {
    not is_missing(analysis, order, reader, name) and not is_deleted(analysis, order, reader, name)
  }
}

pub spec fn loses_nothing(before: [Summary], order: [Size]) -> Bool {
  every link: Link { not is_lost(before, order, link) }
}

pub spec fn has_distinct_counters(book: Notebook) -> Bool {
  every index, cell in book.cells {
    cell.counter is none or every above in 0..index { book.cells[above].counter != cell.counter }
  }
}

pub spec fn is_flawless(book: Notebook, analysis: Analysis, order: [Size]) -> Bool {
  misses_nothing(analysis, order) and analysis.is_good_order(order) and has_distinct_counters(book)
}

pub proof fn keeps_mentions(few: [Problem], more: [Problem]) {
  require every problem in few { more.has(problem) }
  claim every line: Int, words: Text, name: Text {
    if mentions(few, line, words, name) { mentions(more, line, words, name) }
  }
}
