// Words what the user is told. Its line numbers are those of the input.
import ./analysis { Analysis }
import ./chains { is_broken, is_order }
import ./choice { Choice }
import ./deleted { find_deleted, finds_no_value, is_deleted }
import ./encoding { find_moved_comment }
import ./links { Link, Summary, file_order, find_broken, find_lost, find_missing, find_writers }
import ./meaning { gets, happens, holder, is_lost, is_undefined, keeps, may_fill, place, sets }
import ./notebook { Cell, Notebook }

pub data Problem { line: Int, message: Text }

// Whether a message for this line has `words`, and then the name in backticks.
pub spec fn mentions(problems: [Problem], line: Int, words: Str, name: Str) -> Bool {
  any problem in problems { problem.says(line, words, name) }
}

pub spec fn Problem.says(self, line: Int, words: Str, name: Str) -> Bool {
  opaque
  @line == line and @message.bytes.contains(words.bytes + " `".bytes + name.bytes + "`".bytes)
}

// Whether the read has no definition, not even a rerun cell that's above it in `order`.
spec fn is_missing(analysis: Analysis, order: [Size], reader: Int, name: Str) -> Bool {
  opaque
  is_undefined(analysis.cells, analysis.given, order, reader, name) and not any rerun: Link {
    analysis.has_rerun(rerun)
      and rerun.reader == reader
      and rerun.name == name
      and keeps(order, rerun)
  }
}

// Whether each read that has no definition is reported, by its name and its cell's line.
spec fn has_all_undefined(
  problems: [Problem],
  book: Notebook,
  analysis: Analysis,
  order: [Size],
) -> Bool {
  (every name in analysis.missing_in_header { mentions(problems, 1, "reads", name) })
    and every reader, cell in book.cells {
      every name: Text {
        if is_missing(analysis, order, reader, name) {
          mentions(problems, cell.line, "reads", name)
        }
      }
    }
}

// Whether each read of a name that's been set, but has no value by then, is reported in that way.
spec fn has_all_deleted(
  problems: [Problem],
  book: Notebook,
  analysis: Analysis,
  order: [Size],
) -> Bool {
  every reader: Size, name: Text {
    if is_deleted(analysis, order, reader, name) {
      book.cells.get(reader) is some(cell) and mentions(problems, cell.line, "reads", name)
    }
  }
}

pub spec fn has_all_missing(
  problems: [Problem],
  book: Notebook,
  analysis: Analysis,
  order: [Size],
) -> Bool {
  has_all_undefined(problems, book, analysis, order)
    and has_all_deleted(problems, book, analysis, order)
}

// Whether a read that the counters give no value goes unreported only if reruns are allowed, and
// the one other cell that may set its name is above it and may leave a value there.
pub spec fn hides_nothing(
  problems: [Problem],
  book: Notebook,
  analysis: Analysis,
  order: [Size],
) -> Bool {
  opaque
  every reader, cell in book.cells {
    every name: Text {
      if (is_undefined(analysis.cells, analysis.given, order, reader, name)
            or finds_no_value(analysis, order, Size(reader), name))
          and not mentions(problems, cell.line, "reads", name) {
        analysis.allows_reruns and any source: Size {
          may_fill(analysis.cells, source, name)
            and place(order, source) < place(order, Size(reader))
            and every other: Size {
              not sets(analysis.cells, other, name) or other == source or other == reader
            }
        }
      }
    }
  }
}

pub proof fn nothing_is_hidden(
  problems: [Problem],
  book: Notebook,
  analysis: Analysis,
  order: [Size],
) {
  require is_order(analysis.cells, order), has_all_missing(problems, book, analysis, order)
  claim hides_nothing(problems, book, analysis, order)
}

// Whether each read that `order` gets wrong is reported.
pub spec fn has_all_broken(
  problems: [Problem],
  book: Notebook,
  analysis: Analysis,
  order: [Size],
) -> Bool {
  every reader: Size, name: Text {
    if is_broken(analysis.cells, analysis.given, order, reader, name) {
      book.cells.get(reader) is some(cell) and mentions(problems, cell.line, "read", name)
    }
  }
}

// Whether each read that `order` leaves without the definitions that it had above it is reported.
pub spec fn has_all_lost(
  problems: [Problem],
  book: Notebook,
  before: [Summary],
  order: [Size],
) -> Bool {
  every link: Link {
    if is_lost(before, order, link) {
      book.cells.get(link.reader) is some(cell)
        and mentions(problems, cell.line, "reads", link.name)
    }
  }
}

// Whether each definition that the search gave up on is reported.
pub spec fn has_all_given_up(problems: [Problem], book: Notebook, choice: Choice) -> Bool {
  every wish in choice.given_up {
    book.cells.get(wish.reader) is some(cell) and mentions(problems, cell.line, "had", wish.name)
  }
}

spec fn Problem.has_word(self, line: Int, word: Str) -> Bool {
  opaque
  @line == line and @message.bytes.contains(word.bytes)
}

spec fn future_imports(analysis: Analysis, cell: Size) -> [Int] {
  if analysis.definitions.cells.get(cell) is some(code) { code.used.future_imports } else { [] }
}

// Whether the cell at `at` in `order` has one above it that was below it in the file.
spec fn is_overtaken(order: [Size], at: Int) -> Bool {
  0 <= at < order.size and any above in 0..at { order[above] > order[at] }
}

// Whether each `from __future__` import in such a cell is reported, by its own line.
spec fn has_all_imports(
  problems: [Problem],
  book: Notebook,
  analysis: Analysis,
  order: [Size],
) -> Bool {
  every at, index in order {
    every lines in future_imports(analysis, index) {
      if is_overtaken(order, at) {
        book.cells.get(index) is some(cell)
          and any problem in problems { problem.has_word(cell.line + lines, "__future__") }
      }
    }
  }
}

// Whether each line that `order` puts where it may keep Python from starting is reported.
pub spec fn has_all_displaced(
  problems: [Problem],
  book: Notebook,
  analysis: Analysis,
  order: [Size],
) -> Bool {
  has_all_imports(problems, book, analysis, order)
    and if find_moved_comment(book, order) is some(line) {
      any problem in problems { problem.has_word(line, "encoding") }
    } else {
      true
    }
}

spec fn overtakes_no_import(analysis: Analysis, order: [Size]) -> Bool {
  every at, index in order {
    not is_overtaken(order, at) or future_imports(analysis, index).is_empty()
  }
}

pub spec fn displaces_nothing(book: Notebook, analysis: Analysis, order: [Size]) -> Bool {
  overtakes_no_import(analysis, order) and find_moved_comment(book, order) is none
}

spec fn lacks_nothing(analysis: Analysis, order: [Size]) -> Bool {
  analysis.missing_in_header.is_empty() and every reader: Size, name: Text {
    not is_missing(analysis, order, reader, name) and not is_deleted(analysis, order, reader, name)
  }
}

pub spec fn loses_nothing(before: [Summary], order: [Size]) -> Bool {
  every link: Link { not is_lost(before, order, link) }
}

spec fn has_distinct_counters(book: Notebook) -> Bool {
  every index, cell in book.cells {
    cell.counter is none or every above in 0..index { book.cells[above].counter != cell.counter }
  }
}

pub spec fn is_flawless(book: Notebook, analysis: Analysis, order: [Size]) -> Bool {
  lacks_nothing(analysis, order) and analysis.is_good_order(order) and has_distinct_counters(book)
}

// Words a message such as "cell [3] reads `a`, but …".
fn problem_with(line: Int, subject: Str, verb: Str, name: Str, rest: Str) -> Problem {
  claim result.says(line, verb, name)

  message = "{subject} {verb} `{name}`{rest}"
  Problem { line, message }
}

fn label(cell: Cell) -> Text {
  if cell.counter is some(counter) { "cell [{counter}]" } else { "cell [ ]" }
}

fn label_with_line(cell: Cell) -> Text { "{label(cell)} at line {cell.line}" }

// `writers` has the cells that define the missing name.
fn describe_missing(book: Notebook, cells: [Summary], missing: Link, writers: [Size]) -> Problem {
  claim result.says(book.cells[missing.reader].line, "reads", missing.name)

  reader = book.cells[missing.reader]
  reason = if writers.all(writer => writer == missing.reader) {
    "no other cell defines it"
  } else if reader.counter is none {
    "no cell above it defines it"
  } else if missing.source is some(source) {
    if cells[source].emptied.has(missing.name) {
      "no cell that ran before it defines it"
    } else {
      "no cell that ran before it defines it; it will get the value from "
        + label_with_line(book.cells[source])
    }
  } else {
    "no cell that ran before it defines it, and none above it does"
  }

  problem_with(reader.line, label(reader), "reads", missing.name, ", but {reason}")
}

// Whether `reads` has those that are missing, each with the source that it gets in `order`.
spec fn lists_missing(reads: [Link], analysis: Analysis, order: [Size]) -> Bool {
  every link: Link {
    reads.has(link)
      == (happens(analysis.cells, order, link)
        and is_missing(analysis, order, link.reader, link.name))
  }
}

fn missing_reads(analysis: Analysis, order: [Size]) -> List<Link> {
  proved require is_order(analysis.cells, order)
  claim lists_missing(result, analysis, order)

  reruns = Set.of(analysis.reruns())
  prove every link: Link {
    if happens(analysis.cells, order, link) {
      reruns.has(link) == any rerun: Link {
        analysis.has_rerun(rerun)
          and rerun.reader == link.reader
          and rerun.name == link.name
          and keeps(order, rerun)
      }
    }
  } by {
    chains.rerun_supplies(analysis.cells, analysis.given, order, link)
  }

  find_missing(analysis.cells, analysis.given, order).filter(link => not reruns.has(link))
}

fn missing_definitions(
  book: Notebook,
  analysis: Analysis,
  order: [Size],
  reads: [Link],
) -> List<Problem> {
  proved require is_order(analysis.cells, order), lists_missing(reads, analysis, order)
  claim has_all_undefined(result, book, analysis, order)
  claim if lacks_nothing(analysis, order) { result.is_empty() }

  writers = find_writers(analysis.cells)
  in_header = analysis.missing_in_header.map(name => {
    problem_with(1, "the header", "reads", name, ", but doesn't define it first")
  })

  prove every reader in 0..analysis.cells.size {
    every name: Text {
      if is_missing(analysis, order, reader, name) {
        any link in reads { link.reader == reader and link.name == name }
      }
    }
  } by {
    prove every at in 0..order.size {
      spec link = Link { reader: order[at], name, source: holder(analysis.cells, order, at, name) }
      if gets(analysis.cells, order[at], name) { happens(analysis.cells, order, link) }
    }
  }

  in_header + reads.map(missing => {
    describe_missing(book, analysis.cells, missing, writers.get(missing.name) else [])
  })
}

fn deleted_names(book: Notebook, analysis: Analysis, order: [Size]) -> List<Problem> {
  proved require is_order(analysis.cells, order)
  claim has_all_deleted(result, book, analysis, order)
  claim if lacks_nothing(analysis, order) { result.is_empty() }

  find_deleted(analysis, order).keys().map(((reader, name)) => {
    rest = ", but by then it's been deleted, or was only an `except`'s name"
    problem_with(book.cells[reader].line, label(book.cells[reader]), "reads", name, rest)
  })
}

// A builtin, say, is never missing. But if the cell that replaced it was run again, the counters
// put its readers above it, and that's wrong. Nothing in the file tells whether it was.
fn lost_definitions(
  book: Notebook,
  analysis: Analysis,
  before: [Summary],
  order: [Size],
  reads: [Link],
) -> List<Problem> {
  proved require is_order(analysis.cells, order), lists_missing(reads, analysis, order)
  claim every link: Link {
    if is_lost(before, order, link) and not is_missing(analysis, order, link.reader, link.name) {
      book.cells.get(link.reader) is some(cell) and mentions(result, cell.line, "reads", link.name)
    }
  }

  claim if loses_nothing(before, order) { result.is_empty() }

  missing = Set.of(reads)
  find_lost(before, order)
    .filter(lost => not missing.has(Link { ..lost, source: none }))
    .map(lost => {
      reader = book.cells[lost.reader]
      source = book.cells[lost.source else panic("a lost definition has a cell")]
      rest = ", but is now above its definition in {label_with_line(source)}"
      problem_with(reader.line, label(reader), "reads", lost.name, rest)
    })
}

fn broken_links(book: Notebook, analysis: Analysis, order: [Size]) -> List<Problem> {
  proved require is_order(analysis.cells, order)
  claim has_all_broken(result, book, analysis, order)
  claim if analysis.honors_links(order) { result.is_empty() }

  find_broken(analysis.cells, analysis.given, order).map(link => {
    reader = book.cells[link.reader]
    rest = match link.source {
      none => " before any cell had set it, but won't in this order"
      some(source) if analysis.cells[source].unsure.has(link.name) =>
        " from {label_with_line(book.cells[source])} or from before it, but may not in this order"
      some(source) => " from {label_with_line(book.cells[source])}, but won't in this order"
    }

    problem_with(reader.line, label(reader), "read", link.name, rest)
  })
}

fn repeated_counters(book: Notebook) -> List<Problem> {
  claim if has_distinct_counters(book) { result.is_empty() }

  var repeats = List<Problem>(), lines = Map<Size, Int>()
  for index, cell in book.cells {
    invariant every counter, _ in lines {
      any above in 0..index { book.cells[above].counter == counter }
    }

    counter = cell.counter else continue
    if lines.get(counter) is some(line) {
      message = "{label(cell)} has the same counter as line {line}, and is taken to have run later"
      repeats.push(Problem { line: cell.line, message })
    }

    lines[counter] = cell.line
  }

  repeats
}

fn given_up_wishes(book: Notebook, choice: Choice) -> List<Problem> {
  claim has_all_given_up(result, book, choice)
  claim result.size == choice.given_up.size

  choice.given_up.map(wish => {
    reader = book.cells[wish.reader]
    source = book.cells[wish.source else panic("a wish has a source")]
    rest = " from {label_with_line(source)}, "
      + "and the search for an order that keeps that above it took too long"
    problem_with(reader.line, label(reader), "had", wish.name, rest)
  })
}

fn describe_import(line: Int, above: Cell) -> Problem {
  claim result.has_word(line, "__future__")

  message = "the new order puts {label_with_line(above)} above this `from __future__` import, "
    + "which Python wants first"
  Problem { line, message }
}

fn overtaken_imports(book: Notebook, analysis: Analysis, order: [Size]) -> List<Problem> {
  claim has_all_imports(result, book, analysis, order)
  claim if overtakes_no_import(analysis, order) { result.is_empty() }

  var overtaken = List<Problem>(), lowest: Size = 0  // The lowest in the file of the cells so far.
  for at, index in order {
    invariant every above in 0..at { order[above] <= lowest }
    invariant lowest == 0 or any above in 0..at { order[above] == lowest }
    invariant has_all_imports(overtaken, book, analysis, order[..at])
    invariant if overtakes_no_import(analysis, order) { overtaken.is_empty() }

    if index < lowest {
      overtaken.append(analysis.definitions.cells[index].used.future_imports.map(lines => {
        describe_import(book.cells[index].line + lines, book.cells[lowest])
      }))
    }

    lowest = max(lowest, index)
  }

  overtaken
}

fn moved_comment(book: Notebook, order: [Size]) -> List<Problem> {
  claim if find_moved_comment(book, order) is some(line) {
    result is [problem] and problem.has_word(line, "encoding")
  } else {
    result.is_empty()
  }

  line = find_moved_comment(book, order) else return []
  message = "the new order puts this comment in the first two lines, "
    + "where Python takes it to name the file's encoding"
  [Problem { line, message }]
}

// Returns the lines that `order` puts where they may keep Python from starting.
fn displaced_lines(book: Notebook, analysis: Analysis, order: [Size]) -> List<Problem> {
  claim has_all_displaced(result, book, analysis, order)
  claim if displaces_nothing(book, analysis, order) { result.is_empty() }

  overtaken_imports(book, analysis, order) + moved_comment(book, order)
}

// Problems with the same line keep their order.
fn by_line(problems: [Problem]) -> List<Problem> {
  claim result.size == problems.size and every problem in problems { result.has(problem) }

  problems.sorted_by(problem => problem.line)
}

// Returns what's wrong with the straightened notebook, whose order honors the links. `before` has
// what the cells did in the input, and `after` what they do in the result.
pub fn of_result(
  book: Notebook,
  before: Analysis,
  after: Analysis,
  choice: Choice,
) -> List<Problem> {
  require after.cells.size == book.cells.size
  proved require is_order(after.cells, choice.order)
  claim has_all_missing(result, book, after, choice.order)
  claim has_all_lost(result, book, before.cells, choice.order)
  claim has_all_given_up(result, book, choice)
  claim has_all_displaced(result, book, before, choice.order)

  // There's no false alarm.
  claim if is_flawless(book, after, choice.order)
      and loses_nothing(before.cells, choice.order)
      and choice.given_up.is_empty()
      and displaces_nothing(book, before, choice.order) {
    result.is_empty()
  }

  order = choice.order
  missing = missing_reads(after, order)
  problems = by_line(
    repeated_counters(book)
      + missing_definitions(book, after, order, missing)
      + deleted_names(book, after, order)
      + lost_definitions(book, after, before.cells, order, missing)
      + given_up_wishes(book, choice)
      + displaced_lines(book, before, order)
  )
  proof keeps_mentions(missing_definitions(book, after, order, missing), problems)
  proof keeps_mentions(deleted_names(book, after, order), problems)
  proof keeps_mentions(lost_definitions(book, after, before.cells, order, missing), problems)
  proof keeps_mentions(given_up_wishes(book, choice), problems)
  problems
}

// Returns what's wrong with the notebook in the order that it has.
pub fn of_present_order(book: Notebook, analysis: Analysis) -> List<Problem> {
  require analysis.cells.size == book.cells.size
  claim has_all_missing(result, book, analysis, file_order(book.cells.size))
  claim has_all_broken(result, book, analysis, file_order(book.cells.size))

  // There's no false alarm.
  claim if is_flawless(book, analysis, file_order(book.cells.size)) { result.is_empty() }

  order = file_order(book.cells.size)
  proof chains.permutation_is_order(analysis.cells, order, order)
  missing = missing_reads(analysis, order)
  problems = by_line(
    repeated_counters(book)
      + broken_links(book, analysis, order)
      + missing_definitions(book, analysis, order, missing)
      + deleted_names(book, analysis, order)
  )
  proof keeps_mentions(broken_links(book, analysis, order), problems)
  proof keeps_mentions(missing_definitions(book, analysis, order, missing), problems)
  proof keeps_mentions(deleted_names(book, analysis, order), problems)
  problems
}

// Returns the problems, along with the lines that `new_order` would displace.
pub fn with_displaced(
  problems: [Problem],
  book: Notebook,
  analysis: Analysis,
  new_order: [Size],
) -> List<Problem> {
  claim every line: Int, words: Text, name: Text {
    if mentions(problems, line, words, name) { mentions(result, line, words, name) }
  }

  claim has_all_displaced(result, book, analysis, new_order)
  claim if problems.is_empty() and displaces_nothing(book, analysis, new_order) {
    result.is_empty()
  }

  all = by_line(copy problems + displaced_lines(book, analysis, new_order))
  proof keeps_mentions(problems, all)
  all
}

proof fn keeps_mentions(few: [Problem], more: [Problem]) {
  require every problem in few { more.has(problem) }
  claim every line: Int, words: Text, name: Text {
    if mentions(few, line, words, name) { mentions(more, line, words, name) }
  }
}
