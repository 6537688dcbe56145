// Finds the problems to report. promises.stet says which those are, and messages.stet words them.
import ./analysis { Analysis }
import ./chains { is_order }
import ./choice { Choice }
import ./deleted { find_deleted }
import ./encoding { find_moved_comment }
import ./links { Link, file_order, find_broken, find_lost, find_writers }
import ./meaning { gets, happens, holder, is_lost, keeps }
import ./messages { Problem }
import ./missing { find_missing }
import ./notebook { Notebook }
import ./promises {
  displaces_nothing, has_all_broken, has_all_deleted, has_all_displaced, has_all_given_up,
  has_all_imports, has_all_lost, has_all_missing, has_all_undefined, has_distinct_counters,
  is_flawless, is_missing, keeps_mentions, loses_nothing, mentions, misses_nothing,
  overtakes_no_import,
}
import ./summary { Summary }

// Whether `reads` has those that are missing, each with the source that it gets in `order`.
spec fn lists_missing(reads: [Link], analysis: Analysis, order: [Size]) -> Bool {
  every link: Link {
    reads.has(link)
      == (happens(analysis.cells, order, link)
        and is_missing(analysis, order, link.reader, link.name))
  }
}

fn missing_reads(analysis: Analysis, order: [Size]) -> List<Link> {
  proved require is_order(analysis.cells, order)
  claim lists_missing(result, analysis, order)

  reruns = Set.of(analysis.reruns())
  prove every link: Link {
    if happens(analysis.cells, order, link) {
      reruns.has(link) == any rerun: Link {
        analysis.has_rerun(rerun)
          and rerun.reader == link.reader
          and rerun.name == link.name
          and keeps(order, rerun)
      }
    }
  } by {
    chains.rerun_supplies(analysis.cells, analysis.given, order, link)
  }

  find_missing(analysis.cells, analysis.given, order).filter(link => not reruns.has(link))
}

fn missing_definitions(
  book: Notebook,
  analysis: Analysis,
  order: [Size],
  reads: [Link],
) -> List<Problem> {
  proved require is_order(analysis.cells, order), lists_missing(reads, analysis, order)
  claim has_all_undefined(result, book, analysis, order)
  claim if misses_nothing(analysis, order) { result.is_empty() }

  writers = find_writers(analysis.cells)
  in_header = analysis.missing_in_header.map(name => messages.undefined_in_header(name))

  prove every reader in 0..analysis.cells.size {
    every name: Text {
      if is_missing(analysis, order, reader, name) {
        any link in reads { link.reader == reader and link.name == name }
      }
    }
  } by {
    prove every at in 0..order.size {
      spec link = Link { reader: order[at], name, source: holder(analysis.cells, order, at, name) }
      if gets(analysis.cells, order[at], name) { happens(analysis.cells, order, link) }
    }
  }

  in_header + reads.map(missing => {
    messages.undefined_read(book, analysis.cells, missing, writers.get(missing.name) else [])
  })
}

fn deleted_names(book: Notebook, analysis: Analysis, order: [Size]) -> List<Problem> {
  proved require is_order(analysis.cells, order)
  claim has_all_deleted(result, book, analysis, order)
  claim if misses_nothing(analysis, order) { result.is_empty() }

  deleted = find_deleted(analysis, order).keys()
  deleted.map(((reader, name)) => messages.deleted_read(book.cells[reader], name))
}

// A builtin, say, is never missing. But if the cell that replaced it was run again, the counters
// put its readers above it, and that's wrong. Nothing in the file tells whether it was.
fn lost_definitions(
  book: Notebook,
  analysis: Analysis,
  before: [Summary],
  order: [Size],
  reads: [Link],
) -> List<Problem> {
  proved require is_order(analysis.cells, order), lists_missing(reads, analysis, order)
  claim every link: Link {
    if is_lost(before, order, link) and not is_missing(analysis, order, link.reader, link.name) {
      book.cells.get(link.reader) is some(cell) and mentions(result, cell.line, "reads", link.name)
    }
  }

  claim if loses_nothing(before, order) { result.is_empty() }

  missing = Set.of(reads)
  find_lost(before, order)
    .filter(lost => not missing.has(Link { ..lost, source: none }))
    .map(lost => messages.lost_definition(book, lost))
}

fn broken_links(book: Notebook, analysis: Analysis, order: [Size]) -> List<Problem> {
  proved require is_order(analysis.cells, order)
  claim has_all_broken(result, book, analysis, order)
  claim if analysis.honors_links(order) { result.is_empty() }

  find_broken(analysis.cells, analysis.given, order)
    .map(link => messages.broken_link(book, analysis.cells, link))
}

fn repeated_counters(book: Notebook) -> List<Problem> {
  claim if has_distinct_counters(book) { result.is_empty() }

  var repeats = List<Problem>(), lines = Map<Size, Int>()
  for index, cell in book.cells {
    invariant every counter, _ in lines {
      any above in 0..index { book.cells[above].counter == counter }
    }

    counter = cell.counter else continue
    if lines.get(counter) is some(line) { repeats.push(messages.repeated_counter(cell, line)) }
    lines[counter] = cell.line
  }

  repeats
}

fn given_up_wishes(book: Notebook, choice: Choice) -> List<Problem> {
  claim has_all_given_up(result, book, choice)
  claim result.size == choice.given_up.size

  choice.given_up.map(wish => messages.given_up_wish(book, wish))
}

fn overtaken_imports(book: Notebook, analysis: Analysis, order: [Size]) -> List<Problem> {
  claim has_all_imports(result, book, analysis, order)
  claim if overtakes_no_import(analysis, order) { result.is_empty() }

  var overtaken = List<Problem>(), lowest: Size = 0  // The lowest in the file of the cells so far.
  for at, index in order {
    invariant every above in 0..at { order[above] <= lowest }
    invariant lowest == 0 or any above in 0..at { order[above] == lowest }
    invariant has_all_imports(overtaken, book, analysis, order[..at])
    invariant if overtakes_no_import(analysis, order) { overtaken.is_empty() }

    if index < lowest {
      overtaken.append(analysis.definitions.cells[index].used.future_imports.map(lines => {
        messages.overtaken_import(book.cells[index].line + lines, book.cells[lowest])
      }))
    }

    lowest = max(lowest, index)
  }

  overtaken
}

fn moved_comment(book: Notebook, order: [Size]) -> List<Problem> {
  claim if find_moved_comment(book, order) is some(line) {
    result is [problem] and problem.has_word(line, "encoding")
  } else {
    result.is_empty()
  }

  line = find_moved_comment(book, order) else return []
  [messages.moved_comment(line)]
}

// Returns the lines that `order` puts where they may keep Python from starting.
fn displaced_lines(book: Notebook, analysis: Analysis, order: [Size]) -> List<Problem> {
  claim has_all_displaced(result, book, analysis, order)
  claim if displaces_nothing(book, analysis, order) { result.is_empty() }

  overtaken_imports(book, analysis, order) + moved_comment(book, order)
}

// Problems with the same line keep their order.
fn by_line(take problems: List<Problem>) -> List<Problem> {
  claim result.size == problems.size and every problem in problems { result.has(problem) }

  problems.sort_by(problem => problem.line)
  problems
}

// Returns what's wrong with the straightened notebook, whose order honors the links. `before` has
// what the cells did in the input, and `after` what they do in the result.
pub fn of_result(
  book: Notebook,
  before: Analysis,
  after: Analysis,
  choice: Choice,
) -> List<Problem> {
  require after.cells.size == book.cells.size
  proved require is_order(after.cells, choice.order)
  claim has_all_missing(result, book, after, choice.order)
  claim has_all_lost(result, book, before.cells, choice.order)
  claim has_all_given_up(result, book, choice)
  claim has_all_displaced(result, book, before, choice.order)

  // There's no false alarm.
  claim if is_flawless(book, after, choice.order)
      and loses_nothing(before.cells, choice.order)
      and choice.given_up.is_empty()
      and displaces_nothing(book, before, choice.order) {
    result.is_empty()
  }

  order = choice.order
  missing = missing_reads(after, order)
  problems = by_line(
    repeated_counters(book)
      + missing_definitions(book, after, order, missing)
      + deleted_names(book, after, order)
      + lost_definitions(book, after, before.cells, order, missing)
      + given_up_wishes(book, choice)
      + displaced_lines(book, before, order)
  )
  proof keeps_mentions(missing_definitions(book, after, order, missing), problems)
  proof keeps_mentions(deleted_names(book, after, order), problems)
  proof keeps_mentions(lost_definitions(book, after, before.cells, order, missing), problems)
  proof keeps_mentions(given_up_wishes(book, choice), problems)
  problems
}

// Returns what's wrong with the notebook in the order that it has.
pub fn of_present_order(book: Notebook, analysis: Analysis) -> List<Problem> {
  require analysis.cells.size == book.cells.size
  claim has_all_missing(result, book, analysis, file_order(book.cells.size))
  claim has_all_broken(result, book, analysis, file_order(book.cells.size))

  // There's no false alarm.
  claim if is_flawless(book, analysis, file_order(book.cells.size)) { result.is_empty() }

  order = file_order(book.cells.size)
  missing = missing_reads(analysis, order)
  problems = by_line(
    repeated_counters(book)
      + broken_links(book, analysis, order)
      + missing_definitions(book, analysis, order, missing)
      + deleted_names(book, analysis, order)
  )
  proof keeps_mentions(broken_links(book, analysis, order), problems)
  proof keeps_mentions(missing_definitions(book, analysis, order, missing), problems)
  proof keeps_mentions(deleted_names(book, analysis, order), problems)
  problems
}

// Returns the problems, along with the lines that `new_order` would displace.
pub fn with_displaced(
  take problems: List<Problem>,
  book: Notebook,
  analysis: Analysis,
  new_order: [Size],
) -> List<Problem> {
  claim every line: Int, words: Text, name: Text {
    if mentions(problems, line, words, name) { mentions(result, line, words, name) }
  }

  claim has_all_displaced(result, book, analysis, new_order)
  claim if problems.is_empty() and displaces_nothing(book, analysis, new_order) {
    result.is_empty()
  }

  by_line(problems + displaced_lines(book, analysis, new_order))
}
