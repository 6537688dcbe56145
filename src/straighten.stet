// Takes a notebook from its text to the result, and claims the rules for the whole way.
import ./analysis { Analysis, analyze }
import ./chains { is_order, keeps_values }
import ./choice { Choice, is_favored }
import ./encoding
import ./links { file_order }
import ./meaning { keeps_ties }
import ./messages { Problem }
import ./never_run { Basis, depends_on_order, has_calls_from }
import ./notebook { Notebook, is_passage }
import ./order { Ordering, order_cells }
import ./promises {
  displaces_nothing, has_all_broken, has_all_displaced, has_all_given_up, has_all_lost,
  has_all_missing, hides_nothing, is_flawless, loses_nothing,
}
import ./reordering { changed_by }
import ./report

pub data Straightened {
  book: Notebook,
  before: Analysis,  // The input's.
  after: Analysis,   // The same, but with what the never-run cells do in the new order.
  basis: Basis,
  choice: Choice,
  output: Text,
  problems: List<Problem>,
}

pub data Checked { book: Notebook, analysis: Analysis, problems: List<Problem> }

// Returns what `--check` will find in the result, beyond what `after` shows.
fn recheck(book: Notebook, after: Analysis, order: [Size]) -> List<Problem> {
  claim if changed_by(after, order) is none { result.is_empty() }

  changed = changed_by(after, order) else return []
  moved = Notebook { ..book, cells: order.map(index => book.cells[index]) }
  report.of_present_order(moved, changed)
}

pub fn straighten(text: Str, allows_reruns: Bool) -> Straightened {
  // The cells are those of the text, and each is ordered by its own counter and code.
  claim if succeeds {
    result.book.is_split_from(text)
      and result.before.describes(result.book)
      and result.before.allows_reruns == allows_reruns
  }

  // What a never-run cell does is taken from the result.
  claim if succeeds {
    has_calls_from(result.after, result.before, result.choice.order)
  }

  // The output has each cell once, with its text unchanged, in an order that honors the links.
  claim if succeeds {
    is_permutation(result.choice.order, file_order(result.book.cells.size))
      and result.after.honors_links(result.choice.order)
      and result.output.bytes
        == result.book.header.bytes
          + result.book.laid_out(result.choice.order)
          + result.book.footer.bytes
  }

  // Whichever way the blocks go, a read that had a value gets it from the same cell.
  claim if succeeds {
    keeps_values(result.after.cells, result.before.given, result.choice.order)
  }

  // Cells with the same counter keep their order, so the output says the same of when they ran.
  claim if succeeds { keeps_ties(result.before.cells, result.choice.order) }

  // A notebook that's already in a good order comes back byte for byte.
  claim if succeeds and result.before.is_good_order(file_order(result.book.cells.size)) {
    result.output == text
  }

  // Each code cell is in the output with all of the prose that was directly above it.
  claim if succeeds {
    every from: Size, to: Size {
      if is_passage(text, from, to) { result.output.bytes.contains(text.bytes[from..to]) }
    }
  }

  // A rerun cell goes above its read if it can, a definition that was above a read with no link
  // stays there if it can, and the counters' order wins a tie.
  claim if succeeds and not depends_on_order(result.before) {
    is_favored(result.before.cells, result.before.given, result.before.reruns(), result.choice)
  }

  // If some order gives a never-run cell more to do, that may count in deciding whether they can.
  claim if succeeds {
    result.basis.is_for(result.before)
      and is_favored(result.basis.cells, result.basis.given, result.before.reruns(), result.choice)
  }

  // Each read with no definition is reported, and so is each one that the search gave up on.
  claim if succeeds {
    has_all_missing(result.problems, result.book, result.after, result.choice.order)
      and has_all_given_up(result.problems, result.book, result.choice)
  }

  // Such a read is only let off if its definition is above it.
  claim if succeeds {
    hides_nothing(result.problems, result.book, result.after, result.choice.order)
  }

  // No read is moved above all of its definitions without a word.
  claim if succeeds {
    has_all_lost(result.problems, result.book, result.before.cells, result.choice.order)
  }

  // Each line that's put where it may keep Python from starting is reported.
  claim if succeeds {
    has_all_displaced(result.problems, result.book, result.before, result.choice.order)
  }

  // There's no false alarm, and a notebook that isn't rearranged has no such line.
  claim if succeeds
      and is_flawless(result.book, result.after, result.choice.order)
      and loses_nothing(result.before.cells, result.choice.order) {
    result.problems.is_empty()
      or not result.choice.given_up.is_empty()
      or changed_by(result.after, result.choice.order) is not none
      or (result.choice.order != file_order(result.book.cells.size)
        and not displaces_nothing(result.book, result.before, result.choice.order))
  }

  // A notebook whose markers and code can be read is never refused.
  claim if notebook.parse(text) returns parsed and analyze(parsed, allows_reruns) returns _ {
    succeeds
  }

  book = notebook.parse(text)
  before = analyze(book, allows_reruns)
  Ordering { basis, choice, after } = order_cells(before)
  proof chains.good_order_keeps_values(after.cells, after.given, choice.order)

  output = book.render(choice.order)
  prove if choice.order == file_order(book.cells.size) { output == text } by {
    notebook.file_order_changes_nothing(book, text, choice.order)
  }

  prove every from: Size, to: Size {
    if is_passage(text, from, to) { output.bytes.contains(text.bytes[from..to]) }
  } by {
    if is_passage(text, from, to) {
      notebook.passage_stays_whole(book, text, choice.order, output.bytes, from, to)
    }
  }

  var problems = report.of_result(book, before, after, choice)
  if problems.is_empty() { problems = recheck(book, after, choice.order) }
  proof promises.nothing_is_hidden(problems, book, after, choice.order)
  Straightened { book, before, after, basis, choice, output, problems }
}

// Finds what's wrong with the notebook in the order that it has, and what straightening it would
// displace.
pub fn check(text: Str, allows_reruns: Bool) -> Checked {
  claim if succeeds {
    result.book.is_split_from(text)
      and result.analysis.describes(result.book)
      and result.analysis.allows_reruns == allows_reruns
  }

  claim if succeeds {
    order = file_order(result.book.cells.size)
    has_all_missing(result.problems, result.book, result.analysis, order)
      and hides_nothing(result.problems, result.book, result.analysis, order)
      and has_all_broken(result.problems, result.book, result.analysis, order)
      and (result.problems.is_empty() or not is_flawless(result.book, result.analysis, order))
  }

  // It reports what the new order would displace, which is nothing if no order could.
  claim if succeeds {
    (every order: List<Size> { has_all_displaced([], result.book, result.analysis, order) })
      or has_all_displaced(
        result.problems,
        result.book,
        result.analysis,
        order_cells(result.analysis).choice.order,
      )
  }

  claim if notebook.parse(text) returns parsed and analyze(parsed, allows_reruns) returns _ {
    succeeds
  }

  book = notebook.parse(text)
  analysis = analyze(book, allows_reruns)
  unchanged = file_order(book.cells.size)
  proof chains.permutation_is_order(analysis.cells, unchanged, unchanged)

  // Choosing an order can take seconds, and most notebooks have no line that one could displace.
  is_at_risk = encoding.has_candidate(book)
    or analysis.definitions.cells.any(code => not code.used.future_imports.is_empty())
  new_order = if is_at_risk { order_cells(analysis).choice.order } else { unchanged }

  present = report.of_present_order(book, analysis)
  problems = report.with_displaced(present, book, analysis, new_order)
  proof promises.nothing_is_hidden(problems, book, analysis, file_order(book.cells.size))
  Checked { book, analysis, problems }
}
