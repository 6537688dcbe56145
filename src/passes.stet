// Sums up the cells again and again, until each read follows its rerun cell's functions. Without
// `--reruns`, that takes one pass.
import ./analysis { Analysis, summarize_all }
import ./code { Code }
import ./definitions { Definitions, Rerun }
import ./links { Link, find_writers }
import ./usage { Usage }

// Has the reads in `reruns` follow their rerun cells' functions.
fn assume_reruns(edit analysis: Analysis, reruns: [Link]) {
  claim identical(analysis.definitions.header, old analysis.definitions.header)
  claim identical(analysis.definitions.cells, old analysis.definitions.cells)

  // If just one cell may set a name, it's the rerun cell of any earlier read that turns up.
  // Assuming that now saves a pass for each function in a chain of calls.
  for name, writers in find_writers(analysis.cells) {
    if writers is [cell]
        and not analysis.given.has(name)
        and not analysis.cells[cell].unfilled_writes.has(name) {
      analysis.definitions.edit_value(all => all.assume_rerun(name, Rerun { cell }))
    }
  }

  // If the reader may set it too, a read that came before that one has no rerun cell.
  for rerun in reruns {
    if not analysis.cells[rerun.reader].writes.has(rerun.name) { continue }
    cell = rerun.source else panic("a rerun has a source")
    since = analysis.cells[rerun.reader].counter else panic("a rerun's reader has run")
    analysis.definitions.edit_value(all => all.assume_rerun(rerun.name, Rerun { cell, since }))
  }
}

// Whether it sums up that code, and follows its reruns.
pub spec fn is_analysis_of(analysis: Analysis, header: Usage, cells: [Code]) -> Bool {
  identical(analysis.definitions.header, header)
    and identical(analysis.definitions.cells[..], cells)
    and analysis.is_summed_up()
    and analysis.follows_reruns()
}

pub fn analyze_code(take header: Usage, take cells: List<Code>, allows_reruns: Bool) -> Analysis {
  claim is_analysis_of(result, header, cells) and result.allows_reruns == allows_reruns

  var definitions = Definitions(header, cells)

  // Following a rerun cell's function can lead to more reads that have one. This ends, because each
  // pass assumes a rerun for another name, and cells only gain names that they read and may set.
  loop {
    invariant identical(definitions.header, old header) and identical(definitions.cells, old cells)
    invariant allows_reruns or definitions.reruns.is_empty()

    var found = summarize_all(definitions, allows_reruns)
    unfollowed = found.reruns().filter(rerun => not found.definitions.accounts_for(rerun))
    if unfollowed.is_empty() { return found }

    assume_reruns(edit found, unfollowed)
    definitions = (take found.definitions).into_owned()
  }
}
