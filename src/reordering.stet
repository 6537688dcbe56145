// Analyzes a notebook as it will be once its cells have moved.
import ./analysis { Analysis }
import ./links { file_order }
import ./passes { analyze_code }

// Whether `moved` is the analysis of the same code as `other`, with its cells in `order`.
pub spec fn is_reordered(moved: Analysis, other: Analysis, order: [Size]) -> Bool {
  opaque
  moved.definitions.cells.size == order.size
    and moved.cells.size == order.size
    and identical(moved.definitions.header, other.definitions.header)
    and (every at, index in order {
      index < other.definitions.cells.size
        and identical(moved.definitions.cells[at], other.definitions.cells[index])
    })
    and moved.is_summed_up()
    and moved.allows_reruns == other.allows_reruns
}

// Returns the analysis that the notebook gets once its cells are in `order`.
pub fn reordered(analysis: Analysis, order: [Size]) -> Analysis {
  claim is_reordered(result, analysis, order)

  analyze_code(
    analysis.definitions.header,
    order.map(index => analysis.definitions.cells[index]),
    analysis.allows_reruns,
  )
}

// Returns that analysis, if it says something else of any cell or name than `analysis` does. It
// can, since the order decides which function a read follows where the counters don't, and whether
// an import replaces a builtin.
pub fn changed_by(analysis: Analysis, order: [Size]) -> Analysis? {
  if order.is_sorted() or not (analysis.allows_reruns or analysis.definitions.has_any_function()) {
    return none
  }

  moved = reordered(analysis, order)
  is_same = moved.given == analysis.given
    and file_order(order.size).all(at => moved.cells[at] == analysis.cells[order[at]])
  if is_same { none } else { moved }
}
