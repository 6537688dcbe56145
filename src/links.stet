// Works out which cell supplied each variable. A cell is known by its position in the file.

// All that matters about a cell for its place in the order.
pub data Summary { counter: Size?, reads: List<Text>, writes: List<Text> }

// Says that the cell `reader` gets the variable `name` from the cell `source`. If that's none, no
// cell has set the variable yet.
pub data Link { reader: Size, name: Text, source: Size? }

// Returns where each read gets its value if the cells run in `order`.
pub fn replay(cells: [Summary], order: [Size]) -> Set<Link> {
  var links = Set<Link>(), writers = Map<Text, Size>()
  for reader in order {
    for name in cells[reader].reads { links.add(Link { reader, name, source: writers.get(name) }) }
    for name in cells[reader].writes { writers[name] = reader }
  }

  links
}

pub fn file_order(count: Size) -> List<Size> { List.filled_by(count, index => Size(index)) }

// The order in which the author ran the cells, followed by those that never ran.
pub fn run_order(cells: [Summary]) -> List<Size> {
  List
    .filled_by(cells.size, index => Size(index))
    .sorted_by(index => (cells[index].counter is none, cells[index].counter else 0, index))
}

// Returns the links that the counters indicate. `given` has the names that exist before any cell
// runs. A read of one of those has a link even if no cell supplied it, so that it stays above a
// cell that sets the name later.
pub fn find_links(cells: [Summary], given: Set<Text>) -> List<Link> {
  replay(cells, run_order(cells)).keys().filter(link => {
    cells[link.reader].counter is not none and (link.source is not none or given.has(link.name))
  })
}

// Whether running the cells in `order` gives each linked read its value from the right cell.
pub fn honors(cells: [Summary], order: [Size], links: [Link]) -> Bool {
  actual = replay(cells, order)
  links.all(link => actual.has(link))
}

// Returns the reads that have no definition, each with the source that it gets in `order`. A cell
// that ran lacks one if no cell that defines the name ran before it. A cell that never ran lacks
// one if none comes above it.
pub fn find_missing(cells: [Summary], given: Set<Text>, order: [Size]) -> List<Link> {
  as_run = replay(cells, run_order(cells))
  replay(cells, order).keys().filter(link => {
    is_undefined = if cells[link.reader].counter is none {
      link.source is none
    } else {
      as_run.has(Link { ..link, source: none })
    }

    is_undefined and not given.has(link.name)
  })
}
