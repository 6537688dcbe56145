// Finds the missing reads for which only one cell could be meant, if that was run again later.
import ./links { Link, Summary, find_writers }
import ./meaning { is_rerun }

// The one cell other than `reader` that's among the writers, if there's just one.
fn only_other(writers: [Size], reader: Size) -> Size? {
  first = try writers.first_where(writer => writer != reader)
  if writers.last_where(writer => writer != reader) == first { first } else { none }
}

// Returns each read that has a rerun cell, with that cell as its source.
pub fn find_reruns(cells: [Summary], given: Set<Text>) -> List<Link> {
  claim every link: Link { result.has(link) == is_rerun(cells, given, link) }

  writers = find_writers(cells)
  var reruns = List<Link>()
  for reader, cell in cells {
    counter = cell.counter else continue
    for name in cell.reads {
      if cell.excused.has(name) or given.has(name) or name.has('.') { continue }
      source = only_other(writers.get(name) else [], reader) else continue
      if cells[source].counter is some(later) and counter < later {
        reruns.push(Link { reader, name, source })
      }
    }
  }

  reruns
}
