// Finds the missing reads for which only one cell could be meant, if that was run again later.
import ./builtins
import ./code { Code }
import ./links { Link, find_writers, lists_writers }
import ./meaning { gets, is_rerun, sets }
import ./missing { needs_definition }
import ./summary { Summary }

// The one cell other than `reader` that's among the writers, if there's just one.
fn only_other(writers: [Size], reader: Size) -> Size? {
  proved require every later in 0..writers.size {
    every earlier in 0..later { writers[earlier] <= writers[later] }
  }

  claim every cell: Size {
    (result == cell)
      == (cell != reader
        and writers.has(cell)
        and every other in writers { other == cell or other == reader })
  }

  first = try writers.first_where(writer => writer != reader)
  if writers.last_where(writer => writer != reader) == first { first } else { none }
}

// `writers` has the cells that may set the name.
fn rerun_cell(
  cells: [Summary],
  given: Set<Text>,
  reader: Size,
  name: Text,
  writers: [Size],
) -> Size? {
  proved require reader < cells.size, lists_writers(writers, cells, cells.size, name)
  claim every source: Size? {
    is_rerun(cells, given, Link { reader, name, source })
      == (result is not none and result == source)
  }

  if not needs_definition(cells, given, reader, name) { return none }
  source = try only_other(writers, reader)
  if cells[source].unfilled_writes.has(name) { return none }
  if (try cells[reader].counter) < (try cells[source].counter) { source } else { none }
}

// Whether only one cell may set the name, that cell imports it, and no cell above that one reads
// it.
pub spec fn is_imported_first(cells: [Summary], codes: [Code], name: Str) -> Bool {
  opaque
  any source in 0..codes.size {
    sets(cells, source, name)
      and codes[source].used.effects.get(name)?.may_import is some(true)
      and (every other in 0..cells.size { other == source or not sets(cells, other, name) })
      and every above in 0..source { not gets(cells, above, name) }
  }
}

// `writers` has the cells that may set the name.
fn imports_first(cells: [Summary], codes: [Code], name: Text, writers: [Size]) -> Bool {
  proved require cells.size == codes.size, lists_writers(writers, cells, cells.size, name)
  claim result == is_imported_first(cells, codes, name)

  source = writers.first() else return false
  writers.all(writer => writer == source)
    and codes[source].used.effects.get(name)?.may_import is some(true)
    and not cells[..source].any(cell => cell.reads.has(name))
}

// Returns the builtins' names that are imported in that way, which then don't count as builtins.
pub fn find_replaced_builtins(cells: [Summary], codes: [Code]) -> Set<Text> {
  require cells.size == codes.size
  claim every name: Text {
    result.has(name) == (builtins.names.has(name) and is_imported_first(cells, codes, name))
  }

  writers = find_writers(cells)
  builtins.names.filter(name => imports_first(cells, codes, name, writers.get(name) else []))
}

// Returns each read that has a rerun cell, with that cell as its source.
pub fn find_reruns(cells: [Summary], given: Set<Text>) -> List<Link> {
  claim every link: Link { result.has(link) == is_rerun(cells, given, link) }

  writers = find_writers(cells)
  var reruns = List<Link>()
  for reader, cell in cells {
    invariant every link: Link {
      reruns.has(link) == (link.reader < reader and is_rerun(cells, given, link))
    }

    for name in cell.reads {
      invariant every link: Link {
        is_done = link.reader < reader or (link.reader == reader and not _rest.has(link.name))
        reruns.has(link) == (is_done and is_rerun(cells, given, link))
      }

      source = rerun_cell(cells, given, reader, name, writers.get(name) else []) else continue
      reruns.push(Link { reader, name, source })
    }
  }

  reruns
}
