// Decides whether a read can be missing, and finds those that have no definition. deleted.stet
// finds those whose definition has been deleted.
import ./builtins
import ./expressions { is_dotted }
import ./links { Link, replay, replay_as_run }
import ./meaning { happens, needs_cell, needs_value, ran_before, sets }
import ./summary { Summary }

// Whether a read of the name is missing if it finds no value. `given` has the names that exist
// before the code runs. A dotted name may be any attribute, and a builtin that's given is back once
// its name is deleted.
pub fn can_be_missing(given: Set<Text>, name: Str) -> Bool {
  claim result == needs_value(given, name)

  not is_dotted(name) and not (given.has(name) and builtins.names.has(name))
}

// Whether the cell has a read of the name that's missing unless another cell defines it.
pub fn needs_definition(cells: [Summary], given: Set<Text>, reader: Size, name: Str) -> Bool {
  proved require reader < cells.size
  claim result == needs_cell(cells, given, reader, name)

  not given.has(name)
    and cells[reader].reads.has(name)
    and not cells[reader].filled_reads.has(name)
    and can_be_missing(given, name)
}

// The names that the header reads without a value. It's given all of the builtins, and no more.
pub fn missing_in(header: Summary) -> List<Text> {
  claim every name: Text {
    result.has(name)
      == (((header.reads.has(name) and not header.filled_reads.has(name))
          or header.removed_reads.has(name))
        and needs_value(builtins.names, name))
  }

  unfilled = header.reads.difference(header.filled_reads).union(header.removed_reads)
  unfilled.keys().filter(name => can_be_missing(builtins.names, name))
}

// Returns the reads that need a definition and have none, each with the source that it gets in
// `order`. A cell that ran has none if no cell that defines the name ran before it, and one that
// never ran has none if no such cell comes above it.
pub fn find_missing(cells: [Summary], given: Set<Text>, order: [Size]) -> List<Link> {
  claim every link: Link {
    result.has(link)
      == (happens(cells, order, link)
        and needs_cell(cells, given, link.reader, link.name)
        and if cells[link.reader].counter is none {
          link.source is none
        } else {
          every other in 0..cells.size {
            not (sets(cells, other, link.name) and ran_before(cells, other, link.reader))
          }
        })
  }

  as_run = replay_as_run(cells)
  replay(cells, order).keys().filter(link => {
    is_undefined = if cells[link.reader].counter is none {
      link.source is none
    } else {
      as_run.has(Link { ..link, source: none })
    }

    is_undefined and needs_definition(cells, given, link.reader, link.name)
  })
}
