// Defines the terms that the claims use, and proves how they relate. None of this runs.
import ./arrange { Edge }
import ./builtins
import ./links { Link }
import ./summary { Summary }

// Whether the cell may set the name, surely or not.
pub spec fn sets(cells: [Summary], cell: Int, name: Str) -> Bool {
  0 <= cell < cells.size and cells[cell].writes.has(name)
}

pub spec fn surely_sets(cells: [Summary], cell: Int, name: Str) -> Bool {
  sets(cells, cell, name) and not cells[cell].unsure.has(name)
}

pub spec fn may_fill(cells: [Summary], cell: Int, name: Str) -> Bool {
  sets(cells, cell, name) and not cells[cell].unfilled_writes.has(name)
}

pub spec fn gets(cells: [Summary], cell: Int, name: Str) -> Bool {
  0 <= cell < cells.size and cells[cell].reads.has(name)
}

// Whether the cell reads the name, or may pass its value on.
pub spec fn meets(cells: [Summary], cell: Int, name: Str) -> Bool {
  0 <= cell < cells.size and (cells[cell].reads.has(name) or cells[cell].unsure.has(name))
}

// The last cell that may have set `name`, once the first `count` cells of `order` have run.
pub spec fn holder(cells: [Summary], order: [Size], count: Int, name: Str) -> Size? {
  if count <= 0 or count > order.size { return none }
  if sets(cells, order[count - 1], name) {
    order[count - 1]
  } else {
    holder(cells, order, count - 1, name)
  }
}

// Whether running the cells in `order` makes the read that `link` describes.
pub spec fn happens(cells: [Summary], order: [Size], link: Link) -> Bool {
  meets(cells, link.reader, link.name) and any at in 0..order.size {
    order[at] == link.reader and holder(cells, order, at, link.name) == link.source
  }
}

// Of two cells with the same counter, the upper one is taken to have run first.
pub spec fn ran_before(cells: [Summary], a: Int, b: Int) -> Bool {
  0 <= a < cells.size
    and 0 <= b < cells.size
    and cells[a].counter is some(first)
    and cells[b].counter is some(second)
    and (first < second or (first == second and a < b))
}

// Whether the counters say that the author made this read: its source is the last cell to set the
// name before the reader ran, or is none if no cell had.
pub spec fn is_indicated(cells: [Summary], link: Link) -> Bool {
  meets(cells, link.reader, link.name)
    and cells[link.reader].counter is not none
    and if link.source is some(source) {
      sets(cells, source, link.name)
        and ran_before(cells, source, link.reader)
        and every other in 0..cells.size {
          not (sets(cells, other, link.name)
            and ran_before(cells, source, other)
            and ran_before(cells, other, link.reader))
        }
    } else {
      every other in 0..cells.size {
        not (sets(cells, other, link.name) and ran_before(cells, other, link.reader))
      }
    }
}

// Whether `source` is the last cell that surely set the name before `reader` ran, or may have set
// it since.
pub spec fn depends_on(cells: [Summary], reader: Int, name: Str, source: Int) -> Bool {
  sets(cells, source, name) and ran_before(cells, source, reader) and every other in 0..cells.size {
    not (surely_sets(cells, other, name)
      and ran_before(cells, source, other)
      and ran_before(cells, other, reader))
  }
}

// Whether the cell reads the name, or may pass its value on to a read that depends on the cell.
pub spec fn is_needed(cells: [Summary], cell: Int, name: Str) -> Bool {
  gets(cells, cell, name)
    or (not surely_sets(cells, cell, name) and any reader in 0..cells.size {
      gets(cells, reader, name) and depends_on(cells, reader, name, cell)
    })
}

// Whether a straightened notebook has to have this link.
pub spec fn is_required(cells: [Summary], given: Set<Text>, link: Link) -> Bool {
  is_indicated(cells, link)
    and (link.source is not none or given.has(link.name))
    and is_needed(cells, link.reader, link.name)
}

// A dotted name may be any attribute, and a builtin is back once the name is deleted.
pub spec fn needs_value(given: Set<Text>, name: Str) -> Bool {
  opaque
  not name.has('.') and not (builtins.names.has(name) and given.has(name))
}

// Whether the cell reads a name that needs a value, which only another cell can have given it.
pub spec fn needs_cell(cells: [Summary], given: Set<Text>, reader: Int, name: Str) -> Bool {
  gets(cells, reader, name)
    and not cells[reader].filled_reads.has(name)
    and not given.has(name)
    and needs_value(given, name)
}

// Whether such a read has no definition. If the cell ran, that means that none ran before it, and
// otherwise that `order` has none above it.
pub spec fn is_undefined(
  cells: [Summary],
  given: Set<Text>,
  order: [Size],
  reader: Int,
  name: Str,
) -> Bool {
  needs_cell(cells, given, reader, name) and any at in 0..order.size {
    order[at] == reader
      and if cells[reader].counter is none {
        holder(cells, order, at, name) is none
      } else {
        every other in 0..cells.size {
          not (sets(cells, other, name) and ran_before(cells, other, reader))
        }
      }
  }
}

// Whether the link is a missing read by a cell that ran, and its source is the only other cell that
// may set the name, may leave a value in it, and has a higher counter. That's the read's rerun
// cell.
pub spec fn is_rerun(cells: [Summary], given: Set<Text>, link: Link) -> Bool {
  needs_cell(cells, given, link.reader, link.name)
    and link.source is some(source)
    and may_fill(cells, source, link.name)
    and (every other in 0..cells.size {
      not sets(cells, other, link.name) or other == source or other == link.reader
    })
    and cells[link.reader].counter is some(counter)
    and cells[source].counter is some(later)
    and counter < later
}

// Whether `order` has every cell, and those that ran are first and in the order that they ran.
pub spec fn is_run_order(cells: [Summary], order: [Size]) -> Bool {
  (every cell in 0..cells.size {
    any at in 0..order.size { order[at] == cell }
  })
    and every later in 0..order.size {
      order[later] < cells.size and every earlier in 0..later {
        cells[order[later]].counter is none or ran_before(cells, order[earlier], order[later])
      }
    }
}

pub spec fn place(order: [Size], cell: Size) -> Int { order.find(cell) else order.size }

pub spec fn follows(order: [Size], edge: Edge) -> Bool {
  place(order, edge.above) < place(order, edge.below)
}

pub spec fn has_no_repeats(order: [Size]) -> Bool {
  every at, cell in order { place(order, cell) == at }
}

// Whether cells with the same counter are in `order` as they are in the file, which is all that
// says which of them ran first. Two such cells are a tie.
pub spec fn keeps_ties(cells: [Summary], order: [Size]) -> Bool {
  every lower in 0..cells.size {
    every upper in 0..lower {
      if cells[upper].counter is not none and cells[upper].counter == cells[lower].counter {
        place(order, Size(upper)) < place(order, Size(lower))
      }
    }
  }
}

// Whether `order` has no cell twice, and makes all of the reads in `links`.
pub spec fn is_allowed(cells: [Summary], links: [Link], order: [Size]) -> Bool {
  has_no_repeats(order) and every link in links { happens(cells, order, link) }
}

// Whether the link's source is above its reader.
pub spec fn keeps(order: [Size], link: Link) -> Bool {
  link.source is some(source) and place(order, source) < place(order, link.reader)
}

// Whether the link's source is the nearest definition above its reader in the file.
pub spec fn is_nearest_above(cells: [Summary], link: Link) -> Bool {
  gets(cells, link.reader, link.name)
    and link.source is some(source)
    and source < link.reader
    and sets(cells, source, link.name)
    and every between in source + 1..link.reader { not sets(cells, between, link.name) }
}

// Whether the link is a read that has a definition above it in the file, but none in `order`.
pub spec fn is_lost(cells: [Summary], order: [Size], link: Link) -> Bool {
  is_nearest_above(cells, link) and happens(cells, order, Link { ..link, source: none })
}

// Whether this pairs a read that has no link with the nearest definition above it.
pub spec fn is_hint(cells: [Summary], given: Set<Text>, hint: Link) -> Bool {
  is_nearest_above(cells, hint) and every link: Link {
    not (link.reader == hint.reader and link.name == hint.name and is_required(cells, given, link))
  }
}

// Whether `order` has no cell twice, and honors the links and the ties.
pub spec fn is_possible(cells: [Summary], given: Set<Text>, order: [Size]) -> Bool {
  has_no_repeats(order) and keeps_ties(cells, order) and every link: Link {
    if is_required(cells, given, link) { happens(cells, order, link) }
  }
}

// Whether every possible order that keeps `hint` drops another, or a rerun, that `order` keeps.
pub spec fn is_outweighed(
  cells: [Summary],
  given: Set<Text>,
  reruns: [Link],
  order: [Size],
  hint: Link,
) -> Bool {
  opaque
  every other: List<Size> {
    if is_possible(cells, given, other) and keeps(other, hint) {
      any rival: Link {
        (is_hint(cells, given, rival) or reruns.has(rival))
          and keeps(order, rival)
          and not keeps(other, rival)
      }
    }
  }
}

// Whether every possible order that keeps `rerun` drops another that `order` keeps.
pub spec fn is_ruled_out(
  cells: [Summary],
  given: Set<Text>,
  reruns: [Link],
  order: [Size],
  rerun: Link,
) -> Bool {
  opaque
  every other: List<Size> {
    if is_possible(cells, given, other) and keeps(other, rerun) {
      any rival in reruns { keeps(order, rival) and not keeps(other, rival) }
    }
  }
}

// Whether no order can honor the links and follow all of these edges.
pub spec fn cannot_follow(cells: [Summary], links: [Link], edges: Set<Edge>) -> Bool {
  every order: List<Size> {
    if is_allowed(cells, links, order) {
      any edge in edges { not follows(order, edge) }
    }
  }
}

pub proof fn sources_are_above(cells: [Summary], links: [Link], order: [Size]) {
  require is_allowed(cells, links, order)
  claim every link in links { link.source is none or keeps(order, link) }
}

// In the file's order, a read gets the nearest definition above it.
pub proof fn source_in_file_order(cells: [Summary], order: [Size], link: Link) {
  require order.size == cells.size, every at, cell in order { cell == at }
  claim (happens(cells, order, link)
      and link.source is not none
      and gets(cells, link.reader, link.name))
    == is_nearest_above(cells, link)

  if link.reader < cells.size {
    prove every at in 0..link.reader {
      sets(cells, at, link.name) == sets(cells, order[at], link.name)
    }
  }
}

pub proof fn writer_is_out_of_the_way(
  cells: [Summary],
  links: [Link],
  order: [Size],
  link: Link,
  writer: Size,
) {
  require is_allowed(cells, links, order), links.has(link)
  require sets(cells, writer, link.name), writer != link.reader, writer != link.source
  claim follows(order, Edge { above: link.reader, below: writer })
    or (link.source is some(source) and follows(order, Edge { above: writer, below: source }))

  holder_is_last_writer(cells, order, place(order, link.reader), link.name)
}

pub proof fn holder_is_last_writer(cells: [Summary], order: [Size], count: Int, name: Str) {
  require 0 <= count <= order.size
  claim if holder(cells, order, count, name) is some(source) {
    any at in 0..count {
      order[at] == source
        and sets(cells, source, name)
        and every later in at + 1..count { not sets(cells, order[later], name) }
    }
  } else {
    every at in 0..count { not sets(cells, order[at], name) }
  }

  if count > 0 { holder_is_last_writer(cells, order, count - 1, name) }
}

proof fn holder_is_indicated(cells: [Summary], order: [Size], at: Int, link: Link) {
  require is_run_order(cells, order), 0 <= at < order.size, order[at] == link.reader
  require meets(cells, link.reader, link.name), cells[link.reader].counter is not none
  claim is_indicated(cells, link) == (holder(cells, order, at, link.name) == link.source)

  holder_is_last_writer(cells, order, at, link.name)
  actual = Link { ..link, source: holder(cells, order, at, link.name) }
  prove is_indicated(cells, actual)
}

pub proof fn run_order_makes_indicated_reads(cells: [Summary], order: [Size], link: Link) {
  require is_run_order(cells, order)
  claim is_indicated(cells, link)
    == (happens(cells, order, link) and cells[link.reader].counter is not none)

  if meets(cells, link.reader, link.name) and cells[link.reader].counter is not none {
    prove every at in 0..order.size {
      if order[at] == link.reader {
        is_indicated(cells, link) == (holder(cells, order, at, link.name) == link.source)
      }
    } by {
      if order[at] == link.reader { holder_is_indicated(cells, order, at, link) }
    }
  }
}
