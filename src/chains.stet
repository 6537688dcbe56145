// States the rule for a read that may depend on several cells, and proves that the links come to
// the same thing, and that it keeps each value. None of this runs.
import ./links { Link }
import ./meaning {
  depends_on, gets, happens, has_no_repeats, holder, holder_is_last_writer, is_indicated, is_needed,
  is_required, is_rerun, is_run_order, keeps, meets, place, ran_before, sets, surely_sets,
}
import ./summary { Summary }

pub spec fn has_run(cells: [Summary], cell: Int) -> Bool { cells.get(cell)?.counter is not none }

// Whether `order` has each cell once. No list in the program is longer than this.
pub spec fn is_order(cells: [Summary], order: [Size]) -> Bool {
  cells.size <= 1 << 48 and has_no_repeats(order) and every cell: Size {
    if cell < cells.size { place(order, cell) < order.size }
  }
}

// Whether the cells that a read depends on are above it, in the order that they ran.
spec fn has_sources_in_order(cells: [Summary], order: [Size], reader: Size, name: Str) -> Bool {
  every first: Size {
    if depends_on(cells, reader, name, first) {
      place(order, first) < place(order, reader) and every second: Size {
        if depends_on(cells, reader, name, second) and ran_before(cells, first, second) {
          place(order, first) < place(order, second)
        }
      }
    }
  }
}

// Whether the read may get what the name held before any cell ran.
spec fn may_get_given(cells: [Summary], given: Set<Text>, reader: Size, name: Str) -> Bool {
  given.has(name) and every source: Size {
    not (depends_on(cells, reader, name, source) and surely_sets(cells, source, name))
  }
}

// Whether `order` has the cells that a read depends on above it, in the order that they ran, and no
// other that may set the name between the first of them and the read. A given value counts as
// first.
pub spec fn is_supplied(
  cells: [Summary],
  given: Set<Text>,
  order: [Size],
  reader: Size,
  name: Str,
) -> Bool {
  opaque
  has_sources_in_order(cells, order, reader, name) and every other: Size {
    if sets(cells, other, name)
        and place(order, other) < place(order, reader)
        and not depends_on(cells, reader, name, other) {
      not may_get_given(cells, given, reader, name) and every source: Size {
        if depends_on(cells, reader, name, source) { place(order, other) < place(order, source) }
      }
    }
  }
}

pub spec fn is_broken(
  cells: [Summary],
  given: Set<Text>,
  order: [Size],
  reader: Size,
  name: Str,
) -> Bool {
  gets(cells, reader, name)
    and has_run(cells, reader)
    and not is_supplied(cells, given, order, reader, name)
}

pub spec fn breaks_nothing(cells: [Summary], given: Set<Text>, order: [Size]) -> Bool {
  every reader: Size, name: Text { not is_broken(cells, given, order, reader, name) }
}

// Whether the cell sets the name, if the blocks go so that those in `skipped` don't unless they
// must.
spec fn does_set(cells: [Summary], skipped: Set<Size>, cell: Size, name: Str) -> Bool {
  surely_sets(cells, cell, name) or (sets(cells, cell, name) and not skipped.has(cell))
}

// Whether the read then gets a value from the link's source, if the cells run by their counters.
spec fn gives_as_run(cells: [Summary], given: Set<Text>, skipped: Set<Size>, link: Link) -> Bool {
  (if link.source is some(source) {
    does_set(cells, skipped, source, link.name) and ran_before(cells, source, link.reader)
  } else {
    given.has(link.name)
  })
    and every other: Size {
      if does_set(cells, skipped, other, link.name) and ran_before(cells, other, link.reader) {
        link.source is some(source) and not ran_before(cells, source, other)
      }
    }
}

// Whether it does if they run in `order`.
spec fn gives_in(cells: [Summary], order: [Size], skipped: Set<Size>, link: Link) -> Bool {
  (link.source is not some(source) or place(order, source) < place(order, link.reader))
    and every other: Size {
      if does_set(cells, skipped, other, link.name)
          and place(order, other) < place(order, link.reader) {
        link.source is some(source) and place(order, other) <= place(order, source)
      }
    }
}

// Whether each read that has a value when the cells run by their counters gets it from the same
// cell in `order`, whichever way the blocks go.
pub spec fn keeps_values(cells: [Summary], given: Set<Text>, order: [Size]) -> Bool {
  opaque
  every skipped: Set<Size>, link: Link {
    if gets(cells, link.reader, link.name)
        and has_run(cells, link.reader)
        and gives_as_run(cells, given, skipped, link) {
      gives_in(cells, order, skipped, link)
    }
  }
}

pub proof fn good_order_keeps_values(cells: [Summary], given: Set<Text>, order: [Size]) {
  require is_order(cells, order), breaks_nothing(cells, given, order)
  claim keeps_values(cells, given, order)
}

// Of the first `count` cells, the last to set the name before `reader` ran.
spec fn last_setter(cells: [Summary], reader: Size, name: Str, count: Size) -> Size? {
  claim if result is some(last) { sets(cells, last, name) and ran_before(cells, last, reader) }
  claim every other in 0..count {
    if sets(cells, other, name) and ran_before(cells, other, reader) {
      result is some(last) and not ran_before(cells, last, other)
    }
  }

  if count == 0 { return none }
  cell = Size(count - 1)
  best = last_setter(cells, reader, name, cell)
  is_later = best is not some(rival) or ran_before(cells, rival, cell)
  if sets(cells, cell, name) and ran_before(cells, cell, reader) and is_later { cell } else { best }
}

// A read is supplied exactly if its own link is honored, and so is what its source passes on.
pub proof fn one_link(cells: [Summary], given: Set<Text>, order: [Size], link: Link) {
  require is_order(cells, order), is_indicated(cells, link)
  claim is_supplied(cells, given, order, link.reader, link.name)
    == if link.source is some(source) {
      happens(cells, order, link)
        and (surely_sets(cells, source, link.name)
          or is_supplied(cells, given, order, source, link.name))
    } else {
      happens(cells, order, link) or not given.has(link.name)
    }

  happens_by_place(cells, order, link)
  if link.source is some(source) {
    prove every other: Size {
      depends_on(cells, link.reader, link.name, other)
        == (other == source
          or (not surely_sets(cells, source, link.name)
            and depends_on(cells, source, link.name, other)))
    }
  }
}

proof fn happens_by_place(cells: [Summary], order: [Size], link: Link) {
  require is_order(cells, order), meets(cells, link.reader, link.name)
  claim happens(cells, order, link)
    == ((link.source is not some(source)
        or (sets(cells, source, link.name) and place(order, source) < place(order, link.reader)))
      and every other: Size {
        if sets(cells, other, link.name) and place(order, other) < place(order, link.reader) {
          link.source is some(source) and place(order, other) <= place(order, source)
        }
      })

  holder_is_last_writer(cells, order, place(order, link.reader), link.name)
}

// A read gets its value from its rerun cell exactly if that's above it.
pub proof fn rerun_supplies(cells: [Summary], given: Set<Text>, order: [Size], rerun: Link) {
  require is_order(cells, order)
  claim if is_rerun(cells, given, rerun) {
    every source: Size? {
      if happens(cells, order, Link { ..rerun, source }) {
        (source == rerun.source) == keeps(order, rerun)
      }
    }
  }

  if is_rerun(cells, given, rerun) { happens_by_place(cells, order, rerun) }
}

// A cell that passes a value on to one that's needed is needed too.
pub proof fn source_is_needed(cells: [Summary], link: Link) {
  require is_indicated(cells, link), is_needed(cells, link.reader, link.name)
  claim if link.source is some(source) {
    surely_sets(cells, source, link.name) or is_needed(cells, source, link.name)
  }
}

// Only a cell that has a link can fail to be supplied.
pub proof fn unsupplied_has_link(
  cells: [Summary],
  given: Set<Text>,
  order: [Size],
  reader: Size,
  name: Text,
) {
  require is_order(cells, order)
  claim if is_needed(cells, reader, name)
      and has_run(cells, reader)
      and not is_supplied(cells, given, order, reader, name) {
    any link: Link {
      link.reader == reader and link.name == name and is_required(cells, given, link)
    }
  }

  if is_needed(cells, reader, name) and has_run(cells, reader) {
    link = Link { reader, name, source: last_setter(cells, reader, name, cells.size) }
    one_link(cells, given, order, link)
    prove is_required(cells, given, link) or is_supplied(cells, given, order, reader, name)
  }
}

pub spec fn has_all_links(cells: [Summary], given: Set<Text>, order: [Size]) -> Bool {
  every link: Link {
    if is_required(cells, given, link) { happens(cells, order, link) }
  }
}

proof fn links_supply(cells: [Summary], given: Set<Text>, order: [Size], reader: Size, name: Text) {
  require is_order(cells, order), has_all_links(cells, given, order)
  require is_needed(cells, reader, name), has_run(cells, reader)
  claim is_supplied(cells, given, order, reader, name)
  decreases place(order, reader)

  link = Link { reader, name, source: last_setter(cells, reader, name, cells.size) }
  one_link(cells, given, order, link)
  happens_by_place(cells, order, link)
  if link.source is some(source) and not surely_sets(cells, source, name) {
    links_supply(cells, given, order, source, name)
  }
}

// If a read is supplied, so is each cell that may pass the value on to it.
proof fn sources_are_supplied(
  cells: [Summary],
  given: Set<Text>,
  order: [Size],
  reader: Size,
  name: Str,
  source: Size,
) {
  claim if is_supplied(cells, given, order, reader, name)
      and depends_on(cells, reader, name, source)
      and not surely_sets(cells, source, name) {
    is_supplied(cells, given, order, source, name)
  }
}

proof fn good_order_has_link(cells: [Summary], given: Set<Text>, order: [Size], link: Link) {
  require is_order(cells, order),
    breaks_nothing(cells, given, order),
    is_required(cells, given, link)
  claim happens(cells, order, link)

  one_link(cells, given, order, link)
  prove every reader in 0..cells.size {
    if gets(cells, reader, link.name)
        and depends_on(cells, reader, link.name, link.reader)
        and not surely_sets(cells, link.reader, link.name) {
      is_supplied(cells, given, order, link.reader, link.name)
    }
  } by {
    sources_are_supplied(cells, given, order, Size(reader), link.name, link.reader)
  }
}

pub proof fn links_are_the_rule(cells: [Summary], given: Set<Text>, order: [Size]) {
  require is_order(cells, order)
  claim has_all_links(cells, given, order) == breaks_nothing(cells, given, order)

  if has_all_links(cells, given, order) {
    prove every reader: Size, name: Text { not is_broken(cells, given, order, reader, name) } by {
      if gets(cells, reader, name) and has_run(cells, reader) {
        links_supply(cells, given, order, reader, name)
      }
    }
  }

  if breaks_nothing(cells, given, order) {
    prove every link: Link {
      if is_required(cells, given, link) { happens(cells, order, link) }
    } by {
      if is_required(cells, given, link) { good_order_has_link(cells, given, order, link) }
    }
  }
}

// Whether a cell that ran, from `at` on in `order`, reads the name before another has surely set
// it.
pub spec fn is_awaited(cells: [Summary], order: [Size], at: Int, name: Str) -> Bool {
  decreases max(order.size - at, 0)

  cell = order.get(at) else return false
  has_run(cells, cell)
    and (gets(cells, cell, name)
      or (not surely_sets(cells, cell, name) and is_awaited(cells, order, at + 1, name)))
}

proof fn awaited_has_reader(cells: [Summary], order: [Size], at: Int, name: Str) {
  require is_run_order(cells, order), 0 <= at <= order.size
  claim is_awaited(cells, order, at, name) == any later in at..order.size {
    gets(cells, order[later], name)
      and has_run(cells, order[later])
      and every between in at..later { not surely_sets(cells, order[between], name) }
  }

  if at < order.size { awaited_has_reader(cells, order, at + 1, name) }
}

pub proof fn awaited_is_depended_on(cells: [Summary], order: [Size], at: Int, name: Str) {
  require is_run_order(cells, order), 0 <= at < order.size
  claim (sets(cells, order[at], name) and is_awaited(cells, order, at + 1, name))
    == any reader in 0..cells.size {
      gets(cells, reader, name) and depends_on(cells, reader, name, order[at])
    }

  awaited_has_reader(cells, order, at + 1, name)
}

pub proof fn permutation_is_order(cells: [Summary], order: [Size], all: [Size]) {
  require cells.size <= 1 << 48
  require all.size == cells.size, (every at, cell in all { cell == at }), is_permutation(order, all)
  claim is_order(cells, order)
}
