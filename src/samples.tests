// Builds cells for the tests of several modules.
import ./summary { Summary }

fn names(list: Str) -> List<Text> { list.words().map(word => copy word) }

// Builds a cell from a line such as `a b? = c`, which sets a, may set b, and reads c.
pub fn cell(counter: Size?, line: Str) -> Summary {
  (writes, reads) = line.cut('=')
  Summary {
    counter,
    reads: Set.of(names(reads else "")),
    writes: names(writes.replace("?", "")),
    unsure: Set.of(names(writes).filter_map(name => copy try name.strip_suffix("?"))),
  }
}

// With so few names and counters, generated cells often share them.
type Name = a | b | c | d
type Counter = Size where it < 12

pub data Sample {
  counter: Counter,
  has_run: u8,
  reads: (Name?, Name?),
  writes: (Name?, Name?),
  unsure: (Name?, Name?),
}

fn distinct_names(pair: (Name?, Name?)) -> List<Text> {
  Name.all.filter(name => pair.0 == name or pair.1 == name).map(name => copy name.name)
}

pub fn Sample.summary(self) -> Summary {
  Summary {
    counter: if @has_run % 8 == 7 { none } else { @counter },
    reads: Set.of(distinct_names(@reads)),
    writes: Set.of(distinct_names(@writes) + distinct_names(@unsure)).keys(),
    unsure: Set.of(distinct_names(@unsure)),
  }
}

// Every order of `count` cells.
pub fn all_orders(count: Size) -> List<List<Size>> {
  if count == 0 { return [[]] }
  all_orders(count - 1).flat_map(order => {
    List.filled_by(count, at => order[..at] + [Size(count - 1)] + order[at..])
  })
}

pub fn is_above(order: [Size], above: Size, below: Size) -> Bool {
  order[..order.find(below) else 0].has(above)
}
