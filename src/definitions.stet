// Finds the lambda that a variable held when a cell began to run.
import ./builtins
import ./usage { Usage }

pub data Code { counter: Size?, used: Usage }

spec fn defines(cells: [Code], cell: Int, name: Str) -> Bool {
  0 <= cell < cells.size and cells[cell].used.bodies.has(name)
}

spec fn ran_before(cells: [Code], a: Int, b: Int) -> Bool {
  cells.get(a)?.counter is some(first)
    and cells.get(b)?.counter is some(second)
    and (first < second or (first == second and a < b))
}

// `in_file` and `as_run` list the cells that define each variable, in those two orders.
pub type Definitions {
  pub readonly header: Usage,
  pub readonly cells: List<Code>,
  in_file: Map<Text, List<Size>>,
  as_run: Map<Text, List<Size>>,
}
  claim every name: Text {
    definers = @in_file.get(name) else []
    (every cell: Size { definers.has(cell) == defines(@cells, cell, name) })
      and every later in 0..definers.size {
        every earlier in 0..later { definers[earlier] < definers[later] }
      }
  }
  claim every name: Text {
    definers = @as_run.get(name) else []
    (every cell: Size {
      definers.has(cell) == (defines(@cells, cell, name) and @cells[cell].counter is not none)
    })
      and every later in 0..definers.size {
        every earlier in 0..later { not ran_before(@cells, definers[later], definers[earlier]) }
      }
  }

fn group_by_variable(cells: [Code], order: [Size]) -> Map<Text, List<Size>> {
  claim every name: Text {
    (result.get(name) else []) == order.filter(cell => defines(cells, cell, name))
  }

  var definers = Map<Text, List<Size>>()
  for at, cell in order {
    invariant every name: Text {
      (definers.get(name) else []) == order[..at].filter(done => defines(cells, done, name))
    }

    for name, _ in cells[cell].used.bodies { definers.get_or_insert(name, []).push(cell) }
  }

  definers
}

pub fn Definitions.new(take header: Usage, take cells: List<Code>) -> Definitions {
  claim identical(result.header, header) and identical(result.cells, cells)

  all = List.filled_by(cells.size, cell => Size(cell))
  ran = all.filter(cell => cells[cell].counter is not none)
  as_run = group_by_variable(cells, ran.sorted_by(cell => (cells[cell].counter else 0, cell)))
  in_file = group_by_variable(cells, all)
  Definitions { header, cells, in_file, as_run }
}

fn Definitions.last_run(self, reader: Size, name: Str) -> Size? {
  claim if result is some(cell) {
    defines(@cells, cell, name) and ran_before(@cells, cell, reader)
  }

  claim every other in 0..@cells.size {
    if defines(@cells, other, name) and ran_before(@cells, other, reader) {
      result is some(cell) and not ran_before(@cells, cell, other)
    }
  }

  counter = try @cells[reader].counter
  definers = try @as_run.get(name)
  count = definers.partition_point(cell => (@cells[cell].counter else 0, cell) < (counter, reader))
  definers.get(count - 1)
}

fn Definitions.nearest_above(self, reader: Size, name: Str) -> Size? {
  claim if result is some(cell) { defines(@cells, cell, name) and cell < reader }
  claim every other in 0..reader {
    if defines(@cells, other, name) { result is some(cell) and other <= cell }
  }

  definers = try @in_file.get(name)
  definers.get(definers.partition_point(cell => cell < reader) - 1)
}

// Whether the counters say what `name` held for `reader`: what a cell that ran before it defined,
// or else what's there before any cell runs.
spec fn Definitions.is_known(self, reader: Size, name: Str) -> Bool {
  @cells.get(reader)?.counter is not none
    and (@header.writes.has(name) or builtins.names.has(name) or any cell in 0..@cells.size {
      defines(@cells, cell, name) and ran_before(@cells, cell, reader)
    })
}

// Whether `a` counts as coming before `b`, for that read. If the counters don't say, the file does.
spec fn Definitions.precedes(self, reader: Size, name: Str, a: Int, b: Int) -> Bool {
  if @is_known(reader, name) { ran_before(@cells, a, b) } else { a < b }
}

// The outside names in the body of the lambda that `name` holds when `reader` begins, if any.
fn Definitions.body(self, reader: Size, name: Str) -> [Text] {
  // It's the last definition before the reader, or else the header's.
  claim every cell in 0..@cells.size {
    if defines(@cells, cell, name) and @precedes(reader, name, cell, reader) {
      result == @cells[cell].used.bodies[name] or any later in 0..@cells.size {
        defines(@cells, later, name)
          and @precedes(reader, name, cell, later)
          and @precedes(reader, name, later, reader)
      }
    }
  }

  claim result == (@header.bodies.get(name) else []) or any cell in 0..@cells.size {
    defines(@cells, cell, name) and @precedes(reader, name, cell, reader)
  }

  source = @last_run(reader, name) else {
    is_given = @header.writes.has(name) or builtins.names.has(name)
    if is_given and @cells[reader].counter is not none {
      none
    } else {
      @nearest_above(reader, name)
    }
  }

  if source is some(cell) {
    @cells[cell].used.bodies[name]
  } else {
    @header.bodies.get(name) else []
  }
}

// What the variables hold when a cell begins to run. If `cell` is none, that's the header.
pub data Held { definitions: read Definitions, cell: Size? }
  where cell is not some(index) or index < definitions.cells.size

pub fn Held.body(self, name: Str) -> [Text] {
  // The claims on what a cell reads call this too, so they wouldn't notice if it lost a lambda.
  claim if @cell is some(reader) {
    result == @definitions.body(reader, name)
  } else {
    result.is_empty()
  }

  if @cell is some(reader) { @definitions.body(reader, name) } else { [] }
}
