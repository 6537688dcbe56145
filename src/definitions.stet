// Finds the functions that a variable may have held when a cell began to run.
import ./builtins
import ./code { Code }
import ./effects { Use }
import ./links { Link }
import ./usage { Usage }

// Whether the cell may give the variable another value.
spec fn defines(cells: [Code], cell: Int, name: Str) -> Bool {
  0 <= cell < cells.size and cells[cell].used.effects.get(name)?.binds is some(:maybe | :surely)
}

// Whether it surely does.
spec fn replaces(cells: [Code], cell: Int, name: Str) -> Bool {
  0 <= cell < cells.size and cells[cell].used.effects.get(name)?.binds is some(:surely)
}

// Whether the code may leave a function in `name` that has `inner` in its body.
spec fn leaves(used: Usage, name: Str, inner: Use) -> Bool {
  used.effects.get(name) is some(effect) and effect.body.has(inner)
}

spec fn ran_before(cells: [Code], a: Int, b: Int) -> Bool {
  cells.get(a)?.counter is some(first)
    and cells.get(b)?.counter is some(second)
    and (first < second or (first == second and a < b))
}

// Says that an earlier run of `cell` had defined a variable by the time of the counter `since`.
pub data Rerun { cell: Size, since: Size = 0 }

// `in_file` and `as_run` list the cells that define each variable, in those two orders.
// `functions` has the variables that the header or any cell may leave a function in.
pub type Definitions {
  pub readonly header: Usage,
  pub readonly cells: List<Code>,
  pub readonly reruns: Map<Text, Rerun> = Map(),
  in_file: Map<Text, List<Size>>,
  as_run: Map<Text, List<Size>>,
  functions: Set<Text>,
}
  claim has_functions_of(@functions, @header)
  claim every code in @cells { has_functions_of(@functions, code.used) }
  claim every name: Text {
    definers = @in_file.get(name) else []
    (every cell: Size { definers.has(cell) == defines(@cells, cell, name) })
      and every later in 0..definers.size {
        every earlier in 0..later { definers[earlier] < definers[later] }
      }
  }
  claim every name: Text {
    definers = @as_run.get(name) else []
    (every cell: Size {
      definers.has(cell) == (defines(@cells, cell, name) and @cells[cell].counter is not none)
    })
      and every later in 0..definers.size {
        every earlier in 0..later { not ran_before(@cells, definers[later], definers[earlier]) }
      }
  }

fn group_by_variable(cells: [Code], order: [Size]) -> Map<Text, List<Size>> {
  claim every name: Text {
    (result.get(name) else []) == order.filter(cell => defines(cells, cell, name))
  }

  var definers = Map<Text, List<Size>>()
  for at, cell in order {
    invariant every name: Text {
      (definers.get(name) else []) == order[..at].filter(done => defines(cells, done, name))
    }

    for name, effect in cells[cell].used.effects {
      if effect.binds is not :no { definers.get_or_insert(name, []).push(cell) }
    }
  }

  definers
}

spec fn has_functions_of(functions: Set<Text>, used: Usage) -> Bool {
  every name, effect in used.effects { effect.body.is_empty() or functions.has(name) }
}

fn add_functions(edit functions: Set<Text>, used: Usage) {
  claim functions.has_all(old functions) and has_functions_of(functions, used)

  for name, effect in used.effects {
    if not effect.body.is_empty() { functions.add(name) }
  }
}

pub fn Definitions.new(take header: Usage, take cells: List<Code>) -> Definitions {
  claim identical(result.header, header) and identical(result.cells, cells)
  claim result.reruns.is_empty()

  all = List.filled_by(cells.size, cell => Size(cell))
  ran = all.filter(cell => cells[cell].counter is not none)
  as_run = group_by_variable(cells, ran.sorted_by(cell => (cells[cell].counter else 0, cell)))
  in_file = group_by_variable(cells, all)
  var functions = Set<Text>()
  add_functions(edit functions, header)
  for code in cells { add_functions(edit functions, code.used) }
  Definitions { header, cells, in_file, as_run, functions }
}

// Whether the header or any cell may leave a function in the variable.
pub fn Definitions.has_function(self, name: Str) -> Bool { @functions.has(name) }

pub fn Definitions.has_any_function(self) -> Bool { not @functions.is_empty() }

spec fn leaves_no_function(used: Usage) -> Bool {
  every name: Text, inner: Use { not leaves(used, name, inner) }
}

// Whether neither the header nor any cell leaves a function that uses an outside name.
pub spec fn Definitions.has_no_function(self) -> Bool {
  leaves_no_function(@header) and every code in @cells { leaves_no_function(code.used) }
}

pub fn Definitions.assume_rerun(edit self, name: Str, rerun: Rerun) {
  claim identical(@header, old @header) and identical(@cells, old @cells)

  if @functions.has(name) { @reruns[name] = rerun }
}

// The cells that define the name and ran before `reader`, in the order that they ran.
fn Definitions.run_before(self, reader: Size, name: Str) -> [Size] {
  claim every cell: Size {
    result.has(cell) == (defines(@cells, cell, name) and ran_before(@cells, cell, reader))
  }

  claim every later in 0..result.size {
    every earlier in 0..later { not ran_before(@cells, result[later], result[earlier]) }
  }

  counter = @cells[reader].counter else return []
  definers = @as_run.get(name) else return []
  definers[
    ..definers.partition_point(cell => (@cells[cell].counter else 0, cell) < (counter, reader))
  ]
}

// The cells above `reader` that define the name, from the top down.
fn Definitions.above(self, reader: Size, name: Str) -> [Size] {
  claim every cell: Size {
    result.has(cell) == (defines(@cells, cell, name) and cell < reader)
  }

  claim every later in 0..result.size {
    every earlier in 0..later { result[earlier] < result[later] }
  }

  definers = @in_file.get(name) else return []
  definers[..definers.partition_point(cell => cell < reader)]
}

// Whether the counters say what `name` held for `reader`: what a cell that ran before it defined,
// or else what's there before any cell runs.
spec fn Definitions.is_known(self, reader: Size, name: Str) -> Bool {
  @cells.get(reader)?.counter is not none
    and (@header.effects.has(name) or builtins.names.has(name) or any cell in 0..@cells.size {
      defines(@cells, cell, name) and ran_before(@cells, cell, reader)
    })
}

// Whether `a` counts as coming before `b`, for that read. If the counters don't say, the file does.
spec fn Definitions.precedes(self, reader: Size, name: Str, a: Int, b: Int) -> Bool {
  if @is_known(reader, name) { ran_before(@cells, a, b) } else { a < b }
}

// Whether the cell may have defined `name` before `reader`, and no cell has surely replaced it
// since.
spec fn Definitions.is_in_force(self, reader: Size, name: Str, cell: Int) -> Bool {
  opaque
  defines(@cells, cell, name)
    and @precedes(reader, name, cell, reader)
    and every later in 0..@cells.size {
      not (replaces(@cells, later, name)
        and @precedes(reader, name, cell, later)
        and @precedes(reader, name, later, reader))
    }
}

spec fn Definitions.is_header_in_force(self, reader: Size, name: Str) -> Bool {
  opaque
  every cell in 0..@cells.size {
    not (replaces(@cells, cell, name) and @precedes(reader, name, cell, reader))
  }
}

// Whether an earlier run of the cell had defined `name` before `reader`, and no cell has surely
// replaced it.
spec fn Definitions.is_rerun_in_force(self, reader: Size, name: Str, cell: Int) -> Bool {
  opaque
  @reruns.get(name) is some(rerun)
    and rerun.cell == cell
    and @cells.get(reader)?.counter is some(counter)
    and @cells.get(cell)?.counter is some(later)
    and rerun.since <= counter < later
    and every other in 0..@cells.size {
      not (replaces(@cells, other, name) and ran_before(@cells, other, reader))
    }
}

fn Definitions.rerun_in_force(self, reader: Size, name: Str) -> Size? {
  claim every cell: Size { (result == cell) == @is_rerun_in_force(reader, name, cell) }

  rerun = try @reruns.get(name)
  counter = try @cells[reader].counter
  later = try @cells[rerun.cell].counter
  if counter < rerun.since or later <= counter { return none }

  is_replaced =
    @run_before(reader, name).any(cell => @cells[cell].used.effects[name].binds is :surely)
  if is_replaced { none } else { rerun.cell }
}

// Whether `name` may hold a function with `inner` in its body when `reader` begins.
spec fn Definitions.holds(self, reader: Size, name: Str, inner: Use) -> Bool {
  opaque
  (@is_header_in_force(reader, name) and leaves(@header, name, inner))
    or any cell in 0..@cells.size {
      (@is_in_force(reader, name, cell) or @is_rerun_in_force(reader, name, cell))
        and leaves(@cells[cell].used, name, inner)
    }
}

// Whether the link's read follows each function that its source may leave in the variable.
pub spec fn Definitions.is_followed(self, link: Link) -> Bool {
  opaque
  link.source is some(source) and source < @cells.size and every inner: Use {
    if leaves(@cells[source].used, link.name, inner) { @holds(link.reader, link.name, inner) }
  }
}

// Whether the rerun cell is already assumed for its read, or has no function to follow.
pub fn Definitions.accounts_for(self, rerun: Link) -> Bool {
  claim if result { @is_followed(rerun) }

  source = rerun.source else panic("a rerun has a source")
  effect = @cells[source].used.effects.get(rerun.name) else return true
  effect.body.is_empty() or @rerun_in_force(rerun.reader, rerun.name) == source
}

// The cells that define the name and count as coming before `reader`, in that order.
fn Definitions.preceding(self, reader: Size, name: Str) -> [Size] {
  claim every cell: Size {
    result.has(cell) == (defines(@cells, cell, name) and @precedes(reader, name, cell, reader))
  }

  claim every later in 0..result.size {
    every earlier in 0..later { not @precedes(reader, name, result[later], result[earlier]) }
  }

  ran = @run_before(reader, name)
  is_given = @header.effects.has(name) or builtins.names.has(name)
  is_known = not ran.is_empty() or (is_given and @cells[reader].counter is not none)
  if is_known { ran } else { @above(reader, name) }
}

fn Definitions.body(self, reader: Size, name: Str) -> Set<Use> {
  claim every inner: Use { result.has(inner) == @holds(reader, name, inner) }

  var body = Set<Use>()
  if not @functions.has(name) { return body }

  definers = @preceding(reader, name)
  last = definers.find_last_where(cell => @cells[cell].used.effects[name].binds is :surely)
  first = last else 0
  prove every at, cell in definers {
    if first <= at { @is_in_force(reader, name, cell) }
  }

  prove every cell in 0..@cells.size {
    if @is_in_force(reader, name, cell) {
      any at in first..definers.size { definers[at] == cell }
    }
  }

  prove (last is none) == @is_header_in_force(reader, name)

  for at, cell in definers[first..] {
    invariant every inner: Use {
      body.has(inner)
        == any done in first..first + at { leaves(@cells[definers[done]].used, name, inner) }
    }

    body.add_all(@cells[cell].used.effects[name].body)
  }

  if last is none and @header.effects.get(name) is some(effect) { body.add_all(effect.body) }
  if @rerun_in_force(reader, name) is some(cell)
      and @cells[cell].used.effects.get(name) is some(effect) {
    body.add_all(effect.body)
  }

  body
}

// What the variables hold when a cell begins to run. If `cell` is none, that's the header.
pub data Held { definitions: read Definitions, cell: Size? }
  where cell is not some(index) or index < definitions.cells.size

pub spec fn Held.holds(self, name: Str, inner: Use) -> Bool {
  @cell is some(reader) and @definitions.holds(reader, name, inner)
}

// The outside uses in the body of each function that `name` may hold.
pub fn Held.body(self, name: Str) -> Set<Use> {
  claim every inner: Use { result.has(inner) == @holds(name, inner) }

  if @cell is some(reader) { @definitions.body(reader, name) } else { Set() }
}
