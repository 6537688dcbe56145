// Follows a read of a variable into the lambda that it holds, and from that one into the next.
import ./definitions { Held }
import ./usage { Step }

// The outside names in the lambda that `name` holds after the steps, if it holds one.
spec fn body_after(steps: [Step], held: Held, name: Str) -> [Text] {
  last = steps.last() else return held.body(name)
  if last is :define(defined, body) and defined == name {
    body
  } else {
    body_after(steps[..steps.size - 1], held, name)
  }
}

// Whether the last of the steps gets `name`, by way of `depth` lambdas.
spec fn reaches(steps: [Step], held: Held, depth: Int, name: Str) -> Bool {
  if depth <= 0 { return steps.last() is some(:get(first)) and first == name }
  any caller: Text {
    reaches(steps, held, depth - 1, caller) and body_after(steps, held, caller).has(name)
  }
}

spec data Depth { count: Int }

spec fn is_reached(steps: [Step], held: Held, name: Str) -> Bool {
  steps.last() is some(:get(_)) and any depth: Depth { reaches(steps, held, depth.count, name) }
}

spec fn is_set(steps: [Step], name: Str) -> Bool {
  any step in steps { step is :change(set) | :define(set, _) and set == name }
}

// Whether a step gets `name`, itself or through lambdas, before any has set it.
pub spec fn is_read(steps: [Step], held: Held, name: Str) -> Bool {
  steps.size > 0
    and (is_read(steps[..steps.size - 1], held, name)
      or (is_reached(steps, held, name) and not is_set(steps, name)))
}

// Whether `names` has all that's in the lambdas that they hold.
spec fn is_closed(steps: [Step], held: Held, names: Set<Text>) -> Bool {
  every name in names {
    every next in body_after(steps, held, name) { names.has(next) }
  }
}

// Marks each name that a read of `first` leads to as `followed`, and returns those that are new.
// `bodies` has what the cell itself has defined by then.
fn follow(
  first: Str,
  held: Held,
  bodies: Map<Text, List<Text>>,
  edit followed: Set<Text>,
  steps: ProofOnly<[Step]>,
) -> List<Text> {
  proved require steps.last() is some(:get(got)) and got == first
  proved require is_closed(steps, held, followed)
  proved require every name: Text {
    (bodies.get(name) else held.body(name)) == body_after(steps, held, name)
  }

  claim is_closed(steps, held, followed)
  claim every name: Text {
    followed.has(name) == ((old followed).has(name) or result.has(name))
  }

  claim every name in result { is_reached(steps, held, name) }
  claim every name: Text {
    if is_reached(steps, held, name) { followed.has(name) }
  }

  var found = List<Text>(), waiting: List<Text> = [first]
  prove reaches(steps, held, Depth { count: 0 }.count, first)
  while waiting.pop() is some(name) {
    invariant followed.has(first) or waiting.has(first)
    invariant every each in waiting { is_reached(steps, held, each) }
    invariant every each in found { is_reached(steps, held, each) }
    invariant every each: Text {
      followed.has(each) == ((old followed).has(each) or found.has(each))
    }

    invariant every each in followed {
      every next in body_after(steps, held, each) { followed.has(next) or waiting.has(next) }
    }

    if not followed.add(name) { continue }
    proof body_is_reached(steps, held, name)
    waiting.append((bodies.get(name) else held.body(name)).reversed())
    found.push(name)
  }

  prove every depth: Depth {
    every name: Text {
      if reaches(steps, held, depth.count, name) { followed.has(name) }
    }
  } by {
    closed_has_all(steps, held, followed, depth.count)
  }

  found
}

// Returns the names that the steps take from the header or from other cells.
pub fn find_reads(steps: [Step], held: Held) -> Set<Text> {
  claim every name: Text { result.has(name) == is_read(steps, held, name) }

  var reads = Set<Text>(), writes = Set<Text>(), bodies = Map<Text, List<Text>>()
  var followed = Set<Text>()  // Reading one of these again would find nothing new.
  for at, step in steps {
    invariant every name: Text { writes.has(name) == is_set(steps[..at], name) }
    invariant every name: Text {
      (bodies.get(name) else held.body(name)) == body_after(steps[..at], held, name)
    }

    invariant is_closed(steps[..at], held, followed)
    invariant every name in followed { reads.has(name) or writes.has(name) }
    invariant every name: Text { reads.has(name) == is_read(steps[..at], held, name) }

    match step {
      :get(first) => {
        found = follow(first, held, bodies, edit followed, proof_only(steps[..at + 1]))
        reads.extend(found.filter(name => not writes.has(name)))
      }
      :change(name) => writes.add(name)
      :define(name, body) => {
        writes.add(name)
        bodies[name] = body
        if followed.has(name) and not body.all(next => followed.has(next)) { followed = Set() }
      }
    }
  }

  reads
}

proof fn closed_has_all(steps: [Step], held: Held, names: Set<Text>, depth: Int) {
  require is_closed(steps, held, names)
  require steps.last() is some(:get(first)) and names.has(first)
  claim every name: Text {
    if reaches(steps, held, depth, name) { names.has(name) }
  }

  if depth > 0 { closed_has_all(steps, held, names, depth - 1) }
}

proof fn body_is_reached(steps: [Step], held: Held, name: Str) {
  require is_reached(steps, held, name)
  claim every next in body_after(steps, held, name) { is_reached(steps, held, next) }

  prove every depth: Depth {
    if reaches(steps, held, depth.count, name) {
      every next in body_after(steps, held, name) { is_reached(steps, held, next) }
    }
  } by {
    spec deeper = Depth { count: max(depth.count, 0) + 1 }
    prove every next in body_after(steps, held, name) { reaches(steps, held, deeper.count, next) }
  }
}
