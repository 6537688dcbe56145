// Follows a read of a variable into each function that it may hold, and from those into the next.
import ./definitions { Held }
import ./effects { Chance, Effect, Step }

// What the cell has done to `name` on the way to the end of the steps, if anything.
spec fn effect_after(steps: [Step], name: Str) -> Effect? {
  last = try steps.last()
  if last is :put(set, effect) and set == name {
    effect
  } else {
    effect_after(steps[..steps.size - 1], name)
  }
}

// How sure it is that the cell has set `name` by then.
spec fn chance_after(steps: [Step], name: Str) -> Chance {
  effect_after(steps, name)?.sets else :no
}

// Whether `name` may then hold a function that has `inner` in its body: one of the cell's own, or
// else what it held when the cell began.
spec fn holds(steps: [Step], held: Held, name: Str, inner: Text) -> Bool {
  effect = effect_after(steps, name) else return held.holds(name, inner)
  effect.body.has(inner) or (effect.binds is not :surely and held.holds(name, inner))
}

// Whether the last of the steps gets `name`, by way of `depth` functions.
spec fn reaches(steps: [Step], held: Held, depth: Int, name: Text) -> Bool {
  if depth <= 0 { return steps.last() is some(:get(first)) and first == name }
  any caller: Text {
    reaches(steps, held, depth - 1, caller) and holds(steps, held, caller, name)
  }
}

spec data Depth { count: Int }

spec fn is_reached(steps: [Step], held: Held, name: Text) -> Bool {
  steps.last() is some(:get(_)) and any depth: Depth { reaches(steps, held, depth.count, name) }
}

// Whether a step gets `name`, itself or through functions, where it's no surer than `limit` that
// the cell has set it.
pub spec fn is_used(steps: [Step], held: Held, name: Text, limit: Chance) -> Bool {
  steps.size > 0
    and (is_used(steps[..steps.size - 1], held, name, limit)
      or (is_reached(steps, held, name) and chance_after(steps, name).rank <= limit.rank))
}

// Whether `names` has all that's in the functions that they hold.
spec fn is_closed(steps: [Step], held: Held, names: Set<Text>) -> Bool {
  every name in names {
    every next: Text {
      if holds(steps, held, name, next) { names.has(next) }
    }
  }
}

// `effects` has what the cell itself has done by then.
fn body_of(name: Str, held: Held, effects: Map<Text, Effect>) -> Set<Text> {
  effect = effects.get(name) else return held.body(name)
  if effect.binds is :surely { effect.body } else { effect.body.union(held.body(name)) }
}

// Marks each name that a read of `first` leads to as `followed`, and returns those that are new.
fn follow(
  first: Text,
  held: Held,
  effects: Map<Text, Effect>,
  edit followed: Set<Text>,
  steps: ProofOnly<[Step]>,
) -> List<Text> {
  proved require steps.last() is some(:get(got)) and got == first
  proved require is_closed(steps, held, followed)
  proved require every name: Text { identical(effects.get(name), effect_after(steps, name)) }

  claim is_closed(steps, held, followed)
  claim every name: Text {
    followed.has(name) == ((old followed).has(name) or result.has(name))
  }

  claim every name in result { is_reached(steps, held, name) }
  claim every name: Text {
    if is_reached(steps, held, name) { followed.has(name) }
  }

  var found = List<Text>(), waiting: List<Text> = [first]
  prove reaches(steps, held, Depth { count: 0 }.count, first)
  while waiting.pop() is some(name) {
    invariant followed.has(first) or waiting.has(first)
    invariant every each in waiting { is_reached(steps, held, each) }
    invariant every each in found { is_reached(steps, held, each) }
    invariant every each: Text {
      followed.has(each) == ((old followed).has(each) or found.has(each))
    }

    invariant every each in followed {
      every next: Text {
        if holds(steps, held, each, next) { followed.has(next) or waiting.has(next) }
      }
    }

    if not followed.add(name) { continue }
    proof body_is_reached(steps, held, name)
    waiting.append(body_of(name, held, effects).keys().reversed())
    found.push(name)
  }

  prove every depth: Depth {
    every name: Text {
      if reaches(steps, held, depth.count, name) { followed.has(name) }
    }
  } by {
    closed_has_all(steps, held, followed, depth.count)
  }

  found
}

// Whether reading `name` again could find something new, once it has `effect` in place of `before`.
fn is_stale(name: Str, before: Effect, effect: Effect, followed: Set<Text>) -> Bool {
  (effect.sets.rank < before.sets.rank
      or effect.binds.rank < before.binds.rank
      or not followed.has_all(effect.body))
    and followed.has(name)
}

// Returns the names that the steps get, each with the least chance that they had set it by then.
pub fn find_uses(steps: [Step], held: Held) -> Map<Text, Chance> {
  claim every name: Text, limit: Chance {
    (result.get(name) is some(least) and least.rank <= limit.rank)
      == is_used(steps, held, name, limit)
  }

  var uses = Map<Text, Chance>(), effects = Map<Text, Effect>()
  var followed = Set<Text>()  // Reading one of these again would find nothing new.
  for at, step in steps {
    invariant every name: Text {
      identical(effects.get(name), effect_after(steps[..at], name))
    }

    invariant is_closed(steps[..at], held, followed)
    invariant every name in followed {
      uses.get(name) is some(least) and least.rank <= chance_after(steps[..at], name).rank
    }

    invariant every name: Text, limit: Chance {
      (uses.get(name) is some(least) and least.rank <= limit.rank)
        == is_used(steps[..at], held, name, limit)
    }

    match step {
      :get(first) => for name in follow(
        first,
        held,
        effects,
        edit followed,
        proof_only(steps[..at + 1]),
      ) {
        chance = effects.get(name)?.sets else :no
        edit least = uses.get_or_insert(name, chance)
        if chance.rank < least.rank { least = chance }
      }
      :put(name, effect) => {
        edit before = effects.get_or_insert(name, Effect {})
        if is_stale(name, before, effect, followed) { followed = Set() }
        before = effect
      }
    }
  }

  uses
}

proof fn closed_has_all(steps: [Step], held: Held, names: Set<Text>, depth: Int) {
  require is_closed(steps, held, names)
  require steps.last() is some(:get(first)) and names.has(first)
  claim every name: Text {
    if reaches(steps, held, depth, name) { names.has(name) }
  }

  if depth > 0 { closed_has_all(steps, held, names, depth - 1) }
}

proof fn body_is_reached(steps: [Step], held: Held, name: Text) {
  require is_reached(steps, held, name)
  claim every next: Text {
    if holds(steps, held, name, next) { is_reached(steps, held, next) }
  }

  prove every depth: Depth {
    if reaches(steps, held, depth.count, name) {
      every next: Text {
        if holds(steps, held, name, next) { is_reached(steps, held, next) }
      }
    }
  } by {
    spec deeper = Depth { count: max(depth.count, 0) + 1 }
    prove every next: Text {
      if holds(steps, held, name, next) { reaches(steps, held, deeper.count, next) }
    }
  }
}
