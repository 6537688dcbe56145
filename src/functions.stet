// Follows a read of a variable into each function that it may hold, and from those into the next.
// A stored lambda is a function too, and a class's methods count as one.
import ./definitions { Held }
import ./effects { Access, Effect, Step, Use }

// What the cell has done to `name` on the way to the end of the steps, if anything.
spec fn effect_after(steps: [Step], name: Str) -> Effect? {
  last = try steps.last()
  if last is :put(set, effect) and set == name {
    effect
  } else {
    effect_after(steps[..steps.size - 1], name)
  }
}

// Where a use may be: anywhere, where the cell hasn't surely set the name, where it can't have
// given it a value either, or where it has surely removed its value.
pub type Spot = anywhere | unsure | unfilled | removed

// Whether the end of the steps is such a spot for `name`.
spec fn ends_at(steps: [Step], name: Str, spot: Spot) -> Bool {
  effect = effect_after(steps, name) else return spot is not :removed
  match spot {
    :anywhere => true
    :unsure => effect.sets is not :surely
    :unfilled => effect.sets is not :surely and effect.value is not :filled
    :removed => effect.value is :removed
  }
}

// The kinds of spot where a use is made.
pub data Spots { is_unsure: Bool, is_unfilled: Bool, is_removed: Bool }

fn Spots.after(effect: read Effect?) -> Spots {
  is_unsure = effect?.sets is not some(:surely)
  Spots {
    is_unsure,
    is_unfilled: is_unsure and effect?.value is not some(:filled),
    is_removed: effect?.value is some(:removed),
  }
}

fn Spots.union(self, other: Spots) -> Spots {
  Spots {
    is_unsure: @is_unsure or other.is_unsure,
    is_unfilled: @is_unfilled or other.is_unfilled,
    is_removed: @is_removed or other.is_removed,
  }
}

spec fn Spots.has(self, spot: Spot) -> Bool {
  match spot {
    :anywhere => true
    :unsure => @is_unsure
    :unfilled => @is_unfilled
    :removed => @is_removed
  }
}

// Whether `name` may then hold a function that has `inner` in its body: one of the cell's own, or
// else what it held when the cell began.
spec fn holds(steps: [Step], held: Held, name: Str, inner: Use) -> Bool {
  effect = effect_after(steps, name) else return held.holds(name, inner)
  effect.body.has(inner) or (effect.binds is not :surely and held.holds(name, inner))
}

// Whether the last of the steps makes `use`, by way of `depth` functions.
spec fn reaches(steps: [Step], held: Held, depth: Int, use: Use) -> Bool {
  if depth <= 0 { return steps.last() is some(:use(first, _)) and first == use }
  any caller: Use {
    reaches(steps, held, depth - 1, caller) and holds(steps, held, caller.name, use)
  }
}

spec data Depth { count: Int }

spec fn is_reached(steps: [Step], held: Held, use: Use) -> Bool {
  steps.last() is some(:use(_, _)) and any depth: Depth { reaches(steps, held, depth.count, use) }
}

// Whether a step makes `use`, itself or through functions, at such a spot.
pub spec fn is_used(steps: [Step], held: Held, use: Use, spot: Spot) -> Bool {
  steps.size > 0
    and (is_used(steps[..steps.size - 1], held, use, spot)
      or (is_reached(steps, held, use) and ends_at(steps, use.name, spot)))
}

// Whether `uses` has all that's in the functions that they hold.
spec fn is_closed(steps: [Step], held: Held, uses: Set<Use>) -> Bool {
  every use in uses {
    every next: Use {
      if holds(steps, held, use.name, next) { uses.has(next) }
    }
  }
}

// `effects` has what the cell itself has done by then.
fn body_of(name: Str, held: Held, effects: Map<Text, Effect>) -> Set<Use> {
  effect = effects.get(name) else return held.body(name)
  if effect.binds is :surely { effect.body } else { effect.body.union(held.body(name)) }
}

// Marks each use that `first` leads to as `followed`, and returns those that are new.
fn follow(
  first: Use,
  held: Held,
  effects: Map<Text, Effect>,
  edit followed: Set<Use>,
  steps: ProofOnly<[Step]>,
) -> List<Use> {
  proved require steps.last() is some(:use(got, _)) and got == first
  proved require is_closed(steps, held, followed)
  proved require every name: Text { identical(effects.get(name), effect_after(steps, name)) }

  claim is_closed(steps, held, followed)
  claim every use: Use {
    followed.has(use) == ((old followed).has(use) or result.has(use))
  }

  claim every use in result { is_reached(steps, held, use) }
  claim every use: Use {
    if is_reached(steps, held, use) { followed.has(use) }
  }

  var found = List<Use>(), waiting: List<Use> = [first]
  prove reaches(steps, held, Depth { count: 0 }.count, first)
  while waiting.pop() is some(use) {
    invariant followed.has(first) or waiting.has(first)
    invariant every each in waiting { is_reached(steps, held, each) }
    invariant every each in found { is_reached(steps, held, each) }
    invariant every each: Use {
      followed.has(each) == ((old followed).has(each) or found.has(each))
    }

    invariant every each in followed {
      every next: Use {
        if holds(steps, held, each.name, next) { followed.has(next) or waiting.has(next) }
      }
    }

    if not followed.add(use) { continue }
    proof body_is_reached(steps, held, use)
    waiting.append(body_of(use.name, held, effects).keys().reversed())
    found.push(use)
  }

  prove every depth: Depth {
    every use: Use {
      if reaches(steps, held, depth.count, use) { followed.has(use) }
    }
  } by {
    closed_has_all(steps, held, followed, depth.count)
  }

  found
}

// Whether reading `name` again could find something new, once it has `effect` in place of `before`.
fn is_stale(name: Str, before: Effect, effect: Effect, followed: Set<Use>) -> Bool {
  (Spots.after(before).union(Spots.after(effect)) != Spots.after(before)
      or effect.binds.rank < before.binds.rank
      or not followed.has_all(effect.body))
    and Access.all.any(access => followed.has(Use { name, access }))
}

// Whether `uses` has the use, at such a spot.
pub spec fn is_within(uses: Map<Use, Spots>, use: Use, spot: Spot) -> Bool {
  uses.get(use) is some(spots) and spots.has(spot)
}

fn record(edit uses: Map<Use, Spots>, found: [Use], effects: Map<Text, Effect>) {
  claim every use: Use, spot: Spot {
    is_within(uses, use, spot)
      == (is_within(old uses, use, spot)
        or (found.has(use) and Spots.after(effects.get(use.name)).has(spot)))
  }

  for at, next in found {
    invariant every use: Use, spot: Spot {
      is_within(uses, use, spot)
        == (is_within(old uses, use, spot)
          or (found[..at].has(use) and Spots.after(effects.get(use.name)).has(spot)))
    }

    here = Spots.after(effects.get(next.name))
    edit spots = uses.get_or_insert(next, here)
    spots = spots.union(here)
  }
}

// Returns the uses that the steps make, each with the spots where they do.
pub fn find_uses(steps: [Step], held: Held) -> Map<Use, Spots> {
  claim every use: Use, spot: Spot {
    is_within(result, use, spot) == is_used(steps, held, use, spot)
  }

  var uses = Map<Use, Spots>(), effects = Map<Text, Effect>()
  var followed = Set<Use>()  // Making one of these again would find nothing new.
  for at, step in steps {
    invariant every name: Text {
      identical(effects.get(name), effect_after(steps[..at], name))
    }

    invariant is_closed(steps[..at], held, followed)
    invariant every use in followed {
      every spot: Spot {
        if ends_at(steps[..at], use.name, spot) { is_within(uses, use, spot) }
      }
    }

    invariant every use: Use, spot: Spot {
      is_within(uses, use, spot) == is_used(steps[..at], held, use, spot)
    }

    match step {
      :use(first, _) => {
        found = follow(first, held, effects, edit followed, proof_only(steps[..at + 1]))
        record(edit uses, found, effects)
      }
      :put(name, effect) => {
        edit before = effects.get_or_insert(name, Effect {})
        if is_stale(name, before, effect, followed) { followed = Set() }
        before = effect
      }
    }
  }

  uses
}

proof fn closed_has_all(steps: [Step], held: Held, uses: Set<Use>, depth: Int) {
  require is_closed(steps, held, uses)
  require steps.last() is some(:use(first, _)) and uses.has(first)
  claim every use: Use {
    if reaches(steps, held, depth, use) { uses.has(use) }
  }

  if depth > 0 { closed_has_all(steps, held, uses, depth - 1) }
}

proof fn body_is_reached(steps: [Step], held: Held, use: Use) {
  require is_reached(steps, held, use)
  claim every next: Use {
    if holds(steps, held, use.name, next) { is_reached(steps, held, next) }
  }

  prove every depth: Depth {
    if reaches(steps, held, depth.count, use) {
      every next: Use {
        if holds(steps, held, use.name, next) { is_reached(steps, held, next) }
      }
    }
  } by {
    spec deeper = Depth { count: max(depth.count, 0) + 1 }
    prove every next: Use {
      if holds(steps, held, use.name, next) { reaches(steps, held, deeper.count, next) }
    }
  }
}

spec fn hold_the_same(a: Held, b: Held) -> Bool {
  every name: Text, inner: Use { a.holds(name, inner) == b.holds(name, inner) }
}

proof fn same_functions_same_reach(steps: [Step], a: Held, b: Held, depth: Int) {
  require hold_the_same(a, b)
  claim every use: Use {
    reaches(steps, a, depth, use) == reaches(steps, b, depth, use)
  }

  if depth > 0 { same_functions_same_reach(steps, a, b, depth - 1) }
}

// What the steps use depends on nothing outside them but the functions that variables hold.
pub proof fn same_functions_same_uses(steps: [Step], a: Held, b: Held) {
  require hold_the_same(a, b)
  claim every use: Use, spot: Spot { is_used(steps, a, use, spot) == is_used(steps, b, use, spot) }

  prove every depth: Depth {
    every use: Use {
      reaches(steps, a, depth.count, use) == reaches(steps, b, depth.count, use)
    }
  } by {
    same_functions_same_reach(steps, a, b, depth.count)
  }

  if steps.size > 0 { same_functions_same_uses(steps[..steps.size - 1], a, b) }
}
