// What code does to its variables, when nobody knows which way its blocks will go.

pub table Chance | rank: Int {
  no             | 0
  maybe          | 1
  surely         | 2
}

// The chance that one or the other happens, when both are tried.
fn stronger(a: Chance, b: Chance) -> Chance {
  if a.rank < b.rank { b } else { a }
}

// The chance when just one of them is tried, and it may be either.
fn blend(a: Chance, b: Chance) -> Chance {
  if a == b { a } else { :maybe }
}

// Code that changes a variable, as `a[0] = 1` does, gets it first. A class's body falls back on the
// notebook's variable if it reads a name of its own that it hasn't bound yet.
pub type Access = get | change | fall_back
pub data Use { name: Text, access: Access = :get }

// This matters only in a class's body. `outside` skips the class's names, and `naming` calls none
// of its methods.
pub type Lookup = usual | outside | naming

// The most that code can leave in a variable, whichever way it goes. It has `removed` the value if
// there's surely none, has `kept` it if there's at most the one that was there, and has `filled`
// the variable if it may have given it one. In the first two cases, the variable is unfilled.
pub table Value | rank: Int {
  removed       | 0
  kept          | 1
  filled        | 2
}

// What some code does to one variable.
//
// `value` is the best case, which decides whether a read is missing. `may_remove` is the worst
// case, which decides whether a class's body may fall back on the notebook's variable. After
// `a = 1` and `if b: del a`, `value` is `filled` and `may_remove` is true.
pub data Effect {
  sets: Chance = :no,      // That it binds it, or makes a new version, as `a[0] = 1` does.
  binds: Chance = :no,     // That it gives it another value.
  body: Set<Use> = Set(),  // The outside uses of each function that it may leave there.
  value: Value = :kept,
  may_remove: Bool = false,
  may_import: Bool = false,
}

pub fn binding(body: [Use] = []) -> Effect {
  Effect { sets: :surely, binds: :surely, body: Set.of(body), value: :filled }
}

fn Effect.follow_with(edit self, next: Effect) {
  @sets = stronger(@sets, next.sets)
  @binds = stronger(@binds, next.binds)
  @may_import = @may_import or next.may_import
  if next.value is not :kept { @value = next.value }
  if next.binds is :surely {
    @body = next.body
    @may_remove = next.may_remove
  } else {
    @body.add_all(next.body)
    @may_remove = @may_remove or next.may_remove
  }
}

fn Effect.allow(edit self, other: Effect) {
  @sets = blend(@sets, other.sets)
  @binds = blend(@binds, other.binds)
  @body.add_all(other.body)
  @may_remove = @may_remove or other.may_remove
  @may_import = @may_import or other.may_import
  if @value.rank < other.value.rank { @value = other.value }
}

// A `handler` is an `except` clause with a name, which Python deletes however the clause ends.
pub type Block = branch | pass | handler(Text)

// `import a.b` adds to the package `a`, and a later `import a.c` doesn't undo that. So it sets
// `a.b` as well as `a`, and code that uses `a.b` gets both of those names.
pub type Action =
  | use(Use, Lookup)
  | set(Text, Effect)
  | aside(Block, List<Action>)  // Only its actions see what it sets. Those after it sum that up.
  | jump                        // A `break` or a `continue`.

// What the actions have done by the time that they end.
pub fn effects_of(actions: [Action]) -> Map<Text, Effect> {
  var effects = Map<Text, Effect>()
  for action in actions {
    if action is :set(name, effect) { effects.get_or_insert(name, Effect {}).follow_with(effect) }
  }

  effects
}

// What has been done once any one of the branches has run.
pub fn one_of(branches: [Map<Text, Effect>]) -> Map<Text, Effect> {
  var merged = Map<Text, Effect>(), counts = Map<Text, Int>()
  for branch in branches {
    for name, effect in branch {
      merged.get_or_insert(name, effect).allow(effect)
      counts.increment(name)
    }
  }

  for name, count in counts {
    if count < branches.size { merged[name].allow(Effect {}) }
  }

  merged
}

// What the actions may have done if they stop at any point.
pub fn effects_if_stopped(actions: [Action]) -> Map<Text, Effect> {
  var effects = Map<Text, Effect>()
  allow_all(edit effects, actions)
  effects
}

fn allow_all(edit effects: Map<Text, Effect>, actions: [Action]) {
  for action in actions {
    match action {
      :set(name, effect) => effects.get_or_insert(name, Effect {}).allow(effect)
      :aside(:handler(name), inner) => {
        before = effects.get(name)?.value else :kept
        allow_all(edit effects, inner)
        effects[name].value = before
      }
      :aside(_, inner) => allow_all(edit effects, inner)
      :use(_, _) | :jump => {}
    }
  }
}

pub fn has_jump(actions: [Action]) -> Bool {
  actions.any(action => action is :jump or (action is :aside(_, inner) and has_jump(inner)))
}

// Adds to `left` the names that the actions may have filled when they jump. `filled` has those that
// may be filled on the way to them, and aren't yet in `left`. `caught` has the handlers' names.
fn add_left_at_jumps(
  actions: [Action],
  caught: [Text],
  edit filled: Set<Text>,
  edit left: Set<Text>,
) {
  for action in actions {
    match action {
      :set(name, effect) => match effect.value {
        :filled => filled.add(name)
        :removed => _ = filled.swap_remove(name)
        :kept => {}
      }
      :jump => left.extend(replace(edit filled, Set()).keys().filter(name => not caught.has(name)))
      :use(_, _) | :aside(:pass, _) => {}
      :aside(block, inner) => {
        before = effects_of(inner).map((name, _) => (name, filled.has(name)))
        inside = if block is :handler(name) { caught + [name] } else { copy caught }
        add_left_at_jumps(inner, inside, edit filled, edit left)
        for (name, was_filled) in before {
          if was_filled { filled.add(name) } else { _ = filled.swap_remove(name) }
        }
      }
    }
  }
}

// What any number of passes through a loop's body may have done.
pub fn effects_of_passes(body: [Action]) -> Map<Text, Effect> {
  if not has_jump(body) { return one_of([effects_of(body), Map()]) }

  var effects = effects_if_stopped(body), at_end = Set<Text>(), left = Set<Text>()
  add_left_at_jumps(body, [], edit at_end, edit left)
  for name, edit effect in effects {
    if not at_end.has(name) and not left.has(name) { effect.value = :kept }
  }

  effects
}

pub fn as_actions(effects: Map<Text, Effect>) -> List<Action> {
  effects.map((name, effect) => Action.set(name, effect))
}

// A `put` has all that the code has done to the variable on the way to the steps after it.
pub type Step = use(Use, Lookup) | put(Text, Effect)

// Adds the steps for the actions. `effects` has what's been done on the way to them, and then to
// their end.
pub fn flatten(actions: [Action], edit effects: Map<Text, Effect>, edit steps: List<Step>) {
  for action in actions {
    match action {
      :use(use, lookup) => steps.push(:use(use, lookup))
      :set(name, next) => {
        edit effect = effects.get_or_insert(name, Effect {})
        effect.follow_with(next)
        steps.push(:put(name, effect))
      }
      :jump => {}
      :aside(_, inner) => {
        before = effects_of(inner).map((name, _) => (name, effects.get(name) else Effect {}))
        flatten(inner, edit effects, edit steps)
        for (name, effect) in before {
          effects[name] = effect
          steps.push(:put(name, effect))
        }
      }
    }
  }
}
