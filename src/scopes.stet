// Tells the names that are a function's or a class's own from the notebook's.
import ./effects { Action, Effect, Step, Use, effects_if_stopped, flatten }
import ./expressions { variable_of }

fn is_bound(effects: Map<Text, Effect>, use: Use) -> Bool {
  effects.get(variable_of(use.name))?.binds is some(:maybe | :surely)
}

// Adds all that the actions use, and all that the functions that they define do.
fn add_uses(edit uses: Set<Use>, actions: [Action]) {
  for action in actions {
    match action {
      :use(use, _) => uses.add(use)
      :set(_, effect) => uses.add_all(effect.body)
      :aside(_, inner) => add_uses(edit uses, inner)
      :jump => {}
    }
  }
}

// Returns what a function's body does with outside names. As in Python, a name that it binds
// anywhere is its own everywhere.
pub fn outside_function(body: [Action]) -> List<Use> {
  var uses = Set<Use>()
  add_uses(edit uses, body)
  effects = effects_if_stopped(body)
  uses.keys().filter(use => use.access is :fall_back or not is_bound(effects, use))
}

// Python gives each method this name for its class.
fn is_implicit(use: Use) -> Bool { variable_of(use.name) == "__class__" }

// Returns what a class's body does with outside names as it runs.
pub fn outside_class(body: [Action]) -> List<Use> {
  var at_end = Map<Text, Effect>(), steps = List<Step>()
  flatten(body, edit at_end, edit steps)

  var uses = Set<Use>(), effects = Map<Text, Effect>()
  for step in steps {
    match step {
      :put(name, effect) => effects[name] = effect
      :use(use, :outside) => uses.add(use)
      :use(use, lookup) => {
        effect = effects.get(variable_of(use.name)) else Effect {}
        if lookup is :usual { uses.add_all(effect.body) }
        if effect.binds is :surely and not effect.may_remove { continue }
        if effect.binds is :no or use.access is :change { uses.add(use) }
        if is_bound(at_end, use) { uses.add(Use { ..use, access: :fall_back }) }
      }
    }
  }

  uses.keys().filter(use => not is_implicit(use))
}

// Returns what a class's methods do with outside names. That counts one whose name is bound again,
// as a property's is.
pub fn outside_methods(body: [Action]) -> List<Use> {
  methods = effects_if_stopped(body).values()
  methods.flat_map(effect => effect.body.keys()).filter(use => not is_implicit(use))
}
