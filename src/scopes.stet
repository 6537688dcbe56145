// Tells the names that are a function's own from the notebook's.
import ./effects { Action, Use, effects_if_stopped }
import ./expressions { variable_of }

// Adds all that the actions use, and all that the functions that they define do.
fn add_uses(edit uses: Set<Use>, actions: [Action]) {
  for action in actions {
    match action {
      :use(use) => uses.add(use)
      :set(_, effect) => uses.add_all(effect.body)
      :aside(inner) => add_uses(edit uses, inner)
      :jump => {}
    }
  }
}

// Returns what a function's body does with outside names. As in Python, a name that it binds
// anywhere is its own everywhere.
pub fn outside_function(body: [Action]) -> List<Use> {
  var uses = Set<Use>()
  add_uses(edit uses, body)
  effects = effects_if_stopped(body)
  uses.keys().filter(use => effects.get(variable_of(use.name))?.binds is none | some(:no))
}
