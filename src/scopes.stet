// Tells the names that are a function's own from the notebook's.
import ./effects { Action, effects_if_stopped }
import ./expressions { variable_of }

// Adds all that the actions use, and all that the functions that they define do.
fn add_uses(edit uses: Set<Text>, actions: [Action]) {
  for action in actions {
    match action {
      :get(name) => uses.add(name)
      :set(_, effect) => uses.add_all(effect.body)
      :aside(inner) => add_uses(edit uses, inner)
      :jump => {}
    }
  }
}

// Returns the outside names in a function's body. As in Python, a name that it binds anywhere is
// its own everywhere.
pub fn outside_function(body: [Action]) -> List<Text> {
  var uses = Set<Text>()
  add_uses(edit uses, body)
  effects = effects_if_stopped(body)
  uses.keys().filter(name => effects.get(variable_of(name))?.binds is none | some(:no))
}
