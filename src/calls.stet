// Finds the variable that a call changes. The text can't always tell, so this goes by one rule.
import ./builtins
import ./expressions { name_of, without_parentheses }
import ./tokens { Token }

const changing_methods: List<Text> = [
  "append", "extend", "insert", "remove", "pop", "clear", "sort", "reverse", "update", "setdefault",
  "add", "discard", "fit",
]

// Returns the variable that a change to the object makes a new version of, which is `a` for
// `a.b[c](d)`. There's none unless it's all a name with attributes, items and calls, or if it
// begins with a call of a builtin's name, as `super().rows` does.
pub fn owner_of(object: [Token]) -> Str? {
  var rest = object, is_called = false
  loop {
    match rest {
      [:group(:round, inner)] => rest = inner
      [:word(name)] if is_called and builtins.names.has(name) => return none
      [token] => return name_of(token)
      [.., :group(:round | :square, _)] => {
        is_called = rest is [.., :group(:round, _)]
        rest = rest[..rest.size - 1]
      }
      [.., :symbol("."), :word(_)] => {
        is_called = false
        rest = rest[..rest.size - 2]
      }
      else => return none
    }
  }
}

fn is_in_place(arguments: [Token]) -> Bool {
  var open_lambdas = 0  // Until its colon, a comma separates a lambda's own parameters.
  for part in arguments.split_where(token => token is :symbol(",")) {
    if open_lambdas == 0 and part is [:word("inplace"), :symbol("="), ..] {
      return without_parentheses(part[2..]) is [:word("True")]
    }

    open_lambdas += part.count(token => token is :word("lambda"))
    open_lambdas -= part.count(token => token is :symbol(":"))
  }

  false
}

// If the statement is nothing but a call of a method that changes its object, returns the
// variable that it sets.
pub fn changed_variable(statement: [Token]) -> Str? {
  call = without_parentheses(statement)
  [_, .., :group(:round, arguments)] = call else return none
  callee = without_parentheses(call[..call.size - 1])
  [.., :symbol("."), :word(method)] = callee else return none
  if changing_methods.has(method) or is_in_place(arguments) { owner_of(callee) } else { none }
}
