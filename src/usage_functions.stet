// Follows the statements that define functions and classes.
part of usage

fn Script.read_type(edit self, tokens: [Token]) {
  if tokens.has(:word("lambda")) { fail unsupported("a lambda as a type") }
  @evaluate_whole(tokens)
}

// Reads the type and the default of a parameter such as `a: int = 1`, and returns its name. A `*`
// or a `/` by itself has none.
fn Script.read_parameter(edit self, tokens: [Token]) -> Text? {
  if tokens is [:symbol("*" | "/")] { return none }

  named = if tokens is [:symbol("*" | "**"), ..] { tokens[1..] } else { tokens }
  equals = named.find(:symbol("="))
  typed = named[..equals else named.size]
  name = if typed is [_] | [_, :symbol(":"), ..] { name_of(typed[0]) } else { none }
  if name is none { fail Unsupported { message: "expected a parameter" } }
  if typed.size > 1 { @read_type(typed[2..]) }
  if equals is some(at) { @evaluate_whole(named[at + 1..]) }
  name
}

fn Script.run_def(edit self, clause: Clause) {
  var function = Script { scope: Scope { owner: :function } }, name = ""
  read_head(clause, tokens => {
    [first, :group(:round, parameters), ..] = tokens
      else fail Unsupported { message: "expected a name and then `(` after `def`" }
    name = name_of(first) else fail Unsupported { message: "expected a name after `def`" }
    for parameter in split_at_commas(parameters) {
      if @read_parameter(parameter) is some(own) { function.define(own) }
    }

    match tokens[2..] {
      [] => {}
      [:symbol("-"), :symbol(">"), ..] => @read_type(tokens[4..])
      else => fail Unsupported { message: "expected `->` or `:` after the parameters" }
    }
  })

  function.run_block(clause.body)
  @define(name, outside_function(function.actions))
}

fn Script.run_class(edit self, clause: Clause) {
  var name = ""
  read_head(clause, tokens => {
    found = if tokens is [_] | [_, :group(:round, _)] { name_of(tokens[0]) } else { none }
    name = found else fail Unsupported { message: "expected a name and any bases after `class`" }
    @evaluate(tokens[1..])
  })

  var class = Script { scope: Scope { owner: :class } }
  for implicit in ["__module__", "__qualname__"] { class.define(implicit) }
  class.run_block(clause.body)
  for use in outside_class(class.actions) { @actions.push(:use(use, :outside)) }
  @define(name, outside_methods(class.actions))
}

// A decorator is read like any expression, where it's written.
fn is_decorator(clause: Clause) -> Bool { clause.head is [:symbol("@"), ..] }

pub const stray_decorator =
  "expected `def` or `class` below this decorator, in the same block and cell"

fn is_definition(clause: Clause) -> Bool { keyword_of(clause) is "def" | "class" }

fn begins_with_definition(block: [Clause]) -> Bool {
  block.first_where(clause => not is_decorator(clause)) is some(first) and is_definition(first)
}
