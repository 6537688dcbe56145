// Works out which variables a cell reads and sets, and in what order.
import ./blocks { Clause, nest, opening_keywords }
import ./calls { changed_variable, owner_of }
import ./effects {
  Action, Block, Effect, Lookup, Step, Use, as_actions, binding, effects_if_stopped, effects_of,
  effects_of_passes, flatten, has_jump, one_of,
}
import ./expressions {
  Read, dotted_names, find_outside_lambdas, name_of, names_read, split_at_commas, split_lambda,
  without_parentheses,
}
import ./scopes { outside_class, outside_function, outside_methods }
import ./tokens { Rejected, Token, read_statements }

part usage_blocks, usage_functions

// `effects` has what the steps have done by their end, to each name that they may set.
pub data Usage {
  steps: List<Step> = [],
  effects: Map<Text, Effect> = Map(),
  future_imports: List<Int> = [],  // How many lines come before each `from __future__ import`.

  // A decorator at the end of one cell would apply to a definition at the start of the next.
  last_decorator: Size? = none,
  begins_with_definition: Bool = false,
}

// Whose variables a block binds.
type Owner = notebook | function | class

// What's around a block.
type Scope { owner: Owner = :notebook, is_in_loop: Bool = false }

// The actions of a block that's being read.
type Script { scope: Scope, actions: List<Action> = [] }

// These begin statements that can't be followed.
const unsupported_keywords: List<Text> = ["async", "global", "nonlocal"]

const updating_operators: List<Text> = [
  "+=", "-=", "*=", "/=", "//=", "%=", "**=", "@=", "&=", "|=", "^=", ">>=", "<<=",
]

// Why a statement is rejected.
data Unsupported { message: Text }

fn unsupported(what: Str) -> Unsupported { Unsupported { message: "{what} isn't supported" } }

fn is_comma(token: Token) -> Bool { token is :symbol(",") }

fn is_updating_operator(token: Token) -> Bool {
  token is :symbol(symbol) and updating_operators.has(symbol)
}

fn has_walrus(tokens: [Token]) -> Bool {
  tokens.any(token => token is :symbol(":=") or (token is :group(_, inner) and has_walrus(inner)))
}

// Whether a `%` begins the statement or the value that it assigns, as in `here = %pwd`.
fn has_percent_command(tokens: [Token]) -> Bool {
  parts = tokens.split_where(token => token is :symbol("=") or is_updating_operator(token))
  parts.any(part => part is [:symbol("%"), ..])
}

// Whether the token is one name, in any number of parentheses.
fn is_lone_name(token: Token) -> Bool {
  token is :word(_) or (token is :group(:round, [inner]) and is_lone_name(inner))
}

// Returns the variable, if the target is just that, with or without a type.
fn variable_in(target: [Token]) -> Str? {
  [token] =
    without_parentheses(target[..target.find(:symbol(":")) else target.size]) else return none
  name_of(token)
}

// Whether the tokens after a comprehension's `for` name nothing but its own variables.
fn is_pattern(tokens: [Token]) -> Bool {
  tokens.split_where(is_comma).all(part => match part {
    [] => true
    [:group(_, inner)] | [:symbol("*"), :group(_, inner)] => is_pattern(inner)
    [token] | [:symbol("*"), token] => name_of(token) is not none
    else => false
  })
}

// Checks that each `for` is followed by variables and then `in`. `names_read` counts on that, and
// couldn't follow `[0 for a[i] in b]`.
fn check_loops(tokens: [Token]) {
  loops = tokens.split_where(token => token is :word("for"))
  for rest in loops[1..] {
    end = rest.find(:word("in")) else fail Unsupported { message: "expected `in` after `for`" }
    if not is_pattern(rest[..end]) { fail unsupported("a loop that sets anything but variables") }
  }

  for token in tokens {
    if token is :group(_, inner) { check_loops(inner) }
  }
}

// Whether the expression names a function and surely doesn't call it, as `@size.setter` does.
fn is_naming(expression: [Token]) -> Bool {
  match expression {
    [:word(_)] => true
    [:symbol("@"), :word(_), :symbol("."), :word("getter" | "setter" | "deleter")] => true
    [:word("property" | "staticmethod" | "classmethod"), :group(:round, arguments)] => {
      not arguments.any(token => token is :group(_, _))
    }
    else => false
  }
}

fn Script.get(edit self, reads: [Read], lookup: Lookup = :usual) {
  for each in reads {
    @actions.push(:use(Use { name: each.name }, if each.is_inner { :outside } else { lookup }))
  }
}

fn Script.evaluate(edit self, expression: [Token]) {
  @get(names_read(expression), if is_naming(expression) { :naming } else { :usual })
}

fn Script.change(edit self, name: Str) {
  @actions.push(:use(Use { name, access: :change }, :usual))
  @actions.push(:set(name, Effect { sets: :surely, value: :filled }))
}

fn Script.define(edit self, name: Str, body: [Use] = []) {
  @actions.push(:set(name, binding(body)))
}

// Handles what stands left of an `=`, which may be several targets.
fn Script.assign(edit self, targets: [Token]) {
  for target in targets.split_where(is_comma) {
    match target {
      [] => {}
      [:symbol("*"), ..] => @assign_one(target[1..])
      else => @assign_one(target)
    }
  }
}

fn Script.assign_one(edit self, target: [Token]) {
  if target is [:group(:round | :square, inner)] { return @assign(inner) }

  is_assignable = target is [_] | [_, :symbol(".") | :group(_, _), ..]
  name = if is_assignable { name_of(target[0]) } else { none }
  variable = name else fail Unsupported { message: "expected a variable to set" }

  if target.size == 1 { return @define(variable) }

  // `table["a"] = 1` makes a new version of `table` out of the old one.
  @evaluate(target)
  if owner_of(target) is some(owner) { @change(owner) }
}

// Handles the list after `del`.
fn Script.delete(edit self, targets: [Token]) {
  for target in split_at_commas(targets) {
    if target is [:group(:round | :square, inner)] {
      @delete(inner)
    } else {
      @evaluate(target)
      if target is [token] and name_of(token) is some(name) {
        @actions.push(:set(name, Effect { ..binding(), may_remove: true, value: :removed }))
      } else {
        @assign_one(target)
      }
    }
  }
}

fn Script.import_name(edit self, name: Str) {
  @actions.push(:set(name, Effect { ..binding(), may_import: true }))
}

// Handles the list after `import`, such as `os.path, numpy as np`.
fn Script.import_names(edit self, list: [Token]) {
  if list is [:group(:round, inner)] { return @import_names(inner) }

  for item in list.split_where(is_comma) {
    match item {
      [] => {}
      [.., :word("as"), :word(name)] => @import_name(name)
      [:word(_), ..] => for name in dotted_names(item) { @import_name(name) }
      [:symbol("*")] => fail unsupported("`import *`")
      else => fail Unsupported { message: "expected a name to import" }
    }
  }
}

// Handles `a = b = value`, `a: Type = value`, or an expression by itself.
fn Script.run_assignment(edit self, tokens: [Token]) {
  // After `lambda`, an `=` gives a parameter its default.
  lambda = tokens.find(:word("lambda")) else tokens.size
  parts = tokens[..lambda].split_where(token => token is :symbol("="))
  targets = parts[..parts.size - 1]
  value = tokens[lambda - parts[parts.size - 1].size..]
  if value.is_empty() or targets.any(target => target.is_empty()) {
    fail Unsupported { message: "expected something on each side of `=`" }
  }

  if lambda < tokens.size and parts[parts.size - 1].has(:symbol(":")) {
    fail unsupported("a lambda as a type")
  }

  // `a: Type` alone neither reads `a` nor sets it, but it does make it a function's own.
  if targets.is_empty() and value is [first, :symbol(":"), ..] and is_lone_name(first) {
    if @scope.owner is :function and first is :word(name) { @define(name) }
    return @evaluate(value[2..])
  }

  // A lambda that's only stored in variables leaves its body to be read where they are.
  stored = split_lambda(value)
  is_only_stored = not targets.is_empty() and targets.all(target => variable_in(target) is not none)
  if is_only_stored and stored is some(function) {
    @get(function.defaults)
  } else {
    @evaluate(value)
  }

  if changed_variable(tokens) is some(variable) { @change(variable) }

  for target in targets {
    colon = target.find(:symbol(":")) else target.size
    if stored is some(function) and variable_in(target) is some(variable) {
      @define(variable, function.body.map(each => Use { name: each.name }))
    } else {
      @assign(target[..colon])
    }

    @evaluate(target[colon..])
  }
}

fn Script.run(edit self, tokens: [Token]) {
  if has_walrus(tokens) { fail unsupported("`:=`") }

  match tokens {
    [:word(word), ..] if unsupported_keywords.has(word) => fail unsupported("`{word}`")
    [:word(word), ..] if opening_keywords.has(word) => fail unsupported("`{word}` within a line")
    [:word(_), .., :symbol(":")] => fail unsupported("a block within a line")
    _ if has_percent_command(tokens) => fail unsupported("a `%` command")
    [:word("break" | "continue")] if @scope.is_in_loop => @actions.push(:jump)
    [:word("break" | "continue"), ..] => {
      fail Unsupported { message: "`break` and `continue` have to be by themselves, in a loop" }
    }
    [:word("return"), ..] => {
      if @scope.owner is not :function {
        fail Unsupported { message: "`return` is outside a function" }
      }

      check_loops(tokens)
      if tokens.size > 1 { @evaluate_whole(tokens[1..]) }
    }
    [:word("del")] => fail Unsupported { message: "expected a variable to delete" }
    [:word("del"), ..] => {
      check_loops(tokens)
      @delete(tokens[1..])
    }
    [:word("import" | "from"), ..] => {
      at = tokens.find(:word("import")) else fail Unsupported { message: "expected `import`" }
      @import_names(tokens[at + 1..])
    }
    else => {
      check_loops(tokens)
      at = tokens.find_where(is_updating_operator) else return @run_assignment(tokens)
      @evaluate(tokens)
      @assign_one(tokens[..at])
    }
  }
}

pub fn of_code(code: Str) -> Usage {
  var usage = Usage {}, lines = 0, counted = 0
  statements = read_statements(code)
  clauses = nest(statements)
  var script = Script { scope: Scope {} }
  script.run_statements(clauses)
  flatten(script.actions, edit usage.effects, edit usage.steps)
  usage.begins_with_definition = begins_with_definition(clauses)
  if clauses.last() is some(last) and is_decorator(last) { usage.last_decorator = last.offset }

  for statement in statements {
    if statement.tokens is [:word("from"), :word("__future__"), :word("import"), ..] {
      lines += code[counted..statement.start].count("\n")
      counted = statement.start
      usage.future_imports.push(lines)
    }
  }

  usage
}
