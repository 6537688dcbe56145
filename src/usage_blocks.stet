// Follows the statements that have blocks. No condition is worked out.
part of usage

// Returns the word that a block begins with, or nothing for a simple statement.
fn keyword_of(clause: Clause) -> Str {
  if not clause.body.is_empty() and clause.head is [:word(word), ..] { word } else { "" }
}

// Whether a statement that began with `first` may go on from its clause `previous` to `next`.
table can_go_on(first: Str, previous: Str, next: Str) -> Bool {
  "if"             | "if" or "elif"              | "elif" or "else" => true
  "for" or "while" | "for" or "while"            | "else"           => true
  "try"            | "try" or "except"           | "except"         => true
  "try"            | "except"                    | "else"           => true
  "try"            | "try" or "except" or "else" | "finally"        => true
  _                | _                           | _                => false
}

// Returns the clauses of the first statement.
fn first_statement(block: [Clause]) -> [Clause] {
  var size = 1
  while block.get(size) is some(next)
      and can_go_on(keyword_of(block[0]), keyword_of(block[size - 1]), keyword_of(next)) {
    size += 1
  }

  block[..size]
}

// Has `handle` take what follows the clause's keyword, and rejects the clause if it can't.
fn read_head(clause: Clause, handle: fn([Token]) fails Unsupported) {
  {
    tokens = clause.head[1..]
    if has_walrus(tokens) { fail unsupported("`:=`") }
    check_loops(tokens)
    handle(tokens)
  } catch e {
    fail Rejected { offset: clause.offset, message: e.message }
  }
}

fn expect_nothing(tokens: [Token]) {
  if not tokens.is_empty() {
    fail Unsupported { message: "expected `:` after the keyword" }
  }
}

// Evaluates what has to be an expression, and not an assignment or a command.
fn Script.evaluate_whole(edit self, tokens: [Token]) {
  if has_percent_command(tokens) { fail unsupported("a `%` command") }
  if tokens.is_empty()
      or find_outside_lambdas(tokens, "=") is not none
      or tokens.any(is_updating_operator) {
    fail Unsupported { message: "expected an expression" }
  }

  @evaluate(tokens)
}

// Adds actions that only some of the code after them will have run, and returns what they do.
fn Script.set_aside(
  edit self,
  take actions: List<Action>,
  take block: Block = :branch,
) -> Map<Text, Effect> {
  effects = effects_of(actions)
  @actions.push(:aside(block, actions))
  effects
}

fn Script.apply(edit self, effects: Map<Text, Effect>) { @actions.append(as_actions(effects)) }

fn Script.run_if(edit self, clauses: [Clause]) {
  var branches = List<Map<Text, Effect>>()
  for clause in clauses {
    read_head(clause, tokens => {
      if keyword_of(clause) == "else" { expect_nothing(tokens) } else { @evaluate_whole(tokens) }
    })

    branches.push(@set_aside(actions_of(clause.body, @scope)))
  }

  if keyword_of(clauses[clauses.size - 1]) != "else" { branches.push(Map()) }
  @apply(one_of(branches))
}

// Returns the actions of an `else`, a `try` or a `finally`.
fn Script.bare_clause(self, clause: Clause) -> List<Action> {
  read_head(clause, expect_nothing)
  actions_of(clause.body, @scope)
}

fn Script.run_loop(edit self, clauses: [Clause]) {
  var pass = Script { scope: Scope { ..@scope, is_in_loop: true } }
  read_head(clauses[0], tokens => {
    if keyword_of(clauses[0]) == "while" { return pass.evaluate_whole(tokens) }

    at = tokens.find(:word("in")) else 0
    if at == 0 {
      fail Unsupported { message: "expected variables and `in` after `for`" }
    }

    @evaluate_whole(tokens[at + 1..])
    pass.assign(tokens[..at])
  })

  pass.run_block(clauses[0].body)
  passes = effects_of_passes(pass.actions)

  // Earlier passes may have left functions in variables, but don't count as having set any.
  earlier = passes.map((name, effect) => Action.set(name, Effect {
    ..effect,
    sets: :no,
    binds: :no,
    value: :kept,
  }))

  @actions.push(:aside(:pass, earlier + pass.actions))
  @apply(passes)
  if clauses is [_, last] { @apply(one_of([@set_aside(@bare_clause(last)), Map()])) }
}

// Adds an `except` clause, and returns what it does if it's the one that's taken.
fn Script.run_handler(edit self, clause: Clause) -> Map<Text, Effect> {
  var handler = Script { scope: @scope }, caught: Text? = none
  is_grouped = clause.head is [_, :symbol("*"), ..]
  read_head(clause, tokens => {
    var kind = tokens[if is_grouped { 1 } else { 0 }..]
    if tokens.has(:word("as")) {
      [_, .., :word("as"), :word(name)] = kind
        else fail Unsupported { message: "expected a name after `as`" }
      handler.define(name)
      caught = name
      kind = kind[..kind.size - 2]
    }

    if not tokens.is_empty() { @evaluate_whole(kind) }
  })

  handler.run_block(clause.body)

  var effects =
    @set_aside(handler.actions, if caught is some(name) { :handler(name) } else { :branch })

  // Several `except*` clauses may run, each after the last has ended or failed.
  if is_grouped { @apply(effects_if_stopped(@actions.last_items(1))) }
  if caught is some(name) {
    effects[name] = Effect { sets: :maybe, binds: :maybe, may_remove: true, value: :removed }
  }

  effects
}

fn Script.run_try(edit self, clauses: [Clause]) {
  if clauses.size == 1 {
    fail Rejected {
      offset: clauses[0].offset,
      message: "expected `except` or `finally` below this, in the same cell",
    }
  }

  var body = @bare_clause(clauses[0]), handlers = Script { scope: @scope }
  var taken = List<Map<Text, Effect>>(), ending = List<Action>()
  handlers.apply(effects_if_stopped(body))
  for clause in clauses[1..] {
    match keyword_of(clause) {
      "except" => taken.push(handlers.run_handler(clause))
      "else" => body.append(@bare_clause(clause))
      else => ending = @bare_clause(clause)
    }
  }

  start = @actions.size
  var outcomes: List<Map<Text, Effect>> = [@set_aside(body)]
  if not taken.is_empty() {
    outcomes.push(effects_of(handlers.actions + as_actions(one_of(taken))))
    @actions.push(:aside(:branch, handlers.actions))
  }

  // `finally` begins wherever the rest stopped, but the next statement only after it has ended.
  ended = effects_of(ending)
  if not ending.is_empty() {
    if has_jump(@actions[start..]) { ending.push(:jump) }
    @actions.push(:aside(:branch, as_actions(effects_if_stopped(@actions[start..])) + ending))
  }

  @apply(one_of(outcomes))
  @apply(ended)
}

// Handles the list after `with`, such as `open(a) as b, lock`.
fn Script.enter(edit self, list: [Token]) {
  if list is [:group(:round, inner)] and inner.has(:word("as")) { return @enter(inner) }
  if list.is_empty() { fail Unsupported { message: "expected an expression" } }

  for item in split_at_commas(list) {
    at = item.find(:word("as"))
    @evaluate_whole(item[..at else item.size])
    if at is some(found) { @assign_one(item[found + 1..]) }
  }
}

fn Script.run_statements(edit self, block: [Clause]) {
  var rest = block
  while rest.first() is some(first) {
    clauses = first_statement(rest)
    rest = rest[clauses.size..]
    keyword = keyword_of(first)
    match keyword {
      "" => @run(first.head) catch e { fail Rejected { offset: first.offset, message: e.message } }
      "if" => @run_if(clauses)
      "for" | "while" => @run_loop(clauses)
      "try" => @run_try(clauses)
      "def" => @run_def(first)
      "class" => @run_class(first)
      "with" => {
        read_head(first, tokens => @enter(tokens))
        @run_block(first.body)
      }
      "elif" | "else" | "except" | "finally" => fail Rejected {
        offset: first.offset,
        message: "`{keyword}` doesn't continue a statement in this cell",
      }
      else => fail Rejected { offset: first.offset, message: unsupported("`{keyword}`").message }
    }
  }
}

// Runs the body of a clause.
fn Script.run_block(edit self, block: [Clause]) {
  @run_statements(block)
  for at, clause in block {
    is_applied = block.get(at + 1) is some(next) and (is_decorator(next) or is_definition(next))
    if is_decorator(clause) and not is_applied {
      fail Rejected { offset: clause.offset, message: stray_decorator }
    }
  }
}

fn actions_of(block: [Clause], scope: Scope) -> List<Action> {
  var script = Script { scope }
  script.run_block(block)
  script.actions
}
