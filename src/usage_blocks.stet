// Follows the statements that have blocks. No condition is worked out.
part of usage

// Returns the word that a block begins with, or nothing for a simple statement.
fn keyword_of(clause: Clause) -> Str {
  if not clause.body.is_empty() and clause.head is [:word(word), ..] { word } else { "" }
}

// Whether a statement that began with `first` may go on from its clause `previous` to `next`.
table can_go_on(first: Str, previous: Str, next: Str) -> Bool {
  "if" | "if" or "elif" | "elif" or "else" => true
  _    | _              | _                => false
}

// Returns the clauses of the first statement.
fn first_statement(block: [Clause]) -> [Clause] {
  var size = 1
  while block.get(size) is some(next)
      and can_go_on(keyword_of(block[0]), keyword_of(block[size - 1]), keyword_of(next)) {
    size += 1
  }

  block[..size]
}

// Has `handle` take what follows the clause's keyword, and rejects the clause if it can't.
fn read_head(clause: Clause, handle: fn([Token]) fails Unsupported) {
  {
    tokens = clause.head[1..]
    if has_walrus(tokens) { fail unsupported("`:=`") }
    check_loops(tokens)
    handle(tokens)
  } catch e {
    fail Rejected { offset: clause.offset, message: e.message }
  }
}

fn expect_nothing(tokens: [Token]) {
  if not tokens.is_empty() {
    fail Unsupported { message: "expected `:` after the keyword" }
  }
}

// Evaluates what has to be an expression, and not an assignment or a command.
fn Script.evaluate_whole(edit self, tokens: [Token]) {
  if has_percent_command(tokens) { fail unsupported("a `%` command") }
  if tokens.is_empty()
      or find_outside_lambdas(tokens, "=") is not none
      or tokens.any(is_updating_operator) {
    fail Unsupported { message: "expected an expression" }
  }

  @evaluate(tokens)
}

// Adds actions that only some of the code after them will have run, and returns what they do.
fn Script.set_aside(edit self, take actions: List<Action>) -> Map<Text, Effect> {
  effects = effects_of(actions)
  @actions.push(:aside(actions))
  effects
}

fn Script.apply(edit self, effects: Map<Text, Effect>) { @actions.append(as_actions(effects)) }

fn Script.run_if(edit self, clauses: [Clause]) {
  var branches = List<Map<Text, Effect>>()
  for clause in clauses {
    read_head(clause, tokens => {
      if keyword_of(clause) == "else" { expect_nothing(tokens) } else { @evaluate_whole(tokens) }
    })

    branches.push(@set_aside(actions_of(clause.body)))
  }

  if keyword_of(clauses[clauses.size - 1]) != "else" { branches.push(Map()) }
  @apply(one_of(branches))
}

// Handles the list after `with`, such as `open(a) as b, lock`.
fn Script.enter(edit self, list: [Token]) {
  if list is [:group(:round, inner)] and inner.has(:word("as")) { return @enter(inner) }
  if list.is_empty() { fail Unsupported { message: "expected an expression" } }

  for item in split_at_commas(list) {
    at = item.find(:word("as"))
    @evaluate_whole(item[..at else item.size])
    if at is some(found) { @assign_one(item[found + 1..]) }
  }
}

fn Script.run_block(edit self, block: [Clause]) {
  var rest = block
  while rest.first() is some(first) {
    clauses = first_statement(rest)
    rest = rest[clauses.size..]
    keyword = keyword_of(first)
    match keyword {
      "" => @run(first.head) catch e { fail Rejected { offset: first.offset, message: e.message } }
      "if" => @run_if(clauses)
      "with" => {
        read_head(first, tokens => @enter(tokens))
        @run_block(first.body)
      }
      "elif" | "else" | "except" | "finally" => fail Rejected {
        offset: first.offset,
        message: "`{keyword}` doesn't continue a statement in this cell",
      }
      else => fail Rejected { offset: first.offset, message: unsupported("`{keyword}`").message }
    }
  }
}

fn actions_of(block: [Clause]) -> List<Action> {
  var script = Script {}
  script.run_block(block)
  script.actions
}
