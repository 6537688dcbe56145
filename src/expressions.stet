// Finds the variables that an expression reads, and the dotted names that begin with them.
import ./tokens { Token }

const keywords: Set<Text> = Set.of([
  "False", "None", "True", "and", "as", "assert", "async", "await", "break", "class", "continue",
  "def", "del", "elif", "else", "except", "finally", "for", "from", "global", "if", "import", "in",
  "is", "lambda", "nonlocal", "not", "or", "pass", "raise", "return", "try", "while", "with",
  "yield",
])

// Returns the token's text if it could name a variable.
pub fn name_of(token: Token) -> Str? {
  if token is :word(word) and not keywords.has(word) { word } else { none }
}

pub fn without_parentheses(tokens: [Token]) -> [Token] {
  if tokens is [:group(:round, inner)] { without_parentheses(inner) } else { tokens }
}

// Whether the name at `at` is a variable, and not an attribute or an argument's label.
fn is_variable(tokens: [Token], at: Size) -> Bool {
  tokens.get(at - 1) is not some(:symbol(".")) and tokens.get(at + 1) is not some(:symbol("="))
}

// No package is nested this deeply, and following a longer chain would take quadratic memory.
const max_dots = 200

// For tokens that begin with `a.b.c`, returns `a`, `a.b` and `a.b.c`.
pub fn dotted_names(tokens: [Token]) -> List<Text> {
  [:word(first), ..] = tokens else return []
  var names: List<Text> = [first], rest = tokens[1..]
  while rest is [:symbol("."), :word(member), ..] and names.size <= max_dots {
    names.push("{names[names.size - 1]}.{member}")
    rest = rest[2..]
  }

  names
}

pub fn is_dotted(name: Str) -> Bool { name.has('.') }

pub fn variable_of(name: Str) -> Str { name.cut('.').0 }

// Returns the position of the first token from `start` on that passes `is_wanted`, or else the end.
fn find_from(tokens: [Token], start: Size, is_wanted: fn(Token) -> Bool) -> Size {
  start + (tokens[start..].find_where(is_wanted) else tokens.size - start)
}

// Returns the position of the first `symbol` that isn't among a lambda's parameters, or its colon.
pub fn find_outside_lambdas(tokens: [Token], symbol: Str) -> Size? {
  var awaited = 0  // The lambdas that have yet to reach their colon.
  for at, token in tokens {
    match token {
      :word("lambda") => awaited += 1
      :symbol(":") if awaited > 0 => awaited -= 1
      :symbol(found) if awaited == 0 and found == symbol => return at
      else => {}
    }
  }

  none
}

// Splits a list into its items. A comma may follow the last.
pub fn split_at_commas(tokens: [Token]) -> List<[Token]> {
  var items = List<[Token]>(), rest = tokens
  while find_outside_lambdas(rest, ",") is some(at) {
    items.push(rest[..at])
    rest = rest[at + 1..]
  }

  if not rest.is_empty() { items.push(rest) }
  items
}

// A variable or a dotted name. It's inner if a lambda's body or a comprehension reads it, since
// those don't see the names of a class that they're in.
pub data Read { name: Text, is_inner: Bool }

// Takes the tokens between a pair of brackets. If they're a comprehension, its loop variables are
// its own.
fn names_read_in_brackets(tokens: [Token]) -> List<Read> {
  first_for = tokens.find(:word("for")) else return names_read(tokens)

  var own = Set<Text>()
  for at, token in tokens {
    if token is :word("for") {
      pattern = tokens[at..find_from(tokens, at, next => next is :word("in"))]
      own.extend(names_read(pattern).map(each => copy each.name))
    }
  }

  // The first iterable is evaluated outside the comprehension, so `[a for a in a]` does read `a`.
  start = find_from(tokens, first_for, token => token is :word("in"))
  end = find_from(tokens, start, token => token is :word("for" | "if"))
  inside = names_read(tokens[..start]) + names_read(tokens[end..])
  outside = inside.filter(each => not own.has(variable_of(each.name)))
  names_read(tokens[start..end]) + outside.map(each => Read { ..each, is_inner: true })
}

// The part of `lambda parameter=default: body` that's being read.
type Part = parameter | default | body
type Lambda { part: Part = :parameter, parameters: List<Text> = [] }

// The lambdas that are open around a token, innermost last. `bound` counts, for each name, those
// whose body the token is in and that have it as a parameter, and `bodies` counts them all.
type Lambdas { open: List<Lambda> = [], bound: Map<Text, Int> = Map(), bodies: Int = 0 }

fn Lambdas.end_bodies(edit self) {
  while @open.last()?.part is some(:body) and @open.pop() is some(ended) {
    @bodies -= 1
    for name in ended.parameters { @bound.get_or_insert(name, 0) -= 1 }
  }
}

// Ends the bodies that are open. If they were in another lambda's default, that moves on to `part`.
fn Lambdas.move_on(edit self, part: Part) {
  @end_bodies()
  if @open.is_empty() { return }

  edit lambda = @open[@open.size - 1]
  lambda.part = part
  if part is :body {
    for name in lambda.parameters { @bound.increment(name) }
    @bodies += 1
  }
}

// Returns the variables and dotted names that the tokens read. That includes the body of each
// lambda among them.
pub fn names_read(tokens: [Token]) -> List<Read> {
  var names = List<Read>(), lambdas = Lambdas {}
  for at, token in tokens {
    var found = List<Read>()
    match token {
      :group(_, inner) => found = names_read_in_brackets(inner)
      :word("lambda") => lambdas.open.push(Lambda {})
      :symbol(",") => lambdas.move_on(:parameter)
      :symbol("=") => lambdas.move_on(:default)
      :symbol(":") => lambdas.move_on(:body)
      :word("for" | "from") => lambdas.end_bodies()
      else => if name_of(token) is some(name) {
        if lambdas.open.last()?.part is some(:parameter) {
          lambdas.open[lambdas.open.size - 1].parameters.push(name)
        } else if is_variable(tokens, at) {
          found = dotted_names(tokens[at..]).map(dotted => Read { name: dotted, is_inner: false })
        }
      }
    }

    for each in take found {
      if (lambdas.bound.get(variable_of(each.name)) else 0) > 0 { continue }
      is_inner = each.is_inner or lambdas.bodies > 0
      names.push(Read { ..each, is_inner })
    }
  }

  names
}

// The outside names that a lambda reads when it's made, and those that it reads when it's called.
pub data LambdaReads { defaults: List<Read>, body: List<Read> }

// Returns none unless the expression is one lambda and nothing more.
pub fn split_lambda(expression: [Token]) -> LambdaReads? {
  tokens = without_parentheses(expression)
  if tokens is not [:word("lambda"), ..] { return none }

  // `awaited` counts the lambdas that have yet to reach their colon.
  var awaited = 0, colon: Size? = none
  for at, token in tokens {
    match token {
      :word("lambda") => awaited += 1
      :symbol(":") => awaited -= 1
      :symbol(",") | :word("for") if awaited == 0 => return none
      else => {}
    }

    if awaited == 0 and colon is none { colon = at }
  }

  // The names come in the order that they're written, so the defaults' are first.
  defaults = names_read(tokens[..try colon])
  LambdaReads { defaults, body: names_read(tokens).split_off(defaults.size) }
}
