// Finds the variables that an expression reads.
import ./tokens { Token }

const keywords: Set<Text> = Set.of([
  "False", "None", "True", "and", "as", "assert", "async", "await", "break", "class", "continue",
  "def", "del", "elif", "else", "except", "finally", "for", "from", "global", "if", "import", "in",
  "is", "lambda", "nonlocal", "not", "or", "pass", "raise", "return", "try", "while", "with",
  "yield",
])

// Returns the token's text if it could name a variable.
pub fn name_of(token: Token) -> Str? {
  if token is :word(word) and not keywords.has(word) { word } else { none }
}

// Whether the name at `at` is a variable, and not an attribute or an argument's label.
fn is_variable(tokens: [Token], at: Size) -> Bool {
  tokens.get(at - 1) is not some(:symbol(".")) and tokens.get(at + 1) is not some(:symbol("="))
}

// Returns the position of the first token from `start` on that passes `is_wanted`, or else the end.
fn find_from(tokens: [Token], start: Size, is_wanted: fn(Token) -> Bool) -> Size {
  start + (tokens[start..].find_where(is_wanted) else tokens.size - start)
}

// Takes the tokens between a pair of brackets. If they're a comprehension, its loop variables are
// its own.
fn names_read_in_brackets(tokens: [Token]) -> List<Text> {
  first_for = tokens.find(:word("for")) else return names_read(tokens)

  var own = Set<Text>()
  for at, token in tokens {
    if token is :word("for") {
      own.extend(names_read(tokens[at..find_from(tokens, at, next => next is :word("in"))]))
    }
  }

  // The first iterable is evaluated outside the comprehension, so `[a for a in a]` does read `a`.
  start = find_from(tokens, first_for, token => token is :word("in"))
  end = find_from(tokens, start, token => token is :word("for" | "if"))
  inside = names_read(tokens[..start]) + names_read(tokens[end..])
  names_read(tokens[start..end]) + inside.filter(name => not own.has(name))
}

// Adds the parameters in a lambda's list to `own`, and returns what their defaults read.
fn declare_parameters(list: [Token], edit own: Set<Text>) -> List<Text> {
  var names = List<Text>()
  for parameter in list.split_where(token => token is :symbol(",")) {
    equals = find_from(parameter, 0, token => token is :symbol("="))
    own.extend(names_read(parameter[..equals]))
    names.append(names_read(parameter[equals..]))
  }

  names
}

// Returns the variables that the tokens read. A lambda counts as reading where it's written.
pub fn names_read(tokens: [Token]) -> List<Text> {
  var names = List<Text>(), parameters = Set<Text>(), at: Size = 0
  while at < tokens.size {
    var found = List<Text>(), declared = Set<Text>()
    match tokens[at] {
      :group(_, inner) => found = names_read_in_brackets(inner)
      :word("lambda") => {
        end = find_from(tokens, at + 1, token => token is :symbol(":") | :word("lambda"))
        found = declare_parameters(tokens[at + 1..end], edit declared)
        at = end - 1
      }
      :symbol(",") | :word("for") => parameters.clear()  // These end a lambda's body.
      else => if name_of(tokens[at]) is some(name) and is_variable(tokens, at) { found = [name] }
    }

    names.append(found.filter(name => not parameters.has(name)))
    parameters.add_all(declared)
    at += 1
  }

  names
}
