// Finds the variables that an expression reads.
import ./tokens { Token }

const keywords: Set<Text> = Set.of([
  "False", "None", "True", "and", "as", "assert", "async", "await", "break", "class", "continue",
  "def", "del", "elif", "else", "except", "finally", "for", "from", "global", "if", "import", "in",
  "is", "lambda", "nonlocal", "not", "or", "pass", "raise", "return", "try", "while", "with",
  "yield",
])

// Returns the token's text if it could name a variable.
pub fn name_of(token: Token) -> Str? {
  if token is :word(word) and not keywords.has(word) { word } else { none }
}

// Whether the name at `at` is a variable, and not an attribute or an argument's label.
fn is_variable(tokens: [Token], at: Size) -> Bool {
  tokens.get(at - 1) is not some(:symbol(".")) and tokens.get(at + 1) is not some(:symbol("="))
}

pub fn names_read(tokens: [Token]) -> List<Text> {
  var names = List<Text>()
  for at, token in tokens {
    if token is :group(_, inner) {
      names.append(names_read(inner))
    } else if name_of(token) is some(name) and is_variable(tokens, at) {
      names.push(name)
    }
  }

  names
}
