// Splits Python into statements, and those into tokens that nest as their brackets do.
import scan { Scanner }
import unicode

pub type Token =
  | word(Text)    // A name or a keyword.
  | symbol(Text)  // An operator, a comma or a dot.
  | literal       // A number or a string.
  | group(Bracket, List<Token>)

pub table Bracket | open: Str | close: Str {
  round           | "("       | ")"
  square          | "["       | "]"
  curly           | "\{"      | "}"
}

// Python measures indentation twice: with tab stops eight columns apart, and with a tab as one
// column. It refuses a line if the two don't agree on how it compares with its block.
pub data Indent { wide: Int = 0, narrow: Int = 0 }

pub fn Indent.is_deeper_than(self, other: Indent) -> Bool {
  @wide > other.wide and @narrow > other.narrow
}

// `offset` is where its line begins, and `start` is where its own first token does. Only the first
// statement on a line has an `indent`.
pub data Statement { offset: Size, start: Size, indent: Indent?, tokens: List<Token> }

// Code that isn't Python, or can't be followed. `opened` is the line that it should have continued.
pub data Rejected { offset: Size, message: Text, opened: Size? = none }

// Python's own limit.
const max_nesting = 200

const blanks = ascii_set(" \t\u{c}")
const line_breaks = ascii_set("\r\n")
const digits = ascii_set("0123456789_")
const hex_digits = ascii_set("0123456789_abcdefABCDEF")
const character_name = ascii_set_where(c => c.is_digit() or c.is_letter() or c is ' ' | '-')
const string_prefixes: List<Text> = ["r", "u", "b", "br", "rb", "f", "fr", "rf", "t", "tr", "rt"]

// A symbol is listed before those that it begins with.
const symbols: List<Text> = [
  "**=", "//=", ">>=", "<<=", "**", "//", ">>", "<<", "==", "!=", "<=", ">=", ":=", "+=", "-=",
  "*=", "/=", "%=", "@=", "&=", "|=", "^=", "+", "-", "*", "/", "%", "@", "&", "|", "^", "~", "<",
  ">", "=", ".", ",", ":",
]

fn is_name_char(c: Char) -> Bool {
  c is 'a'..='z' | 'A'..='Z' | '0'..='9' | '_' or (Int(c) > 127 and not c.is_space())
}

fn eat_line_break(edit input: Scanner) -> Bool { input.eat("\n") or input.eat("\r\n") }

// Skips blanks and comments, and joins lines that end in a backslash.
fn skip_blanks(edit input: Scanner) {
  loop {
    input.skip_while(blanks)
    if input.eat("#") { _ = input.eat_until_one_of(line_breaks) }
    if not (input.eat("\\\n") or input.eat("\\\r\n")) { return }
    if input.is_at_end() {
      fail Rejected { offset: input.offset() - 1, message: "the cell ends in a backslash" }
    }
  }
}

// Skips one of `prefixes` if a digit follows it, and returns whether it did.
fn eat_before_digit(edit input: Scanner, prefixes: [Str]) -> Bool {
  for prefix in prefixes {
    var ahead = copy input
    if ahead.eat(prefix) and ahead.peek() is some('0'..='9') { return input.eat(prefix) }
  }

  false
}

// Skips a number, and no more than that, since a keyword may follow it at once, as in `0for`.
fn eat_number(edit input: Scanner) -> Bool {
  has_point = eat_before_digit(edit input, ["."])
  if input.peek() is not some('0'..='9') { return false }

  if input.eat("0x") or input.eat("0X") {
    input.skip_while(hex_digits)
  } else if input.eat("0b") or input.eat("0B") or input.eat("0o") or input.eat("0O") {
    input.skip_while(digits)
  } else {
    input.skip_while(digits)
    if not has_point and input.eat(".") { input.skip_while(digits) }
    if eat_before_digit(edit input, ["e", "E", "e+", "E+", "e-", "E-"]) { input.skip_while(digits) }
    _ = input.eat("j") or input.eat("J")
  }

  true
}

fn read_group(edit input: Scanner, bracket: Bracket, depth: Int) -> Token {
  offset = input.offset()
  var tokens = List<Token>()
  loop {
    skip_blanks(edit input)
    if input.eat(bracket.close) { return :group(bracket, tokens) }
    if input.is_at_end() {
      fail Rejected { offset, message: "`{bracket.open}` is never closed" }
    }

    if not eat_line_break(edit input) { tokens.push(read_token(edit input, depth + 1)) }
  }
}

fn eat_opening_quote(edit input: Scanner) -> Str? {
  for quote in [`"""`, "'''", `"`, "'"] {
    if input.eat(quote) { return quote }
  }

  none
}

// Skips what a backslash in a string applies to. `\N{…}` names a character. Even in a raw string,
// `\"` doesn't close the string.
fn skip_escaped(edit input: Scanner, is_raw: Bool) {
  if not is_raw and input.eat("N\{") {
    input.skip_while(character_name)
    _ = input.eat("}")
  } else if not eat_line_break(edit input) and input.peek() is not some('{' | '}') {
    _ = input.next()
  }
}

// Reads the format after the `:` in an f-string's field, which may have fields of its own.
fn read_format(edit input: Scanner, edit fields: List<Token>, is_raw: Bool, depth: Int) {
  while not input.eat("}") {
    if input.eat("\{") {
      read_field(edit input, edit fields, is_raw, depth + 1)
    } else if input.eat("\\") {
      skip_escaped(edit input, is_raw)
    } else if input.next() is none {
      return  // The string's reader reports this.
    }
  }
}

// Reads an f-string's field, such as `{a + b=!r:>{width}}`, from just after its opening brace.
fn read_field(edit input: Scanner, edit fields: List<Token>, is_raw: Bool, depth: Int) {
  offset = input.offset()
  check_nesting(offset, depth)

  var tokens = List<Token>()
  loop {
    skip_blanks(edit input)
    if eat_line_break(edit input) or input.eat("!r") or input.eat("!s") or input.eat("!a") {
      continue
    }

    if input.is_at_end() { fail Rejected { offset, message: "`\{` is never closed" } }
    if input.peek() is some(':' | '}') { break }
    tokens.push(read_token(edit input, depth + 1))
  }

  if tokens.last() is some(:symbol("=")) { _ = tokens.pop() }
  fields.push(:group(:round, tokens))
  read_format(edit input, edit fields, is_raw, depth)
}

// Reads a string from just after its opening quote. An f-string becomes a group of its fields.
fn read_string(edit input: Scanner, prefix: Str, quote: Str, depth: Int) -> Token {
  offset = input.offset()
  has_fields = prefix.has('f') or prefix.has('t')
  is_raw = prefix.has('r')
  var fields = List<Token>()
  while not input.eat(quote) {
    if input.is_at_end() or (quote.size == 1 and input.peek() == '\n') {
      fail Rejected { offset, message: "a string is never closed" }
    }

    if has_fields and input.eat("\{") {
      if not input.eat("\{") { read_field(edit input, edit fields, is_raw, depth) }
    } else if input.next() == '\\' {
      skip_escaped(edit input, is_raw)
    }
  }

  if has_fields { :group(:curly, fields) } else { :literal }
}

fn check_nesting(offset: Size, depth: Int) {
  if depth > max_nesting {
    fail Rejected { offset, message: "brackets are nested too deeply" }
  }
}

// `depth` is the number of brackets that are open around the token.
fn read_token(edit input: Scanner, depth: Int) -> Token {
  offset = input.offset()
  if depth > max_nesting {
    fail Rejected { offset, message: "brackets are nested too deeply" }
  }

  if eat_number(edit input) { return :literal }

  word = input.eat_chars_while(is_name_char)
  if word.is_empty() or string_prefixes.has(word.lower_ascii()) {
    if eat_opening_quote(edit input) is some(quote) {
      return read_string(edit input, word.lower_ascii(), quote, depth)
    }
  }

  // Python takes names with the same NFKC form to be one variable.
  if not word.is_empty() { return :word(unicode.nfkc(word)) }

  for bracket in Bracket.all {
    if input.eat(bracket.open) { return read_group(edit input, bracket, depth) }
  }

  for symbol in symbols {
    if input.eat(symbol) { return :symbol(symbol) }
  }

  unexpected = input.peek() else panic("callers stop at the end of the code")
  fail Rejected { offset, message: "unexpected `{unexpected}`" }
}

fn indent_at(input: Scanner) -> Indent {
  var ahead = copy input, indent = Indent {}
  loop {
    if ahead.eat(" ") {
      indent = Indent { wide: indent.wide + 1, narrow: indent.narrow + 1 }
    } else if ahead.eat("\t") {
      indent = Indent { wide: (indent.wide + 1).round_up(8), narrow: indent.narrow + 1 }
    } else if ahead.eat("\u{c}") {
      indent = Indent {}
    } else if not (ahead.eat("\\") and eat_line_break(edit ahead)) {
      return indent
    } else if indent.wide > 0 {
      return Indent { wide: indent.wide, narrow: indent.wide }  // As Python does at a backslash.
    }
  }
}

// Reads the statements up to the end of a line, or further if brackets or strings are open there.
fn read_line(edit input: Scanner, edit statements: List<Statement>) {
  offset = input.offset()
  var start = offset, indent: Indent? = indent_at(input), tokens = List<Token>()
  loop {
    skip_blanks(edit input)
    is_last = input.is_at_end() or eat_line_break(edit input)
    if not is_last and not input.eat(";") {
      if tokens.is_empty() { start = input.offset() }
      tokens.push(read_token(edit input, 0))
      continue
    }

    if not tokens.is_empty() {
      statements.push(Statement {
        offset,
        start,
        indent: indent.take(),
        tokens: replace(edit tokens, []),
      })
    }

    if is_last { return }
  }
}

pub fn read_statements(code: Str) -> List<Statement> {
  var input = scan.new(code), statements = List<Statement>()
  while not input.is_at_end() { read_line(edit input, edit statements) }
  statements
}
