fn show(tokens: [Token]) -> Text {
  words: List<Text> = tokens.map(token => match token {
    :word(text) | :symbol(text) => text
    :literal => "_"
    :group(bracket, inner) => "{bracket.open}{show(inner)}{bracket.close}"
  })

  words.join(" ")
}

// Shows the statements with `;` between them, and each literal as `_`.
fn shown(code: Str) -> Text {
  read_statements(code).map(each => show(each.tokens)).join("; ")
}

expect shown("a=b**=1.5e3;c==d # e\r\n\n") == "a = b **= _; c == d"
expect shown("a = f(b, # c\n  [d]) + \\\n e\nf") == "a = f (b , [d]) + e; f"
expect shown("größe = ﬁt") == "größe = fit"

test "a number ends where Python ends it" {
  number = each("7", "1_0", "1.", ".5", "1e5", "1.E-5", "2j", "0b_1", "0O7")
  keyword = each("for", "if", "else", "or", "and", "in")
  expect shown("{number}{keyword} a") == "_ {keyword} a"
  expect shown("0xfor a") == "_ or a"
  expect shown("1..a + .5.b") == "_ . a + _ . b"
}

test "what's inside a string isn't code" {
  text = each(`"a # '"`, `'a\'b'`, `Rb'\\'`, `""`, "'''a\n'b'\n'''", "'a\\\r\nb'")
  expect shown("a = {text} + b") == "a = _ + b"
}

test "broken code is rejected" {
  code =
    each("a = (b", "a = b)", "a = (b]", "a = 'b\n'", "a = '''b", "a = '\\", "a \\\n", "!ls", "#\ra")
  expect read_statements(code) fails Rejected { .. }
}

test "brackets nest as deeply as Python allows" {
  expect read_statements("(".repeat(200) + "a" + ")".repeat(200)).size == 1
  expect read_statements("(".repeat(100_000)) fails Rejected {
    message: "brackets are nested too deeply",
    ..,
  }
}
