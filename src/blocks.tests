import ./tokens { read_statements }

// Shows the first word of each clause, and its body in brackets.
fn show(clauses: [Clause]) -> Text {
  words: List<Text> = clauses.map(clause => {
    word = if clause.head is [:word(first), ..] { first[..] } else { "_" }
    if clause.body.is_empty() { copy word } else { "{word}({show(clause.body)})" }
  })

  words.join(" ")
}

fn shown(code: Str) -> Text { show(nest(read_statements(code))) }

fn refused_at(code: Str) -> Size? {
  _ = shown(code) catch e { return e.offset }
  none
}

test "blocks nest by their indentation" {
  expect shown("if a:\n  b; c\n  for d in e:\n\n # f\n       g\nelse:\n\th\ni")
    == "if(b c for(g)) else(h) i"
  expect shown("if a:\r\n b = (\r\n1) + \\\r\n2\r\n \u{c} c\r\n\\\r\n d\r\n  ") == "if(b c d)"
}

test "a block on one line has the rest of that line" {
  expect shown("if a: b; c\nelse: d: int = 1\ne") == "if(b c) else(d) e"
  expect shown("while lambda a=lambda: b: c[1:]: d") == "while(d)"
}

test "indentation that wouldn't run is refused, at its line" {
  (above, line) = each(
    ("# %% [1]\n", " a"),
    ("a\n", "\tb"),
    ("if a:\n", "b"),
    ("if a: b\n", "  c"),
    ("if a:\n    b\n", "  c"),
    ("if a:\n  b\n", "    c"),
    ("if a:\n\tb\n", "        c"),
    ("if a:\n  if b:\n", "\tc"),
    ("a\n", "if b:\n  # c\n"),
    ("a\n", "if b"),
  )
  expect refused_at(above + line) == above.size
}

fn nested(levels: Size) -> Text {
  List.filled_by(levels, level => " ".repeat(level) + "if a:\n").join("") + " ".repeat(levels) + "b"
}

test "blocks nest as deeply as Python allows" {
  expect shown(nested(99)).count("(") == 99
  expect shown(nested(100)) fails Rejected { message: "blocks are nested too deeply", .. }
}
