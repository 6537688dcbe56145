test "prose belongs to the code cell below it" {
  book = parse(
    "# Title\n# %% [markdown]\n# A\n# %% [raw]\n# %% [2] Load\na = 1\n#%% [ ]\n# %% [md]\n# End"
  )
  expect book.header == "# Title\n" and book.footer == "# %% [md]\n# End"
  expect book.cells == [
    Cell {
      text: "# %% [markdown]\n# A\n# %% [raw]\n# %% [2] Load\na = 1\n",
      code: "# %% [2] Load\na = 1\n",
      line: 5,
      counter: 2,
      start: 8,
    },
    Cell { text: "#%% [ ]\n", code: "#%% [ ]\n", line: 7, counter: none, start: 59 },
  ]
}

test "only a line that begins with a marker starts a cell" {
  expect parse("# %% [1]\n# %%time\n # %% 2\na = 1 # %% [3]\n").cells.size == 1
  expect parse("# %% [1]\n # %% [2]\n") fails Unreadable { line: 2, .. }
}

test "a marker without a counter is refused" {
  tag = each("", " Load", " [*]", " [-1]", " [1", " [99999999999999999999]")
  expect parse("# %% [1]\n# %%{tag}\n") fails Unreadable { line: 2, .. }
}

test "a file with no markers is refused, unless it's blank" {
  expect parse("a = 1\n") fails Unreadable { line: 1, .. }
  expect parse("\n").render([]) == "\n"
}

test "a byte-order mark stays at the top" {
  expect parse("\u{FEFF}# %% [2]\n# %% [1]\n").render([1, 0]) == "\u{FEFF}# %% [1]\n# %% [2]\n"
}

test "an unfinished last line gets a line break only if its cell moves up" {
  eol = each("\n", "\r\n")
  text = "# %% [2]{eol}b{eol}# %% [1]{eol}a"
  expect parse(text).render([0, 1]) == text
  expect parse(text).render([1, 0]) == "# %% [1]{eol}a{eol}# %% [2]{eol}b{eol}"
}

type Tag = ran(Size) | never_ran | markdown | md | raw
type Title = untitled | load | in_brackets
type Style { is_tight: Bool, is_padded: Bool, title: Title, is_crlf: Bool }

fn written(tag: Tag, style: Style) -> Text {
  word = match tag {
    :ran(counter) => "{counter}"
    :never_ran => ""
    else => "{tag}"
  }

  (opening, pad) = (if style.is_tight { "#%%" } else { "# %% " }, " ".repeat(Int(style.is_padded)))
  title = ["", " Load", " [7] [markdown]"][Int(style.title)]
  eol = if style.is_crlf { "\r\n" } else { "\n" }
  "{opening}[{pad}{word}{pad}]{title}{eol}größe = 1  # %% [8]{eol}"
}

// The claims take it on trust what a marker's tag says.
test "markers of every style are read as they were written" (pieces: [(Tag, Style)]) {
  var text = "", waiting = "", expected = List<(Text, Size?)>()
  for (tag, style) in pieces {
    text.add(written(tag, style))
    waiting.add(written(tag, style))
    match tag {
      :ran(counter) => expected.push((replace(edit waiting, ""), counter))
      :never_ran => expected.push((replace(edit waiting, ""), none))
      :markdown | :md | :raw => {}
    }
  }

  book = parse(text)
  expect book.cells.map(cell => (copy cell.text, cell.counter)) == expected
  expect book.footer == waiting
}

type Gap = nothing | space | tab | two_spaces | mixed
type Percents = Size where it < 5
type Tail = counter | markdown | word | nothing

fn spelled(gap: Gap) -> Str { ["", " ", "\t", "  ", " \t "][Int(gap)] }

fn refused_line(text: Str) -> Int? {
  _ = parse(text) catch e { return e.line }
  none
}

test "a line that looks like a marker begins a cell or is refused, wherever it is" (
  gaps: [Gap; 3],
  percents: Percents,
  tail: Tail,
) {
  [indent, before, after] = gaps.map(spelled) else panic("there are three gaps")
  ending = ["[2]", "[markdown]", "time [2]", ""][Int(tail)]
  line = "{indent}#{before}{"%".repeat(percents)}{after}{ending}"
  above = each("", "\u{FEFF}", "# Title\n", "# %% [1]\r\n", "# %% [md]\n", "# %% [1]\na = '''\n")
  text = "{above}{line}\n# %% [3]\n"

  is_marker =
    indent == "" and before is "" | " " and percents == 2 and not (after == "" and tail is :word)
  has_tag = percents >= 2 and tail is :counter | :markdown
  if is_marker and has_tag {
    expect find_markers(text).size == 2 + above.count("%%")
  } else if is_marker or has_tag {
    expect refused_line(text) == 1 + above.count("\n")
  } else {
    expect find_markers(text).size == 1 + above.count("%%")
  }
}
