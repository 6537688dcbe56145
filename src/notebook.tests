test "prose belongs to the code cell below it" {
  book = parse(
    "# Title\n# %% [markdown]\n# A\n# %% [raw]\n# %% [2] Load\na = 1\n#%% [ ]\n# %% [md]\n# End"
  )
  expect book.header == "# Title\n" and book.footer == "# %% [md]\n# End"
  expect book.cells == [
    Cell {
      text: "# %% [markdown]\n# A\n# %% [raw]\n# %% [2] Load\na = 1\n",
      code: "# %% [2] Load\na = 1\n",
      line: 5,
      counter: 2,
    },
    Cell { text: "#%% [ ]\n", code: "#%% [ ]\n", line: 7, counter: none },
  ]
}

test "only a line that begins with a marker starts a cell" {
  expect parse("# %% [1]\n# %%time\n # %% [2]\na = 1 # %% [3]\n").cells.size == 1
}

test "a marker without a counter is refused" {
  tag = each("", " Load", " [*]", " [-1]", " [1", " [99999999999999999999]")
  expect parse("# %% [1]\n# %%{tag}\n") fails Unreadable { line: 2, .. }
}

test "a file with no markers is refused, unless it's blank" {
  expect parse("a = 1\n") fails Unreadable { line: 1, .. }
  expect parse("\n").render([]) == "\n"
}

test "a byte-order mark stays at the top" {
  expect parse("\u{FEFF}# %% [2]\n# %% [1]\n").render([1, 0]) == "\u{FEFF}# %% [1]\n# %% [2]\n"
}

test "an unfinished last line gets a line break only if its cell moves up" {
  eol = each("\n", "\r\n")
  text = "# %% [2]{eol}b{eol}# %% [1]{eol}a"
  expect parse(text).render([0, 1]) == text
  expect parse(text).render([1, 0]) == "# %% [1]{eol}a{eol}# %% [2]{eol}b{eol}"
}
