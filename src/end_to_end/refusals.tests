// Tests what's refused.
import server/scenarios { run_command }
import ./helpers { expect_run, header, price, refusal, with_tool }

test "code that can't be followed is refused, with its line" with scenarios {
  with_tool(() => {
    expect run_command("", input: header + price + "# %% [4]\na = 1\nif a:\n  global b\n")
      == refusal("line 13: `global` isn't supported")
    expect run_command("", input: "\u{FEFF}\na = (\n" + price)
      == refusal("line 2: `(` is never closed")
  })
}

test "what can't be followed is refused, however deep it lies" with scenarios {
  input = "# %% [1]\ncount = 0\n# %% [2]\nif count == 0:\n    def bump():\n        global count\n        count += 1\n"
  with_tool(() => {
    expect run_command("", input: input) == refusal("line 6: `global` isn't supported")
  })
}

test "a decorator can't be cut off from its function" with scenarios {
  message = "line 2: expected `def` or `class` below this decorator, in the same block and cell"
  input = each("# %% [1]\n@id\n# %% [2]\n", "\n@id\n# %% [2]\n@id\n", "if 1:\n  @id\n# %% [1]\n")
  with_tool(() => {
    expect run_command("", input: input + "def f(): pass\n") == refusal(message)
    expect_run(["# %% [1]\n@id\n", "# %% [2]\na = 1\n"], [0, 1])  // No definition could follow it.
  })
}

test "a clause can't be in the next cell" with scenarios {
  opening = each("if 1: pass", "for a in '': pass", "try: pass\nexcept: pass")
  line = opening.count("\n") + 4
  with_tool(() => {
    expect run_command("", input: "# %% [1]\n{opening}\n# %% [2]\nelse: pass\n")
      == refusal("line {line}: `else` doesn't continue a statement in this cell")
  })
}

test "indentation that wouldn't run is refused, as is a block that goes on in the next cell"
    with scenarios {
  (input, message) = each(
    ("# %% [1]\na = 1\n  b = 2\n", "line 3: this line's indentation matches no block that's open"),
    ("# %% [1]\nif 1:\n\nb = 2\n", "line 4: expected an indented block below line 2"),
    (
      "if 1:\n# %% [1]\n  b = 2\n",
      "line 1: expected an indented block below this, in the same cell",
    ),
    (
      "# %% [1]\n# %% [2]\n  b = 2\n",
      "line 3: unexpected indentation: a block can't carry on from another cell",
    ),
  )
  with_tool(() => {
    expect run_command(each("", "--check"), input: input) == refusal(message)
  })
}

test "a mistyped marker is refused, with its line" with scenarios {
  marker = each("# %%% [2]", "#  %% [2]", "  # %% [2]")
  input = "# %% [1]\na = 1\n# %% [3]\nprint(a)\n{marker}\na = 2\n"
  with_tool(() => {
    expect run_command(each("", "--check"), input: input)
      == refusal("line 5: a mistyped marker: expected exactly `# %%`, at the start of the line")
  })
}
