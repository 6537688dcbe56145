// Tests which cells move, and which stay.
import server/scenarios { CommandResult, run_command }
import ./helpers { answer, expect_run, footer, header, price, sections, total, with_tool }

test "cells move with their prose, between the header and the footer" with scenarios {
  with_tool(() => {
    expect run_command("", input: header + total + price + footer)
      == CommandResult { stdout: header + price + total + footer }
  })
}

test "a notebook that works isn't rearranged, whatever order it ran in" with scenarios {
  text = "# %% [3]\na = 1\n# %% [9]\nprint(a)\n# %% [1]\na = 2\n# %% [2]\nprint(a)"
  with_tool(() => {
    expect run_command("", input: text) == CommandResult { stdout: text }
  })
}

test "a builtin, or a name from the header, is read before a cell replaces it" with scenarios {
  name = each("sum", "math")
  replaces = "# %% [2]\n{name} = 1\n"
  reads = "# %% [1]\nprint({name})\n"
  with_tool(() => {
    expect run_command("", input: header + replaces + reads).stdout == header + reads + replaces
  })
}

test "a submodule stays above its reader, though another import set the package's name"
    with scenarios {
  (dom, sax) = ("# %% [1]\nimport xml.dom\n", "# %% [2]\nimport xml.sax\n")
  reads = "# %% [3]\nprint(xml.dom.Node)\n"
  with_tool(() => {
    expect run_command("", input: each(sax + dom + reads, sax + reads + dom))
      == CommandResult { stdout: dom + sax + reads }
  })
}

test "a submodule's import goes above the later import of its package" with scenarios {
  cells: List<Str> = [
    "# %% [3]\nimport xml\n",
    "# %% [4]\nprint(xml.dom.Node)\n",
    "# %% [2]\nimport xml.dom\n",
  ]
  with_tool(() => expect_run(cells, [2, 0, 1]))
}

test "a loop's cell comes after what it adds to" with scenarios {
  cells: List<Str> = [
    "# %% [4]\nprint(total)\n",
    "# %% [markdown]\n# Leave out refunds.\n# %% [3]\nfor sale in sales[1:]:\n    if sale < 0:\n        continue\n\n    total += sale\n",
    "# %% [1]\nwith open(\"sales.txt\") as file:\n    sales = [int(line) for line in file]\n",
    "# %% [2]\ntotal = sales[0]\n",
  ]
  with_tool(() => {
    expect_run(cells, [2, 3, 1, 0])
    expect_run(["# %% [1]\nxs = [1, 2]\n\n# %% [2]\nfor x in xs:\n    total += x\n"], problems: [
      "line 4: cell [2] reads `total`, but no other cell defines it",
    ])
  })
}

test "a read comes after each cell that may have set its variable" with scenarios {
  cells: List<Str> = [
    "# %% [3]\ntry:\n    rate = float(typed)\nexcept ValueError as error:\n    print(error)\n",
    "# %% [2]\nfor rate in offers: pass\n",
    "# %% [4]\nprint(rate)\n",
    "# %% [1]\nrate = 1\n",
  ]
  with_tool(
    () => expect_run(
      cells,
      [3, 1, 0, 2],
      top: "offers = []\nif not offers:\n    typed = \"none\"\n",
    )
  )
}

test "a definition stays above its reader, though a link makes its cell move" with scenarios {
  (first, third) = ("# %% [1]\na = 1\n", "# %% [3]\na = 2; b = 5\n")
  second = "# %% [2]\nprint(a, b)\n"
  with_tool(() => {
    expect run_command("", input: first + third + second) == answer(third + first + second, [
      "line 5: cell [2] reads `b`, but no cell that ran before it defines it; it will get the value from cell [3] at line 3",
    ])
  })
}

test "cells with the same counter stay in order, so a second pass changes no value" with scenarios {
  (first, second, reader) = ("# %% [1]\na = 1\n", "# %% [1]\na = 2\n", "# %% [2]\nprint(a)\n")
  with_tool(() => {
    once = run_command("", input: reader + first + second).stdout
    expect once == first + second + reader
    expect run_command("", input: once).stdout == once
  })
}

test "one misplaced cell doesn't swap two sections" with scenarios {
  last = each("", "# %% [ ]\nprint(1)\n")
  with_tool(() => expect_run(["# %% [7]\nprint(df)\n", sections.join(""), last], [1, 0, 2]))
}
