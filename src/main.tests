// Tests how the command reads and saves. end_to_end/ tests what it makes of a notebook.
import server/scenarios { CommandResult, check_all_or_nothing, read_file, run_command, write_file }
import ./end_to_end/helpers {
  answer, expect_no_rerun, expect_run, footer, header, price, refusal, sections, total, with_tool,
}

const straight = "# %% [1]\na = 1\n# %% [2]\nb = a\n"

test "a notebook comes from a file or from standard input" with scenarios {
  with_tool(() => {
    write_file("in.py", straight)
    expect run_command("in.py") == CommandResult { stdout: straight }
    expect run_command(each("", "-"), input: straight) == CommandResult { stdout: straight }
  })
}

test "input that can't be read is refused" with scenarios {
  with_tool(() => {
    expect run_command("x") == refusal("\"x\": no such file or folder")
    write_file("latin.py", concat(["# %% [1]\n# caf", [u8(0xe9)]]))
    expect run_command("latin.py") == refusal("line 2: the text isn't UTF-8")
    expect run_command("", input: "a = 1\n")
      == refusal("line 1: no cells: each begins with a line such as `# %% [3]`")
  })
}

test "cells move with their prose, between the header and the footer" with scenarios {
  with_tool(() => {
    expect run_command("", input: header + total + price + footer)
      == CommandResult { stdout: header + price + total + footer }
  })
}

test "a notebook that works isn't rearranged, whatever order it ran in" with scenarios {
  text = "# %% [3]\na = 1\n# %% [9]\nprint(a)\n# %% [1]\na = 2\n# %% [2]\nprint(a)"
  with_tool(() => {
    expect run_command("", input: text) == CommandResult { stdout: text }
  })
}

test "a builtin, or a name from the header, is read before a cell replaces it" with scenarios {
  name = each("sum", "math")
  replaces = "# %% [2]\n{name} = 1\n"
  reads = "# %% [1]\nprint({name})\n"
  with_tool(() => {
    expect run_command("", input: header + replaces + reads).stdout == header + reads + replaces
  })
}

test "a builtin's reader that's moved above the cell that replaces it is reported" with scenarios {
  (defines, reads) = ("# %% [5]\nmax = 100\n", "# %% [2]\nprint(max + 1)\n")
  with_tool(() => {
    expect run_command("", input: defines + reads) == answer(reads + defines, [
      "line 3: cell [2] reads `max`, but is now above its definition in cell [5] at line 1",
    ])

    expect run_command("", input: reads + defines) == CommandResult { stdout: reads + defines }
  })
}

test "a submodule stays above its reader, though another import set the package's name"
    with scenarios {
  (dom, sax) = ("# %% [1]\nimport xml.dom\n", "# %% [2]\nimport xml.sax\n")
  reads = "# %% [3]\nprint(xml.dom.Node)\n"
  with_tool(() => {
    expect run_command("", input: each(sax + dom + reads, sax + reads + dom))
      == CommandResult { stdout: dom + sax + reads }
  })
}

test "a submodule that's only imported later isn't missing, since it may be an attribute"
    with scenarios {
  text = "# %% [1]\nimport os\n# %% [2]\nos.path\n# %% [3]\nimport os.path\n"
  with_tool(() => {
    expect run_command("", input: text) == CommandResult { stdout: text }
  })
}

test "a change that's made by a call stays above those who saw it" with scenarios {
  (x, y) = each(("1", "2"), ("len(rows) + 1", "x * 2"))
  cells: List<Str> = [
    "# %% [1]\nrows = []\n",
    "# %% [4]\nrows.append(x + y)\n",
    "# %% [5]\nprint(rows)\n",
    "# %% [2]\nx = {x}\n",
    "# %% [3]\ny = {y}\n",
  ]
  with_tool(() => expect_run(cells, [0, 3, 4, 1, 2]))
}

test "a change that's made with `inplace=True` stays above those who saw it" with scenarios {
  cells: List<Str> = [
    "# %% [1]\nimport pandas as pd\ndf = pd.read_csv('a.csv')\n",
    "# %% [4]\nprint(df.sum())\n",
    "# %% [3]\ndf['n'].fillna(0, inplace=True)\n",
    "# %% [2]\ndf.dropna(inplace=True)\n",
  ]
  with_tool(() => expect_run(cells, [0, 3, 2, 1]))
}

test "a call that only reads its object moves nothing" with scenarios {
  cells: List<Str> = [
    "# %% [1]\nimport numpy as np\nimport pandas as pd\ndf = pd.read_csv('a.csv')\n",
    "# %% [5]\nprint(df, np.pi)\n",
    "# %% [2]\n# %%time\ndf.head()\n",
    "# %% [3]\nranked = np.sort(df['n'])\n",
    "# %% [4]\ndf.dropna(inplace=False)\n",
  ]
  with_tool(() => expect_run(cells, [0, 1, 2, 3, 4]))
}

test "a stored lambda gets the values that it had where it was used" with scenarios {
  lambda = each("lambda x: x * k", "lambda x, base=k: base + x * k")
  cells: List<Str> = [
    "# %% [1]\nk = 1\n",
    "# %% [2]\nf = {lambda}\n",
    "# %% [4]\nprint(f(10))\n",
    "# %% [3]\nk = 2\n",
  ]
  with_tool(() => expect_run(cells, [0, 1, 3, 2]))
}

test "a stored lambda's variables can be set after it, and it can call itself" with scenarios {
  (defines, sets, uses) = each(
    ("f = lambda x: x * k", "k = 2", "print(f(10))"),
    (
      "fact = lambda n: n * fact(n - 1) if n else one\nshow = lambda n: print(fact(n))",
      "one = 1",
      "show(3)",
    ),
  )
  cells: List<Str> = ["# %% [1]\n{defines}\n", "# %% [2]\n{sets}\n", "# %% [3]\n{uses}\n"]
  with_tool(() => expect_run(cells, [0, 1, 2]))
}

test "a loop's cell comes after what it adds to" with scenarios {
  cells: List<Str> = [
    "# %% [4]\nprint(total)\n",
    "# %% [markdown]\n# Leave out refunds.\n# %% [3]\nfor sale in sales[1:]:\n    if sale < 0:\n        continue\n\n    total += sale\n",
    "# %% [1]\nwith open(\"sales.txt\") as file:\n    sales = [int(line) for line in file]\n",
    "# %% [2]\ntotal = sales[0]\n",
  ]
  with_tool(() => {
    expect_run(cells, [2, 3, 1, 0])
    expect_run(["# %% [1]\nxs = [1, 2]\n\n# %% [2]\nfor x in xs:\n    total += x\n"], problems: [
      "line 4: cell [2] reads `total`, but no other cell defines it",
    ])
  })
}

test "a read comes after each cell that may have set its variable" with scenarios {
  cells: List<Str> = [
    "# %% [3]\ntry:\n    rate = float(typed)\nexcept ValueError as error:\n    print(error)\n",
    "# %% [2]\nfor rate in offers: pass\n",
    "# %% [4]\nprint(rate)\n",
    "# %% [1]\nrate = 1\n",
  ]
  with_tool(
    () => expect_run(
      cells,
      [3, 1, 0, 2],
      top: "offers = []\nif not offers:\n    typed = \"none\"\n",
    )
  )
}

test "a change that a function makes stays above those who saw it" with scenarios {
  cells: List<Str> = [
    "# %% [1]\nrows = []\ndef add(x):\n    y = x * k\n    rows.append(y)\ndef add_all(xs):\n    for x in xs:\n        add(x)\n",
    "# %% [4]\nprint(rows)\n",
    "# %% [3]\nadd_all([1, 2])\n",
    "# %% [2]\nk = len(rows) + 2\n",
  ]
  with_tool(() => expect_run(cells, [0, 3, 2, 1]))
}

test "a never-run call of a function that's moved above it changes nothing that's read"
    with scenarios {
  cells: List<Str> = [
    "# %% [2]\nrows = [n]; k = 5\n",
    "# %% [ ]\nadd(k)\n",
    "# %% [3]\nprint(rows)\n",
    "# %% [1]\nn = 1\ndef add(x): rows.append(x)\n",
  ]
  with_tool(() => expect_run(cells, [3, 0, 2, 1]))
}

test "a never-run call leaves a header's name alone, when --reruns moves its function up"
    with scenarios {
  cells: List<Str> = [
    "# %% [2]\nprint(math.pi)\n",
    "# %% [ ]\nadd(5)\n",
    "# %% [3]\nprint(rows)\n",
    "# %% [9]\nimport math\ndef add(x): rows.append(x)\n",
  ]
  with_tool(() => expect_run(["rows = []\n"] + cells, [0, 4, 1, 3, 2], options: "--reruns"))
}

test "a never-run call that's moved below one function after another ends up harmless"
    with scenarios {
  count = each(2, 30)
  var top = "# %% [1]\ndef add(): rows1.append(1)\n", rest = ""
  for n in 1..=count {
    top.add("rows{n} = []\n")
    rest.add("# %% [{n + 1}]\nprint(rows{n})\ndef add(): rows{min(n + 1, count)}.append(1)\n")
  }

  with_tool(() => expect_run([top, "# %% [ ]\nadd()\n", rest], [0, 2, 1]))
}

test "a name that a never-run call lacks in the result is reported" with scenarios {
  calls = "# %% [2]\nk = n\n# %% [ ]\nprint(convert(k))\n"
  defines = "# %% [1]\nn = 1\ndef convert(x): return x * rate\n"
  with_tool(() => {
    expect run_command("", input: calls + defines)
      == answer(defines + calls, ["line 3: cell [ ] reads `rate`, but no other cell defines it"])
  })
}

test "a class's body gets its values where it's written, and its methods where it's used"
    with scenarios {
  cells: List<Str> = [
    "# %% [5]\nprint(Menu().cost())\n",
    "# %% [4]\ntax = prices.pop(\"tea\")\nprices[\"tax\"] = tax\n",
    "# %% [3]\nclass Menu:\n    size = len(prices)\n    def cost(self):\n        return self.size * tax\n",
    "# %% [1]\nprices = \{\"tea\": 2, \"old\": 9}\n",
    "# %% [2]\ndel prices[\"old\"]\n",
  ]
  with_tool(() => expect_run(cells, [3, 4, 2, 1, 0]))
}

test "a change through `super()` or `type(self)` moves nothing" with scenarios {
  cells: List<Str> = [
    "# %% [1]\nclass Rows(list):\n    count = 0\n    def put(self, x):\n        super().append(x)\n        type(self).count += 1\n",
    "# %% [3]\na = Rows()\n",
    "# %% [2]\nb = Rows()\n",
  ]
  with_tool(() => expect_run(cells, [0, 1, 2]))
}

test "a base class's methods count as read, even if they name the new class" with scenarios {
  shape = "# %% [1]\nclass Shape:\n    def round(self): return Circle()\n"
  with_tool(() => {
    expect_run([shape + "# %% [2]\nclass Circle(Shape): pass\n"], problems: [
      "line 4: cell [2] reads `Circle`, but no other cell defines it",
    ])
  })
}

test "names that are surely set, or are a function's own, move nothing" with scenarios {
  cells: List<Str> = [
    "# %% [4]\ndef unused(i):\n    mode = i\n    return mode + never_defined\n",
    "# %% [3]\ntry:\n    import ujson as json\nexcept ImportError:\n    import json\n",
    "if len(\"ab\") > 2:\n    mode = \"long\"\nelif len(\"ab\") > 1:\n    mode = \"short\"\nelse:\n    mode = \"tiny\"\n",
    "# %% [5]\nfor i in range(3): print(i, mode, json.dumps(i))\n",
    "# %% [2]\nfor i in range(2):\n    print(i)\n",
    "# %% [1]\ni = mode = json = None\n",
  ]
  with_tool(() => expect_run(cells, [0, 1, 2, 3, 4, 5]))
}

test "what can't be followed is refused, however deep it lies" with scenarios {
  input = "# %% [1]\ncount = 0\n# %% [2]\nif count == 0:\n    def bump():\n        global count\n        count += 1\n"
  with_tool(() => {
    expect run_command("", input: input) == refusal("line 6: `global` isn't supported")
  })
}

test "a decorator can't be cut off from its function" with scenarios {
  message = "line 2: expected `def` or `class` below this decorator, in the same block and cell"
  input = each("# %% [1]\n@id\n# %% [2]\n", "\n@id\n# %% [2]\n@id\n", "if 1:\n  @id\n# %% [1]\n")
  with_tool(() => {
    expect run_command("", input: input + "def f(): pass\n") == refusal(message)
    expect_run(["# %% [1]\n@id\n", "# %% [2]\na = 1\n"], [0, 1])  // No definition could follow it.
  })
}

test "a clause can't be in the next cell" with scenarios {
  opening = each("if 1: pass", "for a in '': pass", "try: pass\nexcept: pass")
  line = opening.count("\n") + 4
  with_tool(() => {
    expect run_command("", input: "# %% [1]\n{opening}\n# %% [2]\nelse: pass\n")
      == refusal("line {line}: `else` doesn't continue a statement in this cell")
  })
}

test "--check names a read whose cells aren't in the order that they ran" with scenarios {
  cells: List<Str> = [
    "# %% [1]\nrate = 1\nvip = sale = True\n",
    "# %% [3]\nif vip:\n    rate = 3\n",
    "# %% [2]\nif sale:\n    rate = 2\n",
    "# %% [4]\nprint(rate)\n",
  ]
  with_tool(() => {
    expect run_command("--check", input: cells.join("")) == answer("", [
      "line 10: cell [4] read `rate` from cell [3] at line 4 or from before it, but may not in this order",
    ])

    expect_run(cells, [0, 2, 1, 3])
    expect_run(cells[..3], [0, 1, 2])
  })
}

test "a read isn't missing if it may have been set" with scenarios {
  (sets, reads) = ("if id: a = 1\n", "print(a)\n")
  with_tool(() => {
    expect_run(["# %% [2]\n{reads}", "# %% [1]\n{sets}"], [1, 0])
    expect_run(["# %% [1]\n{sets}{reads}"], [0])
    expect_run(["# %% [1]\n{reads}"], [0], top: sets + reads)
  })
}

test "every lambda that a cell may have left in a variable is followed" with scenarios {
  cells: List<Str> = [
    "# %% [1]\nif id: f = lambda: b\n",
    "# %% [2]\nif id: f = 0\n",
    "# %% [3]\nf()\n",
  ]
  with_tool(() => {
    expect_run(["f = lambda: a\n" + cells.join("")], problems: [
      "line 6: cell [3] reads `b`, but no other cell defines it",
      "line 6: cell [3] reads `a`, but no other cell defines it",
    ])
    expect_run([cells[0], "# %% [2]\nf = 0\n", cells[2]], [0, 1, 2], top: "f = lambda: a\n")
  })
}

test "code that can't be followed is refused, with its line" with scenarios {
  with_tool(() => {
    expect run_command("", input: header + price + "# %% [4]\na = 1\nif a:\n  global b\n")
      == refusal("line 13: `global` isn't supported")
    expect run_command("", input: "\u{FEFF}\na = (\n" + price)
      == refusal("line 2: `(` is never closed")
  })
}

test "indentation that wouldn't run is refused, as is a block that goes on in the next cell"
    with scenarios {
  (input, message) = each(
    ("# %% [1]\na = 1\n  b = 2\n", "line 3: this line's indentation matches no block that's open"),
    ("# %% [1]\nif 1:\n\nb = 2\n", "line 4: expected an indented block below line 2"),
    (
      "if 1:\n# %% [1]\n  b = 2\n",
      "line 1: expected an indented block below this, in the same cell",
    ),
    (
      "# %% [1]\n# %% [2]\n  b = 2\n",
      "line 3: unexpected indentation: a block can't carry on from another cell",
    ),
  )
  with_tool(() => {
    expect run_command(each("", "--check"), input: input) == refusal(message)
  })
}

test "a mistyped marker is refused, with its line" with scenarios {
  marker = each("# %%% [2]", "#  %% [2]", "  # %% [2]")
  input = "# %% [1]\na = 1\n# %% [3]\nprint(a)\n{marker}\na = 2\n"
  with_tool(() => {
    expect run_command(each("", "--check"), input: input)
      == refusal("line 5: a mistyped marker: expected exactly `# %%`, at the start of the line")
  })
}

test "missing definitions are reported, and move nothing" with scenarios {
  with_tool(() => {
    expect_run(["# %% [1]\na += len(b) + b\n"], problems: [
      "line 1: cell [1] reads `a`, but no other cell defines it",
      "line 1: cell [1] reads `b`, but no other cell defines it",
    ])
    expect_run(["# %% [5]\na = 1\n# %% [2]\nb = a\n"], problems: [
      "line 3: cell [2] reads `a`, but no cell that ran before it defines it; it will get the value from cell [5] at line 1",
    ])
    expect_run(["# %% [2]\nb = a\n# %% [ ]\na = 1\n"], problems: [
      "line 1: cell [2] reads `a`, but no cell that ran before it defines it, and none above it does",
    ])
    expect_run(["# %% [ ]\nb = a\n# %% [1]\na = 1\n# %% [ ]\nc = a + b\n"], problems: [
      "line 1: cell [ ] reads `a`, but no cell above it defines it",
    ])
    expect_run(["b = a\n# %% [1]\na = b\n"], problems: [
      "line 1: the header reads `a`, but doesn't define it first",
    ])
  })
}

test "a lambda in the header is followed, until a cell replaces it" with scenarios {
  cells: List<Str> = [
    "# %% [2]\nprint(f())\n",
    "# %% [1]\nk = 1\n",
    "# %% [3]\nf = 0\n",
    "# %% [4]\nprint(f)\n",
  ]
  with_tool(() => {
    expect_run(cells[..2], [1, 0], top: "f = lambda: k\n")
    expect_run(cells[2..], [0, 1], top: "f = lambda: k\n")
    expect_run(["f = lambda: k\nf()\n" + cells[1]], problems: [
      "line 1: the header reads `k`, but doesn't define it first",
    ])
  })
}

test "a report names the cell that reads the lambda's variable" with scenarios {
  defines = "# %% [1]\nf = lambda: k\n"
  with_tool(() => {
    expect_run([defines], [0])
    expect_run([defines + "# %% [2]\nf()\n"], problems: [
      "line 3: cell [2] reads `k`, but no other cell defines it",
    ])
    expect run_command("--check", input: defines + "# %% [3]\nf()\n# %% [2]\nk = 1\n").stderr
      == "straighten: line 3: cell [3] read `k` from cell [2] at line 5, but won't in this order\n"
  })
}

test "where the counters don't say which lambda was read, it's the nearest one above"
    with scenarios {
  (far, near) = ("# %% [9]\nf = lambda: a\n", "# %% [8]\nf = lambda: b\n")
  below = "# %% [7]\nf = lambda: c\n"
  with_tool(() => {
    expect_run([far + near + "# %% [ ]\nf()\n" + below], problems: [
      "line 5: cell [ ] reads `b`, but no other cell defines it",
    ])
    expect_run([far + near + "# %% [1]\nf()\n" + below], problems: [
      "line 5: cell [1] reads `f`, but no cell that ran before it defines it; it will get the value from cell [8] at line 3",
      "line 5: cell [1] reads `b`, but no other cell defines it",
    ])
    expect_run(["f = lambda: d\n# %% [ ]\nf()\n" + below], problems: [
      "line 2: cell [ ] reads `d`, but no other cell defines it",
    ])
  })
}

test "a missing definition doesn't stop the rest from being straightened" with scenarios {
  with_tool(() => {
    expect run_command("", input: total + price)
      == answer(price + total, ["line 4: cell [3] reads `math`, but no other cell defines it"])
  })
}

test "a definition stays above its reader, though a link makes its cell move" with scenarios {
  (first, third) = ("# %% [1]\na = 1\n", "# %% [3]\na = 2; b = 5\n")
  second = "# %% [2]\nprint(a, b)\n"
  with_tool(() => {
    expect run_command("", input: first + third + second) == answer(third + first + second, [
      "line 5: cell [2] reads `b`, but no cell that ran before it defines it; it will get the value from cell [3] at line 3",
    ])
  })
}

test "a repeated counter is reported" with scenarios {
  with_tool(() => {
    expect_run(["# %% [1]\na = 1\n# %% [1]\nb = a\n# %% [ ]\n# %% [ ]\n"], problems: [
      "line 3: cell [1] has the same counter as line 1, and is taken to have run later",
    ])
  })
}

test "cells with the same counter stay in order, so a second pass changes no value" with scenarios {
  (first, second, reader) = ("# %% [1]\na = 1\n", "# %% [1]\na = 2\n", "# %% [2]\nprint(a)\n")
  with_tool(() => {
    once = run_command("", input: reader + first + second).stdout
    expect once == first + second + reader
    expect run_command("", input: once).stdout == once
  })
}

test "a __future__ import that ends up below another cell is reported" with scenarios {
  future = "# %% [2]\nfrom __future__ import annotations{each("; ", "\n")}rate = 2\n"
  (first, last) = ("# %% [1]\nrate = 1; base = 5\n", "# %% [3]\nprint(base * rate)\n")
  line = future.count("\n") + 1
  problem = "line 2: the new order puts cell [1] at line {line} above this `from __future__` import, which Python wants first"
  with_tool(() => {
    expect run_command("", input: future + first + last) == answer(first + future + last, [problem])
    expect run_command("--check", input: future + first + last) == answer("", [
      problem,
      "line {line + 2}: cell [3] read `rate` from cell [2] at line 1, but won't in this order",
    ])
  })
}

test "a comment that moves to where it names the encoding is reported" with scenarios {
  (reads, sets) = ("# %% [2]\nprint(a)\n", "# %% [1]\n# Label encoding: words\na = 1\n")
  problem = "line 4: the new order puts this comment in the first two lines, where Python takes it to name the file's encoding"
  with_tool(() => {
    expect run_command("", input: reads + sets) == answer(sets + reads, [problem])
    expect run_command("--check", input: reads + sets) == answer("", [
      "line 1: cell [2] read `a` from cell [1] at line 3, but won't in this order",
      problem,
    ])
  })
}

test "--check lists the broken links, and writes no notebook" with scenarios {
  with_tool(() => {
    expect run_command("--check", input: header + price + total) == CommandResult {}
    expect run_command("--check", input: header + total + price) == answer("", [
      "line 7: cell [3] read `price` from cell [2] at line 13, but won't in this order",
    ])

    expect run_command("--check", input: "# %% [2]\nid = 1\n# %% [1]\nid(0)\n").stderr
      == "straighten: line 3: cell [1] read `id` before any cell had set it, but won't in this order\n"
    expect run_command("--check -o out.py").exit_code == 2
  })
}

test "one misplaced cell doesn't swap two sections" with scenarios {
  last = each("", "# %% [ ]\nprint(1)\n")
  with_tool(() => expect_run(["# %% [7]\nprint(df)\n", sections.join(""), last], [1, 0, 2]))
}

const no_value = "but by then it's been deleted, or was only an `except`'s name"

test "a read of a deleted name is reported" with scenarios {
  input = "# %% [1]\nsales = 1\n# %% [2]\ndel sales\n# %% [3]\nprint(sales)\n"
  with_tool(() => {
    expect_run([input], problems: ["line 5: cell [3] reads `sales`, {no_value}"])
    expect_no_rerun(input, 1)
  })
}

test "deleting a function reads its names, even one that's just been deleted" with scenarios {
  defines = "# %% [1]\na = 1\ndef f(): a\n"
  with_tool(() => {
    expect_run([defines, "# %% [2]\ndel f, a\n"], [0, 1])
    expect_run([defines + "# %% [2]\ndel a, f\n"], problems: [
      "line 4: cell [2] reads `a`, {no_value}",
    ])
  })
}

test "a builtin is back once its name is deleted, but a name from the header isn't" with scenarios {
  with_tool(() => {
    expect_run(["# %% [1]\nmax = 1; del max; max\n", "# %% [2]\nmax\n"], [0, 1])
    expect_run(["a = 1\n# %% [1]\ndel a\n# %% [ ]\na\n"], problems: [
      "line 4: cell [ ] reads `a`, {no_value}",
    ])
    expect_run(["a = 1; del a; a\n# %% [1]\n"], problems: [
      "line 1: the header reads `a`, but doesn't define it first",
    ])
  })
}

test "--out saves to another file, or in place" with scenarios {
  out = each("out.py", "in.py")
  with_tool(() => {
    write_file("in.py", header + total + price)
    expect run_command("in.py -o {out}") == CommandResult {}
    expect read_file(out) == header + price + total
  })
}

test "a notebook that's refused is left as it was" with scenarios {
  text = total + price + "# %% [4]\nglobal price\n"
  with_tool(() => {
    write_file("in.py", text)
    expect run_command("in.py -o in.py").exit_code == 2
    expect read_file("in.py") == text
  })
}

test "whatever fails, a notebook saved in place is the old one or the new one" with scenarios {
  with_tool(() => {
    write_file("in.py", header + total + price)
    check_all_or_nothing("in.py -o in.py")
  })
}
