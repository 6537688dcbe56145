// These tests run the real main on a simulated machine.
import server/scenarios { CommandResult, check_all_or_nothing, read_file, run_command, write_file }

fn with_tool(scene: fn()) { scenarios.run(main, autostart: false, scene) }

fn refusal(message: Str) -> CommandResult {
  CommandResult { exit_code: 2, stderr: "straighten: {message}\n" }
}

// What a run gives if it prints `stdout` and reports these problems.
fn answer(stdout: Str, problems: [Str]) -> CommandResult {
  stderr = problems.map(problem => "straighten: {problem}\n").join("")
  CommandResult { exit_code: if problems.is_empty() { 0 } else { 1 }, stdout, stderr }
}

// Expects a run to report these problems, and to put the cells in `order`, or else to leave them as
// they are. A second run has to move nothing, and `--check` to give the result the same exit code.
fn expect_run(
  cells: [Str],
  order: [Size]? = none,
  problems: [Str] = [],
  top: Str = "",
  options: Str = "",
) {
  input = top + cells.join("")
  stdout = if order is some(moved) {
    top + moved.map(at => copy cells[at]).join("")
  } else {
    copy input
  }

  expected = answer(stdout, problems)
  expect run_command(options, input: input) == expected
  expect run_command(options, input: stdout).stdout == stdout
  expect run_command("{options} --check", input: stdout).exit_code == expected.exit_code
}

const straight = "# %% [1]\na = 1\n# %% [2]\nb = a\n"

test "a notebook comes from a file or from standard input" with scenarios {
  with_tool(() => {
    write_file("in.py", straight)
    expect run_command("in.py") == CommandResult { stdout: straight }
    expect run_command(each("", "-"), input: straight) == CommandResult { stdout: straight }
  })
}

test "input that can't be read is refused" with scenarios {
  with_tool(() => {
    expect run_command("x") == refusal("\"x\": no such file or folder")
    write_file("latin.py", concat(["# %% [1]\n# caf", [u8(0xe9)]]))
    expect run_command("latin.py") == refusal("line 2: the text isn't UTF-8")
    expect run_command("", input: "a = 1\n")
      == refusal("line 1: no cells: each begins with a line such as `# %% [3]`")
  })
}

const header = "# Sales\nimport math\n\n"
const total = "# %% [markdown]\n# The total.\n\n# %% [3]\ntotal = math.ceil(price * 2)\n\n"
const price = "# %% [markdown]\n# The price.\n\n# %% [2]\nprice = 4.2  # each\n\n"
const footer = "# %% [markdown]\n# The end.\n"

test "cells move with their prose, between the header and the footer" with scenarios {
  with_tool(() => {
    expect run_command("", input: header + total + price + footer)
      == CommandResult { stdout: header + price + total + footer }
  })
}

test "a notebook that works isn't rearranged, whatever order it ran in" with scenarios {
  text = "# %% [3]\na = 1\n# %% [9]\nprint(a)\n# %% [1]\na = 2\n# %% [2]\nprint(a)"
  with_tool(() => {
    expect run_command("", input: text) == CommandResult { stdout: text }
  })
}

test "a builtin, or a name from the header, is read before a cell replaces it" with scenarios {
  name = each("sum", "math")
  replaces = "# %% [2]\n{name} = 1\n"
  reads = "# %% [1]\nprint({name})\n"
  with_tool(() => {
    expect run_command("", input: header + replaces + reads).stdout == header + reads + replaces
  })
}

test "a builtin's reader that's moved above the cell that replaces it is reported" with scenarios {
  (defines, reads) = ("# %% [5]\nmax = 100\n", "# %% [2]\nprint(max + 1)\n")
  with_tool(() => {
    expect run_command("", input: defines + reads) == answer(reads + defines, [
      "line 3: cell [2] reads `max`, but is now above its definition in cell [5] at line 1",
    ])

    expect run_command("", input: reads + defines) == CommandResult { stdout: reads + defines }
  })
}

test "a submodule stays above its reader, though another import set the package's name"
    with scenarios {
  (dom, sax) = ("# %% [1]\nimport xml.dom\n", "# %% [2]\nimport xml.sax\n")
  reads = "# %% [3]\nprint(xml.dom.Node)\n"
  with_tool(() => {
    expect run_command("", input: each(sax + dom + reads, sax + reads + dom))
      == CommandResult { stdout: dom + sax + reads }
  })
}

test "a submodule that's only imported later isn't missing, since it may be an attribute"
    with scenarios {
  text = "# %% [1]\nimport os\n# %% [2]\nos.path\n# %% [3]\nimport os.path\n"
  with_tool(() => {
    expect run_command("", input: text) == CommandResult { stdout: text }
  })
}

test "a change that's made by a call stays above those who saw it" with scenarios {
  (x, y) = each(("1", "2"), ("len(rows) + 1", "x * 2"))
  cells: List<Str> = [
    "# %% [1]\nrows = []\n",
    "# %% [4]\nrows.append(x + y)\n",
    "# %% [5]\nprint(rows)\n",
    "# %% [2]\nx = {x}\n",
    "# %% [3]\ny = {y}\n",
  ]
  with_tool(() => expect_run(cells, [0, 3, 4, 1, 2]))
}

test "a change that's made with `inplace=True` stays above those who saw it" with scenarios {
  cells: List<Str> = [
    "# %% [1]\nimport pandas as pd\ndf = pd.read_csv('a.csv')\n",
    "# %% [4]\nprint(df.sum())\n",
    "# %% [3]\ndf['n'].fillna(0, inplace=True)\n",
    "# %% [2]\ndf.dropna(inplace=True)\n",
  ]
  with_tool(() => expect_run(cells, [0, 3, 2, 1]))
}

test "a call that only reads its object moves nothing" with scenarios {
  cells: List<Str> = [
    "# %% [1]\nimport numpy as np\nimport pandas as pd\ndf = pd.read_csv('a.csv')\n",
    "# %% [5]\nprint(df, np.pi)\n",
    "# %% [2]\n# %%time\ndf.head()\n",
    "# %% [3]\nranked = np.sort(df['n'])\n",
    "# %% [4]\ndf.dropna(inplace=False)\n",
  ]
  with_tool(() => expect_run(cells, [0, 1, 2, 3, 4]))
}

test "a stored lambda gets the values that it had where it was used" with scenarios {
  lambda = each("lambda x: x * k", "lambda x, base=k: base + x * k")
  cells: List<Str> = [
    "# %% [1]\nk = 1\n",
    "# %% [2]\nf = {lambda}\n",
    "# %% [4]\nprint(f(10))\n",
    "# %% [3]\nk = 2\n",
  ]
  with_tool(() => expect_run(cells, [0, 1, 3, 2]))
}

test "a stored lambda's variables can be set after it, and it can call itself" with scenarios {
  (defines, sets, uses) = each(
    ("f = lambda x: x * k", "k = 2", "print(f(10))"),
    (
      "fact = lambda n: n * fact(n - 1) if n else one\nshow = lambda n: print(fact(n))",
      "one = 1",
      "show(3)",
    ),
  )
  cells: List<Str> = ["# %% [1]\n{defines}\n", "# %% [2]\n{sets}\n", "# %% [3]\n{uses}\n"]
  with_tool(() => expect_run(cells, [0, 1, 2]))
}

test "a loop's cell comes after what it adds to" with scenarios {
  cells: List<Str> = [
    "# %% [4]\nprint(total)\n",
    "# %% [markdown]\n# Leave out refunds.\n# %% [3]\nfor sale in sales[1:]:\n    if sale < 0:\n        continue\n\n    total += sale\n",
    "# %% [1]\nwith open(\"sales.txt\") as file:\n    sales = [int(line) for line in file]\n",
    "# %% [2]\ntotal = sales[0]\n",
  ]
  with_tool(() => {
    expect_run(cells, [2, 3, 1, 0])
    expect_run(["# %% [1]\nxs = [1, 2]\n\n# %% [2]\nfor x in xs:\n    total += x\n"], problems: [
      "line 4: cell [2] reads `total`, but no other cell defines it",
    ])
  })
}

test "a read comes after each cell that may have set its variable" with scenarios {
  cells: List<Str> = [
    "# %% [3]\ntry:\n    rate = float(typed)\nexcept ValueError as error:\n    print(error)\n",
    "# %% [2]\nfor rate in offers: pass\n",
    "# %% [4]\nprint(rate)\n",
    "# %% [1]\nrate = 1\n",
  ]
  with_tool(
    () => expect_run(
      cells,
      [3, 1, 0, 2],
      top: "offers = []\nif not offers:\n    typed = \"none\"\n",
    )
  )
}

test "a change that a function makes stays above those who saw it" with scenarios {
  cells: List<Str> = [
    "# %% [1]\nrows = []\ndef add(x):\n    y = x * k\n    rows.append(y)\ndef add_all(xs):\n    for x in xs:\n        add(x)\n",
    "# %% [4]\nprint(rows)\n",
    "# %% [3]\nadd_all([1, 2])\n",
    "# %% [2]\nk = len(rows) + 2\n",
  ]
  with_tool(() => expect_run(cells, [0, 3, 2, 1]))
}

test "a never-run call of a function that's moved above it changes nothing that's read"
    with scenarios {
  cells: List<Str> = [
    "# %% [2]\nrows = [n]; k = 5\n",
    "# %% [ ]\nadd(k)\n",
    "# %% [3]\nprint(rows)\n",
    "# %% [1]\nn = 1\ndef add(x): rows.append(x)\n",
  ]
  with_tool(() => expect_run(cells, [3, 0, 2, 1]))
}

test "a never-run call leaves a header's name alone, when --reruns moves its function up"
    with scenarios {
  cells: List<Str> = [
    "# %% [2]\nprint(math.pi)\n",
    "# %% [ ]\nadd(5)\n",
    "# %% [3]\nprint(rows)\n",
    "# %% [9]\nimport math\ndef add(x): rows.append(x)\n",
  ]
  with_tool(() => expect_run(["rows = []\n"] + cells, [0, 4, 1, 3, 2], options: "--reruns"))
}

test "a never-run call that's moved below one function after another ends up harmless"
    with scenarios {
  count = each(2, 30)
  var top = "# %% [1]\ndef add(): rows1.append(1)\n", rest = ""
  for n in 1..=count {
    top.add("rows{n} = []\n")
    rest.add("# %% [{n + 1}]\nprint(rows{n})\ndef add(): rows{min(n + 1, count)}.append(1)\n")
  }

  with_tool(() => expect_run([top, "# %% [ ]\nadd()\n", rest], [0, 2, 1]))
}

test "a name that a never-run call lacks in the result is reported" with scenarios {
  calls = "# %% [2]\nk = n\n# %% [ ]\nprint(convert(k))\n"
  defines = "# %% [1]\nn = 1\ndef convert(x): return x * rate\n"
  with_tool(() => {
    expect run_command("", input: calls + defines)
      == answer(defines + calls, ["line 3: cell [ ] reads `rate`, but no other cell defines it"])
  })
}

test "a class's body gets its values where it's written, and its methods where it's used"
    with scenarios {
  cells: List<Str> = [
    "# %% [5]\nprint(Menu().cost())\n",
    "# %% [4]\ntax = prices.pop(\"tea\")\nprices[\"tax\"] = tax\n",
    "# %% [3]\nclass Menu:\n    size = len(prices)\n    def cost(self):\n        return self.size * tax\n",
    "# %% [1]\nprices = \{\"tea\": 2, \"old\": 9}\n",
    "# %% [2]\ndel prices[\"old\"]\n",
  ]
  with_tool(() => expect_run(cells, [3, 4, 2, 1, 0]))
}

test "a change through `super()` or `type(self)` moves nothing" with scenarios {
  cells: List<Str> = [
    "# %% [1]\nclass Rows(list):\n    count = 0\n    def put(self, x):\n        super().append(x)\n        type(self).count += 1\n",
    "# %% [3]\na = Rows()\n",
    "# %% [2]\nb = Rows()\n",
  ]
  with_tool(() => expect_run(cells, [0, 1, 2]))
}

test "a base class's methods count as read, even if they name the new class" with scenarios {
  shape = "# %% [1]\nclass Shape:\n    def round(self): return Circle()\n"
  with_tool(() => {
    expect_run([shape + "# %% [2]\nclass Circle(Shape): pass\n"], problems: [
      "line 4: cell [2] reads `Circle`, but no other cell defines it",
    ])
  })
}

test "names that are surely set, or are a function's own, move nothing" with scenarios {
  cells: List<Str> = [
    "# %% [4]\ndef unused(i):\n    mode = i\n    return mode + never_defined\n",
    "# %% [3]\ntry:\n    import ujson as json\nexcept ImportError:\n    import json\n",
    "if len(\"ab\") > 2:\n    mode = \"long\"\nelif len(\"ab\") > 1:\n    mode = \"short\"\nelse:\n    mode = \"tiny\"\n",
    "# %% [5]\nfor i in range(3): print(i, mode, json.dumps(i))\n",
    "# %% [2]\nfor i in range(2):\n    print(i)\n",
    "# %% [1]\ni = mode = json = None\n",
  ]
  with_tool(() => expect_run(cells, [0, 1, 2, 3, 4, 5]))
}

test "what can't be followed is refused, however deep it lies" with scenarios {
  input = "# %% [1]\ncount = 0\n# %% [2]\nif count == 0:\n    def bump():\n        global count\n        count += 1\n"
  with_tool(() => {
    expect run_command("", input: input) == refusal("line 6: `global` isn't supported")
  })
}

test "a decorator can't be cut off from its function" with scenarios {
  message = "line 2: expected `def` or `class` below this decorator, in the same block and cell"
  input = each("# %% [1]\n@id\n# %% [2]\n", "\n@id\n# %% [2]\n@id\n", "if 1:\n  @id\n# %% [1]\n")
  with_tool(() => {
    expect run_command("", input: input + "def f(): pass\n") == refusal(message)
    expect_run(["# %% [1]\n@id\n", "# %% [2]\na = 1\n"], [0, 1])  // No definition could follow it.
  })
}

test "a clause can't be in the next cell" with scenarios {
  opening = each("if 1: pass", "for a in '': pass", "try: pass\nexcept: pass")
  line = opening.count("\n") + 4
  with_tool(() => {
    expect run_command("", input: "# %% [1]\n{opening}\n# %% [2]\nelse: pass\n")
      == refusal("line {line}: `else` doesn't continue a statement in this cell")
  })
}

test "--check names a read whose cells aren't in the order that they ran" with scenarios {
  cells: List<Str> = [
    "# %% [1]\nrate = 1\nvip = sale = True\n",
    "# %% [3]\nif vip:\n    rate = 3\n",
    "# %% [2]\nif sale:\n    rate = 2\n",
    "# %% [4]\nprint(rate)\n",
  ]
  with_tool(() => {
    expect run_command("--check", input: cells.join("")) == answer("", [
      "line 10: cell [4] read `rate` from cell [3] at line 4 or from before it, but may not in this order",
    ])

    expect_run(cells, [0, 2, 1, 3])
    expect_run(cells[..3], [0, 1, 2])
  })
}

test "a read isn't missing if it may have been set" with scenarios {
  (sets, reads) = ("if id: a = 1\n", "print(a)\n")
  with_tool(() => {
    expect_run(["# %% [2]\n{reads}", "# %% [1]\n{sets}"], [1, 0])
    expect_run(["# %% [1]\n{sets}{reads}"], [0])
    expect_run(["# %% [1]\n{reads}"], [0], top: sets + reads)
  })
}

test "every lambda that a cell may have left in a variable is followed" with scenarios {
  cells: List<Str> = [
    "# %% [1]\nif id: f = lambda: b\n",
    "# %% [2]\nif id: f = 0\n",
    "# %% [3]\nf()\n",
  ]
  with_tool(() => {
    expect_run(["f = lambda: a\n" + cells.join("")], problems: [
      "line 6: cell [3] reads `b`, but no other cell defines it",
      "line 6: cell [3] reads `a`, but no other cell defines it",
    ])
    expect_run([cells[0], "# %% [2]\nf = 0\n", cells[2]], [0, 1, 2], top: "f = lambda: a\n")
  })
}

test "code that can't be followed is refused, with its line" with scenarios {
  with_tool(() => {
    expect run_command("", input: header + price + "# %% [4]\na = 1\nif a:\n  global b\n")
      == refusal("line 13: `global` isn't supported")
    expect run_command("", input: "\u{FEFF}\na = (\n" + price)
      == refusal("line 2: `(` is never closed")
  })
}

test "indentation that wouldn't run is refused, as is a block that goes on in the next cell"
    with scenarios {
  (input, message) = each(
    ("# %% [1]\na = 1\n  b = 2\n", "line 3: this line's indentation matches no block that's open"),
    ("# %% [1]\nif 1:\n\nb = 2\n", "line 4: expected an indented block below line 2"),
    (
      "if 1:\n# %% [1]\n  b = 2\n",
      "line 1: expected an indented block below this, in the same cell",
    ),
    (
      "# %% [1]\n# %% [2]\n  b = 2\n",
      "line 3: unexpected indentation: a block can't carry on from another cell",
    ),
  )
  with_tool(() => {
    expect run_command(each("", "--check"), input: input) == refusal(message)
  })
}

test "a mistyped marker is refused, with its line" with scenarios {
  marker = each("# %%% [2]", "#  %% [2]", "  # %% [2]")
  input = "# %% [1]\na = 1\n# %% [3]\nprint(a)\n{marker}\na = 2\n"
  with_tool(() => {
    expect run_command(each("", "--check"), input: input)
      == refusal("line 5: a mistyped marker: expected exactly `# %%`, at the start of the line")
  })
}

test "missing definitions are reported, and move nothing" with scenarios {
  with_tool(() => {
    expect_run(["# %% [1]\na += len(b) + b\n"], problems: [
      "line 1: cell [1] reads `a`, but no other cell defines it",
      "line 1: cell [1] reads `b`, but no other cell defines it",
    ])
    expect_run(["# %% [5]\na = 1\n# %% [2]\nb = a\n"], problems: [
      "line 3: cell [2] reads `a`, but no cell that ran before it defines it; it will get the value from cell [5] at line 1",
    ])
    expect_run(["# %% [2]\nb = a\n# %% [ ]\na = 1\n"], problems: [
      "line 1: cell [2] reads `a`, but no cell that ran before it defines it, and none above it does",
    ])
    expect_run(["# %% [ ]\nb = a\n# %% [1]\na = 1\n# %% [ ]\nc = a + b\n"], problems: [
      "line 1: cell [ ] reads `a`, but no cell above it defines it",
    ])
    expect_run(["b = a\n# %% [1]\na = b\n"], problems: [
      "line 1: the header reads `a`, but doesn't define it first",
    ])
  })
}

test "a lambda in the header is followed, until a cell replaces it" with scenarios {
  cells: List<Str> = [
    "# %% [2]\nprint(f())\n",
    "# %% [1]\nk = 1\n",
    "# %% [3]\nf = 0\n",
    "# %% [4]\nprint(f)\n",
  ]
  with_tool(() => {
    expect_run(cells[..2], [1, 0], top: "f = lambda: k\n")
    expect_run(cells[2..], [0, 1], top: "f = lambda: k\n")
    expect_run(["f = lambda: k\nf()\n" + cells[1]], problems: [
      "line 1: the header reads `k`, but doesn't define it first",
    ])
  })
}

test "a report names the cell that reads the lambda's variable" with scenarios {
  defines = "# %% [1]\nf = lambda: k\n"
  with_tool(() => {
    expect_run([defines], [0])
    expect_run([defines + "# %% [2]\nf()\n"], problems: [
      "line 3: cell [2] reads `k`, but no other cell defines it",
    ])
    expect run_command("--check", input: defines + "# %% [3]\nf()\n# %% [2]\nk = 1\n").stderr
      == "straighten: line 3: cell [3] read `k` from cell [2] at line 5, but won't in this order\n"
  })
}

test "where the counters don't say which lambda was read, it's the nearest one above"
    with scenarios {
  (far, near) = ("# %% [9]\nf = lambda: a\n", "# %% [8]\nf = lambda: b\n")
  below = "# %% [7]\nf = lambda: c\n"
  with_tool(() => {
    expect_run([far + near + "# %% [ ]\nf()\n" + below], problems: [
      "line 5: cell [ ] reads `b`, but no other cell defines it",
    ])
    expect_run([far + near + "# %% [1]\nf()\n" + below], problems: [
      "line 5: cell [1] reads `f`, but no cell that ran before it defines it; it will get the value from cell [8] at line 3",
      "line 5: cell [1] reads `b`, but no other cell defines it",
    ])
    expect_run(["f = lambda: d\n# %% [ ]\nf()\n" + below], problems: [
      "line 2: cell [ ] reads `d`, but no other cell defines it",
    ])
  })
}

test "a missing definition doesn't stop the rest from being straightened" with scenarios {
  with_tool(() => {
    expect run_command("", input: total + price)
      == answer(price + total, ["line 4: cell [3] reads `math`, but no other cell defines it"])
  })
}

test "a definition stays above its reader, though a link makes its cell move" with scenarios {
  (first, third) = ("# %% [1]\na = 1\n", "# %% [3]\na = 2; b = 5\n")
  second = "# %% [2]\nprint(a, b)\n"
  with_tool(() => {
    expect run_command("", input: first + third + second) == answer(third + first + second, [
      "line 5: cell [2] reads `b`, but no cell that ran before it defines it; it will get the value from cell [3] at line 3",
    ])
  })
}

test "a repeated counter is reported" with scenarios {
  with_tool(() => {
    expect_run(["# %% [1]\na = 1\n# %% [1]\nb = a\n# %% [ ]\n# %% [ ]\n"], problems: [
      "line 3: cell [1] has the same counter as line 1, and is taken to have run later",
    ])
  })
}

test "cells with the same counter stay in order, so a second pass changes no value" with scenarios {
  (first, second, reader) = ("# %% [1]\na = 1\n", "# %% [1]\na = 2\n", "# %% [2]\nprint(a)\n")
  with_tool(() => {
    once = run_command("", input: reader + first + second).stdout
    expect once == first + second + reader
    expect run_command("", input: once).stdout == once
  })
}

test "a __future__ import that ends up below another cell is reported" with scenarios {
  future = "# %% [2]\nfrom __future__ import annotations{each("; ", "\n")}rate = 2\n"
  (first, last) = ("# %% [1]\nrate = 1; base = 5\n", "# %% [3]\nprint(base * rate)\n")
  line = future.count("\n") + 1
  problem = "line 2: the new order puts cell [1] at line {line} above this `from __future__` import, which Python wants first"
  with_tool(() => {
    expect run_command("", input: future + first + last) == answer(first + future + last, [problem])
    expect run_command("--check", input: future + first + last) == answer("", [
      problem,
      "line {line + 2}: cell [3] read `rate` from cell [2] at line 1, but won't in this order",
    ])
  })
}

test "a comment that moves to where it names the encoding is reported" with scenarios {
  (reads, sets) = ("# %% [2]\nprint(a)\n", "# %% [1]\n# Label encoding: words\na = 1\n")
  problem = "line 4: the new order puts this comment in the first two lines, where Python takes it to name the file's encoding"
  with_tool(() => {
    expect run_command("", input: reads + sets) == answer(sets + reads, [problem])
    expect run_command("--check", input: reads + sets) == answer("", [
      "line 1: cell [2] read `a` from cell [1] at line 3, but won't in this order",
      problem,
    ])
  })
}

test "--check lists the broken links, and writes no notebook" with scenarios {
  with_tool(() => {
    expect run_command("--check", input: header + price + total) == CommandResult {}
    expect run_command("--check", input: header + total + price) == answer("", [
      "line 7: cell [3] read `price` from cell [2] at line 13, but won't in this order",
    ])

    expect run_command("--check", input: "# %% [2]\nid = 1\n# %% [1]\nid(0)\n").stderr
      == "straighten: line 3: cell [1] read `id` before any cell had set it, but won't in this order\n"
    expect run_command("--check -o out.py").exit_code == 2
  })
}

const sections: List<Text> = [
  "# %% [1]\ndf = \"raw\"\n",
  "# %% [2]\ndf = df.upper()\n",
  "# %% [3]\nopen(\"clean.txt\", \"w\").write(df)\n",
  "# %% [4]\ndf = open(\"clean.txt\").read()\n",
  "# %% [5]\nprint(len(df))\n",
  "# %% [6]\nprint(df[0])\n",
]

test "one misplaced cell doesn't swap two sections" with scenarios {
  last = each("", "# %% [ ]\nprint(1)\n")
  with_tool(() => expect_run(["# %% [7]\nprint(df)\n", sections.join(""), last], [1, 0, 2]))
}

const setup = "# %% [markdown]\n# Setup\n# %% [5]\nimport pandas as pd\n"
const loads = "# %% [2]\ndf = pd.read_csv(\"a.csv\")\n# %% [3]\nprint(df)\n"

const no_pd =
  "cell [2] reads `pd`, but no cell that ran before it defines it, and none above it does"

test "with --reruns, a read whose rerun cell is above it counts as defined" with scenarios {
  with_tool(() => {
    expect run_command("--reruns", input: setup + loads) == CommandResult { stdout: setup + loads }
    expect run_command("--check --reruns", input: setup + loads) == CommandResult {}
    expect run_command("--check --reruns", input: loads + setup) == answer("", ["line 1: {no_pd}"])
    expect_run([loads + setup], problems: ["line 1: {no_pd}"])
  })
}

test "a rerun cell goes above its readers, with its prose" with scenarios {
  with_tool(() => {
    expect_run(["# Sales\n", loads, setup], [0, 2, 1], options: "--reruns")
    write_file("in.py", loads + setup)
    expect run_command("in.py --reruns -o in.py") == CommandResult {}
    expect read_file("in.py") == setup + loads
  })
}

test "a rerun cell doesn't make a misplaced cell swap two sections" with scenarios {
  (misplaced, rest) = ("# %% [7]\nprint(df)\n", sections.join("").replace("\"raw\"", "pd.f()"))
  imports = "# %% [9]\nimport pandas as pd\n"
  with_tool(() => {
    expect_run([imports, misplaced, rest], [0, 2, 1], options: "--reruns")
    expect_run([misplaced, rest, imports], [2, 1, 0], options: "--reruns")
  })
}

test "a rerun cell may have a rerun cell of its own" with scenarios {
  cells: List<Str> = [
    "# %% [1]\nprint(df)\n",
    "# %% [4]\ndf = pd.read_csv(\"a.csv\")\n",
    "# %% [6]\nimport pandas as pd\n",
  ]
  with_tool(() => expect_run(cells, [2, 1, 0], options: "--reruns"))
}

test "a rerun cell doesn't overwrite what its reader got from another" with scenarios {
  cells: List<Str> = ["# %% [1]\nk = 1\n", "# %% [2]\npd.f(k)\n", "# %% [5]\nimport pd; k = 2\n"]
  with_tool(() => expect_run(cells, [2, 0, 1], options: "--reruns"))
}

test "a rerun cell that would break a link stays below, and the read is reported" with scenarios {
  (reads, sets) = each(("df = pd.f()", "df.head()"), ("pd.f(max)", "max = 1"))
  cells: List<Str> = ["# %% [2]\n{reads}\n", "# %% [5]\nimport pd; {sets}\n"]
  with_tool(() => {
    expect_run(cells, [0, 1], ["line 1: {no_pd}"], options: "--reruns")
    expect_run(
      cells + ["# %% [3]\nnp.f()\n", "# %% [6]\nimport np\n"],
      [0, 1, 3, 2],
      ["line 1: {no_pd}"],
      options: "--reruns",
    )
  })
}

test "a read follows its rerun cell's function, to names that have rerun cells too" with scenarios {
  cells: List<Str> = [
    "# %% [3]\nprint(area(2))\n",
    "# %% [7]\nimport math\ndef area(r):\n    return pi * r * r\n",
    "# %% [2]\npi = math.pi\n",
  ]
  chain: List<Str> = [
    "# %% [1]\nf()\n",
    "# %% [2]\nf = lambda: A().m()\n",
    "# %% [3]\nclass A:\n    def m(self): return k\n",
    "# %% [4]\nk = 1\n",
  ]
  with_tool(() => {
    expect_run(cells, [1, 2, 0], options: "--reruns")
    expect_run(chain, [1, 2, 3, 0], options: "--reruns")
  })
}

test "a missing name in a rerun cell's function is reported" with scenarios {
  cells: List<Str> = [
    "# %% [3]\nprint(convert(2))\n",
    "# %% [7]\ndef convert(x):\n    return x * rate\n",
  ]
  with_tool(() => {
    expect_run(
      cells,
      [1, 0],
      ["line 1: cell [3] reads `rate`, but no other cell defines it"],
      options: "--reruns",
    )
    expect run_command("--check --reruns", input: cells.join("")).stderr.contains("`rate`")
  })
}

test "a change that a rerun cell's function makes stays above those who saw it" with scenarios {
  cells: List<Str> = [
    "# %% [3]\nprint(rows)\n",
    "# %% [2]\nadd(1)\n",
    "# %% [7]\nrows = []\ndef add(x): rows.append(x)\n",
  ]
  with_tool(() => {
    expect_run(cells, [2, 1, 0], options: "--reruns")
    expect_run(
      cells + ["# %% [4]\nadd(2)\n"],
      [2, 1, 0, 3],
      [
        "line 3: cell [2] reads `rows`, but no cell that ran before it defines it; it will get the value from cell [7] at line 5",
      ],
      options: "--reruns",
    )
  })
}

test "a rerun cell's function is passed on by a reader that doesn't surely replace it"
    with scenarios {
  (reads, order) = each(
    ("f.name = 'a'", [0, 4, 1, 3, 2]),
    ("if f(): f = id", [0, 4, 1, 3, 2]),
    ("f = f()", [0, 4, 1, 2, 3]),
  )
  cells: List<Str> = [
    "# %% [1]\nk = 1\n",
    "# %% [2]\n{reads}\n",
    "# %% [4]\nf()\n",
    "# %% [3]\nk += 1\n",
    "# %% [7]\ndef f(): return k\n",
  ]
  with_tool(() => expect_run(cells, order.map(index => Size(index)), options: "--reruns"))
}

test "a read that has no rerun cell doesn't follow a function that's below it" with scenarios {
  (reads, exit_code) = each(
    ("# %% [2]\nif id: f = id\nf()\n", u8(0)),
    ("# %% [1]\nif id: f = id\n# %% [2]\nf()\n", 0),
    ("f = id\n# %% [2]\nf()\n", 0),
    ("# %% [ ]\nf()\n", 1),
    ("# %% [7]\nf()\n", 1),
    ("# %% [8]\nf = id\n# %% [2]\nf()\n", 1),
    ("# %% [2]\nf()\n# %% [8]\ndef g(): f.a = k\nk = 1\n# %% [9]\ng()\n", 1),
  )
  other = "# %% [3]\nh()\n# %% [6]\nh = lambda: id\n"
  input = reads + "# %% [7]\ndef f(): return nowhere\n"
  with_tool(() => {
    expect_no_rerun(input, exit_code)
    expect run_command("--reruns", input: input + other).stderr
      == run_command("", input: input).stderr
  })
}

test "a read loses its rerun cell if the function has a second cell change the name"
    with scenarios {
  cells: List<Str> = [
    "# %% [2]\nA()\n",
    "# %% [3]\nA()\n",
    "# %% [7]\nclass A:\n    def m(self): A.count += 1\n",
  ]
  with_tool(() => {
    expect_run(cells[1..], [1, 0], options: "--reruns")
    expect_run(cells, [0, 1, 2], ["line 1: {no_pd.replace("pd", "A")}"], options: "--reruns")
  })
}

test "--check tells of an import that a rerun cell would displace" with scenarios {
  input = "# %% [2]\nfrom __future__ import annotations; pd.f()\n" + setup
  with_tool(() => {
    expect run_command(each("--reruns", "--reruns --check"), input: input).stderr
      .contains("line 2: the new order puts cell [5] at line 5 above this `from __future__` import")
  })
}

// Expects `--reruns` to make no difference, and the run to end with `exit_code`.
fn expect_no_rerun(input: Str, exit_code: u8) {
  for option in ["", "--check"] {
    plain = run_command(option, input: input)
    expect plain.exit_code == exit_code and run_command("--reruns {option}", input: input) == plain
  }
}

test "a missing read with no rerun cell is reported as it is without --reruns" with scenarios {
  reads = "# %% [2]\nprint(rate, tax)\n"
  sets = "# %% [5]\nrate = 1\n# %% [6]\nrate = 2\n# %% [ ]\ntax = 3\n"
  with_tool(() => {
    expect_no_rerun(each(reads + sets, sets + reads), 1)
    expect_run([reads + sets], problems: [
      "line 1: cell [2] reads `rate`, but no cell that ran before it defines it, and none above it does",
      "line 1: cell [2] reads `tax`, but no cell that ran before it defines it, and none above it does",
    ])
  })
}

test "with --reruns, a builtin's name that only one import sets is like any other" with scenarios {
  (module, name) = each(("math", "pow"), ("IPython.display", "display"))
  cells: List<Str> = [
    "# %% [9]\nimport math; from {module} import {name}\n",
    "# %% [2]\nr = math.pi\n",
    "# %% [3]\nprint({name}(r, 2))\n",
  ]
  with_tool(() => expect_run(cells, [0, 1, 2], options: "--reruns"))
}

test "with --reruns, an imported builtin stays a builtin if a cell above the import reads it"
    with scenarios {
  cells: List<Str> = [
    "# %% [2]\nprint(pow(r, 2))\n",
    "# %% [1]\nr = 3\n",
    "# %% [3]\nfrom math import pow\nprint(pow(r, 2))\n",
  ]
  with_tool(() => expect_run(cells, [1, 0, 2], options: "--reruns"))
}

test "what --check would find in the result is reported, with its line in the input"
    with scenarios {
  // In the result, no cell above the import reads `pow`, so it's no longer a builtin.
  imports: List<Str> = ["# %% [2]\npow(1, 2)\n", "# %% [1]\npow(1, 2); from math import pow\n"]

  // In the result, `f` may hold the function that has moved above the call.
  calls: List<Str> = ["# %% [2]\nif id: f = id\nf(pd)\n", "# %% [3]\nimport pd\ndef f(x): k\n"]
  with_tool(() => {
    expect_run(
      imports,
      [1, 0],
      ["line 3: cell [1] reads `pow`, but no other cell defines it"],
      options: "--reruns",
    )
    expect_run(
      calls,
      [1, 0],
      ["line 1: cell [2] reads `k`, but no other cell defines it"],
      options: "--reruns",
    )
  })
}

test "a cell that deletes a name is never its rerun cell" with scenarios {
  cells: List<Str> = [
    "# %% [2]\nprint(len(raw))\n",
    "# %% [5]\nraw = [3, 1]; clean = sorted(raw); del raw\n",
  ]
  with_tool(() => {
    expect_run(cells, [0, 1], ["line 1: {no_pd.replace("pd", "raw")}"], options: "--reruns")
    expect_run(
      cells.reversed(),
      [0, 1],
      ["line 3: cell [2] reads `raw`, but no cell that ran before it defines it"],
      options: "--reruns",
    )
  })
}

const no_value = "but by then it's been deleted, or was only an `except`'s name"

test "a read of a deleted name is reported" with scenarios {
  input = "# %% [1]\nsales = 1\n# %% [2]\ndel sales\n# %% [3]\nprint(sales)\n"
  with_tool(() => {
    expect_run([input], problems: ["line 5: cell [3] reads `sales`, {no_value}"])
    expect_no_rerun(input, 1)
  })
}

test "deleting a function reads its names, even one that's just been deleted" with scenarios {
  defines = "# %% [1]\na = 1\ndef f(): a\n"
  with_tool(() => {
    expect_run([defines, "# %% [2]\ndel f, a\n"], [0, 1])
    expect_run([defines + "# %% [2]\ndel a, f\n"], problems: [
      "line 4: cell [2] reads `a`, {no_value}",
    ])
  })
}

test "a builtin is back once its name is deleted, but a name from the header isn't" with scenarios {
  with_tool(() => {
    expect_run(["# %% [1]\nmax = 1; del max; max\n", "# %% [2]\nmax\n"], [0, 1])
    expect_run(["a = 1\n# %% [1]\ndel a\n# %% [ ]\na\n"], problems: [
      "line 4: cell [ ] reads `a`, {no_value}",
    ])
    expect_run(["a = 1; del a; a\n# %% [1]\n"], problems: [
      "line 1: the header reads `a`, but doesn't define it first",
    ])
  })
}

test "--out saves to another file, or in place" with scenarios {
  out = each("out.py", "in.py")
  with_tool(() => {
    write_file("in.py", header + total + price)
    expect run_command("in.py -o {out}") == CommandResult {}
    expect read_file(out) == header + price + total
  })
}

test "a notebook that's refused is left as it was" with scenarios {
  text = total + price + "# %% [4]\nglobal price\n"
  with_tool(() => {
    write_file("in.py", text)
    expect run_command("in.py -o in.py").exit_code == 2
    expect read_file("in.py") == text
  })
}

test "whatever fails, a notebook saved in place is the old one or the new one" with scenarios {
  with_tool(() => {
    write_file("in.py", header + total + price)
    check_all_or_nothing("in.py -o in.py")
  })
}
