// Tests calls, functions, lambdas and classes.
import server/scenarios { run_command }
import ./helpers { answer, expect_run, with_tool }

test "a change that's made by a call stays above those who saw it" with scenarios {
  (x, y) = each(("1", "2"), ("len(rows) + 1", "x * 2"))
  cells: List<Str> = [
    "# %% [1]\nrows = []\n",
    "# %% [4]\nrows.append(x + y)\n",
    "# %% [5]\nprint(rows)\n",
    "# %% [2]\nx = {x}\n",
    "# %% [3]\ny = {y}\n",
  ]
  with_tool(() => expect_run(cells, [0, 3, 4, 1, 2]))
}

test "a change that's made with `inplace=True` stays above those who saw it" with scenarios {
  cells: List<Str> = [
    "# %% [1]\nimport pandas as pd\ndf = pd.read_csv('a.csv')\n",
    "# %% [4]\nprint(df.sum())\n",
    "# %% [3]\ndf['n'].fillna(0, inplace=True)\n",
    "# %% [2]\ndf.dropna(inplace=True)\n",
  ]
  with_tool(() => expect_run(cells, [0, 3, 2, 1]))
}

test "a call that only reads its object moves nothing" with scenarios {
  cells: List<Str> = [
    "# %% [1]\nimport numpy as np\nimport pandas as pd\ndf = pd.read_csv('a.csv')\n",
    "# %% [5]\nprint(df, np.pi)\n",
    "# %% [2]\n# %%time\ndf.head()\n",
    "# %% [3]\nranked = np.sort(df['n'])\n",
    "# %% [4]\ndf.dropna(inplace=False)\n",
  ]
  with_tool(() => expect_run(cells, [0, 1, 2, 3, 4]))
}

test "a change through `super()` or `type(self)` moves nothing" with scenarios {
  cells: List<Str> = [
    "# %% [1]\nclass Rows(list):\n    count = 0\n    def put(self, x):\n        super().append(x)\n        type(self).count += 1\n",
    "# %% [3]\na = Rows()\n",
    "# %% [2]\nb = Rows()\n",
  ]
  with_tool(() => expect_run(cells, [0, 1, 2]))
}

test "a stored lambda gets the values that it had where it was used" with scenarios {
  lambda = each("lambda x: x * k", "lambda x, base=k: base + x * k")
  cells: List<Str> = [
    "# %% [1]\nk = 1\n",
    "# %% [2]\nf = {lambda}\n",
    "# %% [4]\nprint(f(10))\n",
    "# %% [3]\nk = 2\n",
  ]
  with_tool(() => expect_run(cells, [0, 1, 3, 2]))
}

test "a stored lambda's variables can be set after it, and it can call itself" with scenarios {
  (defines, sets, uses) = each(
    ("f = lambda x: x * k", "k = 2", "print(f(10))"),
    (
      "fact = lambda n: n * fact(n - 1) if n else one\nshow = lambda n: print(fact(n))",
      "one = 1",
      "show(3)",
    ),
  )
  cells: List<Str> = ["# %% [1]\n{defines}\n", "# %% [2]\n{sets}\n", "# %% [3]\n{uses}\n"]
  with_tool(() => expect_run(cells, [0, 1, 2]))
}

test "a lambda in the header is followed, until a cell replaces it" with scenarios {
  cells: List<Str> = [
    "# %% [2]\nprint(f())\n",
    "# %% [1]\nk = 1\n",
    "# %% [3]\nf = 0\n",
    "# %% [4]\nprint(f)\n",
  ]
  with_tool(() => {
    expect_run(cells[..2], [1, 0], top: "f = lambda: k\n")
    expect_run(cells[2..], [0, 1], top: "f = lambda: k\n")
    expect_run(["f = lambda: k\nf()\n" + cells[1]], problems: [
      "line 1: the header reads `k`, but doesn't define it first",
    ])
  })
}

test "every lambda that a cell may have left in a variable is followed" with scenarios {
  cells: List<Str> = [
    "# %% [1]\nif id: f = lambda: b\n",
    "# %% [2]\nif id: f = 0\n",
    "# %% [3]\nf()\n",
  ]
  with_tool(() => {
    expect_run(["f = lambda: a\n" + cells.join("")], problems: [
      "line 6: cell [3] reads `b`, but no other cell defines it",
      "line 6: cell [3] reads `a`, but no other cell defines it",
    ])
    expect_run([cells[0], "# %% [2]\nf = 0\n", cells[2]], [0, 1, 2], top: "f = lambda: a\n")
  })
}

test "where the counters don't say which lambda was read, it's the nearest one above"
    with scenarios {
  (far, near) = ("# %% [9]\nf = lambda: a\n", "# %% [8]\nf = lambda: b\n")
  below = "# %% [7]\nf = lambda: c\n"
  with_tool(() => {
    expect_run([far + near + "# %% [ ]\nf()\n" + below], problems: [
      "line 5: cell [ ] reads `b`, but no other cell defines it",
    ])
    expect_run([far + near + "# %% [1]\nf()\n" + below], problems: [
      "line 5: cell [1] reads `f`, but no cell that ran before it defines it; it will get the value from cell [8] at line 3",
      "line 5: cell [1] reads `b`, but no other cell defines it",
    ])
    expect_run(["f = lambda: d\n# %% [ ]\nf()\n" + below], problems: [
      "line 2: cell [ ] reads `d`, but no other cell defines it",
    ])
  })
}

test "a report names the cell that reads the lambda's variable" with scenarios {
  defines = "# %% [1]\nf = lambda: k\n"
  with_tool(() => {
    expect_run([defines], [0])
    expect_run([defines + "# %% [2]\nf()\n"], problems: [
      "line 3: cell [2] reads `k`, but no other cell defines it",
    ])
    expect run_command("--check", input: defines + "# %% [3]\nf()\n# %% [2]\nk = 1\n").stderr
      == "straighten: line 3: cell [3] read `k` from cell [2] at line 5, but won't in this order\n"
  })
}

test "a change that a function makes stays above those who saw it" with scenarios {
  cells: List<Str> = [
    "# %% [1]\nrows = []\ndef add(x):\n    y = x * k\n    rows.append(y)\ndef add_all(xs):\n    for x in xs:\n        add(x)\n",
    "# %% [4]\nprint(rows)\n",
    "# %% [3]\nadd_all([1, 2])\n",
    "# %% [2]\nk = len(rows) + 2\n",
  ]
  with_tool(() => expect_run(cells, [0, 3, 2, 1]))
}

test "a class's body gets its values where it's written, and its methods where it's used"
    with scenarios {
  cells: List<Str> = [
    "# %% [5]\nprint(Menu().cost())\n",
    "# %% [4]\ntax = prices.pop(\"tea\")\nprices[\"tax\"] = tax\n",
    "# %% [3]\nclass Menu:\n    size = len(prices)\n    def cost(self):\n        return self.size * tax\n",
    "# %% [1]\nprices = \{\"tea\": 2, \"old\": 9}\n",
    "# %% [2]\ndel prices[\"old\"]\n",
  ]
  with_tool(() => expect_run(cells, [3, 4, 2, 1, 0]))
}

test "a base class's methods count as read, even if they name the new class" with scenarios {
  shape = "# %% [1]\nclass Shape:\n    def round(self): return Circle()\n"
  with_tool(() => {
    expect_run([shape + "# %% [2]\nclass Circle(Shape): pass\n"], problems: [
      "line 4: cell [2] reads `Circle`, but no other cell defines it",
    ])
  })
}

test "names that are surely set, or are a function's own, move nothing" with scenarios {
  cells: List<Str> = [
    "# %% [4]\ndef unused(i):\n    mode = i\n    return mode + never_defined\n",
    "# %% [3]\ntry:\n    import ujson as json\nexcept ImportError:\n    import json\n",
    "if len(\"ab\") > 2:\n    mode = \"long\"\nelif len(\"ab\") > 1:\n    mode = \"short\"\nelse:\n    mode = \"tiny\"\n",
    "# %% [5]\nfor i in range(3): print(i, mode, json.dumps(i))\n",
    "# %% [2]\nfor i in range(2):\n    print(i)\n",
    "# %% [1]\ni = mode = json = None\n",
  ]
  with_tool(() => expect_run(cells, [0, 1, 2, 3, 4, 5]))
}

test "a never-run call of a function that's moved above it changes nothing that's read"
    with scenarios {
  cells: List<Str> = [
    "# %% [2]\nrows = [n]; k = 5\n",
    "# %% [ ]\nadd(k)\n",
    "# %% [3]\nprint(rows)\n",
    "# %% [1]\nn = 1\ndef add(x): rows.append(x)\n",
  ]
  with_tool(() => expect_run(cells, [3, 0, 2, 1]))
}

test "a never-run call leaves a header's name alone, when --reruns moves its function up"
    with scenarios {
  cells: List<Str> = [
    "# %% [2]\nprint(math.pi)\n",
    "# %% [ ]\nadd(5)\n",
    "# %% [3]\nprint(rows)\n",
    "# %% [9]\nimport math\ndef add(x): rows.append(x)\n",
  ]
  with_tool(() => expect_run(["rows = []\n"] + cells, [0, 4, 1, 3, 2], options: "--reruns"))
}

test "a never-run call that's moved below one function after another ends up harmless"
    with scenarios {
  count = each(2, 30)
  var top = "# %% [1]\ndef add(): rows1.append(1)\n", rest = ""
  for n in 1..=count {
    top.add("rows{n} = []\n")
    rest.add("# %% [{n + 1}]\nprint(rows{n})\ndef add(): rows{min(n + 1, count)}.append(1)\n")
  }

  with_tool(() => expect_run([top, "# %% [ ]\nadd()\n", rest], [0, 2, 1]))
}

test "a name that a never-run call lacks in the result is reported" with scenarios {
  calls = "# %% [2]\nk = n\n# %% [ ]\nprint(convert(k))\n"
  defines = "# %% [1]\nn = 1\ndef convert(x): return x * rate\n"
  with_tool(() => {
    expect run_command("", input: calls + defines)
      == answer(defines + calls, ["line 3: cell [ ] reads `rate`, but no other cell defines it"])
  })
}
