// Tests what `--reruns` does.
import server/scenarios { CommandResult, read_file, run_command, write_file }
import ./helpers { answer, expect_no_rerun, expect_run, sections, with_tool }

const setup = "# %% [markdown]\n# Setup\n# %% [5]\nimport pandas as pd\n"
const loads = "# %% [2]\ndf = pd.read_csv(\"a.csv\")\n# %% [3]\nprint(df)\n"

const no_pd =
  "cell [2] reads `pd`, but no cell that ran before it defines it, and none above it does"

test "with --reruns, a read whose rerun cell is above it counts as defined" with scenarios {
  with_tool(() => {
    expect run_command("--reruns", input: setup + loads) == CommandResult { stdout: setup + loads }
    expect run_command("--check --reruns", input: setup + loads) == CommandResult {}
    expect run_command("--check --reruns", input: loads + setup) == answer("", ["line 1: {no_pd}"])
    expect_run([loads + setup], problems: ["line 1: {no_pd}"])
  })
}

test "a rerun cell goes above its readers, with its prose" with scenarios {
  with_tool(() => {
    expect_run(["# Sales\n", loads, setup], [0, 2, 1], options: "--reruns")
    write_file("in.py", loads + setup)
    expect run_command("in.py --reruns -o in.py") == CommandResult {}
    expect read_file("in.py") == setup + loads
  })
}

test "a rerun cell doesn't make a misplaced cell swap two sections" with scenarios {
  (misplaced, rest) = ("# %% [7]\nprint(df)\n", sections.join("").replace("\"raw\"", "pd.f()"))
  imports = "# %% [9]\nimport pandas as pd\n"
  with_tool(() => {
    expect_run([imports, misplaced, rest], [0, 2, 1], options: "--reruns")
    expect_run([misplaced, rest, imports], [2, 1, 0], options: "--reruns")
  })
}

test "a rerun cell may have a rerun cell of its own" with scenarios {
  cells: List<Str> = [
    "# %% [1]\nprint(df)\n",
    "# %% [4]\ndf = pd.read_csv(\"a.csv\")\n",
    "# %% [6]\nimport pandas as pd\n",
  ]
  with_tool(() => expect_run(cells, [2, 1, 0], options: "--reruns"))
}

test "a rerun cell doesn't overwrite what its reader got from another" with scenarios {
  cells: List<Str> = ["# %% [1]\nk = 1\n", "# %% [2]\npd.f(k)\n", "# %% [5]\nimport pd; k = 2\n"]
  with_tool(() => expect_run(cells, [2, 0, 1], options: "--reruns"))
}

test "a rerun cell that would break a link stays below, and the read is reported" with scenarios {
  (reads, sets) = each(("df = pd.f()", "df.head()"), ("pd.f(max)", "max = 1"))
  cells: List<Str> = ["# %% [2]\n{reads}\n", "# %% [5]\nimport pd; {sets}\n"]
  with_tool(() => {
    expect_run(cells, [0, 1], ["line 1: {no_pd}"], options: "--reruns")
    expect_run(
      cells + ["# %% [3]\nnp.f()\n", "# %% [6]\nimport np\n"],
      [0, 1, 3, 2],
      ["line 1: {no_pd}"],
      options: "--reruns",
    )
  })
}

test "a read follows its rerun cell's function, to names that have rerun cells too" with scenarios {
  cells: List<Str> = [
    "# %% [3]\nprint(area(2))\n",
    "# %% [7]\nimport math\ndef area(r):\n    return pi * r * r\n",
    "# %% [2]\npi = math.pi\n",
  ]
  chain: List<Str> = [
    "# %% [1]\nf()\n",
    "# %% [2]\nf = lambda: A().m()\n",
    "# %% [3]\nclass A:\n    def m(self): return k\n",
    "# %% [4]\nk = 1\n",
  ]
  with_tool(() => {
    expect_run(cells, [1, 2, 0], options: "--reruns")
    expect_run(chain, [1, 2, 3, 0], options: "--reruns")
  })
}

test "a missing name in a rerun cell's function is reported" with scenarios {
  cells: List<Str> = [
    "# %% [3]\nprint(convert(2))\n",
    "# %% [7]\ndef convert(x):\n    return x * rate\n",
  ]
  with_tool(() => {
    expect_run(
      cells,
      [1, 0],
      ["line 1: cell [3] reads `rate`, but no other cell defines it"],
      options: "--reruns",
    )
    expect run_command("--check --reruns", input: cells.join("")).stderr.contains("`rate`")
  })
}

test "a change that a rerun cell's function makes stays above those who saw it" with scenarios {
  cells: List<Str> = [
    "# %% [3]\nprint(rows)\n",
    "# %% [2]\nadd(1)\n",
    "# %% [7]\nrows = []\ndef add(x): rows.append(x)\n",
  ]
  with_tool(() => {
    expect_run(cells, [2, 1, 0], options: "--reruns")
    expect_run(
      cells + ["# %% [4]\nadd(2)\n"],
      [2, 1, 0, 3],
      [
        "line 3: cell [2] reads `rows`, but no cell that ran before it defines it; it will get the value from cell [7] at line 5",
      ],
      options: "--reruns",
    )
  })
}

test "a rerun cell's function is passed on by a reader that doesn't surely replace it"
    with scenarios {
  (reads, order) = each(
    ("f.name = 'a'", [0, 4, 1, 3, 2]),
    ("if f(): f = id", [0, 4, 1, 3, 2]),
    ("f = f()", [0, 4, 1, 2, 3]),
  )
  cells: List<Str> = [
    "# %% [1]\nk = 1\n",
    "# %% [2]\n{reads}\n",
    "# %% [4]\nf()\n",
    "# %% [3]\nk += 1\n",
    "# %% [7]\ndef f(): return k\n",
  ]
  with_tool(() => expect_run(cells, order.map(index => Size(index)), options: "--reruns"))
}

test "a read that has no rerun cell doesn't follow a function that's below it" with scenarios {
  (reads, exit_code) = each(
    ("# %% [2]\nif id: f = id\nf()\n", u8(0)),
    ("# %% [1]\nif id: f = id\n# %% [2]\nf()\n", 0),
    ("f = id\n# %% [2]\nf()\n", 0),
    ("# %% [ ]\nf()\n", 1),
    ("# %% [7]\nf()\n", 1),
    ("# %% [8]\nf = id\n# %% [2]\nf()\n", 1),
    ("# %% [2]\nf()\n# %% [8]\ndef g(): f.a = k\nk = 1\n# %% [9]\ng()\n", 1),
  )
  other = "# %% [3]\nh()\n# %% [6]\nh = lambda: id\n"
  input = reads + "# %% [7]\ndef f(): return nowhere\n"
  with_tool(() => {
    expect_no_rerun(input, exit_code)
    expect run_command("--reruns", input: input + other).stderr
      == run_command("", input: input).stderr
  })
}

test "a read loses its rerun cell if the function has a second cell change the name"
    with scenarios {
  cells: List<Str> = [
    "# %% [2]\nA()\n",
    "# %% [3]\nA()\n",
    "# %% [7]\nclass A:\n    def m(self): A.count += 1\n",
  ]
  with_tool(() => {
    expect_run(cells[1..], [1, 0], options: "--reruns")
    expect_run(cells, [0, 1, 2], ["line 1: {no_pd.replace("pd", "A")}"], options: "--reruns")
  })
}

test "--check tells of an import that a rerun cell would displace" with scenarios {
  input = "# %% [2]\nfrom __future__ import annotations; pd.f()\n" + setup
  with_tool(() => {
    expect run_command(each("--reruns", "--reruns --check"), input: input).stderr
      .contains("line 2: the new order puts cell [5] at line 5 above this `from __future__` import")
  })
}

test "a missing read with no rerun cell is reported as it is without --reruns" with scenarios {
  reads = "# %% [2]\nprint(rate, tax)\n"
  sets = "# %% [5]\nrate = 1\n# %% [6]\nrate = 2\n# %% [ ]\ntax = 3\n"
  with_tool(() => {
    expect_no_rerun(each(reads + sets, sets + reads), 1)
    expect_run([reads + sets], problems: [
      "line 1: cell [2] reads `rate`, but no cell that ran before it defines it, and none above it does",
      "line 1: cell [2] reads `tax`, but no cell that ran before it defines it, and none above it does",
    ])
  })
}

test "with --reruns, a builtin's name that only one import sets is like any other" with scenarios {
  (module, name) = each(("math", "pow"), ("IPython.display", "display"))
  cells: List<Str> = [
    "# %% [9]\nimport math; from {module} import {name}\n",
    "# %% [2]\nr = math.pi\n",
    "# %% [3]\nprint({name}(r, 2))\n",
  ]
  with_tool(() => expect_run(cells, [0, 1, 2], options: "--reruns"))
}

test "with --reruns, an imported builtin stays a builtin if a cell above the import reads it"
    with scenarios {
  cells: List<Str> = [
    "# %% [2]\nprint(pow(r, 2))\n",
    "# %% [1]\nr = 3\n",
    "# %% [3]\nfrom math import pow\nprint(pow(r, 2))\n",
  ]
  with_tool(() => expect_run(cells, [1, 0, 2], options: "--reruns"))
}

test "what --check would find in the result is reported, with its line in the input"
    with scenarios {
  // In the result, no cell above the import reads `pow`, so it's no longer a builtin.
  imports: List<Str> = ["# %% [2]\npow(1, 2)\n", "# %% [1]\npow(1, 2); from math import pow\n"]

  // In the result, `f` may hold the function that has moved above the call.
  calls: List<Str> = ["# %% [2]\nif id: f = id\nf(pd)\n", "# %% [3]\nimport pd\ndef f(x): k\n"]
  with_tool(() => {
    expect_run(
      imports,
      [1, 0],
      ["line 3: cell [1] reads `pow`, but no other cell defines it"],
      options: "--reruns",
    )
    expect_run(
      calls,
      [1, 0],
      ["line 1: cell [2] reads `k`, but no other cell defines it"],
      options: "--reruns",
    )
  })
}

test "a cell that deletes a name is never its rerun cell" with scenarios {
  cells: List<Str> = [
    "# %% [2]\nprint(len(raw))\n",
    "# %% [5]\nraw = [3, 1]; clean = sorted(raw); del raw\n",
  ]
  with_tool(() => {
    expect_run(cells, [0, 1], ["line 1: {no_pd.replace("pd", "raw")}"], options: "--reruns")
    expect_run(
      cells.reversed(),
      [0, 1],
      ["line 3: cell [2] reads `raw`, but no cell that ran before it defines it"],
      options: "--reruns",
    )
  })
}
