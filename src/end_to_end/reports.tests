// Tests what's reported, with and without `--check`.
import server/scenarios { CommandResult, run_command }
import ./helpers { answer, expect_no_rerun, expect_run, header, price, total, with_tool }

test "missing definitions are reported, and move nothing" with scenarios {
  with_tool(() => {
    expect_run(["# %% [1]\na += len(b) + b\n"], problems: [
      "line 1: cell [1] reads `a`, but no other cell defines it",
      "line 1: cell [1] reads `b`, but no other cell defines it",
    ])
    expect_run(["# %% [5]\na = 1\n# %% [2]\nb = a\n"], problems: [
      "line 3: cell [2] reads `a`, but no cell that ran before it defines it; it will get the value from cell [5] at line 1",
    ])
    expect_run(["# %% [2]\nb = a\n# %% [ ]\na = 1\n"], problems: [
      "line 1: cell [2] reads `a`, but no cell that ran before it defines it, and none above it does",
    ])
    expect_run(["# %% [ ]\nb = a\n# %% [1]\na = 1\n# %% [ ]\nc = a + b\n"], problems: [
      "line 1: cell [ ] reads `a`, but no cell above it defines it",
    ])
    expect_run(["b = a\n# %% [1]\na = b\n"], problems: [
      "line 1: the header reads `a`, but doesn't define it first",
    ])
  })
}

test "a missing definition doesn't stop the rest from being straightened" with scenarios {
  with_tool(() => {
    expect run_command("", input: total + price)
      == answer(price + total, ["line 4: cell [3] reads `math`, but no other cell defines it"])
  })
}

test "a read isn't missing if it may have been set" with scenarios {
  (sets, reads) = ("if id: a = 1\n", "print(a)\n")
  with_tool(() => {
    expect_run(["# %% [2]\n{reads}", "# %% [1]\n{sets}"], [1, 0])
    expect_run(["# %% [1]\n{sets}{reads}"], [0])
    expect_run(["# %% [1]\n{reads}"], [0], top: sets + reads)
  })
}

test "a submodule that's only imported later isn't missing, since it may be an attribute"
    with scenarios {
  text = "# %% [1]\nimport os\n# %% [2]\nos.path\n# %% [3]\nimport os.path\n"
  with_tool(() => {
    expect run_command("", input: text) == CommandResult { stdout: text }
  })
}

test "a builtin's reader that's moved above the cell that replaces it is reported" with scenarios {
  (defines, reads) = ("# %% [5]\nmax = 100\n", "# %% [2]\nprint(max + 1)\n")
  with_tool(() => {
    expect run_command("", input: defines + reads) == answer(reads + defines, [
      "line 3: cell [2] reads `max`, but is now above its definition in cell [5] at line 1",
    ])

    expect run_command("", input: reads + defines) == CommandResult { stdout: reads + defines }
  })
}

const no_value = "but by then it's been deleted, or was only an `except`'s name"

test "a read of a deleted name is reported" with scenarios {
  input = "# %% [1]\nsales = 1\n# %% [2]\ndel sales\n# %% [3]\nprint(sales)\n"
  with_tool(() => {
    expect_run([input], problems: ["line 5: cell [3] reads `sales`, {no_value}"])
    expect_no_rerun(input, 1)
  })
}

test "deleting a function reads its names, even one that's just been deleted" with scenarios {
  defines = "# %% [1]\na = 1\ndef f(): a\n"
  with_tool(() => {
    expect_run([defines, "# %% [2]\ndel f, a\n"], [0, 1])
    expect_run([defines + "# %% [2]\ndel a, f\n"], problems: [
      "line 4: cell [2] reads `a`, {no_value}",
    ])
  })
}

test "any read of a function or a class reads its names, though Python calls nothing"
    with scenarios {
  net = "# %% [1]\nclass Net:\n  def f(self): return k\nk = 1; m = Net()\n# %% [2]\ndel k\n"
  with_tool(() => {
    expect_run(["# %% [1]\ndf = [1]\ndef f(): return df\n# %% [2]\ndel df, f\n"], problems: [
      "line 4: cell [2] reads `df`, {no_value}",
    ])
    expect_run([net, "# %% [3]\nisinstance(m, Net)\n"], problems: [
      "line 7: cell [3] reads `k`, {no_value}",
    ])
  })
}

test "a builtin is back once its name is deleted, but a name from the header isn't" with scenarios {
  with_tool(() => {
    expect_run(["# %% [1]\nmax = 1; del max; max\n", "# %% [2]\nmax\n"], [0, 1])
    expect_run(["a = 1\n# %% [1]\ndel a\n# %% [ ]\na\n"], problems: [
      "line 4: cell [ ] reads `a`, {no_value}",
    ])
    expect_run(["a = 1; del a; a\n# %% [1]\n"], problems: [
      "line 1: the header reads `a`, but doesn't define it first",
    ])
  })
}

test "a repeated counter is reported" with scenarios {
  with_tool(() => {
    expect_run(["# %% [1]\na = 1\n# %% [1]\nb = a\n# %% [ ]\n# %% [ ]\n"], problems: [
      "line 3: cell [1] has the same counter as line 1, and is taken to have run later",
    ])
  })
}

test "a repeated counter is reported with its lines in the input, though its cells move"
    with scenarios {
  cells: List<Str> = ["# %% [4]\nprint(a)\n", "# %% [3]\na = 1\n", "# %% [3]\na = a + 1\n"]
  with_tool(
    () => expect_run(
      cells,
      [1, 2, 0],
      ["line 5: cell [3] has the same counter as line 3, and is taken to have run later"],
    )
  )
}

test "a __future__ import that ends up below another cell is reported" with scenarios {
  future = "# %% [2]\nfrom __future__ import annotations{each("; ", "\n")}rate = 2\n"
  (first, last) = ("# %% [1]\nrate = 1; base = 5\n", "# %% [3]\nprint(base * rate)\n")
  line = future.count("\n") + 1
  problem = "line 2: the new order puts cell [1] at line {line} above this `from __future__` import, which Python wants first"
  with_tool(() => {
    expect run_command("", input: future + first + last) == answer(first + future + last, [problem])
    expect run_command("--check", input: future + first + last) == answer("", [
      problem,
      "line {line + 2}: cell [3] read `rate` from cell [2] at line 1, but won't in this order",
    ])
  })
}

test "a comment that moves to where it names the encoding is reported" with scenarios {
  (reads, sets) = ("# %% [2]\nprint(a)\n", "# %% [1]\n# Label encoding: words\na = 1\n")
  problem = "line 4: the new order puts this comment in the first two lines, where Python takes it to name the file's encoding"
  with_tool(() => {
    expect run_command("", input: reads + sets) == answer(sets + reads, [problem])
    expect run_command("--check", input: reads + sets) == answer("", [
      "line 1: cell [2] read `a` from cell [1] at line 3, but won't in this order",
      problem,
    ])
  })
}

test "--check lists the broken links, and writes no notebook" with scenarios {
  with_tool(() => {
    expect run_command("--check", input: header + price + total) == CommandResult {}
    expect run_command("--check", input: header + total + price) == answer("", [
      "line 7: cell [3] read `price` from cell [2] at line 13, but won't in this order",
    ])

    expect run_command("--check", input: "# %% [2]\nid = 1\n# %% [1]\nid(0)\n").stderr
      == "straighten: line 3: cell [1] read `id` before any cell had set it, but won't in this order\n"
    expect run_command("--check -o out.py").exit_code == 2
  })
}

test "--check names a read whose cells aren't in the order that they ran" with scenarios {
  cells: List<Str> = [
    "# %% [1]\nrate = 1\nvip = sale = True\n",
    "# %% [3]\nif vip:\n    rate = 3\n",
    "# %% [2]\nif sale:\n    rate = 2\n",
    "# %% [4]\nprint(rate)\n",
  ]
  with_tool(() => {
    expect run_command("--check", input: cells.join("")) == answer("", [
      "line 10: cell [4] read `rate` from cell [3] at line 4 or from before it, but may not in this order",
    ])

    expect_run(cells, [0, 2, 1, 3])
    expect_run(cells[..3], [0, 1, 2])
  })
}
