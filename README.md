# Notebook Cell Straightener

If you run a notebook's cells out of order, the file that you share may fail from the top. This command
reorders the cells so that each variable gets the value that you saw. It works out from the run counters
which cell supplied each variable, moves as few cells as it readily can, takes their prose along, and
reports missing definitions. It runs none of your code.

## Using it
Build it with `stet release -o out/straighten`, and save this notebook as `sales.py`:

```python
# Sales report

# %% [markdown]
# The total, with tax.

# %% [3]
total = price * (1 + tax)

# %% [1]
price = 40

# %% [2]
tax = 0.25

# %% [4]
print(total - discount)
```

Then `out/straighten sales.py` prints it with the total below the two cells that it needs:

```python
# Sales report

# %% [1]
price = 40

# %% [2]
tax = 0.25

# %% [markdown]
# The total, with tax.

# %% [3]
total = price * (1 + tax)

# %% [4]
print(total - discount)
```

It also reports the name that no cell defines, on standard error, and exits with 1:

```text
straighten: line 15: cell [4] reads `discount`, but no other cell defines it
```

| Command | What it does |
|-|-|
| `out/straighten sales.py` | Prints the result. With no file, or `-`, it reads standard input. |
| `out/straighten --check sales.py` | Writes no notebook, but also reports each read that the present order gets wrong. |
| `out/straighten sales.py -o sales.py` | Saves the result, all or nothing, here over the input. |
| `out/straighten --reruns sales.py` | Also puts a cell that was run again above its readers. It goes with any other option. |

It exits with 0 if there's nothing to report, with 1 if it reported something (the result is still
written), and with 2 if the notebook was refused or couldn't be read or saved. Line numbers are those
of the input.

Two kinds of line can keep Python from starting the result. They don't affect the order, but each is
reported, by `--check` too:
- A `from __future__` import that now has a code cell above it that wasn't above it before.
- A comment that has moved into the first two lines from below them, and that Python takes as naming
  the file's encoding, such as `# Label encoding: words`.

To prevent both, put at least two lines above the first marker, with the import among them.

## The notebook
A notebook is a UTF-8 Python file in which each cell begins with a marker. A title may follow it.

| Marker | Cell |
|-|-|
| `# %% [3]` | Code, with its last run counter. |
| `# %% [ ]` | Code that never ran. |
| `# %% [markdown]` | Prose, which travels with the next code cell. `[md]` and `[raw]` do too. |

Text above the first marker stays at the top, so put the notebook's title there. Prose below the last
code cell stays at the end.

A mistyped marker, such as `# %%% [2]`, `#  %% [2]` or an indented one, is refused with its line. That's
any other line that begins with `#`, two or more `%` and `[`, with any spaces or tabs before each of the
three. Other comments, such as `# %%time`, are just comments.

Code may have assignments (`a = b = …`, `a, b = …`, `a += …`, `a: int = …`, `a[k] = …`, `a.b = …`),
imports and expressions, including comprehensions, lambdas and f-strings. It may have `if`, `for`,
`while`, `with`, `try`, `def`, `class` and `del`, with their clauses and statements. They may be nested,
on one line, or above the first marker.

These are refused with their line, at any depth: `global`, `nonlocal`, `match`, `async`, `:=`,
`import *`, `%` or `!` commands, a lambda as a type, and a comprehension that assigns to an item or an
attribute. So is indentation that wouldn't run, and a block that carries on into the next cell.

### Blocks
No condition is worked out, so a cell either surely sets a variable or only may set it.
- An `if` surely sets what every branch does, provided it has an `else`.
- A loop only may set its variables, and whatever its body or `else` sets.
- A `with` sets its `as` names, and is taken to run to its end.
- A `try` can stop anywhere. It surely sets what its `finally` does, and what's set both by its body,
  with any `else`, and by every `except`. An `except`'s `as` name is surely set only inside that clause.
- `del a` and `del a[k]` read and set `a`.

### Links
A *link* ties a read to the cells that supplied its value, and the new order honors every link.

A read needs no other cell if its own cell has surely set the name by then, as with a loop's variable
inside the loop. Otherwise it depends on the last cell that surely set the name before it ran, if any,
and on each that may have set it since. Those come above it in the order that they ran, and no other
cell that may set the name comes between the first of them and the read. `--check` names each read for
which that isn't so. A value that no other cell reads links nothing, so cells that each loop over their
own `i` stay put.

If every cell has run and sorting by counter is a right answer, another order is chosen only if it takes
fewer dragged cells. If there are never-run or rerun cells, it also tries leaving those where they are
and putting the misplaced ones back by their counters, which wins a tie in the same way.

A read isn't missing if an earlier-run cell may have left a value in the name, or its own cell may have
on the way there. A loop's earlier passes don't count for that, so `for x in xs: total += x` with no
other `total` is reported.

A cell can't leave a value in a name that it ends by deleting, or has only as an `except`'s name. A read
that could get its value only from such cells is reported, whatever the options, and so is one that
follows its own cell's `del`. Such a cell still counts as one that may set the name, so it's linked.

### Calls, functions and classes
A statement that's nothing but a method call reads and sets its first name, as `rows[0] = 1` does, if
its last method is given `inplace=True`, or is `append`, `extend`, `insert`, `remove`, `pop`, `clear`,
`sort`, `reverse`, `update`, `setdefault`, `add`, `discard` or `fit`. So `groups["a"].append(1)` sets
`groups`, while `table.head()` only reads, and `b = np.sort(a)` sets only `b`. A change that's made
through a call of a builtin's name, as in `super().fit(X, y)` or `type(self).count += 1`, sets no variable.

When a lambda is the whole value assigned to a variable, as in `f = lambda x: x * k`, the outside names
in its body are read wherever `f` is read while it holds that lambda, and reports name that cell. This
goes for a lambda above the first marker too, and on into any stored lambda that it uses, even itself.
Its defaults are read where they're written. Where the counters don't say what `f` held, it's taken
from the nearest definition above the read in the input, or for a never-run cell, in the result. Each
name that's reached is one more read, so a chain of 2,000 lambdas, each called by a cell of its own,
takes about ten seconds.

A `def` sets its name, and then follows the same rule. Its parameters and the names that it binds are
its own, and its decorators, defaults and types are read where they're written. Where a variable may
hold any of several functions or lambdas, all count. If a `def` changes an outside variable, by
assigning or deleting an item or an attribute or by a statement such as `rows.append(x)`, then any cell
that reads the function, directly or through others, may set that variable.

A cell that never ran calls the functions that are above it **in the result.** It's kept from changing a
value that another cell reads, and a name that its calls lack there is reported.

A `class` sets its name. Its bases and body are read where they're written, and its methods count as
one function that its variable holds. Names that its body binds aren't the notebook's.

### Cells that were run again
If you run your imports or your helpers again, their counter is higher than their readers', and those
reads are reported as missing. With `--reruns`, a missing read has a *rerun cell* if its own cell has
run, exactly one other cell may set the name, and that cell has a higher counter and may leave a value
in it. Here that's cell [5]:

```python
# %% [2]
df = pd.read_csv("a.csv")

# %% [5]
import pandas as pd
```

- The rerun cell goes above the read, and a notebook is in a good order only when that's so too. But
  it stays below if moving it would break a link, as it would here if cell [5] also read `df`.
- If it gives the name a function, a lambda or a class, the read follows that as usual, wherever it lay
  in the input. The names that it reaches may have rerun cells too.
- A read whose rerun cell is above it in the result counts as defined, and isn't reported. For
  `--check`, the present order decides.
- Every other missing read is reported as it is without the option, as when two other cells may set the
  name, or the only one never ran. A cell that changes the variable, itself or through a function, is
  one that may set it.
- A name doesn't count as a builtin if only one cell may set it, that cell imports it, and no cell above
  that one in the input reads it. So after `from math import pow`, `pow` is like any other name. The
  counters can't tell whether you **added that import later.** If you did, the cells that ran before it
  get the import in place of the builtin.

### Limits
The tool follows only variables and imported submodules, so **compare the results if your notebook
relies on one of these.** Its cells can end up in the wrong order, with nothing reported.
- A change isn't seen if it's made by any other call, as in `shuffle(rows)` or `last = rows.pop()`,
  through another name for the same object, or through a file. Using up an iterator isn't a change.
- A function may change its argument unseen, as `def add(rows): rows.append(1)` does, and a method may
  change `self`. A lambda's body changes nothing, since it isn't a statement.
- A function isn't followed through an instance or another name, as in `menu.cost()`, or `g()` after
  `g = f`. That includes an inherited method, and a function that a decorator calls or returns. Its
  variables are read and changed only where `Menu`, `f` or the decorator itself is read.
- A generator, or a lambda that's kept in a list or by `g = f`, reads its variables where it's written,
  or where `f` is read, even if they change before it's used.
- A submodule that's imported with `as` or `from`, or read through an alias, isn't followed.
- An import doesn't read `sys.path`, and a function that imports a module itself changes it unseen.
  A change to a module is also forgotten once the module is imported again.
- Names in strings aren't read, as in `df.query("n > @k")`.
- `with suppress(…)` is taken to run to its end.
- `--reruns` doesn't help a read that isn't missing. It also exits with 0 when rerun imports part a
  reader from a cell that set the module's options.
- `## %% [2]`, `# % [2]`, a marker with a no-break space and one that follows code pass as comments, so
  their code joins the cell above.
- If a never-run cell reads from a misplaced one, two sections can still swap.

The tool also differs from Python in these ways.
- Any read of a function or a class reads its names, even where Python calls nothing, which can raise
  a false alarm. So `del df, f` is reported if `f` uses `df`, and so is `isinstance(m, Net)` once a name
  in `Net`'s methods is deleted, or `class Circle(Shape)` if a method of `Shape` uses `Circle`.
- A name in a type counts as read, even after `from __future__ import annotations`.
- `(a or b)["k"] = 1` is refused, and `async` in a comprehension isn't.

## How sure it is
It's proved that the tool loses no text, keeps prose with its code, leaves a good notebook alone and
reports the missing names. Every run checks that each variable comes from the right cell before it
writes anything. **How the tool reads your Python is only tested,** and the rest relies on that.

So it isn't proved that the result runs. The limits above apply, and a cell that only may set a name
counts as defining it. The proofs also say nothing of a run that crashes or never ends.

### Proved
- Each cell is in the result whole, with its prose directly above it. Nothing is added but a line break
  after a last line that had none.
- A notebook that's already in a good order comes back byte for byte.
- If an order honors the links, each read that had a value gets it from the same cell, whichever way
  the branches and loops go.
- A cell reads and sets exactly what its own code and the functions that it reaches do. Rerun cells are
  exactly those described above, and there are none without `--reruns`.
- These are reported with their line, and the exit code is then 1: a missing name with no rerun cell
  above it, a deleted name, a read that's moved above all of its definitions, a `from __future__` import
  or an encoding comment that's found to be displaced, and, with `--check`, a read that the present
  order gets wrong.
- Nothing else is reported, except a repeated counter, a search that was cut off, or what `--check`
  would find where the new order changes what a cell does or which names are builtins.
- If every cell has run, a new order is the counters' own or drags fewer cells than that, unless it
  keeps a rerun cell or a definition above a read with no link.
- A mistyped marker, of the form given above, never passes as a comment.
- The result is written once, where you asked. `--check` writes no notebook, nor does a run whose
  notebook is refused, and a run that fails exits with 2.

### Checked on every run
If one of these checks failed, the tool would stop before it wrote anything. They're proved to be enough.
- The new order has each cell once, honors every link, and keeps cells with the same counter in order.
- A rerun cell goes above its read, and a read with no link keeps the nearest definition above it,
  unless no order allows that along with the others that are kept. It's proved that the search misses
  no order, and that you're told if it's cut off.

If moving cells can make a never-run cell read or set more names, that search may rule out more orders
than it has to. It may take the cell to do what it does in other orders, or keep its calls below every
cell that ran. It's proved to assume nothing else, and neither of these in any other notebook.

### Only tested
- Tests check which names a piece of Python reads, sets, changes and deletes, and which code is refused.
  They compare thousands of generated cells with Python's compiler, and have Python run thousands of
  random notebooks before and after.
- They check that an order is always found, that it moves few cells, and that the search finishes on
  300 cells. A slow model tries every order of small notebooks, and a script straightens some of 20,000
  cells.
- They check that `--check` passes any result that had exit code 0, and that a read with no rerun cell
  follows a later cell's function only where NOTES.md says.
- They check the reading of markers, the list of builtins, the counting of dragged cells, the finding
  of `from __future__` imports, encoding comments and repeated counters, and the wording of each report.
- They check that a saved file holds the result, and is the old one or the new one whatever fails.

`stet prove --thorough` runs the proofs, and `stet test --thorough --scripts` runs the tests. The main
claims are in src/straighten.stet and src/main.stet, and src/order.stet maps how an order is found.
