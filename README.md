# Notebook Cell Straightener

Reorders a notebook's cells so that running it from the top gives each variable the value that its
author saw. It works out from the run counters which cell supplied each variable, moves as few cells
as it readily can, takes their prose along, and reports missing definitions. It runs no code.

## Using it
Build it with `stet release -o out/straighten`. Given this `sales.py`:

```python
# Sales report

# %% [markdown]
# The total, with tax.

# %% [3]
total = price * (1 + tax)

# %% [1]
price = 40

# %% [2]
tax = 0.25

# %% [4]
print(total - discount)
```

`out/straighten sales.py` prints:

```python
# Sales report

# %% [1]
price = 40

# %% [2]
tax = 0.25

# %% [markdown]
# The total, with tax.

# %% [3]
total = price * (1 + tax)

# %% [4]
print(total - discount)
```

and reports, on standard error:

```text
straighten: line 15: cell [4] reads `discount`, but no other cell defines it
```

| Command | What it does |
|-|-|
| `out/straighten sales.py` | Prints the result. With no file, or `-`, it reads standard input. |
| `out/straighten --check sales.py` | Writes no notebook, but also reports each read that the present order gets wrong. |
| `out/straighten sales.py -o sales.py` | Saves the result, all or nothing, here over the input. |

It exits with 0 if there's nothing to report, with 1 if it reported something (the result is still
written), and with 2 if the notebook was refused or couldn't be read or saved. Line numbers are those
of the input.

## The notebook
A notebook is a UTF-8 Python file in which each cell begins with a marker. A title may follow it.

| Marker | Cell |
|-|-|
| `# %% [3]` | Code, with its last run counter. |
| `# %% [ ]` | Code that never ran. |
| `# %% [markdown]` | Prose, which travels with the next code cell. `[md]` and `[raw]` do too. |

Text above the first marker stays at the top, so put the notebook's title there. Prose below the last
code cell stays at the end.

Code may have assignments (`a = b = …`, `a, b = …`, `a += …`, `a: int = …`, `a[k] = …`, `a.b = …`),
imports and expressions, including comprehensions, lambdas and f-strings. Blocks such as `if`, `for`
and `def` are refused, as are `del`, `:=`, `import *` and `%` or `!` commands.

Only variables are followed. A change made by a call, as in `rows.append(1)`, through another name
for the same object, or through a file isn't seen. A lambda or a generator counts as reading its
variables where it's written, and not where it's used.

## How sure it is
**Proved,** given each cell's counter and the names that it reads and sets:
- The links are exactly those that the counters indicate, and the missing definitions that are found
  are exactly those that the cells lack.
- If the file's order already satisfies the links, it's the order that's chosen.

It's also proved that splitting a file into cells loses and changes no byte, and that joining them
adds only a line break after a last line that had none. `--check` saves nothing, and nor does a run
whose notebook is refused.

**Checked on every run,** by a check that's proved right: the new order has each cell exactly once,
and every linked read comes from the cell that the counters indicate. If that ever failed, the tool
would stop before it wrote anything.

**Only tested:** reading the markers and the Python, attaching prose to its cell, that an order is
always found and moves few cells, the messages, and the command that joins these parts. The tests
compare with a model of the spec, have Python run random notebooks before and after, and straighten
notebooks of 20,000 cells.
