# Notebook Cell Straightener

Reorders a notebook's cells so that running it from the top gives each variable the value that its
author saw. It works out from the run counters which cell supplied each variable, moves as few cells
as it readily can, takes their prose along, and reports missing definitions. It runs no code.

## Using it
Build it with `stet release -o out/straighten`. Given this `sales.py`:

```python
# Sales report

# %% [markdown]
# The total, with tax.

# %% [3]
total = price * (1 + tax)

# %% [1]
price = 40

# %% [2]
tax = 0.25

# %% [4]
print(total - discount)
```

`out/straighten sales.py` prints:

```python
# Sales report

# %% [1]
price = 40

# %% [2]
tax = 0.25

# %% [markdown]
# The total, with tax.

# %% [3]
total = price * (1 + tax)

# %% [4]
print(total - discount)
```

and reports, on standard error:

```text
straighten: line 15: cell [4] reads `discount`, but no other cell defines it
```

| Command | What it does |
|-|-|
| `out/straighten sales.py` | Prints the result. With no file, or `-`, it reads standard input. |
| `out/straighten --check sales.py` | Writes no notebook, but also reports each read that the present order gets wrong. |
| `out/straighten sales.py -o sales.py` | Saves the result, all or nothing, here over the input. |

It exits with 0 if there's nothing to report, with 1 if it reported something (the result is still
written), and with 2 if the notebook was refused or couldn't be read or saved. Line numbers are those
of the input.

Two kinds of line can keep Python from starting the result. They don't affect the order, but each is
reported, by `--check` too:
- A `from __future__` import that now has a code cell above it that wasn't above it before.
- A comment that has moved into the first two lines from below them, and that Python takes as naming
  the file's encoding, such as `# Label encoding: words`.

Two lines above the first marker, with the import among them, prevent both.

## The notebook
A notebook is a UTF-8 Python file in which each cell begins with a marker. A title may follow it.

| Marker | Cell |
|-|-|
| `# %% [3]` | Code, with its last run counter. |
| `# %% [ ]` | Code that never ran. |
| `# %% [markdown]` | Prose, which travels with the next code cell. `[md]` and `[raw]` do too. |

Text above the first marker stays at the top, so put the notebook's title there. Prose below the last
code cell stays at the end.

A mistyped marker, such as `# %%% [2]`, `#  %% [2]` or an indented one, is refused with its line. That's
any other line that begins with `#`, two or more `%` and `[`, with any spaces or tabs before each of the
three. Other comments, such as `# %%time`, are just comments.

Code may have assignments (`a = b = …`, `a, b = …`, `a += …`, `a: int = …`, `a[k] = …`, `a.b = …`),
imports and expressions, including comprehensions, lambdas and f-strings. Blocks such as `if`, `for`
and `def` are refused, as are `del`, `:=`, `import *`, `%` or `!` commands, a lambda as a type, and
a comprehension that assigns to an item or an attribute.

A statement that's nothing but a method call reads and sets its first name, as `rows[0] = 1` does, if
its last method is given `inplace=True`, or is `append`, `extend`, `insert`, `remove`, `pop`, `clear`,
`sort`, `reverse`, `update`, `setdefault`, `add`, `discard` or `fit`. So `groups["a"].append(1)` sets
`groups`, while `table.head()` only reads, and `b = np.sort(a)` sets only `b`.

When a lambda is the whole value assigned to a variable, as in `f = lambda x: x * k`, the outside names
in its body are read wherever `f` is read while it holds that lambda, and reports name that cell. This
goes for a lambda above the first marker too, and on into any stored lambda that it uses, even itself.
Its defaults are read where they're written. Where the counters don't say what `f` held, it's taken
from the nearest definition above the read in the input. Each name that's reached is one more read, so
a chain of 2,000 lambdas, each called by a cell of its own, takes about ten seconds.

Only variables and imported submodules are followed, so **compare the results if your notebook relies
on one of these.** Their cells can end up in the wrong order, with nothing reported.
- A change made by any other call, as in `shuffle(rows)` or `last = rows.pop()`, through another name
  for the same object, or through a file. A change to a module is also forgotten once the module is
  imported again.
- A generator, or a lambda that's kept any other way, as in a list or by `g = f`, whose variables
  change before it's used. It counts as reading them where it's written, or where `f` is read.

A name in a type counts as read, even after `from __future__ import annotations`.

## How sure it is
The proofs start from two things that are only tested: what one marker line says, and which names a
piece of Python reads, sets or leaves in a stored lambda. They say nothing of a run that panics or
never ends.

**Proved,** from the bytes that are read to the text that's written:
- Each piece that moves is one code cell with all of the prose directly above it, and its place is
  decided by that cell's own counter and code, and the stored lambdas that it reads. Each is whole in
  the output, and nothing is added but a line break after a last line that had none.
- A line that has the shape of a mistyped marker never passes as a comment.
- A cell reads exactly the names that its code leads to, through any number of stored lambdas, before
  it has set them. Each lambda is the cell's own, or else the one that the counters indicate, or else
  the nearest above.
- The links are exactly those that the counters indicate. A notebook whose order already satisfies
  them comes back byte for byte.
- Each read that has no definition is printed with its name and its cell's line, and so is each link
  that `--check` finds broken, and each read that had a definition in a cell above it and now has
  none. So are the lines of each `from __future__` import that a cell is moved above, and of an
  encoding comment that's found to have moved up, with or without `--check`. The exit code is then 1,
  unless the run fails first. If there's none of those, no counter is repeated and no search was cut
  off, the list of problems is empty.
- What's written is the straightened input, once, to where `--out` says. `--check` writes no notebook,
  and nor does a run whose notebook is refused. A run that fails exits with 2.

For standard output, that goes as far as the bytes that are printed. For a file, it stops at the call
that saves it.

**Checked on every run,** by checks that are proved to be enough. If one ever failed, the tool would
stop before it wrote anything.
- The new order has each cell exactly once, and every linked read comes from the cell that the
  counters indicate. Cells with the same counter keep their order.
- A definition that was above a read with no link is still above it, or else no order could keep it
  there along with those rules and the other such definitions that were kept, or else you're told
  that the search was cut off. It's proved that the search leaves out no order.

**Only tested:**
- Which names a statement reads and sets, which calls change a variable, which lambdas are stored,
  and which code is refused. Over 4,500 generated cells are compared with Python's compiler, which
  notices a read too many as well as one too few. Python also runs random notebooks that import
  submodules, and ones that store lambdas.
- Finding the `from __future__` imports, and the comment that Python takes as the encoding. Python
  compiles 1,500 random notebooks before and after.
- Reading a marker's tag, the list of builtins, the rest of each message, and that a repeated counter
  is reported.
- That an order is always found and moves few cells, and that the search finishes on a notebook of
  300 cells. A model tries every order of small notebooks, Python runs random ones before and after,
  and a script straightens some of 20,000 cells.
- That a saved file holds the result, and is the old one or the new one whatever fails.
