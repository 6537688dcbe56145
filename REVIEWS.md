# Reviews

## 2027-01-07, at 5fa30ce

### What I tried
- About 50 small notebooks, run by Python before and after, and then fed back to `--check`. They
  crossed `--reruns` with `del`, `except`, builtins, submodules, cells that never ran, ties, the header,
  decorators, classes and functions that change a variable.
- 280 random notebooks of 30 to 500 cells, with rerun and misplaced cells. None panicked, cut the search
  off or changed on a second pass.
- The names that 7,000 functions from Python's library read, against Python's compiler. The only
  differences were names in a type, which count as read, and in the body of an inner class, which my
  comparison left out. One function was refused (see the last item below).
- Saving over the input, through a link and to places that can't be written, piping the tool into
  itself, a notebook joined to itself, line endings, a byte-order mark, and single cells of up to
  300,000 lines. Nothing was lost or slow.

### Bugs, worst first

**1. With `--reruns`, a missing read goes unreported when its rerun cell leaves the name undefined.**

```python
# %% [2]
print(len(raw))
# %% [5]
raw = [3, 1]
clean = sorted(raw)
del raw
```

- Right: report `raw` and exit with 1, as without the option. No order gives the read a value, and the
  ticket says that a missing read goes unreported only if its definition is above it.
- Seen: the order [5], [2], no report and exit code 0. `--check --reruns` passes the result too, and
  Python stops on it with a `NameError`.
- The same happens with `print(e)` in [2], if [5] is `try: int("x")` and `except ValueError as e: pass`,
  which never leaves an `e`. If [5] is just `del x`, its own read is reported, but [2]'s read of `x` isn't.

**2. If a function is moved above a never-run cell that calls it, the function's missing names go
unreported.**

```python
# %% [2]
print(math.pi)
# %% [ ]
print(convert(2))
# %% [9]
import math
def convert(x): return x * rate
```

- Right, with `--reruns`: report `rate` (or `convert`) and exit with 1. Nothing defines `rate`, and rule 5
  in NOTES.md says that I'm told of every such variable. README.md says that `convert` is looked up in
  the input's order, but then it has no definition, and that isn't reported either.
- Seen: the order [9], [2], [ ], no report and exit code 0. Python stops on the result with a
  `NameError`, and `--check --reruns` on that result exits with 1.
- It happens without the option too. Change [9] to [1], and put a cell [3] with `rate = 2` above it. The
  result is [1], [2], [ ], [3] with exit code 0, and it fails both in Python and under `--check`.

**3. Half of a notebook can move where two cells would do.** The values are right.

```python
# %% [8]
print(c)
# %% [2]
a = math.pi
# %% [3]
print("a done")
# %% [4]
b = a + 1
# %% [5]
print("b done")
# %% [6]
c = b + 1
# %% [7]
print("c done")
# %% [9]
import math
```

- Right, with `--reruns`: [9] goes to the top and [8] goes below [6], and the rest keep their order.
  SPEC.md favors the existing order, and the ticket and NOTES.md say that few cells move. NOTES.md allows
  more than the fewest, but here the number grows with the notebook.
- Seen: [9], [2], [4], [6], [8], [3], [5], [7], so each `print` is parted from its step. With 50 such
  steps, 51 of the 103 cells move, though `--check --reruns` passes an order that moves two.
- It happens without the option too, if [9] is [1].

### For the owner to decide
README.md or NOTES.md allows each of the first four, but they could hurt a user.

- **Rerun imports can break a notebook that worked, and `--reruns` then says nothing.** Take
  `[9] import os`, `[2] os.environ["MODE"] = "test"`, `[10] print(os.environ["MODE"])`, which runs from
  the top. It becomes [9], [10], [2] and stops with a `KeyError`. The exit code is 1 without the option,
  but 0 with it. `sys.path.append(…)` goes the same way. This is the limit that a change to a module is
  forgotten when it's imported again, and it meets the very case that the option is for.
- **If the rerun imports include a builtin's name, `--reruns` puts them below their readers.** Take
  `[9] import math; from math import pow`, `[3] print(pow(math.pi, 2))`, which runs from the top. It becomes
  [3], [9] and stops with a `NameError`. That's reported. `display` counts as a builtin, so the usual
  `from IPython.display import display` is enough. If the definition was already below its reader, as
  with `[3] print(filter([1, 2]))`, `[9] def filter(x): return x`, it stays there with exit code 0.
- **`del` counts as a definition.** `[1] x = 1`, `[2] del x`, `[3] print(x)` exits with 0. And
  `[1] x = 1`, `[4] print(y)`, `[ ] print(x)`, `[2] y = x; del x` becomes [1], [2], [4], [ ] with exit
  code 0, so the never-run cell has lost its `x`.
- **A read that isn't missing gets no help from `--reruns`.** `[1] import xml`, `[3] print(xml.dom.Node)`,
  `[9] import xml.dom` stays as it is with exit code 0, and fails from the top. So does
  `[1] if False: rate = 2`, `[2] print(rate)`, `[9] rate = 1`.
- **A name inside a string isn't read, and "Limits" doesn't say so.** `[3] print(z)`, `[1] k = 1`,
  `[2] z = eval("k")` becomes [2], [3], [1] with exit code 0, and fails. Analysts are likeliest to meet
  this in pandas' `df.query("n > @k")`.
- **`(a or b)["k"] = 1` is refused,** with "expected a variable to set". That's safe, but README.md
  doesn't list it.

## 2027-01-07, at f7f0c4e
The code is the same as in the review above, so its bugs still stand. This one looked elsewhere.

### What I tried
- About 60 small notebooks, run by Python before and after. They had each form of import, `super()`,
  `with`, iterators, wrapped functions, and never-run cells that call a function.
- 40,000 random notebooks with functions, classes and blocks, run by Python. Where every cell had run
  once, no result with exit code 0 had a wrong value. A never-run cell showed bug 2. The failures that
  I read under `--reruns` came from `del`, or from a rerun that left no read missing or changed a branch.
- 30,000 notebooks in run order but for one cell, to count the moves. That showed bug 3.
- 1,061 modules of Python's library, cut into cells and shuffled, with and without `--reruns`. No text
  was lost and no search was cut off. That also met bug 4.
- 40,000 statements with a few tokens changed. None panicked, and the only valid ones that were refused
  had a lambda as a type.
- Reversed, shuffled, tied and chained notebooks of up to 1,500 cells. The slowest took 4 seconds. Only
  one kind had its search cut off, and said so: every cell redefines one function inside an `if`.
- Each way of writing the options, odd file names, pipes, a full disk and closed streams. All were right.

### Bugs, worst first

**1. A submodule that's imported with `as` or `from` can be moved below its reader, with nothing
reported.**

```python
# %% [1]
import xml
size = 0
# %% [4]
import xml.dom as dom
print(size)
# %% [5]
print(xml.dom.Node)
# %% [2]
n = 1
# %% [3]
size = n
```

- Right: [1], [2], [3], [4], [5], which is what `import xml.dom` in [4] gives. README.md says that
  imported submodules are followed, and has no limit for these forms. Only [4] makes `xml.dom` exist.
- Seen: [1], [5], [2], [3], [4] with exit code 0, and `--check` passes it. The input ran from the top,
  but the result stops with an `AttributeError`.
- The same happens with `from xml.dom import Node` or `from xml import dom` in [4]. It also happens with
  a plain `import xml.dom`, if [1] has `import xml as x` and [5] reads `x.dom.Node`.

**2. A never-run cell can change a value that another cell reads, with nothing reported.**

```python
# %% [1]
rows = []
# %% [4]
print(n)
# %% [ ]
add(5)
# %% [5]
print(rows)
# %% [2]
n = 1
def add(x): rows.append(x)
```

- Right: the never-run cell goes below [5], which prints `[]` as it did for its author. That's rule 1 in
  NOTES.md, which also says that a never-run cell is kept from overwriting a value that another needs.
- Seen: [1], [2], [4], [ ], [5] with exit code 0. It runs to the end, and [5] prints `[5]`. `--check` on
  that result exits with 1.
- It's akin to the last review's bug 2, but no name is missing, and nothing stops the wrong value.
  README.md warns only of an unreported name. It happens too when `--reruns` moves the helpers up.

**3. One misplaced cell can swap two whole sections that use the same variable.**

```python
# %% [7]
print(df)
# %% [1]
df = "raw"
# %% [2]
df = df.upper()
# %% [3]
open("clean.txt", "w").write(df)
# %% [4]
df = open("clean.txt").read()
# %% [5]
print(len(df))
# %% [6]
print(df[0])
```

- Right: [7] goes below [4], and the rest stay. They're already in the order that they ran, and SPEC.md
  favors the existing order. `--check` passes [1] to [7], and Python runs it.
- Seen: [4], [7], [5], [6], [1], [2], [3] with exit code 0. The notebook now ends with its beginning, and
  stops with a `FileNotFoundError`, or reads an old file. Files are a known limit, but nothing called
  for moving those cells.
- With two sections of 50 cells, 50 cells move where one would do. In random notebooks of 60 cells with
  one misplaced, 7% moved more than one, and the worst moved 18. Unlike the last review's bug 3, it
  takes only one misplaced cell.

**4. `super().append(x)` in a method makes `super` a variable that cells define.**

```python
# %% [1]
class Rows(list):
    def put(self, x): super().append(x)
# %% [3]
a = Rows()
# %% [2]
b = Rows()
```

- Right: the notebook comes back as it is, with exit code 0. [2] and [3] pass nothing to each other, and
  SPEC.md says that such a notebook is never rearranged. README.md's rule about a call's first name
  leads here, but the call changes `self`, and no cell defines `super`.
- Seen: [1], [2], [3] with exit code 1, and "cell [2] reads `super`, but is now above its definition in
  cell [3]". `--check` fails the input. Each of the changing methods counts, so `super().fit(X, y)` does.
- It can break a notebook that worked. Make the class's cell [9], add `spare = Rows()` to it, and follow
  it with `[2] print(Rows())`. `--reruns` puts [2] first, which stops with a `NameError`. That's reported.

### For the owner to decide
The first two are the likeliest to hurt. Each of the first five exits with 0.

- **An import can be moved above the `sys.path.append(…)` that it needs.** `[1] import sys`,
  `[4] print(mine)`, `[2] sys.path.append("lib")`, `[3] import mine` becomes [1], [3], [4], [2], and stops
  with a `ModuleNotFoundError`. "Limits" doesn't say that an import reads nothing.
- **A `with` is taken to run to its end, which `suppress` doesn't.** With `suppress` imported,
  `[3] with suppress(ValueError): n = int("x")`, `[4] print(n)`, `[2] n = 0` stays as it is, and stops with
  a `NameError`.
- **A function that imports a module itself changes it unseen.** If `f` has `import os` and then
  `os.environ["Q"] = "1"`, then `[4] print(os.environ["Q"])` stays above `[3] f()`, and stops with a
  `KeyError`.
- **A loop that uses up an iterator isn't a change.** `[1] it = iter([1, 2, 3])`, `[3] print(list(it))`,
  `[2] for a in it: break` stays as it is, and prints `[1, 2, 3]` where the author saw `[2, 3]`. "Limits"
  names only calls.
- **Some near markers pass as comments,** so their code joins the cell above and takes its counter:
  `# %% [2]` with a no-break space for either space, `## %% [2]`, `# % [2]`, and a marker at the end of a
  line of code, as when a file with no last line break is joined to another.
- **`async` in a comprehension isn't refused,** as in `def f(b): return (a async for a in b)`, though
  README.md says that it is at any depth. I saw no harm from it.
