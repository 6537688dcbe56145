# Reviews

## 2027-01-07, at 5fa30ce

### What I tried
- About 50 small notebooks, run by Python before and after, and then fed back to `--check`. They
  crossed `--reruns` with `del`, `except`, builtins, submodules, cells that never ran, ties, the header,
  decorators, classes and functions that change a variable.
- 280 random notebooks of 30 to 500 cells, with rerun and misplaced cells. None panicked, cut the search
  off or changed on a second pass.
- The names that 7,000 functions from Python's library read, against Python's compiler. The only
  differences were names in a type, which count as read, and in the body of an inner class, which my
  comparison left out. One function was refused (see the last item below).
- Saving over the input, through a link and to places that can't be written, piping the tool into
  itself, a notebook joined to itself, line endings, a byte-order mark, and single cells of up to
  300,000 lines. Nothing was lost or slow.

### Bugs, worst first

**1. With `--reruns`, a missing read goes unreported when its rerun cell leaves the name undefined.**

```python
# %% [2]
print(len(raw))
# %% [5]
raw = [3, 1]
clean = sorted(raw)
del raw
```

- Right: report `raw` and exit with 1, as without the option. No order gives the read a value, and the
  ticket says that a missing read goes unreported only if its definition is above it.
- Seen: the order [5], [2], no report and exit code 0. `--check --reruns` passes the result too, and
  Python stops on it with a `NameError`.
- The same happens with `print(e)` in [2], if [5] is `try: int("x")` and `except ValueError as e: pass`,
  which never leaves an `e`. If [5] is just `del x`, its own read is reported, but [2]'s read of `x` isn't.

**2. If a function is moved above a never-run cell that calls it, the function's missing names go
unreported.**

```python
# %% [2]
print(math.pi)
# %% [ ]
print(convert(2))
# %% [9]
import math
def convert(x): return x * rate
```

- Right, with `--reruns`: report `rate` (or `convert`) and exit with 1. Nothing defines `rate`, and rule 5
  in NOTES.md says that I'm told of every such variable. README.md says that `convert` is looked up in
  the input's order, but then it has no definition, and that isn't reported either.
- Seen: the order [9], [2], [ ], no report and exit code 0. Python stops on the result with a
  `NameError`, and `--check --reruns` on that result exits with 1.
- It happens without the option too. Change [9] to [1], and put a cell [3] with `rate = 2` above it. The
  result is [1], [2], [ ], [3] with exit code 0, and it fails both in Python and under `--check`.

**3. Half of a notebook can move where two cells would do.** The values are right.

```python
# %% [8]
print(c)
# %% [2]
a = math.pi
# %% [3]
print("a done")
# %% [4]
b = a + 1
# %% [5]
print("b done")
# %% [6]
c = b + 1
# %% [7]
print("c done")
# %% [9]
import math
```

- Right, with `--reruns`: [9] goes to the top and [8] goes below [6], and the rest keep their order.
  SPEC.md favors the existing order, and the ticket and NOTES.md say that few cells move. NOTES.md allows
  more than the fewest, but here the number grows with the notebook.
- Seen: [9], [2], [4], [6], [8], [3], [5], [7], so each `print` is parted from its step. With 50 such
  steps, 51 of the 103 cells move, though `--check --reruns` passes an order that moves two.
- It happens without the option too, if [9] is [1].

### For the owner to decide
README.md or NOTES.md allows each of the first four, but they could hurt a user.

- **Rerun imports can break a notebook that worked, and `--reruns` then says nothing.** Take
  `[9] import os`, `[2] os.environ["MODE"] = "test"`, `[10] print(os.environ["MODE"])`, which runs from
  the top. It becomes [9], [10], [2] and stops with a `KeyError`. The exit code is 1 without the option,
  but 0 with it. `sys.path.append(…)` goes the same way. This is the limit that a change to a module is
  forgotten when it's imported again, and it meets the very case that the option is for.
- **If the rerun imports include a builtin's name, `--reruns` puts them below their readers.** Take
  `[9] import math; from math import pow`, `[3] print(pow(math.pi, 2))`, which runs from the top. It becomes
  [3], [9] and stops with a `NameError`. That's reported. `display` counts as a builtin, so the usual
  `from IPython.display import display` is enough. If the definition was already below its reader, as
  with `[3] print(filter([1, 2]))`, `[9] def filter(x): return x`, it stays there with exit code 0.
- **`del` counts as a definition.** `[1] x = 1`, `[2] del x`, `[3] print(x)` exits with 0. And
  `[1] x = 1`, `[4] print(y)`, `[ ] print(x)`, `[2] y = x; del x` becomes [1], [2], [4], [ ] with exit
  code 0, so the never-run cell has lost its `x`.
- **A read that isn't missing gets no help from `--reruns`.** `[1] import xml`, `[3] print(xml.dom.Node)`,
  `[9] import xml.dom` stays as it is with exit code 0, and fails from the top. So does
  `[1] if False: rate = 2`, `[2] print(rate)`, `[9] rate = 1`.
- **A name inside a string isn't read, and "Limits" doesn't say so.** `[3] print(z)`, `[1] k = 1`,
  `[2] z = eval("k")` becomes [2], [3], [1] with exit code 0, and fails. Analysts are likeliest to meet
  this in pandas' `df.query("n > @k")`.
- **`(a or b)["k"] = 1` is refused,** with "expected a variable to set". That's safe, but README.md
  doesn't list it.
