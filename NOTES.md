# Notes

## Rules that must always hold
1. When I run the result from the top, each variable comes from the cell that the counters say it
   came from, whichever way my branches and loops go. That counts the calls that change a variable,
   and what my functions, classes and stored lambdas read and change. It holds whatever my never-run
   cells call.
2. Each of my cells appears exactly once, with its text unchanged.
3. A notebook that's already in a good order comes back exactly as it was. With `--reruns`, a good
   order also has each rerun cell above its read.
4. My prose stays directly above the code that it explains.
5. I'm told of every variable that has no definition, and of every read that's moved above all of
   its definitions. Only with `--reruns` does a read have a rerun cell, and it then goes unreported
   only if that cell is above it. A cell that can't leave a value in a name never hides a missing read.
6. A statement of a kind that the tool can't follow is refused, however deep it lies, and my file is
   left as it was.
7. A mistyped marker, of the form that the README gives, never passes as a comment.
8. If a run exits with 0, `--check` with the same options passes its result.

## Other rules

### What code reads and sets
- A change to an object reads and sets its first name, whatever parentheses, items and calls follow,
  as in `(rows).append(1)` or `table(0).b = 1`. A `for` or a `with` can make one, as `=` does. But
  `(a or b).append(1)` and `[a].pop()` set nothing, and nor does `filter(0).b = 1`, even if the notebook
  has its own `filter`.
- `import a.b` sets `a.b` as well as `a`, so a cell that uses `a.b` is linked to it, whatever else has
  imported `a` since.
- `break`, `continue` and `raise` don't change what's surely set, so `if a: b = 1` with `else: raise`
  only may set `b`. With `except*`, an earlier clause may have run before a later one.
- A `try` that's stopped may leave any value or function that it gave a name on the way. A `break` or a
  `continue` may leave any function that its loop gave a name, or a value that a `finally` would delete.
  A variable may also hold a function from a loop's earlier pass.
- A variable holds its function until it's given another value, so `f.name = "a"` reads the function's
  names and leaves it there. `f = table["a"] = lambda: k` reads `k` where it's written, and also wherever
  `f` is read.
- A function's outside names include those of every function, lambda and class inside it.
- A class's methods include the lambdas that its body stores and the methods of classes inside it. If
  its body reads one of them, that reads the method's names, except in `@size.setter` or
  `__radd__ = __add__`, which call nothing.
- Until a class's body has surely bound a name, a read of it there may get the notebook's variable, and
  is linked. Its comprehensions and lambdas never see the class's names, as in Python. If the body
  changes a variable of the notebook's, the cell may set it.

### Missing reads
- A dotted name such as `a.b` is never missing, since it may be an attribute. Nor is a builtin, even
  once its name is deleted.
- A name that the header sets needs no cell to define it. If the header can't leave a value in it, a
  cell's read is reported, but has no rerun cell. Code that changes a variable leaves it a value.
- If only cells that ran later define a variable, no cell moves on account of the missing read, unless
  `--reruns` gives it a rerun cell.
- A never-run cell's read is missing only if nothing above it in the result may leave it a value.
- If there's nothing else to report, I'm told what `--check` would find in the result, as when a function
  is moved above a cell that only may set that name itself before it calls it.

### The order
- A builtin or a name from the header is the first thing that a read depends on. So a later cell's
  `max = 9` goes below a read of `max`, even one that follows `if a: max = 1`. That's reported if it
  leaves the read above all of its definitions, since the later cell may just have been run again.
- Of two cells with the same counter, the upper one is taken to have run first, and stays the upper
  one. That guess is reported.
- A rerun cell goes above its read, unless no order can do that while it honors the links, keeps cells
  with one counter in order, and keeps the other rerun cells that were put above theirs. On the same
  terms, and at the cost of no rerun cell or other such definition, a read with no link keeps the
  nearest definition above it.
- The search for those orders is cut off after a fixed amount of work, a few seconds at most. Then I'm
  told of each definition or rerun cell that it gave up on, with exit code 1.
- A notebook that honors its links is rearranged only if that adds to the rerun cells that are above
  their reads.
- Few cells move, but not always the fewest possible. Of the orders that are tried and drag as many,
  the one that's nearest to the counters' order is taken.
- A cell that never ran has no links, but it's kept from overwriting a value that another cell needs.
  That counts what its calls would have changed in the input, or in an order that was tried. If ten
  orders in a row are spoiled by such calls, they all go below the cells that ran.

### With `--reruns`
- A read follows its rerun cell's function even if that cell can't go above it. If the reading cell
  changes the variable or may leave it as it was, so do the cells that get the variable from that one.
- If a call shows that a second cell changes the name, the read loses its rerun cell and is reported,
  though it still follows the function. That's so if `add(1)` and `add(2)` each append to `rows`, or a
  method of `A` has `A.count += 1`. If the call never ran, and changes the name only in the result, the
  rerun cell still goes above the read.
- The header's own read of a builtin still gets the builtin, and doesn't keep a cell's import from
  replacing it. That cell's own read of it, above its import, is reported as missing.

### The file
- `return` outside a function, `break` or `continue` outside a loop, a clause that's out of place, and
  type parameters, as in `def f[T]()`, are refused. So are more than 99 levels of indentation, and tabs
  and spaces that are mixed in a way that Python refuses.
- A decorator with no `def` or `class` below it is refused only inside a block, or if it ends a cell
  and any cell begins with a `def` or a `class`.
- A marker with no counter, or a file with text but no markers, is refused. An empty file isn't.
- A marker at the start of a line always begins a cell, even inside a multi-line string, which is then
  refused as unclosed. A mistyped one is refused there too, and in prose and in the header.
- What's in a prose cell is never read as code, though Python would run it. Nor does a lone carriage
  return there begin a line that could be a marker.
- A moved comment is reported whatever encoding it names, even `utf-8`, and a marker's title can be
  one. One on line 2 isn't reported if line 1 is code or names an encoding, since Python skips it.
- A byte-order mark stays at the top, and line endings are kept. If the last line has no line break
  and its cell moves up, it gets one.
