# Notes

## Open questions about the spec
- **Should `del f` read the names in the function `f`?** It does, as any read of `f` does, and links stay
  as they were. So `del df, f` is now reported if `f` uses `df`, though Python runs it.

## Rules that must always hold
1. When I run the result from the top, each variable comes from the cell that the counters say it
   came from, whichever way my branches and loops go. That counts the calls that change a variable,
   and what my functions, classes and stored lambdas read and change. It holds whatever my never-run
   cells call.
2. Each of my cells appears exactly once, with its text unchanged.
3. A notebook that's already in a good order comes back exactly as it was. With `--reruns`, a good
   order also has each rerun cell above its read.
4. My prose stays directly above the code that it explains.
5. I'm told of every variable that has no definition, and of every read that's moved above all of
   its definitions. With `--reruns`, a missing read goes unreported only if its definition is above it.
   A cell that can't leave a value in a name never hides a missing read.
6. A statement of a kind that the tool can't follow is refused, however deep it lies, and my file is
   left as it was.
7. A mistyped marker, of the form that the README gives, never passes as a comment.
8. Without `--reruns`, no read has a rerun cell, so none of the rules for those changes an answer.
9. If a run exits with 0, `--check` with the same options passes its result.

## Other rules
- Assigning to an item or an attribute, as in `table["a"] = 1`, reads `table` and makes a new
  version of it. So does `table.at(0).b = 1`, or `table(0).b = 1`, since the first name is taken.
  But `filter(0).b = 1` sets nothing, even if the notebook has defined or imported its own `filter`.
- Parentheses make no difference to a call that changes its object, so `(rows).append(1)` sets `rows`.
  It sets nothing if the object has an operator or doesn't begin with a variable, as in
  `(a or b).append(1)` or `[a].pop()`.
- `f = table["a"] = lambda: k` reads `k` where it's written, and also wherever `f` is read.
- A variable holds its lambda until it's given another value. `f.name = "a"` reads `f`, and so the
  lambda's names, and leaves the lambda there. A lambda that's never read reads only its defaults.
- `add = lambda x: rows.append(x)` doesn't change `rows`, though a `def` would.
- `import a.b` sets `a.b` as well as `a`, so a cell that uses `a.b` is linked to it, whatever else has
  imported `a` since. `a.b` is never reported as missing, since it may be an attribute.
- A `for` or a `with` may assign to an item or an attribute, as `=` does.
- `break`, `continue` and `raise` don't change what's surely set, so `if a: b = 1` with `else: raise`
  only may set `b`. With `except*`, an earlier clause may have run before a later one.
- A variable may hold a function that a loop's earlier pass gave it. It may hold any that it's given
  anywhere in a `try` that stopped, or in a loop that has a `break` or a `continue` in it.
- A `try` that's stopped may leave any value that it gave a name on the way, and a `break` or a
  `continue` may leave one that a `finally` would delete. A cell that changes a variable leaves it a value.
- A name that the header can't leave a value in is reported where a cell reads it, but has no rerun
  cell. A builtin is back once its name is deleted, so that's not reported.
- A function's outside names include those of every function, lambda and class inside it.
- A class's methods include the lambdas that its body stores and the methods of classes inside it, but
  not those that it inherits. If its body reads one of them, that reads the method's names, except in
  `@size.setter` or `__radd__ = __add__`, which call nothing.
- Reading a class reads the names in its methods, even where it's only a base, as in `class B(A)`.
- Until a class's body has surely bound a name, a read of it there may get the notebook's variable, and
  is linked. Its comprehensions and lambdas never see the class's names, as in Python. If the body
  changes a variable of the notebook's, the cell may set it.
- `return` outside a function, `break` or `continue` outside a loop, a clause that's out of place, and
  type parameters, as in `def f[T]()`, are refused. So are more than 99 levels of indentation, and tabs
  and spaces that are mixed in a way that Python refuses.
- A decorator with no `def` or `class` below it is refused only inside a block, or if it ends a cell
  and any cell begins with a `def` or a `class`.
- If a variable is defined only by cells that ran later, as when one was run again, the read is
  reported as missing, and no cell moves on its account, unless `--reruns` gives it a rerun cell.
- A read that isn't missing has no rerun cell. That goes for a builtin, a name from the header, a
  submodule such as `a.b`, and a name that the reading cell may have set by then.
- If `add(1)` and `add(2)` each append to `rows`, and `rows = []` was run again, the first one's read
  of `rows` has no rerun cell and is reported, though only one could be meant.
- A rerun cell goes above its read unless no order can do that while it honors the links, keeps cells
  with one counter in order, and keeps the other rerun cells that were put above theirs. A notebook
  that honors its links is rearranged only if that adds to the rerun cells that are above their reads.
- A read follows its rerun cell's function even if that cell can't go above it. If the reading cell
  changes the variable or may leave it as it was, so do the cells that get the variable from that one.
- If following those functions shows that a second cell changes the name, as when a method of `A` has
  `A.count += 1`, the read loses its rerun cell and is reported. It still follows the function.
- Python's builtins, and names that the text above the first marker defines, need no cell to define
  them. A cell that read one before another cell replaced it is put above that cell. That's reported if
  it leaves the read above all of its definitions, since the other cell may just have been run again.
- With `--reruns`, the header's own read of a builtin still gets the builtin, and doesn't keep a cell's
  import from replacing it. That cell's own read of it, above its import, is reported as missing.
- A builtin or a name from the header counts as the first thing that a read depends on. So a later
  cell's `max = 9` can't stay above `if a: max = 1` and a read of `max`.
- Of two cells with the same counter, the upper one is taken to have run first, and stays the upper
  one. That guess is reported.
- Few cells move, but not always the fewest possible. Of the orders that are tried and drag as many,
  the one that's nearest to the counters' order is taken.
- A cell that never ran has no links, but it's kept from overwriting a value that another cell needs.
  Its reads are reported only if nothing above it in the result may leave them a value.
- A never-run call also stays clear of what it would have changed in the input, or in an order that was
  tried. If ten orders in a row are spoiled by such calls, they all go below the cells that ran.
- If a never-run call changes a name in the result, it's a second cell that may set it. The name's rerun
  cell still goes above its read, but the read is reported.
- If there's nothing else to report, I'm told what `--check` would find in the result, as when a function
  is moved above a cell that only may set that name itself before it calls it.
- If a read has no link but has a definition above it, the nearest one stays above it, unless no
  order can do that while it honors the links, keeps cells with one counter in order, and keeps the
  rerun cells and the other such definitions that were kept. The search for these orders is cut off
  after a fixed amount of work, a few seconds at most. Then I'm told of each definition or rerun cell
  that it gave up on, with exit code 1.
- A marker with no counter, or a file with text but no markers, is refused. An empty file isn't.
- A marker at the start of a line always begins a cell, even inside a multi-line string, which is then
  refused as unclosed. A mistyped one is refused there too, and in prose and in the header.
- What's in a prose cell is never read as code, though Python would run it. Nor does a lone carriage
  return there begin a line that could be a marker.
- A moved comment is reported whatever encoding it names, even `utf-8`, and a marker's title can be
  one. One on line 2 isn't reported if line 1 is code or names an encoding, since Python skips it.
- A byte-order mark stays at the top, and line endings are kept. If the last line has no line break
  and its cell moves up, it gets one.
