import ./analysis { analyze }
import ./builtins
import ./notebook
import ./summary { Summary }

fn summary_of(code: Str) -> Summary { analyze(notebook.parse("# %% [1]\n{code}")).cells[0] }

fn marked(names: [Text], doubtful: Set<Text>) -> List<Text> {
  names.map(name => if doubtful.has(name) { "{name}?" } else { copy name })
}

// A name that the code may have set by then has a `?`.
fn reads(code: Str) -> List<Text> {
  summary = summary_of(code)
  marked(summary.reads.keys(), summary.filled_reads)
}

fn members(code: Str) -> List<Text> { reads(code).filter(name => name.has('.')) }

// Shows the variables that the code reads, and then those that it sets, with a `?` if it only may.
fn shown(code: Str) -> Text {
  variables = reads(code).filter(name => not name.has('.'))
  summary = summary_of(code)
  writes = marked(summary.writes, summary.unsure)
  "{variables.join(" ")} -> {writes.join(" ")}".trim()
}

test "an assignment reads its value and sets its targets" {
  expect shown("a = b + c * b") == "b c -> a"
  expect shown("a = b = c") == "c -> a b"
  expect shown("a, (b, *c), [d] = e") == "e -> a b c d"
  expect shown("a, b = b, a") == "b a -> a b"
  expect shown("a: T = b") == "b T -> a"
  expect shown(each("a: T", "((a)): T")) == "T ->"
  expect shown("a = b if c == d else None") == "b c d -> a"
}

test "an update reads the variable and sets it" {
  expect shown("a += b") == "a b -> a"
  expect shown("a[i:j] = b") == "b a i j -> a"
  expect shown("a.b.c //= 2") == "a -> a"
}

test "a statement that only calls a changing method reads its object and sets it" {
  expect shown("groups['a'].append(b)") == "groups b -> groups"
  expect shown(each("a.b().fit()", "(a\n  .sort())", "(a).add(1)", "a.b(1, inplace=True)"))
    == "a -> a"
}

// Each way of changing an object, which is written `@`.
const object_changes: List<Text> = [
  "@.append(a)",
  "(@.b[0].fit(a))",
  "(@).b().add(a)",
  "@.b(a, inplace=True)",
  "@.b = a",
  "@[0] += a",
  "@.b: a = 0",
  "[@.b, *@.c] = a",
  "del @[a]",
  "for @.b in a: pass",
  "with a as @.b: pass",
]

test "no change through a call of a builtin's name sets a variable" {
  change = each(object_changes)
  for name in builtins.names {
    code = change.replace("@", "{name}(a)")
    expect summary_of(code).writes.is_empty()
    expect summary_of(code).reads == Set.of([copy name, "a"])
    expect summary_of("class A:\n def m(s):\n  {code}\nA()").writes == ["A"]
  }
}

test "a change sets its variable if that's no builtin's name, or isn't called" {
  (name, rest) = each(("f", "(a)"), ("list", ""), ("list", "[0](a)"), ("list", ".b(a)"))
  expect summary_of(each(object_changes).replace("@", "{name}{rest}")).writes == [name]
}

expect shown("(super)().append(a)") == "super a ->"

test "a call only reads, unless it's a whole statement with a changing method" {
  code = each(
    "a.head()",
    "a.pop().strip()",
    "1 + a.pop()",
    "[a].pop()",
    "a(inplace=True)",
    "a.b(inplace=False)",
    "a.b(inplace=True).c()",
    "a.b(a(inplace=True))",
    "a.b(lambda c, inplace=True, d=0: 0)",
  )
  expect shown(code) == "a ->"
  expect shown("b = np.sort(a)") == "np a -> b"
}

test "a variable that the cell has already set doesn't come from another" {
  expect shown("a = 1; b = a\na += b") == "-> a b"
  expect shown("b = a\na = 1") == "a -> b a"
}

test "attributes and the labels of arguments aren't variables" {
  expect shown("print(a.b.c(d), sep=e)") == "print a d e ->"
}

test "an import sets its names and submodules" {
  expect shown("import os.path, numpy as np, a.b as c") == "-> os os.path np c"
  expect shown("from ..a.b import (c,\n  d as e,\n)") == "-> c e"
}

test "a dotted name may be a submodule, unless it's the cell's own or begins with a local" {
  expect members("a.b.c(d).e") == ["a.b", "a.b.c"]
  expect members("import a.b; a.b.c, a.d") == ["a.b.c", "a.d"]
  expect members(each("[a.b for a in c]", "lambda a: a.b")).is_empty()
  expect shown("a" + ".b".repeat(100_000)) == "a ->"
}

test "a statement that can't be followed is rejected, at its line" {
  code = each(
    "for a: b",
    "while: a",
    "break",
    "try: a",
    "try: a\nelse: b",
    "if a: if b: c",
    "a; with b: c",
    "else: a",
    "if a = 1: b",
    "if (a := 1): b",
    "with a as 1: b",
    "with: a",
    "def f[T](): pass",
    "def f(a: lambda: 0): pass",
    "def f() -> lambda: 0: pass",
    "def f(a=(b := 1)): pass",
    "def f(): nonlocal a",
    "async def f(): pass",
    "return a",
    "class A: return",
    "class A[T]: pass",
    "del",
    "del a + b",
    "match a:",
    "f((a := 1))",
    "from a import *",
    "%time a = 1",
    "a = %pwd",
    "1 = a",
    "a =",
    "= a",
    "a + b = c",
    "type A = int",
    "+= 1",
    "[0 for a[i] in b]",
    "f(0 for a in b for c, (d.e, _) in a)",
    "a: lambda: 0 = b",
  )
  expect of_code("a = 1\n{code}") fails Rejected { offset: 6, .. }
}

test "a comprehension's variables are its own" {
  expect shown("a = [b * c for b in d if b > e]") == "d c e -> a"
  expect shown("a = \{k: v for row in b for k, (v, _) in row}") == "b -> a"
  expect shown("a = [a for a in a]") == "a -> a"
  expect shown("sum(b for b in c) + b") == "sum c b ->"
  expect shown("[0for x in y]") == "y ->"
}

test "a loop that isn't Python is rejected, and at once" {
  nested = "[0 for " + "(for, ".repeat(40) + "a" + ")".repeat(40) + " in b]"
  expect of_code(each("[0 for a]", nested, nested.replace(")", ", in)"))) fails Rejected { .. }
}

test "a lambda's parameters are its own" {
  expect shown("f = lambda a, *b, c=a: a + b + c + d; f()") == "a d -> f"
  expect shown("sorted(b, key=lambda a: (a, c), reverse=a)") == "sorted b c a ->"
  expect shown("lambda a: lambda b=a: a + b + c") == "c ->"
  expect shown("[lambda a: a + b for b in a]") == "a ->"
  expect shown("f = " + "lambda: ".repeat(100_000) + "a; f()") == "a -> f"
}

test "a stored lambda reads its defaults at once, and its body where its variable is read" {
  code = each("f = lambda c=a: b", "(f): T = (lambda c=lambda d, e: a: lambda d, e=b: c)")
  expect shown("T = 1; {code}") == "a -> T f"
  expect shown("T = 1; {code}; f()") == "a b -> T f"
  expect shown("T = 1; {code}; b = 1; f()") == "a -> T f b"
  expect shown("f = g = lambda: a; f = 1; f") == "-> f g"
  expect shown("f = g = lambda: a; f = 1; g") == "a -> f g"
}

test "a stored lambda is followed into the lambdas that the variables hold by then" {
  expect shown("f = lambda: g(); g = lambda: f(a); f()") == "a -> f g"
  expect shown("f = lambda: g(); g = 1; f(); g = lambda: a; f()") == "a -> f g"
  expect shown("f = lambda: g(); g = 1; f.b = 1; g = lambda: a; f()") == "a -> f g"
}

test "a lambda that isn't just stored in variables reads where it's written" {
  code = each(
    "f = lambda: a, 1",
    "f, = lambda: a,",
    "f = [lambda: a]",
    "f = (lambda: a)()",
    "f = (lambda: a for _ in '')",
    "f = 1 if 1 else lambda: a",
    "f = 1; f += lambda: a",
    "f = 1; f.b = lambda: a",
    "f = 1; f[0] = f = lambda: a",
  )
  expect shown(code) == "a -> f"
}

test "a lambda ends at a colon, or inside another's parameters" {
  expect shown("\{lambda a: a: a}") == "a ->"
  expect shown("b[lambda a: a: a]") == "b a ->"
  expect shown("lambda a=lambda b, c: b + a, d=c: a + d + b") == "a c b ->"
  expect shown("raise lambda a: a from a") == "a ->"
}

test "an f-string reads the variables in its fields" {
  expect shown(`a = f"{b} {{c}} {d['e']!r:>{f}.2f} {g=} {h != i:=^5}"`) == "b d f g h i -> a"
  expect shown(`F'{f"{a}"}' + '{b}'`) == "a ->"
  expect shown(`f"\N{DASH} \{a} \" {b}" + rf"\N{c}"`) == "a b c ->"
  expect shown(`f"{a:\N{EM DASH}^{b}}" + rf"{c:\N{d}}"`) == "a b c d ->"
  expect of_code(each(`f"{a`, `f"{a:b"`, "f'" + "\{a:".repeat(100_000))) fails Rejected { .. }
}

test "an `if` surely sets what every branch does, if it has an `else`" {
  expect shown("if a: b = c = 1\nelif d: b = 2\nelse: b = c = 3") == "a d -> b c?"
  expect shown("if a: b = 1\nelif c: b = 2") == "a c -> b?"
  expect shown("if a:\n  if a: b = 1\n  else: b = 2\nelse: b = 3\nb") == "a -> b"
  expect shown("b = 1\nif a: b = 2\nb") == "a -> b"
}

test "a read sees only what's set on the way to it" {
  expect shown("if a: b = 1; b") == "a -> b?"
  expect shown("if a: b = 1\nb") == "a b? -> b?"
  expect shown("if a: b = 1; b\nelse: b") == "a b -> b?"
  expect shown("if a: b = 1\nelif b: pass\nb") == "a b -> b?"
}

test "a `with` sets its names, and runs to its end" {
  expect shown("with a as b, c(b), d as (e, f): g = e") == "a c d -> b e f g"
  expect shown("with (a as b,\n  b as c.d,\n): pass") == "a c -> b c"
  expect shown(each("with (a, b): pass", "with (a), (c for c in b): pass")) == "a b ->"
}

test "each lambda that a variable may hold counts" {
  expect shown("f = lambda: a\nif 1: f = lambda: b\nf()") == "a b -> f"
  expect shown("f = lambda: a\nif 1: f = lambda: b\nelse: f = 0\nf()") == "b -> f"
  expect shown("f = lambda: a\nif 1: f = 0; f\nelse: f()") == "a -> f"
  expect shown("f = lambda: a\nif 1: a = 0; f()\nf()") == "a? -> f a?"
}

test "a loop only may set its variables, and what its body or `else` sets" {
  expect shown("for a, (b, *c) in d: e = a + b") == "d -> a? b? c? e?"
  expect shown("for a in a: pass\nelse: b = a") == "a -> a? b?"
  expect shown("for a.b in c: break") == "c a -> a?"
  expect shown("while True: a = 1\nelse: b = a\nb") == "a? b? -> a? b?"
}

test "a loop's earlier passes fill no name for a read, but their lambdas are followed" {
  expect shown("for x in xs: total += x") == "xs total -> x? total?"
  expect shown("while not done: done = 1") == "done -> done?"
  expect shown("f = 0\nwhile f: f = lambda: a") == "a -> f"
  expect shown("f = 0\nwhile 1: f(); f = lambda: a; f = lambda: b") == "b -> f"
  expect shown("f = 0\nwhile 1:\n f = lambda: a\n if 1: {each("break", "continue")}\n f = 0\nf")
    == "a -> f"
}

test "a `try` surely sets what its `finally` does, and what every way through it does" {
  expect shown("try: a = b = c = 1\nexcept E: a = b = d = 2\nexcept: a = d = 3\nelse: d = c")
    == "E -> a b? c? d"
  expect shown("try: a = 1\nfinally: b = 2") == "-> a b"
}

test "a `try` can stop anywhere" {
  expect shown("try: a = 1\nexcept: a") == "a? -> a?"
  expect shown("try: a = 1\nexcept: a = 2\nfinally: a") == "a? -> a"
  expect shown("try: 0\nexcept: a = 1\nelse: a") == "a -> a?"
  expect shown("try: 0\nexcept E: a = 1\nexcept E: a") == "E a -> a?"
  expect shown("try: 0\nexcept* E: a = 1\nexcept* E: a") == "E a? -> a?"
  expect shown("try: f = lambda: a; f = 0\nexcept: pass\nf") == "f? a -> f?"
  expect shown("try: f = lambda: a; f = 0\nexcept: f = 0\nf") == "-> f"
}

test "the name that an `except` binds is sure only inside it" {
  expect shown("try: 0\nexcept (A, B) as e: e") == "A B -> e?"
  expect shown("try: e = 0\nexcept A as e: e = 1\ne") == "A e? -> e?"
}

test "`del` reads and sets" {
  expect shown("del a, (b[c], [d.e]),") == "a b c d -> a b d"
  expect shown("f = lambda: a; del f; f") == "a -> f"
}

test "a `def` reads its decorators, defaults and types at once, and its body where it's read" {
  code = "@a(b)\ndef f(p, /, q: c = lambda r, s=d: r, *t: e, u=p, **v) -> g:\n  return p, q, t, u, v, h\n"
  expect shown(code) == "a b c d e p g -> f"
  expect shown(code + "f") == "a b c d e p g h -> f"
  expect shown(code + "h = 0; f") == "a b c d e p g -> f h"
}

test "a name that a function binds anywhere is its own" {
  binds = each(
    "a = 1",
    "a += 1",
    "a: 0",
    "del a",
    "import a.b",
    "for a in '': pass",
    "with 0 as a: pass",
    "def a(): pass",
    "try: 0\n  except 0 as a: 0",
  )
  expect reads("def f():\n  a.b\n  {binds}\nf()").is_empty()
}

test "the outside names of a function inside it are its own outside names" {
  expect shown("def f(a):\n  def g(b=c): return a, b, d, e\n  e = lambda: b\nf()") == "c d b -> f"
}

test "a cell can't leave a value in a name that it deletes, or has only as an `except`'s" {
  code = each(
    "a = 1; del a",
    "if b: del a",
    "for a in b: pass\ndel a",
    "try: a = 1\nfinally: del a",
    "try: 0\nexcept* E as a: a = 1\nexcept* F: pass",
    "try:\n try: 0\n except E as a: a.b = 1\nexcept: pass",
    "while b:\n try: 0\n except E as a: continue",
    "while b:\n if b: continue\n a = 1\n while b: break\n del a",
  )
  expect summary_of(code).unfilled_writes == Set.of(["a"])
}

test "a cell may leave a value in a name if any way through it does" {
  code = each(
    "del a; a = 1",
    "a = 1\nif b: del a",
    "a = 1\ntry: 0\nexcept E as a: pass",
    "try: a = 1; del a\nexcept: pass",
    "while b:\n a = 1\n if b: break\n del a",
    "while b:\n try: continue\n finally: a = 1\n del a",
  )
  expect summary_of(code).unfilled_writes.is_empty()
}

test "a function isn't in the loop that's around it" {
  expect of_code("while 1:\n  def f(): break") fails Rejected { offset: 9, .. }
  expect of_code("while 1: 0\nelse: break") fails Rejected { offset: 11, .. }
}

test "code that reads a function may set what it changes" {
  changes = each("a[0] = 1", "a.b += 1", "del a[0]", "a.append(1)", "a.b(inplace=True)")
  code = "def f(): {changes}\ng = lambda: f\n"
  expect shown(code) == "-> f g"
  expect shown(code + each("f", "g", "if 1: g()")) == "a -> f g a?"
  expect shown(code + "a = 0; f()") == "-> f g a"
}

test "code that reads a function doesn't set that one's own names, or what a lambda changes" {
  expect shown("def f(a):\n  b = []\n  def g(): a.pop(); b.pop()\nf()") == "-> f"
  expect shown(each("def f(): return a.pop()", "f = lambda: a.pop()") + "\nf()") == "a -> f"
}

test "a class reads its bases and body at once, and its methods where it's read" {
  code =
    "@a\nclass A(b, meta=c):\n  d: e = f\n  g = lambda s: d\n  def m(s, p=d): h.pop(); __class__\n"
  expect shown(code) == "a b c f e -> A"
  expect shown(code + "A") == "a b c f e d h -> A h?"
}

test "a subclass reads the methods of its base" {
  expect shown("class A:\n  def m(s): B\nclass B(A): pass") == "B -> A B"
}

test "a name that a class's body binds is the notebook's only until then" {
  expect shown("class A: a = a; b = a, __qualname__") == "a -> A"
  expect shown("class A:\n  if 1: a = 1\n  b = a") == "a? -> A"
  expect shown("class A: a = b = 1; del a, b; a") == "a? -> A"
  expect shown("class A: a = []; a.pop(); b.pop()") == "b -> A b?"
  expect shown("def f(a, b):\n  class A: a = a + b\nf") == "a? -> f"
}

test "what's nested in a class's body doesn't see the class's names" {
  expect shown("class A: a = b = 1; [a for _ in b]") == "a -> A"
  expect shown("class A: a = b = 1; [lambda c=b: a]") == "a -> A"
  expect shown("class A:\n  a = 1\n  class B:\n    c = a\n    def m(s): b\nA") == "a b -> A"
}

test "a method's names are read at once if its class's body may call it" {
  code = "class A:\n  def m(s): a\n  "
  expect shown(code + "b = m(0)") == "a -> A"
  expect shown(code + each("b = m", "@m.setter\n  def m(s): 0")) == "-> A"
  expect shown(code + "b = property(m)") == "property -> A"
  expect shown(code + "@m.setter\n  def m(s): b\nA") == "a b -> A"
}
