#!/usr/bin/env python3
"""Straightens very large notebooks, in shapes that are hard on the planner, and very long lines."""
import itertools
import os
import random
import time

from tool import run, shuffled

COUNT = int(os.environ.get("CELLS", 20_000))
rng = random.Random(1)


def name(count):
    return f"v{rng.randrange(count)}"


def text_of(cells):
    return "".join(f"# %% [{counter}]\n{code}\n" for counter, code in cells)


def timed(label, text, *options, timeout=60):
    """Straightens the notebook, and expects the result to have the same cells."""
    start = time.monotonic()
    done = run(text, *options, timeout=timeout)
    print(f"{label}: {time.monotonic() - start:.2f} s", flush=True)
    assert sorted(done.stdout.split("# %%")) == sorted(text.split("# %%"))
    return done


DISORDERS = {
    "unchanged": list,
    "shuffled": lambda cells: shuffled(rng, cells),
    "nudged": lambda cells: sorted(cells, key=lambda cell: cell[0] + rng.randrange(8)),
    "reversed": reversed,
}

# Each gives the code of the cell that ran at a time.
SHAPES = {
    "a chain": lambda at: "v0 = v0 + 1",
    "one scratch name": lambda at: "print(v0)" if at % 2 else "v0 = 1",
    "few names": lambda at: f"{name(5)} = {name(5)}",
    "many names": lambda at: f"{name(500)} = {name(500)} + {name(500)}",
    "a chain of calls": lambda at: "v0.append(1)",
    "one lambda, stored again and again": lambda at: ["v0()", "v0 = lambda: v1", "v1 = 1"][at % 3],
    "a chain of lambdas": lambda at: f"f{at} = lambda: f{at + 1}()" if at < COUNT - 1 else f"f{at} = v0; f1()",
    "cells that may set a name": lambda at: "for v0 in '': pass" if at % 2 else "print(v0)",
    "a function that changes a name": lambda at: "def f(): v0.append(1)" if at % 100 == 1 else "f()",
    "many readers, then many writers": lambda at: "print(v0)" if at < COUNT // 2 else "v0 = 1",
}

for shape, code_at in SHAPES.items():
    cells = [(0, " = ".join(f"v{n}" for n in range(500)) + " = 0")]
    cells += [(at, code_at(at)) for at in range(1, COUNT)]
    for disorder in ["shuffled", "nudged", "reversed"]:
        done = timed(f"{shape}, {disorder}", text_of(DISORDERS[disorder](cells)))
        assert (done.returncode, done.stderr) == (0, ""), done.stderr[:500]
        assert run(done.stdout, "--check").returncode == 0


def session(count):
    """A notebook that was written from the top down, after which one cell in five was run again."""
    cells = [[at, f"v{at} = v{max(at - 1 - rng.randrange(9), 0)}" if at else "v0 = 0"] for at in range(count)]
    for at, cell in enumerate(cells):
        cell[1] += rng.choice(["", "; t = 1", "; print(t)"]) if at else "; t = 1"
    for later in range(count // 5):
        rng.choice(cells)[0] = count + later
    return text_of(cells)


# The search for an order that keeps each definition finishes at a real size, and is cut off at a huge one.
for count, should_finish in [(300, True), (20_000, False)]:
    done = timed(f"a session of {count} cells", session(count))
    assert done.returncode == 1 and ("took too long" not in done.stderr) == should_finish, done.stderr[:500]
    checked = run(done.stdout, "--check")
    assert checked.returncode == 1 and "won't in this order" not in checked.stderr


def with_reruns(shape, cells, is_mended=True):
    done = timed(f"--reruns, {shape}", text_of(cells), "--reruns")
    assert done.returncode == (not is_mended), done.stderr[:500]
    checked = run(done.stdout, "--reruns", "--check")
    assert checked.returncode == done.returncode and "won't in this order" not in checked.stderr, checked.stderr[:500]
    return done


for disorder in [DISORDERS["unchanged"], DISORDERS["shuffled"]]:
    with_reruns("one import", disorder([(at, "pd.f()") for at in range(COUNT)] + [(COUNT, "import pd")]))
    with_reruns("a chain", disorder([(at, f"v{at} = v{at + 1}") for at in range(COUNT)] + [(COUNT, f"v{COUNT} = 0")]))
    lambdas = [(at, f"f{at} = lambda: f{at + 1}()") for at in range(1, COUNT)]
    with_reruns("a chain of lambdas", disorder([(0, "f1()"), *lambdas, (COUNT, f"f{COUNT} = id")]))

# Each rerun cell needs its reader's result, so every read is reported, whether or not the search got to it.
cells = [(at, f"w{at} = v{at}") for at in range(COUNT // 2)] + [(COUNT + at, f"v{at} = w{at}") for at in range(COUNT // 2)]
assert with_reruns("none can move", cells, is_mended=False).stderr.count("reads `v") == COUNT // 2

# Every function is moved above a never-run call, which then has to go below a read.
cells = []
for at in range(COUNT // 4):
    cells += [(3 * at + 1, f"rows{at} = [n{at}]"), (" ", f"add{at}()"), (3 * at + 2, f"print(rows{at})")]
    cells += [(3 * at, f"n{at} = 1\ndef add{at}(): rows{at}.append(1)")]
with_reruns("never-run calls", cells)

# Each read that the calls are moved below gives them a function that would spoil the next read.
cells = [(0, "def add(): rows0.append(1)\n" + "; ".join(f"rows{at} = []" for at in range(COUNT // 2 + 1)))]
cells += [(" ", "add()")] * (COUNT // 2)
cells += [(at + 1, f"print(rows{at})\ndef add(): rows{at + 1}.append(1)") for at in range(COUNT // 2)]
assert with_reruns("never-run calls that keep moving", cells).stdout.endswith("# %% [ ]\nadd()\n" * (COUNT // 2))

# A never-run call is in the way of a long chain of updates.
cells = [(1, "rows = [n]"), (" ", "add()")] + [(at, "rows.append(1)") for at in range(2, COUNT)]
done = with_reruns("a call in a chain", cells + [(0, "n = 1\ndef add(): rows.append(1)")])
assert done.stdout.endswith("# %% [ ]\nadd()\n")

# One misplaced cell is all that moves, with two long sections, a never-run cell and a rerun cell.
cells = [(at, "df = pd.f()" if at % (COUNT // 2) == 0 else "df.head()") for at in range(COUNT)]
cells.insert(COUNT // 4, (" ", "print(1)"))
imports, misplaced = (COUNT + 1, "import pd"), (COUNT, "print(df)")
done = with_reruns("one misplaced cell", [imports, misplaced, *cells])
assert done.stdout == text_of([imports, *cells, misplaced])

# However many definitions are missing, each of them is printed.
text = "".join(f"# %% [{COUNT - at}]\nprint(v{at})\n" for at in range(COUNT))
done = run(text)
assert (done.returncode, done.stdout) == (1, text)
assert done.stderr.splitlines() == [
    f"straighten: line {2 * at + 1}: cell [{COUNT - at}] reads `v{at}`, but no other cell defines it"
    for at in range(COUNT)
]

# Within a cell, a chain of lambdas isn't followed again for each read.
links = "".join(f"f{at + 1} = lambda: f{at}()\nf{at + 1}()\n" for at in range(COUNT))
text = "# %% [1]\nf0 = 0\n" + links + f"g = lambda: f{COUNT}(); g()\n" * COUNT
done = run(text, timeout=10)
assert (done.returncode, done.stdout) == (0, text), done.stderr[:500]


# One cell with very many blocks, clauses or methods, or with the deepest blocks, is read quickly.
def nested(*heads):
    opened = "".join(f"{' ' * depth}{heads[0]}\n" for depth in range(99))
    body = "".join(f"{' ' * 99}v{at} = lambda: id\n" for at in range(100))
    return opened + body + "".join(f"{' ' * depth}{head}\n" for depth in range(98, -1, -1) for head in heads[1:])


for code in [
    "".join(f"for v{at} in '': print(v{at})\n" for at in range(COUNT)),
    "if id: pass\n" + "".join(f"elif id: v{at} = f = lambda: v{at}\n" for at in range(COUNT)) + "f()\n",
    "try:\n" + "".join(f" v{at} = 1\n" for at in range(COUNT)) + "except id: pass\n" * COUNT,
    "class A:\n" + "".join(f" def m{at}(self): A.v{at} = 1\n" for at in range(COUNT)) + "A()\n" * COUNT,
    nested("while id:", "else: break")[:-len("else: break\n")],
    nested("try:", "except id: pass", "finally: v0()"),
    nested("def f():"),
    nested("class A:"),
]:
    text = "# %% [1]\n" + code
    done = timed(repr(code[:12]), text, timeout=20)
    assert (done.returncode, done.stdout) == (0, text), done.stderr[:500]

# Code that repeats or nests any few tokens is read or refused quickly, whether or not it's Python.
TOKENS = ["a", "for", "in", "if", "lambda", ",", ":", "=", ".", "*", "()"]
for pair in itertools.product(TOKENS, repeat=2):
    piece = " ".join(pair) + " "
    for code in [piece * 100_000, f"({piece}" * 100 + ")" * 100, f"({piece}" * 100 + " in a)" * 100]:
        for line in [f"a {code}", f"a = lambda {code}", f"a.a({code})", f"[a for {code} in a]", f"[a for {code}]"]:
            text = f"# %% [1]\n{line}\n"
            done = run(text, timeout=10)
            assert done.returncode in (0, 1, 2), (line[:50], done.stderr[:500])
