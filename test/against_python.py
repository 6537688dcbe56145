#!/usr/bin/env python3
"""Has Python run random notebooks, first by their counters and then as straightened.

Each value records the cell that made it and the values that went into it, so a cell prints the same
both times only if all of its reads come from the same cells.
"""
import os
import random
import subprocess

NAMES = ["a", "b", "c", "größe"]

# X and Y are set, P and Q are read, and N is the cell's number.
STATEMENTS = [
    "<X> = [<N>, <P>, <Q>]",
    "<X> = [<N>]  # not <P>",
    "<X> = <Y> = [<N>, '<P>']",
    "<X>, (<Y>, *_) = [<N>, <P>], [[<N>], <Q>]",
    "<P> = <P> + [<N>]; print(<P>)",
    "<X>: list = [<N>,\n    <P>.copy(), dict(<Y>=<Q>)]",
    "<X> = [[<N>, <Y>] for <Y> in <P>]",
    "<X> = [<N>, (lambda <Y>, k=<P>: [<Y>, k])(<Q>)]",
    "<X> = [<N>, f'{<P>!r:.{len(<Q>) + 20}} {{<Y>}}']",
    '<X> = [<N>, """\n<Y> = <P>\n"""]',
    "print(<P>, \\\n    <Q>)",
]


def statement(rng, number):
    text = rng.choice(STATEMENTS).replace("<N>", str(number))
    for slot in "XYPQ":
        text = text.replace(f"<{slot}>", rng.choice(NAMES))
    return text + "\n"


def make_cells(rng):
    """Returns cells in the order that they ran."""
    cells = ["# %% [1]\n" + "".join(f"{name} = [1]\n" for name in NAMES)]
    for number in range(2, rng.randint(3, 12)):
        code = "".join(statement(rng, number) for _ in range(rng.randint(1, 2)))
        prose = rng.choice(["", f"# %% [markdown]\n# About {number}\n"])
        cells.append(f"{prose}# %% [{number}]\n{code}")
    return cells


def observe(cells):
    """Returns what each cell printed, and the variables that it set."""
    seen, scope = {}, {}
    for cell in cells:
        printed, before = [], dict(scope)
        scope["print"] = lambda *values: printed.append(repr(values))
        exec(cell, scope)
        changed = {n: repr(scope[n]) for n in NAMES if scope.get(n) is not before.get(n)}
        seen[cell] = (printed, changed)
    return seen


def straighten(text):
    done = subprocess.run([os.environ["PROGRAM"]], input=text.encode(), capture_output=True)
    assert (done.returncode, done.stderr) == (0, b""), (text, done)
    return done.stdout.decode()


for seed in range(400):
    rng = random.Random(seed)
    as_run = make_cells(rng)
    output = straighten("".join(rng.sample(as_run, len(as_run))))
    reordered = sorted(as_run, key=output.index)
    assert "".join(reordered) == output, f"seed {seed}: the cells' text changed"
    assert observe(reordered) == observe(as_run), f"seed {seed}: a value changed"
    assert straighten(output) == output, f"seed {seed}: a second pass moved something"
