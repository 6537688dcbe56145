#!/usr/bin/env python3
"""Has Python run random notebooks that store lambdas, first by their counters and then as straightened.

Every read goes through `repr`, which here notes the statement that made the value, and calls it if
it's a lambda. So a cell sees the same both times exactly if all of its reads come from the same cells.
"""
import os
import random
import re
import types

from tool import one_dragged, shuffled, straighten

NAMES = ["a", "b", "f", "g", "h"]

# X and Y are set, P and Q are read, and N is the statement's own number. `id(N)` is a new object.
STATEMENTS = [
    "<X> = id(<N>)",
    "<X> = id(<N>, <use P>)",
    "<use P>",
    "<use P>, [<use Q> for _ in 'a']",
    "<X> = lambda: [<N>, <use P>]",
    "<X> = <Y> = lambda: [<N>, <use P>, <use Q>]",
    "<X>: object = (lambda <Y>=<use P>: [<N>, <Y>, <use Q>])",
    "<X> = lambda: [<N>, (lambda: <use P>)()]",
    "<X> = id(<N>, (lambda: <use P>)())",
    "<X>.<X> = [<N>, <use X>]",
    "<X>.__dict__.update(<X>=[<N>, <use X>])",
]

# Only the header and later cells set `h`. A cell that read the header's is put above those, with a report.
HEADER = "h = lambda: [0, repr(a, 'a'), repr(f, 'f')]\n"
FIRST_CELL = "# %% [1]\na, b, f, g = id(1), id(2), id(3), id(4)\n"
MOVED_ABOVE = r"straighten: line \d+: cell \[\d+\] reads `h`, but is now above its definition in .*\n"


def statement(rng, number):
    text = rng.choice(STATEMENTS).replace("<N>", str(number))
    for slot in "XYPQ":
        name = rng.choice(NAMES)
        text = text.replace(f"<{slot}>", name).replace(f"<use {slot}>", f"repr({name}, '{name}')")
    return text + "\n"


def make_cells(rng):
    """Returns cells in the order that they ran."""
    cells = [FIRST_CELL]
    for number in range(2, rng.randint(4, 10)):
        cells.append(f"# %% [{number}]\n" + "".join(statement(rng, 10 * number + at) for at in range(rng.randint(1, 3))))
    return cells


def observe(cells):
    """Returns what each cell saw, or None if one met a variable that wasn't set."""
    seen, running = {}, []

    def use(value, name):
        if isinstance(value, types.FunctionType) and value not in running:
            running.append(value)
            seen[cell].append(("called", value()[0]))
            running.pop()
        # Each name has its own attribute, since the tool doesn't follow a change through another name.
        seen[cell].append((getattr(value, "number", None), getattr(value, name, [None])[0]))

    variables = {"repr": use, "id": lambda number, *_: types.SimpleNamespace(number=number)}
    for cell in [HEADER, *cells]:
        seen[cell] = []
        try:
            exec(cell, variables)
        except NameError:
            return None
    return seen


def result_of(text):
    done = straighten(text)
    assert re.sub(MOVED_ABOVE, "", done.stderr) == "", (text, done)
    return done.stdout


left_alone = 0
for seed in range(int(os.environ.get("CASES", 600))):
    rng = random.Random(seed)
    as_run = make_cells(rng)
    for in_file in [shuffled(rng, as_run), one_dragged(rng, as_run)]:
        output = result_of(HEADER + "".join(in_file))
        reordered = sorted(as_run, key=output.index)
        assert HEADER + "".join(reordered) == output, f"seed {seed}: the cells' text changed"
        assert observe(reordered) == observe(as_run) != None, f"seed {seed}: a value changed"
        assert result_of(output) == output, f"seed {seed}: a second pass moved something"
        if observe(in_file) == observe(as_run):
            assert reordered == in_file, f"seed {seed}: a notebook that worked was rearranged"
            left_alone += in_file != as_run

print(f"{left_alone} notebooks worked in another order than they ran in")
assert left_alone >= 40, "too few notebooks tried the rule that a good one is left alone"
