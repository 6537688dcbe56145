#!/usr/bin/env python3
"""Has Python run random notebooks of simple statements, first by their counters and then as straightened.

Each value records the cell that made it and the values that went into it, so a cell sees the same
both times exactly if all of its reads come from the same cells.
"""
import builtins
import copy
import random
import types
import warnings

from tool import one_dragged, shuffled, straighten_quietly

NAMES = ["a", "b", "c", "größe"]

# X and Y are set, P and Q are read, and N is the cell's number.
STATEMENTS = [
    "<X> = [<N>, <P>, <Q>]",
    "<X> = [<N>]  # not <P>",
    "<X> = <Y> = [<N>, '<P>']",
    "<X>, (<Y>, *_) = [<N>, <P>], [[<N>], <Q>]",
    "<P> = <P> + [<N>]; print(<P>)",
    "<X>: list = [<N>,\n    <P>.copy(), dict(<Y>=<Q>)]",
    "<X> = [[<N>, <Y>] for <Y> in <P>]",
    "<X> = [<N>, (lambda <Y>, k=<P>: [<Y>, k])(<Q>)]",
    "<X> = [<N>, f'{<P>!r:.{len(<Q>) + 20}} {{<Y>}}']",
    '<X> = [<N>, """\n<Y> = <P>\n"""]',
    "print(<P>, \\\n    <Q>)",
    "<X> = [<N>, [0for <Y> in <P>]]",
    "import cell<N>.<P> as <X>",
    "from cell<N> import <X>, <P> as <Y>",
    "<X> += [<N>, len(<P>)]",
    "<X>[0] = [<N>, len(<P>)]",
    "<X>[len(<Q>):] += [<N>]",
    "box.<X> = [<N>, len(<P>)]",
    "<X> = [<N>, box.<P>]",
    "<X>.append([<N>, len(<P>)])",
    "(box.<X>\n    .insert(0, [<N>, len(<P>)]))",
    "print(<P>.count(<N>))",
]


def statement(rng, number):
    text = rng.choice(STATEMENTS).replace("<N>", str(number))
    for slot in "XYPQ":
        text = text.replace(f"<{slot}>", rng.choice(NAMES))
    return text + "\n"


def make_cells(rng):
    """Returns cells in the order that they ran."""
    cells = ["# %% [1]\nimport box\n" + "".join(f"{name} = box.{name} = [1]\n" for name in NAMES)]
    for number in range(2, rng.randint(3, 12)):
        code = "".join(statement(rng, number) for _ in range(rng.randint(1, 2)))
        prose = rng.choice(["", f"# %% [markdown]\n# About {number}\n"])
        cells.append(f"{prose}# %% [{number}]\n{code}")
    return cells


class Module(list):
    """Stands for any module. Each of its members records the module's name."""

    def __getattr__(self, name):
        if name.startswith("__"):
            raise AttributeError(name)
        return [*self, name]


def import_module(name, *_):
    return types.SimpleNamespace() if name == "box" else Module([name])


class Scope(dict):
    """The variables as one cell has them. It notes each value that the cell takes from another."""

    def __init__(self, variables):
        # Each gets its own copy, since the tool doesn't follow a change through another name.
        super().__init__({name: copy.deepcopy(value) for name, value in variables.items()})
        self.taken, self.assigned = {}, set()

    def __getitem__(self, name):
        value = super().__getitem__(name)
        if name not in self.assigned:
            self.taken.setdefault(name, repr(value))
        return value

    def __setitem__(self, name, value):
        self.assigned.add(name)
        super().__setitem__(name, value)


def observe(cells):
    """Returns what each cell took and printed, and the variables that it set."""
    seen, variables = {}, {}
    for cell in cells:
        printed, scope = [], Scope(variables)
        given = {"print": lambda *values: printed.append(repr(values)), "__import__": import_module}
        scope["__builtins__"] = vars(builtins) | given
        exec(cell, scope)
        after = {name: value for name, value in scope.items() if name != "__builtins__"}
        changed = {n: repr(v) for n, v in after.items() if n in scope.assigned or v != variables[n]}
        seen[cell], variables = (scope.taken, printed, changed), after
    return seen


def already_works(cells, as_run):
    try:
        return observe(cells) == observe(as_run)
    except NameError:
        return False


warnings.simplefilter("ignore")  # Python warns of `0for`, but runs it.
left_alone = 0
for seed in range(400):
    rng = random.Random(seed)
    as_run = make_cells(rng)
    for in_file in [shuffled(rng, as_run), one_dragged(rng, as_run)]:
        output = straighten_quietly("".join(in_file))
        reordered = sorted(as_run, key=output.index)
        assert "".join(reordered) == output, f"seed {seed}: the cells' text changed"
        assert observe(reordered) == observe(as_run), f"seed {seed}: a value changed"
        assert straighten_quietly(output) == output, f"seed {seed}: a second pass moved something"
        if already_works(in_file, as_run):
            assert reordered == in_file, f"seed {seed}: a notebook that worked was rearranged"
            left_alone += in_file != as_run

print(f"{left_alone} notebooks worked in another order than they ran in")
assert left_alone >= 40, "too few notebooks tried the rule that a good one is left alone"
