#!/usr/bin/env python3
"""Has Python run random notebooks that import parts of a real package, before and after.

An import adds to a package, and doesn't replace it. So a cell may need several earlier imports,
though only the last of them set the variable.
"""
import os
import random
import sys

from tool import shuffled, straighten_quietly

MODULES = ["kit", "kit.a", "kit.b", "kit.a.a", "kit.a.c", "kit.a.c.b"]
USES = ["<M>.__name__", "[<M>.__name__ for _ in 'a']", "(lambda: <M>.__name__)()", "f'{<M> .__name__}'"]

for module in MODULES:
    folder = module.replace(".", "/")
    os.makedirs(folder, exist_ok=True)
    open(f"{folder}/__init__.py", "w").close()
sys.path.insert(0, os.getcwd())


def runs(cells):
    for module in MODULES:
        sys.modules.pop(module, None)
    try:
        exec("".join(cells), {})
        return True
    except (NameError, AttributeError):
        return False


def statement(rng):
    form = rng.choice(["import <M>", "import os.path, <M>", rng.choice(USES), rng.choice(USES)])
    return form.replace("<M>", rng.choice(MODULES)) + "\n"


def make_cells(rng):
    """Returns cells that work in the order that they ran."""
    cells, count = [], rng.randint(3, 8)
    while len(cells) < count:
        cell = f"# %% [{len(cells) + 1}]\n" + "".join(statement(rng) for _ in range(rng.randint(1, 2)))
        if runs(cells + [cell]):
            cells.append(cell)
    return cells


for seed in range(400):
    rng = random.Random(seed)
    as_run = make_cells(rng)
    assert straighten_quietly("".join(as_run)) == "".join(as_run), f"seed {seed}: cells in the order that they ran were moved"
    output = straighten_quietly("".join(shuffled(rng, as_run)))
    assert runs([output]), f"seed {seed}: the result fails from the top:\n{output}"
