#!/usr/bin/env python3
"""Has Python run random notebooks whose never-run cells call functions, and has `--check` judge the results.

A cell that ran has to see in the result what it saw when the cells ran by their counters. And if a run
exits with 0, Python has to get to the end of its result, and `--check` has to pass it.
"""
import collections
import os
import random
import re

from tool import shuffled, straighten

# V is a list, F is a function, and N is the statement's own number. `id` notes what it's given.
SURE = ["<V> = [<N>]"] * 2 + ["id(<V>)"] * 4 + ["<F>()"] * 2 + [
    "<V> = [<N>, len(<V>)]", "<V>.append(<N>)", "def <F>(): <V>.append(<N>)", "def <F>(): <V>.append(<N>)",
    "def <F>(): id(<V>)", "def f(): g()", "<F> = lambda: id(<V>)",
]
NEVER_RUN = ["<F>()"] * 8 + SURE[-7:]
DOUBTFUL = ["if id: <F> = dict\n<F>()", "from math import pow", "id(pow)", "del <V>", "def <F>(): id(pow)"]


def make_cell(rng, counter, statements):
    code = "".join(rng.choice(statements) + "\n" for _ in range(rng.randint(1, 2)))
    for slot, choices in [("<V>", "ab"), ("<F>", "fg"), ("<N>", range(1000))]:
        code = re.sub(slot, lambda _: str(rng.choice(choices)), code)
    return f"# %% [{counter}] {rng.random()}\n{code}"


def run(cells):
    """Returns what each cell saw, and those that stopped."""
    seen, stopped = {}, []
    variables = {"id": lambda value: seen[cell].append(repr(value))}
    for cell in cells:
        seen[cell] = []
        try:
            exec(cell, variables)
        except NameError:
            stopped.append(cell)
    return seen, stopped


tried = collections.Counter()
for seed in range(int(os.environ.get("CASES", 3000))):
    rng = random.Random(seed)
    is_sure = seed % 2
    as_run = ["# %% [0]\na = [0]; b = [0]\n"] * (rng.random() < 0.8)
    for counter in range(1, rng.randint(3, 8)):
        drawn = (make_cell(rng, counter, SURE + DOUBTFUL * (not is_sure)) for _ in range(20))
        as_run.append(next((cell for cell in drawn if not is_sure or not run(as_run + [cell])[1]), f"# %% [{counter}]\n"))
    cells = as_run + [make_cell(rng, " ", NEVER_RUN) for _ in range(rng.randint(is_sure, 2))]
    in_file = shuffled(rng, cells)
    text = "".join(in_file)

    for options in [[], ["--reruns"]]:
        done = straighten(text, *options)
        result = sorted(cells, key=done.stdout.index)
        assert "".join(result) == done.stdout
        story = f"seed {seed}, {options}:\n{text}\nthe result:\n{done.stdout}"
        seen, stopped = run(result)
        if is_sure:
            assert all(seen[cell] == saw for cell, saw in run(as_run)[0].items()), f"a value changed, {story}"
            lines = [text[:text.index(cell)].count("\n") + 1 for cell in stopped[:1]]
            assert all(f"line {line}: " in done.stderr for line in lines), f"a missing name isn't reported, {story}"
        if not done.stderr:
            assert not stopped, f"the result stops, {story}"
            assert not straighten(done.stdout, "--check", *options).stderr, f"--check fails the result, {story}"
        if not straighten(text, "--check", *options).stderr:
            assert (done.stdout, done.stderr) == (text, ""), f"a good notebook isn't left alone, {story}"
        tried.update(passed=not done.stderr and result != in_file, stopped=bool(is_sure and stopped))

print(dict(tried))
assert min(tried.values()) > 200, "too few notebooks tried one of the rules"
