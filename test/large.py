#!/usr/bin/env python3
"""Straightens very large notebooks, in shapes that are hard on the planner."""
import os
import random
import subprocess
import time

COUNT = int(os.environ.get("CELLS", 20_000))
rng = random.Random(1)


def name(count):
    return f"v{rng.randrange(count)}"


def shuffled(cells):
    return rng.sample(cells, len(cells))


def nudged(cells):
    return sorted(cells, key=lambda cell: cell[0] + rng.randrange(8))


# Each gives the code of the cell that ran at a time.
SHAPES = {
    "a chain": lambda at: "v0 = v0 + 1",
    "one scratch name": lambda at: "print(v0)" if at % 2 else "v0 = 1",
    "few names": lambda at: f"{name(5)} = {name(5)}",
    "many names": lambda at: f"{name(500)} = {name(500)} + {name(500)}",
    "many readers, then many writers": lambda at: "print(v0)" if at < COUNT // 2 else "v0 = 1",
}

for shape, code_at in SHAPES.items():
    cells = [(0, " = ".join(f"v{n}" for n in range(500)) + " = 0")]
    cells += [(at, code_at(at)) for at in range(1, COUNT)]
    for disorder in [shuffled, nudged, reversed]:
        text = "".join(f"# %% [{counter}]\n{code}\n" for counter, code in disorder(cells))
        start = time.monotonic()
        done = subprocess.run([os.environ["PROGRAM"]], input=text, text=True, capture_output=True, timeout=60)
        print(f"{shape}, {disorder.__name__}: {time.monotonic() - start:.2f} s", flush=True)
        assert (done.returncode, done.stderr) == (0, ""), done.stderr[:500]
        assert sorted(done.stdout.split("# %%")) == sorted(text.split("# %%"))
        subprocess.run([os.environ["PROGRAM"], "--check"], input=done.stdout, text=True, check=True)
