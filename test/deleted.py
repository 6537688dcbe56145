#!/usr/bin/env python3
"""Has Python run random notebooks that delete names and catch exceptions, with their blocks going every way.

A read that gets no value whichever way they go has to be reported, and one that can get a value mustn't be.
"""
import collections
import itertools
import os
import random
import re

from tool import straighten

# X is a name. Each `abs()` is a choice, and so is whether `pow()` raises and how often `range()` yields.
SIMPLE = ["<X> = 1", "<X> = 1", "del <X>", "del <X>", "pass"]
COMPOUND = [
    ["if abs()"], ["if abs()", "else"], ["for <X> in range()"], ["for _ in range()"], ["for _ in range()"],
    ["try", "except KeyError as <X>"], ["try", "except KeyError as <X>", "else"],
    ["try", "except KeyError as <X>", "except ValueError"], ["try", "except KeyError as <X>", "finally"],
]
HEADER = "def show(): repr(a)\n"


def make_block(rng, depth, may_jump=False, may_stop=False):
    """The tool takes it that a `try` can stop anywhere, so here it can."""
    lines = ["pow()"] * may_stop
    for _ in range(rng.randint(1, 3 if depth < 2 else 2)):
        if may_jump and rng.random() < 0.5:
            lines.append(rng.choice(["if abs(): break", "if abs(): continue"]))
        if depth == 0 or rng.random() < 0.5:
            lines += [rng.choice(SIMPLE)] + ["pow()"] * may_stop
            continue
        heads = rng.choice(COMPOUND)
        for head in heads:
            can_jump = head.startswith("for") or may_jump and "finally" not in heads
            lines += [f"{head}:"] + ["  " + line for line in make_block(rng, depth - 1, can_jump, may_stop or head == "try")]
    return lines


def make_code(rng, depth):
    return re.sub("<X>", lambda _: rng.choice("aab"), "".join(line + "\n" for line in make_block(rng, depth)))


class Variables(dict):
    def __delitem__(self, name):
        self.pop(name, None)  # A `del` that finds nothing doesn't stop the cell.


def outcomes(code, start):
    """Returns each set of names that can have a value after the code, or None if it has too many ways."""
    ends, waiting, compiled = set(), [[]], compile(code, "cell", "exec")
    for _ in range(2000):
        if not waiting:
            return ends
        way, made = waiting.pop(), []

        def choose():
            if len(made) >= len(way):
                waiting.append(made + [True])
            made.append(len(made) < len(way) and way[len(made)])
            return made[-1]

        def stop():
            if choose():
                raise KeyError if choose() else ValueError

        variables = Variables.fromkeys(start)
        try:
            exec(compiled, {"abs": choose, "pow": stop, "range": lambda: range(choose())}, variables)
        except (KeyError, ValueError):
            continue
        ends.add(frozenset(variables))


def may_have_value(codes):
    states = {frozenset()}
    for code in codes:
        ends = [outcomes(code, state) for state in states]
        if None in ends:
            return None
        states = set().union(*ends)
    return any("a" in state for state in states)


def is_reported(text, counter, *options):
    done = straighten(text, *options)
    line = text[:text.index(f"# %% [{counter}]")].count("\n") + 1
    return bool(re.search(rf"line {line}: cell \[{counter}\] reads `a`", done.stderr))


tried = collections.Counter()
for seed in range(int(os.environ.get("CASES", 600))):
    rng = random.Random(seed)
    first, second = make_code(rng, 1), make_code(rng, 2)
    alone, together = may_have_value([second]), may_have_value([first, second])
    if alone is None or together is None:
        continue

    # The tool needn't see that the second piece always removes what the first left, as a `try` may by its `except`.
    counter, read = rng.choice(["9", " "]), rng.choice(["repr(a)\n", "show()\n"])
    is_sure = together or not may_have_value([first]) or second.endswith("\ndel a\n")
    notebooks = [(f"# %% [1]\n{second}# %% [{counter}]\n{read}", alone)]
    if is_sure:
        notebooks += [
            (f"# %% [1]\n{first}# %% [2]\n{second}# %% [{counter}]\n{read}", together),
            (f"{first}# %% [2]\n{second}# %% [{counter}]\n{read}", together),
            (f"{first}{second}# %% [{counter}]\n{read}", together),
        ]
    if "del a" not in second:  # The report of a `del` that finds nothing would have the same line.
        notebooks.append((f"# %% [{counter}]\na = 1\ndel a\n{second}{read}", alone))
    for (text, has_value), options in itertools.product(notebooks, [[], ["--check", "--reruns"]]):
        assert is_reported(HEADER + text, counter, *options) != has_value, f"seed {seed}, {options}:\n{text}"

    text = f"{HEADER}# %% [1]\n{read}# %% [2]\n{second}"
    assert is_reported(text, 1, "--reruns") != alone, f"seed {seed}, as a rerun cell:\n{text}"
    tried.update(has_value=alone, has_none=not alone and "a" in re.findall(r"\w+", second), removed=not together and may_have_value([first]))

print(dict(tried))
assert min(tried.values()) > 20, "too few notebooks tried one of the rules"
