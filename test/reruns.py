#!/usr/bin/env python3
"""Tries `--reruns` on random notebooks in which some cells were run again, in two ways.

A model of the rules in README.md and NOTES.md says which reads are reported, and tries every order to see
that none puts more rerun cells above their reads. And if nothing is reported, Python runs the result from
the top, and each read has to get the value that its author saw.
"""
import collections
import itertools
import os
import random
import types

from tool import reported, shuffled, straighten

NAMES = "abcdefgh"

# A function's body reads `reads`, and changes `changes` too.
Statement = collections.namedtuple("Statement", "kind name number reads changes")
Cell = collections.namedtuple("Cell", "counter statements")
Summary = collections.namedtuple("Summary", "reads wants sure writes")
CODE = {
    "read": "see({name})",
    "mark": "{name}.mark = {number}",
    "set": "{name} = id({number})",
    "maybe": "if abs({number}): {name} = id({number})",
    "def": "def {name}():\n  note({number}){body}",
    "lambda": "{name} = lambda: [note({number}), {calls}]",
    "class": "class {name}:\n def method():\n  note({number}){body}",
}
BINDING = {"set", "def", "lambda", "class"}
HEADER = "from helpers import see, note\n"


def code_of(statement):
    calls = [f"see({name})" for name in statement.reads]
    body = "".join("\n  " + line for line in calls + [f"{name}.mark = {statement.number}" for name in statement.changes])
    return CODE[statement.kind].format(**statement._asdict(), body=body, calls=", ".join(calls)) + "\n"


def text_of(cells):
    return HEADER + "".join(f"# %% [{cell.counter}]\n" + "".join(map(code_of, cell.statements)) for cell in cells)


def make_cells(rng):
    """Returns cells that mostly read what the earlier ones set, some with their counters raised."""
    cells, known, numbers = [], [], itertools.count()

    def used(most):
        return tuple(rng.choice(known if known and rng.random() < 0.95 else NAMES) for _ in range(rng.randint(0, most)))

    for at in range(rng.randint(2, 6)):
        statements = []
        for _ in range(rng.randint(1, 3)):
            kind = rng.choice(sorted(BINDING) + ["read"] * 6 * bool(known) + ["mark", "maybe"] * bool(known))
            fresh = [name for name in NAMES if name not in known]
            name = rng.choice(fresh if kind in BINDING and fresh and rng.random() < 0.85 else known or NAMES)
            reads = used(2) if kind in BINDING - {"set"} else ()
            changes = used(1) if kind in ("def", "class") and rng.random() < 0.3 else ()
            statements.append(Statement(kind, name, next(numbers), reads, changes))
            known.append(name)
        cells.append(Cell(at + 1, tuple(statements)))
    for later, at in enumerate(rng.sample(range(len(cells) - 1), min(len(cells) - 1, rng.randint(1, 2)))):
        cells[at] = cells[at]._replace(counter=10 + later)
    return cells


def by_counter(cells):
    return sorted(cells, key=lambda cell: cell.counter)


def bind(holds, statement):
    """Updates the statements that each variable may have its value from."""
    if statement.kind in BINDING:
        holds[statement.name] = {statement}
    elif statement.kind == "maybe":
        holds[statement.name] = holds.get(statement.name, set()) | {statement}


def left_by(cells):
    holds = {}
    for statement in [statement for cell in cells for statement in cell.statements]:
        bind(holds, statement)
    return holds


def summarize(cell, holds):
    reads, wants, sure, may, changes = set(), set(), set(), set(), set()
    for statement in cell.statements:
        waiting, seen = [statement.name] * (statement.kind in ("read", "mark")), set()
        while waiting:
            if (name := waiting.pop()) not in seen:
                seen.add(name)
                for function in holds.get(name, ()):
                    waiting += function.reads + function.changes
                    changes.update(function.changes)
        reads |= seen - sure
        wants |= seen - may
        bind(holds, statement)
        may |= {statement.name} if statement.kind != "read" else set()
        sure |= {statement.name} if statement.kind not in ("read", "maybe") else set()
    return Summary(reads, wants, sure, may | changes)


def analyze(in_file):
    """Returns each cell's summary, the cells that each read depends on, and each missing read's rerun cell or None."""
    followed = {}
    while True:
        summaries, ran = {}, []
        for cell in by_counter(in_file):
            holds = left_by(in_file[:in_file.index(cell)]) | left_by(ran)  # If the counters don't say, the file does.
            for (reader, name), source in followed.items():
                is_replaced = any(each.kind in BINDING for each in left_by(ran).get(name, ()))
                if reader.counter <= cell.counter < source.counter and not is_replaced:
                    holds[name] = holds.get(name, set()) | left_by([source]).get(name, set())
            summaries[cell] = summarize(cell, holds)
            ran.append(cell)

        depends, missing = {}, {}
        for cell, summary in summaries.items():
            for name in summary.reads:
                others = [other for other in ran if other != cell and name in summaries[other].writes]
                earlier = [other for other in others if other.counter < cell.counter]
                first = max([at for at, other in enumerate(earlier) if name in summaries[other].sure], default=0)
                if earlier:
                    depends[cell, name] = earlier[first:]
                elif name in summary.wants:
                    missing[cell, name] = others[0] if len(others) == 1 else None
        found = {read: source for read, source in missing.items() if source and read not in followed}

        # A name that had just one setter is still followed if a function turns out to change it (NOTES.md).
        for name in NAMES:
            setters = [cell for cell in ran if name in summaries[cell].writes]
            if len(setters) == 1 and (ran[0], name) not in followed:
                found[ran[0], name] = setters[0]
        if not found:
            return summaries, depends, missing
        followed |= found


def run(cells, variables):
    """Returns what each cell saw. `see` notes which statement made a value, and calls it if it can."""
    seen, running = {}, []

    def see(value):
        seen[cell].append(getattr(value, "number", None))
        function = value.method if isinstance(value, type) else value
        if callable(function) and value not in running:
            running.append(value)
            function()
            running.pop()

    variables.update(see=see, note=lambda number: seen[cell].append(number))
    for cell in cells:
        seen[cell] = []
        exec("".join(map(code_of, cell.statements)), variables)
    return seen


def new_variables(statements=()):
    variables = {"id": lambda number: types.SimpleNamespace(number=number), "abs": lambda _: True}
    exec("".join(map(code_of, statements)), variables)
    return variables


def check(in_file, tried):
    summaries, depends, missing = analyze(in_file)
    reruns = {read for read, source in missing.items() if source}

    def above(order, cell, name):
        return [other for other in order[:order.index(cell)] if name in summaries[other].writes]

    def broken(order):
        return {read for read, wanted in depends.items() if above(order, *read)[-len(wanted):] != wanted}

    def lost(order):
        reads = {(cell, name) for cell in order for name in summaries[cell].reads} - missing.keys()
        return {read for read in reads if above(in_file, *read) and not above(order, *read)}

    def mended(order):
        return {read for read in reruns if order.index(missing[read]) < order.index(read[0])}

    def expect_reports(stderr, order):
        found = [reported(stderr, words) for words in [r"reads `(\w)`, but no ", r"read `(\w)`", r"reads `(\w)`, but is now"]]
        kinds = [missing.keys() - mended(order), broken(order), lost(order)]
        expected = [{(cell.counter, name) for cell, name in reads} for reads in kinds]
        assert found == expected, f"the model: {expected}\nthe tool: {found}"
        assert len(stderr.splitlines()) == sum(map(len, found)), stderr

    expect_reports(straighten(text_of(in_file), "--check", "--reruns").stderr, in_file)
    done = straighten(text_of(in_file), "--reruns")
    result = sorted(in_file, key=lambda cell: done.stdout.index(f"# %% [{cell.counter}]"))
    assert text_of(result) == done.stdout and not broken(result)
    expect_reports(done.stderr, result)
    if (kept := mended(result)) != reruns:
        assert not any(mended(order) > kept and not broken(order) for order in itertools.permutations(in_file))
    assert result == in_file or broken(in_file) or kept > mended(in_file), "cells moved for nothing"

    if not done.stderr:
        # The author saw what the rerun cells had left when they were first run.
        first_runs = {each for read in reruns for each in left_by([missing[read]]).get(read[1], ())}
        as_run = run(by_counter(in_file), new_variables(sorted(first_runs, key=lambda each: each.number)))
        assert run(result, new_variables()) == as_run, "a value changed"
        assert straighten(text_of(result), "--reruns").stdout == done.stdout, "a second pass moved something"

    tried.update(
        ran=bool(reruns and not done.stderr), moved=kept > mended(in_file), left_below=kept != reruns,
        left_alone=bool(reruns) and result == in_file, no_rerun=len(reruns) < len(missing),
    )


tried = collections.Counter()
for seed in range(int(os.environ.get("CASES", 2000))):
    rng = random.Random(seed)
    cells = make_cells(rng)
    in_file = [cells, by_counter(cells), shuffled(rng, cells)][seed % 3]
    try:
        check(in_file, tried)
    except Exception:
        print(f"seed {seed}:\n{text_of(in_file)}")
        raise

print(dict(tried))
assert min(tried.values()) > 40, "too few notebooks tried one of the rules"
