#!/usr/bin/env python3
"""Has Python compile random notebooks before and after, with lines whose place in the file matters.

A file that Python would start never becomes one that it won't, unless the tool says so. And the tool
reports just the lines that Python's own parser and tokenizer point to.
"""
import ast
import os
import random
import re

from tool import shuffled, straighten

# Each <E> becomes a name of its own that's no encoding, so Python's error says which line it took.
COMMENTS = [
    "", "# plain", "# Label encoding: <E>", "# -*- coding: <E> -*-", " \t\f#coding=\t<E>", "# coding : <E>",
    "# Coding: <E>", "# coding: (<E>)", "# coding: é, decoding=<E>", "# encoding:", "# encoding: coding<E>",
]
TITLES = ["", "", "", " Load", " Label encoding: <E>"]
HEADERS = ["", "", "", "\n", "# Title\n", "# coding: utf-8\n", "'doc'\n", "# Title\n\n", "from __future__ import division\n"]
PROSE = ["", "", "", "# %% [md]<T>\n", "# %% [md]<T>\n<C>\n", "# %% [md]<T>\r<C>\r<C>\n"]
OPENINGS = [
    "", "", "", "<C>\n", "<C>\n<C>\n", "0  # coding: <E>\n", "from __future__ import annotations\n",
    "<C>\nfrom  __future__ \\\n  import (division,\n  annotations); from __future__ import division; ",
    "import __future__\n", "'''\nfrom __future__ import division\n'''\n", "# from __future__ import division\n",
]


def make_notebook(rng):
    """Returns a header and cells. Each cell but the first to run needs one that ran before it."""
    numbers = iter(range(10, 100))

    def filled(text):
        text = re.sub("<T>", lambda _: rng.choice(TITLES), text)
        text = re.sub("<C>", lambda _: rng.choice(COMMENTS), text)
        return re.sub("<E>", lambda _: f"no{next(numbers)}", text).replace("\n", eol)

    eol, count = rng.choice(["\n", "\r\n"]), rng.randint(2, 4)
    values = ["0"] + [f"v{rng.randrange(at)}" for at in range(1, count)]
    cells = [f"{rng.choice(PROSE)}# %% [{at}]<T>\n{rng.choice(OPENINGS)}v{at} = {values[at]}\n" for at in range(count)]
    return rng.choice(["", "\ufeff"]) + filled(rng.choice(HEADERS)), [filled(cell) for cell in shuffled(rng, cells)]


def error_in(text):
    """Returns what Python says as it starts the file, if anything."""
    try:
        # As in a file that Python opens, a carriage return ends a line.
        compile(re.sub("\r\n?", "\n", text).encode(), "notebook", "exec")
    except SyntaxError as error:
        return error.msg


def expected_reports(header, cells, reordered):
    text, reports = header + "".join(cells), []
    line_at = lambda offset: 1 + text.count("\n", 0, offset)
    for at, cell in enumerate(reordered):
        if any(cells.index(above) > cells.index(cell) for above in reordered[:at]):
            code = cell[re.search(r"# %% \[\d", cell).start():]
            for node in ast.parse(code).body:
                if isinstance(node, ast.ImportFrom) and node.module == "__future__":
                    reports.append((line_at(text.index(code)) + node.lineno - 1, "__future__"))

    named = re.search(r"no\d\d", error_in(header + "".join(reordered)) or "")
    if named and line_at(text.index(named[0])) > 2:
        reports.append((line_at(text.index(named[0])), "encoding"))
    return sorted(reports)


def run_and_list(text, *options):
    done = straighten(text, *options)
    reports = re.findall(r"line (\d+): .*(__future__|encoding)", done.stderr)
    return done, sorted((int(line), word) for line, word in reports)


broken = {"__future__": 0, "encoding": 0}
for seed in range(int(os.environ.get("CASES", 1500))):
    header, cells = make_notebook(random.Random(seed))
    text = header + "".join(cells)
    done, reports = run_and_list(text)
    output = done.stdout
    reordered = sorted(cells, key=output.index)
    assert header + "".join(reordered) == output, f"seed {seed}: the cells' text changed"
    if error_in(output) and not error_in(text):
        assert reports, f"seed {seed}: Python now says {error_in(output)!r}, and nothing was reported"
        broken[reports[0][1]] += 1

    assert reports == expected_reports(header, cells, reordered), f"seed {seed}: {text!r} gave {reports}"
    assert (done.returncode, len(done.stderr.splitlines())) == (bool(reports), len(reports)), (seed, done)
    checked, checked_reports = run_and_list(text, "--check")
    assert (checked.returncode, checked_reports) == (output != text, reports), (seed, checked)

print(f"files that Python would no longer start: {broken}")
assert min(broken.values()) >= 20, "too few notebooks were broken by a move"
