"""Starts the built program for the scripts in this folder, and has what else several of them need."""
import os
import re
import subprocess


def run(text, *options, timeout=60):
    """Gives the program a notebook. What it prints is decoded with its line breaks unchanged."""
    done = subprocess.run([os.environ["PROGRAM"], *options], input=text.encode(), capture_output=True, timeout=timeout)
    done.stdout, done.stderr = done.stdout.decode(), done.stderr.decode()
    return done


def straighten(text, *options, timeout=60):
    """Runs it on a notebook that mustn't be refused. It has to exit with 1 exactly if it reports something."""
    done = run(text, *options, timeout=timeout)
    assert done.returncode == bool(done.stderr), (text, done.returncode, done.stderr[:500])
    return done


def straighten_quietly(text, *options, timeout=60):
    """Returns the result for a notebook that has nothing to report."""
    done = straighten(text, *options, timeout=timeout)
    assert not done.stderr, (text, done.stderr[:500])
    return done.stdout


def reported(stderr, words):
    """Returns the counter and the name of each report that matches `words`. The header's counter is -1."""
    return {(int(counter or -1), name) for counter, name in re.findall(rf"(?:cell \[(\d+)\]|the header) {words}", stderr)}


def shuffled(rng, cells):
    return rng.sample(cells, len(cells))


def one_dragged(rng, cells):
    """This often leaves a notebook that still works."""
    cells = list(cells)
    cells.insert(rng.randrange(len(cells)), cells.pop(rng.randrange(len(cells))))
    return cells
