#!/usr/bin/env python3
"""Tries random notebooks with blocks, functions and classes, in two ways.

Python runs each by its counters and as straightened, with its branches and loops going the same way,
and every read has to get the same value. And a model of the README's rules says which reads are
missing, which are out of order, and so whether the notebook has to come back as it was.
"""
import ast
import builtins
import collections
import os
import random
import re
import symtable
import types

from tool import one_dragged, reported, shuffled, straighten

NAMES = ["a", "b", "c", "f", "g"]

# X is a name, and N is a number of the statement's own. `World` says what the builtins do here.
SIMPLE = ["<X> = id(<N>)"] * 5 + ["repr(<X>)"] * 6 + [
    "<X>.mark = <N>", "<X>.mark = <N>", "<X> = lambda: (hash(<N>), repr(<X>))", "[repr(<X>) for _ in 'a']", "pow(<N>)",
]
COMPOUND = [
    ["if abs(<N>)"], ["if abs(<N>)", "else"], ["if abs(<N>)", "elif abs(<N>, repr(<X>))", "else"],
    ["for <X> in range(<N>)"], ["for _ in range(<N>, repr(<X>))", "else"], ["while abs(<N>, repr(<X>))"],
    ["with open(<N>) as <X>"], ["try", "except ValueError"], ["try", "except ValueError", "else", "finally"],
    ["try", "except KeyError as <X>", "except"], ["try", "finally"],
    ["def <X>()"], ["def <X>()"], ["def <X>(<X>=(repr(<X>), id(<N>))[1])"], ["class <X>"],
]


def make_block(rng, depth, in_loop=False, in_try=False):
    lines = []
    for _ in range(rng.randint(1, 3)):
        if depth == 0 or rng.random() < 0.55:
            rare = ["del <X>"] + ["if abs(<N>): break", "if abs(<N>): continue"] * 3 * in_loop
            lines.append(rng.choice(rare if rng.random() < 0.03 + 0.15 * in_loop else SIMPLE[:None if in_try else -1]))
            continue
        heads = rng.choice(COMPOUND)
        for head in heads:
            is_scope, is_loop = head.startswith(("def", "class")), head.startswith(("for", "while"))
            body = make_block(rng, depth - 1, is_loop or in_loop and not is_scope, not is_scope and (in_try or head == "try"))
            body = ["hash(<N>)"] * head.startswith("def") + body
            is_inline = len(body) == 1 and ":" not in body[0]
            lines += [f"{head}: {body[0]}"] if is_inline else [f"{head}:"] + ["  " + line for line in body]
    return lines


def make_notebook(rng):
    """Returns a header, and cells in the order that they ran."""
    numbers = iter(range(10**6))

    def filled(lines):
        text = "".join(line + "\n" for line in lines)
        return re.sub("<N>", lambda _: str(next(numbers)), re.sub("<X>", lambda _: rng.choice(NAMES), text))

    blocks = [[f"{name} = id(<N>)" for name in NAMES if rng.random() < 0.85]]
    blocks += [make_block(rng, rng.randint(0, 3)) for _ in range(rng.randint(2, 6))]
    header = filled(make_block(rng, 2)) if rng.random() < 0.2 else ""
    return header, [f"# %% [{at}]\n{filled(block)}" for at, block in enumerate(blocks)]


class World:
    """Runs cells. Their conditions depend only on `way`, the cell, and how far it has got."""

    def __init__(self, way):
        self.way, self.running, self.seen = way, [], {}
        made = lambda number, *_: types.SimpleNamespace(number=number)
        enter = lambda number: type("", (), {"__enter__": lambda _: made(number), "__exit__": lambda *_: None})()
        self.variables = {"__builtins__": vars(builtins) | {
            "id": made, "open": enter, "repr": self.read, "pow": self.fail, "hash": lambda number: self.notes.append(number),
            "abs": lambda *_: self.rng.random() < 0.5, "range": lambda number, *_: map(made, [number] * self.rng.randrange(3)),
        }}

    def fail(self, _):
        if self.rng.random() < 0.4:
            raise self.rng.choice([KeyError, ValueError])

    def read(self, value):
        self.notes.append((type(value).__name__, getattr(value, "number", None), getattr(value, "mark", None)))
        if len(self.running) < 3 and value not in self.running:
            self.running.append(value)
            try:
                for member in list(vars(value).values()) if isinstance(value, type) else [value]:
                    if isinstance(member, types.FunctionType):
                        member()
            finally:
                self.running.pop()

    def run(self, cells):
        """Returns what each cell saw, or None if one failed or read a variable that had no value."""
        for cell in cells:
            self.rng, self.notes = random.Random(f"{self.way}{cell}"), self.seen.setdefault(cell, [])
            try:
                exec(cell.replace("except:", "except ValueError:"), self.variables)  # It mustn't hide a NameError.
            except (NameError, KeyError, ValueError):
                return None
        return self.seen


# The model. `holds` has the functions in each variable, where BEFORE is what it held as the cell began.
# The cell may have given the names in `filled` a value, and has surely left those in `gone` without one.
State = collections.namedtuple("State", "sure may holds filled gone")
Function = collections.namedtuple("Function", "reads changes")
BEFORE = "before"


def held(state, name):
    return state.holds.get(name, frozenset([BEFORE]))


def either(*states):
    holds = {name: frozenset().union(*(held(state, name) for state in states)) for name in NAMES}
    sure, may, _, filled, gone = zip(*states)
    return State(frozenset.intersection(*sure), frozenset.union(*may), holds, frozenset.union(*filled), frozenset.intersection(*gone))


def without_value(state, name):
    return state._replace(filled=state.filled - {name}, gone=state.gone | {name})


def function_of(node):
    """Python's own symbol table says which names are outside ones. Without the reads, that leaves the changes."""
    def outside(table):
        return {s.get_name() for s in table.get_symbols() if s.is_global() and s.is_referenced()}.union(*map(outside, table.get_children()))

    code = ast.unparse(node)
    only_changes = re.sub(r"repr\(\w\)", "0", code)
    names = lambda text: frozenset(outside(symtable.symtable(text, "", "exec").get_children()[-1]) & set(NAMES))
    return Function(names(code), names(only_changes))


class Model:
    """What one cell does. `before` gives the functions that a variable held when it began."""

    def __init__(self, code, before):
        self.before, self.reads, self.wants, self.changes, self.states = before, set(), set(), set(), []
        self.lacks, self.jumps = set(), []
        self.end = self.block(ast.parse(code).body, State(frozenset(), frozenset(), {}, frozenset(), frozenset()))
        self.writes = self.end.may | self.changes

    def functions(self, state, name):
        own = held(state, name)
        return (own - {BEFORE}) | (self.before(name) if BEFORE in own else set())

    def evaluate(self, node, state):
        waiting, seen = [n.id for n in ast.walk(node) if isinstance(n, ast.Name) and n.id in NAMES], set()
        while waiting:
            if (name := waiting.pop()) not in seen:
                seen.add(name)
                for function in self.functions(state, name):
                    waiting += function.reads
                    self.changes |= function.changes
        self.reads |= seen - state.sure
        self.wants |= seen - state.sure - state.filled
        self.lacks |= seen & state.gone

    def set(self, state, name, *functions, deletes=False):
        if name in NAMES:
            holds = state.holds | {name: frozenset(functions)}
            state = State(state.sure | {name}, state.may | {name}, holds, state.filled | {name}, state.gone - {name})
            state = without_value(state, name) if deletes else state
            self.states.append(state)
        return state

    def block(self, nodes, state):
        for node in nodes:
            state = self.statement(node, state)
        return state

    def stopped(self, start, since):
        return either(start, *self.states[since:])

    def statement(self, node, state):
        since, jumps = len(self.states), len(self.jumps)
        match node:
            case ast.Break() | ast.Continue():
                self.jumps.append(state)
            case ast.Assign([ast.Name(name)], ast.Lambda()):
                return self.set(state, name, function_of(node.value))
            case ast.Assign([ast.Name(name)]):
                return self.set(state, name)
            case ast.Assign([ast.Attribute(ast.Name(name))]):
                self.evaluate(node, state)
                return self.set(state, name, *held(state, name))
            case ast.Delete([ast.Name(name)]):
                self.evaluate(node, state)
                return self.set(state, name, deletes=True)
            case ast.FunctionDef():
                self.evaluate(node.args, state)
                return self.set(state, node.name, function_of(node))
            case ast.With([item]):
                return self.block(node.body, self.set(state, item.optional_vars.id))
            case ast.If():
                self.evaluate(node.test, state)
                return either(self.block(node.body, state), self.block(node.orelse, state))
            case ast.For() | ast.While():
                is_for, start = isinstance(node, ast.For), state
                self.evaluate(node.iter if is_for else node.test, state)
                for _ in range(2):
                    self.evaluate(ast.Pass() if is_for else node.test, start)
                    after = either(state, self.block(node.body, self.set(start, node.target.id) if is_for else start))
                    if has_jump(node.body):
                        left = either(after, *self.jumps[jumps:])
                        after = self.stopped(state, since)._replace(filled=left.filled, gone=left.gone)
                        del self.jumps[jumps:]
                    start = state._replace(holds=after.holds)
                return either(after, self.block(node.orelse, after))
            case ast.Try():
                ends = [self.block(node.body, state)]
                stopped = self.stopped(state, since)
                ends[0] = self.block(node.orelse, ends[0])
                for handler in node.handlers:
                    begun = [(self.states, len(self.states)), (self.jumps, len(self.jumps))]
                    end = self.set(self.block(handler.body, self.set(stopped, handler.name)), handler.name, deletes=True)
                    for states, at in begun:  # Python deletes the name however the clause ends.
                        states[at:] = [without_value(each, handler.name) for each in states[at:]]
                    ends.append(end._replace(sure=end.sure - ({handler.name} - state.sure)))
                    if handler.name:  # It only may have replaced what the variable held.
                        ends[-1].holds[handler.name] = held(stopped, handler.name)
                ended = self.block(node.finalbody, self.stopped(state, since))
                self.jumps += [ended] * bool(node.finalbody and has_jump([*node.body, *node.handlers, *node.orelse]))
                judged = set(self.wants), set(self.lacks)  # Its reads count from wherever the rest stopped.
                end = self.block(node.finalbody, either(*ends))
                self.wants, self.lacks = judged
                return end
        self.evaluate(node, state)
        return state


def has_jump(nodes):
    return any(isinstance(n, (ast.Break, ast.Continue)) or not isinstance(n, ast.FunctionDef) and has_jump(ast.iter_child_nodes(n)) for n in nodes)


def expected_reports(header, as_run, in_file):
    """Returns the reads that are missing and those that are out of order, or None if a missing one might hold a function."""
    models, missing, broken = {}, set(), set()

    def sources(name):
        earlier = [cell for cell in models if name in models[cell].writes]
        return earlier[max([at for at, cell in enumerate(earlier) if name in models[cell].end.sure], default=0):]

    def before(name):
        functions = {BEFORE}
        for model in reversed(models.values()):
            if BEFORE in functions:
                functions = functions - {BEFORE} | held(model.end, name)
        if not any(held(model.end, name) != {BEFORE} or cell == header and name in model.writes for cell, model in models.items()):
            guessed.add(name)
        return functions - {BEFORE}

    guessed, depends = set(), {}
    for cell in [header, *as_run]:
        model = Model(cell, before)
        depends[cell] = {name: sources(name) for name in model.reads}
        models[cell] = model
    if any(re.search(rf"def {name}\(|{name} = lambda", "".join(as_run)) for name in guessed):
        return None

    order = [header, *in_file]
    for counter, cell in enumerate([header, *as_run], -1):
        missing |= {(counter, name) for name in models[cell].lacks}
        for name, wanted in depends[cell].items():
            above = [other for other in order[:order.index(cell)] if name in models[other].writes]
            if name in models[cell].wants and all(name in models[other].end.may - models[other].end.filled for other in wanted):
                missing.add((counter, name))
            if wanted and above[-len(wanted):] != wanted:
                broken.add((counter, name))
    return missing, broken


tried = collections.Counter()
for seed in range(int(os.environ.get("CASES", 1500))):
    rng = random.Random(seed)
    header, as_run = make_notebook(rng)
    in_file = one_dragged(rng, shuffled(rng, as_run) if seed % 2 else as_run)
    text = header + "".join(in_file)
    output = straighten(text).stdout
    reordered = sorted(as_run, key=output.index)
    assert header + "".join(reordered) == output, f"seed {seed}: the cells' text changed"

    for way in range(8):
        if seen := World(way).run([header, *as_run]):
            assert World(way).run([header, *reordered]) == seen, f"seed {seed}: a value changed\n{text}"
            tried["runs"] += 1

    if "class" not in text and (expected := expected_reports(header, as_run, in_file)):
        stderr = straighten(text, "--check").stderr
        found = reported(stderr, r"reads `(\w)`, but (?:no|doesn't|by then) "), reported(stderr, r"read `(\w)`")
        assert found == expected, f"seed {seed}:\n{text}\nthe model: {expected}\nthe tool: {found}"
        assert (reordered == in_file) == (not expected[1]), f"seed {seed}: a good order wasn't kept\n{text}"
        assert not expected_reports(header, as_run, reordered)[1], f"seed {seed}: the result breaks a link\n{text}"
        tried.update(modeled=1, missing=bool(expected[0]), left_alone=reordered == in_file != as_run)

print(dict(tried))
assert tried["runs"] > 3000 and min(tried.values()) > 40, "too few notebooks tried one of the rules"
