#!/usr/bin/env python3
"""Checks that the tool finds exactly the reads and writes that Python's compiler does.

Every proof rests on those. A read that's missed can leave a notebook broken, and one that isn't
really there can rearrange a good one.
"""
import ast
import builtins
import dis
import os
import random
import re
import sys
import warnings

from tool import run

CASES = int(os.environ.get("CASES", 3000))

CHANGING_METHODS = "append extend insert remove pop clear sort reverse update setdefault add discard fit".split()

# Each <kind> is replaced by one of that kind's forms. The first form of a kind doesn't recurse.
GRAMMAR = {
    # Some of these can also begin a string, end a number or begin a statement.
    "name": ["a", "b", "e", "f", "j", "r", "x", "e5", "_", "match", "größe", "ﬁt", "fit"],
    "number": ["0", "12", "1_0", "1.", ".5", "1.5", "1e5", "1.e-5", "1E+5", "2j", "1e5J", "0xe", "0XaF", "0b1", "0o_7"],
    "string": ["'<name>'", '"# <name>"', "rb'\\'<name>'", "'{<name>}'", '"""\n<name> = 1\n"""', "<f-string>"],
    "f-string": [
        "f'{<name>}'", 'f"{{<name>}} { <value> }"', 'F"{<name>!r:>{<name>}}"', 'f"{<name> = }"',
        'f"{<name> != <name>:<name>}"', 'rf"\\N{<name>}"', 'f"\\N{DIGIT ONE}\\\\{<name>}"',
        'f"{<name>:\\N{EM DASH}^{<name>}}"', 'rf"{<name>:\\N{<name>}}"', 'f"{<name>:\\\\N{<name>}}"',
    ],
    "atom": [
        "<name>", "<name>", "<number>", "<number>", "<string>", "None", "...", "( <value> )",
        "<atom> . <name>", "<atom> ( <arguments> )", "<atom> [ <index> ]", "[ <value> , * <atom> ]",
        "{ <value> : <value> , ** <atom> }", "( <value> ,  # <name>\n <value> )",
        "[ <value> <loops> ]", "{ <value> : <value> <loops> }", "<name> ( <value> <loops> )",
    ],
    "operator": ["+", "-", "*", "**", "//", "%", "@", "|", "<<", "==", "<=", "!=", "and", "or", "in", "not in", "is"],
    "term": ["<atom>", "<atom>", "<atom> <operator> <atom>", "- <atom>", "not <atom>"],
    "value": ["<term>", "<term>", "<term> if <term> else <value>", "lambda <parameters> : <value>"],
    "parameters": ["", "<name>", "<name> = <value>", "<name> , / , <parameters>", "* <name> , <parameters>", "** <name>"],
    "arguments": ["", "<value>", "<value> , <name> = <value>", "* <atom> , ** <atom>"],
    "index": ["<value>", "<value> : <value>", ": : <value> , <value>"],
    "loops": ["for <pattern> in <term>", "<loops> if <term>", "<loops> for <pattern> in <term>"],
    "pattern": ["<name>", "<name> , * <name>", "( <name> , [ <pattern> ] )"],
    "place": ["<name>", "<name>", "( <place> )", "<name> [ <index> ]", "<name> . <name>", "<name> . <name> [ <index> ] . <name>"],
    "target": ["<place>", "<place>", "<place> , <target>", "( <place> , * <place> )", "[ <target> ]"],
    "update": ["+=", "-=", "*=", "/=", "//=", "%=", "**=", "@=", "&=", "|=", "^=", ">>=", "<<="],
    "alias": ["<name>", "<name> as <name>", "<alias> , <alias>"],
    "changing": CHANGING_METHODS,
    "method": ["<changing>", "<changing>", "<name>", "head", "sort_values"],
    "option": ["inplace = True", "inplace = ( True )", "inplace = False", "inplace == True", "<name> = True"],
    "options": [
        "<arguments>", "<option>", "<value> , <option> , <name> = <value>", "<option> or <atom>", "<name> ( <option> )",
        "lambda <name> , <option> , * <name> : <value>", "<name> = lambda <parameters> : <value> , <option> ,",
    ],
    "object": ["<name>", "<place>", "<atom>", "<call>", "<name> ( <options> )", "( <object> )"],
    "call": ["<object> . <method> ( <options> )"] * 4 + ["( <call> )", "( <object> . <method> ) ( <options> )"],
    "use": ["<call>"] * 6 + [
        "<method> ( <options> )", "<call> . <name>", "<call> [ <index> ]", "<call> ( )", "<call> ,", "[ <call> ]", "not <call>",
        "<atom> <operator> <call>", "<target> = <call>", "<name> : <call>", "assert ( <call> )", "( <call> <loops> )",
    ],
    "lambda": ["lambda <parameters> : <value>"] * 4 + ["( <lambda> )", "<lambda> , <value>", "( <lambda> <loops> )"],
    "stored": ["<name> = <lambda>", "<name> = <lambda>", "<target> = <stored>", "<place> : <term> = <lambda>", "<place> <update> <lambda>"],
    "statement": [
        "<use>", "<use>", "<use>", "<use>", "<stored>", "<stored> ; <statement>", "<stored> ; <statement>",
        "<target> = <value>", "<target> = <target> = <value> , <value>", "<place> <update> <value>",
        "<place> : <term> = <value>", "<place> : <term>", "<value>", "assert <value> , <value>", "pass",
        "import <alias>", "import <name> . <alias>", "from <name> . <name> import <alias>",
        "from . import ( <alias> ,\n )",
    ],
    "cell": ["<statement>", "<statement> ; <statement>", "<statement>  # <name>\n<cell>", "<name> = \\\n <value>"],
}


def expand(rng, kind, depth):
    forms = GRAMMAR[kind]
    is_leaf = not any(re.search(r"<[a-z-]+>", form) for form in forms)
    form = rng.choice(forms) if depth > 0 or is_leaf else forms[0]
    return re.sub(r"<([a-z-]+)>", lambda slot: expand(rng, slot[1], depth - 1), form)


def squeezed(code):
    """Leaves out the spaces that Python doesn't need, as in `[0for x in y]`."""
    code = re.sub(r"(\b\d\w*) (?=[a-z])", r"\1", code)
    return re.sub(r"(?<=\W) | (?=\W)", "", code)


class HideConstants(ast.NodeTransformer):
    """Keeps the compiler from dropping the read in `0 and a`."""

    def visit_Constant(self, node):
        return ast.copy_location(ast.Name("CONSTANT", ast.Load()), node)


def accesses(code):
    """Yields each load or store of a notebook's variable, in order. Nested code counts where it's written."""
    for step in dis.get_instructions(code):
        if step.opname in ("LOAD_NAME", "LOAD_GLOBAL", "STORE_NAME"):
            yield step.opname == "STORE_NAME", step.argval
        elif step.opname == "LOAD_CONST" and hasattr(step.argval, "co_code"):
            yield from accesses(step.argval)


def is_changing_call(node):
    if not (isinstance(node, ast.Call) and isinstance(node.func, ast.Attribute)):
        return False
    return node.func.attr in CHANGING_METHODS or "inplace=True" in map(ast.unparse, node.keywords)


def changed_objects(tree):
    """Yields each variable that has an item or an attribute assigned, or that a call changes."""
    for node in [node.value for node in tree.body if isinstance(node, ast.Expr) and is_changing_call(node.value)]:
        while isinstance(node, (ast.Call, ast.Attribute, ast.Subscript)):
            node = node.func if isinstance(node, ast.Call) else node.value
        if isinstance(node, ast.Name):
            yield node.id

    declared = [node.target for node in tree.body if isinstance(node, ast.AnnAssign) and not node.value]
    for node in ast.walk(tree):
        if isinstance(node, (ast.Attribute, ast.Subscript)) and type(node.ctx) is ast.Store and node not in declared:
            while not isinstance(node, ast.Name):
                node = node.value
            yield node.id


def accesses_of(statement):
    return list(accesses(compile(ast.fix_missing_locations(ast.Module([statement], [])), "cell", "exec")))


def take_body(statement):
    """If the statement stores a lambda, returns the targets that hold it and the outside names in its body.
    Unless the lambda is kept in some other way too, the statement is left without that body."""
    if not isinstance(statement, (ast.Assign, ast.AnnAssign)) or not isinstance(statement.value, ast.Lambda):
        return [], []
    compiled = compile(ast.Expression(statement.value), "cell", "eval")
    body = [constant for constant in compiled.co_consts if hasattr(constant, "co_code")][-1]
    targets = statement.targets if isinstance(statement, ast.Assign) else [statement.target]
    if all(isinstance(target, ast.Name) for target in targets):
        statement.value.body = ast.Name("CONSTANT", ast.Load())
    holders = [target for target in targets if isinstance(target, ast.Name)]
    return holders, [name for _, name in accesses(body)]


def python_usage(code):
    """Returns what the cell reads and sets. `bodies` has the names in each lambda that a variable holds."""
    compile(code, "cell", "exec")
    reads, writes, bodies = set(), set(), {}
    for statement in HideConstants().visit(ast.parse(code)).body:
        holders, body = take_body(statement)
        for holder in holders:
            holder.id = f"holds {holder.id}"
        for is_store, target in accesses_of(statement):
            name = target.removeprefix("holds ")
            if is_store:
                writes.add(name)
                bodies[name] = body if name != target else []
            else:
                reads |= reached([name], bodies) - writes
    return reads - {"CONSTANT", "__annotations__"}, writes | set(changed_objects(ast.parse(code)))


def reached(names, bodies):
    more = set(names).union(*(bodies.get(name, []) for name in names))
    return more if more == set(names) else reached(more, bodies)


def tool_usage(code, names):
    """All that a first cell reads is reported as missing, and so is all that it leaves unset for a second."""
    text = f"# %% [1]\n{code}\n# %% [2]\n{', '.join(names)}\n"
    done = run(text)
    assert done.returncode in (0, 1) and done.stdout == text, (code, done)
    missing = lambda cell: set(re.findall(rf"cell \[{cell}\] reads `(.*?)`", done.stderr))
    return missing(1), names - missing(2)


warnings.simplefilter("ignore")  # Python warns of `0for`, but runs it.
tried = 0
for seed in range(CASES):
    rng = random.Random(seed)
    code = expand(rng, "cell", rng.randint(3, 8))
    for code in [code, squeezed(code)]:
        try:
            expected = python_usage(code)
        except SyntaxError:
            continue
        found = tool_usage(code, expected[1] | set(GRAMMAR["name"]) - {"ﬁt"})
        assert found == expected, f"seed {seed}: {code!r}\nPython: {expected}\nthe tool: {found}"
        tried += 1

print(f"{tried} cells agree")
assert tried > 1.5 * CASES, "too few of the cells were Python"

# In a function, Python's compiler says which names are outside ones. A class's body reads them at once.
SCOPES = [
    "def top ( <parameters> ) :\n <statement>\n return <value>",
    "@ <atom>\ndef top ( <name> : <term> = <value> , * <name> : <term> ) -> <term> : <statement> ; <statement>",
    "def top ( ) :\n for <target> in <value> :\n  if <value> : <statement>\n else : del <place> , [ <place> ]",
    "def top ( ) :\n try : <statement>\n except <term> as <name> : raise\n while <value> : yield <value>",
    "def top ( ) :\n with <value> as <place> , <value> :\n  def <name> ( <parameters> ) : <statement>",
    "class top ( <arguments> ) :\n <name> = [ <value> ]\n <name> = [ <value> ]\n def m ( <parameters> ) : <statement>",
]


def outside_names(code, bound):
    for step in dis.get_instructions(code):
        if step.opname == "STORE_NAME":
            bound.add(step.argval)
        elif step.opname == "LOAD_GLOBAL" or step.opname == "LOAD_NAME" and step.argval not in bound:
            yield step.argval
        elif step.opname == "LOAD_CONST" and hasattr(step.argval, "co_code"):
            yield from outside_names(step.argval, set())


class ReadTypes(HideConstants):
    """A name in a type counts as read, though Python doesn't evaluate one in a function."""

    def visit_AnnAssign(self, node):
        return [self.generic_visit(node), ast.Expr(node.annotation)]


tried = 0
for seed in range(CASES // 2):
    rng = random.Random(seed)
    code = re.sub(r"<([a-z-]+)>", lambda slot: expand(rng, slot[1], rng.randint(1, 5)), rng.choice(SCOPES)) + "\ntop"
    try:
        compiled = compile(ast.fix_missing_locations(ReadTypes().visit(ast.parse(code))), "cell", "exec")
    except SyntaxError:
        continue
    expected, found = set(outside_names(compiled, set())) - {"CONSTANT", "__name__"}, tool_usage(code, {"top"})[0]
    assert found == expected, f"seed {seed}: {code!r}\nPython: {expected}\nthe tool: {found}"
    tried += 1

print(f"{tried} functions and classes agree")
assert tried > CASES / 3, "too few of them were Python"

# Each of these is Python, but what it sets can't be followed. It's refused at its line, in any blocks.
OPENINGS = [
    "if a:", "if a: pass\nelif a:", "if a: pass\nelse:", "for a in a:", "while a: pass\nelse:", "with a:", "def a():", "class a:",
    "try: pass\nexcept a:", "try: pass\nfinally:",
]
for code in [
    "async def a(): pass", "match a:\n case b: pass", "global z", "a = [(b := c) for c in d]", "f'{(a := 1)}'",
    "from a import *", "[0 for a.b in c]", "a: lambda: 0 = b", "while (a := 1): pass", "for a in [0 for a.b in c]: pass",
    "with (a := 1): pass", "def a(b=(c := 1)): pass", "class a((b := c)): pass", "del a[(b := 1)]", "@(a := b)\ndef c(): pass",
    "if a: b = 1; global z",
]:
    compile(code, "cell", "exec")
    for openings in [[], *([each] for each in OPENINGS), *(random.Random(seed).choices(OPENINGS, k=5) for seed in range(5))]:
        lines = [" " * depth + line for depth, part in enumerate([*openings, code]) for line in part.split("\n")]
        done = run("# %% [1]\n" + "".join(line + "\n" for line in lines))
        assert (done.returncode, done.stdout) == (2, ""), (lines, done)
        assert f"line {1 + len(lines) - code.count(chr(10))}:" in done.stderr, (lines, done)

# Lines with any indentation are accepted exactly if Python compiles each of their cells.
LINES = ["a"] * 5 + [
    "if a:", "if a:", "if a: a; a", "elif a: a", "else:", "else: a", "for a in a:", "while a: break", "try:", "try: a", "except a: a",
    "finally: a", "def a():", "class a:", "return", "continue", "# a", "", "(a,\n   a)", "\\\n a",
]
INDENTS = ["", "", "", "", " ", " ", " ", "  ", "\t", " \t", " " * 8, "\t ", " \f", "\f "]
accepted = 0
for seed in range(CASES):
    rng = random.Random(seed)
    cells = []
    for counter in range(rng.choice([1, 1, 2])):
        indents, lines = [""], []
        for line in rng.choices(LINES, k=rng.randint(1, 4)):
            lines.append(rng.choice([rng.choice(INDENTS), rng.choice(indents)] + [indents[-1]] * 3) + line + "\n")
            indents += [indents[-1] + rng.choice(" \t")] * line.endswith(":")
        cells.append(f"# %% [{counter}]\n" + "".join(lines))
    try:
        compiles = all([compile(cell, "cell", "exec") for cell in cells])
    except SyntaxError:
        compiles = False
    assert run("".join(cells)).returncode in ((0, 1) if compiles else (2,)), f"seed {seed}: {cells}"
    accepted += compiles

assert CASES / 10 < accepted < CASES * 9 / 10, "too few tried each side of the rule"

# IPython takes a command wherever a statement or an assignment's value can begin. None is Python.
for seed in range(200):
    rng = random.Random(seed)
    start = rng.choice(["", "<statement> ; ", "<target> = ", "<target> = <target> = ", "<place> : <term> = ", "<place> <update> "])
    form = start + rng.choice(["%", "%%", "!", "!!"]) + rng.choice(["<name>", "<name> <value>", "<name> -<name> <value>"])
    code = re.sub(r"<([a-z-]+)>", lambda slot: expand(rng, slot[1], 2), form)
    done = run(f"# %% [1]\n{code}\n")
    assert (done.returncode, done.stdout) == (2, ""), f"seed {seed}: {code!r} wasn't refused"

# The tool has the builtins of Python 3.11, and later versions add more.
if sys.version_info < (3, 12):
    done = run(f"# %% [1]\n{', '.join(dir(builtins))}\n")
    assert (done.returncode, done.stderr) == (0, ""), done.stderr
