#!/usr/bin/env python3
"""Hands global tables down through functions in many ways, really runs those, and looks at what became of each table.

A table that was changed has no known defaults, and any other is shown as it's written. Pass a seed to try others.
"""
import random
import re
import sys
import types

from decorating import check_with_decorators
from reports import Report, finish, function

TABLES = 1500
WRITTEN = "{'color': 'black', 'style': {'edge': 1}, 'classes': ['a']}"
DEFINITIONS = [WRITTEN] * 3 + [f"dict({WRITTEN})", f"{{}} | {WRITTEN}", f"copy.deepcopy({WRITTEN})"]

# What the last function does with its `t`. Some of these only read it, or change a copy.
ENDINGS = [
    "t['color'] = 'navy'", "del t['color']", "t.update(color='navy')", "t.pop('color')", "t.setdefault('size', 1)",
    "t.clear()", "t.popitem()", "t |= {'color': 'navy'}", "dict.update(t, color='navy')", "put = t.update; put(size=1)",
    "t['style']['edge'] = 2", "t.get('classes').append('b')", "c = t['classes']; c += ['b']",
    "for k, v in t.items():\n    if k == 'style': v.clear()",
    "t = dict(t); t['style']['edge'] = 2",
    "def inner(): t['color'] = 'navy'\ninner()",
    "return t['color']", "return len(t), sorted(t)", "o = {}; o.update(t)", "c = t['color']; c += '!'",
    "t = dict(t); t['color'] = 'navy'", "o = {**t}; o.pop('color')", "o = t.copy(); o.clear()",
    "t = copy.deepcopy(t); t['style']['edge'] = 2", "t = t | {}; t |= {'color': 'navy'}",
    "if t:\n    t = dict(t)\n    t['color'] = 'navy'",
    "if t: t = dict(t)\nelse: return t\nt.clear()",
    "o = dict(t); o['style'] = dict(o['style']); o['style']['edge'] = 2",
    "o = {**t, 'style': {}}; o['style']['edge'] = 2",
    "o = dict(t); o.setdefault('names', []).append('b')",
    "o = {'in': t}; o['in'] = 1", "o = [t]; o.append(1)",
]

# How a function hands on its `t`. F takes another argument first, and is in the other file.
HANDINGS = [
    "F(1, t)", "x = F(1, t)", "return F(1, t=t)", "return str(F(t=t, n={}))", "F(t, {'color': '', 'style': {}, 'classes': []})",
    "F(1, copy.deepcopy(t))", "F(1, t or {})", "u = t; F(1, u)", "u, t = t, {}; F(1, u)", "F(1, u := t)",
    "F(*(1, t))", "F(1, *[t])", "F(1, **{'t': t})", "o = dict(n=1); o['t'] = t; F(**o)", "o = []; o.append(t); F(1, o[0])",
    "for u in [t]: F(1, u)", "for n, u in enumerate((t,)): F(n, u)", "for n, u in zip([1], [t]): F(n, u)",
    "[F(1, u) for u in {'a': t}.values()]", "for u in [v for v in [t]]: F(1, u)",
    "u = None\nwhile not u:\n    u = t\n    break\nF(1, u)",
    "u = None\nfor _ in (1, 2):\n    if u: F(1, u)\n    u = t",
    "try:\n    u = t\n    1 / 0\n    u = {}\nexcept ZeroDivisionError: F(1, u)",
    "F(1, same(t))", "x = same(t); F(1, same({'color': '', 'style': {}, 'classes': []}))", "for u in only(t): F(1, u)",
    "x = forward(F, 1, t)", "x = forward(F, n=1, t=t)", "x = again(3, F, t)", "f = F; f(1, t)", "{'a': F}['a'](1, t)",
    "functools.partial(F, 1, t)()", "(lambda: F(1, t))()", "def inner(n, u): F(n, u)\ninner(1, t)",
    "import FILE as other; other.NAME(1, t)", "from FILE import NAME as other; other(1, t)",
    "global ID; ID = t; F(1, ID)", "KEPT.ID = t; F(1, KEPT.ID)", "KEPT.ID = []; KEPT.ID.append(t); F(1, KEPT.ID[0])",
    "class ID:\n    def __init__(self, n, u): F(n, u)\nID(1, t)",
    "class C:\n    def ID(self, n, u): F(n, u)\nC().ID(1, t)",
    "class C:\n    @staticmethod\n    def ID(n, u): F(n, u)\nC.ID(1, t)",
]

# Where it all begins. None is a call that's made for its effects, which would distrust T whatever F does.
STARTS = [
    "ID = F(1, T)", "if F(1, t=T) or True: pass", "ID = [F(1, t) for t in [T]]", "def ID(): F(1, T)\nID()",
    "def ID(t=T): F(1, t)\nID()", "def ID(): return T\nx = F(1, ID())", "ID = {'in': T}\nx = F(1, ID['in'])",
    "ID = functools.partial(F, 1)\nx = ID(T)", "ID = lambda t: F(1, t)\nx = ID(T)",
    "ID = None\nID = T\nx = (lambda: F(1, ID))()", "ID = {}\ndef ID_use(): F(1, ID['in'])\nID['in'] = T\nID_use()",
    "def ID():\n    import kit\n    F(1, kit.T)\nID()",
]

SHARED = """import copy, functools, types
KEPT = types.SimpleNamespace()
def same(t): return t
def only(t): yield t
def forward(f, *args, **kw): return f(*args, **kw)
def again(n, f, t): return again(n - 1, f, t) if n else f(n, t)
"""


def filled(template, **words):
    return re.sub(r"\b(FILE|NAME|ID|F\b|T\b)", lambda found: words[found[0]], template)


def chain(draw, number):
    """Yields each file and the code to add to it, for one table and the functions that get it."""
    file, name = "one", f"_f{number}_0"
    yield file, function(name, "n, t", draw.choice(ENDINGS).splitlines())
    for layer in range(1, draw.randint(1, 3)):
        body = filled(draw.choice(HANDINGS), F=f"{file}.{name}", FILE=file, NAME=name, ID=f"_c{number}_{layer}")
        file, name = "two" if file == "one" else "one", f"_f{number}_{layer}"
        yield file, function(name, "n, t", body.splitlines())
    yield "kit", f"T{number} = {draw.choice(DEFINITIONS)}\n"
    yield "kit", filled(draw.choice(STARTS), F=f"{file}.{name}", T=f"T{number}", ID=f"_s{number}") + "\n"
    yield "kit", f"def h{number}(**kw): return str({{**T{number}, **kw}}['color'])\n"


draw = random.Random(sys.argv[1] if sys.argv[1:] else "1")
chains = [list(chain(draw, number)) for number in range(TABLES)]
files = {name: f"import one, two\n{SHARED}" for name in ("one", "two", "kit")}
for name, code in (piece for pieces in chains for piece in pieces):
    files[name] += code

sys.modules |= {name: types.ModuleType(name) for name in files}
for name, code in files.items():
    exec(code, vars(sys.modules[name]))

report = Report({f"site/{name}.py": code for name, code in files.items()}, "site", exit_codes=[0])
check_with_decorators(report)
changed = [getattr(sys.modules["kit"], f"T{number}") != eval(WRITTEN) for number in range(TABLES)]
assert TABLES / 4 < sum(changed) < TABLES * 3 / 4

mistakes = []
for number, pieces in enumerate(chains):
    shown = [row.defaults for row in report.by_name[f"h{number}"].rows_of("color")]
    if shown != [[f"(whatever **T{number} sets)" if changed[number] else "'black'"]]:
        mistakes.append(f"T{number} is shown as {shown}:\n" + "".join(code for _, code in pieces))
finish(mistakes, TABLES)
