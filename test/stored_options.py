#!/usr/bin/env python3
"""Stores an option and its fallback in each way and place, and checks that the list is that of a helper which works the
value out in a variable and stores that at its end. The helpers are really run too, since both lists could be wrong.
"""
import itertools
import re

from reports import Report, finish, with_default

PRELUDE = """
UNSET = object()
class _Thing:
    def __init__(self): self.style, self.rows = {}, [self]
    def touch(self): pass
def _tag(ink="black"): return f"{ink}"
"""
PLACES = ["o.size", "o.rows[0].size", "o.style['size']", "o.style[name]", "o.style[f'{name}-top']", "shared"]

# The default as it's written, and code that leaves the option or its fallback in P.
FORMS = [
    ("None", "P = size or 12"),
    ("None", "P = size or ()"),
    ("None", "P = size or usual()"),
    ("None", "P = other = size or 12"),
    ("None", "P = 12 if size is None else size"),
    ("None", "P = size if size else 'big' if wide else 'small'"),
    ("UNSET", "P = size if size is not UNSET else None"),
    ("'auto'", "P = 12 if size == 'auto' else size"),
    ("9", "P = size or 12"),
    ("9", "P = 12 if wide else size"),
    ("None", "P = size or wide"),
    ("None", "if size is None: P = 12\nelse: P = size"),
    ("None", "if size: P = size\nelif wide: P = 20\nelse: P = 12"),
    ("None", "if size is None:\n    P = 12\n    return\nP = size"),
    ("None", "if size is None: P, o.tall = 12, False\nelse: P, o.tall = size, True"),
    ("None", "P = 12\nif size is not None: P = size"),
    ("None", "P = 12\no.touch()\nif size: P = size"),
    ("None", "P = 12\nif not size: return\nP = size"),
    ("None", "P = 12\nP = size or P"),
    ("0", "P = 12\nif wide: P = 20\nif size != 0: P = size"),
    ("9", "P = 12\nP = size"),
    ("None", "P = 12\nfor each in (size, wide):\n    if each is None: continue\n    P = each\n    break"),
    ("None", "P = size\nif not P: P = 12"),
    ("None", "P = size\no.touch()\nif P is None: P = 12"),
    ("''", "P = size\nif not size: P = 12"),
    ("None", "P = size\nP = P or 12"),
    ("None", "P = size\nP = 12 if P is None else P"),
    ("'auto'", "P = size\nif P == 'auto': P = 12"),
    ("9", "P = size\nif not P: P = 12"),
    ("None", "P = size\nif not P and wide: P = 12"),
    ("None", "P = size\nif P is None or P < 0: P = 12"),
    ("None", "try: P = size or 12\nfinally: o.touch()"),
    ("None", "P = size or 12\nif P > 99: raise ValueError(P)"),
    ("None", "P = size or 12\no.html = _tag(ink=P)"),
    ("None", "P = size or 12\no.html = _tag(ink=size)"),
]
# Each way to get the option, with the default D.
SOURCES = [
    "def NAME(o, name, size=D, wide=False):",
    "def NAME(o, name, wide=False, **kw):\n    size = kw.pop('size', D)",
    "def NAME(o, name, **kw): return _NAME(o, name, **{'size': D, **kw})\ndef _NAME(o, name, size=1, wide=False):",
]


def in_variable(form, place):
    stored_first = re.sub(r"\breturn$", f"{place} = v; return", form.replace("P", "v"), flags=re.M)
    return f"{stored_first}\n{place} = v"


helpers = {}
for (default, form), place, source in itertools.product(FORMS, PLACES, SOURCES):
    name = f"f{len(helpers)}"
    texts = (name, form.replace("P", place)), (f"{name}twin", in_variable(form, place))
    helpers[name] = place, *(with_default(source.replace("NAME", each), default, f"global shared\n{body}") for each, body in texts)

code = PRELUDE + "".join(text + twin for _, text, twin in helpers.values())
page = "from helpers import *\n" + "".join(f"{name}(o, 'a', size={size})\n" for name in helpers for size in ("5", "n"))
report = Report({"helpers.py": code, "page.py": page}, "helpers.py", "page.py", exit_codes=[0])
assert report.total.startswith(f"Checked {2 * len(helpers):,} calls"), report.total
scope = {"usual": lambda: "usual()"}
exec(code, scope)


def rows(name):
    return [(row.defaults, row.users.replace("twin", "")) for row in report.by_name[name].rows_of("size")]


def really_stored(name, place):
    thing = scope["_Thing"]()
    scope[name](thing, "a")
    value = eval(place, scope, {"o": thing, "name": "a"})
    return value if value == "usual()" else repr(value)


mistakes = []
for name, (place, text, _) in helpers.items():
    real = really_stored(name, place)
    if not any(real in defaults for defaults, _ in rows(name)):
        mistakes.append(f"size really defaults to {real}, not {rows(name)}\n{text}")
    elif rows(name) != rows(f"{name}twin"):
        mistakes.append(f"{rows(name)} is {rows(f'{name}twin')} with a variable\n{text}")
finish(mistakes, len(helpers))
