#!/usr/bin/env python3
"""Converts an option and then gives it a fallback, and really runs that. A row has to show the fallback just if it takes
effect, and to name the same users as it does with a conversion that isn't followed.
"""
import itertools
import re
import types

from reports import finish, indented, report_on, rows_in

PRELUDE = "def _tag(size='unused'): return use(size)\n"
SOURCES = [
    "def f(o, size=D):",
    "def f(o, **kw):\n    size = kw.pop('size', D)",
    "def f(o, **kw): return _f(o, **{'size': D, **kw})\ndef _f(o, size=1):",
]
TEXTS, NUMBERS = ["''", "' '", "'Big'", "'x'", "None"], ["0", "0.0", "0.5", "7", "'0'", "' 0 '", "'0.0'", "'3'", "False", "''"]
CONVERSIONS = [
    *itertools.product(["S.strip()", "S.lower()", "S.upper().strip()", "S.strip('x')", "(S or '').strip().lower()"], TEXTS),
    *itertools.product(["int(S)", "float(S)", "int(float(S))"], NUMBERS),
    ("int(S.strip())", "' 0'"),
]
# Each gives the fallback 12 to what C makes of the option, or else of P. E is what that is if it's empty.
FORMS = [
    "P = C(size) or 12",
    "P = C(size)\nif not P: P = 12",
    "P = C(size)\nif P == E: P = 12",
    "P = C(size)\nP = P if P else 12",
    "P = size\nP = C(P)\nP = P or 12",
]
PLACES = [("size", "use(size)"), ("size", "_tag(size=size)"), ("o._size", ""), ("o.style['size']", ""), ("passed['size']", "_tag(**passed)")]
BODIES = [re.sub(r"\bP\b", place, f"passed = {{}}\n{form}\n{end}") for form, (place, end) in itertools.product(FORMS, PLACES)]
BODIES += ["_tag(size=C(size) or 12)", "use(**{'size': C(size) or 12})", "if not (size := C(size)): size = 12\nuse(size)"]
# These have no fallback under the option's own name.
OTHERS = ["shown = C(size) or 12\nuse(shown)", "use(C(size) or 12)", "size = C(size)\nif o.wide: size = 12\nuse(size)",
          "size = C(size)\nif size: o.style['size'] = size", "size = C(size)\nif size: use(size)"]


def helper(source, body, conversion, default):
    body = re.sub(r"C\((.*?)\)", lambda found: conversion.replace("S", found[1]), body)
    return PRELUDE + re.sub(r"\bD\b", default, source) + "\n" + indented(re.sub(r"\bE\b", "''" if conversion[0] in "S(" else "0", body))


def falls_back(code):
    used, thing = [], types.SimpleNamespace(style={})
    scope = {"use": lambda size: used.append(size)}
    exec(code, scope)
    try:
        scope["f"](thing)
    except (AttributeError, ValueError):
        return False
    return 12 in [*used, *thing.style.values(), getattr(thing, "_size", None)]


cases, files, sources = [], {}, itertools.cycle(SOURCES)
for at, (body, (conversion, default)) in enumerate(itertools.product(BODIES + OTHERS, CONVERSIONS)):
    source = next(sources)
    code = files[f"kit/a{at}.py"] = helper(source, body, conversion, default)
    files[f"kit/b{at}.py"] = helper(source, body, re.sub("strip|lower|upper", "title", re.sub("int|float", "round", conversion)), default)
    cases.append((code, body in BODIES and falls_back(code)))
report = report_on(files)

mistakes = []
for at, (code, has_fallback) in enumerate(cases):
    rows, others = ([row for row in rows_in("\n".join(report[f"kit/{side}{at}.py"])) if row.option == "size"] for side in "ab")
    expected = [row._replace(defaults=["12"]) for row in others] if has_fallback else others
    if rows != expected or not rows:
        mistakes.append(f"size should have {expected}, not {rows}\n{code.removeprefix(PRELUDE)}")
finish(mistakes, len(cases))
