#!/usr/bin/env python3
"""Stacks wrappers that name an option in every way, and really calls them with arguments by position. A call has to be
reported just if Python finds multiple values, and for that option.
"""
import itertools
import re

from reports import finish, report_on

PRELUDE = """import functools
def _tag(text='', color='black', size=1): return f'{text} {color} {size}'
def _timed(fn):
    def wrapper(*args, **kwargs): return fn(*args, **kwargs)
    return wrapper
"""
# Each defines OUTER, which calls INNER and may name KEY.
NAMING = [
    "def OUTER(*args, **kw):\n    kw.setdefault('KEY', 2)\n    return INNER(*args, **kw)",
    "def OUTER(*args, KEY=2, **kw): return INNER(*args, KEY=KEY, **kw)",
    "def OUTER(*args, KEY=2): return INNER(*args, KEY=KEY)",
    "def OUTER(*args, **kw): return INNER(*args, KEY=2, **kw)",
    "def OUTER(*args, **kw): return INNER(*args, **{'KEY': 2, **kw})",
    "def OUTER(text='', *args, **kw):\n    kw['KEY'] = kw.pop('other', 2)\n    return INNER(text, *args, **kw)",
    "def OUTER(*args, **kw):\n    if len(args) < 2: kw.setdefault('color', 2)\n    return INNER(*args, **kw)",
    "def OUTER(*args, **kw):\n    if not args[1:]: return INNER(*args, color=2, **kw)\n    return INNER(*args, **kw)",
    "def OUTER(*args, **kw):\n    if not args: kw.setdefault('KEY', 2)\n    return INNER(*args, **kw)",
    "OUTER = functools.partial(INNER, KEY=2)",
    "class OUTER:\n    def __init__(self, *args, **kw): self.html = INNER(*args, **{'KEY': 2, **kw})",
]
PASSING = [
    "OUTER = functools.partial(INNER)",
    "def OUTER(*args, **kw): return INNER(*args, **kw)",
    "def OUTER(*args): return INNER(*args)",
    "@_timed\ndef OUTER(first='', *args, **kw): return INNER(first, *args, **kw)",
]
ARGUMENTS = ["", "'Go'", "'Go', 'red'", "'Go', shade", "*('Go', 'red')", "'Go', 'red', 3"]


def layered(forms, key):
    names = ["_tag", *(f"_layer{at}" for at in range(len(forms) - 1)), "f"]
    layers = (form.replace("INNER", inner).replace("OUTER", outer) for form, inner, outer in zip(forms, names, names[1:]))
    return PRELUDE + "\n".join(layers).replace("KEY", key)


def repeated_by(code, call):
    try:
        exec(f"{code}\n{call}", {"shade": "red"})
    except TypeError as error:
        return [re.search(r"multiple values for .*'(\w+)'", str(error))[1]]
    return []


stacks = [[naming] for naming in NAMING] + list(itertools.product(NAMING, PASSING))
stacks += itertools.product([each for each in PASSING if "(*args)" not in each], NAMING)
files, cases = {}, []
for at, (forms, key) in enumerate(itertools.product(stacks, ["color", "size"])):
    code = files[f"kit/k{at}.py"] = layered(forms, key)
    calls = [(f"f({each})", repeated_by(code, f"f({each})")) for each in ARGUMENTS]
    for call, expected in [*calls, ("f(*rest)", []), ("f('Go', *rest)", []), ("f('Go', 'red', 3, *rest)", [])]:
        files[f"pages/p{len(cases)}.py"] = f"from k{at} import f\n{call}"
        cases.append((code, call, expected))
report = report_on(files)

mistakes = []
for at, (code, call, expected) in enumerate(cases):
    said = report[f"pages/p{at}.py"]
    if [re.sub(r"supplied twice: \S+ already passes '(\w+)' to _tag\.", r"\1", each) for each in said] != expected:
        mistakes.append(f"{call} repeats {expected}, but gets {said}\n{code.removeprefix(PRELUDE)}")
finish(mistakes, len(cases))
