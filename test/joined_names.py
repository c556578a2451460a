#!/usr/bin/env python3
"""Draws ways to put a list of names together, and has Python work out what each comes to. The report has to be the same
as with that written out, unless a part can change. It takes a seed.
"""
import itertools
import random
import sys

from reports import finish, report_on

draw = random.Random(int(sys.argv[1]) if sys.argv[1:] else 1)
SHARED = "FAR_LIST = ['pad']\nFAR_TUPLE = ('edge',) + ()\nFAR_SET = frozenset({'gap'})"
PRELUDE = """import shared
from shared import FAR_LIST, FAR_TUPLE, FAR_SET
KEY = 'ink'
LIST, = [['unknown']]
OWN_LIST = ['margin']
OWN_TUPLE = ('color',)
OWN_SET = {'size'}
def _tag(text='', color='black', size=1): return f'{text} {color} {size}'
"""
PARTS = {
    list: ["OWN_LIST", "FAR_LIST", "shared.FAR_LIST", "['color']", "[KEY]", "[]"],
    tuple: ["OWN_TUPLE", "FAR_TUPLE", "('size', 'hue')", "()"],
    set: ["OWN_SET", "FAR_SET", "{'color'}", "set()"],
}
JOINS = {
    list: ["SAME + SAME", "SAME + SAME + SAME", "[*ANY, 'tint']", "[*ANY, *ANY]", "list(ANY)"],
    tuple: ["SAME + SAME", "('tint', *ANY)", "tuple(ANY)"],
    set: ["SAME | SAME", "{*ANY, 'color'}", "set(ANY)", "frozenset(ANY)"],
}


def joined(kind, depth):
    if depth == 0:
        return draw.choice(PARTS[kind])
    code = draw.choice(JOINS[kind])
    while "SAME" in code or "ANY" in code:
        code = code.replace("SAME", f"({joined(kind, draw.randrange(depth))})", 1)
        code = code.replace("ANY", f"({joined(draw.choice(list(PARTS)), draw.randrange(depth))})", 1)
    return code


def written_out(code):
    scope = {"shared": type("shared", (), {})}
    exec(SHARED + "\n" + PRELUDE.split("\n", 2)[2] + "shared.FAR_LIST = FAR_LIST", scope)
    names = eval(code, scope)
    return repr(names) if isinstance(names, (list, tuple)) else "{" + repr(sorted(names))[1:-1] + "}" if names else "[]"


USES = [
    "own = {k: v for k, v in kw.items() if k in NAMES}; return f'{own.get(\"color\", 7)}' + _tag(**{k: v for k, v in kw.items() if k not in NAMES})",
    "return _tag(**{k: v for k, v in kw.items() if k in NAMES})",
    "own = [f'{kw.pop(k, 7)}' for k in NAMES]; return _tag(**kw)",
    "return _tag(**{k: kw[k] for k in NAMES if k in kw})",
]
# Where the names are put together, and how they're then read.
PLACES = [
    ("STYLE = JOINED\ndef f(**kw): USE", "STYLE"),
    ("def f(**kw): USE", "(JOINED)"),
    ("def f(**kw): names = JOINED; USE", "names"),
    ("class f:\n    STYLE = JOINED\n    def __init__(self, **kw): self.go(**kw)\n    def go(self, **kw): USE", "self.STYLE"),
]
# With any of these, the names aren't known.
SPOILERS = [
    "STYLE = JOINED\ndef _add(names): names.append('text')\nx = _add(STYLE)",
    "STYLE = JOINED\nSTYLE.clear()",
    "PART = list(JOINED)\ndef _add(names): names += ['text']\nx = _add(PART)\nSTYLE = PART + ['a']",
    "PART = set(JOINED)\ndef _add(): PART.add('text')\nSTYLE = {*PART, 'a'}",
    "STYLE = list(JOINED) + LIST",
]
CALLS = "\n".join(f"f({name}=1)" for name in ("text", "color", "size", "margin", "pad", "ink", "tint", "colr"))

cases = []
for (place, names), use, kind, _ in itertools.product(PLACES, USES, PARTS, range(12)):
    code, helper = joined(kind, draw.choice([1, 2])), place.replace("USE", use.replace("NAMES", names))
    cases.append((helper.replace("JOINED", code), helper.replace("JOINED", written_out(code))))
for spoiler, use, _ in itertools.product(SPOILERS, USES, range(4)):
    helper = "\ndef f(**kw): " + use.replace("NAMES", "STYLE")
    cases.append((spoiler.replace("JOINED", joined(list, 2)) + helper, "STYLE = unknown()" + helper))
for use in USES:
    helper = "def f(**kw): names = JOINED; names.append('text'); " + use.replace("NAMES", "names")
    cases.append((helper.replace("JOINED", joined(list, 2)), helper.replace("JOINED", "unknown()")))

files = {"kit/shared.py": SHARED}
for at, pair in enumerate(cases):
    for side, code in zip("ab", pair):
        files |= {f"kit/{side}{at}.py": PRELUDE + code, f"pages/on_{side}{at}.py": f"from {side}{at} import f\n{CALLS}"}
report = report_on(files)

mistakes = []
for at, pair in enumerate(cases):
    first, second = ("\n".join(report[f"kit/{side}{at}.py"] + report[f"pages/on_{side}{at}.py"]) for side in "ab")
    if first != second or not first:
        mistakes.append(f"these differ:\n{pair[0]}\n{first}\n{pair[1]}\n{second}")
finish(mistakes, len(cases))
