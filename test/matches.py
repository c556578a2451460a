#!/usr/bin/env python3
"""Draws `match` statements in helpers and on pages, and writes each with `if`, `elif` and `else` too. Python has to agree
that the two do the same, and then so do the reports. It takes a seed.
"""
import random
import sys

from reports import finish, indented, report_on

draw = random.Random(int(sys.argv[1]) if sys.argv[1:] else 1)
PRELUDE = """
def tag(text='', color='black'): return f'{text} {color}'
def link(href=''): return f'{href}'
"""
VALUES = ["None", "''", "'auto'", "'red'", "True", "False", "0", "-1"]
# A pattern, the same as a test of S, and whether it captures S as `got`.
PATTERNS = [(value, f"S {'is' if value[0].isupper() else '=='} {value}", False) for value in VALUES] + [
    ("None | ''", "S is None or S == ''", False),
    ("'auto' | 'red' | 0", "S == 'auto' or S == 'red' or S == 0", False),
    ("('red' | None) as got", "S == 'red' or S is None", True),
    ("None if wide", "S is None and wide", False),
    ("'auto' | '' if not wide", "(S == 'auto' or S == '') and not wide", False),
    ("_ if wide", "wide", False),
    ("got if got", "S", True),
    ("got if got is not None and wide", "S is not None and wide", True),
    ("got if got in ('red', 'color')", "S in ('red', 'color')", True),
]
LAST = [("_", None, False), ("got", None, True)]
# The code around the statement, its subject, and what a case may do. V is the subject or its capture.
HELPERS = [
    ("def f(color=D, wide=False):\nCASES\n    return tag(color=color)", "color",
     ["color = 'red'", "return tag(color='grey')", "return tag(color=V)", "pass", "raise ValueError", "return link(href=V)"]),
    ("def f(color=D, wide=False, **kw):\nCASES\n    return tag(**kw)", "color",
     ["kw['color'] = V", "kw['color'] = 'red'", "kw.setdefault('text', V)", "pass"]),
    ("def f(wide=False, **kw):\nCASES\n    return tag(**kw)", "kw.get('color')", ["kw['color'] = 'red'", "kw.pop('color', 0)", "pass"]),
    ("def f(wide=False, **kw):\nCASES\n    return tag(**kw)", "kw.pop('hue', D)", ["kw['color'] = V", "kw['color'] = 'red'", "pass"]),
    ("def f(color=D, wide=False):\n    o = tag\n    o.color = color\nCASES\n    return o.color", "o.color", ["o.color = 'red'", "o.color = V", "pass"]),
    ("def f(wide=False, **kw):\n  rest = {}\n  for key in kw:\nCASES\n  return tag(**rest)", "key", ["rest[V] = kw[V]", "continue"]),
]
PAGE = "for kind, wide, look in [(D, True, {'color': 1}), ('red', False, {'href': 1}), (None, False, {'colr': 1})]:\nCASES"


def both_ways(around, subject, actions):
    cases = draw.sample(PATTERNS, draw.randint(1, 3)) + draw.sample(LAST, draw.randint(0, 1))
    name = "chosen" if "pop" in subject else subject
    matching, testing = [], [f"{name} = {subject}"] if name != subject else []
    for at, (pattern, test, captures) in enumerate(cases):
        action = draw.choice([each for each in actions if captures or name == subject or "V" not in each.replace("Value", "")])
        action = action if "raise" in action else action.replace("V", "got" if captures else name)
        matching.append(f"    case {pattern}: {action}")
        heading = f"{'elif' if at else 'if'} {test.replace('S', name)}" if test else "else"
        testing.append(f"{heading}: {f'got = {name}; ' * captures}{action}")
    default = draw.choice(VALUES)
    return [around.replace("CASES", indented("\n".join(lines))).replace("D", default) for lines in ([f"match {subject}:", *matching], testing)]


def result(code, call):
    scope = {}
    exec(PRELUDE + code, scope)
    try:
        return eval(call, scope)
    except (TypeError, ValueError) as error:
        return type(error)


CALLS = ["f()", "f(wide=True)", "f(colr=1)", "f(color=1, text=1)", *(f"f({name}={value})" for name in ("color", "hue") for value in VALUES)]
cases, files = [], {"kit/base.py": PRELUDE}
for at in range(900):
    is_page = at % 6 == 0
    cases.append(both_ways(PAGE, "kind", ["tag(**look)", "link(**look)", "pass"]) if is_page else both_ways(*draw.choice(HELPERS)))
    assert is_page or all(result(cases[at][0], call) == result(cases[at][1], call) for call in CALLS), cases[at]
    for side, code in zip("ab", cases[at]):
        files[f"kit/{side}{at}.py"] = "from base import *\n" + ("" if is_page else code)
        files[f"pages/on_{side}{at}.py"] = f"from {side}{at} import *\n" + (code if is_page else "\n".join(CALLS))
report = report_on(files)

mistakes = []
for at, pair in enumerate(cases):
    first, second = ("\n".join(report[f"kit/{side}{at}.py"] + report[f"pages/on_{side}{at}.py"]) for side in "ab")
    if first != second:
        mistakes.append(f"these differ:\n{pair[0]}\n{first}\n{pair[1]}\n{second}")
finish(mistakes, len(cases))
