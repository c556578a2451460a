#!/usr/bin/env python3
"""Draws code that imports and defines a helper and a value under conditions, and really runs it every way that it can
go. No answer may rest on just one of those ways. It takes a seed.
"""
import builtins
import contextlib
import random
import re
import sys
import types

from reports import finish, indented, report_on, rows_in

draw = random.Random(int(sys.argv[1]) if sys.argv[1:] else 1)
# Each version of button has an option of its own, and comes with a COLOR that has the same name.
VERSION = "def button(X=1): return f'{X}'\nCOLOR = 'X'"
MODULES = {
    "new": VERSION.replace("X", "colour"),
    "old": VERSION.replace("X", "color"),
    "again": "from new import *",
    "sometimes": "if maybe():\n" + indented(VERSION.replace("X", "hue")),
    "empty": "",
}
LISTED = {"colour", "color", "hue"}
UNREAD, OWN = VERSION.replace("X", "tint"), VERSION.replace("X", "shade")
IMPORTS = [f"from {name} import *" for name in [*MODULES, "new", "again", "unread"]]
IMPORTS += [f"from {name} import button, COLOR" for name in ("new", "old", "again", "unread")]
FORMS = [
    "if maybe():\n{0}",
    "if maybe():\n{0}\nelse:\n{1}",
    "if maybe():\n{0}\nelif maybe():\n{1}\nelse:\n    raise SystemExit",
    "for _ in range(maybe()):\n{0}",
    "try:\n{2}\nexcept ImportError:\n{0}",
    "try:\n{2}\nexcept ImportError:\n{0}",
    "try:\n{2}\n{3}\nexcept ImportError:\n    pass",
    "with suppress(ImportError):\n{2}",
]


def statement(depth):
    if depth == 0:
        return draw.choice([*IMPORTS, OWN, OWN, "button = None\nCOLOR = None"])
    parts = [statement(draw.randrange(depth)) for _ in range(2)] + draw.sample(IMPORTS, 2)
    return draw.choice(FORMS).format(*map(indented, parts))


def run_once(code, maybe):
    def load(name, scope, _locals, names, _level):
        if maybe():
            raise ImportError(name)
        module = types.ModuleType(name)
        module.__dict__.update(__builtins__=basics, maybe=maybe)
        if name == "again":
            exec(MODULES["new"], module.__dict__)
        # A star from a module that wasn't read is taken not to replace a name.
        elif name != "unread" or "button" not in scope or names != ("*",):
            exec(MODULES.get(name, UNREAD), module.__dict__)
        return module

    basics = vars(builtins) | {"__import__": load}
    scope = {"__builtins__": basics, "maybe": maybe, "suppress": contextlib.suppress}
    exec(code, scope)
    return scope


def outcomes(code):
    """Returns each COLOR that the code can end with."""
    found, pending = set(), [[]]
    while pending:
        answers, asked = pending.pop(), []

        def maybe():
            if len(asked) >= len(answers):
                pending.append([*asked, True])
            asked.append(len(asked) < len(answers) and answers[len(asked)])
            return asked[-1]

        with contextlib.suppress(ImportError, SystemExit, KeyError):
            found.add(run_once(code, maybe)["COLOR"])
    return found


def one_by_one(code):
    return code.replace("from empty import *", "pass").replace("*", "button, COLOR")


HELPERS = "def big(**kw): return button(**kw)\ndef tinted(color=COLOR): return f'{color}'"
UNCHECKED = "not checked: button may be more than one function."


def pages(at, code, calls):
    yield f"pages/top{at}.py", f"{code}\n{calls}"
    yield f"pages/inner{at}.py", f"{code}\ndef page():\n{indented(calls)}"
    yield f"pages/star{at}.py", f"from ui{at} import *\n{calls}"
    yield f"pages/dotted{at}.py", f"import ui{at}\n" + calls.replace("button", f"ui{at}.button")
    if "*" not in code:
        yield f"pages/local{at}.py", "def page():\n" + indented(f"{code}\n{calls}")


cases = ["\n".join(statement(depth) for depth in draw.choice([[1], [0, 1], [0, 1], [0, 2], [1, 1], [1, 0]])) for _ in range(600)]
files, expected = {f"kit/{name}.py": code for name, code in MODULES.items()}, []
for at, code in enumerate(cases):
    colors = outcomes(code)
    calls = "".join(f"button({option}=2)\n" for option in sorted(colors - {None})) + "button(wrong=2)"
    own_pages = dict(pages(at, code, calls))
    files |= own_pages | {f"kit/ui{at}.py": f"{code}\n{HELPERS}", f"kit/twin{at}.py": f"{one_by_one(code)}\n{HELPERS}"}
    files[f"pages/big{at}.py"] = f"from ui{at} import big\n" + calls.replace("button", "big")
    expected.append((code, colors, list(own_pages)))
report = report_on(files)


def mistakes(at, code, colors, own_pages):
    versions, lists = colors - {None}, report[f"kit/ui{at}.py"]
    [shown] = [row.defaults for row in rows_in(lists[-1]) if row.option == "color"]
    if shown not in (["COLOR"], ["unread.COLOR"]) and not set(map(repr, colors)) <= set(shown):
        yield f"the default is shown as {shown}"
    if len(colors) > 1 and outcomes(one_by_one(code)) == colors and lists != report[f"kit/twin{at}.py"]:
        yield "the lists aren't those of the same imports one by one"

    for page in [*own_pages, f"pages/big{at}.py"]:
        if any(f"'{option}'" in finding.partition(".")[0] for finding in report[page] for option in versions):
            yield f"{page} has a correct call condemned"
    for page in own_pages:
        if len(versions) > 1 and versions & LISTED and report[page] != [UNCHECKED]:
            yield f"{page} should only be told that it isn't checked, not {report[page]}"
        is_only_new = not re.search("old|sometimes|unread|def|import button", code)
        if is_only_new and versions and [finding[:10] for finding in report[page]] != ["misspelled"]:
            yield f"{page} should have its misspelling found, not {report[page]}"


finish([f"{mistake}\n{case[0]}" for at, case in enumerate(expected) for mistake in mistakes(at, *case)], len(cases))
