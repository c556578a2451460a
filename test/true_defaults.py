#!/usr/bin/env python3
"""Writes helpers that work with their options in everyday ways, and checks that each list has just the defaults that
the helper has. Those with a fallback are really run, to see what takes effect.
"""
import itertools
import re
import types

from decorating import check_with_decorators
from reports import Report, finish, with_default

PRELUDE = """
import math
NAMED = {'btn': 'button', 'big': 'large'}
class _Box:
    def __init__(self, inner=None): self.inner = inner
KINDS = {'btn': _Box}
def _tag(ink="black"): return use(ink)
def _shout(text=""): return f"{text}!"
def _same(text=""): return text
"""
# Each way to get the option `size`, with the default D, and the option `tall`.
SOURCES = [
    "def NAME(o, size=D, tall=None):",
    "def NAME(o, **kw):\n    size, tall = kw.pop('size', D), kw.get('tall')",
    "def NAME(o, **kw): return _NAME(o, **{'size': D, **kw})\ndef _NAME(o, size=1, tall=None):",
]


def listed(helpers):
    """Returns the rows of each helper."""
    code = PRELUDE + "".join(text.replace("NAME(", f"f{at}(") for at, text in enumerate(helpers))
    report = Report({"helpers.py": code}, "helpers.py", exit_codes=[0])
    check_with_decorators(report)
    assert len(report.lists) == len(helpers)
    return [each.rows for each in report.lists]


def defaults(rows, option="size"):
    return [default for name, default, _ in rows if name == option]


# A default, and code that works out a new value from the one in P.
CHANGES = [
    ("'btn'", "P += ' active'"),
    ("'btn'", "P = P.strip().lower()"),
    ("'btn'", "P = f'{P}px'"),
    ("'btn'", "P = P[:2]"),
    ("'btn'", "P = lib.escape(P)"),
    ("'btn'", "P = lib.escape(text=P)"),
    ("'btn'", "P = _shout(P)"),
    ("'btn'", "P = _shout(text=P)"),
    ("'btn'", "P = _Box(inner=P)"),
    ("'btn'", "P = [P]"),
    ("'btn'", "P = (P, 'active')"),
    ("'btn'", "P = {'class': P}"),
    ("'btn'", "P = NAMED[P]"),
    ("'btn'", "P = NAMED.get(P, P)"),
    ("'btn'", "P = KINDS[P]"),
    ("'btn'", "P = P == 'yes'"),
    ("'btn'", "P = [each.strip() for each in P]"),
    ("'btn'", "P = ' '.join(each for each in (P, 'active') if each)"),
    ("'btn'", "short = P.strip(); P = short + '!'"),
    ("'btn'", "same = _same(text=P); P = same + '!'"),
    ("'btn'", "first, rest = P.split(); P = first"),
    ("'btn'", "parts = ['active']; parts.append(P); P = ' '.join(parts)"),
    ("'btn'", "attrs = {'class': P}; P = lib.render(attrs)"),
    ("'btn'", "for each in P.split(): P = each"),
    ("''", "P += 'plain'"),
    ("80", "P = max(P, 10) * 2"),
    ("80", "P |= 1"),
    ("True", "P = not P"),
    ("True", "P = P and not maybe()"),
    ("math.pi", "P = P.real"),
    ("()", "P = (P,)"),
    ("()", "P += ('active',)"),
    ("(1, 2)", "x, y = P; P = y, x"),
    ("{'a': 1}", "P = {**P, 'b': 2}"),
    ("{'a': 1}", "P = P['a']"),
    ("{}", "P |= {'b': 2}"),
    ("{}", "more = dict(P); more['b'] = 2; P = more"),
]
CONDITIONS = ["if maybe():", "if not isinstance(P, int):", "if not P:", "for _ in things():", "while maybe():"]
# Where the option is kept, and the code before and after it's changed there.
PLACES = [
    ("size", "", "use(size)"),
    ("size", "", "_tag(ink=size)"),
    ("kept", "kept = size", "if kept: o.html = f'{kept}'"),
    ("o.size", "o.size = size", ""),
    ('o.style["size"]', 'o.style["size"] = size', ""),
    ('passed["ink"]', "passed = {'ink': size}", "_tag(**passed)"),
]


def change_mistakes():
    """A change leaves the default as it's written, and hides no replacement."""
    cases, sources = [], itertools.cycle(SOURCES)
    for (default, change), condition, (place, start, end) in itertools.product(CHANGES, CONDITIONS, PLACES):
        for replacing, expected in ("", {default}), ("if maybe(): P = usual()", {default, "usual()"}):
            body = re.sub(r"\bP\b", place, f"{start}\n{condition}\n    {change}\n{replacing}\n{end}")
            cases.append((with_default(next(sources), default, body), default, expected))

    for (text, default, expected), rows in zip(cases, listed([text for text, _, _ in cases])):
        shown = defaults(rows)
        if set(itertools.chain(*shown)) != expected or not all(default in row for row in shown):
            yield f"size defaults to {expected}, not {shown}\n{text}"


def really_used(text, **options):
    """Returns what a call passes to `use`, and what it stores."""
    used = []
    thing = types.SimpleNamespace(style={})
    scope = {"use": used.append, "maybe": lambda: False, "usual": lambda: 600}
    exec(PRELUDE + text, scope)
    scope["NAME"](thing, **options)
    return used + list(vars(thing).pop("style").values()) + list(vars(thing).values())


# Each way to leave one of two options in P. Here `size` is the fallback, and `tall` wins.
FALLING_BACK = [
    "P = tall or size",
    "P = size if tall is None else tall",
    "P = int(tall) if tall else size",
    "if tall: tall += 0\nelse: tall = None\nP = tall or size",
    "P = size if tall in (None, 'auto') else tall",
    "P = tall if tall is not None and tall > 0 else size",
    "if tall is None: P = size\nelse: P = tall",
    "P = size\nif tall is not None: P = tall",
    "P = tall or size\nif maybe(): P *= 2",
    "given = {'tall': tall} if tall else {}\nP = given.get('tall', size)",
    "given = {'tall': tall} if tall else {}\nif 'tall' not in given: given['tall'] = size\nP = given['tall']",
]
RESULTS = [("tall", "use(tall)"), ("o.tall", ""), ('o.style["tall"]', "")]
# What else becomes of `size`, before and after.
OWN_USES = [
    ("", ""),
    ("use(size)", ""),
    ("", "use(size)"),
    ("", "o.size = size"),
    ("", "if size == 64: use('usual')"),
    ("", "size = size or tall\nuse(size)"),
]


def rival_mistakes():
    """An option's row only mentions one that wins over it if nothing is left of the first when both are given."""
    helpers = []
    for source, form, (place, end), (before, after) in itertools.product(SOURCES, FALLING_BACK, RESULTS, OWN_USES):
        if place != "tall" or not form.startswith("P = size\n"):
            body = re.sub(r"\bP\b", place, f"{before}\n{form}\n{end}\n{after}")
            helpers.append(with_default(source, "64", body))

    for text, rows in zip(helpers, listed(helpers)):
        is_second_name = really_used(text, tall=100, size=64) == really_used(text, tall=100, size=7)
        for option, default, users in rows:
            winner = next((code for code in ("int(tall)", "tall += 0") if code in text), "(the value of tall)")
            expected = {"64", winner} if is_second_name else {"64"}
            if option == "size" and sorted(default) != sorted(expected):
                yield f"size defaults to {expected} for {users}, not {default}\n{text}"
        if not any("(the value of size)" in row for row in defaults(rows, "tall")):
            yield f"tall falls back on size, but defaults to {defaults(rows, 'tall')}\n{text}"


# A default, and code that leaves a fallback in P, or else the option as it's converted by C.
CONVERTING = [
    ("None", "P = C if size else 12"),
    ("None", "P: int = 12 if size is None else C"),
    ("None", "P, other = (C if size else 12), 1"),
    ("None", "P = C if size else 20 if maybe() else 12"),
    ("None", "P = C if size else usual()"),
    ("None", "P = C if size else tall or 12"),
    ("None", "P = C if size is not None else True"),
    ("'auto'", "P = 12 if size == 'auto' else C"),
    ("9", "P = C if size else 12"),
    ("9", "P = C if maybe() else 12"),
    ("None", "if size is None: P = 12\nelse: P = C"),
    ("None", "if size: P = C\nelif maybe(): P = 20\nelse: P = 12"),
    ("None", "if size is None: P = 12\nelif maybe(): P = C\nelse: P = size"),
    ("None", "if size:\n    try: P = C\n    except ValueError: P = 20\nelse: P = 12"),
    ("None", "if maybe(): size = size or 20\nP = C if size else 12"),
    ("None", "P = C if size else None\nP = P or 12"),
    ("None", "P = C if size else None\nP = lib.check(P) if P else 12"),
    ("None", "P = C if size else 12\nif maybe(): P = P * 2"),
    ("None", "if size: size = C\nelse: size = 0\nP = size or 12"),
]
CONVERSIONS = ["int(size)", "size.strip()", "f'{size}px'", "bool(size)", "(size, size)", "_shout(text=size)", "NAMED[size]"]
OWN_PLACES = [
    ("size", "use(size)"),
    ("size", "_tag(ink=size)"),
    ("_size", "if _size: use(_size)"),
    ("o._size", ""),
    ('o.style["size"]', ""),
]


def conversion_mistakes():
    """A conversion into a place with the option's own name changes none of its defaults."""
    plain, converting, sources = [], [], itertools.cycle(SOURCES)
    for (default, form), conversion, (place, end) in itertools.product(CONVERTING, CONVERSIONS, OWN_PLACES):
        source, body = next(sources), re.sub(r"\bP\b", place, f"{form}\n{end}")
        plain.append(with_default(source, default, body.replace("C", "size").replace("lib.check", "")))
        converting.append(with_default(source, default, body.replace("C", conversion)))

    for twin, text, twin_rows, rows in zip(plain, converting, listed(plain), listed(converting)):
        shown, expected = (set(itertools.chain(*defaults(each))) for each in (rows, twin_rows))
        real = {"usual()" if value == 600 else repr(value) for value in really_used(twin)}
        if shown != expected or not real <= shown:
            yield f"size defaults to {expected}, and really to {real}, not {shown}\n{text}"


finish([*change_mistakes(), *rival_mistakes(), *conversion_mistakes()])
