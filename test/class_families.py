#!/usr/bin/env python3
"""Makes up families of classes, really runs them, and compares that with the lists and the findings. It takes a seed."""
import collections
import random
import sys

from decorating import check_with_decorators
from reports import Report, definition, finish

FAMILIES = 400
OPTIONS = ["color", "size", "margin", "title"]
STRANGER, GIVEN = "colr", "given"
draw = random.Random(sys.argv[1] if sys.argv[1:] else "1")
uses = []  # Each is a method, the place in it and the value that got there.


def take_all(_, **kw):
    uses.extend(("unknown", name, value) for name, value in kw.items())


class Field:
    """The base that the program doesn't get to read."""
    __init__ = show = _body = take_all
    make = classmethod(take_all)
    ink, extras = "self.ink", {}


def method(owner, name, bases):
    first, second = draw.sample(OPTIONS, 2)
    default = draw.randint(1, 999)
    parameters, lines = "self", []
    if draw.random() < 0.4:
        parameters += f", {first}={-default}"
        lines.append(f"use('{owner}.{name}', 0, {first})")
    if draw.random() < (0.1 if bases else 0.4):
        return [f"def {name}({parameters}, {second}={default}):", *lines, f"use('{owner}.{name}', 1, {second})"]

    lines.append(draw.choice([
        f"use('{owner}.{name}', 1, kw.pop('{second}', {default}))", f"use('{owner}.{name}', 1, kw.get('{second}', self.ink))",
        f"kw.setdefault('{second}', {default})", f"kw.setdefault('{second}', self.ink)", "kw = {**self.extras, **kw}",
        f"kw['{second}'] = kw.pop('{first}', {default})", f"kw.pop('{second}', None)", "pass",
    ]))
    calls = [f"super().{name}(", f"super({owner}, self).{name}("] * (2 if bases else 1) + ["sink(", "sink("]
    calls += [f"{base}.{name}(" + ("" if name == "make" else "self, ") for base in bases]
    calls += {"show": ["self._body(", "self.make("], "make": ["self(", "self().show("]}.get(name, []) * 2
    fixed = f"{first}=0, " if draw.random() < 0.1 else ""
    return [f"def {name}({parameters}, **kw):", *lines, f"{draw.choice(calls)}{fixed}**kw)"]


def drawn_class(name, bases):
    lines = ["pass"]
    if not bases or draw.random() < 0.4:
        lines.append(f"ink = {draw.randint(1000, 1999)}")
    if not bases or draw.random() < 0.4:
        lines.append(f"extras = {{'{draw.choice(OPTIONS)}': {draw.randint(2000, 2999)}}}")
    for each in "__init__", "show", "_body", "make":
        if draw.random() < (0.5 if bases else 0.9):
            lines += ["@classmethod"] * (each == "make") + ["\n        ".join(method(name, each, bases))]
    return definition(f"class {name}({', '.join(bases)}):", lines)


def really(call, **options):
    """Returns the uses in one call, or None if it raises an exception."""
    uses.clear()
    try:
        call(**options)
    except (TypeError, AttributeError, RecursionError):
        return None
    return list(uses)


kit = "def sink(size=7, **kw): use('sink', 0, size)\n"
names = {"Field": Field, "use": lambda *each: uses.append(each)}
exec(kit, names)
helpers = {}  # From each heading to the real call, and how a page writes it.
for family in range(FAMILIES):
    known = ["Field"] * (family % 4 == 0)
    for name in (f"C{family}_{at}" for at in range(7)):
        code = drawn_class(name, draw.sample(known, min(len(known), draw.choice([0, 1, 1, 2, 2, 3]))))
        try:
            exec(code, names)
        except TypeError:  # Its bases have no order.
            continue
        kit += code
        known.append(name)
        helpers[name] = names[name], name
        for each, written in ("make", f"{name}.make"), ("show", f"{name}().show"):
            call = getattr(object.__new__(names[name]), each, None)
            if any(each in vars(base) for base in names[name].__mro__ if base is not Field):
                helpers[f"{name}.{each}"] = call, written

calls = [(heading, option) for heading in helpers for option in [*OPTIONS, STRANGER]]
page = ["from kit import *"] + [f"{helpers[heading][1]}({option}='{GIVEN}')" for heading, option in calls]
report = Report({"kit.py": kit, "page.py": "\n".join(page)}, "kit.py", "page.py", exit_codes=[1])
check_with_decorators(report)
lists, findings = report.by_name, {calls[each.line - 2]: each.kind for each in report.findings}


def listed(heading, option):
    """Returns each user and default in an option's rows, apart from what unknown code uses or sets."""
    return {
        (user.split()[0], default) for row in lists[heading].rows_of(option) for user in row.users.split(", ") for default in row.defaults
        if not user.startswith("unknown") and not default.startswith(("(whatever", "(the value"))
    }


def takes_options(heading):
    name, _, member = heading.partition(".")
    written = (getattr(base, member) for base in names[name].__mro__ if base is not Field and member in vars(base))
    return not member or "kw" in next(written).__code__.co_varnames


mistakes, counts = [], collections.Counter()
for heading, option in calls:
    assert (heading in lists) == takes_options(heading), heading
    call = helpers[heading][0]
    if heading not in lists or (without := really(call)) is None:
        continue
    with_it = really(call, **{option: GIVEN})
    reached = {(user, place) for user, place, value in with_it or [] if value == GIVEN}
    in_step = zip(*([use for use in each if use[0] != "unknown"] for each in (without, with_it or [])))
    expected = {(user, str(default)) for (user, _, default), (_, _, value) in in_step if value == GIVEN}
    is_incomplete = ("unknown", STRANGER, GIVEN) in (really(call, **{STRANGER: GIVEN}) or [])
    finding = findings.get((heading, option))
    counts[finding or ("incomplete" if is_incomplete else "used")] += 1
    if listed(heading, option) != expected:
        mistakes.append(f"{heading} lists {option} as {listed(heading, option)}, and not {expected}")
    if lists[heading].is_incomplete != is_incomplete or (is_incomplete and finding == "misspelled"):
        mistakes.append(f"{heading} is wrong about unknown code")
    if bool(finding) == bool(reached):
        mistakes.append(f"{heading}({option}=...) is reported as {finding}, and reaches {reached}")

assert all(counts[kind] > 100 for kind in ("used", "incomplete", "misspelled", "swallowed", "supplied twice")), counts
finish(mistakes, counts.total())
