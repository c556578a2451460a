#!/usr/bin/env python3
"""Makes up layers of helpers and calls of them, really runs those, and compares the program's report with what happened.

Each helper shows what it uses by calling `use(helper, place, value)`. A line that begins with `#: ` is only code in
the real run, where it shows what a test turns away. Pass a seed to try other helpers.
"""
import itertools
import random
import re
import sys
import types

from decorating import check_with_decorators
from reports import Report, finish, function

NAMES = ["color", "size", "title", "width", "icon"]
FLAGS = ["dark", "loud", "tall"]  # Each layer of a mixed chain may have one.
STRANGER = "zzzzzz"
CHAINS = 400

# What a wrapper may do. {a} and {b} are different names, and {default} appears nowhere else.
STEPS = [
    "kw.pop('{a}', None)",
    "if '{a}' in kw: del kw['{a}']",
    "use({here}, kw.pop('{a}', {default}))",
    "use({here}, kw.get('{a}', {default}))",
    "use({here}, take(kw, '{a}', {default}))",
    "try: x = kw.pop('{a}')\n    except KeyError: x = {default}\n    use({here}, x)",
    "kw.setdefault('{a}', {default})",
    "if '{a}' not in kw: kw['{a}'] = {default}",
    "if kw.get('{a}') is None: kw['{a}'] = {default}",
    "kw['{a}'] = kw.get('{a}') or {default}",
    "x = kw.pop('{a}', None)\n    if x is not None: kw['{b}'] = x",
    "x = kw.pop('{a}', None)\n    if x is None: x = {default}\n    use({here}, x)",
    "kw = {{'{a}': {default}, **kw}}",
    "kw = dict({a}={default}) | kw",
    "for k, v in {{'{a}': {default}}}.items(): kw.setdefault(k, v)",
    "kw['{a}'] = {default}",
    "kw.update({a}={default})",
    "kw['{b}'] = kw.pop('{a}', {default})",
    "if '{a}' in kw: kw['{b}'] = kw.pop('{a}')",
    "kw = {{k: v for k, v in kw.items() if k != '{a}'}}",
    "kw = {{k: v for k, v in kw.items() if k in ('{a}', '{b}')}}",
    "kw = {{k: v for k, v in kw.items() if v is not None}}",
    "for k in ('{a}', '{b}'): kw.pop(k, None)",
    "kw.copy().pop('{a}', None)",
]
HEADS = [("**kw", "")] * 3 + [("{a}={default}, **kw", "use({here}, {a})"), ("{a}={default}, **kw", "kw['{b}'] = {a}")]
CALLS = ["{beneath}(**kw)"] * 4 + [
    "{beneath}({a}=kw.pop('{a}', {default}), **kw)",
    "{beneath}({a}={default}, **kw)",
    "{beneath}(**kw); {beneath}({a}={default})",
]
BOTTOMS = [("", ""), ("", ""), (", **kw", ""), (", **kw", "if kw: raise TypeError(kw)"), (", **kw", "library(**kw)")]

# Steps that test an option before they use it. The last only acts on its name.
TESTED_STEPS = [
    "x = kw.get('{a}', 0)\n    if x: use({here}, x)\n    #: else: use({here}, x)",
    "x = kw.pop('{a}', None)\n    if x is not None: use({here}, x)\n    #: else: use({here}, x)",
    "if kw.get('{a}', '') != '': use({here}, kw['{a}'])\n    #: else: use({here}, '')",
    "x = kw.get('{a}', 0)\n    if x: use({here}, x)\n    #: else: use({here}, x)\n    use({here} + .5, kw.pop('{a}', {default}))",
    "if '{a}' in kw: use({here}, kw['{a}'])",
    "if '{a}' in kw: use({here}, kw.pop('{a}'))",
    "for k, v in kw.items():\n        if k != '{a}': continue\n        use({here}, v)",
    "for k in kw:\n        if k != '{a}': continue\n        mark()\n        #: use({here} * -1, kw[k])",
]

# The default of the bottom helper's own option, and its use.
OWN_USES = [("'{prefix}{own}'", "use('{name}', '{own}', {own})")] * 2 + [
    ("None", "if {own} is not None: use('{name}', '{own}', {own})\n    #: else: use('{name}', '{own}', {own})"),
    ("''", "if {own}: use('{name}', '{own}', {own})\n    #: else: use('{name}', '{own}', {own})"),
]
MIXED_BOTTOMS = BOTTOMS + [(", **kw", "for k, v in kw.items(): use('{name}', k, v)")]

# The second call has nothing to do with the page's options, so what it uses is forgotten.
MIXED_CALLS = CALLS[:-1] + ["{beneath}(**kw)\n    #: n = len(uses())\n    {beneath}({a}={default})\n    #: del uses()[n:]"]

# A wrapper's parameters and its call, where something is passed by position. It's the first parameter beneath that gets it.
BY_POSITION = [("*args, **kw", "{beneath}(*args, **kw)")] * 3 + [
    ("{a}={default}, **kw", "{beneath}({a}, **kw)"),
    ("{a}={default}, *args, **kw", "use({here}, {a}); {beneath}(*args, **kw)"),
    ("**kw", "{beneath}({default}, **kw)"),
    ("**kw", "{beneath}(kw.pop('{a}', {default}), **kw)"),
]

# How kit/helpers.py may name a helper in kit/lower.py, and the import that it needs.
IMPORTS = [
    ("{name}", "from lower import {name}"),
    ("beneath_{name}", "from lower import {name} as beneath_{name}"),
    ("lower.{name}", "import lower"),
    ("low.{name}", "import lower as low"),
]

# A flag's parameter and test. It guards one step, and shows that it's on by a use whose place is its name.
FLAGGING = [("{flag}=False, ", "{flag}"), ("", "kw.pop('{flag}', False)"), ("", "kw.pop('{flag}', False) is not False")]


class Maker:
    """Makes chains of plain wrappers."""

    def __init__(self, seed):
        self.random = random.Random(seed)
        self.count = 0
        self.lower, self.imports = set(), {"from lower import take"}  # The helpers in the second file, and their imports.

    def fill(self, templates, helper, **more):
        self.count += 1
        a, b = self.random.sample(NAMES, 2)
        here = f"'{helper}', {self.count}"
        return [each.format(a=a, b=b, here=here, default=f"'d{self.count}'", **more) for each in templates]

    def chain(self, prefix):
        """Yields each helper's name and code, from the bottom up."""
        name = f"{prefix}_0"
        own = self.random.sample(NAMES, 3)
        catch_all, ending = self.random.choice(BOTTOMS)
        lines = [f"use('{name}', '{each}', {each})" for each in own] + [ending]
        yield name, function(name, ", ".join(f"{each}='{prefix}{each}'" for each in own) + catch_all, lines)

        for layer in range(1, 4):
            beneath, name = name, f"{prefix}_{layer}"
            parameters, *lines = self.fill(self.random.choice(HEADS), name)
            for step in self.random.choices(STEPS, k=self.random.randrange(3)):
                lines += self.fill([step], name)
            yield name, function(name, parameters, lines + self.fill([self.random.choice(CALLS)], name, beneath=beneath))


class MixedMaker(Maker):
    """Makes chains that also have flags, tests before use, positional arguments and layers in a second file."""

    def chain(self, prefix):
        name = f"{prefix}_0"
        own = self.random.sample(NAMES, 3)
        catch_all, ending = self.random.choice(MIXED_BOTTOMS)
        uses = {each: [text.format(prefix=prefix, name=name, own=each) for text in self.random.choice(OWN_USES)] for each in own}
        parameters = ", ".join(f"{each}={default}" for each, (default, _) in uses.items())
        yield name, function(name, parameters + catch_all, [use for _, use in uses.values()] + [ending.format(name=name)])

        lower_layers = self.random.randrange(4)
        for layer, flag in enumerate(FLAGS, 1):
            beneath, name = name, f"{prefix}_{layer}"
            if layer <= lower_layers:
                self.lower.add(beneath)
            if layer == lower_layers:
                beneath, line = (each.format(name=beneath) for each in self.random.choice(IMPORTS))
                self.imports.add(line)
            if self.random.randrange(3):
                parameters, *lines = self.fill(self.random.choice(HEADS), name)
                [call] = self.fill([self.random.choice(MIXED_CALLS)], name, beneath=beneath)
            else:
                parameters, call = self.fill(self.random.choice(BY_POSITION), name, beneath=beneath)
                lines = []
            steps = [self.fill([step], name)[0] for step in self.random.choices(STEPS + TESTED_STEPS * 2, k=self.random.randrange(4))]
            if steps and self.random.randrange(2):
                parameter, test = self.fill(self.random.choice(FLAGGING), name, flag=flag)
                star = "*, " if parameter and "*args" not in parameters else ""
                parameters = parameters.replace("**kw", f"{star}{parameter}**kw")
                at = self.random.randrange(len(steps))
                body = f"use('{name}', '{flag}', 'on')\n    {steps[at]}".replace("\n", "\n    ")
                steps[at] = f"if {test}:\n        {body}"
            yield name, function(name, parameters, lines + steps + [call])


class Python:
    """Runs the helpers."""

    def __init__(self, files):
        self.uses, self.library_calls, self.scope = [], 0, {}
        for name, code in files.items():
            sys.modules[name] = types.ModuleType(name)
            scope = vars(sys.modules[name])
            scope |= {"use": lambda *use: self.uses.append(use), "library": self.library}
            scope |= {"mark": lambda: None, "uses": lambda: self.uses}
            exec(code.replace("#: ", ""), scope)
            self.scope |= scope

    def library(self, **options):
        self.library_calls += 1
        self.uses += [("library", (self.library_calls, name), value) for name, value in options.items()]

    def call(self, helper, names, blank=(), positions=()):
        """Returns each use of a value, or None if the call raises. Each option's value is its name, unless `blank` has it."""
        self.uses, self.library_calls = [], 0
        try:
            self.scope[helper](*positions, **{name: name for name in names}, **dict(blank))
        except TypeError:
            return None
        return self.uses

    def attempt(self, *call):
        """Returns each use of a value, up to any exception."""
        self.call(*call)
        return self.uses


def rows_of(listing):
    """Returns a helper's rows as (option, defaults, users), with sets for the last two.

    If other names may be used too, there's a row for the stranger. A name that can't be used has a row with no users.
    """
    rows = [
        (option, {each for each in defaults if not each.startswith("(the value of")}, set(re.findall(r"h\d+_\d|library", users)))
        for option, defaults, users in listing.rows
    ]
    for label in "Swallowed, with no effect", "Already supplied by a wrapper", "Refused":
        rows += [(name, set(), set()) for name in listing.names_after(label)]
    if users := listing.text.partition("Other names may be used too")[2]:
        rows.append((STRANGER, {"(unset)"}, set(re.findall(r"h\d+_\d", users))))
    return rows


def settings_of(flags):
    """Returns each way to set these flags, beginning with all of them off."""
    return [dict.fromkeys(on, True) for count in range(len(flags) + 1) for on in itertools.combinations(flags, count)]


def reaches_library(python, helper, name, flags):
    calls = (python.call(helper, [name], each) or [] for each in settings_of(flags))
    return any(user == "library" and value == name for uses in calls for user, _, value in uses)


def list_mistakes(python, helper, rows, is_incomplete, flags):
    settings = settings_of(flags)
    if reaches_library(python, helper, STRANGER, flags) != is_incomplete:
        yield f"incomplete should be {not is_incomplete}"

    for flag in flags:
        calls = [python.call(helper, [flag], {other: True for other in each if other != flag}) for each in settings]
        users = {use[0] for uses in calls for use in uses or [] if use[1] == flag}
        if users and [row[1:] for row in rows if row[0] == flag] != [({"False"}, users)]:
            yield f"{flag} is really a flag of {users}"

    for name in [*NAMES, STRANGER]:
        # An option, or a default, may only take effect once a flag is on, or another option is None or empty.
        blanks = [each | {other: value} for each in settings for other in NAMES if other != name for value in (None, "")]
        reached = [[use[:2] for use in python.call(helper, [name], each) or [] if use[2] == name] for each in settings + blanks]
        places = [place for each in reached for place in each]
        if flags and any(python.call(helper, [name], each) is not None for each in settings + blanks):
            # If another option decides whether the call raises, the list also has the uses that come before the exception.
            places += [use[:2] for each in settings + blanks for use in python.attempt(helper, [name], each) if use[2] == name]
        omitted = [python.call(helper, [], each) for each in settings + blanks]
        own_rows = [row for row in rows if row[0] == name]

        # A loop that only acts on the name isn't named if anything else uses the option.
        places = [place for place in places if not is_of_name(place)] or places

        # Unknown code is only named if nothing else uses the option.
        users = {user for user, _ in places}
        users = users - {"library"} or users
        if is_incomplete and users == {"library"} and not own_rows and values_at(omitted[0], places) == {"(unset)"}:
            continue  # It's one of the options that the list says it may lack.
        if users and not own_rows:
            own_rows = [row for row in rows if row[0] == STRANGER]
        if {user for row in own_rows for user in row[2]} != users:
            yield f"{name} is really used by {users}, not {own_rows}"

        for user in users:
            own_places = [place for place in places if place[0] == user]
            real = set()
            for uses, own in zip(omitted[:len(settings)], reached):
                real |= values_at(uses, [place for place in (own if flags else places) if place in own_places])
            possible = real.union(*(values_at(uses, own_places) for uses in omitted if uses))
            shown = {default for row in own_rows if user in row[2] for default in row[1]}
            if not real <= shown <= possible:
                yield f"in {user}, {name} really defaults to {real}, not {shown}"


def is_of_name(place):
    return isinstance(place[1], int) and place[1] < 0


def values_at(uses, places):
    """Takes the first use at each place, since a later call may reach it without the option."""
    values = {use[:2]: repr(use[2]) for use in reversed(uses)}
    return {values.get(place, "(unset)") for place in places}


def call_mistakes(python, helper, positions, names, findings, rows, is_incomplete, flags):
    uses = python.call(helper, names, positions=positions)
    blamed = {name for _, name in findings}
    if is_incomplete and any(kind == "misspelled" for kind, _ in findings):
        yield f"{names}: a spelling is condemned"
    if uses is None:
        if not findings:
            yield f"{names} raises, and isn't reported"
        return

    idle = set(names) - {use[2] for use in uses} - {use[1] for use in uses if use[1] in FLAGS}
    # Nothing is said of an unlisted name that unknown code may want, even where a flag keeps it from getting there.
    idle -= {name for name in idle - {row[0] for row in rows} - set(flags) if reaches_library(python, helper, name, flags)}
    if blamed != idle:
        yield f"{names}: {idle} have no effect, but it reports {findings}"


def flags_of(helper, chain):
    return [flag for flag in FLAGS if any(flag in text for name, text in chain.items() if name <= helper)]


def compare(maker):
    """Returns the mistakes about this maker's helpers."""
    chains = [dict(maker.chain(f"h{number}")) for number in range(CHAINS)]
    files = {
        "lower": "def take(options, name, default):\n    return options.pop(name, default)\n",
        "helpers": "".join(f"{line}\n" for line in sorted(maker.imports)),
    }
    for chain in chains:
        for name, text in chain.items():
            files["lower" if name in maker.lower else "helpers"] += text
    python = Python(files)

    # A wrapper that breaks by itself has no options to compare.
    flags = {name: flags_of(name, chain) for chain in chains for name in chain}
    helpers = {name: chain for chain in chains for name in chain
               if all(python.call(name, [], each) is not None for each in settings_of(flags[name]))}
    calls = [(name, [], maker.random.sample([*NAMES, STRANGER, *flags[name]], count)) for name in helpers for count in (1, 2, 3)]
    calls += [(name, ["first"], names) for name, _, names in calls[1::3]
              if all(python.call(name, [], each, ["first"]) is not None for each in settings_of(flags[name]))]
    page = "from helpers import *; from lower import *\n"
    for name, positions, names in calls:
        page += f"{name}({', '.join([*map(repr, positions), *(f'{each}={each!r}' for each in names)])})\n"

    report = Report({f"kit/{name}.py": code for name, code in files.items()} | {"page.py": page}, "kit", "page.py", exit_codes=[1])
    check_with_decorators(report)
    rows = {each.name: rows_of(each) for each in report.lists}
    incomplete, findings = {each.name for each in report.lists if each.is_incomplete}, {}
    for each in report.findings:  # The first name in a finding is the option that it's about.
        findings.setdefault(each.line, []).append((each.kind, re.search(r"'(\w+)'", each.text)[1]))
    assert len(helpers) > CHAINS * 2 and incomplete and len(findings) > CHAINS

    mistakes = [(name, each) for name in helpers for each in list_mistakes(python, name, rows[name], name in incomplete, flags[name])]
    for line, (name, positions, names) in enumerate(calls, 2):
        found = call_mistakes(python, name, positions, names, findings.get(line, []), rows[name], name in incomplete, flags[name])
        mistakes += [(name, f"{positions} {each}") for each in found]

    return [
        f"{name}: {mistake}\n" + "".join(text for other, text in helpers[name].items() if other <= name) for name, mistake in mistakes
    ]


seed = sys.argv[1] if sys.argv[1:] else "1"
finish(compare(Maker(seed)) + compare(MixedMaker(seed)))
