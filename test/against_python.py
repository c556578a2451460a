#!/usr/bin/env python3
"""Makes up layers of helpers and calls of them, really runs those, and compares the program's report with what happened.

Each helper shows what it uses by calling `use(helper, place, value)`. Pass a seed to try other helpers.
"""
import os
import random
import re
import subprocess
import sys

NAMES = ["color", "size", "title", "width", "icon"]
STRANGER = "zzzzzz"
CHAINS = 400

# What a wrapper may do. {a} and {b} are different names, and {default} appears nowhere else.
STEPS = [
    "kw.pop('{a}', None)",
    "if '{a}' in kw: del kw['{a}']",
    "use({here}, kw.pop('{a}', {default}))",
    "use({here}, kw.get('{a}', {default}))",
    "use({here}, take(kw, '{a}', {default}))",
    "try: x = kw.pop('{a}')\n    except KeyError: x = {default}\n    use({here}, x)",
    "kw.setdefault('{a}', {default})",
    "if '{a}' not in kw: kw['{a}'] = {default}",
    "if kw.get('{a}') is None: kw['{a}'] = {default}",
    "kw['{a}'] = kw.get('{a}') or {default}",
    "x = kw.pop('{a}', None)\n    if x is not None: kw['{b}'] = x",
    "x = kw.pop('{a}', None)\n    if x is None: x = {default}\n    use({here}, x)",
    "kw = {{'{a}': {default}, **kw}}",
    "kw = dict({a}={default}) | kw",
    "for k, v in {{'{a}': {default}}}.items(): kw.setdefault(k, v)",
    "kw['{a}'] = {default}",
    "kw.update({a}={default})",
    "kw['{b}'] = kw.pop('{a}', {default})",
    "if '{a}' in kw: kw['{b}'] = kw.pop('{a}')",
    "kw = {{k: v for k, v in kw.items() if k != '{a}'}}",
    "kw = {{k: v for k, v in kw.items() if k in ('{a}', '{b}')}}",
    "kw = {{k: v for k, v in kw.items() if v is not None}}",
    "for k in ('{a}', '{b}'): kw.pop(k, None)",
    "kw.copy().pop('{a}', None)",
]
HEADS = [("**kw", "")] * 3 + [("{a}={default}, **kw", "use({here}, {a})"), ("{a}={default}, **kw", "kw['{b}'] = {a}")]
CALLS = ["{beneath}(**kw)"] * 4 + [
    "{beneath}({a}=kw.pop('{a}', {default}), **kw)",
    "{beneath}({a}={default}, **kw)",
    "{beneath}(**kw); {beneath}({a}={default})",
]
BOTTOMS = [("", ""), ("", ""), (", **kw", ""), (", **kw", "if kw: raise TypeError(kw)"), (", **kw", "library(**kw)")]


class Maker:
    def __init__(self, seed):
        self.random = random.Random(seed)
        self.count = 0

    def fill(self, templates, helper, **more):
        self.count += 1
        a, b = self.random.sample(NAMES, 2)
        here = f"'{helper}', {self.count}"
        return [each.format(a=a, b=b, here=here, default=f"'d{self.count}'", **more) for each in templates]

    def chain(self, prefix):
        """Yields each helper's name and code, from the bottom up."""
        name = f"{prefix}_0"
        own = self.random.sample(NAMES, 3)
        catch_all, ending = self.random.choice(BOTTOMS)
        lines = [f"use('{name}', '{each}', {each})" for each in own] + [ending]
        yield name, definition(name, ", ".join(f"{each}='{prefix}{each}'" for each in own) + catch_all, lines)

        for layer in range(1, 4):
            beneath, name = name, f"{prefix}_{layer}"
            parameters, *lines = self.fill(self.random.choice(HEADS), name)
            for step in self.random.choices(STEPS, k=self.random.randrange(3)):
                lines += self.fill([step], name)
            yield name, definition(name, parameters, lines + self.fill([self.random.choice(CALLS)], name, beneath=beneath))


def definition(name, parameters, lines):
    return f"def {name}({parameters}):\n" + "".join(f"    {line}\n" for line in lines if line)


class Python:
    """Runs the helpers."""

    def __init__(self, code):
        self.uses, self.library_calls = [], 0
        self.scope = {"use": lambda *use: self.uses.append(use), "library": self.library}
        exec(code, self.scope)

    def library(self, **options):
        self.library_calls += 1
        self.uses += [("library", (self.library_calls, name), value) for name, value in options.items()]

    def call(self, helper, names, blank=()):
        """Returns each use of a value, or None if the call raises. Each option's value is its name, unless `blank` has it."""
        self.uses, self.library_calls = [], 0
        try:
            self.scope[helper](**{name: name for name in names}, **dict(blank))
        except TypeError:
            return None
        return self.uses


def read_report(text):
    """Returns each helper's rows as (option, defaults, users), the incomplete helpers, and each line's findings."""
    rows, incomplete, findings = {}, set(), {}
    for line in text.splitlines():
        if found := re.match(r"page\.py:(\d+): ([a-z ]+): .*?'(\w+)'", line):
            findings.setdefault(int(found[1]), []).append((found[2], found[3]))
        elif found := re.match(r"(\w+) \(helpers", line):
            helper = found[1]
            rows[helper] = []
            if line.endswith("INCOMPLETE"):
                incomplete.add(helper)
        elif found := re.fullmatch(r"  ([a-z]+)  +(.*?)  +(.*)", line):
            defaults = {each for each in found[2].split(" or ") if not each.startswith("(the value of")}
            rows[helper].append((found[1], defaults, set(re.findall(r"h\d+_\d|library", found[3]))))
    return rows, incomplete, findings


def list_mistakes(python, helper, rows, is_incomplete):
    reaches_library = any(use[2] == STRANGER for use in python.call(helper, [STRANGER]) or [])
    if reaches_library != is_incomplete:
        yield f"incomplete should be {reaches_library}"

    for name in NAMES:
        # An option, or a default, may only take effect once another option is None or empty.
        blanks = [{other: value} for other in NAMES if other != name for value in (None, "")]
        calls = [python.call(helper, [name], blank) for blank in [{}, *blanks]]
        places = [use[:2] for uses in calls for use in uses or [] if use[2] == name]
        own_rows = [row for row in rows if row[0] == name]

        # Unknown code is only named if nothing else uses the option.
        users = {user for user, _ in places}
        users = users - {"library"} or users
        if is_incomplete and users == {"library"} and not own_rows and values_at(python.call(helper, []), places) == {"(unset)"}:
            continue  # It's one of the options that the list says it may lack.
        if {user for row in own_rows for user in row[2]} != users:
            yield f"{name} is really used by {users}, not {own_rows}"

        for user in users:
            own_places = [place for place in places if place[0] == user]
            real = values_at(python.call(helper, []), own_places)
            others = (python.call(helper, [], blank) for blank in blanks)
            possible = real.union(*(values_at(uses, own_places) for uses in others if uses))
            shown = {default for row in own_rows if user in row[2] for default in row[1]}
            if not real <= shown <= possible:
                yield f"in {user}, {name} really defaults to {real}, not {shown}"


def values_at(uses, places):
    """Takes the first use at each place, since a later call may reach it without the option."""
    values = {use[:2]: repr(use[2]) for use in reversed(uses)}
    return {values.get(place, "(unset)") for place in places}


def call_mistakes(python, helper, names, findings, is_incomplete):
    uses = python.call(helper, names)
    blamed = {name for _, name in findings}
    if is_incomplete and any(kind == "misspelled" for kind, _ in findings):
        yield f"{names}: a spelling is condemned"
    if uses is None:
        if not findings:
            yield f"{names} raises, and isn't reported"
    elif blamed != (idle := set(names) - {use[2] for use in uses}):
        yield f"{names}: {idle} have no effect, but it reports {findings}"


def main(seed):
    maker = Maker(seed)
    chains = [dict(maker.chain(f"h{number}")) for number in range(CHAINS)]
    code = "def take(options, name, default):\n    return options.pop(name, default)\n"
    code += "".join(text for chain in chains for text in chain.values())
    python = Python(code)

    # A wrapper that breaks by itself has no options to compare.
    helpers = {name: chain for chain in chains for name in chain if python.call(name, []) is not None}
    calls = [(name, maker.random.sample([*NAMES, STRANGER], count)) for name in helpers for count in (1, 2, 3)]
    with open("helpers.py", "w") as file:
        file.write(code)
    with open("page.py", "w") as file:
        file.write("from helpers import *\n")
        file.writelines(f"{name}({', '.join(f'{each}={each!r}' for each in names)})\n" for name, names in calls)

    run = subprocess.run([os.environ["PROGRAM"], "helpers.py", "page.py"], capture_output=True, text=True)
    assert (run.returncode, run.stderr) == (1, ""), (run.returncode, run.stderr)
    rows, incomplete, findings = read_report(run.stdout)
    assert len(helpers) > CHAINS * 2 and incomplete and len(findings) > CHAINS

    mistakes = [(name, each) for name in helpers for each in list_mistakes(python, name, rows[name], name in incomplete)]
    for line, (name, names) in enumerate(calls, 2):
        mistakes += [(name, each) for each in call_mistakes(python, name, names, findings.get(line, []), name in incomplete)]

    for name, mistake in sorted(mistakes, key=lambda each: each[0][-1])[:8]:
        print(f"{name}: {mistake}\n" + "".join(text for other, text in helpers[name].items() if other <= name))
    print(f"{len(mistakes)} mistakes about {len(helpers)} helpers and {len(calls)} calls")
    return 1 if mistakes else 0


sys.exit(main(sys.argv[1] if sys.argv[1:] else "1"))
