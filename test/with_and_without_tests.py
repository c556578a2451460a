#!/usr/bin/env python3
"""Writes each helper twice, with and without a test of one option, and checks that the test changes no answer.

The helpers are really run too, since the two answers could agree and both be wrong.
"""
import itertools
import re

from reports import Report, finish, function

PRELUDE = "UNSET = object()\ndef has(options, name): return name in options\ndef usual(): return 600\n"


def report(code, calls=()):
    """Returns each helper's list, and each call's findings."""
    page = "".join(f"{line}\n" for line in ["from helpers import *", *calls])
    run = Report({"helpers.py": code, "page.py": page}, "helpers.py", "page.py", exit_codes=[0, 1])
    assert run.exit_code == int(bool(run.findings))
    findings = [[] for _ in calls]
    for each in run.findings:
        findings[each.line - 2].append(each.text)
    return run.by_name, findings


class Python:
    """Runs the helpers. Each shows what it uses by calling `use`, and `maybe(n)` may go either way."""

    def __init__(self, code):
        self.scope = {"use": lambda value: self.used.append(value), "maybe": lambda n: self.choices[n], "same": lambda x: x}
        exec(code, self.scope)

    def pages(self, call):
        """Returns the values that a call uses, for each way that the maybes can go."""
        pages, compiled = [], compile(call, "page", "eval")
        for self.choices in itertools.product([False, True], repeat=3):
            self.used = []
            eval(compiled, self.scope)
            pages.append(["(unset)" if value is self.scope["UNSET"] else repr(value) for value in self.used])
        return pages


# A helper's parameters, its body with no test of width, and ways to write the same with one.
USERS = [
    ("width=None", "use(width)", [
        "if width is not None: use(width)",
        "if width: use(width)",
        "if None != width: use(width)",
        "if width not in (None, ''): use(width)",
        "if width is None: return\nuse(width)",
        "if not width: pass\nelse: use(width)",
        "return use(width) if width else ''",
        "return width and use(width)",
        "width is None or use(width)",
        "is_given = width is not None\nif is_given: use(width)",
        "if width is not None:\n    if width != 0: use(width)",
        "if width is None: note = 'none'\nuse(width)",
        "for _ in [1, 2]:\n    if width is None: continue\n    use(width)",
        "while width:\n    use(width)\n    break",
        "return [use(v) for k, v in {'width': width}.items() if v is not None]",
    ]),
    ("width=''", "if maybe(0): use(width)", [
        "if width and maybe(0): use(width)",
        "if maybe(0) and width != '': use(width)",
        "if not maybe(0): return\nif width: use(width)",
    ]),
    ("width=UNSET", "use(width)", ["if width is not UNSET: use(width)"]),
    ("width='auto'", "use(width)", ["if width != 'auto': use(width)"]),
    ("**kw", "use(kw.get('width'))", [
        "if kw.get('width'): use(kw['width'])",
        "if (width := kw.pop('width', None)) is not None: use(width)",
    ]),
    ("**kw", "use(kw.get('width', UNSET))", [
        "if 'width' in kw: use(kw['width'])",
        "if 'width' not in kw: return\nuse(kw.pop('width'))",
        "is_given = 'width' in kw\nif is_given: use(kw['width'])",
        "if has(kw, 'width'): use(kw['width'])",
        "try: use(kw['width'])\nexcept KeyError: pass",
        "for k in kw:\n    if k == 'width': use(kw[k])",
    ]),
    # Here the option is read twice, with different defaults.
    ("**kw", "use(kw.get('width', 0))\nuse(kw.pop('width', 'big'))", [
        "x = kw.get('width', 0)\nif x: use(x)\nuse(kw.pop('width', 'big'))",
        "y = kw.get('width', 'big')\nif kw.get('width', 0): use(kw['width'])\nuse(y)",
        "x = kw.get('width', 0)\nif x != 0: use(x)\nx = kw.get('width', 'big')\nif x: use(x)",
    ]),
    ("**kw", "use(kw.get('width', UNSET))\nuse(kw.get('width', 'big'))", [
        "if 'width' in kw: use(kw['width'])\nuse(kw.get('width', 'big'))",
        "try: use(kw['width'])\nexcept KeyError: pass\nuse(kw.get('width', 'big'))",
        "for k in kw:\n    if k == 'width': use(kw[k])\nuse(kw.get('width', 'big'))",
    ]),
    ("width=None", "other = width or 600\nuse(width)\nuse(other)", ["other = width or 600\nif width: use(width)\nuse(other)"]),
    # Here the empty value is replaced, always or sometimes.
    ("width=None", "if width is None: width = 600\nif maybe(0): use(width)", [
        "if width is None: width = 600\nif not maybe(0): return\nif width: use(width)",
        "if width is None: width = usual()\nif maybe(0): use(width)",
    ]),
    ("width=None", "use(width)\nuse(width or 600)", ["if width is not None: use(width)\nuse(width or 600)"]),
    ("width=None", "if width is None and maybe(0): width = 600\nuse(width)", [
        "if width is None and maybe(0): width = 600\nif width is not None: use(width)",
        "if width is None:\n    if not maybe(0): return\n    width = 600\nuse(width)",
    ]),
]
WRAPPERS = [
    "return BENEATH(**kw)",
    "kw.setdefault('width', N)\nreturn BENEATH(**kw)",
    "if maybe(N): kw.setdefault('width', N)\nreturn BENEATH(**kw)",
    "if maybe(N): return BENEATH(**{'width': N, **kw})\nreturn BENEATH(**kw)",
    "if maybe(N): return BENEATH(**kw)\nreturn BENEATH(**{'width': N, **kw})",
    "if kw.get('width') is None and maybe(N): kw['width'] = N\nreturn BENEATH(**kw)",
    "if 'wideN' in kw: kw['width'] = kw.pop('wideN')\nreturn BENEATH(**kw)",
    "if 'width' in kw: kw['width'] = same(kw['width'])\nreturn BENEATH(**kw)",
    "width = kw.pop('width', None)\nif width is not None: kw['width'] = width\nreturn BENEATH(**kw)",
    "width = kw.pop('width', UNSET)\nif width is not UNSET: return BENEATH(width=width, **kw)\nreturn BENEATH(**kw)",
]


def wrapped(name, parameters, body):
    """Returns the code of a helper under one and two layers of wrappers, by what each name adds to `name`."""
    code = {"": function(name, parameters, body.splitlines())}
    for depth in 1, 2:
        for beneath in [suffix for suffix in code if suffix.count("_") == depth - 1]:
            for at, wrapper in enumerate(WRAPPERS):
                text = re.sub(r"N\b", str(depth), wrapper).replace("BENEATH", name + beneath)
                code[f"{beneath}_{at}"] = function(f"{name}{beneath}_{at}", "**kw", text.splitlines())
    return code


def default_mistakes():
    families, pairs = {}, []
    for at, (parameters, plain, spellings) in enumerate(USERS):
        families[f"plain{at}"] = wrapped(f"plain{at}", parameters, plain)
        for number, body in enumerate(spellings):
            families[f"tested{at}x{number}"] = wrapped(f"tested{at}x{number}", parameters, body)
            pairs.append((f"plain{at}", f"tested{at}x{number}"))

    code = PRELUDE + "".join(text for family in families.values() for text in family.values())
    python, (lists, _) = Python(code), report(code)

    def defaults(helper):
        return [row.defaults for row in lists[helper].rows_of("width")]

    for plain, tested in pairs:
        for suffix in families[plain]:
            real = {value for page in python.pages(f"{plain}{suffix}()") for value in page}
            # A page may also give None under the option's second name, which a helper may then replace.
            aliases = [row.option for row in lists[plain + suffix].rows if row.option.startswith("wide")]
            blanks = [python.pages(f"{plain}{suffix}({alias}=None)") for alias in aliases]
            possible = real | {value for pages in blanks for page in pages for value in page if value != "None"}
            shown = {each for row in defaults(tested + suffix) for each in row if "the value of" not in each}
            layers = "".join(text for other, text in families[tested].items() if suffix.startswith(other))
            if not real <= shown <= possible:
                yield f"width really defaults to {real}, not {shown}\n{layers}"
            elif defaults(tested + suffix) != defaults(plain + suffix):
                yield f"{defaults(tested + suffix)} is {defaults(plain + suffix)} with no test\n{layers}"


# A wrapper's parameters, its body with no check of size, and ways to write the same with one. A body that doesn't end
# with a return goes on to `return BENEATH(**kw)`.
HANDING_ON = [
    ("size=None, **kw", "kw.setdefault('font', size)", [
        "if size is not None: kw.setdefault('font', size)",
        "if size: kw.setdefault('font', size)",
        "size and kw.setdefault('font', size)",
        "if size is not None and 'font' not in kw: kw['font'] = size",
        "if size is not None:\n    if 'font' not in kw: kw['font'] = size",
        "if size is None: pass\nelse: kw = {'font': size, **kw}",
        "if size is not None: kw = dict(font=size) | kw",
        "if size is not None: kw['font'] = kw.get('font', size)",
        "if size is None: return BENEATH(**kw)\nkw.setdefault('font', size)",
        "if size is not None: kw.setdefault('font', size)\nelse: kw.setdefault('font', 12)",
        "if size is None: size = 12\nkw.setdefault('font', size)",
        "kw.setdefault('font', size if size is not None else 12)",
        "kw.setdefault('font', size or 12)",
        "is_given = size is not None\nif is_given: kw.setdefault('font', size)",
        "if isinstance(size, int): kw.setdefault('font', size)",
        "if size is not None:\n    for k in ('font',): kw.setdefault(k, size)",
        "for k, v in [('font', size)]:\n    if v is None: continue\n    kw.setdefault(k, v)",
    ]),
    ("size=None, **kw", "kw['font'] = size", [
        "if size is not None: kw['font'] = size",
        "if size is not None: font = kw['font'] = size",
        "if size is not None: kw.update(font=size)",
        "if size is not None: kw.update({'font': size})",
        "if size is not None: kw |= {'font': size}",
        "if size is not None: kw = dict(kw, font=size)",
        "if size is not None:\n    kw = kw.copy()\n    kw['font'] = size",
        "if size is not None:\n    font = size\n    kw['font'] = font",
        "if size is not None: kw['font'] = size\nelse: kw['font'] = 12",
        "kw.update({'font': size} if size is not None else {})",
        "more = {}\nif size is not None: more = {'font': size}\nkw.update(more)",
    ]),
    ("size=None, **kw", "return BENEATH(font=size, **kw)", [
        "if size is not None: return BENEATH(font=size, **kw)",
        "if size is None: return BENEATH(**kw)\nreturn BENEATH(font=size, **kw)",
        "return BENEATH(font=size, **kw) if size is not None else BENEATH(**kw)",
        "if size is None: out = BENEATH(font=12, **kw)\nelse: out = BENEATH(font=size, **kw)\nreturn out",
        "if size is not None: return f'<p>{BENEATH(font=size, **kw)}'\nreturn f'<p>{BENEATH(**kw)}'",
        "if True:\n    if size is not None: return BENEATH(font=size, **kw)",
        "return BENEATH(**({'font': size} if size is not None else {}), **kw)",
    ]),
    ("**kw", "kw.setdefault('font', kw.pop('size', None))", [
        "if 'size' in kw: kw.setdefault('font', kw.pop('size'))",
        "if 'size' in kw:\n    size = kw.pop('size')\n    kw.setdefault('font', size)",
        "if 'size' in kw:\n    kw.setdefault('font', kw['size'])\n    del kw['size']",
        "if (size := kw.pop('size', None)) is not None: kw.setdefault('font', size)",
        "for old, new in [('size', 'font')]:\n    if old in kw: kw.setdefault(new, kw.pop(old))",
    ]),
]

# In each of these, giving size changes something else.
CHANGING = [
    "if size is not None:\n    kw.setdefault('font', size)\n    kw.setdefault('color', 'navy')",
    "if size is not None:\n    kw.setdefault('font', size)\n    use('big')",
    "if size is not None: kw.update(font=size, color='navy')",
    "if size is not None: kw.setdefault('font', size)\nelse: kw['color'] = 'navy'",
    "if size is not None: kw.setdefault('font', size)\nelif True: use('small')",
    "kw['color'] = 'navy'\nif size is not None: kw = {'font': size}",
    "kw['color'] = 'navy'\nif size is not None: kw['font'] = size\nelse: kw['font'] = kw.pop('color')",
    "if size is not None: return BENEATH(font=size, color='navy', **kw)",
    "if size is not None: return BENEATH(font=size, **kw)\nuse('small')",
    "if size is not None:\n    kw['font'] = size\n    return",
    "if size is not None: kw['font'] = size; n = 2 + 1\nelse: n = 2 - 1\nuse(n)",
    "color = 'navy'\nif size is not None and False: color = size\nelif size is None: color = 'pink'\nuse(color)",
    "is_given = size is not None\nif is_given: kw.setdefault('font', size)\nuse(is_given)",
    "is_given = size is not None\nif is_given: kw.setdefault('font', size)\nif is_given: use('big')",
    "size and use('big')",
    "if not size: kw.update(color=size)",
    "kw['color'] = 'navy' if size is not None else 'pink'",
    "more = {'font': size} if size is not None else {'color': 'navy'}\nkw.update(more)",
    "given = {'size': size}\nfor k in ('size',):\n    if given.get(k) is None: continue\n    use(k)",
]
BENEATH = {
    "uses": ("font=10, color='black', plain=False", "use(color)\nuse(font)"),
    "ignores": ("color='black', **kw", "use(color)"),
    "removes": ("**kw", "if 'font' in kw: del kw['font']\nuses(**kw)"),
    "overwrites": ("**kw", "kw['font'] = 20\nuses(**kw)"),
    "may_remove": ("plain=False, **kw", "if plain: kw.pop('font', None)\nuses(**kw)"),
}
ARGUMENTS = ["size=14", "size=number", "size=14, font=9", "size=14, plain=True", "size=number, plain=True"]


def swallowing_mistakes():
    helpers, twins = {}, {}

    def add(parameters, body, beneath):
        name = f"wrapper{len(helpers)}"
        if not body.splitlines()[-1].startswith("return"):
            body += "\nreturn BENEATH(**kw)"
        helpers[name] = function(name, parameters, body.replace("BENEATH", beneath).splitlines())
        return name

    for beneath in BENEATH:
        for parameters, plain, spellings in HANDING_ON:
            twin = add(parameters, plain, beneath)
            twins |= {add(parameters, body, beneath): twin for body in spellings}
        for body in CHANGING:
            add("size=None, **kw", body, beneath)

    code = PRELUDE + "number = int('14')\n"
    code += "".join(function(name, parameters, body.splitlines()) for name, (parameters, body) in BENEATH.items())
    code += "".join(helpers.values())
    calls = [(name, arguments) for name in helpers for arguments in ARGUMENTS]
    python, (lists, findings) = Python(code), report(code, [f"{name}({arguments})" for name, arguments in calls])

    # The first name in a finding is the option that it's about.
    found = {call: [each.replace(call[0], "f") for each in own if re.search(r"'(\w+)'", each)[1] == "size"]
             for call, own in zip(calls, findings)}

    def has_effect(name, arguments):
        others = arguments.partition(", ")[2]
        return python.pages(f"{name}({arguments})") != python.pages(f"{name}({others})")

    for name, text in helpers.items():
        is_swallowed = "size" in lists[name].names_after("Swallowed, with no effect")
        if is_swallowed == has_effect(name, "size=14"):
            yield f"size is listed as {'swallowed' if is_swallowed else 'working'}\n{text}"
        for arguments in ARGUMENTS:
            if name in twins and found[name, arguments] != (expected := found[twins[name], arguments]):
                yield f"({arguments}) gets {found[name, arguments]}, but {expected} with no check\n{text}"
            if "font" not in arguments and bool(found[name, arguments]) == has_effect(name, arguments):
                yield f"({arguments}) gets {found[name, arguments]}, which isn't what happens\n{text}"


finish([*default_mistakes(), *swallowing_mistakes()])
