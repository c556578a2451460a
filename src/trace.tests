import ./fixtures { function_named, project_of }

const base = "def base(text='', color='red'): return f'\{text} \{color}'"

// Says what becomes of the one option in a call of f, which is defined in `code` along with base.
fn fate_of(option: Str, code: Str, is_truthy: Bool? = none) -> Text {
  project = project_of([("helpers.py", "{base}\n{code}")])
  var keywords = Bundle()
  keywords.put(option, only(:given(Given {
    option,
    alias: option,
    known: values.Known { is_truthy },
  })))

  trace = run(project, :function(function_named(project, "f")), Arguments { keywords })

  var lines = List<Text>()
  for use in trace.uses {
    manner = if use.manner is :handed_to(receiver) { " to {receiver}" } else { "" }
    lines.push_unique("{project.function(use.user).name}.{use.given.alias}{manner}")
  }

  for clash in trace.clashes { lines.push("{clash.kind.name} in {clash.callee}") }
  if not trace.returns { lines.push("raises") }
  lines.join(", ")
}

test "an option is followed down through the layers" {
  code = "def g(*args, **kw): return base(*args, **kw)\ndef f(**kw): return g('Hi', **kw)"
  expect fate_of("color", code) == "base.color"
  expect fate_of("text", code) == "twice in base, raises"
  expect fate_of("size", code) == "unexpected in base, raises"
}

test "a named parameter takes an option out of the bundle" {
  expect fate_of("color", "def f(color=1, **kw): return color + base(**kw)") == "f.color"
  expect fate_of("color", "def f(color=1, **kw): return base(**kw)") == ""
  expect fate_of("color", "def f(color=1, /, **kw): return color + base(**kw)") == "base.color"
}

test "a value that's passed on is followed under its new name" {
  expect fate_of("tint", "def f(tint): return base(color=tint)") == "base.color"
  expect fate_of("label", "def f(label, **kw): return base(label, **kw)") == "base.text"
  expect fate_of("label", "def f(label): return base(label)") == "f.label"
  expect fate_of("tint", "def f(tint): a, b = 1, tint; return base(color=b)") == "base.color"
}

test "a keyword that the wrapper also passes is supplied twice" {
  expect fate_of("color", "def f(**kw): return base(color='blue', **kw)") == "twice in base, raises"
  expect fate_of("color", "def f(**kw): return lib(**kw, color='blue')") == "twice in lib, raises"
}

test "a bundle that can't be followed says where it went" {
  expect fate_of("a", "def f(**kw): requests.get(**kw)") == "f.a to requests.get"
  expect fate_of("a", "def f(**kw): return kw") == "f.a to the caller of f"
  expect fate_of("a", "def f(**kw): page.options = kw") == "f.a to an attribute or a global"
  expect fate_of("a", "def f(**kw): return [kw]") == "f.a to [kw]"
}

test "a dictionary can be handed to a function, and returned from one" {
  expect fate_of("color", "def g(options): return base(**options)\ndef f(**kw): return g(kw)")
    == "base.color"
  expect fate_of("color", "def g(**kw): return kw\ndef f(**kw): return base(**g(**kw))")
    == "base.color"
}

test "recursion ends" {
  expect fate_of("color", "def f(**kw): f(**kw); base(**kw)") == "base.color"
  expect fate_of("a", "def f(n=0, **kw): f(n=(n, n), **kw)") == "f.a to f (too tangled to follow)"
}

test "layers that each call the next twice don't take exponential time" {
  var code = "def f(**kw): g0(**kw)\ndef g60(**kw): base(**kw)\n"
  for n in 0..60 { code.add("def g{n}(**kw): g{n + 1}(**kw); g{n + 1}(**kw)\n") }
  expect fate_of("color", code) == "base.color"
}

// The same, where `lines` are the body of `f(**kw)`.
fn fate_in(option: Str, lines: Str, is_truthy: Bool? = none) -> Text {
  fate_of(option, "def f(**kw):\n  {lines.replace("\n", "\n  ")}", is_truthy)
}

test "an option that's removed doesn't reach the helper beneath" {
  removal = each("kw.pop('color')", "kw.pop('color', None)", "del kw['color']", "kw.clear()")
  expect fate_in("color", "{removal}\nreturn base(**kw)") == ""
  expect fate_in("color", "c = kw.pop('color')\nreturn c + base(**kw)") == "f.color"
}

test "an option that's only looked at reaches it too" {
  look =
    each("kw.get('color')", "kw['color']", "kw.setdefault('color', 1)", "dict(kw).pop('color')")
  expect fate_in("color", "c = {look}\nreturn c + base(**kw)") == "f.color, base.color"
}

test "a rename moves an option, and overwrites what had that name" {
  lines = "kw['color'] = kw.pop('colour', 'blue')\nreturn base(**kw)"
  expect fate_in("colour", lines) == "base.color"
  expect fate_in("color", lines) == ""
}

test "in a merge, the later entry wins" {
  beneath = each(
    `{'color': 1, **kw}`,
    `{'color': 1} | kw`,
    `dict({'color': 1}, **kw)`,
    "kw.copy()",
    "copy.deepcopy(kw)",
  )
  expect fate_in("color", "import copy\nreturn base(**({beneath}))") == "base.color"

  above = each(
    `kw = {**kw, 'color': 1}`,
    `kw |= {'color': 1}`,
    "kw.update(color=1)",
    "kw = dict(kw, color=1)",
  )
  expect fate_in("color", "{above}\nreturn base(**kw)") == ""
}

test "a change is seen through every name for the dictionary, but not in a copy" {
  expect fate_in("color", "same = kw\nsame.pop('color')\nbase(**kw)") == ""
  expect fate_in("color", "other = kw.copy()\nother.pop('color')\nbase(**kw)") == "base.color"

  take_out = "def take(options, key): return options.pop(key, 0)\n"
  expect fate_of("color", "{take_out}def f(**kw): return take(kw, 'color') + base(**kw)")
    == "f.color"
  expect fate_of("color", "def g(**kw): del kw['color']\ndef f(**kw): g(**kw); base(**kw)")
    == "base.color"
}

test "a missing key raises" {
  expect fate_in("color", "kw['size']\nbase(**kw)") == "raises"
}

test "a key that's worked out as the code runs may be any option" {
  expect fate_in("a", "return kw.get(pick())") == "f.a to kw.get(pick())"
  expect fate_in("a", "kw.popitem()") == "f.a to kw.popitem"
}

test "a table of helpers leads to each of them" {
  kinds = "def g(color): str(color)\nKINDS = \{'a': base, 'b': g}\n"
  expect fate_of("color", "{kinds}def f(**kw): KINDS[pick()](**kw)") == "base.color, g.color"
}

test "unknown code sees what's added to a dictionary that it already holds" {
  expect fate_in("a", "held = \{}\nregister(held)\nheld['a'] = kw.pop('a')") == "f.a to register"
}

test "an empty table is unknown code" {
  expect fate_of("a", "KINDS = \{}\ndef f(**kw): KINDS[pick()](**kw)") == "f.a to KINDS[pick()]"
}

test "a branch that can't be taken isn't followed" {
  condition = each(
    "'color' in kw",
    "kw",
    "kw.get('color', 1) is not MISSING",
    "not ('size' in kw or 0)",
    "'a' in ['a', 'b']",
  )
  code = "MISSING = object()\ndef f(**kw):\n  if {condition}: return base(**kw)\n  return lib(**kw)"
  expect fate_of("color", code).trim_prefix("f.color, ") == "base.color"
}

test "every branch that can be taken is" {
  choice = each(
    "if a(): base(**kw)\nelif b(): lib(**kw)",
    "base(**kw) if a() else lib(**kw)",
    "a() and base(**kw) or lib(**kw)",
    "(base if a() else lib)(**kw)",
    "match a():\n  case 1: base(**kw)\n  case _: lib(**kw)",
    "with a() as b: base(**kw)\nlib(**kw)",
  )
  expect fate_in("color", choice).starts_with("base.color, f.color to ")
}

test "leftovers may be refused by hand" {
  refusal = each("if kw: raise TypeError(kw)", "assert not kw")
  expect fate_in("a", "str(kw.pop('color', 1))\n{refusal}") == "raises"
  expect fate_in("color", "str(kw.pop('color', 1))\n{refusal}") == "f.color"
}

test "a test that only drops or moves an option doesn't use it" {
  tidying = each("del kw['a']", "kw.pop('a')", "kw['b'] = kw.pop('a')")
  expect fate_in("a", "if 'a' in kw: {tidying}") == ""
  expect fate_in("a", "if 'a' in kw: {tidying}; show()") == "f.a"
  expect fate_in("a", "if 'a' in kw: del kw['a']; kw.pop('c', 0)") == "f.a"
}

test "a removal holds for whichever dictionary a variable names" {
  choice = each("if a(): kw = dict(kw)", "kw = dict(kw) if a() else kw", "kw = kw or \{}")
  expect fate_in("color", "{choice}\nkw.pop('color')\nbase(**kw)") == ""
}

test "a loop over names removes each of them" {
  lines = "for name in ['size', 'color']: kw.pop(name, None)\nbase(**kw)"
  expect fate_in(each("size", "color"), lines) == ""
  expect fate_in("text", lines) == "base.text"
}

test "a filter drops the options that it names" {
  filter = each(
    `rest = {k: v for k, v in kw.items() if k not in ('color', 'b')}`,
    `rest = {k: kw[k] for k in kw if k == 'text'}`,
    "rest = dict((k, v) for k, v in sorted(kw.items()) if not k.startswith(('co', 'x')))",
    "rest = \{}\nfor k, v in kw.items():\n  if k in \{'color': 1}: continue\n  rest[k] = v",
    "rest = kw\nfor k in list(kw):\n  if k.endswith('or'): del kw[k]",
  )
  expect fate_in("color", "{filter}\nbase(**rest)") == ""
  expect fate_in("text", "{filter}\nbase(**rest)") == "base.text"
}

test "a loop may use an entry's value, or only its key" {
  expect fate_in("a", "return ' '.join(f'\{v}' for v in kw.values())") == "f.a"
  expect fate_in("a", "return [k for k, v in kw.items() if v]") == "f.a"
  expect fate_in("a", "for k in kw:\n  if k == 'a': show()") == "f.a"
  expect fate_in("b", "for k in kw:\n  if k == 'a': show()") == ""
}

test "a value is followed however many times round a loop it takes" {
  start = each("while more():", "for _ in things():")
  expect fate_in("tint", "a = b = c = 0\n{start}\n  a = b; b = c; c = kw['tint']\nbase(color=a)")
    == "base.color"
}

test "break, continue and else go where they do in Python" {
  expect fate_in("color", "for n in (1, 2):\n  break\nelse: del kw['color']\nbase(**kw)")
    == "base.color"
  expect fate_in(
    "color",
    "for n in (1, 2):\n  continue\n  lib(**kw)\nelse: del kw['color']\nbase(**kw)",
  ) == ""
  expect fate_in("color", "while True:\n  kw.clear()\n  if done(): break\nbase(**kw)") == ""
}

test "a handler for a missing key isn't reached if the option is there" {
  expect fate_in("color", "try: c = kw.pop('color')\nexcept KeyError: c = 1\nc + base(**kw)")
    == "f.color"
  expect fate_in("color", "try: c = text.join(kw.pop('color'))\nexcept KeyError: pass\nbase(**kw)")
    == "f.color"
  expect fate_in("color", "with contextlib.suppress(KeyError): del kw['color']\nbase(**kw)") == ""

  code = """
    def take(options): return options.pop('color')
    def f(**kw):
      try: str(take(kw))
      except KeyError: pass
      base(**kw)
    """
  expect fate_of("color", code) == "f.color"
}

test "any other handler may be reached, and so may a finally" {
  body = each("fetch()", "return page.title", "import markdown", "raise Stop", "base(size=1)")
  expect fate_in("color", "try: {body}\nexcept Exception as e: base(**kw)") == "base.color"
  expect fate_in("color", "try: {body}\nfinally: base(**kw)").starts_with("base.color")
}

// Lists the keywords that each call of base is sure to have, or with a ?, may have.
fn calls_on(page: Str) -> List<Text> {
  project = project_of([("page.py", "from helpers import base\n{page}"), ("helpers.py", base)])
  var found = List<Text>()
  for index in 0..project.files[0].module.functions.size {
    for call in calls_in(project, FunctionId { file: 0, index }).known {
      keys = call.arguments.keywords.entries.filter_map((key, value) => {
        if not value.may_be_present() {
          none
        } else if value.may_be_absent() {
          "{key}?"
        } else {
          "{key}"
        }
      })

      found.push_unique((keys + call.repeated).join(" "))
    }
  }

  found
}

test "a page's calls are found wherever they are" {
  page = each(
    "base(a=1)",
    "print(f'\{[base(a=n) for n in range(3)]}')",
    "def page(x=base(a=1)): pass",
    "def page():\n  def part(): return base(a=1)",
    "def page():\n  import helpers as h\n  yield h.base(a=1)",
    "class Page:\n  def base(self): return base(a=1)",
    "class Page: top = base(a=1)",
    "show(lambda: base(a=1))",
    "DEBUG = False\nif DEBUG: base(a=1)",
    "False and base(a=1)",
    "try: go()\nexcept KeyError: base(a=1)",
  )
  expect calls_on(page) == ["a"]
}

test "a name that hides a helper isn't mistaken for it" {
  page = each(
    "def page(base): base(a=1)",
    "def page(base): return lambda: base(a=1)",
    "[base(a=1) for base in things]",
    "[lambda: base(a=1) for base in things]",
    "page.base(a=1)",
  )
  expect calls_on(page) == []
}

test "a page's own dictionaries are followed" {
  expect calls_on("look = \{'a': 1, 'b': 2}\ndel look['b']\nif x(): look['c'] = 3\nbase(**look)")
    == ["a c?"]
  expect calls_on("LOOK = \{'a': 1}\ndef page(): base(**LOOK)") == ["a"]
  expect calls_on("base(a=1, **\{'a': 2})\nbase(b=1, b=2)") == ["a a", "b b"]
}

test "a test that only fills in a default doesn't use the option" {
  filling = each(
    "if 'a' not in kw: kw['a'] = 1",
    "if kw.get('a') is None: kw['a'] = 1",
    "kw['a'] = kw.get('a') or 1",
    "a = kw.pop('a', None)\nif not a: a = 1",
  )
  expect fate_in("a", filling, is_truthy: true) == ""

  deciding =
    each("if kw.pop('a'): kw['a'] = 1", "if 'a' not in kw: kw['b'] = 1", "kw['a'] or warn()")
  expect fate_in("a", deciding, is_truthy: true) == "f.a"
}

test "a check that only hands an option on doesn't use it, wherever it's written" {
  handing = each(
    "def f(**kw):\n  if 'a' in kw: kw.setdefault('b', kw.pop('a'))",
    "def g(b=1, c=2, **kw): pass\ndef f(a=None, **kw): g(0, a, **kw) if a else g(0, **kw)",
    "def g(kw):\n  if 'a' not in kw: return\n  kw.update(b=kw['a'])\ndef f(**kw): g(kw)",
    "def g(kw):\n  if 'a' in kw: return kw['a']\n  return 1\ndef f(**kw): kw['b'] = g(kw)",
    "def f(**kw):\n  rest = \{}\n  for k, v in kw.items():\n    if k != 'a': rest[k] = str(v)",
  )
  expect fate_of("a", handing, is_truthy: true) == ""
}

test "two sides that only differ beyond the source that's kept aren't the same" {
  long = "'{"x".repeat(70)}' < n"
  lines = "if 'a' in kw: kw['b'] = kw['a']; show({long} < 1)\nelse: show({long} < 2)"
  expect fate_in("a", lines) == "f.a"
}

test "a loop that walks up a library's objects ends" {
  lines = "node = site.here\nwhile node.parent: node = node.parent\nbase(**kw)"
  expect fate_in("color", lines) == "base.color"
}

test "a loop ends whatever it makes of its own variable" {
  start = each("site.here", "kw.get('a')", "base", "\{}", "(1, 2)")
  step =
    each("x.up", "x.left if x.up else x.right", "x[0]", "x()", "(x, 1)", "\{'in': x}", "x or x.up")
  expect fate_in("color", "x = {start}\nwhile more(): x = {step}\nbase(**kw)") == "base.color"
}

test "whatever a loop does on an option's turn is a use of the option" {
  skipping = each(
    "if k != 'a': continue",
    "if k not in ('a', 'b'): continue",
    "if k == 'b': continue",
    "pass",
  )
  effect = each(
    "out += '<strong>'",
    "out = '<strong>'",
    "look['weight'] = 700",
    "look[k] = True",
    "kw2.pop('color')",
    "parts.append('<strong>')",
    "_ = show()",
    "page.is_bold = True",
    "for n in (1, 2): out += '<strong>'",
    "if late(): return 1",
    "break",
  )
  start = "out, look, kw2 = '', \{}, \{'color': 1}\nfor k in kw:"
  expect fate_in("a", "{start}\n  {skipping}\n  {effect}") == "f.a"
  expect fate_in("c", "{start}\n  if k != 'a': continue\n  {effect}") == ""
  expect fate_in("a", "return ['<strong>' for k in kw if k == 'a']") == "f.a"
}

test "a loop that only hands an option on, or drops it, doesn't use it" {
  moving = each(
    "rest[k] = v",
    "rest[k] = v or 'none'",
    "rest |= \{k: v}",
    "rest = \{**rest, k: v}",
    "rest.setdefault(k, kw.pop(k))",
    "name = \{'a': 'b'}.get(k, k)\n  rest[name] = v",
    "k, spare = 'b', 1\n  rest[k] = v",
    "last = v",
    "del kw[k]",
  )
  start = "rest, last, k = \{}, None, None\nfor k, v in list(kw.items()):"
  expect fate_in("a", "{start}\n  if k != 'a': continue\n  {moving}", is_truthy: true) == ""
}

test "an option that's stored in any part of a global, by any route, can't be followed" {
  reaching = each("SITE['page']", "dict(SITE)['page']", "section(SITE)", "[*SITE.values()][0]")
  storing = each("t.update(kw)", "t['b'] = kw['a']", "t |= kw", "store(kw, t)")
  code = """
    SITE = \{'page': \{}}
    def section(site): return site['page']
    def store(options, into): into.update(options)
    def f(**kw):
      t = {reaching}
      {storing}
    """
  expect fate_of("a", code) != ""
}

test "a change to part of a deep copy isn't seen in the original, but one to a shallow copy's is" {
  (wrapped, part) = each(
    ("\{'in': kw}", "['in']"),
    ("\{'in': \{'in': kw}}", "['in']['in']"),
    ("\{'in': kw, 'too': kw}", "['too']"),
  )
  lines = "import copy\ncopy.COPY({wrapped}){part}.pop('color')\nbase(**kw)"
  expect fate_in("color", lines.replace("COPY", "deepcopy")) == "base.color"
  expect fate_in("color", lines.replace("COPY", "copy")) == ""
}

test "a deep copy of a global, or of a dictionary that holds itself, is followed" {
  code = """
    import copy
    SITE = \{'page': \{}}
    def f(**kw):
      site = copy.deepcopy(SITE)
      site['all'] = site
      page = copy.deepcopy(site)['all']['page']
      page.update(kw)
      base(**page)
    """
  expect fate_of("color", code) == "base.color"
}

test "each row of a page's table only gets to the calls that it really can" {
  choosing = each(
    "if kind == 'a': A\nelse: B",
    "if kind != 'a': B\nelif kind == 'a': A",
    "if 'a' in look: A\nelse: B",
    "if kind == 'a':\n  A\n  continue\nB",
    "A if kind == 'a' else B",
    "kind == 'a' and A\nkind == 'a' or B",
    "show(kind == 'a' and A, kind == 'b' and B)",
    "if OFF and kind == 'a': A\nif kind == 'b' and OFF: B",
    "if OFF:\n  if kind == 'a': A\n  else: B",
    "if kind == 'a': look['x'] = 1\nelse: look['y'] = 1\nbase(**look)",
  )
  body = choosing.replace("A", "base(**look, x=1)").replace("B", "base(**look, y=1)")
  page = "OFF = False\nfor kind, look in (('a', \{'a': 1}), ('b', \{'b': 1})):\n  {body.replace("\n", "\n  ")}"
  expect calls_on(page).sorted() == ["a x", "b y"]
}

test "a page's calls are found however they're switched off" {
  switch =
    each("if OFF:", "if not OFF: pass\nelse:", "while OFF:", "for _ in EMPTY:", "for _ in ():")
  inner = each("", "if OFF: ", "OFF and ", "for _ in []: ")
  expect calls_on("OFF = False\nEMPTY = []\n{switch}\n  {inner}base(a=1)") == ["a"]
}

test "an option that a finally takes out doesn't reach the helper beneath" {
  code = """
    def take(options):
      try: return options['color']
      finally: del options['color']
    def f(**kw): return take(kw) + base(**kw)
    """
  expect fate_of("color", code) == "f.color"
}

test "an option that a try takes out doesn't reach the helper beneath, whatever it catches" {
  expect fate_in("color", "try: c = kw.pop('color')\nexcept Exception: c = 1\nc + base(**kw)")
    == "f.color"
}

test "an option that only a handler uses is used" {
  expect fate_in("a", "try:\n  x = kw.pop('a')\n  n = 1 / total\nexcept ZeroDivisionError: str(x)")
    == "f.a"
}

test "what a finally does holds however its try is left" {
  leaving = each(
    "try: pass",
    "try: return",
    "try: break",
    "try: continue",
    "try: raise Stop",
    "try: fetch()",
    "try: fetch()\n    except Stop: return",
    "try: raise Stop\n    except Stop: raise Other",
    "try: pass\n    except KeyError: pass\n    else: raise Other",
  )
  code = """
    def take(options):
      for _ in (1,):
        {leaving}
        finally: str(options.pop('color'))
    def f(**kw):
      try: take(kw)
      except KeyError: pass
      base(**kw)
    """
  expect fate_of("color", code) == "take.color"
}

test "a handler gets the options as they are when something fails" {
  catching = each("except:", "except Exception:", "except (KeyError, AttributeError):")
  failing = each(
    "fetch()",
    "n = 1 / total",
    "n = page.title",
    "import markdown",
    "n = len(page)",
    "n = FORM % page",
  )
  taking = each("x = kw.pop('color')", "x = kw.pop('color', 1)")
  expect fate_in("color", "try:\n  {taking}\n  {failing}\n{catching} str(x)\nbase(**kw)")
    == "f.color"
  expect fate_in("color", "try:\n  {failing}\n  {taking}\n{catching} base(**kw)") == "base.color"
}

test "filling in a template may raise a KeyError" {
  expect fate_in("color", "try: return FORM % page\nexcept KeyError: return base(**kw)")
    == "base.color"
}
