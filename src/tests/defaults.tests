// Which default takes effect, when the code tests an option or has a second name for it.
import server/scenarios { CommandResult }
import ../listing { options_in, options_of }
import ../main { run_among }

test "a default that's filled in by a test is the one that's shown" {
  filling = each(
    "if 'color' not in kw: kw['color'] = 'blue'",
    "if kw.get('color') is None: kw['color'] = 'blue'",
    "if not kw.get('color'): kw['color'] = 'blue'",
    "kw['color'] = kw.get('color') or 'blue'",
    "c = kw.pop('color', None)\nif c is None: c = 'blue'\nkw['color'] = c",
    "c = kw.pop('color', '')\nkw.update(color=c if c else 'blue')",
    "if (c := kw.get('color')) is None: return base(color='blue')",
  )
  expect options_in("{filling}\nreturn base(**kw)") == "color 'blue' by base, others refused"
}

test "an option that's only passed on if it's given has the default beneath" {
  passing =
    each("if color is not None: kw['color'] = color", "if color: return base(color=color, **kw)")
  expect options_of("def f(color=None, **kw):\n  {passing}\n  return base(**kw)")
    == "color 'red' by base, others refused"
}

test "an alias and its option share a default" {
  expect options_in("if 'colour' in kw: kw['color'] = kw.pop('colour')\nreturn base(**kw)")
    == "color 'red'|<colour> by base, colour 'red'|<color> by base, others refused"
}

test "a flag is used by the function that tests it, and may change another default" {
  lines = "if kw.pop('dark', False): kw.setdefault('color', 'white')\n"
  expect options_in(lines + "return base(**kw)")
    == "color 'white'|'red' by base, dark False by f, others refused"
  expect options_in(lines + "if 'color' not in kw: kw['color'] = 'blue'\nreturn base(**kw)")
    == "color 'blue'|'white' by base, dark False by f, others refused"
}

test "an option that's only used if it's given has the default that the test sees" {
  expect options_of("def f(icon=None):\n  if icon: draw(icon)") == "icon None by f, others refused"
  expect options_in("if 'icon' in kw: draw(kw['icon'])") == "icon unset by f, others swallowed"
}

test "a test with a default of its own has a row" {
  expect options_in("if kw.get('color', True): show()\nreturn base(**kw)")
    == "color 'red' by base & True by f, others refused"
}

test "two tests of one option agree, so what one consumes the other can't pass on" {
  code = """
    def f(own=False, **kw):
      if own: draw(kw.pop('color', 'blue'))
      if own: base(**kw)
    """
  expect options_of(code) == "color 'blue' by f, own False by f, others refused"
}

test "a default may be set by a handler" {
  lines = "try: c = kw.pop('color')\nexcept KeyError: c = 'blue'\nreturn base(color=c, **kw)"
  expect options_in(lines) == "color 'blue' by base, others refused"
}

test "a local that a nested function sets has no known default" {
  lines = "c = 'blue'\ndef pick():\n  nonlocal c\n  c = 'pink'\npick()\nkw.setdefault('color', c)\nbase(**kw)"
  expect options_in(lines) == "color c by base, others refused"
}

test "a value that has been tested for None isn't None afterward" {
  lines = "if kw.get('tint') is None: kw['tint'] = 'blue'\nc = kw.pop('tint')\nif c is not None: kw['color'] = c"
  expect options_in("{lines}\nbase(**kw)") == "color swallowed, tint 'blue' by base, others refused"
}

test "what a filter drops can't decide anything beneath it" {
  beneath = "def g(mode='on', **kw):\n  if mode is not None: kw['color'] = mode\n  base(**kw)\n"
  filter = each("k != 'mode'", "k in ('color', 'x')", "v is not None")
  expect options_of("{beneath}def f(**kw): g(**\{k: v for k, v in kw.items() if {filter}})")
    .starts_with("color swallowed")
}

test "an option may be a dictionary that the wrapper adds to" {
  lines = "style = kw.pop('style', \{})\nstyle['color'] = kw.pop('color', 'blue')\nuse(f'\{style}')"
  expect options_in(lines) == "color 'blue' by f, style \{} by f, others swallowed"
}

test "a sentinel isn't shown as a default" {
  expect options_of("NO = object()\ndef f(icon=NO):\n  if icon is not NO: draw(icon)")
    == "icon unset by f, others refused"
}

test "each user has the default that its own test turns away" {
  users = "def g(a=None):\n  if a: draw(a)\ndef h(a=''):\n  if a: draw(a)\n"
  expect options_of("{users}def f(**kw): g(**kw); h(**kw)")
    == "a None by g & '' by h, others refused"
}

test "an empty value isn't a default if it's replaced, or makes the call raise" {
  helper = each(
    "def g(a=None):\n  if a is None: raise Stop\n  draw(a)",
    "def g(**kw): draw(kw['a'])",
    "def g(**kw):\n  if 'a' in kw: note()\n  is_late = time() is None\n  draw(kw['a'])",
    "def g(a=None):\n  if a is None: a = 1\n  if shown(): draw(a)",
    "def fill(kw):\n  if 'a' not in kw: kw['a'] = 1; return\ndef g(**kw): fill(kw); draw(kw['a'])",
  )
  expect options_of("{helper}\ndef f(**kw):\n  if big(): kw.setdefault('a', 1)\n  g(**kw)")
    .starts_with("a 1 by g, others")
}

test "a wrapper's empty default is shown if the helper beneath has none" {
  tag = "def tag(**attrs): return [f'\{k}=\{v}' for k, v in attrs.items()]\n"
  wrapper = "def f(id=None, **kw):\n  if id is not None: "
  passing = each("kw.setdefault('id', id)", "return tag(id=id, **kw)")
  expect options_of("{tag}{wrapper}{passing}\n  return tag(**kw)") == "id None by tag, others taken"
  expect options_of("{tag}{wrapper}kw['id'] = id\n  return tag(**kw)")
    == "id unset by tag, others taken"
}

test "a flag whose name is written out has the defaults that its test sees" {
  flags = "def g(**kw): return [k for k, v in kw.items() if v]\n"
  expect options_of(
    "{flags}def f(big=False, **kw):\n  if late(): kw['big'] = True\n  g(**\{'big': big, **kw})"
  ) == "big True|False by g, others taken"
}

test "an empty value that's always replaced isn't shown for missing a check of the real ones" {
  helper = each(
    "def g(a=None):\n  if a is None: a = 600\n  elif a > 999: raise Stop\n  draw(a)",
    "def g(a=None):\n  if a is None: a = 600\n  else: check(a)\n  draw(a)",
    "def g(a=None):\n  if a is not None and a < 0: raise Stop\n  if a is None: a = 600\n  draw(a)",
    "def g(**kw):\n  if kw.get('a') is None: kw['a'] = 600\n  else: check(kw['a'])\n  draw(kw['a'])",
  )
  expect options_of("{helper}\ndef f(**kw):\n  if big(): kw.setdefault('a', 1)\n  g(**kw)")
    .starts_with("a 1|600 by g, others")
}

test "a second read of an option doesn't hide the default that the first one's test turns away" {
  first = each(
    "x = kw.get('size', 0)\nif x: out += f'\{x}'",
    "x = kw.get('size', 0)\nif x != 0:\n  if shown(): out += f'\{x}'\nelse: out += 'none'",
    "x = kw.get('size', 0)\nout += x and f'\{x}'",
    "if kw.get('size', 0):\n  x = kw['size']\n  out += f'\{x}'",
  )
  second = each(
    "out += kw.pop('size', 'big')",
    "x = kw.pop('size', 'big')\nif x: out += x",
    "kw.setdefault('size', 'big')\nout += kw['size']",
    "out += earlier",
  )
  expect options_in("out = ''\nearlier = kw.get('size') or 'big'\n{first}\n{second}\nreturn out")
    == "size 0|'big' by f, others swallowed"
}

test "an empty value is still replaced if the test decides what the next use gets" {
  filling = each(
    "a = kw.get('a')\nif a is None: w = 600\nelse: check(a); w = a",
    "if 'a' in kw: check(kw['a'])\nelse: kw.setdefault('a', 600)\nw = kw['a']",
    "w = 600\nif 'a' in kw: w = kw['a']; check(w)",
    "try: w = kw['a']; check(w)\nexcept KeyError: w = 600",
    "w = kw.get('a')\nif big():\n  if w is None: w = 600\n  else: check(w)\nelse: w = w or 600",
  )
  expect options_in("{filling}\ndraw(w)") == "a 600 by f, others swallowed"
}

test "a read that only decides a test shows its own default, unless the test replaces it" {
  reads = ["if kw.get('size', 12): heading()", "draw(kw.get('size', 'big'))"]
  expect options_in(each(reads.join("\n"), reads.reversed().join("\n")))
    == "size 'big'|12 by f, others swallowed"

  filling = each(
    "if size == 'auto': size = 9; note()",
    "if size not in ('auto', 9): raise Stop\nif size == 'auto': size = 9",
  )
  expect options_in("size = kw.get('size', 'auto')\n{filling}\ndraw(size)")
    == "size 9 by f, others swallowed"
}

test "a wrapper's default is shown for an option whose name alone is used" {
  acting = each(
    "for k in kw:\n    if k != 'a': continue\n    show()",
    "for k in kw:\n    if k == 'a': show()",
    "return [k for k in kw if k == 'a']",
    "return any(k == 'a' for k in kw)",
  )
  code = "def g(**kw):\n  {acting}\ndef f(**kw):\n  "
  expect options_of("{code}g(**kw)") == "a unset by g, others swallowed"
  expect options_of("{code}kw.setdefault('a', 1)\n  g(**kw)") == "a 1 by g, others swallowed"
  expect options_of("{code}if big(): kw.setdefault('a', 1)\n  g(**kw)")
    == "a 1|unset by g, others swallowed"
}

test "an option that a flag renames isn't unset on either route" {
  beneath = "def g(a=1, b=2): draw(a, b)\n"
  expect options_of(
    "{beneath}def f(**kw):\n  if late():\n    if 'a' in kw: kw['b'] = kw.pop('a')\n  g(**kw)"
  ) == "a 2|<b> by g & 1 by g, b 2|<a> by g, others refused"
}

test "an option that a flag removes isn't unset if a handler fills it in" {
  lines =
    "if late():\n  if 'a' in kw: del kw['a']\ntry: x = kw.pop('a')\nexcept KeyError: x = 1\ndraw(x)"
  expect options_in(lines) == "a 1 by f, others swallowed"
}

test "an option may be unset under a name that only one path gives a default" {
  beneath = each("lib(**kw)", "for k, v in kw.items(): draw(v)")
  code = """
    def g(**kw):
      if late(): kw = \{'b': 1, **kw}
      {beneath}
    def f(a=None, **kw):
      if a is not None: kw['b'] = a
      g(**kw)
    """
  expect options_of(code).starts_with("a 1|unset|<b> by")
}

test "a wrapper's own read of an option isn't the default of a loop beneath it" {
  tag = "def tag(**attrs): return [f'\{k}=\{v}' for k, v in attrs.items()]\n"
  reading = each(
    "x = kw.get('a', 0)\n  if x: draw(x)",
    "if late():\n    x = kw.pop('a', 0)\n    if x: draw(x)",
  )
  filter = each("pass", "kw = \{k: v for k, v in kw.items() if k in ('a',)}")
  expect options_of("{tag}def f(**kw):\n  {filter}\n  {reading}\n  return tag(**kw)")
    .starts_with("a 0 by f & unset by tag, others")
}

test "an option that one path takes out keeps its default there" {
  lines =
    "if late():\n  x = kw.pop('a', None)\n  if x is not None: draw(x)\nif 'a' in kw: draw(kw['a'])"
  expect options_in(lines) == "a None|unset by f, others swallowed"
}

test "a value that's kept from unknown code is shown once" {
  code =
    "def f(a=None):\n  if a is None: more = \{}\n  else: more = dict(b=a); note()\n  lib(**more)"
  expect options_of(code) == "a None by lib, others refused"
}

test "an option that's only read for a public sentinel is listed" {
  expect options_of(
    "AUTO = object()\ndef f(width=1, **kw):\n  if width is AUTO: fit(kw.pop('pad', 2))"
  ) == "pad 2 by f, width 1 by f, others swallowed"
}

test "an option that's been tested may come out differently once it's been changed in place" {
  change = each(
    "items.pop()",
    "items.clear()",
    "items.popleft()",
    "del items[0]",
    "items[:] = []",
    "heappop(items)",
  )
  again = each(
    "while items: CHANGE\n  str(note)",
    "if items:\n    CHANGE\n    if not items: str(note)",
    "if not items:\n    CHANGE\n    if items: str(note)",
  )
  options = options_of("def f(items=None, note=1):\n  {again.replace("CHANGE", change)}")
  expect options.starts_with("items None by f, note 1 by f,")
}

test "an option that's only read for one value of another is listed, whatever kind of value that is" {
  value = each("None", "0", "'auto'", "True", "()", "object()", "lib.AUTO", "make()")
  check = each("width is AUTO", "width == AUTO", "width in (AUTO, 2)", "kw.get('size') is AUTO")
  options = options_of("AUTO = {value}\ndef f(width=1, **kw):\n  if {check}: fit(kw.pop('pad', 2))")
  expect options.starts_with("pad 2 by f,")
}

test "an option's second name doesn't hide the default that a call without it has" {
  code = """
    def g(**kw):
      color = kw.pop('color', None)
      if color is not None: return base(color=color, **kw)
      return base(**kw)
    def f(**kw):
      if 'colour' in kw: kw['color'] = kw.pop('colour')
      return g(**kw)
    """
  expect options_of(code).starts_with("color 'red'|<colour> by base,")
}

test "the ordinary default is shown whatever else may happen to the option on another path" {
  losing = each(
    "if 'colour' in kw: kw['color'] = kw.pop('colour')",
    "if late(): kw['color'] = None",
    "if late(): kw.pop('color', None)",
    "if late(): kw = \{}",
  )
  choosing = each(
    "c = kw.pop('color', None)\n  if c is not None: return base(color=c, **kw)\n  return OTHER(**kw)",
    "c = kw.pop('color', '')\n  return base(color=c, **kw) if c else OTHER(**kw)",
    "if kw.get('color'): return base(**kw)\n  kw.pop('color', None)\n  return OTHER(**kw)",
    "if 'color' in kw: return base(**kw)\n  return OTHER(**kw)",
  ).replace("OTHER", each("base", "plain"))
  between = each("", "return g(**kw)\ndef g(**kw):\n  ")
  code = "def plain(**kw): return base(**kw)\ndef f(**kw):\n  {losing}\n  {between}{choosing}"
  (defaults, _) = options_of(code).cut_text(" by ")
  expect defaults.starts_with("color ") and defaults.contains("'red'")
}

test "a comparison gives the same list whichever way round it's written" {
  (lines, left, right) = each(
    ("c = kw.pop('c', None)\nif TEST: c = 'blue'\nbase(color=c)", "c", "None"),
    ("if TEST: kw['color'] = 'blue'\nbase(**kw)", "kw.get('color')", "None"),
    ("c = kw.pop('c', AUTO)\nif TEST: c = 'blue'\nbase(color=c)", "c", "AUTO"),
    ("for k, v in kw.items():\n  if TEST: str(v)", "k", "'a'"),
    ("for k, v in kw.items():\n  if TEST: str(v)", "k", "AUTO"),
    ("base(**\{k: v for k, v in kw.items() if TEST})", "k", "'color'"),
  )
  operator = each("==", "!=", "is", "is not")
  code = "AUTO = 'auto'\ndef f(**kw):\n  {lines.replace("\n", "\n  ")}"
  expect options_of(code.replace("TEST", "{right} {operator} {left}"))
    == options_of(code.replace("TEST", "{left} {operator} {right}"))
}

test "passing an option to a function doesn't hide the default that a later test fills in" {
  passing = each("check(color)", "ok = check(color)", "KNOWN.get(color)")
  code = """
    def f(color=None):
      {passing}
      if not color: return base(color='blue')
      return base(color=color)
    """
  expect options_of(code).contains("'blue' by base")
}

test "a special case's default is shown beside the ordinary one" with scenarios {
  kit = `
    def img(src, width=None, alt=""):
        out = f'<img src="{src}"'
        if width is not None:
            out += f' width="{width}"'
        if alt:
            out += f' alt="{alt}"'
        return out + ">"

    def photo(src, thumb=False, **options):
        if thumb:
            options.setdefault("width", 100)
        return img(src, **options)
    `
  stdout = """
    img (kit.py:1)
      OPTION  DEFAULT     USED BY
      alt     ''          img
      src     (required)  img
      width   None        img
      Any other name is refused.

    photo (kit.py:9)
      OPTION  DEFAULT      USED BY
      alt     ''           img
      src     (required)   img
      thumb   False        photo
      width   100 or None  img
      Any other name is refused.

    """
  expect run_among([("kit.py", kit)], "kit.py") == CommandResult { stdout }
}

test "a second name for an option doesn't hide its default" with scenarios {
  kit = `
    def img(src, width=None, alt=""):
        out = f'<img src="{src}"'
        if width is not None:
            out += f' width="{width}"'
        if alt:
            out += f' alt="{alt}"'
        return out + ">"

    def picture(src, **options):
        if "label" in options:
            options["alt"] = options.pop("label")
        return img(src, **options)
    `
  stdout = """
    img (kit.py:1)
      OPTION  DEFAULT     USED BY
      alt     ''          img
      src     (required)  img
      width   None        img
      Any other name is refused.

    picture (kit.py:9)
      OPTION  DEFAULT                     USED BY
      alt     '' or (the value of label)  img
      label   '' or (the value of alt)    img as alt
      src     (required)                  img
      width   None                        img
      Any other name is refused.

    """
  expect run_among([("kit.py", kit)], "kit.py") == CommandResult { stdout }
}

test "an option that's only looked for may be unset" with scenarios {
  kit = `
    def box(text, **options):
        out = ""
        if "icon" in options:
            out += f"<i>{options['icon']}</i>"
        return out + text

    def tip(text, warn=False, **options):
        if warn:
            options.setdefault("icon", "!")
        return box(text, **options)
    `
  stdout = """
    box (kit.py:1)
      OPTION  DEFAULT     USED BY
      icon    (unset)     box
      text    (required)  box
      Any other name is swallowed.

    tip (kit.py:7)
      OPTION  DEFAULT         USED BY
      icon    '!' or (unset)  box
      text    (required)      box
      warn    False           tip
      Any other name is swallowed.

    """
  expect run_among([("kit.py", kit)], "kit.py") == CommandResult { stdout }
}

test "an empty default is shown unless a wrapper always fills it in" with scenarios {
  kit = `
    def caption(text, icon=None):
        if icon is None:
            return text
        return f"<i>{icon}</i>{text}"

    def hint(text, warn=False, **options):
        if warn:
            options.setdefault("icon", "!")
        return caption(text, **options)

    def warning(text, **options):
        return hint(text, warn=True, **options)
    `
  stdout = """
    caption (kit.py:1)
      OPTION  DEFAULT     USED BY
      icon    None        caption
      text    (required)  caption
      Any other name is refused.

    hint (kit.py:6)
      OPTION  DEFAULT      USED BY
      icon    '!' or None  caption
      text    (required)   caption
      warn    False        hint
      Any other name is refused.

    warning (kit.py:11)
      OPTION  DEFAULT     USED BY
      icon    '!'         caption
      text    (required)  caption
      Already supplied by a wrapper: warn
      Any other name is refused.

    """
  expect run_among([("kit.py", kit)], "kit.py") == CommandResult { stdout }
}

test "an empty default that's always replaced isn't shown" with scenarios {
  kit = `
    def rule(width=None):
        if width is None:
            width = 600
        return f'<hr width="{width}">'

    def divider(short=False, **options):
        if short:
            options.setdefault("width", 100)
        return rule(**options)
    `
  stdout = """
    rule (kit.py:1)
      OPTION  DEFAULT  USED BY
      width   600      rule
      Any other name is refused.

    divider (kit.py:6)
      OPTION  DEFAULT     USED BY
      short   False       divider
      width   600 or 100  rule
      Any other name is refused.

    """
  expect run_among([("kit.py", kit)], "kit.py") == CommandResult { stdout }
}
