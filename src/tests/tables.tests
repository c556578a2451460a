// Global tables, and lists of names.
import server/scenarios { CommandResult }
import ../listing { options_in, options_of }
import ../main { run_among }

test "defaults and aliases may come from tables" {
  defaults = "LOOK = \{'color': 'blue'}\ndef f(**kw):\n  for k, v in LOOK.items(): kw.setdefault(k, v)\n  base(**kw)"
  expect options_of(defaults) == "color 'blue' by base, others refused"

  copied = "look = \{'color': 'blue'}\nfor k, v in kw.items(): look[k] = v\nbase(**look)"
  expect options_in(copied) == "color 'blue' by base, others refused"

  aliases =
    "SAME = \{'tint': 'color'}\ndef f(**kw): base(**\{SAME.get(k, k): v for k, v in kw.items()})"
  expect options_of(aliases) == "color 'red' by base, tint 'red'|<color> by base, others refused"
}

test "a function may fill in defaults from a table" {
  code = `
    LOOK = {'color': 'blue'}
    def fill(options, defaults):
      for name in defaults: options.setdefault(name, defaults[name])
    def f(**kw):
      fill(kw, LOOK)
      return base(**kw)
    `
  expect options_of(code) == "color 'blue' by base, others refused"
}

test "a large table is data" {
  code =
    "N = ({"0, ".repeat(300)})\ndef f(size=1): return [use(size) for a in N for b in N for c in N]"
  expect options_of(code) == "size 1 by f, others refused"
}

test "a default isn't shown as it's written if a function changes its table under another name" {
  code = """
    LOOK = \{'color': 'pink'}
    def dark():
      look = LOOK
      look['color'] = 'black'
    def f(**kw): return base(**\{**LOOK, **kw})
    """
  expect options_of(code) == "color 'red'|?**LOOK by base, others refused"
}

test "a default that's a global list or set isn't shown as a tuple" {
  written =
    each("['a']", "['a', 'b']", "[]", "\{'a'}", "('a',)", "()", "frozenset(\{'a'})", "set(['a'])")
  options = options_of("USUAL = {written}\ndef f(classes=USUAL): str(classes)")
  expect options == "classes {written} by f, others refused"
}

test "a table that a function is handed and changes has no known defaults" with scenarios {
  kit = `
    THEME = {"color": "black"}
    SIZES = {"size": 1}
    EDGES = {"edge": "thin"}
    LOOKS = {"look": "plain"}

    def _paint(color, table):
        table["color"] = color

    def _grow(table):
        table["size"] = 5
        return "grown"

    def _store(value, into):
        into.update(edge=value)

    def _thicken(value, table):
        _store(value, into=table)

    def _describe(prefix, table):
        return prefix + table["look"]

    def _dark():
        _paint("navy", THEME)
        _thicken("thick", table=EDGES)
        return _describe("now ", LOOKS)

    STATE = _grow(SIZES)
    NAME = _dark()

    def tag(**kw):
        options = {**THEME, **kw}
        return f"<b {options['color']}>"

    def heading(**kw):
        options = {**SIZES, **kw}
        return f"<h{options['size']}>"

    def box(**kw):
        options = {**EDGES, **kw}
        return f"<div {options['edge']}>"

    def card(**kw):
        options = {**LOOKS, **kw}
        return f"<div {options['look']}>"
    `
  stdout = """
    tag (kit.py:30)
      OPTION  DEFAULT                  USED BY
      color   (whatever **THEME sets)  tag
      Any other name is swallowed.

    heading (kit.py:34)
      OPTION  DEFAULT                  USED BY
      size    (whatever **SIZES sets)  heading
      Any other name is swallowed.

    box (kit.py:38)
      OPTION  DEFAULT                  USED BY
      edge    (whatever **EDGES sets)  box
      Any other name is swallowed.

    card (kit.py:42)
      OPTION  DEFAULT  USED BY
      look    'plain'  card
      Any other name is swallowed.

    """
  expect run_among([("kit.py", kit)], "kit.py") == CommandResult { stdout }
}

test "a list of the names that are allowed is found" {
  expect options_in("for k, v in kw.items():\n  if k in ('a', 'b'): draw(v)")
    == "a unset by f, b unset by f, others swallowed"
}

test "a local list of names is followed unless it may change" {
  removal = "for n in names: kw.pop(n, None)\nbase(**kw)"
  expect options_in("names = ['color']\n{removal}") == "color swallowed, others refused"
  expect options_in("names = ['color']\n{each("names.pop()", "names += more")}\n{removal}")
    .ends_with("incomplete")
}

test "names can be joined from a local, or from a table's keys" {
  naming = each(
    "own = ['color']; names = own + ['size']",
    "names = [*SIZES, 'color']",
    "names = list(SIZES) + ['color']",
    "names = SIZES.keys() | \{'color'}",
    "names = frozenset(SIZES) | \{'color'}",
  )
  rest = "base(**\{k: v for k, v in kw.items() if k not in names})"
  expect options_of("SIZES = \{'size': 1}\ndef f(**kw):\n  {naming}\n  return {rest}")
    == "color swallowed, size swallowed, others refused"
}

test "an option that's joined to some names is used, and keeps its default" {
  joining = each("('a',) + extra", "('a', *extra)", "tuple(extra)", "\{'a'} | set(extra)")
  expect options_of("def f(extra=('b',)):\n  for name in {joining}: draw(name)")
    == "extra ('b',) by f, others refused"
}

test "joined names that are a default are shown written out" {
  expect options_of("A = ['a'] + ['b']\nB = ('c', *A)\ndef f(a=A, b=B): draw(a, b)")
    == "a ['a', 'b'] by f, b ('c', 'a', 'b') by f, others refused"
  expect options_of("def f(a=tuple(), b=frozenset()): draw(a, b)")
    == "a tuple() by f, b frozenset() by f, others refused"
}

test "names that double again and again become data" {
  var code = "N0 = ('color',)\n"
  for n in 1..=12 { code.add("N{n} = N{n - 1} + N{n - 1}\n") }
  expect options_of("{code}def f(names=N12): draw(names)") == "names N12 by f, others refused"
}

test "names that are put together are followed as if they were written out" with scenarios {
  kit = `
    def tag(text="", color="black"):
        return f'<p style="color: {color}">{text}</p>'

    BOX = ["margin"]
    STYLE = BOX + ["color"]
    SHOWN = {"color"} | set(BOX)

    def panel(**kw):
        style = {k: v for k, v in kw.items() if k in STYLE}
        rest = {k: v for k, v in kw.items() if k not in STYLE}
        return f"{style.get('margin', 0)} {style.get('color', 'grey')} {tag(**rest)}"

    def rule(**kw):
        kw.pop("margin", None)
        return tag(**{k: v for k, v in kw.items() if k in SHOWN})
    `
  home = `
    from kit import panel, rule

    panel(text="Hello", color="red", margin=2)
    rule(color="red")
    rule(text="Hello")
    `
  stdout = """
    tag (kit.py:1)
      OPTION  DEFAULT  USED BY
      color   'black'  tag
      text    ''       tag
      Any other name is refused.

    panel (kit.py:8)
      OPTION  DEFAULT  USED BY
      color   'grey'   panel
      margin  0        panel
      text    ''       tag
      Any other name is refused.

    rule (kit.py:13)
      OPTION  DEFAULT  USED BY
      color   'black'  tag
      Swallowed, with no effect: margin
      Any other name is swallowed.

    home.py:5: swallowed: rule accepts 'text', but nothing uses it.
    Checked 3 calls on 1 page, and found 1 problem.

    """
  expect run_among([("kit.py", kit), ("home.py", home)], "kit.py home.py")
    == CommandResult { exit_code: 1, stdout }
}

test "a += changes a table and a del changes a class, and a number may be measured" with scenarios {
  kit = `
    THEME = {"color": "navy", "classes": ["box"]}

    def _mark(theme):
        classes = theme["classes"]
        classes += ["dark"]

    def darken():
        return _mark(THEME)

    def box(**kw):
        return f"{ {**THEME, **kw}['color'] }"

    class Note:
        ink = "grey"

        def __init__(self, **kw):
            self.css = f"color: {kw.pop('color', self.ink)}"

    def forget():
        del Note.ink

    def gap(size="0"):
        size = int(size)
        if size <= 0:
            size = 12
        return f"{size}px"
    `
  stdout = """
    darken (kit.py:7)
      It has no named options.
      Any other name is refused.

    box (kit.py:10)
      OPTION  DEFAULT                  USED BY
      color   (whatever **THEME sets)  box
      Any other name is swallowed.

    Note (kit.py:13)
      OPTION  DEFAULT   USED BY
      color   self.ink  Note.__init__
      Any other name is swallowed.

    forget (kit.py:19)
      It has no named options.
      Any other name is refused.

    gap (kit.py:22)
      OPTION  DEFAULT  USED BY
      size    12       gap
      Any other name is refused.

    """
  files = [("kit.py", kit)]
  expect run_among(files, "kit.py") == CommandResult { stdout }
}
