// Options that are stored, unpacked or looped over.
import server/scenarios { CommandResult }
import ../listing { default_after, defaults_of, options_in, options_of }
import ../main { run_among }

// Each way for `f` to get the options a and b with these defaults, and then run these lines.
fn with_two_options(a: Str, b: Str, lines: Str) -> Text {
  each(
    "def f(a=<a>, b=<b>):",
    "def f(**kw):\n  a, b = kw.pop('a', <a>), kw.get('b', <b>)",
    "def f(**kw): return g(**\{'a': <a>, **kw})\ndef g(a=0, b=<b>):",
  )
      .replace("<a>", a)
      .replace("<b>", b)
    + "\n  {lines.replace("\n", "\n  ")}"
}

test "an option that's stored or looped over beside another has just its own default" {
  set_time_limit(120s)
  (a, b) = each(("1", "2"), ("'top'", "'end'"), ("None", "'end'"), ("(1, 2)", "''"))
  lines = each(
    "o.x, o.y = a, b",
    "o.x, (o.y, o.z) = a, (3, b)",
    "o['x'], o['y'] = a, b",
    "o.x, *rest = a, b",
    "pair = a, b\no.x, o.y = pair",
    "global x, y\nx, y = a, b",
    "x, y = a, b\nreturn lambda: x + y",
    "for v in (a, b): show(v)",
    "for v in ['ui', a, 3, b]: show(v)",
    "for v in \{a, b}: o.all += v",
    "for v in (a, b):\n  if v is not None: show(v)",
    "for v in (a, b):\n  if not v: continue\n  o.last = v",
    "parts = [a, b]\nfor v in parts: show(v)",
    "parts = (a, b) if wide() else (b, a)\nfor v in parts: show(v)",
    "parts = (a, b) if a else (b,)\nfor v in parts: show(v)\nshow(a)",
    "return ' '.join(v for v in ('ui', a, b) if v)",
    "return [show(v) for v in [a, b]]",
    "for k, v in (('x', a), ('y', b)): setattr(o, k, v)",
    "pairs = [('x', a), ('y', b)]\nreturn [f'\{k}=\{v}' for k, v in pairs if v]",
    "for row in ((a, 1), (2, b)):\n  for v in row: show(v)",
    "for v in (a, b): base(color=v)",
    "for d in (\{'color': a}, \{'color': b}): base(**d)",
    "show_all(a, b, **\{})",
  )
  code = "def show_all(*parts):\n  for v in parts: show(v)\n" + with_two_options(a, b, lines)
  expect (defaults_of("a", code), defaults_of("b", code)) == (a, b)
}

test "options that are read by name in a loop have just their own defaults" {
  lines = each(
    "for k, d in (('a', 1), ('b', 'end')): show(kw.get(k, d))",
    "for row in [('a', 1), ('b', 'end')]:\n  k, d = row\n  setattr(o, k, kw.pop(k, d))",
    "for k, d in (('a', 1), ('b', 'end')): show(kw[k] if k in kw else d)",
    "for row in (dict(k='a', d=1), dict(k='b', d='end')): show(kw.get(row['k'], row['d']))",
    "pick(kw, 1, 'a'); pick(kw, 'end', 'b')",
  )
  code = "def pick(kw, d, *names):\n  for k in names: show(kw.get(k, d))\n"
    + "def f(**kw):\n  {lines.replace("\n", "\n  ")}"
  expect (defaults_of("a", code), defaults_of("b", code)) == ("1", "'end'")
}

test "a loop that looks in a bundle and then in a table finds the default there" {
  lines = "for d in (kw, \{'a': 1}):\n  if 'a' in d: return show(d['a'])"
  expect options_in(lines) == "a 1|unset by f, others swallowed"
}

test "options keep their own defaults in a loop that's also over their bundle" {
  code = "def f(a=1, b='end', **kw):\n  for v in (a, b, kw): show(v)"
  expect (defaults_of("a", code), defaults_of("b", code)) == ("1", "'end'")
}

test "what's stored in another place isn't a fallback" {
  lines = each(
    "o.x = 1\nif a: o.y = a",
    "o.x = 1\no = other()\nif a: o.x = a",
    "o.x = a\no = other()\nif not o.x: o.x = 1",
    "o.part.x = 1\no.part = other()\nif a: o.part.x = a",
    "o.rows[b].x = 1\nb += 1\nif a: o.rows[b].x = a",
    "new().x = 1\nif a: new().x = a",
    "o.x = 1\ndel o.x\nif a: o.x = a",
    "for v in (a, b):\n  cell = new()\n  cell.x = v\n  if cell.x == 3: cell.x = 1",
    "for k, v in \{'x': a, 'y': b}.items(): o.cells[k].x = 1 if v == 3 else v",
  )
  expect default_after("None", lines) == "None"
}

test "a fallback is found for each object that gets the option" {
  lines = each(
    "for cell in o: cell.x = a or 1",
    "for v in (a, b):\n  cell = new()\n  cell.x = v or 1",
    "cell = new()\ncell.x = a or 1\ncell = new()\ncell.x = b or 3",
    "if a:\n  cell = new()\n  cell.x = a\nelse:\n  cell = old()\n  cell.x = 1",
    "o.find('p').x = a or 1",
  )
  expect default_after("None", lines) == "1"
}

test "an option that's stored for a while is used, and has the default that's there meanwhile" {
  lines = each(
    "o.x = a or 1\no.draw()\no.x = None",
    "before = o.x\no.x = a or 1\ntry: o.draw()\nfinally: o.x = before",
    "o.x = a\nif not o.x: o.x = 1\no.x = o.x * 2",
    "o.x = a or 1\no.x += 2",
    "o.x = a or 1\no.draw()\ndel o.x",
  )
  expect default_after("None", lines) == "1"
}

test "an option that's only sometimes given a fallback keeps its empty value too" {
  expect default_after("None", "if a is not None: o.x = a\nelif wide(): o.x = 1") == "1|None"
  expect default_after("None", "if wide(): o.x = a or 1") == "1"
  expect default_after("None", "if a is None and wide(): o.y = b or 3\no.x = a or 1") == "1"
}

test "a stored value that a call may change doesn't make an option required, or refuse it" {
  lines = each(
    "o.x = a or 0\no.load()\nif not o.x: raise Missing()",
    "if not a:\n  o.x = 0\n  o.load()\nelse: o.x = a\nif not o.x: raise Missing()",
    "o.x = a or 0\nwhile o.x: o.step()",
    "o.x = a or 0\nwhile o.x == 0: o.step()",
  )
  expect default_after("None", lines) == "0"
  expect default_after("None", "o.x = a or 0\nif not o.x: raise Missing()") == "required"
}

test "a stored option has the same default wherever it's read back" {
  reading = each("o.x[0]", "o.x.parts[0]", "o.x.strip()", "len(o.x)", "[show(v) for v in o.x]")
  expect default_after("None", "o.x = a or 'top'\n{reading}") == "'top'"
}

test "a stored option may be emptied in place" {
  expect options_of("def f(o, a=None):\n  o.x = a or []\n  o.x.pop()\n  if not o.x: base(color=a)")
    .starts_with("a [] by f & None by base")
}

test "a place isn't seen through for an option that isn't stored there" {
  expect default_after("None", "o.y = b or 1\no.x = a or o.y") == "o.y"
}

test "an entry's fallback may be in the dictionary that the function stored" {
  making = each("\{'y': 3, 'x': 1}", "dict(x=1)", "\{**LOOK, 'y': b}", "dict(LOOK)", "LOOK.copy()")
  setting = each("if a is not None: o.style['x'] = a", "o.style['x'] = a or o.style['x']")
  code = "LOOK = \{'x': 1}\ndef f(o, a=None, b=2):\n  o.style = {making}\n  {setting}"
  expect defaults_of("a", code) == "1"
}

test "an entry that's stored with its dictionary may be replaced if it's empty" {
  test_of = each("not o.style['x']", "not o.style.get('x')", "o.style.get('x') is None")
  start = each("o.style = \{'x': a}", "o.style['x'] = a")
  expect default_after("None", "{start}\nif {test_of}: o.style['x'] = 1") == "1"
}

test "an entry's fallback is found in a dictionary that unknown code already has" {
  lines = each("style['x'] = a or 1", "if a is None: style['x'] = 1\nelse: style['x'] = a")
  expect default_after("None", "style = o.style = \{}\n{lines}") == "1"
}

test "an entry with no fallback in the function stays unset" {
  start =
    each("pass", "o.style = \{}", "o.style = \{'y': 1}", "o.style = dict(y=1)", "o.style = load()")
  expect default_after("None", "{start}\nif a is not None: o.style['x'] = a") == "unset"
}

test "a bundle that's stored and then filled in still reaches unknown code" {
  expect options_of("def f(o, **kw):\n  o.all = dict(kw)\n  if 'a' not in kw: o.all['a'] = 1")
    == "a unset by an attribute or a global, o required by f, incomplete"
}

test "an option that's unpacked has the default that it has when it's indexed" {
  (a, b) = each(("(1, 2)", "(3, 4)"), ("((1, 2), 'x')", "[3, 4]"), ("[1, 2]", "('x', 'y')"))
  lines = each(
    "x, y = a\nshow(x, y, b[0])",
    "[x, y] = a\n[p, q] = b",
    "o.x, o.y = a\no['x'], o['y'] = b",
    "(o.p, o.q), (o.r, o.s) = a, b",
    "x, *rest = a\n*rest, y = b",
    "o.all = x, y = a\nx, y = b",
    "x, y = a\nif turned(): x, y = y, x\nshow(b[0])",
    "x, y = a\nshow(x)\nif b: x, y = b",
    "x, y = a\nif wide(): x, y = b",
    "x, y = a\nreturn lambda: x + b[0]",
    "global x, y\nx, y = a\nshow(b[0])",
    "show(*a)\nshow(0, *b)",
    "show(*a, *b)",
    "show(*a, b)",
    "take(*a, **\{})\ntake(*b)",
    "return [*a, *b]",
    "for x, y in (a, b): show(x, y)",
    "return [show(*v) for v in [a, b]]",
  )
  code = "def take(x, y): show(x, y)\n" + with_two_options(a, b, lines)
  expect (defaults_of("a", code), defaults_of("b", code)) == (a, b)
}

test "a fallback that's unpacked in an option's place is its default" {
  parts = each("x, y", "o.x, o.y", "[o['x'], *rest]")
  lines = each(
    "PARTS = a or (1, 2)",
    "PARTS = (1, 2) if a is None else a",
    "a = a or (1, 2)\nPARTS = a",
    "if a is None: PARTS = 1, 2\nelse: PARTS = a",
    "PARTS = 1, 2\nif a: PARTS = a",
    "PARTS = a or (1, 2)\nshow(PARTS)\nPARTS = 3, 4",
    "for o in things(): PARTS = a or (1, 2)",
    "show(*(a or (1, 2)))",
  )
  expect default_after("None", lines.replace("PARTS", parts)) == "(1, 2)"
}

test "an option that's unpacked has no other default for each item that it's made of" {
  expect default_after("(pair(), pair())", "for x, y in a: show(x)") == "(pair(), pair())"
}

test "a function isn't too tangled because of the places that it keeps" {
  set_time_limit(120s)
  lines = List.filled_by(1500, at => "o.x{at} = 1 if wide() else 2").join("\n")
  expect default_after("None", "{lines}\no.y = a or 1") == "1"
}

test "options that are stored side by side keep their own defaults" with scenarios {
  kit = `
    class Image:
        def __init__(self, src, width=640, height=480):
            self.src = src
            self.width, self.height = width, height

    class Thumb(Image):
        def __init__(self, src, **options):
            options.setdefault("width", 100)
            super().__init__(src, **options)
    `
  stdout = """
    Image (kit.py:1)
      OPTION  DEFAULT     USED BY
      height  480         Image.__init__
      src     (required)  Image.__init__
      width   640         Image.__init__
      Any other name is refused.

    Thumb (kit.py:6)
      OPTION  DEFAULT     USED BY
      height  480         Image.__init__
      src     (required)  Image.__init__
      width   100         Image.__init__
      Any other name is refused.

    """
  expect run_among([("kit.py", kit)], "kit.py") == CommandResult { stdout }
}

test "options that are looped over keep their own defaults" with scenarios {
  kit = `
    def frame(header="Top", footer="End"):
        out = ""
        for part in (header, footer):
            out += f"<p>{part}</p>"
        return out

    def button(css="btn", extra=""):
        return " ".join(name for name in ["ui", css, extra] if name)

    def img(width=640, height=480):
        pairs = (("width", width), ("height", height))
        return " ".join(f'{key}="{value}"' for key, value in pairs)
    `
  stdout = """
    frame (kit.py:1)
      OPTION  DEFAULT  USED BY
      footer  'End'    frame
      header  'Top'    frame
      Any other name is refused.

    button (kit.py:7)
      OPTION  DEFAULT  USED BY
      css     'btn'    button
      extra   ''       button
      Any other name is refused.

    img (kit.py:10)
      OPTION  DEFAULT  USED BY
      height  480      img
      width   640      img
      Any other name is refused.

    """
  expect run_among([("kit.py", kit)], "kit.py") == CommandResult { stdout }
}

test "a fallback that's stored on an object is the default" with scenarios {
  kit = `
    class Badge:
        def __init__(self, text, color=None, size=None):
            self.text = text
            self.color = color or "grey"
            self.size = 12 if size is None else size

    class Alert(Badge):
        def __init__(self, text, **options):
            options.setdefault("color", "red")
            super().__init__(text, **options)
    `
  stdout = """
    Badge (kit.py:1)
      OPTION  DEFAULT     USED BY
      color   'grey'      Badge.__init__
      size    12          Badge.__init__
      text    (required)  Badge.__init__
      Any other name is refused.

    Alert (kit.py:7)
      OPTION  DEFAULT     USED BY
      color   'red'       Badge.__init__
      size    12          Badge.__init__
      text    (required)  Badge.__init__
      Any other name is refused.

    """
  expect run_among([("kit.py", kit)], "kit.py") == CommandResult { stdout }
}

test "a stored fallback is found however it's written" with scenarios {
  kit = `
    class Panel:
        def __init__(self, border=None, gap=None, title=None, width=None):
            if border is None:
                self.border = 1
            else:
                self.border = border
            self.gap = 8
            if gap is not None:
                self.gap = gap
            self.title = title
            if not self.title:
                self.title = "Untitled"
            if width is not None:
                self.width = width
    `
  stdout = """
    Panel (kit.py:1)
      OPTION  DEFAULT     USED BY
      border  1           Panel.__init__
      gap     8           Panel.__init__
      title   'Untitled'  Panel.__init__
      width   None        Panel.__init__
      Any other name is refused.

    """
  expect run_among([("kit.py", kit)], "kit.py") == CommandResult { stdout }
}

test "a stored fallback may come from the class's body" with scenarios {
  kit = `
    class Link:
        INK = "blue"
        target = "_self"

        def __init__(self, color=None, target=None):
            self.color = color or self.INK
            self.target = target or self.target

    class Visited(Link):
        INK = "purple"
    `
  stdout = """
    Link (kit.py:1)
      OPTION  DEFAULT      USED BY
      color   'blue'       Link.__init__
      target  self.target  Link.__init__
      Any other name is refused.

    Visited (kit.py:9)
      OPTION  DEFAULT      USED BY
      color   'purple'     Link.__init__
      target  self.target  Link.__init__
      Any other name is refused.

    """
  expect run_among([("kit.py", kit)], "kit.py") == CommandResult { stdout }
}

test "a fallback may be stored in an entry, or on another object" with scenarios {
  kit = `
    import dom

    class Box:
        def __init__(self, margin=None):
            self.style = {}
            self.style["margin"] = margin or 8

    def note(color=None, title=None):
        node = dom.Element("p")
        node.color = color or "grey"
        node["title"] = title or "Note"
        return node
    `
  stdout = """
    Box (kit.py:3)
      OPTION  DEFAULT  USED BY
      margin  8        Box.__init__
      Any other name is refused.

    note (kit.py:8)
      OPTION  DEFAULT  USED BY
      color   'grey'   note
      title   'Note'   note
      Any other name is refused.

    """
  expect run_among([("kit.py", kit)], "kit.py") == CommandResult { stdout }
}

test "an option that's unpacked keeps its default" with scenarios {
  kit = `
    def video(size=(640, 360)):
        width, height = size
        return f'<video width="{width}" height="{height}">'

    def chart(size=(300, 200)):
        return "<svg width={} height={}>".format(*size)

    class Map:
        def __init__(self, center=None):
            self.lat, self.lon = center or (51, 0)
    `
  stdout = """
    video (kit.py:1)
      OPTION  DEFAULT     USED BY
      size    (640, 360)  video
      Any other name is refused.

    chart (kit.py:5)
      OPTION  DEFAULT     USED BY
      size    (300, 200)  chart
      Any other name is refused.

    Map (kit.py:8)
      OPTION  DEFAULT  USED BY
      center  (51, 0)  Map.__init__
      Any other name is refused.

    """
  expect run_among([("kit.py", kit)], "kit.py") == CommandResult { stdout }
}
