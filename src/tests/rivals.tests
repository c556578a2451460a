// Options that fall back on each other.
import server/scenarios { CommandResult }
import ../listing { default_after, defaults_of, options_of }
import ../main { run_among }

test "an option that wins is only another's default if it takes every use, in any row" {
  lines = "kw.setdefault('a', 1)\nkw.setdefault('b', kw['a'])\ng(**kw)"
  expect options_of("def g(a=0, b=0): draw(a, b)\ndef f(**kw):\n  {lines.replace("\n", "\n  ")}")
    == "a 1 by g+g, b 1|<a> by g, others refused"

  two_users = "def g(c=0): draw(c)\ndef f(a=1, b=None):\n  b = b or a\n  draw(a, b)\n  g(c=b)"
  expect options_of(two_users).starts_with("a 1 by f+g, b 1|<a> by f+g")
}

test "a use by unknown code, or beside a conversion, also keeps an option that wins out of a row" {
  expect defaults_of("a", "def f(a=1, b=None, **kw):\n  draw(b or a)\n  lib(a=a, **kw)") == "1"

  converting = "def g(a, b):\n  a = int(a) if a else 1\n  draw(b or a)\ndef f(a=None, b=None):\n"
  expect options_of("{converting}  g(a=a, b=b)").starts_with("a 1|<b> by g,")
  expect options_of("{converting}  g(a=a, b=b)\n  draw(a)").starts_with("a 1 by g & None by f,")
}

test "an option that a flag lets another replace doesn't win over it" {
  moving = each("if late() and a: b = a", "if late(): b = a or b")
  expect options_of("def g(c): draw(c)\ndef f(a=None, b=2):\n  {moving}\n  draw(a)\n  g(c=b)")
    .starts_with("a None by f & 2|<b> by g,")
}

test "an option wins in another row, whether or not the one that it wins over is tested" {
  filling = each("pass", "a = a or 1")
  chosen = each("b or a", "a if b is None else b", "b if b > 0 else a", "a if b == 'auto' else b")
  lines = "{filling}\n  g(c=a)\n  h(c={chosen})"
  list = options_of("def g(c): draw(c)\ndef h(c): draw(c)\ndef f(a=1, b=None):\n  {lines}")
  expect list.starts_with("a 1 by g") and not list.contains("<b>")
}

test "an option that wins in one row is still shown in another, where it's a true fallback" {
  users = "def g(c): draw(c)\ndef h(c): draw(c)\n"
  expect options_of("{users}def f(a=None, b=None): g(c=a or b or 1); h(c=b or a or 2); draw(a)")
    .starts_with("a 1|<b> by g & 2 by h & None by f,")
}

test "an option that's a true fallback in one use is shown, though it wins in another" {
  expect default_after("None", "draw(a, a or b or 1, b or a)").contains("<b>")
}

test "a second name keeps its row beside a check that it was given, but not beside a flag's test" {
  expect defaults_of("a", "def f(a=None, b=None):\n  if a is not None: warn()\n  draw(b or a)")
    == "None|<b>"
  expect defaults_of("a", "def f(a=True, b=None):\n  if a: frame()\n  draw(b or a)") == "True"
}

test "an option that's asked for by a special value of another is that one's default" {
  lines = each(
    "o.x = b if a == 0 else a",
    "if a <= 0: a = b\ndraw(a)",
    "is_auto = a == 0\nif is_auto: a = b\nelse: check(a)\ndraw(a)",
    "draw(a if a > 0 else b)",
  )
  code = "def f(o, b=2, a=0):\n  draw(b)\n  {lines.replace("\n", "\n  ")}"
  expect defaults_of("a", code).ends_with("|<b>") and not defaults_of("b", code).contains("<a>")
}

test "two calls of one function are two uses, though an option only wins in one" {
  lines = "b = b or a\n  base(color=a)\n  base(color=b)"
  expect defaults_of("a", "def f(a=1, b=None):\n  {lines}") == "1"
  expect defaults_of("a", "def f(a=None, b=None):\n  a = a or b or 1\n  {lines}") == "1|<b>"
}

test "an option doesn't default to one that falls back on it" with scenarios {
  kit = `
    def avatar(src, width=64, height=None):
        height = height or width
        return f'<img src="{src}" width="{width}" height="{height}">'

    class Frame:
        def __init__(self, width=640, height=None):
            self.width = width
            self.height = width if height is None else height
    `
  stdout = """
    avatar (kit.py:1)
      OPTION  DEFAULT                     USED BY
      height  64 or (the value of width)  avatar
      src     (required)                  avatar
      width   64                          avatar
      Any other name is refused.

    Frame (kit.py:5)
      OPTION  DEFAULT                      USED BY
      height  640 or (the value of width)  Frame.__init__
      width   640                          Frame.__init__
      Any other name is refused.

    """
  expect run_among([("kit.py", kit)], "kit.py") == CommandResult { stdout }
}

test "only two names for one thing are shown as each other's default" with scenarios {
  kit = `
    def spacer(**options):
        margin = options.get("margin", 8)
        top = options.get("top", margin)
        bottom = options.get("bottom", margin)
        return f'<div style="margin: {top}px 0 {bottom}px"></div>'

    def swatch(color="black", colour=None):
        if colour is not None:
            color = colour
        return f'<span style="background: {color}"></span>'
    `
  stdout = """
    spacer (kit.py:1)
      OPTION  DEFAULT                     USED BY
      bottom  8 or (the value of margin)  spacer
      margin  8                           spacer
      top     8 or (the value of margin)  spacer
      Any other name is swallowed.

    swatch (kit.py:7)
      OPTION  DEFAULT                           USED BY
      color   'black' or (the value of colour)  swatch
      colour  'black' or (the value of color)   swatch
      Any other name is refused.

    """
  expect run_among([("kit.py", kit)], "kit.py") == CommandResult { stdout }
}

test "an option that wins in one row is no default if the other has a use in another row"
    with scenarios {
  kit = `
    def img(src, width=64, height=None):
        return f'<img src="{src}" width="{width}" height="{height}">'

    def avatar(src, width=48, height=None):
        return img(src=src, width=width, height=height or width)
    `
  stdout = """
    img (kit.py:1)
      OPTION  DEFAULT     USED BY
      height  None        img
      src     (required)  img
      width   64          img
      Any other name is refused.

    avatar (kit.py:4)
      OPTION  DEFAULT                     USED BY
      height  48 or (the value of width)  img
      src     (required)                  img
      width   48                          img, img as height
      Any other name is refused.

    """
  expect run_among([("kit.py", kit)], "kit.py") == CommandResult { stdout }
}
