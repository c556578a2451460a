// Options that are changed, converted, trimmed or put back in their bundle.
import server/scenarios { CommandResult }
import ../listing { default_after, options_in, options_of }
import ../main { run_among }

test "an option that's added to under a condition keeps its default" with scenarios {
  kit = `
    def button(label, css="btn", active=False):
        if active:
            css += " active"
        return f'<a class="{css}">{label}</a>'

    def big_button(label, **options):
        options.setdefault("css", "big")
        return button(label, **options)
    `
  stdout = """
    button (kit.py:1)
      OPTION  DEFAULT     USED BY
      active  False       button
      css     'btn'       button
      label   (required)  button
      Any other name is refused.

    big_button (kit.py:6)
      OPTION  DEFAULT     USED BY
      active  False       button
      css     'big'       button
      label   (required)  button
      Any other name is refused.

    """
  expect run_among([("kit.py", kit)], "kit.py") == CommandResult { stdout }
}

test "a value that's worked out from an option isn't its default, but a replacement is"
    with scenarios {
  kit = `
    from html import escape

    def note(title="", raw=False, tags="news", width=80):
        if not raw:
            title = escape(title)
        if isinstance(tags, str):
            tags = [tags]
        width = f"{width}px" if isinstance(width, int) else width
        return f'<p style="width: {width}">{title} {", ".join(tags)}</p>'

    def rule(width=80, full=False):
        if full:
            width = "100%"
        return f'<hr width="{width}">'
    `
  stdout = """
    note (kit.py:3)
      OPTION  DEFAULT  USED BY
      raw     False    note
      tags    'news'   note
      title   ''       note
      width   80       note
      Any other name is refused.

    rule (kit.py:11)
      OPTION  DEFAULT       USED BY
      full    False         rule
      width   '100%' or 80  rule
      Any other name is refused.

    """
  expect run_among([("kit.py", kit)], "kit.py") == CommandResult { stdout }
}

test "a stored option that's changed under a condition keeps its default" with scenarios {
  kit = `
    class Card:
        def __init__(self, css="card", wide=False, color=None, faded=False):
            self.css = css
            if wide:
                self.css += " wide"
            self.color = color or "grey"
            if faded:
                self.color = "light" + self.color
    `
  stdout = """
    Card (kit.py:1)
      OPTION  DEFAULT  USED BY
      color   'grey'   Card.__init__
      css     'card'   Card.__init__
      faded   False    Card.__init__
      wide    False    Card.__init__
      Any other name is refused.

    """
  expect run_among([("kit.py", kit)], "kit.py") == CommandResult { stdout }
}

test "what's worked out from an option that's read back from an attribute isn't its default" {
  lines = "o.x = a\nif wide(): a = o.x + ' wide'\nbase(color=a)"
  expect options_of("def f(o, a='card'):\n  {lines.replace("\n", "\n  ")}")
    .starts_with("a 'card' by f+base,")
  expect default_after("None", "o.x = b\ndraw(a or o.x + 1)") == "o.x + 1"
}

test "a wrapper that converts an option may leave its default to the helper beneath" {
  expect options_in("if 'color' in kw: kw['color'] = kw['color'].lower()\nbase(**kw)")
    == "color 'red' by base, others refused"
  expect options_in("kw['color'] = 'dark' + kw.get('color', 'blue')\nbase(**kw)")
    == "color 'blue' by f, others refused"
}

test "a default that a wrapper converts is shown beside the one beneath" {
  lines =
    "if dark(): kw.setdefault('color', 'NAVY')\nif 'color' in kw: kw['color'] = kw['color'].lower()"
  expect options_in("{lines}\nbase(**kw)") == "color 'NAVY'|'red' by base, others refused"
}

test "an option that one function converts twice and then uses is listed" {
  lines = "try:\n  kw['a'] = kw['a'].strip()\n  kw['a'] = kw['a'].lower()\n  draw(kw['a'])\nexcept KeyError: pass"
  expect options_in(lines) == "a unset by f, others swallowed"
}

test "a conversion counts wherever it's kept under the option's own name" {
  lines = each(
    "o.__a = int(a) if a else 1",
    "global _a\n_a = int(a) if a else 1",
    "draw(_a := int(a) if a else 1)",
    "o.style = \{'a': int(a) if a else 1}",
    "o.style['_a'] = int(a) if a else 1",
    "lib(dict(a=int(a) if a else 1))",
    "style = \{}\nstyle.update(a=int(a) if a else 1)\nlib(**style)",
    "style = \{}\nstyle.setdefault('a', int(a) if a else 1)\nlib(style)",
    "setattr(o, 'a', int(a) if a else 1)",
    "if a:\n  n = int(a)\n  a = max(n, 0)\nelse: a = 1\ndraw(a)",
    "if a: a = max(int(a) if wide() else float(a), 0)\nelse: a = 1\ndraw(a)",
    "if a:\n  if wide(): a = int(a)\n  else: a = float(a)\nelse: a = 1\ndraw(a)",
  )
  expect default_after("None", lines) == "1"
}

test "a result that goes anywhere else, or has no other side, leaves the row alone" {
  lines = each(
    "shown = int(a) if a else 1\ndraw(shown)",
    "shown = int(a) if a else 1\no.a = shown",
    "o.a_ = int(a) if a else 1",
    "o.style['x'] = int(a) if a else 1",
    "return int(a) if a else 1",
    "base(color=int(a) if a else 1)",
    "draw(a=int(a) if a else 1)",
    "o.a = 'card'\nif a: o.a += ' ' + a",
    "a = str(a)\na = a or 1\ndraw(a)",
    "a = str(a)\no.style = \{'a': a if a else 1}",
    "a = 'big' if a else 'small'\ndraw(a)",
  )
  expect default_after("None", lines) == "None"
}

test "an option that's converted is still credited to the function that converts it" {
  expect options_of("def f(a=None):\n  a = str(a) if a else 'blue'\n  base(color=a)")
    == "a 'blue' by f, others refused"
  expect options_of("def g(c): str(c)\ndef f(a=None):\n  a = g(c=a) if a else 1\n  draw(a)")
    == "a 1 by g, others refused"
}

test "each function that converts an option has its own fallback, and a wrapper's default wins" {
  users = "def g(a=None):\n  a = str(a) if a else 1\n  base(color=a)\n"
    + "def h(a=None):\n  a = str(a) if a else 2\n  base(color=a)\n"
  expect options_of("{users}def f(**kw): g(**kw); h(**kw)") == "a 1 by g & 2 by h, others refused"
  expect options_of("{users}def f(size=None): g(a=size)") == "size 1 by g, others refused"
  expect options_of("{users}def f(**kw): kw.setdefault('a', 3); g(**kw)")
    == "a 3 by g, others refused"
}

test "a fallback is shown though it only gets to a function that also has the option as it's given" {
  lines = "g(a=a if a != 'auto' else 1)\n  a = 12 if a == 'auto' else int(a)\n  g(a=a)"
  expect options_of("def g(a): draw(a)\ndef f(a='auto'):\n  {lines}")
    == "a 1 by g & 'auto'|12 by f, others refused"
}

test "a fallback is the default even if a given value is converted" with scenarios {
  kit = `
    from html import escape

    def text(words, size=None, width=None):
        size = int(size) if size else 12
        shown = f"{width}px" if width else "auto"
        return f'<p style="font-size: {size}pt; width: {shown}">{words}</p>'

    class Panel:
        def __init__(self, title=None, level=None):
            self._title = escape(title) if title else "Untitled"
            if level is None:
                self.level = 2
            else:
                self.level = int(level)
    `
  stdout = """
    text (kit.py:3)
      OPTION  DEFAULT     USED BY
      size    12          text
      width   None        text
      words   (required)  text
      Any other name is refused.

    Panel (kit.py:8)
      OPTION  DEFAULT     USED BY
      level   2           Panel.__init__
      title   'Untitled'  Panel.__init__
      Any other name is refused.

    """
  expect run_among([("kit.py", kit)], "kit.py") == CommandResult { stdout }
}

test "an entry's fallback is found beside a conversion, and its page is checked as before"
    with scenarios {
  kit = `
    def grid(items, **options):
        columns = int(options["columns"]) if "columns" in options else 3
        css = options.get("css", "grid")
        if options.get("tight", False):
            css += " tight"
        return f'<ul class="{css}" data-columns="{columns}">{items}</ul>'
    `
  page = `
    from kit import grid

    grid("a", columns="4", css="cards", tight=True)
    grid("b", colums=2)
    `
  stdout = """
    grid (kit.py:1)
      OPTION   DEFAULT     USED BY
      columns  3           grid
      css      'grid'      grid
      items    (required)  grid
      tight    False       grid
      Any other name is swallowed.

    page.py:4: misspelled: grid has no option 'colums'. Did you mean 'columns'?
    Checked 2 calls on 1 page, and found 1 problem.

    """
  expect run_among([("kit.py", kit), ("page.py", page)], "kit.py page.py")
    == CommandResult { exit_code: 1, stdout }
}

test "a default that's converted to nothing is measured as nothing" {
  (body, default) = each(
    ("size = int(size)\n  if size <= 0: size = 12", "12"),
    ("size = float(size)\n  if size < 5: size = 12", "12"),
    ("size = int(size)\n  size = size if size > 0 else 12", "12"),
    ("size = int(size)\n  if size > 99: size = 99", "'0'"),
    ("size = size.strip('0')\n  if len(size) == 0: size = 12", "12"),
  )
  expect options_of("def f(size='0'):\n  {body}\n  draw(size)")
    == "size {default} by f, others refused"
}

test "a converted default that isn't known may or may not be empty" {
  expect options_of("def f(color=usual()): return base(color=color.strip() or 'blue')")
    == "color usual()|'blue' by f, others refused"
}

test "the fallback for a converted default may be in the helper beneath" {
  expect options_of(
    "def f(color=' ', **kw):\n  color = color.strip()\n  if color: kw['color'] = color\n  return base(**kw)"
  ) == "color 'red' by f, others refused"
}

test "a converted default that isn't empty is shown as it's written, whatever follows" {
  expect options_of(
    "def f(color='AUTO'):\n  color = color.lower()\n  if x(color): color = 'blue'\n  return base(color=color)"
  ) == "color 'AUTO' by f, others refused"
}

test "a fallback after strip, lower or int is the default if what they give is empty"
    with scenarios {
  kit = `
    def tag(text="", color="black"):
        return f'<p style="color: {color}">{text}</p>'

    def button(color=""):
        color = color.strip() or "red"
        return tag(color=color)

    def badge(**kw):
        color = kw.pop("color", "").lower()
        if not color:
            color = "green"
        return tag(color=color, **kw)

    def note(color=""):
        return tag(color=color.strip() or "grey")

    def heading(size=0, font="serif"):
        size = int(size) or 12
        font = font.strip() or "sans"
        return f"<h1 {size} {font}>"
    `
  stdout = """
    tag (kit.py:1)
      OPTION  DEFAULT  USED BY
      color   'black'  tag
      text    ''       tag
      Any other name is refused.

    button (kit.py:4)
      OPTION  DEFAULT  USED BY
      color   'red'    button
      Any other name is refused.

    badge (kit.py:8)
      OPTION  DEFAULT  USED BY
      color   'green'  badge
      text    ''       tag
      Any other name is refused.

    note (kit.py:14)
      OPTION  DEFAULT  USED BY
      color   'grey'   note
      Any other name is refused.

    heading (kit.py:17)
      OPTION  DEFAULT  USED BY
      font    'serif'  heading
      size    12       heading
      Any other name is refused.

    """
  expect run_among([("kit.py", kit)], "kit.py") == CommandResult { stdout }
}
