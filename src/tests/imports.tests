// Modules that weren't read, and names that imports may leave as more than one thing.
import server/scenarios { CommandResult }
import ../main { Review, review_of, run_among, tag, tag_kit }

const version = `
  def button(X=1): return f"{X}"
  class Card:
      @classmethod
      def make(cls, X=1, **kw): return button(X=X, **kw)
  `

const new_kit = version.replace("X", "colour")
const old_kit = version.replace("X", "color")
const two_kits: List<(Str, Str)> = [("kit/new.py", new_kit), ("kit/old.py", old_kit)]

test "a page whose helpers come from a module that wasn't read is said to be unchecked"
    with scenarios {
  kit = `
    def tag(text, color="black", **rest):
        return f"<b {color}>{text}</b>"
    `
  a = `
    from sitekit import tag

    tag("a", colr="red")
    tag("b")
    `
  b = `
    import sitekit.html

    print("start")
    sitekit.html.tag("a", colr="red")
    `
  c = `
    from sitekit import *

    def body():
        return tag("a", colr="red")
    `
  d = `
    from kit import tag

    tag("a", colr="red")
    `
  stdout = """
    tag (kit.py:1)
      OPTION  DEFAULT     USED BY
      color   'black'     tag
      text    (required)  tag
      Any other name is swallowed.

    pages/d.py:3: misspelled: tag has no option 'colr'. Did you mean 'color'?
    pages/a.py:3: not checked: tag comes from a module that wasn't read.
    pages/b.py:4: not checked: tag comes from a module that wasn't read.
    pages/c.py:4: not checked: tag comes from a module that wasn't read.
    Checked 1 call on 4 pages, and found 1 problem.

    """
  files = [
    ("kit.py", kit),
    ("pages/a.py", a),
    ("pages/b.py", b),
    ("pages/c.py", c),
    ("pages/d.py", d),
  ]
  expect run_among(files, "kit.py pages") == CommandResult { exit_code: 2, stdout }
}

test "nothing is said of a page that has a checked call, or calls no helper's name" with scenarios {
  kit = `
    def tag(text, color="black", **rest):
        return f"<b {color}>{text}</b>"
    `
  a = `
    import kit
    import markup

    kit.tag("a", color="red")
    markup.tag("a", colr="red")
    `
  b = `
    import textwrap

    print(textwrap.fill("a", width=40))
    `
  c = `
    def label(photo):
        return photo.tag("a", colr="red")
    `
  d = `
    from markup import *

    def tag(text):
        return text

    tag("a")
    `
  stdout = """
    tag (kit.py:1)
      OPTION  DEFAULT     USED BY
      color   'black'     tag
      text    (required)  tag
      Any other name is swallowed.

    Checked 1 call on 4 pages, and found 0 problems.

    """
  files = [
    ("kit.py", kit),
    ("pages/a.py", a),
    ("pages/b.py", b),
    ("pages/c.py", c),
    ("pages/d.py", d),
  ]
  expect run_among(files, "kit.py pages") == CommandResult { stdout }
}

test "a call that's checked if its module is read is said to be unchecked if it isn't"
    with scenarios {
  (importing, callee) = each(
    ("from sitekit import tag", "tag"),
    ("from sitekit.html import tag as t", "t"),
    ("from .sitekit import tag", "tag"),
    ("from sitekit import html", "html.tag"),
    ("import sitekit.html", "sitekit.html.tag"),
    ("import sitekit.html as h; t = h.tag", "t"),
    ("from sitekit import *", "tag"),
    ("from sitekit import *", "html.tag"),
    ("from named import tag", "tag"),
    ("from starred import tag", "tag"),
    ("from starred import *", "tag"),
    ("import starred", "starred.tag"),
  )
  page = each(
    "IMPORT\n\nCALL\nCALL",
    "IMPORT\ndef page():\n  return CALL",
    "\nIMPORT\nif False: CALL\ndef page(): CALL",
    "IMPORT\nclass Page:\n  def body(self): return lambda: CALL",
    "def page():\n  IMPORT\n  return [CALL for _ in rows]",
  )
    .replace("IMPORT", importing)
    .replace("CALL", "{callee}('a', colr=1)")
  if page.starts_with("def") and importing.ends_with("*") { return }  // That isn't Python.

  files: List<(Str, Str)> = [
    ("kit.py", tag),
    ("sitekit/html.py", tag),
    ("sitekit/__init__.py", "from . import html\nfrom .html import tag"),
    ("named.py", "from sitekit import tag"),
    ("starred.py", "from sitekit import *"),
    ("page.py", page),
  ]
  pages = "page.py named.py starred.py"
  expect run_among(files, "sitekit {pages}").stdout.contains("\n\npage.py:3: misspelled: ")

  // Even one of a package's files may be read without the others.
  helpers = each("kit.py", "sitekit/other.py")
  result = run_among(files + [("sitekit/other.py", tag)], "{helpers} {pages}")
  expect result.exit_code == 2
  expect result.stdout.lines().last_items(3) == [
    "",
    "page.py:3: not checked: tag comes from a module that wasn't read.",
    "Checked 0 calls on 3 pages, and found 0 problems.",
  ]
}

test "a helper's name that may come from either of two places is said to be unchecked"
    with scenarios {
  page =
    "try: from sitekit import tag\nexcept ImportError: {each("tag = None", "from old import tag")}"
  expect review_of("{page}\n{each("", "def page(): ")}tag('a')", tag_kit).said
    == "page.py:3: not checked: tag comes from a module that wasn't read."
}

test "a helper's name isn't mentioned unless it's called, from an unread module, on a page"
    with scenarios {
  page = each(
    "tag('a')",
    "from kit import *\nhtml.tag('a')",
    "from sitekit import tag\nshow(tag)",
    "from sitekit import label as tag\ntag('a')",
    "from sitekit import Photo\nPhoto().tag('a')",
    "from sitekit import tag\ndef page(tag): tag('a')",
    "from sitekit import *\nclass tag: pass\ndef page(): tag('a')",
    "from sitekit import *\nphoto = load()\ndef page(): photo.tag('a')",
    "from sitekit import *\nfrom kit import *\ntag('a')",
  )
  expect review_of(page, tag_kit).said == ""
  expect review_of("from sitekit import tag\ntag('a')", tag_kit, ".").said == ""
}

test "an unread module is sorted among the other reasons not to check" with scenarios {
  set_time_limit(120s)
  tangled = "def page(): return [use(a, b, c, d) for a in N for b in N for c in N for d in N]"
  page = "from sitekit import tag\ntag('a')\n{tangled}\nN = ({"0, ".repeat(200)})"
  expect review_of(page, tag_kit).said.lines() == [
    "page.py:2: not checked: tag comes from a module that wasn't read.",
    "page.py:3: not checked: the code is too tangled to follow.",
  ]
}

test "a starred value that may be set again is shown by its name" with scenarios {
  defaults = `
    COLOR = "blue"
    SIZE = 12
    EDGE = 1
    `
  ui = `
    import os
    from kit.defaults import *

    EDGE = 2
    if os.environ.get("XMAS"):
        COLOR = "red"

    def button(color=COLOR, size=SIZE, edge=EDGE):
        return f"{color} {size} {edge}"
    `
  stdout = """
    button (kit/ui.py:8)
      OPTION  DEFAULT  USED BY
      color   COLOR    button
      edge    2        button
      size    12       button
      Any other name is refused.

    """
  expect run_among([("kit/defaults.py", defaults), ("kit/ui.py", ui)], "kit")
    == CommandResult { stdout }
}

test "a starred helper with a fallback is unknown code, and its calls aren't checked"
    with scenarios {
  newer = `
    def button(colour="blue"):
        return f"<b {colour}>"
    `
  older = `
    def button(color="red"):
        return f"<b {color}>"
    `
  ui = `
    try:
        from kit.new import *
    except ImportError:
        from kit.old import *

    def big(**kw):
        return button(**kw)
    `
  home = `
    from kit.ui import *

    big(colour="x")
    button(colour="x")
    button(colour="y")
    `
  stdout = """
    button (kit/new.py:1)
      OPTION  DEFAULT  USED BY
      colour  'blue'   button
      Any other name is refused.

    button (kit/old.py:1)
      OPTION  DEFAULT  USED BY
      color   'red'    button
      Any other name is refused.

    big (kit/ui.py:6) INCOMPLETE
      It has no named options.
      There may be more options, as they reach unknown code: button

    home.py:4: not checked: button may be more than one function.
    Checked 1 call on 1 page, and found 0 problems.

    """
  files = [("kit/new.py", newer), ("kit/old.py", older), ("kit/ui.py", ui), ("home.py", home)]
  expect run_among(files, "kit home.py") == CommandResult { exit_code: 2, stdout }
}

test "a page's import with a fallback is only checked if both are one function" with scenarios {
  newer = `
    def button(colour="blue"):
        return f"<b {colour}>"
    `
  older = `
    def button(color="red"):
        return f"<b {color}>"
    `
  either = `
    try:
        from kit.new import button
    except ImportError:
        from kit.old import button

    button(colour="x")
    `
  same = `
    try:
        from kit.new import *
    except ImportError:
        from new import *

    button(color="x")
    `
  stdout = """
    button (kit/new.py:1)
      OPTION  DEFAULT  USED BY
      colour  'blue'   button
      Any other name is refused.

    button (kit/old.py:1)
      OPTION  DEFAULT  USED BY
      color   'red'    button
      Any other name is refused.

    pages/either.py:6: not checked: button may be more than one function.
    pages/same.py:6: misspelled: button has no option 'color'. Did you mean 'colour'?
    Checked 1 call on 2 pages, and found 1 problem.

    """
  files = [
    ("kit/new.py", newer),
    ("kit/old.py", older),
    ("pages/either.py", either),
    ("pages/same.py", same),
  ]
  expect run_among(files, "kit pages") == CommandResult { exit_code: 2, stdout }
}

test "a name that may be more than one function isn't checked, however it's called" with scenarios {
  (imports, call, name) = each(
    ("from KIT import *", "button(colour=1)", "button"),
    ("from KIT import *", "b = button; b(colour=1)", "button"),
    ("from KIT import *", "functools.partial(button, colour=1)", "button"),
    ("from KIT import *", "Card.make(colour=1); Card()", "Card"),
    ("from KIT import button as b", "b(colour=1)", "button"),
    ("from KIT import button; look = \{'colour': 1}", "button(**look)", "button"),
    ("import KIT; button = KIT.button", "button(colour=1)", "button"),
    ("import KIT as ui", "ui.button(colour=1)", "button"),
    ("import KIT as ui", "ui.Card.make(colour=1)", "Card"),
  )
  page = "import functools\ntry: {imports.replace("KIT", "new")}\n"
    + "except ImportError: {imports.replace("KIT", each("old", "unread"))}\n"
    + if call.contains("look") { call } else { each("", "def page(): ") + call }
  expect review_of(page, two_kits, "kit") == Review {
    said: "page.py:4: not checked: {name} may be more than one function.",
    total: "Checked 0 calls on 1 page, and found 0 problems.",
  }
}

test "a page that always exits can still have a name that's more than one function" with scenarios {
  page = "try: from new import *\nexcept ImportError: from old import *\n"
    + each("button(colour=1)\nexit()", "def page(): button(colour=1)\nraise SystemExit(page())")
  expect review_of(page, two_kits, "kit") == Review {
    said: "page.py:3: not checked: button may be more than one function.",
    total: "Checked 0 calls on 1 page, and found 0 problems.",
  }
}

test "a call is checked where it's plain which import it follows" with scenarios {
  names = each("*", "button")
  page = "if x():\n  from new import {names}\n  button(colour=1)\n"
    + "else:\n  from old import {names}\n  button(colour=1)"
  expect review_of(page, two_kits, "kit") == Review {
    said: "page.py:6: misspelled: button has no option 'colour'. Did you mean 'color'?",
    total: "Checked 2 calls on 1 page, and found 1 problem.",
  }
}

test "a helper is checked if the page ends without it, or has None" with scenarios {
  (imports, fallback, call) = each(
    ("from new import *", "sys.exit('no kit')", "button"),
    ("from new import *", "raise", "button"),
    ("from new import *", "button = None", "button"),
    ("import new as ui", "ui = None", "ui.button"),
  )
  page = "from math import *\ntry: {imports}\nexcept ImportError: {fallback}\n"
    + "{each("", "def page(): ")}{call}(color=1)"
  expect review_of(page, two_kits, "kit") == Review {
    said: "page.py:4: misspelled: button has no option 'color'. Did you mean 'colour'?",
    total: "Checked 1 call on 1 page, and found 1 problem.",
  }
}

test "a fallback for a library's function isn't mentioned" with scenarios {
  page = "try: from lib import clean\nexcept ImportError:\n  def clean(**kw): pass\nclean(deep=1)"
  expect review_of(page, two_kits, "kit")
    == Review { total: "Checked 1 call on 1 page, and found 0 problems." }
}

test "a star doesn't bring a listed helper that __all__ leaves out" with scenarios {
  cards = `
    __all__ = ["card"]

    def card(**kw):
        raise NotImplementedError

    def link(url=""):
        return f"{url}"
    `
  links = `
    def link(href=""):
        return f"{href}"
    `
  page = `
    from links import *
    from cards import *
    link(href="/")
    link(url="/")
    `
  stdout = """
    card (kit/cards.py:3)
      It has no named options.
      Any other name is swallowed.
      Every call ends in an exception.

    link (kit/cards.py:6)
      OPTION  DEFAULT  USED BY
      url     ''       link
      Any other name is refused.

    link (kit/links.py:1)
      OPTION  DEFAULT  USED BY
      href    ''       link
      Any other name is refused.

    page.py:4: misspelled: link has no option 'url'.
    Checked 2 calls on 1 page, and found 1 problem.

    """
  files = [("kit/cards.py", cards), ("kit/links.py", links), ("page.py", page)]
  expect run_among(files, "kit page.py") == CommandResult { exit_code: 1, stdout }
}
