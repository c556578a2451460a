// These tests run the real main on a simulated machine.
import server/scenarios { CommandResult, run_command }

// Runs the command among just these files.
pub fn run_among(files: [(Str, Str)], command: Str) -> CommandResult {
  var result = CommandResult {}
  scenarios.run(main, autostart: false, () => {
    for (name, code) in files { scenarios.write_file(name, code) }
    result = run_command(command)
  })

  result
}

// The lines about a page, and the last line of the output.
pub data Review { said: Text = "", total: Text }

// Checks this page against the helpers in `kit`, and expects an exit code that fits what's said.
pub fn review_of(page: Str, kit: [(Str, Str)], helpers: Str = "kit.py") -> Review {
  result = run_among(kit + [("page.py", page)], "{helpers} page.py")
  lines = result.stdout.lines()
  said = lines.filter(line => line.starts_with("page.py:")).join("\n")
  expect result.exit_code
    == if said.contains("not checked") { 2 } else if said.is_empty() { 0 } else { 1 }
  Review { said, total: lines.last() else "" }
}

pub const tag = "def tag(text, color='black', **rest): return f'\{text} \{color}'"
pub const tag_kit: List<(Str, Str)> = [("kit.py", tag)]
const example: [(Str, [u8])] = embed "../example/"

const lists = """
  button (kit/buttons.py:6)
    OPTION  DEFAULT     USED BY
    colour  'blue'      tag (kit/html.py:1) as color
    label   (required)  tag (kit/html.py:1) as text
    Swallowed, with no effect: color, legacy
    Already supplied by a wrapper: text
    Any other name is refused.

  feed (kit/buttons.py:12) INCOMPLETE
    OPTION   DEFAULT  USED BY
    timeout  5        unknown code (requests.get)
    There may be more options, as they reach unknown code: requests.get

  tag (kit/html.py:1)
    OPTION  DEFAULT  USED BY
    color   'black'  tag
    text    ''       tag
    Any other name is refused.

  """

fn with_site(scene: fn()) {
  scenarios.run(main, autostart: false, () => {
    for (name, code) in example { scenarios.write_file(name, code) }
    for name in ["kit/notes.txt", "kit/.old/buttons.py", "empty/notes.txt"] {
      scenarios.write_file(name, "not Python")
    }

    scene()
  })
}

test "each helper's options are listed" with scenarios {
  with_site(() => {
    expect run_command(each("kit", "kit/", "./kit")) == CommandResult { stdout: lists }
  })
}

test "a file that isn't Python is reported, and its helpers become unknown code" with scenarios {
  with_site(() => {
    scenarios.write_file("kit/html.py", "\ndef tag(:")
    result = run_command("kit")
    expect result.exit_code == 2
      and result.stderr == "hidden-options: kit/html.py:2: invalid syntax\n"
    expect result.stdout.starts_with("button (kit/buttons.py:6) INCOMPLETE\n")
  })
}

test "a wrong command line exits with 2" with scenarios {
  with_site(() => {
    expect run_command("nowhere")
      == CommandResult { exit_code: 2, stderr: "hidden-options: nowhere: no such file or folder\n" }
    expect run_command("empty") == CommandResult {
      exit_code: 2,
      stderr: "hidden-options: empty: there are no Python files here\n",
    }

    expect run_command("").exit_code == 2
  })
}

const findings = """
  pages/home.py:7: misspelled: button has no option 'colur'. Did you mean 'colour'?
  pages/home.py:8: swallowed: button accepts 'color', but nothing uses it.
  pages/home.py:9: supplied twice: button already passes 'text' to tag.
  Checked 5 calls on 1 page, and found 3 problems.

  """

test "the pages are checked after the lists" with scenarios {
  with_site(() => {
    expect run_command(each("kit pages", "kit pages/home.py", "kit pages pages"))
      == CommandResult { exit_code: 1, stdout: "{lists}\n{findings}" }
  })
}

test "a file may hold helpers and be a page" with scenarios {
  with_site(() => {
    expect run_command(". pages").stdout.ends_with(findings)
    expect run_command("kit .").stdout
      == "{lists}\n{findings.replace("5 calls on 1 page", "6 calls on 4 pages")}"
  })
}

test "a page with no problems exits with 0" with scenarios {
  with_site(() => {
    scenarios.write_file(
      "good.py",
      "import kit.html\nkit.html.tag('p', color='red')\ndef own(a): pass\nown(a=1)",
    )
    expect run_command("kit good.py")
      == CommandResult { stdout: "{lists}\nChecked 1 call on 1 page, and found 0 problems.\n" }
  })
}

test "each problem is put on its option's line, once" with scenarios {
  page = `
    from kit.html import tag
    def note(**kw):
        if 'tint' in kw: kw['color'] = kw.pop('tint')
        words = kw.pop('words', '')
        if kw.pop('loud', False): return tag('b', words, **kw)
        if kw.pop('old', False): raise ValueError
        return tag('p', **kw)
    for _ in (1, 2):
        note(color='red',
             tint='pink',
             weight=1)
    note(words='Hi')
    note(loud=maybe, text='Hi')
    note(old=True)
    tag('p', 'Hi', text='Ho')
    tag('p', text='Hi', text='Ho')
    `
  expected = """
    p.py:9: supplied twice: 'color' and 'tint' set the same thing in note, and 'tint' wins.
    p.py:11: misspelled: note has no option 'weight'.
    p.py:12: swallowed: note doesn't use 'words' with these arguments.
    p.py:13: supplied twice: note may already pass 'text' to tag.
    p.py:14: refused: note raises an exception when it gets 'old' with these arguments.
    p.py:15: supplied twice: tag already gets 'text' from another argument.
    p.py:16: supplied twice: this call of tag has 'text' twice.
    Checked 8 calls on 1 page, and found 7 problems.
    """
  with_site(() => {
    scenarios.write_file("p.py", page)
    expect run_command("kit p.py").stdout == "{lists}\n{expected}\n"
  })
}

test "a page that can't be read doesn't stop the others from being checked" with scenarios {
  with_site(() => {
    scenarios.write_file("pages/broken.py", "button(")
    result = run_command("kit pages")
    expect result.exit_code == 2 and result.stdout.ends_with(findings)
    expect result.stderr == "hidden-options: pages/broken.py:1: '(' was never closed\n"
  })
}

test "code with too many paths is said to be, and nothing is guessed about it" with scenarios {
  set_time_limit(120s)
  loops = "[use(a, b, c, d) for a in N for b in N for c in N for d in N]"
  numbers = "N = ({"0, ".repeat(200)})"
  with_site(() => {
    scenarios.write_file("h.py", "{numbers}\ndef f(size=1): return {loops}")
    scenarios.write_file("p.py", "from h import *\nf(szie=2)\ndef page(): return {loops}")
    expect run_command("h.py p.py").stdout.lines() == [
      "f (h.py:2) INCOMPLETE",
      "  Its code is too tangled to follow.",
      "",
      "p.py:2: not checked: the code is too tangled to follow.",
      "p.py:3: not checked: the code is too tangled to follow.",
      "Checked 0 calls on 1 page, and found 0 problems.",
    ]
  })
}

test "a page whose helpers come from a module that wasn't read is said to be unchecked"
    with scenarios {
  kit = `
    def tag(text, color="black", **rest):
        return f"<b {color}>{text}</b>"
    `
  a = `
    from sitekit import tag

    tag("a", colr="red")
    tag("b")
    `
  b = `
    import sitekit.html

    print("start")
    sitekit.html.tag("a", colr="red")
    `
  c = `
    from sitekit import *

    def body():
        return tag("a", colr="red")
    `
  d = `
    from kit import tag

    tag("a", colr="red")
    `
  stdout = """
    tag (kit.py:1)
      OPTION  DEFAULT     USED BY
      color   'black'     tag
      text    (required)  tag
      Any other name is swallowed.

    pages/d.py:3: misspelled: tag has no option 'colr'. Did you mean 'color'?
    pages/a.py:3: not checked: tag comes from a module that wasn't read.
    pages/b.py:4: not checked: tag comes from a module that wasn't read.
    pages/c.py:4: not checked: tag comes from a module that wasn't read.
    Checked 1 call on 4 pages, and found 1 problem.

    """
  files = [
    ("kit.py", kit),
    ("pages/a.py", a),
    ("pages/b.py", b),
    ("pages/c.py", c),
    ("pages/d.py", d),
  ]
  expect run_among(files, "kit.py pages") == CommandResult { exit_code: 2, stdout }
}

test "nothing is said of a page that has a checked call, or calls no helper's name" with scenarios {
  kit = `
    def tag(text, color="black", **rest):
        return f"<b {color}>{text}</b>"
    `
  a = `
    import kit
    import markup

    kit.tag("a", color="red")
    markup.tag("a", colr="red")
    `
  b = `
    import textwrap

    print(textwrap.fill("a", width=40))
    `
  c = `
    def label(photo):
        return photo.tag("a", colr="red")
    `
  d = `
    from markup import *

    def tag(text):
        return text

    tag("a")
    `
  stdout = """
    tag (kit.py:1)
      OPTION  DEFAULT     USED BY
      color   'black'     tag
      text    (required)  tag
      Any other name is swallowed.

    Checked 1 call on 4 pages, and found 0 problems.

    """
  files = [
    ("kit.py", kit),
    ("pages/a.py", a),
    ("pages/b.py", b),
    ("pages/c.py", c),
    ("pages/d.py", d),
  ]
  expect run_among(files, "kit.py pages") == CommandResult { stdout }
}

test "a call that's checked if its module is read is said to be unchecked if it isn't"
    with scenarios {
  (importing, callee) = each(
    ("from sitekit import tag", "tag"),
    ("from sitekit.html import tag as t", "t"),
    ("from .sitekit import tag", "tag"),
    ("from sitekit import html", "html.tag"),
    ("import sitekit.html", "sitekit.html.tag"),
    ("import sitekit.html as h; t = h.tag", "t"),
    ("from sitekit import *", "tag"),
    ("from sitekit import *", "html.tag"),
    ("from named import tag", "tag"),
    ("from starred import tag", "tag"),
    ("from starred import *", "tag"),
    ("import starred", "starred.tag"),
  )
  page = each(
    "IMPORT\n\nCALL\nCALL",
    "IMPORT\ndef page():\n  return CALL",
    "\nIMPORT\nif False: CALL\ndef page(): CALL",
    "IMPORT\nclass Page:\n  def body(self): return lambda: CALL",
    "def page():\n  IMPORT\n  return [CALL for _ in rows]",
  )
    .replace("IMPORT", importing)
    .replace("CALL", "{callee}('a', colr=1)")
  if page.starts_with("def") and importing.ends_with("*") { return }  // That isn't Python.

  scenarios.run(main, autostart: false, () => {
    scenarios.write_file("kit.py", tag)
    scenarios.write_file("sitekit/html.py", tag)
    scenarios.write_file("sitekit/__init__.py", "from . import html\nfrom .html import tag")
    scenarios.write_file("named.py", "from sitekit import tag")
    scenarios.write_file("starred.py", "from sitekit import *")
    scenarios.write_file("page.py", page)
    pages = "page.py named.py starred.py"
    expect run_command("sitekit {pages}").stdout.contains("\n\npage.py:3: misspelled: ")

    // Even one of a package's files may be read without the others.
    scenarios.write_file("sitekit/other.py", tag)
    result = run_command("{each("kit.py", "sitekit/other.py")} {pages}")
    expect result.exit_code == 2
    expect result.stdout.lines().last_items(3) == [
      "",
      "page.py:3: not checked: tag comes from a module that wasn't read.",
      "Checked 0 calls on 3 pages, and found 0 problems.",
    ]
  })
}

test "a helper's name that may come from either of two places is said to be unchecked"
    with scenarios {
  page =
    "try: from sitekit import tag\nexcept ImportError: {each("tag = None", "from old import tag")}"
  expect review_of("{page}\n{each("", "def page(): ")}tag('a')", tag_kit).said
    == "page.py:3: not checked: tag comes from a module that wasn't read."
}

test "a helper's name isn't mentioned unless it's called, from an unread module, on a page"
    with scenarios {
  page = each(
    "tag('a')",
    "from kit import *\nhtml.tag('a')",
    "from sitekit import tag\nshow(tag)",
    "from sitekit import label as tag\ntag('a')",
    "from sitekit import Photo\nPhoto().tag('a')",
    "from sitekit import tag\ndef page(tag): tag('a')",
    "from sitekit import *\nclass tag: pass\ndef page(): tag('a')",
    "from sitekit import *\nphoto = load()\ndef page(): photo.tag('a')",
    "from sitekit import *\nfrom kit import *\ntag('a')",
  )
  expect review_of(page, tag_kit).said == ""
  expect review_of("from sitekit import tag\ntag('a')", tag_kit, ".").said == ""
}

test "an unread module is sorted among the other reasons not to check" with scenarios {
  set_time_limit(120s)
  tangled = "def page(): return [use(a, b, c, d) for a in N for b in N for c in N for d in N]"
  page = "from sitekit import tag\ntag('a')\n{tangled}\nN = ({"0, ".repeat(200)})"
  expect review_of(page, tag_kit).said.lines() == [
    "page.py:2: not checked: tag comes from a module that wasn't read.",
    "page.py:3: not checked: the code is too tangled to follow.",
  ]
}

test "the options that a partial fixes are checked inside a page's function" with scenarios {
  kit = `
    def tag(text, color="black", boxed=False, **kw):
        if boxed:
            return f"<div {color} {kw.get('edge', 'thin')}>{text}</div>"
        return f"<b {color}>{text}</b>"
    `
  page = `
    from functools import partial
    from kit import tag

    def body(names, show):
        red = partial(tag, colr="red")
        show(map(red, names))
        show(map(partial(tag, colour="blue"), names))
        show(partial(tag, edge="thick"))
    `
  stdout = """
    tag (kit.py:1)
      OPTION  DEFAULT     USED BY
      boxed   False       tag
      color   'black'     tag
      edge    'thin'      tag
      text    (required)  tag
      Any other name is swallowed.

    page.py:5: misspelled: tag has no option 'colr'. Did you mean 'color'?
    page.py:7: misspelled: tag has no option 'colour'. Did you mean 'color'?
    Checked 3 calls on 1 page, and found 2 problems.

    """
  expect run_among([("kit.py", kit), ("page.py", page)], "kit.py page.py")
    == CommandResult { exit_code: 1, stdout }
}

test "a partial is checked and counted wherever it's written, as it is at the top level"
    with scenarios {
  set_time_limit(120s)
  kit = `
    def tag(text, color='black', boxed=False, **kw):
      return f"{text} {color} {boxed and kw.get('edge')}"
    def danger(text, **kw): return tag(text, color='red', **kw)
    `
  (fixing, problems) = each(
    ("tag, colr=1", 1),
    ("tag,\n  weight=1,\n  **\{'colour': 1}", 2),
    ("tag, 'a', text='b'", 1),
    ("danger, color=1", 1),
    ("tag, color=1", 0),
    ("tag, edge=1", 0),
    ("tag, 'a', boxed=False, edge=1", 0),
  )
  place = each(
    "def page(): red = X",
    "def page(): return map(X, names)",
    "def page(red=X): pass",
    "class Page: red = X",
    "show(X)",
    "red = other = X",
    "STYLES = \{'red': X}",
    "red = lambda: X",
    "red = partial(show, X)",
    "def page(): return [X for _ in (1, 2)]",
    "def page(): red = X; red('a', szie=1)",
  )
  spelling = each("partial", "functools.partial", "tools.partial", "fix")
  imports = "from functools import partial, partial as fix; import functools, functools as tools; from kit import *"
  scenarios.run(main, autostart: false, () => {
    scenarios.write_file("kit.py", kit)
    scenarios.write_file("page.py", "{imports}\nred = partial({fixing})")
    at_top = run_command("kit.py page.py")
    expect at_top.stdout.contains("Checked 1 call on 1 page, and found {problems} problem")

    scenarios.write_file("page.py", "{imports}\n{place.replace("X", "{spelling}({fixing})")}")
    expect run_command("kit.py page.py") == at_top
  })
}

test "only Python's own partial is checked, however it's imported" with scenarios {
  making = "def page(): return partial(tag, colr=1)"
  expect review_of(
    "from kit import tag; from templates import {each("partial", "*")}\n{making}",
    tag_kit,
  ).said == ""
  expect review_of("from kit import tag; from functools import *\n{making}", tag_kit).said
    .starts_with("page.py:2: misspelled")
  expect review_of("from sitekit import tag; from functools import partial\n{making}", tag_kit).said
    == "page.py:2: not checked: tag comes from a module that wasn't read."
}

test "a starred value that may be set again is shown by its name" with scenarios {
  defaults = `
    COLOR = "blue"
    SIZE = 12
    EDGE = 1
    `
  ui = `
    import os
    from kit.defaults import *

    EDGE = 2
    if os.environ.get("XMAS"):
        COLOR = "red"

    def button(color=COLOR, size=SIZE, edge=EDGE):
        return f"{color} {size} {edge}"
    `
  stdout = """
    button (kit/ui.py:8)
      OPTION  DEFAULT  USED BY
      color   COLOR    button
      edge    2        button
      size    12       button
      Any other name is refused.

    """
  expect run_among([("kit/defaults.py", defaults), ("kit/ui.py", ui)], "kit")
    == CommandResult { stdout }
}

test "a starred helper with a fallback is unknown code, and its calls aren't checked"
    with scenarios {
  newer = `
    def button(colour="blue"):
        return f"<b {colour}>"
    `
  older = `
    def button(color="red"):
        return f"<b {color}>"
    `
  ui = `
    try:
        from kit.new import *
    except ImportError:
        from kit.old import *

    def big(**kw):
        return button(**kw)
    `
  home = `
    from kit.ui import *

    big(colour="x")
    button(colour="x")
    button(colour="y")
    `
  stdout = """
    button (kit/new.py:1)
      OPTION  DEFAULT  USED BY
      colour  'blue'   button
      Any other name is refused.

    button (kit/old.py:1)
      OPTION  DEFAULT  USED BY
      color   'red'    button
      Any other name is refused.

    big (kit/ui.py:6) INCOMPLETE
      It has no named options.
      There may be more options, as they reach unknown code: button

    home.py:4: not checked: button may be more than one function.
    Checked 1 call on 1 page, and found 0 problems.

    """
  files = [("kit/new.py", newer), ("kit/old.py", older), ("kit/ui.py", ui), ("home.py", home)]
  expect run_among(files, "kit home.py") == CommandResult { exit_code: 2, stdout }
}

test "a page's import with a fallback is only checked if both are one function" with scenarios {
  newer = `
    def button(colour="blue"):
        return f"<b {colour}>"
    `
  older = `
    def button(color="red"):
        return f"<b {color}>"
    `
  either = `
    try:
        from kit.new import button
    except ImportError:
        from kit.old import button

    button(colour="x")
    `
  same = `
    try:
        from kit.new import *
    except ImportError:
        from new import *

    button(color="x")
    `
  stdout = """
    button (kit/new.py:1)
      OPTION  DEFAULT  USED BY
      colour  'blue'   button
      Any other name is refused.

    button (kit/old.py:1)
      OPTION  DEFAULT  USED BY
      color   'red'    button
      Any other name is refused.

    pages/either.py:6: not checked: button may be more than one function.
    pages/same.py:6: misspelled: button has no option 'color'. Did you mean 'colour'?
    Checked 1 call on 2 pages, and found 1 problem.

    """
  files = [
    ("kit/new.py", newer),
    ("kit/old.py", older),
    ("pages/either.py", either),
    ("pages/same.py", same),
  ]
  expect run_among(files, "kit pages") == CommandResult { exit_code: 2, stdout }
}

const version = `
  def button(X=1): return f"{X}"
  class Card:
      @classmethod
      def make(cls, X=1, **kw): return button(X=X, **kw)
  `

const new_kit = version.replace("X", "colour")
const old_kit = version.replace("X", "color")
const two_kits: List<(Str, Str)> = [("kit/new.py", new_kit), ("kit/old.py", old_kit)]

test "a name that may be more than one function isn't checked, however it's called" with scenarios {
  (imports, call, name) = each(
    ("from KIT import *", "button(colour=1)", "button"),
    ("from KIT import *", "b = button; b(colour=1)", "button"),
    ("from KIT import *", "functools.partial(button, colour=1)", "button"),
    ("from KIT import *", "Card.make(colour=1); Card()", "Card"),
    ("from KIT import button as b", "b(colour=1)", "button"),
    ("from KIT import button; look = \{'colour': 1}", "button(**look)", "button"),
    ("import KIT; button = KIT.button", "button(colour=1)", "button"),
    ("import KIT as ui", "ui.button(colour=1)", "button"),
    ("import KIT as ui", "ui.Card.make(colour=1)", "Card"),
  )
  page = "import functools\ntry: {imports.replace("KIT", "new")}\n"
    + "except ImportError: {imports.replace("KIT", each("old", "unread"))}\n"
    + if call.contains("look") { call } else { each("", "def page(): ") + call }
  expect review_of(page, two_kits, "kit") == Review {
    said: "page.py:4: not checked: {name} may be more than one function.",
    total: "Checked 0 calls on 1 page, and found 0 problems.",
  }
}

test "a page that always exits can still have a name that's more than one function" with scenarios {
  page = "try: from new import *\nexcept ImportError: from old import *\n"
    + each("button(colour=1)\nexit()", "def page(): button(colour=1)\nraise SystemExit(page())")
  expect review_of(page, two_kits, "kit") == Review {
    said: "page.py:3: not checked: button may be more than one function.",
    total: "Checked 0 calls on 1 page, and found 0 problems.",
  }
}

test "a call is checked where it's plain which import it follows" with scenarios {
  names = each("*", "button")
  page = "if x():\n  from new import {names}\n  button(colour=1)\n"
    + "else:\n  from old import {names}\n  button(colour=1)"
  expect review_of(page, two_kits, "kit") == Review {
    said: "page.py:6: misspelled: button has no option 'colour'. Did you mean 'color'?",
    total: "Checked 2 calls on 1 page, and found 1 problem.",
  }
}

test "a helper is checked if the page ends without it, or has None" with scenarios {
  (imports, fallback, call) = each(
    ("from new import *", "sys.exit('no kit')", "button"),
    ("from new import *", "raise", "button"),
    ("from new import *", "button = None", "button"),
    ("import new as ui", "ui = None", "ui.button"),
  )
  page = "from math import *\ntry: {imports}\nexcept ImportError: {fallback}\n"
    + "{each("", "def page(): ")}{call}(color=1)"
  expect review_of(page, two_kits, "kit") == Review {
    said: "page.py:4: misspelled: button has no option 'color'. Did you mean 'colour'?",
    total: "Checked 1 call on 1 page, and found 1 problem.",
  }
}

test "a fallback for a library's function isn't mentioned" with scenarios {
  page = "try: from lib import clean\nexcept ImportError:\n  def clean(**kw): pass\nclean(deep=1)"
  expect review_of(page, two_kits, "kit")
    == Review { total: "Checked 1 call on 1 page, and found 0 problems." }
}

test "an option that a page gives by position and a wrapper gives by name is supplied twice"
    with scenarios {
  kit = `
    import functools

    def tag(text="", color="black"):
        return f'<p style="color: {color}">{text}</p>'

    def button(*args, **kw):
        kw.setdefault("color", "blue")
        return tag(*args, **kw)

    def big(*args, **kw):
        return button(*args, **kw)

    warning = functools.partial(tag, color="red")
    `
  home = `
    from kit import big, button, tag, warning

    tag("Go", "red")
    button("Go")
    button("Go", color="red")
    button("Go", "red")
    big("Go", "red")
    warning("Go", "orange")
    warning("Go", color="orange")
    `
  stdout = """
    tag (kit.py:3)
      OPTION  DEFAULT  USED BY
      color   'black'  tag
      text    ''       tag
      Any other name is refused.

    button (kit.py:6)
      OPTION  DEFAULT  USED BY
      color   'blue'   tag
      text    ''       tag
      Any other name is refused.

    big (kit.py:10)
      OPTION  DEFAULT  USED BY
      color   'blue'   tag
      text    ''       tag
      Any other name is refused.

    warning (kit.py:13)
      OPTION  DEFAULT  USED BY
      color   'red'    tag
      text    ''       tag
      Any other name is refused.

    home.py:6: supplied twice: button already passes 'color' to tag.
    home.py:7: supplied twice: button already passes 'color' to tag.
    home.py:8: supplied twice: warning already passes 'color' to tag.
    Checked 7 calls on 1 page, and found 3 problems.

    """
  expect run_among([("kit.py", kit), ("home.py", home)], "kit.py home.py")
    == CommandResult { exit_code: 1, stdout }
}

test "a match is followed as an if is, in a helper and on a page" with scenarios {
  kit = `
    def tag(text="", color="black"):
        return f'<p style="color: {color}">{text}</p>'

    def link(href=""):
        return f'<a href="{href}">'

    def button(color=None):
        match color:
            case None | "":
                return tag(color="red")
            case _:
                return tag(color=color)
    `
  home = `
    from kit import link, tag

    for kind, opts in [("text", {"color": "red"}), ("link", {"href": "/"})]:
        match kind:
            case "text":
                tag(**opts)
            case "link":
                link(**opts)

    for kind, opts in [("text", {"colr": "red"}), ("link", {"href": "/"})]:
        match kind:
            case "link":
                link(**opts)
            case _:
                tag(**opts)
    `
  stdout = """
    tag (kit.py:1)
      OPTION  DEFAULT  USED BY
      color   'black'  tag
      text    ''       tag
      Any other name is refused.

    link (kit.py:4)
      OPTION  DEFAULT  USED BY
      href    ''       link
      Any other name is refused.

    button (kit.py:7)
      OPTION  DEFAULT  USED BY
      color   'red'    tag
      Any other name is refused.

    home.py:15: misspelled: tag has no option 'colr'. Did you mean 'color'?
    Checked 4 calls on 1 page, and found 1 problem.

    """
  expect run_among([("kit.py", kit), ("home.py", home)], "kit.py home.py")
    == CommandResult { exit_code: 1, stdout }
}
