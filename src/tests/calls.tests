// A page's partials and positions, and the options that it supplies twice.
import server/scenarios { CommandResult }
import ../main { review_of, run_among, tag_kit }

test "the options that a partial fixes are checked inside a page's function" with scenarios {
  kit = `
    def tag(text, color="black", boxed=False, **kw):
        if boxed:
            return f"<div {color} {kw.get('edge', 'thin')}>{text}</div>"
        return f"<b {color}>{text}</b>"
    `
  page = `
    from functools import partial
    from kit import tag

    def body(names, show):
        red = partial(tag, colr="red")
        show(map(red, names))
        show(map(partial(tag, colour="blue"), names))
        show(partial(tag, edge="thick"))
    `
  stdout = """
    tag (kit.py:1)
      OPTION  DEFAULT     USED BY
      boxed   False       tag
      color   'black'     tag
      edge    'thin'      tag
      text    (required)  tag
      Any other name is swallowed.

    page.py:5: misspelled: tag has no option 'colr'. Did you mean 'color'?
    page.py:7: misspelled: tag has no option 'colour'. Did you mean 'color'?
    Checked 3 calls on 1 page, and found 2 problems.

    """
  expect run_among([("kit.py", kit), ("page.py", page)], "kit.py page.py")
    == CommandResult { exit_code: 1, stdout }
}

test "a partial is checked and counted wherever it's written, as it is at the top level"
    with scenarios {
  set_time_limit(120s)
  kit = `
    def tag(text, color='black', boxed=False, **kw):
      return f"{text} {color} {boxed and kw.get('edge')}"
    def danger(text, **kw): return tag(text, color='red', **kw)
    `
  (fixing, problems) = each(
    ("tag, colr=1", 1),
    ("tag,\n  weight=1,\n  **\{'colour': 1}", 2),
    ("tag, 'a', text='b'", 1),
    ("danger, color=1", 1),
    ("tag, color=1", 0),
    ("tag, edge=1", 0),
    ("tag, 'a', boxed=False, edge=1", 0),
  )
  place = each(
    "def page(): red = X",
    "def page(): return map(X, names)",
    "def page(red=X): pass",
    "class Page: red = X",
    "show(X)",
    "red = other = X",
    "STYLES = \{'red': X}",
    "red = lambda: X",
    "red = partial(show, X)",
    "def page(): return [X for _ in (1, 2)]",
    "def page(): red = X; red('a', szie=1)",
  )
  spelling = each("partial", "functools.partial", "tools.partial", "fix")
  imports = "from functools import partial, partial as fix; import functools, functools as tools; from kit import *"
  top = "{imports}\nred = partial({fixing})"
  at_top = run_among([("kit.py", kit), ("page.py", top)], "kit.py page.py")
  expect at_top.stdout.contains("Checked 1 call on 1 page, and found {problems} problem")

  page = "{imports}\n{place.replace("X", "{spelling}({fixing})")}"
  expect run_among([("kit.py", kit), ("page.py", page)], "kit.py page.py") == at_top
}

test "only Python's own partial is checked, however it's imported" with scenarios {
  making = "def page(): return partial(tag, colr=1)"
  expect review_of(
    "from kit import tag; from templates import {each("partial", "*")}\n{making}",
    tag_kit,
  ).said == ""
  expect review_of("from kit import tag; from functools import *\n{making}", tag_kit).said
    .starts_with("page.py:2: misspelled")
  expect review_of("from sitekit import tag; from functools import partial\n{making}", tag_kit).said
    == "page.py:2: not checked: tag comes from a module that wasn't read."
}

test "an option that a page gives by position and a wrapper gives by name is supplied twice"
    with scenarios {
  kit = `
    import functools

    def tag(text="", color="black"):
        return f'<p style="color: {color}">{text}</p>'

    def button(*args, **kw):
        kw.setdefault("color", "blue")
        return tag(*args, **kw)

    def big(*args, **kw):
        return button(*args, **kw)

    warning = functools.partial(tag, color="red")
    `
  home = `
    from kit import big, button, tag, warning

    tag("Go", "red")
    button("Go")
    button("Go", color="red")
    button("Go", "red")
    big("Go", "red")
    warning("Go", "orange")
    warning("Go", color="orange")
    `
  stdout = """
    tag (kit.py:3)
      OPTION  DEFAULT  USED BY
      color   'black'  tag
      text    ''       tag
      Any other name is refused.

    button (kit.py:6)
      OPTION  DEFAULT  USED BY
      color   'blue'   tag
      text    ''       tag
      Any other name is refused.

    big (kit.py:10)
      OPTION  DEFAULT  USED BY
      color   'blue'   tag
      text    ''       tag
      Any other name is refused.

    warning (kit.py:13)
      OPTION  DEFAULT  USED BY
      color   'red'    tag
      text    ''       tag
      Any other name is refused.

    home.py:6: supplied twice: button already passes 'color' to tag.
    home.py:7: supplied twice: button already passes 'color' to tag.
    home.py:8: supplied twice: warning already passes 'color' to tag.
    Checked 7 calls on 1 page, and found 3 problems.

    """
  expect run_among([("kit.py", kit), ("home.py", home)], "kit.py home.py")
    == CommandResult { exit_code: 1, stdout }
}

test "an option may be supplied twice by the page, by a second name or by a preset" with scenarios {
  kit = `
    def tag(text="", color="black"):
        return f"{text}:{color}"

    def british(**kw):
        if "colour" in kw:
            kw["color"] = kw.pop("colour")
        return tag(**kw)

    def primary(active=False, **kw):
        preset = {}
        if active:
            preset["color"] = "blue"
        return tag(**preset, **kw)
    `
  page = `
    from kit import british, primary, tag
    LOOK = {"color": "red"}
    tag(color="green", **LOOK)
    british(color="red", colour="blue")
    def menu(is_here):
        return primary(active=is_here, color="red")
    `
  stdout = """
    tag (kit.py:1)
      OPTION  DEFAULT  USED BY
      color   'black'  tag
      text    ''       tag
      Any other name is refused.

    british (kit.py:4)
      OPTION  DEFAULT                           USED BY
      color   'black' or (the value of colour)  tag
      colour  'black' or (the value of color)   tag as color
      text    ''                                tag
      Any other name is refused.

    primary (kit.py:9)
      OPTION  DEFAULT            USED BY
      active  False              primary
      color   'blue' or 'black'  tag
      text    ''                 tag
      Any other name is refused.

    page.py:3: supplied twice: this call of tag has 'color' twice.
    page.py:4: supplied twice: 'color' and 'colour' set the same thing in british, and 'colour' wins.
    page.py:6: supplied twice: primary may already pass 'color' to tag.
    Checked 3 calls on 1 page, and found 3 problems.

    """
  files = [("kit.py", kit), ("page.py", page)]
  expect run_among(files, "kit.py page.py") == CommandResult { exit_code: 1, stdout }
}
