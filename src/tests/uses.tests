// What counts as a use of an option: checks, loops over a bundle, counts and exceptions.
import server/scenarios { CommandResult }
import ../fixtures { function_named, project_of }
import ../listing { options_in, options_of }
import ../main { run_among }

const buttons_page =
  "from kit import button\nbutton(\"Apply\", size=14)\nbutton(\"Visit\", color=\"green\")\n"

test "a helper that writes out every entry takes any name" {
  tag = "def tag(**attrs): return ' '.join(f'\{k}=\{v}' for k, v in attrs.items())\n"
  expect options_of(
    tag + "def f(**kw): kw.setdefault('role', 'menu'); kw.setdefault('id', 7); return tag(**kw)"
  ) == "id 7 by tag, role 'menu' by tag, others taken"
  expect options_of(
    tag + "def f(**kw):\n  if busy(): kw.setdefault('role', 'menu')\n  return tag(**kw)"
  ) == "role 'menu'|unset by tag, others taken"
}

test "an option may be used in an error, but leftovers that an error names are refused" {
  expect options_of("def f(why='no'):\n  if late(): raise Stop(why)")
    == "why 'no' by f, others refused"
  expect options_in("if late(): raise Stop(**kw)") == "incomplete"

  refusal = each(
    "if kw: raise TypeError(', '.join(kw))",
    "for k in kw: raise TypeError(k)",
    "assert not kw, kw",
  )
  expect options_in(
    "c = kw.pop('color', 'blue')\nif c not in ('blue', 'red'): raise ValueError(c)\n{refusal}\nbase(color=c)"
  ) == "color 'blue' by base, others refused"
}

test "a loop that acts on every name isn't named beside an option's real user" {
  expect options_of(
    "def g(dark=False, **kw):\n  if dark: show()\ndef f(**kw):\n  for k in kw: tick()\n  g(**kw)"
  ) == "dark False by g, others taken"
}

test "searching the names for one to refuse doesn't use it" {
  refusal = each("if any(k != 'a' for k in kw): raise Stop", "assert all(k == 'a' for k in kw)")
  expect options_in("{refusal}\ndraw(kw.get('a'))") == "a None by f, others swallowed"
}

test "a loop may act on an option only when it's blank" {
  expect options_in("for k, v in kw.items():\n  if k != 'a': continue\n  if v: continue\n  hide()")
    == "a unset by f, others swallowed"
}

test "asking whether a bundle is empty, or how large it is, uses every option in it" {
  asking = each(
    "return '<b>' if kw else ''",
    "if not kw: return ''\nreturn '<b>'",
    "if kw != \{}: show()",
    "return kw and '<b>' or ''",
    "return '<b>' * len(kw)",
    "if len(kw) > 1: show()",
  )
  expect options_in(asking) == "others taken"

  picking = "some = \{k: v for k, v in kw.items() if k == 'a'}\nif some: show()"
  expect options_in(picking) == "a unset by f, others swallowed"
  expect options_in("kw.setdefault('a', 1)\n{picking}") == "a 1 by f, others swallowed"
}

test "asking that only in order to hand the bundle on, or to refuse it, uses none" {
  asking = each(
    "if kw: return sink(**kw)\nreturn sink()",
    "return sink(**(kw or \{}))",
    "kw = kw or \{}",
    "more = dict(kw) if kw else \{}",
    "more = \{}\nif kw: more.update(kw)",
    "more = \{}\nif len(kw) > 0:\n    for k, v in kw.items(): more[k] = v",
    "if len(kw) > 9: raise Stop",
  )
  expect options_of("def sink(**kw): pass\ndef f(**kw):\n  {asking.replace("\n", "\n  ")}")
    == "others swallowed"
  expect options_in("kw['a'] = 1\nif kw: show()") == "a swallowed, others swallowed"
}

test "an option that's part of a table's key, or is named in an exception, isn't swallowed" {
  expect options_of("LOOKS = \{}\ndef f(kind=1, size=2): return LOOKS[kind, size]")
    == "kind 1 by f, size 2 by f, others refused"
  expect options_of("def f(status=404):\n  if gone(): raise HttpError(status=status)")
    == "status 404 by f, others refused"
}

test "an option is used by whatever works with it, however it's wrapped up" {
  wrapped =
    each("a", "(a, 2)", "(1, (a, 2))", "[a]", "\{'k': a}", "dict(k=a)", "(\{'k': a},)", "a or 2")
  work = each(
    "return X",
    "lib(X)",
    "lib(k=X)",
    "return lib[X]",
    "return LOOKS[X]",
    "return LOOKS.get(X)",
    "return LOOKS.get(pick(), X)",
    "return \{'p': X, 'q': 2}[pick()]",
    "return \{'p': X}.get(pick())",
    "return X in LOOKS",
    "return X == pick()",
    "return pick() != X",
    "return pick() in (X, 2)",
    "return X < pick()",
    "return sorted(LOOKS, key=X)",
    "return sorted(LOOKS.items(), reverse=X)",
    "return str(X)",
    "if gone(): raise X",
    "if gone(): raise Gone(X)",
    "if gone(): raise Gone(k=X)",
    "if gone(): raise Gone(text.format(k=X))",
    "if gone(): raise Gone from X",
    "assert here(), X",
  )
  options = options_of("LOOKS = \{'p': 1}\ndef f(a=1):\n  {work.replace("X", "({wrapped})")}")
  expect options.contains("1 by f")
}

test "other names are refused even if a filter drops a few of them" {
  expect options_in("return base(**\{k: v for k, v in kw.items() if not k.startswith('_')})")
    == "color 'red' by base, others refused"
}

test "a list that a helper empties is still an option" {
  expect options_of("def f(items=()):\n  while items: show(items.pop())")
    == "items () by f, others refused"
}

test "leftovers are refused if the helper counts them in order to raise" {
  expect options_in("if len(kw) > 0: raise TypeError(kw)") == "others refused"
}

test "an option is listed if a loop looks for it with the name on the left" {
  expect options_in("for k, v in kw.items():\n  if 'a' == k: str(v)")
    == "a unset by f, others swallowed"
}

test "each way to ask whether a bundle is empty gives the same list" {
  asking = each(
    "len(kw)",
    "bool(kw)",
    "len(kw) > 0",
    "len(kw) >= 1",
    "0 < len(kw)",
    "len(kw) != 0",
    "not len(kw) == 0",
    "not len(kw) < 1",
    "kw != \{}",
    "not \{} == kw",
  )
  lines = "str(kw.pop('a', 1))\n" + each(
    "if ASK: raise TypeError(kw)",
    "assert not (ASK)",
    "if ASK: warn()",
    "if ASK: return base(**kw)\nreturn base()",
  )
  expect options_in(lines.replace("ASK", asking)) == options_in(lines.replace("ASK", "kw"))
}

test "a dictionary that's raised gives the same list wherever it's made" {
  making = each(
    "details = \{'hint': hint}",
    "details = \{'tip': hint, 'code': 1}",
    "details = dict(tip=hint)",
    "details = \{'more': \{'hint': (hint, 1)}}",
    "details = \{}; details['hint'] = hint",
    "details = \{}; details.update(hint=hint)",
    "details = \{}; details.setdefault('hint', hint)",
    "details = \{**\{'hint': hint}, **kw}",
    "details = \{k: v for k, v in \{'hint': hint}.items()}",
  )
  raising = each(
    "if gone(): raise Gone(X)",
    "if gone(): raise Gone(details=X)",
    "if gone(): raise Gone(f'\{X}')",
    "if gone(): raise Gone(json.dumps(dict(X)))",
    "if gone(): raise Gone(X[pick()])",
    "if X and gone(): raise Gone(X)",
    "assert here(), X",
    "if gone(): stop(X)",
  )
  start = "def stop(details): raise Gone(details)\ndef f(**kw):\n  hint = kw.pop('hint', 'none')"
  start_and_end = "{start}\n  {each("pass", "if kw: raise TypeError(kw)")}\n  "
  written_inside = options_of(start_and_end + "if gone(): raise Gone(\{'hint': hint})")
  expect written_inside.starts_with("hint 'none' by f, others ")
  expect options_of("{start_and_end}{making}\n  {raising.replace("X", "details")}")
    == written_inside
}

test "an option that's raised has its own name and default, however it's singled out" {
  lines = each(
    "details = \{'tip': kw.get('hint')}\nif gone(): raise Gone(details)",
    "details = \{}\nif gone(): details['tip'] = kw.get('hint')\nif details: raise Gone(details)",
    "details = \{k: kw.get(k) for k in ('hint',)}\nif gone(): raise Gone(details)",
  )
  expect options_in(lines) == "hint None by f, others swallowed"

  project = project_of([("helpers.py", "def f(**kw):\n  {lines.replace("\n", "\n  ")}"[..])])
  expect listing.of(project, :function(function_named(project, "f"))).names[0].rows[0].users
      .map(user => user.alias)
    == ["hint"]

  picking = "details = \{k: v for k, v in kw.items() if {each("k == 'hint'", "k in ('hint',)")}}"
  expect options_in("{picking}\nif gone(): raise Gone(details)")
    == "hint unset by f, others swallowed"
  expect options_of("def stop(**kw): raise Gone(kw)\ndef f(hint=1):\n  if gone(): stop(hint=hint)")
    == "hint 1 by stop, others refused"
}

test "leftovers aren't options, however they get into an error" {
  rest = each("kw", "dict(kw)", "\{'unknown': kw}", "\{k: v for k, v in kw.items() if k != 'a'}")
  start = "kw.pop('a', None)\nrest = {rest}"
  expect options_in("{start}\nif kw: raise TypeError(rest)") == "a swallowed, others refused"
  expect options_in("{start}\nif gone(): raise Gone(rest)") == "a swallowed, others swallowed"

  strict = "def g(**kw):\n  if kw{each("", " and strict()")}: raise TypeError(kw)\n"
  expect not options_of("{strict}def f(**kw):\n  if 'a' in kw: g(b=kw['a'])").contains("by g")
}

test "a parameter that's only checked for and handed on may be swallowed" with scenarios {
  kit = `
    def tag(text, color="black", **options):
        return f'<b style="color: {color}">{text}</b>'

    def button(text, size=None, **options):
        if size is not None:
            options.setdefault("font_size", size)
        return tag(text, **options)
    `
  stdout = """
    tag (kit.py:1)
      OPTION  DEFAULT     USED BY
      color   'black'     tag
      text    (required)  tag
      Any other name is swallowed.

    button (kit.py:4)
      OPTION  DEFAULT     USED BY
      color   'black'     tag
      text    (required)  tag
      Swallowed, with no effect: font_size, size
      Any other name is swallowed.

    page.py:2: swallowed: button accepts 'size', but nothing uses it.
    Checked 2 calls on 1 page, and found 1 problem.

    """
  expect run_among([("kit.py", kit), ("page.py", buttons_page)], "kit.py page.py")
    == CommandResult { exit_code: 1, stdout }
}

test "an entry that's only checked for and handed on may be swallowed" with scenarios {
  kit = `
    def tag(text, color="black", **options):
        return f'<b style="color: {color}">{text}</b>'

    def button(text, **options):
        if "size" in options:
            options.setdefault("font_size", options.pop("size"))
        return tag(text, **options)
    `
  stdout = """
    tag (kit.py:1)
      OPTION  DEFAULT     USED BY
      color   'black'     tag
      text    (required)  tag
      Any other name is swallowed.

    button (kit.py:4)
      OPTION  DEFAULT     USED BY
      color   'black'     tag
      text    (required)  tag
      Swallowed, with no effect: font_size, size
      Any other name is swallowed.

    page.py:2: swallowed: button accepts 'size', but nothing uses it.
    Checked 2 calls on 1 page, and found 1 problem.

    """
  expect run_among([("kit.py", kit), ("page.py", buttons_page)], "kit.py page.py")
    == CommandResult { exit_code: 1, stdout }
}

test "an option whose check changes something else is in use" with scenarios {
  kit = `
    def tag(text, color="black", **options):
        return f'<b style="color: {color}">{text}</b>'

    def button(text, size=None, **options):
        if size is not None:
            options.setdefault("font_size", size)
            options.setdefault("color", "navy")
        return tag(text, **options)
    `
  stdout = """
    tag (kit.py:1)
      OPTION  DEFAULT     USED BY
      color   'black'     tag
      text    (required)  tag
      Any other name is swallowed.

    button (kit.py:4)
      OPTION  DEFAULT            USED BY
      color   'navy' or 'black'  tag
      size    None               button
      text    (required)         tag
      Swallowed, with no effect: font_size
      Any other name is swallowed.

    Checked 2 calls on 1 page, and found 0 problems.

    """
  expect run_among([("kit.py", kit), ("page.py", buttons_page)], "kit.py page.py")
    == CommandResult { stdout }
}

test "an option is in use if a loop acts on its name alone" with scenarios {
  kit = `
    def button(text, **kw):
        out = ""
        for k in kw:
            if k != "size": continue
            out += "<strong>"
        return out + text
    `
  stdout = """
    button (kit.py:1)
      OPTION  DEFAULT     USED BY
      size    (unset)     button
      text    (required)  button
      Any other name is swallowed.

    page.py:3: swallowed: button accepts 'color', but nothing uses it.
    Checked 2 calls on 1 page, and found 1 problem.

    """
  expect run_among([("kit.py", kit), ("page.py", buttons_page)], "kit.py page.py")
    == CommandResult { exit_code: 1, stdout }
}

test "a near miss is misspelled if its bundle is only tested for emptiness" with scenarios {
  kit = `
    import warnings

    def box(text, color="black", **kw):
        if kw:
            warnings.warn("unknown options")
        return f"<div {color}>{text}</div>"

    def _sink(text, color="black", **rest):
        return f"<b {color}>{text}</b>"

    def note(text, **kw):
        if not kw:
            return text
        return _sink(text, **kw)

    def span(text, color="black", **kw):
        extra = ""
        if kw:
            extra = " ".join(f"{k}={v}" for k, v in kw.items())
        return f"<span {color} {extra}>{text}</span>"
    `
  page = `
    from kit import box, note, span

    box("a", colr="red")
    box("a", wobble=1)
    note("a", colr="red")
    note("a", color="red")
    span("a", colr="red")
    `
  stdout = """
    box (kit.py:3)
      OPTION  DEFAULT     USED BY
      color   'black'     box
      text    (required)  box
      Other names may be used too, by box.

    note (kit.py:11)
      OPTION  DEFAULT     USED BY
      color   'black'     _sink
      text    (required)  note, _sink
      Other names may be used too, by note.

    span (kit.py:16)
      OPTION  DEFAULT     USED BY
      color   'black'     span
      text    (required)  span
      Other names may be used too, by span.

    page.py:3: misspelled: box has no option 'colr'. Did you mean 'color'?
    page.py:5: misspelled: note has no option 'colr'. Did you mean 'color'?
    Checked 5 calls on 1 page, and found 2 problems.

    """
  expect run_among([("kit.py", kit), ("page.py", page)], "kit.py page.py")
    == CommandResult { exit_code: 1, stdout }
}

test "an option is in use if it's in a dictionary that's raised later" with scenarios {
  kit = `
    def need(text, **kw):
        details = {"hint": kw.pop("hint", "none")}
        if kw:
            raise TypeError(kw)
        if not text:
            raise ValueError(details)
        return text
    `
  page = `
    from kit import need

    def show(title):
        need(title, hint="Give a title")
        need(title, hnit="Give a title")
    `
  stdout = """
    need (kit.py:1)
      OPTION  DEFAULT     USED BY
      hint    'none'      need
      text    (required)  need
      Any other name is refused.

    page.py:5: misspelled: need has no option 'hnit'. Did you mean 'hint'?
    Checked 2 calls on 1 page, and found 1 problem.

    """
  expect run_among([("kit.py", kit), ("page.py", page)], "kit.py page.py")
    == CommandResult { exit_code: 1, stdout }
}

test "an option that a flag leaves unread is refused or swallowed in that call" with scenarios {
  kit = `
    def photo(wide=False, **kw):
        out = "<img"
        if wide:
            out += f" width={kw.pop('width', 600)}"
        if kw:
            raise TypeError(kw)
        return out + ">"

    def badge(icon=None, size=16):
        if icon:
            return f"{icon}:{size}"
        return ""
    `
  page = `
    from kit import badge, photo
    photo(wide=True, width=300)
    photo(width=300)
    badge(icon="star", size=20)
    badge(size=20)
    `
  stdout = """
    photo (kit.py:1)
      OPTION  DEFAULT  USED BY
      wide    False    photo
      width   600      photo
      Any other name is refused.

    badge (kit.py:9)
      OPTION  DEFAULT  USED BY
      icon    None     badge
      size    16       badge
      Any other name is refused.

    page.py:3: refused: photo raises an exception when it gets 'width' with these arguments.
    page.py:5: swallowed: badge doesn't use 'size' with these arguments.
    Checked 4 calls on 1 page, and found 2 problems.

    """
  files = [("kit.py", kit), ("page.py", page)]
  expect run_among(files, "kit.py page.py") == CommandResult { exit_code: 1, stdout }
}
