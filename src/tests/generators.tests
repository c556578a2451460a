// Generators, which may run after what they read has changed.
import server/scenarios { CommandResult }
import ../listing { options_in, options_of }
import ../main { run_among }

const generators = """
  def rows(style):
    for _ in things(): yield base(**style)
  def once(style): yield base(**style)
  def chained(style): yield from rows(style)
  def later(style): return (base(**style) for _ in things())
  def joined(parts): return ''.join(parts)
  def fill(style): style.setdefault('color', 'navy')

  """

// Each way to make `parts`, a generator that passes `style` to base.
fn generating() -> Str {
  each(
    "parts = (base(**style) for _ in things())",
    "parts = (base(**style) for _ in (1, 2))",
    "same = style; parts = (base(**same) for a in things() for b in a)",
    "parts = (base(**each) for each in (style,))",
    "parts = rows(style)",
    "parts = once(style=style)",
    "parts = chained(style)",
    "parts = later(style)",
    "parts = (part.strip() for part in rows(style))",
    "parts = map(str, rows(style))",
  )
}

// Each way to start `style` and then change it.
fn changing() -> (Str, Str) {
  each(
    ("style = \{}", "style.update(kw)"),
    ("style = \{}", "style |= kw"),
    ("style = \{}", "style['color'] = kw.get('tint', 'navy')"),
    ("style = \{'size': 1}", "del style['size']"),
    ("style = kw", "kw.setdefault('color', 'navy')"),
    ("style = kw", "fill(kw)"),
    ("style = kw", "draw(kw.pop('color', 'navy'))"),
    ("style = kw", "if late(): draw(kw.pop('size', 1))"),
    ("style = \{}", "library.fill(style)"),
  )
}

fn options_with_generators(lines: [Str]) -> Text {
  options_of("{generators}def f(**kw):\n  {lines.join("\n").replace("\n", "\n  ")}")
}

test "a list is incomplete if a dictionary changes before its generator is used up" {
  (start, change) = changing()
  order = each(
    "CHANGE\nreturn ''.join(parts)",
    "first = next(parts)\nCHANGE\nreturn ''.join(parts)",
    "for part in parts:\n  CHANGE",
    "for part in parts: break\nCHANGE\nreturn parts",
    "if now(): return ''.join(parts)\nCHANGE\nreturn parts",
  )
  options = options_with_generators([start, generating(), order.replace("CHANGE", change)])
  expect options.ends_with("incomplete")

  // Nothing is shown, or condemned, on the strength of what the generator would have seen at once.
  expect not options.contains("by base") and not options.contains("refused")
}

test "any other generator has the list of a call that's made at once" {
  set_time_limit(120s)
  (start, change) = changing()
  making = generating()
  using = each(
    "out = ''.join(parts)",
    "out = sorted(parts)",
    "out = [*parts]",
    "out = joined(parts)",
    "a, b = parts",
    "show(*parts)",
    "for part in parts: show(part)",
    "yield from parts",
  )
  lines = each(
    "CHANGE\nMAKE\nUSE",
    "MAKE\nUSE\nCHANGE",
    "if now():\n  MAKE\n  return parts\nCHANGE",
  )
    .replace("CHANGE", change)
    .replace("USE", using)

  at_once = if making.contains("(1, 2)") or making.contains("(style,)") or making.contains("once") {
    "parts = [base(**style)]"
  } else {
    "parts = [base(**style) for _ in things()]"
  }

  expect options_with_generators([start, lines.replace("MAKE", making)])
    == options_with_generators([start, lines.replace("MAKE", at_once)])
}

test "a bundle that a late generator has isn't the default of an option that's taken out of it" {
  lines = "parts = (base(**kw) for _ in things())\nreturn kw.pop('end', 1) + ''.join(parts)"
  expect options_in(lines) == "end 1|?a generator by f, incomplete"
}

test "a generator that's only made on one path is used up there" {
  lines = "parts = ()\nif now(): parts = (base(**kw) for _ in things())\nshow(*parts)\nkw.clear()"
  expect options_in(lines) == "color 'red' by base, others refused"
}

test "a generator keeps its list if only something that it doesn't read changes" {
  between = each(
    "base(**kw)",
    "other = dict(kw); other.clear()",
    "n = n + 1",
    "texts = None",
    "more.clear()",
  )
  making = "parts = (base(**kw) + str(n) for _ in more.get('texts', texts))"
  start = "n = 0; more = \{}; texts = things()"
  expect options_with_generators([start, making, between, "return ''.join(parts)"])
    == "color 'red' by base, others refused"
}

test "a list is incomplete if a generator's variable is set again, or it changes a dictionary late" {
  lines = each(
    "style = \{}\nparts = (base(**style) for _ in things())\nstyle = \{'color': color}",
    "big = 0\nparts = (big and draw() for _ in things())\nbig = color is not None",
    "big = color is not None\nd = \{}\nparts = (big and draw(**d) for _ in things())\nd.clear()",
    "c = None\nparts = (base(color=c) for _ in things())\nc = color",
    "parts = (base(color=color) for _ in things())\nif not color: color = 'navy'",
    "style = \{'color': color}\nparts = (style.pop('color') for _ in (1,))\nbase(**style)",
  )
  options =
    options_of("def f(color=None):\n  {lines.replace("\n", "\n  ")}\n  return ''.join(parts)")
  expect options.ends_with("incomplete") and not options.contains("swallowed")
}

test "an option isn't swallowed if it reaches a generator that was made earlier" with scenarios {
  kit = `
    def tag(text, color="black", **rest):
        return f"<b {color}>{text}</b>"

    def menu(texts, **kw):
        parts = (tag(text, **kw) for text in texts)
        return "".join(parts)
    `
  page = `
    from kit import menu, tag

    def items(texts, **kw):
        style = {}
        parts = (tag(text, **style) for text in texts)
        style.update(kw)
        return "".join(parts)

    print(items(["a"], color="red"))
    print(menu(["a"], colr="red"))
    `
  stdout = """
    tag (kit.py:1)
      OPTION  DEFAULT     USED BY
      color   'black'     tag
      text    (required)  tag
      Any other name is swallowed.

    menu (kit.py:4)
      OPTION  DEFAULT     USED BY
      color   'black'     tag
      texts   (required)  menu
      Already supplied by a wrapper: text
      Any other name is swallowed.

    page.py:10: misspelled: menu has no option 'colr'. Did you mean 'color'?
    Checked 3 calls on 1 page, and found 1 problem.

    """
  expect run_among([("kit.py", kit), ("page.py", page)], "kit.py page.py")
    == CommandResult { exit_code: 1, stdout }
}
