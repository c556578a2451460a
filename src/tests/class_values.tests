// The values and tables in a class's body.
import server/scenarios { CommandResult }
import ../listing { options_of }
import ../main { run_among }
import ./classes { options_beside }

const notes = `
  class Note:
    ink = 'grey'
    extras = {'color': 'grey', 'inner': {}}
    def by_value(self, **kw): kw.setdefault('color', self.ink); base(**kw)
    def by_table(self, **kw): base(color={**self.extras, **kw}['color'])
    def table(self): return self.extras
    @property
    def look(self): return self.extras
    def fill(self, n, t): pass
  class Alert(Note):
    ink = 'pink'
    extras = {**Note.extras, 'color': ink}
  `

// Returns the default of color in a call of this method, once Alert's body has gone on to `more`.
fn color_of(method: Str, more: Str) -> Text {
  options_of("{notes}{more}\ndef f(**kw): {method}(**kw)").trim_prefix("color ").cut_text(" by ").0
}

test "a class's value isn't trusted for the classes on which it can be set again" {
  setting = each(
    "  ink = 'red'",
    "  def go(self): self.ink += '!'",
    "  def go(self): self.a, self.ink = x()",
    "  def go(self):\n    def later(): self.ink = 1",
    "  def go(self): self.__class__.ink = 1",
    "  def go(self, **kw): self.__dict__.update(kw)",
    "  def go(self, k): setattr(self, k, 1)",
    "  @classmethod\n  def go(cls, **kw): [setattr(cls, k, kw[k]) for k in kw]",
    "Alert.ink = 1",
    "del Alert.ink",
    "a = Alert()\na.ink = 1",
  )
  expect color_of("Alert().by_value", "\n{setting}") == "self.ink"
  expect color_of("Note().by_value", "\n{setting}") == "'grey'"
}

test "a value that's set on a base is hidden by a nearer one, but one that's set on an object isn't" {
  expect color_of("Alert().by_value", "\nNote.ink = 1") == "'pink'"
  expect color_of("Alert().by_value", "\ndef go(note): note.ink = 1") == "self.ink"
}

test "a class's table isn't trusted however it's changed" {
  change = each(
    "  extras['color'] = 1",
    "  done = extras.pop('color')",
    "  def go(self): self.extras.update(x)",
    "  def go(self): self.extras |= x",
    "  def go(self): t = self.extras; del t['color']",
    "  def go(self, t=extras): t.clear()",
    "  def go(self): self.mine = self.extras\n  def on(self): self.mine.clear()",
    "  def go(self): self.table().clear()",
    "  def go(self): getattr(self, 'extras').clear()",
    "  def go(self): library.paint(self.extras)",
    "  def go(self): return self.fill(1, self.extras)\n  def fill(self, n, t): t.clear()",
    "  def go(self, o): return o.fill(1, self.extras)\n  def fill(self, n, t): t.clear()",
    "Alert.extras['color'] = 1",
    "T = Alert.extras\ndef go(): T.clear()",
    "def go(note): note.extras.clear()",
    "def go(note): note.table().clear()",
    "def go(note): note.look.clear()",
  )
  expect color_of("Alert().by_table", "\n{change}") == "?**self.extras"
}

test "a class's table is trusted if only a copy of it changes, or another class's" {
  change = each(
    "  def go(self): t = dict(self.extras); t.clear()",
    "  def go(self, t): t.update(self.extras)",
    "  def update(self, t): t.update(self.extras)\nclass Third:\n  def update(self, t): t.clear()",
    "  def go(self): return self.fill(1, self.extras)",
    "class Third(Note):\n  extras = \{}\n  def go(self): self.extras.clear()",
  )
  expect color_of("Alert().by_table", "\n{change}") == "'pink'"
  expect color_of("Note().by_table", "\n  def go(self): self.extras.clear()") == "'grey'"
}

test "a global table changes with the member that it's given to" {
  code = "T = \{'color': 1}\nclass A:\n  t = T\n  def go(self): self.t.clear()"
  expect options_of("{code}\ndef f(**kw): base(**\{**T, **kw})")
    == "color 'red'|?**T by base, others refused"
}

test "a parameter's default is the value that the class's body had for it" {
  code = "class A:\n  color = 1\n  def __init__(self, color=color): self.color = color"
  expect options_beside(code, "A(**kw)") == "color 1 by A.__init__, others refused"
}

test "a member that may not be what's written is shown by its name" {
  code = each(
    "class A(Enum): B = 1",
    "class Field:\n  def __get__(self, *a): return 1\nclass A: B = Field()",
    "class A:\n  if x: B = 1",
  )
  expect options_beside(code, "kw.setdefault('color', A.B); base(**kw)")
    == "color A.B by base, others refused"
}

test "a class that's a value of another is followed" {
  code = "class A:\n  kind = None\n  def go(self, **kw): self.kind(**kw)\nclass B(A): kind = Widget\nclass C(B): kind: type"
  expect options_beside(code, "C().go(**kw)") == "color 'black' by Widget.__init__, others refused"
}

test "a class's value can be set by a method that it borrows from another" {
  borrowing = each("def go(self): Other.dim(self)", "dim = Other.dim")
  expect color_of(
    "Alert().by_value",
    "\n  {borrowing}\nclass Other:\n  def dim(self): self.ink = 1",
  ) == "self.ink"
}

test "a value in a class's body comes from the nearest class, unless it can be set again"
    with scenarios {
  kit = `
    def _tag(text="", color="black", size=12):
        return f"<font color={color} size={size}>{text}</font>"

    class Note:
        color = "grey"
        extras = {"size": 10}

        def show(self, **kw):
            kw.setdefault("color", self.color)
            return _tag(**{**self.extras, **kw})

    class Alert(Note):
        color = "red"

    class Banner:
        ink = "green"

        def dim(self):
            self.ink = "silver"

        def show(self, **kw):
            kw.setdefault("color", self.ink)
            return _tag(**kw)
    `
  stdout = """
    Note (kit.py:4)
      It has no named options.
      Any other name is refused.

    Note.show (kit.py:8)
      OPTION  DEFAULT  USED BY
      color   'grey'   _tag
      size    10       _tag
      text    ''       _tag
      Any other name is refused.

    Alert (kit.py:12)
      It has no named options.
      Any other name is refused.

    Alert.show (kit.py:8)
      OPTION  DEFAULT  USED BY
      color   'red'    _tag
      size    10       _tag
      text    ''       _tag
      Any other name is refused.

    Banner (kit.py:15)
      It has no named options.
      Any other name is refused.

    Banner.show (kit.py:21)
      OPTION  DEFAULT   USED BY
      color   self.ink  _tag
      size    12        _tag
      text    ''        _tag
      Any other name is refused.

    """
  expect run_among([("kit.py", kit)], "kit.py") == CommandResult { stdout }
}
