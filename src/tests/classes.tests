// Following options into classes, and finding the method that would run.
import server/scenarios { CommandResult }
import ../listing { options_of }
import ../main { run_among }

const widget = `
  class Widget:
    def __init__(self, color='black'): self.color = color
    def draw(self, **kw): return self._body(**kw)
    def _body(self, size=1): return str(size)
    @classmethod
    def make(cls, **kw): return cls(**kw)
    @staticmethod
    def plain(**kw): return base(**kw)
  `

// Lists the options of `f(**kw)`, which has these lines, beside Widget and these other classes.
pub fn options_beside(classes: Str, lines: Str) -> Text {
  options_of("{widget}\n{classes}\ndef f(**kw):\n  {lines.replace("\n", "\n  ")}")
}

const heir = "class Sub(Widget): pass\nclass Other:\n  def _body(self): pass"

test "options are followed into a class however it's made" {
  making = each(
    "Widget(**kw)",
    "Widget.make(**kw)",
    "Widget().make(**kw)",
    "type(Widget('a'))(**kw)",
    "Widget().__class__(**kw)",
    "kind = Widget; kind(**kw)",
    "\{'a': Widget}[name()](**kw)",
    "class Local(Widget): pass\nLocal(**kw)",
  )
  expect options_beside("", making) == "color 'black' by Widget.__init__, others refused"
}

test "options are followed to a base however it's called" {
  call = each(
    "super().__init__(**kw)",
    "super(Sub, this).__init__(**kw)",
    "above = super(); above.__init__(**kw)",
    "Widget.__init__(this, **kw)",
  )
  sub = "class Sub(Widget):\n  def __init__(this, **kw): kw.setdefault('color', 'navy'); {call}"
  expect options_beside(sub, each("Sub(**kw)", "Sub.make(**kw)"))
    == "color 'navy' by Widget.__init__, others refused"
}

test "only the override that would run gets the options" {
  sub = "class Sub(Widget):\n  def _body(self, shade=2): return str(shade)\nONE = Sub()"
  call = each(
    "Sub().draw(",
    "ONE.draw(",
    "m = Sub().draw; m(",
    "Widget.draw(Sub(), ",
    "Sub.make().draw(",
  )
  expect options_beside(sub, "{call}**kw)") == "shade 2 by Sub._body, others refused"
  expect options_beside(sub, "Widget._body(Sub(), **kw)")
    == "size 1 by Widget._body, others refused"
  expect options_beside(sub, "{each("Sub", "Sub()")}.plain(**kw)")
    == "color 'red' by base, others refused"
}

test "a method is followed however the class's body gives it its name" {
  code = "class Other:\n  def go(self, **kw): base(**kw)\ndef later(self, **kw): base(**kw)"
  member = each(
    "_body = Other.go",
    "_body = later",
    "early = later\n  _body = early",
    "def _body(self, **kw): self(**kw)\n  __call__ = later",
    "_body = lambda self, **kw: base(**kw)",
  )
  expect options_beside("{code}\nclass Sub(Widget):\n  {member}", "Sub().draw(**kw)")
    == "color 'red' by base, others refused"
}

test "a method whose name Python mangles isn't overridden" {
  code = `
    class A:
      def go(self, **kw): self.__go(**kw)
      def __go(self, a=1): str(a)
    class B(A):
      def __go(self, b=2): str(b)
    `
  expect options_beside(code, "B().go(**kw)") == "a 1 by A.__go, others refused"
}

test "object's own __init__ refuses every option" {
  body = each(
    "pass",
    "def __init__(self, **kw): super().__init__(**kw)",
    "def __init__(self, **kw): object.__init__(self, **kw)",
  )
  expect options_beside("class A:\n  {body}", "A(**kw)") == "others refused"
}

test "cls is only listed if it's also the name of a real option" {
  sub = "class Sub(Widget):\n  def __init__(self, cls='btn'): self.cls = cls"
  expect options_beside(sub, "Sub(**kw)") == "cls 'btn' by Sub.__init__, others refused"
  expect options_beside(sub, "Sub.make(**kw)") == "cls twice, others refused"
  expect options_beside("class A:\n  def __init__(self, **kw): [str(kw[k]) for k in kw]", "A(**kw)")
    == "others taken"
}

test "a base that wasn't read is unknown code once the search gets to it" {
  call = "kw.setdefault('color', 1); A(**kw)"
  code = each(
    "class A(lib.Field, Widget): pass",
    "class A(lib.Field):\n  def __init__(self, **kw): super().__init__(**kw)",
    "class A(lib.Field):\n  def __init__(self, **kw): lib.Field.__init__(self, **kw)",
  )
  expect options_beside(code, call) == "color 1 by lib.Field, incomplete"
  expect options_beside("class A(Widget, lib.Field): pass", call)
    == "color 1 by Widget.__init__, others refused"
}

test "a class that may be something else is unknown code, and so are its heirs" {
  code = each(
    "@wrap\nclass A(Widget): pass",
    "class A(Widget, metaclass=M): pass",
    "class A(Widget):\n  def __new__(cls, **kw): pass",
  )
  call = each("B(**kw)", "B().draw(**kw)", "B.plain(**kw)")
  expect options_beside("{code}\nclass B(A): pass", call) == "incomplete"
}

test "a decorated method is followed as a decorated function is" {
  expect options_beside(
    "class A(Widget):\n  @wrap\n  def draw(self, **kw): self._body(**kw)",
    "A().draw(**kw)",
  ) == "size 1|?@wrap by Widget._body, incomplete"
}

test "an object or a class that's a default is shown as it's written" {
  value = each("Widget('a')", "ONE", "Widget", "Widget.make")
  expect options_beside("ONE = Widget()", "kw.setdefault('color', {value}); base(**kw)")
    == "color {value} by base, others refused"
}

test "a method is unknown code unless its object can only have one class" {
  sub = "class Sub(Widget): pass\nEITHER = Widget()\ndef swap():\n  global EITHER\n  EITHER = Sub()"
  lines = each(
    "w = Widget() if x() else Sub()\nw.draw(**kw)",
    "w = x() or Widget()\nw.draw(**kw)",
    "w = Widget()\nwhile x():\n  w.draw(**kw)\n  w = Sub()",
    "for w in (Widget(), Sub()): w.draw(**kw)",
    "for w in (x(), Sub()): w.draw(**kw)",
    "if x(): w = Widget(); o = kw\nelse: w = Sub(); o = dict(kw)\nw.draw(**o)",
    "w = Widget() if kw else Sub()\nw.draw(**kw)",
    "w = Widget()\ndef swap():\n  nonlocal w\n  w = Sub()\nw.draw(**kw)",
    "w = Widget()\ng = (w.draw(**kw) for _ in x())\nw = Sub()\nlist(g)",
    "with Widget() as w: w.draw(**kw)",
    "EITHER.draw(**kw)",
  )
  expect options_beside(sub, lines) == "incomplete"
}

test "an object's class stays certain as it's handed about" {
  others = "def fresh(): return Widget()\ndef show(w, /, **kw): w.draw(**kw)"
  lines = each(
    "w = Widget() if x() else Widget('a')\nw.draw(**kw)",
    "w = x()\nw = Widget()\nprint(w)\nw.draw(**kw)",
    "fresh().draw(**kw)",
    "show(Widget(), **kw)",
  )
  expect options_beside(others, lines) == "size 1 by Widget._body, others refused"
}

test "a method that the files can replace is unknown code" {
  replacing = each(
    "Widget._body = x",
    "def g(): Sub._body = x",
    "del Widget._body",
    "Sub.draw = x",
    "def g(w): w._body = x",
    "def g(): w = Sub(); w._body = x",
    "def g():\n  w = Other()\n  w = x()\n  w._body = x",
    "setattr(Sub, '_body', x)",
    "def g(name): setattr(Widget, name, x)",
    "def g(w, **kw):\n  for k, v in kw.items(): setattr(w, k, v)\ng(x, _body=x)",
    "def g(w): w.__dict__['_body'] = x",
    "def g(w): vars(w).update(_body=x)",
    "def g(w): object.__setattr__(w, '_body', x)",
    "def g(w): w.__class__ = Other",
    "Sub.__bases__ = (Other,)",
    "Widget.__new__ = x",
    "import helpers\nhelpers.Sub = Other",
  )
  expect options_beside("{heir}\n{replacing}", "Sub().draw(**kw)") == "incomplete"
}

test "a method that its own class can replace is unknown code" {
  body = each(
    "def go(self): self._body = x",
    "def go(self): return lambda: setattr(self, '_body', x)",
    "def go(self): type(self)._body = x",
    "@classmethod\n  def go(cls): cls._body = x",
    "def _body(self, a=1): str(a)\n  _body = wrap(_body)",
    "if x:\n    def _body(self, a=1): str(a)",
    "@property\n  def _body(self): return x",
  )
  expect options_beside("class Sub(Widget):\n  {body}", "Sub().draw(**kw)") == "incomplete"
}

test "__init__ is unknown code just if it can be replaced on that class" {
  patch = "{heir}\ndef patch(c): c.__init__ = x"
  replacing = each("C.__init__ = x", "y = patch(C)", "ALL = [C]\nfor c in ALL: patch(c)")
  expect options_beside("{patch}\n{replacing.replace("C", each("Widget", "Sub"))}", "Sub(**kw)")
    == "incomplete"
  expect options_beside("{patch}\n{replacing.replace("C", each("Sub", "Other"))}", "Widget(**kw)")
    == "color 'black' by Widget.__init__, others refused"
}

test "a method is still followed if only something else can be replaced" {
  replacing = each(
    "Other._body = x",
    "Sub._body = x",
    "Widget.other = x",
    "o = Other()\no._body = x",
    "def g(): w = Sub(); w._body = x",
    "class Third(Widget):\n  def go(self): self._body = x",
    "def g(w, **kw):\n  for k, v in kw.items(): setattr(w, k, v)",
    "def g(w): return w.__dict__['_body']",
    "import helpers\nhelpers._body = x",
    "register(Widget); Widget.update(1); print(ONE); ONE.add(1); ONE.size = 2",
  )
  expect options_beside(
    "{heir}\nONE = Widget()\n{replacing}",
    "{each("Widget()", "ONE")}.draw(**kw)",
  ) == "size 1 by Widget._body, others refused"
}

test "self isn't listed once unknown code has had the bundle" {
  expect options_beside(
    "class A:\n  def __init__(self, **kw): self.all = kw; kw.pop('a', 1)",
    "A(**kw)",
  ) == "a unset by an attribute or a global, incomplete"
}

test "one super() leads to different places for different classes" with scenarios {
  kit = `
    class _Base:
        def __init__(self, color="black"):
            self.color = color

    class _Dark(_Base):
        def __init__(self, **kw):
            kw.setdefault("color", "navy")
            super().__init__(**kw)

    class _Framed(_Base):
        def __init__(self, color="grey", width=1, **kw):
            self.frame = f"{width}px {color}"
            super().__init__(**kw)

    class Panel(_Dark, _Framed):
        pass

    class Tile(_Framed, _Dark):
        pass

    class Plain(_Dark):
        pass
    `
  stdout = """
    Panel (kit.py:15)
      OPTION  DEFAULT  USED BY
      color   'navy'   _Framed.__init__
      width   1        _Framed.__init__
      Any other name is refused.

    Tile (kit.py:18)
      OPTION  DEFAULT  USED BY
      color   'grey'   _Framed.__init__
      width   1        _Framed.__init__
      Any other name is refused.

    Plain (kit.py:21)
      OPTION  DEFAULT  USED BY
      color   'navy'   _Base.__init__
      Any other name is refused.

    """
  expect run_among([("kit.py", kit)], "kit.py") == CommandResult { stdout }
}

test "a class's list is in its place among the functions, and its methods follow it"
    with scenarios {
  kit = `
    def first(): pass
    class _Base:
      def show(self, **kw): return self._body(**kw)
      def hide(self, **kw): pass
      def _body(self, size=1): return str(size)
    @library.wrap
    class Wrapped(_Base): hide = None
    class Card(_Base):
      def hide(self): pass
      @classmethod
      def blank(cls, **kw): return cls(**kw)
    def last(): pass
    `
  stdout = """
    first (kit.py:1)
      It has no named options.
      Any other name is refused.

    Wrapped (kit.py:7) INCOMPLETE
      It has no named options.
      There may be more options, as they reach unknown code: @library.wrap

    Wrapped.show (kit.py:3) INCOMPLETE
      It has no named options.
      There may be more options, as they reach unknown code: @library.wrap

    Card (kit.py:8)
      It has no named options.
      Any other name is refused.

    Card.blank (kit.py:11)
      It has no named options.
      Any other name is refused.

    Card.show (kit.py:3)
      OPTION  DEFAULT  USED BY
      size    1        _Base._body
      Any other name is refused.

    last (kit.py:12)
      It has no named options.
      Any other name is refused.

    """
  expect run_among([("kit.py", kit)], "kit.py") == CommandResult { stdout }
}

test "options are followed through super(), and making a class is checked" with scenarios {
  kit = `
    class Widget:
        def __init__(self, id=None, color="black", size=12):
            self.id = id
            self.color = color
            self.size = size

    class Button(Widget):
        def __init__(self, label, **kw):
            self.label = label
            self.padding = 4 * kw.pop("size", 1)
            kw.setdefault("color", "blue")
            super().__init__(id="button", **kw)

    def submit(**kw):
        return Button("Send", **kw)
    `
  page = `
    from kit import Button, submit
    Button("Go", size=2, color="red")
    Button("Go", colr="red")
    Button("Go", id="go")
    submit(sise=2)
    `
  stdout = """
    Widget (kit.py:1)
      OPTION  DEFAULT  USED BY
      color   'black'  Widget.__init__
      id      None     Widget.__init__
      size    12       Widget.__init__
      Any other name is refused.

    Button (kit.py:7)
      OPTION  DEFAULT     USED BY
      color   'blue'      Widget.__init__
      label   (required)  Button.__init__
      size    1           Button.__init__
      Already supplied by a wrapper: id
      Any other name is refused.

    submit (kit.py:14)
      OPTION  DEFAULT  USED BY
      color   'blue'   Widget.__init__
      size    1        Button.__init__
      Already supplied by a wrapper: id, label
      Any other name is refused.

    page.py:3: misspelled: Button has no option 'colr'. Did you mean 'color'?
    page.py:4: supplied twice: Button.__init__ already passes 'id' to Widget.__init__.
    page.py:5: misspelled: submit has no option 'sise'. Did you mean 'size'?
    Checked 4 calls on 1 page, and found 3 problems.

    """
  expect run_among([("kit.py", kit), ("page.py", page)], "kit.py page.py")
    == CommandResult { exit_code: 1, stdout }
}

test "an inherited method has a list for each class, and its calls are checked" with scenarios {
  base = `
    class Block:
        def render(self, **kw):
            margin = kw.pop("margin", 0)
            return f"<div style='margin:{margin}'>{self._body(**kw)}</div>"

        def _body(self, text="", align="left"):
            return f"<p align={align}>{text}</p>"

        def close(self):
            return "<hr>"
    `
  cards = `
    from .base import Block

    class Card(Block):
        def _body(self, text="", shade="grey"):
            return f"<p class={shade}>{text}</p>"

        def preview(self, **kw):
            kw.setdefault("shade", "white")
            return self.render(margin=2, **kw)
    `
  page = `
    from kit.base import Block
    from kit.cards import Card
    Block().render(align="right")
    card = Card()
    card.render(shade="blue", margin=1)
    card.render(align="right")
    card.preview(margin=1)
    card.close()
    `
  stdout = """
    Block (kit/base.py:1)
      It has no named options.
      Any other name is refused.

    Block.render (kit/base.py:2)
      OPTION  DEFAULT  USED BY
      align   'left'   Block._body
      margin  0        Block.render
      text    ''       Block._body
      Any other name is refused.

    Card (kit/cards.py:3)
      It has no named options.
      Any other name is refused.

    Card.preview (kit/cards.py:7)
      OPTION  DEFAULT  USED BY
      shade   'white'  Card._body
      text    ''       Card._body
      Already supplied by a wrapper: margin
      Any other name is refused.

    Card.render (kit/base.py:2)
      OPTION  DEFAULT  USED BY
      margin  0        Block.render
      shade   'grey'   Card._body (kit/cards.py:4)
      text    ''       Card._body (kit/cards.py:4)
      Any other name is refused.

    page.py:6: misspelled: Card.render has no option 'align'.
    page.py:7: supplied twice: Card.preview already passes 'margin' to Block.render.
    Checked 6 calls on 1 page, and found 2 problems.

    """
  files = [("kit/base.py", base), ("kit/cards.py", cards), ("page.py", page)]
  expect run_among(files, "kit page.py") == CommandResult { exit_code: 1, stdout }
}

test "a class method makes the class that it's called on" with scenarios {
  kit = `
    class Link:
        def __init__(self, url, target="_self"):
            self.url = url
            self.target = target

        @classmethod
        def home(cls, **kw):
            return cls("/", **kw)

    class Popup(Link):
        def __init__(self, url, **kw):
            kw["target"] = kw.pop("window", "_blank")
            Link.__init__(self, url, **kw)

    class Anchor(Link):
        def __init__(self, url, **kw):
            self.url = "#" + url
    `
  page = `
    import kit
    kit.Popup.home(window="help")
    kit.Link.home(window="help")
    kit.Popup("/map", target="map")
    kit.Anchor("top", target="map")
    `
  stdout = """
    Link (kit.py:1)
      OPTION  DEFAULT     USED BY
      target  '_self'     Link.__init__
      url     (required)  Link.__init__
      Any other name is refused.

    Link.home (kit.py:7)
      OPTION  DEFAULT  USED BY
      target  '_self'  Link.__init__
      Already supplied by a wrapper: url
      Any other name is refused.

    Popup (kit.py:10)
      OPTION  DEFAULT     USED BY
      url     (required)  Link.__init__
      window  '_blank'    Link.__init__ as target
      Swallowed, with no effect: target
      Any other name is refused.

    Popup.home (kit.py:7)
      OPTION  DEFAULT   USED BY
      window  '_blank'  Link.__init__ as target
      Swallowed, with no effect: target
      Already supplied by a wrapper: url
      Any other name is refused.

    Anchor (kit.py:15)
      OPTION  DEFAULT     USED BY
      url     (required)  Anchor.__init__
      Any other name is swallowed.

    Anchor.home (kit.py:7)
      It has no named options.
      Already supplied by a wrapper: url
      Any other name is swallowed.

    page.py:3: misspelled: Link.home has no option 'window'.
    page.py:4: swallowed: Popup accepts 'target', but nothing uses it.
    page.py:5: swallowed: Anchor accepts 'target', but nothing uses it.
    Checked 4 calls on 1 page, and found 3 problems.

    """
  expect run_among([("kit.py", kit), ("page.py", page)], "kit.py page.py")
    == CommandResult { exit_code: 1, stdout }
}

test "an unread base, a stored bundle and an uncertain object are unknown code" with scenarios {
  kit = `
    import forms

    class Email(forms.Field):
        def __init__(self, label, **kw):
            self.label = label
            kw.setdefault("required", True)
            super().__init__(**kw)

    class Input:
        def __init__(self, name, **attrs):
            self.name = name
            self.attrs = attrs

        def render(self, color="black", **kw):
            return f"<input name={self.name} color={color}>"

    def draw(widget, **kw):
        return widget.render(**kw)
    `
  page = `
    from kit import Email, Input, draw
    Email("Address", requird=False)
    Input("q", nmae="r")

    def show(widget):
        return widget.render(colr="red")
    `
  stdout = """
    Email (kit.py:3) INCOMPLETE
      OPTION    DEFAULT     USED BY
      label     (required)  Email.__init__
      required  True        unknown code (forms.Field)
      There may be more options, as they reach unknown code: forms.Field

    Input (kit.py:9) INCOMPLETE
      OPTION  DEFAULT     USED BY
      name    (required)  Input.__init__
      There may be more options, as they reach unknown code: an attribute or a global

    Input.render (kit.py:14)
      OPTION  DEFAULT  USED BY
      color   'black'  Input.render
      Any other name is swallowed.

    draw (kit.py:17) INCOMPLETE
      OPTION  DEFAULT     USED BY
      widget  (required)  draw
      There may be more options, as they reach unknown code: widget.render

    Checked 2 calls on 1 page, and found 0 problems.

    """
  expect run_among([("kit.py", kit), ("page.py", page)], "kit.py page.py")
    == CommandResult { stdout }
}
