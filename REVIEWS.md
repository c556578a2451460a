# Reviews

## 2027-01-09, of commit 97cbc7c
I wrote about 150 helpers and classes by hand, and compared their lists and findings with real calls. They covered merges,
renames, prefixes, closures, fallbacks, decorators, dispatch tables and positional arguments. I also tried links, odd
encodings, clashing module names, very long pages, much of Python's library and 18 real packages. Nothing panicked.

The inputs below share this helper:

    def tag(text="", color="black"): return f"{text}:{color}"

### Bugs, worst first
1. **An option that a page gives by position, and a wrapper gives by name, isn't reported as supplied twice.**

       def button(*args, **kw):
           kw.setdefault("color", "blue")
           return tag(*args, **kw)

   The page calls `button("Go", "red")`. Python raises "got multiple values for argument 'color'", so it should be
   reported as supplied twice, which SPEC.md asks for. The program says "Checked 1 call on 1 page, and found 0 problems".
   The same happens with `def button(*args, color="blue", **kw)`, and with a `functools.partial` that fixes `color`.

2. **A table that a decorator of the usual shape changes is still trusted, so the default is wrong.**

       THEME = {"color": "red"}
       def dark(f):
           def wrapper(*args, **kwargs):
               args[0]["color"] = "white"
               return f(*args, **kwargs)
           return wrapper
       @dark
       def css(theme): return f"color: {theme['color']}"
       SHEET = css(THEME)
       def button(**kw): return tag(**{**THEME, **kw})

   `button()` really uses `'white'`. The named files change the table, so by "Global tables" in README.md the row should
   say `(whatever **THEME sets)`, as it does if `css` makes the change itself. It says `color 'red'`, in a complete list.
   The same happens if the decorated function returns `THEME` and the decorator changes that result.

3. **One short helper takes minutes to list.** Write `NAMES` out as a list of 120 strings, `"opt0"` to `"opt119"`.

       def split(**kw):
           style = {}
           for key in list(kw):
               if key in NAMES:
                   style[key] = kw.pop(key)
           if kw:
               raise TypeError(kw)
           return style

   It should take seconds, or be called too tangled. It took 211 s, with 36 s for 80 names, 10 s for 60 and 2 s for 40.
   Real code does this. The package docker 7.1.0 (14,000 lines) has such loops over 82 names, and had printed nothing
   when I stopped it after 9 minutes. Nor had 606 files of Python's library after 5 minutes, though its modules and
   packages take 80 s in all when they're run one at a time.

4. **A fallback after `strip()`, `lower()` or `int()` is missing from the row.**

       def button(color=""):
           color = color.strip() or "red"
           return tag(color=color)

   `button()` uses `'red'`, so rule 2 wants that shown, as it is for `color or "red"` and for
   `color.strip() if color else "red"`. The row only says `''`. The same goes for `color = color.strip()` followed by
   `if not color: color = "red"`, for `kw.pop("color", "").lower() or "red"`, and for `size = int(size) or 12`.
   A fallback that a nested function sets by `nonlocal` is missed too, and the row only says `None`.

5. **A page's calls go unchecked, with exit code 0, if it uses a starred helper's name again later.**

       from helpers import *
       tag = tag(colr="red")

   Python raises a TypeError, so `colr` should be reported, as it is after `from helpers import tag`. The program says
   "Checked 0 calls on 1 page, and found 0 problems", with no "not checked" line. A later `for tag in ...` does the same.

6. **A correct call through a table of helpers is called misspelled.** The helpers also have `def plain(text): return text`.

       RENDER = {"rich": tag, "plain": plain}
       def show(fmt):
           if fmt == "plain":
               return plain("a")
           return RENDER[fmt]("a", color="red")

   `color` always takes effect, so by rule 5 nothing should be reported. The program says "misspelled: plain has no
   option 'color'", and exits with 1. "Conditions" in README.md only allows an extra user or default. Python's own
   `xml/etree/ElementTree.py` gets this finding too.

7. **One stale name in a wrapper gets the page's correct options reported as swallowed.**

       def link(**kw):
           kw.setdefault("colour", "red")
           return tag(**kw)

   `link(text="a")` raises because of `colour`, and `text` would be used otherwise. The page's only finding is
   "swallowed: link accepts 'text', but nothing uses it", which tells its editor to remove the wrong thing. The list has
   `color` and `text` as swallowed too, though it does add "Every call ends in an exception".

8. **A helper file with the name of one of Python's modules is taken for that module.** Take `kit/html.py`, with
   `def escape(s): return s` and no `kit/__init__.py`. Beside `kit`, `home.py` has `import html` and
   `html.escape("a", quote=False)`, and runs correctly. With the arguments `kit home.py`, the program says "misspelled:
   escape has no option 'quote'". That's Python's own `html`, which is unknown code, so no spelling should be condemned.

9. **Links can keep helpers from being read or found.** Both cases exit with 2. If `kit/html.py` is a link to a readable
   `../shared/html.py`, the program says "access is denied", with advice about package.stet. NOTES.md only excludes links to
   folders. If the helpers' folder is given as `ui`, a link to `b/kit`, they're listed, but a page with
   `from ui.html import button` is told that it "comes from a module that wasn't read".

### For the owner to decide
I saw each of these. Most are limits that README.md or NOTES.md gives, but each can mislead without a warning.

These let a page with a wrong option pass, with exit code 0:
- A folder of pages that's a link, inside the pages' folder, is skipped without a word.
- Calls from a module that wasn't read get no "not checked" line, once the page has one checked call.
- Helpers made by `fast = timed(tag)` or `red = make("red")` have no list, and their calls aren't checked or counted.
- Nor are `c.add(colr=1)` after `with Card() as c`, or a call in a lambda whose enclosing function imports the helper.
- `button(style={"color": "x"}, color="y")` isn't reported if the helper calls `tag(**style, **kw)`, though it raises.
- A method's decorator with `wrapper(self, *args, **kwargs)`, a very common form, turns its spelling checks off. That
  list is at least marked `INCOMPLETE`.

These give a list that isn't what takes effect:
- After `x = library.paint(THEME)`, the row shows the table as it's written.
- The row says `None`, and not the fallback, after `shown = int(size) if size else 12`, after `color = pick(color, "red")`
  with a function of your own, and after `try: size = int(size)` with `except TypeError: size = 12`.
- A working `visible=False` is listed as "Refused", if the helper returns early for it and otherwise passes it on.
- A helper that catches the TypeError from `tag(**kw)` and carries on says "Any other name is refused".
