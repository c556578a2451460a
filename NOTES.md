# Notes

## Open questions
None.

## Rules that must always hold
1. An option that a wrapper consumes is never credited to the helper beneath it.
2. The default shown is the one that really takes effect, for that class if there is one. The one that takes effect in
   a call with only the required options is always among those shown, as it's written.
3. If options reach unknown code, which includes a base or a method that can't be followed, the list is marked
   incomplete and no spelling is condemned.
4. A list that says what becomes of "any other name" leaves out no option that works.
5. A call whose options always take effect is never reported, except for a near miss. That's an unlisted name within one
   slip in three letters of an option, when all that happens to it is that its bundle is counted or tested for
   emptiness.
6. An option that's only checked for and handed on, to where nothing uses it, is reported as swallowed.
7. My helpers and pages are only read. They are never run or changed.
8. A run that says something wasn't checked never exits with 0 or 1.
9. An option is only credited to a method that would really run for that class.
10. An option isn't given another's default just because the two are stored or looped over together.
11. A value that's worked out from an option is never shown as a default of that option.
12. Putting a decorator on a function changes no list and no finding, apart from line numbers, if it has the usual shape
    and only passes the call on and the result back, as `@timed` does.
13. A definition that may never run never gets a correct call condemned.

## Other rules
- Options reach unknown code if a name that isn't listed could get there, as in `requests.get(**options)`. Handing one
  named value to a library, as in `escape(title)`, is a use of that option, and the list stays complete.
- A value that's passed on unchanged, by keyword or in a call that has a `**`, is followed, and credited to the function
  beneath "as" its name there. A wrapper that works with the value, or passes it by position in any other call, consumes
  it.
- A value that's returned as it is, is used by the function that returns it. But if it's in a tuple, or that function
  was also handed a dictionary, it's followed back to the caller, which is named.
- An option that's supplied twice on only some paths is reported, since the page may crash, unless neither of the two is
  sure to be there. One that some path uses
  isn't called swallowed or refused.
- One that's given by position is reported under the name that it clashes with. If a wrapper looks at its `*args`, as in
  `if len(args) < 2`, or the call only makes a partial, that's only if every path raises. Nothing is said of positions
  that are sliced, or lead to code that's too tangled to follow.
- The helpers are the functions and classes at the top level of a file whose names don't begin with `_`. That includes
  `name = functools.partial(...)` and `name = lambda ...`. A page's own function is checked if it has a `**`.
- A listed class's methods are helpers too, its own or inherited, if they take `**` and don't begin with `_`. That
  includes a lambda or another function that its body gives a name, as in `draw = render`.
- Named parameters are options too, unless they're positional-only, or a method's `self` or `cls`. If a real option has
  that name too, it's listed as already supplied.
- A class with a decorator, a metaclass, `__new__` or `__getattribute__` has no rows, and nor do its methods, or a
  method that can be replaced, since their code may never run. The same goes for a class that's defined twice, or whose
  bases can't be put in order. A method with a decorator has rows, as such a function does.
- A helper whose decorators all have the usual shape has the list that it has without them, and so do those above it.
  If it has other decorators too, its list only names the first of those.
- Such a decorator may change a dictionary in its `args` or in the helper's result, unless it only asks for their size,
  truth, type or identity. So for the helpers above, that dictionary has reached unknown code. If the decorator may
  return anything else, they know nothing of the result. That keeps rules 1 to 3 and 9.
- An option that such a decorator counts, or reads in its `args` or the result, isn't swallowed (rule 5). If nothing else
  uses it, it's credited to the function that made the call.
- An exception that such a decorator catches still counts, so an option that raises one is still refused or required.
- A value or a method that a class's body sets twice, or under a condition, counts as one that can be set again.
- A class's value that's read by the class's name, as in `Theme.INK`, is shown as it is through `cls`. But if the class
  has a base that wasn't read, as an `Enum` has, code outside it shows the name.
- A page's `super()` call counts as one call, if it's of `__init__` or a listed method. It's checked for an object of
  exactly the class that it's written in, and reported against the nearest checked base that has that method.
- So is a page's `Table.__init__(self, ...)`, if it's given the method's own `self` and names a checked base of its
  class. It's reported against the class that it names.
- Making a private class, or a page's own class that has no listed base, isn't checked. Nor is calling the `__init__` of
  one by name.
- An option that's stored is used, even if it's always overwritten later, since other code may read it meanwhile. Its
  default is then what was there before that.
- If an option is stored with a fallback, and then read back and passed on by that function, the function beneath is a
  user too. The row of another option that falls back on it shows the attribute, as `self.color`.
- A stored value never makes an option required or refused if a call comes between its store and its test.
- Options that are assigned side by side, or looped over in a tuple or a list, have the rows that they'd have if that
  were written out one by one.
- A dictionary's keys can be a part of a list of names. A default that's a tuple of joined names, or a global list or set
  of them, is shown written out.
- An option that's unpacked, by an assignment or by `*`, is used whole. If it's tested first, what's unpacked into the
  same targets in its place is its fallback, unless one of them is read in between.
- What a table has under an option's value is worked out from that option, and so is a tuple or a dictionary that holds
  it. A dictionary that's a default is shown as it's written, whatever the helper then adds to it.
- A value isn't seen to come from an option if that was put into something by `attrs["class"] = css`, or by another
  function, and only the whole of that is worked with. That's a limit of rule 11.
- An option that wins over another is only shown as its default if it takes that one's place in all of its uses. That
  includes those in other rows, and those by unknown code that no row names. But one that's only there because a flag
  hasn't moved the other over it, as in `if is_old and width: size = width`, is shown if it takes every use in its row.
- An option doesn't win over another if it's that one's value which asks for it, as in `if height <= 0: height = width`.
  A function's test of an option is one of its uses, unless the test only finds a blank default.
- A conversion in an `if` with no `else` doesn't count, even if a fallback was stored in the same place before it. But
  `strip`, `lower`, `upper`, `int` and `float` count anywhere, if they leave the default empty and a later test replaces
  it. That test may be a measure such as `size <= 0`, and it or the fallback may be in a helper beneath.
- If a converted option's fallback goes to a function that also gets the option as it's given, it's shown in the row of
  the function that converts it.
- For a conversion, an option's own name includes the one that a wrapper has passed it on under. What's converted from
  an option that wins over another is left out of that other's row, just as its value is.
- A function that only tests an option on its way down, to validate it or fill in a default, isn't named as its user.
  Unknown code is only named as a user if nothing else uses the option.
- Checking an option only in order to hand it on isn't a use of it. If what's handed on is then ignored, removed or
  overwritten, or loses to a value that's already there, the call is reported as it would be without the check. A check
  that changes anything else is a use, and so is one that keeps a page's 0 or `''` from being handed on. That
  holds even if nothing uses what else it sets, or if its two sides call different wrappers that both drop the option.
- An option that a flag makes the call refuse has a row, with the uses that come before the exception. One that only
  works when it's false, as in `if not kw.get("visible", True): return ""` before `base(**kw)`, is listed as refused,
  though `visible=False` isn't reported.
- A row shows every default that can take effect, in the same words and order whether or not the helper tests the option
  before using it. An empty value isn't shown if it's always replaced before it's used, or always makes the call raise.
- Say a wrapper only passes `id` on if it isn't None, to a helper that writes out every entry or to unknown code. Its
  default is `(unset)` if the wrapper does that by `options["id"] = id`, and otherwise `None`. Neither passes a value.
- A `match` with no literal among its cases uses its subject, if it has a pattern that can't be decided. Otherwise such a
  pattern only tests the subject, unless it captures something.
- Not every path is kept apart. So where two tests depend on each other, a row may have an extra default, such as
  `(unset)`, from a path that's never taken. That's a limit of rule 2.
- If one function reads an option twice, its row has both defaults. A read that only decides a test adds its default
  too, unless that's None, 0, `''` or a sentinel, or is replaced.
- An option is used if a loop over its bundle does anything on its turn but hand it on or drop it. It's also used if the
  code asks whether the bundle is empty, or how large it is, other than to hand it on or refuse it. Such a function is
  only named as the user if nothing else uses the option. A loop that works with neither the name nor the value only
  counts the bundle, so it doesn't hide a near miss.
- A wrapper that converts an option only when it's given, and puts it back under the same name, hasn't consumed it. A
  default that it converts is shown as it's written.
- An unknown name that's quietly dropped is called misspelled if it's within one slip in three letters of an option, and
  otherwise swallowed. One that raises an exception is always called misspelled.
- A helper that uses every name it gets, as one that writes HTML attributes does, has no misspellings. Nor has one that
  calls `setattr(widget, key, value)` or `write(key, value)` in a loop over its bundle, and its list isn't incomplete.
- An incomplete helper's calls are still reported for a name that its own code drops, refuses or supplies twice. But
  nothing is said of an unlisted name that's only dropped in some calls, and may reach unknown code in others.
- Passing None for an option that has no effect in that one call isn't reported.
- Pages are checked in branches that are switched off, such as `if DEBUG:`, and in loops over an empty list. A branch
  that's taken on some turns of a loop is only checked with the values of those turns.
- A global is only trusted if it's bound once, isn't read before that, and no file that's read can change it, by any
  name or in any function that it's handed to, or passes it to a call that's made for its effects (inside a function, as
  the first argument). A change counts even if its function is never called, or its branch is never taken, and a key
  that isn't written out may be any key.
  A bundle that's stored in a global, or kept as a list of pairs, has reached unknown code.
- An option that goes into a `raise` is used, even in a dictionary made earlier, if the code has put it in a dictionary
  by name, given it a default there or picked it out by name. Any other entry of a bundle that's raised is a leftover,
  and so is one in a `**` parameter that's refused for not being empty.
- A generator is traced as if it ran at once, where it's made, unless it's late as README.md describes. Handing its
  dictionary to unknown code counts as a change. It's only known to be used up by a loop that ends, by unpacking, or by
  a call such as `join`, `list` or `sorted`. Setting one of its variables again only counts if the variable may hold an
  option, a test of one or a dictionary. An `async def` with no `yield` is always traced where it's called.
- In a late generator on a page, a call is only checked for the keywords that are written in it.
- What's wrong with a page's `functools.partial` is reported on its first line. One of a helper from a module that
  wasn't read counts as a call of that name.
- A page's call isn't seen if its helper was imported inside a function around the one that makes the call.
- `import *` from a module that wasn't read is taken not to replace any name. But a name that nothing else binds may
  come from it, so a page that calls a helper's name like that may be "not checked". So may one that only binds it under
  a condition.
- A value or a function that's sure to be defined after `import *` replaces the star's. If it may not be, or the star
  may not run or bring it, the lists are those of the same names imported one by one. So a value is shown by its name,
  and a function is unknown code, unless it's the same one either way.
- Any import in a `try` may fail, and what its handlers assign counts as imported. Only a `raise`, `exit()`, `quit()` or
  `sys.exit()` is known to end a module early.
- Anything but a constant counts as another function, if a page's name may be left as that or as an import. If none of
  them is a listed helper, its calls go unchecked without a "not checked" line, as do those of a subclass of such a name.
- A "not checked" line gives a helper's own name, even if the page imports it under another, unless that name may be
  either of two helpers whose own names differ. A module counts as not read if two that were read have its name and
  neither is nearer, and so does a name that's missing from a package.
- A name that may be more than one function has its line among the findings, in the pages' order. Other "not checked"
  lines come after them.
- A folder's hidden entries and `site-packages` are skipped, and links to other folders aren't followed.
- So that every run ends: a literal with more than 256 items is unknown data; a call more than 500 layers down, or a
  fourth different call of one function within itself, is unknown code; code that takes over a million steps to trace is
  reported as too tangled; a table that's handed more than 500 layers down, or to one function in more than 64
  different ways, is taken to change, while a class is followed no further; and a file that nests more than 56 levels
  deep is reported as unreadable.
