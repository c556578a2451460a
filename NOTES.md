# Notes

## Open questions
None.

## Rules that must always hold
1. An option that a wrapper consumes is never credited to the helper beneath it.
2. The default shown is the one that really takes effect, for that class if there is one. The one that takes effect in
   a call with only the required options is always among those shown, as it's written.
3. If options reach unknown code, which includes a base or a method that can't be followed, the list is marked
   incomplete and no spelling is condemned.
4. A list that says what becomes of "any other name" leaves out no option that works.
5. A call whose options always take effect is never reported, except for a near miss. That's an unlisted name within one
   slip in three letters of an option, when all that happens to it is that its bundle is counted or tested for
   emptiness.
6. An option that's only checked for and handed on, to where nothing uses it, is reported as swallowed.
7. My helpers and pages are only read. They are never run or changed.
8. A run that says something wasn't checked never exits with 0 or 1.
9. An option is only credited to a method that would really run for that class.
10. An option isn't given another's default just because the two are stored or looped over together.
11. A value that's worked out from an option is never shown as a default of that option.
12. Putting a decorator on a function changes no list and no finding, apart from line numbers, if it has the usual shape
    and only passes the call on and the result back, as `@timed` does.
13. A definition that may never run never gets a correct call condemned.

## Other rules
These are the ones that neither SPEC.md nor README.md gives.

### What has a list
- `name = functools.partial(...)` and `name = lambda ...` at the top level are helpers. A lambda or another function
  that a class's body gives a name, as in `draw = render`, is a method. A page's own function is checked if it has a
  `**`.
- Named parameters are options too, unless they're positional-only, or a method's `self` or `cls`. If a real option has
  that name too, it's listed as already supplied.
- A folder's hidden entries and `site-packages` are skipped.

### Who uses an option
- A value that's passed on unchanged, by keyword or in a call that has a `**`, is followed to the function beneath. A
  wrapper that works with the value, or passes it by position in any other call, consumes it.
- A value that's returned as it is, is used by the function that returns it. But if it's in a tuple, or that function
  was also handed a dictionary, it's followed back to the caller, which is named.
- An option is used if a loop over its bundle does anything on its turn but hand it on or drop it. A loop that works
  with neither the name nor the value only counts the bundle. Counting a bundle, or asking whether it's empty, uses its
  options, unless that's only to hand it on or refuse it.
- A function that only tests an option on its way down, to validate it or fill in a default, isn't named as its user.
  Unknown code, and a function that only counts the bundle, are only named if nothing else uses the option.
- An option that's stored is used, even if it's always overwritten later, since other code may read it meanwhile. Its
  default is then what was there before that. If it's stored with a fallback, and then read back and passed on by that
  function, the function beneath is a user too. It's never required or refused because of a test of the stored value, if
  a call comes between the store and the test.
- An option that's unpacked, by an assignment or by `*`, is used whole. If it's tested first, what's unpacked into the
  same targets in its place is its fallback, unless one of them is read in between.
- An option that goes into a `raise` is used, even in a dictionary made earlier, if the code has put it in a dictionary
  by name, given it a default there or picked it out by name. Any other entry of a bundle that's raised is a leftover,
  and so is one in a `**` parameter that's refused for not being empty.

### Which defaults a row shows
- A row shows every default that can take effect, in the same words and order whether or not the helper tests the option
  before using it. If one function reads an option twice, its row has both defaults. A read that only decides a test
  adds its default too, unless that's None, 0, `''` or a sentinel, or is replaced.
- Options that are assigned side by side, or looped over in a tuple or a list, have the rows that they'd have if that
  were written out one by one.
- Say a wrapper only passes `id` on if it isn't None, to a helper that writes out every entry or to unknown code. Its
  default is `(unset)` if the wrapper does that by `options["id"] = id`, and otherwise `None`. Neither passes a value.
- For rule 11, what a table has under an option's value is worked out from that option, and so is a tuple or a
  dictionary that holds it. That isn't seen if the option was put there by `attrs["class"] = css`, or by another
  function, and only the whole is worked with.
- In deciding whether one option takes another's place in all of its uses, those by unknown code count, and so does a
  test, unless it only finds a blank default. There are three special cases:
  - One that's only there because a flag hasn't moved the other over it, as in `if is_old and width: size = width`, is
    shown if it takes every use in its row.
  - It doesn't win if it's the other's own value that asks for it, as in `if height <= 0: height = width`.
  - What's converted from one that wins is left out of the other's row, just as its value is.
- If a converted option's fallback goes to a function that also gets the option as it's given, it's shown in the row of
  the function that converts it.

### How a default is written
- A dictionary is shown as it's written, whatever the helper then adds to it. A tuple of joined names, or a global list
  or set of them, is shown written out.
- A fallback on another option that's been stored is shown as the attribute, such as `self.color`.
- A class's value that's read by the class's name, as in `Theme.INK`, is shown as it is through `cls`. But if the class
  has a base that wasn't read, as an `Enum` has, code outside it shows the name.

### What's reported on a page
- Pages are checked in branches that are switched off, such as `if DEBUG:`, and in loops over an empty list. A branch
  that's taken on some turns of a loop is only checked with the values of those turns.
- An option that's supplied twice on only some paths is reported, since the page may crash, unless neither of the two is
  sure to be there. One that some path uses isn't called swallowed or refused.
- Passing None for an option that has no effect in that one call isn't reported.
- A helper that uses every name it gets, as one that writes HTML attributes does, has no misspellings. Nor has one that
  calls `setattr(widget, key, value)` or `write(key, value)` in a loop over its bundle, and its list isn't incomplete.
- An incomplete helper's calls are still reported for a name that its own code drops, refuses or supplies twice. But
  nothing is said of an unlisted name that's only dropped in some calls, and may reach unknown code in others.
- A "not checked" line gives a helper's own name, even if the page imports it under another, unless that name may be
  either of two helpers whose own names differ. The line for a name that may be more than one function is among the
  findings, in the pages' order, and the others come after them.

### Imports
- A module counts as not read if two that were read have its name and neither is nearer, and so does a name that's
  missing from a package. `import *` from such a module is taken not to replace any name. But a name that nothing else
  is sure to bind may come from it, so a page's call of that may be "not checked".
- A value or a function that's sure to be defined after `import *` replaces the star's. If it may not be, or the star
  may not run or bring it, the lists are those of the same names imported one by one. So a value is shown by its name,
  and a function is unknown code, unless it's the same one either way.
- Any import in a `try` may fail, and what its handlers assign counts as imported. Only a `raise`, `exit()`, `quit()` or
  `sys.exit()` is known to end a module early.

### Generators
- One that isn't late is traced as if it ran at once, where it's made. So is any `async def` with no `yield`, where it's
  called.
- A generator is only known to be used up by a loop that ends, by unpacking, or by a call such as `join`, `list` or
  `sorted`. Handing its dictionary to unknown code counts as a change. Setting one of its variables again only counts if
  that may hold an option, a test of one or a dictionary.
- In a late generator on a page, a call is only checked for the keywords that are written in it.

### Limits that make every run end
- A literal with more than 256 items is unknown data.
- A call more than 500 layers down, or a fourth different call of one function within itself, is unknown code.
- Code that takes over a million steps to trace is reported as too tangled.
- A table that's handed more than 500 layers down, or to one function in more than 64 different ways, is taken to
  change. A class that's handed on like that is followed no further.
- A file that nests more than 56 levels deep is reported as unreadable.
