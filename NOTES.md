# Notes

## Open questions about the spec
- **What counts as options reaching unknown code?** We take it to mean that a name we haven't listed could get there, as
  in `requests.get(**options)`. Handing one named value to a library, as in `escape(title)`, is a use of that option. It
  can't hide another, so the list stays complete.

## Rules that must always hold
1. An option that a wrapper consumes is never credited to the helper beneath it.
2. The default shown is the one that really takes effect.
3. If options reach unknown code, the list is marked incomplete and no spelling is condemned.
4. A list that isn't marked incomplete leaves out no option that works.
5. A call in which every option takes effect is never reported.
6. My helpers and pages are only read. They are never run or changed.
