import ./listing { defaults_of, options_of }

test "a table that's handed to a function is changed by every kind of method" {
  method = each("clear", "popleft", "sort", "difference_update")
  code = "T = \{'a': 1}\ndef g(t): t.{method}()\nx = g(T)\ndef f(**kw): use(\{**T, **kw}['a'])"
  expect defaults_of("a", code) == "?**T"
}

test "a value may only have been emptied by a method that resizes it, and not by a set's update" {
  (method, may_empty) =
    each(("clear", true), ("popleft", true), ("sort", false), ("difference_update", false))
  lines = "if tags:\n    tags.{method}()\n    if not tags: use(kw.get('size'))"
  expect options_of("def f(tags, **kw):\n  {lines}").contains("size") == may_empty
}

test "a deque's method is taken to change its argument, and not the global that it's called on" {
  (method, is_deques) =
    each(("append", false), ("appendleft", true), ("sort", false), ("difference_update", false))
  code = "N = 1\nT = \{'b': 2}\ndef g(): N.{method}(T)\ndef f(a=N, **kw): use(a, \{**T, **kw}['b'])"
  expect (defaults_of("a", code), defaults_of("b", code))
    == if is_deques { ("1", "?**T") } else { ("N", "2") }
}
