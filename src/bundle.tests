import ./values { Atom }

fn code(text: Str) -> Value { only(:computed(text)) }

table Key | text: Str {
  a       | "a"
  b       | "b"
  c       | "c"
}

type Step =
  | put(Key, u8)
  | remove(Key)
  | merge_above(List<(Key, u8)>)
  | merge_beneath(List<(Key, u8)>)

fn bundle_of(pairs: [(Key, u8)]) -> Bundle {
  var bundle = Bundle()
  for (key, number) in pairs { bundle.put(key.text, code("{number}")) }
  bundle
}

test "a bundle with nothing uncertain in it acts as a plain map" (steps: List<Step>) {
  var bundle = Bundle(), model = Map<Key, u8>()
  for step in steps {
    match step {
      :put(key, number) => {
        bundle.put(key.text, code("{number}"))
        model[key] = number
      }
      :remove(key) =>
        expect bundle.remove(key.text).may_be_present() == (model.swap_remove(key) is not none)
      :merge_above(pairs) => {
        bundle = bundle.under(bundle_of(pairs))
        for (key, number) in pairs { model[key] = number }
      }
      :merge_beneath(pairs) => {
        bundle = bundle_of(pairs).under(bundle)
        for (key, number) in reverse pairs { _ = model.get_or_insert(key, number) }
      }
    }

    for key in Key.all {
      expect bundle.get(key.text)
        == if model.get(key) is some(number) { code("{number}") } else { only(:absent) }
    }
  }
}

test "what's removed from an open bundle stays out through a merge" {
  var options = Bundle.open()
  expect options.remove("a").atoms == [:absent, :supplied("a", values.Known {})]

  merged = bundle_of([(:a, 1), (:b, 2)]).under(options)
  expect merged.get("a") == code("1")
  expect merged.get("b").atoms == [:supplied("b", values.Known {}), :computed("2")]
  expect merged.is_open()
}

test "an entry that only one path sets may be absent" {
  expect bundle_of([(:a, 1)]).or_else(Bundle()).get("a").atoms == [:computed("1"), :absent]
}

test "unknown code may have changed any entry" {
  var bundle = bundle_of([(:a, 1)])
  bundle.alter("fix")
  expect bundle.get("a").atoms == [:computed("1"), :absent, :altered("fix")]
  expect bundle.get("b").atoms == [:absent, :altered("fix")]
}
