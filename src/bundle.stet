// What the tracer knows about a dictionary of options.
import ./values { Value, only }

// `rest` is what any key without an entry may hold. A key that's been removed keeps an entry, which
// says that it's absent.
pub type Bundle { pub readonly entries: Map<Text, Value>, pub readonly rest: Value }

pub fn Bundle.new(take rest: Value = only(:absent)) -> Bundle { Bundle { entries: Map(), rest } }

// A bundle in which a caller may have put anything.
pub fn Bundle.open() -> Bundle { Bundle(Value { atoms: [:absent, values.anything()] }) }

pub fn Bundle.get(self, key: Str) -> Value {
  if @entries.get(key) is some(value) { value } else { @rest.named(key) }
}

pub fn Bundle.put(edit self, key: Str, take value: Value) {
  claim @get(key) == old value
  claim every other: Text {
    if other != key { @get(other) == (old self).get(other) }
  }

  @entries[key] = value
}

// Takes an option out, as `pop`, `del` and a named parameter do.
pub fn Bundle.remove(edit self, key: Str) -> Value {
  claim result == (old self).get(key)

  // Nothing of it is left to pass on, even in a bundle that may hold anything.
  claim @get(key).atoms == [:absent]
  claim every other: Text {
    if other != key { @get(other) == (old self).get(other) }
  }

  value = @get(key)
  @put(key, only(:absent))
  value
}

// Returns `{**self, **top}`.
pub fn Bundle.under(self, top: Bundle) -> Bundle {
  // The top's entry wins, and the one beneath is only its default.
  claim every key: Text {
    if @entries.has(key) or top.entries.has(key) {
      result.get(key) == top.get(key).or_default(@get(key))
    }
  }

  var entries = Map<Text, Value>()
  keys = @keys_with(top)
  for at, key in keys {
    invariant every done in keys[..at] { entries.get(done) == top.get(done).or_default(@get(done)) }

    entries[key] = top.get(key).or_default(@get(key))
  }

  Bundle { entries, rest: top.rest.or_default(@rest) }
}

// Returns a bundle that may be either of these, for where two paths meet.
pub fn Bundle.or_else(self, other: Bundle) -> Bundle {
  entries = Map.of(@keys_with(other), key => (key, @get(key).or_else(other.get(key))))
  Bundle { entries, rest: @rest.or_else(other.rest) }
}

fn Bundle.keys_with(self, other: Bundle) -> List<Text> {
  claim every key: Text {
    result.has(key) == (@entries.has(key) or other.entries.has(key))
  }

  @entries.keys() + other.entries.keys().filter(key => not @entries.has(key))
}

// Allows for any entry, apart from those that are `spared`, having been set to `value`.
pub fn Bundle.may_set_others(edit self, spared: [Text], value: Value) {
  var change = Bundle(value.or_else(only(:absent)))
  for key in spared { change.put(key, only(:absent)) }
  self = @under(change)
}

// Allows for unknown code having set or removed any entry.
pub fn Bundle.alter(edit self, by: Str) {
  self = @or_else(Bundle(Value { atoms: [:absent, :altered(by)] }))
}

// Whether a caller may have chosen its other keys, whatever has become of their values.
pub fn Bundle.is_open(self) -> Bool { @rest.atoms.any(atom => atom is not :absent | :altered(_)) }
