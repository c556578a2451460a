// The global tables that a Python value may be or contain, and the code that may lead to them. Most
// values have none.
import ./project { ClassId, FunctionId, Meaning, Owner, is_member }

// A table stands for the global itself, and for each dictionary, list or set that's written in it.
pub type Thing =
  | table(Meaning)
  | function(FunctionId)
  | class(ClassId)
  | module(Text)
  | attributes(Owner?)  // a `__dict__`

// `any` is a key that isn't known, and `anywhere` is any number of those, even none.
pub type Key = name(Text) | position(Int) | any | anywhere

// `path` has the keys that lead from the value to the thing.
pub data Reference { path: List<Key>, thing: Thing }

pub type References { pub readonly all: Set<Reference> = Set() }

// A loop can wrap a value up without end, so past these limits it's less exact where a thing is.
const max_keys = 4
const max_position = 32

pub fn References.new() -> References { References {} }

pub fn just(take thing: Thing) -> References {
  References { all: Set.of([Reference { path: [], thing }]) }
}

pub fn References.is_empty(self) -> Bool { @all.is_empty() }

pub fn References.include(edit self, other: References) { @all.add_all(other.all) }

pub fn References.or_else(take self, other: References) -> References {
  @include(other)
  self
}

// Returns what the value itself may be.
pub fn References.things(self) -> List<Thing> {
  @all.filter_map(each => if each.path is [] | [:anywhere] { copy each.thing } else { none })
}

// Returns the tables that it may be or contain.
pub fn References.tables(self) -> List<Meaning> {
  @all.filter_map(each => if each.thing is :table(global) { copy global } else { none })
}

pub fn References.without_tables_but(self, kept: Meaning?) -> References {
  References {
    all: @all.filter(each => if each.thing is :table(global) { global == kept } else { true }),
  }
}

// Returns just the tables that are written in a class's body.
pub fn References.of_classes(self) -> References {
  References { all: @all.filter(each => each.thing is :table(:value(_, name)) and is_member(name)) }
}

// Returns a new container that has this value under `key`.
pub fn References.under(self, key: Key) -> References {
  References { all: Set.of(@all.map(each => wrapped(key, each))) }
}

fn wrapped(key: Key, inner: Reference) -> Reference {
  var path: List<Key> = [if key is :position(at) and at > max_position { Key.any } else { key }]
  path.extend(inner.path)
  if path.size > max_keys {
    path.truncate(max_keys - 1)
    path.push(:anywhere)
  }

  Reference { path, thing: inner.thing }
}

fn unwrapped(outer: Reference) -> (Key, Reference)? {
  key = try outer.path.first()
  if key == :anywhere { return (:any, outer) }
  (key, Reference { path: outer.path[1..], thing: outer.thing })
}

// Returns `self[key]`.
pub fn References.part(self, key: Key) -> References {
  parts = @all.filter_map(each => {
    (own, inner) = try unwrapped(each)
    if own == key or own == :any or key == :any { inner } else { none }
  })

  References { all: Set.of(parts) }
}

// Returns a new container with the same entries, under the keys that `moved` gives, if any.
pub fn References.rekeyed(self, moved: fn(Key) -> Key?) -> References {
  entries = @all.filter_map(each => {
    (key, inner) = try unwrapped(each)
    wrapped(try moved(key), inner)
  })

  References { all: Set.of(entries) }
}

pub fn References.shallow_copy(self) -> References { @rekeyed(key => key) }

// Returns a copy that shares no table with this value, and is a part of `owner` if there is one.
pub fn References.deep_copy(self, owner: Meaning?) -> References {
  copied = @all.filter_map(each => if each.thing is :table(_) {
    Reference { path: each.path, thing: :table(try owner) }
  } else {
    copy each
  })

  References { all: Set.of(copied) }
}

// Does `self[key] = value`.
pub fn References.put(edit self, key: Key, value: References) {
  if key != :any { @all.retain(each => each.path.first() != key) }
  @include(value.under(key))
}

const theme = Thing.table(:value(0, "THEME"))

test "a table is found by the keys that it was put under, however many there are" (
  keys: List<Key>,
) {
  path = keys.filter(key => key != :anywhere)
  var value = just(theme)
  for key in reverse path { value = value.under(key).shallow_copy() }
  expect value.deep_copy(none).is_empty()
  for key in path { value = value.part(key) }
  expect value.things() == [theme]
}

test "a container isn't the table that it holds, and loses it when the entry is replaced" {
  var value = just(theme).under(:name("a"))
  expect value.things().is_empty() and value.part(:name("b")).is_empty()
  value.put(:any, References())
  expect value.part(:any).things() == [theme]
  value.put(:name("a"), References())
  expect value.is_empty() and just(theme).shallow_copy().is_empty()
}
