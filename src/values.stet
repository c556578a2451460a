// What the tracer knows about a Python value: the set of things that it may be.
import ./project { ClassId, FunctionId, Lookup }
import ./syntax { Constant }

// The value of an option that's being followed. `alias` is the name that it now goes by.
pub data Given {
  option: Text,
  alias: Text,
  literal: Constant? = none,
  known: Known = Known {},
  repacking: Repacking? = none,
}

// A wrapper repacks an option if it makes something from it, and puts that back in a dictionary
// under the same name, as in `kw["color"] = kw["color"].lower()`. This is the code that does it.
pub data Repacking { function: FunctionId, source: Text }

// How earlier tests of an option came out, so that a later test agrees with them.
pub data Known { is_truthy: Bool? = none, is_none: Bool? = none }

pub type Atom =
  | absent  // there's no such entry
  | given(Given)
  | supplied(Text, Known)  // what the caller gave for this other option, which isn't being followed
  | anything(Known)        // the same, before its name is known
  | key(Given)             // the name of an option that's being followed, as a loop sees it
  | any_key(List<Text>)    // the name of any entry but these
  | constant(Constant)
  | computed(Text)                  // the result of this code
  | altered(Text)                   // whatever this unknown code put there
  | sequence(List<Value>, Wording)  // its items
  | worked_out(Atom, basis: Value)  // a value that's made from an option, which had this default
  | dictionary(Int)                 // a Bundle in the tracer's heap
  | method(Int, Text)               // a method of such a dictionary
  | view(Int, Side)
  | generator(Int)  // by its number, and only while late ones are being looked for
  | function(FunctionId)
  | class(ClassId)
  | object(ClassId, Text)  // one of exactly this class, and the code that it's the result of
  | parent(Lookup)         // the result of `super()`, which has no name to look up yet
  | member(Lookup)         // a method, or any other member that's about to be called
  | module(Text)
  | either(Text, List<Atom>)         // on a page, a name that imports may leave as any of these
  | external(Text, is_unread: Bool)  // a name from outside the project, such as builtins.dict

// How a sequence is shown as a default. A dictionary has a basis of its own in the heap.
pub type Wording = items | code(Text) | basis(Value)

pub type Side = keys | values | items

// The option that stands for every name that the code doesn't mention.
pub const stranger = "*stranger"

// The option that stands for each argument that a page gives by position.
pub const by_position = "*position"

pub data Value { atoms: List<Atom> }

pub fn only(take atom: Atom) -> Value { Value { atoms: [atom] } }

pub fn tuple(take items: List<Value>) -> Value { only(:sequence(items, :items)) }

pub fn anything() -> Atom { :anything(Known {}) }

// The value of code that's never reached.
pub fn nothing() -> Value { Value { atoms: [] } }

pub fn Value.may_be_absent(self) -> Bool { @atoms.has(:absent) }
pub fn Value.may_be_present(self) -> Bool { @atoms.any(atom => atom != :absent) }

// Whether an entry is sure to be there, or the code that was read may have set it. That leaves out
// those that only some caller, or unknown code, may have set.
pub fn Value.is_written(self) -> Bool {
  if not @may_be_absent() { return true }
  @atoms.all(atom => atom is not :altered(_))
    and @atoms.any(atom => atom is not :absent | :supplied(_, _))
}

// Widens this value, so that it may also be whatever `other` may be.
pub fn Value.include(edit self, other: Value) {
  claim every atom: Atom {
    @atoms.has(atom) == ((old @atoms).has(atom) or other.atoms.has(atom))
  }

  for added in other.atoms { @atoms.push_unique(added) }
}

pub fn Value.or_else(self, other: Value) -> Value {
  var value = copy self
  value.include(other)
  value
}

pub fn Value.present(self) -> Value {
  claim every atom: Atom {
    result.atoms.has(atom) == (@atoms.has(atom) and atom != :absent)
  }

  Value { atoms: @atoms.filter(atom => atom != :absent) }
}

// Applies a default, as `pop`, `get`, `setdefault`, a merge and a parameter all do.
pub fn Value.or_default(self, default: Value) -> Value {
  // A default never takes effect where an earlier layer has supplied a value.
  claim if not @may_be_absent() { result == self }

  // Otherwise it does, and nothing else is gained or lost.
  claim if @may_be_absent() {
    every atom: Atom {
      result.atoms.has(atom) == (default.atoms.has(atom) or (@atoms.has(atom) and atom != :absent))
    }
  }

  if @may_be_absent() { @present().or_else(default) } else { self }
}

// Returns this value as it's known once it has been stored or passed under `name`.
pub fn Value.named(self, name: Str) -> Value {
  Value { atoms: @atoms.map(atom => named(atom, name)) }
}

fn named(atom: Atom, name: Str) -> Atom {
  match atom {
    :given(given) => :given(Given { ..given, alias: name })
    :anything(known) => :supplied(name, known)
    else => atom
  }
}

pub fn Value.with_option_named(self, option: Str) -> Value {
  Value {
    atoms: @atoms.map(atom => if atom is :given(given) {
      :given(Given { ..given, option })
    } else {
      atom
    }),
  }
}

pub fn text_constant(text: Str) -> Constant {
  Constant { shown: "'{text}'", kind: :text(text), is_truthy: not text.is_empty() }
}

// Returns the options whose values this may be.
pub fn Value.givens(self) -> List<Given> {
  @atoms.filter_map(atom => if atom is :given(given) { given } else { none })
}

// Returns this value once its options have been used, so that they're followed no further.
pub fn Value.spent(self, source: Str) -> Value {
  claim every atom in result.atoms { atom is not :given(_) }

  Value {
    atoms: @atoms.map(atom => if atom is :given(_) | :key(_) { :computed(source) } else { atom }),
  }
}

// Returns the real value, whatever it was worked out from.
pub fn Atom.plain(self) -> read Atom {
  if self is :worked_out(inner, _) { inner } else { self }
}

pub fn Value.plain(self) -> Value { Value { atoms: @atoms.map(atom => copy atom.plain()) } }

// Returns the dictionary that this refers to, if any.
pub fn Atom.dictionary_id(self) -> Int? {
  if self is :dictionary(id) | :method(id, _) | :view(id, _) { id } else { none }
}

// Returns this value with what can't be worked out named by `source`, which is where it's wanted.
pub fn Value.labeled(self, source: Str) -> Value {
  var value = nothing()
  for atom in @atoms {
    value.atoms.push_unique(match atom {
      :computed(_) => :computed(source)
      :object(class, _) => :object(class, source)
      else => atom
    })
  }

  value
}

// Returns the string that this is sure to be.
pub fn Value.text(self) -> Text? {
  text = try (try @atoms.first()).text()
  if @atoms.all(atom => atom.text() == text) { text } else { none }
}

pub fn Atom.text(self) -> Text? {
  match @plain() {
    :constant(Constant { kind: :text(text), .. }) => text
    :given(given) => Atom.constant(try given.literal).text()
    :key(given) => given.alias
    else => none
  }
}
