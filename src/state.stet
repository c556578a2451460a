// The variables and dictionaries of one function, at one point on one path.
import ./bundle { Bundle }
import ./project { FunctionId }
import ./route { Step }
import ./trace { Dependency, Site }
import ./values { Atom, Value, nothing, only }

// `exposed_to` is the unknown code that has been handed this dictionary, if any has.
pub data Dictionary {
  bundle: Bundle,
  maker: FunctionId,
  exposed_to: Text? = none,
  is_catch_all: Bool = false,
  basis: Value? = none,  // the default that it was, or was worked out from
}

// Whether it has a caller's options.
pub fn Dictionary.is_bundle(self) -> Bool { @is_catch_all or @bundle.is_open() }

pub data State {
  variables: Map<Text, Value> = Map(),
  heap: Map<Int, Dictionary> = Map(),
  places: Map<Site, Value> = Map(),  // what the function has stored, which is absent if it hasn't
  dependencies: Set<Dependency> = Set(),  // those of the generators that aren't used up yet
  last_steps: List<Step> = [],  // how far along the option's route this path may be
}

// Returns the state after two paths meet.
pub fn State.or_else(take self, other: State) -> State {
  for name, value in other.variables { @variables.get_or_insert(name, value).include(value) }
  for id, theirs in other.heap {
    edit ours = @heap.get_or_insert(id, theirs)
    if ours.bundle != theirs.bundle { ours.bundle = ours.bundle.or_else(theirs.bundle) }
    if ours.exposed_to is none { ours.exposed_to = theirs.exposed_to }
    if theirs.basis is some(basis) { ours.basis = (ours.basis else nothing()).or_else(basis) }
  }

  for place in @places.keys() {
    if not other.places.has(place) { @places[place].include(only(:absent)) }
  }

  for place, value in other.places { @places.get_or_insert(place, only(:absent)).include(value) }
  @dependencies.add_all(other.dependencies)
  for step in other.last_steps { @last_steps.push_unique(step) }
  self
}

const max_paths = 16

// Joins the paths that can be joined without forgetting which dictionary a variable names, or where
// an option is. The others are kept apart, as long as there are few of them.
pub fn settle(take states: List<State>) -> List<State> {
  var settled = List<State>()
  for state in take states {
    alike = settled.find_where(other => other.has_shape_of(state))
    if alike is none and settled.size < max_paths {
      settled.push(state)
    } else {
      at = alike else settled.size - 1
      settled[at] = replace(edit settled[at], State {}).or_else(state)
    }
  }

  settled
}

fn State.has_shape_of(self, other: State) -> Bool {
  @variables.all((name, value) => {
    theirs = other.variables.get(name) else return true
    dictionaries_in(value) == dictionaries_in(theirs)
  })
    and @heap.all((id, ours) => {
      theirs = other.heap.get(id) else return true
      keys_with_options(ours.bundle) == keys_with_options(theirs.bundle)
    })
}

fn dictionaries_in(value: Value) -> List<Int> {
  value.atoms.filter_map(atom => atom.dictionary_id())
}

fn keys_with_options(bundle: Bundle) -> List<Str> {
  bundle.entries.filter_map((key, entry) => if holds_option(entry) { key } else { none }).sorted()
}

// Returns the dictionaries that these values lead to.
pub fn State.reachable(self, values: [Value]) -> Set<Int> {
  claim if values is [Value { atoms: [:dictionary(id)] }] { result.has(id) }

  var ids = Set<Int>()
  for value in values { @reach(value, edit ids) }
  ids
}

fn State.reach(self, value: Value, edit ids: Set<Int>) {
  claim every id in old ids { ids.has(id) }
  claim if value.atoms is [:dictionary(id)] { ids.has(id) }

  for atom in value.atoms {
    if atom is :sequence(items, _) {
      for item in items { @reach(item, edit ids) }
    } else if atom.dictionary_id() is some(id) and ids.add(id) {
      for _, entry in @heap[id].bundle.entries { @reach(entry, edit ids) }
      @reach(@heap[id].bundle.rest, edit ids)
    }
  }
}

// Whether an option that's being followed is somewhere in these values.
pub fn State.carries_option(self, values: [Value]) -> Bool {
  values.any(holds_option)
    or @reachable(values).any(id => @heap[id].bundle.entries.any((_, entry) => holds_option(entry)))
}

fn holds_option(value: Value) -> Bool {
  value.atoms.any(atom => match atom {
    :given(_) | :key(_) => true
    :sequence(items, _) => items.any(holds_option)
    else => false
  })
}

// Returns this state with another name for the option, in each variable and entry that holds it.
pub fn State.with_option_named(self, option: Str) -> State {
  var state = copy self
  for name, value in @variables { state.variables[name] = value.with_option_named(option) }
  for place, value in @places { state.places[place] = value.with_option_named(option) }
  for id, dictionary in @heap {
    for key, entry in dictionary.bundle.entries {
      state.heap[id].bundle.put(key, entry.with_option_named(option))
    }
  }

  state
}

// Returns the value with its dictionaries and tuples written out, so that it needs no heap.
pub fn State.snapshot(self, value: Value) -> Value {
  Value {
    atoms: value.atoms.map(atom => if atom is :dictionary(_) | :view(_, _) | :sequence(_, _) {
      text = Atom.computed(@written(only(atom), 3))
      if @basis(atom) is some(basis) { :worked_out(text, basis) } else { text }
    } else {
      atom
    }),
  }
}

// Returns the defaults that this value stands for.
pub fn State.as_written(self, value: Value) -> Value {
  // A value that's marked only adds its basis, and one that isn't is never left out.
  claim every default: Atom {
    result.atoms.has(default) == any atom in @snapshot(value).atoms {
      if atom is :worked_out(_, basis) { basis.atoms.has(default) } else { atom == default }
    }
  }

  var written = nothing()
  for atom in @snapshot(value).atoms {
    if atom is :worked_out(_, basis) {
      written.include(basis)
    } else {
      written.atoms.push_unique(atom)
    }
  }

  written
}

fn State.basis(self, atom: Atom) -> Value? {
  if atom is :worked_out(_, basis) | :sequence(_, :basis(basis)) { return basis }
  @heap[try atom.dictionary_id()].basis
}

// Returns the defaults that this value may be worked out from. A bundle has its other options too.
pub fn State.basis_of(self, value: Value) -> Value {
  var all = nothing()
  for atom in value.atoms {
    if atom.dictionary_id() is some(id) and @heap[id].is_bundle() { continue }
    if @basis(atom) is some(basis) { all.include(basis) }
  }

  all
}

// Returns this value, marked as worked out from `basis`. What a caller gave never is.
pub fn State.mark(edit self, value: Value, basis: Value) -> Value {
  if basis.atoms.is_empty() { return value }

  var marked = nothing()
  for atom in value.atoms {
    if atom is :dictionary(id) and @heap[id].basis is none { @heap[id].basis = basis }
    marked.atoms.push_unique(match atom.plain() {
      :sequence(items, _) => :sequence(items, :basis(basis))
      :constant(_)
        | :computed(_)
        | :object(_, _)
        | :class(_)
        | :function(_)
        | :member(_)
        | :external(_, _) => :worked_out(atom.plain(), basis)
      else => atom
    })
  }

  marked
}

// Has each dictionary in this value shown as it is now, however it's changed from here on.
pub fn State.keep_as_written(edit self, value: Value) {
  for atom in value.atoms {
    :dictionary(id) = atom else continue
    if @heap[id].basis is none { @heap[id].basis = @snapshot(only(atom)) }
  }
}

fn State.written(self, value: Value, depth: Int) -> Text {
  match value.plain().atoms {
    [:constant(constant)] => constant.shown
    [:computed(text)] | [:object(_, text)] | [:supplied(text, _)] | [:sequence(_, :code(text))] =>
      text
    [:sequence([item], _)] if depth > 0 => "({@written(item, depth - 1)},)"
    [:sequence(items, _)] if depth > 0 =>
      "({items.map(item => @written(item, depth - 1)).join(", ")})"
    [:dictionary(id)] if depth > 0 => {
      bundle = @heap[id].bundle
      var parts = List<Text>()
      for key, entry in bundle.entries {
        if entry.may_be_present() { parts.push("'{key}': {@written(entry, depth - 1)}") }
      }

      if bundle.rest.may_be_present() { parts.push("...") }
      "\{{parts.join(", ")}}"
    }
    else => "..."
  }
}

// That a variable, or its entry with some key, may hold an atom. A program has only so many facts,
// since they leave out which dictionary it is, and which attribute of a library.
pub type Facts = Set<(Text, Text?, Atom)>

pub fn State.add_facts(self, edit facts: Facts) {
  for place, value in @places { add_facts_of(edit facts, "{place.node}", place.key, value) }
  for name, value in @variables {
    add_facts_of(edit facts, name, none, value)
    for id in @reachable([value]) {
      bundle = @heap[id].bundle
      for key, entry in bundle.entries { add_facts_of(edit facts, name, key, entry) }
      add_facts_of(edit facts, name, "", bundle.rest)
    }
  }
}

fn add_facts_of(edit facts: Facts, name: Str, key: Text?, value: Value) {
  for marked in value.atoms {
    atom = marked.plain()
    if atom is :sequence(items, _) {
      for item in items { add_facts_of(edit facts, name, key, item) }
    } else if atom is :external(dotted, is_unread) {
      facts.add((name, key, :external(dotted.cut('.').0, is_unread)))
    } else if atom is :generator(_) {
      facts.add((name, key, :generator(0)))
    } else if atom.dictionary_id() is none {
      facts.add((name, key, copy atom))
    } else {
      facts.add((name, key, :dictionary(0)))
    }
  }
}

// Roughly what it costs to copy this state.
pub fn State.weight(self) -> Int {
  var weight = @variables.size
  for _, dictionary in @heap { weight += 1 + dictionary.bundle.entries.size }
  weight
}
