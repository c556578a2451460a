part of trace

// What a trace finds out about the keys of its dictionaries.
pub data KeyNotes {
  names: Set<Text> = Set(),      // those that the code looks for, or sets, in an open bundle
  leftovers: Set<Text> = Set(),  // the options that are still in a bundle when it's checked for any
  copied: Set<Text> = Set(),     // those whose name is put in a dictionary without their value
}

fn Tracer.allocate(edit self, edit state: State, take bundle: Bundle) -> Value {
  @dictionaries_made += 1
  state.heap[@dictionaries_made] = Dictionary { bundle, maker: @frame.function }
  only(:dictionary(@dictionaries_made))
}

// Returns what `**value` spreads.
fn Tracer.contents(edit self, edit state: State, value: Value, site: Site, source: Str) -> Bundle {
  @note(edit state, value, site)
  var contents: Bundle? = none
  for atom in value.atoms {
    bundle = if atom is :dictionary(id) | :view(id, :items) {
      state.heap[id].bundle
    } else {
      @release(edit state, only(atom), site.below("**"), source)
      Bundle(Value { atoms: [:absent, :altered("**{source}")] })
    }

    contents = if contents is some(earlier) { earlier.or_else(bundle) } else { bundle }
  }

  contents else Bundle()
}

// Evaluates `{key: value, **more}`.
fn Tracer.display(edit self, edit state: State, entries: [Entry], whole: Expr) -> Value
    fails Raised {
  result = @allocate(edit state, Bundle())
  id = @dictionaries_made
  for entry in entries {
    var positional = List<Value>()
    if entry.key is some(key) {
      positional.push(@evaluate(edit state, key))
      positional.push(@evaluate_named(edit state, entry.value))
      @note_entry(state, key, entry.value)
    } else {
      positional.push(@evaluate(edit state, entry.value))
    }

    method = if entry.key is none { "update" } else { "__setitem__" }
    source = if entry.key is none { entry.value.source } else { whole.source }
    calling = Calling { site: @site(entry.value), name: source, source }
    _ = @call_method(edit state, id, method, Arguments { positional }, calling)
  }

  result
}

// Evaluates `left | right`, or `left |= right`.
fn Tracer.merge(
  edit self,
  edit state: State,
  left: Expr,
  right: Expr,
  is_in_place: Bool,
  whole: Expr,
) -> Value fails Raised {
  inputs = @frame.workings.inputs.size
  beneath = @evaluate(edit state, left)
  above = @evaluate(edit state, right)
  if beneath.atoms is [:sequence(_, _) | :view(_, _)]
      and @joined(whole, [piece_of(state, beneath), piece_of(state, above)], inputs)
        is some(names) {
    return names
  }

  if state.reachable([beneath, above]).is_empty() {
    @release(edit state, beneath, @site(left), whole.source)
    @release(edit state, above, @site(right), whole.source)
    return unknown(whole)
  }

  if is_in_place
      and beneath.atoms.any(
        atom => atom.plain() is :computed(_) | :object(_, _) | :altered(_) | :external(_, _)
      ) {
    @release(edit state, above, @site(whole), whole.source, may_change: false)
  }

  result = if is_in_place and beneath.atoms is [:dictionary(_)] {
    // It may be the default of an option that's merged here.
    @pass_by(edit state, beneath, @site(left))
    beneath
  } else {
    @allocate(edit state, @contents(edit state, beneath, @site(left), left.source))
  }

  [:dictionary(id)] = result.atoms else panic("either way, it's one dictionary")
  calling = Calling { site: @site(right), name: right.source, source: right.source }
  _ = @call_method(edit state, id, "update", Arguments { positional: [above] }, calling)
  result
}

// Returns none unless this is one of Python's own functions, and we know what it does to a
// dictionary.
fn Tracer.call_builtin(
  edit self,
  edit state: State,
  name: Str,
  arguments: Arguments,
  calling: Calling,
) -> Value? fails Raised {
  if name is "builtins.len" | "builtins.bool" | "builtins.isinstance" | "builtins.callable" {
    for at, value in arguments.positional {
      @note_test(edit state, value, calling.site.below("{at}"))
      if name is "builtins.len" | "builtins.bool" {
        @note_size(edit state, value, calling.site.below("{at}"), name == "builtins.len")
      }
    }

    if name == "builtins.len" { @may_fail(state) }
    return only(:computed(calling.source))
  }

  if name is "builtins.enumerate" | "builtins.map" | "builtins.filter"
      and arguments.positional.first_where(is_generator) is some(generator) {
    _ = @call_unknown(edit state, arguments, calling)
    return generator
  }

  if name is "builtins.print" | "builtins.str" | "builtins.repr" | "json.dumps" {
    return @call_unknown(edit state, arguments, calling, may_change: false)
  }

  if name is "builtins.list" | "builtins.tuple" | "builtins.sorted" | "builtins.reversed"
      | "builtins.set" {
    [Value { atoms: [:dictionary(id) | :view(id, _)] }] = arguments.positional else return none
    side = if arguments.positional[0].atoms is [:view(_, viewed)] { viewed } else { Side.keys }
    if arguments.keywords != Bundle() {
      _ = @call_unknown(edit state, Arguments { keywords: arguments.keywords }, calling)
    }

    _ = @allocate(edit state, state.heap[id].bundle)
    return only(:view(@dictionaries_made, side))
  }

  is_copy = name is "copy.copy" | "copy.deepcopy"
    and arguments.positional is [Value { atoms: [:dictionary(_)] }]
  if is_copy and name == "copy.deepcopy" {
    var copies = Map<Int, Value>()
    return @deep_copy(edit state, arguments.positional[0], edit copies)
  }

  if not is_copy and name is not "builtins.dict" | "collections.OrderedDict" { return none }

  result = @allocate(edit state, Bundle())
  _ = @call_method(edit state, @dictionaries_made, "update", arguments, calling)
  result
}

// `copies` has those of the dictionaries that have been copied so far.
fn Tracer.deep_copy(
  edit self,
  edit state: State,
  value: Value,
  edit copies: Map<Int, Value>,
) -> Value {
  var result = nothing()
  for atom in value.atoms {
    :dictionary(id) = atom else {
      result.atoms.push(atom)
      continue
    }

    if not copies.has(id) {
      original = copy state.heap[id].bundle
      copies[id] = @allocate(edit state, original)
      made = @dictionaries_made
      for key, entry in original.entries {
        inner = @deep_copy(edit state, entry, edit copies)
        state.heap[made].bundle.put(key, inner)
      }
    }

    result.include(copies[id])
  }

  result
}

pub fn changes_dictionary(method: Str) -> Bool {
  method is not "get" | "__getitem__" | "copy" | "keys" | "values" | "items"
}

fn Tracer.call_method(
  edit self,
  edit state: State,
  id: Int,
  method: Str,
  arguments: Arguments,
  calling: Calling,
) -> Value fails Raised {
  var result = python_none()
  match (method, arguments.positional[..]) {
    _ if arguments.more is not none =>
      return @call_unknown_method(edit state, id, arguments, calling)
    ("copy", []) => return @allocate(edit state, state.heap[id].bundle)
    (_, []) if Side.from_name(method) is some(side) => return only(:view(id, side))
    ("clear", []) => state.heap[id].bundle = Bundle()
    ("update", [] | [_]) => {
      for other in arguments.positional {
        added = @contents(edit state, other, calling.site.below("0"), calling.source)
        for key, entry in added.entries {
          if state.heap[id].bundle.get(key).is_written() { @single_out(entry, key) }
        }

        state.heap[id].bundle = state.heap[id].bundle.under(added)
      }

      state.heap[id].bundle = state.heap[id].bundle.under(arguments.keywords)
    }
    ("get" | "pop" | "setdefault" | "__getitem__" | "__setitem__" | "__delitem__", [_, ..]) => {
      result = @call_with_key(edit state, id, method, arguments, calling)
      if result.atoms.is_empty() { fail Raised {} }  // a KeyError
    }
    else => return @call_unknown_method(edit state, id, arguments, calling)
  }

  if changes_dictionary(method) {
    @note_names(state.heap[id].bundle)
    @note_change(state, id)
    if state.heap[id].exposed_to is some(name) {
      @release(edit state, only(:dictionary(id)), calling.site.below("."), name)
    }
  }

  result
}

fn Tracer.call_with_key(
  edit self,
  edit state: State,
  id: Int,
  method: Str,
  arguments: Arguments,
  calling: Calling,
) -> Value {
  key = arguments.positional[0]
  second = copy arguments.positional.get(1)
  @release(
    edit state,
    Value { atoms: key.atoms.filter(atom => atom is not :key(_)) },
    calling.site.below("0"),
    calling.source,
    may_change: false,
  )

  if key.atoms.all(atom => can_follow_key(state, state.heap[id].bundle, method, atom, second)) {
    if key.atoms.any(atom => atom is :any_key(_)) { @note_candidates(state, only(:dictionary(id))) }
    if state.heap[id].bundle.is_open() { @note_candidates(state, key) }
    if method is "__getitem__" | "__delitem__" | "pop" and second is none {
      @may_miss(edit state, id, key, calling.site)
    }

    if method is "__setitem__" | "setdefault" {
      @note_copied_keys(key, second else nothing())
      if key.atoms is [:constant(Constant { kind: :text(name), .. })] {
        if method == "setdefault" { @single_out(state.heap[id].bundle.get(name), name) }
        @single_out(second else nothing(), name)
      }
    }

    return apply_to_each_key(edit state.heap[id].bundle, method, key, second)
  }

  if changes_dictionary(method) {
    if second is some(stored) {
      @note(edit state, stored, calling.site.below("1"), :handed_to(calling.source))
    }

    return @call_unknown_method(edit state, id, arguments, calling)
  }

  @may_raise(state)
  entry = @any_entry(edit state, id, calling)
  if method == "get" { entry.or_else(second else python_none()) } else { entry }
}

// After `flags[name] = True`, what becomes of the name isn't followed any further.
fn Tracer.note_copied_keys(edit self, key: Value, stored: Value) {
  for atom in key.atoms {
    if atom is :key(given) and not has_given(stored, given.option) {
      @trace.keys.copied.add(given.option)
    }
  }
}

// A key that isn't known can be followed as long as it can't move an option that is.
fn can_follow_key(state: State, bundle: Bundle, method: Str, key: Atom, second: Value?) -> Bool {
  :any_key(spared) = key else return key.text() is not none
  if method is "__setitem__" | "setdefault" {
    return not state.carries_option([second else nothing()])
  }

  bundle.entries.all((name, entry) => spared.has(name) or not state.carries_option([entry]))
}

fn apply_to_each_key(edit bundle: Bundle, method: Str, keys: Value, second: Value?) -> Value {
  if keys.text() is some(name) { return apply_to_entry(edit bundle, method, name, second) }

  var joined: Bundle? = none, result = nothing()
  for key in keys.atoms {
    var changed = copy bundle
    result.include(match key {
      :any_key(spared) => apply_to_others(edit changed, method, spared, second)
      else =>
        apply_to_entry(edit changed, method, key.text() else panic("it can be followed"), second)
    })

    joined = if joined is some(earlier) { earlier.or_else(changed) } else { changed }
  }

  if take joined is some(after) { bundle = after }
  result
}

// A removal is left out, since the entry that the loop is on may have been absent anyway.
fn apply_to_others(edit bundle: Bundle, method: Str, spared: [Text], second: Value?) -> Value {
  if method is "__setitem__" | "setdefault" {
    bundle.may_set_others(spared, (second else python_none()).present())
  }

  var value = copy bundle.rest
  for name, entry in bundle.entries {
    if not spared.has(name) { value.include(entry) }
  }

  value.or_default(second else if method == "get" { python_none() } else { nothing() })
}

// Returns what the method does, which is nothing if it raises a KeyError.
fn apply_to_entry(edit bundle: Bundle, method: Str, key: Str, second: Value?) -> Value {
  // What's popped or deleted is gone, and what's only read stays.
  claim if method is "pop" | "__delitem__" { not bundle.get(key).may_be_present() }
  claim if method is "get" | "__getitem__" { identical(bundle, old bundle) }
  claim every other: Text { other == key or bundle.get(other) == (old bundle).get(other) }

  // The default that's given here takes effect only if the entry may be absent, and then it does.
  claim if method is "get" | "pop" | "setdefault" and not (old bundle).get(key).may_be_absent() {
    result == (old bundle).get(key)
  }

  claim if method is "get" | "pop"
      and (old bundle).get(key).may_be_absent()
      and second is some(default) {
    every atom in default.atoms { result.atoms.has(atom) }
  }

  match method {
    "get" => bundle.get(key).or_default(second else python_none())
    "pop" | "__delitem__" => bundle.remove(key).or_default(second else nothing())
    "__getitem__" => bundle.get(key).present()
    "setdefault" => {
      bundle.put(key, bundle.get(key).or_default((second else python_none()).present().named(key)))
      bundle.get(key)
    }
    else => {
      bundle.put(key, (second else nothing()).present().named(key))
      bundle.get(key)
    }
  }
}

// Reads an entry whose key is only known when the code runs.
fn Tracer.any_entry(edit self, edit state: State, id: Int, calling: Calling) -> Value {
  bundle = state.heap[id].bundle
  @hand_over(edit state, bundle, calling.site, calling.source, @frame.function)
  if @frame.exceptions.is_raising {
    @note_raised(edit state, only(:dictionary(id)), calling.site)
  }

  var atoms = Set.of(bundle.rest.atoms)
  for _, entry in bundle.entries { atoms.extend(entry.atoms) }

  // Functions and dictionaries are still followed. For the rest, `SIZES[size]` says it best.
  followed =
    atoms.keys().filter(atom => is_code(atom) or not state.reachable([only(atom)]).is_empty())
  is_all_followed =
    not followed.is_empty() and atoms.all(atom => is_code(atom) or atom is :absent | :dictionary(_))
  Value { atoms: if is_all_followed { followed } else { followed + [:computed(calling.source)] } }
}

fn Tracer.call_unknown_method(
  edit self,
  edit state: State,
  id: Int,
  arguments: Arguments,
  calling: Calling,
) -> Value {
  @release(edit state, only(:dictionary(id)), calling.site.below("."), calling.name)
  @call_unknown(edit state, arguments, calling)
}
