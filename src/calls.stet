part of trace

// A trace has to end, so past these limits a call is treated as unknown code.
const max_layers = 500
const max_recursion = 3

// One call in the code. `name` is how the callee is written, and `source` is the whole call.
data Calling { site: Site, name: Text, source: Text, has_bundle: Bool = false }

// Leaves out the entries that have been removed, which pile up on the way down.
fn Arguments.values(self) -> List<Value> {
  present = @keywords.entries.filter_map((_, value) => if value.may_be_present() {
    copy value
  } else {
    none
  })

  @positional + present + [@keywords.rest]
}

fn Tracer.call(edit self, edit state: State, call: Call, expr: Expr) -> Value fails Raised {
  inputs = @frame.workings.inputs.size
  marked = @evaluate(edit state, call.callee, is_called: true)
  @note(edit state, marked, @site(call.callee))
  callee = marked.plain()
  if @is_on_page() { @note_unread_call(callee, call.line) }
  has_bundle = call.arguments.any(argument => argument.passing == :keywords)
  calling = Calling {
    site: @site(expr),
    name: @name_of(callee, call.callee),
    source: expr.source,
    has_bundle,
  }

  var arguments = Arguments {}, repeated = List<Text>()
  for argument in call.arguments {
    value = if argument.passing is :keyword(_) {
      @evaluate_named(edit state, argument.value)
    } else {
      @evaluate(edit state, argument.value)
    }

    match argument.passing {
      :position => @add_positions(edit state, edit arguments, tuple([value]), argument.value)
      :positions => {
        // It may be the default of an option that's unpacked here.
        if value.atoms is [:sequence(_, _)] { @pass_by(edit state, value, @site(argument.value)) }
        @add_positions(edit state, edit arguments, value, argument.value)
      }
      :keyword(name) => {
        @single_out(value, name)
        var one = Bundle()
        one.put(name, value.present().named(name))
        repeated += @add_keywords(edit arguments, one, calling)
      }
      :keywords => {
        spread = @contents(edit state, value, @site(argument.value), argument.value.source)
        repeated += @add_keywords(edit arguments, spread, calling)
      }
    }
  }

  if @joined_by_call(state, expr, callee, arguments, inputs) is some(names) { return names }
  @note_set_by(state, call)
  if @is_on_page() {
    @note_page_call(callee, expr.id, call, arguments, repeated)
    if @may_be_partial(callee) { @note_partial(expr.id, call, arguments, repeated) }
  } else if not repeated.is_empty() {
    @may_raise(state)
    fail Raised {}
  }

  if arguments.positional is [first, ..] and not callee.atoms.any(is_code) and uses_up_first(call) {
    use_up(edit state, first)
  }

  @apply(edit state, callee, arguments, calling)
}

fn is_code(atom: Atom) -> Bool { atom.plain() is :function(_) | :class(_) | :member(_) }

fn Tracer.add_positions(
  edit self,
  edit state: State,
  edit arguments: Arguments,
  items: Value,
  origin: Expr,
) {
  if arguments.more is none and items.atoms is [:sequence(known, _)] {
    arguments.positional += known
    return
  }

  @release(edit state, items, @site(origin), origin.source)
  use_up(edit state, items)
  is_callers = arguments.more is none and items.atoms.all(atom => atom is :anything(_))
  arguments.more = if is_callers { only(values.anything()) } else { unknown(origin) }
}

// Returns the keywords that were there already. On a page, it's enough that they may have been.
fn Tracer.add_keywords(
  edit self,
  edit arguments: Arguments,
  added: Bundle,
  calling: Calling,
) -> List<Text> {
  var repeated = List<Text>()
  var keywords = if arguments.keywords == Bundle() {
    added
  } else {
    arguments.keywords.under(added)
  }

  for key, earlier in arguments.keywords.entries {
    if added.entries.get(key) is some(later) and may_collide(earlier, later) {
      is_certain = not earlier.may_be_absent() and not later.may_be_absent()
      if is_certain or @is_on_page() { repeated.push(key) }
      @note_clash(if later.givens().is_empty() { earlier } else { later }, :twice, calling.name)
      @note_position_clash(key, earlier, later, calling.name)
    }

    // Unlike in a merge, the call only goes ahead if the later one is absent.
    if not earlier.may_be_absent() { keywords.put(key, earlier) }
  }

  @note_names(keywords)
  arguments.keywords = keywords
  repeated
}

// If neither is sure to be there, they may come from paths that exclude each other.
fn may_collide(first: Value, second: Value) -> Bool {
  first.is_written()
    and second.is_written()
    and not (first.may_be_absent() and second.may_be_absent())
}

fn Tracer.note_clash(edit self, value: Value, kind: ClashKind, callee: Str) {
  for given in value.givens() {
    @trace.clashes.add(Clash { option: given.option, kind, callee, caller: @frame.function })
  }
}

// Calls each thing that `callee` may be.
fn Tracer.apply(
  edit self,
  edit state: State,
  callee: Value,
  arguments: Arguments,
  calling: Calling,
) -> Value fails Raised {
  if callee.atoms is [one] { return @apply_one(edit state, one, arguments, calling) }

  var exits = List<(State, Value)>()
  for atom in callee.atoms {
    var path = copy state
    value = @apply_one(edit path, atom, arguments, calling) catch _ { continue }
    exits.push((path, value))
  }

  join_exits(edit state, exits)
}

// Sets `joined` to the state after any of these ways out, and returns the value.
fn join_exits(edit joined: State, take exits: List<(State, Value)>) -> Value fails Raised {
  var all: State? = none, result = nothing()
  for (state, value) in take exits {
    all = either_state(all, state)
    result.include(value)
  }

  joined = all else fail Raised {}
  result
}

fn Tracer.apply_one(
  edit self,
  edit state: State,
  callee: Atom,
  arguments: Arguments,
  calling: Calling,
) -> Value fails Raised {
  if callee is not :method(_, _) { @calls_made += 1 }
  match callee {
    :function(id) if @follows_calls() => @call_function(edit state, id, copy arguments, calling)
    :class(id) => @make(edit state, id, arguments, calling)
    :object(class, _) =>
      @apply_one(edit state, :member(on_object(class, "__call__")), arguments, calling)
    :member(lookup) if @follows_calls() => @call_member(edit state, lookup, copy arguments, calling)
    :external("builtins.object.__init__", _) if @follows_calls() =>
      @call_empty_initializer(state, arguments, false)
    :external(name, _) if @about_class(name, arguments) is some(atom) => only(atom)
    :method(id, name) => @call_method(edit state, id, name, arguments, calling)
    :external(name, _) => @call_builtin(edit state, name, arguments, calling)
      else @call_unknown(edit state, arguments, calling)
    else => @call_unknown(edit state, arguments, calling)
  }
}

fn Tracer.follows_calls(self) -> Bool { @defining.is_empty() and not @is_on_page() }

spec fn first_bundle(state: State, arguments: Arguments) -> Bundle? {
  [Value { atoms: [:dictionary(id)] }, ..] = arguments.positional else return none
  (try state.heap.get(id)).bundle
}

fn Tracer.call_unknown(
  edit self,
  edit state: State,
  arguments: Arguments,
  calling: Calling,
  may_change: Bool = true,
) -> Value {
  // Every option that unknown code is given by keyword is recorded as reaching it.
  claim if not old @frame.exceptions.is_raising {
    is_handed_over(@trace.uses, arguments.keywords, calling.name)
  }

  // So is every option in a bundle that's its first argument, as in `render(options)`.
  claim if not old @frame.exceptions.is_raising
      and first_bundle(old state, arguments) is some(bundle) {
    is_handed_over(@trace.uses, bundle, calling.name)
  }

  for at, value in arguments.positional {
    invariant @frame.exceptions.is_raising == old @frame.exceptions.is_raising
    invariant if at == 0 {
      identical(state.heap, old state.heap)
    } else if not @frame.exceptions.is_raising
        and first_bundle(old state, arguments) is some(bundle) {
      is_handed_over(@trace.uses, bundle, calling.name)
    }

    @release(edit state, value, calling.site.below("{at}"), calling.name, may_change)
  }

  if calling.has_bundle {
    @trace.spreads.add((calling.site.function, calling.site.node))
  }

  keywords = @allocate(edit state, arguments.keywords)
  @release(edit state, keywords, calling.site, calling.name)
  state.heap.swap_remove(@dictionaries_made)
  @may_raise(state)
  only(:computed(calling.source))
}

fn Tracer.call_function(
  edit self,
  edit state: State,
  id: FunctionId,
  take arguments: Arguments,
  calling: Calling,
) -> Value fails Raised {
  if not calling.has_bundle and not arguments.positional.any(is_position) {
    // In `escape(title)`, it's the caller that uses the title. It isn't passing an option on.
    for at, edit value in arguments.positional {
      @note(edit state, value, calling.site.below("{at}"))
      value = value.spent(calling.source)
    }

    is_plain = arguments.keywords.entries.is_empty()
      and state.reachable(arguments.positional).is_empty()
      and not arguments.positional.any(is_generator)
    if is_plain and arguments.positional.size > receiver_count(@project.function(id)) {
      return @call_unknown(edit state, arguments, calling)
    }
  }

  recursion = @active.count(context => context.function == id)
  if @active.size >= max_layers or recursion >= max_recursion {
    return @call_unknown(edit state, arguments, Calling {
      ..calling,
      name: "{calling.name} (too tangled to follow)",
    })
  }

  if @project.function(id).is_generator {
    return @call_generator(edit state, id, arguments, calling)
  }

  @call_by_name(edit state, id, arguments, calling.site).labeled(calling.source)
}

// A decorator that isn't of the usual shape is unknown code. It sees the arguments first, and may
// pass on any others.
fn Tracer.call_by_name(
  edit self,
  edit state: State,
  id: FunctionId,
  take arguments: Arguments,
  site: Site,
) -> Value fails Raised {
  project = @project
  wrapper =
    project.function(id).wrapped_by?.text() else return @relay(edit state, id, arguments, site)
  result = @call_unknown(edit state, arguments, Calling {
    site: site.below("@"),
    name: wrapper,
    source: wrapper,
  })

  arguments.keywords.alter(wrapper)
  passed = Arguments {
    positional: arguments.positional.first_items(receiver_count(project.function(id))),
    more: only(:altered(wrapper)),
    keywords: take arguments.keywords,
  }

  var path = copy state
  returned = @enter(edit path, id, passed, site) catch _ { return result }
  state = path
  result.or_else(returned)
}

fn python_none() -> Value {
  only(:constant(Constant { shown: "None", kind: :null, is_truthy: false }))
}

// `rest` is what the parameters have left of the keywords.
fn Tracer.note_parameters(edit self, function: Function, rest: Bundle) {
  for at, parameter in function.parameters {
    if at == 0 and (receiver_count(function) == 1 or @receivers.has(parameter.name)) {
      @receivers.add(parameter.name)
    } else if parameter.by_name and @watch.wants_names and rest.is_open() {
      @trace.keys.names.add(parameter.name)
    }
  }

  @note_names(rest)
}

// Gives each parameter its value, as Python does.
fn Tracer.bind(edit self, edit state: State, id: FunctionId, arguments: Arguments) fails Raised {
  // An option that a named parameter takes isn't in the bundle that the function can pass on.
  claim if succeeds and (old @project).function(id).catch_all is some(name) {
    state.variables[name].atoms is [:dictionary(rest)]
      and every parameter in (old @project).function(id).parameters {
        if parameter.by_name {
          not state.heap[rest].bundle.get(parameter.name).may_be_present()
        }
      }
  }

  project = @project
  function = project.function(id)
  var keywords = arguments.keywords, positional = arguments.positional[..], is_refused = false

  for at, parameter in function.parameters {
    invariant every done in function.parameters[..at] {
      if done.by_name { not keywords.get(done.name).may_be_present() }
    }

    var value = if parameter.by_name { keywords.remove(parameter.name) } else { only(:absent) }
    if parameter.by_position and positional is [first, ..] {
      @note_clash(value, :twice, function.name)
      if value.is_written() {
        @note_position_clash(parameter.name, first, value, function.name)
      }

      if not value.may_be_absent() { is_refused = true }
      value = first
      positional = positional[1..]
    } else if parameter.by_position
        and arguments.more is some(more)
        and parameter.name != @watch.omitted {
      value = value.or_default(more.or_else(only(:absent)))
    }

    if value.may_be_absent() and parameter.default is some(default) {
      value = value.or_default(@defined_value(edit state, id.file, default))
    }

    if not value.may_be_present() { is_refused = true }
    state.variables[parameter.name] = value.present().named(parameter.name)
  }

  @note_parameters(function, keywords)
  if function.extra_positions is some(name) {
    state.variables[name] = tuple(positional)
    if arguments.more is some(more) {
      @release(
        edit state,
        tuple(positional),
        Site { function: id, node: :extra_positions },
        "*{name}",
      )
      state.variables[name] = more
    }
  } else if not positional.is_empty() {
    is_refused = true
  }

  if function.catch_all is some(name) {
    state.variables[name] = @allocate(edit state, keywords)
    state.heap[@dictionaries_made].maker = id
    state.heap[@dictionaries_made].is_catch_all = true
  } else {
    for _, value in keywords.entries {
      @note_clash(value, :unexpected, function.name)
      if not value.may_be_absent() { is_refused = true }
    }
  }

  if is_refused { fail Raised {} }
}
