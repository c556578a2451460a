part of trace

// A generator is traced where it's made, though Python only runs it as it's used up. That comes to
// the same, unless it's late: something that it reads is changed in between, or something that it
// changes is read. One trace looks for the late ones, and the others take them for unknown code.

pub const late_generator = "a generator"

pub data Generators {
  are_made: Bool = false,
  late: Set<Site> = Set(),  // where each is made, if they're wanted
}

// Something that a generator depends on, until the one with this `number` is used up. None has 0.
pub data Dependency { number: Int, site: Site, on: Resource }
pub type Resource = variable(Text) | read_dictionary(Int) | changed_dictionary(Int)

// Evaluates a generator expression. Only its first iterable is worked out at once.
fn Tracer.evaluate_generator(
  edit self,
  edit state: State,
  each: Loop,
  variables: [Text],
  whole: Expr,
) -> Value fails Raised {
  over = @evaluate(edit state, each.over)
  site = @site(whole)
  inputs = [over] + variables.filter_map(name => copy try state.variables.get(name))
  if @is_late(site) {
    for at, value in inputs {
      @release(edit state, value, site.below("{at}"), late_generator)
    }

    for name in variables {
      @read_answer(name)
      state.dependencies.add(Dependency {
        number: 0,
        site: site.without_key(),
        on: :variable(name),
      })
    }

    // On a page, its calls are still checked for what's written in them.
    if not @is_on_page() { return unknown(whole) }
  }

  @make_generator(edit state, site, inputs, variables, (tracer, path) => {
    ends = tracer.run_over(copy path, each, over)
    _ = join_exits(edit path, ends.map(end => (end, nothing())))
    unknown(whole)
  })
}

// Calls a function that has a `yield`.
fn Tracer.call_generator(
  edit self,
  edit state: State,
  id: FunctionId,
  arguments: Arguments,
  calling: Calling,
) -> Value fails Raised {
  if @is_late(calling.site) {
    return @call_unknown(edit state, arguments, Calling { ..calling, name: late_generator })
  }

  @make_generator(
    edit state,
    calling.site,
    arguments.values(),
    [],
    (tracer, path) => tracer.call_by_name(edit path, id, arguments, calling.site)
      .labeled(calling.source),
  )
}

fn Site.without_key(self) -> Site { Site { ..self, key: "" } }

fn Tracer.is_late(self, site: Site) -> Bool { @watch.late_generators.has(site.without_key()) }

// Runs a generator's code. If late ones are being looked for, it then has its dependencies.
fn Tracer.make_generator(
  edit self,
  edit state: State,
  site: Site,
  inputs: [Value],
  variables: [Text],
  code: fn(edit Tracer, edit State) -> Value fails Raised,
) -> Value fails Raised {
  @trace.generators.are_made = true
  if not @watch.wants_late_generators { return code(edit self, edit state) }

  dictionaries = state.reachable(inputs)
  var resources = variables.map(name => Resource.variable(name))
    + dictionaries.map(id => Resource.read_dictionary(id))
  before = copy state.dependencies
  start = @changed_dictionaries.size

  // It may only raise because it's run too early.
  var path = copy state
  state = {
    _ = code(edit self, edit path)
    path
  } catch _ {
    state
  }

  for id in @changed_dictionaries[start..] {
    if dictionaries.has(id) { resources.push(:changed_dictionary(id)) }
  }

  taken_over = before.difference(state.dependencies)

  // So that a loop's dependencies don't pile up, those from its earlier turns are kept for good.
  made_at = site.without_key()
  state.dependencies = Set.of(state.dependencies.map(each => Dependency {
    ..each,
    number: if each.site == made_at { 0 } else { each.number },
  }))

  @generators_made += 1
  number = @generators_made
  state.dependencies.extend(resources.map(on => Dependency { number, site: made_at, on }))

  // Another generator that it uses up will really last as long as it does.
  state.dependencies.extend(taken_over.map(each => Dependency { ..each, number }))
  only(:generator(number))
}

fn is_generator(value: Value) -> Bool { value.atoms.any(atom => atom is :generator(_)) }

// Records that this value has been run to its end, if it's a generator.
fn use_up(edit state: State, value: Value) {
  state.dependencies.retain(each => not value.atoms.has(:generator(each.number)))
}

// Whether a call of unknown code leaves nothing of its first argument to run later.
fn uses_up_first(call: Call) -> Bool {
  :outer(name) | :attribute(_, name) = call.callee.form else return false
  name is "join" | "list" | "tuple" | "set" | "frozenset" | "dict" | "OrderedDict" | "sorted"
      | "sum" | "min" | "max" | "extend" | "update" | "writelines"
    or (name is "next" | "any" | "all"
      and call.arguments[0].value.form is :generator(_, _) | :call(_))
}

fn Tracer.note_late(edit self, state: State, on: Resource) {
  for each in state.dependencies {
    if each.on == on { @trace.generators.late.add(each.site) }
  }
}

fn Tracer.note_change(edit self, state: State, id: Int) {
  if @watch.wants_late_generators { @changed_dictionaries.push(id) }
  @note_late(state, :read_dictionary(id))
}

fn Tracer.note_read(edit self, state: State, value: Value) {
  if state.dependencies.is_empty() { return }
  for id in state.reachable([value]) { @note_late(state, :changed_dictionary(id)) }
}

// Comes before a variable is set. A generator that reads it will see the new value.
fn Tracer.note_rebinding(edit self, edit state: State, name: Str, value: Value, origin: Expr) {
  if not state.dependencies.any(each => each.on == :variable(name)) { return }
  earlier = state.variables.get(name) else nothing()
  matters = may_be_options(value) or may_be_options(earlier) or is_question(origin)
  if value == earlier or not matters { return }

  @note_late(state, :variable(name))
  if state.dependencies.any(each => each.on == :variable(name) and @is_late(each.site)) {
    @read_answer(name)
    @release(edit state, value, @site(origin).below("="), late_generator)
  }
}

fn may_be_options(value: Value) -> Bool {
  value.atoms.any(atom => match atom.plain() {
    :given(_) | :supplied(_, _) | :object(_, _) | :class(_) => true
    :sequence(items, _) => items.any(may_be_options)
    else => atom.dictionary_id() is not none
  })
}

// A function's variables are its own, but its generators' dictionaries may be shared.
fn shared_dependencies(dependencies: Set<Dependency>) -> Set<Dependency> {
  dependencies.filter(each => each.on is not :variable(_))
}
