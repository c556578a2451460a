// Walks through one call of a helper without running it, and records what becomes of the options.
part expressions
part calls
part frames
part positions
part relays
part objects
part places
part dictionaries
part joins
part branches
part purposes
part outlines
part loops
part exceptions
part generators
part steps
part survey
part imports
part visits
part workings
part conversions
part trims

import unicode
import ./bundle { Bundle }
import ./conditions { Outcome, for_any }
import ./helpers { Helper }
import ./mutators { resizes }
import ./project { ClassId, FunctionId, Lookup, Meaning, Project, initializer, on_object }
import ./route { Detour, Route, Step }
import ./state { Dictionary, Facts, State, settle }
import ./syntax {
  Argument, Arm, Attempt, Call, Comparison, Constant, Entry, Expr, Filling, Function, Loop, Place,
  Statement, Target,
}
import ./values {
  Atom, Repacking, Given, Side, Value, Wording, by_position, nothing, only, stranger, text_constant,
  tuple,
}

// `more` is what any further positional arguments may be, if their number isn't known.
pub data Arguments {
  positional: List<Value> = [],
  more: Value? = none,
  keywords: Bundle = Bundle(),
}

// A place where a value is looked at. `key` tells apart the entries that pass through one node.
pub data Site { function: FunctionId, node: Node, key: Text = "" }

pub type Node =
  | code(Int)        // an expression or a `Place`, by its id
  | first_call       // that of the helper itself, which no code has
  | extra_positions  // where a function's `*args` is collected
  | end              // where every way out of a function leads
  | astray           // on no route at all, as `route.astray` describes

pub type Manner =
  | used
  | tested           // it decides a condition
  | counted          // all that matters is that it's there, among a dictionary's entries
  | handed_to(Text)  // it's in a dictionary that this unknown code gets

// `user` is the function that's credited with it. A loop may use an option's key alone, and a
// condition may work with its value, as `width > 0` does.
pub data Use {
  given: Given,
  user: FunctionId,
  site: Site,
  manner: Manner,
  is_of_key: Bool,
  is_in_test: Bool,
}

// A TypeError that Python would raise in binding the arguments of `callee`.
pub data Clash { option: Text, kind: ClashKind, callee: Text, caller: FunctionId }
pub type ClashKind = twice | unexpected

// What became of the options in one call. Each group after the first few fields is one part's own
// record, and is declared there.
pub data Trace {
  returns: Bool = false,  // whether any path ends without an exception
  uses: Set<Use> = Set(),
  clashes: Set<Clash> = Set(),
  spreads: Set<(FunctionId, Node)> = Set(),  // the nodes that call unknown code with a `**`
  uncertain: Set<Site> = Set(),  // the attributes of an object that may also be something else
  keys: KeyNotes = KeyNotes {},
  positions: Positions = Positions {},
  generators: Generators = Generators {},
  // The rest are for finding an option's default.
  route: Route = Route {},
  seen: Sightings = Sightings {},
  places: Places = Places {},
  rivals: Rivals = Rivals {},
  trims: Trims = Trims {},
}

pub fn Trace.seen_at(self, site: Site) -> Value { @seen.by_site.get(site) else nothing() }

// Whether the option is used or stored at this site.
pub fn Trace.reaches(self, site: Site) -> Bool {
  @places.stages.has(site) or @uses.any(use => use.site == site)
}

// To find an option's default, a call is traced without it, while watching the sites that used it.
// `bystanders` are the calls that it didn't pass through, which may reach the same sites.
pub data Watch {
  omitted: Text? = none,
  aliases: Set<Text> = Set(),  // the names that it had where it was used
  sites: Set<Site> = Set(),
  bystanders: Set<Site> = Set(),
  carriers: Set<Site> = Set(),         // those of its route
  readers: Set<Site> = Set(),          // the same, if what's worked out from it is to be marked
  conversions: Set<Site> = Set(),      // those to leave out
  not_withholding: Set<Site> = Set(),  // the tests whose value isn't a default further on
  detour: Detour? = none,
  late_generators: Set<Site> = Set(),  // those to take for unknown code
  uncertain: Set<Site> = Set(),  // the attributes not to follow, whichever object this call has
  doubts_places: Bool = false,
  wants_late_generators: Bool = false,
  wants_names: Bool = false,
  wants_route: Bool = false,
}

// Every path through the code that was being traced raises an exception.
type Raised {}

// A few nested loops can have billions of paths, so a trace gives up after a second or so of work.
pub data TooTangled {}
const max_work = 1_000_000

type Tracer {
  project: read Project,
  watch: read Watch,
  frame: Frame,
  trace: Trace = Trace {},
  history: List<Given> = [],  // each use so far, in order
  singled_out: Set<Text> = Set(),  // the options that the code has put in a dictionary by name
  earlier_names: Map<(FunctionId, Given), Text> = Map(),  // and what they were called till then
  receivers: Set<Text> = Set(),  // the names that methods have had for their `self` or `cls`
  survey: Survey? = none,  // none unless it's a page that's being read
  dictionaries_made: Int = 0,
  generators_made: Int = 0,
  changed_dictionaries: List<Int> = [],  // in order, while late generators are being looked for
  calls_made: Int = 0,                   // apart from those of a dictionary's methods
  lookups_made: Int = 0,                 // those that raise a KeyError if the key is missing
  work: Int = 0,
  active: List<Context> = [],
  finished: Map<FunctionId, List<(Context, Ending?)>> = Map(),
  // the definitions of globals and defaults that are being evaluated
  defining: List<(Size, Int)> = [],
}

pub fn run(
  project: Project,
  helper: Helper,
  arguments: Arguments,
  watch: Watch = Watch {},
) -> Trace {
  var trace = run_once(project, helper, arguments, watch)

  // In `while self.busy: self.step()`, it's the call that lets the function end.
  if not trace.returns and trace.places.are_trusted {
    trace = run_once(project, helper, arguments, Watch { ..watch, doubts_places: true })
  }

  trace.keep_last_stages()
  trace
}

fn run_once(project: Project, helper: Helper, arguments: Arguments, watch: Watch) -> Trace {
  function = helper.place(project)
  frame = Frame { function, file: function.file, is_watched: not watch.sites.is_empty() }
  var tracer = Tracer { project, watch, frame }, state = State {}
  site = Site { function, node: :first_call }
  name = helper.name(project)
  calling = Calling { site, name, source: name, has_bundle: true }
  {
    result = match helper {
      :function(id) => tracer.call_by_name(edit state, id, arguments, site)
      :class(class) => tracer.make(edit state, class, arguments, calling)
      :method(lookup) => tracer.call_member(edit state, lookup, arguments, calling)
    }

    tracer.release(edit state, result, site, "the caller of {name}")
    tracer.trace.returns = true
  } catch _ {}

  if tracer.work > max_work { fail TooTangled {} }
  tracer.trace
}

fn Tracer.site(self, expr: Expr) -> Site {
  Site { function: @frame.function, node: :code(expr.id), key: @frame.turn.key }
}

fn Site.below(self, key: Str) -> Site { Site { ..self, key: "{@key}/{key}" } }

// What takes a key's place isn't a default, so its use gets a site that no other key arrives at.
fn key_site(site: Site) -> Site { site.below("=") }

// Returns the states in which the block runs to its end.
fn Tracer.run_block(
  edit self,
  take states: List<State>,
  block: [Statement],
  sequel: Sequel = Sequel {},
) -> List<State> {
  for at in 0..block.size {
    var next = List<State>()
    for state in take states {
      @work += 1
      if @work > max_work { return [] }
      next += (@run_first(state, block[at..], sequel) catch _ { [] })
    }

    states = settle(next)
    if states.size > 1 { @join_imports(edit states) }
  }

  states
}

// `rest` is what follows the statement in its block, and `sequel` what follows the block.
fn Tracer.run_statement(
  edit self,
  take state: State,
  statement: Statement,
  rest: [Statement],
  sequel: Sequel,
) -> List<State> fails Raised {
  match statement {
    :evaluate(expr) => {
      _ = @evaluate_whole(edit state, expr)
      if expr.form is :call(Call { arguments: [first, ..], .. }) { @lend(edit state, first) }
      @mark_filled(edit state, expr)
    }
    :assign([:local(name)], expr) if is_question(expr) => {
      answer = @keep_answer(edit state, name, expr)
      @note_assigned(state, :local(name), expr)
      @assign(edit state, :local(name), answer, expr)
    }
    :assign(targets, expr) => {
      start = @history.size
      var value = @evaluate_whole(edit state, expr)
      @note_stand_ins(value)
      for target in targets { @note_assigned(state, target, expr) }
      if targets is [target]
          and target.plain() is :item(_, key)
          and text_of(state, key) is some(name) {
        value = repacked(value, name, @history[start..], @frame.function)
      }

      if targets is [:local(name)] and value.atoms.size > 1 {
        @note_rebinding(edit state, name, value, expr)
        return each_dictionary_apart(state, name, value)
      }

      for target in targets { @assign(edit state, target, value, expr) }
    }
    :delete(container, key) => _ = @subscript(edit state, "__delitem__", container, key)
    :leave(expr) => {
      @use_places(edit state)
      var value = @evaluate_whole(edit state, expr)
      if not @frame.is_assistant {
        @note(edit state, value, @site(expr))
        value = value.spent(expr.source)
      }

      @note_return(state, @site(expr))
      @frame.exits.push((state, value))
      return []
    }
    :throw(parts) => {
      @frame.exceptions.is_raising = true
      for part in parts {
        _ = @evaluate_named(edit state, part) catch _ { break }
      }

      @frame.exceptions.is_raising = false
      @may_raise(state)
      fail Raised {}
    }
    :attempt(attempt) => return @run_attempt(state, attempt)
    :branch(arms, otherwise) => return @run_branch(state, arms, otherwise, sequel.behind(rest))
    :for_each(each) => return @run_each(state, each)
    :repeat(arm, otherwise) => return @run_while(state, arm, otherwise)
    :stop => {
      @frame.jumps.stopped.push(state)
      return []
    }
    :skip => {
      @frame.jumps.skipped.push(state)
      return []
    }
  }

  [state]
}

// A call that's made for its effects may change its first argument. But the option whose route is
// wanted stays true, so that the route is still told from that of a call without it.
fn Tracer.lend(self, edit state: State, argument: Argument) {
  (:position, :local(name)) = (argument.passing, argument.value.form) else return
  value = state.variables.get(name) else return
  if not @watch.wants_route or value.givens().is_empty() {
    forget_truth(edit state, argument.value)
  }
}

// After `style = kw.pop("style", {})`, a change to `style` is exact if each case has its own path.
fn each_dictionary_apart(take state: State, variable: Str, value: Value) -> List<State> {
  var paths = List<State>(), others = nothing()
  for atom in value.atoms {
    if atom is :dictionary(_) and paths.size < 2 {
      state.variables[variable] = only(atom)
      paths.push(state)
    } else {
      others.atoms.push(atom)
    }
  }

  if not others.atoms.is_empty() {
    state.variables[variable] = others
    paths.push(state)
  }

  paths
}

// After `kw["color"] = kw["color"].lower()`, the entry still stands for the option.
fn repacked(take value: Value, key: Str, used: [Given], function: FunctionId) -> Value {
  [:computed(source) | :object(_, source)] = value.plain().atoms else return value
  given = used.first_where(each => each.alias == key) else return value
  only(:given(Given { ..given, literal: none, repacking: Repacking { function, source } }))
}

// `origin` is the expression that the value came from, and `part` says which part of that it is.
fn Tracer.assign(
  edit self,
  edit state: State,
  target: Target,
  value: Value,
  origin: Expr,
  part: Str = "",
) fails Raised {
  if target is :local(name) | :shared(name) {
    @note_rebinding(edit state, name, value, origin)
    state.variables[name] = value
    if origin.form is :imported(_) and edit @survey is some(survey) { survey.imported.add(name) }
  }

  site = @site(origin).below(part)
  match target {
    :local(_) => {}
    :shared(_) => @release(edit state, value, site, "a nested function")
    :item(container, key) => _ = @subscript(edit state, "__setitem__", container, key, [value])
    :several(targets) => if value.atoms is [:sequence(items, _)] and items.size == targets.size {
      @pass_by(edit state, value, site)  // It may be the default of an option that's unpacked here.
      basis = @basis_at(state, value, origin)
      for at, inner in targets {
        item = state.mark(items[at], basis)
        @assign(edit state, inner, item, origin, "{part},{at}")
      }
    } else {
      item = state.mark(unknown(origin), @basis_at(state, value, origin))
      @release(edit state, value, site, origin.source)
      use_up(edit state, value)
      for at, inner in targets { @assign(edit state, inner, item, origin, "{part},{at}") }
    }
    :attribute(whole) => {
      _ = @evaluate(edit state, whole)
      if @watch.wants_marks() {
        @frame.workings.attributes[@spelling_of(whole)] = @basis_at(state, value, origin)
      }

      @release(edit state, value, @site(whole), "an attribute or a global")
    }
    :elsewhere(_) => @release(edit state, value, site, "an attribute or a global")
    :stored(inner, fillings) => @store(edit state, inner, fillings, value, origin, part)
  }
}

// Whether the trace has this option as used in this way.
spec fn has_use(uses: Set<Use>, given: Given, manner: Manner) -> Bool {
  any use in uses { use.given == given and use.manner == manner }
}

// Whether the trace has every option in this bundle's entries as handed to this code.
spec fn is_handed_over(uses: Set<Use>, bundle: Bundle, receiver: Str) -> Bool {
  every _, entry in bundle.entries {
    every atom in entry.atoms {
      if atom is :given(given) { has_use(uses, given, :handed_to(receiver)) }
    }
  }
}

// Records that the options in this value are used here. It doesn't look inside dictionaries.
fn Tracer.note(
  edit self,
  edit state: State,
  value: Value,
  site: Site,
  manner: Manner = :used,
  user: FunctionId? = none,
) {
  claim @frame.exceptions.is_raising == old @frame.exceptions.is_raising
    and identical(state.heap, old state.heap)
  claim every use in old @trace.uses { @trace.uses.has(use) }
  claim if not @frame.exceptions.is_raising and manner is :used | :handed_to(_) {
    every atom in value.atoms {
      if atom is :given(given) { has_use(@trace.uses, given, manner) }
    }
  }

  for atom in value.atoms {
    :given(given) | :key(given) = atom else continue

    // Naming leftovers in an error doesn't make them options, but an option may be the message.
    is_leftover = atom is :key(_)
      or (manner is :handed_to(_) and not @trace.spreads.has((site.function, site.node)))
    if @frame.exceptions.is_raising and is_leftover { continue }
    how = if @frame.exceptions.is_raising and manner == :used { Manner.tested } else { manner }

    is_of_key = atom is :key(_)
    place = if is_of_key { key_site(site) } else { site }
    use = Use {
      given,
      user: user else @frame.function,
      site: place,
      manner: how,
      is_of_key,
      is_in_test: @frame.testing.waiting is not none,
    }

    if manner is :tested | :counted { @record_test(Test { use }) } else { @trace.uses.add(use) }
    if is_of_key and @watch.wants_route { @trace.route.link(state.last_steps, place) }
    if manner == :used { @history.push(given) }
  }

  @pass_by(edit state, value, site)
}

fn Tracer.note_names(edit self, bundle: Bundle) {
  if @watch.wants_names and bundle.is_open() { @note_keys(bundle) }
}

// A method's `self` leaves an entry behind, as any parameter does, but it's no option.
fn Tracer.note_keys(edit self, bundle: Bundle) {
  for key, entry in bundle.entries {
    if entry.is_written() or not @receivers.has(key) { @trace.keys.names.add(key) }
  }
}

// Hands a value, and all that's in it, to code that can't be followed.
fn Tracer.release(
  edit self,
  edit state: State,
  value: Value,
  site: Site,
  receiver: Str,
  may_change: Bool = true,
) {
  claim @frame.exceptions.is_raising == old @frame.exceptions.is_raising
  claim every use in old @trace.uses { @trace.uses.has(use) }
  claim if not @frame.exceptions.is_raising
      and value.atoms is [:dictionary(id)]
      and (old state.heap).get(id) is some(held) {
    is_handed_over(@trace.uses, held.bundle, receiver)
  }

  @note_items(edit state, value, site, :used, @frame.function)
  if @frame.exceptions.is_raising { @note_raised(edit state, value, site) }
  if may_change {
    @note(edit state, keys_of_pairs(value), site, :handed_to(receiver))
  }

  ids = state.reachable([value])
  if ids.size == 1 {
    for key in @missing_keys(state.heap[ids.keys()[0]].bundle, site) {
      @look_at(state, @left_out(state, site.below(key)), site.below(key))
    }
  }

  for id in ids {
    invariant if not @frame.exceptions.is_raising
        and value.atoms is [:dictionary(top)]
        and (old state.heap).get(top) is some(held) {
      if _rest.has(top) {
        state.heap.get(top) is some(now) and identical(now, held)
      } else {
        is_handed_over(@trace.uses, held.bundle, receiver)
      }
    }

    dictionary = copy state.heap[id]
    @hand_over(edit state, dictionary.bundle, site, receiver, dictionary.maker)
    if may_change {
      state.heap[id].bundle.alter(receiver)
      state.heap[id].exposed_to = receiver
      @note_late(state, :read_dictionary(id))
    }
  }
}

// Code that keeps a (key, value) pair may make a bundle of it again.
fn keys_of_pairs(value: Value) -> Value {
  var keys = nothing()
  for atom in value.atoms {
    :sequence([first, _], _) = atom else continue
    keys.atoms += first.atoms.filter(each => each is :key(_))
  }

  keys
}

fn Tracer.hand_over(
  edit self,
  edit state: State,
  bundle: Bundle,
  site: Site,
  receiver: Str,
  user: FunctionId,
) {
  claim @frame.exceptions.is_raising == old @frame.exceptions.is_raising
    and identical(state.heap, old state.heap)
  claim every use in old @trace.uses { @trace.uses.has(use) }
  claim if not @frame.exceptions.is_raising { is_handed_over(@trace.uses, bundle, receiver) }

  for key, entry in bundle.entries {
    @note_items(edit state, entry, site.below(key), :handed_to(receiver), user)
  }

  // Only a caller can have given this name, so it gets there even if its value has been replaced.
  if bundle.entries.get(stranger) is some(entry) and entry.may_be_present() {
    name = only(:key(Given { option: stranger, alias: stranger }))
    @note(edit state, name, site.below(stranger), :handed_to(receiver), user)
  }
}

fn Tracer.note_items(
  edit self,
  edit state: State,
  value: Value,
  site: Site,
  manner: Manner,
  user: FunctionId,
) {
  claim @frame.exceptions.is_raising == old @frame.exceptions.is_raising
    and identical(state.heap, old state.heap)
  claim every use in old @trace.uses { @trace.uses.has(use) }
  claim if not @frame.exceptions.is_raising and manner is :used | :handed_to(_) {
    every atom in value.atoms {
      if atom is :given(given) { has_use(@trace.uses, given, manner) }
    }
  }

  @note(edit state, value, site, manner, user)
  for atom in value.atoms {
    :sequence(items, _) = atom else continue
    if manner != :counted and items.any(is_position) { @trace.positions.are_inspected = true }
    for at, item in items {
      @note_items(edit state, item, site.below("{at}"), manner, user)
    }
  }
}
