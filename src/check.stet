// Checks one call on a page for options that are misspelled, swallowed or supplied twice.
import ./bundle { Bundle }
import ./conditions
import ./listing { Listing }
import ./probe { Prober }
import ./project { FunctionId, Project }
import ./spelling
import ./syntax { Constant }
import ./trace { Arguments, PageCall, Site, Trace }
import ./values { Atom, Given, Value, by_position, only }

pub data Finding { option: Text, problem: Problem }

pub type Problem =
  | misspelled(meant: Text?)
  | swallowed
  | swallowed_here  // it only takes effect in other calls
  | twice_on_page
  | twice_in(caller: FunctionId, callee: Text, is_certain: Bool)
  | twice_as(other: Text)  // another name for the same thing has won
  | refused                // the helper knows the name, but this call fails because of it

// What's known of a helper, which serves for all of its calls.
pub type Checker {
  project: read Project,
  prober: Prober,
  pub readonly list: Listing,
  probes: Map<Text, Trace> = Map(),
  may_clash: Map<Size, Bool> = Map(),  // whether any call with so many positions may have one twice
}
  // A probe that's kept is the one that a new trace would give.
  claim every name, kept in @probes {
    @prober.supply(name) returns probe and identical(kept, probe)
  }

pub fn Checker.new(project: Project, take list: Listing) -> Checker {
  claim if succeeds { result.list == old list }

  Checker { project, prober: Prober(project, list.helper), list }
}

// Decides what to say of a name that the helper doesn't take, in the call that's being checked.
fn verdict(list: Listing, name: Str, is_refused: Bool) -> Problem? {
  // No spelling is condemned if the list is incomplete, or if the helper's code has that name.
  claim if result is some(:misspelled(_)) { not list.is_incomplete() and not list.mentions(name) }

  // Nothing at all is said of a name that unknown code may want, and something is said of any
  // other.
  claim (result is none) == (list.is_incomplete() and not list.mentions(name))

  claim if list.mentions(name) and not is_refused { result == :swallowed }

  if list.mentions(name) {
    return if is_refused { :refused } else { :swallowed }
  }

  if list.is_incomplete() { return none }
  meant = nearest_option(list, name)
  if is_refused or meant is not none { :misspelled(meant) } else { :swallowed }
}

fn nearest_option(list: Listing, name: Str) -> Text? {
  spelling.nearest(name, list.names.filter(each => each.fate == :taken).map(each => each.name))
}

// Whether this is a slip for an option, and only has an effect by making its bundle larger. `probe`
// is the trace of a call with this name, and any others.
fn is_near_miss(list: Listing, name: Str, probe: Trace) -> Bool {
  // A name that's listed, that unknown code may want, or that's put to any other use, never is.
  claim if result { not list.mentions(name) and not list.is_incomplete() }
  claim if result {
    every use in probe.uses { use.manner == :counted }
  }

  claim if result { nearest_option(list, name) is not none }

  not probe.uses.is_empty()
    and probe.uses.all(use => use.manner == :counted)
    and not probe.keys.copied.has(name)
    and not list.mentions(name)
    and not list.is_incomplete()
    and nearest_option(list, name) is not none
}

// Whether all of these hold:
// - The call repeats no keyword, and is traced to its end with each option used and no clash.
// - Nothing that it gives by position is traced to a clash with a wrapper's keyword.
// - Each of its options is also used in a call that has any others, and isn't a near miss.
pub spec fn Checker.works(self, call: PageCall) -> Bool {
  call.repeated.is_empty()
    and @uses_all(call, written_names(call))
    and @takes_positions(call, written_names(call))
    and every name in written_names(call) {
      @prober.supply(name) returns probe
        and probe.returns
        and not probe.uses.is_empty()
        and not is_near_miss(@list, name, probe)
    }
}

spec fn Checker.uses_all(self, call: PageCall, names: [Text]) -> Bool {
  trace.run(@project, call.callee, arguments_with(call, names), @prober.watch()) returns traced
    and traced.returns
    and traced.clashes.is_empty()
    and every name in names { is_used_in(traced, name) }
}

// Whether no argument that it gives by position is traced to a clash.
spec fn Checker.takes_positions(self, call: PageCall, names: [Text]) -> Bool {
  if @trace_positions(arguments_with(call, names)) is some(traced) {
    traced.positions.clashes.is_empty()
  } else {
    true
  }
}

spec fn is_used_in(traced: Trace, name: Str) -> Bool {
  any use in traced.uses { use.given.option == name and use.manner != :tested }
}

// Whether a call with this name, and any others, is traced to its end and never uses it.
pub spec fn Checker.drops(self, name: Str) -> Bool {
  @prober.supply(name) returns probe
    and probe.returns
    and probe.uses.is_empty()
    and probe.clashes.is_empty()
}

// Whether a call with this name, and any others, is traced to its end and shows it to be a near
// miss.
pub spec fn Checker.misses(self, name: Str) -> Bool {
  @prober.supply(name) returns probe and probe.returns and is_near_miss(@list, name, probe)
}

pub fn Checker.check(edit self, call: PageCall) -> List<Finding> {
  claim @list == old @list
  claim if succeeds and (old @list).is_incomplete() {
    every finding in result { finding.problem is not :misspelled(_) }
  }

  // A call isn't reported if it's traced to its end with every option used, and with no argument
  // supplied twice, by name or by position. `works` has the exact terms.
  claim if succeeds and (old self).works(call) { result.is_empty() }

  // A name of the helper's is reported if it's traced to the end of any call, and never used.
  claim if succeeds {
    every name in written_names(call) {
      if @list.mentions(name) and (old self).drops(name) {
        result.has(Finding { option: name, problem: :swallowed })
      }
    }
  }

  // A near miss is reported as misspelled.
  claim if succeeds {
    every name in written_names(call) {
      if (old self).misses(name) {
        result.has(Finding { option: name, problem: :misspelled(nearest_option(@list, name)) })
      }
    }
  }

  for name in written_names(call) {
    if not @probes.has(name) { @probes[name] = @prober.supply(name) }
  }

  count = call.arguments.positional.size
  if count > 0 and not @may_clash.has(count) {
    positional = List.filled(count, only(values.anything()))
    traced = @trace_positions(Arguments { positional, keywords: Bundle.open() })
    @may_clash[count] = traced?.positions.clashes.is_empty() == false
  }

  flaws = @flaws(call)
  var findings = List<Finding>()
  for at, (option, flaw) in flaws {
    invariant every (name, earlier) in flaws[..at] {
      if earlier == :untaken(false) and @list.mentions(name) {
        findings.has(Finding { option: name, problem: :swallowed })
      }
    }

    invariant every (name, earlier) in flaws[..at] {
      if earlier == :untaken(false) and verdict(@list, name, false) is some(problem) {
        findings.has(Finding { option: name, problem })
      }
    }

    if problem_of(@list, option, flaw) is some(problem) {
      findings.push(Finding { option, problem })
    }
  }

  findings
}

fn problem_of(list: Listing, option: Str, flaw: Flaw) -> Problem? {
  claim if list.is_incomplete() { result is not some(:misspelled(_)) }
  claim if flaw == :untaken(false) and list.mentions(option) { result == :swallowed }

  match flaw {
    :untaken(is_refused) => verdict(list, option, is_refused)
    :unused_here => if list.mentions(option) {
      :swallowed_here
    } else {
      verdict(list, option, false)
    }
    :repeated => :twice_on_page
    :clash(caller, callee, is_certain) => :twice_in(caller, callee, is_certain)
    :outdone(other) => :twice_as(other)
  }
}

// What tracing shows to be wrong with an option, before its spelling is judged.
type Flaw =
  | untaken(is_refused: Bool)
  | unused_here
  | repeated
  | clash(FunctionId, Text, Bool)
  | outdone(Text)

// A name that the helper knows may fare better beside the call's other arguments.
fn Checker.is_hopeless(self, name: Str) -> Bool {
  fate = @prober.fate(@probes[name])
  fate == :swallowed or (fate == :refused and not @list.mentions(name))
}

fn Checker.flaws(self, call: PageCall) -> List<(Text, Flaw)> {
  proved require every name in written_names(call) { @probes.has(name) }
  claim if succeeds and @works(call) { result.is_empty() }
  claim if succeeds {
    every name in written_names(call) {
      if @drops(name) or @misses(name) { result.has((name, :untaken(false))) }
    }
  }

  names = written_names(call)
  repeated = call.repeated.map(name => (copy name, Flaw.repeated))
  near_misses = names.filter(name => is_near_miss(@list, name, @probes[name]))
  untaken = names
    .filter(name => @is_hopeless(name) or near_misses.has(name))
    .map(name => (copy name, Flaw.untaken(@prober.fate(@probes[name]) == :refused)))

  // A near miss stays in the call, since the count may decide what becomes of the others.
  hopeful = names.filter(name => not @is_hopeless(name))
  prove if @works(call) {
    every name in names { not @is_hopeless(name) }
  }

  prove if @works(call) { near_misses.is_empty() }
  prove if @works(call) { untaken.is_empty() and hopeful == names }
  prove if @works(call) { @uses_all(call, hopeful) }
  together = @flaws_together(call, hopeful)
  repeated
    + untaken
    + together.filter(each => not near_misses.has(each.0))
    + @position_flaws(call, hopeful)
}

// Follows the positions, and no `*rest`. It goes into calls that no other trace does, so it returns
// none if those are too tangled, and the options are still checked.
fn Checker.trace_positions(self, arguments: Arguments) -> Trace? {
  positional = arguments.positional.map(value => only(:given(Given {
    option: by_position,
    alias: by_position,
    literal: literal_in(value),
  })))

  followed = Arguments { positional, keywords: arguments.keywords }
  trace.run(@project, @list.helper, followed, @prober.watch()) catch _ { none }
}

// Finds the options that the call gives by position, and a wrapper passes by name.
fn Checker.position_flaws(self, call: PageCall, options: [Text]) -> List<(Text, Flaw)> {
  claim if @takes_positions(call, options) { result.is_empty() }

  if call.has_rest or @may_clash.get(call.arguments.positional.size) != true { return [] }
  traced = @trace_positions(arguments_with(call, options)) else return []

  // A clash may be avoided by a test such as `len(args) < 2`, or by a partial's later arguments.
  may_avoid = traced.positions.are_inspected or call.arguments.more is not none
  if may_avoid and (traced.returns or traced.clashes.any(each => each.option != by_position)) {
    return []
  }

  firsts = traced.positions.clashes.keys().group_by(clash => copy clash.option)
  firsts.map(
    (option, all) => (copy option, Flaw.clash(all[0].caller, all[0].callee, not traced.returns))
  )
}

// Traces the call with these of its options.
fn Checker.flaws_together(self, call: PageCall, take options: List<Text>) -> List<(Text, Flaw)> {
  claim if succeeds and @uses_all(call, old options) { result.is_empty() }

  var flaws = List<(Text, Flaw)>()

  // An option that ends the call hides what becomes of the others, so it's taken out for another
  // try.
  var is_as_written = true
  loop {
    invariant if @uses_all(call, old options) { flaws.is_empty() and options == old options }

    traced = trace.run(@project, call.callee, arguments_with(call, options), @prober.watch())
    fatal = options.filter_map(name => (copy name, try @fatal_flaw(name, call, options, traced)))
    if fatal.is_empty() {
      if not traced.returns { return flaws }
      for name in options {
        flaw = @idle_flaw(name, call, traced) else continue
        if is_as_written or flaw != :unused_here { flaws.push((name, flaw)) }
      }

      return flaws
    }

    options.retain(name => not fatal.any(each => each.0 == name))
    flaws += fatal
    is_as_written = false
  }
}

pub fn written_names(call: PageCall) -> List<Text> {
  // Every keyword that the call is sure to have is checked.
  claim every name, value in call.arguments.keywords.entries {
    value.may_be_absent() or result.has(name)
  }

  call.arguments.keywords.entries.filter_map((name, value) => if value.is_written() {
    copy name
  } else {
    none
  })
}

fn literal_in(value: Value) -> Constant? {
  if value.present().atoms is [:constant(constant)] { constant } else { none }
}

// Returns the call's arguments, with each of these options marked so that it can be followed.
fn arguments_with(call: PageCall, options: [Text]) -> Arguments {
  written = call.arguments.keywords
  var keywords = if written.rest.may_be_present() { Bundle.open() } else { Bundle() }
  for name, value in written.entries {
    var atoms = List<Atom>()
    if options.has(name) {
      atoms.push(:given(Given { option: name, alias: name, literal: literal_in(value) }))

      // A value that isn't known is taken not to be a sentinel, so each of those is added.
      for atom in value.atoms {
        :constant(constant) = atom else continue
        if constant.kind != :marker { continue }
        atoms.push_unique(:given(Given { option: name, alias: name, literal: constant }))
      }
    } else if value.may_be_present() and not value.is_written() {
      atoms.push(:supplied(name, values.Known {}))
    }

    if atoms.is_empty() or value.may_be_absent() { atoms.push(:absent) }
    keywords.put(name, Value { atoms })
  }

  Arguments {
    positional: call.arguments.positional.map(
      value => only(
        if literal_in(value) is some(constant) { :constant(constant) } else { values.anything() }
      )
    ),
    more: call.arguments.more.map(_ => only(values.anything())),
    keywords,
  }
}

fn Checker.fatal_flaw(self, name: Str, call: PageCall, options: [Text], traced: Trace) -> Flaw? {
  claim if succeeds and traced.returns and traced.clashes.is_empty() { result is none }

  clashes = traced.clashes.keys().filter(clash => clash.option == name)
  if clashes.first_where(clash => clash.kind == :twice) is some(clash) {
    return :clash(clash.caller, clash.callee, not traced.returns)
  }

  is_used = traced.uses.any(use => use.given.option == name and use.manner != :counted)
  if not clashes.is_empty() {
    return if traced.returns and is_used { none } else { :untaken(true) }
  }

  if traced.returns or not traced.clashes.is_empty() { return none }

  // The helper raises an exception of its own, which may or may not be about this option.
  if @prober.fate(@probes[name]) == :refused { return :untaken(true) }
  is_left_over = traced.keys.leftovers.has(name)
  kept = options.filter(
    other => other != name and not (is_left_over and traced.keys.leftovers.has(other))
  )
  without = arguments_with(call, kept)
  if (is_left_over or not is_used)
      and trace.run(@project, call.callee, without, @prober.watch()).returns {
    :untaken(true)
  } else {
    none
  }
}

// Looks for an option that has no effect in a call that works.
fn Checker.idle_flaw(self, name: Str, call: PageCall, traced: Trace) -> Flaw? {
  claim if succeeds and is_used_in(traced, name) { result is none }

  written = call.arguments.keywords
  literal = literal_in(written.get(name))
  uses = traced.uses.keys().filter(use => use.given.option == name)
  if uses.any(use => use.manner != :tested) or literal?.kind == :null { return none }
  if not uses.all(use => @is_only_a_check(name, literal, use.site)) { return none }

  if not written.get(name).may_be_absent() and literal?.is_truthy != false {
    for use in traced.uses {
      other = use.given.option
      if use.manner == :tested or written.get(other).may_be_absent() { continue }
      if @probes[name].reaches(use.site) { return :outdone(other) }
    }
  }

  :unused_here
}

// A test that only hands an option on may still count in one call, since it may pick out the value
// that the page wrote. This says whether it's no use of the option even so.
fn Checker.is_only_a_check(self, name: Str, literal: Constant?, site: Site) -> Bool {
  probe = @probes[name]
  if @prober.may_use(name, probe, site) { return false }
  written = literal else return true

  // After `if mode != "off": kw["mode"] = mode`, "off" has an effect if it keeps a default out.
  written.is_truthy
    and probe.route.tidying.has(site)
    and @prober.omit(name, probe, as_written: false)
      .seen_at(site).atoms
      .all(
        atom => atom is :absent | :supplied(_, _)
          or atom == :constant(written)
          or conditions.is_blank(atom)
      )
}
