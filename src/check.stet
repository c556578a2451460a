// Checks one call on a page for options that are misspelled, swallowed or supplied twice.
import ./bundle { Bundle }
import ./conditions
import ./listing { Listing }
import ./probe { Prober }
import ./project { FunctionId, Project }
import ./spelling
import ./syntax { Constant }
import ./trace { Arguments, PageCall, Site, Trace }
import ./values { Atom, Given, Value, only }

pub data Finding { option: Text, problem: Problem }

pub type Problem =
  | misspelled(meant: Text?)
  | swallowed
  | swallowed_here  // it only takes effect in other calls
  | twice_on_page
  | twice_in(caller: FunctionId, callee: Text, is_certain: Bool)
  | twice_as(other: Text)  // another name for the same thing has won
  | refused                // the helper knows the name, but this call fails because of it

// What's known of a helper, which serves for all of its calls.
pub type Checker {
  project: read Project,
  prober: Prober,
  pub readonly list: Listing,
  probes: Map<Text, Trace> = Map(),
}

pub fn Checker.new(project: Project, take list: Listing) -> Checker {
  claim if succeeds { result.list == old list }

  Checker { project, prober: Prober(project, list.helper), list }
}

// Decides what to say of a name that the helper doesn't take, in the call that's being checked.
fn verdict(list: Listing, name: Str, is_refused: Bool) -> Problem? {
  // No spelling is condemned if the list is incomplete, or if the helper's code has that name.
  claim if result is some(:misspelled(_)) { not list.is_incomplete() and not list.mentions(name) }

  // Nothing at all is said of a name that unknown code may want, and something is said of any
  // other.
  claim (result is none) == (list.is_incomplete() and not list.mentions(name))

  if list.mentions(name) {
    return if is_refused { :refused } else { :swallowed }
  }

  if list.is_incomplete() { return none }
  meant =
    spelling.nearest(name, list.names.filter(each => each.fate == :taken).map(each => each.name))
  if is_refused or meant is not none { :misspelled(meant) } else { :swallowed }
}

pub fn Checker.check(edit self, call: PageCall) -> List<Finding> {
  claim @list == old @list
  claim if succeeds and (old @list).is_incomplete() {
    every finding in result { finding.problem is not :misspelled(_) }
  }

  var findings = List<Finding>()
  for (option, flaw) in @flaws(call) {
    problem = match flaw {
      :untaken(is_refused) => verdict(@list, option, is_refused) else continue
      :unused_here => if @list.mentions(option) {
        :swallowed_here
      } else {
        verdict(@list, option, false) else continue
      }
      :repeated => :twice_on_page
      :clash(caller, callee, is_certain) => :twice_in(caller, callee, is_certain)
      :outdone(other) => :twice_as(other)
    }

    findings.push(Finding { option, problem })
  }

  findings
}

// What tracing shows to be wrong with an option, before its spelling is judged.
type Flaw =
  | untaken(is_refused: Bool)
  | unused_here
  | repeated
  | clash(FunctionId, Text, Bool)
  | outdone(Text)

fn Checker.flaws(edit self, call: PageCall) -> List<(Text, Flaw)> {
  var flaws = call.repeated.map(name => (copy name, Flaw.repeated)), options = List<Text>()
  for name, value in call.arguments.keywords.entries {
    if not is_written_on_page(value) { continue }
    if not @probes.has(name) { @probes[name] = @prober.supply(name) }

    // A name that the helper knows may fare better beside the call's other arguments.
    fate = @prober.fate(@probes[name])
    if fate == :swallowed or (fate == :refused and not @list.mentions(name)) {
      flaws.push((name, :untaken(fate == :refused)))
    } else {
      options.push(name)
    }
  }

  // An option that ends the call hides what becomes of the others, so it's taken out for another
  // try.
  var is_as_written = true
  loop {
    traced = trace.run(@project, call.callee, arguments_with(call, options))
    fatal = options.filter_map(name => (copy name, try @fatal_flaw(name, call, options, traced)))
    if fatal.is_empty() {
      if not traced.returns { return flaws }
      for name in options {
        flaw = @idle_flaw(name, call, traced) else continue
        if is_as_written or flaw != :unused_here { flaws.push((name, flaw)) }
      }

      return flaws
    }

    options.retain(name => not fatal.any(each => each.0 == name))
    flaws += fatal
    is_as_written = false
  }
}

// Leaves out the entries that only a caller of the page's own function, or unknown code, may have
// set.
fn is_written_on_page(value: Value) -> Bool {
  if not value.may_be_absent() { return true }
  value.atoms.all(atom => atom is not :altered(_))
    and value.atoms.any(atom => atom is not :absent | :supplied(_, _))
}

fn literal_in(value: Value) -> Constant? {
  if value.present().atoms is [:constant(constant)] { constant } else { none }
}

// Returns the call's arguments, with each of these options marked so that it can be followed.
fn arguments_with(call: PageCall, options: [Text]) -> Arguments {
  written = call.arguments.keywords
  var keywords = if written.rest.may_be_present() { Bundle.open() } else { Bundle() }
  for name, value in written.entries {
    var atoms = List<Atom>()
    if options.has(name) {
      atoms.push(:given(Given { option: name, alias: name, literal: literal_in(value) }))
    } else if value.may_be_present() and not is_written_on_page(value) {
      atoms.push(:supplied(name, values.Known {}))
    }

    if atoms.is_empty() or value.may_be_absent() { atoms.push(:absent) }
    keywords.put(name, Value { atoms })
  }

  Arguments {
    positional: call.arguments.positional.map(
      value => only(
        if literal_in(value) is some(constant) { :constant(constant) } else { values.anything() }
      )
    ),
    more: call.arguments.more.map(_ => only(values.anything())),
    keywords,
  }
}

fn Checker.fatal_flaw(self, name: Str, call: PageCall, options: [Text], traced: Trace) -> Flaw? {
  clashes = traced.clashes.keys().filter(clash => clash.option == name)
  if clashes.first_where(clash => clash.kind == :twice) is some(clash) {
    return :clash(clash.caller, clash.callee, not traced.returns)
  }

  is_used = traced.uses.any(use => use.given.option == name and use.manner != :counted)
  if not clashes.is_empty() {
    return if traced.returns and is_used { none } else { :untaken(true) }
  }

  if traced.returns or not traced.clashes.is_empty() { return none }

  // The helper raises an exception of its own, which may or may not be about this option.
  if @prober.fate(@probes[name]) == :refused { return :untaken(true) }
  is_left_over = traced.leftovers.has(name)
  kept =
    options.filter(other => other != name and not (is_left_over and traced.leftovers.has(other)))
  without = arguments_with(call, kept)
  if (is_left_over or not is_used) and trace.run(@project, call.callee, without).returns {
    :untaken(true)
  } else {
    none
  }
}

// Looks for an option that has no effect in a call that works.
fn Checker.idle_flaw(self, name: Str, call: PageCall, traced: Trace) -> Flaw? {
  written = call.arguments.keywords
  literal = literal_in(written.get(name))
  uses = traced.uses.keys().filter(use => use.given.option == name)
  if uses.any(use => use.manner != :tested) or literal?.kind == :null { return none }

  if not written.get(name).may_be_absent() and literal?.is_truthy != false {
    for use in traced.uses {
      other = use.given.option
      if use.manner == :tested or written.get(other).may_be_absent() { continue }
      if @probes[name].uses.any(own => own.site == use.site) { return :outdone(other) }
    }
  }

  if uses.all(use => @is_only_a_check(name, literal, use.site)) { :unused_here } else { none }
}

// A test that only hands an option on may still count in one call, since it may pick out the value
// that the page wrote. This says whether it's no use of the option even so.
fn Checker.is_only_a_check(self, name: Str, literal: Constant?, site: Site) -> Bool {
  probe = @probes[name]
  if probe.uses.any(use => use.site == site) { return false }
  written = literal else return true

  // After `if mode != "off": kw["mode"] = mode`, "off" has an effect if it keeps a default out.
  written.is_truthy
    and probe.route.tidying.has(site)
    and @prober.omit(name, probe)
      .seen_at(site).atoms
      .all(
        atom => atom is :absent | :supplied(_, _)
          or atom == :constant(written)
          or conditions.is_blank(atom)
      )
}
