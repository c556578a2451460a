// Tries one name on a helper, in a call that may have any other options beside it.
import ./bundle { Bundle }
import ./helpers { Helper }
import ./project { Project }
import ./route { Detour, Route, Step }
import ./trace { Arguments, Site, Trace, Watch }
import ./values { Given, Value, only }

pub type Fate =
  | taken  // something uses it, or it reaches unknown code
  | swallowed
  | twice  // a wrapper passes that argument itself
  | refused

pub type Prober {
  project: read Project,
  helper: Helper,
  survey: Trace,
  // Every trace of the helper has to agree on these.
  pub readonly late_generators: Set<Site>,
  uncertain: Set<Site>,
  conversions: Set<Site> = Set(),  // those that its traces leave out
}

pub fn Prober.new(project: Project, helper: Helper) -> Prober {
  from project

  call = any_call(Bundle.open())
  var survey = trace.run(project, helper, call, Watch { wants_names: true })
  late_generators = if survey.generators.are_made {
    trace.run(project, helper, call, Watch { wants_late_generators: true }).generators.late
  } else {
    Set<Site>()
  }

  var watch = Watch { late_generators, wants_names: true }
  if not late_generators.is_empty() { survey = trace.run(project, helper, call, watch) }
  while not watch.uncertain.has_all(survey.uncertain) {
    watch.uncertain.add_all(survey.uncertain)
    survey = trace.run(project, helper, call, watch)
  }

  Prober { project, helper, survey, late_generators, uncertain: watch.uncertain }
}

// What any trace of the helper starts from.
pub fn Prober.watch(self) -> Watch {
  Watch { late_generators: @late_generators, uncertain: @uncertain, conversions: @conversions }
}

pub fn Prober.leaving_out(take self, take conversions: Set<Site>) -> Prober {
  Prober { ..self, conversions }
}

fn any_call(take keywords: Bundle) -> Arguments {
  Arguments { more: only(values.anything()), keywords }
}

fn call_with(name: Str, take value: Value) -> Arguments {
  var keywords = Bundle.open()
  keywords.put(name, value)
  any_call(keywords)
}

// The names that the code mentions, each of which may or may not be an option.
pub fn Prober.names(self) -> List<Text> { @survey.keys.names.keys().sorted() }

pub fn Prober.always_raises(self) -> Bool { not @survey.returns }

// The value is a true one, so that it isn't mistaken for the None that often means "left out".
fn call_supplying(name: Str) -> Arguments {
  known = values.Known { is_truthy: true }
  call_with(name, only(:given(Given { option: name, alias: name, known })))
}

pub fn Prober.supply(self, name: Str) -> Trace {
  trace.run(@project, @helper, call_supplying(name), Watch { ..@watch(), wants_route: true })
}

// Whether a call with this name may use it at this site, whatever its calls do to what it has
// stored.
pub fn Prober.may_use(self, name: Str, supplied: Trace, site: Site) -> Bool {
  doubting = Watch { ..@watch(), doubts_places: true, wants_route: true }
  supplied.reaches(site)
    or (supplied.places.are_trusted
      and trace.run(@project, @helper, call_supplying(name), doubting).reaches(site))
}

// Whether the test at this step decides what gets to one of these sites. It does if the option goes
// on from it to that site, but wouldn't if it took the same side as the step's value.
pub fn Prober.decides(
  self,
  name: Str,
  step: Step,
  sites: [Site],
  supplied: Route,
  omitted: Route,
) -> Bool {
  later = Set.of(sites.filter(site => supplied.leading_to([site]).has(step.site)))
  if later.is_empty() { return false }

  detour = Detour { site: step.site, passes: omitted.passing.has(step) }
  watch = Watch { ..@watch(), sites: later, carriers: supplied.carriers, detour, wants_route: true }
  traced = trace.run(@project, @helper, call_supplying(name), watch)
  later.any(site => {
    found = traced.seen_at(site).or_else(traced.route.in_entry.get(site) else values.nothing())
    not found.givens().any(given => given.option == route.diverted)
  })
}

// Watches the places that an option reached when it was `supplied`.
fn Prober.watch_over(self, supplied: Trace) -> Watch {
  Watch {
    ..@watch(),
    aliases: Set.of(supplied.uses.map(use => use.given.alias)),
    sites: Set.of(supplied.uses.map(use => use.site) + supplied.route.before.keys()),
    bystanders: Set.of(supplied.route.calls.filter_map((site, carries) => if carries {
      none
    } else {
      site
    })),
    carriers: supplied.route.carriers,
    readers: supplied.route.readers,
    not_withholding: supplied.route.tidying,
    wants_route: true,
  }
}

// Traces a call with the option again, to see what else may be in its place even so.
pub fn Prober.contest(self, name: Str, supplied: Trace) -> Trace {
  trace.run(@project, @helper, call_supplying(name), @watch_over(supplied))
}

// Traces a call without the option, to see what's in its place.
// What's worked out from a default is reported as that default, unless `as_written` is false.
pub fn Prober.omit(self, name: Str, supplied: Trace, as_written: Bool = true) -> Trace {
  var watch = Watch { ..@watch_over(supplied), omitted: name }
  if not as_written { watch.readers = Set() }
  omitted = trace.run(@project, @helper, call_with(name, only(:absent)), watch)

  // A test that only reads the option on its way down hasn't kept its value out of the bundle.
  // One that isn't a use is there to hand it on, so it needs no trace.
  readers = omitted.route.withheld.filter(
    (step, sites) => supplied.uses.any(use => use.site == step.site)
      and not @decides(name, step, sites, supplied.route, omitted.route)
  )
  if readers.is_empty() { return omitted }
  watch.not_withholding.extend(readers.map((step, _) => step.site))
  trace.run(@project, @helper, call_with(name, only(:absent)), watch)
}

// `supplied` is the trace of a call with one option.
pub fn Prober.fate(self, supplied: Trace) -> Fate {
  claim if result == :taken { not supplied.uses.is_empty() }

  // In a call that can end normally, an option is taken just if something uses it.
  claim if supplied.returns { (result == :taken) == not supplied.uses.is_empty() }
  claim if supplied.returns and supplied.uses.is_empty() and supplied.clashes.is_empty() {
    result == :swallowed
  }

  // An option isn't to blame for an exception that every call ends in.
  survives = supplied.returns or (@always_raises() and supplied.clashes.is_empty())
  if survives and not supplied.uses.is_empty() { return :taken }
  if supplied.clashes.any(clash => clash.kind == :twice) { return :twice }
  if survives and supplied.clashes.is_empty() { :swallowed } else { :refused }
}
