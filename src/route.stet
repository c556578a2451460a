// The order in which a call passes the places that use or test one option.
//
// An option's default is what arrives at its use when it's left out. But in `if width: draw(width)`
// the default is None, which never arrives. Comparing the routes with and without the option finds
// the values that a test turns away like that.
import ./project { FunctionId }
import ./trace { Site }
import ./values { Atom, Value, nothing, only }

// `tested` is what a test found in the option's place, if the site is one and the option is
// omitted.
pub data Step { site: Site, tested: Atom? = none }

// Where a path is once a test has sent it a way that the supplied option doesn't go. Only something
// else in the option's place takes it there.
pub const astray = Step { site: Site { function: FunctionId { file: 0, index: 0 }, node: :astray } }

// The site that every way out of a function leads to.
pub fn end_of(function: FunctionId) -> Site { Site { function, node: :end } }

pub data Route {
  before: Map<Site, Set<Step>> = Map(),  // the steps that may come just before each site
  returns: Map<Site, Set<Step>> = Map(),  // the same for each `return`
  calls: Map<Site, Bool> = Map(),  // each call that was followed, and whether it ever got an option
  tested: Map<Site, Value> = Map(),  // what gets past each test without an exception
  // what each loop over a dictionary finds in the option's entry
  in_entry: Map<Site, Value> = Map(),
  withheld: Map<Step, List<Site>> = Map(),  // the sites that each tested value may be kept from
  tidying: Set<Site> = Set(),  // the tests that only drop, move or fill in the option
  filling: Set<Site> = Set(),  // those that put something in its place if it's left out
  stored: Set<Site> = Set(),  // those whose answer is kept, to be acted on later
  passing: Set<Step> = Set(),  // the tested values for which their test passes
  // the places, and turns of loops over tuples, that have had the option
  carriers: Set<Site> = Set(),
  conversions: Set<Site> = Set(),  // of both kinds, as conversions.stet describes
  one_sided: Set<Site> = Set(),    // those of the first kind, so that any other is a trim
  readers: Set<Site> = Set(),      // the expressions that may give it as it is
}

// Sends a supplied option down one side of a test, as if it were the value that goes that way.
pub data Detour { site: Site, passes: Bool }

// The name that an option has from a detour on, to tell it from what other paths carry.
pub const diverted = "*diverted"

pub fn Route.link(edit self, steps: [Step], site: Site) {
  @before.get_or_insert(site, Set()).extend(steps)
  for step in steps {
    if step.tested is some(atom) {
      @tested.get_or_insert(step.site, nothing()).atoms.push_unique(atom)
    }
  }
}

// Returns these sites and all that may come before them, other than by way of `avoided`.
pub fn Route.leading_to(self, sites: [Site], avoided: Site? = none) -> Set<Site> {
  var found = Set.of(sites), waiting = copy sites
  while waiting.pop() is some(later) {
    for Step { site, .. } in @before.get(later) else continue {
      if site != avoided and found.add(site) { waiting.push(site) }
    }
  }

  found
}

// Whether all that this value may be, apart from absent, has got past some test.
pub spec fn Route.has_tested(self, value: Value) -> Bool {
  every atom in value.atoms {
    atom == :absent or any _, tested in @tested { tested.atoms.has(atom) }
  }
}

// A test on the way to a use, and the values that get that far and no further.
pub data Gate { site: Site, turned_away: Value }

// Returns the tests that come before `use` when the option is supplied, the nearest first. A
// value that's replaced isn't turned away.
pub fn gates<E>(
  use: Site,
  supplied: Route,
  omitted: Route,
  is_replaced: fn(Step) -> Bool fails E,
) -> List<Gate> {
  claim if succeeds {
    every gate in result { omitted.has_tested(gate.turned_away) }
  }

  var gates = List<Gate>(), nearer = Set.of([use]), waiting = Deque<Site>()
  var going_on = Set<Step>()  // the steps that lead to the use, or to a site that's nearer to it
  waiting.push_back(use)
  while waiting.pop_front() is some(later) {
    invariant every gate in gates { omitted.has_tested(gate.turned_away) }

    if omitted.before.get(later) is some(steps) { going_on.add_all(steps) }
    for Step { site, .. } in supplied.before.get(later) else continue {
      if not nearer.add(site) { continue }
      waiting.push_back(site)

      tested = omitted.tested.get(site) else continue
      can_return_past_use = not nearer.has(end_of(site.function))
      atoms = tested.atoms.filter(atom => {
        step = Step { site, tested: atom }
        if going_on.has(step) or goes_on(step, use, supplied, omitted) {
          can_return_past_use and may_return_early(step, supplied, omitted)
        } else {
          not is_replaced(step)
        }
      })

      // What's left out of a dictionary is unset for the code that gets the dictionary.
      is_unset = supplied.tidying.has(site) and not atoms.is_empty()
      gates.push(Gate { site, turned_away: if is_unset { only(:absent) } else { Value { atoms } } })
    }
  }

  gates
}

// Whether this step leads to any site between its test and the use. It may first pass sites that
// are only on the option's other routes, since a call without the option stops at every one of
// them.
fn goes_on(step: Step, use: Site, supplied: Route, omitted: Route) -> Bool {
  var passed = supplied.leading_to([use]), waiting = supplied.leading_to([use], step.site).keys()
  while waiting.pop() is some(later) {
    for earlier in omitted.before.get(later) else continue {
      if earlier == step { return true }
      if passed.add(earlier.site) { waiting.push(earlier.site) }
    }
  }

  false
}

// Whether this step may lead to a `return` in its function that a call with the option never gets
// to.
fn may_return_early(step: Step, supplied: Route, omitted: Route) -> Bool {
  omitted.returns.any(
    (site, steps) => site.function == step.site.function
      and steps.has(step)
      and not supplied.returns.has(site)
  )
}
