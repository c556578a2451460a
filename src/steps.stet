part of trace

// What arrived at each site that was watched.
pub data Sightings {
  by_site: Map<Site, Value> = Map(),
  by_call: Map<(Site, List<Site>), Value> = Map(),  // the same, by the calls that led there
}

// Whether this is one of the option's sites. `value` is what's there now.
fn Tracer.is_on_route(self, site: Site, value: Value) -> Bool {
  if not @watch.wants_route or @frame.exceptions.is_raising { return false }
  value.atoms.any(atom => atom is :given(_)) or (@frame.is_watched and @watch.sites.has(site))
}

// Records what's at a site, if it's watched, and that the route goes through it.
fn Tracer.pass_by(edit self, edit state: State, value: Value, site: Site) {
  @look_at(state, value, site)
  if @is_on_route(site, value) { @arrive(edit state, site) }
}

fn Tracer.look_at(edit self, state: State, value: Value, site: Site) {
  if @frame.is_watched and @watch.sites.has(site) {
    written = state.as_written(value)
    @trace.seen.by_site.get_or_insert(site, nothing()).include(written)
    @trace.seen.by_call.get_or_insert((site, @frame.callers), nothing()).include(written)
  }
}

// Whether the option is in what's at this site, or would be if it were supplied.
fn Tracer.is_carrier(edit self, state: State, value: Value, site: Site) -> Bool {
  if not state.carries_option([value]) { return @watch.carriers.has(site) }
  @trace.route.carriers.add(site)
  true
}

// Returns the names that the option has at this site, for which the bundle has no entry.
fn Tracer.missing_keys(self, bundle: Bundle, site: Site) -> List<Text> {
  if not @frame.is_watched { return [] }
  @watch.aliases.keys()
    .filter(key => not bundle.entries.has(key) and @watch.sites.has(site.below(key)))
}

// Returns the default at a site that gets a bundle without the option. Where a wrapper's test has
// kept a value from being passed on, it's that value.
fn Tracer.left_out(edit self, state: State, site: Site) -> Value {
  var withheld = nothing()
  for step in state.last_steps {
    atom = step.tested else continue
    if @watch.not_withholding.has(step.site) { continue }
    withheld.atoms.push(atom)
    if atom != :absent and not @trace.route.in_entry.has(step.site) {
      @trace.route.withheld.get_or_insert(step, []).push_unique(site)
    }
  }

  if withheld.atoms.is_empty() { only(:absent) } else { withheld }
}

fn Tracer.arrive(edit self, edit state: State, site: Site) {
  @trace.route.link(state.last_steps, site)
  state.last_steps = [Step { site }]
}

fn is_at(state: State, site: Site) -> Bool { state.last_steps is [step] and step == Step { site } }
fn is_astray(state: State) -> Bool { state.last_steps is [step] and step == route.astray }

// Whether this path has dropped or overwritten the option before anything looked at it. Its calls
// may be the very ones that are made when the option is left out.
fn Tracer.has_lost_option(self, state: State) -> Bool {
  @watch.wants_route
    and state.last_steps.is_empty()
    and not state.carries_option(state.variables.values())
}

// Records a call, and whether it gets the option. One on a path that the option has left is no
// guide.
fn Tracer.note_call(edit self, state: State, site: Site, has_option: Bool) {
  if has_option or not (is_astray(state) or @has_lost_option(state)) {
    @trace.route.calls[site] = (@trace.route.calls.get(site) else false) or has_option
  }
}

// Records that a path leaves the test at `site` with this part of what was tested.
fn Tracer.take_side(edit self, edit state: State, site: Site, passes: Bool, part: Value) {
  if @frame.is_watched {
    written = state.as_written(part).atoms
    state.last_steps = written.map(atom => Step { site, tested: atom })
    if written.any(atom => @trace.trims.emptied.atoms.has(atom)) { @trace.trims.are_tested = true }
    if passes { @trace.route.passing.extend(state.last_steps) }
  } else if part.givens().is_empty() {
    state.last_steps = [route.astray]
  }
}

// The same for both sides of a test, if it's on the route.
fn Tracer.take_sides(edit self, edit split: Split, site: Site, part: fn(State, Bool) -> Value) {
  if @watch.detour?.site == site
      and either_state(split.passed, split.failed) is some(state)
      and @detour_from(state, site) is some((path, passes)) {
    split = one_way(path, passes)
    return
  }

  if edit split.passed is some(state) and is_at(state, site) {
    @take_side(edit state, site, true, part(state, true))
  }

  if edit split.failed is some(state) and is_at(state, site) {
    @take_side(edit state, site, false, part(state, false))
  }
}

// Returns the path that takes the detour, and which side it takes, if it begins at this test.
fn Tracer.detour_from(self, state: State, site: Site) -> (State, Bool)? {
  detour = try @watch.detour
  if detour.site != site or not is_at(state, site) { return none }
  (state.with_option_named(route.diverted), detour.passes)
}

fn Tracer.note_return(edit self, state: State, site: Site) {
  if @frame.is_assistant or state.last_steps.is_empty() or is_astray(state) { return }
  @trace.route.returns.get_or_insert(site, Set()).extend(state.last_steps)
}
