part of trace

// Storing an option uses it. But if a function stores in one place more than once, the default is
// what it leaves there. So while an option's route is traced, such a place is kept like a variable,
// and is used as the function ends. A page's call is judged without that, since any code may read
// or change the place in between.

pub data Places {
  stages: Map<Site, Stage> = Map(),  // where the option is put in a place, and where it leaves it
  are_trusted: Bool = false,         // whether one was read after a call that may have changed it
}

// A use of an option in a place. Only those at the last stage that it gets to are kept.
pub data Stage { place: Site, when: When }
pub type When = stored | overwritten | left

// Returns the site at which a place is used when its function ends.
fn Tracer.site_of(self, place: Place) -> Site {
  call = @active.last() else panic("only a function has places")
  key = if place.is_per_turn { @frame.turn.key[..] } else { call.key[..] }
  Site { function: @frame.function, node: :code(place.id), key }
}

fn Tracer.store(
  edit self,
  edit state: State,
  target: Target,
  fillings: [Filling],
  value: Value,
  origin: Expr,
  part: Str,
) fails Raised {
  // An option that's unpacked before anything has tested it can have no fallback.
  is_taken_as_is =
    target is :several(_) and state.last_steps.is_empty() and not value.givens().is_empty()
  if not @watch.wants_route or is_taken_as_is {
    return @assign(edit state, target, value, origin, part)
  }

  // Storing a dictionary hands it to unknown code, so it's looked at first.
  kept = fillings.filter_map(each => (each.place, try stored_as(state, target, each.key, value)))
  @assign(edit state, target, value, origin, part)
  node = if target is :attribute(own) | :item(_, own) { own.id } else { origin.id }
  for (place, new) in kept { @keep(edit state, @site_of(place), new, node) }
}

// Returns none if the target is in a dictionary that's followed, or in a bundle.
fn stored_as(state: State, target: Target, entry: Text?, value: Value) -> Value? {
  var kept = if entry is some(key) { entry_of(state, value, key) } else { value.present() }
  if not state.reachable([kept]).is_empty() { kept = state.snapshot(kept) }
  :item(owner, key) = target else return kept
  dictionary = state.heap[dictionary_in(state, owner) else return kept]
  if dictionary.exposed_to is none or dictionary.is_bundle() { return none }
  kept.named(try text_of(state, key))
}

fn entry_of(state: State, value: Value, key: Str) -> Value {
  if value.atoms is [:dictionary(id)] and not state.heap[id].is_bundle() {
    state.heap[id].bundle.get(key)
  } else {
    only(:absent)
  }
}

// Records what's now in a place. `node` is where any option in it has been used, by being stored.
fn Tracer.keep(edit self, edit state: State, place: Site, value: Value, node: Int) {
  givens = value.givens()
  stores = @trace.uses.filter(
    use => use.site.function == place.function
      and use.site.node == :code(node)
      and givens.has(use.given)
  )
  for use in stores {
    _ = @trace.places.stages.get_or_insert(use.site, Stage { place, when: :stored })
  }

  // The route goes on from the step before, so that it's plain which test replaced the value.
  if givens.is_empty() and state.places.get(place) is some(earlier) {
    steps = copy state.last_steps
    @use_place(edit state, earlier, place.below("{node}{@frame.turn.key}"), place, :overwritten)
    state.last_steps = steps
  }

  // An option that's gone into a dictionary is followed there, and so is its key.
  if stores.is_empty() and value.atoms.any(atom => atom is :given(_) | :key(_)) {
    state.places.swap_remove(place)
  } else {
    state.places[place] = value
    if not givens.is_empty() { @trace.route.carriers.add(place) }
  }
}

fn Tracer.use_place(
  edit self,
  edit state: State,
  value: Value,
  site: Site,
  place: Site,
  when: When,
) {
  if not @is_on_route(site, value) { return }

  // A path that has stored nothing is like one that returns before it gets to a use.
  if value.may_be_absent() { @note_return(state, site) }
  if not value.may_be_present() { return }
  if not value.givens().is_empty() { @trace.places.stages[site] = Stage { place, when } }
  @note(edit state, value.present(), site)
}

// Comes at each way out of a function.
fn Tracer.use_places(edit self, edit state: State) {
  for place, value in copy state.places { @use_place(edit state, value, place, place, :left) }
}

// Returns the place that this reads, if it's one where the option is stored.
fn Tracer.place_read_by(self, state: State, expr: Expr) -> Site? {
  recall = try expr.recall
  if state.places.is_empty() or (recall.may_have_changed and @watch.doubts_places) { return none }
  place = @site_of(recall.place)
  value = try state.places.get(place)
  if @watch.carriers.has(place) or not value.givens().is_empty() { place } else { none }
}

fn Trace.keep_last_stages(edit self) {
  stages = copy @places.stages
  if stages.is_empty() { return }
  @uses.retain(use => {
    own = stages.get(use.site) else return true
    not stages.any((_, other) => other.place == own.place and Int(other.when) > Int(own.when))
  })
}
