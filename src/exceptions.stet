part of trace

// Records that an exception may be raised in this state, if there's a handler to tell.
fn Tracer.may_raise(edit self, state: State) {
  if edit @frame.raised is some(states) { states = settle(replace(edit states, []) + [state]) }
}

// The same, for states of a function that was handed some of this state's dictionaries.
fn Tracer.may_raise_from(edit self, state: State, callee_states: [State]) {
  for inner in callee_states {
    var after = copy state
    for id, dictionary in inner.heap { after.heap[id] = dictionary }
    @may_raise(after)
  }
}

// Any handler may catch any exception, as the kinds aren't told apart.
fn Tracer.run_attempt(edit self, state: State, attempt: Attempt) -> List<State> {
  (exits, stopped, skipped) =
    (@frame.exits.size, @frame.jumps.stopped.size, @frame.jumps.skipped.size)
  outer = replace(edit @frame.raised, List<State>())
  finished = @run_block([state], attempt.body)
  var raised = replace(edit @frame.raised, outer) else panic("the body leaves it as a list")

  // Only calls and lookups are known to raise, but a handler is there for a reason.
  if raised.is_empty() and not attempt.is_only_for_missing_keys { raised.push(state) }
  for each in raised { @may_raise(each) }

  var ends = @run_block(finished, attempt.otherwise)
  for handler in attempt.handlers { ends += @run_block(raised, handler) }
  if attempt.cleanup.is_empty() { return ends }

  leaving = raised
    + @frame.exits[exits..].map(exit => exit.0)
    + @frame.jumps.stopped[stopped..]
    + @frame.jumps.skipped[skipped..]
  _ = @run_block(settle(leaving), attempt.cleanup)
  @run_block(settle(ends), attempt.cleanup)
}

// Records the KeyError that looking up this key may raise.
fn Tracer.may_miss(edit self, edit state: State, id: Int, key: Value, lookup: Site) {
  name = key.text() else return @may_raise(state)
  entry = state.heap[id].bundle.get(name)
  site = lookup.below("[]")

  // After `has_icon = "icon" in kw`, we can't see that the lookup is only made if it'll work.
  is_guarded = state.last_steps.any(step => @trace.route.stored.has(step.site))
  @pass_by(edit state, entry, site)
  if @detour_from(state, site) is some((path, _)) { @may_raise(path) }
  if not entry.may_be_absent() or (@frame.raised is none and not is_guarded) { return }

  var missing = copy state
  missing.heap[id].bundle.put(name, only(:absent))
  if is_at(state, site) { @take_side(edit missing, site, false, only(:absent)) }
  if is_guarded {
    @trace.route.link(missing.last_steps, route.end_of(@frame.function))
  }

  @may_raise(missing)
}
