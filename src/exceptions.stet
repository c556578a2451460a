part of trace

// What a function is raising, and who's there to catch it.
data Exceptions {
  is_raising: Bool = false,     // whether it's an exception that's being evaluated
  raised: List<State>? = none,  // none unless a handler is waiting
  catches_any: Bool = false,    // whether one is waiting for more than a KeyError
}

// Records that an exception may be raised in this state, if there's a handler to tell.
fn Tracer.may_raise(edit self, state: State) {
  if edit @frame.exceptions.raised is some(states) {
    states = settle(replace(edit states, []) + [state])
  }
}

// The same, for states of a function that was handed some of this state's dictionaries.
fn Tracer.may_raise_from(edit self, state: State, callee_states: [State]) {
  for inner in callee_states {
    var after = copy state
    for id, dictionary in inner.heap { after.heap[id] = dictionary }
    @may_raise(after)
  }
}

// The same for code that may raise anything but a KeyError, as a sum or an import may.
fn Tracer.may_fail(edit self, state: State) {
  if @frame.exceptions.catches_any { @may_raise(state) }
}

// Evaluates all that a statement works out or tests, which may fail even if it only looks up a
// name.
fn Tracer.evaluate_whole(edit self, edit state: State, expr: Expr) -> Value fails Raised {
  value = @evaluate(edit state, expr)
  if expr.form is :attribute(_, _) | :imported(_) | :outer(_) { @may_fail(state) }
  value
}

// Every way out of a `try` goes through its `finally`.
fn Tracer.run_attempt(edit self, state: State, attempt: Attempt) -> List<State> {
  if edit @survey is some(survey) { survey.imported.extend(attempt.import_fallbacks) }
  if attempt.cleanup.is_empty() { return @run_with_handlers(state, attempt) }

  exits = replace(edit @frame.exits, [])
  jumps = replace(edit @frame.jumps, Jumps {})
  outer = replace(edit @frame.exceptions.raised, List<State>())
  ends = @run_with_handlers(state, attempt)
  raised = replace(edit @frame.exceptions.raised, outer) else panic("the body leaves it as a list")
  Jumps { stopped, skipped } = replace(edit @frame.jumps, jumps)

  for (path, value) in replace(edit @frame.exits, exits) {
    for end in @run_block([path], attempt.cleanup) { @frame.exits.push((end, value)) }
  }

  for end in @run_block(raised, attempt.cleanup) { @may_raise(end) }
  for end in @run_block(settle(stopped), attempt.cleanup) { @frame.jumps.stopped.push(end) }
  for end in @run_block(settle(skipped), attempt.cleanup) { @frame.jumps.skipped.push(end) }
  @run_block(settle(ends), attempt.cleanup)
}

// Any handler may catch any exception, as the kinds aren't told apart.
fn Tracer.run_with_handlers(edit self, state: State, attempt: Attempt) -> List<State> {
  (lookups, catches_any) = (@lookups_made, @frame.exceptions.catches_any)
  outer = replace(edit @frame.exceptions.raised, List<State>())
  if not attempt.is_only_for_missing_keys { @frame.exceptions.catches_any = true }
  finished = @run_block([state], attempt.body)
  @frame.exceptions.catches_any = catches_any
  var raised =
    replace(edit @frame.exceptions.raised, outer) else panic("the body leaves it as a list")

  // If nothing in the body is ever known to raise, its handler is still there for a reason.
  if raised.is_empty() and @lookups_made == lookups and not attempt.is_only_for_missing_keys {
    raised.push(state)
  }

  for each in raised { @may_raise(each) }

  var ends = @run_block(finished, attempt.otherwise)
  for handler in attempt.handlers { ends += @run_block(raised, handler) }
  ends
}

// Records the KeyError that looking up this key may raise.
fn Tracer.may_miss(edit self, edit state: State, id: Int, key: Value, lookup: Site) {
  @lookups_made += 1
  name = key.text() else return @may_raise(state)
  entry = state.heap[id].bundle.get(name)
  site = lookup.below("[]")

  // After `has_icon = "icon" in kw`, we can't see that the lookup is only made if it'll work.
  is_guarded = state.last_steps.any(step => @trace.route.stored.has(step.site))
  @pass_by(edit state, entry, site)
  if @detour_from(state, site) is some((path, _)) { @may_raise(path) }
  if not entry.may_be_absent() or (@frame.exceptions.raised is none and not is_guarded) { return }

  var missing = copy state
  missing.heap[id].bundle.put(name, only(:absent))
  if is_at(state, site) { @take_side(edit missing, site, false, only(:absent)) }
  if is_guarded {
    @trace.route.link(missing.last_steps, route.end_of(@frame.function))
  }

  @may_raise(missing)
}

// Records that the code gives these options the key `name`, so that they aren't just left over.
fn Tracer.single_out(edit self, value: Value, name: Str) {
  for atom in value.atoms {
    if atom is :given(given) {
      @singled_out.add(given.option)
      @earlier_names[(@frame.function, Given { ..given, alias: name })] = given.alias
    } else if atom is :sequence(items, _) {
      for item in items { @single_out(item, name) }
    }
  }
}

// Records a use of each option that has been singled out, in the dictionaries that go into an
// exception with this value. It's credited just as if they were written there.
fn Tracer.note_raised(edit self, edit state: State, value: Value, site: Site) {
  if @trace.spreads.has((site.function, site.node)) { return }  // They're handed over instead.

  var waiting = List<(Value, Site, Int?)>(), visited = Set<Int>()
  waiting.push((value, site.below("!"), none))
  while waiting.pop() is some((part, place, owner)) {
    if owner is some(id) {
      dictionary = copy state.heap[id]
      @note(edit state, @without_leftovers(part, dictionary), place, :used, dictionary.maker)
    }

    for atom in part.atoms {
      if atom is :sequence(items, _) {
        for at, item in items { waiting.push((item, place.below("{at}"), owner)) }
      } else if atom.dictionary_id() is some(id) and visited.add(id) {
        for key, entry in state.heap[id].bundle.entries {
          waiting.push((entry, place.below(key), id))
        }
      }
    }
  }
}

fn Tracer.without_leftovers(self, entry: Value, dictionary: Dictionary) -> Value {
  Value {
    atoms: entry.atoms.filter_map(atom => match atom {
      :given(given) => {
        // A wrapper may pass an option by name that's a leftover to the function beneath.
        is_refused = dictionary.is_catch_all and @trace.keys.leftovers.has(given.option)
        if is_refused or not @singled_out.has(given.option) { return none }
        alias = @earlier_names.get((dictionary.maker, given)) else given.alias
        Atom.given(Given { ..given, alias })
      }
      // An entry that the code only sometimes adds would be missing with the option too.
      :absent if not dictionary.bundle.is_open() => none
      else => copy atom
    }),
  }
}
