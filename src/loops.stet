part of trace

// One time around a loop. `key` is the entry, the name or the item that it's about, if there is
// one.
data Pass { item: Value, key: Text? = none, entry: Value? = none, how_often: HowOften }
type HowOften = not_at_all | once | at_most_once | any_number

// Where the loops around some code have got to.
data Turn {
  key: Text = "",            // the entries that they're on
  entry: Text? = none,       // the innermost of those, if its loop is over a dictionary
  visits: List<Visit> = [],  // those of the entries that hold an option
}

// The states that have left the innermost loop's body early.
data Jumps { stopped: List<State> = [], skipped: List<State> = [] }

fn Tracer.run_each(edit self, take state: State, each: Loop) -> List<State> fails Raised {
  over = @evaluate(edit state, each.over)
  @run_over(state, each, over)
}

fn Tracer.run_over(edit self, take state: State, each: Loop, over: Value) -> List<State> {
  passes = @passes_over(edit state, over, each.over)
  outer = replace(edit @frame.jumps, Jumps {})

  outside = variables_outside(state, each)
  outer_visits = @frame.turn.visits.size
  var states: List<State> = [state]
  for pass in passes {
    if @work > max_work { break }
    if (pass.key, pass.entry) is (some(key), some(entry)) {
      site = @site(each.over).below(key).below("+")
      @frame.turn.visits += entry.givens().map(given => Visit { given, site, outside })
    }

    missed = @look_for_entry(edit states, each, pass)
    states = match pass.how_often {
      :not_at_all => missed else states
      :once => @run_pass(states, each, pass) + (missed else [])
      :at_most_once => settle(@run_pass(states, each, pass) + (missed else states))
      :any_number => @until_settled(states, (tracer, before) => tracer.run_pass(before, each, pass))
    }

    @frame.turn.visits.truncate(outer_visits)
  }

  for edit end in states { use_up(edit end, over) }
  stopped = replace(edit @frame.jumps, outer).stopped
  @run_block(states, each.otherwise) + stopped
}

// A loop over a dictionary is a test of whether each entry is there. If this entry is on the
// option's route, it returns the states that go on without it.
fn Tracer.look_for_entry(
  edit self,
  edit states: List<State>,
  each: Loop,
  pass: Pass,
) -> List<State>? {
  site = @site(each.over).below(try pass.key)
  entry = try pass.entry
  if not @is_on_route(site, entry) { return none }

  var missed = List<State>()
  for edit state in states {
    blank = if pass.how_often == :not_at_all { @left_out(state, site) } else { only(:absent) }
    @arrive(edit state, site)
    @trace.route.in_entry.get_or_insert(site, nothing()).include(state.as_written(entry.present()))
    if @detour_from(state, site) is some((path, _)) {
      missed.push(path)
    } else if pass.how_often != :once {
      var without = copy state
      if entry.may_be_absent() { @take_side(edit without, site, false, blank) }
      missed.push(without)
    }
  }

  missed
}

fn Tracer.run_pass(edit self, states: [State], each: Loop, pass: Pass) -> List<State> {
  outer_key = copy @frame.turn.key
  outer_entry = copy @frame.turn.entry
  if pass.key is some(key) { @frame.turn.key.add("/{key}") }
  if pass.entry is not none {
    @frame.turn.entry = pass.key
  } else if pass.item.text() is not none {
    @frame.turn.entry = none
  }

  var started = List<State>()
  for state in states {
    @work += state.weight()
    var path = copy state
    @assign(edit path, each.target, pass.item, each.over) catch _ { continue }
    started.push(path)
  }

  ends = @run_body(started, each.body)
  @frame.turn.key = outer_key
  @frame.turn.entry = outer_entry
  ends
}

fn Tracer.run_body(edit self, take states: List<State>, body: [Statement]) -> List<State> {
  ends = @run_block(states, body, Sequel { ending: "continue" })
  settle(ends + replace(edit @frame.jumps.skipped, []))
}

fn Tracer.run_while(edit self, take state: State, arm: Arm, otherwise: [Statement]) -> List<State> {
  outer = replace(edit @frame.jumps, Jumps {})
  var finished = List<State>()
  _ = @until_settled([state], (tracer, before) => {
    var going = List<State>()
    for path in before {
      Split { passed, failed } = tracer.split(path, arm.test) catch _ { continue }
      going += listed(passed)
      finished += listed(failed)
    }

    // The body is there to change what's tested, even if that can't be seen.
    var ends = tracer.run_body(going, arm.body)
    for edit end in ends { forget_truth(edit end, arm.test) }
    ends
  })

  stopped = replace(edit @frame.jumps, outer).stopped
  @run_block(settle(finished), otherwise) + stopped
}

// Goes round a loop until no variable can take a new value.
fn Tracer.until_settled(
  edit self,
  take states: List<State>,
  round: fn(edit Tracer, [State]) -> List<State>,
) -> List<State> {
  var facts = Facts()
  for state in states { state.add_facts(edit facts) }
  loop {
    known = facts.size
    states = settle(round(edit self, states) + states)
    for state in states { state.add_facts(edit facts) }
    if facts.size == known { return states }
  }
}

fn Tracer.passes_over(edit self, edit state: State, over: Value, expr: Expr) -> List<Pass> {
  @note(edit state, over, @site(expr))
  var passes = List<Pass>()
  for at, atom in over.atoms {
    match atom {
      :sequence(items, _) => {
        alike =
          over.atoms[..at].count(each => each is :sequence(others, _) and others.size == items.size)
        passes += @item_passes(state, items, @site(expr), "{alike}.{items.size}")
      }
      :dictionary(id) | :view(id, _) => {
        bundle = state.heap[id].bundle
        passes += entry_passes(bundle, if atom is :view(_, side) { side } else { :keys })
        for key in @missing_keys(bundle, @site(expr)) {
          passes.push(Pass { item: nothing(), key, entry: only(:absent), how_often: :not_at_all })
        }
      }
      else => passes.push(Pass { item: unknown(expr), how_often: :any_number })
    }
  }

  if @goes(expr, true, not passes.is_empty()) and passes.is_empty() {
    passes.push(Pass { item: unknown(expr), how_often: :at_most_once })
  }

  basis = @basis_at(state, over, expr)
  for edit pass in passes {
    if not basis.atoms.is_empty() { pass.item = state.mark(pass.item, basis) }
    if over.atoms.size > 1 and pass.how_often == :once { pass.how_often = :at_most_once }
  }

  passes
}

// A turn that's about an option, or a name, gets a key, so that it has sites of its own. The
// option's turn goes by its position, which is the same when its default is there. `which` tells
// this tuple from the others that the loop may be over.
fn Tracer.item_passes(
  edit self,
  state: State,
  items: [Value],
  site: Site,
  which: Str,
) -> List<Pass> {
  // In `for table in (options, DEFAULTS)`, a later turn has the defaults for an earlier one.
  has_bundle = items.any(item => item.atoms is [:dictionary(id)] and state.heap[id].is_bundle())
  var passes = List<Pass>()
  for at, item in items {
    position = "#{which}.{at}"
    key: Text? = if has_bundle and item.atoms.any(atom => atom is :dictionary(_)) {
      none
    } else if @is_carrier(state, item, site.below(position)) {
      position
    } else {
      item.text() else name_in(state, item).map(name => position + name)
    }

    passes.push(Pass { item, key, how_often: :once })
  }

  passes
}

// Returns the first string in a row such as `("width", 640)`.
fn name_in(state: State, row: Value) -> Text? {
  match row.atoms {
    [:sequence(items, _)] => items.filter_map(item => item.text()).first()
    [:dictionary(id)] => state.heap[id].bundle.entries.filter_map((_, item) => item.text()).first()
    else => none
  }
}

// A value still says if its entry may be absent, so that the option's default can say so too.
fn entry_passes(bundle: Bundle, side: Side) -> List<Pass> {
  var passes = List<Pass>()
  for key, entry in bundle.entries {
    givens = entry.givens()
    name = if givens.is_empty() {
      only(:constant(text_constant(key)))
    } else {
      Value { atoms: givens.map(given => :key(given)) }
    }

    passes.push(Pass {
      item: side_of(side, name, entry),
      key,
      entry,
      how_often: if not entry.may_be_present() {
        :not_at_all
      } else if entry.may_be_absent() {
        :at_most_once
      } else {
        :once
      },
    })
  }

  if bundle.rest.may_be_present() {
    name = only(:any_key(bundle.entries.keys()))
    passes.push(Pass { item: side_of(side, name, bundle.rest.present()), how_often: :any_number })
  }

  passes
}

fn side_of(side: Side, key: Value, value: Value) -> Value {
  match side {
    :keys => key
    :values => value
    :items => tuple([key, value])
  }
}

// Evaluates a comprehension, which has been reduced to loops.
fn Tracer.evaluate_block(edit self, edit state: State, block: [Statement], result: Expr) -> Value
    fails Raised {
  ends = @run_block([copy state], block)
  _ = join_exits(edit state, ends.map(end => (end, nothing())))
  @evaluate(edit state, result)
}
