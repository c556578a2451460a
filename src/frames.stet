part of trace

// Goes into a function that's called, and comes back. Only the dictionaries that it can reach from
// its arguments go with it, and those are said to be shared.

// What's known of the function that's being traced, on all of its paths.
type Frame {
  function: FunctionId,
  file: Size,
  // A function that's handed a dictionary works for its caller, so what it returns isn't used yet.
  is_assistant: Bool = false,
  is_watched: Bool = false,
  callers: List<Site> = [],  // the calls that led here, if it's watched
  // Each of these is one part's own record, and is declared there.
  turn: Turn = Turn {},
  testing: Testing = Testing {},
  workings: Workings = Workings {},
  exceptions: Exceptions = Exceptions {},
  owners: Map<Int, ClassId?> = Map(),  // the class of the first object to have each attribute read
  // The paths that have left early, by `return`, or by `break` or `continue`.
  exits: List<(State, Value)> = [],
  jumps: Jumps = Jumps {},
}

// All that a call's outcome depends on.
data Context {
  function: FunctionId,
  arguments: Arguments,
  dictionaries: List<Bundle>,
  key: Text,
  is_watched: Bool,
  last_steps: List<Step>,
}

data Ending { result: Value, last_steps: List<Step> }

fn Context.is_same_call(self, other: Context) -> Bool {
  @function == other.function
    and @arguments == other.arguments
    and @dictionaries == other.dictionaries
}

fn Tracer.enter(
  edit self,
  edit state: State,
  id: FunctionId,
  arguments: Arguments,
  site: Site,
) -> Value fails Raised {
  passed = arguments.values()
  has_option = state.carries_option(passed)
  @note_call(state, site, has_option)

  shared = state.reachable(passed).keys()
  is_watched = @frame.is_watched and not @watch.bystanders.has(site)
  is_on_route = is_watched or has_option
  context = Context {
    function: id,
    arguments,
    dictionaries: shared.map(each => state.heap[each].bundle),
    key: @frame.turn.key,
    is_watched,
    last_steps: if is_on_route { state.last_steps } else { [] },
  }

  // A function that shares no dictionary leaves this state as it is, wherever it raises.
  if shared.is_empty() { @may_raise(state) }

  // The same call again, whether it's finished or still going on, can show nothing new.
  if @active.any(each => each.is_same_call(context)) {
    return only(:computed(@project.function(id).name))
  }

  ending = @recall(context) else @follow(edit state, context, shared, site)
  if is_on_route { state.last_steps = ending.last_steps }
  ending.result
}

// Returns how this call ended before, if it was remembered, and raises again if it raised then.
fn Tracer.recall(self, context: Context) -> Ending? fails Raised {
  call = try (try @finished.get(context.function)).first_where(each => each.0 == context)
  ending = call.1 else fail Raised {}
  ending
}

fn Tracer.remember(edit self, take context: Context, take ending: Ending?) {
  @finished.get_or_insert(context.function, []).push((context, ending))
}

// Traces a new call. It's remembered unless it has dictionaries to hand back.
fn Tracer.follow(
  edit self,
  edit state: State,
  take context: Context,
  shared: [Int],
  site: Site,
) -> Ending fails Raised {
  @work += context.arguments.keywords.entries.size
  var inner = state_for_callee(state, shared, context.last_steps)
  @bind(edit inner, context.function, context.arguments) catch e {
    @may_raise(state)
    fail e
  }

  var after = State {}
  result = join_exits(edit after, @run_function(state, inner, context, site)) catch e {
    if shared.is_empty() { @remember(context, none) }
    fail e
  }

  // Only an assistant's tests can decide what its caller does next.
  if shared.is_empty() and after.last_steps != context.last_steps {
    @arrive(edit after, route.end_of(context.function))
  }

  has_dictionaries = take_back(edit state, after, result, shared)
  ending = Ending { result, last_steps: take after.last_steps }
  if not has_dictionaries { @remember(context, ending) }
  ending
}

// Runs a function's body in a frame of its own, and returns each way out with its result.
fn Tracer.run_function(
  edit self,
  caller: State,
  take start: State,
  context: Context,
  site: Site,
) -> List<(State, Value)> {
  project = @project
  id = context.function
  is_assistant = not context.dictionaries.is_empty()
  @active.push(context)
  callers: List<Site> = if context.is_watched { @frame.callers + [site] } else { [] }
  outer = replace(edit @frame, Frame {
    function: id,
    file: id.file,
    is_assistant,
    is_watched: context.is_watched,
    callers,
    turn: Turn { key: context.key },
    exceptions: Exceptions {
      raised: if is_assistant and @frame.exceptions.raised is not none {
        List<State>()
      } else {
        none
      },
      catches_any: @frame.exceptions.catches_any,
    },
  })

  var ends = @run_block([start], project.function(id).body, Sequel { ending: "return None" })
  for edit end in ends {
    @use_places(edit end)
    @note_return(end, route.end_of(id))
  }

  var frame = replace(edit @frame, outer)
  _ = @active.pop()
  if frame.exceptions.raised is some(raised) { @may_raise_from(caller, raised) }

  var exits = take frame.exits
  for end in take ends { exits.push((end, python_none())) }
  exits
}

fn state_for_callee(caller: State, shared: [Int], take last_steps: List<Step>) -> State {
  State {
    heap: Map.of(shared, each => (each, caller.heap[each])),
    dependencies: shared_dependencies(caller.dependencies),
    last_steps,
  }
}

// Takes in the dictionaries that a callee shared or returned. Returns whether there were any.
fn take_back(edit caller: State, callee: State, result: Value, shared: [Int]) -> Bool {
  own = caller.dependencies.filter(each => each.on is :variable(_))
  caller.dependencies = shared_dependencies(callee.dependencies).union(own)
  kept = callee.reachable([result] + shared.map(each => only(:dictionary(each))))
  for each in kept { caller.heap[each] = callee.heap[each] }
  not kept.is_empty()
}
