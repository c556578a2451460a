part of trace

// A call that a page makes of a function in the project.
pub data PageCall {
  callee: FunctionId,
  node: Int,
  line: Int,
  arguments: Arguments,
  keyword_lines: Map<Text, Int>,
  repeated: List<Text>,  // keywords that the call itself has twice
}

// Returns the calls in one function of a page, or in its top level. It follows none of them, and
// looks in every branch, since one that's switched off today may be switched on tomorrow.
pub fn calls_in(project: Project, function: FunctionId) -> List<PageCall> {
  watch = Watch {}
  var tracer = Tracer {
    project,
    watch,
    frame: Frame { function, file: function.file },
    page_calls: List<PageCall>(),
  }

  var state = State {}
  arguments = Arguments { more: only(values.anything()), keywords: Bundle.open() }

  // Only a function that no call can fit, such as `def f(*, a, a)`, refuses these.
  tracer.bind(edit state, function, arguments) catch _ { return [] }

  // A page may be of any length, so each statement has its own allowance.
  var states: List<State> = [state]
  body = project.function(function).body
  for at in 0..body.size {
    tracer.work = 0
    states = tracer.run_block(states, body[at..at + 1])
    if tracer.work > max_work { fail TooTangled {} }
  }

  tracer.page_calls else panic("it's never set to none")
}

fn Tracer.is_on_page(self) -> Bool { @page_calls is not none and @defining.is_empty() }

fn Tracer.note_page_call(
  edit self,
  callee: Value,
  node: Int,
  call: Call,
  arguments: Arguments,
  repeated: [Text],
) {
  var keyword_lines = Map<Text, Int>()
  for argument in call.arguments {
    if argument.passing is :keyword(name) { keyword_lines[name] = argument.line }
  }

  for atom in callee.atoms {
    if atom is :function(id) and edit @page_calls is some(calls) {
      calls.push(PageCall { callee: id, node, line: call.line, arguments, keyword_lines, repeated })
    }
  }
}
