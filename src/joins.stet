part of trace

// Names that are put together, as in `BOX + ["color"]`, are followed as if they were written out.

// The names in one part.
data Piece { names: List<Constant>, is_tuple: Bool }

// Returns none unless every part is known. `inputs` is how many the frame had before the parts. If
// one has read the option since, its default is there, and a given one wouldn't be known.
fn Tracer.joined(self, whole: Expr, pieces: [Piece?], inputs: Size) -> Value? {
  joining = try whole.joining
  if @frame.workings.inputs.size > inputs { return none }

  var names = List<Constant>()
  for piece in pieces { names += (try piece).names }
  if joining is :set | :frozenset { names = Set.of(names).keys() }
  if names.size > syntax.max_items { return none }

  has_tuple = pieces.any(piece => piece?.is_tuple == true)
  shown = names.map(name => name.shown).join(", ")
  wording: Wording = match joining {
    :tuple => if pieces.is_empty() { :code(whole.source) } else { :items }
    :sum | :sum_of_tuples if has_tuple => :items
    :sum_of_tuples => return none
    :list | :sum => :code("[{shown}]")
    :set if not names.is_empty() => :code("\{{shown}}")
    :set | :frozenset => :code(whole.source)
  }

  only(:sequence(names.map(name => only(:constant(name))), wording))
}

// Returns the strings that a loop over this value is sure to get, if none is an option's key.
fn piece_of(state: State, value: Value) -> Piece? {
  var names = List<Constant>()
  match value.atoms {
    [:sequence(items, _)] => for item in items {
      [:constant(name)] = item.atoms else return none
      if name.kind is not :text(_) { return none }
      names.push(name)
    }
    [:dictionary(id) | :view(id, :keys)] => {
      bundle = state.heap[id].bundle
      if bundle.rest.may_be_present() or state.carries_option([value]) { return none }
      for key, entry in bundle.entries {
        if not entry.may_be_present() { continue }
        if entry.may_be_absent() { return none }
        names.push(text_constant(key))
      }
    }
    else => return none
  }

  Piece { names, is_tuple: value.atoms is [:sequence(_, :items)] }
}

// Joins the names in a call of `list`, `tuple`, `set` or `frozenset`. The first three of those keep
// a dictionary's keys as a view.
fn Tracer.joined_by_call(
  self,
  state: State,
  whole: Expr,
  callee: Value,
  arguments: Arguments,
  inputs: Size,
) -> Value? {
  joining = try whole.joining
  [:external(name, _)] = callee.atoms else return none
  is_view = joining != :frozenset and not state.reachable(arguments.positional).is_empty()
  if name != "builtins.{joining.name}" or arguments.more is not none or is_view { return none }
  @joined(whole, arguments.positional.map(value => piece_of(state, value)), inputs)
}
