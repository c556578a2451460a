part of trace

// What a page gives by position has no name until a parameter takes it, so it's only followed in a
// trace of its own. That looks for a wrapper that passes the same option by name.

pub data Positions {
  clashes: Set<Clash> = Set(),  // each by the name that the page's argument would have
  are_inspected: Bool = false,  // whether a tuple of those arguments is more than passed on
}

fn is_position(value: Value) -> Bool { has_given(value, by_position) }

// Records that `callee` may get both of these values for `name`, if a page's position is to blame.
fn Tracer.note_position_clash(edit self, name: Str, first: Value, second: Value, callee: Str) {
  givens = first.givens() + second.givens()
  if not givens.is_empty() and givens.all(given => given.option == by_position) {
    @trace.positions.clashes.add(Clash {
      option: name,
      kind: :twice,
      callee,
      caller: @frame.function,
    })
  }
}
