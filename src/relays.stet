part of trace

// A decorator of the usual shape isn't traced, as the function gets just the options that it did.
// But a dictionary that it gets hold of has reached unknown code.

// Calls a function that has no other kind of decorator.
fn Tracer.relay(
  edit self,
  edit state: State,
  id: FunctionId,
  arguments: Arguments,
  site: Site,
) -> Value fails Raised {
  project = @project
  liberties = project.liberties.get(id) else return @enter(edit state, id, arguments, site)
  if liberties.get(:reads_positions) is some(decorator) {
    @show_to(edit state, tuple(arguments.positional), site.below("@*"), decorator)
  }

  result = @enter(edit state, id, arguments, site)

  // An option that the function refuses isn't saved by being counted.
  if liberties.has(:counts_keywords) {
    keywords = @allocate(edit state, arguments.keywords)
    @note_size(edit state, keywords, site.below("@**"), true)
    state.heap.swap_remove(@dictionaries_made)
  }

  // What the listed helper itself returns goes to unknown code in any case.
  if @active.is_empty() { return result }
  if liberties.get(:replaces_result) is some(decorator) {
    @release(edit state, result, site.below("@"), decorator)
    return made_from(edit state, result, decorator)
  }

  if liberties.get(:reads_result) is some(decorator) {
    @show_to(edit state, result, site.below("@"), decorator)
  }

  result
}

// An option that a decorator reads has an effect, but that's only listed if it has no other.
fn Tracer.show_to(edit self, edit state: State, value: Value, site: Site, decorator: Str) {
  @note_items(edit state, value, site, :counted, @frame.function)
  dictionaries = Value { atoms: state.reachable([value]).map(id => Atom.dictionary(id)) }
  @release(edit state, dictionaries, site.below("*"), decorator)
}

// Returns what this code makes of a value. It's worked out from whatever the value was.
fn made_from(edit state: State, value: Value, code: Str) -> Value {
  var made = nothing()
  for atom in value.atoms {
    is_opaque = atom.plain() is :computed(_) | :generator(_)
    basis = state.basis_of(only(atom))
    made.include(if is_opaque { only(atom) } else { state.mark(only(:computed(code)), basis) })
  }

  made
}
