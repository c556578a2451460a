part of trace

// A page's call is checked against each function that its own code picks. But if imports leave a
// name as one of several, the page was written for the one that it gets, and we can't tell which.

// Returns the value of a name that an import binds. If it may be code, the constants that it may
// also be are left out, since they can't be called.
fn one_of(name: Str, value: Value) -> Value {
  atoms = value.atoms.flat_map(atom => if atom is :either(_, inner) { copy inner } else { [atom] })
  if not atoms.any(leads_to_code) { return value }

  var choices = List<Atom>()
  for atom in atoms {
    if atom is :constant(_) { continue }
    choices.push_unique(if leads_to_code(atom) { atom } else { :computed(name) })
  }

  only(if choices is [one] { one } else { :either(name, choices) })
}

fn leads_to_code(atom: Atom) -> Bool { is_code(atom) or atom is :module(_) }

// Paths that are kept apart still have to agree that a name may be more than one function.
fn Tracer.join_imports(self, edit states: List<State>) {
  for name in (@survey else return).imported {
    var all = nothing()
    for state in states { all.include(state.variables.get(name) else continue) }
    joined = one_of(name, all)
    if joined.atoms is [:either(_, _)] {
      for edit state in states { state.variables[name] = joined }
    }
  }
}
