part of trace

// A loop over a bundle goes round once more for each option that's given. So all that it does on
// that option's turn is a use of the option, apart from handing it on or dropping it. So is asking
// how many entries the bundle has, or whether it has any.

// A loop's turn for an option. `outside` has the variables whose values outlast the turn.
data Visit { given: Given, site: Site, outside: Set<Text> }

fn variables_outside(state: State, each: Loop) -> Set<Text> {
  Set.of(state.variables.keys().filter(name => not binds(each.target, name)))
}

fn binds(target: Target, name: Str) -> Bool {
  match target {
    :local(own) | :shared(own) => own == name
    :several(targets) => targets.any(inner => binds(inner, name))
    :stored(inner, _) => binds(inner, name)
    :item(_, _) | :attribute(_) | :elsewhere(_) => false
  }
}

// Runs a block's first statement, and records a use of each option that it only runs for.
fn Tracer.run_first(edit self, take state: State, block: [Statement], sequel: Sequel) -> List<State>
    fails Raised {
  statement = block[0]
  if @frame.turn.visits.is_empty()
      or statement is not :evaluate(_) | :assign(_, _) | :delete(_, _) | :leave(_) | :stop {
    return @run_statement(state, statement, block[1..], sequel)
  }

  (uses, calls) = (@history.size, @calls_made)
  ends = @run_statement(copy state, statement, block[1..], sequel)
  for visit in copy @frame.turn.visits {
    option = visit.given.option
    if @history[uses..].any(given => given.option == option) { continue }

    var outliner = Outliner(state, option)
    @work += state.weight()
    is_idle = outliner.block(block[..1], "") == ""
      or (@calls_made == calls
        and statement is :assign(targets, _)
        and targets.all(target => ends.all(end => is_idle_target(end, target, visit))))
    if not is_idle {
      @note(edit state, only(:key(visit.given)), visit.site, :counted)
    }
  }

  ends
}

// Whether an assignment has only put the option in this target, or something that ends with the
// turn.
fn is_idle_target(after: State, target: Target, visit: Visit) -> Bool {
  value = match target {
    :local(name) if not visit.outside.has(name) => return true
    :local(name) => after.variables.get(name) else return false
    :item(owner, key) => {
      read = entry_in(after, owner, key, false, nothing()) else return false
      after.heap[read.dictionary].bundle.get(read.key)
    }
    :several(targets) => return targets.all(inner => is_idle_target(after, inner, visit))
    :stored(inner, _) => return is_idle_target(after, inner, visit)
    :shared(_) | :attribute(_) | :elsewhere(_) => return false
  }

  value.atoms.any(
    atom => atom is :given(given) | :key(given) and given.option == visit.given.option
  )
}

// Records a use of the options that make this value longer, or unless `is_exact`, non-empty.
fn Tracer.note_size(edit self, edit state: State, value: Value, site: Site, is_exact: Bool) {
  for atom in value.atoms {
    :dictionary(id) | :view(id, _) = atom else continue
    entries = state.heap[id].bundle.entries
    is_never_empty =
      entries.any((_, entry) => not entry.may_be_absent() and entry.givens().is_empty())
    for key, entry in entries {
      if is_exact or not is_never_empty {
        keys = Value { atoms: entry.givens().map(given => :key(given)) }
        @note(edit state, keys, site.below(key), :counted)
      }

      @look_at(state, entry, key_site(site.below(key)))
    }
  }
}
