// Decides Python's tests, as far as what's known of their operands allows.
import ./syntax { Comparison, Constant }
import ./values { Atom, Given, Known, Value }

// Whether a test may pass, and whether it may fail.
pub data Outcome { may_pass: Bool, may_fail: Bool }

pub const either = Outcome { may_pass: true, may_fail: true }
const neither = Outcome { may_pass: false, may_fail: false }

pub fn surely(passes: Bool) -> Outcome { Outcome { may_pass: passes, may_fail: not passes } }

pub fn Outcome.allows(self, passes: Bool) -> Bool {
  if passes { @may_pass } else { @may_fail }
}

// The outcome of a test on whichever of these atoms the value turns out to be.
pub fn for_any(value: Value, test: fn(Atom) -> Outcome) -> Outcome {
  var all = neither
  for atom in value.atoms {
    one = test(atom)
    all = Outcome { may_pass: all.may_pass or one.may_pass, may_fail: all.may_fail or one.may_fail }
  }

  all
}

fn constant_in(atom: Atom) -> Constant? {
  match atom.plain() {
    :constant(constant) => constant
    :given(given) => given.literal
    :key(given) => values.text_constant(given.alias)
    else => none
  }
}

// A dictionary's truth depends on the heap, so it's left to the caller.
pub fn truth(atom: Atom) -> Outcome {
  if constant_in(atom) is some(constant) { return surely(constant.is_truthy) }
  match atom.plain() {
    _ if known_of(atom).is_truthy is some(is_truthy) => surely(is_truthy)
    :sequence(items, _) => surely(not items.is_empty())
    :function(_) | :class(_) | :module(_) | :method(_, _) => surely(true)
    else => either
  }
}

// Whether this is what code has in place of an option that's left out, or a tuple of such values.
pub fn is_blank(atom: Atom) -> Bool {
  match atom.plain() {
    :constant(constant) => constant.kind == :marker or not constant.is_truthy
    :sequence(items, _) => items.all(item => item.atoms.all(is_blank))
    else => false
  }
}

fn known_of(atom: Atom) -> Known {
  if atom is :given(Given { known, .. }) | :supplied(_, known) | :anything(known) {
    known
  } else {
    Known {}
  }
}

fn knowing(atom: Atom, known: Known) -> Atom {
  match atom {
    :given(given) => :given(Given { ..given, known })
    :supplied(name, _) => :supplied(name, known)
    :anything(_) => :anything(known)
    else => atom
  }
}

pub fn with_truth(atom: Atom, is_truthy: Bool) -> Atom {
  tested = past_test(atom, default => truth(default).allows(is_truthy))
  knowing(tested, Known { ..known_of(atom), is_truthy })
}

// What's made from a blank default no longer stands for it, past a test that's there to catch it.
fn past_test(atom: Atom, gets_past: fn(Atom) -> Bool) -> Atom {
  :worked_out(inner, basis) = atom else return atom
  :worked_out(inner, Value {
    atoms: basis.atoms.map(each => if is_blank(each) and not gets_past(each) {
      values.anything()
    } else {
      each
    }),
  })
}

// Returns this value after a change in place, which may have emptied it or added to it.
pub fn changed_in_place(value: Value) -> Value {
  var changed = values.nothing()
  for atom in value.atoms {
    known = known_of(atom)
    is_none = if known.is_truthy == true { false } else { known.is_none }
    changed.atoms.push_unique(if is_none == true { atom } else { knowing(atom, Known { is_none }) })
  }

  changed
}

// Returns the part of `value` for which a comparison with `other` passes, or fails.
pub fn part_where(value: Value, comparison: Comparison, other: Value, passes: Bool) -> Value {
  is_about_none =
    comparison is :same | :equal and other.atoms is [:constant(Constant { kind: :null, .. })]
  var part = values.nothing()
  for atom in value.atoms {
    if not for_any(other, each => compare(comparison, atom, each)).allows(passes) { continue }
    if atom is :any_key(spared) and names_in(comparison, other) is some(names) {
      matching = names.filter(name => not spared.has(name))
      part.include(Value {
        atoms: if passes {
          matching.map(name => Atom.constant(values.text_constant(name)))
        } else {
          [:any_key(spared + matching)]
        },
      })

      continue
    }

    known = if passes {
      Known { is_truthy: false, is_none: true }
    } else {
      Known { ..known_of(atom), is_none: false }
    }

    tested = past_test(
      atom,
      default => for_any(other, each => compare(comparison, default, each)).allows(passes),
    )
    part.atoms.push_unique(if is_about_none { knowing(tested, known) } else { tested })
  }

  part
}

// Returns the names in `key == "a"` or `key in ("a", "b")`.
fn names_in(comparison: Comparison, other: Value) -> List<Text>? {
  if comparison == :equal { return [try other.text()] }
  (:within, [:sequence(items, _)]) = (comparison, other.atoms[..]) else return none
  names = items.filter_map(item => item.text())
  if names.size == items.size { names } else { none }
}

pub fn compare(comparison: Comparison, left: Atom, right: Atom) -> Outcome {
  if comparison == :within {
    :sequence(items, _) = right else return either
    return any_item(items, item => compare(:equal, left, item))
  }

  if comparison is :starts_with | :ends_with {
    return has_end(left, right, comparison == :starts_with)
  }

  match (constant_in(left), constant_in(right)) {
    (some(first), some(second)) => {
      if first.kind is :text(_) { return surely(first.kind == second.kind) }
      if first.shown == second.shown { return surely(true) }

      // 1, 1.0 and True are all equal. A zero that a trim has made has no spelling of its own.
      are_numbers = first.kind == :other and second.kind == :other
      if comparison == :equal and are_numbers and first.is_truthy == second.is_truthy {
        if left is :worked_out(_, _) and not first.is_truthy { surely(true) } else { either }
      } else {
        surely(false)
      }
    }
    (some(constant), none) => equals(right, constant)
    (none, some(constant)) => equals(left, constant)
    (none, none) => either
  }
}

fn any_item(items: [Value], test: fn(Atom) -> Outcome) -> Outcome {
  outcomes = items.map(item => for_any(item, test))
  Outcome {
    may_pass: outcomes.any(each => each.may_pass),
    may_fail: outcomes.all(each => each.may_fail),
  }
}

fn has_end(whole: Atom, end: Atom, is_start: Bool) -> Outcome {
  if end is :sequence(items, _) {
    return any_item(items, item => has_end(whole, item, is_start))
  }

  (some(text), some(wanted)) = (whole.text(), end.text()) else return either
  if text == values.stranger { return either }
  surely(if is_start { text.starts_with(wanted) } else { text.ends_with(wanted) })
}

fn equals(atom: Atom, constant: Constant) -> Outcome {
  if constant.kind == :null and known_of(atom).is_none is some(is_none) { return surely(is_none) }
  may_pass = match atom {
    :dictionary(_) | :sequence(_, _) => false
    // Passing a sentinel is like leaving the option out, so one that's being followed isn't one.
    :given(_) if constant.kind == :marker => false
    else => truth(atom).allows(constant.is_truthy)
  }

  Outcome { may_pass, may_fail: true }
}
