part of listing

// After `height = height or width`, a height may be where the width would have been. That doesn't
// make it the width's default, as it's there even if a width is given. Such an option is a rival.

// Takes the rivals out of each default, unless they're in every use that its row stands for.
fn without_rivals(
  project: Project,
  prober: Prober,
  name: Str,
  credits: [Credit],
  supplied: Trace,
  omitted: Trace,
) -> List<Credit> {
  claim if succeeds { result.size == credits.size }

  // Nothing is added, and only an option that's traced to win is taken out.
  claim if succeeds {
    every at in 0..credits.size {
      result[at].user == credits[at].user
        and includes(credits[at].default, result[at].default)
        and every default in credits[at].default {
          result[at].default.has(default) or wins(project, prober, name, supplied, default)
        }
    }
  }

  if credits.all(credit => credit.default.all(each => option_in(omitted, each) is none)) {
    return credits
  }

  contested = prober.contest(name, supplied)
  credits.map(credit => {
    sites = credits.filter(other => other.row() == credit.row()).flat_map(other => other.sites)
    default =
      credit.default.filter(each => not is_rival(project, prober, each, sites, omitted, contested))
    prove every each in credit.default {
      default.has(each) or wins(project, prober, name, supplied, each)
    }

    Credit { ..credit, default }
  })
}

// Returns the other option that this default is the value of, or is converted from.
fn option_in(traced: Trace, default: Default) -> Text? {
  match default {
    :option(other) => other
    :code(source) => traced.others_converted.get(source)
    else => none
  }
}

// `contested` is the trace of a call that has the option, and may have any others.
fn is_rival(
  project: Project,
  prober: Prober,
  default: Default,
  sites: [Site],
  omitted: Trace,
  contested: Trace,
) -> Bool {
  claim if result { is_other_option_in(project, contested, default) }

  other = option_in(contested, default) else return false
  if contested.stand_ins.has(other) or not prober.names().has(other) { return false }

  uses = contested.seen_by_call
    .filter((use, value) => sites.has(use.0) and not value.givens().is_empty())
    .keys()
  taken = uses.filter(
    use => omitted.seen_by_call.get(use) is some(value) and may_show(project, value, default)
  )
  taken.size < uses.size
    and taken.all(use => may_show(project, contested.seen_by_call[use], default))
    and contested.seen.any((_, value) => may_show(project, value, default))
}

fn may_show(project: Project, value: Value, default: Default) -> Bool {
  value.atoms.any(
    atom => atom is :supplied(_, _) | :computed(_) | :object(_, _)
      and as_default(project, atom) == default
  )
}
