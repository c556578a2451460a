part of listing

// After `height = height or width`, a height may be where the width would have been. That doesn't
// make it the width's default, as it's there even if a width is given. Such an option is a rival.

// Takes the rivals out of each default, unless they're in `all_uses` of the option.
fn without_rivals(
  project: Project,
  prober: Prober,
  name: Str,
  credits: [Credit],
  all_uses: [Site],
  supplied: Trace,
  omitted: Trace,
) -> List<Credit> {
  claim if succeeds { result.size == credits.size }

  // Nothing is added, and only an option that's traced to win is taken out.
  claim if succeeds {
    every at in 0..credits.size {
      result[at].user == credits[at].user
        and includes(credits[at].default, result[at].default)
        and every default in credits[at].default {
          result[at].default.has(default) or wins(project, prober, name, supplied, default)
        }
    }
  }

  if credits.all(credit => credit.default.all(each => option_in(omitted, each) is none)) {
    return credits
  }

  contested = prober.contest(name, supplied)
  credits.map(credit => {
    sites = credits.filter(other => other.row() == credit.row()).flat_map(other => other.sites)
    default = credit.default.filter(
      each => not is_rival(project, prober, name, each, sites, all_uses, omitted, contested)
    )
    prove every each in credit.default {
      default.has(each) or wins(project, prober, name, supplied, each)
    }

    Credit { ..credit, default }
  })
}

// Returns the uses that the `shown` credits stand for, and any by unknown code that they leave out.
fn uses_among(all: [Credit], shown: [Credit]) -> List<Site> {
  (shown + all.filter(credit => credit.user.unknown is not none)).flat_map(credit => credit.sites)
}

// Returns the other option that this default is the value of, or is converted from.
fn option_in(traced: Trace, default: Default) -> Text? {
  match default {
    :option(other) => other
    :code(source) => traced.rivals.converted.get(source)
    else => none
  }
}

// `sites` are the uses that one row stands for. `contested` is the trace of a call that has the
// option, and may have any others.
fn is_rival(
  project: Project,
  prober: Prober,
  name: Str,
  default: Default,
  sites: [Site],
  all_uses: [Site],
  omitted: Trace,
  contested: Trace,
) -> Bool {
  claim if succeeds and result { is_other_option_in(project, contested, default) }

  other = option_in(contested, default) else return false
  if contested.rivals.stand_ins.has(other) or not prober.names().has(other) { return false }

  uses = contested.seen.by_call
    .filter((use, value) => all_uses.has(use.0) and not value.givens().is_empty())
    .keys()
  taken = uses.filter(
    use => omitted.seen.by_call.get(use) is some(value) and may_show(project, value, default)
  )
  taken.size < uses.size
    and taken.all(
      use => not sites.has(use.0) or may_show(project, contested.seen.by_call[use], default)
    )
    and contested.seen.by_site.any((_, value) => may_show(project, value, default))
    and (uses.any(use => sites.has(use.0) and not taken.has(use))
      or not displaces(prober, name, other, sites, omitted))
}

// Whether the option is tested, and may then be at these sites though the other one is given. After
// `if is_old and "a" in kw: kw["b"] = kw["a"]`, it's only the flag that lets b seem to win.
fn displaces(prober: Prober, name: Str, other: Str, sites: [Site], omitted: Trace) -> Bool {
  if not omitted.route.leading_to(sites).any(site => omitted.route.tested.has(site)) {
    return false
  }

  contested = prober.contest(other, prober.supply(other))
  not contested.rivals.stand_ins.has(name)
    and sites.any(
      site => contested.seen_at(site).atoms.any(atom => atom is :supplied(each, _) and each == name)
    )
}

fn may_show(project: Project, value: Value, default: Default) -> Bool {
  value.atoms.any(
    atom => atom is :supplied(_, _) | :computed(_) | :object(_, _)
      and as_default(project, atom) == default
  )
}
