part of listing

// After `height = height or width`, a height may be where the width would have been. That doesn't
// make it the width's default, as it's there even if a width is given. Such an option is a rival.

// Takes the rivals out of each default, unless they're in every use that its row stands for.
fn without_rivals(
  project: Project,
  prober: Prober,
  name: Str,
  credits: [Credit],
  supplied: Trace,
  omitted: Trace,
) -> List<Credit> {
  may_have_rivals = credits.any(credit => credit.default.any(default => default is :option(_)))
  if not may_have_rivals { return credits }

  contested = prober.contest(name, supplied)
  credits.map(credit => {
    row = credits.filter(other => other.row() == credit.row())
    sites = row.flat_map(each => each.sites)
    default = credit.default.filter(each => not is_rival(project, each, sites, omitted, contested))
    Credit { ..credit, default }
  })
}

// `contested` is the trace of a call that has the option, and may have any others.
fn is_rival(
  project: Project,
  default: Default,
  sites: [Site],
  omitted: Trace,
  contested: Trace,
) -> Bool {
  :option(other) = default else return false
  if contested.stand_ins.has(other) { return false }

  taken = sites.filter(site => may_show(project, omitted.seen_at(site), default))
  taken.size < sites.size
    and taken.all(site => may_show(project, contested.seen_at(site), default))
    and contested.seen.any((_, value) => may_show(project, value, default))
}

fn may_show(project: Project, value: Value, default: Default) -> Bool {
  value.atoms.any(atom => atom is :supplied(_, _) and as_default(project, atom) == default)
}
