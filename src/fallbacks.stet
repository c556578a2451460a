part of listing

// An option that's converted has the default that it would have without the conversion. That comes
// from traces of their own, so the users are still those of the code as it's written.

// The traces of a helper in which one function's conversions are left out.
type Unconverted { converter: FunctionId, prober: Prober, supplied: Trace, omitted: Trace }

// Gives each user that converts the option the default that its conversion hides.
fn with_fallbacks(
  project: Project,
  prober: Prober,
  name: Str,
  credits: [Credit],
  supplied: Trace,
  stranger: Trace,
) -> List<Credit> {
  claim if supplied.route.conversions.is_empty() { result == credits }
  claim result.size == credits.size

  // The users stay as they are, and any new default is one that a trace found.
  claim every at in 0..credits.size {
    result[at].user == credits[at].user and every default in result[at].default {
      credits[at].default.has(default) or is_fallback(project, prober, name, supplied, default)
    }
  }

  var found = List<(User, Default)>(), converters = Set<FunctionId>()
  for site in supplied.route.conversions {
    invariant every (_, default) in found { is_fallback(project, prober, name, supplied, default) }
    invariant found.is_empty() or not supplied.route.conversions.is_empty()

    // A list isn't too tangled just because these traces are.
    if not converters.add(site.function) { continue }
    without = (unconverted(prober, name, site.function, supplied) catch _ { none }) else continue
    found += (without.fallbacks(project, name, credits, stranger) catch _ { continue })
  }

  credits.map(credit => {
    default = distinct(found.filter(each => each.0 == credit.user).map(each => each.1))
    is_same = Set.of(default) == Set.of(credit.default)
    if default.is_empty() or is_same { copy credit } else { Credit { ..credit, default } }
  })
}

// Returns none if that code converts nothing, or if a call can't then end without the option.
fn unconverted(
  original: Prober,
  name: Str,
  converter: FunctionId,
  as_written: Trace,
) -> Unconverted? {
  known = as_written.route.conversions
  var conversions = known.filter(site => site.function == converter)
  loop {
    prober = original.leaving_out(conversions)
    supplied = prober.supply(name)
    if not supplied.route.readers.has_any(conversions) { return none }

    // The option now gets further, where it may be converted again.
    further = supplied.route.conversions.difference(known)
    if conversions.has_all(further) {
      omitted = prober.omit(name, supplied)
      if not omitted.returns { return none }
      return Unconverted { converter, prober, supplied, omitted }
    }

    conversions.add_all(further)
  }
}

// Returns each of the credits' users that converts the option, with the defaults of the uses that
// now come instead.
fn Unconverted.fallbacks(
  self,
  project: Project,
  name: Str,
  credits: [Credit],
  stranger: Trace,
) -> List<(User, Default)> {
  claim if succeeds {
    every (_, default) in result { was_found(project, @omitted, default) }
  }

  all = credits_for(project, @prober, name, @supplied, @omitted, stranger)
  instead = final_credits(after_conversions(all))
  prove every heir in instead { were_found(project, @omitted, heir.default) }

  // It may be a function beneath that does the work, as in `Icon(name=icon)`.
  var converting = credits.filter(credit => credit.sites.any(site => not @supplied.reaches(site)))
  if converting.is_empty() {
    converting = credits.filter(each => each.user.function == @converter)
  }

  uses = uses_among(all, instead)
  var found = List<(User, Default)>()
  for credit in converting {
    whole = inheriting(credit, credits, instead)
    own = without_rivals(project, @prober, name, [whole], uses, @supplied, @omitted)[0].default
    found += own.map(default => (copy credit.user, copy default))
  }

  found
}

// Returns the credit with the uses that take the place of its own, which are those of its user and
// of any that only the unconverted option gets to. It also gets what the conversion hides from the
// other users' rows.
fn inheriting(credit: Credit, credits: [Credit], instead: [Credit]) -> Credit {
  claim every default in result.default {
    default == :unset or any heir in instead { heir.default.has(default) }
  }

  own = instead.filter(
    heir => heir.user == credit.user or credits.all(other => other.user != heir.user)
  )
  heirs = if own.is_empty() { instead } else { own[..] }
  hidden = instead.flat_map(
    heir => heir.default.filter(
      default => not credits.any(other => other.user == heir.user and other.default.has(default))
    )
  )
  Credit {
    ..credit,
    sites: heirs.flat_map(heir => heir.sites),
    default: heirs.flat_map(heir => heir.row()) + hidden,
  }
}
