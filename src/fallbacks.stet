part of listing

// An option that's converted has the default that it would have without the conversion. That comes
// from traces of their own, so the users are still those of the code as it's written.

// The traces of a helper in which one function's conversions are left out.
type Unconverted {
  converter: FunctionId,
  prober: Prober,
  supplied: Trace,
  omitted: Trace,
  credits: List<Credit>,
}

// Gives each user that converts the option the default that its conversion hides.
fn with_fallbacks(
  project: Project,
  prober: Prober,
  name: Str,
  credits: [Credit],
  supplied: Trace,
  stranger: Trace,
) -> List<Credit> {
  converters = Set.of(supplied.route.conversions.map(site => site.function))
  all = converters.filter_map(
    function => unconverted(project, prober, name, function, supplied, stranger) catch _ { none }
  )

  credits.map(credit => {
    default = distinct(all.flat_map(each => fallbacks_of(project, name, credit, credits, each)))
    is_same = Set.of(default) == Set.of(credit.default)
    if default.is_empty() or is_same { copy credit } else { Credit { ..credit, default } }
  })
}

// Returns none if that code converts nothing, or if a call can't then end without the option.
fn unconverted(
  project: Project,
  original: Prober,
  name: Str,
  converter: FunctionId,
  as_written: Trace,
  stranger: Trace,
) -> Unconverted? {
  known = as_written.route.conversions
  var conversions = known.filter(site => site.function == converter)
  loop {
    prober = original.leaving_out(conversions)
    supplied = prober.supply(name)
    if not supplied.route.readers.has_any(conversions) { return none }

    // The option now gets further, where it may be converted again.
    further = supplied.route.conversions.difference(known)
    if conversions.has_all(further) {
      omitted = prober.omit(name, supplied)
      if not omitted.returns { return none }
      all = credits_for(project, prober, name, supplied, omitted, stranger)
      credits = final_credits(after_conversions(all))
      return Unconverted { converter, prober, supplied, omitted, credits }
    }

    conversions.add_all(further)
  }
}

// Returns the defaults of the uses that take the place of this credit's, if it has a conversion.
fn fallbacks_of(
  project: Project,
  name: Str,
  credit: Credit,
  credits: [Credit],
  without: Unconverted,
) -> List<Default> {
  converts = if credits.any(each => each.has_lost_use(without.supplied)) {
    credit.has_lost_use(without.supplied)
  } else {
    credit.user.function == without.converter
  }

  if not converts { return [] }

  own = without.credits.filter(
    heir => heir.user == credit.user or credits.all(other => other.user != heir.user)
  )
  heirs = if own.is_empty() { without.credits[..] } else { own[..] }
  whole = Credit {
    ..credit,
    sites: heirs.flat_map(heir => heir.sites),
    default: heirs.flat_map(heir => heir.row()),
  }

  without_rivals(
    project,
    without.prober,
    name,
    [whole],
    without.supplied,
    without.omitted,
  )[0].default
}

fn Credit.has_lost_use(self, supplied: Trace) -> Bool {
  @sites.any(site => not supplied.reaches(site))
}
