part of listing

// An option that's converted has the default that it would have without the conversion. That comes
// from traces of their own, so the users are still those of the code as it's written.

// The traces of a helper in which one function's conversions are left out.
type Unconverted { converter: FunctionId, prober: Prober, supplied: Trace, omitted: Trace }

// Gives each user that converts the option the default that its conversion hides.
fn with_fallbacks(
  project: Project,
  prober: Prober,
  name: Str,
  credits: [Credit],
  supplied: Trace,
  omitted: ProofOnly<Trace>,
  stranger: Trace,
) -> List<Credit> {
  proved require are_traced(project, credits, supplied, omitted)
  claim if supplied.route.conversions.is_empty() { result == credits }
  claim result.size == credits.size

  // The users stay as they are, and any new default is one that a trace found.
  claim every at in 0..credits.size {
    result[at].user == credits[at].user and every default in result[at].default {
      credits[at].default.has(default) or is_fallback(project, prober, name, supplied, default)
    }
  }

  // A default is only replaced by all that the option has once a conversion is left out.
  claim every at in 0..credits.size {
    includes(result[at].default, credits[at].default)
      or shows_unconverted(
        project,
        prober,
        name,
        supplied,
        omitted,
        credits[at].user,
        result[at].default,
      )
  }

  var found = List<(User, List<Default>)>(), converters = Set<FunctionId>()
  for site in supplied.route.conversions {
    invariant every (user, defaults) in found {
      shows_unconverted(project, prober, name, supplied, omitted, user, defaults)
        and every default in defaults { is_fallback(project, prober, name, supplied, default) }
    }

    invariant found.is_empty() or not supplied.route.conversions.is_empty()

    // A list isn't too tangled just because these traces are.
    if not converters.add(site.function) { continue }
    without = (unconverted(prober, name, site.function, supplied) catch _ { none }) else continue
    all = (without.fallbacks(
      project,
      name,
      credits,
      proof_only(supplied),
      omitted,
      stranger,
    ) catch _ {
      continue
    })

    found += all.filter(each => without.has_fallback(project, name, supplied, each.1))
  }

  credits.map(credit => {
    shown = credit.with_found(found)
    prove every (user, defaults) in found {
      if includes(shown.default, defaults) {
        shows_unconverted(project, prober, name, supplied, omitted, user, shown.default)
      }
    } by {
      more_shows_too(project, prober, name, supplied, omitted, user, defaults, shown.default)
    }

    shown
  })
}

// Swaps its default for all of those that were found for its user, if there are any.
fn Credit.with_found(self, found: [(User, List<Default>)]) -> Credit {
  claim if found.is_empty() { result == self }
  claim result.user == @user
  claim every default in result.default {
    @default.has(default) or any (_, defaults) in found { defaults.has(default) }
  }

  claim includes(result.default, @default)
    or any (user, defaults) in found { user == @user and includes(result.default, defaults) }

  default = distinct(found.filter(each => each.0 == @user).flat_map(each => copy each.1))
  is_same = Set.of(default) == Set.of(@default)
  if default.is_empty() or is_same { self } else { Credit { ..self, default } }
}

// Returns none if that code converts nothing, or if a call can't then end without the option.
fn unconverted(
  original: Prober,
  name: Str,
  converter: FunctionId,
  as_written: Trace,
) -> Unconverted? {
  // They're the traces of calls with and without the option, and leave out all of those
  // conversions.
  claim if succeeds and result is some(without) {
    without.prober.supply(name) returns supplied
      and identical(without.supplied, supplied)
      and without.prober.omit(name, supplied) returns omitted
      and identical(without.omitted, omitted)
      and every site in as_written.route.conversions {
        without.prober.watch().conversions.has(site) == (site.function == converter)
      }
  }

  known = as_written.route.conversions
  var conversions = known.filter(site => site.function == converter)
  loop {
    prober = original.leaving_out(conversions)
    supplied = prober.supply(name)
    if not supplied.route.readers.has_any(conversions) { return none }

    // The option now gets further, where it may be converted again.
    further = supplied.route.conversions.difference(known)
    if conversions.has_all(further) {
      omitted = prober.omit(name, supplied)
      if not omitted.returns { return none }
      return Unconverted { converter, prober, supplied, omitted }
    }

    conversions.add_all(further)
  }
}

// Trims alone only change a row if they may leave its default empty, for a later test to replace.
fn Unconverted.has_fallback(
  self,
  project: Project,
  name: Str,
  as_written: Trace,
  defaults: [Default],
) -> Bool {
  left_out = as_written.route.one_sided.intersection(@prober.watch().conversions)
  if @supplied.route.readers.has_any(left_out) { return true }

  emptied = defaults_in(project, name, @omitted.trims.emptied)
  @omitted.trims.are_tested
    and defaults.any(default => default != :unset and not emptied.has(default))
}

// Returns each of the credits' users that converts the option, with the defaults of the uses that
// now come instead.
fn Unconverted.fallbacks(
  self,
  project: Project,
  name: Str,
  credits: [Credit],
  supplied: ProofOnly<Trace>,
  omitted: ProofOnly<Trace>,
  stranger: Trace,
) -> List<(User, List<Default>)> {
  proved require are_traced(project, credits, supplied, omitted)
  claim if succeeds {
    every (user, defaults) in result {
      were_found(project, @omitted, defaults)
        and @is_shown(project, name, supplied, omitted, user, defaults)
    }
  }

  all = credits_for(project, @prober, name, @supplied, @omitted, stranger)
  instead = final_credits(after_repacking(all))
  prove every heir in instead { were_found(project, @omitted, heir.default) }
  prove is_repacked(@supplied) or every use in @supplied.uses {
    if is_real(use) {
      any heir in instead {
        is_by(use, heir.user) and shows(project, name, heir.default, @omitted.seen_at(use.site))
      }
    }
  }

  // It may be a function beneath that does the work, as in `Icon(name=icon)`.
  var converting = credits.filter(credit => credit.sites.any(site => not @supplied.reaches(site)))
  if converting.is_empty() {
    converting = credits.filter(each => each.user.function == @converter)
  }

  uses = uses_among(all, instead)
  var found = List<(User, List<Default>)>()
  for credit in converting {
    invariant every (user, defaults) in found {
      were_found(project, @omitted, defaults)
        and @is_shown(project, name, supplied, omitted, user, defaults)
    }

    whole = inheriting(credit, credits, instead)
    own = without_rivals(project, @prober, name, [whole], uses, @supplied, @omitted)[0].default
    prove every heir in instead {
      every default in heir.default {
        own.has(default)
          or wins(project, @prober, name, @supplied, default)
          or (heir.user != credit.user
            and is_user_in(supplied, heir.user)
            and was_found(project, omitted, default))
      }
    }

    prove @is_shown(project, name, supplied, omitted, credit.user, own)
    found.push((credit.user, own))
  }

  found
}

// Returns the credit with the uses that take the place of its own, which are those of its user and
// of any that only the unconverted option gets to. It also gets what the conversion hides from the
// other users' rows.
fn inheriting(credit: Credit, credits: [Credit], instead: [Credit]) -> Credit {
  claim every default in result.default {
    default == :unset or any heir in instead { heir.default.has(default) }
  }

  // All that it leaves out is already another user's.
  claim every heir in instead {
    every default in heir.default {
      result.default.has(default)
        or (heir.user != credit.user
          and any other in credits { other.user == heir.user and other.default.has(default) })
    }
  }

  own = instead.filter(
    heir => heir.user == credit.user or credits.all(other => other.user != heir.user)
  )
  heirs = if own.is_empty() { instead } else { own[..] }
  inherited = heirs.flat_map(heir => heir.row())
  prove every heir in instead {
    heir.user != credit.user or includes(inherited, heir.default)
  }

  hidden = instead.flat_map(
    heir => heir.default.filter(
      default => not credits.any(other => other.user == heir.user and other.default.has(default))
    )
  )
  Credit { ..credit, sites: heirs.flat_map(heir => heir.sites), default: inherited + hidden }
}

// Whether these credits have only users and defaults that these traces found.
spec fn are_traced(project: Project, credits: [Credit], supplied: Trace, omitted: Trace) -> Bool {
  every credit in credits {
    is_user_in(supplied, credit.user) and were_found(project, omitted, credit.default)
  }
}

// A row may have several credits' defaults, or those from several conversions.
proof fn more_shows_too(
  project: Project,
  prober: Prober,
  name: Str,
  supplied: Trace,
  omitted: Trace,
  user: User,
  fewer: [Default],
  more: [Default],
) {
  claim if includes(more, fewer)
      and shows_unconverted(project, prober, name, supplied, omitted, user, fewer) {
    shows_unconverted(project, prober, name, supplied, omitted, user, more)
  }
}
