part of listing

// What it means for a list to agree with the traces of its helper. Only claims use these.

// Whether a traced option is in a bundle that unknown code gets.
pub spec fn reaches_unknown_code(traced: Trace) -> Bool {
  any use in traced.uses { use.manner is :handed_to(_) }
}

pub spec fn is_listed_right(project: Project, prober: Prober, list: Listing) -> Bool {
  list.names.map(each => each.name) == prober.names()
    and (every each in list.names { is_right(project, prober, each) })
    and prober.supply(values.stranger) returns stranger
    and list.others == prober.fate(stranger)
}

// Whether the option was traced to a use by this function, under this name.
pub spec fn is_user_in(supplied: Trace, user: User) -> Bool {
  any use in supplied.uses { use.user == user.function and use.given.alias == user.alias }
}

// Whether these defaults include everything that this value may be.
pub spec fn shows(project: Project, name: Str, defaults: [Default], value: Value) -> Bool {
  every atom in value.atoms {
    if as_default(project, atom) is some(default) {
      default == :option(name) or defaults.has(default)
    }
  }
}

// Whether a call without the option was traced to have this default in its place, somewhere on its
// route. An option is only required if that call can't end normally.
pub spec fn was_found(project: Project, omitted: Trace, default: Default) -> Bool {
  opaque
  default == :unset
    or (default == :required and not omitted.returns)
    or (any _, value in omitted.seen.by_site { may_be(project, value, default) })
    or (any _, value in omitted.route.tested { may_be(project, value, default) })
    or (any _, value in omitted.route.in_entry { may_be(project, value, default) })
}

spec fn may_be(project: Project, value: Value, default: Default) -> Bool {
  any atom in value.atoms { as_default(project, atom) == default }
}

spec fn were_found(project: Project, omitted: Trace, defaults: [Default]) -> Bool {
  every default in defaults { was_found(project, omitted, default) }
}

// Whether this use works with the option's value, in code that was read.
pub spec fn is_real(use: Use) -> Bool { use.manner == :used and not use.is_of_key }

pub spec fn is_by(use: Use, user: User) -> Bool {
  user.function == use.user and user.alias == use.given.alias and user.unknown is none
}

// Whether each user that these rows name was traced to get the option.
pub spec fn has_true_users(rows: [Row], supplied: Trace) -> Bool {
  opaque
  every row in rows {
    every user in row.users { is_user_in(supplied, user) }
  }
}

// Whether each default that they show was traced to take the option's place, in the code as it's
// written or with some conversions left out.
pub spec fn has_true_defaults(
  project: Project,
  prober: Prober,
  name: Str,
  rows: [Row],
  supplied: Trace,
  omitted: Trace,
) -> Bool {
  opaque
  every row in rows {
    every default in row.default {
      was_found(project, omitted, default) or is_fallback(project, prober, name, supplied, default)
    }
  }
}

spec fn is_fallback(
  project: Project,
  prober: Prober,
  name: Str,
  supplied: Trace,
  default: Default,
) -> Bool {
  opaque
  any site in supplied.route.conversions {
    unconverted(prober, name, site.function, supplied) returns some(without)
      and was_found(project, without.omitted, default)
  }
}

// Whether this default is another option, or its conversion, that's traced to be in this option's
// place even in a call that has this one.
spec fn wins(
  project: Project,
  prober: Prober,
  name: Str,
  supplied: Trace,
  default: Default,
) -> Bool {
  opaque
  prober.contest(name, supplied) returns contested
    and is_other_option_in(project, contested, default)
}

spec fn is_other_option_in(project: Project, traced: Trace, default: Default) -> Bool {
  opaque
  option_in(traced, default) is not none
    and any _, value in traced.seen.by_site { may_be(project, value, default) }
}

// Whether these defaults include everything that this value may be, apart from an option that wins.
spec fn shows_own(
  project: Project,
  prober: Prober,
  name: Str,
  supplied: Trace,
  defaults: [Default],
  value: Value,
) -> Bool {
  every atom in value.atoms {
    if as_default(project, atom) is some(default) {
      default == :option(name)
        or defaults.has(default)
        or wins(project, prober, name, supplied, default)
    }
  }
}

// Whether a user's defaults have all that gets to the option's uses in a call without it, once some
// function's conversions are left out.
spec fn shows_unconverted(
  project: Project,
  prober: Prober,
  name: Str,
  supplied: Trace,
  omitted: Trace,
  user: User,
  defaults: [Default],
) -> Bool {
  opaque
  any site in supplied.route.conversions {
    unconverted(prober, name, site.function, supplied) returns some(without)
      and without.is_shown(project, name, supplied, omitted, user, defaults)
  }
}

// `supplied` and `omitted` are the traces of the code as it's written. What they already have can
// be left to the row of another function that they have as a user.
spec fn Unconverted.is_shown(
  self,
  project: Project,
  name: Str,
  supplied: Trace,
  omitted: Trace,
  user: User,
  defaults: [Default],
) -> Bool {
  opaque
  is_repacked(@supplied) or every use in @supplied.uses {
    every atom in @omitted.seen_at(use.site).atoms {
      if is_real(use) and as_default(project, atom) is some(default) {
        default == :option(name)
          or defaults.has(default)
          or wins(project, @prober, name, @supplied, default)
          or (is_by_other(supplied, use, user) and was_found(project, omitted, default))
      }
    }
  }
}

spec fn is_by_other(supplied: Trace, use: Use, user: User) -> Bool {
  not is_by(use, user) and any earlier in supplied.uses {
    earlier.user == use.user and earlier.given.alias == use.given.alias
  }
}

// Whether they name each function that works with the option's value, beside all that gets there in
// its place, or would without a conversion, or beside "required". Nothing is said of an option that
// a wrapper repacks.
pub spec fn has_every_use(
  project: Project,
  prober: Prober,
  name: Str,
  rows: [Row],
  supplied: Trace,
  omitted: Trace,
  is_required: Bool,
) -> Bool {
  opaque
  is_repacked(supplied) or every use in supplied.uses {
    if is_real(use) {
      any row in rows {
        any user in row.users {
          is_by(use, user)
            and if is_required {
              row.default == [:required]
            } else {
              shows_own(project, prober, name, supplied, row.default, omitted.seen_at(use.site))
                or shows_unconverted(project, prober, name, supplied, omitted, user, row.default)
            }
        }
      }
    }
  }
}

// What holds of the credits holds of the rows that they share.
proof fn rows_show_every_use(
  project: Project,
  prober: Prober,
  name: Str,
  credits: [Credit],
  rows: [Row],
  supplied: Trace,
  omitted: Trace,
) {
  require every credit in credits {
    any row in rows {
      row.users.has(credit.user) and includes(row.default, credit.default)
    }
  }

  require is_repacked(supplied) or every use in supplied.uses {
    if is_real(use) {
      any credit in credits {
        is_by(use, credit.user)
          and (shows_own(project, prober, name, supplied, credit.default, omitted.seen_at(use.site))
            or shows_unconverted(
              project, prober, name, supplied, omitted, credit.user, credit.default,
            ))
      }
    }
  }

  claim has_every_use(project, prober, name, rows, supplied, omitted, false)

  prove every credit in credits {
    every row in rows {
      if includes(row.default, credit.default)
          and shows_unconverted(
            project, prober, name, supplied, omitted, credit.user, credit.default,
          ) {
        shows_unconverted(project, prober, name, supplied, omitted, credit.user, row.default)
      }
    }
  }
}

// Whether any use gets the option after a wrapper has changed it and put it back in a dictionary.
// The rows of such an option are only tested. This says nothing of conversions, which are covered.
spec fn is_repacked(supplied: Trace) -> Bool {
  any use in supplied.uses { use.given.repacking is not none }
}

// Whether this is what the traces say of a name. It's required if only a call without it must
// raise.
pub spec fn is_right(project: Project, prober: Prober, each: Name) -> Bool {
  opaque
  prober.supply(each.name) returns supplied
    and each.fate == prober.fate(supplied)
    and if each.fate == :taken {
      not each.rows.is_empty()
        and prober.omit(each.name, supplied) returns omitted
        and has_true_users(each.rows, supplied)
        and has_true_defaults(project, prober, each.name, each.rows, supplied, omitted)
        and has_every_use(
          project,
          prober,
          each.name,
          each.rows,
          supplied,
          omitted,
          not omitted.returns and not prober.always_raises(),
        )
    } else {
      each.rows.is_empty()
    }
}
