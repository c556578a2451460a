// Works out a helper's full list of options, each with its default and the function that uses it.
part credits, fallbacks, listing_rules, rivals

import ./helpers { Helper }
import ./probe { Fate, Prober }
import ./project { FunctionId, Project }
import ./route { Gate, Step }
import ./syntax { Constant }
import ./trace { Site, Trace, Use }
import ./values { Atom, Repacking, Value }

pub data Listing {
  helper: Helper,
  names: List<Name>,  // every name that the code mentions
  others: Fate,       // what becomes of any other name
  other_users: List<User>,
  always_raises: Bool,
  is_too_tangled: Bool = false,  // if so, nothing else is known
}

// An option that's taken has a row for each default, as its users may not agree on one.
pub data Name { name: Text, fate: Fate, rows: List<Row> }
pub data Row { default: List<Default>, users: List<User> }

// `alias` is the user's own name for the option. `unknown` is the code that it hands a bundle to.
pub data User { function: FunctionId, alias: Text, unknown: Text? }

// One thing that may take effect when an option is left out.
pub type Default = required | unset | code(Text) | option(Text) | set_by(Text)

pub fn Listing.is_incomplete(self) -> Bool {
  @is_too_tangled or @other_users.any(user => user.unknown is not none)
}

pub fn Listing.mentions(self, name: Str) -> Bool { @names.any(each => each.name == name) }

pub fn of(project: Project, helper: Helper) -> Listing {
  claim result.helper == helper

  // Each name that the code is found to mention is listed, with what its own traces say.
  claim if not result.is_too_tangled {
    Prober(project, helper) returns prober and is_listed_right(project, prober, result)
  }

  // A list is incomplete just if a name that the code doesn't mention is traced to unknown code, a
  // generator is found to be late, or the trace gives up.
  claim if Prober(project, helper) returns prober
      and prober.supply(values.stranger) returns traced {
    result.is_incomplete()
      == (result.is_too_tangled
        or reaches_unknown_code(traced)
        or not prober.late_generators.is_empty())
  } else {
    result.is_incomplete()
  }

  probed(project, helper) catch _ {
    Listing {
      helper,
      names: [],
      others: :taken,
      other_users: [],
      always_raises: false,
      is_too_tangled: true,
    }
  }
}

fn probed(project: Project, helper: Helper) -> Listing {
  claim if succeeds {
    Prober(project, helper) returns prober and is_listed_right(project, prober, result)
  }

  prober = Prober(project, helper)
  stranger = prober.supply(values.stranger)
  names = prober.names().map(name => name_of(project, prober, name, stranger))
  Listing {
    helper,
    names,
    others: prober.fate(stranger),
    other_users: users_of_others(stranger) + prober.late_generators.keys().map(late_user),
    always_raises: prober.always_raises(),
  }
}

fn name_of(project: Project, prober: Prober, name: Str, stranger: Trace) -> Name {
  claim if succeeds { result.name == name and is_right(project, prober, result) }

  supplied = prober.supply(name)
  fate = prober.fate(supplied)
  if fate != :taken { return Name { name, fate, rows: [] } }

  Name {
    name,
    fate,
    rows: rows_for(project, prober, name, supplied, prober.omit(name, supplied), stranger),
  }
}

fn rows_for(
  project: Project,
  prober: Prober,
  name: Str,
  supplied: Trace,
  omitted: Trace,
  stranger: Trace,
) -> List<Row> {
  claim if succeeds { result.is_empty() == supplied.uses.is_empty() }
  claim if succeeds { has_true_users(result, supplied) }
  claim if succeeds {
    has_true_defaults(project, prober, name, result, supplied, omitted)
  }

  claim if succeeds {
    has_every_use(
      project,
      prober,
      name,
      result,
      supplied,
      omitted,
      not omitted.returns and not prober.always_raises(),
    )
  }

  all = credits_for(project, prober, name, supplied, omitted, stranger)
  credits = final_credits(after_repacking(all))
  prove was_found(project, omitted, :unset)
  prove omitted.returns or was_found(project, omitted, :required)
  prove every credit in credits { were_found(project, omitted, credit.default) }
  prove is_repacked(supplied) or every use in supplied.uses {
    if is_real(use) {
      any credit in credits {
        is_by(use, credit.user) and shows(project, name, credit.default, omitted.seen_at(use.site))
      }
    }
  }

  if not omitted.returns and not prober.always_raises() {
    return rows_of(credits.map(credit => Credit { ..credit, default: [:required] }))
  }

  own = without_rivals(project, prober, name, credits, uses_among(all, credits), supplied, omitted)
  shown = with_fallbacks(project, prober, name, own, supplied, proof_only(omitted), stranger)
  prove is_repacked(supplied) or every use in supplied.uses {
    if is_real(use) {
      any credit in own {
        is_by(use, credit.user)
          and shows_own(project, prober, name, supplied, credit.default, omitted.seen_at(use.site))
      }
    }
  }

  rows = rows_of(shown)
  proof rows_show_every_use(project, prober, name, shown, rows, supplied, omitted)
  rows
}

fn late_user(generator: Site) -> User {
  User { function: generator.function, alias: values.stranger, unknown: trace.late_generator }
}

fn users_of_others(stranger: Trace) -> List<User> {
  claim result.any(user => user.unknown is not none) == reaches_unknown_code(stranger)

  Set.of(stranger.uses.map(use => user_of(use, stranger, stranger))).keys()
}
