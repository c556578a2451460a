part of listing

// Chooses the users and the defaults to show for one option, from its traces.

// Unknown code is the user if it's called with a `**`, or may be handed a name that we don't know.
// A dictionary of named values that goes to a template is an ordinary use of them.
fn user_of(use: Use, supplied: Trace, stranger: Trace) -> User {
  is_open = supplied.spreads.has((use.site.function, use.site.node))
    or stranger.uses.any(
      other => other.site.function == use.site.function and other.site.node == use.site.node
    )
  unknown: Text? = if is_open and use.manner is :handed_to(receiver) { receiver } else { none }
  User { function: use.user, alias: use.given.alias, unknown }
}

// One user of an option, and what it has in the option's place. `default` is empty if that code
// isn't reached, and no test explains why.
data Credit {
  user: User,
  only_tests: Bool,
  repacking: Repacking?,
  sites: List<Site>,        // the uses that it stands for
  arriving: List<Default>,  // the defaults that no test turns away
  default: List<Default>,
  real_values: List<Default>,
  kept_values: List<Default>,  // the real values that its tests find, and don't replace
}

// Whether leaving the option out may keep this code from being reached.
fn Credit.may_be_skipped(self) -> Bool { @arriving.is_empty() or @arriving.size < @default.size }

fn credits_for(
  project: Project,
  prober: Prober,
  name: Str,
  supplied: Trace,
  omitted: Trace,
  stranger: Trace,
) -> List<Credit> {
  claim if succeeds { result.is_empty() == supplied.uses.is_empty() }
  claim if succeeds {
    every credit in result { credit.was_found(project, omitted) }
  }

  claim if succeeds and not is_repacked(supplied) {
    every credit in result { credit.repacking is none }
  }

  claim if succeeds {
    every use in supplied.uses {
      if is_real(use) {
        any credit in result {
          is_by(use, credit.user)
            and not credit.only_tests
            and shows(project, name, credit.default, omitted.seen_at(use.site))
        }
      }
    }
  }

  claim if succeeds {
    every credit in result { is_user_in(supplied, credit.user) }
  }

  groups = uses_by_role(supplied, stranger)
  groups.map(((role, uses)) => credit_for(project, prober, name, role, uses, supplied, omitted))
}

// An option's being counted among a bundle's entries is left out, if it has any other use.
fn uses_by_role(supplied: Trace, stranger: Trace) -> List<(Role, List<Use>)> {
  claim result.is_empty() == supplied.uses.is_empty()
  claim every (role, _) in result {
    is_user_in(supplied, role.user) and (role.repacking is none or is_repacked(supplied))
  }

  claim every use in supplied.uses {
    if is_real(use) {
      any (role, own) in result {
        is_by(use, role.user) and not role.only_tests and own.has(use)
      }
    }
  }

  is_only_counted = supplied.uses.all(use => use.manner == :counted)
  var groups = Map<Role, List<Use>>()
  for use in supplied.uses {
    invariant every done in supplied.uses {
      if not _rest.has(done) and (done.manner != :counted or is_only_counted) {
        groups.get(role_of(done, supplied, stranger)) is some(own) and own.has(done)
      }
    }

    if use.manner == :counted and not is_only_counted { continue }
    groups.get_or_insert(role_of(use, supplied, stranger), []).push(use)
  }

  groups.map((role, own) => (copy role, copy own))
}

// The uses that have the same role share a credit.
data Role { user: User, only_tests: Bool, repacking: Repacking? }

fn role_of(use: Use, supplied: Trace, stranger: Trace) -> Role {
  Role {
    user: user_of(use, supplied, stranger),
    only_tests: use.manner == :tested,
    repacking: use.given.repacking,
  }
}

fn credit_for(
  project: Project,
  prober: Prober,
  name: Str,
  role: Role,
  uses: [Use],
  supplied: Trace,
  omitted: Trace,
) -> Credit {
  claim if succeeds { result.was_found(project, omitted) }
  claim if succeeds {
    result.user == role.user
      and result.only_tests == role.only_tests
      and result.repacking == role.repacking
  }

  claim if succeeds {
    every use in uses {
      use.is_of_key or shows(project, name, result.default, omitted.seen_at(use.site))
    }
  }

  Role { user, only_tests, repacking } = role
  has_value = uses.any(use => not use.is_of_key)
  counted = uses.filter(use => not (use.is_of_key and has_value))
  replacements = replacements_before(counted.map(use => use.site), supplied, omitted)
  only_in_tests = counted.all(use => use.is_in_test)

  var seen = values.nothing(), default = List<Default>()
  for at, use in counted {
    invariant were_found(project, omitted, default) and were_seen(omitted, seen)
    invariant every done in counted[..at] {
      shows(project, name, default, omitted.seen_at(done.site))
    }

    seen.include(omitted.seen_at(use.site))

    // In `if width is not None and width < 0: raise`, None is only spared a check.
    gates = if omitted.route.tested.is_empty() or (use.is_in_test and not only_in_tests) {
      List<Gate>()
    } else {
      route.gates(
        use.site,
        supplied.route,
        omitted.route,
        step => is_replaced(prober, name, step, replacements, supplied, omitted),
      )
    }

    if use.is_of_key {
      default += defaults_in(project, name, found_under_key(use.site, supplied, omitted))
    }

    default += defaults_at(project, name, use.site, gates, omitted)
  }

  kept = if only_tests {
    kept_by_tests(prober, name, counted, supplied, omitted)
  } else {
    values.nothing()
  }

  Credit {
    user,
    kept_values: defaults_in(project, name, kept),
    only_tests,
    repacking,
    sites: counted.map(use => use.site),
    arriving: defaults_in(project, name, seen),
    default: distinct(default),
    real_values: defaults_in(project, name, Value { atoms: seen.atoms.filter(is_real_value) }),
  }
}

// For each tested value, the sites that come next on the way to a use and have something else.
type Replacements = Map<Step, List<Site>>

fn replacements_before(uses: [Site], supplied: Trace, omitted: Trace) -> Replacements {
  var replacements = Replacements()
  for site in supplied.route.leading_to(uses) {
    seen = omitted.seen.by_site.get(site) else continue
    for step in omitted.route.before.get(site) else continue {
      atom = step.tested else continue
      if not seen.atoms.has(atom) { replacements.get_or_insert(step, []).push(site) }
    }
  }

  replacements
}

// After `if width is None: width = 600`, it doesn't matter that None never reaches a use in the
// `else`. But the next site may only differ because it reads the option again, with a default of
// its own. In that case, it would get a supplied option whichever way the test went.
fn is_replaced(
  prober: Prober,
  name: Str,
  step: Step,
  replacements: Replacements,
  supplied: Trace,
  omitted: Trace,
) -> Bool {
  replacements.get(step) is some(sites)
    and (supplied.route.filling.has(step.site)
      or prober.decides(name, step, sites, supplied.route, omitted.route))
}

// Returns the real values that these tests find and nothing replaces, if their function also uses
// the option. Such a test may have read the option for itself, with its own default.
fn kept_by_tests(
  prober: Prober,
  name: Str,
  tests: [Use],
  supplied: Trace,
  omitted: Trace,
) -> Value {
  claim if succeeds { omitted.route.has_tested(result) }

  var kept = values.nothing()
  for test in tests {
    uses = supplied.uses.filter_map(
      use => if use.user == test.user and use.manner is not :tested | :counted {
        use.site
      } else {
        none
      }
    )

    if uses.is_empty() { continue }

    for atom in (omitted.route.tested.get(test.site) else continue).atoms.filter(is_real_value) {
      if uses.any(use => omitted.seen_at(use).atoms.has(atom)) { continue }
      replacements = replacements_before(uses, supplied, omitted)
      steps = replacements.keys().filter(step => step.tested == atom)
      if not steps.any(step => is_replaced(prober, name, step, replacements, supplied, omitted)) {
        kept.atoms.push_unique(atom)
      }
    }
  }

  kept
}

// Returns the values that put an option's key in front of a loop, if it acts on the key untested.
fn found_under_key(use: Site, supplied: Trace, omitted: Trace) -> Value {
  claim every atom in result.atoms {
    any _, value in omitted.route.in_entry { value.atoms.has(atom) }
  }

  var found = values.nothing()
  for step in supplied.route.before.get(use) else return found {
    if omitted.route.in_entry.get(step.site) is some(value) { found.include(value) }
  }

  found
}

// Returns what arrives at a use, and what the tests on the way to it turn away.
fn defaults_at(
  project: Project,
  name: Str,
  use: Site,
  gates: [Gate],
  omitted: Trace,
) -> List<Default> {
  proved require every gate in gates { omitted.route.has_tested(gate.turned_away) }
  claim shows(project, name, result, omitted.seen_at(use))
  claim were_found(project, omitted, result)

  var defaults = defaults_in(project, name, omitted.seen_at(use))
  prove were_found(project, omitted, defaults)
  for gate in gates {
    invariant were_found(project, omitted, defaults)
    invariant shows(project, name, defaults, omitted.seen_at(use))

    turned_away = defaults_in(project, name, gate.turned_away)
    prove were_found(project, omitted, turned_away)
    defaults = distinct(defaults + turned_away)

    // A test that replaces nothing doesn't change the order either.
    tested = defaults_in(project, name, omitted.seen_at(gate.site))
    if not turned_away.is_empty() or tested.all(default => defaults.has(default)) {
      defaults = in_order(defaults, tested)
    }
  }

  defaults
}

// Those that `order` doesn't have stay where they are.
fn in_order(defaults: [Default], order: [Default]) -> List<Default> {
  claim every default: Default { result.has(default) == defaults.has(default) }

  ordered = order.filter(default => defaults.has(default))
  moving = defaults.filter(default => order.has(default))
  defaults.sorted_by(default => {
    displaced = if ordered.find(default) is some(at) { moving[at] } else { default }
    defaults.find(displaced) else panic("it's one of the defaults")
  })
}

fn distinct(defaults: [Default]) -> List<Default> {
  claim includes(result, defaults) and includes(defaults, result)

  Set.of(defaults).keys()
}

fn defaults_in(project: Project, name: Str, value: Value) -> List<Default> {
  claim shows(project, name, result, value)
  claim every default in result { may_be(project, value, default) }

  Set.of(value.atoms.filter_map(atom => as_default(project, atom)))
    .keys()
    .filter(default => default != :option(name))
}

// None, "", 0 and sentinels are what a wrapper tests for, in order to fill in the real default.
fn is_real_value(atom: Atom) -> Bool {
  :constant(constant) = atom else return false
  constant.kind != :marker and (constant.is_truthy or constant.shown == "False")
}

// A wrapper that repacks an option consumes it, unless it leaves the default to the next layer.
fn after_repacking(credits: [Credit]) -> List<Credit> {
  claim if every credit in credits { credit.repacking is none } { result == credits }
  claim every credit in result {
    every default: Default {
      if credit.offers(default) { has_default(credits, default) }
    }
  }

  claim result.is_empty() == credits.is_empty()
  claim every credit in result { has_user(credits, credit.user) }

  repackings = credits.filter_map(credit => credit.repacking)
  is_left = not repackings.is_empty()
    and credits.all(
      credit => credit.repacking is not none or credit.only_tests or credit.may_be_skipped()
    )
  if not is_left { return credits.filter(credit => credit.repacking is none) }

  kept = credits.filter(credit => {
    repacks = credit.repacking is none
      or repackings.any(
        later => later != credit.repacking and later.function == credit.user.function
      )
    not repacks or credit.only_tests or not credit.may_be_skipped()
  })

  // A function that repacks an option twice and then uses it is its only user.
  if kept.is_empty() { credits } else { kept }
}

// Leaves out the users that an option only passes on its way to another.
fn final_credits(credits: [Credit]) -> List<Credit> {
  claim every credit in result {
    every default in credit.default { has_default(credits, default) }
  }

  claim every credit in credits {
    if not credit.only_tests and credit.user.unknown is none {
      any kept in result {
        kept.user == credit.user and includes(kept.default, credit.default)
      }
    }
  }

  claim result.is_empty() == credits.is_empty()
  claim every credit in result { has_user(credits, credit.user) }

  tests = credits.filter(credit => credit.only_tests)
  users = credits.filter(credit => not credit.only_tests)
  if users.is_empty() { return tests }

  has_known_user = users.any(credit => credit.user.unknown is none)
  named = users.filter(credit => credit.user.unknown is none or not has_known_user)
  uses = named.map(credit => with_tests(credit, tests))
  uses + tests.filter(test => {
    uses.all(
      use => use.user.function != test.user.function
        and test.real_values.any(value => not use.default.has(value))
    )
  })
}

fn with_tests(credit: Credit, tests: [Credit]) -> Credit {
  claim result.user == credit.user and includes(result.default, credit.default)
  claim every default in result.default { credit.offers(default) or has_default(tests, default) }

  // If nothing on the way says more, the default is what the option's tests see.
  found = if credit.default.is_empty() {
    tests.flat_map(test => test.default)
  } else {
    credit.default
  }

  own_tests = tests.filter(test => test.user.function == credit.user.function)

  // A flag's test is a use of its own, unlike one that only asks whether there's a value.
  flags = own_tests.filter(test => not test.real_values.is_empty())
  Credit {
    ..credit,
    sites: credit.sites + flags.flat_map(test => test.sites),
    default: distinct(found + own_tests.flat_map(test => test.kept_values)),
  }
}

fn as_default(project: Project, atom: Atom) -> Default? {
  // A constant or a computed value is shown as it's written, and nothing as unset.
  claim if atom is :constant(constant) and constant.kind != :marker {
    result == :code(constant.shown)
  }

  claim if atom is :computed(source) { result == :code(source) }
  claim if atom == :absent { result == :unset }

  match atom {
    :absent | :constant(Constant { kind: :marker, .. }) => :unset
    :constant(constant) => :code(constant.shown)
    :computed(source) | :object(_, source) => :code(source)
    :class(id) => :code(project.class(id).name)
    :parent(_) => :code("super()")
    :member(lookup) => :code("{project.class(lookup.class).name}.{lookup.name}")
    :function(id) => :code(project.function(id).name)
    :module(place) => :code(place.cut_last('/').1 else place)
    :external(name, _) | :either(name, _) => :code(name.trim_prefix("builtins."))
    :method(_, name) => :code("dict.{name}")
    :supplied(name, _) => :option(name)
    :altered(by) => :set_by(by)
    :anything(_) | :any_key(_) => none
    :given(_)
      | :key(_)
      | :dictionary(_)
      | :view(_, _)
      | :sequence(_, _)
      | :generator(_)
      | :worked_out(_, _) => panic("what's written in place of the option has none of these")
  }
}

fn rows_of(credits: [Credit]) -> List<Row> {
  claim every row in result {
    every default in row.default {
      default == :unset or any credit in credits { credit.default.has(default) }
    }
  }

  claim every credit in credits {
    any row in result {
      row.users.has(credit.user)
        and includes(row.default, credit.default)
        and (credit.default != [:required] or row.default == [:required])
    }
  }

  claim result.is_empty() == credits.is_empty()
  claim every row in result {
    every user in row.users { has_user(credits, user) }
  }

  var users = Map<List<Default>, List<User>>()
  for credit in credits {
    users.get_or_insert(credit.row(), []).push_unique(credit.user)
  }

  users.map((default, sharing) => Row { default, users: sharing })
}

// Returns the default as it's shown. Credits that agree on it share a row.
fn Credit.row(self) -> List<Default> {
  if @default.is_empty() { [:unset] } else { @default.sorted_by(rank) }
}

table rank(default: Default) -> Int {
  :code(_)                 => 0
  :unset or :required      => 1
  :option(_) or :set_by(_) => 2
}

spec fn were_seen(omitted: Trace, value: Value) -> Bool {
  every atom in value.atoms {
    any _, seen in omitted.seen.by_site { seen.atoms.has(atom) }
  }
}

spec fn has_user(credits: [Credit], user: User) -> Bool {
  any credit in credits { credit.user == user }
}

// Whether one of these credits has this default, in any of the lists that may be shown.
spec fn has_default(credits: [Credit], default: Default) -> Bool {
  any credit in credits { credit.offers(default) }
}

spec fn Credit.offers(self, default: Default) -> Bool {
  @default.has(default) or @arriving.has(default) or @kept_values.has(default)
}

spec fn Credit.was_found(self, project: Project, omitted: Trace) -> Bool {
  were_found(project, omitted, @default)
    and were_found(project, omitted, @arriving)
    and were_found(project, omitted, @kept_values)
}

spec fn includes(more: [Default], fewer: [Default]) -> Bool {
  every default in fewer { more.has(default) }
}
