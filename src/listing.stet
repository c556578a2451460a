// Works out a helper's full list of options, each with its default and the function that uses it.
import ./probe { Fate, Prober }
import ./project { FunctionId, Project }
import ./route { Gate, Step }
import ./syntax { Constant }
import ./trace { Site, Trace, Use }
import ./values { Atom, Conversion, Value }

pub data Listing {
  helper: FunctionId,
  names: List<Name>,  // every name that the code mentions
  others: Fate,       // what becomes of any other name
  other_users: List<User>,
  always_raises: Bool,
  is_too_tangled: Bool = false,  // if so, nothing else is known
}

// An option that's taken has a row for each default, as its users may not agree on one.
pub data Name { name: Text, fate: Fate, rows: List<Row> }
pub data Row { default: List<Default>, users: List<User> }

// `alias` is the user's own name for the option. `unknown` is the code that it hands a bundle to.
pub data User { function: FunctionId, alias: Text, unknown: Text? }

// One thing that may take effect when an option is left out.
pub type Default = required | unset | code(Text) | option(Text) | set_by(Text)

pub fn Listing.is_incomplete(self) -> Bool {
  @is_too_tangled or @other_users.any(user => user.unknown is not none)
}

pub fn Listing.mentions(self, name: Str) -> Bool { @names.any(each => each.name == name) }

// Whether a traced option is in a bundle that unknown code gets.
pub spec fn reaches_unknown_code(traced: Trace) -> Bool {
  any use in traced.uses { use.manner is :handed_to(_) }
}

pub fn of(project: Project, helper: FunctionId) -> Listing {
  claim result.helper == helper

  // Each name that the code is found to mention is listed, with what its own traces say.
  claim if not result.is_too_tangled {
    Prober(project, helper) returns prober and is_listed_right(project, prober, result)
  }

  // A list is incomplete just if a name that the code doesn't mention is traced to unknown code, or
  // the trace gives up.
  claim if Prober(project, helper) returns prober
      and prober.supply(values.stranger) returns traced {
    result.is_incomplete() == (result.is_too_tangled or reaches_unknown_code(traced))
  } else {
    result.is_incomplete()
  }

  probed(project, helper) catch _ {
    Listing {
      helper,
      names: [],
      others: :taken,
      other_users: [],
      always_raises: false,
      is_too_tangled: true,
    }
  }
}

pub spec fn is_listed_right(project: Project, prober: Prober, list: Listing) -> Bool {
  list.names.map(each => each.name) == prober.names()
    and (every each in list.names { is_right(project, prober, each) })
    and prober.supply(values.stranger) returns stranger
    and list.others == prober.fate(stranger)
}

fn probed(project: Project, helper: FunctionId) -> Listing {
  claim if succeeds {
    Prober(project, helper) returns prober and is_listed_right(project, prober, result)
  }

  prober = Prober(project, helper)
  stranger = prober.supply(values.stranger)
  names = prober.names().map(name => name_of(project, prober, name, stranger))
  Listing {
    helper,
    names,
    others: prober.fate(stranger),
    other_users: users_of_others(stranger),
    always_raises: prober.always_raises(),
  }
}

// Whether the option was traced to a use by this function, under this name.
pub spec fn is_user_in(supplied: Trace, user: User) -> Bool {
  any use in supplied.uses { use.user == user.function and use.given.alias == user.alias }
}

// Whether these defaults include everything that this value may be.
pub spec fn shows(project: Project, name: Str, defaults: [Default], value: Value) -> Bool {
  every atom in value.atoms {
    if as_default(project, atom) is some(default) {
      default == :option(name) or defaults.has(default)
    }
  }
}

// Whether a call without the option was traced to have this default in its place, somewhere on its
// route.
pub spec fn was_found(project: Project, omitted: Trace, default: Default) -> Bool {
  opaque
  default is :unset | :required
    or (any _, value in omitted.seen { may_be(project, value, default) })
    or (any _, value in omitted.route.tested { may_be(project, value, default) })
    or (any _, value in omitted.route.held { may_be(project, value, default) })
}

spec fn may_be(project: Project, value: Value, default: Default) -> Bool {
  any atom in value.atoms { as_default(project, atom) == default }
}

spec fn were_seen(omitted: Trace, value: Value) -> Bool {
  every atom in value.atoms {
    any _, seen in omitted.seen { seen.atoms.has(atom) }
  }
}

spec fn were_found(project: Project, omitted: Trace, defaults: [Default]) -> Bool {
  every default in defaults { was_found(project, omitted, default) }
}

// Whether this use works with the option's value, in code that was read.
pub spec fn is_real(use: Use) -> Bool { use.manner == :used and not use.is_of_key }

pub spec fn is_by(use: Use, user: User) -> Bool {
  user.function == use.user and user.alias == use.given.alias and user.unknown is none
}

// Whether each user that these rows name was traced to get the option.
pub spec fn has_true_users(rows: [Row], supplied: Trace) -> Bool {
  opaque
  every row in rows {
    every user in row.users { is_user_in(supplied, user) }
  }
}

// Whether each default that they show was traced to take the option's place.
pub spec fn has_true_defaults(project: Project, rows: [Row], omitted: Trace) -> Bool {
  opaque
  every row in rows { were_found(project, omitted, row.default) }
}

// Whether they name each function that works with the option's value, beside all that gets there in
// its place, or beside "required". Nothing is said of an option that a wrapper converts.
pub spec fn has_every_use(
  project: Project,
  name: Str,
  rows: [Row],
  supplied: Trace,
  omitted: Trace,
  is_required: Bool,
) -> Bool {
  opaque
  is_converted(supplied) or every use in supplied.uses {
    if is_real(use) {
      any row in rows {
        (any user in row.users { is_by(use, user) })
          and if is_required {
            row.default == [:required]
          } else {
            shows(project, name, row.default, omitted.seen_at(use.site))
          }
      }
    }
  }
}

spec fn is_converted(supplied: Trace) -> Bool {
  any use in supplied.uses { use.given.conversion is not none }
}

// Whether this is what the traces say of a name. It's required if only a call without it must
// raise.
pub spec fn is_right(project: Project, prober: Prober, each: Name) -> Bool {
  opaque
  prober.supply(each.name) returns supplied
    and each.fate == prober.fate(supplied)
    and if each.fate == :taken {
      not each.rows.is_empty()
        and prober.omit(each.name, supplied) returns omitted
        and has_true_users(each.rows, supplied)
        and has_true_defaults(project, each.rows, omitted)
        and has_every_use(
          project,
          each.name,
          each.rows,
          supplied,
          omitted,
          not omitted.returns and not prober.always_raises(),
        )
    } else {
      each.rows.is_empty()
    }
}

fn name_of(project: Project, prober: Prober, name: Str, stranger: Trace) -> Name {
  claim if succeeds { result.name == name and is_right(project, prober, result) }

  supplied = prober.supply(name)
  fate = prober.fate(supplied)
  if fate != :taken { return Name { name, fate, rows: [] } }

  Name {
    name,
    fate,
    rows: rows_for(project, prober, name, supplied, prober.omit(name, supplied), stranger),
  }
}

fn rows_for(
  project: Project,
  prober: Prober,
  name: Str,
  supplied: Trace,
  omitted: Trace,
  stranger: Trace,
) -> List<Row> {
  claim if succeeds { result.is_empty() == supplied.uses.is_empty() }
  claim if succeeds { has_true_users(result, supplied) }
  claim if succeeds { has_true_defaults(project, result, omitted) }
  claim if succeeds {
    has_every_use(
      project,
      name,
      result,
      supplied,
      omitted,
      not omitted.returns and not prober.always_raises(),
    )
  }

  all = credits_for(project, prober, name, supplied, omitted, stranger)
  credits = final_credits(after_conversions(all))
  prove was_found(project, omitted, :unset) and was_found(project, omitted, :required)
  prove every credit in credits { were_found(project, omitted, credit.default) }
  prove is_converted(supplied) or every use in supplied.uses {
    if is_real(use) {
      any credit in credits {
        is_by(use, credit.user) and shows(project, name, credit.default, omitted.seen_at(use.site))
      }
    }
  }

  if not omitted.returns and not prober.always_raises() {
    return rows_of(credits.map(credit => Credit { ..credit, default: [:required] }))
  }

  rows_of(credits)
}

fn users_of_others(stranger: Trace) -> List<User> {
  claim result.any(user => user.unknown is not none) == reaches_unknown_code(stranger)

  Set.of(stranger.uses.map(use => user_of(use, stranger, stranger))).keys()
}

// Unknown code is the user if it's called with a `**`, or may be handed a name that we don't know.
// A dictionary of named values that goes to a template is an ordinary use of them.
fn user_of(use: Use, supplied: Trace, stranger: Trace) -> User {
  is_open = supplied.spreads.has((use.site.function, use.site.node))
    or stranger.uses.any(
      other => other.site.function == use.site.function and other.site.node == use.site.node
    )
  unknown: Text? = if is_open and use.manner is :handed_to(receiver) { receiver } else { none }
  User { function: use.user, alias: use.given.alias, unknown }
}

// One user of an option, and what it has in the option's place. `default` is empty if that code
// isn't reached, and no test explains why.
data Credit {
  user: User,
  only_tests: Bool,
  conversion: Conversion?,
  arriving: List<Default>,  // the defaults that no test turns away
  default: List<Default>,
  real_values: List<Default>,
  kept_values: List<Default>,  // the real values that its tests find, and don't replace
}

// Whether leaving the option out may keep this code from being reached.
fn Credit.may_be_skipped(self) -> Bool { @arriving.is_empty() or @arriving.size < @default.size }

spec fn has_user(credits: [Credit], user: User) -> Bool {
  any credit in credits { credit.user == user }
}

// Whether one of these credits has this default, in any of the lists that may be shown.
spec fn has_default(credits: [Credit], default: Default) -> Bool {
  any credit in credits { credit.offers(default) }
}

spec fn Credit.offers(self, default: Default) -> Bool {
  @default.has(default) or @arriving.has(default) or @kept_values.has(default)
}

spec fn Credit.was_found(self, project: Project, omitted: Trace) -> Bool {
  were_found(project, omitted, @default)
    and were_found(project, omitted, @arriving)
    and were_found(project, omitted, @kept_values)
}

spec fn includes(more: [Default], fewer: [Default]) -> Bool {
  every default in fewer { more.has(default) }
}

fn credits_for(
  project: Project,
  prober: Prober,
  name: Str,
  supplied: Trace,
  omitted: Trace,
  stranger: Trace,
) -> List<Credit> {
  claim if succeeds { result.is_empty() == supplied.uses.is_empty() }
  claim if succeeds {
    every credit in result { credit.was_found(project, omitted) }
  }

  claim if succeeds and not is_converted(supplied) {
    every credit in result { credit.conversion is none }
  }

  claim if succeeds {
    every use in supplied.uses {
      if is_real(use) {
        any credit in result {
          is_by(use, credit.user)
            and not credit.only_tests
            and shows(project, name, credit.default, omitted.seen_at(use.site))
        }
      }
    }
  }

  claim if succeeds {
    every credit in result { is_user_in(supplied, credit.user) }
  }

  groups = uses_by_role(supplied, stranger)
  groups.map(((role, uses)) => credit_for(project, prober, name, role, uses, supplied, omitted))
}

// An option's being counted among a bundle's entries is left out, if it has any other use.
fn uses_by_role(supplied: Trace, stranger: Trace) -> List<(Role, List<Use>)> {
  claim result.is_empty() == supplied.uses.is_empty()
  claim every (role, _) in result {
    is_user_in(supplied, role.user) and (role.conversion is none or is_converted(supplied))
  }

  claim every use in supplied.uses {
    if is_real(use) {
      any (role, own) in result {
        is_by(use, role.user) and not role.only_tests and own.has(use)
      }
    }
  }

  is_only_counted = supplied.uses.all(use => use.manner == :counted)
  var groups = Map<Role, List<Use>>()
  for use in supplied.uses {
    invariant every done in supplied.uses {
      if not _rest.has(done) and (done.manner != :counted or is_only_counted) {
        groups.get(role_of(done, supplied, stranger)) is some(own) and own.has(done)
      }
    }

    if use.manner == :counted and not is_only_counted { continue }
    groups.get_or_insert(role_of(use, supplied, stranger), []).push(use)
  }

  groups.map((role, own) => (copy role, copy own))
}

// The uses that have the same role share a credit.
data Role { user: User, only_tests: Bool, conversion: Conversion? }

fn role_of(use: Use, supplied: Trace, stranger: Trace) -> Role {
  Role {
    user: user_of(use, supplied, stranger),
    only_tests: use.manner == :tested,
    conversion: use.given.conversion,
  }
}

fn credit_for(
  project: Project,
  prober: Prober,
  name: Str,
  role: Role,
  uses: [Use],
  supplied: Trace,
  omitted: Trace,
) -> Credit {
  claim if succeeds { result.was_found(project, omitted) }
  claim if succeeds {
    result.user == role.user
      and result.only_tests == role.only_tests
      and result.conversion == role.conversion
  }

  claim if succeeds {
    every use in uses {
      use.is_of_key or shows(project, name, result.default, omitted.seen_at(use.site))
    }
  }

  Role { user, only_tests, conversion } = role
  has_value = uses.any(use => not use.is_of_key)
  counted = uses.filter(use => not (use.is_of_key and has_value))
  changes = changes_before(counted.map(use => use.site), supplied, omitted)
  only_in_tests = counted.all(use => use.is_in_test)

  var seen = values.nothing(), default = List<Default>()
  for at, use in counted {
    invariant were_found(project, omitted, default) and were_seen(omitted, seen)
    invariant every done in counted[..at] {
      shows(project, name, default, omitted.seen_at(done.site))
    }

    seen.include(omitted.seen_at(use.site))

    // In `if width is not None and width < 0: raise`, None is only spared a check.
    gates = if omitted.route.tested.is_empty() or (use.is_in_test and not only_in_tests) {
      List<Gate>()
    } else {
      route.gates(
        use.site,
        supplied.route,
        omitted.route,
        step => is_replaced(prober, name, step, changes, supplied, omitted),
      )
    }

    if use.is_of_key {
      default += defaults_in(project, name, held_under_key(use.site, supplied, omitted))
    }

    default += defaults_at(project, name, use.site, gates, omitted)
  }

  kept = if only_tests {
    kept_by_tests(prober, name, counted, supplied, omitted)
  } else {
    values.nothing()
  }

  Credit {
    user,
    kept_values: defaults_in(project, name, kept),
    only_tests,
    conversion,
    arriving: defaults_in(project, name, seen),
    default: distinct(default),
    real_values: defaults_in(project, name, Value { atoms: seen.atoms.filter(is_real_value) }),
  }
}

// For each tested value, the sites that come next on the way to a use and have something else.
type Changes = Map<Step, List<Site>>

fn changes_before(uses: [Site], supplied: Trace, omitted: Trace) -> Changes {
  var changes = Changes()
  for site in supplied.route.leading_to(uses) {
    seen = omitted.seen.get(site) else continue
    for step in omitted.route.before.get(site) else continue {
      atom = step.tested else continue
      if not seen.atoms.has(atom) { changes.get_or_insert(step, []).push(site) }
    }
  }

  changes
}

// After `if width is None: width = 600`, it doesn't matter that None never reaches a use in the
// `else`. But the next site may only differ because it reads the option again, with a default of
// its own. In that case, it would get a supplied option whichever way the test went.
fn is_replaced(
  prober: Prober,
  name: Str,
  step: Step,
  changes: Changes,
  supplied: Trace,
  omitted: Trace,
) -> Bool {
  changes.get(step) is some(sites)
    and prober.decides(name, step, sites, supplied.route, omitted.route)
}

// Returns the real values that these tests find and nothing replaces, if their function also uses
// the option. Such a test may have read the option for itself, with its own default.
fn kept_by_tests(
  prober: Prober,
  name: Str,
  tests: [Use],
  supplied: Trace,
  omitted: Trace,
) -> Value {
  claim if succeeds { omitted.route.has_tested(result) }

  var kept = values.nothing()
  for test in tests {
    uses = supplied.uses.filter_map(
      use => if use.user == test.user and use.manner is not :tested | :counted {
        use.site
      } else {
        none
      }
    )

    if uses.is_empty() { continue }

    for atom in (omitted.route.tested.get(test.site) else continue).atoms.filter(is_real_value) {
      if uses.any(use => omitted.seen_at(use).atoms.has(atom)) { continue }
      changes = changes_before(uses, supplied, omitted)
      steps = changes.keys().filter(step => step.tested == atom)
      if not steps.any(step => is_replaced(prober, name, step, changes, supplied, omitted)) {
        kept.atoms.push_unique(atom)
      }
    }
  }

  kept
}

// Returns the values that put an option's key in front of a loop, if it acts on the key untested.
fn held_under_key(use: Site, supplied: Trace, omitted: Trace) -> Value {
  claim every atom in result.atoms {
    any _, value in omitted.route.held { value.atoms.has(atom) }
  }

  var held = values.nothing()
  for step in supplied.route.before.get(use) else return held {
    if omitted.route.held.get(step.site) is some(value) { held.include(value) }
  }

  held
}

// Returns what arrives at a use, and what the tests on the way to it turn away.
fn defaults_at(
  project: Project,
  name: Str,
  use: Site,
  gates: [Gate],
  omitted: Trace,
) -> List<Default> {
  proved require every gate in gates { omitted.route.has_tested(gate.turned_away) }
  claim shows(project, name, result, omitted.seen_at(use))
  claim were_found(project, omitted, result)

  var defaults = defaults_in(project, name, omitted.seen_at(use))
  prove were_found(project, omitted, defaults)
  for gate in gates {
    invariant were_found(project, omitted, defaults)
    invariant shows(project, name, defaults, omitted.seen_at(use))

    turned_away = defaults_in(project, name, gate.turned_away)
    prove were_found(project, omitted, turned_away)
    defaults = distinct(defaults + turned_away)

    // A test that replaces nothing doesn't change the order either.
    tested = defaults_in(project, name, omitted.seen_at(gate.site))
    if not turned_away.is_empty() or tested.all(default => defaults.has(default)) {
      defaults = in_order(defaults, tested)
    }
  }

  defaults
}

// Those that `order` doesn't have stay where they are.
fn in_order(defaults: [Default], order: [Default]) -> List<Default> {
  claim every default: Default { result.has(default) == defaults.has(default) }

  ordered = order.filter(default => defaults.has(default))
  moving = defaults.filter(default => order.has(default))
  defaults.sorted_by(default => {
    displaced = if ordered.find(default) is some(at) { moving[at] } else { default }
    defaults.find(displaced) else panic("it's one of the defaults")
  })
}

fn distinct(defaults: [Default]) -> List<Default> {
  claim includes(result, defaults) and includes(defaults, result)

  Set.of(defaults).keys()
}

fn defaults_in(project: Project, name: Str, value: Value) -> List<Default> {
  claim shows(project, name, result, value)
  claim every default in result { may_be(project, value, default) }

  Set.of(value.atoms.filter_map(atom => as_default(project, atom)))
    .keys()
    .filter(default => default != :option(name))
}

// None, "", 0 and sentinels are what a wrapper tests for, in order to fill in the real default.
fn is_real_value(atom: Atom) -> Bool {
  :constant(constant) = atom else return false
  constant.kind != :marker and (constant.is_truthy or constant.shown == "False")
}

// A wrapper that converts an option consumes it, unless it leaves the default to the next layer.
fn after_conversions(credits: [Credit]) -> List<Credit> {
  claim if every credit in credits { credit.conversion is none } { result == credits }
  claim every credit in result {
    every default: Default {
      if credit.offers(default) { has_default(credits, default) }
    }
  }

  claim result.is_empty() == credits.is_empty()
  claim every credit in result { has_user(credits, credit.user) }

  conversions = credits.filter_map(credit => credit.conversion)
  is_left = not conversions.is_empty()
    and credits.all(
      credit => credit.conversion is not none or credit.only_tests or credit.may_be_skipped()
    )
  if not is_left { return credits.filter(credit => credit.conversion is none) }

  var kept = List<Credit>(), originals = List<Default>()
  for credit in credits {
    invariant every each in kept { credits.has(each) }
    invariant every default in originals { has_default(credits, default) }

    converts = credit.conversion is none
      or conversions.any(
        later => later != credit.conversion and later.function == credit.user.function
      )
    if converts and not credit.only_tests and credit.may_be_skipped() {
      originals += credit.arriving
    } else {
      kept.push(credit)
    }
  }

  // A function that converts an option twice and then uses it is its only user.
  if kept.is_empty() { return credits }

  // A default that's converted on the way is shown as it's written.
  results = conversions.map(conversion => Default.code(conversion.source))
  originals.retain(default => not results.has(default))
  kept.map(credit => as_written(credit, results, originals))
}

fn as_written(credit: Credit, results: [Default], originals: [Default]) -> Credit {
  claim result.user == credit.user
  claim every default: Default {
    if result.offers(default) { credit.offers(default) or originals.has(default) }
  }

  written = credit.default.flat_map(default => if results.has(default) {
    copy originals
  } else {
    [default]
  })

  Credit { ..credit, default: distinct(written) }
}

// Leaves out the users that an option only passes on its way to another.
fn final_credits(credits: [Credit]) -> List<Credit> {
  claim every credit in result {
    every default in credit.default { has_default(credits, default) }
  }

  claim every credit in credits {
    if not credit.only_tests and credit.user.unknown is none {
      any kept in result {
        kept.user == credit.user and includes(kept.default, credit.default)
      }
    }
  }

  claim result.is_empty() == credits.is_empty()
  claim every credit in result { has_user(credits, credit.user) }

  tests = credits.filter(credit => credit.only_tests)
  users = credits.filter(credit => not credit.only_tests)
  if users.is_empty() { return tests }

  has_known_user = users.any(credit => credit.user.unknown is none)
  named = users.filter(credit => credit.user.unknown is none or not has_known_user)
  uses = named.map(credit => with_tests(credit, tests))
  uses + tests.filter(test => {
    uses.all(
      use => use.user.function != test.user.function
        and test.real_values.any(value => not use.default.has(value))
    )
  })
}

fn with_tests(credit: Credit, tests: [Credit]) -> Credit {
  claim result.user == credit.user and includes(result.default, credit.default)
  claim every default in result.default { credit.offers(default) or has_default(tests, default) }

  // If nothing on the way says more, the default is what the option's tests see.
  found = if credit.default.is_empty() {
    tests.flat_map(test => test.default)
  } else {
    credit.default
  }

  own_tests = tests.filter(test => test.user.function == credit.user.function)
  Credit { ..credit, default: distinct(found + own_tests.flat_map(test => test.kept_values)) }
}

fn as_default(project: Project, atom: Atom) -> Default? {
  match atom {
    :absent | :constant(Constant { kind: :marker, .. }) => :unset
    :constant(constant) => :code(constant.shown)
    :computed(source) => :code(source)
    :function(id) => :code(project.function(id).name)
    :module(place) => :code(place.cut_last('/').1 else place)
    :external(name) => :code(name.trim_prefix("builtins."))
    :method(_, name) => :code("dict.{name}")
    :supplied(name, _) => :option(name)
    :altered(by) => :set_by(by)
    :anything(_) | :any_key(_) => none
    :given(_) | :key(_) | :dictionary(_) | :view(_, _) | :sequence(_) =>
      panic("a snapshot without the option has none of these")
  }
}

fn rows_of(credits: [Credit]) -> List<Row> {
  claim every row in result {
    every default in row.default {
      default == :unset or any credit in credits { credit.default.has(default) }
    }
  }

  claim every credit in credits {
    any row in result {
      row.users.has(credit.user)
        and includes(row.default, credit.default)
        and (credit.default != [:required] or row.default == [:required])
    }
  }

  claim result.is_empty() == credits.is_empty()
  claim every row in result {
    every user in row.users { has_user(credits, user) }
  }

  var users = Map<List<Default>, List<User>>()
  for credit in credits {
    default: List<Default> = if credit.default.is_empty() {
      [:unset]
    } else {
      credit.default.sorted_by(rank)
    }

    users.get_or_insert(default, []).push_unique(credit.user)
  }

  users.map((default, sharing) => Row { default, users: sharing })
}

table rank(default: Default) -> Int {
  :code(_)                 => 0
  :unset or :required      => 1
  :option(_) or :set_by(_) => 2
}
