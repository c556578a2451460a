// Works out a helper's full list of options, each with its default and the function that uses it.
import ./probe { Fate, Prober }
import ./project { FunctionId, Project }
import ./trace { Trace, Use }
import ./values { Atom }

pub data Listing {
  helper: FunctionId,
  names: List<Name>,  // every name that the code mentions
  others: Fate,       // what becomes of any other name
  other_users: List<User>,
  always_raises: Bool,
}

// An option that's taken has a row for each default, as its users may not agree on one.
pub data Name { name: Text, fate: Fate, rows: List<Row> }
pub data Row { default: List<Default>, users: List<User> }

// `alias` is the user's own name for the option. `unknown` is the code that it hands a bundle to.
pub data User { function: FunctionId, alias: Text, unknown: Text? }

// One thing that may take effect when an option is left out.
pub type Default = required | unset | code(Text) | option(Text) | set_by(Text)

pub fn Listing.is_incomplete(self) -> Bool { @other_users.any(user => user.unknown is not none) }

pub fn of(project: Project, helper: FunctionId) -> Listing {
  prober = Prober(project, helper)
  stranger = prober.supply(probe.stranger)
  names = prober.names().map(name => {
    supplied = prober.supply(name)
    fate = prober.fate(supplied)
    if fate != :taken { return Name { name, fate, rows: [] } }

    omitted = prober.omit(name, supplied)
    is_required = not omitted.returns and not prober.always_raises()
    var groups = final_users(supplied, stranger).map(((user, uses)) => {
      (
        user,
        if is_required { [Default.required] } else { default_at(project, name, uses, omitted) },
      )
    })

    Name { name, fate, rows: rows_of(groups) }
  })

  Listing {
    helper,
    names,
    others: prober.fate(stranger),
    other_users: Set.of(stranger.uses.map(use => user_of(use, stranger))).keys(),
    always_raises: prober.always_raises(),
  }
}

// Unknown code can only hide options if it may be handed a name that we don't know. A dictionary
// of named values that goes to a template is an ordinary use of them.
fn user_of(use: Use, stranger: Trace) -> User {
  is_open = stranger.uses.any(
    other => other.site.function == use.site.function and other.site.node == use.site.node
  )
  unknown: Text? = if is_open and use.manner is :handed_to(receiver) { receiver } else { none }
  User { function: use.user, alias: use.given.alias, unknown }
}

// Groups the uses by user. Unknown code is only named if nothing else uses the option.
fn final_users(supplied: Trace, stranger: Trace) -> List<(User, List<Use>)> {
  var groups = Map<User, List<Use>>()
  for use in supplied.uses { groups.get_or_insert(user_of(use, stranger), []).push(use) }
  if groups.any((user, _) => user.unknown is none) {
    groups.retain((user, _) => user.unknown is none)
  }

  groups.into_list()
}

// Returns what arrives in the option's place, at the sites where it was used.
fn default_at(project: Project, name: Str, uses: [Use], omitted: Trace) -> List<Default> {
  var found = List<Default>()
  for use in uses {
    seen = omitted.seen.get(use.site) else continue
    for atom in seen.atoms {
      if as_default(project, atom) is some(default) and default != :option(name) {
        found.push_unique(default)
      }
    }
  }

  found.sort_by(default => match default {
    :code(_) => 0
    :unset | :required => 1
    :option(_) | :set_by(_) => 2
  })

  if found.is_empty() { [:unset] } else { found }
}

fn as_default(project: Project, atom: Atom) -> Default? {
  match atom {
    :absent => :unset
    :constant(constant) => :code(constant.shown)
    :computed(source) => :code(source)
    :function(id) => :code(project.function(id).name)
    :module(place) => :code(place.cut_last('/').1 else place)
    :external(name) => :code(name.trim_prefix("builtins."))
    :method(_, name) => :code("dict.{name}")
    :supplied(name) => :option(name)
    :altered(by) => :set_by(by)
    :anything => none
    :given(_) | :dictionary(_) | :sequence(_) =>
      panic("a snapshot without the option has none of these")
  }
}

fn rows_of(groups: [(User, List<Default>)]) -> List<Row> {
  var users = Map<List<Default>, List<User>>()
  for (user, default) in groups { users.get_or_insert(default, []).push(user) }
  users.map((default, sharing) => Row { default, users: sharing })
}
