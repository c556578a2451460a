// Puts the results into words.
import printf
import unicode
import ./helpers { Helper }
import ./listing { Default, Listing, User }
import ./pages { Located, Review }
import ./probe { Fate }
import ./project { FunctionId, Project }

pub fn listing(project: Project, list: Listing) -> Text {
  // The first line ends with the mark if the list is incomplete, and otherwise has none.
  claim if list.is_incomplete() {
    result.starts_with("{title(project, list.helper)} INCOMPLETE\n")
  } else {
    result.starts_with("{title(project, list.helper)}\n")
  }

  mark = if list.is_incomplete() { " INCOMPLETE" } else { "" }
  "{title(project, list.helper)}{mark}\n" + details(project, list)
}

fn title(project: Project, helper: Helper) -> Text {
  claim not result.has('\n')

  printf.replace_control_chars(
    "{helper.name(project)} ({place_of(project, helper.place(project))})"
  )
}

fn details(project: Project, list: Listing) -> Text {
  if list.is_too_tangled { return "  Its code is too tangled to follow.\n" }

  var lines = List<Text>()
  var rows: List<List<Text>> = [["OPTION", "DEFAULT", "USED BY"]]
  for option in list.names {
    for row in option.rows {
      users = row.users.map(user => user_text(project, list.helper, user, option.name))
      rows.push([option.name, row.default.map(default_text).join(" or "), users.join(", ")])
    }
  }

  body = if rows.size > 1 { unicode.format_table(rows, []) } else { "It has no named options." }
  for line in body.lines() { lines.push("  {line}") }

  for fate in Fate.all {
    label = unusable_label(fate) else continue
    names = list.names.filter(each => each.fate == fate).map(each => each.name)
    if not names.is_empty() { lines.push("  {label}: {names.join(", ")}") }
  }

  lines.push("  {others_text(project, list)}")
  if list.always_raises { lines.push("  Every call ends in an exception.") }
  printable(lines)
}

fn printable(lines: [Text]) -> Text {
  lines.map(line => "{printf.replace_control_chars(line)}\n").join("")
}

fn place_of(project: Project, id: FunctionId) -> Text {
  "{project.files[id.file].name}:{project.function(id).line}"
}

// Names a function, and says where it is if that isn't the helper's own file.
fn function_text(project: Project, helper: Helper, id: FunctionId) -> Text {
  name = project.function(id).name
  if id.file == helper.place(project).file { name } else { "{name} ({place_of(project, id)})" }
}

fn user_text(project: Project, helper: Helper, user: User, option: Str) -> Text {
  function = function_text(project, helper, user.function)
  alias = if user.alias == option { "" } else { " as {user.alias}" }
  if user.unknown is some(code) { "unknown code ({code}){alias}" } else { "{function}{alias}" }
}

fn default_text(default: Default) -> Text {
  match default {
    :required => "(required)"
    :unset => "(unset)"
    :code(source) => source
    :option(name) => "(the value of {name})"
    :set_by(code) => "(whatever {code} sets)"
  }
}

table unusable_label(fate: Fate) -> Str? {
  :taken     => none
  :swallowed => "Swallowed, with no effect"
  :twice     => "Already supplied by a wrapper"
  :refused   => "Refused"
}

fn others_text(project: Project, list: Listing) -> Text {
  // An incomplete list never says what becomes of any other name.
  claim list.is_incomplete() == result.starts_with("There may be more options")

  if list.is_incomplete() {
    unknown = Set.of(list.other_users.filter_map(user => user.unknown)).keys()
    return "There may be more options, as they reach unknown code: {unknown.join(", ")}"
  }

  users = Set.of(list.other_users.map(user => function_text(project, list.helper, user.function)))
  match list.others {
    :taken => "Other names may be used too, by {users.keys().join(", ")}."
    :swallowed => "Any other name is swallowed."
    :twice | :refused => "Any other name is refused."
  }
}

pub fn review(project: Project, done: Review) -> Text {
  var placed = done.findings.map(each => (each.file, each.line, finding_text(project, each)))
  var last = List<(Size, Int, Text)>()
  for each in done.skipped {
    reason = match each.reason {
      :too_tangled => "the code is too tangled to follow"
      :unread(helper) => "{helper} comes from a module that wasn't read"
      :ambiguous(name) => "{name} may be more than one function"
    }

    edit group = if each.reason is :ambiguous(_) { placed } else { last }
    group.push((each.file, each.line, "not checked: {reason}."))
  }

  lines = (placed.sorted_by(each => (each.0, each.1)) + last).map(
    ((file, line, text)) => "{project.files[file].name}:{line}: {text}"
  )
  calls = done.call_count.with_noun("call", "calls")
  problems = done.findings.size.with_noun("problem", "problems")
  printable(lines)
    + "Checked {calls} on {done.page_count.with_noun("page", "pages")}, and found {problems}.\n"
}

fn finding_text(project: Project, found: Located) -> Text {
  claim result.starts_with("misspelled") == (found.finding.problem is :misspelled(_))
  claim result.starts_with("swallowed") == (found.finding.problem is :swallowed | :swallowed_here)

  helper = found.name
  entry = found.helper.entry(project).map(id => copy project.function(id).name)
  option = "'{found.finding.option}'"
  match found.finding.problem {
    :misspelled(none) => "misspelled: {helper} has no option {option}."
    :misspelled(some(meant)) =>
      "misspelled: {helper} has no option {option}. Did you mean '{meant}'?"
    :swallowed => "swallowed: {helper} accepts {option}, but nothing uses it."
    :swallowed_here => "swallowed: {helper} doesn't use {option} with these arguments."
    :twice_on_page => "supplied twice: this call of {helper} has {option} twice."
    :twice_in(_, callee, _) if callee == entry =>
      "supplied twice: {helper} already gets {option} from another argument."
    :twice_in(caller, callee, is_certain) => {
      passes = if is_certain { "already passes" } else { "may already pass" }
      "supplied twice: {project.function(caller).name} {passes} {option} to {callee}."
    }
    :twice_as(other) =>
      "supplied twice: {option} and '{other}' set the same thing in {helper}, and '{other}' wins."
    :refused => "refused: {helper} raises an exception when it gets {option} with these arguments."
  }
}
