// Checks every call of a helper on the pages.
import ./check { Checker, Finding }
import ./helpers { Helper }
import ./listing { Listing }
import ./project { ClassId, FunctionId, Lookup, Project, classes_among, initializer, on_object }
import ./trace { PageCall, TooTangled, UnreadCall }

// `name` is what the finding calls its helper.
pub data Located { file: Size, line: Int, helper: Helper, name: Text, finding: Finding }

// A function or a call that's too tangled to follow, a page whose helper wasn't read, or a name
// that may be more than one function.
pub data Skipped { file: Size, line: Int, reason: Reason }
pub type Reason = too_tangled | unread(helper: Text) | ambiguous(name: Text)

pub data Review {
  page_count: Size,
  call_count: Size,
  findings: List<Located>,
  skipped: List<Skipped>,
}

// Whether this finding spares the spelling, if the helper's list is incomplete.
pub spec fn is_fair(lists: Map<Helper, Listing>, helper: Helper, finding: Finding) -> Bool {
  finding.problem is not :misspelled(_) or lists.get(helper)?.is_incomplete() != true
}

// Whether each of these helpers is checked against its list.
spec fn are_for(checkers: Map<Helper, Checker>, lists: Map<Helper, Listing>) -> Bool {
  every helper, checker in checkers {
    if lists.get(helper) is some(list) { checker.list == list }
  }
}

// A file may be among both the pages and the helpers. `lists` are those that are already made.
pub fn review(
  project: Project,
  pages: [Size],
  helper_files: Set<Size>,
  lists: Map<Helper, Listing>,
) -> Review {
  claim every found in result.findings { is_fair(lists, found.helper, found.finding) }

  scope = Scope { project, pages: Set.of(pages), helper_files, listed: Set.of(lists.keys()) }
  listed_names = Set.of(lists.map((helper, _) => helper.name(project)))
  var reviewer = Reviewer { project, lists }, skipped = List<Skipped>()
  for file in pages {
    checked_before = reviewer.checked.size
    var gaps = Gaps { file }
    for index in 0..project.files[file].module.functions.size {
      reviewer.check_function(scope, FunctionId { file, index }, edit gaps)
    }

    skipped += gaps.tangled.keys() + gaps.ambiguous_lines()
    if reviewer.checked.size == checked_before
        and not helper_files.has(file)
        and gaps.first_unread(listed_names) is some(first) {
      skipped.push(first)
    }
  }

  Review {
    page_count: pages.size,
    call_count: reviewer.checked.size,
    findings: reviewer.findings.keys().sorted_by(each => (each.file, each.line)),
    skipped: skipped.sorted_by(each => (each.file, each.line)),
  }
}

// Checks calls, and keeps what it has found.
type Reviewer {
  project: read Project,
  lists: read Map<Helper, Listing>,
  own_lists: Map<Helper, Listing> = Map(),  // those of the pages' own helpers
  checkers: Map<Helper, Checker> = Map(),
  checked: Set<(Int, Int)> = Set(),  // each call, by its file and its node
  findings: Set<Located> = Set(),
}
  claim are_for(@checkers, @lists)
  claim every found in @findings { is_fair(@lists, found.helper, found.finding) }

// Checks the calls in one function of a page, or in its top level.
fn Reviewer.check_function(edit self, scope: Scope, id: FunctionId, edit gaps: Gaps) {
  calls = trace.calls_in(@project, id) catch _ {
    return gaps.add_tangled(@project.function(id).line)
  }

  gaps.unread += calls.unread
  ambiguous = scope.ambiguous_names(calls.known)
  for call in calls.known {
    if ambiguous.get(call.node) is some(name) {
      gaps.add_ambiguous(name, call.line)
    } else if scope.name_for(call) is some(name) {
      @check_call(id.file, call, name) catch _ { gaps.add_tangled(call.line) }
    }
  }
}

// `name` is what the findings call its helper.
fn Reviewer.check_call(edit self, file: Size, call: PageCall, name: Str) {
  project = @project
  helper = call.callee
  if not @checkers.has(helper) {
    list =
      @lists.get(helper) else @own_lists.get_or_insert_by(helper, () => listing.of(project, helper))
    if list.is_too_tangled { fail TooTangled {} }
    @checkers[helper] = Checker(project, list)
  }

  found = @checkers[helper].check(call)
  @checked.add((file, call.node))
  @findings.extend(found.map(finding => {
    line = call.keyword_lines.get(finding.option) else call.line
    Located { file, line, helper, name, finding }
  }))
}

// What isn't checked on one page, by the reason for it.
type Gaps {
  file: Size,
  tangled: Set<Skipped> = Set(),
  ambiguous: Map<Text, Int> = Map(),  // the first line that calls each name
  unread: List<UnreadCall> = [],
}

fn Gaps.add_tangled(edit self, line: Int) {
  @tangled.add(Skipped { file: @file, line, reason: :too_tangled })
}

fn Gaps.add_ambiguous(edit self, name: Str, line: Int) {
  @ambiguous[name] = min(line, @ambiguous.get(name) else line)
}

fn Gaps.ambiguous_lines(self) -> List<Skipped> {
  @ambiguous.map((name, line) => Skipped { file: @file, line, reason: :ambiguous(name) })
}

// Returns the first call from a module that wasn't read, if any has the name of a listed helper.
fn Gaps.first_unread(self, listed_names: Set<Text>) -> Skipped? {
  calls = @unread.filter(call => listed_names.has(call.name))
  first = try calls.min_by(call => call.line)
  Skipped { file: @file, line: first.line, reason: :unread(first.name.cut('.').0) }
}

// What decides which calls are checked.
type Scope { project: read Project, pages: Set<Size>, helper_files: Set<Size>, listed: Set<Helper> }

// Returns the name in each call that may be of a listed helper or of something else, by its node.
// That's the helpers' own name, if they agree on one.
fn Scope.ambiguous_names(self, calls: [PageCall]) -> Map<Int, Text> {
  var names = Map<Int, Text>()
  for call in calls {
    name = call.one_of else continue
    if not @listed.has(call.callee) { continue }
    own = "{call.callee.name(@project).cut('.').0}"
    names[call.node] = if names.get(call.node) is some(other) and other != own { name } else { own }
  }

  names
}

// Returns the name that findings use, or none if this call isn't checked.
fn Scope.name_for(self, call: PageCall) -> Text? {
  // An unlisted helper that's one of several is only checked if its list allows for that.
  if call.one_of is not none and not call.callee.is_wrapped(@project) { return none }
  if call.initializes_base and call.callee is :method(lookup) {
    @checked_as(:class(lookup.class))
  } else {
    @checked_as(call.callee)
  }
}

// The same for any call of this.
fn Scope.checked_as(self, callee: Helper) -> Text? {
  is_checked = match callee {
    // A page's own function is a helper too, if it takes any option.
    :function(id) => @helper_files.has(id.file) or @project.function(id).catch_all is not none
    :class(id) => @checks(id)
    :method(lookup) if lookup.after is not none => return @base_name(lookup)
    :method(lookup) => @checks(lookup.class) and helpers.takes_options(@project, lookup)
  }

  if is_checked { callee.name(@project) } else { none }
}

// Whether this is a listed class, or a page's own subclass of one.
fn Scope.checks(self, class: ClassId) -> Bool {
  @listed.has(:class(class))
    or (@pages.has(class.file)
      and classes_among(@project.order(class)).any(base => @listed.has(:class(base))))
}

// Names a call through `super()` by the nearest checked base that has the method which it runs, or
// failing that, one with its name.
fn Scope.base_name(self, lookup: Lookup) -> Text? {
  bases = classes_among(@project.searched(lookup))
    .map(base => if lookup.name == initializer {
      Helper.class(base)
    } else {
      Helper.method(on_object(base, lookup.name))
    })
    .filter(base => @checked_as(base) is not none)
  run = @project.written_method(lookup)
  (bases.first_where(base => base.entry(@project) == run) else try bases.first()).name(@project)
}
