// Checks every call of a helper on the pages.
import ./check { Checker, Finding }
import ./helpers { Helper }
import ./listing { Listing }
import ./project { ClassId, FunctionId, Lookup, Project, classes_among, initializer, on_object }
import ./trace { PageCall, TooTangled, UnreadCall }

// `name` is what the finding calls its helper.
pub data Located { file: Size, line: Int, helper: Helper, name: Text, finding: Finding }

// A function or a call that's too tangled to follow, a page whose helper wasn't read, or a name
// that may be more than one function.
pub data Skipped { file: Size, line: Int, reason: Reason }
pub type Reason = too_tangled | unread(helper: Text) | ambiguous(name: Text)

pub data Review {
  page_count: Size,
  call_count: Size,
  findings: List<Located>,
  skipped: List<Skipped>,
}

// Whether this finding spares the spelling, if the helper's list is incomplete.
pub spec fn is_fair(lists: Map<Helper, Listing>, helper: Helper, finding: Finding) -> Bool {
  finding.problem is not :misspelled(_) or lists.get(helper)?.is_incomplete() != true
}

// Whether each of these helpers is checked against its list.
spec fn are_for(checkers: Map<Helper, Checker>, lists: Map<Helper, Listing>) -> Bool {
  every helper, checker in checkers {
    if lists.get(helper) is some(list) { checker.list == list }
  }
}

// A file may be among both the pages and the helpers. `lists` are those that are already made.
pub fn review(
  project: Project,
  pages: [Size],
  helper_files: Set<Size>,
  lists: Map<Helper, Listing>,
) -> Review {
  claim every found in result.findings { is_fair(lists, found.helper, found.finding) }

  var own_lists = Map<Helper, Listing>(), checkers = Map<Helper, Checker>()
  var checked = Set<(Int, Int)>(), findings = Set<Located>(), skipped = Set<Skipped>()
  scope = Scope { project, pages: Set.of(pages), helper_files, listed: Set.of(lists.keys()) }
  listed = Set.of(lists.map((helper, _) => helper.name(project)))

  for file in pages {
    invariant are_for(checkers, lists)
    invariant every found in findings { is_fair(lists, found.helper, found.finding) }

    checked_before = checked.size
    var unread = List<UnreadCall>(), first_lines = Map<Text, Int>()
    for index, function in project.files[file].module.functions {
      invariant are_for(checkers, lists)
      invariant every found in findings { is_fair(lists, found.helper, found.finding) }

      calls = trace.calls_in(project, FunctionId { file, index }) catch _ {
        skipped.add(Skipped { file, line: function.line, reason: :too_tangled })
        continue
      }

      unread += calls.unread.filter(call => listed.has(call.name))
      ambiguous = scope.ambiguous_names(calls.known)
      for call in calls.known {
        invariant are_for(checkers, lists)
        invariant every found in findings { is_fair(lists, found.helper, found.finding) }

        if ambiguous.get(call.node) is some(name) {
          first_lines[name] = min(call.line, first_lines.get(name) else call.line)
          continue
        }

        // Any other that's one of several is only checked if its list allows for that.
        helper = call.callee
        if call.one_of is not none and not helper.is_wrapped(project) { continue }
        name = scope.name_for(call) else continue
        found = {
          if not checkers.has(helper) {
            list = lists.get(helper)
              else own_lists.get_or_insert_by(helper, () => listing.of(project, helper))
            if list.is_too_tangled { fail TooTangled {} }
            checkers[helper] = Checker(project, list)
          }

          checkers[helper].check(call)
        } catch _ {
          skipped.add(Skipped { file, line: call.line, reason: :too_tangled })
          continue
        }

        checked.add((file, call.node))
        findings.extend(found.map(finding => {
          Located {
            file,
            line: call.keyword_lines.get(finding.option) else call.line,
            helper,
            name,
            finding,
          }
        }))
      }
    }

    for name, line in first_lines {
      skipped.add(Skipped { file, line, reason: :ambiguous(name) })
    }

    if checked.size == checked_before
        and not helper_files.has(file)
        and unread.min_by(call => call.line) is some(first) {
      skipped.add(Skipped { file, line: first.line, reason: :unread(first.name.cut('.').0) })
    }
  }

  Review {
    page_count: pages.size,
    call_count: checked.size,
    findings: findings.keys().sorted_by(each => (each.file, each.line)),
    skipped: skipped.keys().sorted_by(each => (each.file, each.line)),
  }
}

// What decides which calls are checked.
type Scope { project: read Project, pages: Set<Size>, helper_files: Set<Size>, listed: Set<Helper> }

// Returns the name in each call that may be of a listed helper or of something else, by its node.
// That's the helpers' own name, if they agree on one.
fn Scope.ambiguous_names(self, calls: [PageCall]) -> Map<Int, Text> {
  var names = Map<Int, Text>()
  for call in calls {
    name = call.one_of else continue
    if not @listed.has(call.callee) { continue }
    own = "{call.callee.name(@project).cut('.').0}"
    names[call.node] = if names.get(call.node) is some(other) and other != own { name } else { own }
  }

  names
}

// Returns the name that findings use, or none if this call isn't checked.
fn Scope.name_for(self, call: PageCall) -> Text? {
  if call.initializes_base and call.callee is :method(lookup) {
    @checked_as(:class(lookup.class))
  } else {
    @checked_as(call.callee)
  }
}

// The same for any call of this.
fn Scope.checked_as(self, callee: Helper) -> Text? {
  is_checked = match callee {
    // A page's own function is a helper too, if it takes any option.
    :function(id) => @helper_files.has(id.file) or @project.function(id).catch_all is not none
    :class(id) => @checks(id)
    :method(lookup) if lookup.after is not none => return @base_name(lookup)
    :method(lookup) => @checks(lookup.class) and helpers.takes_options(@project, lookup)
  }

  if is_checked { callee.name(@project) } else { none }
}

// Whether this is a listed class, or a page's own subclass of one.
fn Scope.checks(self, class: ClassId) -> Bool {
  @listed.has(:class(class))
    or (@pages.has(class.file)
      and classes_among(@project.order(class)).any(base => @listed.has(:class(base))))
}

// Names a call through `super()` by the nearest checked base that has the method which it runs, or
// failing that, one with its name.
fn Scope.base_name(self, lookup: Lookup) -> Text? {
  bases = classes_among(@project.searched(lookup))
    .map(base => if lookup.name == initializer {
      Helper.class(base)
    } else {
      Helper.method(on_object(base, lookup.name))
    })
    .filter(base => @checked_as(base) is not none)
  run = @project.written_method(lookup)
  (bases.first_where(base => base.entry(@project) == run) else try bases.first()).name(@project)
}
