// These tests run the real main on a simulated machine.
import server/scenarios { CommandResult, run_command }

// Runs the command among just these files.
pub fn run_among(files: [(Str, Str)], command: Str) -> CommandResult {
  var result = CommandResult {}
  scenarios.run(main, autostart: false, () => {
    for (name, code) in files { scenarios.write_file(name, code) }
    result = run_command(command)
  })

  result
}

// The lines about a page, and the last line of the output.
pub data Review { said: Text = "", total: Text }

// Checks this page against the helpers in `kit`, and expects an exit code that fits what's said.
pub fn review_of(page: Str, kit: [(Str, Str)], helpers: Str = "kit.py") -> Review {
  result = run_among(kit + [("page.py", page)], "{helpers} page.py")
  lines = result.stdout.lines()
  said = lines.filter(line => line.starts_with("page.py:")).join("\n")
  expect result.exit_code
    == if said.contains("not checked") { 2 } else if said.is_empty() { 0 } else { 1 }
  Review { said, total: lines.last() else "" }
}

pub const tag = "def tag(text, color='black', **rest): return f'\{text} \{color}'"
pub const tag_kit: List<(Str, Str)> = [("kit.py", tag)]
const example: [(Str, [u8])] = embed "../example/"

const lists = """
  button (kit/buttons.py:6)
    OPTION  DEFAULT     USED BY
    colour  'blue'      tag (kit/html.py:1) as color
    label   (required)  tag (kit/html.py:1) as text
    Swallowed, with no effect: color, legacy
    Already supplied by a wrapper: text
    Any other name is refused.

  feed (kit/buttons.py:12) INCOMPLETE
    OPTION   DEFAULT  USED BY
    timeout  5        unknown code (requests.get)
    There may be more options, as they reach unknown code: requests.get

  tag (kit/html.py:1)
    OPTION  DEFAULT  USED BY
    color   'black'  tag
    text    ''       tag
    Any other name is refused.

  """

fn with_site(scene: fn()) {
  scenarios.run(main, autostart: false, () => {
    for (name, code) in example { scenarios.write_file(name, code) }
    for name in ["kit/notes.txt", "kit/.old/buttons.py", "empty/notes.txt"] {
      scenarios.write_file(name, "not Python")
    }

    scene()
  })
}

test "each helper's options are listed" with scenarios {
  with_site(() => {
    expect run_command(each("kit", "kit/", "./kit")) == CommandResult { stdout: lists }
  })
}

test "a file that isn't Python is reported, and its helpers become unknown code" with scenarios {
  with_site(() => {
    scenarios.write_file("kit/html.py", "\ndef tag(:")
    result = run_command("kit")
    expect result.exit_code == 2
      and result.stderr == "hidden-options: kit/html.py:2: invalid syntax\n"
    expect result.stdout.starts_with("button (kit/buttons.py:6) INCOMPLETE\n")
  })
}

test "a wrong command line exits with 2" with scenarios {
  with_site(() => {
    expect run_command("nowhere")
      == CommandResult { exit_code: 2, stderr: "hidden-options: nowhere: no such file or folder\n" }
    expect run_command("empty") == CommandResult {
      exit_code: 2,
      stderr: "hidden-options: empty: there are no Python files here\n",
    }

    expect run_command("").exit_code == 2
  })
}

const findings = """
  pages/home.py:7: misspelled: button has no option 'colur'. Did you mean 'colour'?
  pages/home.py:8: swallowed: button accepts 'color', but nothing uses it.
  pages/home.py:9: supplied twice: button already passes 'text' to tag.
  Checked 5 calls on 1 page, and found 3 problems.

  """

test "the pages are checked after the lists" with scenarios {
  with_site(() => {
    expect run_command(each("kit pages", "kit pages/home.py", "kit pages pages"))
      == CommandResult { exit_code: 1, stdout: "{lists}\n{findings}" }
  })
}

test "a file may hold helpers and be a page" with scenarios {
  with_site(() => {
    expect run_command(". pages").stdout.ends_with(findings)
    expect run_command("kit .").stdout
      == "{lists}\n{findings.replace("5 calls on 1 page", "6 calls on 4 pages")}"
  })
}

test "a page with no problems exits with 0" with scenarios {
  with_site(() => {
    scenarios.write_file(
      "good.py",
      "import kit.html\nkit.html.tag('p', color='red')\ndef own(a): pass\nown(a=1)",
    )
    expect run_command("kit good.py")
      == CommandResult { stdout: "{lists}\nChecked 1 call on 1 page, and found 0 problems.\n" }
  })
}

test "each problem is put on its option's line, once" with scenarios {
  page = `
    from kit.html import tag
    def note(**kw):
        if 'tint' in kw: kw['color'] = kw.pop('tint')
        words = kw.pop('words', '')
        if kw.pop('loud', False): return tag('b', words, **kw)
        if kw.pop('old', False): raise ValueError
        return tag('p', **kw)
    for _ in (1, 2):
        note(color='red',
             tint='pink',
             weight=1)
    note(words='Hi')
    note(loud=maybe, text='Hi')
    note(old=True)
    tag('p', 'Hi', text='Ho')
    tag('p', text='Hi', text='Ho')
    `
  expected = """
    p.py:9: supplied twice: 'color' and 'tint' set the same thing in note, and 'tint' wins.
    p.py:11: misspelled: note has no option 'weight'.
    p.py:12: swallowed: note doesn't use 'words' with these arguments.
    p.py:13: supplied twice: note may already pass 'text' to tag.
    p.py:14: refused: note raises an exception when it gets 'old' with these arguments.
    p.py:15: supplied twice: tag already gets 'text' from another argument.
    p.py:16: supplied twice: this call of tag has 'text' twice.
    Checked 8 calls on 1 page, and found 7 problems.
    """
  with_site(() => {
    scenarios.write_file("p.py", page)
    expect run_command("kit p.py").stdout == "{lists}\n{expected}\n"
  })
}

test "a page that can't be read doesn't stop the others from being checked" with scenarios {
  with_site(() => {
    scenarios.write_file("pages/broken.py", "button(")
    result = run_command("kit pages")
    expect result.exit_code == 2 and result.stdout.ends_with(findings)
    expect result.stderr == "hidden-options: pages/broken.py:1: '(' was never closed\n"
  })
}

test "code with too many paths is said to be, and nothing is guessed about it" with scenarios {
  set_time_limit(120s)
  loops = "[use(a, b, c, d) for a in N for b in N for c in N for d in N]"
  numbers = "N = ({"0, ".repeat(200)})"
  with_site(() => {
    scenarios.write_file("h.py", "{numbers}\ndef f(size=1): return {loops}")
    scenarios.write_file("p.py", "from h import *\nf(szie=2)\ndef page(): return {loops}")
    expect run_command("h.py p.py").stdout.lines() == [
      "f (h.py:2) INCOMPLETE",
      "  Its code is too tangled to follow.",
      "",
      "p.py:2: not checked: the code is too tangled to follow.",
      "p.py:3: not checked: the code is too tangled to follow.",
      "Checked 0 calls on 1 page, and found 0 problems.",
    ]
  })
}

test "a page with bad syntax is an error, and the next page is still checked" with scenarios {
  kit = `
    def tag(text="", color="black"):
        return f"{text}:{color}"
    `
  about = `
    from kit import tag
    tag("About"
    `
  home = `
    from kit import tag
    tag("Home", colr="red")
    `
  stdout = """
    tag (kit.py:1)
      OPTION  DEFAULT  USED BY
      color   'black'  tag
      text    ''       tag
      Any other name is refused.

    pages/home.py:2: misspelled: tag has no option 'colr'. Did you mean 'color'?
    Checked 1 call on 1 page, and found 1 problem.

    """
  stderr = "hidden-options: pages/about.py:2: '(' was never closed\n"
  files = [("kit.py", kit), ("pages/about.py", about), ("pages/home.py", home)]
  expect run_among(files, "kit.py pages") == CommandResult { exit_code: 2, stdout, stderr }
}
