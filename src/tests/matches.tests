// `match` statements.
import server/scenarios { CommandResult }
import ../listing { options_in, options_of }
import ../main { run_among }

test "a capture outlasts a guard that fails" {
  code = "def f(color=None):\n  match color:\n    case c if c is None: c = 'blue'\n  return base(color=c)"
  expect options_of(code) == "color 'blue' by base, others refused"
}

test "any other pattern may go either way" {
  pattern = each("str()", "Color.RED", "[_, _]", "\{'a': 1}")
  cases = "    case {pattern}: return base(color=color)\n    case _: return base(color='blue')"
  expect options_of("def f(color=None):\n  match color:\n{cases}")
    == "color None by f+base, others refused"
  expect options_of(
    "def f(color=None):\n  match color:\n    case None: color = 'pink'\n{cases}\n  return base(color=color)"
  ) == "color 'pink' by base, others refused"
  expect options_in("match kw:\n  case {pattern}: return 1") == "incomplete"
}

test "a match may have any number of cases" {
  cases = List.filled_by(500, n => "    case 'c{n}': return 1\n").join("")
  expect options_of("def f(color='c7'):\n  match color:\n{cases}")
    == "color 'c7' by f, others refused"
}

test "a match is followed as an if is, in a helper and on a page" with scenarios {
  kit = `
    def tag(text="", color="black"):
        return f'<p style="color: {color}">{text}</p>'

    def link(href=""):
        return f'<a href="{href}">'

    def button(color=None):
        match color:
            case None | "":
                return tag(color="red")
            case _:
                return tag(color=color)
    `
  home = `
    from kit import link, tag

    for kind, opts in [("text", {"color": "red"}), ("link", {"href": "/"})]:
        match kind:
            case "text":
                tag(**opts)
            case "link":
                link(**opts)

    for kind, opts in [("text", {"colr": "red"}), ("link", {"href": "/"})]:
        match kind:
            case "link":
                link(**opts)
            case _:
                tag(**opts)
    `
  stdout = """
    tag (kit.py:1)
      OPTION  DEFAULT  USED BY
      color   'black'  tag
      text    ''       tag
      Any other name is refused.

    link (kit.py:4)
      OPTION  DEFAULT  USED BY
      href    ''       link
      Any other name is refused.

    button (kit.py:7)
      OPTION  DEFAULT  USED BY
      color   'red'    tag
      Any other name is refused.

    home.py:15: misspelled: tag has no option 'colr'. Did you mean 'color'?
    Checked 4 calls on 1 page, and found 1 problem.

    """
  expect run_among([("kit.py", kit), ("home.py", home)], "kit.py home.py")
    == CommandResult { exit_code: 1, stdout }
}
