// These tests run the real main on a simulated machine.
import server/scenarios { CommandResult, run_command }

const example: [(Str, [u8])] = embed "../example/"

const lists = """
  button (kit/buttons.py:6)
    OPTION  DEFAULT     USED BY
    colour  'blue'      tag (kit/html.py:1) as color
    label   (required)  tag (kit/html.py:1) as text
    Swallowed, with no effect: color, legacy
    Already supplied by a wrapper: text
    Any other name is refused.

  feed (kit/buttons.py:12) INCOMPLETE
    OPTION   DEFAULT  USED BY
    timeout  5        unknown code (requests.get)
    There may be more options, as they reach unknown code: requests.get

  tag (kit/html.py:1)
    OPTION  DEFAULT  USED BY
    color   'black'  tag
    text    ''       tag
    Any other name is refused.


  """

fn with_site(scene: fn()) {
  scenarios.run(main, autostart: false, () => {
    for (name, code) in example { scenarios.write_file(name, code) }
    for name in ["kit/notes.txt", "kit/.old/buttons.py", "empty/notes.txt"] {
      scenarios.write_file(name, "not Python")
    }

    scene()
  })
}

test "each helper's options are listed" with scenarios {
  with_site(() => {
    expect run_command(each("kit", "kit/", "./kit")) == CommandResult { stdout: lists }
  })
}

test "a file that isn't Python is reported, and its helpers become unknown code" with scenarios {
  with_site(() => {
    scenarios.write_file("kit/html.py", "\ndef tag(:")
    result = run_command("kit")
    expect result.exit_code == 2
      and result.stderr == "hidden-options: kit/html.py:2: invalid syntax\n"
    expect result.stdout.starts_with("button (kit/buttons.py:6) INCOMPLETE\n")
  })
}

test "a wrong command line exits with 2" with scenarios {
  with_site(() => {
    expect run_command("nowhere")
      == CommandResult { exit_code: 2, stderr: "hidden-options: nowhere: no such file or folder\n" }
    expect run_command("empty") == CommandResult {
      exit_code: 2,
      stderr: "hidden-options: empty: there are no Python files here\n",
    }

    expect run_command("").exit_code == 2
  })
}
