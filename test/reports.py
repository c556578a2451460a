"""Lets a script write Python code, run the built program on it, read the report and say what went wrong."""
import collections
import os
import pathlib
import re
import subprocess
import sys
import tempfile
import textwrap

Row = collections.namedtuple("Row", "option defaults users")
Finding = collections.namedtuple("Finding", "page line kind text")  # The text begins with the kind, such as "misspelled".


def indented(code):
    return textwrap.indent(code, "    ")


def definition(heading, lines):
    return heading + "".join(f"\n    {line}" for line in lines) + "\n"


def function(name, parameters, lines):
    return definition(f"def {name}({parameters}):", filter(None, lines))


def with_default(heading, default, body):
    """Returns a definition whose heading has the default in place of D."""
    return definition(re.sub(r"\bD\b", default, heading), body.splitlines())


def rows_in(text):
    found = re.findall(r"^  (?!OPTION )(\w+)  +(.*?)  +(\S.*)", text, re.M)
    return [Row(option, default.split(" or "), users) for option, default, users in found]


class Listing:
    """One helper's list."""

    def __init__(self, text):
        self.text = text
        self.name, self.file, mark = re.match(r"(\S+) \((\S+):\d+\)(.*)", text).groups()
        self.is_incomplete = mark == " INCOMPLETE"
        self.rows = rows_in(text)

    def rows_of(self, option):
        return [row for row in self.rows if row.option == option]

    def names_after(self, label):
        """Returns the names in a line such as `Refused: a, b`."""
        return [name for line in re.findall(rf"^  {label}: (.*)", self.text, re.M) for name in line.split(", ")]


class Report:
    """One run of the program among these files. It has to print no error, and leave the folder as it was."""

    def __init__(self, files, *arguments, exit_codes):
        self.files, self.arguments = files, arguments
        with tempfile.TemporaryDirectory() as folder:
            written = {pathlib.Path(folder, name): code.encode() for name, code in files.items()}
            for path, code in written.items():
                path.parent.mkdir(exist_ok=True)
                path.write_bytes(code)
            run = subprocess.run([os.environ["PROGRAM"], *arguments], cwd=folder, capture_output=True, text=True)
            after = {path: path.read_bytes() for path in pathlib.Path(folder).rglob("*") if path.is_file()}
        assert run.returncode in exit_codes and not run.stderr, (run.returncode, run.stderr, run.stdout[-500:])
        assert after == written, "the files were run or changed"

        self.exit_code, self.text = run.returncode, run.stdout
        sections = run.stdout.strip().split("\n\n")
        *said, self.total = sections.pop().splitlines() if arguments[1:] else [None]
        self.lists = [Listing(each) for each in sections]
        self.by_name = {each.name: each for each in self.lists}
        parts = (re.fullmatch(r"(\S+):(\d+): (([a-z ]+): .*)", each).groups() for each in said)
        self.findings = [Finding(page, int(line), kind, text) for page, line, text, kind in parts]


def report_on(files):
    """Returns the lists of each file in kit/ and what's said of each in pages/, by its name, without line numbers."""
    folders = sorted({name.partition("/")[0] for name in files})
    report = Report({name: code + "\n" for name, code in files.items()}, *folders, exit_codes=[0, 1, 2])
    by_file = collections.defaultdict(list)
    for each in report.lists:
        by_file[each.file].append(re.sub(r" \(kit/\w+\.py:\d+\)", "", each.text))
    for each in report.findings:
        by_file[each.page].append(each.text)
    return by_file


def finish(mistakes, count=None):
    print(*sorted(mistakes, key=len)[:5], f"{len(mistakes)} mistakes" + (f" in {count} cases" if count else ""), sep="\n\n")
    sys.exit(1 if mistakes else 0)
