"""Lets a script run the built program on files of its own, and say what went wrong."""
import collections
import os
import pathlib
import re
import subprocess
import sys
import tempfile
import textwrap


def indented(code):
    return textwrap.indent(code, "    ")


def report_on(files):
    """Returns the lists of each file in kit/ and what's said of each in pages/, by its name, without line numbers."""
    with tempfile.TemporaryDirectory() as folder:
        for name, code in files.items():
            path = pathlib.Path(folder, name)
            path.parent.mkdir(exist_ok=True)
            path.write_text(code + "\n")
        folders = sorted({name.partition("/")[0] for name in files})
        run = subprocess.run([os.environ["PROGRAM"], *folders], cwd=folder, capture_output=True, text=True)
    assert run.returncode in (0, 1, 2) and not run.stderr, (run.returncode, run.stderr)

    report = collections.defaultdict(list)
    for section in run.stdout.strip().split("\n\n"):
        if heading := re.match(r"\S+ \((kit/\w+\.py):\d+\)", section):
            report[heading[1]].append(re.sub(r" \(kit/\w+\.py:\d+\)", "", section))
        for page, finding in re.findall(r"^(pages/\w+\.py):\d+: (.*)", section, re.M):
            report[page].append(finding)
    return report


def rows_in(lists, option):
    """Returns the defaults and the users in each of an option's rows."""
    return [(default.split(" or "), users) for default, users in re.findall(rf"^  {option}  +(.*?)  +(\S.*)", "\n".join(lists), re.M)]


def finish(mistakes, count):
    print(*sorted(mistakes, key=len)[:5], f"{len(mistakes)} mistakes in {count} cases", sep="\n\n")
    sys.exit(1 if mistakes else 0)
