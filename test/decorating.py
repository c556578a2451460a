"""Lets a script check that its report is the same once the functions have decorators of the usual shape."""
import difflib
import os
import pathlib
import random
import re
import subprocess
import tempfile

DECORATORS = """import functools, time
_TIMES = []
def _timed(fn):
    @functools.wraps(fn)
    def wrapper(*args, **kwargs):
        start = time.perf_counter()
        try:
            return fn(*args, **kwargs)
        finally:
            _TIMES.append((fn.__name__, time.perf_counter() - start))
    return wrapper
@_timed
def _measured(helper):
    def inner(*rest, **named):
        html = helper(*rest, **named)
        print(len(rest), len(html))
        return html
    return inner
"""
STACKS = [[], ["_timed"], ["_timed"], ["_measured"], ["_measured", "_timed"]]


def without_line_numbers(report):
    return re.sub(r"\.py:\d+", ".py", report).splitlines()


def check_with_decorators(run, site="."):
    """Repeats a run of the program on a copy of its site, in which most functions and methods are decorated."""
    draw = random.Random(1)

    def decorate(found):
        return "".join(f"{found[1]}@{name}\n" for name in draw.choice(STACKS)) + found[0]

    with tempfile.TemporaryDirectory() as folder:
        for path in sorted(pathlib.Path(site).rglob("*.py")):
            copy = folder / path.relative_to(site)
            os.makedirs(copy.parent, exist_ok=True)
            copy.write_text(DECORATORS + re.sub(r"^( *)(async )?def ", decorate, path.read_text(), flags=re.MULTILINE))
        again = subprocess.run(run.args, cwd=folder, capture_output=True, text=True)

    assert (again.returncode, again.stderr) == (run.returncode, run.stderr), (again.returncode, again.stderr)
    before, after = without_line_numbers(run.stdout), without_line_numbers(again.stdout)
    assert before == after, "\n".join(["decorators change the report:", *list(difflib.unified_diff(before, after))[:40]])
