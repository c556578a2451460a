"""Lets a script check that its report is the same once the functions have decorators of the usual shape."""
import difflib
import pathlib
import random
import re

from reports import Report

DECORATORS = """import functools, time
_TIMES = []
def _timed(fn):
    @functools.wraps(fn)
    def wrapper(*args, **kwargs):
        start = time.perf_counter()
        try:
            return fn(*args, **kwargs)
        finally:
            _TIMES.append((fn.__name__, time.perf_counter() - start))
    return wrapper
@_timed
def _measured(helper):
    def inner(*rest, **named):
        html = helper(*rest, **named)
        print(len(rest), len(html))
        return html
    return inner
"""
STACKS = [[], ["_timed"], ["_timed"], ["_measured"], ["_measured", "_timed"]]


def without_line_numbers(report):
    return re.sub(r"\.py:\d+", ".py", report).splitlines()


def check_with_decorators(report):
    """Repeats a run of the program on a copy of its site, in which most functions and methods are decorated."""
    draw = random.Random(1)

    def decorate(found):
        return "".join(f"{found[1]}@{name}\n" for name in draw.choice(STACKS)) + found[0]

    files = {
        name: DECORATORS + re.sub(r"^( *)(async )?def ", decorate, report.files[name], flags=re.MULTILINE)
        for name in sorted(report.files, key=pathlib.PurePath)
    }
    again = Report(files, *report.arguments, exit_codes=[report.exit_code])
    before, after = without_line_numbers(report.text), without_line_numbers(again.text)
    assert before == after, "\n".join(["decorators change the report:", *list(difflib.unified_diff(before, after))[:40]])
