#!/usr/bin/env python3
"""Runs the built program on a site far larger than a department's, and checks that it only reads."""
from decorating import check_with_decorators
from reports import Report

FAMILIES, LAYERS, PAGES, CALLS, DEEP = 100, 10, 500, 40, 60
site = {}


def write(name, lines):
    site[name] = "".join(f"{line}\n" for line in lines)


def layers(name, count):
    """Each layer consumes one option of its own, and gives color a new default."""
    yield "open('ran', 'w')"
    yield f"def {name}_0(text='', color='black'): return f'{{text}} {{color}}'"
    for n in range(1, count):
        yield f"def {name}_{n}(**kw):"
        yield f"    kw.setdefault('color', 'shade{n}')"
        yield f"    return f\"{{kw.pop('own{n}', {n})}}\" + {name}_{n - 1}(**kw)"


write("kit/__init__.py", (f"from .family{n} import *" for n in range(FAMILIES)))
write("kit/deep.py", layers("deep", DEEP))
for n in range(FAMILIES):
    write(f"kit/family{n}.py", layers(f"f{n}", LAYERS))
for n in range(PAGES):
    calls = [f"kit.f{(n + at) % FAMILIES}_{LAYERS - 1}(text='Hi', own{1 + at % 9}={n})" for at in range(CALLS - 1)]
    write(f"pages/page{n}.py", ["import kit", "open('ran', 'w')", *calls, f"kit.f0_5(colr={n})"])

report = Report(site, "kit", "pages", exit_codes=[1])  # It would notice a file named `ran`.
check_with_decorators(report)

assert len(report.lists) == FAMILIES * LAYERS + DEEP and not any(each.is_incomplete for each in report.lists)
deepest = report.lists[DEEP - 1].rows
assert ("color", [f"'shade{DEEP - 1}'"], "deep_0") in deepest
assert all((f"own{n}", [str(n)], f"deep_{n}") in deepest for n in range(1, DEEP))
assert sum(each.text.endswith("has no option 'colr'. Did you mean 'color'?") for each in report.findings) == PAGES
assert report.total == f"Checked {PAGES * CALLS:,} calls on {PAGES} pages, and found {PAGES} problems.", report.total
