#!/usr/bin/env python3
"""Runs the built program on a site far larger than a department's, and checks that it only reads."""
import os
import pathlib
import subprocess

from decorating import check_with_decorators

FAMILIES, LAYERS, PAGES, CALLS, DEEP = 100, 10, 500, 40, 60
site = pathlib.Path("site")


def write(name, lines):
    (site / name).parent.mkdir(parents=True, exist_ok=True)
    (site / name).write_text("".join(f"{line}\n" for line in lines))


def layers(name, count):
    """Each layer consumes one option of its own, and gives color a new default."""
    yield "open('ran', 'w')"
    yield f"def {name}_0(text='', color='black'): return f'{{text}} {{color}}'"
    for n in range(1, count):
        yield f"def {name}_{n}(**kw):"
        yield f"    kw.setdefault('color', 'shade{n}')"
        yield f"    return f\"{{kw.pop('own{n}', {n})}}\" + {name}_{n - 1}(**kw)"


write("kit/__init__.py", (f"from .family{n} import *" for n in range(FAMILIES)))
write("kit/deep.py", layers("deep", DEEP))
for n in range(FAMILIES):
    write(f"kit/family{n}.py", layers(f"f{n}", LAYERS))
for n in range(PAGES):
    calls = [f"kit.f{(n + at) % FAMILIES}_{LAYERS - 1}(text='Hi', own{1 + at % 9}={n})" for at in range(CALLS - 1)]
    write(f"pages/page{n}.py", ["import kit", "open('ran', 'w')", *calls, f"kit.f0_5(colr={n})"])

before = {path: path.read_bytes() for path in site.rglob("*") if path.is_file()}
run = subprocess.run([os.environ["PROGRAM"], "kit", "pages"], cwd=site, capture_output=True, text=True)
assert (run.returncode, run.stderr) == (1, ""), (run.returncode, run.stderr)
check_with_decorators(run, site)
assert before == {path: path.read_bytes() for path in site.rglob("*") if path.is_file()}, "the site was run or changed"

*lists, findings = run.stdout.split("\n\n")
assert len(lists) == FAMILIES * LAYERS + DEEP and "INCOMPLETE" not in run.stdout
deepest = [line.split() for line in lists[DEEP - 1].splitlines()]
assert ["color", f"'shade{DEEP - 1}'", "deep_0"] in deepest
assert all([f"own{n}", str(n), f"deep_{n}"] in deepest for n in range(1, DEEP))
assert findings.count("has no option 'colr'. Did you mean 'color'?") == PAGES
assert findings.endswith(f"Checked {PAGES * CALLS:,} calls on {PAGES} pages, and found {PAGES} problems.\n"), findings[-200:]
