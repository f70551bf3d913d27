#!/usr/bin/env python3
"""Runs the built program on a wide tree, and on the deepest that it can read."""
import json
from pathlib import Path

from harness import run, split_at_draft

MARKER = {"$remove": True}
MAX_LEVELS = 10_000


def edit(base, edited, *options, overlay=None):
    Path("base.json").write_text(base)
    Path("edited.json").write_text(edited)
    Path("overlay.json").unlink(missing_ok=True)
    if overlay:
        Path("overlay.json").write_text(overlay)
    return run("cp edited.json", *options)


def resume(start, mine, theirs, *options):
    Path("edited.json.start").write_text(start)
    return edit(theirs, mine, "--resume", "edited.json", "--no-edit", *options)


def nested(levels, innermost):
    return '{"a":' * (levels - 1) + innermost + "}" * (levels - 1)


# A third of the keys stay, a third change and a third are deleted.
numbers = range(300_000)
base = {f"k{n}": {"id": n, "list": [n, 0]} for n in numbers}
edited = {f"k{n}": {"id": n, "list": [0, n] if n % 3 else [n, 0]} for n in numbers if n % 3 < 2}
expected = {f"k{n}": MARKER if n % 3 == 2 else {"list": [0, n]} for n in numbers if n % 3}
result = edit(json.dumps(base), json.dumps(edited))
assert result.returncode == 0, result.stderr
assert json.loads(Path("overlay.json").read_text()) == expected
assert len(result.stdout.splitlines()) == len(expected)

preview = result.stdout + Path("overlay.json").read_text()
result = edit(json.dumps(base), json.dumps(edited), "--dry-run")
assert result.returncode == 0 and result.stdout == preview, result.stderr
assert not Path("overlay.json").exists()

# Somebody has since changed every id, which clashes with each deletion.
theirs = {key: {**value, "id": -1} for key, value in base.items()}
result = resume(json.dumps(base), json.dumps(edited), json.dumps(theirs))
assert result.returncode == 1, result.stderr
deleted = sorted(base.keys() - edited.keys())
assert [line.partition(":")[0] for line in result.stdout.splitlines()] == [f"! {k}" for k in deleted]

# An overlay that only repeats the base has each of its entries dropped, and named.
result = edit(json.dumps(base), json.dumps(base), overlay=json.dumps(base))
assert result.returncode == 0, result.stderr
named = [f"  {key}{below}" for key in sorted(base) for below in ("", ".id", ".list")]
count = "Dropping 900,000 overlay entries that had no effect."
assert result.stdout.splitlines() == ["No changes.", count, *named]

deepest = nested(MAX_LEVELS, '{"x":1,"y":1}')
result = edit(deepest, nested(MAX_LEVELS, '{"x":2,"y":1}'))
assert result.returncode == 0, result.stderr
assert "".join(Path("overlay.json").read_text().split()) == nested(MAX_LEVELS, '{"x":2}')

mine, theirs = nested(MAX_LEVELS, '{"x":2,"y":1}'), nested(MAX_LEVELS, '{"x":3,"y":3}')
result = resume(deepest, mine, theirs, "--mine", "a." * (MAX_LEVELS - 1) + "x")
assert result.returncode == 0, result.stderr
assert "".join(Path("overlay.json").read_text().split()) == nested(MAX_LEVELS, '{"x":2}')

result = edit(deepest, deepest, overlay=deepest)
assert result.returncode == 0, result.stderr
assert result.stdout.count("\n  ") == MAX_LEVELS + 1
assert result.stdout.endswith("\n  " + "a." * (MAX_LEVELS - 1) + "y\n")

# However long the path of a typed marker is, the message still ends with the draft.
result = edit(deepest, nested(MAX_LEVELS, json.dumps(MARKER)))
assert result.returncode == 1 and result.stdout == "", result.stderr
assert " at " + "a." * (MAX_LEVELS - 2) + "a, " in result.stderr, result.stderr
assert split_at_draft(result.stderr)[1].exists()

# A marker takes one more level than its key, so this overlay couldn't be read back.
result = edit(deepest, nested(MAX_LEVELS, '{"x":1}'))
assert result.returncode == 1 and "doesn't read back" in result.stderr, result.stderr
assert not Path("overlay.json").exists()

result = edit("{}", nested(MAX_LEVELS + 1, "{}"))
assert result.returncode == 1 and split_at_draft(result.stderr)[1].exists(), result.stderr
