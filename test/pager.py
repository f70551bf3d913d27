#!/usr/bin/env python3
"""Changes the base while the built program waits for its summary to be read, as by `| less`."""
import json
import os
import subprocess
from pathlib import Path

# The summary of this edit is far more than a pipe holds.
EDITED = json.dumps({"port": 1, **{f"k{n}": n for n in range(100_000)}})


def refused_draft(*options):
    Path("base.json").write_text('{"port": 1}')
    with subprocess.Popen(
        [os.environ["PROGRAM"], "base.json", "-o", "overlay.json", *options],
        env={**os.environ, "VISUAL": "cp edited.json", "TMPDIR": os.getcwd()},
        stdout=subprocess.PIPE,
        stderr=subprocess.PIPE,
        text=True,
    ) as program:
        assert program.stdout.readline() == "+ k0: 0\n"
        Path("base.json").write_text('{"port": 2}')
        _, message = program.communicate(timeout=60)

    assert program.returncode == 1, message
    reason, _, draft = message.strip().partition(". Use --resume to carry on. Your draft is kept in ")
    assert reason == "edit-tree: the base changed while you were editing", message
    assert Path(draft).read_text() == EDITED
    assert not Path("overlay.json").exists()
    return draft


Path("edited.json").write_text(EDITED)
first = refused_draft()
assert refused_draft("--resume", first, "--no-edit") == first
