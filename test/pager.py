#!/usr/bin/env python3
"""Changes the base while the built program waits for its summary to be read, as by `| less`."""
import json
from pathlib import Path

from harness import PATIENCE_SECONDS, draft_after, start

# The summary of this edit is far more than a pipe holds.
EDITED = json.dumps({"port": 1, **{f"k{n}": n for n in range(100_000)}})


def refused_draft(*options):
    Path("base.json").write_text('{"port": 1}')
    with start("cp edited.json", *options) as program:
        assert program.stdout.readline() == "+ k0: 0\n"
        Path("base.json").write_text('{"port": 2}')
        _, message = program.communicate(timeout=PATIENCE_SECONDS)

    assert program.returncode == 1, message
    draft = draft_after(message, "the base changed while you were editing")
    assert draft.read_text() == EDITED
    assert not Path("overlay.json").exists()
    return draft


Path("edited.json").write_text(EDITED)
first = refused_draft()
assert refused_draft("--resume", first, "--no-edit") == first
