#!/usr/bin/env python3
"""Stops the built program once the editor has closed, when it alone has the edit."""
import json
import select
import signal
import time
from glob import glob
from pathlib import Path

from harness import PATIENCE_SECONDS, draft_after, start

# This takes a while to check, and its summary is far more than a pipe holds. Nobody reads that
# pipe, so however fast the program is, it can't write the overlay before the signals come.
EDITED = json.dumps({f"k{n}": {"id": n} for n in range(200_000)})


def wait_until(condition):
    deadline = time.monotonic() + PATIENCE_SECONDS
    while not condition():
        assert time.monotonic() < deadline
        time.sleep(0.01)


def editor_file_is_gone(_program):
    return Path("closed").exists() and not glob("drafts/*/*")


def summary_has_begun(program):
    return select.select([program.stdout], [], [], 0)[0]


def start_edit():
    Path("closed").unlink(missing_ok=True)
    return start("sh editor.sh")


def expect_draft(kind, is_time):
    with start_edit() as program:
        wait_until(lambda: is_time(program))

        # People press Ctrl-C again if nothing happens at once.
        program.send_signal(kind)
        time.sleep(0.3)
        program.send_signal(kind)
        code = program.wait(PATIENCE_SECONDS)
        message = program.stderr.read()

    assert code == -kind, (code, message)
    draft = draft_after(message, "stopped by a signal")
    assert draft.read_text() == EDITED
    assert Path(f"{draft}.start").read_text() == "{}\n"
    assert not Path("overlay.json").exists()
    draft.unlink()
    Path(f"{draft}.start").unlink()


Path("base.json").write_text("{}")
Path("edited.json").write_text(EDITED)
Path("editor.sh").write_text('cp edited.json "$1" && touch closed')

for moment in (editor_file_is_gone, summary_has_begun):
    for stop in (signal.SIGINT, signal.SIGTERM):
        expect_draft(stop, moment)

# Nothing can be said after this signal, which is also how Linux ends a run that's out of memory.
with start_edit() as killed:
    wait_until(lambda: summary_has_begun(killed))
    killed.kill()

assert [draft.read_text() == EDITED for draft in Path("drafts").glob("*draft*.json")] == [True]
assert [file.read_text() for file in Path("drafts").glob("*draft*.json.start")] == ["{}\n"]
assert not Path("overlay.json").exists()
