#!/usr/bin/env python3
"""Tries dry runs of the built program on real files, and with readers that stall or leave."""
import json
import os
import select
import signal
from pathlib import Path

from harness import PATIENCE_SECONDS, draft_after, run, split_at_draft, start

# An overlay that's already right, so its summary is one line, and that's far more than a pipe holds.
OVERLAY = json.dumps({f"k{n}": n for n in range(100_000)})


def identities():
    """Any change to a file, or to the names in a folder, moves its ctime."""
    return [(s.st_ino, s.st_ctime_ns) for s in map(os.stat, ["site", "site/overlay.json"])]


def start_dry_run():
    return start("true", "--dry-run", overlay="site/overlay.json")


def start_printing():
    program = start_dry_run()
    assert program.stdout.readline() == "No changes.\n"
    assert program.stdout.read(1) == "{"
    return program


def start_paused_after_summary():
    """Catches a run as it reads the files again. On a busy machine, that may take a few tries."""
    for _ in range(20):
        program = start_dry_run()
        summary = os.read(program.stdout.fileno(), len("No changes.\n"))
        program.send_signal(signal.SIGSTOP)
        os.waitpid(program.pid, os.WUNTRACED)
        assert summary == b"No changes.\n"
        if not select.select([program.stdout], [], [], 0)[0]:
            return program
        program.kill()
        program.communicate()
    raise AssertionError("each run had already begun to print the overlay")


def expect_draft(program, code, reason):
    assert program.wait(PATIENCE_SECONDS) == code, (program.returncode, program.stderr.read())
    draft = draft_after(program.stderr.read(), reason)
    assert json.loads(draft.read_text()) == json.loads(OVERLAY), draft


os.mkdir("site")
Path("base.json").write_text("{}")
Path("site/overlay.json").write_text(OVERLAY)
os.chmod("site/overlay.json", 0o444)
before = identities()

# A read-only overlay is printed, and with nothing changed, no temporary file is left.
with start_dry_run() as program:
    assert program.communicate(timeout=PATIENCE_SECONDS) == (
        f"No changes.\n{OVERLAY}\n",
        "Would write site/overlay.json.\n",
    )
assert program.returncode == 0 and os.listdir("drafts") == []

# A missing folder isn't made, and what was typed is kept.
Path("edited.json").write_text('{"a": 1}')
result = run("cp edited.json", "--dry-run", overlay="new/overlay.json")
assert result.returncode == 0 and result.stdout == '+ a: 1\n{\n  "a": 1\n}\n', result.stderr
message, draft = split_at_draft(result.stderr)
assert message == "Would write new/overlay.json.\n", message
assert draft.read_text() == '{"a": 1}' and not Path("new").exists()

# The reader leaves partway through the overlay, as `| head` does.
with start_printing() as program:
    program.stdout.close()
    expect_draft(program, 1, "can't show the overlay: standard output: it's closed")

# It stalls there, as `| less` does, and the command is asked to stop.
with start_printing() as program:
    program.terminate()
    expect_draft(program, -signal.SIGTERM, "stopped by a signal")

# A signal that comes before a real run would write leaves the overlay unprinted.
with start_paused_after_summary() as program:
    program.terminate()
    program.send_signal(signal.SIGCONT)
    assert program.stdout.read() == ""
    expect_draft(program, -signal.SIGTERM, "stopped by a signal")

assert identities() == before
