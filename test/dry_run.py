#!/usr/bin/env python3
"""Tries dry runs of the built program on real files, and with readers that stall or leave."""
import json
import os
import select
import signal
import subprocess
from pathlib import Path

# An overlay that's already right, so its summary is one line, and that's far more than a pipe holds.
OVERLAY = json.dumps({f"k{n}": n for n in range(100_000)})
KEPT = "Use --resume to carry on. Your draft is kept in "


def start(overlay="site/overlay.json", editor="true"):
    return subprocess.Popen(
        [os.environ["PROGRAM"], "base.json", "-o", overlay, "--dry-run"],
        env={**os.environ, "VISUAL": editor, "TMPDIR": os.path.abspath("drafts")},
        stdout=subprocess.PIPE,
        stderr=subprocess.PIPE,
        text=True,
    )


def identities():
    """Any change to a file, or to the names in a folder, moves its ctime."""
    return [(s.st_ino, s.st_ctime_ns) for s in map(os.stat, ["site", "site/overlay.json"])]


def start_printing():
    program = start()
    assert program.stdout.readline() == "No changes.\n"
    assert program.stdout.read(1) == "{"
    return program


def start_paused_after_summary():
    """Catches a run as it reads the files again. On a busy machine, that may take a few tries."""
    for _ in range(20):
        program = start()
        summary = os.read(program.stdout.fileno(), len("No changes.\n"))
        program.send_signal(signal.SIGSTOP)
        os.waitpid(program.pid, os.WUNTRACED)
        assert summary == b"No changes.\n"
        if not select.select([program.stdout], [], [], 0)[0]:
            return program
        program.kill()
        program.communicate()
    raise AssertionError("each run had already begun to print the overlay")


def expect_draft(program, code, reason):
    assert program.wait(timeout=60) == code, (program.returncode, program.stderr.read())
    message, _, draft = program.stderr.read().partition(KEPT)
    assert message == f"edit-tree: {reason}. ", message
    assert json.loads(Path(draft.removesuffix("\n")).read_text()) == json.loads(OVERLAY), draft


os.mkdir("drafts")
os.mkdir("site")
Path("base.json").write_text("{}")
Path("site/overlay.json").write_text(OVERLAY)
os.chmod("site/overlay.json", 0o444)
before = identities()

# A read-only overlay is printed, and with nothing changed, no temporary file is left.
with start() as program:
    assert program.communicate(timeout=60) == (
        f"No changes.\n{OVERLAY}\n",
        "Would write site/overlay.json.\n",
    )
assert program.returncode == 0 and os.listdir("drafts") == []

# A missing folder isn't made, and what was typed is kept.
Path("edited.json").write_text('{"a": 1}')
with start("new/overlay.json", "cp edited.json") as program:
    output, message = program.communicate(timeout=60)
assert program.returncode == 0 and output == '+ a: 1\n{\n  "a": 1\n}\n', message
draft = message.removeprefix(f"Would write new/overlay.json.\n{KEPT}").strip()
assert Path(draft).read_text() == '{"a": 1}' and not Path("new").exists()

# The reader leaves partway through the overlay, as `| head` does.
with start_printing() as program:
    program.stdout.close()
    expect_draft(program, 1, "can't show the overlay: standard output: it's closed")

# It stalls there, as `| less` does, and the command is asked to stop.
with start_printing() as program:
    program.terminate()
    expect_draft(program, -signal.SIGTERM, "stopped by a signal")

# A signal that comes before a real run would write leaves the overlay unprinted.
with start_paused_after_summary() as program:
    program.terminate()
    program.send_signal(signal.SIGCONT)
    assert program.stdout.read() == ""
    expect_draft(program, -signal.SIGTERM, "stopped by a signal")

assert identities() == before
