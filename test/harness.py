"""What the Python scripts here share. Each runs in an empty folder, and edits base.json there."""
import os
import subprocess
from pathlib import Path

PATIENCE_SECONDS = 60


def command(*options, overlay="overlay.json"):
    return [os.environ["PROGRAM"], "base.json", "-o", overlay, *options]


def environment(editor):
    """Has the program use this editor, and keep its temporary files in the folder drafts."""
    os.makedirs("drafts", exist_ok=True)
    return {**os.environ, "VISUAL": editor, "TMPDIR": os.path.abspath("drafts")}


def start(editor, *options, overlay="overlay.json"):
    """Starts the program, with a pipe for its output and another for its messages."""
    return subprocess.Popen(
        command(*options, overlay=overlay),
        env=environment(editor),
        stdout=subprocess.PIPE,
        stderr=subprocess.PIPE,
        text=True,
    )


def run(editor, *options, overlay="overlay.json"):
    """Runs the program to its end."""
    return subprocess.run(
        command(*options, overlay=overlay),
        env=environment(editor),
        capture_output=True,
        text=True,
        timeout=PATIENCE_SECONDS,
    )


def split_at_draft(message):
    """Expects a message that ends by naming a draft. Returns the text before, and the draft."""
    before, found, path = message.partition("Use --resume to carry on. Your draft is kept in ")
    assert found, message
    return before, Path(path.removesuffix("\n"))


def draft_after(message, reason):
    """Expects the message of a run that failed for this reason, and returns its draft."""
    before, draft = split_at_draft(message)
    assert before == f"edit-tree: {reason}. ", message
    return draft
