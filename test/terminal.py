#!/usr/bin/env python3
"""Runs the built program on a real terminal, with an editor that uses it as vi does."""
import json
import os
import pty
import select
import signal
import sys
from pathlib import Path

from harness import PATIENCE_SECONDS, command, environment, split_at_draft

CTRL_C = b"\x03"

# Saves an edit, and then does what the next key says. Opening /dev/tty takes a controlling
# terminal, and only its foreground job may change its mode and read from it.
EDITOR = """
import os, signal, sys, termios, tty
assert all(os.isatty(stream) for stream in (0, 1, 2))
os.close(os.open("/dev/tty", os.O_RDWR))
assert os.tcgetpgrp(0) == os.getpgrp()
on_ctrl_c, path = sys.argv[1:]
signal.signal(signal.SIGINT, signal.SIG_DFL if on_ctrl_c == "dies"
              else lambda *_: os.write(1, b"[interrupted]"))
mode = termios.tcgetattr(0)
tty.setcbreak(0)
with open(path, "w") as file:
    file.write('{"a": 2}')
os.write(1, b"[saved]")
assert os.read(0, 1) == b"q"
termios.tcsetattr(0, termios.TCSADRAIN, mode)
"""


class Session:
    """One run of the program, which has got as far as the editor's first save."""

    def __init__(self, on_ctrl_c="carries-on", options=(), output=None):
        Path("overlay.json").unlink(missing_ok=True)
        self.screen = ""
        self.pid, self.terminal = pty.fork()
        if self.pid == 0:
            # A script that's run in the background or by nohup starts with some of these ignored.
            for kind in (signal.SIGINT, signal.SIGTERM, signal.SIGHUP):
                signal.signal(kind, signal.SIG_DFL)
            if output:
                os.dup2(output.fileno(), 1)
            editor = f"{sys.executable} editor.py {on_ctrl_c}"
            arguments = command(*options)
            os.execve(arguments[0], arguments, environment(editor))
        self.wait_for("[saved]")

    def read_more(self):
        """Returns false once nothing has the terminal open."""
        assert select.select([self.terminal], [], [], PATIENCE_SECONDS)[0], self.screen
        try:
            output = os.read(self.terminal, 4096)
        except OSError:
            return False
        self.screen += output.decode()
        return bool(output)

    def wait_for(self, text):
        while text not in self.screen:
            assert self.read_more(), f"expected {text}: {self.screen}"

    def press(self, key):
        os.write(self.terminal, key)

    def exit_code(self):
        """A negative code is the signal that ended the program."""
        return os.waitstatus_to_exitcode(os.waitpid(self.pid, 0)[1])

    def finish(self):
        while self.read_more():
            pass
        code = self.exit_code()
        os.close(self.terminal)
        return code

    def expect_written(self):
        assert self.finish() == 0, self.screen
        assert self.screen.endswith("~ a: 1 -> 2\r\nWrote overlay.json.\r\n"), self.screen
        assert json.loads(Path("overlay.json").read_text()) == {"a": 2}
        assert os.listdir("drafts") == []

    def expect_draft(self, code, preceded_by):
        assert self.finish() == code, self.screen
        before, draft = split_at_draft(self.screen.strip())
        assert before.endswith(preceded_by), self.screen
        expect_only_draft(draft)


def expect_only_draft(draft):
    assert draft.read_text() == '{"a": 2}'
    start = Path(f"{draft}.start")
    assert json.loads(start.read_text()) == {"a": 1}
    assert not Path("overlay.json").exists()
    draft.unlink()
    start.unlink()
    if draft.parent.name != "drafts":
        draft.parent.rmdir()
    assert os.listdir("drafts") == []


Path("editor.py").write_text(EDITOR)
Path("base.json").write_text('{"a": 1}')

# The editor has the screen and the keyboard.
session = Session()
session.press(b"q")
session.expect_written()

# It still has them when a preview is saved, which then holds only what the command printed.
with open("preview.txt", "w") as preview:
    session = Session(options=["--dry-run"], output=preview)
session.press(b"q")
session.expect_draft(0, "Would write overlay.json.\r\n")
assert Path("preview.txt").read_text() == '~ a: 1 -> 2\n{\n  "a": 2\n}\n'

# The same goes for a real run into a pipe.
reader, writer = os.pipe()
with open(writer, "w") as pipe:
    session = Session(output=pipe)
session.press(b"q")
assert session.finish() == 0 and session.screen == "[saved]Wrote overlay.json.\r\n", session.screen
with open(reader) as pipe:
    assert pipe.read() == "~ a: 1 -> 2\n"

# Ctrl-C is the editor's to handle, and doesn't stop the command.
session = Session()
session.press(CTRL_C)
session.wait_for("[interrupted]")
session.press(b"q")
session.expect_written()

# If Ctrl-C ends the editor, what it had saved is kept.
session = Session(on_ctrl_c="dies")
session.press(CTRL_C)
session.expect_draft(1, "edit-tree: the editor was killed by signal 2. ")

# A signal to the command stops the editor, and the command says where the draft is.
for kind in (signal.SIGTERM, signal.SIGHUP):
    session = Session()
    os.kill(session.pid, kind)
    session.expect_draft(-kind, "edit-tree: the editor was stopped. ")

# If the terminal is closed, there's nowhere to say it, but the draft is still kept.
session = Session()
os.close(session.terminal)
assert session.exit_code() == -signal.SIGHUP
expect_only_draft(*Path("drafts").rglob("*draft*.json"))
