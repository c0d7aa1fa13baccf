#!/usr/bin/env python3
"""Sends the built program a signal while it's busy, and checks that it reports the unsaved word.

A simulated machine can't show this, since its clock stands still during a computation.
"""
import concurrent.futures
import fcntl
import os
import pathlib
import pty
import select
import signal
import struct
import subprocess
import tempfile
import termios
import time

LONG_WORDS = 1000
PARTS = 100  # Ranking that many words of this length takes about ten seconds.
REASON = (
    "brackets: Not saved: the approvals file has changed on disk. Quit and start again to load it."
)


class Editor:
    """A session in a folder of its own, in which the approval of xy couldn't be saved."""

    def __init__(self):
        self.folder = pathlib.Path(tempfile.mkdtemp(dir="."))
        stem = "+".join(f"p{n}" for n in range(PARTS - 1))
        long_words = "".join(f"{stem}+w{n}\n" for n in range(LONG_WORDS))
        (self.folder / "words.tsv").write_text("x+y\np0+p1\n" + long_words)
        (self.folder / "forms.tsv").write_text("")
        self.terminal, self.child_end = pty.openpty()
        fcntl.ioctl(self.child_end, termios.TIOCSWINSZ, struct.pack("HHHH", 24, 80, 0, 0))
        command = [os.environ["PROGRAM"], "words.tsv", "forms.tsv"]
        self.process = subprocess.Popen(
            command,
            cwd=self.folder,
            stdin=self.child_end,
            stdout=self.child_end,
            stderr=subprocess.PIPE,
        )
        self.press("", "quit")
        (self.folder / "approved.tsv").write_text("z\tz\n")
        self.press("a", "changes to 1 word")

    def press(self, keys, expected):
        os.write(self.terminal, keys.encode())
        output = b""
        while expected.encode() not in output:
            assert select.select([self.terminal], [], [], 120)[0], f"it didn't show {expected}"
            output += os.read(self.terminal, 1 << 16)

    def signal_during(self, keys, kind):
        os.write(self.terminal, keys.encode())
        while struct.unpack("i", fcntl.ioctl(self.child_end, termios.FIONREAD, bytes(4)))[0]:
            time.sleep(0.01)
        time.sleep(0.5)
        self.process.send_signal(kind)

    def ending(self):
        """Returns the exit code, and the lines on standard error."""
        try:
            report = self.process.communicate(timeout=120)[1]
            return self.process.returncode, report.decode().splitlines()
        finally:
            self.process.kill()


def check_export():
    editor = Editor()
    editor.signal_during("e", signal.SIGTERM)
    ending = editor.ending()
    assert ending == (-signal.SIGTERM, [REASON, "xy"]), ending
    export = editor.folder / "bracketed.tsv"
    assert not export.exists() or export.read_text().count("\n") == 2 + LONG_WORDS


def check_approval(kind, can_be_saved):
    """Approving p0p1 has every long word ranked again. It ends as it would with no signal."""
    editor = Editor()
    approvals = editor.folder / "approved.tsv"
    if can_be_saved:
        approvals.write_text("")
    editor.signal_during("\x1b[Ba", kind)
    ending = editor.ending()
    assert ending == (-kind, [REASON, "xy"] + ([] if can_be_saved else ["p0p1"])), ending
    assert approvals.read_text() == ("p0p1\t[p0 p1]\n" if can_be_saved else "z\tz\n")


with concurrent.futures.ThreadPoolExecutor() as pool:
    for check in [
        pool.submit(check_export),
        pool.submit(check_approval, signal.SIGTERM, can_be_saved=False),
        pool.submit(check_approval, signal.SIGHUP, can_be_saved=True),
    ]:
        check.result()
