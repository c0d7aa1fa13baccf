"""What the scripts share: the built program, running on a terminal of its own."""
import fcntl
import os
import pty
import select
import struct
import subprocess
import termios
import time

PATIENCE_SECONDS = 120


class Editor:
    """A session of 80 by 24, on a folder's words.tsv and forms.tsv. Use it in a `with`."""

    def __init__(self, folder="."):
        self.terminal, self.child_end = pty.openpty()
        fcntl.ioctl(self.child_end, termios.TIOCSWINSZ, struct.pack("HHHH", 24, 80, 0, 0))
        self.process = subprocess.Popen(
            [os.environ["PROGRAM"], "words.tsv", "forms.tsv"],
            cwd=folder,
            stdin=self.child_end,
            stdout=self.child_end,
            stderr=subprocess.PIPE,
        )

    def __enter__(self):
        return self

    def __exit__(self, *_):
        self.process.kill()

    def type(self, keys):
        os.write(self.terminal, keys.encode())

    def press(self, keys, expected):
        """Types the keys, and returns how many seconds it took for the text to be drawn."""
        started, output = time.monotonic(), b""
        self.type(keys)
        while expected.encode() not in output:
            ready = select.select([self.terminal], [], [], PATIENCE_SECONDS)[0]
            assert ready, f"it didn't show {expected}"
            output += os.read(self.terminal, 1 << 16)
        seconds = time.monotonic() - started
        print(f"{keys!r}: {seconds:.2f} s")
        return seconds

    def wait_for_start(self):
        self.press("", "quit")

    def signal_during(self, keys, kind):
        """Sends the signal once the program has read the keys and begun their command."""
        self.type(keys)
        while struct.unpack("i", fcntl.ioctl(self.child_end, termios.FIONREAD, bytes(4)))[0]:
            time.sleep(0.01)
        time.sleep(0.5)
        self.process.send_signal(kind)

    def ending(self):
        """Waits for the program to end. Returns its exit code, and the lines on standard error."""
        deadline = time.monotonic() + PATIENCE_SECONDS
        while self.process.poll() is None:
            assert time.monotonic() < deadline, "it didn't end"
            # It can't end while the terminal's buffer is full.
            if select.select([self.terminal], [], [], 0.1)[0]:
                os.read(self.terminal, 1 << 16)
        return self.process.returncode, self.process.stderr.read().decode().splitlines()
