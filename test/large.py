#!/usr/bin/env python3
"""Runs the built program on a dictionary of 200,000 words, and checks its export.

It also checks what it reports when a change to very many words can't be saved, and that sheets
with a row for nearly every word are quick enough.
"""
import fcntl
import os
import pty
import random
import select
import struct
import subprocess
import termios
import time

WORDS = 200_000
STEMS = 20_000
TABLE_LINES = 1_000_000
LONGEST = 60  # parts, which is several times as many as any real word has
SHEET_SECONDS = 10  # to open a sheet, or to approve it


def write_inputs():
    """Returns the words as lists of parts. A few stems are far commoner than the rest."""
    rng = random.Random(1)

    def part():
        return f"þó{int(STEMS ** rng.random())}{rng.choice(['', 'a', 's', 'ar'])}"

    cuts = {tuple(part() for _ in range(LONGEST)): None}
    while len(cuts) < WORDS:
        size = rng.choice([2, 2, 2, 2, 3, 3, 3, 4, 4, 5, 6, 8])
        cuts[tuple(part() for _ in range(size))] = None
    with open("words.tsv", "w", encoding="utf-8") as file:
        file.writelines("+".join(cut) + "\n" for cut in cuts)
    with open("forms.tsv", "w", encoding="utf-8") as file:
        for stem in range(TABLE_LINES // 4):
            file.writelines(f"þó{stem}{ending}\tþó{stem}\n" for ending in ["a", "s", "ar", "um"])
    return list(cuts)


def press(terminal, keys, expected):
    """Types the keys, and returns how many seconds it took for the text to be drawn."""
    started, output = time.monotonic(), b""
    os.write(terminal, keys.encode())
    while expected.encode() not in output:
        assert select.select([terminal], [], [], 120)[0], f"it didn't show {expected}"
        output += os.read(terminal, 1 << 16)
    seconds = time.monotonic() - started
    print(f"{keys!r}: {seconds:.2f} s")
    return seconds


def run_session(work):
    """Starts the editor, calls `work` with its terminal, and quits. Returns (exit code, stderr)."""
    terminal, child_end = pty.openpty()
    fcntl.ioctl(child_end, termios.TIOCSWINSZ, struct.pack("HHHH", 24, 80, 0, 0))
    command = [os.environ["PROGRAM"], "words.tsv", "forms.tsv"]
    editor = subprocess.Popen(command, stdin=child_end, stdout=child_end, stderr=subprocess.PIPE)
    try:
        press(terminal, "", "quit")
        work(terminal)
        os.write(terminal, b"q")
        while editor.poll() is None:
            if select.select([terminal], [], [], 0.1)[0]:
                os.read(terminal, 1 << 16)
        return editor.returncode, editor.stderr.read().decode()
    finally:
        editor.kill()


def fail_to_save(terminal):
    with open("approved.tsv", "a", encoding="utf-8") as file:
        file.write("x\tx\n")
    press(terminal, "A", "Not saved: changes to")
    press(terminal, "\r", "Proposals")


def approve_and_export(terminal):
    press(terminal, "A", "two parts.")
    assert press(terminal, "b", "Clear words") < SHEET_SECONDS
    assert press(terminal, "\r", "from the sheet.") < SHEET_SECONDS
    press(terminal, "u", "Undone")
    press(terminal, "\r\x1b[B\r", "Approved [")
    press(terminal, "u", "Undone")
    press(terminal, "\x1b[F\r", "Proposals")
    press(terminal, "\x1b[B\r", "Approved [")
    press(terminal, "e", "Exported")


def settle_and_correct(terminal):
    press(terminal, "\r12\r", "Approved [")
    assert press(terminal, "b", "Clear words") < SHEET_SECONDS
    assert press(terminal, "\x1b[F", f"orð{WORDS - 1}]") < 1
    assert press(terminal, "\r", "from the sheet.") < SHEET_SECONDS
    press(terminal, "\x1b[C" * 3 + "\r", "Proposals")
    press(terminal, "121\r", "Approved [")
    assert press(terminal, "c", "Regrouped") < SHEET_SECONDS
    assert press(terminal, "\x1b[F", f"orð{WORDS - 1}]") < 1
    assert press(terminal, "a\r", "from the sheet.") < SHEET_SECONDS


def check_largest_sheets():
    """Every word holds the first, so all are clear once that's approved, and all follow it."""
    numbers = range(1, WORDS)
    with open("words.tsv", "w", encoding="utf-8") as file:
        file.write("barna+bóka+safn\n")
        file.writelines(f"barna+bóka+safn+orð{n}\n" for n in numbers)
    os.remove("approved.tsv")
    assert run_session(settle_and_correct) == (0, "")
    with open("approved.tsv", encoding="utf-8") as file:
        groupings = [line.rstrip("\n").split("\t")[1] for line in file]
    corrected = "[barna [bóka safn]]"
    assert groupings == [corrected] + [f"[{corrected} orð{n}]" for n in numbers]


def main():
    cuts = write_inputs()
    short = ["".join(cut) for cut in cuts if len(cut) == 2]
    exit_code, report = run_session(fail_to_save)
    reason, *unsaved = report.splitlines()
    assert exit_code == 1 and "has changed on disk" in reason
    assert unsaved == short[:20] + [f"and {len(short) - 20} more"]

    os.remove("approved.tsv")
    assert run_session(approve_and_export) == (0, "")
    with open("bracketed.tsv", encoding="utf-8") as file:
        rows = [line.rstrip("\n").split("\t") for line in file]
    assert len(rows) == len(cuts)
    for cut, (spelling, grouping, standing) in zip(cuts, rows):
        assert spelling == "".join(cut)
        assert grouping.replace("[", "").replace("]", "").split() == list(cut)
        assert (standing == "approved") == (len(cut) in (2, LONGEST))
        assert grouping.count("[") == (0 if standing in ("tied", "open") else len(cut) - 1)

    check_largest_sheets()


main()
