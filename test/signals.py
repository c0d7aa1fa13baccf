#!/usr/bin/env python3
"""Sends the built program a signal while it's busy, and checks that it reports the unsaved word.

A simulated machine can't show this, since its clock stands still during a computation.
"""
import concurrent.futures
import contextlib
import pathlib
import signal
import tempfile

from terminal import Editor

LONG_WORDS = 1000
PARTS = 100  # Ranking that many words of this length takes about ten seconds.
REASON = (
    "brackets: Not saved: the approvals file has changed on disk. Quit and start again to load it."
)


@contextlib.contextmanager
def unsaved_session():
    """An editor and its own folder, in which the approval of xy couldn't be saved."""
    folder = pathlib.Path(tempfile.mkdtemp(dir="."))
    stem = "+".join(f"p{n}" for n in range(PARTS - 1))
    long_words = "".join(f"{stem}+w{n}\n" for n in range(LONG_WORDS))
    (folder / "words.tsv").write_text("x+y\np0+p1\n" + long_words)
    (folder / "forms.tsv").write_text("")
    with Editor(folder) as editor:
        editor.wait_for_start()
        (folder / "approved.tsv").write_text("z\tz\n")
        editor.press("a", "changes to 1 word")
        yield editor, folder


def check_export():
    with unsaved_session() as (editor, folder):
        editor.signal_during("e", signal.SIGTERM)
        ending = editor.ending()
    assert ending == (-signal.SIGTERM, [REASON, "xy"]), ending
    export = folder / "bracketed.tsv"
    assert not export.exists() or export.read_text().count("\n") == 2 + LONG_WORDS


def check_approval(kind, can_be_saved):
    """Approving p0p1 has every long word ranked again. It ends as it would with no signal."""
    with unsaved_session() as (editor, folder):
        approvals = folder / "approved.tsv"
        if can_be_saved:
            approvals.write_text("")
        editor.signal_during("\x1b[Ba", kind)
        ending = editor.ending()
    assert ending == (-kind, [REASON, "xy"] + ([] if can_be_saved else ["p0p1"])), ending
    assert approvals.read_text() == ("p0p1\t[p0 p1]\n" if can_be_saved else "z\tz\n")


with concurrent.futures.ThreadPoolExecutor() as pool:
    for check in [
        pool.submit(check_export),
        pool.submit(check_approval, signal.SIGTERM, can_be_saved=False),
        pool.submit(check_approval, signal.SIGHUP, can_be_saved=True),
    ]:
        check.result()
