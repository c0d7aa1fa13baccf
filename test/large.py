#!/usr/bin/env python3
"""Runs the built program on a dictionary of 200,000 words, and checks its export.

It also checks what it reports when a change to very many words can't be saved, and that sheets
with a row for nearly every word are quick enough, as is an export whose words are all tied.
"""
import collections
import os
import random

from terminal import Editor

WORDS = 200_000
STEMS = 20_000
TABLE_LINES = 1_000_000
LONGEST = 60  # parts, which is several times as many as any real word has
SHEET_SECONDS = 10  # to open a sheet, or to approve it
EXPORT_SECONDS = 10


def write_inputs():
    """Returns the words as lists of parts. A few stems are far commoner than the rest."""
    rng = random.Random(1)

    def part():
        return f"þó{int(STEMS ** rng.random())}{rng.choice(['', 'a', 's', 'ar'])}"

    cuts = {tuple(part() for _ in range(LONGEST)): None}
    while len(cuts) < WORDS:
        size = rng.choice([2, 2, 2, 2, 3, 3, 3, 4, 4, 5, 6, 8])
        cuts[tuple(part() for _ in range(size))] = None
    with open("words.tsv", "w", encoding="utf-8") as file:
        file.writelines("+".join(cut) + "\n" for cut in cuts)
    with open("forms.tsv", "w", encoding="utf-8") as file:
        for stem in range(TABLE_LINES // 4):
            file.writelines(f"þó{stem}{ending}\tþó{stem}\n" for ending in ["a", "s", "ar", "um"])
    return list(cuts)


def run_session(work):
    """Starts the editor, calls `work` with it, and quits. Returns how it ended."""
    with Editor() as editor:
        editor.wait_for_start()
        work(editor)
        editor.type("q")
        return editor.ending()


def fail_to_save(editor):
    with open("approved.tsv", "a", encoding="utf-8") as file:
        file.write("x\tx\n")
    editor.press("A", "Not saved: changes to")
    editor.press("\r", "Proposals")


def approve_and_export(editor):
    editor.press("A", "two parts.")
    assert editor.press("b", "Clear words") < SHEET_SECONDS
    assert editor.press("\r", "from the sheet.") < SHEET_SECONDS
    editor.press("u", "Undone")
    editor.press("\r\x1b[B\r", "Approved [")
    editor.press("u", "Undone")
    editor.press("\x1b[F\r", "Proposals")
    editor.press("\x1b[B\r", "Approved [")
    export(editor)


def export(editor):
    assert editor.press("e", "Exported") < EXPORT_SECONDS


def settle_and_correct(editor):
    editor.press("\r12\r", "Approved [")
    assert editor.press("b", "Clear words") < SHEET_SECONDS
    assert editor.press("\x1b[F", f"orð{WORDS - 1}]") < 1
    assert editor.press("\r", "from the sheet.") < SHEET_SECONDS
    editor.press("\x1b[C" * 3 + "\r", "Proposals")
    editor.press("121\r", "Approved [")
    assert editor.press("c", "Regrouped") < SHEET_SECONDS
    assert editor.press("\x1b[F", f"orð{WORDS - 1}]") < 1
    assert editor.press("a\r", "from the sheet.") < SHEET_SECONDS


def check_largest_sheets():
    """Every word holds the first, so all are clear once that's approved, and all follow it."""
    numbers = range(1, WORDS)
    with open("words.tsv", "w", encoding="utf-8") as file:
        file.write("barna+bóka+safn\n")
        file.writelines(f"barna+bóka+safn+orð{n}\n" for n in numbers)
    os.remove("approved.tsv")
    assert run_session(settle_and_correct) == (0, [])
    with open("approved.tsv", encoding="utf-8") as file:
        groupings = [line.rstrip("\n").split("\t")[1] for line in file]
    corrected = "[barna [bóka safn]]"
    assert groupings == [corrected] + [f"[{corrected} orð{n}]" for n in numbers]


def check_tied_export():
    """Every word has two known groups, and new parts around them."""
    with open("words.tsv", "w", encoding="utf-8") as file:
        file.writelines(f"vara+há+skóla+bóka+safns+flug+völlur+orð{n}\n" for n in range(WORDS))
    with open("approved.tsv", "w", encoding="utf-8") as file:
        file.write("háskólabókasafns\t[[há skóla] [bóka safns]]\nflugvöllur\t[flug völlur]\n")
    assert run_session(export) == (0, [])
    with open("bracketed.tsv", encoding="utf-8") as file:
        cells = [line.rstrip("\n").split("\t")[1:] for line in file]
    known = "vara [[há skóla] [bóka safns]] [flug völlur]"
    assert cells == [[f"{known} orð{n}", "tied"] for n in range(WORDS)]


def pairs_in(grouping):
    """Each bracket of a cell, as (start, split, end)."""
    pairs, levels, end = set(), [[]], 0
    for token in grouping.replace("[", " [ ").replace("]", " ] ").split():
        if token == "]":
            start, split = levels.pop()
            pairs.add((start, split, end))
            continue
        levels[-1].append(end)
        if token == "[":
            levels.append([])
        else:
            end += 1
    return pairs


def vote_for(cut, start, split, end):
    """The stems of a pair's parts, and how many are in its left half."""
    return tuple(part.rstrip("asr") for part in cut[start:end]), split - start


def known_pairs(cut, votes):
    """The pairs with votes that all the best groupings have, and nest in the same way."""
    best = {(start, start + 1): (0, set()) for start in range(len(cut))}
    for size in range(2, len(cut) + 1):
        weight = (WORDS * LONGEST) ** size  # which outweighs all the votes for shorter groups
        for start in range(len(cut) - size + 1):
            end, ways = start + size, []
            for split in range(start + 1, end):
                own = votes[vote_for(cut, start, split, end)]
                (left, left_pairs), (right, right_pairs) = best[start, split], best[split, end]
                pairs = left_pairs | right_pairs
                if own and len(pairs) == size - 2:
                    pairs.add((start, split, end))
                ways.append((own * weight + left + right, pairs))
            top = max(support for support, _ in ways)
            tied = [pairs for support, pairs in ways if support == top]
            best[start, end] = top, set.intersection(*tied)
    return best[0, len(cut)][1]


def main():
    cuts = write_inputs()
    short = ["".join(cut) for cut in cuts if len(cut) == 2]
    exit_code, (reason, *unsaved) = run_session(fail_to_save)
    assert exit_code == 1 and "has changed on disk" in reason
    assert unsaved == short[:20] + [f"and {len(short) - 20} more"]

    os.remove("approved.tsv")
    assert run_session(approve_and_export) == (0, [])
    with open("bracketed.tsv", encoding="utf-8") as file:
        rows = [line.rstrip("\n").split("\t") for line in file]
    assert len(rows) == len(cuts)
    votes = collections.Counter()
    for cut, (_, grouping, standing) in zip(cuts, rows):
        if standing == "approved":
            votes.update(vote_for(cut, *pair) for pair in pairs_in(grouping))
    for cut, (spelling, grouping, standing) in zip(cuts, rows):
        assert spelling == "".join(cut)
        assert grouping.replace("[", "").replace("]", "").split() == list(cut)
        assert (standing == "approved") == (len(cut) in (2, LONGEST))
        if standing == "tied":
            assert pairs_in(grouping) == known_pairs(cut, votes)
        else:
            assert grouping.count("[") == (0 if standing == "open" else len(cut) - 1)

    check_largest_sheets()
    check_tied_export()


main()
