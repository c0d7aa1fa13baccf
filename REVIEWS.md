# Reviews

## 2027-01-07, at d00c90f
**No bug found.** Five things that could hurt a user are listed below, for the owner to decide.

### What I tried
All of it was on the built program, in a terminal.
- About 1,450 random sessions of keys, clicks and resizes, down to 1 by 1. The lists had capitals, both encodings of an accent, forms with several base words, two cuts of a word, repeats, and approvals that had left the list. Every export, with its known brackets and standings, and every `b` sheet matched a separate model that tries all groupings. Undo always led back to the first approvals, and nothing panicked.
- Files that were reached through links or pipes, cut short, swapped, given twice, or changed or removed while in use. Two editors at once, SIGTERM and a closed terminal. Thirty kills and thirty outside writes around a save of 200,000 approvals tore nothing and lost nothing.
- `c` and its undoing, a paste, keys behind the page of keys, the wheel over the evidence, and parts that are wide, invisible or look like `intended`.
- Lists of 200,000 words, with up to 16 forms of a stem, with up to 12 parts, and with one pair in every word.

### For the owner to decide
1. **Should an editor whose approvals are out of date still export?** List only `barna+bóka+safn`, with `[barna [bóka safn]]` approved, and start two editors in that folder. In one, change it to `[[barna bóka] safn]` and press `e`. Then press `e` in the other. It says "Exported 1 word", and replaces the newer export with `barnabókasafn→[barna [bóka safn]]→approved`. A save from that editor would be refused, but the export gives no warning. The approvals file stays right, so a new start and `e` mend it.
2. **Should a tie's preview always show the rival groups?** Approve `[barna bók]` and `[bóka safn]`, and list `Reykja+víkur+borgar+barna+bóka+safn`. The preview says that it's tied, but its three groupings all have `[barna bóka]`, and its only evidence is `[barna bók]`. Nothing there hints that `[bóka safn]` has as many votes. Once the word is open, that side is the 6th proposal. For `Vaðla+heiðar+vega+vinnu+manna+barna+bóka+safn` it's the 43rd, far off the screen. Every grouping can be reached and none is chosen, but SPEC.md's "both are shown" may ask for more.
3. **Should `e` replace an export that was finished by hand?** In the sample press `A` and `e`, change the export's `Kefla víkur [flug völlur]` to `[[Kefla víkur] [flug völlur]]`, and press `e` again. The edit is lost without a warning, since the file still looks like an export, as NOTES.md allows.
4. **Is "start again" the right advice when the approvals file is gone?** In the sample press `A`, remove approved.tsv, and approve another word. The screen says "Quit and start again to load it". But the session now has the only copy of the approvals, and a new start has none. `e` would keep them, though an export can't be loaded as approvals.
5. **Is the speed enough for very long words?** With 200,000 tied words, and most neighboring pairs approved, the export took 4 s for eight parts each, 8 s for ten and 11 s for twelve, which is over the ticket's ten seconds. Those lists took 17, 29 and 42 s to start, and up to 3.8 GB. With words of two to six parts, it took under 2 s to export. Starting then took 4 to 29 s if each stem had 16 forms in use, where README.md says about 3.

## 2027-01-07, at 1acd3b4
**Three bugs found.** The first can change an approved analysis. Five more things are for the owner to decide.

### Bugs, worst first
1. **An Esc can be lost, and the next Enter then approves what was canceled.**
   - Input, in tmux 3.3a with its default settings: list `barna+bóka+safn` and `flug+völlur`, with `[[barna bóka] safn]` and `[flug völlur]` approved. Open barnabókasafn from Approved, and press ↓ ↓ to look at the other grouping. Then press Esc, ↓ and Enter, 0.3 s apart, as you would to leave it and open the next word.
   - Another input, without tmux: list `há+skóla+bóka+safns+orð0` to `orð199999`, with the sample's forms and `[[há skóla] [bóka safn]]` approved. Press `b`, Esc, ↓ and Enter, 0.3 s apart. The sheet takes 1.2 s to open, so these are typed ahead.
   - Right: no approval changes. README.md says of a sheet that "Esc leaves with nothing changed", and `?` says that Esc goes back from a word without approving it. See also NOTES.md's rule 2.
   - Seen: the first saves `[barna [bóka safn]]` over the approved analysis. The second saves the whole sheet, and says "Approved 200,000 words from the sheet." In tmux, the sample's sheet of 11 is approved in the same way. The notice goes at the next key. With slower keys (0.8 s and 3 s apart), nothing changes. To repeat it without timing, send Esc, ↓ and Enter in one write, as `\x1b\x1b[B\r`. On a sheet, `\x1b/flug\r` does it too.
2. **A line of the table that starts with a byte order mark is ignored without a word, which can settle a tie.** Joining two tables from a Windows editor with `cat` gives such a line.
   - Input: the table is `printf '\xef\xbb\xbfbarna\tbarn\n\xef\xbb\xbfbóka\tbók\n'`. List `barna+bóka+safn`, with `[barna bók]` and `[bóka safn]` approved.
   - Right: it's tied, as it is without the second mark, since evidence counts "in any inflected form" (NOTES.md's rule 4). Or else the program stops at line 2, as it does for the same mark in the word list.
   - Seen: it's exported as `[barna [bóka safn]]→proposed`, its preview calls it clear, and `b` and Enter approve it.
3. **SIGTERM during a long export loses the report of unsaved words.**
   - Input: list `x+y` and 200,000 words of ten parts drawn at random from `p0` to `p29`. The table is empty, and all 900 pairs such as `[p0 p1]` are approved. After the start, add `z→z` to approved.tsv from outside, and press `a`, which fails. Press `e`, which takes 11 s here, and send SIGTERM at once.
   - Right: standard error has the reason and `xy`, as it does for SIGTERM while idle, and for Ctrl-C during that export. NOTES.md says that a signal "gets the same report as Ctrl-C".
   - Seen: it ends after 5 s with "stopped: the grace period after a signal ran out" and a line about cores. Neither the failed save nor the word is mentioned.

### What else I tried
All of it was on the built program, in a terminal, with a release build for the large lists. These behaved well:
- Files with CRLF, a leading byte order mark, or terminal codes in a base word. Those with CR alone, UTF-16 or Latin-1 are refused. A table of 7 million lines loads in 2.4 s.
- Outputs that are devices, a folder, in a missing folder, the other output, or named with 255 bytes. A limit on file size during a sheet's save, and a private file's mode.
- SIGINT, SIGQUIT and SIGHUP while idle, with an unsaved word.
- Editing a search, End in a long list of proposals, gaps past the ninth, and holding ↓ in a word with 200,000 witnesses.

### For the owner to decide
1. **Should one word in both encodings of an accent vote twice?** List `barna+bók`, `bóka+safn`, `barna+bóka+safn`, and `barna+bók` again with a combining accent. After `A`, `[[barna bóka] safn]` leads by 2 votes to 1, "as in [barna bók], [barna bók]". An exact repeat is one entry, and leaves it tied.
2. **Should a list with commas for tabs be refused?** `barnabók,barna+bók` loads as one word, and `A` saves it as `[barnabók,barna bók]`.
3. **Should invisible characters count in matching?** With a soft hyphen after `bóka`, `barna+bóka+safn` gets no votes from `[barna bók]` or `[bóka safn]`. And two forms whose base word is just a no-break space match each other, though an empty base word is refused.
4. **Should a placeholder in the table count as a base word?** If a tool wrote `<unknown>` for the forms that it didn't know, all of those share a base word. The start is slow too: 0.6 s with 2,000 such forms in the list, 4 s with 4,000, and 25 s with 8,000.
5. **Should `o` reach every entry that contradicts a word?** Approve `[[barna bóka] safn]`, and then five longer words that have `[barna [bóka safn]]`. `o` only goes to and fro between the short word and the first of them. The others are in Conflicts.
