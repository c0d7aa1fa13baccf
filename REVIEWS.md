# Reviews

## 2027-01-07, at d00c90f
**No bug found.** Five things that could hurt a user are listed below, for the owner to decide.

### What I tried
All of it was on the built program, in a terminal.
- About 1,450 random sessions of keys, clicks and resizes, down to 1 by 1. The lists had capitals, both encodings of an accent, forms with several base words, two cuts of a word, repeats, and approvals that had left the list. Every export, with its known brackets and standings, and every `b` sheet matched a separate model that tries all groupings. Undo always led back to the first approvals, and nothing panicked.
- Files that were reached through links or pipes, cut short, swapped, given twice, or changed or removed while in use. Two editors at once, SIGTERM and a closed terminal. Thirty kills and thirty outside writes around a save of 200,000 approvals tore nothing and lost nothing.
- `c` and its undoing, a paste, keys behind the page of keys, the wheel over the evidence, and parts that are wide, invisible or look like `intended`.
- Lists of 200,000 words, with up to 16 forms of a stem, with up to 12 parts, and with one pair in every word.

### For the owner to decide
1. **Should an editor whose approvals are out of date still export?** List only `barna+bóka+safn`, with `[barna [bóka safn]]` approved, and start two editors in that folder. In one, change it to `[[barna bóka] safn]` and press `e`. Then press `e` in the other. It says "Exported 1 word", and replaces the newer export with `barnabókasafn→[barna [bóka safn]]→approved`. A save from that editor would be refused, but the export gives no warning. The approvals file stays right, so a new start and `e` mend it.
2. **Should a tie's preview always show the rival groups?** Approve `[barna bók]` and `[bóka safn]`, and list `Reykja+víkur+borgar+barna+bóka+safn`. The preview says that it's tied, but its three groupings all have `[barna bóka]`, and its only evidence is `[barna bók]`. Nothing there hints that `[bóka safn]` has as many votes. Once the word is open, that side is the 6th proposal. For `Vaðla+heiðar+vega+vinnu+manna+barna+bóka+safn` it's the 43rd, far off the screen. Every grouping can be reached and none is chosen, but SPEC.md's "both are shown" may ask for more.
3. **Should `e` replace an export that was finished by hand?** In the sample press `A` and `e`, change the export's `Kefla víkur [flug völlur]` to `[[Kefla víkur] [flug völlur]]`, and press `e` again. The edit is lost without a warning, since the file still looks like an export, as NOTES.md allows.
4. **Is "start again" the right advice when the approvals file is gone?** In the sample press `A`, remove approved.tsv, and approve another word. The screen says "Quit and start again to load it". But the session now has the only copy of the approvals, and a new start has none. `e` would keep them, though an export can't be loaded as approvals.
5. **Is the speed enough for very long words?** With 200,000 tied words, and most neighboring pairs approved, the export took 4 s for eight parts each, 8 s for ten and 11 s for twelve, which is over the ticket's ten seconds. Those lists took 17, 29 and 42 s to start, and up to 3.8 GB. With words of two to six parts, it took under 2 s to export. Starting then took 4 to 29 s if each stem had 16 forms in use, where README.md says about 3.
