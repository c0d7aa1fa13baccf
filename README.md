# Compound Word Brackets

A full-screen terminal editor for nesting the parts of compound words, as in `[[barna bóka] safn]`. Each grouping that you approve becomes evidence for the other words that contain it. The editor ranks proposals for the remaining words, queues up ties and contradictions, and exports the bracketed list.

    stet release -o out/brackets
    out/brackets sample/words.tsv sample/forms.tsv

In the sample, press `A` to approve the two-part words. Most of the longer words now have a proposal, which `a` approves. *barnabókasafn* is tied, since both *barnabók* and *bókasafn* are approved: press Enter to open it, ↓ to pick a grouping, and Enter to approve that. `e` exports the list, `?` shows all the keys, and `q` quits.

To nest a word by hand, open it and press the number of a gap, or Space at the cursor, to join the groups on either side. Press it again to part them.

    barna 1 bóka 2 safn
      └───┬───┘      │
          └──────────┘

The evidence for the grouping is at the bottom of an open word. If it doesn't all fit, its title says so, and `j` and `k` scroll it.

If a change can't be saved, it's taken back, and the screen shows `Not saved: changes to 2 words.` until you've saved a change to each of those words. If you quit before then, the latest reason and the first twenty of the words are printed on standard error, and `q` exits with 1. A signal such as SIGTERM gets the same report. It stops an export, which is then whole or not written, and waits for any other command to finish.

Esc acts however soon the next key follows, and so does that key. There are no Alt keys.

## Known brackets
A tied word is often a group that you've approved, with new parts around it. Once `[flug völlur]` is approved, *Keflavíkurflugvöllur* is exported as `Kefla víkur [flug völlur]`, and its draft by hand starts that way too. It's still `tied`, and Enter waits until you've joined the rest.

These *known brackets* go around each group that has votes, with its nesting. Where groups overlap, the ranking decides: a group is bracketed only if all of the word's best groupings have it, nested in the same way. So with one vote each for `[barna bók]` and `[bóka safn]`, `barna bóka safn` stays loose. Known brackets follow your approvals as they stand. They aren't saved, and give no votes.

## Settling many words at once
`b` and `c` each open a *sheet* of suggested changes, for you to check first. Space ticks or unticks a row, and `a` ticks them all, or unticks them if all are ticked. Enter approves the ticked rows as one change, which one `u` undoes. Esc leaves with nothing changed.

**`b` approves the clear words.** In the sample, press `A` and then `b`:

    11 rows, 11 ticked. Clear words
    [x] [[barna bóka] höfundur]
    [x] [[bóka safns] fræði]
    …

Enter approves all 11. They're now evidence, so the next `b` has three more. With a search on, `b` lists only the words that match it. A listed, unapproved word of three or more parts is *clear*, and its preview says so, if it has a leader and:

1. Every pair in the leader has a vote, though the outermost needn't.
2. No pair outside the leader has a vote. Winning by 50 votes to 1 isn't clear.
3. The leader would contradict neither an approved entry nor the leader of another such word that passes 1 and 2. Two cuts of one word count here.

**`c` carries a correction.** Say that you've changed *barnabókasafn* to `[[barna bóka] safn]`, and longer words still have it the old way. Select it and press `c`, to list the approved entries that contradict it:

    2 rows, 0 ticked. Regrouped to agree with [[barna bóka] safn]
    [ ] [[[barna bóka] safns] vörður]
    [ ] [aðal [[barna bóka] safn]]
    ╭ barnabókasafnsvörður ──────────────╮
    │ Has  [[barna [bóka safns]] vörður] │
    │ Gets [[[barna bóka] safns] vörður] │
    ╰────────────────────────────────────╯

Each group that matches one of the selected word's takes its whole nesting, and the brackets outside stay. The rows start unticked, since they change approved analyses. An entry that would still contradict the word, such as another cut of it, is left off and counted. A regrouped entry may now contradict a third, which Conflicts shows as usual.

## Files
All four are UTF-8, with a tab (shown as →) between the cells.

| File | A line of it | Notes |
|-|-|-|
| The words | `barnabók→barna+bók` | The first cell may be left out. If it's there, the parts have to spell it. |
| The forms | `bóka→bók` | A form with several base words has a line for each. |
| `--approved FILE`, or approved.tsv | `barnabók→[barna bók]` | Read at the start, and saved at each change. A third cell, `intended`, marks an entry that's meant to differ. |
| `--export FILE`, or bracketed.tsv | `barnabók→[barna bók]→approved` | Written when you press `e`, over an earlier export but no other file. The last cell is the word's standing. |

Once something else has written or removed the approvals file, `e` replaces no file, and says why. If there's no export yet it still writes one, so that you can rescue your work, and warns that its approvals may be out of date.

An invisible character in the words, the forms or the approvals stops the program at the start, with the file, the line and the character's code, such as U+00AD. These are refused:
- Control and format characters (Unicode's Cc and Cf), such as the soft hyphen, the zero-width space and joiners, direction marks and the byte order mark.
- The rest of Unicode's default ignorable characters, such as variation selectors and Hangul fillers.
- Every space but the ordinary one, such as the no-break space, the line and paragraph separators, and the blank symbols U+2800 and U+1D159.

A byte order mark at the very start of a file is fine, and so are tabs between cells, CRLF line ends and combining accents.

| Standing | Meaning | In the export |
|-|-|-|
| `open` | No evidence favors any grouping | the parts, with no brackets |
| `tied` | The best groupings have equal support | the parts, with any known brackets and one space between neighbors, as in `Kefla víkur [flug völlur]` |
| `proposed` | One grouping leads, or is the only one possible | that grouping |
| `approved` | You approved it | your grouping |
| `disputed` | You approved it, and it contradicts another approved entry | your grouping |
| `intended` | You approved it, and marked it as meant to differ | your grouping |

## How proposals are ranked
Each pair in an approved word is a vote for dividing those parts in that place. Two parts match if they share a base word. Capitals don't count, and accents do. Groupings are compared by their votes for the longest groups first, so a settled `[barna [bóka safn]]` outweighs any number of votes for `[barna bók]`.

Equal proposals share a rank, such as `=1`. If the best get their votes from different groups, the first two are on different sides of that tie: the second is the one with the most voted groups that the first lacks.

Evidence doesn't cross between cuts, since the same letters can be other words, as in *heims+enda* and *heim+senda*. So `[barnabóka safn]` neither supports nor contradicts any grouping of *barna+bóka+safns+vörður*.

## What's proved, and what isn't
The proofs share three limits:
- They don't rule out a crash, or running out of memory.
- They take the votes as given. Matching forms and counting the votes are only tested.
- They say what a command may change. That a key runs the right command on the right word, and that the screen shows the result, is only tested.

**Proved:**
- **Spelling.** Take the brackets and spaces out of an approved analysis, or of a grouping in the export, and what's left is the word, byte for byte. Proposals, known brackets and joins by hand keep the parts and their order.
- **Ranking.** A word's proposals are different groupings, from the best down, and none that's left out beats one that's listed. That stays so when a tie's other side is listed second, which changes no rank. A grouping's support is the votes for its pairs, and a vote for a longer group outweighs any number for shorter ones.
- **Ties.** A word has a *leader* exactly when one grouping has more support than every other that it could have. `a` approves nothing but that leader. With no leader, the first two proposals have equal support, and an unapproved word opens with nothing for Enter to approve.
- **Known brackets.** Each one, in the export or in the draft that a word opens with, has a vote and is in every one of the word's best groupings, with the same nesting. So they take no side in a tie, and never make a whole grouping.
- **Approvals.** Outside a sheet, `a`, Enter, `w` and `i` change no entry but the selected word's. Enter approves nothing but the draft, `w` approves nothing, and `i` changes no grouping. `a` and `A` change no approved analysis, and `A` approves only the list's words of one or two parts. Nothing else changes an approval, apart from undo and Enter on a sheet. Starting with another word list keeps all of the saved approvals, and adds none.
- **Sheets.** Approving a sheet gives each ticked word its row's grouping and changes no other entry, or else it changes nothing. No word has two rows, ticking changes no row's word or grouping, and any saved change closes the sheet. `b`'s rows are unapproved words, each with its leader, so it can't settle a tie. `c`'s rows start unticked, and are never the word that you're carrying the correction from, an unapproved word or an intended one. Regrouping keeps the parts and their order.
- **Undo.** A change is made in full, or, if it can't be saved, taken back in full. Undo puts the approvals back exactly as they were before the latest change that's not yet undone.
- **Saving.** The approvals that you're working with, and that `e` exports, are always those that this session last loaded or saved. They lack any that another editor has saved since, and `e` then replaces no file, which is checked on each export. What's saved reads back as the same words, groupings and marks, in the same order. The program writes only the approvals file and the export. That a save is safe on the disk, and spares another editor's work, is only tested.
- **Unsaved words.** When a change is taken back, each of its words becomes unsaved, and stays so until a change to that word is saved. Nothing else makes a word unsaved or clears it. If you quit with a word unsaved, the program prints on standard error, and doesn't exit with 0. A crash or `kill -9` gets no such report.
- **Reading evidence.** Scrolling an open word's evidence doesn't change its grouping, the picked proposal or the cursor. Joining or parting a gap, or picking another proposal, starts the evidence from its top.
- **The export.** It has a line for each word of the loaded list, in order. An approved word has its own grouping, and any other has its leader. One with no leader has only known brackets, and none at all if it has no votes.

**Checked as it runs:** that each approval has its word's parts, that the export replaces only a file that looks like an export, that the approvals file is unchanged just before it does, and, at the start, that no output is the same file as an input or the other output.

**Only tested:**
- Matching forms, counting each pair's votes and finding contradictions. These are compared with a slow model that tries every grouping.
- Which words are clear, and that approving them adds nothing to Conflicts. Which entries `c` lists or leaves off, and how it regroups them. These are compared with the slow model too.
- That a tied word gets all of its known brackets, which is compared with the slow model too, and that it opens with the same ones as it's exported with.
- That a sheet's screen shows its rows and ticks as they are, and that Space and `a` tick the right ones.
- That each word's standing is kept up to date after a change, and so the queues and the export's last cell. Also that the proposals and known brackets on the screen follow the latest change.
- Which command each key runs, that it acts when it should, which word is selected, and what the screen shows, including the count of unsaved words, and that all of the evidence and every tied grouping can be reached.
- That a tie's first two proposals are on different sides of it, which is compared with all of the word's groupings, and that both fit on the screen.
- That keys do the same however fast they're typed.
- The reason and the words that are printed on quitting, and their order. That a signal gets that report while the program is busy.
- Reading the word list, the table, and an approvals file that was written by hand, which characters count as invisible, and telling an export from any other file.
- What the disk does: a full disk, an error or a power cut at each step of a save, and two editors at once.

With 200,000 words and a table of a million lines, it starts in about 3 seconds, takes about 500 MB, and saves an approval in under 0.1 seconds. A sheet of 200,000 rows opens, and is approved, in about half a second each, or two to three seconds if every word has ten parts. Exporting 200,000 tied words takes about half a second, or three to eight seconds if every word has ten parts. Ranking a word takes time in proportion to the cube of its parts, which starts to show at a few hundred.

## Limits
- **Keys.** A terminal's own codes begin with Esc and one of `[`, `O`, `]`, `P` and `_`, none of which is a command here. If you type Esc, one of those and a further character, and they arrive together, they may be read as such a code and not as Esc. Esc, `[` and `A` are exactly what ↑ sends.
- **Ties.** At 80 by 24, the preview and a newly opened word show two sides without scrolling, for words of up to eight parts with up to 20 letters each. A word as short as *barnabókasafn* needs 50 by 12. A third side, a longer word or a smaller window may need ↓ in the open word. The preview has at most three groupings, and its evidence may be cut short. An approved word's preview has only your grouping.
- **Signals.** If the terminal has stopped taking output, a signal ends the program only once it resumes or closes, since the report comes after the screen is put back.
- **An export that you've edited by hand** is replaced by `e` without a warning, if it still looks like an export.
- **If the approvals file is removed,** the screen says to start again, but the session has the only copy. Export first, with any earlier export moved away. An export can't be loaded as approvals.
- **One word in both encodings of an accent** is two entries, and votes twice.
- **Commas don't separate cells.** `barnabók,barna+bók` loads as one word, whose first part is `barnabók,barna`.
- **A placeholder in the table,** such as `<unknown>`, is a base word like any other, so all of its forms match. With 8,000 of them in the list, the start takes 25 seconds.
- **`o`** may go to and fro between two entries without reaching the others that contradict them. Conflicts lists them all.
- **Very long words are slower.** With 200,000 tied words of twelve parts, the start can take 40 seconds and nearly 4 GB, and the export 11 seconds. Many forms of each stem slow the start too.
