# Compound Word Brackets

Icelandic builds long words from shorter ones, and the way the parts group affects the meaning. *barnabókasafn* could be `[[barna bóka] safn]`, a collection of children's books, or `[barna [bóka safn]]`, a children's library.

This full-screen terminal program helps a dictionary editor to settle such groupings. You give it a list of words that are already cut into parts, and a table that links inflected forms to their base words. Each grouping that you approve becomes evidence for the other words that contain it. The program proposes groupings for the remaining words, finds the entries that contradict one another, and exports the bracketed list.

## A first session
Build the program and start it on the sample, from the project's top folder:

    stet build -o tmp/brackets
    tmp/brackets sample/words.tsv sample/forms.tsv

1. Press `A` to approve the eight words that have only two parts. Many of the longer words now have a proposal.
2. The selected word is *barnabókasafn*. The program proposes neither of its groupings over the other, since both *barnabók* and *bókasafn* are approved. Press Enter to open it, ↓ to pick `[[barna bóka] safn]`, and Enter to approve that.
3. Press `e` to export the list, and `q` to quit.

Then look at the export:

    head -n 4 bracketed.tsv

Its cells have tabs between them, which this page shows as →.

    barnabók→[barna bók]→approved
    bókasafn→[bóka safn]→approved
    barnabókasafn→[[barna bóka] safn]→approved
    barnabókahöfundur→[[barna bóka] höfundur]→proposed

Each approval was saved in approved.tsv as you made it, so the next session carries on from there. Remove that file to start the sample afresh. To make a build for others to use, run `stet release -o out/brackets`, which also runs the proofs and the tests.

## How it judges a word
A *grouping* nests a word's parts into pairs. `[[barna bóka] safn]` has two pairs: one joins *barna* to *bóka*, and the other joins that group to *safn*.

Each pair in an approved word is one *vote* for dividing those parts in that place, in any other word that has them. Words are matched part by part, and two parts match if they share a base word. So `[barna bók]` is a vote for `[barna bóka]`. Capitals don't count, and accents do.

A grouping's *support* is the votes for its pairs. The longest groups are compared first, so one approved `[barna [bóka safn]]` outweighs any number of votes for `[barna bók]`. A word's *proposals* are its groupings, from the best supported down. If one has more support than every other, it's the word's *leader*.

Two approved entries *contradict* each other if they divide one group in different places, or if they cut one word into different parts.

Every word has a *standing*, which is shown beside it in the list and in the export.

| Standing | Meaning | Its grouping in the export |
|-|-|-|
| `open` | It has several groupings, and none has a vote. | The parts, with no brackets |
| `tied` | Its best groupings have votes, and equal support. | The parts, with any [known brackets](#ties-and-known-brackets) |
| `proposed` | It has a leader, which may be its only grouping. | The leader |
| `approved` | You approved it. | Your grouping |
| `disputed` | You approved it, and it contradicts another approved entry. | Your grouping |
| `intended` | You approved it, and marked it as meant to differ. | Your grouping |

## Everyday use
### The list
The words are in five *queues*, each of which has those with the fewest parts first. ← and → choose a queue, and ↑ and ↓ choose a word. The *preview* below the list shows that word's best proposals, or your grouping, and the evidence.

| Queue | What it holds |
|-|-|
| To do | The words that you haven't approved |
| Ties | Those of them that are tied |
| Conflicts | The approved entries that contradict one another |
| Approved | All that you've approved, including the disputed and the intended |
| All | Every word |

| Key | What it does |
|-|-|
| Enter | Opens the word. |
| `a` | Approves the word's leader. |
| `A` | Approves all the remaining words of one or two parts. |
| `b`, `c` | Open a sheet, to [settle many words at once](#settling-many-words-at-once). |
| `w` | Withdraws the word's approval. |
| `o` | Goes to an entry that contradicts this one. |
| `i` | Marks the entry as meant to differ, or unmarks it. |
| `u` | Undoes the last change to the approvals. |
| `/` | Searches the queue. Esc clears the search. |
| `e` | Exports the list. |
| `?` | Shows all the keys. |
| `q` | Quits. |

### An open word
↑ and ↓ pick a proposal. Or you can make a *draft* by hand: press the number of a gap, or Space at the cursor, to join the groups on either side. Press it again to part them. ← and → move the cursor.

    barna 1 bóka 2 safn
      └───┬───┘      │
          └──────────┘

Enter approves the grouping, and Esc goes back and discards the draft. The evidence for the grouping is at the bottom. If it doesn't all fit, its title says so, and `j` and `k` scroll it.

### Ties and known brackets
The program never settles a tie for you. Equal proposals share a rank, such as `=1`. If the best get their votes from different groups, the tie has several *sides*, and the first two proposals are on different ones. The second is the one with the most voted groups that the first lacks.

A tied word is often a group that you've approved, with new parts around it. Once `[flug völlur]` is approved, *Keflavíkurflugvöllur* is exported as `Kefla víkur [flug völlur]`, and its draft starts that way too. It's still `tied`, and Enter waits until you've joined the rest.

These *known brackets* go around each group that has votes, with its nesting. Where groups overlap, one is bracketed only if all of the word's best groupings have it, nested in the same way. So with one vote each for `[barna bók]` and `[bóka safn]`, `barna bóka safn` stays loose. Known brackets follow your approvals as they stand. They aren't saved, and give no votes.

### Settling many words at once
`b` and `c` each open a *sheet* of suggested changes, for you to check first. Space ticks or unticks a row, and `a` ticks them all, or unticks them if all are ticked. Enter approves the ticked rows as one change, which one `u` undoes. Esc leaves with nothing changed.

**`b` approves the clear words.** Start the sample afresh, and press `A` and then `b`:

    11 rows, 11 ticked. Clear words
    [x] [[barna bóka] höfundur]
    [x] [[bóka safns] fræði]
    …

Enter approves all 11. They're now evidence, so the next `b` has three more. With a search on, `b` lists only the words that match it. A listed, unapproved word of three or more parts is *clear*, and its preview says so, if it has a leader and:

1. Every pair in the leader has a vote, though the outermost needn't.
2. No pair outside the leader has a vote. Winning by 50 votes to 1 isn't clear.
3. The leader would contradict neither an approved entry nor the leader of another such word that passes 1 and 2. Two cuts of one word count here.

**`c` carries a correction.** Say that you've changed *barnabókasafn* to `[[barna bóka] safn]`, and longer words still have it the old way. Select it and press `c`, to list the approved entries that contradict it:

    2 rows, 0 ticked. Regrouped to agree with [[barna bóka] safn]
    [ ] [[[barna bóka] safns] vörður]
    [ ] [aðal [[barna bóka] safn]]
    ╭ barnabókasafnsvörður ──────────────╮
    │ Has  [[barna [bóka safns]] vörður] │
    │ Gets [[[barna bóka] safns] vörður] │
    ╰────────────────────────────────────╯

Each group that matches one of the selected word's takes its whole nesting, and the brackets outside stay. The rows start unticked, since they change what you've approved. An entry that would still contradict the word, such as another cut of it, is left off and counted. A regrouped entry may now contradict a third, which Conflicts shows as usual.

## Files

    brackets WORDS FORMS [--approved FILE] [--export FILE]

All four files are UTF-8, with a tab between the cells.

| File | A line of it | Notes |
|-|-|-|
| The words | `barnabók→barna+bók` | The first cell may be left out. If it's there, the parts have to spell it. |
| The forms | `bóka→bók` | A form with several base words has a line for each. |
| The approvals, by default approved.tsv | `barnabók→[barna bók]` | It's read at the start, and saved at each change. A third cell, `intended`, marks an entry that's meant to differ. |
| The export, by default bracketed.tsv | `barnabók→[barna bók]→approved` | It has each listed word, in the list's order, with its grouping and its standing. `e` writes it over an earlier export, but over no other file. |

Evidence doesn't cross between cuts, since the same letters can be other words, as in *heims+enda* and *heim+senda*. So `[barnabóka safn]` neither supports nor contradicts any grouping of *barna+bóka+safns+vörður*.

An invisible character in the words, the forms or the approvals stops the program at the start, with the file, the line and the character's code, such as U+00AD. These are refused:
- Control and format characters (Unicode's Cc and Cf), such as the soft hyphen, the zero-width space and joiners, direction marks and the byte order mark.
- The rest of Unicode's default ignorable characters, such as variation selectors and Hangul fillers.
- Every space but the ordinary one, such as the no-break space, the line and paragraph separators, and the blank symbols U+2800 and U+1D159.

A byte order mark at the very start of a file is fine, and so are tabs between cells, CRLF line ends and combining accents.

## When something goes wrong
**If a change can't be saved,** it's taken back, and its words are *unsaved*. The screen shows `Not saved: changes to 2 words.` until you've saved a change to each of them. If you quit before then, the latest reason and the first twenty of the words are printed on standard error, and `q` exits with 1.

**If something else has written or removed the approvals file,** `e` replaces no file, and says why. If there's no export yet it still writes one, so that you can rescue your work, and warns that its approvals may be out of date.

**If a signal such as SIGTERM ends the program,** you get the same report of unsaved words. The signal stops an export, which is then whole or not written, and waits for any other command to finish.

## What's proved, and what's only tested
What's proved holds for every input, and what's tested holds for the inputs that were tried. `stet prove` checks the proofs, and `stet test --scripts` runs the tests.

In short, it's proved that a grouping always spells its word, that an approved grouping changes only by your command, and that a tie has no leader for `a` or `b` to approve. All of the proofs have three limits:
- They don't rule out a crash, or running out of memory.
- They take the votes as given. Matching forms, counting votes and finding contradictions are only tested, against a slow model that tries every grouping.
- They say what a command may change. It's only tested that a key runs the right command on the right word, that the command acts when it should, and that the screen shows the result.

### Spelling and reading the files
**Proved:**
- If you take the brackets and spaces out of an approved or exported grouping, what's left is the word, byte for byte.
- Proposals, known brackets, joins by hand and `c`'s regrouping all keep the parts and their order.

**Checked as it runs:** each approval has its word's parts.

**Only tested:** the word list, the table and approvals that were written by hand are read correctly, and the right characters count as invisible.

### Proposals and ties
**Proved:**
- A grouping's support is the votes for its pairs, and a vote for a longer group outweighs any number for shorter ones.
- A word's proposals are different groupings, from the best down, and none that's left out beats one that's listed. Listing a tie's other side second changes no rank.
- A word has a leader exactly when one grouping has more support than every other that it could have.
- With no leader, the first two proposals have equal support, and an unapproved word opens with nothing for Enter to approve.
- Each known bracket has a vote, and is in all of the word's best groupings, with the same nesting. So known brackets take no side in a tie, and never make a whole grouping.

**Only tested:** a tie's first two proposals are on different sides, both fit on the screen, and the rest can be reached. A tied word gets all of its known brackets, and opens with the same ones as it's exported with. The standings, the queues, the proposals and the known brackets keep up with each change.

### Approving and undoing
**Proved:**
- Outside a sheet, `a`, Enter, `w` and `i` change no entry but the selected word's. `a` approves only the leader, Enter approves only the grouping that you picked or made, `w` approves nothing, and `i` changes no grouping.
- `a` and `A` change nothing that's approved already, and `A` approves only the list's words of one or two parts.
- Undo puts the approvals back exactly as they were before the latest change that's not yet undone.
- Nothing else changes an approval, apart from Enter on a sheet.
- Scrolling an open word's evidence doesn't change its grouping, the picked proposal or the cursor. Joining or parting a gap, or picking another proposal, starts the evidence from its top.

**Only tested:** all of the evidence can be reached, and keys do the same however fast they're typed.

### Sheets
**Proved:**
- Approving a sheet gives each ticked word its row's grouping and changes no other entry, or else it changes nothing.
- No word has two rows, ticking changes no row's word or grouping, and any saved change closes the sheet.
- `b`'s rows are unapproved words, each with its leader.
- `c`'s rows start unticked. They're never the word that you're carrying the correction from, an unapproved word or an intended one.

**Only tested:** `b` finds just the clear words, and approving them adds nothing to Conflicts. `c` lists, leaves off and regroups the right entries. Both are compared with the slow model.

### Saving
**Proved:**
- A change is made in full, or, if it can't be saved, taken back in full. The approvals that you're working with are always those that this session last loaded or saved. They lack any that another editor has saved since.
- What's saved reads back as the same words, groupings and marks, in the same order. Starting with another word list keeps all of the saved approvals, and adds none.
- When a change is taken back, each of its words is unsaved until a change to that word is saved. Nothing else makes a word unsaved or clears it.
- If you quit with a word unsaved, the program prints on standard error, and doesn't exit with 0. A crash or `kill -9` gets no such report.
- The program writes only the approvals file and the export.

**Checked as it runs:** at the start, no output is the same file as an input or as the other output.

**Only tested:** a save copes with a full disk, with an error or a power cut at each step, and with two editors at once. The screen has the right count of unsaved words. The report on quitting has the right reason and words, in order, and a signal gets that report even while the program is busy.

### The export
**Proved:**
- It has a line for each word of the loaded list, in order.
- An approved word has its own grouping, and any other has its leader. One with no leader has only known brackets, and none at all if it has no votes.

**Checked as it runs:** just before `e` replaces a file, that file looks like an export, and the approvals file is unchanged.

**Only tested:** each line has the right standing, and an export is told from any other file.

## Speed
With 200,000 words and a table of a million lines, it starts in about 3 seconds, takes about 500 MB, and saves an approval in under 0.1 seconds. A sheet of 200,000 rows opens, and is approved, in about half a second each, or two to three seconds if every word has ten parts. Exporting 200,000 tied words takes about half a second, or three to eight seconds if every word has ten parts. Ranking a word takes time in proportion to the cube of its parts, which starts to show at a few hundred.

## Limits
- **Keys.** There are no Alt keys. Esc acts however soon the next key follows, and so does that key, with one exception. A terminal's own codes begin with Esc and one of `[`, `O`, `]`, `P` and `_`, none of which is a command here. If you type Esc, one of those and a further character, and they arrive together, they may be read as such a code and not as Esc. Esc, `[` and `A` are exactly what ↑ sends.
- **Ties.** At 80 by 24, the preview and a newly opened word show two sides without scrolling, for words of up to eight parts with up to 20 letters each. A word as short as *barnabókasafn* needs 50 by 12. A third side, a longer word or a smaller window may need ↓ in the open word. The preview has at most three groupings, and its evidence may be cut short. An approved word's preview has only your grouping.
- **Signals.** If the terminal has stopped taking output, a signal ends the program only once it resumes or closes, since the report comes after the screen is put back.
- **An export that you've edited by hand** is replaced by `e` without a warning, if it still looks like an export.
- **If the approvals file is removed,** the screen says to start again, but the session has the only copy. Export first, with any earlier export moved away. An export can't be loaded as approvals.
- **One word in both encodings of an accent** is two entries, and votes twice.
- **Commas don't separate cells.** `barnabók,barna+bók` loads as one word, whose first part is `barnabók,barna`.
- **A placeholder in the table,** such as `<unknown>`, is a base word like any other, so all of its forms match. With 8,000 of them in the list, the start takes 25 seconds.
- **`o`** may go to and fro between two entries without reaching the others that contradict them. Conflicts lists them all.
- **Very long words are slower.** With 200,000 tied words of twelve parts, the start can take 40 seconds and nearly 4 GB, and the export 11 seconds. Many forms of each stem slow the start too.
