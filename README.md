# Compound Word Brackets

A full-screen terminal editor for nesting the parts of compound words, as in `[[barna bóka] safn]`. Each grouping that you approve becomes evidence for the other words that contain it. The editor ranks proposals for the remaining words, queues up ties and contradictions, and exports the bracketed list.

    stet release -o out/brackets
    out/brackets sample/words.tsv sample/forms.tsv

In the sample, press `A` to approve the two-part words. Most of the longer words now have a proposal, which `a` approves. *barnabókasafn* is tied, since both *barnabók* and *bókasafn* are approved: press Enter to open it, ↓ to pick a grouping, and Enter to approve that. `e` exports the list, `?` shows all the keys, and `q` quits.

To nest a word by hand, open it and press the number of a gap, or Space at the cursor, to join the groups on either side. Press it again to part them.

    barna 1 bóka 2 safn
      └───┬───┘      │
          └──────────┘

## Files
All four are UTF-8, with a tab (shown as →) between the cells.

| File | A line of it | Notes |
|-|-|-|
| The words | `barnabók→barna+bók` | The first cell may be left out. If it's there, the parts have to spell it. |
| The forms | `bóka→bók` | A form with several base words has a line for each. |
| `--approved FILE`, or approved.tsv | `barnabók→[barna bók]` | Read at the start, and saved at each change. A third cell, `intended`, marks an entry that's meant to differ. |
| `--export FILE`, or bracketed.tsv | `barnabók→[barna bók]→approved` | Replaced when you press `e`. The last cell is the word's standing. |

| Standing | Meaning | In the export |
|-|-|-|
| `open` | No evidence favors any grouping | the parts, with no brackets |
| `tied` | The best groupings have equal support | the parts, with no brackets |
| `proposed` | One grouping leads, or is the only one possible | that grouping |
| `approved` | You approved it | your grouping |
| `disputed` | You approved it, and it contradicts another approved entry | your grouping |
| `intended` | You approved it, and marked it as meant to differ | your grouping |

## How proposals are ranked
Each pair in an approved word is a vote for dividing those parts in that place. Two parts match if they share a base word. Capitals don't count, and accents do. Groupings are compared by their votes for the longest groups first, so a settled `[barna [bóka safn]]` outweighs any number of votes for `[barna bók]`.

## What's proved, and what isn't
**Proved:**
- Take the brackets and spaces out of an approved analysis, or of a grouping that's worked out for the export, and what's left is the word, byte for byte. Proposals and joins by hand keep the parts and their order. That an approval fits its word is also checked each time one is made.
- Applying your decisions changes no entry but those that they name, however the evidence shifts. Merging the saved approvals with a word list keeps them all and approves nothing new. `A` names only unapproved words of one or two parts.
- Of the proposals that are compared, the first leads if and only if it has more support than each of the others.

**Only tested:**
- Matching forms, counting votes, finding the best proposals and finding contradictions. These are compared with a slow model that tries every grouping.
- Which word each key decides on, and what the screen shows, including both sides of a tie.
- Reading and writing the files, including a full disk, a power cut after a save, and two editors at once.

With 200,000 words and a table of a million lines, it starts in about 3 seconds, takes about 500 MB, and saves an approval in under 0.1 seconds. Ranking a word takes time in proportion to the cube of its parts, which starts to show at a few hundred.
