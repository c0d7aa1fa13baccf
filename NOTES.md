# Notes

## Open questions about the spec
- Should a no-break space beside visible letters count as invisible? For now it does, since it can't be told from an ordinary space. So a table with one after a base word, which used to load, is refused.

## Rules that must always hold
1. Reading the parts from left to right spells the original word exactly, accents included, with known brackets too.
2. An approved analysis changes only when I change that word myself. Ticking its row on a sheet counts as that.
3. When two groupings have equal support, both are shown and neither is chosen. If the best get their votes from different groups, two that differ in that way are shown first. Known brackets never take a side in a tie.
4. Only what I approved is evidence, and it counts for every word that contains the group, in any inflected form.
5. Approved entries that contradict one another are in the queue, and no others are.
6. What the screen calls approved is saved, and the program never writes over my word list, my table or someone else's approvals.
7. A change that wasn't saved never passes in silence: the screen says so until that word is saved, and so does quitting.
8. Reading evidence never changes what Enter would approve.
9. A sheet changes exactly the words that I ticked, to exactly the groupings that it showed, all together or not at all.
10. Approving clear words never adds an entry to Conflicts.
11. Opening or exporting a word approves nothing. Known brackets aren't saved, and give no votes.
12. The same keys give the same approvals, however fast I type them. README.md's limits have the one exception, for keys that spell a terminal's own code.
13. Once something else has written or removed the approvals file, `e` replaces no file.

## Other rules
- Each approved pair is one vote, and a vote for a longer group outweighs any number for shorter ones.
- A contradiction is one group that's divided in two places, or one word that's approved with two cuts. A word that holds a group's parts without grouping them contradicts nothing. Nor do cuts of words that differ by a capital, such as *Heim+senda* and *heims+enda*.
- Evidence doesn't cross between cuts, since the cuts are my own analysis. Words are matched part by part, and never by what a run of parts spells.
- The export has every listed word, with its standing.
- A tied word's known brackets are the groups with votes that all of its best groupings have, nested in the same way. Groups that overlap with equal support both stay loose, as does any group around them, so a tied word may have none. A pair inside a group that lost or tied is still known if all the best groupings have it.
- Groups that fit together add up their votes. So in *a+b+c+d+e*, `[a b]` and `[c d]` with 2 votes each beat `[b c]` with 3. A group whose nesting is tied gets no outer bracket.
- A group is evidence for any other word that has its parts, even one of the same length or shorter, but never for its own word.
- Disputed and intended entries still vote. An intended one contradicts nothing, and loses its mark if its grouping is changed.
- A part always counts as its own base word, whether or not the table has it.
- An accent that's typed as a combining character matches the composed letter, as evidence and in contradictions. The spelling keeps the bytes that it came with, so a word and its parts have to encode it the same way.
- A part can't be empty, or hold a space, a bracket, a `+` or an invisible character. A word may have just one part.
- A line with nothing but invisible characters is bad, and not blank. An earlier export that has some is still replaced.
- A bad line in any file stops the program at the start, with its file and line, and exit code 1. So does a word that's approved twice with the same cuts.
- A word that's listed twice with the same cuts is one entry. With other cuts it's another entry.
- An approval whose word has left the list, or been cut in another way, stays in the file and the queues, and still votes. It isn't exported. Once it's withdrawn it's in no queue, and only undo brings it back.
- The queues list the words with the fewest parts first. The export keeps the word list's order.
- A change that can't be saved is taken back, and the screen says so. One that reached the file before the disk reported an error is kept, with a warning that a power cut could undo it. If the file can't be read to find out, the change is taken back on the screen, which says that only a new start will show whether it was saved. If something else has written the approvals file, nothing more is saved until the program is started again.
- A word is unsaved from the time that a change to it is taken back, even with an unknown outcome, until a later change to it is saved. That goes for `A`, a sheet and undo too. A change that's kept with a warning counts as saved, and so does approving the same grouping again. A key that's refused before any save, and a failed export, make no word unsaved.
- Each cut of a word is unsaved on its own, so quitting can name one spelling twice. The words of one command are named in the order in which they were loaded: the approvals file's, and then the list's. A signal or a broken terminal gets the same report as Ctrl-C, whatever the program is busy with.
- The export replaces a file only if each of its lines has an export's three cells. One that's empty or has only `intended` lines is left alone too, since it could be someone's approvals.
- The approvals file has changed if its bytes aren't those that this session last read or wrote. `e` treats one that can't be read as changed, and then doesn't replace even its own earlier export.
- In a window of 80 by 24 or more, all of an open word's evidence can be read. It starts again from its top when I join or part a gap or pick another row of the proposals, but not when I move the cursor. A line names three entries and counts the rest. The preview below the list may be cut short.
- A tie's first two groupings get their rows first. The preview takes them from the list of words. An open word takes them from its evidence, then its diagram's border, and then the diagram, but leaves a row of each for the evidence and the parts.
- Whether a word is clear doesn't depend on the queue or the search. A vote from a disputed or intended entry counts for it and against it, like any other. Neither an intended cut of the same word nor an unapproved one of one or two parts keeps it from being clear.
- A sheet has the All queue's order, and is approved as one change. Words that become clear by it wait for the next `b`. A sheet that would be empty isn't opened, and a notice says why.
- Enter with no tick leaves the sheet open. So does a failed save, which keeps the ticks for another try.
- After a sheet, the list has the same queue and search, and the same word selected if it's still there.
- `c` never changes the selected word or an intended entry. If the selected word itself divides one group in two ways, an entry with that group can't agree with it, and is left off.
- In a window of 80 by 24, all of `?` can be read, and so can a sheet's selected row and the grouping that it would replace, for words of up to ten parts.
- Undo goes back to the start of the session. A draft that isn't approved is discarded.
