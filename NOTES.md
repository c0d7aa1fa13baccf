# Notes

## Rules that must always hold
1. Reading the parts from left to right spells the original word exactly, accents included, however it's bracketed.
2. An approved analysis changes only when I change that word myself. Ticking its row on a sheet counts as that.
3. When two groupings have equal support, both are shown and neither is chosen. If the best get their votes from different groups, two that differ in that way are shown first.
4. Only what I approved is evidence, and it counts for every word that contains the group, in any inflected form.
5. Approved entries that contradict one another are in the queue, and no others are.
6. What the screen calls approved is saved. A change that wasn't saved never passes in silence: the screen says so until that word is saved, and so does quitting.
7. The program never writes over my word list, my table or someone else's approvals. Once something else has written or removed the approvals file, `e` replaces no file.
8. Opening or exporting a word approves nothing, and reading its evidence never changes what Enter would approve.
9. A sheet changes exactly the words that I ticked, to exactly the groupings that it showed, all together or not at all.
10. Approving clear words never adds an entry to Conflicts.
11. Known brackets never take a side in a tie. They aren't saved, and give no votes.
12. The same keys give the same approvals, however fast I type them. README.md's limits have the one exception, for keys that spell a terminal's own code.

## Other rules

### Reading the files
- A part can't be empty, or hold a space, a bracket, a `+` or an invisible character. A word may have just one part.
- A bad line in any file stops the program at the start, with its file and line, and exit code 1. That includes a word that's approved twice with the same cuts, a line with nothing but invisible characters, and a no-break space even beside letters.
- A word that's listed twice with the same cuts is one entry. With other cuts it's another entry.
- An approval whose word has left the list, or been cut in another way, stays in the file and the queues, and still votes. It isn't exported. Once it's withdrawn it's in no queue, and only undo brings it back.

### Evidence and contradictions
- A group is evidence for any other word that has its parts, even one of the same length or shorter, but never for its own word.
- A part always counts as its own base word, whether or not the table has it.
- An accent that's typed as a combining character matches the composed letter, as evidence and in contradictions. The spelling keeps the bytes that it came with, so a word and its parts have to encode it the same way.
- Groups that fit together add up their votes. So in *a+b+c+d+e*, `[a b]` and `[c d]` with 2 votes each beat `[b c]` with 3.
- A group whose nesting is tied gets no known bracket, and nor does any group around it, so a tied word may have none. A pair inside a group that lost or tied is still known if all the best groupings have it.
- A word that holds a group's parts without grouping them contradicts nothing. Nor do cuts of words that differ by a capital, such as *Heim+senda* and *heims+enda*.
- Disputed and intended entries vote like any others, also for and against a word's being clear. An intended one contradicts nothing, and loses its mark if its grouping is changed.
- Whether a word is clear doesn't depend on the queue or the search. Neither an intended cut of the same word nor an unapproved one of one or two parts keeps it from being clear.

### Sheets
- A sheet has the All queue's order. One that would be empty isn't opened, and a notice says why.
- Enter with no tick leaves the sheet open. So does a failed save, which keeps the ticks for another try.
- After a sheet, the list has the same queue and search, and the same word selected if it's still there.
- If the selected word itself divides one group in two ways, an entry with that group can't agree with it, and `c` leaves it off.

### Saving and exporting
- Undo goes back to the start of the session.
- What a failed save does depends on the file, whichever command made the change. If the change reached the file before the disk reported an error, it's kept and counts as saved, with a warning that a power cut could undo it. Otherwise it's taken back, and its words are unsaved. That also happens if the file can't be read to find out, and the screen then says that only a new start will show whether it was saved.
- Each cut of a word is unsaved on its own, so quitting can name one spelling twice. Approving the same grouping again saves it. The words of one command are named in the order in which they were loaded: the approvals file's, and then the list's. Ctrl-C and a broken terminal get that report too.
- The approvals file has changed if its bytes aren't those that this session last read or wrote. While that's so, nothing is saved, and the screen says to start again. `e` treats a file that can't be read as changed, and then doesn't replace even its own earlier export.
- The export replaces a file only if each of its lines has an export's three cells, which may hold invisible characters. One that's empty or has only `intended` lines is left alone, since it could be someone's approvals.

### The screen
- In a window of 80 by 24 or more, I can read all of `?` and all of an open word's evidence. For words of up to ten parts, I can also read a sheet's selected row and the grouping that it would replace.
- A line of evidence names three entries and counts the rest. Moving the cursor doesn't scroll the evidence back to its top.
- A tie's first two groupings get their rows first. The preview takes them from the list of words. An open word takes them from its evidence, then its diagram's border, and then the diagram, but leaves a row of each for the evidence and the parts.
