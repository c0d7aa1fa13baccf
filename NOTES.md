# Notes

## Open questions about the spec
- **How is support measured?** The spec doesn't say. Each approved pair is one vote, and a vote for a longer group outweighs any number for shorter ones. Otherwise a common two-part word would outvote a settled analysis of the very group in question.
- **What is a contradiction?** Here, two approved groups of the same parts that are divided in different places, or one word that's approved with two different cuts. A word that holds those parts without grouping them contradicts nothing.

## Rules that must always hold
1. Reading the parts from left to right spells the original word exactly, accents included.
2. An approved analysis changes only when I change that word myself.
3. When two groupings have equal support, both are shown and neither is chosen.
4. Only what I approved is evidence, and it counts for every word that contains the group, in any inflected form.
5. Approved entries that contradict one another are in the queue, and no others are.
6. What the screen calls approved is saved, and the program never writes over my word list, my table or someone else's approvals.
