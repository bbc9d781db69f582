# Notes

## Open questions about the spec
- **How many copies of the genome does a tree carry?** The spec gives two trees one most recent
  common ancestor at a position, so a tree here carries one copy, and takes each position from at
  most one parent. A diploid tree is recorded as two, one for each set of chromosomes.
- **Do "kept trees" include the living?** They're taken to: every rule about kept trees holds for
  the living ones as well as the marked ones.
- **Must a collection be quick for every shape of pedigree?** It's taken to mean breeding
  populations. With the two slow shapes under "Speed" in README.md, millions of births would take
  minutes or more. Curing those would need a different walk.
- **Should a question about a trimmed tree be refused where its record is gone?** `parent_at` and
  `common_ancestor` return none there, just as if it had no parent or the lines never met. A refusal
  would be safer, but the pedigree would have to store where each trimmed tree is still recorded.
- **Should an id from an unrelated pedigree always be refused?** It's accepted if both have lost the
  same number of trees, as two new ones have. To refuse it, each pedigree would need a name from the
  caller or a source of randomness.

## Rules that must always hold
1. Any two living or kept trees have the same most recent common ancestor, at every position, as
   if nothing had ever been collected.
2. A living tree, or one that's marked for keeping, is never removed.
3. Collecting twice in a row changes nothing the second time.
4. Nothing useless survives a collection: no extinct lineage, no stretch that nobody inherited, and
   no dead, unmarked ancestor at a position where lines don't meet in it.
5. An id from before a renumbering is never mistaken for another tree.
6. A call that's refused changes nothing.
7. Collection stays quick with millions of births since the last one.
8. A birth stores just the stretches that it's given, and changes no other tree.
9. Trees are numbered in order of birth, so a parent's number is lower than its child's.

## Other rules that a user would notice
- A stretch whose start equals its end is accepted and not recorded, so a crossover may fall at
  either end of the genome.
- A collection joins a tree's neighboring stretches if they have the same parent. A birth doesn't.
- Marking a tree twice, or releasing one that has no mark, does nothing. A second death is refused.
- A collection that removes no tree leaves every id valid.
- A pedigree refuses the ids of one that has lost a different number of trees. So a snapshot from
  `collected` and the pedigree that it came from don't mistake each other's ids, unless the snapshot
  is changed, or a dead, unmarked tree is marked or given a seedling after the snapshot is taken.
- Two pedigrees are equal if they have the same trees and have lost the same number. So one history
  ends in equal pedigrees after a last collection, whenever the earlier ones were.
- A dead, unmarked tree can still be given a seedling until the next collection, so a season's
  deaths may be recorded before its births. A kept tree can be given one at any time.
