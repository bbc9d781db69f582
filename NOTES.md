# Notes

## Open questions about the spec
There are none.

## Rules that must always hold
1. At every position, any two living or kept trees have the same most recent common ancestor, and
   each carries the same mutation, as if nothing had ever been collected.
2. A living tree, or one that's marked for keeping, is never removed.
3. Collecting twice in a row changes nothing the second time.
4. Nothing useless survives a collection: no extinct lineage, no stretch that nobody inherited, no
   dead, unmarked ancestor at a position where lines don't meet in it, and no mutation that no
   living or kept tree carries. Each mutation is then stored once, however many carry it.
5. Mutations and labels never change which trees, stretches and ids a collection leaves.
6. Trees are numbered in order of birth, so a parent's number is lower than its child's.
7. An id from before a renumbering is never mistaken for another tree of its own pedigree.
8. A call that's refused changes nothing.
9. A birth stores just the stretches that it's given, and changes no other tree.
10. A new label changes nothing but that tree's label and the origins of the mutations that arose in
    it.
11. A pedigree can be a key, so how it's stored depends only on what `==` compares.
12. A simulation without mutations pays nothing for them, in time or memory.
13. Large studies stay quick. The owner has accepted the slow shapes and limits in README.md, and
    the times for recording mutations backward or shuffled.
    - A collection is quick with millions of births since the last one.
    - The time to record and collect mutations is in proportion to their number, whatever order
      they're recorded in, or their heirs are born in. Only misses of the cache depend on the order.
    - Reading all that a tree carries takes about as long as asking at each position where any
      mutation is stored, or less, up to the limit of 65,536 such positions.
    - Relabeling every living tree of a large plot takes seconds at most, however many mutations are
      stored.

## Other rules that a user would notice
- A stretch whose start equals its end is accepted and not recorded, so a crossover may fall at
  either end of the genome.
- Marking a tree twice, or releasing one that has no mark, does nothing. A second death is refused.
- A dead, unmarked tree can still be given a seedling or a mutation until the next collection, so a
  season's deaths may be recorded before its births. A kept tree can be given either at any time.
- A mutation counts from its tree's birth. A nearer one hides an older one, even with the same
  allele.
- If both the tree and the position of a mutation are wrong, the problem that's given is the tree's.
  `parent_at` and `common_ancestor` give the position's.
- A collection that removes no tree leaves every id valid.
- A pedigree refuses the ids of one that has lost a different number of trees. So a snapshot from
  `collected` and the pedigree that it came from don't mistake each other's ids, unless the snapshot
  is changed, or a dead, unmarked tree is marked or given a seedling after the snapshot is taken.
  The owner has accepted that, since an id is for use only with its own pedigree.
- Two pedigrees are equal if they have the same trees, holding the same mutations, have the same
  count of mutations, and have lost the same number of trees. The order in which mutations were
  recorded doesn't matter, unless one replaced another. So one history ends in equal pedigrees after
  a last collection, whenever the earlier ones were.
- For `==`, two mutations are the same only if they arose in the same tree, or both in removed trees
  with the same label. Equal origins aren't enough, since a new label could tell them apart.
