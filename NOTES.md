# Notes

## Open questions about the spec
- Is it quick enough that 50 million mutations take about a minute to record if the calls are wholly
  shuffled, and 20 s if a table is taken backward? Each call then waits for memory. Putting them in
  order later would be quicker, but a pedigree could then no longer be a key.

## Rules that must always hold
1. Any two living or kept trees have the same most recent common ancestor, at every position, as
   if nothing had ever been collected.
2. A living tree, or one that's marked for keeping, is never removed.
3. Collecting twice in a row changes nothing the second time.
4. Nothing useless survives a collection: no extinct lineage, no stretch that nobody inherited, and
   no dead, unmarked ancestor at a position where lines don't meet in it.
5. An id from before a renumbering is never mistaken for another tree of its own pedigree.
6. A call that's refused changes nothing.
7. Collection stays quick with millions of births since the last one, but for the two slow shapes in
   README.md, which the owner has accepted.
8. A birth stores just the stretches that it's given, and changes no other tree.
9. Trees are numbered in order of birth, so a parent's number is lower than its child's.
10. Every living or kept tree carries, at every position, just what it would if nothing had ever
    been collected.
11. Just after a collection, every stored mutation is carried by a living or kept tree, and is
    stored once however many carry it.
12. Mutations never change which trees, stretches and ids a collection leaves.
13. A simulation without mutations pays nothing for them, in time or memory.
14. A new label changes nothing but that tree's label and the origins of the mutations that arose in
    it.
15. Labels never change which trees, stretches and ids a collection leaves.
16. Relabeling every living tree of a large plot takes seconds at most, however many mutations are
    stored.
17. Reading all that a tree carries takes about as long as asking at each position where any
    mutation is stored, or less. README.md has the one exception.
18. The time to record and collect mutations is in proportion to their number, whatever order
    they're recorded in, or their heirs are born in. Only misses of the cache depend on the order.

## Other rules that a user would notice
- A stretch whose start equals its end is accepted and not recorded, so a crossover may fall at
  either end of the genome.
- A collection joins a tree's neighboring stretches if they have the same parent. A birth doesn't.
- Marking a tree twice, or releasing one that has no mark, does nothing. A second death is refused.
- A collection that removes no tree leaves every id valid.
- A pedigree refuses the ids of one that has lost a different number of trees. So a snapshot from
  `collected` and the pedigree that it came from don't mistake each other's ids, unless the snapshot
  is changed, or a dead, unmarked tree is marked or given a seedling after the snapshot is taken.
  The owner has accepted that, since an id is for use only with its own pedigree.
- Two pedigrees are equal if they have the same trees, holding the same mutations, have the same
  count of mutations, and have lost the same number of trees. The order in which mutations were
  recorded doesn't matter, unless one replaced another. So one history ends in equal pedigrees after
  a last collection, whenever the earlier ones were.
- For `==`, two mutations are the same only if they arose in the same tree, or both in removed trees
  with the same label. Equal origins aren't enough, since a new label could tell them apart. A
  tree's earlier labels don't count.
- A dead, unmarked tree can still be given a seedling or a mutation until the next collection, so a
  season's deaths may be recorded before its births. A kept tree can be given either at any time.
- A mutation counts from its tree's birth. At each position a tree carries its own last mutation, or
  else what its parent there carries. A nearer mutation hides an older one, even with the same
  allele.
- A mutation that's replaced by a later one, in the same tree and position, counts as stored until
  the next collection.
- A mutation's origin is the current label of the tree that it arose in, whoever carries it. Once
  that tree is removed, it's the last label that the tree had.
- Any tree that's still recorded can be given a new label, even a trimmed one.
- A census counts only living trees, and counts mutations with the same position and allele
  together.
- If both the tree and the position of a mutation are wrong, the problem that's given is the tree's.
