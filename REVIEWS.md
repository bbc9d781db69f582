# Reviews

## 2027-01-07, at a26cc3e
I found no wrong answer within one pedigree, and no panic. There are two bugs of speed, both with
mutations, and one question for the owner. Times are from `stet build`, on four cores.

### What I tried
- 20,000 random histories of up to 4,096 births, against a model of my own that forgets nothing.
  They had genomes of 1 position to the largest Int, with the lengths around 2^8, 2^16, 2^36 and
  2^56. They had gaps, shuffled and empty stretches, marks, releases, seedlings and mutations of
  dead trees, new labels for trimmed ones, extreme labels and alleles, and 1 to 64 threads. Common
  ancestors, labels, `mutation_at`, `mutations` and the census matched before and after each
  collection, and the counts after it. A second collection gave an equal pedigree, and so did a run
  that was collected just once.
- An empty pedigree, an extinct one, positions outside the genome, the demo, and the README's two
  examples from another project. All were right.
- The time of up to 6 million births, in populations of 1 to 5,000, with and without mutations, and
  of the same mutations recorded in different orders.

### Bug 1. Recording mutations position by position takes minutes, where tree by tree takes seconds
**Input.** Give the plot's 10,000 founders their known variants in the order that a table of
genotypes lists them, which is a row for each position.

```stet
var forest = Pedigree.new(24_000_000_000)
founders = List.filled_by(10_000, label => forest.birth(label, []))
for site in 0..5000 {
  for tree in founders { forest.mutate(tree, site * 1000, 1) }
}
```

**Right answer.** It should take seconds. With the two loops swapped it takes 4 s, and gives an
equal pedigree. The README doesn't say that the order matters.

**What it did.** It took 176 s, and each call gets slower as more are stored.

| Sites | Mutations | Tree by tree | Position by position |
|-:|-:|-:|-:|
| 600 | 6 million | 0.6 s | 11 s |
| 1,200 | 12 million | 1.1 s | 25 s |
| 2,500 | 25 million | 2.1 s | 62 s |
| 5,000 | 50 million | 4.0 s | 176 s |

With 20,000 sites that are each given to a random quarter of the founders, it's 205 s against 6 s.

### Bug 2. One mutation in each generation can make a collection take minutes
**Input.** A long line of clones, each of which leaves a living seedling with the next stretch of
the genome. That's an unusual scheme, but it's within the spec's millions of births.

```stet
n = 3_000_000
var forest = Pedigree.new(n * 100), rng = random.new(1)
var parent = forest.birth(0, [])
for g in 0..n {
  _ = forest.birth(g, [Stretch { parent, start: g * 100, end: g * 100 + 100 }])
  clone = forest.birth(g, [Stretch { parent, start: 0, end: n * 100 }])
  forest.mutate(clone, rng.below(n * 100), 1)
  forest.death(replace(edit parent, clone))
}
forest.death(parent)
_ = forest.collect()
```

**Right answer.** It should take seconds, as it does without the `mutate` line. The spec says that a
collection "must stay quick with millions of births". This isn't either of the README's slow shapes,
since these stretches touch and are never swapped.

**What it did.** `collect` took 230 s.

| n | Births | Without mutations | With them |
|-:|-:|-:|-:|
| 500,000 | 1 million | 0.5 s | 6.7 s |
| 2,000,000 | 4 million | 6.9 s | 111 s |
| 3,000,000 | 6 million | 5.2 s | 230 s |

A selfed line with 12 chromosomes is slowed too, but far less. Its 6 million births are collected in
2.3 s, or in 11 s with a mutation in each.

### For the owner to decide
**Should a snapshot's id be able to name a different tree in the pedigree that it came from?**
NOTES.md allows it if a dead, unmarked tree is marked or given a seedling after the snapshot. With
`relabel`, that slip now overwrites another tree's label, with no warning:
1. A and B are founders, labeled 1 and 2. A dies. Take a snapshot with `collected`, and get B's id in
   it.
2. In the original, mark A for keeping. A founder C is born and dies. Collect.
3. In the original, give the label 90001 by the snapshot's id for B.

The call is accepted. A's label reads 90001, and B's still reads 2. The README does say to use an id
only with its own pedigree, but most such slips are refused, so a user could come to rely on that.

I also tried three limits that the owner has already accepted, and they're as the README says. An
id from another pedigree can be accepted, and `relabel` then changes the wrong tree.
`common_ancestor` gives none where a tree is trimmed. And 50,000 separate stretches through 50,000
clones took 24 s.

## 2027-01-07, at aed3150
I looked where the review above didn't, and found no wrong answer and no panic. There are three more
bugs of speed, numbered on from its two. Times are from `stet build`, on four cores.

### What I tried
- 300 large random histories, of up to 820,000 births and 126 million in all. They had populations
  of 1 to 65,536, up to 200 stretches from five parents in a birth, stretches crowded at one end of
  a huge genome, gaps, late founders, marks and new labels. The census, the count of mutations, and
  `mutations` for a sample of trees matched genomes that I copied forward at up to 26 positions.
  Common ancestors of sampled pairs matched a twin that was never collected, and collecting that
  twin gave an equal pedigree.
- 32 simulations at once with `parallel`, and 64 snapshots and censuses of one pedigree at once. All
  agreed. slow/many_trees.stet passes.
- Refused births with extreme stretches, and calls on a trimmed tree. Each refusal gave the right
  problem, and changed nothing.
- Four to six million births of backcrossing, mating in a ring, a cloned hybrid, a mostly clonal
  stand, and a long bottleneck. Each was collected in under 2 s.
- Reading every living tree's mutations, and collecting tens of millions of mutations.

### Bug 3. Reading the living trees' mutations takes minutes, even just after a collection
**Input.** Run the README's simulation with 20,000 diploid trees and mutations on 10 positions.
Collect, as the README advises, and then read each living tree's genotype. `Stand` is in
bench/stand.stet.

```stet
var stand = Stand.new(20_000, 12, sites: 10)
for year in 1..=6000 {
  stand.grow_a_year()
  if year % 2000 == 0 { stand.renumber(stand.forest.collect()) }
}
trees = stand.living.flat_map(diploid => diploid.list())
genotypes = trees.map(tree => stand.forest.mutations(tree))
```

**Right answer.** It should take seconds. Each tree carries just 10 mutations, and `mutation_at` at
those 10 positions gives the same lists in 1 s. The whole simulation takes about 12 s.

**What it did.** The last line took 417 s. With the README's own 5,000 trees it takes 56 s, against
0.2 s. With 5,000 trees and no mutation ever recorded, it takes 72 s to return 10,000 empty lists,
though the README says that "mutations cost nothing unless you record some".

### Bug 4. A collection takes minutes if seedlings aren't born in their parents' order
**Input.** Give 10,000 founders their variants tree by tree, which is the quick order in bug 1. Then
replace each with a graft, in no particular order.

```stet
var forest = Pedigree.new(24_000_000_000), rng = random.new(1)
var founders = List.filled_by(10_000, label => forest.birth(label, []))
for tree in founders {
  for site in 0..10_000 { forest.mutate(tree, site * 1000, 1) }
}
rng.shuffle(edit founders)
for parent in founders {
  _ = forest.birth(1, [Stretch { parent, start: 0, end: 24_000_000_000 }])
  forest.death(parent)
}
_ = forest.collect()
```

**Right answer.** It should take about as long as it does without the `shuffle` line, since the same
numbers of trees and mutations are left. There are only 20,000 births.

**What it did.** `collect` took 268 s, against 27 s. Both need 15 GB. With 5,000 sites it takes 49 s
against 9 s, or 91 s if the founders are taken in reverse.

### Bug 5. A line of clones with small seedlings takes minutes to collect, with no mutations
**Input.** Each clone of a long line leaves a living seedling that's recorded at one short, random
stretch. The last clone is still alive. Like bug 2, it's an unusual scheme.

```stet
length = 24_000_000_000
var forest = Pedigree.new(length), rng = random.new(1)
var parent = forest.birth(0, [])
for g in 0..3_000_000 {
  start = rng.below(length - 10_000)
  _ = forest.birth(g, [Stretch { parent, start, end: start + 10_000 }])
  clone = forest.birth(g, [Stretch { parent, start: 0, end: length }])
  forest.death(replace(edit parent, clone))
}
_ = forest.collect()
```

**Right answer.** It should take seconds, since the spec says that a collection "must stay quick
with millions of births". It isn't either of the README's slow shapes: each seedling's line meets
the living clone's in its own parent, and nothing is swapped. With stretches of 1,000 million
positions it takes 2.4 s, and leaves more stretches.

**What it did.** `collect` took 206 s for these 6 million births, 42 s for 2 million, and 16 s for 1
million.

### For the owner to decide
**Is the README's slowest case acceptable at the sizes that the spec names?** If the last clone in
bug 5 dies too, its lines are the README's "many separate stretches that pass through many
generations without meeting". Just 200,000 births, with stretches of 24,000 positions, then hadn't
been collected when I stopped the run after a minute.
