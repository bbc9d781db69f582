# Reviews

## 2027-01-07, at a26cc3e
I found no wrong answer within one pedigree, and no panic. There are two bugs of speed, both with
mutations, and one question for the owner. Times are from `stet build`, on four cores.

### What I tried
- 20,000 random histories of up to 4,096 births, against a model of my own that forgets nothing.
  They had genomes of 1 position to the largest Int, with the lengths around 2^8, 2^16, 2^36 and
  2^56. They had gaps, shuffled and empty stretches, marks, releases, seedlings and mutations of
  dead trees, new labels for trimmed ones, extreme labels and alleles, and 1 to 64 threads. Common
  ancestors, labels, `mutation_at`, `mutations` and the census matched before and after each
  collection, and the counts after it. A second collection gave an equal pedigree, and so did a run
  that was collected just once.
- An empty pedigree, an extinct one, positions outside the genome, the demo, and the README's two
  examples from another project. All were right.
- The time of up to 6 million births, in populations of 1 to 5,000, with and without mutations, and
  of the same mutations recorded in different orders.

### Bug 1. Recording mutations position by position takes minutes, where tree by tree takes seconds
**Input.** Give the plot's 10,000 founders their known variants in the order that a table of
genotypes lists them, which is a row for each position.

```stet
var forest = Pedigree.new(24_000_000_000)
founders = List.filled_by(10_000, label => forest.birth(label, []))
for site in 0..5000 {
  for tree in founders { forest.mutate(tree, site * 1000, 1) }
}
```

**Right answer.** It should take seconds. With the two loops swapped it takes 4 s, and gives an
equal pedigree. The README doesn't say that the order matters.

**What it did.** It took 176 s, and each call gets slower as more are stored.

| Sites | Mutations | Tree by tree | Position by position |
|-:|-:|-:|-:|
| 600 | 6 million | 0.6 s | 11 s |
| 1,200 | 12 million | 1.1 s | 25 s |
| 2,500 | 25 million | 2.1 s | 62 s |
| 5,000 | 50 million | 4.0 s | 176 s |

With 20,000 sites that are each given to a random quarter of the founders, it's 205 s against 6 s.

### Bug 2. One mutation in each generation can make a collection take minutes
**Input.** A long line of clones, each of which leaves a living seedling with the next stretch of
the genome. That's an unusual scheme, but it's within the spec's millions of births.

```stet
n = 3_000_000
var forest = Pedigree.new(n * 100), rng = random.new(1)
var parent = forest.birth(0, [])
for g in 0..n {
  _ = forest.birth(g, [Stretch { parent, start: g * 100, end: g * 100 + 100 }])
  clone = forest.birth(g, [Stretch { parent, start: 0, end: n * 100 }])
  forest.mutate(clone, rng.below(n * 100), 1)
  forest.death(replace(edit parent, clone))
}
forest.death(parent)
_ = forest.collect()
```

**Right answer.** It should take seconds, as it does without the `mutate` line. The spec says that a
collection "must stay quick with millions of births". This isn't either of the README's slow shapes,
since these stretches touch and are never swapped.

**What it did.** `collect` took 230 s.

| n | Births | Without mutations | With them |
|-:|-:|-:|-:|
| 500,000 | 1 million | 0.5 s | 6.7 s |
| 2,000,000 | 4 million | 6.9 s | 111 s |
| 3,000,000 | 6 million | 5.2 s | 230 s |

A selfed line with 12 chromosomes is slowed too, but far less. Its 6 million births are collected in
2.3 s, or in 11 s with a mutation in each.

### For the owner to decide
**Should a snapshot's id be able to name a different tree in the pedigree that it came from?**
NOTES.md allows it if a dead, unmarked tree is marked or given a seedling after the snapshot. With
`relabel`, that slip now overwrites another tree's label, with no warning:
1. A and B are founders, labeled 1 and 2. A dies. Take a snapshot with `collected`, and get B's id in
   it.
2. In the original, mark A for keeping. A founder C is born and dies. Collect.
3. In the original, give the label 90001 by the snapshot's id for B.

The call is accepted. A's label reads 90001, and B's still reads 2. The README does say to use an id
only with its own pedigree, but most such slips are refused, so a user could come to rely on that.

I also tried three limits that the owner has already accepted, and they're as the README says. An
id from another pedigree can be accepted, and `relabel` then changes the wrong tree.
`common_ancestor` gives none where a tree is trimmed. And 50,000 separate stretches through 50,000
clones took 24 s.
