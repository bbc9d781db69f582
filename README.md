# pedigree
This Stet package keeps the pedigree of a long breeding simulation small enough to fit in memory.
You tell it the births, the deaths and the stretches of genome that each seedling took from each
parent. A *collection* then discards extinct lineages and splices out ancestors where nothing
branches, separately for each stretch. What's left is a compact, renumbered pedigree of the living
trees, those marked for keeping, and the ancestors where their lines meet. It carries along any
mutations that the living and kept trees inherited.

## Recording and collecting
In your own Stet project, run `stet add PATH/TO/THIS/FOLDER forest/pedigree`. Then save this as
src/main.stet, and run it with `stet run src/main.stet`.

```stet
import forest/pedigree { Pedigree, Stretch }

fn main() {
  var forest = Pedigree.new(1000)  // The genome has positions 0 to 999.
  mother = forest.birth(1900, [])  // The first argument is a label, here the year.
  father = forest.birth(1905, [])
  sibling = forest.birth(1950, [Stretch { parent: mother, start: 0, end: 1000 }])
  seedling = forest.birth(1960, [
    Stretch { parent: mother, start: 0, end: 400 },
    Stretch { parent: father, start: 400, end: 1000 },
  ])

  forest.death(mother)
  forest.death(father)
  renumbering = forest.collect()  // The father goes, since no lines meet in him.

  // The old ids are refused from now on, so exchange them for new ones.
  a = renumbering.get(sibling) else panic("a living tree is never removed")
  b = renumbering.get(seedling) else panic("a living tree is never removed")
  if forest.common_ancestor(a, b, 250) is some(ancestor) {
    Console.print("{forest.tree_count()} trees, and the lines meet in {forest.label(ancestor)}")
  }
}
```

That prints `3 trees, and the lines meet in 1900`. demo/main.stet is a whole simulation to start
from. To run it in this folder, use `stet build demo/main.stet -o tmp/demo && tmp/demo`.

| Call | What it does |
|-|-|
| `birth(label, stretches)` | Adds a living tree and returns its id. A stretch includes its start and not its end. Stretches may come in any order and leave gaps, but can't overlap. |
| `death(tree)` | Records a death. |
| `keep(tree)`, `release(tree)` | Marks a tree for keeping after its death, or takes the mark away. |
| `collect()` | Collects in place, and returns a `Renumbering`. Its `get(tree)` gives the new id, or none for a tree that was removed. |
| `collected()` | Returns the collected pedigree and its `Renumbering`, and leaves this one alone. |
| `common_ancestor(a, b, position)` | Returns the most recent common ancestor, or none if the lines never meet. A tree counts as its own ancestor. |
| `parent_at(tree, position)`, `stretches(tree)` | Say whom a tree inherited from. After a collection, that's the nearest ancestor that's still recorded at each position. |
| `label(tree)`, `status(tree)` | Return a tree's label, and whether it's living, kept or trimmed. |
| `relabel(tree, label)` | Gives a tree a new label, as if it had been born with it. The tree may be living, dead or trimmed, and every id stays valid. |
| `tree_count()`, `stretch_count()`, `tree(number)` | Give the pedigree's size, and its trees, which are numbered from 0 in order of birth. |
| `mutate(tree, position, allele)` | Records a mutation. The allele is any whole number. |
| `mutation_at(tree, position)`, `mutations(tree)` | Return what a tree carries at a position, or all of it in order of position. A `Mutation` has a position, an allele and an origin. |
| `census()` | Returns a `Variant` for each position and allele that some living tree carries, with a count of those trees, in order of position and then allele. |
| `mutation_count()` | Says how many mutations are stored. Each one that's recorded adds one, and only a collection lowers it. |

A call that's refused fails with a `Problem`. Use an id only with the pedigree that it came from,
since one from another pedigree is accepted if both have lost the same number of trees.

- **A tree has one copy of the genome.** For a diploid, record two trees, one from each gamete, and
  give each its stretches from the two copies in that parent. Lay chromosomes end to end. Positions
  have 64 bits, so a conifer's genome fits.
- **The living count as kept.** Every rule about kept trees holds for living ones too.
- **Mark a tree before the first collection after its death.** Otherwise it's removed, or *trimmed*
  to the positions where lines meet in it. A trimmed tree can't be marked, be given a seedling or
  a mutation, or be asked what it carries. At other positions, `parent_at` and `common_ancestor`
  return none for it, just as if it had no parent.

## Mutations
There's no need to keep a tree for the sake of its mutations.

```stet
import forest/pedigree { Pedigree, Stretch }

fn main() {
  var forest = Pedigree.new(1000)
  mother = forest.birth(1900, [])
  seedling = forest.birth(1950, [Stretch { parent: mother, start: 0, end: 1000 }])
  forest.mutate(mother, 250, allele: 7)  // The seedling inherits it, though it's already born.
  forest.death(mother)
  renumbering = forest.collect()  // The mother goes, and her mutation stays.

  tree = renumbering.get(seedling) else panic("a living tree is never removed")
  if forest.mutation_at(tree, 250) is some(mutation) {
    Console.print("allele {mutation.allele} arose in {mutation.origin}")
  }

  for variant in forest.census() {
    Console.print("{variant.count} living, with allele {variant.allele} at {variant.position}")
  }
}
```

That prints `allele 7 arose in 1900`, and then `1 living, with allele 7 at 250`.

At each position, a tree carries its own last mutation, or else what its parent there carries. A
mutation's origin is the label of the tree that it arose in. A collection keeps just the mutations
that some living or kept tree carries, each stored once. All of this can be read at any time. A
census counts only living trees, and counts mutations with the same position and allele together.

`forest.relabel(specimen, 90_001)` changes a label, here to a catalog number. That becomes the
origin of every mutation that arose in the specimen, whenever it was recorded and whoever carries
it. Those that it inherited keep their origins, as do those of other trees that had the same label.
Once a tree is removed, its mutations keep its last label. A call takes the same short time however
many mutations are stored.

## Speed
On a 2.1 GHz Xeon, a whole simulation of 5,000 diploid trees with 12 chromosomes over 6,000 years
takes about 2 s and 370 MB. It has 6 million births, is collected every 2,000 years, and keeps ten
diploids every 500 years. With a mutation in each birth, it takes about 4 s and 570 MB. Mutations
cost nothing unless you record some. [SPEED.md](SPEED.md) has the tables, and how to repeat them.

- Each collection goes over all that the last one left, so collecting less often is quicker, if you
  have the memory. A census makes a collected copy, so it costs a collection and more.
- A collection of a large pedigree uses up to four idle cores. `collect(threads: n)` chooses another
  number, and the result is the same. Each thread costs memory, so a number above 64 counts as 64.
- Reading what a tree carries goes back through its ancestors, so collect first if you're going to
  ask about many trees. Reading all the living takes 0.1 s with mutations on 10 positions, and about
  a minute if they're spread out. The simulation that was timed for that keeps no diploids.
- Recording mutations takes time in proportion to their number, but an order that jumps about misses
  the cache. Fifty million take 4 s tree by tree, and 65 s if they're shuffled.

Two shapes are slow to collect, and their time can grow with the square of the births:
- One has many separate stretches that pass through many generations without meeting.
- The other has two lines that swap stretches in every generation and never meet, where the births
  leave gaps between their stretches.

There are also two limits, past which the answers are the same but take longer:
- If mutations are stored at more than 65,536 positions, `mutations` goes through the tree's whole
  ancestry. Up to there, it takes about as long as asking `mutation_at` at each of them, or less.
- A collection is slower, and needs about twice the working memory, if the genome has 2^36 positions
  or more (69,000 million), or there are 2^28 trees or more.

## What's proved
These are proved of the tuned code itself, down to its bytes and bits, for any genome length and
any number of trees and threads. Each is about one call at a time, and holds if that call returns.
Whole histories, time and memory are only tested. A *current* id is one that names a tree and isn't
out of date.

**These hold of a collection,** by `collect` or `collected`:
- Any two living or kept trees have the same most recent common ancestor after it as before, at
  every position, or still have none.
- It never removes a living or kept tree. The renumbering leads to a tree with the same label,
  that's living or kept just as it was. Any other tree that's left is trimmed.
- Nothing useless survives. A trimmed tree stays only if it's the most recent common ancestor of two
  living or kept trees at some position. At other positions, it has no parent and no child.
  Neighboring stretches with the same parent are joined.
- Collecting again straight away keeps every tree, with the same id, label, status and stretches.
- The survivors are numbered from 0 in order of birth, without gaps, and no two get the same id.
- The renumbering, labels, statuses and stretches are the same for any number of threads.
- If it removes any tree, the ids from before it are out of date in the collected pedigree.
- Every living or kept tree carries the same after it as before, at every position. Each of those
  mutations stays tied to the tree that it arose in, so a later `relabel` of that tree reaches it.
  If that tree is removed, no `relabel` does.
- Every mutation that it leaves is carried by a living or kept tree.
- Mutations and labels make no difference to the trees, stretches and ids that it leaves.

**These hold of births, deaths, marks, mutations and labels:**
- A birth is accepted exactly when its stretches are inside the genome and don't overlap, and each
  parent has a current id and isn't trimmed. It adds one living tree, with the given label and just
  those stretches, less the empty ones. No other tree's label, status or stretches change.
- A death, a mark or a release changes just that one thing about that one tree.
- A mutation is accepted exactly when its position is inside the genome, and its tree has a current
  id and isn't trimmed. It's stored as arising in that tree, in place of any that the tree had
  there, and adds one to the count. Nothing else that's stored changes.
- Births, deaths, marks and releases change no mutation.
- A new label is accepted exactly when the id is current. It changes that tree's label, and nothing
  else that's stored. `mutation_at` then gives it as the origin of just the mutations that arose in
  that tree. Its effect on `mutations` and `census` is only tested.
- When one of those six calls is refused, nothing changes.

**These hold of reading:**
- `stretches` and `parent_at` return what's stored, and `common_ancestor` returns the most recent
  ancestor that two trees share by those stretches.
- `mutation_at` returns the tree's mutation at that position, or else that of its nearest ancestor
  that has one. Its origin is the current label of the tree that it arose in, or a removed tree's
  last.
- `mutation_at` and `mutations` are refused for just the same reasons as `mutate`, except that
  `mutations` has no position to be wrong.
- Every call of a pedigree that takes an id refuses one that's out of date. That doesn't cover an id
  from another pedigree, even a copy or a snapshot of this one, which may be taken for another tree.

The rules about a collection and a new label are stated in laws.stet. They follow from history.stet,
which says what a collection should leave, ancestry.stet, which says what a common ancestor is, and
carrying.stet, which says what a tree carries. Those three are short, and are the ones to compare
with the spec. proofs/ has the lemmas. Proving it all from nothing takes three or four minutes on
four cores.

## What's checked at run time
- A tree's stretches are in order, don't overlap, and come from trees with lower numbers. That's
  proved of births. A collection checks it for each tree that it stores, and panics if it's false.
- It isn't proved that calls end, or that they never panic. Indexes and arithmetic that the compiler
  can't prove safe are checked.

## What's only tested
- Common ancestors are as if nothing had ever been collected, across a whole history of births and
  collections. Generated histories are compared at each collection with a slow model that never
  forgets anything, for every pair of living or kept trees at every position. Larger ones, with
  genomes of every length, are compared with a plain collector in tests/plain.tests.
- What trees carry across a whole history is tested in the same way. So are the lists that
  `mutations` and `census` return, and `mutation_count` after a collection, which shows that each
  mutation is stored once. They're compared with the model, in histories where labels change too,
  and with each other and `mutation_at` on the larger ones.
- `==` and keys depend only on the trees, their mutations, the count of those, and how many trees
  have been removed. So a second collection gives an equal pedigree, and so does collecting the same
  history more or less often, or on more threads. A tree's earlier labels leave no trace.
- A snapshot from `collected`, and the pedigree that it came from, don't mistake each other's ids.
  NOTES.md has the exceptions.
- Tests also check `stretch_count` after a collection, and which `Problem` a refusal gives.
- The scripts in test/ hold large jobs to time limits, and check their answers. They include
  collections of millions of births, and the whole simulation above, whose checksum is compared with
  the untuned collector's. Memory is only measured by hand.

## What's where
| Folder | What it holds |
|-|-|
| The top | The package is here. pedigree.stet has its calls, and a .tests file tests the module of the same name. |
| proofs/ | These are the lemmas behind the claims. proofs/found/ has proofs that `stet prove` saved. |
| tests/ | These tests use the package as a caller would. They're worked examples, and comparisons with slow models. |
| test/ | These scripts are built as programs, and time large jobs. `stet test` only runs them with `--scripts`. |
| slow/ | These two programs need about 7 and 10 GB, so they're run by hand. Each says how at its top. |
| bench/ | These three programs time the simulation and single collections, for SPEED.md. |
| support/ | The tests, scripts and benchmarks share these simulated populations and helpers. |
| demo/ | This is a whole simulation, which needs nothing but the package. |

To check a change, run `stet prove --thorough` and then `stet test --thorough --scripts`. NOTES.md
has the rules that a change has to keep.
