# Speed
These are the measurements behind the short account in [README.md](README.md). The times are from a
2.1 GHz Xeon, and vary by about 20%. Run the commands in this folder.

## A whole simulation
The simulation is in support/simulation.stet. It has 5,000 diploid trees with 12 chromosomes, and
runs for 6,000 years, which is 6 million births of 24 stretches each. It marks ten diploids for
keeping every 500 years. The times include the births and deaths, and the births take about 1.2 s.

| Collected every | Four threads | One thread |
|-:|-:|-:|
| 2,000 years | 2.1 s, 370 MB | 4.0 s, 340 MB |
| 100 years | 6.2 s, 190 MB | 13.8 s, 140 MB |

The first row is `stet build bench/simulation.stet -o tmp/stand && tmp/stand 5000 6000 2000`.

## The same with mutations
Here's the same simulation on four threads, with a mutation in each of its 6 million births, and a
census at the end.

| Collected every | Spread out | On 1,000 positions | On 10 positions |
|-:|-:|-:|-:|
| 2,000 years | 4.1 s, 570 MB | 3.7 s, 570 MB | 3.9 s, 560 MB |
| 100 years | 11 s, 310 MB | 12 s, 300 MB | 13 s, 240 MB |

The first is `stet build bench/mutations.stet -o tmp/mutations && tmp/mutations 5000 6000 2000
24000000000`, where the last number is the positions. It leaves 81,172 mutations, and the same 3.2
million stretches as without them. The census takes up to 1.4 s of those times.

## Reading
This is the time to call `mutations` for all 10,000 living copies after the simulation's last
collection. Unlike the runs above, this one keeps no diploids.

| No mutations | On 10 positions | On 1,000 positions | Spread out |
|-:|-:|-:|-:|
| 2 ms | 0.1 s | 25 s | 55 s |

## Recording mutations and labels
Recording mutations and collecting them take time in proportion to their number, in any order. An
order that jumps about costs more for each, since it misses the cache. This is the time to give
10,000 founders 5,000 variants each, which takes 2 GB.

| Tree by tree | Position by position | The same, backward | All 50 million shuffled |
|-:|-:|-:|-:|
| 4 s | 5.5 s | 20 s | 65 s |

If each founder is then replaced by a graft, the collection takes about 10 s and 8.5 GB, whatever
order the grafts were born in. slow/large_studies.stet times all of these, the reading above, and
the two long lines of clones below.

A million calls of `relabel` take a few milliseconds, however many mutations are stored.

## One collection
Each row below is one collection of a randomly mating plot, with a crossover in each chromosome.

| Population | Generations | Chromosomes | Births | Trees left | Four threads | One thread |
|-:|-:|-:|-:|-:|-:|-:|
| 1,000 | 10,000 | 1 | 10 million | 9,992 | 0.25 s | 0.4 s |
| 10,000 | 1,000 | 1 | 10 million | 84,098 | 0.3 s | 0.5 s |
| 1,000 | 2,000 | 12 | 2 million | 56,714 | 0.35 s | 0.9 s |
| 1,000,000 | 10 | 1 | 11 million | 3,255,690 | 1.3 s | 1.9 s |

The first row is `stet build bench/main.stet -o tmp/bench && tmp/bench 1000 10000 1 4`, where the
last number is the threads.

## Births
A birth is quickest and smallest if it has up to 64 stretches, in order, that cover the genome and
come from one or two parents. With the 12 chromosomes above it takes 92 bytes. Any other takes 20
bytes, and about 13 for each stretch.

## Long lines, and the slow shapes
A collection takes a step for each tree, and one for each ancestor that an inherited stretch passes
through, though stretches that touch can share a step. Take a line of 3 million clones, each of
which leaves a living seedling with one stretch. If those stretches are side by side, and each clone
has a mutation, it's collected in 2.5 s. If they have 10,000 positions from random places, and the
last clone lives, it takes 4.5 s. Twice the clones take about twice the time.

The first slow shape has many separate stretches that pass through many generations without meeting.
If that line's seedlings take 24,000 random positions each, and the last clone dies too, 100,000
births take 6 s, and just 200,000 take 35 s. Likewise, 10,000 separate stretches through a line of
5,000 clones take 1.3 s, and 50,000 through 50,000 take 17 s.

The second has two lines that swap stretches in every generation and never meet, where the births
leave gaps between their stretches. With a gap at each crossover, 50,000 births take 3 s, and
100,000 take 15 s. Without gaps, a million take under a second.
