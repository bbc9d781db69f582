// Runs one history through pedigrees that are collected at different times.

import pedigree { Pedigree, Stretch, Tree }

const genome_length = 4

// A tree is named by its first label, which is the step at which it was born.
type Run { forest: Pedigree = Pedigree.new(genome_length), ids: Map<Int, Tree> = Map() }

fn Run.id(self, label: Int) -> Tree { @ids.get(label) else panic("tree {label} was removed") }

fn Run.birth(edit self, label: Int, parents: [Int]) {
  stretches = List.filled_by(parents.size, start => {
    Stretch { parent: @id(parents[start]), start, end: start + 1 }
  })

  @ids[label] = @forest.birth(label, stretches)
}

fn Run.collected(self) -> Run {
  (forest, renumbering) = @forest.collected()
  var run = Run { forest }
  for label, old_id in @ids {
    if renumbering.get(old_id) is some(new_id) { run.ids[label] = new_id }
  }

  run
}

// A number picks one of the living trees, and a Bool picks one of two runs.
type Step =
  | birth([u8; genome_length])
  | founder
  | death(u8)
  | mutate(u8, u8)
  | collect(Bool)
  | snapshot(Bool)

type Steps = List<Step> where it.size <= 40

// Returns the two runs, and every snapshot and earlier state of them.
fn follow(steps: [Step]) -> ([Run; 2], List<Run>) {
  var runs = [Run {}, Run {}], seen = List<Run>(), living = List<Int>()
  for label, step in steps {
    match step {
      :collect(which) => {
        seen.push(runs[Int(which)])
        runs[Int(which)] = runs[Int(which)].collected()
      }
      :snapshot(which) => seen.push(runs[Int(which)].collected())
      :death(pick) if not living.is_empty() => {
        dead = living.remove(Int(pick) % living.size)
        for edit run in runs { run.forest.death(run.id(dead)) }
      }
      :mutate(pick, at) if not living.is_empty() => {
        mutant = living[Int(pick) % living.size]
        for edit run in runs {
          run.forest.mutate(run.id(mutant), Int(at) % genome_length, label)
        }
      }
      :birth(picks) if not living.is_empty() => {
        parents = picks.map(pick => living[Int(pick) % living.size])
        for edit run in runs { run.birth(label, parents) }
        living.push(label)
      }
      else => {
        for edit run in runs { run.birth(label, []) }
        living.push(label)
      }
    }
  }

  (runs, seen)
}

test "any id from one history is refused, or names the tree that it always did" (steps: Steps) {
  (runs, seen) = follow(steps)
  all = seen + runs.list()
  for source in all {
    for label, id in source.ids {
      for run in all {
        found = run.forest.label(id) catch _ { continue }
        expect found == label
      }
    }
  }
}

test "one history ends in equal pedigrees, whenever they were collected" (steps: Steps) {
  (runs, _) = follow(steps)
  expect runs[0].collected().forest == runs[1].collected().forest
}

test "new labels give equal pedigrees, before a collection or after it" (steps: Steps, label: Int) {
  (runs, _) = follow(steps)
  var early = copy runs[0], late = runs[1].collected()
  for tree in late.ids.keys() {
    early.forest.relabel(early.id(tree), label ^ tree)
    late.forest.relabel(late.id(tree), label ^ tree)
  }

  expect early.collected().forest == late.forest
}
