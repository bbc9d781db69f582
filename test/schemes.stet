// Draws breeding schemes, and checks that each is collected in about the time that its births took.

import random
import ../support/orchard { Orchard }
import ../support/timing { Lap, confirm_quick_once, time_of, timed }

const scheme_count = 40
const births_per_stage = 100_000

// A collection here takes no more than a few times as long as the births. The rest is for noise.
const most_times_as_long = 30
const slack = 1s

// Each scheme has a few stages, with populations of 1 to 512. The trees that start a stage may be
// kept, as founders are.
fn drawn_scheme(seed: Int) {
  var rng = random.new(seed)
  chromosomes = 1 + rng.below(16)
  populations = List.filled_by(1 + rng.below(3), _ => 1 + rng.below(1 << rng.below(10)))

  var (orchard, breeding) = timed(() => {
    var bred = Orchard.new(populations[0], chromosomes)
    for population in populations {
      if rng.chance(0.6) { bred.keep_all() }
      bred.breed(population, births_per_stage / (2 * population))
    }

    bred
  })

  took = time_of(() => { _ = orchard.forest.collect(threads: 1 + rng.below(4)) })
  job = "{seed}: populations {populations}, {chromosomes} chromosomes"
  confirm_quick_once(job, Lap { took, limit: breeding * most_times_as_long + slack })
}

fn main() {
  for seed in 0..scheme_count { drawn_scheme(seed) }
}
