// Draws breeding schemes, and checks that each is collected in about the time that its births took.

import random
import ../support/orchard { Orchard }

const scheme_count = 40
const births_per_stage = 100_000

// A collection here takes no more than a few times as long as the births. The rest is for noise.
const most_times_as_long = 30
const slack = 1s

data TooSlow { schemes: Int }

// Each scheme has a few stages, with populations of 1 to 512. The trees that start a stage may be
// kept, as founders are.
fn is_quick(seed: Int) -> Bool {
  var rng = random.new(seed)
  chromosomes = 1 + rng.below(16)
  populations = List.filled_by(1 + rng.below(3), _ => 1 + rng.below(1 << rng.below(10)))

  began = Clock.monotonic()
  var plot = Orchard.new(populations[0], chromosomes)
  for population in populations {
    if rng.chance(0.6) { plot.keep_all() }
    plot.breed(population, births_per_stage / (2 * population))
  }

  bred = Clock.monotonic()
  _ = plot.forest.collect(threads: 1 + rng.below(4))
  (breeding, collecting) = (bred - began, Clock.monotonic() - bred)
  times = "bred in {breeding.ms()} ms, collected in {collecting.ms()} ms"
  Console.print("{seed}: populations {populations}, {chromosomes} chromosomes, {times}")
  collecting < breeding * most_times_as_long + slack
}

fn main() {
  var slow = 0
  for seed in 0..scheme_count { slow += Int(not is_quick(seed)) }
  if slow > 0 { fail TooSlow { schemes: slow } }
}
