// The simulation that SPEED.md times: a stand with 12 chromosomes, which is collected
// as it grows.

import ./stand { Stand }
import ./timing { time_of }

const chromosomes = 12
const years_between_specimens = 500
const specimen_count = 10

// What the stand's `summary` gave with the untuned collector, for the usual population and years,
// with specimens. Mutations and threads don't change it, nor do the collections before the last.
pub const usual_summary = "272029 trees, 3230948 stretches, sum -6453390332341032776"

pub data Simulation {
  population: Int = 5000,
  years: Int = 6000,
  years_between_collections: Int = 2000,
  // Unless this is 0, each birth has a mutation at one of this many positions.
  sites: Int = 0,
  // Whether a few diploids are marked for keeping every so often.
  keeps_specimens: Bool = true,
  threads: Int? = none,
}

// Returns the grown stand, and the time that went on its collections.
pub fn Simulation.run(self) -> (Stand, Duration) {
  var stand = Stand.new(@population, chromosomes, @sites), collecting = 0s
  for year in 1..=@years {
    stand.grow_a_year()
    if @keeps_specimens and year % years_between_specimens == 0 {
      stand.keep_some(min(specimen_count, @population))
    }

    if year % @years_between_collections == 0 {
      collecting += time_of(() => stand.renumber(stand.forest.collect(@threads)))
    }
  }

  (stand, collecting)
}
