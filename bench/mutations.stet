// Times the same simulation as simulation.stet, with a mutation in each birth and a census at the
// end.

import ../support/simulation { Simulation }
import ../support/timing { timed }

fn main() -> u8 {
  numbers = Env.args().map(arg => arg.to_int() else 0)
  if numbers.size != 4 or numbers.any(number => number < 1) {
    Log.line("usage: mutations POPULATION YEARS YEARS_BETWEEN_COLLECTIONS POSITIONS")
    return 2
  }

  simulation = Simulation {
    population: numbers[0],
    years: numbers[1],
    years_between_collections: numbers[2],
    sites: numbers[3],
  }

  ((stand, _), growing) = timed(() => simulation.run())
  (variants, counting) = timed(() => stand.forest.census())
  Log.line("{(growing + counting).ms()} ms, of which {counting.ms()} on the census")
  Console.print(
    "{stand.summary()}, {stand.forest.mutation_count()} mutations, {variants.size} variants"
  )
  0
}
