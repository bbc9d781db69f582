// Times a whole simulation of a stand with 12 chromosomes: its births, deaths and collections.

import ../support/simulation { Simulation }
import ../support/timing { timed }

fn main() -> u8 {
  numbers = Env.args().map(arg => arg.to_int() else 0)
  if not 3 <= numbers.size <= 4 or numbers.any(number => number < 1) {
    Log.line("usage: simulation POPULATION YEARS YEARS_BETWEEN_COLLECTIONS [THREADS]")
    return 2
  }

  simulation = Simulation {
    population: numbers[0],
    years: numbers[1],
    years_between_collections: numbers[2],
    threads: numbers.get(3),
  }

  ((stand, collecting), took) = timed(() => simulation.run())
  Log.line("{took.ms()} ms, of which {collecting.ms()} collecting")
  Console.print(stand.summary())
  0
}
