// Times a whole simulation of a stand with 12 chromosomes: its births, deaths and collections.

import ../support/stand { Stand }

fn main() -> u8 {
  numbers = Env.args().map(arg => arg.to_int() else 0)
  if not 3 <= numbers.size <= 4 or numbers.any(number => number < 1) {
    Log.line("usage: simulation POPULATION YEARS YEARS_BETWEEN_COLLECTIONS [THREADS]")
    return 2
  }

  began = Clock.monotonic()
  var stand = Stand.new(numbers[0], 12), collecting = 0s
  for year in 1..=numbers[1] {
    stand.grow_a_year()
    if year % 500 == 0 { stand.keep_some(min(10, numbers[0])) }
    if year % numbers[2] == 0 {
      paused = Clock.monotonic()
      stand.renumber(match numbers.get(3) {
        some(threads) => stand.forest.collect(threads)
        none => stand.forest.collect()
      })

      collecting += Clock.monotonic() - paused
    }
  }

  Log.line("{(Clock.monotonic() - began).ms()} ms, of which {collecting.ms()} collecting")
  Console.print(stand.summary())
  0
}
