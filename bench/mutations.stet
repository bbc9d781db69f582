// Times the same simulation as simulation.stet, with a mutation in each birth and a census at the
// end.

import ../support/stand { Stand }

fn main() -> u8 {
  numbers = Env.args().map(arg => arg.to_int() else 0)
  if numbers.size != 4 or numbers.any(number => number < 1) {
    Log.line("usage: mutations POPULATION YEARS YEARS_BETWEEN_COLLECTIONS POSITIONS")
    return 2
  }

  began = Clock.monotonic()
  var stand = Stand.new(numbers[0], 12, sites: numbers[3])
  for year in 1..=numbers[1] {
    stand.grow_a_year()
    if year % 500 == 0 { stand.keep_some(min(10, numbers[0])) }
    if year % numbers[2] == 0 { stand.renumber(stand.forest.collect()) }
  }

  grown = Clock.monotonic()
  variants = stand.forest.census()
  ended = Clock.monotonic()
  Log.line("{(ended - began).ms()} ms, of which {(ended - grown).ms()} on the census")
  Console.print(
    "{stand.summary()}, {stand.forest.mutation_count()} mutations, {variants.size} variants"
  )
  0
}
