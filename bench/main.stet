// Times one collection of a plot that has never had one.

import ../support/plot { Plot }

fn main() -> u8 {
  numbers = Env.args().map(arg => arg.to_int() else 0)
  if numbers.size != 4 or numbers.any(number => number < 1) {
    Log.line("usage: bench POPULATION GENERATIONS CHROMOSOMES THREADS")
    return 2
  }

  began = Clock.monotonic()
  var plot = Plot.new(numbers[0], numbers[2])
  plot.breed(numbers[1])
  print_size("bred", plot, Clock.monotonic() - began)

  bred = Clock.monotonic()
  plot.renumber(plot.forest.collect(threads: numbers[3]))
  print_size("collected", plot, Clock.monotonic() - bred)
  0
}

fn print_size(stage: Str, plot: Plot, took: Duration) {
  trees = plot.forest.tree_count().with_commas()
  stretches = plot.forest.stretch_count().with_commas()
  Console.print("{stage} in {took.ms()} ms: {trees} trees, {stretches} stretches")
}
