// Times one collection of a plot that has never had one.

import ../support/plot { Plot }
import ../support/timing { time_of, timed }

fn main() -> u8 {
  numbers = Env.args().map(arg => arg.to_int() else 0)
  if numbers.size != 4 or numbers.any(number => number < 1) {
    Log.line("usage: bench POPULATION GENERATIONS CHROMOSOMES THREADS")
    return 2
  }

  var (plot, breeding) = timed(() => {
    var bred = Plot.new(numbers[0], numbers[2])
    bred.breed(numbers[1])
    bred
  })

  print_size("bred", plot, breeding)
  collecting = time_of(() => plot.renumber(plot.forest.collect(threads: numbers[3])))
  print_size("collected", plot, collecting)
  0
}

fn print_size(stage: Str, plot: Plot, took: Duration) {
  trees = plot.forest.tree_count().with_commas()
  stretches = plot.forest.stretch_count().with_commas()
  Console.print("{stage} in {took.ms()} ms: {trees} trees, {stretches} stretches")
}
