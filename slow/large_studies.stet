// Times the awkward jobs that SPEED.md lists, at the sizes that it gives. It needs about 10 GB
// and several minutes, so the gate runs smaller ones. To run it:
//
//     stet build slow/large_studies.stet -o tmp/large_studies && tmp/large_studies

import random
import ../support/clones { Clones }
import ../support/nursery { Nursery }
import ../support/simulation { Simulation }
import ../support/timing { Lap, confirm_quick, time_of }

const founder_count = 10_000
const site_count = 5000
const clone_count = 3_000_000

fn read_plot(sites: Int, limit: Duration) {
  (stand, _) = Simulation { sites, keeps_specimens: false }.run()
  trees = stand.living_trees()
  confirm_quick("reading the plot, with {sites} positions", () => {
    Lap {
      took: time_of(() => {
        for tree in trees { _ = stand.forest.mutations(tree) }
      }),
      limit,
    }
  })
}

fn record(order: Str, entries: [(Int, Int)], limit: Duration) {
  confirm_quick("recording {order}", () => {
    var nursery = Nursery.new(founder_count, site_count)
    Lap { took: time_of(() => nursery.record(entries)), limit }
  })
}

fn recording() {
  var entries = List.filled_by(founder_count * site_count, at => (at / site_count, at % site_count))
  record("by tree", entries, 15s)
  entries.sort_by_int(entry => entry.1)
  record("by position", entries, 15s)
  entries.reverse()
  record("by position, backward", entries, 40s)
  var rng = random.new(1)
  rng.shuffle(edit entries)
  record("in no order", entries, 90s)
}

fn grafting() {
  var nursery = Nursery.new(founder_count, site_count), rng = random.new(1)
  nursery.record_by_tree()
  usual = List.filled_by(founder_count, founder => founder)
  var shuffled = copy usual
  rng.shuffle(edit shuffled)
  for (name, order) in [
    ("in order", usual),
    ("in reverse", usual.reversed()),
    ("shuffled", shuffled),
  ] {
    confirm_quick("grafts {name}", () => Lap { took: nursery.time_grafting(order), limit: 30s })
  }
}

fn mutated_line(count: Int) -> Lap {
  var line = Clones.new(100 * count), rng = random.new(1)
  for g in 0..count {
    line.breed(100 * g, 100 * g + 100)
    line.forest.mutate(line.last, rng.below(100 * count), 1)
  }

  line.forest.death(line.last)
  Lap { took: time_of(() => { _ = line.forest.collect() }), limit: 15s }
}

fn short_stretches(count: Int) -> Lap {
  var line = Clones.new(24_000_000_000), rng = random.new(1)
  for _ in 0..count {
    start = rng.below(line.forest.genome_length - 10_000)
    line.breed(start, start + 10_000)
  }

  Lap { took: time_of(() => { _ = line.forest.collect() }), limit: 15s }
}

fn main() {
  for (sites, limit) in [(0, 250ms), (10, 1s), (1000, 60s), (24_000_000_000, 120s)] {
    read_plot(sites, limit)
  }

  recording()
  grafting()
  for count in [clone_count / 2, clone_count] {
    confirm_quick("{count} clones with mutations", () => mutated_line(count))
    confirm_quick("{count} clones with short stretches", () => short_stretches(count))
  }
}
