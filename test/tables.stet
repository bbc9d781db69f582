// Draws tables of variants and orders to take them in, and checks that none is slow to record or to
// collect.

import random
import ../support/nursery { Nursery }
import ../support/timing { Lap, confirm, confirm_quick, time_of }

const mutation_count = 14_000_000

type Order = rising | falling | shuffled

fn numbers(count: Int, order: Order, edit rng: random.Rng) -> List<Int> {
  var all = List.filled_by(count, number => number)
  match order {
    :rising => {}
    :falling => all.reverse()
    :shuffled => rng.shuffle(edit all)
  }

  all
}

// A scattered order misses the cache, whatever the store is like. So recording is held to the time
// that it takes to look up the same mutations in the same order.
fn drawn_table(founder_count: Int, edit rng: random.Rng) {
  site_count = mutation_count / founder_count
  (founder_order, site_order) = (Order.all[1 + rng.below(2)], Order.all[rng.below(3)])
  (founders, sites) =
    (numbers(founder_count, founder_order, edit rng), numbers(site_count, site_order, edit rng))
  (spacing, is_by_tree) = (1 + rng.below(2000), rng.chance(0.5))
  entries = if is_by_tree {
    founders.flat_map(founder => sites.map(site => (founder, site)))
  } else {
    sites.flat_map(site => founders.map(founder => (founder, site)))
  }

  var usual = Nursery.new(founder_count, site_count, spacing)
  usual.record_by_tree()
  shape = "{founder_count} founders {founder_order.name}, {site_count} sites {site_order.name}"
  confirm_quick("{shape}, by {if is_by_tree { "tree" } else { "position" }}", () => {
    var nursery = Nursery.new(founder_count, site_count, spacing)
    took = time_of(() => nursery.record(entries))
    confirm(nursery.forest == usual.forest, "the order of recording mattered")
    Lap { took, limit: time_of(() => nursery.look_up(entries)) * 4 + 250ms }
  })

  if founder_count == 1 { return }
  confirm_quick("{shape}, grafted", () => {
    took = usual.time_grafting(founders)
    Lap { took, limit: usual.time_grafting(founders.sorted()) * 5 / 2 }
  })
}

fn main() {
  var rng = random.new(3)
  for founder_count in [1, 3000, 1_000_000] { drawn_table(founder_count, edit rng) }
}
