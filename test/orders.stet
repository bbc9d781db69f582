// Records millions of mutations, and passes them to heirs, in orders that aren't their own.

import ../support/nursery { Nursery }
import ../support/timing { Lap, confirm, confirm_quick, time_of }

const founder_count = 10_000

fn table_of_genotypes() -> Lap {
  var by_tree = Nursery.new(founder_count, 1000), by_position = Nursery.new(founder_count, 1000)
  usual = time_of(() => by_tree.record_by_tree())
  took = time_of(() => by_position.record_by_position())
  by_position.confirm_carriers(List.filled_by(founder_count, founder => founder))
  confirm(by_position.forest == by_tree.forest, "the order of recording mattered")
  Lap { took, limit: usual * 4 + 1s }
}

fn grafts_in_reverse() -> Lap {
  var nursery = Nursery.new(founder_count, 1500)
  nursery.record_by_tree()
  order = List.filled_by(founder_count, founder => founder)
  took = nursery.time_grafting(order.reversed())
  Lap { took, limit: nursery.time_grafting(order) * 2 }
}

fn main() {
  confirm_quick("a table of genotypes", table_of_genotypes)
  confirm_quick("grafts in reverse", grafts_in_reverse)
}
