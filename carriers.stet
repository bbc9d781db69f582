// Works out which mutations a tree carries.

import ./inheritance { Inheritance }
import ./mutations { Mutation, Mutations }

pub fn carried_at(table: Inheritance, held: Mutations, tree: Size, position: Int) -> Mutation? {
  var ancestor: Int = tree
  loop {
    if held.get(ancestor, position) is some(mutation) { return mutation }
    ancestor = try table.parent_at(ancestor, position)
  }
}
