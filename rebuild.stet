// Turns the links that the walks found into a compact table.

import masks
import ./inheritance { Inheritance, Link }
import ./lines { Sorter, Spot }
import ./walk { Window }

// `survivors` has the places of the trees that stay, for each block. The table is the same whatever
// order and pieces the links come in, which a second collection depends on.
pub fn table_of<S: Spot>(
  windows: [Window<S>],
  survivors: [u64],
  new_number: fn(Int) -> Int,
) -> Inheritance {
  var table = Inheritance {}, links = List<Link>(), unread = List.filled(windows.size, 0)
  var sorters = windows.map(window => Sorter<S>.new(window.end - window.start))
  for block, places in survivors {
    if places == 0 { continue }
    for index, window in windows {
      sorters[index].sort(window.links[block])
      unread[index] = window.links[block].size
    }

    // The oldest tree has the last place.
    var left = places.reverse_bits()
    while left != 0 {
      place = 63 - masks.first_set_bit(left)
      left = masks.clear_first_set_bit(left)
      links.clear()
      for index, window in reverse windows {
        sorted = sorters[index].sorted()
        var at = unread[index]
        while at > 0 and sorted[at - 1].start.place() == place {
          at -= 1
          line = sorted[at]
          start = window.start + line.start.offset()
          end = window.start + line.end.offset()
          parent = new_number(line.tree)
          if edit links.last() is some(last) and last.start == end and last.parent == parent {
            last.start = start
          } else {
            links.push(Link { start, end, parent })
          }
        }

        unread[index] = at
      }

      for link in reverse links { table.links.push(link) }
      table.bounds.push(table.links.size)
    }
  }

  table
}
