// Tells one pair of tables from another, so that a snapshot is only restored on its own.

import crc
import ./routes { Route }
import ./tree { Tree }

// Returns a CRC-32 of every number in the tables. Only the states' names are left out.
pub fn fingerprint_of(tree: Tree, routes: [Route]) -> u32 {
  var sum = add_numbers(0, [tree.nodes.size, routes.size])
  for node in tree.nodes {
    sum = add_numbers(sum, [Int(node.kind), node.parent, node.initial])
  }

  for route in routes {
    // Snapshots in flash depend on these two numbers, which aren't the trigger_ constants.
    (kind, number) = match route.trigger {
      :event(event) => (0, event)
      :after_ms(delay) => (1, delay)
    }

    sum = add_numbers(sum, [route.row, route.source, kind, number])
    sum = add_numbers(sum, [route.guard, route.action, route.target, Int(route.move)])
  }

  sum
}

fn add_numbers(earlier: u32, numbers: [Int]) -> u32 {
  var sum = earlier
  for number in numbers { sum = crc.crc32(sum, u64.wrap(number).le_bytes()) }

  sum
}
