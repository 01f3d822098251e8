// The bytes of a snapshot. Every number is little-endian.
//
//     8 bytes   The snapshot's own size, which tells one that was cut short from another chart's
//     4 bytes   The tables' fingerprint
//     8 each    For each state, the child that it has chosen, or 0 if it isn't nested
//     8 each    For each route, the milliseconds that it has left, or 0 if it waits for an event
//     4 bytes   A CRC-32 of all that comes before
//
// The active states follow from the choices, so no bytes can describe a state that's half active.
// Snapshots outlive the firmware that wrote them. If their meaning changes, even by a new order for
// the routes, the fingerprint has to change too.

import crc
import /chart/fingerprint { fingerprint_of }
import /chart/routes { Route }
import /chart/tree { Tree }

const fingerprint_at = 8
const header_size = 12
const word_size = 8
const checksum_size = 4

// What one chart's snapshots have in common. It's worked out once, when the machine is made.
pub type Format { pub readonly size: Int, fingerprint: u32 }

pub fn Format.new(tree: Tree, routes: [Route]) -> Format {
  Format { size: size_for(tree.nodes.size, routes.size), fingerprint: fingerprint_of(tree, routes) }
}

fn size_for(state_count: Size, route_count: Size) -> Int {
  header_size + word_size * (state_count + route_count) + checksum_size
}

pub fn Format.write(self, tree: Tree, choices: [Size], time_left: [Int], edit bytes: [u8]) {
  proved require choices.size == tree.nodes.size and every left in time_left { left >= 0 }
  proved require bytes.size == size_for(choices.size, time_left.size)

  bytes.store_le64(0, u64(bytes.size))
  bytes.store_le32(fingerprint_at, @fingerprint)
  for state, node in tree.nodes {
    choice = if node.kind is :nested { choices[state] } else { 0 }
    bytes.store_le64(header_size + word_size * state, u64(choice))
  }

  for at, left in time_left {
    bytes.store_le64(header_size + word_size * (choices.size + at), u64(left))
  }

  end = bytes.size - checksum_size
  bytes.store_le32(end, crc.crc32(0, bytes[..end]))
}
