// What a snapshot's bytes mean. Only claims use these, and they share no code with format.stet.
// Their sizes and offsets are written out again on purpose, so that a slip in its constants fails a
// proof.

import crc
import /chart/routes { Route }
import /chart/tree { Tree }
import ./rules { are_alternatives, may_have_left }

pub spec fn size_of_snapshot(tree: Tree, routes: [Route]) -> Int {
  16 + 8 * (tree.nodes.size + routes.size)
}

// Whether the bytes agree with their own size and checksum.
pub spec fn is_undamaged(bytes: [u8]) -> Bool {
  bytes.size >= 16
    and Int(bytes.load_le64(0)) == bytes.size
    and bytes.load_le32(bytes.size - 4) == crc.crc32_of(0, bytes[..bytes.size - 4])
}

pub spec fn fingerprint_in(bytes: [u8]) -> u32 {
  require bytes.size >= 12

  bytes.load_le32(8)
}

// The choices come first, and then the times.
pub spec fn word(bytes: [u8], index: Int) -> Int {
  at = 12 + 8 * index
  if 0 <= at <= bytes.size - 8 { Int(bytes.load_le64(at)) } else { -1 }
}

// Whether the tables allow the history and the times that the bytes describe.
pub spec fn is_allowed(tree: Tree, routes: [Route], bytes: [u8]) -> Bool {
  bytes.size == size_of_snapshot(tree, routes)
    and are_choices_allowed(tree, bytes)
    and are_times_allowed(tree, routes, bytes)
}

pub spec fn are_choices_allowed(tree: Tree, bytes: [u8]) -> Bool {
  every state, node in tree.nodes {
    choice = word(bytes, state)
    if node.kind is :nested { tree.has_child(state, choice) } else { choice == 0 }
  }
}

pub spec fn are_times_allowed(tree: Tree, routes: [Route], bytes: [u8]) -> Bool {
  first = tree.nodes.size
  (every at, route in routes { may_have_left(route, word(bytes, first + at)) })
    and every a, one in routes {
      every b, other in routes {
        if are_alternatives(one, other) { word(bytes, first + a) == word(bytes, first + b) }
      }
    }
}

// Whether the bytes hold just this history and these times.
pub spec fn describes(bytes: [u8], tree: Tree, choices: [Size], time_left: [Int]) -> Bool {
  choices.size == tree.nodes.size
    and (every state, node in tree.nodes {
      word(bytes, state) == if node.kind is :nested { choices[state] } else { 0 }
    })
    and every at, left in time_left { word(bytes, tree.nodes.size + at) == left }
}
