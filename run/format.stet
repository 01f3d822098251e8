// The bytes of a snapshot. Every number is little-endian.
//
//     8 bytes   The snapshot's own size, which tells one that was cut short from another chart's
//     4 bytes   The tables' fingerprint
//     8 each    For each state, the child that it has chosen, or 0 if it isn't nested
//     8 each    For each route, the milliseconds that it has left, or 0 if it waits for an event
//     4 bytes   A CRC-32 of all that comes before
//
// The active states follow from the choices, so no bytes can describe a state that's half active.
// Snapshots outlive the firmware that wrote them. If their meaning changes, even by a new order for
// the routes, the fingerprint has to change too.

import crc
import /chart/alternatives { key_of, leaders_of }
import /chart/fingerprint { fingerprint_of }
import /chart/routes { Route }
import /chart/tree { Tree }
import ./rules { are_alternatives }
import ./saved {
  are_choices_allowed, are_times_allowed, describes, fingerprint_in, is_allowed, is_undamaged,
  size_of_snapshot, word,
}
import ./timers { most_time }

const fingerprint_at = 8
const header_size = 12
const word_size = 8
const checksum_size = 4

// What one chart's snapshots have in common. It's worked out once, when the machine is made.
pub type Format {
  pub readonly size: Int,
  fingerprint: u32,
  // For each route, the position of one that stands for all that have its source and trigger.
  leaders: List<Size>,
}

// Why a snapshot can't be restored.
pub type Refusal = damaged | other_tables

pub spec fn Format.fits(self, tree: Tree, routes: [Route]) -> Bool {
  @size == size_of_snapshot(tree, routes)
    and @fingerprint == fingerprint_of(tree, routes)
    and are_leaders(routes, @leaders)
}

spec fn are_leaders(routes: [Route], leaders: [Size]) -> Bool {
  opaque

  leaders.size == routes.size
    and (every at, leader in leaders {
      leader < routes.size and are_alternatives(routes[at], routes[leader])
    })
    and every a, one in routes {
      every b, other in routes {
        if are_alternatives(one, other) { leaders[a] == leaders[b] }
      }
    }
}

// Whether the bytes are undamaged, and have these tables' fingerprint.
pub spec fn Format.owns(self, bytes: [u8]) -> Bool {
  is_undamaged(bytes) and fingerprint_in(bytes) == @fingerprint
}

pub fn Format.new(tree: Tree, routes: [Route]) -> Format {
  claim result.fits(tree, routes)

  Format {
    size: size_for(tree.nodes.size, routes.size),
    fingerprint: fingerprint_of(tree, routes),
    leaders: find_leaders(routes),
  }
}

fn find_leaders(routes: [Route]) -> List<Size> {
  claim are_leaders(routes, result)

  leaders_of(routes.map(route => key_of(route.source, route.trigger)))
}

fn size_for(state_count: Size, route_count: Size) -> Int {
  header_size + word_size * (state_count + route_count) + checksum_size
}

pub fn Format.write(self, tree: Tree, choices: [Size], time_left: [Int], edit bytes: [u8]) {
  proved require choices.size == tree.nodes.size and every left in time_left { left >= 0 }
  proved require bytes.size == size_for(choices.size, time_left.size)

  claim @owns(bytes) and describes(bytes, tree, choices, time_left)

  bytes.store_le64(0, u64(bytes.size))
  bytes.store_le32(fingerprint_at, @fingerprint)
  for state, node in tree.nodes {
    invariant Int(bytes.load_le64(0)) == bytes.size and fingerprint_in(bytes) == @fingerprint
    invariant every done in 0..state {
      word(bytes, done) == if tree.nodes[done].kind is :nested { choices[done] } else { 0 }
    }

    choice = if node.kind is :nested { choices[state] } else { 0 }
    bytes.store_le64(header_size + word_size * state, u64(choice))
  }

  for at, left in time_left {
    invariant Int(bytes.load_le64(0)) == bytes.size and fingerprint_in(bytes) == @fingerprint
    invariant describes(bytes, tree, choices, time_left[..at])

    bytes.store_le64(header_size + word_size * (choices.size + at), u64(left))
  }

  end = bytes.size - checksum_size
  bytes.store_le32(end, crc.crc32(0, bytes[..end]))
}

// Returns the first reason not to restore these bytes, if there is one.
pub fn Format.refusal(self, tree: Tree, routes: [Route], bytes: [u8]) -> Refusal? {
  proved require @fits(tree, routes)

  claim if not is_undamaged(bytes) {
    result == :damaged
  } else if not @owns(bytes) {
    result == :other_tables
  } else if not is_allowed(tree, routes, bytes) {
    result == :damaged
  } else {
    result is none
  }

  if not is_sealed(bytes) { return :damaged }
  if bytes.load_le32(fingerprint_at) != @fingerprint { return :other_tables }
  if bytes.size != @size or not has_allowed_choices(tree, bytes) { return :damaged }
  if not @has_allowed_times(tree, routes, bytes) { return :damaged }
  none
}

// Returns whether the bytes agree with their own size and checksum, whichever tables they're from.
fn is_sealed(bytes: [u8]) -> Bool {
  claim result == is_undamaged(bytes)

  end = bytes.size - checksum_size
  end >= header_size
    and bytes.load_le64(0) == u64(bytes.size)
    and bytes.load_le32(end) == crc.crc32(0, bytes[..end])
}

fn has_allowed_choices(tree: Tree, bytes: [u8]) -> Bool {
  proved require bytes.size >= size_for(tree.nodes.size, 0)

  claim result == are_choices_allowed(tree, bytes)

  for state, node in tree.nodes {
    choice = choice_in(bytes, state)
    is_child = 0 < choice < tree.nodes.size and tree.nodes[choice].parent == state
    is_allowed = if node.kind is :nested { is_child } else { choice == 0 }
    if not is_allowed { return false }
  }

  true
}

fn Format.has_allowed_times(self, tree: Tree, routes: [Route], bytes: [u8]) -> Bool {
  proved require bytes.size == size_of_snapshot(tree, routes) and are_leaders(routes, @leaders)

  claim result == are_times_allowed(tree, routes, bytes)

  for at, route in routes {
    left = time_in(bytes, tree, at)
    if not 0 <= left <= most_time(route) { return false }
    if left != time_in(bytes, tree, @leaders[at]) { return false }
  }

  true
}

// Whether the bytes reach to the end of this choice or time.
spec fn has_word(bytes: [u8], index: Int) -> Bool {
  0 <= index and header_size + word_size * (index + 1) <= bytes.size
}

pub fn choice_in(bytes: [u8], state: Size) -> Int {
  proved require has_word(bytes, state)

  word_in(bytes, state)
}

pub fn time_in(bytes: [u8], tree: Tree, at: Size) -> Int {
  proved require has_word(bytes, tree.nodes.size + at)

  word_in(bytes, tree.nodes.size + at)
}

fn word_in(bytes: [u8], index: Int) -> Int {
  proved require has_word(bytes, index)

  // A word that's too large for an Int reads as negative, which no table allows.
  claim if word(bytes, index) <= Int.max_value() {
    result == word(bytes, index)
  } else {
    result < 0
  }

  Int.wrap(bytes.load_le64(header_size + word_size * index))
}
