// Checks the firmware's table of states, and works out which states are inside which.

import ./faults { Fault, Problem }

// rows.stet says what these mean, and reads them from the firmware's table.
pub type Kind = simple | nested | parallel
pub data State { name: [u8], kind: Kind = :simple, parent: Int = 0, initial: Int = 0 }

pub const root = 0

// The states inside this one are the rows after it, up to but not including `end`. Its depth is
// the number of states around it.
pub data Node { kind: Kind, parent: Size, initial: Size, end: Size, depth: Size }

pub type Tree { pub readonly nodes: List<Node> }
  claim @nodes.size > 0 and @nodes[root].end == @nodes.size
  claim every row, node in @nodes { node.parent <= row < node.end <= @nodes.size }
  claim every row in 1..@nodes.size {
    parent = @nodes[row].parent
    parent < row < @nodes[parent].end and @nodes[row].depth == @nodes[parent].depth + 1
  }
  claim every row in 1..@nodes.size { @nodes[@nodes[row].parent].kind is not :simple }
  // A state's rows hold nothing but its children and their rows.
  claim every outer, node in @nodes {
    every inner in outer + 1..node.end {
      outer <= @nodes[inner].parent and @nodes[inner].end <= node.end
    }
  }
  claim every row, node in @nodes {
    if node.kind is :nested { @has_child(row, node.initial) }
  }

pub spec fn Tree.has_child(self, parent: Int, child: Int) -> Bool {
  0 < child < @nodes.size and @nodes[child].parent == parent
}

// What a table of states has to be, in order to run.
spec fn is_sound(states: [State]) -> Bool {
  states.size > 0
    and (every row in 0..states.size { has_name_and_parent(states, row) })
    and (every row in 1..states.size { follows_its_parent(states, row) })
    and (every row in 0..states.size { fits_its_kind(states, row) })
}

spec fn has_name_and_parent(states: [State], row: Int) -> Bool {
  require 0 <= row < states.size

  states[row].name.size > 0 and 0 <= states[row].parent < max(row, 1)
}

// Only the parent's other descendants come between the two.
spec fn follows_its_parent(states: [State], row: Int) -> Bool {
  require 0 <= row < states.size

  every between in 0..row {
    if between > states[row].parent { states[between].parent >= states[row].parent }
  }
}

spec fn fits_its_kind(states: [State], row: Int) -> Bool {
  require 0 <= row < states.size

  initial = states[row].initial
  has_children = row + 1 < states.size and states[row + 1].parent == row
  match states[row].kind {
    :simple => not has_children and initial == 0
    :parallel => has_children and initial == 0
    :nested => has_children and 0 < initial < states.size and states[initial].parent == row
  }
}

pub fn Tree.new(states: [State]) -> Tree fails Fault {
  claim succeeds == is_sound(states)
  claim if succeeds {
    result.nodes.size == states.size and every row, state in states {
      node = result.nodes[row]
      node.kind == state.kind and node.parent == state.parent and node.initial == state.initial
    }
  }

  if states.is_empty() {
    message = "the table of states is empty. It needs a root in row 0"
    fail Fault { problem: :no_states, row: root, message }
  }

  for row in 0..states.size {
    invariant every done in 0..row { has_name_and_parent(states, done) }

    check_name_and_parent(states, row)
  }

  ends = find_ends(states)
  for row in 1..states.size {
    invariant every done in 1..row {
      follows_its_parent(states, done) and done < ends[states[done].parent]
    }

    check_order(states, ends, row)
  }

  for row in 0..states.size {
    invariant every done in 0..row { fits_its_kind(states, done) }

    check_kind(states, row, has_children: ends[row] > row + 1)
    check_initial(states, row)
  }

  var nodes = List<Node>()
  for row, state in states {
    invariant nodes.size == row
    invariant every done, node in nodes {
      node.kind == states[done].kind
        and node.parent == states[done].parent
        and node.initial == states[done].initial
        and node.end == ends[done]
    }

    invariant every done in 1..row { nodes[done].depth == nodes[nodes[done].parent].depth + 1 }

    depth = if row == root { 0 } else { nodes[state.parent].depth + 1 }
    nodes.push(Node {
      kind: state.kind,
      parent: state.parent,
      initial: state.initial,
      end: ends[row],
      depth,
    })
  }

  Tree { nodes }
}

// Returns whether `inner` is `outer` itself, or is inside it at any depth.
pub fn Tree.covers(self, outer: Size, inner: Size) -> Bool {
  require outer < @nodes.size

  outer <= inner < @nodes[outer].end
}

// For each state, finds the first row after it that isn't inside it.
fn find_ends(states: [State]) -> List<Size> {
  claim result.size == states.size
  claim every row, end in result { ends_at(states, row, end) }

  var ends: List<Size> = List.filled(states.size, states.size)
  for row in reverse 0..states.size {
    invariant every done in row..states.size { ends_at(states, done, ends[done]) }

    var end = row + 1
    while end < states.size and states[end].parent >= row {
      invariant row < end <= states.size
      invariant every inner in row + 1..end { states[inner].parent >= row }
      decreases states.size - end

      end = ends[end]
    }

    ends[row] = end
  }

  ends
}

spec fn ends_at(states: [State], row: Int, end: Int) -> Bool {
  0 <= row < end <= states.size
    and (every inner in row + 1..end { states[inner].parent >= row })
    and (end == states.size or states[end].parent < row)
}

fn check_name_and_parent(states: [State], row: Size) fails Fault {
  require row < states.size

  parent = states[row].parent
  if states[row].name.is_empty() {
    fail fault(states, row, :unnamed_state, "has no name. Was its row left out of the table?")
  }

  if row == root and parent != root {
    fail fault(states, row, :bad_parent, "is the root, so its parent has to be 0, not {parent}")
  }

  if not 0 <= parent < states.size {
    fail fault(states, row, :bad_parent, "has parent {parent}, {missing_row(states)}")
  }

  if row != root and parent == row { fail fault(states, row, :bad_parent, "is its own parent") }
  if parent > row {
    why = "is listed before its parent, {label(states, parent)}. Move it below"
    fail fault(states, row, :out_of_order, why)
  }
}

fn check_order(states: [State], ends: [Size], row: Size) fails Fault {
  require row < states.size, ends.size == states.size, 0 <= states[row].parent < states.size

  parent = states[row].parent
  if row >= ends[parent] {
    stranger = label(states, ends[parent])
    why = "is cut off from its parent, {label(states, parent)}, by {stranger}. Move it above that"
    fail fault(states, row, :out_of_order, why)
  }
}

fn check_kind(states: [State], row: Size, has_children: Bool) fails Fault {
  require row < states.size, if has_children { row + 1 < states.size }

  kind = states[row].kind
  if kind is :simple and has_children {
    why = "is simple, but {label(states, row + 1)} is inside it. Make it nested or parallel"
    fail fault(states, row, :wrong_kind, why)
  }

  if kind is not :simple and not has_children {
    fail fault(states, row, :wrong_kind, "is {kind.name}, but no state has it as its parent")
  }
}

fn check_initial(states: [State], row: Size) fails Fault {
  require row < states.size

  (kind, initial) = (states[row].kind, states[row].initial)
  if kind is not :nested {
    if initial == 0 { return }
    why = "is {kind.name}, so it can't have an initial state. Only a nested state does"
    fail fault(states, row, :bad_initial, why)
  }

  if initial == 0 {
    fail fault(states, row, :bad_initial, "is nested, but has no initial state")
  }

  if not 0 < initial < states.size {
    fail fault(states, row, :bad_initial, "has initial state {initial}, {missing_row(states)}")
  }

  if states[initial].parent != row {
    why = "begins in {label(states, initial)}, which isn't one of its children"
    fail fault(states, row, :bad_initial, why)
  }
}

fn fault(states: [State], row: Size, problem: Problem, why: Str) -> Fault {
  require row < states.size

  Fault { problem, row, message: "{label(states, row)} {why}" }
}

// How a message refers to a state.
pub fn label(states: [State], row: Size) -> Text {
  require row < states.size

  label_of(row, states[row].name)
}

pub fn label_of(row: Size, name: [u8]) -> Text {
  if name.is_empty() { "state {row}" } else { "state {row} \"{name.utf8_lossy()}\"" }
}

// How a message ends when a number isn't that of any state.
pub fn missing_row(states: [State]) -> Text { "but the states are 0 to {states.size - 1}" }
