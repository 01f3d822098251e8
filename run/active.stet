// Which states are active. Only `enter` and `exit` change that, and each tells the firmware, so no
// state can come or go without its action.

import /chart/tree { Tree, root }
import /washchart { Firmware, Machine }

pub type Active { pub readonly flags: List<Bool> }

// Each state's entry and exit actions during a call add up to its change from `was` to `now`. As
// they alternate, a state that has been left has had exactly one exit action for each entry.
pub spec fn actions_add_up(was: [Bool], now: [Bool]) -> Bool {
  now.size == was.size and every state in 0..was.size {
    entries = Firmware.on_entry(state: state).calls.size
    exits = Firmware.on_exit(state: state).calls.size
    (if was[state] { 1 } else { 0 }) + entries - exits == if now[state] { 1 } else { 0 }
  }
}

// Whether a call has yet to run the exit action of any state in an earlier row.
pub spec fn exits_in_order(state: Int) -> Bool {
  every earlier in 0..state { Firmware.on_exit(state: earlier).calls.size == 0 }
}

// Whether a call has yet to run the entry action of any state in a later row.
pub spec fn enters_in_order(state: Int, state_count: Int) -> Bool {
  every later in state + 1..state_count { Firmware.on_entry(state: later).calls.size == 0 }
}

pub fn Active.new(state_count: Size) -> Active { Active { flags: List.filled(state_count, false) } }

pub fn Active.enter(edit self, tree: ProofOnly<Tree>, state: Size, edit machine: Machine) {
  // **Outermost first,** and never twice.
  proved require state < @flags.size == tree.nodes.size
  proved require not @flags[state] and (state == root or @flags[tree.nodes[state].parent])

  claim @flags == (old @flags).with_item_at(state, true)
  claim machine.was_only_lent(old machine)
  claim machine.has_kept_up(old machine, old @flags, @flags)
  claim if succeeds { actions_add_up(old @flags, @flags) }

  @flags[state] = true
  machine.set_announced(state, true)
  machine.lend(lent => Firmware.on_entry(edit lent, state))
}

pub fn Active.exit(edit self, tree: ProofOnly<Tree>, state: Size, edit machine: Machine) {
  // **Innermost first,** and never twice.
  proved require state < @flags.size == tree.nodes.size
  proved require @flags[state]
    and every inner in state + 1..tree.nodes[state].end { not @flags[inner] }

  claim @flags == (old @flags).with_item_at(state, false)
  claim machine.was_only_lent(old machine)
  claim machine.has_kept_up(old machine, old @flags, @flags)
  claim if succeeds { actions_add_up(old @flags, @flags) }

  machine.lend(lent => Firmware.on_exit(edit lent, state))
  machine.set_announced(state, false)
  @flags[state] = false
}

// Leaves the active states in some rows, last row first. A state's row is above those of the states
// inside it, so it's left after them.
pub fn Active.exit_rows(edit self, tree: Tree, first: Size, end: Size, edit machine: Machine) {
  proved require first <= end <= @flags.size == tree.nodes.size
  proved require every state in first..end { tree.nodes[state].end <= end }

  claim @flags.size == old @flags.size
  claim every state, flag in @flags { flag == ((old @flags)[state] and not first <= state < end) }
  claim before Machine.lend(lent) { lent.was_only_lent(old machine) }
  claim machine.was_only_lent(old machine)
  claim machine.has_kept_up(old machine, old @flags, @flags)
  claim if succeeds { actions_add_up(old @flags, @flags) }
  claim if succeeds {
    every state, flag in @flags {
      Firmware.on_exit(state: state).calls.size == if flag == (old @flags)[state] { 0 } else { 1 }
    }
  }

  for state in reverse first..end {
    // The rows below have all been left, and those include everything inside the next state.
    invariant every other, flag in @flags {
      flag == ((old @flags)[other] and not state <= other < end)
    }

    invariant machine.was_only_lent(old machine)
    invariant machine.has_kept_up(old machine, old @flags, @flags)

    if @flags[state] { @exit(proof_only(tree), state, edit machine) }
  }
}
