// Which states are active. Only `enter` and `exit` change that, and each tells the firmware, so no
// state can come or go without its action.

import /washchart { Machine }

pub type Active { pub readonly flags: List<Bool> }

pub fn Active.new(state_count: Size) -> Active { Active { flags: List.filled(state_count, false) } }

pub fn Active.enter(edit self, state: Size, edit machine: Machine) {
  @flags[state] = true
  machine.announce_entry(state)
}

pub fn Active.exit(edit self, state: Size, edit machine: Machine) {
  machine.announce_exit(state)
  @flags[state] = false
}

// Leaves the active states in some rows, last row first. A state's row is above those of the states
// inside it, so it's left after them.
pub fn Active.exit_rows(edit self, first: Size, end: Size, edit machine: Machine) {
  for state in reverse first..end {
    if @flags[state] { @exit(state, edit machine) }
  }
}
