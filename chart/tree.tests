fn sound_states() -> List<State> {
  [
    State { name: "washer", kind: :nested, initial: 1 },
    State { name: "idle" },
    State { name: "wash", kind: :parallel },
    State { name: "drum", kind: :nested, parent: 2, initial: 4 },
    State { name: "tumble", parent: 3 },
    State { name: "heater", parent: 2 },
    State { name: "paused" },
  ]
}

// Puts one state in a row of the sound table, and returns the complaint.
fn complaint(row: Size, state: State) -> Text {
  var states = sound_states()
  states[row] = state
  _ = Tree.new(states) catch fault { return "{fault.problem.name} {fault.row}: {fault}" }
  "accepted"
}

test "each state covers itself and the rows inside it" {
  tree = Tree.new(sound_states())
  expect tree.nodes.map(node => node.end) == [7, 2, 6, 5, 5, 6, 7]
  expect tree.nodes.map(node => node.depth) == [0, 1, 1, 2, 3, 2, 1]
  expect tree.covers(2, 2) and tree.covers(2, 4)
  expect not tree.covers(2, 6) and not tree.covers(4, 2)
}

test "a table needs a root, and nothing more" {
  expect Tree.new([]) fails Fault { problem: :no_states, .. }
  expect Tree.new([State { name: "alone" }]) succeeds
}

test "a missing name or a wrong parent is explained" {
  expect complaint(1, State { name: "" })
    == `unnamed_state 1: state 1 has no name. Was its row left out of the table?`
  expect complaint(0, State { name: "washer", kind: :nested, parent: 2, initial: 1 })
    == `bad_parent 0: state 0 "washer" is the root, so its parent has to be 0, not 2`
  parent = each(-1, 7, Int.max_value(), Int.min_value())
  expect complaint(1, State { name: "idle", parent })
    == "bad_parent 1: state 1 \"idle\" has parent {parent}, but the states are 0 to 6"
  expect complaint(1, State { name: "idle", parent: 1 })
    == `bad_parent 1: state 1 "idle" is its own parent`
}

test "rows that aren't in the order of an outline are explained" {
  expect complaint(1, State { name: "idle", parent: 2 })
    == `out_of_order 1: state 1 "idle" is listed before its parent, state 2 "wash". Move it below`
  expect complaint(6, State { name: "rest", parent: 3 })
    == `out_of_order 6: state 6 "rest" is cut off from its parent, state 3 "drum", `
      + `by state 5 "heater". Move it above that`
}

test "a kind that doesn't fit a state's children is explained" {
  expect complaint(2, State { name: "wash" })
    == `wrong_kind 2: state 2 "wash" is simple, but state 3 "drum" is inside it. `
      + `Make it nested or parallel`
  expect complaint(6, State { name: "paused", kind: :parallel })
    == `wrong_kind 6: state 6 "paused" is parallel, but no state has it as its parent`
}

test "a wrong initial state is explained" {
  expect complaint(3, State { name: "drum", kind: :nested, parent: 2 })
    == `bad_initial 3: state 3 "drum" is nested, but has no initial state`
  expect complaint(3, State { name: "drum", kind: :nested, parent: 2, initial: 7 })
    == `bad_initial 3: state 3 "drum" has initial state 7, but the states are 0 to 6`
  expect complaint(0, State { name: "washer", kind: :nested, initial: 4 })
    == `bad_initial 0: state 0 "washer" begins in state 4 "tumble", which isn't one of its children`
  expect complaint(2, State { name: "wash", kind: :parallel, initial: 3 })
    == `bad_initial 2: state 2 "wash" is parallel, so it can't have an initial state. `
      + `Only a nested state does`
}

test "a name that isn't UTF-8 is still shown" {
  latin1: List<u8> = ['6', '0', 0xb0, 'C']
  expect complaint(1, State { name: latin1, parent: 1 }).contains("\"60\u{fffd}C\" is its own")
}
