// Runs random charts through the library and the model, and damages their tables and
// snapshots.

import crc
import random { Rng }
import /chart/routes { Move, Transition, Trigger }
import /chart/tree { Kind, State }
import /washchart { Context, Firmware, Machine }
import ./helpers { day, saved }
import ./model { Model, Saved, Script, rows_of }

const event_count = 3
const guard_count = 3
const max_steps = 12

// Adds a state and all that's inside it.
fn add_state(edit rng: Rng, edit states: List<State>, parent: Int, levels: Int) {
  row = states.size
  kind: Kind = if levels == 0 or (row > 0 and rng.below(4) == 0) {
    :simple
  } else if rng.below(3) == 0 {
    :parallel
  } else {
    :nested
  }

  states.push(State { name: "state", kind, parent })
  if kind is :simple { return }
  child_count = 1 + rng.below(3)
  initial_child = rng.below(child_count)
  for child in 0..child_count {
    if kind is :nested and child == initial_child { states[row].initial = states.size }
    add_state(edit rng, edit states, row, levels - 1)
  }
}

fn random_states(edit rng: Rng) -> List<State> {
  var states = List<State>()
  levels = 1 + rng.below(4)
  add_state(edit rng, edit states, 0, levels)
  states
}

// Leaves out the rows that the library should refuse, and expects it to refuse no others.
fn random_transitions(edit rng: Rng, states: [State], context: Context) -> List<Transition> {
  var transitions = List<Transition>()
  for action in 0..2 * states.size {
    move = Move.all[rng.below(Move.all.size)]
    var trigger: Trigger = match rng.below(30) {
      0 => :after_ms(0)
      1..=10 => :after_ms(1 + rng.below(12))
      else => :event(rng.below(event_count))
    }

    var source = rng.below(states.size)

    // Some rows are fallbacks for the row before.
    if rng.below(5) == 0 and transitions.last() is some(last) {
      (source, trigger) = (last.source, last.trigger)
    }

    guard = rng.below(guard_count + 1)
    target = if move is :stay { 0 } else { 1 + rng.below(states.size - 1) }
    transition = Transition { source, trigger, guard, action, target, move }
    is_hidden =
      transitions.any(it => it.source == source and it.trigger == trigger and it.guard == 0)
    if is_hidden or (move is not :stay and are_in_two_regions(states, source, target)) {
      expect Machine.of(states, transitions + [transition], max_steps, context) fails _
    } else {
      transitions.push(transition)
    }
  }

  transitions
}

fn are_in_two_regions(states: [State], a: Int, b: Int) -> Bool {
  var one = a, other = b
  while one != other {
    if one > other { one = states[one].parent } else { other = states[other].parent }
  }

  one != a and one != b and states[one].kind is :parallel
}

// Firmware that follows a script. Whatever the model says, it expects each entry and exit to be
// safe.
type Player {
  script: Script = Script {},
  parents: List<Int> = [],
  on: Set<Int> = Set(),
  notes: List<Text> = [],
}

Player is Firmware {
  fn on_entry(edit self, edit machine: Machine, state: Int) {
    expect not @on.has(state) and (state == 0 or @on.has(@parents[state]))
    @on.add(state)
    @note("+{state}", edit machine)
  }

  fn on_exit(edit self, edit machine: Machine, state: Int) {
    expect @on.has(state)
    @note("-{state}", edit machine)
    _ = @on.swap_remove(state)
    expect not @on.any(other => @parents[other] == state)
  }

  fn check_guard(edit self, edit machine: Machine, guard: Int) -> Bool {
    @note("{guard}?", edit machine)
    not @script.failing_guards.has(guard)
  }

  fn run_action(edit self, edit machine: Machine, action: Int) { @note("{action}!", edit machine) }
}

fn Player.note(edit self, note: Str, edit machine: Machine) {
  expect rows_of(@parents.size).all(state => machine.is_active(state) == @on.has(state))
  expect machine.add_time(0, 1) == :in_callback
  @notes.push(note)
  if @script.sends.get(note) is some(events) {
    for event in events { _ = machine.send(event) }
  }
}

with Firmware = Player {}

test "the library agrees with the model" (seed: u64, context: Context) {
  var rng = random.new(seed)
  states = random_states(edit rng)
  transitions = random_transitions(edit rng, states, context)
  Firmware.parents = states.map(state => state.parent)
  for _ in 0..rng.below(4) {
    number = rng.below(states.size)
    note = match rng.below(4) {
      0 => "+{number}"
      1 => "-{number}"
      2 => "{1 + rng.below(guard_count)}?"
      else => "{number}!"
    }

    Firmware.script.sends[note] = List.filled_by(1 + rng.below(3), _ => rng.below(event_count))
  }

  var machine = Machine.of(states, transitions, max_steps, context)
  var model = Model.new(states, transitions, max_steps, Firmware.script)
  var flash: (List<u8>, Saved)? = none
  for _ in 0..40 {
    if not model.active.is_empty() and rng.below(5) == 0 { flash = (saved(machine), model.save()) }

    // Some restores follow a power cut, and the others find the machine stopped or running.
    if rng.below(if model.active.is_empty() { 2 } else { 8 }) == 0 and flash is some((bytes, was)) {
      if rng.below(2) == 0 {
        machine = Machine.of(states, transitions, max_steps, context)
        model.lose_power()
        Firmware.on = Set()
      }

      expect machine.restore(bytes).name == model.restore(was)
    }

    // Most rows aren't timed or aren't active, so it tries several.
    for _ in 0..rng.below(4) {
      row = rng.below(transitions.size + 2) - 1
      extra_ms = match rng.below(20) {
        0 => [Int.min_value(), -1, Int.max_value()][rng.below(3)]
        1 => day - rng.below(15)
        else => rng.below(10)
      }

      expect machine.add_time(row, extra_ms).name == model.add_time(row, extra_ms)
    }

    (event, ms) = (rng.below(event_count), rng.below(15))
    match if model.active.is_empty() and rng.below(4) > 0 { 0 } else { rng.below(30) } {
      0 => expect machine.start().name == model.start()
      1 => expect machine.stop().name == model.stop()
      2..=5 => {
        failing = Set.of(rows_of(guard_count + 1).filter(guard => guard > 0 and rng.below(2) == 0))
        Firmware.script.failing_guards = failing
        model.script.failing_guards = failing
        expect machine.advance(0).name == model.advance(0)
      }
      6..=14 => expect machine.advance(ms).name == model.advance(ms)
      else => expect machine.send(event).name == model.send(event)
    }

    expect replace(edit Firmware.notes, []) == replace(edit model.notes, [])
    expect rows_of(states.size).all(state => machine.is_active(state) == model.active.has(state))
  }

  _ = machine.stop()
  expect Firmware.on.is_empty()
}

test "a damaged table is explained, or else runs safely" (seed: u64, context: Context) {
  var rng = random.new(seed)
  var states = random_states(edit rng)
  var transitions = random_transitions(edit rng, states, context)
  wild = [Int.min_value(), -1, states.size, Int.max_value()][rng.below(4)]
  number = if rng.below(3) == 0 { wild } else { rng.below(states.size) }
  (state, row) = (rng.below(states.size), rng.below(max(transitions.size, 1)))
  match rng.below(if transitions.is_empty() { 3 } else { 6 }) {
    0 => states[state].parent = number
    1 => states[state].initial = number
    2 => states[state].kind = Kind.all[rng.below(Kind.all.size)]
    3 => transitions[row].source = number
    4 => transitions[row].target = number
    else => transitions[row].trigger = :after_ms(number)
  }

  var machine = Machine.of(states, transitions, max_steps, context) catch fault {
    expect fault.message.starts_with("state {fault.row} ")
      or fault.message.starts_with("transition {fault.row} ")
    return
  }

  Firmware.parents = states.map(it => it.parent)
  _ = machine.start()
  for _ in 0..20 {
    _ = machine.send(rng.below(event_count))
    _ = machine.advance(rng.below(15))
  }

  _ = machine.stop()
  expect Firmware.on.is_empty()
}

test "a forged snapshot is refused, or else runs safely" (seed: u64, context: Context) {
  var rng = random.new(seed)
  states = random_states(edit rng)
  transitions = random_transitions(edit rng, states, context)
  Firmware.parents = states.map(state => state.parent)
  var machine = Machine.of(states, transitions, max_steps, context)
  if machine.start() == :runaway { return }
  original = saved(machine)
  for _ in 0..20 {
    _ = machine.stop()
    expect Firmware.on.is_empty()

    wild = [Int.min_value(), -1, states.size, Int.max_value()][rng.below(4)]
    number = if rng.below(4) == 0 { wild } else { rng.below(states.size) }
    var forged = copy original
    forged.store_le64(12 + 8 * rng.below(states.size + transitions.size), u64.wrap(number))
    checksum = crc.crc32(0, forged[..forged.size - 4])
    forged.store_le32(forged.size - 4, checksum)

    Firmware.notes = []
    status = machine.restore(forged)
    expect if status is :damaged { Firmware.notes.is_empty() } else { status is :ok | :runaway }
    for row in Firmware.on {
      children = rows_of(states.size).filter(child => child > 0 and states[child].parent == row)
      wanted = if states[row].kind is :nested { 1 } else { children.size }
      expect children.count(child => Firmware.on.has(child)) == wanted
    }

    _ = machine.send(rng.below(event_count))
    _ = machine.advance(rng.below(15))
  }
}
