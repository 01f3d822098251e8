// README.md's first example, and firmware that records its callbacks, for the tests that run it.

import /chart/routes { Transition }
import /chart/tree { State }
import /washchart { Context, Firmware, Machine, Status }

// States.
pub const washer = 0
pub const wash = 1
pub const heating = 3
pub const paused = 4
pub const done = 5

// Events, guards and actions.
pub const pause = 0
pub const resume = 1
pub const is_door_shut = 1
pub const is_hot = 2
pub const beep = 1
pub const dose = 2

// The row that ends the wash.
pub const wash_timer = 2

pub const minute = 60_000
pub const day = 24 * 60 * minute
pub const max_steps = 16

pub fn example_states() -> List<State> {
  [
    State { name: "washer", kind: :nested, initial: wash },
    State { name: "wash", kind: :parallel },
    State { name: "tumbling", parent: wash },
    State { name: "heating", parent: wash },
    State { name: "paused" },
    State { name: "done" },
  ]
}

pub fn example_transitions() -> List<Transition> {
  [
    Transition { source: wash, trigger: :event(pause), target: paused },
    Transition {
      source: paused,
      trigger: :event(resume),
      guard: is_door_shut,
      target: wash,
      move: :deep_history,
    },
    Transition { source: wash, trigger: :after_ms(10 * minute), action: beep, target: done },
  ]
}

pub fn example(context: Context, extra_rows: [Transition] = []) -> Machine {
  Machine.of(example_states(), example_transitions() + extra_rows, max_steps, context)
}

pub fn dosing() -> Transition {
  Transition { source: wash, trigger: :after_ms(minute), guard: is_hot, action: dose, move: :stay }
}

pub type Call = save | restore(List<u8>) | send(Int) | add_time(Int, Int)

// Firmware that writes down its callbacks, as "+wash" for an entry, "-wash" for an exit, "1?" for a
// guard and "1!" for an action.
pub data Recorder {
  notes: List<Text> = [],
  is_water_hot: Bool = false,
  // Calls to make from inside the next callback that has this note. Their statuses are noted too.
  calls: List<(Text, Call)> = [],
}

pub Recorder is Firmware {
  fn on_entry(edit self, edit machine: Machine, state: Int) {
    @note("+{example_states()[state].name.utf8_lossy()}", edit machine)
  }

  fn on_exit(edit self, edit machine: Machine, state: Int) {
    @note("-{example_states()[state].name.utf8_lossy()}", edit machine)
  }

  fn check_guard(edit self, edit machine: Machine, guard: Int) -> Bool {
    @note("{guard}?", edit machine)
    guard != is_hot or @is_water_hot
  }

  fn run_action(edit self, edit machine: Machine, action: Int) { @note("{action}!", edit machine) }
}

fn Recorder.note(edit self, note: Str, edit machine: Machine) {
  @notes.push(note)
  for (cue, call) in @calls {
    if cue != note { continue }
    status = match call {
      :save => save_is_refused(machine, machine.snapshot_size())
      :restore(bytes) => machine.restore(bytes)
      :send(event) => machine.send(event)
      :add_time(row, ms) => machine.add_time(row, ms)
    }

    @notes.push("({status.name})")
  }

  @calls.retain(((cue, _)) => cue != note)
}

// Returns the notes that were made since it was last asked.
pub fn Recorder.story(edit self) -> Text { replace(edit @notes, []).join(" ") }

pub fn saved(machine: Machine) -> List<u8> {
  var bytes = List.filled(machine.snapshot_size(), u8(0))
  expect machine.save(edit bytes) == :ok
  bytes
}

// Returns the reason, and expects the buffer to be untouched.
pub fn save_is_refused(machine: Machine, room: Size) -> Status {
  var buffer = List.filled(room, u8(7))
  status = machine.save(edit buffer)
  expect buffer.all(byte => byte == 7)
  status
}

// Returns a machine that's 4 minutes into its wash. The test's Recorder doesn't see it get there.
pub fn washing(context: Context, extra_rows: [Transition] = []) -> Machine {
  var machine = example(context, extra_rows)
  with Firmware = Recorder {} {
    expect machine.start() == :ok and machine.advance(4 * minute) == :ok
  }

  machine
}

pub const entering_the_wash = "+washer +wash +tumbling +heating"
pub const leaving_the_wash = "-heating -tumbling -wash"

pub fn expect_wash_to_end_after(edit machine: Machine, ms: Int) {
  with Firmware = Recorder {} {
    expect machine.advance(ms - 1) == :ok and Firmware.story() == "" and machine.is_active(heating)
    expect machine.advance(1) == :ok and Firmware.story() == "{leaving_the_wash} {beep}! +done"
  }
}
