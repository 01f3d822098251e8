// Saves and restores README.md's first example.

import codec
import /chart/routes { Transition }
import /chart/tree { State }
import /washchart { Context, Firmware, Machine, Status }

// States.
const washer = 0
const wash = 1
const heating = 3
const paused = 4
const done = 5

// Events, guards and actions.
const pause = 0
const resume = 1
const is_door_shut = 1
const beep = 1

const minute = 60_000
const max_steps = 16

fn example_states() -> List<State> {
  [
    State { name: "washer", kind: :nested, initial: wash },
    State { name: "wash", kind: :parallel },
    State { name: "tumbling", parent: wash },
    State { name: "heating", parent: wash },
    State { name: "paused" },
    State { name: "done" },
  ]
}

fn example_transitions() -> List<Transition> {
  [
    Transition { source: wash, trigger: :event(pause), target: paused },
    Transition {
      source: paused,
      trigger: :event(resume),
      guard: is_door_shut,
      target: wash,
      move: :deep_history,
    },
    Transition { source: wash, trigger: :after_ms(10 * minute), action: beep, target: done },
  ]
}

fn example(context: Context, extra_rows: [Transition] = []) -> Machine {
  Machine.of(example_states(), example_transitions() + extra_rows, max_steps, context)
}

type Call = save

// Firmware that writes down its callbacks, as "+wash" for an entry, "-wash" for an exit, "1?" for a
// guard and "1!" for an action.
type Recorder {
  notes: List<Text> = [],
  // Calls to make from inside the next callback that has this note. Their statuses are noted too.
  calls: List<(Text, Call)> = [],
}

Recorder is Firmware {
  fn on_entry(edit self, edit machine: Machine, state: Int) {
    @note("+{example_states()[state].name.utf8_lossy()}", edit machine)
  }

  fn on_exit(edit self, edit machine: Machine, state: Int) {
    @note("-{example_states()[state].name.utf8_lossy()}", edit machine)
  }

  fn check_guard(edit self, edit machine: Machine, guard: Int) -> Bool {
    @note("{guard}?", edit machine)
    true
  }

  fn run_action(edit self, edit machine: Machine, action: Int) { @note("{action}!", edit machine) }
}

fn Recorder.note(edit self, note: Str, edit machine: Machine) {
  @notes.push(note)
  for (cue, call) in @calls {
    if cue != note { continue }
    status = match call {
      :save => save_is_refused(machine, machine.snapshot_size())
    }

    @notes.push("({status.name})")
  }

  @calls.retain(((cue, _)) => cue != note)
}

// Returns the notes that were made since it was last asked.
fn Recorder.story(edit self) -> Text { replace(edit @notes, []).join(" ") }

fn saved(machine: Machine) -> List<u8> {
  var bytes = List.filled(machine.snapshot_size(), u8(0))
  expect machine.save(edit bytes) == :ok
  bytes
}

// Returns the reason, and expects the buffer to be untouched.
fn save_is_refused(machine: Machine, room: Size) -> Status {
  var buffer = List.filled(room, u8(7))
  status = machine.save(edit buffer)
  expect buffer.all(byte => byte == 7)
  status
}

// Returns a machine that's 4 minutes into its wash. The test's Recorder doesn't see it get there.
fn washing(context: Context) -> Machine {
  var machine = example(context)
  with Firmware = Recorder {} {
    expect machine.start() == :ok and machine.advance(4 * minute) == :ok
  }

  machine
}

with Firmware = Recorder {}

// Washers have these bytes in their flash, so don't change them to make this pass.
test "a snapshot's bytes are the same everywhere" (context: Context) {
  size_and_fingerprint = "5800000000000000" + "e51337a3"
  choices = "0100000000000000" + "0000000000000000".repeat(5)
  times = "0000000000000000".repeat(2) + "407e050000000000"
  expect codec.hex(saved(washing(context))) == size_and_fingerprint + choices + times + "a15397a2"
  expect Firmware.story() == ""
}

test "a snapshot's size is known at any time" (context: Context) {
  var machine = example(context)
  expect machine.snapshot_size() == 88
  expect machine.start() == :ok and machine.snapshot_size() == 88
  expect machine.stop() == :ok and machine.snapshot_size() == 88
}

test "a save leaves the rest of a larger buffer alone" (context: Context) {
  machine = washing(context)
  var buffer = List.filled(machine.snapshot_size() + 2, u8(7))
  expect machine.save(edit buffer) == :ok and buffer == saved(machine) + [7, 7]
}

test "a refused save gives the first reason, and leaves the buffer alone" (context: Context) {
  var machine = example(context)
  size = machine.snapshot_size()
  room = each(0, size - 1, size)
  expect save_is_refused(machine, room) == :not_running

  Firmware.calls = [("+washer", :save), ("-washer", :save)]
  expect machine.start() == :ok
  expect Firmware.story() == "+washer (in_callback) +wash +tumbling +heating"
  if room < size { expect save_is_refused(machine, room) == :buffer_too_small }

  expect machine.stop() == :ok
  expect Firmware.story() == "-heating -tumbling -wash -washer (in_callback)"
  expect save_is_refused(machine, room) == :not_running
}
