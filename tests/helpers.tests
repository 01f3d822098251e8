// What the tests of any chart can share: firmware that records its callbacks, and ways to save.

import /chart/tree { State }
import /washchart { Firmware, Machine, Status }

pub const second = 1000
pub const minute = 60 * second
pub const day = 24 * 60 * minute

pub type Call = start | stop | advance | save | restore(List<u8>) | send(Int) | add_time(Int, Int)

// Firmware that writes down its callbacks, as "+wash" for an entry, "-wash" for an exit, "1?" for a
// guard and "1!" for an action.
pub data Recorder {
  state_names: List<Text>,
  failing_guards: List<Int>,
  notes: List<Text> = [],
  // Calls to make from inside every callback that has this note. Their statuses are noted too.
  calls: List<(Text, Call)> = [],
}

pub fn Recorder.new(states: [State], failing_guards: [Int] = []) -> Recorder {
  Recorder { state_names: states.map(state => state.name.utf8_lossy()), failing_guards }
}

pub Recorder is Firmware {
  fn on_entry(edit self, edit machine: Machine, state: Int) {
    expect machine.is_active(state)
    @note("+{@state_names[state]}", edit machine)
  }

  fn on_exit(edit self, edit machine: Machine, state: Int) {
    expect machine.is_active(state)
    @note("-{@state_names[state]}", edit machine)
  }

  fn check_guard(edit self, edit machine: Machine, guard: Int) -> Bool {
    @note("{guard}?", edit machine)
    not @failing_guards.has(guard)
  }

  fn run_action(edit self, edit machine: Machine, action: Int) { @note("{action}!", edit machine) }
}

fn Recorder.note(edit self, note: Str, edit machine: Machine) {
  @notes.push(note)
  for (cue, call) in @calls {
    if cue != note { continue }
    status = match call {
      :start => machine.start()
      :stop => machine.stop()
      :advance => machine.advance(1)
      :save => save_is_refused(machine, machine.snapshot_size())
      :restore(bytes) => machine.restore(bytes)
      :send(event) => machine.send(event)
      :add_time(row, ms) => machine.add_time(row, ms)
    }

    @notes.push("({status.name})")
  }
}

// Returns the notes that were made since it was last asked.
pub fn Recorder.story(edit self) -> Text { replace(edit @notes, []).join(" ") }

pub fn saved(machine: Machine) -> List<u8> {
  var bytes = List.filled(machine.snapshot_size(), u8(0))
  expect machine.save(edit bytes) == :ok
  bytes
}

// Returns the reason, and expects the buffer to be untouched.
pub fn save_is_refused(machine: Machine, room: Size) -> Status {
  var buffer = List.filled(room, u8(7))
  status = machine.save(edit buffer)
  expect buffer.all(byte => byte == 7)
  status
}
