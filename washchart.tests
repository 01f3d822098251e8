// The numbers of the states in the chart that most tests use.
const washer = 0
const idle = 1
const cycle = 2
const fill = 3
const wash = 4
const drum = 5
const left = 6
const right = 7
const heater = 8
const heating = 9
const holding = 10
const paused = 11

fn washer_states(initial: Int = idle) -> List<State> {
  [
    State { name: "washer", kind: :nested, initial },
    State { name: "idle" },
    State { name: "cycle", kind: :nested, initial: fill },
    State { name: "fill", parent: cycle },
    State { name: "wash", kind: :parallel, parent: cycle },
    State { name: "drum", kind: :nested, parent: wash, initial: left },
    State { name: "left", parent: drum },
    State { name: "right", parent: drum },
    State { name: "heater", kind: :nested, parent: wash, initial: heating },
    State { name: "heating", parent: heater },
    State { name: "holding", parent: heater },
    State { name: "paused" },
  ]
}

// The same chart, but it begins in the middle of the wash.
fn washing_states() -> List<State> {
  var states = washer_states(initial: cycle)
  states[cycle].initial = wash
  states
}

type Call = start | stop

// Firmware that writes down its callbacks, as "+fill" for an entry and "-fill" for an exit.
type Recorder {
  notes: List<Text> = [],
  // Calls to make from inside the callback that has this note. Their statuses are noted too.
  calls: List<(Text, Call)> = [],
}

Recorder is Firmware {
  fn on_entry(edit self, edit machine: Machine, state: Int) {
    expect machine.is_active(state)
    @note("+{name_of(state)}", edit machine)
  }

  fn on_exit(edit self, edit machine: Machine, state: Int) {
    expect machine.is_active(state)
    @note("-{name_of(state)}", edit machine)
  }
}

fn Recorder.note(edit self, note: Str, edit machine: Machine) {
  @notes.push(note)
  for (cue, call) in @calls {
    if cue != note { continue }
    status = match call {
      :start => machine.start()
      :stop => machine.stop()
    }

    @notes.push("({status.name})")
  }
}

// Returns the notes that were made since it was last asked.
fn Recorder.story(edit self) -> Text { replace(edit @notes, []).join(" ") }

fn name_of(state: Int) -> Text { washer_states()[state].name.utf8_lossy() }

fn Machine.active_names(self) -> Text {
  List
    .filled_by(washer_states().size, state => state)
    .filter(state => @is_active(state))
    .map(name_of)
    .join(" ")
}

with Firmware = Recorder {}

test "starting enters the initial states, outermost first" (context: Context) {
  var machine = Machine.new(washing_states(), context)
  expect machine.active_names() == "" and Firmware.story() == ""
  expect machine.start() == :ok
  expect Firmware.story() == "+washer +cycle +wash +drum +left +heater +heating"
  expect machine.active_names() == "washer cycle wash drum left heater heating"
  expect not machine.is_active(-1) and not machine.is_active(12)
  expect machine.context() == context
}

test "stopping leaves every state once, innermost first" (context: Context) {
  var machine = Machine.new(washing_states(), context)
  _ = machine.start()
  _ = Firmware.story()
  expect machine.stop() == :ok
  expect machine.stop() == :not_running
  expect Firmware.story() == "-heating -heater -left -drum -wash -cycle -washer"
  expect machine.active_names() == ""
}

test "a running machine isn't started twice, but a stopped one can start again" (context: Context) {
  var machine = Machine.new(washer_states(), context)
  expect machine.stop() == :not_running
  expect machine.start() == :ok and machine.start() == :already_running
  expect machine.stop() == :ok and machine.start() == :ok
  expect Firmware.story() == "+washer +idle -idle -washer +washer +idle"
}

test "a callback can't start or stop its machine" (context: Context) {
  call = each(Call.start, Call.stop)
  Firmware.calls = [("+washer", call), ("-idle", call)]
  var machine = Machine.new(washer_states(), context)
  expect machine.start() == :ok and machine.stop() == :ok
  expect Firmware.story() == "+washer (in_callback) +idle -idle (in_callback) -washer"
}
