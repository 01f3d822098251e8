// The numbers of the states in the chart that most tests use.
const washer = 0
const idle = 1
const cycle = 2
const fill = 3
const wash = 4
const drum = 5
const left = 6
const right = 7
const heater = 8
const heating = 9
const holding = 10
const paused = 11

// Events.
const go = 1
const pause = 2
const resume = 3

const max_steps = 4

fn washer_states(initial: Int = idle) -> List<State> {
  [
    State { name: "washer", kind: :nested, initial },
    State { name: "idle" },
    State { name: "cycle", kind: :nested, initial: fill },
    State { name: "fill", parent: cycle },
    State { name: "wash", kind: :parallel, parent: cycle },
    State { name: "drum", kind: :nested, parent: wash, initial: left },
    State { name: "left", parent: drum },
    State { name: "right", parent: drum },
    State { name: "heater", kind: :nested, parent: wash, initial: heating },
    State { name: "heating", parent: heater },
    State { name: "holding", parent: heater },
    State { name: "paused" },
  ]
}

// The same chart, but it begins in the middle of the wash.
fn washing_states() -> List<State> {
  var states = washer_states(initial: cycle)
  states[cycle].initial = wash
  states
}

fn on(event: Int, source: Int, target: Int, guard: Int = 0, action: Int = 0) -> Transition {
  Transition { source, event, guard, action, target }
}

fn stay_on(event: Int, source: Int, action: Int) -> Transition {
  Transition { source, event, action, move: :stay }
}

type Call = start | stop | send(Int)

// Firmware that writes down its callbacks, as "+fill" for an entry, "-fill" for an exit, "1?" for a
// guard and "1!" for an action.
type Recorder {
  notes: List<Text> = [],
  failing_guards: List<Int> = [],
  // Calls to make from inside the callback that has this note. Their statuses are noted too.
  calls: List<(Text, Call)> = [],
}

Recorder is Firmware {
  fn on_entry(edit self, edit machine: Machine, state: Int) {
    expect machine.is_active(state)
    @note("+{name_of(state)}", edit machine)
  }

  fn on_exit(edit self, edit machine: Machine, state: Int) {
    expect machine.is_active(state)
    @note("-{name_of(state)}", edit machine)
  }

  fn check_guard(edit self, edit machine: Machine, guard: Int) -> Bool {
    @note("{guard}?", edit machine)
    not @failing_guards.has(guard)
  }

  fn run_action(edit self, edit machine: Machine, action: Int) { @note("{action}!", edit machine) }
}

fn Recorder.note(edit self, note: Str, edit machine: Machine) {
  @notes.push(note)
  for (cue, call) in @calls {
    if cue != note { continue }
    status = match call {
      :start => machine.start()
      :stop => machine.stop()
      :send(event) => machine.send(event)
    }

    @notes.push("({status.name})")
  }
}

// Returns the notes that were made since it was last asked.
fn Recorder.story(edit self) -> Text { replace(edit @notes, []).join(" ") }

fn name_of(state: Int) -> Text { washer_states()[state].name.utf8_lossy() }

fn Machine.active_names(self) -> Text {
  List
    .filled_by(washer_states().size, state => state)
    .filter(state => @is_active(state))
    .map(name_of)
    .join(" ")
}

// Returns a machine that's tumbling left and heating. The test's Recorder doesn't see it start.
fn washing(transitions: [Transition], context: Context) -> Machine {
  var machine = Machine.new(washing_states(), transitions, max_steps, context)
  with Firmware = Recorder {} { _ = machine.start() }
  machine
}

with Firmware = Recorder {}

test "starting enters the initial states, outermost first" (context: Context) {
  var machine = Machine.new(washing_states(), [], max_steps, context)
  expect machine.active_names() == "" and Firmware.story() == ""
  expect machine.start() == :ok
  expect Firmware.story() == "+washer +cycle +wash +drum +left +heater +heating"
  expect machine.active_names() == "washer cycle wash drum left heater heating"
  expect not machine.is_active(-1) and not machine.is_active(12)
  expect machine.context() == context
}

test "stopping leaves every state once, innermost first" (context: Context) {
  var machine = Machine.new(washing_states(), [], max_steps, context)
  _ = machine.start()
  _ = Firmware.story()
  expect machine.stop() == :ok
  expect machine.stop() == :not_running
  expect Firmware.story() == "-heating -heater -left -drum -wash -cycle -washer"
  expect machine.active_names() == ""
}

test "a running machine isn't started twice, but a stopped one can start again" (context: Context) {
  var machine = Machine.new(washer_states(), [], max_steps, context)
  expect machine.stop() == :not_running
  expect machine.start() == :ok and machine.start() == :already_running
  expect machine.stop() == :ok and machine.start() == :ok
  expect Firmware.story() == "+washer +idle -idle -washer +washer +idle"
}

test "a callback can't start or stop its machine" (context: Context) {
  call = each(Call.start, Call.stop)
  Firmware.calls = [("+washer", call), ("-idle", call)]
  var machine = Machine.new(washer_states(), [], max_steps, context)
  expect machine.start() == :ok and machine.stop() == :ok
  expect Firmware.story() == "+washer (in_callback) +idle -idle (in_callback) -washer"
}

test "a transition leaves, then acts, then enters" (context: Context) {
  var machine = washing([on(pause, cycle, paused, guard: 1, action: 2)], context)
  expect machine.send(pause) == :ok
  expect Firmware.story() == "1? -heating -heater -left -drum -wash -cycle 2! +paused"
  expect machine.active_names() == "washer paused"
}

test "an event that no active state takes changes nothing" (context: Context) {
  var machine = washing([on(go, idle, cycle, guard: 1), on(go, left, right, guard: 2)], context)
  Firmware.failing_guards = [2]
  expect machine.send(go) == :ignored and machine.send(-7) == :ignored
  expect Firmware.story() == "2?"
  expect machine.stop() == :ok and machine.send(go) == :not_running
}

test "a target deep in one region starts the others in their initial states" (context: Context) {
  var machine = Machine.new(washer_states(), [on(go, idle, holding)], max_steps, context)
  _ = machine.start()
  _ = machine.send(go)
  expect Firmware.story() == "+washer +idle -idle +cycle +wash +drum +left +heater +holding"
}

test "a transition leaves no more than it has to" (context: Context) {
  (transition, story) = each(
    (on(go, left, left), "-left +left"),
    (on(go, drum, right), "-left +right"),
    (on(go, left, drum), "-left -drum +drum +left"),
    (on(go, wash, holding), "-heating -heater +heater +holding"),
    (on(go, left, fill), "-heating -heater -left -drum -wash +fill"),
    (stay_on(go, cycle, 1), "1!"),
  )
  var machine = washing([transition], context)
  expect machine.send(go) == :ok and Firmware.story() == story
}

test "the innermost transition whose guard passes wins" (context: Context) {
  transitions = [
    on(go, cycle, paused, guard: 1),
    on(go, left, right, guard: 3),
    on(go, drum, drum, guard: 2),
  ]
  (failing, story) = each(
    (0, "3? -left +right"),
    (1, "3? 2? -left -drum +drum +left"),
    (2, "3? 2? 1? -heating -heater -left -drum -wash -cycle +paused"),
  )
  Firmware.failing_guards = copy [3, 2][..failing]
  var machine = washing(transitions, context)
  expect machine.send(go) == :ok and Firmware.story() == story
}

test "a tie goes to the earlier row, in one state or across regions" (context: Context) {
  (first, second) = each((left, left), (left, heating), (heating, left))
  var machine = washing([on(go, first, paused, guard: 1), on(go, second, idle, guard: 2)], context)
  _ = machine.send(go)
  expect Firmware.story() == "1? -heating -heater -left -drum -wash -cycle +paused"
}

test "a deeper state in another region beats a transition that would leave it" (context: Context) {
  var machine = washing([on(go, drum, paused), on(go, heating, holding)], context)
  expect machine.send(go) == :ok and Firmware.story() == "-heating +holding"
}

test "each region takes its own transition, after all guards are asked" (context: Context) {
  transitions = [on(go, heating, holding, guard: 1), on(go, left, right, guard: 2)]
  var machine = washing(transitions, context)
  expect machine.send(go) == :ok and Firmware.story() == "1? 2? -heating +holding -left +right"
}

test "an inner state can keep an event from an outer one" (context: Context) {
  var machine = washing([on(pause, cycle, paused), stay_on(pause, heating, 0)], context)
  expect machine.send(pause) == :ok and Firmware.story() == ""
}

test "an event that's sent from any callback waits for the step to finish" (context: Context) {
  step = "1? -left 2! +right -heating +holding"
  cue = each("1?", "-left", "2!", "+right")
  Firmware.calls = [(cue, :send(pause))]
  transitions = [
    on(go, left, right, guard: 1, action: 2),
    on(go, heating, holding),
    stay_on(pause, cycle, 9),
  ]
  var machine = washing(transitions, context)
  expect machine.send(go) == :ok
  expect Firmware.story() == step.replace(cue, "{cue} (queued)") + " 9!"
}

test "waiting events are handled oldest first" (context: Context) {
  Firmware.calls = [("+washer", :send(1)), ("+idle", :send(2)), ("1!", :send(3))]
  transitions = [stay_on(3, idle, 3), stay_on(2, idle, 2), stay_on(1, idle, 1)]
  var machine = Machine.new(washer_states(), transitions, max_steps, context)
  expect machine.start() == :ok
  expect Firmware.story() == "+washer (queued) +idle (queued) 1! (queued) 2! 3!"
}

test "a guard's event is handled even if the guard fails" (context: Context) {
  Firmware.calls = [("1?", :send(pause))]
  Firmware.failing_guards = [1]
  var machine = washing([on(go, left, right, guard: 1), stay_on(pause, cycle, 9)], context)
  expect machine.send(go) == :ignored and Firmware.story() == "1? (queued) 9!"
}

test "a machine that's stopping takes no events" (context: Context) {
  Firmware.calls = [("-idle", :send(go))]
  var machine = Machine.new(washer_states(), [on(go, washer, cycle)], max_steps, context)
  expect machine.start() == :ok and machine.stop() == :ok and machine.start() == :ok
  expect Firmware.story() == "+washer +idle -idle (not_running) -washer +washer +idle"
}

test "a machine may take max_steps by itself, and no more" (context: Context) {
  count = each(max_steps, max_steps + 1)
  for _ in 0..count { Firmware.calls.push(("1!", :send(pause))) }
  var machine = washing([stay_on(go, cycle, 1)], context)
  expect machine.send(go) == if count == max_steps { :ok } else { :runaway }
}

test "a runaway leaves every state, and its events are forgotten" (context: Context) {
  Firmware.calls = [("1!", :send(go)), ("1!", :send(go))]
  var machine = washing([stay_on(go, cycle, 1)], context)
  expect machine.send(go) == :runaway
  expect Firmware.story().ends_with("(queued) -heating -heater -left -drum -wash -cycle -washer")
  expect machine.send(go) == :not_running
  expect machine.start() == :ok and not Firmware.story().contains("1!")
}
