import ./chart/routes { Move }
import ./tests/helpers { Call, Recorder }

// The numbers of the states in the chart that most tests use.
const washer = 0
const idle = 1
const cycle = 2
const fill = 3
const wash = 4
const drum = 5
const left = 6
const right = 7
const heater = 8
const heating = 9
const holding = 10
const paused = 11

// Events.
const go = 1
const pause = 2
const resume = 3
const skip_to_wash = 4

const max_steps = 4

fn washer_states(initial: Int = idle) -> List<State> {
  [
    State { name: "washer", kind: :nested, initial },
    State { name: "idle" },
    State { name: "cycle", kind: :nested, initial: fill },
    State { name: "fill", parent: cycle },
    State { name: "wash", kind: :parallel, parent: cycle },
    State { name: "drum", kind: :nested, parent: wash, initial: left },
    State { name: "left", parent: drum },
    State { name: "right", parent: drum },
    State { name: "heater", kind: :nested, parent: wash, initial: heating },
    State { name: "heating", parent: heater },
    State { name: "holding", parent: heater },
    State { name: "paused" },
  ]
}

// The same chart, but it begins in the middle of the wash.
fn washing_states() -> List<State> {
  var states = washer_states(initial: cycle)
  states[cycle].initial = wash
  states
}

fn on(event: Int, source: Int, target: Int, guard: Int = 0, action: Int = 0) -> Transition {
  Transition { source, trigger: :event(event), guard, action, target }
}

fn stay_on(event: Int, source: Int, action: Int) -> Transition {
  Transition { source, trigger: :event(event), action, move: :stay }
}

fn after(ms: Int, source: Int, target: Int, guard: Int = 0) -> Transition {
  Transition { source, trigger: :after_ms(ms), guard, target }
}

fn stay_after(ms: Int, source: Int, action: Int) -> Transition {
  Transition { source, trigger: :after_ms(ms), action, move: :stay }
}

fn name_of(state: Int) -> Text { washer_states()[state].name.utf8_lossy() }

fn Machine.active_names(self) -> Text {
  List
    .filled_by(washer_states().size, state => state)
    .filter(state => @is_active(state))
    .map(name_of)
    .join(" ")
}

// Returns a machine that's tumbling left and heating. The test's Recorder doesn't see it get there.
fn washing(transitions: [Transition], context: Context) -> Machine {
  all = transitions + [on(skip_to_wash, idle, wash)]
  var machine = Machine.of(washer_states(), all, max_steps, context)
  with Firmware = Recorder(washer_states()) {
    expect machine.start() == :ok and machine.send(skip_to_wash) == :ok
  }

  machine
}

with Firmware = Recorder(washer_states())

test "starting enters the initial states, outermost first" (context: Context) {
  var machine = Machine.of(washing_states(), [], max_steps, context)
  expect machine.active_names() == "" and Firmware.story() == ""
  expect machine.start() == :ok
  expect Firmware.story() == "+washer +cycle +wash +drum +left +heater +heating"
  expect machine.active_names() == "washer cycle wash drum left heater heating"
  expect not machine.is_active(-1) and not machine.is_active(12)
  expect machine.context() == context
}

test "stopping leaves every state once, innermost first" (context: Context) {
  var machine = Machine.of(washing_states(), [], max_steps, context)
  _ = machine.start()
  _ = Firmware.story()
  expect machine.stop() == :ok
  expect machine.stop() == :not_running
  expect Firmware.story() == "-heating -heater -left -drum -wash -cycle -washer"
  expect machine.active_names() == ""
}

test "a running machine isn't started twice, but a stopped one can start again" (context: Context) {
  var machine = Machine.of(washer_states(), [], max_steps, context)
  expect machine.stop() == :not_running
  expect machine.start() == :ok and machine.start() == :already_running
  expect machine.stop() == :ok and machine.start() == :ok
  expect Firmware.story() == "+washer +idle -idle -washer +washer +idle"
}

test "a callback can't start, stop or advance its machine" (context: Context) {
  call = each(Call.start, Call.stop, Call.advance)
  Firmware.calls = [("+washer", call), ("-idle", call)]
  var machine = Machine.of(washer_states(), [], max_steps, context)
  expect machine.start() == :ok and machine.stop() == :ok
  expect Firmware.story() == "+washer (in_callback) +idle -idle (in_callback) -washer"
}

test "a transition leaves, then acts, then enters" (context: Context) {
  var machine = washing([on(pause, cycle, paused, guard: 1, action: 2)], context)
  expect machine.send(pause) == :ok
  expect Firmware.story() == "1? -heating -heater -left -drum -wash -cycle 2! +paused"
  expect machine.active_names() == "washer paused"
}

test "an event that no active state takes changes nothing" (context: Context) {
  var machine = washing([on(go, idle, cycle, guard: 1), on(go, left, right, guard: 2)], context)
  Firmware.failing_guards = [2]
  expect machine.send(go) == :ignored and machine.send(-7) == :ignored
  expect Firmware.story() == "2?"
  expect machine.stop() == :ok and machine.send(go) == :not_running
}

test "any number is an event, and is never taken for another" (context: Context) {
  events = [0, 1000, -1, 256, 65_536, 1 << 32, Int.min_value(), Int.max_value()]
  at = each(0..events.size)
  transitions = List.filled_by(events.size, row => stay_on(events[row], cycle, row + 1))
  var machine = washing(transitions + [stay_on(go, cycle, 99)], context)
  expect machine.send(events[at]) == :ok and Firmware.story() == "{at + 1}!"

  Firmware.calls = [("99!", :send(events[at]))]
  expect machine.send(go) == :ok and Firmware.story() == "99! (queued) {at + 1}!"
}

test "a target deep in one region starts the others in their initial states" (context: Context) {
  var machine = Machine.of(washer_states(), [on(go, idle, holding)], max_steps, context)
  _ = machine.start()
  _ = machine.send(go)
  expect Firmware.story() == "+washer +idle -idle +cycle +wash +drum +left +heater +holding"
}

test "a transition leaves no more than it has to" (context: Context) {
  (transition, story) = each(
    (on(go, left, left), "-left +left"),
    (on(go, drum, right), "-left +right"),
    (on(go, left, drum), "-left -drum +drum +left"),
    (on(go, wash, holding), "-heating -heater +heater +holding"),
    (on(go, left, fill), "-heating -heater -left -drum -wash +fill"),
    (stay_on(go, cycle, 1), "1!"),
  )
  var machine = washing([transition], context)
  expect machine.send(go) == :ok and Firmware.story() == story
}

test "the innermost transition whose guard passes wins" (context: Context) {
  transitions = [
    on(go, cycle, paused, guard: 1),
    on(go, left, right, guard: 3),
    on(go, drum, drum, guard: 2),
  ]
  (failing, story) = each(
    (0, "3? -left +right"),
    (1, "3? 2? -left -drum +drum +left"),
    (2, "3? 2? 1? -heating -heater -left -drum -wash -cycle +paused"),
  )
  Firmware.failing_guards = copy [3, 2][..failing]
  var machine = washing(transitions, context)
  expect machine.send(go) == :ok and Firmware.story() == story
}

test "a tie goes to the earlier row, in one state or across regions" (context: Context) {
  (first, second) = each((left, left), (left, heating), (heating, left))
  var machine = washing([on(go, first, paused, guard: 1), on(go, second, idle, guard: 2)], context)
  _ = machine.send(go)
  expect Firmware.story() == "1? -heating -heater -left -drum -wash -cycle +paused"
}

test "a deeper state in another region beats a transition that would leave it" (context: Context) {
  var machine = washing([on(go, drum, paused), on(go, heating, holding)], context)
  expect machine.send(go) == :ok and Firmware.story() == "-heating +holding"
}

test "each region takes its own transition, after all guards are asked" (context: Context) {
  transitions = [on(go, heating, holding, guard: 1), on(go, left, right, guard: 2)]
  var machine = washing(transitions, context)
  expect machine.send(go) == :ok and Firmware.story() == "1? 2? -heating +holding -left +right"
}

test "an inner state can keep an event from an outer one" (context: Context) {
  var machine = washing([on(pause, cycle, paused), stay_on(pause, heating, 0)], context)
  expect machine.send(pause) == :ok and Firmware.story() == ""
}

test "an event that's sent from any callback waits for the step to finish" (context: Context) {
  step = "1? -left 2! +right -heating +holding"
  cue = each("1?", "-left", "2!", "+right")
  Firmware.calls = [(cue, :send(pause))]
  transitions = [
    on(go, left, right, guard: 1, action: 2),
    on(go, heating, holding),
    stay_on(pause, cycle, 9),
  ]
  var machine = washing(transitions, context)
  expect machine.send(go) == :ok
  expect Firmware.story() == step.replace(cue, "{cue} (queued)") + " 9!"
}

test "waiting events are handled oldest first" (context: Context) {
  Firmware.calls = [("+washer", :send(1)), ("+idle", :send(2)), ("1!", :send(3))]
  transitions = [stay_on(3, idle, 3), stay_on(2, idle, 2), stay_on(1, idle, 1)]
  var machine = Machine.of(washer_states(), transitions, max_steps, context)
  expect machine.start() == :ok
  expect Firmware.story() == "+washer (queued) +idle (queued) 1! (queued) 2! 3!"
}

test "a long queue is handled once and in order, however it grows" (context: Context) {
  // The second burst comes once the front has moved on, so the queue wraps around and then grows.
  (first, second) = each((64, 0), (65, 0), (40, 27), (40, 28), (64, 64), (300, 300))
  count = first + second
  var transitions = List<Transition>(), story = List<Text>()
  for event in 1..=count {
    Firmware.calls.push((if event <= first { "+idle" } else { "3!" }, :send(event)))
    transitions.push(stay_on(event, idle, event))
    story.push("{event}!" + " (queued)".repeat(if event == 3 { second } else { 0 }))
  }

  var machine = Machine.of(washer_states(), transitions, u32(count), context)
  expect machine.start() == :ok
  expect Firmware.story() == "+washer +idle{" (queued)".repeat(first)} {story.join(" ")}"
}

test "a guard's event is handled even if the guard fails" (context: Context) {
  Firmware.calls = [("1?", :send(pause))]
  Firmware.failing_guards = [1]
  var machine = washing([on(go, left, right, guard: 1), stay_on(pause, cycle, 9)], context)
  expect machine.send(go) == :ignored and Firmware.story() == "1? (queued) 9!"
}

test "a machine that's stopping takes no events" (context: Context) {
  Firmware.calls = [("-idle", :send(go))]
  var machine = Machine.of(washer_states(), [on(go, washer, cycle)], max_steps, context)
  expect machine.start() == :ok and machine.stop() == :ok and machine.start() == :ok
  expect Firmware.story() == "+washer +idle -idle (not_running) -washer +washer +idle"
}

test "a machine may take max_steps by itself, and no more" (context: Context) {
  count = each(max_steps, max_steps + 1)
  for _ in 0..count { Firmware.calls.push(("1!", :send(pause))) }
  var machine = washing([stay_on(go, cycle, 1)], context)
  expect machine.send(go) == if count == max_steps { :ok } else { :runaway }
}

test "a runaway leaves every state, and its events are forgotten" (context: Context) {
  Firmware.calls = [("1!", :send(go)), ("1!", :send(go))]
  var machine = washing([stay_on(go, cycle, 1)], context)
  expect machine.send(go) == :runaway
  expect Firmware.story().ends_with("(queued) -heating -heater -left -drum -wash -cycle -washer")
  expect machine.send(go) == :not_running
  expect machine.start() == :ok and not Firmware.story().contains("1!")
}

// A chart that `go` moves on to tumbling right and holding, and that resumes as it's told.
fn pausable(target: Int, move: Move) -> List<Transition> {
  [
    on(go, left, right),
    on(go, heating, holding),
    on(pause, cycle, paused),
    Transition { ..on(resume, paused, target), move },
  ]
}

test "history goes back as deep as the transition says" (context: Context) {
  (target, move, story) = each(
    (cycle, Move.deep_history, "+cycle +wash +drum +right +heater +holding"),
    (cycle, Move.shallow_history, "+cycle +wash +drum +left +heater +heating"),
    (cycle, Move.fresh, "+cycle +fill"),
    (heater, Move.deep_history, "+cycle +wash +drum +left +heater +holding"),
    (wash, Move.shallow_history, "+cycle +wash +drum +left +heater +heating"),
  )
  var machine = washing(pausable(target, move), context)
  expect machine.send(go) == :ok and machine.send(pause) == :ok
  _ = Firmware.story()
  expect machine.send(resume) == :ok and Firmware.story() == "-paused {story}"
}

test "a state that has no history yet starts afresh" (context: Context) {
  move = each(Move.shallow_history, Move.deep_history)
  transitions = [Transition { ..on(go, idle, wash), move }]
  var machine = Machine.of(washer_states(), transitions, max_steps, context)
  expect machine.start() == :ok and machine.send(go) == :ok
  expect machine.active_names() == "washer cycle wash drum left heater heating"
}

test "starting again forgets all history" (context: Context) {
  transitions = pausable(wash, :deep_history) + [on(go, idle, wash), on(pause, idle, paused)]
  var machine = Machine.of(washer_states(), transitions, max_steps, context)
  expect machine.start() == :ok and machine.send(go) == :ok and machine.send(go) == :ok
  expect machine.stop() == :ok and machine.start() == :ok
  expect machine.send(pause) == :ok and machine.send(resume) == :ok
  expect machine.active_names() == "washer cycle wash drum left heater heating"
}

test "a timer goes off at its time, and not before" (context: Context) {
  var machine = washing([after(100, left, right)], context)
  expect machine.advance(99) == :ok and Firmware.story() == ""
  expect machine.advance(-1) == :negative_time
  expect machine.advance(1) == :ok and Firmware.story() == "-left +right"
  expect machine.stop() == :ok and machine.advance(1) == :not_running
}

test "one long wait runs every timer in order" (context: Context) {
  transitions = [after(30, left, right), after(20, right, left), after(70, heating, holding)]
  var machine = washing(transitions, context)
  expect machine.advance(129) == :ok
  expect Firmware.story() == "-left +right -right +left -heating +holding -left +right -right +left"
  expect machine.advance(1) == :ok and Firmware.story() == "-left +right"
}

test "the longest delay and the longest wait don't overflow" (context: Context) {
  var machine = washing([after(Int.max_value(), left, right)], context)
  expect machine.advance(1) == :ok and Firmware.story() == ""
  for _ in 0..2 { expect machine.advance(Int.max_value()) == :ok }
  expect Firmware.story() == "-left +right"
}

test "a pause stops the timers, and history gives back what they had left" (context: Context) {
  (move, story) =
    each((Move.deep_history, "1! 2! 3!"), (Move.shallow_history, "1! 2!"), (Move.fresh, ""))
  timed = [stay_after(100, cycle, 1), stay_after(101, wash, 2), stay_after(102, heating, 3)]
  var machine = washing(pausable(cycle, move) + timed, context)
  expect machine.advance(60) == :ok and machine.send(pause) == :ok
  expect machine.advance(5000) == :ok and machine.send(resume) == :ok
  _ = Firmware.story()
  expect machine.advance(39) == :ok and Firmware.story() == ""
  expect machine.advance(3) == :ok and Firmware.story() == story
}

test "a state that timed out gets its full time again when it's resumed" (context: Context) {
  var machine = washing(pausable(cycle, :deep_history) + [after(100, heating, paused)], context)
  expect machine.advance(100) == :ok and machine.is_active(paused)
  expect machine.send(resume) == :ok and machine.advance(99) == :ok and machine.is_active(heating)
  expect machine.advance(1) == :ok and machine.is_active(paused)
}

test "when a timer goes off, its fallback doesn't go off as well" (context: Context) {
  exception = Transition { ..stay_after(100, heating, 1), guard: 1 }
  var machine = washing([exception, after(100, heating, holding)], context)
  expect machine.advance(100) == :ok and Firmware.story() == "1? 1!"
  Firmware.failing_guards = [1]
  expect machine.advance(99) == :ok and Firmware.story() == ""
  expect machine.advance(1) == :ok and Firmware.story() == "1? -heating +holding"
}

test "a state that timed out by one row isn't timed out by another on resuming" (context: Context) {
  // Either row may be the one that pauses it. The other gives up on the load.
  (failing, first, second) = each((0, paused, idle), (1, idle, paused))
  timed = [after(100, heating, first, guard: 1), after(100, heating, second)]
  var machine = washing(pausable(cycle, :deep_history) + timed, context)
  Firmware.failing_guards = [failing]
  expect machine.advance(100) == :ok and machine.is_active(paused)
  Firmware.failing_guards = []
  expect machine.send(resume) == :ok and machine.advance(99) == :ok and machine.is_active(heating)
  expect machine.advance(1) == :ok and machine.is_active(first)
}

test "a timer that stays repeats, and doesn't hold back a longer one" (context: Context) {
  var machine = washing([stay_after(30, heating, 1), after(100, heating, holding)], context)
  expect machine.advance(1000) == :ok and Firmware.story() == "1! 1! 1! -heating +holding"
}

test "an outer timer that loses to an inner one goes off straight after it" (context: Context) {
  var machine = washing([after(50, wash, fill), after(50, left, right)], context)
  expect machine.advance(50) == :ok
  expect Firmware.story() == "-left +right -heating -heater -right -drum -wash +fill"
}

test "a timer whose guard fails waits for it, and then the next time counts" (context: Context) {
  var machine = washing([after(10, left, right, guard: 1), after(5, right, fill)], context)
  Firmware.failing_guards = [1]
  expect machine.advance(10) == :ok and machine.advance(10) == :ok
  expect Firmware.story() == "1? 1?"
  Firmware.failing_guards = []
  expect machine.advance(1000) == :ok and Firmware.story() == "1? -left +right"
}

test "a timer whose guard fails and sends an event every time is a runaway" (context: Context) {
  Firmware.calls = [("1?", :send(go))]
  Firmware.failing_guards = [1]
  var machine = washing([after(10, left, right, guard: 1), stay_on(go, cycle, 9)], context)
  expect machine.advance(10) == :runaway
  expect Firmware.story()
    == "1? (queued) 9! 1? (queued) 9! 1? (queued) "
      + "-heating -heater -left -drum -wash -cycle -washer"
}

test "a waiting event comes before a timer that has run out" (context: Context) {
  Firmware.calls = [("+right", :send(pause))]
  transitions = [on(go, left, right), after(0, right, left), stay_on(pause, cycle, 9)]
  var machine = washing(transitions, context)
  expect machine.send(go) == :ok
  expect Firmware.story() == "-left +right (queued) 9! -right +left"
}

test "a loop of transitions that take no time is a runaway" (context: Context) {
  var machine = washing([after(10, wash, fill), after(0, fill, fill)], context)
  expect machine.advance(1000) == :runaway and machine.active_names() == ""
}
