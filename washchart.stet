// Runs statecharts for washer firmware that's written in C. The firmware hands over its tables
// once, and the library calls back to check guards and run actions.

// A panic would end the firmware's process, perhaps with a heater on.
must only panic explicitly
must terminate

import ./chart/faults { Fault }
import ./chart/routes { Transition, plan }
import ./chart/tree { State, Tree }
import ./run/active { Active, actions_add_up }
import ./run/engine { Engine }

// Whatever the firmware wants to find again in its callbacks. The library only keeps it.
pub foreign type Context

// The firmware defines these. Each is lent the machine, and may call the library with it.
pub port Firmware {
  // Runs a state's entry action, after those of the states around it.
  on_entry(edit machine: Machine, state: Int)

  // Runs a state's exit action, after those of the states inside it.
  on_exit(edit machine: Machine, state: Int)

  // Returns whether a transition that has this guard may happen now.
  check_guard(edit machine: Machine, guard: Int) -> Bool

  // Runs a transition's action, after its exits and before its entries.
  run_action(edit machine: Machine, action: Int)
}

// How a call ended.
pub type Status =
  // It did what was asked.
  | ok
  // No transition took the event.
  | ignored
  // The event was sent from a callback, and will be handled once the current step has finished.
  | queued
  // The machine hasn't been started, or is stopping or has stopped. Nothing was done.
  | not_running
  // The machine was running already. Nothing was done.
  | already_running
  // A callback can't make this call. Nothing was done.
  | in_callback
  // The elapsed time was negative. Nothing was done.
  | negative_time
  // The machine took more than its max_steps, so it has left every state and stopped.
  | runaway

// A chart, and how far it has got.
pub type Machine {
  // A call that runs callbacks takes the engine out until it ends. So a callback that calls the
  // library finds none, and can't disturb the step that it's part of.
  engine: Engine?,
  // What the callbacks have been told is active, so that they can ask while the engine is out.
  announced: List<Bool>,
  // Events that callbacks have sent, oldest first. It's empty between the firmware's calls.
  queue: Deque<Int>,
  // Whether it has been started, and hasn't begun to stop.
  takes_events: Bool = false,
  max_steps: u32,
  context: Context,
}

// **A heater is never forgotten.** These two have the rules on the order of the actions.
claim never uses Firmware.on_entry except [Active.enter]
claim never uses Firmware.on_exit except [Active.exit]

// A call has run an action for each state that it entered or left, and for no other. A call from a
// callback, which finds the engine gone, has made no callbacks of its own.
spec fn Machine.actions_add_up_since(self, earlier: Machine) -> Bool {
  if earlier.engine is some(was) {
    @engine is some(now) and actions_add_up(was.flags(), now.flags())
  } else {
    Firmware.on_entry never called
      and Firmware.on_exit never called
      and Firmware.check_guard never called
      and Firmware.run_action never called
  }
}

// A call has kept its engine, so all that it did is in that engine's log.
spec fn Machine.continues(self, earlier: Machine) -> Bool {
  if earlier.engine is some(was) {
    @engine is some(now) and now.continues(was)
  } else {
    @engine is none
  }
}

spec fn Machine.has_left_everything(self) -> Bool {
  @engine is some(engine) and every flag in engine.flags() { not flag }
}

// The queue only has to allocate if more events than this are waiting at once.
const reserved_events = 64

// Checks the tables and makes a machine, which isn't running yet. They aren't needed afterward.
// `max_steps` is how many steps it may take by itself with no time passing. One more is a runaway.
export fn Machine.new(
  states: [State],
  transitions: [Transition],
  max_steps: u32,
  context: Context,
) -> Machine fails Fault {
  tree = Tree.new(states)
  routes = plan(tree, states, transitions)
  var queue = Deque<Int>()
  queue.reserve(reserved_events)
  Machine {
    engine: Engine.new(tree, routes),
    announced: List.filled(states.size, false),
    queue,
    max_steps,
    context,
  }
}

// Returns the context that the machine was made with.
export fn Machine.context(self) -> Context { @context }

// Returns whether a state is active, which it is from the start of its entry action to the end of
// its exit action. A number that isn't a state's is never active.
export fn Machine.is_active(self, state: Int) -> Bool { @announced.get(state) == true }

// Enters the root and the initial states inside it.
export fn Machine.start(edit self) -> Status {
  claim if succeeds { @actions_add_up_since(old self) }
  claim @continues(old self)
  claim if result is :runaway { @has_left_everything() }

  if @engine is none { return :in_callback }
  if @engine?.is_running() == true { return :already_running }

  var engine = @take_engine()
  @takes_events = true
  engine.start(edit self)
  status = @settle(edit engine)
  @engine = engine
  status
}

// Handles an event, and then those that its callbacks send. From a callback, it only queues it.
export fn Machine.send(edit self, event: Int) -> Status {
  claim if succeeds { @actions_add_up_since(old self) }
  claim @continues(old self)
  claim if result is :runaway { @has_left_everything() }

  // **An event from a callback waits,** behind those that are waiting already.
  claim (result is :queued) == old (@engine is none and @takes_events)
  claim if result is :queued { @queue.items() == old @queue.items() + [event] }

  if not @takes_events { return :not_running }
  if @engine is none {
    @queue.push_back(event)
    return :queued
  }

  var engine = @take_engine()
  is_taken = engine.step(:event(event), edit self)
  status = @settle(edit engine)
  @engine = engine
  if status is :ok and not is_taken { :ignored } else { status }
}

// Tells the machine how many milliseconds have passed since the last such call. Timers go off in
// order, each at its own moment, however long that was.
export fn Machine.advance(edit self, elapsed_ms: Int) -> Status {
  claim if succeeds { @actions_add_up_since(old self) }
  claim @continues(old self)
  claim if result is :runaway { @has_left_everything() }

  if @engine is none { return :in_callback }
  if not @takes_events { return :not_running }
  if elapsed_ms < 0 { return :negative_time }

  var engine = @take_engine()
  var remaining = elapsed_ms, status = Status.ok
  loop {
    decreases remaining
    invariant old @engine is some(was) and actions_add_up(was.flags(), engine.flags())
    invariant old @engine is some(was) and engine.continues(was)

    remaining -= engine.wait(remaining)
    status = @settle(edit engine)
    if remaining == 0 or status is :runaway { break }
  }

  @engine = engine
  status
}

// Leaves every active state. Call this before dropping a machine, which runs no exit actions.
export fn Machine.stop(edit self) -> Status {
  claim if succeeds { @actions_add_up_since(old self) }
  claim @continues(old self)
  claim if result is :ok { @has_left_everything() }
  claim (result is :ok) == (old @engine is some(engine) and engine.is_running())

  if @engine is none { return :in_callback }
  if @engine?.is_running() == false { return :not_running }

  var engine = @take_engine()
  @halt(edit engine)
  @engine = engine
  :ok
}

// Handles the waiting events, and then the timers that have run out, until there are no more.
fn Machine.settle(edit self, edit engine: Engine) -> Status {
  claim if succeeds { actions_add_up(old engine.flags(), engine.flags()) }
  claim engine.continues(old engine)
  claim if result is :runaway {
    every flag in engine.flags() { not flag }
  }

  for _ in 0..Int(@max_steps) + 1 {
    invariant actions_add_up(old engine.flags(), engine.flags()) and engine.continues(old engine)

    if @queue.pop_front() is some(event) {
      _ = engine.step(:event(event), edit self)
    } else if not engine.step(:timers, edit self) and @queue.is_empty() {
      return :ok
    }
  }

  @halt(edit engine)
  :runaway
}

fn Machine.halt(edit self, edit engine: Engine) {
  @takes_events = false
  @queue.clear()
  engine.stop(edit self)
}

fn Machine.take_engine(edit self) -> Engine {
  @engine.take() else panic("only a callback finds the engine gone")
}

pub fn Machine.set_announced(edit self, state: Size, is_active: Bool) {
  if state >= @announced.size { panic("a callback overwrote the machine that it was lent") }
  @announced[state] = is_active
}
