// Runs statecharts for washer firmware that's written in C. The firmware hands over its tables
// once, and the library calls back to check guards and run actions.

// A panic would end the firmware's process, perhaps with a heater on.
must only panic explicitly
must terminate

import ./chart/faults { Fault }
import ./chart/routes { Transition, are_planned, are_sound, find_timed_row, plan }
import ./chart/rows { read_states, read_transitions }
import ./chart/tree { State, Tree }
import ./run/active { Active, actions_add_up }
import ./run/contest { find_winners }
import ./run/engine { Engine }
import ./run/log { Entry, are_steps, events_in, ms_in, passes_time, settles }
import ./run/outcome { is_after_extension }
import ./run/rules { is_over_a_day }
import ./run/saved { is_undamaged, size_of_snapshot }

// Whatever the firmware wants to find again in its callbacks. The library only keeps it.
pub foreign type Context

// The firmware defines these. Each is lent the machine, and may call the library with it.
pub port Firmware {
  // Runs a state's entry action, after those of the states around it.
  on_entry(edit machine: Machine, state: Int)

  // Runs a state's exit action, after those of the states inside it.
  on_exit(edit machine: Machine, state: Int)

  // Returns whether a transition that has this guard may happen now.
  check_guard(edit machine: Machine, guard: Int) -> Bool

  // Runs a transition's action, after its exits and before its entries.
  run_action(edit machine: Machine, action: Int)
}

// How a call ended.
pub type Status =
  // It did what was asked.
  | ok
  // No transition took the event.
  | ignored
  // The event was sent from a callback, and will be handled once the current step has finished.
  | queued
  // The machine hasn't been started, or is stopping or has stopped. Nothing was done.
  | not_running
  // The machine was running already. Nothing was done.
  | already_running
  // A callback can't make this call. Nothing was done.
  | in_callback
  // The time was negative. Nothing was done.
  | negative_time
  // The machine took more than its max_steps, so it has left every state and stopped.
  | runaway
  // The buffer has no room for a snapshot. Nothing was done.
  | buffer_too_small
  // The snapshot is cut short, too long or altered, or the tables don't allow what it describes.
  // Nothing was done.
  | damaged
  // The snapshot was saved from other tables. Nothing was done.
  | other_tables
  // The table of transitions has no such row, or the row waits for an event. Nothing was done.
  | not_timed
  // The row's source isn't active. Nothing was done.
  | not_active
  // The timer would have more than 24 hours left. Nothing was done.
  | too_long

// A chart, and how far it has got.
pub type Machine {
  // A call that runs callbacks takes the engine out until it ends. So a callback that calls the
  // library finds none, and can't disturb the step that it's part of.
  engine: Engine?,
  // What the callbacks have been told is active, so that they can ask while the engine is out.
  announced: List<Bool>,
  // Events that callbacks have sent, oldest first. It's empty between the firmware's calls.
  queue: Deque<Int>,
  // Whether it has been started, and hasn't begun to stop.
  takes_events: Bool = false,
  max_steps: u32,
  // The engine knows this too, but a callback may ask while that's out.
  bytes_in_snapshot: Int,
  context: Context,
  // Every event that `send` has ever queued, oldest first.
  raised: ProofOnly<List<Int>> = proof_only([]),
  // Whether each callback so far has only called the library with the machine that it was lent. C
  // could overwrite it instead, and then nothing is known of the queue.
  is_intact: ProofOnly<Bool> = proof_only(true),
}
  claim every pub method except [lend] {
    if @is_intact { old @is_intact and @has_settings_of(old self) }
  }
  // `new` makes a machine that's in order, and every call leaves it so.
  claim every pub method except [lend, set_announced] {
    if (old self).is_in_order() { @is_in_order() }
  }
  // No call that a callback can make stops its machine from being intact.
  claim every pub method except [lend, set_announced] {
    if old @engine is none {
      @was_only_sent_to(old self) and @announced == old @announced and @is_intact == old @is_intact
    }
  }

// **A heater is never forgotten.** These two have the rules on the order of the actions.
claim never uses Firmware.on_entry except [Active.enter]
claim never uses Firmware.on_exit except [Active.exit]

// And these two have the rules on guards, and on transitions' actions.
claim never uses Firmware.check_guard except [find_winners]
claim never uses Firmware.run_action except [engine.follow]

// A call has run an action for each state that it entered or left, and for no other. A call from a
// callback, which finds the engine gone, has made no callbacks of its own.
spec fn Machine.actions_add_up_since(self, earlier: Machine) -> Bool {
  if earlier.engine is some(was) {
    @engine is some(now) and actions_add_up(was.flags(), now.flags())
  } else {
    made_no_callbacks()
  }
}

spec fn made_no_callbacks() -> Bool {
  Firmware.on_entry never called
    and Firmware.on_exit never called
    and Firmware.check_guard never called
    and Firmware.run_action never called
}

// Between the firmware's calls, no event is waiting, a running machine takes events, and
// `is_active` and `snapshot_size` tell the truth. This can't be a claim on the type, since the
// machine passes through C.
spec fn Machine.is_in_order(self) -> Bool {
  if @is_intact and @engine is some(engine) {
    @queue.is_empty()
      and @takes_events == engine.is_running()
      and @announced == engine.flags()
      and @bytes_in_snapshot == engine.format.size
  }
}

// These never change once it's made.
spec fn Machine.has_settings_of(self, earlier: Machine) -> Bool {
  @max_steps == earlier.max_steps and @bytes_in_snapshot == earlier.bytes_in_snapshot
}

// Whether the only difference to the queue is that some events have joined the back of it.
spec fn Machine.was_only_sent_to(self, earlier: Machine) -> Bool {
  (@engine is none) == (earlier.engine is none)
    and @takes_events == earlier.takes_events
    and @has_settings_of(earlier)
    and earlier.raised.is_prefix_of(@raised)
    and @queue.items() == earlier.queue.items() + @raised[earlier.raised.size..]
    and (@takes_events or @raised == earlier.raised)
}

// What the engine's functions claim of a machine that they lend to callbacks.
pub spec fn Machine.was_only_lent(self, earlier: Machine) -> Bool {
  if @is_intact { earlier.is_intact and @was_only_sent_to(earlier) }
}

// Whether what it announces has kept up with the active states, as they went from `was` to `now`.
pub spec fn Machine.has_kept_up(self, earlier: Machine, was: [Bool], now: [Bool]) -> Bool {
  if @is_intact {
    earlier.is_intact and if earlier.announced == was { @announced == now }
  }
}

// Whether `send` would queue an event.
pub spec fn Machine.is_queueing(self) -> Bool {
  if @is_intact { @engine is none and @takes_events }
}

// A call has kept its engine, so all that it did is in that engine's log.
spec fn Machine.continues(self, earlier: Machine) -> Bool {
  if earlier.engine is some(was) {
    @engine is some(now) and now.continues(was)
  } else {
    @engine is none
  }
}

// Its engine's log. A callback finds that empty.
spec fn Machine.log(self) -> [Entry] {
  if @engine is some(engine) { engine.log } else { [] }
}

// **Waiting events are handled once, and in order.** Whether the events that an engine has handled
// since `was` are `first` and then those that callbacks have sent. A runaway only gets partway.
spec fn Machine.has_handled(
  self,
  earlier: Machine,
  was: Engine,
  now: Engine,
  first: [Int],
  status: Status,
) -> Bool {
  earlier.is_intact and earlier.raised.is_prefix_of(@raised) and {
    all = events_in(was.log) + first + @raised[earlier.raised.size..]
    if status is :runaway {
      events_in(now.log).is_prefix_of(all)
    } else {
      events_in(now.log) == all
    }
  }
}

// The same, of a call from the firmware.
spec fn Machine.has_handled_since(self, earlier: Machine, first: [Int], status: Status) -> Bool {
  if @is_intact and earlier.is_in_order() and earlier.engine is some(was) {
    @engine is some(now) and @has_handled(earlier, was, now, first, status)
  }
}

spec fn Machine.has_left_everything(self) -> Bool {
  @engine is some(engine) and every flag in engine.flags() { not flag }
}

// Whether it has just been made from these arguments.
spec fn Machine.is_new(self, states: [State], transitions: [Transition], max_steps: Int) -> Bool {
  @engine is some(engine)
    and Tree.new(states) returns tree
    and engine.tree == tree
    and are_planned(engine.tree, engine.routes, transitions)
    and @max_steps == max_steps
    and @is_intact
    and @is_in_order()
    and @has_left_everything()
}

// The queue only has to allocate if more events than this are waiting at once.
const reserved_events = 64

// Checks the tables and makes a machine, which isn't running yet. They aren't needed afterward.
// `max_steps` is how many steps it may take by itself with no time passing. One more is a runaway.
export fn Machine.new(
  states: [rows.State],
  transitions: [rows.Transition],
  max_steps: u32,
  context: Context,
) -> Machine fails Fault {
  // **A faulty table never runs,** and a sound one is the chart that the machine runs.
  claim succeeds
    == (read_states(states) returns known_states
      and read_transitions(transitions) returns known_transitions
      and Tree.new(known_states) returns tree
      and are_sound(tree, known_transitions))
  claim if succeeds {
    result.is_new(read_states(states), read_transitions(transitions), max_steps)
  }

  // C leaves 0 in whatever a row doesn't mention. No row runs unless it says what sets it off, and
  // where it goes.
  claim if succeeds {
    every row in transitions { row.trigger.kind != 0 and (row.target != 0 or row.move != 0) }
  }

  Machine.of(read_states(states), read_transitions(transitions), max_steps, context)
}

// The same, for tables that have been read.
pub fn Machine.of(
  states: [State],
  transitions: [Transition],
  max_steps: u32,
  context: Context,
) -> Machine fails Fault {
  claim succeeds == (Tree.new(states) returns tree and are_sound(tree, transitions))
  claim if succeeds { result.is_new(states, transitions, max_steps) }

  tree = Tree.new(states)
  routes = plan(tree, states, transitions)
  engine = Engine.new(tree, routes)
  bytes_in_snapshot = engine.format.size
  var queue = Deque<Int>()
  queue.reserve(reserved_events)
  Machine {
    engine,
    announced: List.filled(states.size, false),
    queue,
    max_steps,
    bytes_in_snapshot,
    context,
  }
}

// Returns the context that the machine was made with.
export fn Machine.context(self) -> Context { @context }

// Returns whether a state is active, which it is from the start of its entry action to the end of
// its exit action. A number that isn't a state's is never active.
export fn Machine.is_active(self, state: Int) -> Bool {
  claim if @is_intact and @is_in_order() and @engine is some(engine) {
    result == (0 <= state < engine.flags().size and engine.flags()[state])
  }

  @announced.get(state) == true
}

// Enters the root and the initial states inside it.
export fn Machine.start(edit self) -> Status {
  spec first = old @log().size

  claim match old @engine {
    none => result is :in_callback and identical(self, old self)
    some(was) if was.is_running() => result is :already_running and identical(self, old self)
    some(_) => result is :ok | :runaway
      and first < @log().size
      and @log()[first].happening is :started
      and if @is_intact {
        settles(@log(), first + 1, old @max_steps, result is :runaway)
      }
  }

  claim if succeeds { @actions_add_up_since(old self) }
  claim @continues(old self)
  claim if result is :runaway { @has_left_everything() }
  claim @has_handled_since(old self, [], result)

  if @engine is none { return :in_callback }
  if @engine?.is_running() == true { return :already_running }

  var engine = @take_engine()
  @takes_events = true
  engine.start(edit self)
  status = @settle(edit engine)
  @engine = engine
  status
}

// Handles an event, and then those that its callbacks send. From a callback, it only queues it.
export fn Machine.send(edit self, event: Int) -> Status {
  spec first = old @log().size

  // The first step is this event's, and it's ignored just if that step has no winner.
  claim if not old @takes_events {
    result is :not_running and identical(self, old self)
  } else if old @engine is not none {
    first < @log().size
      and @log()[first].happening is :stepped(step)
      and step.cause == :event(event)
      and (result is :runaway or result == if step.winners.is_empty() { :ignored } else { :ok })
      and if @is_intact {
        settles(@log(), first + 1, old @max_steps, result is :runaway)
      }
  }

  claim if succeeds { @actions_add_up_since(old self) }
  claim @continues(old self)
  claim if result is :runaway { @has_left_everything() }
  claim @has_handled_since(old self, if result is :not_running { [] } else { [event] }, result)

  // **An event from a callback waits,** behind those that are waiting already.
  claim (result is :queued) == old (@engine is none and @takes_events)
  claim if result is :queued {
    @queue.items() == old @queue.items() + [event] and @raised == old @raised + [event]
  }

  if not @takes_events { return :not_running }
  if @engine is none {
    @queue.push_back(event)
    @raised = proof_only(@raised + [event])
    return :queued
  }

  var engine = @take_engine()
  is_taken = engine.step(:event(event), edit self)
  status = @settle(edit engine)
  @engine = engine
  if status is :ok and not is_taken { :ignored } else { status }
}

// Tells the machine how many milliseconds have passed since the last such call. Timers go off in
// order, each at its own moment, however long that was.
export fn Machine.advance(edit self, elapsed_ms: Int) -> Status {
  spec first = old @log().size

  claim if old @engine is none {
    result is :in_callback and identical(self, old self)
  } else if not old @takes_events {
    result is :not_running and identical(self, old self)
  } else if elapsed_ms < 0 {
    result is :negative_time and identical(self, old self)
  } else {
    passed = ms_in(@log()) - ms_in(old @log())
    (if result is :runaway { passed <= elapsed_ms } else { result is :ok and passed == elapsed_ms })
      and if @is_intact {
        passes_time(@log(), first, old @max_steps, result is :runaway)
      }
  }

  claim if succeeds { @actions_add_up_since(old self) }
  claim @continues(old self)
  claim if result is :runaway { @has_left_everything() }
  claim @has_handled_since(old self, [], result)

  if @engine is none { return :in_callback }
  if not @takes_events { return :not_running }
  if elapsed_ms < 0 { return :negative_time }

  var engine = @take_engine()
  var remaining = elapsed_ms, status = Status.ok
  loop {
    decreases remaining
    invariant old @engine is some(was) and actions_add_up(was.flags(), engine.flags())
    invariant old @engine is some(was) and engine.continues(was)
    invariant old @engine is some(was) and @has_kept_up(old self, was.flags(), engine.flags())
    invariant @is_queueing()
    invariant if @is_intact { old @is_intact and @has_settings_of(old self) }
    invariant 0 <= remaining and ms_in(engine.log) + remaining == ms_in(old @log()) + elapsed_ms
    invariant if @is_intact and engine.log.size != old @log().size {
      passes_time(engine.log, old @log().size, @max_steps, false)
    }

    invariant if @is_intact and (old self).is_in_order() and old @engine is some(was) {
      engine.is_running() and @queue.is_empty() and @has_handled(old self, was, engine, [], :ok)
    }

    remaining -= engine.wait(remaining)
    status = @settle(edit engine)
    if remaining == 0 or status is :runaway { break }
  }

  @engine = engine
  status
}

// Gives a timed row of the transition table, and every row that shares its timer, that many more
// milliseconds. It may then have up to 24 hours left. Once it starts over, it has its delay again.
export fn Machine.add_time(edit self, row: Int, extra_ms: Int) -> Status {
  claim match old @engine {
    none => result is :in_callback
    some(was) if not was.is_running() => result is :not_running
    some(_) if extra_ms < 0 => result is :negative_time
    some(was) => match find_timed_row(was.routes, row) {
      none => result is :not_timed
      some(at) if not was.flags()[was.routes[at].source] => result is :not_active
      some(at) if is_over_a_day(was.now().time_left[at] + extra_ms) => result is :too_long
      // **That one timer goes off later by exactly that much,** and nothing else changes.
      some(at) => result is :ok
        and @engine is some(now)
        and is_after_extension(was.routes, at, extra_ms, was.now(), now.now())
        and now.log.size == was.log.size + 1
        and now.log[was.log.size].happening == :extended(at, extra_ms)
    }
  }

  claim identical(
    self,
    if result is :ok { Machine { ..old self, engine: @engine } } else { old self },
  )
  claim @continues(old self)
  claim never uses Firmware
  claim never allocates

  edit engine = @engine else return :in_callback
  if not engine.is_running() { return :not_running }
  if extra_ms < 0 { return :negative_time }
  timed = find_timed_row(engine.routes, row) else return :not_timed
  if not engine.is_active(engine.routes[timed].source) { return :not_active }
  if not engine.has_room_for(timed, extra_ms) { return :too_long }

  engine.extend(timed, extra_ms)
  :ok
}

// Leaves every active state. Call this before dropping a machine, which runs no exit actions.
export fn Machine.stop(edit self) -> Status {
  claim if succeeds { @actions_add_up_since(old self) }
  claim @continues(old self)
  claim if result is :ok {
    @has_left_everything() and @log().size == old @log().size + 1
  }

  claim (result is :ok) == (old @engine is some(engine) and engine.is_running())
  claim if result is not :ok {
    identical(self, old self)
      and result == if @engine is none { :in_callback } else { :not_running }
  }

  // An exit action can't send an event to a machine that's stopping.
  claim before Machine.lend(lent) {
    if lent.is_intact { lent.engine is none and not lent.takes_events }
  }

  claim @has_handled_since(old self, [], result)

  if @engine is none { return :in_callback }
  if @engine?.is_running() == false { return :not_running }

  var engine = @take_engine()
  @halt(edit engine)
  @engine = engine
  :ok
}

// Returns how many bytes a snapshot takes. That only depends on the tables.
export fn Machine.snapshot_size(self) -> Int {
  claim if @is_intact and @is_in_order() and @engine is some(engine) {
    result == size_of_snapshot(engine.tree, engine.routes)
  }

  @bytes_in_snapshot
}

// Writes a snapshot of the active states, all history and every timer's time left. It takes the
// first `snapshot_size` bytes of the buffer.
export fn Machine.save(self, edit buffer: [u8]) -> Status {
  claim match @engine {
    none => result is :in_callback
    some(saved) if not saved.is_running() => result is :not_running
    some(saved) => {
      size = size_of_snapshot(saved.tree, saved.routes)
      if buffer.size < size {
        result is :buffer_too_small
      } else {
        result is :ok
          and saved.is_saved_in(buffer[..size])
          and buffer[size..] == (old buffer)[size..]
      }
    }
  }

  claim if result is not :ok { buffer == old buffer }
  claim never uses Firmware
  claim never allocates

  engine = @engine else return :in_callback
  if not engine.is_running() { return :not_running }
  if buffer.size < engine.format.size { return :buffer_too_small }

  engine.save(edit buffer[..engine.format.size])
  :ok
}

// Takes the place of `start`. It replaces all history and timers with a snapshot's, and enters the
// states that were active, first row first. Pass just the bytes that were saved.
//
// A change to any one byte is always caught. Wider damage or other tables may slip through by
// chance, about once in four billion at worst.
export fn Machine.restore(edit self, snapshot: [u8]) -> Status {
  spec first = old @log().size

  claim match old @engine {
    none => result is :in_callback
    some(was) if was.is_running() => result is :already_running
    some(_) if not is_undamaged(snapshot) => result is :damaged
    some(was) if not was.format.owns(snapshot) => result is :other_tables
    some(was) if not was.accepts(snapshot) => result is :damaged
    some(_) => result is :ok | :runaway
      and @engine is some(now)
      and now.is_described(first, snapshot)
      and @log()[first].happening is :restored
      and if @is_intact {
        settles(@log(), first + 1, old @max_steps, result is :runaway)
      }
  }

  // **No bytes can break a restore.** It changes nothing, or else enters states as a start does.
  claim result is :ok | :runaway or (identical(self, old self) and made_no_callbacks())
  claim if succeeds { @actions_add_up_since(old self) }
  claim @continues(old self)
  claim if result is :runaway { @has_left_everything() }
  claim @has_handled_since(old self, [], result)

  stopped = @engine else return :in_callback
  if stopped.is_running() { return :already_running }
  match stopped.format.refusal(stopped.tree, stopped.routes, snapshot) {
    some(:damaged) => return :damaged
    some(:other_tables) => return :other_tables
    none => {}
  }

  var engine = @take_engine()
  @takes_events = true
  engine.restore(snapshot, edit self)
  status = @settle(edit engine)
  @engine = engine
  status
}

// Handles the waiting events, and then the timers that have run out, until there are no more.
fn Machine.settle(edit self, edit engine: Engine) -> Status {
  proved require @is_queueing()

  claim if @is_intact {
    old @is_intact
      and @engine is none
      and @queue.is_empty()
      and @has_settings_of(old self)
      and @takes_events == (result is :ok)
  }

  claim if @is_intact {
    @has_handled(old self, old engine, engine, old @queue.items(), result)
  }

  // A timer is only tried once no event is waiting.
  claim before Engine.step(_, cause, machine) { cause is :event(_) or machine.queue.is_empty() }

  claim result is :ok | :runaway
  claim settles(engine.log, old engine.log.size, old @max_steps, result is :runaway)
  claim ms_in(engine.log) == ms_in(old engine.log)
  claim if result is :ok { engine.is_running() == old engine.is_running() }
  claim if succeeds { actions_add_up(old engine.flags(), engine.flags()) }
  claim engine.continues(old engine) and @has_kept_up(old self, old engine.flags(), engine.flags())
  claim if result is :runaway {
    every flag in engine.flags() { not flag }
  }

  for count in 0..Int(@max_steps) + 1 {
    invariant engine.log.size == old engine.log.size + count
    invariant are_steps(engine.log, old engine.log.size, engine.log.size)
    invariant if count > 0 and engine.log[engine.log.size - 1].is_quiet() { not @queue.is_empty() }
    invariant ms_in(engine.log) == ms_in(old engine.log)
    invariant actions_add_up(old engine.flags(), engine.flags()) and engine.continues(old engine)
    invariant @has_kept_up(old self, old engine.flags(), engine.flags())
    invariant @is_queueing() and engine.is_running() == old engine.is_running()
    invariant if @is_intact { old @is_intact and @has_settings_of(old self) }
    invariant if @is_intact {
      (old @raised).is_prefix_of(@raised)
        and events_in(engine.log) + @queue.items()
          == events_in(old engine.log) + old @queue.items() + @raised[old @raised.size..]
    }

    if @queue.pop_front() is some(event) {
      _ = engine.step(:event(event), edit self)
    } else if not engine.step(:timers, edit self) and @queue.is_empty() {
      return :ok
    }
  }

  @halt(edit engine)
  :runaway
}

fn Machine.halt(edit self, edit engine: Engine) {
  @takes_events = false
  @queue.clear()
  engine.stop(edit self)
}

fn Machine.take_engine(edit self) -> Engine {
  @engine.take() else panic("only a callback finds the engine gone")
}

// Makes one callback. A proof has to allow for C doing anything at all with the machine, so this is
// where it notes whether C kept to the rules.
pub fn Machine.lend<Answer>(edit self, callback: fn(edit Machine) -> Answer) -> Answer {
  spec lent = self
  answer = callback(edit self)
  @is_intact =
    proof_only(lent.is_intact and @was_only_sent_to(lent) and @announced == lent.announced)
  answer
}

// Nothing calls this. It proves that only a callback can spoil a machine. If `lend` itself could,
// the claims that suppose an intact machine would still hold, and say nothing.
pub fn lend_to_an_idle_callback(edit machine: Machine) {
  claim identical(machine, old machine)

  machine.lend(_ => {})
}

pub fn Machine.set_announced(edit self, state: Size, is_active: Bool) {
  claim identical(self, Machine { ..old self, announced: @announced })

  if state >= @announced.size { panic("a callback overwrote the machine that it was lent") }
  @announced[state] = is_active
}
