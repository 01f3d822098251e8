// A slow, plain statechart, written from README.md's rules. It shares only the tables' types with
// the library. It recurses over parents, copies the active states for history, and counts each
// millisecond.

import /chart/routes { Transition, Trigger }
import /chart/tree { State }

// What the firmware does in its callbacks.
pub data Script {
  failing_guards: Set<Int> = Set(),
  // The events that a callback sends, by its note, such as "+3".
  sends: Map<Text, List<Int>> = Map(),
}

pub type Model {
  states: List<State>,
  transitions: List<Transition>,
  max_steps: Int,
  pub script: Script,
  pub readonly active: Set<Int> = Set(),
  // What was active just before each state was last left.
  history: Map<Int, Set<Int>> = Map(),
  // How long each timer has run. A state has one for each delay, however many rows wait for it.
  // Extra time winds it back, perhaps to before 0.
  waited: Map<(Int, Trigger), Int> = Map(),
  queue: List<Int> = [],
  // The callbacks so far.
  pub notes: List<Text> = [],
}

pub fn Model.new(
  states: [State],
  transitions: [Transition],
  max_steps: Int,
  script: Script,
) -> Model {
  Model { states, transitions, max_steps, script }
}

pub fn Model.start(edit self) -> Str {
  if @active.has(0) { return "already_running" }
  (@history, @queue) = (Map(), [])
  @waited = Map.of(@transitions, transition => (timer_of(transition), 0))
  @enter(0, Transition { source: 0, trigger: :event(0) })
  @settle()
}

// The model has no bytes. It saves copies of what it remembers.
pub type Saved { active: Set<Int>, history: Map<Int, Set<Int>>, waited: Map<(Int, Trigger), Int> }

pub fn Model.save(self) -> Saved {
  Saved { active: @active, history: @history, waited: @waited }
}

pub fn Model.lose_power(edit self) { (@active, @history, @waited) = (Set(), Map(), Map()) }

pub fn Model.restore(edit self, saved: Saved) -> Str {
  if @active.has(0) { return "already_running" }
  (@history, @waited, @queue) = (saved.history, saved.waited, [])
  for state in 0..@states.size {
    if not saved.active.has(state) { continue }
    @active.add(state)
    @call("+{state}")
  }

  @settle()
}

pub fn Model.stop(edit self) -> Str {
  if not @active.has(0) { return "not_running" }
  @exit(0, copy @active)
  "ok"
}

pub fn Model.send(edit self, event: Int) -> Str {
  if not @active.has(0) { return "not_running" }
  is_taken = @step(event)
  if @settle() == "runaway" { "runaway" } else if is_taken { "ok" } else { "ignored" }
}

pub fn Model.advance(edit self, ms: Int) -> Str {
  if not @active.has(0) { return "not_running" }
  if ms == 0 { return @settle() }
  for passed in 1..=ms {
    // Guards are only asked at a timer's moment, and at the end.
    var is_moment = passed == ms
    for (source, trigger), edit waited in @waited {
      if not @active.has(source) { continue }
      waited += 1
      if trigger == :after_ms(waited) { is_moment = true }
    }

    if is_moment and @settle() == "runaway" { return "runaway" }
  }

  "ok"
}

pub fn Model.add_time(edit self, row: Int, ms: Int) -> Str {
  if not @active.has(0) { return "not_running" }
  if ms < 0 { return "negative_time" }
  transition = @transitions.get(row) else return "not_timed"
  :after_ms(delay) = transition.trigger else return "not_timed"
  if not @active.has(transition.source) { return "not_active" }

  waited = min(@waited[timer_of(transition)], delay)
  if Duration.from_ms(delay - waited) + Duration.from_ms(ms) > 24h { return "too_long" }
  @waited[timer_of(transition)] = waited - ms
  "ok"
}

fn Model.settle(edit self) -> Str {
  var steps = 0
  while steps <= @max_steps {
    event = if @queue.is_empty() { none } else { @queue.remove(0) }
    if not @step(event) and event is none and @queue.is_empty() { return "ok" }
    steps += 1
  }

  _ = @stop()
  "runaway"
}

// Responds to an event, or with none, to the time that has passed.
fn Model.step(edit self, event: Int?) -> Bool {
  var hopefuls = rows_of(@transitions.size).filter(row => @is_set_off(row, event))
  var winners = List<Int>()
  while hopefuls.min_by(row => (-@chain(@transitions[row].source).size, row)) is some(best) {
    tried = copy best
    guard = @transitions[tried].guard
    if guard != 0 { @call("{guard}?") }
    if @script.failing_guards.has(guard) {
      hopefuls.retain(row => row != tried)
    } else {
      winners.push(tried)
      hopefuls.retain(row => not @disturbs(tried, row) and not @disturbs(row, tried))
    }
  }

  for row in winners {
    transition = copy @transitions[row]
    outermost = @outermost_entered(transition)
    if @outermost_left(transition) is some(state) { @exit(state, copy @active) }
    if transition.action != 0 { @call("{transition.action}!") }
    if outermost is some(state) { @enter(state, transition) }
    @waited[timer_of(transition)] = 0
  }

  not winners.is_empty()
}

fn Model.is_set_off(self, row: Int, event: Int?) -> Bool {
  transition = @transitions[row]
  is_due = match transition.trigger {
    :event(wanted) => event == wanted
    :after_ms(delay) => event is none and @waited[timer_of(transition)] >= delay
  }

  is_due and @active.has(transition.source)
}

// Whether one transition starts from, or leaves, the other's source or a state around it.
fn Model.disturbs(self, row: Int, other_row: Int) -> Bool {
  chain = @chain(@transitions[other_row].source)
  chain.has(@transitions[row].source)
    or (@outermost_left(@transitions[row]) is some(state) and chain.has(state))
}

fn Model.outermost_entered(self, transition: Transition) -> Int? {
  if transition.move is :stay { return none }
  around_source = @chain(transition.source)
  @chain(transition.target).first_where(state => around_source.has(@states[state].parent))
}

fn Model.outermost_left(self, transition: Transition) -> Int? {
  entered = try @outermost_entered(transition)
  parent = @states[entered].parent
  if @states[parent].kind is :parallel { return entered }
  @children(parent).first_where(child => @active.has(child))
}

fn Model.exit(edit self, state: Int, before: Set<Int>) {
  for child in @children(state).reversed() {
    if @active.has(child) { @exit(child, before) }
  }

  @call("-{state}")
  @history[state] = before
  _ = @active.swap_remove(state)
}

fn Model.enter(edit self, state: Int, transition: Transition) {
  // How far below the target this state is, if it's the target or inside it.
  level = @chain(state).find(transition.target)
  is_deep = level is not none and transition.move is :deep_history
  is_shallow = transition.move is :shallow_history
  for other in @transitions {
    is_resumed = is_deep or (is_shallow and (level == 0 or level == 1))
    if other.source == state and not is_resumed { @waited[timer_of(other)] = 0 }
  }

  @active.add(state)
  @call("+{state}")

  children = @children(state)
  on_the_way = children.first_where(child => @chain(transition.target).has(child))
  remembered = children.first_where(child => {
    (is_deep or (is_shallow and level == 0))
      and @history.get(transition.target) is some(was_active)
      and was_active.has(child)
  })

  chosen = on_the_way else remembered else @states[state].initial
  for child in children {
    if @states[state].kind is :parallel or child == chosen { @enter(child, transition) }
  }
}

fn Model.call(edit self, note: Str) {
  @notes.push(note)
  if @script.sends.get(note) is some(events) { @queue.extend(events) }
}

// A state and those around it, innermost first.
fn Model.chain(self, state: Int) -> List<Int> {
  if state == 0 { [0] } else { [state] + @chain(@states[state].parent) }
}

fn Model.children(self, state: Int) -> List<Int> {
  rows_of(@states.size).filter(row => row != 0 and @states[row].parent == state)
}

fn timer_of(transition: Transition) -> (Int, Trigger) { (transition.source, transition.trigger) }

pub fn rows_of(count: Size) -> List<Int> { List.filled_by(count, row => row) }
