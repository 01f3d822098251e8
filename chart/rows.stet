// The tables as C writes them. A kind or a move is a plain byte here, because the generated C would
// abort on a bad variant before the library could explain it.

import ./faults { Fault }
import ./routes
import ./tree { label_of }

// A state that has no children.
export const kind_simple: u8 = 0

// While this state is active, so is one of its children.
export const kind_nested: u8 = 1

// While this state is active, so are all of its children, which are called its regions.
export const kind_parallel: u8 = 2

// A row of the table of states. A state's number is its row, and row 0 is the root. The rows are in
// the order of an outline, so each state is followed directly by all that's inside it.
pub data State {
  // For messages. It needn't be unique, or be UTF-8.
  name: [u8],
  // One of the kind_ constants.
  kind: u8,
  // The state that this one is directly inside. The root leaves it 0.
  parent: Int,
  // The child that a nested state begins in. Other kinds leave it 0.
  initial: Int,
}

// The firmware sends the event that has the trigger's number.
export const trigger_event: u8 = 1

// The source has been active for that number of milliseconds. If the guard fails then, it's asked
// again after each step and whenever time passes. Rows that have the same source and delay share
// one timer, which starts over when any of them wins.
export const trigger_after_ms: u8 = 2

// What sets a transition off. Its kind is one of the trigger_ constants. Neither is 0, since that's
// what C leaves in a row whose trigger was forgotten.
pub data Trigger { kind: u8, number: Int }

// It enters its target, and the initial states inside that.
export const move_fresh: u8 = 0

// It enters its target, and the child that was active when the target was last left. What's inside
// that child starts afresh.
export const move_shallow_history: u8 = 1

// It enters its target, and all that was active inside the target when that was last left.
export const move_deep_history: u8 = 2

// It has no target, and only runs its action.
export const move_stay: u8 = 3

// A row of the table of transitions.
pub data Transition {
  // The transition can happen while this state is active.
  source: Int,
  trigger: Trigger,
  // A number to pass to the firmware's check_guard, or 0 for no guard.
  guard: Int,
  // A number to pass to the firmware's run_action, or 0 for no action.
  action: Int,
  // The state to enter. A transition that stays leaves it 0.
  target: Int,
  // One of the move_ constants.
  move: u8,
}

// The row that C writes for a state.
spec fn row_for_state(state: tree.State) -> State {
  kind = match state.kind {
    :simple => kind_simple
    :nested => kind_nested
    :parallel => kind_parallel
  }

  State { name: state.name, kind, parent: state.parent, initial: state.initial }
}

spec fn row_for_transition(transition: routes.Transition) -> Transition {
  trigger = match transition.trigger {
    :event(number) => Trigger { kind: trigger_event, number }
    :after_ms(number) => Trigger { kind: trigger_after_ms, number }
  }

  move = match transition.move {
    :fresh => move_fresh
    :shallow_history => move_shallow_history
    :deep_history => move_deep_history
    :stay => move_stay
  }

  routes.Transition { source, guard, action, target, .. } = transition
  Transition { source, trigger, guard, action, target, move }
}

pub fn read_states(rows: [State]) -> List<tree.State> fails Fault {
  claim succeeds == every state in rows { state.kind <= kind_parallel }
  claim if succeeds {
    result.size == rows.size and every row, state in result { row_for_state(state) == rows[row] }
  }

  var states = List<tree.State>()
  for row, state in rows {
    kind = tree.Kind.all.get(state.kind) else {
      why = "has kind {state.kind}, which isn't simple, nested or parallel"
      fail Fault { problem: :unknown_constant, row, message: "{label_of(row, state.name)} {why}" }
    }

    states.push(tree.State { name: state.name, kind, parent: state.parent, initial: state.initial })
  }

  states
}

pub fn read_transitions(rows: [Transition]) -> List<routes.Transition> fails Fault {
  claim succeeds == every transition in rows {
    trigger_event <= transition.trigger.kind <= trigger_after_ms and transition.move <= move_stay
  }

  claim if succeeds {
    result.size == rows.size
      and every row, transition in result { row_for_transition(transition) == rows[row] }
  }

  var transitions = List<routes.Transition>()
  for row, transition in rows { transitions.push(read_transition(row, transition)) }

  transitions
}

fn read_transition(row: Size, transition: Transition) -> routes.Transition fails Fault {
  Trigger { kind, number } = transition.trigger
  trigger: routes.Trigger = if kind == trigger_event {
    :event(number)
  } else if kind == trigger_after_ms {
    :after_ms(number)
  } else if kind == 0 {
    message = "transition {row} has no trigger. Give it an event or a delay"
    fail Fault { problem: :no_trigger, row, message }
  } else {
    fail unknown(row, "has a trigger of kind {kind}, which isn't event or after_ms")
  }

  move = routes.Move.all.get(transition.move) else {
    choices = "fresh, shallow_history, deep_history or stay"
    fail unknown(row, "has move {transition.move}, which isn't {choices}")
  }

  Transition { source, guard, action, target, .. } = transition
  routes.Transition { source, trigger, guard, action, target, move }
}

fn unknown(row: Size, why: Str) -> Fault {
  Fault { problem: :unknown_constant, row, message: "transition {row} {why}" }
}
