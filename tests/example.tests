// README.md's first example, for the tests that run it.

import /chart/routes { Transition }
import /chart/tree { State }
import /washchart { Context, Firmware, Machine }
import ./helpers { Recorder, minute }

// States.
pub const washer = 0
pub const wash = 1
pub const heating = 3
pub const paused = 4
pub const done = 5

// Events, guards and actions.
pub const pause = 0
pub const resume = 1
pub const is_door_shut = 1
pub const is_hot = 2
pub const beep = 1
pub const dose = 2

// The row that ends the wash.
pub const wash_timer = 2

pub const max_steps = 16

pub fn example_states() -> List<State> {
  [
    State { name: "washer", kind: :nested, initial: wash },
    State { name: "wash", kind: :parallel },
    State { name: "tumbling", parent: wash },
    State { name: "heating", parent: wash },
    State { name: "paused" },
    State { name: "done" },
  ]
}

pub fn example_transitions() -> List<Transition> {
  [
    Transition { source: wash, trigger: :event(pause), target: paused },
    Transition {
      source: paused,
      trigger: :event(resume),
      guard: is_door_shut,
      target: wash,
      move: :deep_history,
    },
    Transition { source: wash, trigger: :after_ms(10 * minute), action: beep, target: done },
  ]
}

pub fn example(context: Context, extra_rows: [Transition] = []) -> Machine {
  Machine.of(example_states(), example_transitions() + extra_rows, max_steps, context)
}

pub fn dosing() -> Transition {
  Transition { source: wash, trigger: :after_ms(minute), guard: is_hot, action: dose, move: :stay }
}

// Only the guard is_hot ever fails.
pub fn recorder(is_water_hot: Bool = false) -> Recorder {
  Recorder(example_states(), failing_guards: if is_water_hot { [] } else { [is_hot] })
}

// Returns a machine that's 4 minutes into its wash. The test's Recorder doesn't see it get there.
pub fn washing(context: Context, extra_rows: [Transition] = []) -> Machine {
  var machine = example(context, extra_rows)
  with Firmware = recorder() {
    expect machine.start() == :ok and machine.advance(4 * minute) == :ok
  }

  machine
}

pub const entering_the_wash = "+washer +wash +tumbling +heating"
pub const leaving_the_wash = "-heating -tumbling -wash"

pub fn expect_wash_to_end_after(edit machine: Machine, ms: Int) {
  with Firmware = recorder() {
    expect machine.advance(ms - 1) == :ok and Firmware.story() == "" and machine.is_active(heating)
    expect machine.advance(1) == :ok and Firmware.story() == "{leaving_the_wash} {beep}! +done"
  }
}
