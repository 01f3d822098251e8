const idle = 1
const wash = 2
const drum = 3
const tumble = 4
const rest = 5
const heater = 6

fn planned(transitions: [Transition]) -> List<Route> {
  states = [
    State { name: "washer", kind: :nested, initial: idle },
    State { name: "idle" },
    State { name: "wash", kind: :parallel },
    State { name: "drum", kind: :nested, parent: wash, initial: tumble },
    State { name: "tumble", parent: drum },
    State { name: "rest", parent: drum },
    State { name: "heater", parent: wash },
  ]

  plan(Tree.new(states), states, transitions)
}

fn complaint(transitions: [Transition]) -> Text {
  _ = planned(transitions) catch fault { return "{fault.problem.name} {fault.row}: {fault}" }
  "accepted"
}

fn go(source: Int, target: Int, guard: Int = 0) -> Transition {
  Transition { source, trigger: :event(1), guard, target }
}

// Returns the first and last rows that a transition replaces, and its reach.
fn extent(source: Int, target: Int) -> (Int, Int, Int) {
  route = planned([go(source, target)])[0]
  span = route.span else panic("it has a target")
  (span.first, span.end - 1, route.reach)
}

test extent {
  tumble, rest   => (tumble, rest, drum)
  tumble, tumble => (tumble, rest, drum)
  drum, rest     => (tumble, rest, drum)
  tumble, drum   => (drum, rest, drum)
  heater, heater => (heater, heater, heater)
  wash, rest     => (drum, rest, wash)
  tumble, wash   => (idle, heater, root)
  idle, rest     => (idle, heater, root)
  root, idle     => (idle, heater, root)
}

test "routes are ranked by the depth of their source, and then by row" {
  routes = planned([go(wash, idle), go(heater, idle), go(rest, idle), go(drum, idle)])
  expect routes.map(route => route.row) == [2, 1, 3, 0]
}

test "a wrong source or target is explained" {
  number = each(-1, 7, Int.max_value())
  expect complaint([go(number, idle)])
    == "bad_source 0: transition 0 has source {number}, but the states are 0 to 6"
  expect complaint([go(idle, wash), go(wash, number)])
    == `bad_target 1: transition 1 from state 2 "wash" `
      + "has target {number}, but the states are 0 to 6"
  expect complaint([Transition { source: idle, trigger: :event(1) }])
    == `bad_target 0: transition 0 from state 1 "idle" has no target. `
      + `Give it one other than the root, or make it stay`
  expect complaint([Transition { ..go(idle, wash), move: :stay }])
    == `bad_target 0: transition 0 from state 1 "idle" stays where it is, `
      + `so it can't also go to state 2 "wash"`
}

test "a transition between two regions is explained" {
  expect complaint([go(tumble, heater)])
    == `crosses_regions 0: transition 0 from state 4 "tumble" goes to state 6 "heater", `
      + `which is in another region of state 2 "wash". Raise an event instead`
}

test "a transition that's hidden by an earlier one is explained" {
  expect complaint([go(idle, rest, guard: 1), go(idle, wash)]) == "accepted"
  expect complaint([go(idle, wash), go(idle, rest, guard: 1)])
    == `hidden_transition 1: transition 1 from state 1 "idle" is hidden by transition 0, `
      + `which has the same source and trigger and no guard`
}

test "a negative delay is explained" {
  expect complaint([Transition { ..go(idle, wash), trigger: :after_ms(0) }]) == "accepted"
  expect complaint([Transition { ..go(idle, wash), trigger: :after_ms(-1) }])
    == `bad_delay 0: transition 0 from state 1 "idle" waits -1 ms, which is less than no time`
}
