// Adds time to the timers of README.md's first example.

import /chart/routes { Transition }
import /washchart { Context, Firmware, Machine }
import ./example {
  dose, dosing, entering_the_wash, example, expect_wash_to_end_after, heating, is_hot,
  leaving_the_wash, pause, paused, recorder, resume, wash, wash_timer, washing,
}
import ./helpers { day, minute, saved, second }

const stir = 3

// The first two rows after the example's own.
const first_extra_row = 3
const second_extra_row = 4

// Expects no callback until exactly `ms` have passed, and then these.
fn expect_after(edit machine: Machine, ms: Int, story: Str, is_water_hot: Bool = true) {
  with Firmware = recorder(is_water_hot) {
    expect machine.advance(ms - 1) == :ok and Firmware.story() == ""
    expect machine.advance(1) == :ok and Firmware.story() == story
  }
}

with Firmware = recorder()

test "a wash that's given five more minutes ends five minutes later" (context: Context) {
  var machine = washing(context)
  expect machine.add_time(wash_timer, 5 * minute) == :ok and Firmware.story() == ""
  expect_wash_to_end_after(edit machine, 660_000)
}

test "time can be added more than once, and a new start forgets it" (context: Context) {
  var machine = example(context)
  expect machine.start() == :ok
  for ms in [minute, minute, 0] { expect machine.add_time(wash_timer, ms) == :ok }
  expect_wash_to_end_after(edit machine, 12 * minute)

  expect machine.stop() == :ok and machine.start() == :ok
  expect machine.add_time(wash_timer, 5 * minute) == :ok
  expect machine.stop() == :ok and machine.start() == :ok
  expect_wash_to_end_after(edit machine, 10 * minute)
}

test "rows that share a timer all get the time, once, and no other row does" (context: Context) {
  stirring = Transition { source: wash, trigger: :after_ms(minute), action: stir, move: :stay }
  var machine = example(context, [dosing(), stirring])
  expect machine.start() == :ok and machine.advance(20 * second) == :ok
  expect machine.add_time(each(first_extra_row, second_extra_row), 30 * second) == :ok

  is_water_hot = each(true, false)
  story = "{is_hot}? {if is_water_hot { dose } else { stir }}!"
  expect_after(edit machine, 70 * second, story, is_water_hot)
  for _ in 0..8 { expect_after(edit machine, minute, story, is_water_hot) }
  expect_wash_to_end_after(edit machine, 30 * second)
}

test "a timer that's waiting for its guard has no time left to add to" (context: Context) {
  var machine = washing(context, [dosing()])
  expect machine.add_time(first_extra_row, 30 * second) == :ok
  expect_after(edit machine, 30 * second, "{is_hot}? {dose}!")
  expect_after(edit machine, minute, "{is_hot}? {dose}!")
}

test "adding 0 to a timer that has run out doesn't set it off" (context: Context) {
  var machine = washing(context, [dosing()])
  Firmware.failing_guards = []  // The water is hot.
  expect machine.add_time(first_extra_row, 0) == :ok and Firmware.story() == ""
  expect machine.advance(0) == :ok and Firmware.story() == "{is_hot}? {dose}!"
}

test "a row is named by its place in the table, though inner ones are tried first" (
  context: Context,
) {
  inner = Transition { source: heating, trigger: :after_ms(10 * minute), action: stir, move: :stay }
  var machine = washing(context, [inner])
  expect machine.add_time(wash_timer, 2 * minute) == :ok
  expect machine.add_time(first_extra_row, minute) == :ok
  expect_after(edit machine, 7 * minute, "{stir}!")
  expect_wash_to_end_after(edit machine, minute)
}

test "extra time lasts through a pause, but not into a wash that starts afresh" (context: Context) {
  again = 2
  var machine =
    washing(context, [Transition { source: paused, trigger: :event(again), target: wash }])
  expect machine.add_time(wash_timer, 5 * minute) == :ok
  expect machine.send(pause) == :ok and machine.advance(60 * minute) == :ok

  (event, left) = each((resume, 11 * minute), (again, 10 * minute))
  expect machine.send(event) == :ok
  expect_wash_to_end_after(edit machine, left)
}

test "a refusal gives the first reason, and changes nothing" (context: Context) {
  var machine = example(context)
  expect machine.add_time(99, -1) == :not_running

  (row, ms) = each((wash_timer, minute), (99, -1))
  Firmware.calls = [("+heating", :add_time(row, ms)), ("-washer", :add_time(row, ms))]
  expect machine.start() == :ok and Firmware.story() == "{entering_the_wash} (in_callback)"
  expect machine.add_time(99, -1) == :negative_time
  expect machine.add_time(wash_timer, Int.min_value()) == :negative_time

  // Row 1's source isn't active either.
  for untimed in [-1, 0, 1, 3, Int.min_value(), Int.max_value()] {
    expect machine.add_time(untimed, minute) == :not_timed
    expect machine.add_time(untimed, 2 * day) == :not_timed
  }

  expect machine.send(pause) == :ok and Firmware.story() == "{leaving_the_wash} +paused"
  expect machine.add_time(wash_timer, minute) == :not_active
  expect machine.add_time(wash_timer, 2 * day) == :not_active
  expect machine.send(resume) == :ok
  expect_wash_to_end_after(edit machine, 10 * minute)

  _ = Firmware.story()
  expect machine.stop() == :ok and Firmware.story() == "-done -washer (in_callback)"
  expect machine.add_time(wash_timer, minute) == :not_running
}

test "a timer can be given up to 24 hours, and no more" (context: Context) {
  var machine = example(context)
  expect machine.start() == :ok
  expect machine.add_time(wash_timer, 85_800_001) == :too_long
  expect machine.add_time(wash_timer, 9_223_372_036_854_775_807) == :too_long
  expect machine.add_time(wash_timer, 85_800_000) == :ok
  expect machine.add_time(wash_timer, 0) == :ok and machine.add_time(wash_timer, 1) == :too_long
  expect_wash_to_end_after(edit machine, day)
}

test "a longer delay can't be added to until it's down to 24 hours" (context: Context) {
  var machine = washing(context, [Transition { ..dosing(), trigger: :after_ms(day + 5 * minute) }])
  before = saved(machine)
  expect machine.add_time(first_extra_row, 0) == :too_long and saved(machine) == before
  expect machine.advance(minute + 1) == :ok and machine.add_time(first_extra_row, 2) == :too_long
  expect machine.add_time(first_extra_row, 1) == :ok
}
