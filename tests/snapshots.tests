// Saves and restores README.md's first example.

import codec
import crc
import /chart/routes { Transition }
import /chart/tree { State }
import /washchart { Context, Firmware, Machine, Status }
import ./example {
  beep, done, dose, dosing, entering_the_wash, example, example_states, example_transitions,
  expect_wash_to_end_after, heating, is_door_shut, is_hot, leaving_the_wash, max_steps, pause,
  paused, recorder, resume, wash, wash_timer, washer, washing,
}
import ./helpers { day, minute, save_is_refused, saved }

// Returns a snapshot that has these words, and whose size, fingerprint and checksum are in order.
fn forged(machine: Machine, words: [Int]) -> List<u8> {
  var bytes = List<u8>()
  bytes.put_le_i64(16 + 8 * words.size)
  bytes.extend(saved(machine)[8..12])
  for word in words { bytes.put_le_i64(word) }

  checksum = crc.crc32(0, bytes)
  bytes.put_le32(checksum)
  bytes
}

with Firmware = recorder()

// Washers have these bytes in their flash, so don't change them to make this pass.
test "a snapshot's bytes are the same everywhere" (context: Context) {
  size_and_fingerprint = "5800000000000000" + "e51337a3"
  choices = "0100000000000000" + "0000000000000000".repeat(5)
  times = "0000000000000000".repeat(2) + "407e050000000000"
  expect codec.hex(saved(washing(context))) == size_and_fingerprint + choices + times + "a15397a2"
  expect Firmware.story() == ""
}

test "a snapshot's size is known at any time" (context: Context) {
  var machine = example(context)
  expect machine.snapshot_size() == 88
  expect machine.start() == :ok and machine.snapshot_size() == 88
  expect machine.stop() == :ok and machine.snapshot_size() == 88
}

test "a save leaves the rest of a larger buffer alone" (context: Context) {
  machine = washing(context)
  var buffer = List.filled(machine.snapshot_size() + 2, u8(7))
  expect machine.save(edit buffer) == :ok and buffer == saved(machine) + [7, 7]
}

test "a refused save gives the first reason, and leaves the buffer alone" (context: Context) {
  var machine = example(context)
  size = machine.snapshot_size()
  room = each(0, size - 1, size)
  expect save_is_refused(machine, room) == :not_running

  Firmware.calls = [("+washer", :save), ("-washer", :save)]
  expect machine.start() == :ok
  expect Firmware.story() == "+washer (in_callback) +wash +tumbling +heating"
  if room < size { expect save_is_refused(machine, room) == :buffer_too_small }

  expect machine.stop() == :ok
  expect Firmware.story() == "-heating -tumbling -wash -washer (in_callback)"
  expect save_is_refused(machine, room) == :not_running
}

test "a restored wash ends just as the saved one does" (context: Context) {
  var original = washing(context), machine = example(context)
  snapshot = saved(original)
  expect machine.restore(snapshot) == :ok and Firmware.story() == entering_the_wash
  expect saved(machine) == snapshot
  expect_wash_to_end_after(edit machine, 6 * minute)
  expect_wash_to_end_after(edit original, 6 * minute)
}

test "a paused wash keeps its time, whatever the machine had done before" (context: Context) {
  var original = washing(context), machine = example(context)
  expect original.send(pause) == :ok
  if each(false, true) {
    expect machine.start() == :ok and machine.advance(9 * minute) == :ok
    expect machine.send(pause) == :ok and machine.stop() == :ok
  }

  _ = Firmware.story()
  expect machine.restore(saved(original)) == :ok and Firmware.story() == "+washer +paused"
  expect machine.advance(60 * minute) == :ok and machine.send(resume) == :ok
  expect_wash_to_end_after(edit machine, 6 * minute)
}

test "extra time lasts through a power cut" (context: Context) {
  (extra_ms, is_paused) = (each(1, 5 * minute, day - 6 * minute), each(false, true))
  var original = washing(context), machine = example(context)
  expect original.add_time(wash_timer, extra_ms) == :ok
  if is_paused { expect original.send(pause) == :ok }

  expect machine.restore(saved(original)) == :ok
  if is_paused { expect machine.send(resume) == :ok }
  expect_wash_to_end_after(edit machine, 6 * minute + extra_ms)
}

test "a delay of more than a day is restored, but no more than that delay" (context: Context) {
  slow = [Transition { ..dosing(), trigger: :after_ms(2 * day) }]
  original = washing(context, slow)
  (left, status) = each((2 * day, Status.ok), (2 * day + 1, Status.damaged))
  var machine = example(context, slow)
  expect machine.restore(forged(original, [wash, 0, 0, 0, 0, 0, 0, 0, 6 * minute, left])) == status
}

test "an event from a restore's entries comes before a timer that has run out" (context: Context) {
  var machine = example(context, [dosing()])
  Firmware.failing_guards = []  // The water is hot.
  Firmware.calls = [("+heating", :send(pause))]
  expect machine.restore(saved(washing(context, [dosing()]))) == :ok
  expect Firmware.story() == "{entering_the_wash} (queued) {leaving_the_wash} +paused"

  Firmware.calls = []
  expect machine.send(resume) == :ok
  expect Firmware.story() == "{is_door_shut}? -paused +wash +tumbling +heating {is_hot}? {dose}!"
  expect machine.advance(minute - 1) == :ok and Firmware.story() == ""
  expect machine.advance(1) == :ok and Firmware.story() == "{is_hot}? {dose}!"
}

test "a timer that had run out goes off after a restore's entries" (context: Context) {
  var machine = example(context, [dosing()])
  Firmware.failing_guards = []  // The water is hot.
  expect machine.restore(saved(washing(context, [dosing()]))) == :ok
  expect Firmware.story() == "{entering_the_wash} {is_hot}? {dose}!"
}

test "a restore can run away" (context: Context) {
  endless = [Transition { ..dosing(), trigger: :after_ms(0) }]
  var machine = example(context, endless)
  Firmware.failing_guards = []  // The water is hot.
  expect machine.restore(saved(washing(context, endless))) == :runaway
  doses = " {is_hot}? {dose}!".repeat(max_steps + 1)
  expect Firmware.story() == "{entering_the_wash}{doses} {leaving_the_wash} -washer"
}

test "a snapshot that's cut short, too long or altered is damaged" (context: Context) {
  snapshot = saved(washing(context))
  var machine = example(context)
  for size in 0..snapshot.size { expect machine.restore(snapshot[..size]) == :damaged }

  for value in 0..=255 {
    byte = u8(value)
    expect machine.restore(snapshot + [byte]) == :damaged
    expect machine.restore(List.filled(snapshot.size, byte)) == :damaged
    for at in 0..snapshot.size {
      var altered = copy snapshot
      altered[at] = byte
      if altered != snapshot { expect machine.restore(altered) == :damaged }
    }
  }

  expect Firmware.story() == "" and machine.send(pause) == :not_running
  expect machine.start() == :ok
  expect_wash_to_end_after(edit machine, 10 * minute)
}

test "any difference in the tables' numbers makes them other tables" (context: Context) {
  var states = example_states(), transitions = example_transitions()
  match each(0..14) {
    0 => transitions[2].trigger = :after_ms(11 * minute)
    1 => transitions[2].action = beep + 1
    2 => transitions.push(dosing())
    3 => transitions[2].trigger = :event(10 * minute)
    4 => transitions[2].source = heating
    5 => transitions[2].target = paused
    6 => transitions[1].guard = is_door_shut + (1 << 32)
    7 => transitions[1].move = :shallow_history
    8 => transitions[0].trigger = :event(7)
    9 => transitions.swap(0, 1)
    10 => states[washer].initial = paused
    11 => states[wash] = State { name: "wash", kind: :nested, initial: heating }
    12 => states[heating].parent = washer
    else => states.push(State { name: "spare" })
  }

  var machine = Machine.of(states, transitions, max_steps, context)
  var snapshot = saved(washing(context))
  expect machine.restore(snapshot) == :other_tables

  // Damage is the first reason.
  snapshot[20] ^= 1
  expect machine.restore(snapshot) == :damaged and Firmware.story() == ""
}

test "the names, the step limit and the context may differ" (context: Context, other: Context) {
  renamed = example_states().map(state => State { ..state, name: "renamed" })
  var machine = Machine.of(renamed, example_transitions(), 100, other)
  expect machine.restore(saved(washing(context))) == :ok
  expect_wash_to_end_after(edit machine, 6 * minute)
}

test "neither a callback nor a running machine can restore, whatever the bytes" (context: Context) {
  bytes = each(saved(washing(context)), [1, 2, 3])
  var machine = example(context)
  Firmware.calls = [("+heating", :restore(bytes)), ("-washer", :restore(bytes))]
  expect machine.start() == :ok and Firmware.story() == "{entering_the_wash} (in_callback)"
  expect machine.restore(bytes) == :already_running and Firmware.story() == ""
  expect_wash_to_end_after(edit machine, 10 * minute)
  expect machine.stop() == :ok and Firmware.story() == "-done -washer (in_callback)"
}

test "a well-sealed snapshot is damaged if the tables don't allow it" (context: Context) {
  // The two doses share a timer. The words are six choices, and then five times.
  doses = [dosing(), Transition { ..dosing(), action: 3 }]
  original = washing(context, doses)
  var words: List<Int> = [wash, 0, 0, 0, 0, 0, 0, 0, 6 * minute, 0, 0]
  expect forged(original, words) == saved(original)

  (at, word, status) = each(
    (0, done, Status.ok),
    (0, washer, Status.damaged),
    (0, heating, Status.damaged),
    (0, done + 1, Status.damaged),
    (0, wash + (1 << 32), Status.damaged),
    (0, -1, Status.damaged),
    (1, heating, Status.damaged),
    (2, 1, Status.damaged),
    (6, 1, Status.damaged),
    (8, 0, Status.ok),
    (8, 10 * minute, Status.ok),
    (8, 10 * minute + 1, Status.ok),
    (8, day, Status.ok),
    (8, day + 1, Status.damaged),
    (8, -1, Status.damaged),
    (9, 1, Status.damaged),
    (10, 1, Status.damaged),
  )
  var machine = example(context, doses)
  expect machine.restore(forged(original, words + [0])) == :damaged
  for size in 0..words.size {
    expect machine.restore(forged(original, words[..size])) == :damaged
  }

  words[at] = word
  expect machine.restore(forged(original, words)) == status
  expect Firmware.story().is_empty() == (status is :damaged)
}
