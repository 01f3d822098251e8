# Notes

## Open questions about the spec
None.

## Rules that must always hold
1. **A heater is never forgotten.** Every state that's left gets its exit action exactly once, and
   only after every state inside it has had its own.
2. **The washer is never half in a state.** Between steps, an active nested state has exactly one
   active child, an active parallel state has all of them, and nothing else is active.
3. **The innermost transition whose guard passes wins,** and a tie goes to the earlier row.
4. **An event raised inside a callback waits** until the current step has finished. Waiting events
   are handled in the order in which they were raised.
5. **A cycle that's resumed through history picks up where it left off,** in every region, with the
   time that it had left. So a pause never shortens or lengthens a wash.
6. **A faulty table never runs.** It's refused with a message that names the row and the mistake.
   A table whose rows the shorthand can't count doesn't compile.
7. **A restored machine carries on just as the saved one would have,** in every region, with the
   same history and the same time left.
8. **No bytes can break a restore.** It either refuses and changes nothing, or enters whole states,
   each once, that get their exit actions like any others.
9. **Added time makes that one timer go off later by exactly that much,** and changes nothing else.
10. **The sample's wash never goes on heating a drum that has lost water.**
11. **The sample never goes on turning, heating or filling with its door open, nor pumping a drain
    that has had its five minutes.**
12. **No answer depends on the system having random bytes.**

## Other rules
These are the ones that neither SPEC.md nor README.md gives.

### Faulty tables
- A transition is refused if it has no trigger, goes from one region to another, targets the root,
  waits a negative time, or follows an unguarded row that has the same source and trigger. The root
  may be a source.
- Every state needs a name, since a row with none was probably left out. Names needn't be unique.

### Events and transitions
- Any number is an event, even 0. An event that no transition takes is dropped.
- Across parallel regions, the innermost source is the one that has the most states around it. So a
  deep state can take an event from a shallower one in another region, if only one of the two
  transitions can happen. Put a pause or an emergency stop on an outer state, and don't handle its
  event further in.
- A transition to its own source, or to a state around its source, leaves that state and enters it
  again. One to a state inside its source doesn't leave the source.
- A transition that stays inside one region of a parallel state doesn't disturb the other regions.
  Nor does one from the parallel state itself into a region.

### History
- A state with no history yet starts afresh. Finishing a cycle doesn't forget its history.
- History only covers the target and what's inside it. States around the target that have to be
  entered start afresh, with their full times.

### Timers
- A timer that went off starts over. So a state that timed out and is resumed gets that time in full
  again, while its timers for other delays keep what they had left. And a timed transition to a
  state inside its own source repeats, as one that stays does.
- A timed transition that loses to a row with the same source and delay waits for the next time. So
  two rows that repeat on one state every second don't both run, and a timeout with that delay never
  comes while the row above it keeps winning. Any other loser goes off straight afterward if its
  source is still active.
- If a timer's guard fails, it's asked again after each step that leaves no event waiting, at each
  other timer's moment and at the end of each `advance`.
- `add_time`'s 24 hours don't limit what's added over a timer's whole run. While a longer delay from
  the tables has more than that left, even 0 is refused.

### Runaways
- A waiting event counts toward `max_steps` even if no transition takes it. So does a try of the
  timers in which none goes off, if a guard sent an event. A timer's guard that sends an event every
  time it fails is therefore a runaway.
- A runaway drops the rest of that `advance`'s time, as well as the waiting events, and exit actions
  can't send any more while the machine stops.
- The queue has no limit. With a very large `max_steps`, callbacks that send more than they handle
  can run out of memory before the runaway.

### Snapshots
- The tables allow a snapshot if each nested state's history is one of its own children, each timer
  has between none and 24 hours left, or up to its delay if that's longer, and rows that share a
  timer agree. A restore doesn't ask whether any series of calls could have led there.
- The same rows in another order are other tables.

### The sample's flash and power
- It saves whenever its active states have changed, and otherwise every ten seconds while the door
  is locked, even if it's paused, emptying or blocked. A switch-off doesn't save, so like a power
  cut it can repeat up to ten seconds of the cycle, or of a drain's five minutes.
- After a power cut or a switch-off, a load that was running or paused comes back paused and locked,
  and nothing comes on until resume or cancel. An emptying washer goes on, a blocked one stays
  blocked, and an idle one is idle.
- With no snapshot, or a refused one, it empties a locked drum, and takes nothing from the flash.
  Damage to the signals and the count that it keeps there is treated the same way.

### The sample's water and heater
- If the drum isn't full on any resume into the wash, or on any tick of the wash, even its last, it
  sounds the alarm and empties, with no more heating. No other part of the cycle looks for a leak.
- It gives up on its heater after ten minutes of heating, unless the water has gained 4.5 C a minute
  since the heater last came on.

### The sample's door
- A door that reads open on any tick of the cycle, even its last, pauses it, and that tick counts as
  part of the pause. Shutting the door resumes nothing. Whatever the door reads, cancel empties, and
  the rule on lost water holds.
- Resume locks the door again, in case the lock was released by hand during the pause.

### The sample's drains
- The wash's drain, the rinse's drain and emptying get five minutes each, not counting pauses or
  time without power. If water is left then, the washer is blocked. Emptying ends the same way if
  the drum still reads as turning.
- A blocked washer ignores start, pause and resume, and doesn't show the load as done, even if its
  spin had ended.
- Cancel has a blocked washer try emptying for five more minutes, and the alarm stays on until the
  next load starts. A cancel while it's already emptying adds no time.
