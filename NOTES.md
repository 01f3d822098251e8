# Notes

## Open questions about the spec
None.

## Rules that must always hold
1. **A heater is never forgotten.** Every state that's left gets its exit action exactly once, and
   only after every state inside it has had its own.
2. **The washer is never half in a state.** Between steps, an active nested state has exactly one
   active child, an active parallel state has all of them, and nothing else is active.
3. **The innermost transition whose guard passes wins,** and a tie goes to the earlier row.
4. **An event raised inside a callback waits** until the current step has finished. Waiting events
   are handled in the order in which they were raised.
5. **A resumed cycle picks up where it left off,** in every region, with the time that it had left.
6. **A faulty table never runs.** It's refused with a message that names the row and the mistake.
   That includes a forgotten trigger. A table whose rows the shorthand can't count doesn't compile.
7. **A restored machine carries on just as the saved one would have,** in every region, with the
   same history and the same time left.
8. **No bytes can break a restore.** It either refuses and changes nothing, or enters whole states,
   each once, that get their exit actions like any others.
9. **Added time makes that one timer go off later by exactly that much,** and changes nothing else.
10. **The sample's wash never goes on heating a drum that has lost water.**
11. **The sample never goes on turning, heating or filling with its door open, nor pumping a drain
    that has had its five minutes.**
12. **No answer depends on the system having random bytes.**

## Other rules
### Settled by the owner
- "Where they were" includes time. A state that's resumed through history has the time left that it
  had when it was left, so a pause never shortens or lengthens a wash.
- Across parallel regions, the innermost source is the one that has the most states around it. So a
  deep state can take an event from a shallower one in another region, if only one of the two
  transitions can happen. Put a pause or an emergency stop on an outer state, and don't handle its
  event further in.
- A timed transition that loses to a row with the same source and delay is that row's fallback, and
  waits for the next time. So two rows that repeat on one state every second don't both run, and a
  timeout with that delay never comes while the row above it keeps winning. Any other loser goes off
  straight afterward if its source is still active.
- A machine that needs more than `max_steps` steps with no time passing leaves every state, and
  reports a runaway.
- The queue has no limit. Beyond 64 waiting events it allocates, and if memory runs out the process
  aborts with no exit actions. With a very large `max_steps`, callbacks that send more than they
  handle get there before the runaway.
- Dropping a running machine doesn't leave its states. Firmware that forgets to call `stop` first
  leaves its heater on.

### Tables and steps
- A transition to its own source, or to a state around its source, leaves that state and enters it
  again. One to a state inside its source doesn't leave the source.
- A transition that stays inside one region of a parallel state doesn't disturb the other regions.
  Nor does one from the parallel state itself into a region.
- All of a step's guards are asked before any of its actions runs. A transition that has already
  lost isn't asked.
- A state with no history yet starts afresh. `start` forgets all history, but finishing a cycle
  doesn't.
- History only covers the target and what's inside it. States around the target that have to be
  entered start afresh, with their full times.
- A timer that went off starts over. So a state that timed out and is resumed gets that time in full
  again, while its timers for other delays keep what they had left. And a timed transition to a
  state inside its own source repeats, as one that stays does.
- If a timer's guard fails, it's asked again after each step that leaves no event waiting, at each
  other timer's moment and at the end of each `advance`. A guard that sends an event every time it
  fails is therefore a runaway.
- A waiting event counts toward `max_steps` even if no transition takes it. So does a try of the
  timers in which none goes off, if a guard sent an event.
- An event that no transition takes is dropped, and `send` returns `ignored`. Any number is an event.
- Events that are waiting when a machine runs away are dropped, and exit actions can't send any while
  it stops. The rest of that `advance`'s time is dropped too.
- A transition is refused if it has no trigger, goes from one region to another, targets the root,
  waits a negative time, or follows an unguarded row that has the same source and trigger. Event 0
  is a trigger, and the root may be a source.
- Every state needs a name, since a row with none was probably left out. Names needn't be unique.

### Extra time
- It's part of the timer's time left. So it lasts through a pause and a power cut, and is gone once
  the timer starts over.
- The 24 hours are the most that a timer may have left after the call, and don't limit what's added
  over its whole run. While a longer delay from the tables has more than that left, even 0 is
  refused.

### Snapshots
- A save into a buffer that's larger than the snapshot leaves the rest of it alone.
- The tables allow a snapshot if each nested state's history is one of its own children, each timer
  has between none and 24 hours left, or up to its delay if that's longer, and rows that share a
  timer agree. A restore doesn't ask whether any series of calls could have led there.
- The same rows in another order are other tables.

### The sample program
- It saves whenever its active states have changed, and otherwise every ten seconds while the door
  is locked, even if it's paused, emptying or blocked. A switch-off doesn't save, so like a power
  cut it can repeat up to ten seconds of the cycle, or of a drain's five minutes.
- After a power cut or a switch-off, a load that was running or paused comes back paused and locked,
  and nothing comes on until resume or cancel. An emptying washer goes on, and an idle one is idle.
- If the drum isn't full on any resume into the wash, or on any tick of the wash, even its last, it
  sounds the alarm and empties, with no more heating. Any other part of the cycle just carries on
  after a leak, even the rinse.
- A door that reads open on any tick of the cycle, even its last, pauses it, and that tick counts as
  part of the pause. Resume leaves it paused while the door reads open, and shutting the door
  resumes nothing. Whatever the door reads, cancel empties, and the rule above on lost water holds.
- Resume locks the door again, in case the lock was released by hand during the pause.
- The wash's drain, the rinse's drain and emptying get five minutes each, not counting pauses or
  time without power. If water is left then, the washer is blocked: the alarm is on, everything is
  off, the door is locked and the load isn't shown as done, even if its spin had ended. It stays so
  through a power cut or a switch-off, and ignores start, pause and resume. Emptying ends the same
  way if the drum still reads as turning after its five minutes.
- Cancel has a blocked washer try emptying for five more minutes, and the alarm stays on until the
  next load starts. A cancel while it's already emptying adds no time.
- With no snapshot, or a refused one, it empties a locked drum, and takes nothing from the flash.
  Damage to the signals and the count that it keeps there is treated the same way.
- It gives up on its heater after ten minutes of heating, unless the water has gained 4.5 C a minute
  since the heater last came on.
