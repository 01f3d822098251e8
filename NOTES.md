# Notes

## Open questions about the spec
- **Does "where they were" include time?** We say yes. A state that's resumed through history has
  the time left that it had when it was left, so a pause never shortens or lengthens a wash.
- **What is "innermost" across parallel regions?** The source that has the most states around it,
  whichever region it's in. So a deep state can take an event from a shallower one in another
  region, if only one of the two transitions can happen. Put a pause or an emergency stop on an
  outer state, and don't handle its event further in.
- **What if callbacks keep raising events forever?** The firmware chooses `max_steps`. A machine
  that needs more steps than that with no time passing leaves every state, and reports a runaway.
  We think that's safer than hanging, or carrying on, with a heater on.

## Rules that must always hold
1. **A heater is never forgotten.** Every state that's left gets its exit action exactly once, and
   only after every state inside it has had its own.
2. **The washer is never half in a state.** Between steps, an active nested state has exactly one
   active child, an active parallel state has all of them, and nothing else is active.
3. **The innermost transition whose guard passes wins,** and a tie goes to the earlier row.
4. **An event raised inside a callback waits** until the current step has finished. Waiting events
   are handled in the order in which they were raised.
5. **A resumed cycle picks up where it left off,** in every region, with the time that it had left.
6. **A faulty table never runs.** It's refused with a message that names the row and the mistake.

## Other rules
