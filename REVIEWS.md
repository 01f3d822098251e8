# Reviews

## 2027-01-06, after extra time was added
**No bug was found.** Five things below are for the owner to decide.

### What was tried
All of it called a release build through its C interface.
- README.md's build commands, its example and the demo.
- 20,000 random charts and about 930,000 calls, against a separate model of README.md and NOTES.md.
  Every status, callback and `is_active` agreed. The runs had ties, shared timers, both kinds of
  history, extra time, restores, runaways, calls from callbacks and delays up to 2^63 - 1.
- Extra time at the 24-hour limit, and then through a power cut. Every cut and every one-byte change
  of a snapshot. Empty tables, and 4,000 regions that time out together, which takes 0.04 s.
- 18,000 loads in the sample, three to a washer, with random pauses, cancels, power cuts, damaged
  flash, leaks and broken parts. It never heated a drum that wasn't full, unlocked early, cut a
  finished wash short or sounded a false alarm.

### For the owner to decide
1. **A load can be shown as done after its heater has failed.** In the sample, pause 10 minutes after
   start, break the heater, and resume 3 hours later. The last 6 minutes or so of the wash run at
   18 C or less, and it ends as done with no alarm. It only gives up after ten minutes of heating, as
   NOTES.md says, and less than that was left. Should a wash that ends cold sound the alarm?
2. **`new` aborts if the system has no random bytes to give.** With `getentropy` replaced by one that
   fails, a sound table of 9 transitions ends the process with "washchart: Entropy", and so does the
   demo. One of 8 loads. Stet's release report names this limit, and README.md now does too. Does the
   washer's board always have a working `getentropy` at boot?
3. **A cancelled load's extra time can go to the next load.** In README.md's example, add rows from
   paused to done, and from done to the wash's history. Add 5 minutes, pause, and take those two rows.
   That wash lasts 15 minutes. Entered afresh it lasts 10. This follows from NOTES.md, since finishing
   a cycle keeps its history. Is it enough that a new load should never begin through history?
4. **A power cut during one of the sample's saves loses the load.** With the end of the snapshot left
   erased, it comes back emptying, and shows neither done nor the alarm. README.md says that real
   flash needs two places. Should the sample show that, since firmware is likely to copy it?
5. **A CRC-32 lets some wrong snapshots in,** as README.md warns. The example's snapshot restores on
   tables whose wash is 7,977,050,497 ms. So does one on its own tables that was edited to leave 24
   hours, with its checksum redone. Both had to be worked out on purpose. Can anyone but the firmware
   write to the flash?

### What's called proved
Each rule in README.md was read against its claims, and one gap mattered: the proofs don't rule out
an abort. In a scratch copy, `start` lost its check for being in a callback, so that it aborted there.
`stet prove` still passed, and only a test caught it. README.md now says so.
