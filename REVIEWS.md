# Reviews

## 2027-01-06, after extra time was added
**No bug was found.** Five things below are for the owner to decide.

### What was tried
All of it called a release build through its C interface.
- README.md's build commands, its example and the demo.
- 20,000 random charts and about 930,000 calls, against a separate model of README.md and NOTES.md.
  Every status, callback and `is_active` agreed. The runs had ties, shared timers, both kinds of
  history, extra time, restores, runaways, calls from callbacks and delays up to 2^63 - 1.
- Extra time at the 24-hour limit, and then through a power cut. Every cut and every one-byte change
  of a snapshot. Empty tables, and 4,000 regions that time out together, which takes 0.04 s.
- 18,000 loads in the sample, three to a washer, with random pauses, cancels, power cuts, damaged
  flash, leaks and broken parts. It never heated a drum that wasn't full, unlocked early, cut a
  finished wash short or sounded a false alarm.

### For the owner to decide
1. **A load can be shown as done after its heater has failed.** In the sample, pause 10 minutes after
   start, break the heater, and resume 3 hours later. The last 6 minutes or so of the wash run at
   18 C or less, and it ends as done with no alarm. It only gives up after ten minutes of heating, as
   NOTES.md says, and less than that was left. Should a wash that ends cold sound the alarm?
2. **`new` aborts if the system has no random bytes to give.** With `getentropy` replaced by one that
   fails, a sound table of 9 transitions ends the process with "washchart: Entropy", and so does the
   demo. One of 8 loads. Stet's release report names this limit, and README.md now does too. Does the
   washer's board always have a working `getentropy` at boot?
3. **A cancelled load's extra time can go to the next load.** In README.md's example, add rows from
   paused to done, and from done to the wash's history. Add 5 minutes, pause, and take those two rows.
   That wash lasts 15 minutes. Entered afresh it lasts 10. This follows from NOTES.md, since finishing
   a cycle keeps its history. Is it enough that a new load should never begin through history?
4. **A power cut during one of the sample's saves loses the load.** With the end of the snapshot left
   erased, it comes back emptying, and shows neither done nor the alarm. README.md says that real
   flash needs two places. Should the sample show that, since firmware is likely to copy it?
5. **A CRC-32 lets some wrong snapshots in,** as README.md warns. The example's snapshot restores on
   tables whose wash is 7,977,050,497 ms. So does one on its own tables that was edited to leave 24
   hours, with its checksum redone. Both had to be worked out on purpose. Can anyone but the firmware
   write to the flash?

### What's called proved
Each rule in README.md was read against its claims, and one gap mattered: the proofs don't rule out
an abort. In a scratch copy, `start` lost its check for being in a callback, so that it aborted there.
`stet prove` still passed, and only a test caught it. README.md now says so.

## 2027-01-06, a second look at the same code
**No bug was found.** Seven more things below are for the owner to decide.

### What was tried
All of it called a release build from C, and kept to what the review above didn't try.
- Runs compared with each other, since a model shares the rules' mistakes. On 10,000 random charts,
  the actions, statuses and snapshots were the same when time came 1 ms at a time, when extra time
  came in halves, and when each call was followed by a pause and resume, or by a save and restore.
  The sample ends on the same tick with a pause, doubled buttons and a power cut in every tick.
- A firmware update. 2,383 flash images from all through a load, written before extra time was
  added (0ec3258), each finish that load today. So do today's on that version.
- 500,000 small edits of tables, such as two rows swapped. Each refused the old snapshot.
- Two machines that send to each other from callbacks, machines made in callbacks 200 deep, machines
  on four threads, and callbacks that switch to another task's stack. Valgrind found nothing in the
  nested or threaded runs. A queue that's kept at 64 events as they come and go never allocates.
- Snapshots of 1,500 sizes, unaligned, read-only and against the edge of a page. One that's erased by
  an entry action while it's being restored, and null buffers.
- The demo under 11 sets of compiler flags, with the same output. The messages for wrong parents,
  and for names that aren't UTF-8. A 1 ms timer through a day in one `advance`, which takes 2 s.

### For the owner to decide
1. **The sample will spin with its door open.** Cut the power 24 minutes after start, and once the
   drum has stopped, clear `door_locked` and set `door_open`, as a manual release would. When the
   power returns, resume spins it to 1,000 rpm with the sensor still reading open, and it ends as
   done. The simulated washer has no such release, but real ones do, and README.md's example checks
   the door on resume. Should the sample, which only checks it on start?
2. **A size that's kept in flash can abort `restore`.** README.md says to keep the size with the
   snapshot, but not to check it. If it's read back erased, as all ones, `restore` ends the process
   with "washchart: Memory", and would at every boot. The header does ask for true sizes. Should
   README.md say to compare it with the buffer's first?
3. **Ordinary timers that coincide can stop a wash as a runaway.** In README.md's example, add six
   rows that stay in the wash, every 1, 2, 5, 7, 30 and 60 seconds, each of whose actions sends two
   events. It runs well for 7 minutes, until all six first fall together, and then leaves every
   state. That's the settled rule. Should README.md say how to choose `max_steps`?
4. **A row whose trigger was forgotten is accepted.** Add `{WC_TO(DONE)}` to the example. It reads as
   event 0 on the root, so pressing pause twice goes to done with the wash unfinished. Should a row
   with no trigger be a fault, as one with no target is?
5. **The sample never gives up on a blocked drain.** With the drum held at 30 litres from 17 minutes
   after start, the pump is still on 24 hours later, with the door locked and no alarm. The fills and
   the heater have time limits. Should the drains?
6. **The sample rewrites its flash with the same bytes.** A 12-hour pause erases and writes it 4,320
   times, against about 200 for a whole load. NOTES.md says that it saves while paused. Real flash
   wears out, so should it skip a save that changes nothing?
7. **A leak after the wash can end either way.** If all the water goes in a pause at the start of the
   rinse's tumble, the load is tumbled dry and shown as done. A leak of 0.045 litres a tick from 17
   minutes sounds the alarm, since the rinse takes over five minutes to fill. NOTES.md only says that
   the rinse carries on after a leak, and doesn't give that limit. Are both wanted?

## What became of those questions
The owner has settled them all. The open door, the random bytes, the forgotten trigger and the
blocked drain are mended. The rest stay as built, and README.md gives their limits.
