# washchart

washchart is a statechart library for washer firmware that's written in C. The firmware describes a
wash program as two tables, of states and of transitions, and hands them over once. Then it sends
events and elapsed time, and the library calls back to check guards and run actions.

States can be nested or parallel. Each one that's left gets its exit action, so a heater is never
forgotten. A paused cycle resumes in the states that it was in, with the time that each had left. So
does one that was saved to flash before a power cut. A timer that's running can be given more time.

## An example
Save this as example.c. It pauses a wash after 4 of its 10 minutes, and resumes it an hour later.

```c
#include <stdio.h>
#include "washchart_rows.h"

enum { WASHER, WASH, TUMBLING, HEATING, PAUSED, DONE };  // States
enum { PAUSE, RESUME };                                  // Events
enum { IS_DOOR_SHUT = 1 };                               // Guards. 0 means none.
enum { BEEP = 1 };                                       // Actions. 0 means none.
enum { MINUTE = 60000, MAX_STEPS = 16 };

static const washchart_State states[] = {
  [WASHER]   = WC_NESTED("washer", WASHER, WASH),  // Name, parent and initial child
  [WASH]     = WC_PARALLEL("wash", WASHER),
  [TUMBLING] = WC_SIMPLE("tumbling", WASH),
  [HEATING]  = WC_SIMPLE("heating", WASH),
  [PAUSED]   = WC_SIMPLE("paused", WASHER),
  [DONE]     = WC_SIMPLE("done", WASHER),
};

static const washchart_Transition transitions[] = {
  {WC_ON(WASH, PAUSE), WC_TO(PAUSED)},
  {WC_ON(PAUSED, RESUME), WC_TO_DEEP_HISTORY(WASH), .guard = IS_DOOR_SHUT},
  {WC_AFTER(WASH, 10 * MINUTE), WC_TO(DONE), .action = BEEP},
};

void washchart_Firmware_on_entry(washchart_Machine *machine, int64_t state) {
  if (state == HEATING) puts("heater on");
}
void washchart_Firmware_on_exit(washchart_Machine *machine, int64_t state) {
  if (state == HEATING) puts("heater off");
}
bool washchart_Firmware_check_guard(washchart_Machine *machine, int64_t guard) { return true; }
void washchart_Firmware_run_action(washchart_Machine *machine, int64_t action) { puts("beep"); }

int main(void) {
  washchart_MachineOrFault made =
      washchart_Machine_new(WC_STATES(states), WC_TRANSITIONS(transitions), MAX_STEPS, NULL);
  if (made.kind == washchart_MachineOrFault_failed) {
    fprintf(stderr, "%.*s\n", (int)made.failed.message.size, made.failed.message.data);
    washchart_drop_Fault(&made.failed);
    return 1;
  }

  washchart_Machine *machine = &made.ok;
  washchart_Machine_start(machine);                 // heater on
  washchart_Machine_advance(machine, 4 * MINUTE);
  washchart_Machine_send(machine, PAUSE);           // heater off
  washchart_Machine_advance(machine, 60 * MINUTE);
  washchart_Machine_send(machine, RESUME);          // heater on
  washchart_Machine_advance(machine, 6 * MINUTE);   // heater off, beep

  washchart_Machine_stop(machine);  // Dropping a machine runs no exit actions, so stop it first.
  washchart_drop_Machine(machine);
}
```

Build the library, and then the example and the demo, from this folder. You need Stet, a 64-bit
processor, and gcc or clang.

```sh
stet release washchart.stet --lib c -o out
library="-Iinclude -Iout out/washchart_rt.c out/libwashchart.a -pthread"
cc -O2 example.c $library -o out/example && out/example
cc -O2 sample/*.c $library -o out/demo && out/demo
```

The example prints this:

    heater on
    heater off
    heater on
    heater off
    beep

The demo runs sample/wash_program.c, a whole wash program for sheets, on simulated hardware. It has
a pause and a power cut. out/washchart.h documents every call and status.

**Stop a machine before you drop it.** Dropping runs no exit actions, so a heater would stay on.

## The tables
**States.** A state's number is its row, and row 0 is the root. List them as an outline, with each
followed directly by all that's inside it. While a *nested* state is active, so is one of its
children. While a *parallel* state is, so are all of them, and they're called its regions.

**Transitions.** A row has one trigger and one move, and may have a guard and an action.

| Write | It means |
|-|-|
| `WC_ON(source, event)` | When the event is sent and the source is active |
| `WC_AFTER(source, ms)` | Once the source has been active that long, and as soon as the guard passes |
| `WC_TO(target)` | Enter the target afresh |
| `WC_TO_SHALLOW_HISTORY(target)` | Resume the target and the child that it was in. What's inside that child starts afresh |
| `WC_TO_DEEP_HISTORY(target)` | Resume the target and everything inside it |
| `WC_STAY` | Leave nothing, and only run the action. After a time, it repeats |

Rows that have the same source and trigger are alternatives, so put the guarded ones first and their
fallback last. Timed ones share one timer, which starts over when any of them wins.

Begin a new load afresh, and never through history, which would give it the last load's states and
time left, including any extra time.

`WC_STATES` and `WC_TRANSITIONS` count an array's rows, so they don't compile with a pointer, or
with a table that arrived as a parameter. Hand one of those over with its count, as in
`(washchart_TransitionSlice){rows, count}`.

A faulty table is refused for one of its mistakes, with a `problem`, a `row` and a message such as:

    state 6 "rest" is cut off from its parent, state 3 "drum", by state 5 "heater". Move it above that

## A step
1. The transitions that the event or the time sets off are tried, innermost source first, and then
   in the order of their rows. One wins if its guard passes and it competes with no earlier winner.
   Two compete unless each keeps to its own region of a parallel state. One that has already lost
   doesn't have its guard asked.
2. Each winner in turn runs its exit actions (last row first, so innermost first), its own action,
   and its entry actions (first row first).
3. The events that callbacks have sent get their steps, oldest first, and then any timers that have
   run out do.

A callback is lent the machine. With that pointer it can call `send`, which queues the event, and
`is_active`, `context` and `snapshot_size`. `start`, `stop`, `advance`, `add_time`, `save` and
`restore` refuse it. It mustn't drop or overwrite the machine. Use a machine from one thread at a
time, and never from an interrupt.

A machine that takes more than `max_steps` steps by itself, with no time passing, leaves every state
and stops, and the call returns `washchart_Status_runaway`. That and `stop` run every exit action
with no guard asked, so unlock a door in a guarded transition's action, and never in an exit action.
`max_steps` has to cover all the timers that can fall together, and the events that they send.

After `new`, the library only allocates if more than 64 events are waiting at once. NOTES.md has the
finer rules.

## Extra time
`add_time` names a timed row of the transition table, counting from 0, and some milliseconds. In the
example, this makes the wash five minutes longer:

    washchart_Status status = washchart_Machine_add_time(machine, 2, 5 * MINUTE);

That row's timer, with every row that shares it, then has that much more time left. One that has run
out, and is waiting for its guard, counts as having none. Time can be added more than once, and 0 is
allowed. It lasts through a pause and a power cut, but is only used once: whenever the timer starts
over, it has the table's delay again.

The call makes no callbacks. A refusal changes nothing, and its status is the first that applies.

| Status | Why |
|-|-|
| `in_callback` | It was called from a callback |
| `not_running` | The machine isn't running |
| `negative_time` | The time is negative |
| `not_timed` | There's no such row, or the row waits for an event |
| `not_active` | The row's source isn't active, as during a pause |
| `too_long` | The timer would then have more than 24 hours left |

## Power cuts
`save` writes a snapshot of a running machine: its active states, all history, and every timer's
time left. When the power returns, make a machine from the same tables and call `restore` in place
of `start`.

    size_t size = washchart_Machine_snapshot_size(machine);
    washchart_Machine_save(machine, (washchart_MutableBytes){buffer, sizeof buffer});
    ...
    washchart_Status status = washchart_Machine_restore(machine, (washchart_Bytes){buffer, size});
    if (status == washchart_Status_damaged || status == washchart_Status_other_tables) {
      washchart_Machine_start(machine);
    }

A snapshot takes 16 bytes, and 8 more for each row of either table. Its bytes don't depend on
addresses or the processor. Give `restore` just the bytes that were saved. If the tables may have
changed since, keep the size with them, or a snapshot of another size will look damaged. Check a
size that's kept in flash against the buffer before a restore. The library trusts it, so an erased
or damaged one can abort the process, or read past the buffer.

A restore replaces the machine's history and timers, and runs each saved active state's entry
action, first row first. Then it goes on as a start does, with the events that those actions sent
and the timers that have run out, and it can run away. The time without power doesn't count.

**Those entry actions will switch a heater back on,** unless the firmware holds them back. The
sample does that, and sends itself a pause from one of them.

A refusal makes no callbacks and changes nothing. Its status is the first of these that applies.

| `save` | `restore` | Why |
|-|-|-|
| `in_callback` | `in_callback` | It was called from a callback |
| `not_running` | `already_running` | Only a running machine is saved, and only a stopped one restored |
| `buffer_too_small` | | The buffer is smaller than `snapshot_size` |
| | `damaged` | The snapshot is cut short, too long or altered |
| | `other_tables` | The tables differ in more than their states' names |
| | `damaged` | It describes states, history or times that the tables don't allow |

The step limit and the context may differ. A change to any one byte is always caught. **Wider damage
or other tables may slip through by chance, about once in four billion at worst,** since each is
checked by a CRC-32. That's no defense against a deliberate forgery.

## Before you copy the sample
sample/ needs only the library and include/. The program is in wash_program.c, and hardware.c stands
in for your valves, motor, sensors and lock.

The sample pauses if its door reads open, and won't resume until it's shut. It gives each drain five
minutes, and then sounds the alarm and waits for cancel, with everything off and the door locked.
NOTES.md has the rest of its rules. These are its limits.
- It can show done after a wash that ended cold, or a rinse that lost its water.
- It gives each fill five minutes, and then sounds the alarm and empties.
- It saves every ten seconds even during a pause, which would wear real flash.
- It has one place in its simulated flash, and a write there is never interrupted. On real flash,
  write to two places in turn, so that a cut during a save leaves the snapshot before it.

## What's proved
The compiler proves these promises for every table and every series of calls, whatever the guards
answer, as long as the callbacks use the machine as described above. They're about calls that
return: **it's only tested that a call doesn't abort the process instead.**

1. **A heater is never forgotten.** Each state that's left gets its exit action exactly once, after
   every state inside it. A stop or a runaway leaves them all.
2. **No state is half active.** Between steps, an active nested state has exactly one active child,
   an active parallel state has all of them, and an inactive state has none.
3. **The innermost transition whose guard passes wins,** and a tie goes to the earlier row.
4. **An event from a callback waits** until the current step has finished.
5. **A pause loses nothing.** Deep history resumes the same states, with the same time left.
6. **A power cut loses nothing that was saved,** and no bytes can break a restore.
7. **A faulty table never runs.** The tables are accepted exactly if they're well formed.

The rest of this section gives their exact terms, and the smaller promises that are proved too.

### Entries and exits
A state that's left gets its exit action even if the same transition enters it again. Each state
that's entered gets its entry action once, after its parent. Across regions too, a transition or a
stop runs its exit actions last row first, and a transition, a start or a restore runs its entry
actions first row first. Between the firmware's calls, `is_active` is true of just the active
states.

### Which transitions happen
In every step, a transition that the event or the time sets off only loses if its guard fails, or if
it competes with a winner whose source is deeper, or as deep and in an earlier row. Every winner was
set off and passed its guard, and no two winners compete.

The winners happen once each, after the step's last guard has been asked. They go innermost source
first, and then in the order of their rows. Each leaves no more than it must, and runs its action
between its exits and its entries. Its target is active when the step ends.

### Events and runaways
The event that the firmware sends is handled in that call's first step. Unless the machine then runs
away, `send` returns `ignored` just if that step had no winner.

Until the machine begins to stop, an event from a callback is always queued, and that `send` makes
no callbacks. Before the firmware's call returns, each waiting event gets one step, oldest first and
ahead of any timer. Only a runaway drops any, and just those that are still waiting.

A runaway is never reported early. It takes more than `max_steps` steps of the machine's own, with
no time passing. That needn't be an endless loop, since each waiting event is a step.

### History and timers
When deep history resumes a state, the same states are active inside it as when it was last left,
and their timers have the same time left. That holds however many calls came between, unless the
machine was stopped. If a timer ended the state, that one starts over.

A state that's entered afresh starts over, with its full times, and in its initial child unless the
target is inside it. So does all below the child that shallow history resumes. `start` forgets all
history and timers, and `restore` replaces them. No other timer restarts unless it goes off.

Unless it runs away, `advance` lets exactly its milliseconds pass, and only for active states. It
stops at each timer's moment, and no more time passes until every timer that has run out has gone
off, been left or had its guard fail. `start` and `send` pass no time. Rows that share a timer
always have the same time left, so when one wins the others aren't due.

Added time delays that one timer by exactly that much, for every row that shares it and through any
pauses. It's gone once the timer starts over. No other timer, state or history changes, and the call
makes no callbacks and allocates nothing. It's only refused for the reasons in its table above, and
gives the first.

### Saving and restoring
A save makes no callbacks and allocates nothing. It changes only the snapshot's bytes, or none if
it's refused. A machine that has the same tables, and isn't running, accepts what it wrote. Once its
entry actions have run, that machine has the same active states, history and time left as the saved
one had, and the other promises go on from there.

Whatever the bytes, a restore does one of two things. It refuses, for the first reason that applies,
with no callbacks and no change. Or it enters whole states, each once, with no other callback in
between, and those get their exit actions like any others.

A snapshot that's cut short, has bytes added or has any one byte changed is always refused as
damaged. Each holds a checksum of its tables, and is refused as from other tables if that differs.
What goes into that checksum is only tested.

### Tables and calls
The machine runs the rows that it was given, and a row that has no trigger is always refused. A
refused call changes nothing, and its status gives the reason. No call runs forever, if the
callbacks return, and no index or sum in the library can go out of range.

### Where the proofs stop
- An abort runs no exit actions. The process aborts if memory runs out. The library also has two
  checks of its own that abort, and it isn't proved that a correct caller never trips them.
- The proofs can't see C, so they don't cover the generated C, the macros in include/ or the sample.
- They assume that a callback only changes its machine by calling the library. It's proved that such
  calls can only queue an event. The library's four lines that make the callbacks are trusted too.
- They're about one version of the library, and don't say that another can restore its snapshots.
- If two rows share a guard, and it answers both ways in one step, they don't say which row got
  which answer.

Two notes in the generated header are mistaken. One says that the claims of `start`, `send`,
`advance`, `stop` and `restore` would hold of a call that changed nothing, but `stet prove` fails on
such a call. The other says that three claims on `Machine` aren't proved, but each of the calls that
they cover is proved to keep them.

## What's only tested
- **The sample is only tested,** including its safety. Its wash never goes on heating a drum that
  has lost water. It never goes on turning, heating or filling with its door open, nor pumping a
  drain that has had its five minutes. Tests interrupt it all through its cycle with buttons, doors,
  leaks and power cuts, and then mix those with broken parts in 2,000 random runs. On every tick the
  simulated hardware watches for a dry heater or an unlocked door.
- **Callbacks.** Tests check what `is_active` and `context` tell a callback, the order of the
  guards, and that the guard of a transition that has lost isn't asked. Random charts are run
  against a plain model, callback by callback, with extra time, saves, power cuts and restores.
- **Faulty tables.** Tests check which mistake a table is refused for, its row and its message. They
  also put every value in every byte of a table's numbers. `WC_STATES` and `WC_TRANSITIONS` are
  tried on arrays and pointers of many kinds, from C and C++, though so far only with gcc.
- **Snapshots.** Tests check a snapshot's exact bytes, and that each kind of number in the tables
  counts toward their checksum while the names don't. They also try forged snapshots.
- **Memory.** Tests check that nothing is allocated after `new`, even by a restore, until more than
  64 events are waiting. They run a queue of a million.
- **Random bytes.** No answer depends on the system having any. The tests in C run with none, and a
  script checks that the library never asks for a seed.

## Working on the library
`stet prove` checks the proofs, and `stet test --scripts` runs every test. NOTES.md has the rules
that must always hold.

| Where | What's there |
|-|-|
| washchart.stet | The calls that C sees |
| chart/ | The code that reads and checks the tables |
| run/ | The code for steps, timers and snapshots |
| include/ | The `WC_` shorthand for writing tables |
| sample/ | The sample wash program, its simulated hardware and the demo |
| tests/ and each .tests file | The tests in Stet, and the model |
| test/ | The tests in C, which test/hosts.sh runs |

Most of the proofs go by a log of the machine's steps that only exists in proofs. run/log.stet says
what each entry has to be, and washchart.stet says which entries each call adds. run/saved.stet says
what a snapshot's bytes mean, and proved.stet has the pause, the power cut and extra time.
