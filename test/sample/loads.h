// Runs loads through the sample, for its tests. The simulated hardware makes its own safety checks
// on every tick.
#ifndef LOADS_H
#define LOADS_H

#include "check.h"
#include "wash_program.h"

// It isn't a factor of any of the program's times, so interruptions that are this far apart fall
// all over its states.
enum { STRIDE_MS = 7300 };

// This long after start, the drum is tumbling and the water is heating.
enum { MID_WASH_MS = 7 * MINUTE + 16 * SECOND };

// Whether the load is paused before the trouble that a test arranges.
typedef enum { WHILE_RUNNING, WHILE_PAUSED } When;

static inline bool is_in(const Washer *washer, int state) {
  return washchart_Machine_is_active(&washer->machine, state);
}

// Switches a new washer on, and presses start.
void begin(Washer *washer, Hardware hardware);

// Expects the button to be taken.
void press(Washer *washer, int button);

// Runs until the door unlocks or some time is up, and adds to the time spent in each state.
void run_and_time(Washer *washer, int64_t limit_ms, int64_t spent_ms[STATE_COUNT]);

// These run to the end of the load, expect the washer to be safe to open, and switch it off.
void finish(Washer *washer);
void finish_and_time(Washer *washer, int64_t spent_ms[STATE_COUNT]);

// Returns the time that an undisturbed load with one lump spends in a state.
int64_t usual_ms(int state);

void lose_water(Washer *washer, double litres);
void erase_flash(Washer *washer);

// A `watch` that expects everything to be off, and the door locked.
void expect_all_off(const Washer *washer, int64_t state, bool is_entry);

// Switches on, and expects the load to wait for the attendant with nothing on at any instant.
void come_back_paused(Washer *washer, int64_t wait_ms);

#endif
