// A sample wash program, for a hotel's sheets at 60 C.
#ifndef WASH_PROGRAM_H
#define WASH_PROGRAM_H

#include "hardware.h"
#include "washchart_rows.h"

enum { SECOND = 1000, MINUTE = 60 * SECOND };

// The states, in the order of an outline.
enum {
  WASHER,
    IDLE,
    LOCKED,
      CYCLE,
        FILL,
        WASH,
          DRUM, LEFT, LEFT_REST, RIGHT, RIGHT_REST,
          HEATER, HEATING, HOLDING,
        DRAIN,
        RINSE, RINSE_FILL, RINSE_TUMBLE, RINSE_DRAIN,
        SPIN,
        REDISTRIBUTE,
      PAUSED,
      EMPTYING,
  STATE_COUNT
};

// The events. The attendant's buttons send all but the last.
enum { START, PAUSE, RESUME, CANCEL, UNBALANCED };

typedef struct Washer {
  washchart_Machine machine;
  Hardware hardware;
  int64_t clock_ms;
  int64_t heater_on_at_ms;
  double heater_on_at_celsius;
  int redistributions;
  bool is_done, is_alarm_on;
  // If it's set, this hears of each entry and exit.
  void (*watch)(const struct Washer *washer, int64_t state, bool is_entry);
} Washer;

// Loads the program and starts it. If a table is faulty, it says why and returns false.
bool washer_switch_on(Washer *washer);

// Switches off every output but the door's lock, which stays as it is.
void washer_switch_off(Washer *washer);

// Runs the hardware and the program for a whole number of ticks.
void washer_run(Washer *washer, int64_t ms);

const char *state_name(int64_t state);

#endif
