// A sample wash program, for a hotel's sheets at 60 C.
#ifndef WASH_PROGRAM_H
#define WASH_PROGRAM_H

#include "hardware.h"
#include "washchart_rows.h"

enum { SECOND = 1000, MINUTE = 60 * SECOND };

// The states, in the order of an outline.
enum {
  WASHER,
    IDLE,
    LOCKED,
      CYCLE,
        FILL,
        WASH,
          DRUM, LEFT, LEFT_REST, RIGHT, RIGHT_REST,
          HEATER, HEATING, HOLDING,
        DRAIN,
        RINSE, RINSE_FILL, RINSE_TUMBLE, RINSE_DRAIN,
        SPIN,
        REDISTRIBUTE,
      PAUSED,
      EMPTYING,
      BLOCKED,
  STATE_COUNT
};

// The events. The attendant's buttons send the first four. The rest come from the sensors.
enum { START, PAUSE, RESUME, CANCEL, UNBALANCED, LOST_WATER, DOOR_OPENED };

// The fields of a Washer that it keeps in flash besides its snapshot. To keep another, add a line.
// Each has to fit in a byte, and a load that has been saved depends on their number and order.
//
// is_mid_wash is whether the wash is the part of the cycle that's running, or that a resume would
// go back to.
#define FOR_EACH_KEPT_VALUE(DO) \
  DO(bool, is_done)             \
  DO(bool, is_alarm_on)         \
  DO(int, redistributions)      \
  DO(bool, is_mid_wash)

#define DECLARE_FIELD(type, name) type name;
#define DECLARE_BYTE(type, name) uint8_t name;

typedef struct { FOR_EACH_KEPT_VALUE(DECLARE_BYTE) } Kept;

// Simulated flash memory, which outlasts a power cut. Erasing it sets every bit.
typedef struct {
  // The second copy has every bit inverted, to show any damage.
  Kept kept, inverted;
  uint8_t snapshot[512];
} Flash;

typedef struct Washer {
  washchart_Machine machine;
  Hardware hardware;
  Flash flash;
  int64_t clock_ms;
  int64_t heater_on_at_ms;
  double heater_on_at_celsius;
  FOR_EACH_KEPT_VALUE(DECLARE_FIELD)
  bool has_unsaved_change;
  int64_t saved_at_ms;
  bool is_restoring;
  // If it's set, this hears of each entry and exit.
  void (*watch)(const struct Washer *washer, int64_t state, bool is_entry);
} Washer;

// Loads the program, and restores it from the flash or else starts it. If a table is faulty, it
// says why and returns false.
bool washer_switch_on(Washer *washer);

// Switches off every output but the door's lock, which stays as it is.
void washer_switch_off(Washer *washer);

// Loses all but the flash and the hardware, whose outputs go off but for the lock. No exit action
// runs.
void washer_cut_power(Washer *washer);

// Sends a button's event, and saves what that changes.
washchart_Status washer_press(Washer *washer, int button);

// Runs the hardware and the program for a whole number of ticks.
void washer_run(Washer *washer, int64_t ms);

const char *state_name(int64_t state);

#endif
