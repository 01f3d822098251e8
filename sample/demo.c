// Washes a load of sheets. An attendant pauses it while the drum tumbles and the water heats,
// and late in the wash the power is cut.
#include <stdio.h>
#include "wash_program.h"

// The drum turns about every few seconds, so it's only shown around the pause and the cut.
static bool is_drum_shown;

static void print_line(const Washer *washer, const char *what, const char *name) {
  int seconds = (int)(washer->clock_ms / SECOND);
  printf("%02d:%02d  %2.0f L  %2.0f C  %s %s\n", seconds / 60, seconds % 60,
         washer->hardware.litres, washer->hardware.celsius, what, name);
}

static void print_change(const Washer *washer, int64_t state, bool is_entry) {
  if (LEFT <= state && state <= RIGHT_REST && !is_drum_shown) return;
  print_line(washer, is_entry ? "  enter" : "  exit ", state_name(state));
}

static void press(Washer *washer, int button, const char *name) {
  print_line(washer, "The attendant presses", name);
  washer_press(washer, button);
}

// The hardware goes on cooling and slowing while the power is off.
static bool cut_power_for(Washer *washer, int64_t ms) {
  print_line(washer, "The power", "is cut");
  int64_t back_at_ms = washer->clock_ms + ms;
  washer_cut_power(washer);
  for (; ms > 0; ms -= TICK_MS) hardware_tick(&washer->hardware);

  // These two are only for the demo's printing. The program just has its flash to go by.
  washer->clock_ms = back_at_ms;
  washer->watch = print_change;
  print_line(washer, "The power", "is back");
  return washer_switch_on(washer);
}

int main(void) {
  Washer washer = {.hardware = {.celsius = 15, .lumps = 1}, .watch = print_change};
  if (!washer_switch_on(&washer)) return 1;

  press(&washer, START, "start");
  washer_run(&washer, 7 * MINUTE);

  is_drum_shown = true;
  washer_run(&washer, 16 * SECOND);
  press(&washer, PAUSE, "pause");
  washer_run(&washer, 2 * MINUTE);
  press(&washer, RESUME, "resume");
  washer_run(&washer, 15 * SECOND);
  is_drum_shown = false;

  washer_run(&washer, 7 * MINUTE);
  is_drum_shown = true;
  if (!cut_power_for(&washer, 5 * MINUTE)) return 1;
  washer_run(&washer, MINUTE);
  press(&washer, RESUME, "resume");
  is_drum_shown = false;

  while (!washchart_Machine_is_active(&washer.machine, IDLE)) washer_run(&washer, TICK_MS);
  print_line(&washer, "The load is", washer.is_done ? "done" : "unfinished");
  washer_switch_off(&washer);
  return !washer.is_done;
}
