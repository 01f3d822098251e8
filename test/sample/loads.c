#include "loads.h"
#include <string.h>

void begin(Washer *washer, Hardware hardware) {
  *washer = (Washer){.hardware = hardware};
  CHECK(washer_switch_on(washer));
  press(washer, START);
}

void press(Washer *washer, int button) {
  CHECK(washer_press(washer, button) == washchart_Status_ok);
}

void run_and_time(Washer *washer, int64_t limit_ms, int64_t spent_ms[STATE_COUNT]) {
  for (; limit_ms > 0 && !is_in(washer, IDLE); limit_ms -= TICK_MS) {
    for (int state = 0; state < STATE_COUNT; state++) {
      if (is_in(washer, state)) spent_ms[state] += TICK_MS;
    }
    washer_run(washer, TICK_MS);
  }
}

void finish_and_time(Washer *washer, int64_t spent_ms[STATE_COUNT]) {
  run_and_time(washer, 60 * MINUTE, spent_ms);
  CHECK(is_in(washer, IDLE) && is_all_off(&washer->hardware) && !washer->hardware.door_locked);
  washer_run(washer, TICK_MS);
  washer_switch_off(washer);
}

void finish(Washer *washer) { finish_and_time(washer, (int64_t[STATE_COUNT]){0}); }

int64_t usual_ms(int state) {
  static int64_t spent_ms[STATE_COUNT];
  if (spent_ms[WASHER] == 0) {
    Washer washer;
    begin(&washer, (Hardware){.lumps = 1});
    finish_and_time(&washer, spent_ms);
  }
  return spent_ms[state];
}

void lose_water(Washer *washer, double litres) {
  washer->hardware.litres = washer->hardware.litres > litres ? washer->hardware.litres - litres : 0;
}

void erase_flash(Washer *washer) { memset(&washer->flash, 0xff, sizeof washer->flash); }

void expect_all_off(const Washer *washer, int64_t state, bool is_entry) {
  (void)state, (void)is_entry;
  CHECK(is_all_off(&washer->hardware) && washer->hardware.door_locked);
}

void come_back_paused(Washer *washer, int64_t wait_ms) {
  washer->watch = expect_all_off;
  CHECK(washer_switch_on(washer));
  washer_run(washer, wait_ms);
  CHECK(is_in(washer, PAUSED) && is_all_off(&washer->hardware) && washer->hardware.door_locked);
  washer->watch = NULL;
}
