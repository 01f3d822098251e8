// Runs the sample's cycle with no interruption, on sound hardware and on faulty.
#include "allocations.h"
#include "loads.h"

static void test_an_undisturbed_cycle(void) {
  Washer washer;
  int64_t spent_ms[STATE_COUNT] = {0};
  begin(&washer, (Hardware){.lumps = 1});
  size_t allocations_to_load = allocations;
  finish_and_time(&washer, spent_ms);

  CHECK(washer.is_done && !washer.is_alarm_on && washer.redistributions == 1);
  CHECK(spent_ms[WASH] == 15 * MINUTE && spent_ms[LEFT] == 15 * 25 * SECOND);
  CHECK(spent_ms[RINSE_TUMBLE] == 3 * MINUTE && spent_ms[SPIN] == 4 * MINUTE);
  CHECK(allocations_to_load > 0 && allocations == allocations_to_load);
}

static void test_trouble_sounds_the_alarm(Hardware hardware, int state, int64_t expected_ms) {
  Washer washer;
  int64_t spent_ms[STATE_COUNT] = {0};
  begin(&washer, hardware);
  finish_and_time(&washer, spent_ms);
  CHECK(washer.is_alarm_on && !washer.is_done && spent_ms[state] == expected_ms);
}

static void test_mains_that_run_dry_before_the_rinse(void) {
  Washer washer;
  begin(&washer, (Hardware){.celsius = 15});
  washer_run(&washer, 17 * MINUTE);
  washer.hardware.mains_dry = true;
  washer_run(&washer, 24 * SECOND);
  CHECK(is_in(&washer, RINSE_FILL));

  washer_run(&washer, 5 * MINUTE - TICK_MS);
  CHECK(washer.hardware.inlet_open && !washer.is_alarm_on);
  washer_run(&washer, TICK_MS);
  CHECK(is_in(&washer, IDLE) && !washer.hardware.door_locked && is_all_off(&washer.hardware));
  CHECK(washer.is_alarm_on && !washer.is_done);
  washer_switch_off(&washer);
}

int main(void) {
  count_allocations();

  test_an_undisturbed_cycle();
  test_trouble_sounds_the_alarm((Hardware){.heater_broken = true}, HEATING, 10 * MINUTE);
  test_trouble_sounds_the_alarm((Hardware){.mains_dry = true}, FILL, 5 * MINUTE);
  test_trouble_sounds_the_alarm((Hardware){.lumps = 9}, REDISTRIBUTE, 3 * 20 * SECOND);
  test_mains_that_run_dry_before_the_rinse();
}
