// Blocks each of the sample's drains, and keeps its drum from reading as still.
#include "loads.h"

static void block_the_drain(Washer *washer, int64_t at_ms) {
  begin(washer, (Hardware){.celsius = 15});
  washer_run(washer, at_ms);
  washer->hardware.drain_blocked = true;
}

static bool has_given_up(const Washer *washer) {
  return is_all_off(&washer->hardware) && washer->hardware.door_locked && washer->is_alarm_on &&
         !washer->is_done;
}

static void expect_to_give_up_after(Washer *washer, int64_t ms) {
  bool was_alarm_on = washer->is_alarm_on;
  washer_run(washer, ms - TICK_MS);
  CHECK(washer->hardware.pump_on && washer->is_alarm_on == was_alarm_on);
  washer_run(washer, TICK_MS);
  CHECK(has_given_up(washer));
}

static void clear_the_drain_and_cancel(Washer *washer) {
  washer->hardware.drain_blocked = false;
  press(washer, CANCEL);
  washer_run(washer, MINUTE);
  CHECK(is_in(washer, IDLE) && !washer->hardware.door_locked);
  CHECK(washer->is_alarm_on && !washer->is_done);
  press(washer, START);
  CHECK(!washer->is_alarm_on);
  washer_switch_off(washer);
}

static void test_a_blocked_drain_after_the_wash(void (*go_off)(Washer *)) {
  Washer washer;
  block_the_drain(&washer, 17 * MINUTE);
  expect_to_give_up_after(&washer, 4 * MINUTE + 36 * SECOND);
  for (int button = START; button <= RESUME; button++) {
    CHECK(washer_press(&washer, button) == washchart_Status_ignored && has_given_up(&washer));
  }

  go_off(&washer);
  washer.watch = expect_all_off;
  CHECK(washer_switch_on(&washer) && has_given_up(&washer));
  washer_run(&washer, 60 * MINUTE);
  CHECK(has_given_up(&washer));
  washer.watch = NULL;
  clear_the_drain_and_cancel(&washer);
}

static void test_a_blocked_drain_after_the_rinse(void) {
  Washer washer;
  block_the_drain(&washer, 21 * MINUTE);
  washer_run(&washer, 2 * MINUTE);
  expect_to_give_up_after(&washer, 4 * MINUTE);
  clear_the_drain_and_cancel(&washer);
}

static void test_a_pause_doesnt_count_toward_a_drains_time(void) {
  Washer washer;
  block_the_drain(&washer, 21 * MINUTE);
  washer_run(&washer, 2 * MINUTE);
  press(&washer, PAUSE);
  washer_run(&washer, 10 * MINUTE);
  press(&washer, RESUME);
  expect_to_give_up_after(&washer, 4 * MINUTE);
  clear_the_drain_and_cancel(&washer);
}

static void test_a_blocked_drain_after_a_cancel(void) {
  Washer washer;
  block_the_drain(&washer, 10 * MINUTE);
  press(&washer, CANCEL);
  expect_to_give_up_after(&washer, 5 * MINUTE);
  washer_run(&washer, 5 * MINUTE);
  press(&washer, CANCEL);
  expect_to_give_up_after(&washer, 5 * MINUTE);

  // While it's emptying, neither another cancel nor a power cut starts the five minutes over.
  press(&washer, CANCEL);
  washer_run(&washer, 2 * MINUTE);
  press(&washer, CANCEL);
  washer_cut_power(&washer);
  CHECK(washer_switch_on(&washer));
  expect_to_give_up_after(&washer, 3 * MINUTE);
  clear_the_drain_and_cancel(&washer);
}

// The last save was nine seconds before the cut, so those are pumped again.
static void test_a_power_cut_while_a_blocked_drain_is_pumped(void) {
  Washer washer;
  block_the_drain(&washer, 10 * MINUTE);
  press(&washer, CANCEL);
  washer_run(&washer, 2 * MINUTE + 9 * SECOND);
  washer_cut_power(&washer);
  for (int64_t ms = 0; ms < 60 * MINUTE; ms += TICK_MS) hardware_tick(&washer.hardware);

  CHECK(washer_switch_on(&washer) && washer.hardware.pump_on);
  expect_to_give_up_after(&washer, 3 * MINUTE);
  clear_the_drain_and_cancel(&washer);
}

static void test_a_blocked_drain_after_a_leak(void) {
  Washer washer;
  block_the_drain(&washer, 10 * MINUTE);
  lose_water(&washer, 1);
  washer_run(&washer, TICK_MS);
  expect_to_give_up_after(&washer, 5 * MINUTE);
  clear_the_drain_and_cancel(&washer);
}

// The spin has wrung some water out of the sheets.
static void test_a_blocked_drain_after_the_spin(void) {
  Washer washer;
  block_the_drain(&washer, 24 * MINUTE);
  washer.hardware.litres = 2;
  while (is_in(&washer, SPIN)) washer_run(&washer, TICK_MS);
  expect_to_give_up_after(&washer, 5 * MINUTE);
  clear_the_drain_and_cancel(&washer);
}

static void run_with_the_drum_reading_as_turning(Washer *washer, int64_t ms) {
  for (; ms > 0; ms -= TICK_MS) {
    washer->hardware.drum_rpm = 100;
    washer_run(washer, TICK_MS);
  }
}

static void test_a_dry_drum_that_goes_on_reading_as_turning(void) {
  Washer washer;
  begin(&washer, (Hardware){.celsius = 15});
  washer_run(&washer, 26 * MINUTE + 48 * SECOND);
  CHECK(is_in(&washer, EMPTYING) && washer.hardware.litres == 0);

  run_with_the_drum_reading_as_turning(&washer, 5 * MINUTE - TICK_MS);
  CHECK(washer.hardware.pump_on && !washer.is_alarm_on);
  run_with_the_drum_reading_as_turning(&washer, TICK_MS);
  CHECK(has_given_up(&washer));
  washer_run(&washer, MINUTE);
  CHECK(washer.hardware.drum_rpm == 0 && has_given_up(&washer));

  press(&washer, CANCEL);
  CHECK(is_in(&washer, IDLE) && !washer.hardware.door_locked && washer.is_alarm_on);
  washer_switch_off(&washer);
}

static void test_a_drain_that_empties_on_its_last_tick(int state) {
  Washer washer;
  begin(&washer, (Hardware){.celsius = 15});
  while (!is_in(&washer, state)) washer_run(&washer, TICK_MS);
  washer.hardware.drain_blocked = true;
  washer.hardware.litres = 0.1;
  washer_run(&washer, 5 * MINUTE - TICK_MS);
  washer.hardware.drain_blocked = false;
  finish(&washer);
  CHECK(washer.is_done && !washer.is_alarm_on);
}

int main(void) {
  test_a_blocked_drain_after_the_wash(washer_cut_power);
  test_a_blocked_drain_after_the_wash(washer_switch_off);
  test_a_blocked_drain_after_the_rinse();
  test_a_pause_doesnt_count_toward_a_drains_time();
  test_a_blocked_drain_after_a_cancel();
  test_a_power_cut_while_a_blocked_drain_is_pumped();
  test_a_blocked_drain_after_a_leak();
  test_a_blocked_drain_after_the_spin();
  test_a_dry_drum_that_goes_on_reading_as_turning();
  test_a_drain_that_empties_on_its_last_tick(DRAIN);
  test_a_drain_that_empties_on_its_last_tick(RINSE_DRAIN);
  test_a_drain_that_empties_on_its_last_tick(EMPTYING);
}
