// Interrupts the sample program all through its cycle. The simulated hardware makes its own safety
// checks on every tick.
#include "allocations.h"
#include "loads.h"

static void test_an_undisturbed_cycle(void) {
  Washer washer;
  int64_t spent_ms[STATE_COUNT] = {0};
  begin(&washer, (Hardware){.lumps = 1});
  size_t allocations_to_load = allocations;
  finish_and_time(&washer, spent_ms);

  CHECK(washer.is_done && !washer.is_alarm_on && washer.redistributions == 1);
  CHECK(spent_ms[WASH] == 15 * MINUTE && spent_ms[LEFT] == 15 * 25 * SECOND);
  CHECK(spent_ms[RINSE_TUMBLE] == 3 * MINUTE && spent_ms[SPIN] == 4 * MINUTE);
  CHECK(allocations_to_load > 0 && allocations == allocations_to_load);
}

static void test_a_pause(int64_t at_ms) {
  Washer washer;
  int64_t spent_ms[STATE_COUNT] = {0};
  begin(&washer, (Hardware){.lumps = 1});
  run_and_time(&washer, at_ms, spent_ms);

  bool was_in[STATE_COUNT];
  for (int state = 0; state < STATE_COUNT; state++) was_in[state] = is_in(&washer, state);
  Hardware before = washer.hardware;
  press(&washer, PAUSE);
  CHECK(is_all_off(&washer.hardware) && washer.hardware.door_locked);
  washer_run(&washer, 2 * MINUTE);

  // Otherwise the water may have cooled enough for the program to go straight on to heating it.
  washer.hardware.celsius = before.celsius;
  press(&washer, RESUME);
  for (int state = 0; state < STATE_COUNT; state++) CHECK(is_in(&washer, state) == was_in[state]);
  CHECK(washer.hardware.heater_on == before.heater_on);
  CHECK(washer.hardware.motor_rpm == before.motor_rpm);

  finish_and_time(&washer, spent_ms);
  CHECK(washer.is_done);
  for (int state = CYCLE; state < PAUSED; state++) CHECK(spent_ms[state] == usual_ms(state));
}

// The water is left to cool here. However long the pause, the alarm has to tell the truth.
static void test_a_long_pause(int64_t at_ms, int64_t pause_ms, bool heater_broken) {
  Washer washer;
  int64_t spent_ms[STATE_COUNT] = {0};
  begin(&washer, (Hardware){.lumps = 1, .heater_broken = heater_broken});
  run_and_time(&washer, at_ms, spent_ms);
  if (is_in(&washer, CYCLE)) {
    press(&washer, PAUSE);
    washer_run(&washer, pause_ms);
    press(&washer, RESUME);
  }

  finish_and_time(&washer, spent_ms);
  CHECK(washer.is_alarm_on == heater_broken && washer.is_done == !heater_broken);
  CHECK(spent_ms[WASH] == (heater_broken ? 10 : 15) * MINUTE);
}

static void test_an_hours_pause_with_the_water_nearly_hot(void) {
  Washer washer;
  begin(&washer, (Hardware){.celsius = 15});
  while (washer.hardware.celsius < 59) washer_run(&washer, TICK_MS);
  press(&washer, PAUSE);
  washer_run(&washer, 60 * MINUTE);
  press(&washer, RESUME);
  finish(&washer);
  CHECK(washer.is_done && !washer.is_alarm_on);
}

static void test_a_cancel(int64_t at_ms, bool is_paused_first) {
  Washer washer;
  int64_t spent_ms[STATE_COUNT] = {0};
  begin(&washer, (Hardware){.lumps = 1});
  washer_run(&washer, at_ms);
  if (is_paused_first) press(&washer, PAUSE);
  press(&washer, CANCEL);

  CHECK(!washer.hardware.heater_on && !washer.hardware.inlet_open && !washer.hardware.motor_rpm);
  CHECK(washchart_Machine_send(&washer.machine, RESUME) == washchart_Status_ignored);
  finish_and_time(&washer, spent_ms);
  CHECK(!washer.is_done && spent_ms[CYCLE] == 0);
}

static void test_trouble_sounds_the_alarm(Hardware hardware, int state, int64_t expected_ms) {
  Washer washer;
  int64_t spent_ms[STATE_COUNT] = {0};
  begin(&washer, hardware);
  finish_and_time(&washer, spent_ms);
  CHECK(washer.is_alarm_on && !washer.is_done && spent_ms[state] == expected_ms);
}

static void block_the_drain(Washer *washer, int64_t at_ms) {
  begin(washer, (Hardware){.celsius = 15});
  washer_run(washer, at_ms);
  washer->hardware.drain_blocked = true;
}

static bool has_given_up(const Washer *washer) {
  return is_all_off(&washer->hardware) && washer->hardware.door_locked && washer->is_alarm_on &&
         !washer->is_done;
}

static void expect_to_give_up_after(Washer *washer, int64_t ms) {
  bool was_alarm_on = washer->is_alarm_on;
  washer_run(washer, ms - TICK_MS);
  CHECK(washer->hardware.pump_on && washer->is_alarm_on == was_alarm_on);
  washer_run(washer, TICK_MS);
  CHECK(has_given_up(washer));
}

static void clear_the_drain_and_cancel(Washer *washer) {
  washer->hardware.drain_blocked = false;
  press(washer, CANCEL);
  washer_run(washer, MINUTE);
  CHECK(is_in(washer, IDLE) && !washer->hardware.door_locked);
  CHECK(washer->is_alarm_on && !washer->is_done);
  press(washer, START);
  CHECK(!washer->is_alarm_on);
  washer_switch_off(washer);
}

static void test_a_blocked_drain_after_the_wash(void (*go_off)(Washer *)) {
  Washer washer;
  block_the_drain(&washer, 17 * MINUTE);
  expect_to_give_up_after(&washer, 4 * MINUTE + 36 * SECOND);
  for (int button = START; button <= RESUME; button++) {
    CHECK(washer_press(&washer, button) == washchart_Status_ignored && has_given_up(&washer));
  }

  go_off(&washer);
  washer.watch = expect_all_off;
  CHECK(washer_switch_on(&washer) && has_given_up(&washer));
  washer_run(&washer, 60 * MINUTE);
  CHECK(has_given_up(&washer));
  washer.watch = NULL;
  clear_the_drain_and_cancel(&washer);
}

static void test_a_blocked_drain_after_the_rinse(bool is_paused) {
  Washer washer;
  block_the_drain(&washer, 21 * MINUTE);
  washer_run(&washer, 2 * MINUTE);
  if (is_paused) {
    press(&washer, PAUSE);
    washer_run(&washer, 10 * MINUTE);
    press(&washer, RESUME);
  }

  expect_to_give_up_after(&washer, 4 * MINUTE);
  clear_the_drain_and_cancel(&washer);
}

static void test_a_blocked_drain_after_a_cancel(void) {
  Washer washer;
  block_the_drain(&washer, 10 * MINUTE);
  press(&washer, CANCEL);
  expect_to_give_up_after(&washer, 5 * MINUTE);
  washer_run(&washer, 5 * MINUTE);
  press(&washer, CANCEL);
  expect_to_give_up_after(&washer, 5 * MINUTE);

  // While it's emptying, neither another cancel nor a power cut starts the five minutes over.
  press(&washer, CANCEL);
  washer_run(&washer, 2 * MINUTE);
  press(&washer, CANCEL);
  washer_cut_power(&washer);
  CHECK(washer_switch_on(&washer));
  expect_to_give_up_after(&washer, 3 * MINUTE);
  clear_the_drain_and_cancel(&washer);
}

static void test_a_blocked_drain_after_a_leak(void) {
  Washer washer;
  block_the_drain(&washer, 10 * MINUTE);
  lose_water(&washer, 1);
  washer_run(&washer, TICK_MS);
  expect_to_give_up_after(&washer, 5 * MINUTE);
  clear_the_drain_and_cancel(&washer);
}

// The spin has wrung some water out of the sheets.
static void test_a_blocked_drain_after_the_spin(void) {
  Washer washer;
  block_the_drain(&washer, 24 * MINUTE);
  washer.hardware.litres = 2;
  while (is_in(&washer, SPIN)) washer_run(&washer, TICK_MS);
  expect_to_give_up_after(&washer, 5 * MINUTE);
  clear_the_drain_and_cancel(&washer);
}

static void test_a_drain_that_empties_on_its_last_tick(int state) {
  Washer washer;
  begin(&washer, (Hardware){.celsius = 15});
  while (!is_in(&washer, state)) washer_run(&washer, TICK_MS);
  washer.hardware.drain_blocked = true;
  washer.hardware.litres = 0.1;
  washer_run(&washer, 5 * MINUTE - TICK_MS);
  washer.hardware.drain_blocked = false;
  finish(&washer);
  CHECK(washer.is_done && !washer.is_alarm_on);
}

int main(void) {
  count_allocations();

  test_an_undisturbed_cycle();
  for (int64_t at_ms = 0; at_ms < usual_ms(CYCLE); at_ms += STRIDE_MS) {
    test_a_pause(at_ms);
    for (int64_t pause_ms = 5 * MINUTE; pause_ms <= 80 * MINUTE; pause_ms *= 4) {
      test_a_long_pause(at_ms, pause_ms, false);
      test_a_long_pause(at_ms, pause_ms, true);
    }
    test_a_cancel(at_ms, false);
    test_a_cancel(at_ms, true);
  }

  test_an_hours_pause_with_the_water_nearly_hot();
  test_trouble_sounds_the_alarm((Hardware){.heater_broken = true}, HEATING, 10 * MINUTE);
  test_trouble_sounds_the_alarm((Hardware){.mains_dry = true}, FILL, 5 * MINUTE);
  test_trouble_sounds_the_alarm((Hardware){.lumps = 9}, REDISTRIBUTE, 3 * 20 * SECOND);

  test_a_blocked_drain_after_the_wash(washer_cut_power);
  test_a_blocked_drain_after_the_wash(washer_switch_off);
  test_a_blocked_drain_after_the_rinse(false);
  test_a_blocked_drain_after_the_rinse(true);
  test_a_blocked_drain_after_a_cancel();
  test_a_blocked_drain_after_a_leak();
  test_a_blocked_drain_after_the_spin();
  test_a_drain_that_empties_on_its_last_tick(DRAIN);
  test_a_drain_that_empties_on_its_last_tick(RINSE_DRAIN);
  test_a_drain_that_empties_on_its_last_tick(EMPTYING);
}
