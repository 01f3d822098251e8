// Interrupts the sample program all through its cycle. The simulated hardware makes its own safety
// checks on every tick.
#include "allocations.h"
#include "loads.h"

// In litres a tick.
static const double SLOW_LEAK = 0.001;

static void test_an_undisturbed_cycle(void) {
  Washer washer;
  int64_t spent_ms[STATE_COUNT] = {0};
  begin(&washer, (Hardware){.lumps = 1});
  size_t allocations_to_load = allocations;
  finish_and_time(&washer, spent_ms);

  CHECK(washer.is_done && !washer.is_alarm_on && washer.redistributions == 1);
  CHECK(spent_ms[WASH] == 15 * MINUTE && spent_ms[LEFT] == 15 * 25 * SECOND);
  CHECK(spent_ms[RINSE_TUMBLE] == 3 * MINUTE && spent_ms[SPIN] == 4 * MINUTE);
  CHECK(allocations_to_load > 0 && allocations == allocations_to_load);
}

static void test_a_pause(int64_t at_ms) {
  Washer washer;
  int64_t spent_ms[STATE_COUNT] = {0};
  begin(&washer, (Hardware){.lumps = 1});
  run_and_time(&washer, at_ms, spent_ms);

  bool was_in[STATE_COUNT];
  for (int state = 0; state < STATE_COUNT; state++) was_in[state] = is_in(&washer, state);
  Hardware before = washer.hardware;
  press(&washer, PAUSE);
  CHECK(is_all_off(&washer.hardware) && washer.hardware.door_locked);
  washer_run(&washer, 2 * MINUTE);

  // Otherwise the water may have cooled enough for the program to go straight on to heating it.
  washer.hardware.celsius = before.celsius;
  press(&washer, RESUME);
  for (int state = 0; state < STATE_COUNT; state++) CHECK(is_in(&washer, state) == was_in[state]);
  CHECK(washer.hardware.heater_on == before.heater_on);
  CHECK(washer.hardware.motor_rpm == before.motor_rpm);

  finish_and_time(&washer, spent_ms);
  CHECK(washer.is_done);
  for (int state = CYCLE; state < PAUSED; state++) CHECK(spent_ms[state] == usual_ms(state));
}

// The water is left to cool here. However long the pause, the alarm has to tell the truth.
static void test_a_long_pause(int64_t at_ms, int64_t pause_ms, bool heater_broken) {
  Washer washer;
  int64_t spent_ms[STATE_COUNT] = {0};
  begin(&washer, (Hardware){.lumps = 1, .heater_broken = heater_broken});
  run_and_time(&washer, at_ms, spent_ms);
  if (is_in(&washer, CYCLE)) {
    press(&washer, PAUSE);
    washer_run(&washer, pause_ms);
    press(&washer, RESUME);
  }

  finish_and_time(&washer, spent_ms);
  CHECK(washer.is_alarm_on == heater_broken && washer.is_done == !heater_broken);
  CHECK(spent_ms[WASH] == (heater_broken ? 10 : 15) * MINUTE);
}

static void test_an_hours_pause_with_the_water_nearly_hot(void) {
  Washer washer;
  begin(&washer, (Hardware){.celsius = 15});
  while (washer.hardware.celsius < 59) washer_run(&washer, TICK_MS);
  press(&washer, PAUSE);
  washer_run(&washer, 60 * MINUTE);
  press(&washer, RESUME);
  finish(&washer);
  CHECK(washer.is_done && !washer.is_alarm_on);
}

static void test_a_cancel(int64_t at_ms, bool is_paused_first) {
  Washer washer;
  int64_t spent_ms[STATE_COUNT] = {0};
  begin(&washer, (Hardware){.lumps = 1});
  washer_run(&washer, at_ms);
  if (is_paused_first) press(&washer, PAUSE);
  press(&washer, CANCEL);

  CHECK(!washer.hardware.heater_on && !washer.hardware.inlet_open && !washer.hardware.motor_rpm);
  CHECK(washchart_Machine_send(&washer.machine, RESUME) == washchart_Status_ignored);
  finish_and_time(&washer, spent_ms);
  CHECK(!washer.is_done && spent_ms[CYCLE] == 0);
}

static void expect_no_heating(const Washer *washer, int64_t state, bool is_entry) {
  (void)state, (void)is_entry;
  CHECK(!washer->hardware.heater_on);
}

static void lose_water(Washer *washer, double litres) {
  washer->hardware.litres = washer->hardware.litres > litres ? washer->hardware.litres - litres : 0;
}

// Only a wash gives up, whether or not it was heating.
static void resume_after_a_leak(Washer *washer, bool was_washing) {
  CHECK(!washer->is_alarm_on);
  if (was_washing) washer->watch = expect_no_heating;
  press(washer, RESUME);
  CHECK(washer->is_alarm_on == was_washing);
  CHECK(is_in(washer, !was_washing ? CYCLE : washer->hardware.litres > 0 ? EMPTYING : IDLE));
  finish(washer);
  CHECK(washer->is_alarm_on == was_washing && washer->is_done == !was_washing);
}

// Water leaks away during a power cut.
static void test_a_leak(int64_t at_ms, bool is_paused_first, double litres) {
  Washer washer;
  begin(&washer, (Hardware){.celsius = 15, .lumps = 1});
  washer_run(&washer, at_ms);
  bool was_washing = is_in(&washer, WASH);
  if (is_paused_first) press(&washer, PAUSE);
  washer_cut_power(&washer);
  lose_water(&washer, litres);
  come_back_paused(&washer, 15 * SECOND);
  if (is_paused_first) {
    washer_cut_power(&washer);
    come_back_paused(&washer, 15 * SECOND);
  }

  resume_after_a_leak(&washer, was_washing);
}

// The power stays on throughout.
static void test_a_leak_while_paused(int64_t at_ms, double litres) {
  Washer washer;
  begin(&washer, (Hardware){.celsius = 15, .lumps = 1});
  washer_run(&washer, at_ms);
  bool was_washing = is_in(&washer, WASH);
  press(&washer, PAUSE);
  lose_water(&washer, litres);
  washer_run(&washer, 15 * SECOND);
  CHECK(is_in(&washer, PAUSED));
  resume_after_a_leak(&washer, was_washing);
}

// Begins a slow leak in a wash, and expects it to give up in the first tick that isn't full.
static void expect_a_leak_to_end_the_wash(Washer *washer) {
  washer->hardware.leak_litres_a_tick = SLOW_LEAK;
  washer->watch = expect_no_heating;
  while (washer->hardware.litres >= FULL_LITRES) {
    CHECK(is_in(washer, WASH) && !washer->is_alarm_on);
    washer_run(washer, TICK_MS);
  }

  CHECK(!washer->hardware.heater_on && washer->is_alarm_on);
  CHECK(is_in(washer, EMPTYING) && washer->hardware.pump_on);
  finish(washer);
  CHECK(washer->is_alarm_on && !washer->is_done);
}

// `state` is one that it has to be in when the leak begins, which is after the fill.
static void test_a_slow_leak(int64_t at_ms, int state) {
  Washer washer;
  begin(&washer, (Hardware){.celsius = 15, .lumps = 1});
  washer_run(&washer, at_ms);
  CHECK(is_in(&washer, state));
  if (is_in(&washer, WASH)) {
    expect_a_leak_to_end_the_wash(&washer);
    return;
  }

  washer.hardware.leak_litres_a_tick = SLOW_LEAK;
  finish(&washer);
  CHECK(washer.is_done && !washer.is_alarm_on);
}

static void test_a_leak_just_as_the_heater_would_come_back_on(void) {
  Washer washer;
  begin(&washer, (Hardware){.celsius = 15});
  while (!is_in(&washer, HOLDING)) washer_run(&washer, TICK_MS);
  washer.hardware.celsius = 50;
  expect_a_leak_to_end_the_wash(&washer);
}

// The fill makes up for the leak, and then the wash finds it.
static void test_a_leak_from_the_start(void) {
  Washer washer;
  begin(&washer, (Hardware){.celsius = 15, .leak_litres_a_tick = SLOW_LEAK});
  while (is_in(&washer, FILL)) washer_run(&washer, TICK_MS);
  CHECK(is_in(&washer, HEATING));
  expect_a_leak_to_end_the_wash(&washer);
}

static void test_trouble_sounds_the_alarm(Hardware hardware, int state, int64_t expected_ms) {
  Washer washer;
  int64_t spent_ms[STATE_COUNT] = {0};
  begin(&washer, hardware);
  finish_and_time(&washer, spent_ms);
  CHECK(washer.is_alarm_on && !washer.is_done && spent_ms[state] == expected_ms);
}

static void test_it_wont_start_with_the_door_open(void) {
  Washer washer = {.hardware = {.door_open = true}};
  CHECK(washer_switch_on(&washer));
  CHECK(washchart_Machine_send(&washer.machine, START) == washchart_Status_ignored);
  washer_switch_off(&washer);
}

static void test_a_door_thats_opened_during_a_power_cut(void) {
  Washer washer;
  int64_t spent_ms[STATE_COUNT] = {0};
  begin(&washer, (Hardware){.celsius = 15});
  washer_run(&washer, 24 * MINUTE);
  CHECK(is_in(&washer, SPIN));
  washer_cut_power(&washer);
  while (washer.hardware.drum_rpm != 0) hardware_tick(&washer.hardware);
  washer.hardware.door_locked = false;
  washer.hardware.door_open = true;

  CHECK(washer_switch_on(&washer));
  washer.watch = expect_all_off;
  CHECK(washer_press(&washer, RESUME) == washchart_Status_ignored);
  washer_run(&washer, MINUTE);
  CHECK(is_in(&washer, PAUSED));
  washer.hardware.door_open = false;
  washer_run(&washer, MINUTE);
  CHECK(is_in(&washer, PAUSED));

  // The spin began at 22:48, so its last save was 70 seconds in.
  washer.watch = NULL;
  press(&washer, RESUME);
  finish_and_time(&washer, spent_ms);
  CHECK(spent_ms[SPIN] == 4 * MINUTE - 70 * SECOND && washer.is_done && !washer.is_alarm_on);
}

static void test_a_door_that_opens(int64_t at_ms, int button) {
  Washer washer;
  begin(&washer, (Hardware){.lumps = 1});
  washer_run(&washer, at_ms);
  washer.hardware.door_open = true;
  washer_run(&washer, TICK_MS);
  CHECK(is_in(&washer, PAUSED) && is_all_off(&washer.hardware) && !washer.is_alarm_on);

  if (button == RESUME) washer.hardware.door_open = false;
  press(&washer, button);
  finish(&washer);
  CHECK(washer.is_done == (button == RESUME) && !washer.is_alarm_on);
}

static void test_a_leak_with_the_door_open(bool is_paused_first) {
  Washer washer;
  begin(&washer, (Hardware){.celsius = 15});
  washer_run(&washer, MID_WASH_MS);
  washer.hardware.door_open = true;
  if (is_paused_first) {
    washer_run(&washer, TICK_MS);
    lose_water(&washer, 20);
    resume_after_a_leak(&washer, true);
  } else {
    expect_a_leak_to_end_the_wash(&washer);
  }
}

static void test_a_lock_thats_released_during_a_pause(void) {
  Washer washer;
  begin(&washer, (Hardware){.celsius = 15});
  washer_run(&washer, 24 * MINUTE);
  press(&washer, PAUSE);
  washer_run(&washer, MINUTE);
  washer.hardware.door_locked = false;
  press(&washer, RESUME);
  CHECK(is_in(&washer, SPIN) && washer.hardware.door_locked);
  finish(&washer);
}

static void block_the_drain(Washer *washer, int64_t at_ms) {
  begin(washer, (Hardware){.celsius = 15});
  washer_run(washer, at_ms);
  washer->hardware.drain_blocked = true;
}

static bool has_given_up(const Washer *washer) {
  return is_all_off(&washer->hardware) && washer->hardware.door_locked && washer->is_alarm_on &&
         !washer->is_done;
}

static void expect_to_give_up_after(Washer *washer, int64_t ms) {
  bool was_alarm_on = washer->is_alarm_on;
  washer_run(washer, ms - TICK_MS);
  CHECK(washer->hardware.pump_on && washer->is_alarm_on == was_alarm_on);
  washer_run(washer, TICK_MS);
  CHECK(has_given_up(washer));
}

static void clear_the_drain_and_cancel(Washer *washer) {
  washer->hardware.drain_blocked = false;
  press(washer, CANCEL);
  washer_run(washer, MINUTE);
  CHECK(is_in(washer, IDLE) && !washer->hardware.door_locked);
  CHECK(washer->is_alarm_on && !washer->is_done);
  press(washer, START);
  CHECK(!washer->is_alarm_on);
  washer_switch_off(washer);
}

static void test_a_blocked_drain_after_the_wash(void (*go_off)(Washer *)) {
  Washer washer;
  block_the_drain(&washer, 17 * MINUTE);
  expect_to_give_up_after(&washer, 4 * MINUTE + 36 * SECOND);
  for (int button = START; button <= RESUME; button++) {
    CHECK(washer_press(&washer, button) == washchart_Status_ignored && has_given_up(&washer));
  }

  go_off(&washer);
  washer.watch = expect_all_off;
  CHECK(washer_switch_on(&washer) && has_given_up(&washer));
  washer_run(&washer, 60 * MINUTE);
  CHECK(has_given_up(&washer));
  washer.watch = NULL;
  clear_the_drain_and_cancel(&washer);
}

static void test_a_blocked_drain_after_the_rinse(bool is_paused) {
  Washer washer;
  block_the_drain(&washer, 21 * MINUTE);
  washer_run(&washer, 2 * MINUTE);
  if (is_paused) {
    press(&washer, PAUSE);
    washer_run(&washer, 10 * MINUTE);
    press(&washer, RESUME);
  }

  expect_to_give_up_after(&washer, 4 * MINUTE);
  clear_the_drain_and_cancel(&washer);
}

static void test_a_blocked_drain_after_a_cancel(void) {
  Washer washer;
  block_the_drain(&washer, 10 * MINUTE);
  press(&washer, CANCEL);
  expect_to_give_up_after(&washer, 5 * MINUTE);
  washer_run(&washer, 5 * MINUTE);
  press(&washer, CANCEL);
  expect_to_give_up_after(&washer, 5 * MINUTE);

  // While it's emptying, neither another cancel nor a power cut starts the five minutes over.
  press(&washer, CANCEL);
  washer_run(&washer, 2 * MINUTE);
  press(&washer, CANCEL);
  washer_cut_power(&washer);
  CHECK(washer_switch_on(&washer));
  expect_to_give_up_after(&washer, 3 * MINUTE);
  clear_the_drain_and_cancel(&washer);
}

static void test_a_blocked_drain_after_a_leak(void) {
  Washer washer;
  block_the_drain(&washer, 10 * MINUTE);
  lose_water(&washer, 1);
  washer_run(&washer, TICK_MS);
  expect_to_give_up_after(&washer, 5 * MINUTE);
  clear_the_drain_and_cancel(&washer);
}

// The spin has wrung some water out of the sheets.
static void test_a_blocked_drain_after_the_spin(void) {
  Washer washer;
  block_the_drain(&washer, 24 * MINUTE);
  washer.hardware.litres = 2;
  while (is_in(&washer, SPIN)) washer_run(&washer, TICK_MS);
  expect_to_give_up_after(&washer, 5 * MINUTE);
  clear_the_drain_and_cancel(&washer);
}

static void test_a_drain_that_empties_on_its_last_tick(int state) {
  Washer washer;
  begin(&washer, (Hardware){.celsius = 15});
  while (!is_in(&washer, state)) washer_run(&washer, TICK_MS);
  washer.hardware.drain_blocked = true;
  washer.hardware.litres = 0.1;
  washer_run(&washer, 5 * MINUTE - TICK_MS);
  washer.hardware.drain_blocked = false;
  finish(&washer);
  CHECK(washer.is_done && !washer.is_alarm_on);
}

int main(void) {
  count_allocations();

  test_an_undisturbed_cycle();
  for (int64_t at_ms = 0; at_ms < usual_ms(CYCLE); at_ms += STRIDE_MS) {
    test_a_pause(at_ms);
    for (int64_t pause_ms = 5 * MINUTE; pause_ms <= 80 * MINUTE; pause_ms *= 4) {
      test_a_long_pause(at_ms, pause_ms, false);
      test_a_long_pause(at_ms, pause_ms, true);
    }
    test_a_cancel(at_ms, false);
    test_a_cancel(at_ms, true);
    test_a_leak(at_ms, false, 0.5);
    test_a_leak(at_ms, true, FULL_LITRES);
    test_a_leak_while_paused(at_ms, 0.5);
    test_a_leak_while_paused(at_ms, FULL_LITRES);
    test_a_door_that_opens(at_ms, RESUME);
    test_a_door_that_opens(at_ms, CANCEL);
  }

  for (int64_t at_ms = usual_ms(FILL); at_ms < usual_ms(CYCLE); at_ms += STRIDE_MS) {
    test_a_slow_leak(at_ms, CYCLE);
  }

  test_a_slow_leak(MID_WASH_MS, HEATING);
  test_a_slow_leak(10 * MINUTE, HOLDING);
  test_a_slow_leak(usual_ms(FILL) + usual_ms(WASH) - TICK_MS, WASH);
  test_a_slow_leak(20 * MINUTE, RINSE_TUMBLE);
  test_a_leak_just_as_the_heater_would_come_back_on();
  test_a_leak_from_the_start();

  test_a_leak(MID_WASH_MS, false, 20);
  test_a_leak_while_paused(MID_WASH_MS, 20);

  test_an_hours_pause_with_the_water_nearly_hot();
  test_trouble_sounds_the_alarm((Hardware){.heater_broken = true}, HEATING, 10 * MINUTE);
  test_trouble_sounds_the_alarm((Hardware){.mains_dry = true}, FILL, 5 * MINUTE);
  test_trouble_sounds_the_alarm((Hardware){.lumps = 9}, REDISTRIBUTE, 3 * 20 * SECOND);

  test_it_wont_start_with_the_door_open();
  test_a_door_thats_opened_during_a_power_cut();
  test_a_door_that_opens(MID_WASH_MS, RESUME);
  test_a_door_that_opens(MID_WASH_MS, CANCEL);
  test_a_door_that_opens(usual_ms(CYCLE) - TICK_MS, RESUME);
  test_a_leak_with_the_door_open(false);
  test_a_leak_with_the_door_open(true);
  test_a_lock_thats_released_during_a_pause();

  test_a_blocked_drain_after_the_wash(washer_cut_power);
  test_a_blocked_drain_after_the_wash(washer_switch_off);
  test_a_blocked_drain_after_the_rinse(false);
  test_a_blocked_drain_after_the_rinse(true);
  test_a_blocked_drain_after_a_cancel();
  test_a_blocked_drain_after_a_leak();
  test_a_blocked_drain_after_the_spin();
  test_a_drain_that_empties_on_its_last_tick(DRAIN);
  test_a_drain_that_empties_on_its_last_tick(RINSE_DRAIN);
  test_a_drain_that_empties_on_its_last_tick(EMPTYING);
}
