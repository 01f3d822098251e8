// Lets the sample's water leak away while it runs, in a pause and in a power cut.
#include "loads.h"

// In litres a tick.
static const double SLOW_LEAK = 0.001;

// In litres.
static const double A_LITTLE = 0.5, A_THIRD = 20, ALL_OF_IT = FULL_LITRES;

static void expect_no_heating(const Washer *washer, int64_t state, bool is_entry) {
  (void)state, (void)is_entry;
  CHECK(!washer->hardware.heater_on);
}

// Only a wash gives up, whether or not it was heating.
static void resume_after_a_leak(Washer *washer, bool was_washing) {
  CHECK(!washer->is_alarm_on);
  if (was_washing) washer->watch = expect_no_heating;
  press(washer, RESUME);
  CHECK(washer->is_alarm_on == was_washing);
  CHECK(is_in(washer, !was_washing ? CYCLE : washer->hardware.litres > 0 ? EMPTYING : IDLE));
  finish(washer);
  CHECK(washer->is_alarm_on == was_washing && washer->is_done == !was_washing);
}

// A load that was paused loses its power a second time, before it's resumed.
static void test_a_leak_during_a_power_cut(int64_t at_ms, When when, double litres) {
  Washer washer;
  begin(&washer, (Hardware){.celsius = 15, .lumps = 1});
  washer_run(&washer, at_ms);
  bool was_washing = is_in(&washer, WASH);
  if (when == WHILE_PAUSED) press(&washer, PAUSE);
  washer_cut_power(&washer);
  lose_water(&washer, litres);
  come_back_paused(&washer, 15 * SECOND);
  if (when == WHILE_PAUSED) {
    washer_cut_power(&washer);
    come_back_paused(&washer, 15 * SECOND);
  }

  resume_after_a_leak(&washer, was_washing);
}

// The power stays on throughout.
static void test_a_leak_during_a_pause(int64_t at_ms, double litres) {
  Washer washer;
  begin(&washer, (Hardware){.celsius = 15, .lumps = 1});
  washer_run(&washer, at_ms);
  bool was_washing = is_in(&washer, WASH);
  press(&washer, PAUSE);
  lose_water(&washer, litres);
  washer_run(&washer, 15 * SECOND);
  CHECK(is_in(&washer, PAUSED));
  resume_after_a_leak(&washer, was_washing);
}

// Begins a slow leak in a wash, and expects it to give up in the first tick that isn't full.
static void expect_a_leak_to_end_the_wash(Washer *washer) {
  washer->hardware.leak_litres_a_tick = SLOW_LEAK;
  washer->watch = expect_no_heating;
  while (washer->hardware.litres >= FULL_LITRES) {
    CHECK(is_in(washer, WASH) && !washer->is_alarm_on);
    washer_run(washer, TICK_MS);
  }

  CHECK(!washer->hardware.heater_on && washer->is_alarm_on);
  CHECK(is_in(washer, EMPTYING) && washer->hardware.pump_on);
  finish(washer);
  CHECK(washer->is_alarm_on && !washer->is_done);
}

// `state` is one that it has to be in when the leak begins, which is after the fill.
static void test_a_slow_leak(int64_t at_ms, int state) {
  Washer washer;
  begin(&washer, (Hardware){.celsius = 15, .lumps = 1});
  washer_run(&washer, at_ms);
  CHECK(is_in(&washer, state));
  if (is_in(&washer, WASH)) {
    expect_a_leak_to_end_the_wash(&washer);
    return;
  }

  washer.hardware.leak_litres_a_tick = SLOW_LEAK;
  finish(&washer);
  CHECK(washer.is_done && !washer.is_alarm_on);
}

static void test_a_leak_just_as_the_heater_would_come_back_on(void) {
  Washer washer;
  begin(&washer, (Hardware){.celsius = 15});
  while (!is_in(&washer, HOLDING)) washer_run(&washer, TICK_MS);
  washer.hardware.celsius = 50;
  expect_a_leak_to_end_the_wash(&washer);
}

// The fill makes up for the leak, and then the wash finds it.
static void test_a_leak_from_the_start(void) {
  Washer washer;
  begin(&washer, (Hardware){.celsius = 15, .leak_litres_a_tick = SLOW_LEAK});
  while (is_in(&washer, FILL)) washer_run(&washer, TICK_MS);
  CHECK(is_in(&washer, HEATING));
  expect_a_leak_to_end_the_wash(&washer);
}

static void test_a_leak_with_the_door_open(When when) {
  Washer washer;
  begin(&washer, (Hardware){.celsius = 15});
  washer_run(&washer, MID_WASH_MS);
  washer.hardware.door_open = true;
  if (when == WHILE_PAUSED) {
    washer_run(&washer, TICK_MS);
    lose_water(&washer, A_THIRD);
    resume_after_a_leak(&washer, true);
  } else {
    expect_a_leak_to_end_the_wash(&washer);
  }
}

int main(void) {
  for (int64_t at_ms = 0; at_ms < usual_ms(CYCLE); at_ms += STRIDE_MS) {
    test_a_leak_during_a_power_cut(at_ms, WHILE_RUNNING, A_LITTLE);
    test_a_leak_during_a_power_cut(at_ms, WHILE_PAUSED, ALL_OF_IT);
    test_a_leak_during_a_pause(at_ms, A_LITTLE);
    test_a_leak_during_a_pause(at_ms, ALL_OF_IT);
  }
  test_a_leak_during_a_power_cut(MID_WASH_MS, WHILE_RUNNING, A_THIRD);
  test_a_leak_during_a_pause(MID_WASH_MS, A_THIRD);

  for (int64_t at_ms = usual_ms(FILL); at_ms < usual_ms(CYCLE); at_ms += STRIDE_MS) {
    test_a_slow_leak(at_ms, CYCLE);
  }
  test_a_slow_leak(MID_WASH_MS, HEATING);
  test_a_slow_leak(10 * MINUTE, HOLDING);
  test_a_slow_leak(usual_ms(FILL) + usual_ms(WASH) - TICK_MS, WASH);
  test_a_slow_leak(20 * MINUTE, RINSE_TUMBLE);

  test_a_leak_just_as_the_heater_would_come_back_on();
  test_a_leak_from_the_start();
  test_a_leak_with_the_door_open(WHILE_RUNNING);
  test_a_leak_with_the_door_open(WHILE_PAUSED);
}
