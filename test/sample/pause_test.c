// Pauses and cancels the sample all through its cycle.
#include "loads.h"

typedef enum { SOUND_HEATER, BROKEN_HEATER } Heater;

static void test_a_pause(int64_t at_ms) {
  Washer washer;
  int64_t spent_ms[STATE_COUNT] = {0};
  begin(&washer, (Hardware){.lumps = 1});
  run_and_time(&washer, at_ms, spent_ms);

  bool was_in[STATE_COUNT];
  for (int state = 0; state < STATE_COUNT; state++) was_in[state] = is_in(&washer, state);
  Hardware before = washer.hardware;
  press(&washer, PAUSE);
  CHECK(is_all_off(&washer.hardware) && washer.hardware.door_locked);
  washer_run(&washer, 2 * MINUTE);

  // Otherwise the water may have cooled enough for the program to go straight on to heating it.
  washer.hardware.celsius = before.celsius;
  press(&washer, RESUME);
  for (int state = 0; state < STATE_COUNT; state++) CHECK(is_in(&washer, state) == was_in[state]);
  CHECK(washer.hardware.heater_on == before.heater_on);
  CHECK(washer.hardware.motor_rpm == before.motor_rpm);

  finish_and_time(&washer, spent_ms);
  CHECK(washer.is_done);
  for (int state = CYCLE; state < PAUSED; state++) CHECK(spent_ms[state] == usual_ms(state));
}

// The water is left to cool here. However long the pause, the alarm has to tell the truth.
static void test_a_long_pause(int64_t at_ms, int64_t pause_ms, Heater heater) {
  bool heater_broken = heater == BROKEN_HEATER;
  Washer washer;
  int64_t spent_ms[STATE_COUNT] = {0};
  begin(&washer, (Hardware){.lumps = 1, .heater_broken = heater_broken});
  run_and_time(&washer, at_ms, spent_ms);
  if (is_in(&washer, CYCLE)) {
    press(&washer, PAUSE);
    washer_run(&washer, pause_ms);
    press(&washer, RESUME);
  }

  finish_and_time(&washer, spent_ms);
  CHECK(washer.is_alarm_on == heater_broken && washer.is_done == !heater_broken);
  CHECK(spent_ms[WASH] == (heater_broken ? 10 : 15) * MINUTE);
}

static void test_an_hours_pause_with_the_water_nearly_hot(void) {
  Washer washer;
  begin(&washer, (Hardware){.celsius = 15});
  while (washer.hardware.celsius < 59) washer_run(&washer, TICK_MS);
  press(&washer, PAUSE);
  washer_run(&washer, 60 * MINUTE);
  press(&washer, RESUME);
  finish(&washer);
  CHECK(washer.is_done && !washer.is_alarm_on);
}

static void test_a_cancel(int64_t at_ms, When when) {
  Washer washer;
  int64_t spent_ms[STATE_COUNT] = {0};
  begin(&washer, (Hardware){.lumps = 1});
  washer_run(&washer, at_ms);
  if (when == WHILE_PAUSED) press(&washer, PAUSE);
  press(&washer, CANCEL);

  CHECK(!washer.hardware.heater_on && !washer.hardware.inlet_open && !washer.hardware.motor_rpm);
  CHECK(washchart_Machine_send(&washer.machine, RESUME) == washchart_Status_ignored);
  finish_and_time(&washer, spent_ms);
  CHECK(!washer.is_done && spent_ms[CYCLE] == 0);
}

int main(void) {
  for (int64_t at_ms = 0; at_ms < usual_ms(CYCLE); at_ms += STRIDE_MS) {
    test_a_pause(at_ms);
    for (int64_t pause_ms = 5 * MINUTE; pause_ms <= 80 * MINUTE; pause_ms *= 4) {
      test_a_long_pause(at_ms, pause_ms, SOUND_HEATER);
      test_a_long_pause(at_ms, pause_ms, BROKEN_HEATER);
    }
    test_a_cancel(at_ms, WHILE_RUNNING);
    test_a_cancel(at_ms, WHILE_PAUSED);
  }
  test_an_hours_pause_with_the_water_nearly_hot();
}
