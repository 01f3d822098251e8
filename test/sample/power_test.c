// Cuts the sample's power, and switches it off, all through its cycle.
#include "loads.h"

static void test_a_power_cut_mid_wash(void) {
  Washer washer;
  int64_t spent_ms[STATE_COUNT] = {0};
  begin(&washer, (Hardware){.celsius = 15, .lumps = 1});
  run_and_time(&washer, MID_WASH_MS, spent_ms);
  CHECK(washer.hardware.heater_on && washer.hardware.motor_rpm != 0);
  washer_cut_power(&washer);
  come_back_paused(&washer, 60 * MINUTE);
  press(&washer, RESUME);
  finish_and_time(&washer, spent_ms);
  CHECK(washer.is_done && !washer.is_alarm_on);
  CHECK(15 * MINUTE <= spent_ms[WASH] && spent_ms[WASH] <= 15 * MINUTE + 10 * SECOND);
}

// The power goes again before the attendant has come back to press the button.
static void test_losing_power_twice(int64_t at_ms, void (*go_off)(Washer *), When when,
                                    int button) {
  Washer washer;
  int64_t spent_ms[STATE_COUNT] = {0};
  begin(&washer, (Hardware){.lumps = 1});
  run_and_time(&washer, at_ms, spent_ms);
  if (when == WHILE_PAUSED) press(&washer, PAUSE);
  for (int time = 0; time < 2; time++) {
    go_off(&washer);
    hardware_tick(&washer.hardware);
    come_back_paused(&washer, 15 * SECOND);
  }

  press(&washer, button);
  finish_and_time(&washer, spent_ms);
  CHECK(washer.is_done == (button == RESUME) && !washer.is_alarm_on);
  if (button == CANCEL) return;

  CHECK(washer.redistributions == 1);
  int64_t repeated_ms = spent_ms[CYCLE] - usual_ms(CYCLE);
  CHECK(0 <= repeated_ms && repeated_ms <= (when == WHILE_PAUSED ? 0 : 10 * SECOND));
}

typedef struct {
  bool is_done;
  int redistributions;
} Ending;

// Whichever way the load ended, it goes on emptying, and still shows how it ended.
static void test_a_power_cut_after_the_cycle(Hardware hardware, Ending ending) {
  Washer washer;
  begin(&washer, hardware);
  while (!is_in(&washer, EMPTYING)) washer_run(&washer, TICK_MS);
  washer_cut_power(&washer);
  CHECK(washer_switch_on(&washer));
  CHECK(is_in(&washer, EMPTYING) && washer.hardware.pump_on && washer.hardware.door_locked);

  washer_run(&washer, 2 * MINUTE);
  washer_cut_power(&washer);
  CHECK(washer_switch_on(&washer));
  CHECK(is_in(&washer, IDLE) && is_all_off(&washer.hardware) && !washer.hardware.door_locked);
  CHECK(washer.is_done == ending.is_done && washer.is_alarm_on == !ending.is_done);
  CHECK(washer.redistributions == ending.redistributions);

  // The next load isn't held.
  press(&washer, START);
  CHECK(is_in(&washer, FILL) && washer.hardware.inlet_open);
  washer_switch_off(&washer);
}

static void test_switching_off_leaves_hot_water_locked_in(void) {
  Washer washer;
  begin(&washer, (Hardware){.celsius = 15});
  washer_run(&washer, 10 * MINUTE);
  washer_switch_off(&washer);
  CHECK(washer.hardware.litres == FULL_LITRES && washer.hardware.celsius > 55);
  CHECK(is_all_off(&washer.hardware) && washer.hardware.door_locked);
}

int main(void) {
  test_a_power_cut_mid_wash();
  for (int64_t at_ms = 0; at_ms < usual_ms(CYCLE); at_ms += STRIDE_MS) {
    test_losing_power_twice(at_ms, washer_cut_power, WHILE_RUNNING, RESUME);
    test_losing_power_twice(at_ms, washer_cut_power, WHILE_PAUSED, RESUME);
    test_losing_power_twice(at_ms, washer_cut_power, WHILE_RUNNING, CANCEL);
    test_losing_power_twice(at_ms, washer_switch_off, WHILE_RUNNING, RESUME);
    test_losing_power_twice(at_ms, washer_switch_off, WHILE_PAUSED, RESUME);
  }

  test_a_power_cut_after_the_cycle((Hardware){.lumps = 2},
                                   (Ending){.is_done = true, .redistributions = 2});
  test_a_power_cut_after_the_cycle((Hardware){.heater_broken = true},
                                   (Ending){.is_done = false, .redistributions = 0});
  test_switching_off_leaves_hot_water_locked_in();
}
