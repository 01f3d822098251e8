// Opens the sample's door, and releases its lock by hand.
#include "loads.h"

static void test_it_wont_start_with_the_door_open(void) {
  Washer washer = {.hardware = {.door_open = true}};
  CHECK(washer_switch_on(&washer));
  CHECK(washchart_Machine_send(&washer.machine, START) == washchart_Status_ignored);
  washer_switch_off(&washer);
}

static void test_a_door_that_opens(int64_t at_ms, int button) {
  Washer washer;
  begin(&washer, (Hardware){.lumps = 1});
  washer_run(&washer, at_ms);
  washer.hardware.door_open = true;
  washer_run(&washer, TICK_MS);
  CHECK(is_in(&washer, PAUSED) && is_all_off(&washer.hardware) && !washer.is_alarm_on);

  if (button == RESUME) washer.hardware.door_open = false;
  press(&washer, button);
  finish(&washer);
  CHECK(washer.is_done == (button == RESUME) && !washer.is_alarm_on);
}

// The wash began at 1:36, so it had 9:20 left before that tick.
static void test_the_tick_that_finds_the_door_open_is_part_of_the_pause(void) {
  Washer washer;
  begin(&washer, (Hardware){.celsius = 15});
  washer_run(&washer, MID_WASH_MS);
  washer.hardware.door_open = true;
  washer_run(&washer, MINUTE);
  washer.hardware.door_open = false;
  press(&washer, RESUME);

  washer_run(&washer, 9 * MINUTE + 20 * SECOND - TICK_MS);
  CHECK(is_in(&washer, WASH));
  washer_run(&washer, TICK_MS);
  CHECK(is_in(&washer, DRAIN));
  finish(&washer);
}

static void test_a_door_thats_opened_during_a_power_cut(void) {
  Washer washer;
  int64_t spent_ms[STATE_COUNT] = {0};
  begin(&washer, (Hardware){.celsius = 15});
  washer_run(&washer, 24 * MINUTE);
  CHECK(is_in(&washer, SPIN));
  washer_cut_power(&washer);
  while (washer.hardware.drum_rpm != 0) hardware_tick(&washer.hardware);
  washer.hardware.door_locked = false;
  washer.hardware.door_open = true;

  CHECK(washer_switch_on(&washer));
  washer.watch = expect_all_off;
  CHECK(washer_press(&washer, RESUME) == washchart_Status_ignored);
  washer_run(&washer, MINUTE);
  CHECK(is_in(&washer, PAUSED));
  washer.hardware.door_open = false;
  washer_run(&washer, MINUTE);
  CHECK(is_in(&washer, PAUSED));

  // The spin began at 22:48, so its last save was 70 seconds in.
  washer.watch = NULL;
  press(&washer, RESUME);
  finish_and_time(&washer, spent_ms);
  CHECK(spent_ms[SPIN] == 4 * MINUTE - 70 * SECOND && washer.is_done && !washer.is_alarm_on);
}

static void test_a_lock_thats_released_during_a_pause(void) {
  Washer washer;
  begin(&washer, (Hardware){.celsius = 15});
  washer_run(&washer, 24 * MINUTE);
  press(&washer, PAUSE);
  washer_run(&washer, MINUTE);
  washer.hardware.door_locked = false;
  press(&washer, RESUME);
  CHECK(is_in(&washer, SPIN) && washer.hardware.door_locked);
  finish(&washer);
}

int main(void) {
  test_it_wont_start_with_the_door_open();

  for (int64_t at_ms = 0; at_ms < usual_ms(CYCLE); at_ms += STRIDE_MS) {
    test_a_door_that_opens(at_ms, RESUME);
    test_a_door_that_opens(at_ms, CANCEL);
  }
  test_a_door_that_opens(MID_WASH_MS, RESUME);
  test_a_door_that_opens(MID_WASH_MS, CANCEL);
  test_a_door_that_opens(usual_ms(CYCLE) - TICK_MS, RESUME);

  test_the_tick_that_finds_the_door_open_is_part_of_the_pause();
  test_a_door_thats_opened_during_a_power_cut();
  test_a_lock_thats_released_during_a_pause();
}
