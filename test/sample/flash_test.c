// Tests when the sample saves, and what it does when its flash is erased or damaged.
#include <string.h>
#include "loads.h"

// These cover the values that the sample keeps, the snapshot's header and its first few states.
enum { BYTES_TO_DAMAGE = 64 };

// The hardware goes on making its checks while the program is off. Once it's on again, the
// attendant has to be able to get the load out, even with nothing to restore.
static void test_flash_thats_erased_after_a_switch_off(int64_t at_ms, When when) {
  Washer washer;
  int64_t spent_ms[STATE_COUNT] = {0};
  begin(&washer, (Hardware){.lumps = 1});
  washer_run(&washer, at_ms);
  if (when == WHILE_PAUSED && is_in(&washer, CYCLE)) press(&washer, PAUSE);
  washer_switch_off(&washer);
  CHECK(is_all_off(&washer.hardware));
  hardware_tick(&washer.hardware);

  erase_flash(&washer);
  CHECK(washer_switch_on(&washer));
  finish_and_time(&washer, spent_ms);
  CHECK(spent_ms[CYCLE] == 0);
}

static void cut_the_power_mid_wash(Washer *washer) {
  begin(washer, (Hardware){.celsius = 15, .lumps = 1});
  washer_run(washer, MID_WASH_MS);
  CHECK(washer->hardware.heater_on && washer->hardware.motor_rpm != 0);
  washer_cut_power(washer);
}

// Switches on, and expects it to empty the drum and take nothing from the flash.
static void come_back_emptying(Washer *washer) {
  int64_t spent_ms[STATE_COUNT] = {0};
  CHECK(washer_switch_on(washer) && is_in(washer, EMPTYING));
  finish_and_time(washer, spent_ms);
  CHECK(spent_ms[CYCLE] == 0);
  CHECK(!washer->is_done && !washer->is_alarm_on && !washer->redistributions);
}

static void test_flash_thats_erased_in_a_power_cut(void) {
  Washer washer;
  cut_the_power_mid_wash(&washer);
  erase_flash(&washer);
  come_back_emptying(&washer);
}

static void test_flash_thats_damaged_in_a_power_cut(int byte) {
  Washer washer;
  cut_the_power_mid_wash(&washer);
  ((uint8_t *)&washer.flash)[byte] ^= 1;
  come_back_emptying(&washer);
}

// Washers have this in their flash, and would empty a saved load if an update changed it.
static void test_the_tables_keep_their_fingerprint(void) {
  Washer washer = {0};
  CHECK(washer_switch_on(&washer));
  CHECK(memcmp(washer.flash.snapshot + 8, "\xc9\xd7\xbd\x6f", 4) == 0);
  washer_switch_off(&washer);
}

// Washers have these bytes in their flash too: done, the alarm, the count and mid-wash, and then
// each again, inverted.
static void test_the_kept_bytes(Hardware hardware, int state, const char *bytes) {
  Washer washer;
  begin(&washer, hardware);
  while (!is_in(&washer, state)) washer_run(&washer, TICK_MS);
  CHECK(memcmp(&washer.flash, bytes, 8) == 0);
  washer_switch_off(&washer);
}

// Returns whether it has saved since it was last asked.
static bool has_saved(Washer *washer) {
  bool is_written = washer->flash.kept.is_done != 0xff;
  erase_flash(washer);
  return is_written;
}

static void test_it_saves_on_a_change_and_every_ten_seconds_of_a_load(void) {
  Washer washer = {0};
  CHECK(washer_switch_on(&washer) && has_saved(&washer));
  washer_run(&washer, MINUTE);
  CHECK(!has_saved(&washer));
  press(&washer, START);
  CHECK(has_saved(&washer));

  for (int64_t since_ms = TICK_MS; !is_in(&washer, IDLE); since_ms += TICK_MS) {
    bool was_in[STATE_COUNT], is_due = since_ms == 10 * SECOND;
    for (int state = 0; state < STATE_COUNT; state++) was_in[state] = is_in(&washer, state);
    washer_run(&washer, TICK_MS);
    for (int state = 0; state < STATE_COUNT; state++) {
      if (was_in[state] != is_in(&washer, state)) is_due = true;
    }
    CHECK(has_saved(&washer) == is_due);
    if (is_due) since_ms = 0;
  }
  washer_switch_off(&washer);
}

int main(void) {
  for (int64_t at_ms = 0; at_ms < usual_ms(LOCKED); at_ms += STRIDE_MS) {
    test_flash_thats_erased_after_a_switch_off(at_ms, WHILE_RUNNING);
    test_flash_thats_erased_after_a_switch_off(at_ms, WHILE_PAUSED);
  }

  test_flash_thats_erased_in_a_power_cut();
  for (int byte = 0; byte < BYTES_TO_DAMAGE; byte++) test_flash_thats_damaged_in_a_power_cut(byte);
  test_the_tables_keep_their_fingerprint();
  test_the_kept_bytes((Hardware){0}, WASH, "\x00\x00\x00\x01\xff\xff\xff\xfe");
  test_the_kept_bytes((Hardware){.lumps = 2}, IDLE, "\x01\x00\x02\x00\xfe\xff\xfd\xff");
  test_the_kept_bytes((Hardware){.lumps = 9}, IDLE, "\x00\x01\x03\x00\xff\xfe\xfc\xff");
  test_it_saves_on_a_change_and_every_ten_seconds_of_a_load();
}
