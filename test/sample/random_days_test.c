// Puts the sample through days of random buttons, doors, power cuts and broken parts. Whatever
// their order, it must never do harm.
#include "loads.h"

enum { DAYS = 2000, HAPPENINGS_A_DAY = 80 };

// The days are the same on every run.
static int random_below(int limit) {
  static uint64_t seed;
  seed = seed * 6364136223846793005u + 1442695040888963407u;
  return (int)(seed >> 33) % limit;
}

static bool one_in(int count) { return random_below(count) == 0; }

static void check_the_door(const Hardware *hardware) {
  bool is_working = hardware->motor_rpm != 0 || hardware->heater_on || hardware->inlet_open;
  CHECK(!(hardware->door_open && is_working));
}

// Nothing may come on with the door open, even for an instant.
static void watch(const Washer *washer, int64_t state, bool is_entry) {
  (void)state;
  if (is_entry) check_the_door(&washer->hardware);
}

// The test's own account of the latest try at draining the drum.
static struct Draining {
  int state;
  int64_t pumped_ms;
  // Each loss of power can repeat what came after the last save.
  int64_t may_repeat_ms;
  bool is_given_up;
} draining;

static void count_a_tick_of_pumping(const Washer *washer) {
  int state = is_in(washer, DRAIN) ? DRAIN : is_in(washer, RINSE_DRAIN) ? RINSE_DRAIN : EMPTYING;
  if (state != draining.state) draining = (struct Draining){.state = state};
  CHECK(draining.pumped_ms < 5 * MINUTE + draining.may_repeat_ms);

  bool is_pausing = washer->hardware.door_open && state != EMPTYING;
  if (!is_pausing) draining.pumped_ms += TICK_MS;
}

// It only gives up on a drain that has had its time, and then it stays that way.
static void check_giving_up(const Washer *washer) {
  const Hardware *hardware = &washer->hardware;
  bool is_under_way = is_in(washer, CYCLE) || is_in(washer, PAUSED) || hardware->pump_on;
  if (hardware->door_locked && !is_under_way) draining.is_given_up = true;
  if (draining.is_given_up) {
    CHECK(draining.pumped_ms >= 5 * MINUTE && washer->is_alarm_on && !washer->is_done);
    CHECK(!is_under_way && is_all_off(hardware) && hardware->door_locked);
  }
  if (!hardware->door_locked) draining = (struct Draining){0};
}

static void run(Washer *washer, int64_t ms) {
  for (; ms > 0; ms -= TICK_MS) {
    bool was_paused = is_in(washer, PAUSED);
    if (washer->hardware.pump_on) count_a_tick_of_pumping(washer);
    washer_run(washer, TICK_MS);
    check_giving_up(washer);
    check_the_door(&washer->hardware);
    if (washer->hardware.door_open) CHECK(!is_in(washer, CYCLE));
    if (was_paused) CHECK(is_in(washer, PAUSED));
  }
}

static void try_button(Washer *washer, int button) {
  if (button == CANCEL && draining.is_given_up) draining = (struct Draining){0};
  washer_press(washer, button);
}

static void switch_on(Washer *washer) {
  washer->watch = watch;
  CHECK(washer_switch_on(washer));
}

static void lose_power(Washer *washer) {
  if (one_in(2)) washer_cut_power(washer);
  else washer_switch_off(washer);

  for (int ticks = random_below(600); ticks > 0; ticks--) hardware_tick(&washer->hardware);
  washer->hardware.door_open = one_in(3);
  draining.may_repeat_ms += 10 * SECOND;
  if (one_in(20)) {
    erase_flash(washer);
    draining = (struct Draining){0};
  }
  switch_on(washer);
}

static void break_or_mend_parts(Hardware *hardware) {
  hardware->heater_broken = one_in(10);
  hardware->mains_dry = one_in(10);
  hardware->drain_blocked = one_in(3);
  hardware->leak_litres_a_tick = one_in(10) ? 0.001 : 0;
  hardware->lumps = random_below(5);
}

static void let_something_happen(Washer *washer) {
  switch (random_below(10)) {
    case 0: try_button(washer, START); break;
    case 1: try_button(washer, one_in(3) ? CANCEL : PAUSE); break;
    case 2: case 3: try_button(washer, RESUME); break;
    case 4: lose_power(washer); break;
    case 5: break_or_mend_parts(&washer->hardware); break;
    case 6:
      // The program has one tick to notice.
      washer->hardware.door_open = one_in(3);
      run(washer, TICK_MS);
      break;
    default: run(washer, random_below(one_in(3) ? 10 * SECOND : 15 * MINUTE));
  }
}

int main(void) {
  int times_in[STATE_COUNT] = {0};
  for (int day = 0; day < DAYS; day++) {
    Washer washer = {.hardware = {.celsius = 15}};
    draining = (struct Draining){0};
    switch_on(&washer);
    for (int count = 0; count < HAPPENINGS_A_DAY; count++) {
      for (int state = 0; state < STATE_COUNT; state++) times_in[state] += is_in(&washer, state);
      let_something_happen(&washer);
      check_giving_up(&washer);
    }
    washer_switch_off(&washer);
  }

  // Days that never got far into a load would show little.
  for (int state = 0; state < STATE_COUNT; state++) CHECK(times_in[state] >= 50);
}
