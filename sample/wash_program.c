#include "wash_program.h"
#include <stdio.h>
#include <stdlib.h>
#include <string.h>

enum { MAX_STEPS = 16, MAX_REDISTRIBUTIONS = 3, SAVE_EVERY_MS = 10 * SECOND };
enum { WASH_CELSIUS = 60, TUMBLE_RPM = 45, SPIN_RPM = 1000 };

// This is fast enough to take water from the mains to WASH_CELSIUS in ten minutes.
static const double LEAST_CELSIUS_A_MINUTE = 4.5;

// Guards and actions begin at 1, since 0 means none.
enum {
  IS_DOOR_SHUT = 1, IS_DOOR_LOCKED, IS_SAFE_TO_OPEN,
  IS_FULL, IS_EMPTY, IS_HOT, HAS_COOLED, IS_WARMING_WELL, MAY_REDISTRIBUTE, HAS_LOST_WATER,
};
enum { NEW_LOAD = 1, REDISTRIBUTED, SHOW_DONE, SOUND_ALARM, LOCK_DOOR, UNLOCK_DOOR };

static const washchart_State states[STATE_COUNT] = {
  [WASHER]       = WC_NESTED("washer", WASHER, IDLE),
  [IDLE]         = WC_SIMPLE("idle", WASHER),
  [LOCKED]       = WC_NESTED("locked", WASHER, CYCLE),
  [CYCLE]        = WC_NESTED("cycle", LOCKED, FILL),
  [FILL]         = WC_SIMPLE("fill", CYCLE),
  [WASH]         = WC_PARALLEL("wash", CYCLE),
  [DRUM]         = WC_NESTED("drum", WASH, LEFT),
  [LEFT]         = WC_SIMPLE("left", DRUM),
  [LEFT_REST]    = WC_SIMPLE("left rest", DRUM),
  [RIGHT]        = WC_SIMPLE("right", DRUM),
  [RIGHT_REST]   = WC_SIMPLE("right rest", DRUM),
  [HEATER]       = WC_NESTED("heater", WASH, HEATING),
  [HEATING]      = WC_SIMPLE("heating", HEATER),
  [HOLDING]      = WC_SIMPLE("holding", HEATER),
  [DRAIN]        = WC_SIMPLE("drain", CYCLE),
  [RINSE]        = WC_NESTED("rinse", CYCLE, RINSE_FILL),
  [RINSE_FILL]   = WC_SIMPLE("rinse fill", RINSE),
  [RINSE_TUMBLE] = WC_SIMPLE("rinse tumble", RINSE),
  [RINSE_DRAIN]  = WC_SIMPLE("rinse drain", RINSE),
  [SPIN]         = WC_SIMPLE("spin", CYCLE),
  [REDISTRIBUTE] = WC_SIMPLE("redistribute", CYCLE),
  [PAUSED]       = WC_SIMPLE("paused", LOCKED),
  [EMPTYING]     = WC_SIMPLE("emptying", LOCKED),
  [BLOCKED]      = WC_SIMPLE("blocked", LOCKED),
};

static const washchart_Transition transitions[] = {
  // The attendant's buttons.
  {WC_ON(IDLE, START), WC_TO(LOCKED), .guard = IS_DOOR_SHUT, .action = NEW_LOAD},
  {WC_ON(CYCLE, PAUSE), WC_TO(PAUSED)},
  {WC_ON(PAUSED, RESUME), WC_TO(EMPTYING), .guard = HAS_LOST_WATER, .action = SOUND_ALARM},
  {WC_ON(PAUSED, RESUME), WC_TO_DEEP_HISTORY(CYCLE), .guard = IS_DOOR_SHUT, .action = LOCK_DOOR},
  {WC_ON(LOCKED, CANCEL), WC_TO(EMPTYING)},
  {WC_ON(EMPTYING, CANCEL), WC_STAY},  // Otherwise its five minutes would start over.

  // The cycle. A guard after 0 ms means "as soon as".
  {WC_AFTER(FILL, 0), WC_TO(WASH), .guard = IS_FULL},
  {WC_AFTER(WASH, 15 * MINUTE), WC_TO(DRAIN)},
  {WC_AFTER(DRAIN, 0), WC_TO(RINSE), .guard = IS_EMPTY},
  {WC_AFTER(RINSE_FILL, 0), WC_TO(RINSE_TUMBLE), .guard = IS_FULL},
  {WC_AFTER(RINSE_TUMBLE, 3 * MINUTE), WC_TO(RINSE_DRAIN)},
  {WC_AFTER(RINSE_DRAIN, 0), WC_TO(SPIN), .guard = IS_EMPTY},
  {WC_AFTER(SPIN, 4 * MINUTE), WC_TO(EMPTYING), .action = SHOW_DONE},
  {WC_AFTER(EMPTYING, 0), WC_TO(IDLE), .guard = IS_SAFE_TO_OPEN, .action = UNLOCK_DOOR},

  // If it went off partway through a load, and has nothing to restore, it empties.
  {WC_AFTER(IDLE, 0), WC_TO(EMPTYING), .guard = IS_DOOR_LOCKED},

  // The wash's two regions.
  {WC_AFTER(LEFT, 25 * SECOND), WC_TO(LEFT_REST)},
  {WC_AFTER(LEFT_REST, 5 * SECOND), WC_TO(RIGHT)},
  {WC_AFTER(RIGHT, 25 * SECOND), WC_TO(RIGHT_REST)},
  {WC_AFTER(RIGHT_REST, 5 * SECOND), WC_TO(LEFT)},
  {WC_AFTER(HEATING, 0), WC_TO(HOLDING), .guard = IS_HOT},
  {WC_AFTER(HOLDING, 0), WC_TO(HEATING), .guard = HAS_COOLED},

  // Trouble that washer_run looks for on every tick.
  {WC_ON(WASH, LOST_WATER), WC_TO(EMPTYING), .action = SOUND_ALARM},
  {WC_ON(CYCLE, DOOR_OPENED), WC_TO(PAUSED)},

  // A lumpy load. The spin's own row wins while its guard passes, and after that the cycle's does.
  {WC_ON(CYCLE, UNBALANCED), WC_TO(EMPTYING), .action = SOUND_ALARM},
  {WC_ON(SPIN, UNBALANCED), WC_TO(REDISTRIBUTE), .guard = MAY_REDISTRIBUTE},
  {WC_AFTER(REDISTRIBUTE, 20 * SECOND), WC_TO(SPIN), .action = REDISTRIBUTED},

  // Each fill has five minutes.
  {WC_AFTER(FILL, 5 * MINUTE), WC_TO(EMPTYING), .action = SOUND_ALARM},
  {WC_AFTER(RINSE_FILL, 5 * MINUTE), WC_TO(EMPTYING), .action = SOUND_ALARM},

  // So does each drain. A blocked washer keeps everything off and its door locked, until cancel.
  {WC_AFTER(DRAIN, 5 * MINUTE), WC_TO(BLOCKED), .action = SOUND_ALARM},
  {WC_AFTER(RINSE_DRAIN, 5 * MINUTE), WC_TO(BLOCKED), .action = SOUND_ALARM},
  {WC_AFTER(EMPTYING, 5 * MINUTE), WC_TO(BLOCKED), .action = SOUND_ALARM},

  // Water that cooled during a pause can take a sound heater more than ten minutes in all.
  {WC_AFTER(HEATING, 10 * MINUTE), WC_STAY, .guard = IS_WARMING_WELL},
  {WC_AFTER(HEATING, 10 * MINUTE), WC_TO(EMPTYING), .action = SOUND_ALARM},
};

// Each state's exit action switches off just what its entry action switched on.
static void set_outputs(Hardware *hardware, int64_t state, bool is_on) {
  switch (state) {
    case FILL: case RINSE_FILL: hardware->inlet_open = is_on; break;
    case HEATING: hardware->heater_on = is_on; break;
    case DRAIN: case RINSE_DRAIN: case EMPTYING: hardware->pump_on = is_on; break;
    case LEFT: case REDISTRIBUTE: hardware->motor_rpm = is_on ? -TUMBLE_RPM : 0; break;
    case RIGHT: case RINSE_TUMBLE: hardware->motor_rpm = is_on ? TUMBLE_RPM : 0; break;
    case SPIN: hardware->motor_rpm = is_on ? SPIN_RPM : 0; break;
  }
}

// A restore enters the states that the cycle was in, but nothing may come on until the attendant
// resumes it. So they leave their outputs off, and send a pause that's handled once they're all in.
static void switch_on_unless_restoring(Washer *washer, washchart_Machine *machine, int64_t state) {
  bool is_held_back = washer->is_restoring && washchart_Machine_is_active(machine, CYCLE);
  if (!is_held_back) {
    set_outputs(&washer->hardware, state, true);
  } else if (state == CYCLE) {
    washchart_Machine_send(machine, PAUSE);
  }
}

// A pause isn't a part of the cycle, so the wash is still remembered when it's time to resume.
static void note_the_part_of_the_cycle(Washer *washer, int64_t state) {
  if (states[state].parent == CYCLE) washer->is_mid_wash = state == WASH;
}

static bool has_lost_water(const Washer *washer) {
  return washer->is_mid_wash && washer->hardware.litres < FULL_LITRES;
}

static void note_the_heater_coming_on(Washer *washer) {
  washer->heater_on_at_ms = washer->clock_ms;
  washer->heater_on_at_celsius = washer->hardware.celsius;
}

// It goes by the time since the heater last came on, which it does again after a pause.
static bool is_warming_well(const Washer *washer) {
  double minutes = (double)(washer->clock_ms - washer->heater_on_at_ms) / MINUTE;
  double rise = washer->hardware.celsius - washer->heater_on_at_celsius;
  return rise >= LEAST_CELSIUS_A_MINUTE * minutes;
}

// The event waits until SPIN has been fully entered, so that state's exit action stops the motor.
static void report_any_lumps(const Washer *washer, washchart_Machine *machine) {
  if (washer->hardware.lumps > 0) washchart_Machine_send(machine, UNBALANCED);
}

// What a state does on entry besides setting outputs. No exit action undoes these, not even the
// lock, since a stop or a runaway leaves LOCKED whatever is in the drum.
static void begin_state(Washer *washer, washchart_Machine *machine, int64_t state) {
  note_the_part_of_the_cycle(washer, state);
  switch (state) {
    case LOCKED: washer->hardware.door_locked = true; break;
    case HEATING: note_the_heater_coming_on(washer); break;
    case SPIN: report_any_lumps(washer, machine); break;
  }
}

void washchart_Firmware_on_entry(washchart_Machine *machine, int64_t state) {
  Washer *washer = washchart_Machine_context(machine);
  washer->has_unsaved_change = true;
  switch_on_unless_restoring(washer, machine, state);
  if (washer->watch) washer->watch(washer, state, true);
  begin_state(washer, machine, state);
}

void washchart_Firmware_on_exit(washchart_Machine *machine, int64_t state) {
  Washer *washer = washchart_Machine_context(machine);
  set_outputs(&washer->hardware, state, false);
  if (washer->watch) washer->watch(washer, state, false);
}

bool washchart_Firmware_check_guard(washchart_Machine *machine, int64_t guard) {
  const Washer *washer = washchart_Machine_context(machine);
  const Hardware *hardware = &washer->hardware;
  switch (guard) {
    case IS_DOOR_SHUT: return !hardware->door_open;
    case IS_DOOR_LOCKED: return hardware->door_locked;
    case IS_FULL: return hardware->litres >= FULL_LITRES;
    case IS_EMPTY: return hardware->litres == 0;
    case IS_HOT: return hardware->celsius >= WASH_CELSIUS;
    case HAS_COOLED: return hardware->celsius < WASH_CELSIUS - 2;
    case IS_WARMING_WELL: return is_warming_well(washer);
    case MAY_REDISTRIBUTE: return washer->redistributions < MAX_REDISTRIBUTIONS;
    case HAS_LOST_WATER: return has_lost_water(washer);
    case IS_SAFE_TO_OPEN: return hardware->litres == 0 && hardware->drum_rpm == 0;
  }
  abort();  // The table has no other guards.
}

void washchart_Firmware_run_action(washchart_Machine *machine, int64_t action) {
  Washer *washer = washchart_Machine_context(machine);
  switch (action) {
    case NEW_LOAD:
      washer->redistributions = 0;
      washer->is_done = washer->is_alarm_on = false;
      break;
    case REDISTRIBUTED:
      washer->redistributions++;
      washer->hardware.lumps--;
      break;
    case SHOW_DONE: washer->is_done = true; break;
    case SOUND_ALARM:
      washer->is_alarm_on = true;
      washer->is_done = false;  // The drain can still block once the spin has ended.
      break;
    case LOCK_DOOR: washer->hardware.door_locked = true; break;
    case UNLOCK_DOOR: washer->hardware.door_locked = false; break;
  }
}

// Only a bug in this program can lead here. Real firmware would call its own fault handler.
static void halt(const char *why) {
  fprintf(stderr, "the wash program has halted: %s\n", why);
  exit(1);
}

// These are for FOR_EACH_KEPT_VALUE, in a function that has a `washer` and its `flash`.
#define SAVE_VALUE(type, name) flash->kept.name = washer->name;
#define RESTORE_VALUE(type, name) washer->name = flash->kept.name;

static Kept invert(Kept kept) {
  uint8_t *bytes = (uint8_t *)&kept;
  for (size_t at = 0; at < sizeof kept; at++) bytes[at] = ~bytes[at];
  return kept;
}

// A callback can't save, so this follows each call that could change the active states.
static void save_if_due(Washer *washer) {
  bool has_load = washchart_Machine_is_active(&washer->machine, LOCKED);
  bool is_stale = has_load && washer->clock_ms - washer->saved_at_ms >= SAVE_EVERY_MS;
  if (!washer->has_unsaved_change && !is_stale) return;

  Flash *flash = &washer->flash;
  memset(flash, 0xff, sizeof *flash);
  FOR_EACH_KEPT_VALUE(SAVE_VALUE)
  flash->inverted = invert(flash->kept);

  washchart_MutableBytes room = {flash->snapshot, sizeof flash->snapshot};
  washchart_Status status = washchart_Machine_save(&washer->machine, room);
  if (status != washchart_Status_ok) halt("a save failed");
  washer->has_unsaved_change = false;
  washer->saved_at_ms = washer->clock_ms;
}

// Returns false if the flash holds nothing that can be restored.
static bool restore(Washer *washer) {
  const Flash *flash = &washer->flash;
  Kept second_copy = invert(flash->inverted);
  if (memcmp(&flash->kept, &second_copy, sizeof(Kept)) != 0) return false;

  washchart_Bytes snapshot = {flash->snapshot, washchart_Machine_snapshot_size(&washer->machine)};
  if (snapshot.size > sizeof flash->snapshot) halt("its flash has no room for a snapshot");
  washer->is_restoring = true;
  washchart_Status status = washchart_Machine_restore(&washer->machine, snapshot);
  washer->is_restoring = false;
  if (status == washchart_Status_damaged || status == washchart_Status_other_tables) return false;
  if (status != washchart_Status_ok) halt("a restore failed");

  FOR_EACH_KEPT_VALUE(RESTORE_VALUE)
  return true;
}

bool washer_switch_on(Washer *washer) {
  washchart_MachineOrFault made =
      washchart_Machine_new(WC_STATES(states), WC_TRANSITIONS(transitions), MAX_STEPS, washer);
  if (made.kind == washchart_MachineOrFault_failed) {
    fprintf(stderr, "%.*s\n", (int)made.failed.message.size, made.failed.message.data);
    washchart_drop_Fault(&made.failed);
    return false;
  }

  washer->machine = made.ok;
  if (!restore(washer)) {
    washchart_Status status = washchart_Machine_start(&washer->machine);
    if (status != washchart_Status_ok) halt("a start failed");
  }
  save_if_due(washer);
  return true;
}

void washer_switch_off(Washer *washer) {
  washchart_Machine_stop(&washer->machine);
  washchart_drop_Machine(&washer->machine);
}

void washer_cut_power(Washer *washer) {
  washchart_drop_Machine(&washer->machine);
  *washer = (Washer){.hardware = washer->hardware, .flash = washer->flash};
  washer->hardware.inlet_open = washer->hardware.pump_on = washer->hardware.heater_on = false;
  washer->hardware.motor_rpm = 0;
}

washchart_Status washer_press(Washer *washer, int button) {
  washchart_Status status = washchart_Machine_send(&washer->machine, button);
  save_if_due(washer);
  return status;
}

// Trouble is sent in place of the tick's time. Before it, a timer could switch something on or end
// the wash, and after it, the tick would come out of emptying's five minutes. Lost water comes
// first, so that an open door can't keep the alarm from sounding.
static void report_tick(Washer *washer) {
  washchart_Machine *machine = &washer->machine;
  washchart_Status status;
  if (washchart_Machine_is_active(machine, WASH) && has_lost_water(washer)) {
    status = washchart_Machine_send(machine, LOST_WATER);
  } else if (washchart_Machine_is_active(machine, CYCLE) && washer->hardware.door_open) {
    status = washchart_Machine_send(machine, DOOR_OPENED);
  } else {
    status = washchart_Machine_advance(machine, TICK_MS);
  }
  if (status != washchart_Status_ok) halt("a tick failed");
}

void washer_run(Washer *washer, int64_t ms) {
  for (; ms > 0; ms -= TICK_MS) {
    hardware_tick(&washer->hardware);
    washer->clock_ms += TICK_MS;
    report_tick(washer);
    save_if_due(washer);
  }
}

const char *state_name(int64_t state) { return (const char *)states[state].name.data; }
