// Tests what only C can show of snapshots and extra time: buffers, and that nothing is allocated.
#include <string.h>
#include "allocations.h"
#include "check.h"
#include "machines.h"

enum { ROOT, WASH, RINSE, DONE };
enum { WASH_TIMER, RINSE_TIMER };
enum { MAX_STEPS = 4, SNAPSHOT_SIZE = 64 };

static const washchart_State states[] = {
  [ROOT] = WC_NESTED("root", ROOT, WASH),
  [WASH] = WC_SIMPLE("wash", ROOT),
  [RINSE] = WC_SIMPLE("rinse", ROOT),
  [DONE] = WC_SIMPLE("done", ROOT),
};

static const washchart_Transition transitions[] = {
  {WC_AFTER(WASH, 100), WC_TO(RINSE)},
  {WC_AFTER(RINSE, 100), WC_TO(DONE)},
};

// The snapshot is at an odd address, with a byte to spare on each side.
static _Alignas(8) uint8_t flash[1 + SNAPSHOT_SIZE + 1];
static const washchart_MutableBytes buffer = {flash + 1, SNAPSHOT_SIZE};
static const washchart_Bytes snapshot = {flash + 1, SNAPSHOT_SIZE};

#pragma GCC diagnostic ignored "-Wunused-parameter"
void washchart_Firmware_on_entry(washchart_Machine *machine, int64_t state) {
  CHECK(washchart_Machine_snapshot_size(machine) == SNAPSHOT_SIZE);
  CHECK(washchart_Machine_save(machine, buffer) == washchart_Status_in_callback);
  CHECK(washchart_Machine_restore(machine, snapshot) == washchart_Status_in_callback);
  CHECK(washchart_Machine_add_time(machine, WASH_TIMER, 1) == washchart_Status_in_callback);
}

void washchart_Firmware_on_exit(washchart_Machine *machine, int64_t state) {}
bool washchart_Firmware_check_guard(washchart_Machine *machine, int64_t guard) { abort(); }
void washchart_Firmware_run_action(washchart_Machine *machine, int64_t action) { abort(); }

int main(void) {
  count_allocations();
  washchart_Machine first =
      new_machine(WC_STATES(states), WC_TRANSITIONS(transitions), MAX_STEPS, NULL);
  washchart_Machine second =
      new_machine(WC_STATES(states), WC_TRANSITIONS(transitions), MAX_STEPS, NULL);
  size_t allocations_to_load = allocations;
  memset(flash, 0xff, sizeof flash);

  const washchart_MutableBytes no_room = {NULL, 0};
  CHECK(washchart_Machine_save(&first, no_room) == washchart_Status_not_running);
  CHECK(washchart_Machine_start(&first) == washchart_Status_ok);
  CHECK(washchart_Machine_advance(&first, 130) == washchart_Status_ok);
  CHECK(washchart_Machine_save(&first, no_room) == washchart_Status_buffer_too_small);
  CHECK(washchart_Machine_restore(&second, (washchart_Bytes){NULL, 0}) == washchart_Status_damaged);
  CHECK(washchart_Machine_restore(&second, snapshot) == washchart_Status_damaged);

  CHECK(washchart_Machine_save(&first, buffer) == washchart_Status_ok);
  CHECK(flash[0] == 0xff && flash[1 + SNAPSHOT_SIZE] == 0xff);
  CHECK(washchart_Machine_restore(&second, snapshot) == washchart_Status_ok);
  CHECK(washchart_Machine_advance(&second, 69) == washchart_Status_ok);
  CHECK(washchart_Machine_is_active(&second, RINSE));
  CHECK(washchart_Machine_advance(&second, 1) == washchart_Status_ok);
  CHECK(washchart_Machine_is_active(&second, DONE));

  CHECK(washchart_Machine_add_time(&first, 2, 1) == washchart_Status_not_timed);
  CHECK(washchart_Machine_add_time(&first, WASH_TIMER, 1) == washchart_Status_not_active);
  CHECK(washchart_Machine_add_time(&first, RINSE_TIMER, INT64_MAX) == washchart_Status_too_long);
  CHECK(washchart_Machine_add_time(&first, RINSE_TIMER, 500) == washchart_Status_ok);
  CHECK(washchart_Machine_save(&first, buffer) == washchart_Status_ok);
  CHECK(washchart_Machine_stop(&second) == washchart_Status_ok);
  CHECK(washchart_Machine_restore(&second, snapshot) == washchart_Status_ok);
  CHECK(washchart_Machine_advance(&second, 569) == washchart_Status_ok);
  CHECK(washchart_Machine_is_active(&second, RINSE));
  CHECK(washchart_Machine_advance(&second, 1) == washchart_Status_ok);
  CHECK(washchart_Machine_is_active(&second, DONE));
  CHECK(allocations_to_load > 0 && allocations == allocations_to_load);

  washchart_drop_Machine(&first);
  washchart_drop_Machine(&second);
}
