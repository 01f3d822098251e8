// Tests the tables of README.md's first example as C writes them. test/hosts.sh extracts example.c.
#include "check.h"

// Only a real main may end with no return.
#pragma GCC diagnostic ignored "-Wreturn-type"
#define main unused_main
#include "example.c"
#undef main

static washchart_Machine new_machine(washchart_TransitionSlice rows) {
  washchart_MachineOrFault made = washchart_Machine_new(WC_STATES(states), rows, MAX_STEPS, NULL);
  CHECK(made.kind == washchart_MachineOrFault_ok);
  return made.ok;
}

static void test_event_0_on_the_root_is_a_trigger(void) {
  washchart_Transition longer[] = {
    transitions[0], transitions[1], transitions[2], {WC_ON(WASHER, PAUSE), WC_TO(DONE)},
  };
  washchart_Machine machine = new_machine(WC_TRANSITIONS(longer));
  washchart_Machine_start(&machine);
  washchart_Machine_send(&machine, PAUSE);
  CHECK(washchart_Machine_is_active(&machine, PAUSED));
  washchart_Machine_send(&machine, PAUSE);
  CHECK(washchart_Machine_is_active(&machine, DONE));
  washchart_drop_Machine(&machine);
}

// It was saved 4 minutes into the wash, by a version whose trigger_ constants were 0 and 1.
static void test_an_old_snapshot_is_restored(void) {
  static const uint8_t old[88] = {
    88, [8] = 0xe5, 0x13, 0x37, 0xa3, 1, [76] = 0x40, 0x7e, 0x05, [84] = 0xa1, 0x53, 0x97, 0xa2,
  };
  washchart_Machine machine = new_machine(WC_TRANSITIONS(transitions));
  washchart_Bytes snapshot = {old, sizeof old};
  CHECK(washchart_Machine_restore(&machine, snapshot) == washchart_Status_ok);
  washchart_Machine_advance(&machine, 6 * MINUTE - 1);
  CHECK(washchart_Machine_is_active(&machine, WASH));
  washchart_Machine_advance(&machine, 1);
  CHECK(washchart_Machine_is_active(&machine, DONE));
  washchart_drop_Machine(&machine);
}

int main(void) {
  test_event_0_on_the_root_is_a_trigger();
  test_an_old_snapshot_is_restored();
}
