// Runs charts far larger than any washer's, since the tables have no limit on their size.
#include <time.h>
#include "check.h"
#include "washchart_rows.h"

enum { DEPTH = 100000, REGIONS = 2000, MAX_STEPS = 4 };
enum { ROOT, PAUSED, OUTER, FIRST_INNER };
enum { PAUSE, RESUME };

static washchart_State states[FIRST_INNER + DEPTH];
static washchart_Transition transitions[2 + DEPTH] = {
  {WC_ON(OUTER, PAUSE), WC_TO(PAUSED)},
  {WC_ON(PAUSED, RESUME), WC_TO_DEEP_HISTORY(OUTER)},
};
static int64_t active_count;

#pragma GCC diagnostic ignored "-Wunused-parameter"
void washchart_Firmware_on_entry(washchart_Machine *machine, int64_t state) { active_count++; }
void washchart_Firmware_on_exit(washchart_Machine *machine, int64_t state) { active_count--; }
bool washchart_Firmware_check_guard(washchart_Machine *machine, int64_t guard) { abort(); }
void washchart_Firmware_run_action(washchart_Machine *machine, int64_t action) { abort(); }

static void save_stop_and_restore(washchart_Machine *machine) {
  size_t size = washchart_Machine_snapshot_size(machine);
  uint8_t *bytes = malloc(size);
  CHECK(bytes != NULL);
  int64_t was_active = active_count;
  CHECK(washchart_Machine_save(machine, (washchart_MutableBytes){bytes, size}) ==
        washchart_Status_ok);
  CHECK(washchart_Machine_stop(machine) == washchart_Status_ok && active_count == 0);
  CHECK(washchart_Machine_restore(machine, (washchart_Bytes){bytes, size}) == washchart_Status_ok);
  CHECK(active_count == was_active);
  free(bytes);
}

// Runs a chart for a second, and then pauses and resumes it. Its last state should then be active.
// Its last row is given extra time first, which has this status.
static void pause_and_resume(size_t state_count, size_t transition_count, int64_t active_inside,
                             washchart_Status adding) {
  states[ROOT] = (washchart_State)WC_NESTED("root", ROOT, OUTER);
  states[PAUSED] = (washchart_State)WC_SIMPLE("paused", ROOT);
  washchart_StateSlice state_rows = {states, state_count};
  washchart_TransitionSlice transition_rows = {transitions, transition_count};
  washchart_MachineOrFault made =
      washchart_Machine_new(state_rows, transition_rows, MAX_STEPS, NULL);
  CHECK(made.kind == washchart_MachineOrFault_ok);
  washchart_Machine *machine = &made.ok;

  CHECK(washchart_Machine_start(machine) == washchart_Status_ok);
  CHECK(washchart_Machine_advance(machine, 1000) == washchart_Status_ok);
  CHECK(washchart_Machine_add_time(machine, transition_count - 1, 60000) == adding);
  CHECK(washchart_Machine_send(machine, PAUSE) == washchart_Status_ok && active_count == 2);
  save_stop_and_restore(machine);
  CHECK(washchart_Machine_send(machine, RESUME) == washchart_Status_ok);
  save_stop_and_restore(machine);
  CHECK(active_count == 2 + active_inside && washchart_Machine_is_active(machine, state_count - 1));
  CHECK(washchart_Machine_stop(machine) == washchart_Status_ok && active_count == 0);
  washchart_drop_Machine(machine);
}

static void test_deep(void) {
  int last = OUTER + DEPTH;
  for (int state = OUTER; state < last; state++) {
    int parent = state == OUTER ? ROOT : state - 1;
    states[state] = (washchart_State)WC_NESTED("level", parent, state + 1);
  }
  states[last] = (washchart_State)WC_SIMPLE("innermost", last - 1);
  pause_and_resume(last + 1, 2, DEPTH, washchart_Status_not_timed);

  // The same again, with a timer running at every level.
  for (int index = 0; index < DEPTH; index++) {
    transitions[2 + index] = (washchart_Transition){WC_AFTER(OUTER + index, 5000), WC_STAY};
  }
  pause_and_resume(last + 1, 2 + DEPTH, DEPTH, washchart_Status_ok);
}

// Every region's timer goes off in the same step.
static void test_wide(void) {
  states[OUTER] = (washchart_State)WC_PARALLEL("outer", ROOT);
  for (int index = 0; index < REGIONS; index++) {
    int region = FIRST_INNER + 3 * index;
    states[region] = (washchart_State)WC_NESTED("region", OUTER, region + 1);
    states[region + 1] = (washchart_State)WC_SIMPLE("before", region);
    states[region + 2] = (washchart_State)WC_SIMPLE("after", region);
    transitions[2 + index] = (washchart_Transition){WC_AFTER(region + 1, 500), WC_TO(region + 2)};
  }
  pause_and_resume(FIRST_INNER + 3 * REGIONS, 2 + REGIONS, 2 * REGIONS,
                   washchart_Status_not_active);
}

// Each row has its own event, which is `stride` further round than the last.
static void test_many_events_load_quickly(int64_t stride) {
  states[OUTER] = (washchart_State)WC_SIMPLE("outer", ROOT);
  for (int index = 0; index < DEPTH; index++) {
    int64_t event = RESUME + 1 + index * stride % DEPTH;
    transitions[2 + index] = (washchart_Transition){WC_ON(OUTER, event), WC_TO(PAUSED)};
  }

  clock_t began = clock();
  pause_and_resume(OUTER + 1, 2 + DEPTH, 0, washchart_Status_not_timed);
  CHECK(clock() - began < CLOCKS_PER_SEC / 2);
}

int main(void) {
  test_deep();
  test_wide();
  test_many_events_load_quickly(1);
  test_many_events_load_quickly(DEPTH - 1);
  test_many_events_load_quickly(61803);
}
