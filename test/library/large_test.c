// Runs charts far larger than any washer's, since the tables have no limit on their size.
#include <time.h>
#include "check.h"
#include "machines.h"

enum { DEPTH = 100000, REGIONS = 2000, EVENTS = 100000, ROOM_TO_ADD = 100000 };
_Static_assert(DEPTH <= ROOM_TO_ADD && 3 * REGIONS <= ROOM_TO_ADD && EVENTS <= ROOM_TO_ADD,
               "each test's rows have to fit in the tables");

// Every chart can pause and resume OUTER. Each test fills in that state, and adds its own rows.
enum { ROOT, PAUSED, OUTER, FIRST_INNER };
enum { PAUSE, RESUME };
enum { FIRST_ADDED_ROW = 2, MAX_STEPS = 4 };

static washchart_State states[FIRST_INNER + ROOM_TO_ADD] = {
  [ROOT] = WC_NESTED("root", ROOT, OUTER),
  [PAUSED] = WC_SIMPLE("paused", ROOT),
};
static washchart_Transition transitions[FIRST_ADDED_ROW + ROOM_TO_ADD] = {
  {WC_ON(OUTER, PAUSE), WC_TO(PAUSED)},
  {WC_ON(PAUSED, RESUME), WC_TO_DEEP_HISTORY(OUTER)},
};
static int64_t active_count;

#pragma GCC diagnostic ignored "-Wunused-parameter"
void washchart_Firmware_on_entry(washchart_Machine *machine, int64_t state) { active_count++; }
void washchart_Firmware_on_exit(washchart_Machine *machine, int64_t state) { active_count--; }
bool washchart_Firmware_check_guard(washchart_Machine *machine, int64_t guard) { abort(); }
void washchart_Firmware_run_action(washchart_Machine *machine, int64_t action) { abort(); }

static void save_stop_and_restore(washchart_Machine *machine) {
  size_t size = washchart_Machine_snapshot_size(machine);
  uint8_t *bytes = malloc(size);
  CHECK(bytes != NULL);
  int64_t was_active = active_count;
  CHECK(washchart_Machine_save(machine, (washchart_MutableBytes){bytes, size}) ==
        washchart_Status_ok);
  CHECK(washchart_Machine_stop(machine) == washchart_Status_ok && active_count == 0);
  CHECK(washchart_Machine_restore(machine, (washchart_Bytes){bytes, size}) == washchart_Status_ok);
  CHECK(active_count == was_active);
  free(bytes);
}

// How much of each table a test has filled, and what it expects once that has run for a second.
typedef struct {
  size_t state_count, transition_count;
  int64_t active_inside_outer;
  washchart_Status adding_time_to_last_row;
} Chart;

static void run_through_every_call(Chart chart) {
  washchart_StateSlice state_rows = {states, chart.state_count};
  washchart_TransitionSlice transition_rows = {transitions, chart.transition_count};
  washchart_Machine machine = new_machine(state_rows, transition_rows, MAX_STEPS, NULL);
  CHECK(washchart_Machine_start(&machine) == washchart_Status_ok);
  CHECK(washchart_Machine_advance(&machine, 1000) == washchart_Status_ok);
  CHECK(washchart_Machine_add_time(&machine, chart.transition_count - 1, 60000) ==
        chart.adding_time_to_last_row);

  CHECK(washchart_Machine_send(&machine, PAUSE) == washchart_Status_ok && active_count == 2);
  save_stop_and_restore(&machine);
  CHECK(washchart_Machine_send(&machine, RESUME) == washchart_Status_ok);
  save_stop_and_restore(&machine);
  CHECK(active_count == 2 + chart.active_inside_outer);
  CHECK(washchart_Machine_is_active(&machine, chart.state_count - 1));

  CHECK(washchart_Machine_stop(&machine) == washchart_Status_ok && active_count == 0);
  washchart_drop_Machine(&machine);
}

static void nest_states_deeply(void) {
  int last = OUTER + DEPTH;
  for (int state = OUTER; state < last; state++) {
    int parent = state == OUTER ? ROOT : state - 1;
    states[state] = (washchart_State)WC_NESTED("level", parent, state + 1);
  }
  states[last] = (washchart_State)WC_SIMPLE("innermost", last - 1);
}

static void test_deep(void) {
  nest_states_deeply();
  run_through_every_call((Chart){
    .state_count = FIRST_INNER + DEPTH,
    .transition_count = FIRST_ADDED_ROW,
    .active_inside_outer = DEPTH,
    .adding_time_to_last_row = washchart_Status_not_timed,
  });
}

static void test_deep_with_a_timer_at_every_level(void) {
  nest_states_deeply();
  for (int level = 0; level < DEPTH; level++) {
    transitions[FIRST_ADDED_ROW + level] =
        (washchart_Transition){WC_AFTER(OUTER + level, 5000), WC_STAY};
  }
  run_through_every_call((Chart){
    .state_count = FIRST_INNER + DEPTH,
    .transition_count = FIRST_ADDED_ROW + DEPTH,
    .active_inside_outer = DEPTH,
    .adding_time_to_last_row = washchart_Status_ok,
  });
}

// Every region's timer goes off in the same step.
static void test_wide(void) {
  states[OUTER] = (washchart_State)WC_PARALLEL("outer", ROOT);
  for (int index = 0; index < REGIONS; index++) {
    int region = FIRST_INNER + 3 * index;
    states[region] = (washchart_State)WC_NESTED("region", OUTER, region + 1);
    states[region + 1] = (washchart_State)WC_SIMPLE("before", region);
    states[region + 2] = (washchart_State)WC_SIMPLE("after", region);
    transitions[FIRST_ADDED_ROW + index] =
        (washchart_Transition){WC_AFTER(region + 1, 500), WC_TO(region + 2)};
  }
  run_through_every_call((Chart){
    .state_count = FIRST_INNER + 3 * REGIONS,
    .transition_count = FIRST_ADDED_ROW + REGIONS,
    .active_inside_outer = 2 * REGIONS,
    .adding_time_to_last_row = washchart_Status_not_active,
  });
}

// Each row has its own event, which is `stride` further round than the last.
static void test_many_events_load_quickly(int64_t stride) {
  states[OUTER] = (washchart_State)WC_SIMPLE("outer", ROOT);
  for (int index = 0; index < EVENTS; index++) {
    int64_t event = RESUME + 1 + index * stride % EVENTS;
    transitions[FIRST_ADDED_ROW + index] =
        (washchart_Transition){WC_ON(OUTER, event), WC_TO(PAUSED)};
  }

  clock_t began = clock();
  run_through_every_call((Chart){
    .state_count = FIRST_INNER,
    .transition_count = FIRST_ADDED_ROW + EVENTS,
    .active_inside_outer = 0,
    .adding_time_to_last_row = washchart_Status_not_timed,
  });
  CHECK(clock() - began < CLOCKS_PER_SEC / 2);
}

int main(void) {
  test_deep();
  test_deep_with_a_timer_at_every_level();
  test_wide();
  test_many_events_load_quickly(1);
  test_many_events_load_quickly(EVENTS - 1);
  test_many_events_load_quickly(61803);
}
