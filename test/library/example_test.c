// Runs README.md's first example, with rows added to its table. test/hosts.sh extracts example.c.
#include <stdarg.h>
#include <string.h>
#include "check.h"
#include "machines.h"

static char printed[200];
static washchart_TransitionSlice rows_for_main;

static void print(const char *format, ...) {
  size_t size = strlen(printed);
  va_list arguments;
  va_start(arguments, format);
  vsnprintf(printed + size, sizeof printed - size, format, arguments);
  va_end(arguments);
}

// The example writes to `printed`, and its main loads `rows_for_main` in place of its own table.
#define main example_main
#define puts(line) print("%s\n", line)
#define fprintf(stream, ...) print(__VA_ARGS__)
#define washchart_Machine_new(states, transitions, ...) \
  washchart_Machine_new(states, rows_for_main, __VA_ARGS__)
#pragma GCC diagnostic push
#pragma GCC diagnostic ignored "-Wreturn-type"  // Only a real main may end with no return.
#pragma GCC diagnostic ignored "-Wunused-parameter"
#include "example.c"
#pragma GCC diagnostic pop
#undef main
#undef puts
#undef fprintf
#undef washchart_Machine_new

enum { WASH_TIMER = 2, FIRST_ADDED_ROW };

// The example's three transitions, and then these.
#define WITH_ROWS(...) \
  WC_TRANSITIONS(      \
      ((washchart_Transition[]){transitions[0], transitions[1], transitions[2], __VA_ARGS__}))

#define WASH_AGAIN_ON(event) {WC_ON(DONE, event), WC_TO(WASH)}

static const char *run_the_example(washchart_TransitionSlice rows) {
  printed[0] = '\0';
  rows_for_main = rows;
  example_main();
  return printed;
}

static bool runs_as_usual(washchart_TransitionSlice rows) {
  return strcmp(run_the_example(rows), "heater on\nheater off\nheater on\nheater off\nbeep\n") == 0;
}

static bool is_refused(washchart_TransitionSlice rows, const char *start_of_message) {
  return strncmp(run_the_example(rows), start_of_message, strlen(start_of_message)) == 0;
}

// Returns a machine that's 4 minutes into its wash.
static washchart_Machine washing(washchart_TransitionSlice rows) {
  washchart_Machine machine = new_machine(WC_STATES(states), rows, MAX_STEPS, NULL);
  CHECK(washchart_Machine_start(&machine) == washchart_Status_ok);
  CHECK(washchart_Machine_advance(&machine, 4 * MINUTE) == washchart_Status_ok);
  return machine;
}

static void expect_wash_to_end_after(washchart_Machine *machine, int64_t ms) {
  washchart_Machine_advance(machine, ms - 1);
  CHECK(washchart_Machine_is_active(machine, WASH));
  washchart_Machine_advance(machine, 1);
  CHECK(washchart_Machine_is_active(machine, DONE));
}

// A Map would only ask for random bytes once it had more than eight entries.
static void test_a_longer_table_needs_no_random_bytes(void) {
  CHECK(runs_as_usual(WITH_ROWS(WASH_AGAIN_ON(10), WASH_AGAIN_ON(11), WASH_AGAIN_ON(12),
                                WASH_AGAIN_ON(13), WASH_AGAIN_ON(14), WASH_AGAIN_ON(15))));
  CHECK(is_refused(WITH_ROWS(WASH_AGAIN_ON(10), WASH_AGAIN_ON(11), WASH_AGAIN_ON(12),
                             WASH_AGAIN_ON(13), WASH_AGAIN_ON(14), WASH_AGAIN_ON(15),
                             WASH_AGAIN_ON(15)),
                   "transition 9 from state 5 \"done\" is hidden by transition 8,"));
}

static void test_the_first_hidden_row_is_the_one_thats_refused(void) {
  CHECK(is_refused(
      WITH_ROWS(WASH_AGAIN_ON(9), WASH_AGAIN_ON(-1), WASH_AGAIN_ON(9), WASH_AGAIN_ON(-1)),
      "transition 5 from state 5 \"done\" is hidden by transition 3,"));
}

static void test_a_row_with_no_trigger_is_refused(void) {
  CHECK(is_refused(WITH_ROWS({WC_TO(DONE)}), "transition 3 has no trigger"));
  CHECK(is_refused(WITH_ROWS({.source = WASH, WC_TO(DONE)}), "transition 3 has no trigger"));
}

static void test_event_0_on_the_root_is_a_trigger(void) {
  washchart_TransitionSlice rows = WITH_ROWS({WC_ON(WASHER, PAUSE), WC_TO(DONE)});
  CHECK(runs_as_usual(rows));

  washchart_Machine machine = new_machine(WC_STATES(states), rows, MAX_STEPS, NULL);
  washchart_Machine_start(&machine);
  washchart_Machine_send(&machine, PAUSE);
  CHECK(washchart_Machine_is_active(&machine, PAUSED));
  washchart_Machine_send(&machine, PAUSE);
  CHECK(washchart_Machine_is_active(&machine, DONE));
  washchart_drop_Machine(&machine);
}

static void test_an_event_is_never_taken_for_a_delay_with_the_same_number(void) {
  washchart_TransitionSlice rows = WITH_ROWS({WC_ON(WASH, 10 * MINUTE), WC_TO(PAUSED)});
  washchart_Machine saved = washing(rows);
  CHECK(washchart_Machine_add_time(&saved, FIRST_ADDED_ROW, MINUTE) == washchart_Status_not_timed);
  CHECK(washchart_Machine_add_time(&saved, WASH_TIMER, MINUTE) == washchart_Status_ok);

  uint8_t bytes[96];
  CHECK(washchart_Machine_snapshot_size(&saved) == sizeof bytes);
  washchart_MutableBytes buffer = {bytes, sizeof bytes};
  CHECK(washchart_Machine_save(&saved, buffer) == washchart_Status_ok);
  washchart_drop_Machine(&saved);

  washchart_Machine machine = new_machine(WC_STATES(states), rows, MAX_STEPS, NULL);
  washchart_Bytes snapshot = {bytes, sizeof bytes};
  CHECK(washchart_Machine_restore(&machine, snapshot) == washchart_Status_ok);
  expect_wash_to_end_after(&machine, 7 * MINUTE);
  washchart_drop_Machine(&machine);
}

enum { GIVE_UP = RESUME + 1, NEXT_LOAD };

// A wash with 11 minutes left is given up, and `next_load` then enters it again.
static void expect_the_next_load_to_take(washchart_Transition next_load, int64_t ms) {
  washchart_Machine machine = washing(WITH_ROWS({WC_ON(PAUSED, GIVE_UP), WC_TO(DONE)}, next_load));
  CHECK(washchart_Machine_add_time(&machine, WASH_TIMER, 5 * MINUTE) == washchart_Status_ok);
  CHECK(washchart_Machine_send(&machine, PAUSE) == washchart_Status_ok);
  CHECK(washchart_Machine_send(&machine, GIVE_UP) == washchart_Status_ok);
  CHECK(washchart_Machine_send(&machine, NEXT_LOAD) == washchart_Status_ok);
  expect_wash_to_end_after(&machine, ms);
  washchart_drop_Machine(&machine);
}

static void test_only_history_gives_a_new_load_the_last_ones_time(void) {
  washchart_Transition through_history = {WC_ON(DONE, NEXT_LOAD), WC_TO_DEEP_HISTORY(WASH)};
  washchart_Transition afresh = {WC_ON(DONE, NEXT_LOAD), WC_TO(WASH)};
  expect_the_next_load_to_take(through_history, 11 * MINUTE);
  expect_the_next_load_to_take(afresh, 10 * MINUTE);
}

static void test_dropping_a_running_machine_makes_no_callback(void) {
  printed[0] = '\0';
  washchart_Machine machine = washing(WC_TRANSITIONS(transitions));
  washchart_drop_Machine(&machine);
  CHECK(strcmp(printed, "heater on\n") == 0);
}

// It was saved 4 minutes into the wash, by a version whose trigger_ constants were 0 and 1.
static void test_an_old_snapshot_is_restored(void) {
  static const uint8_t old[88] = {
    88, [8] = 0xe5, 0x13, 0x37, 0xa3, 1, [76] = 0x40, 0x7e, 0x05, [84] = 0xa1, 0x53, 0x97, 0xa2,
  };
  washchart_Machine machine =
      new_machine(WC_STATES(states), WC_TRANSITIONS(transitions), MAX_STEPS, NULL);
  washchart_Bytes snapshot = {old, sizeof old};
  CHECK(washchart_Machine_restore(&machine, snapshot) == washchart_Status_ok);
  expect_wash_to_end_after(&machine, 6 * MINUTE);
  washchart_drop_Machine(&machine);
}

int main(void) {
  test_a_longer_table_needs_no_random_bytes();
  test_the_first_hidden_row_is_the_one_thats_refused();
  test_a_row_with_no_trigger_is_refused();
  test_event_0_on_the_root_is_a_trigger();
  test_an_event_is_never_taken_for_a_delay_with_the_same_number();
  test_only_history_gives_a_new_load_the_last_ones_time();
  test_dropping_a_running_machine_makes_no_callback();
  test_an_old_snapshot_is_restored();
}
