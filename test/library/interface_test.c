// Tests what only a caller in C can show: that tables, callbacks and faults cross the boundary.
#include <string.h>
#include "check.h"
#include "machines.h"

enum { ROOT, WASH, DRUM, HEATER, DRAIN };
enum { NEXT = 1, AGAIN };
enum { IS_CLEAN = 7, BEEP };
enum { MAX_STEPS = 10 };

static const washchart_State states[] = {
  [ROOT] = WC_NESTED("root", ROOT, WASH),
  [WASH] = WC_PARALLEL("wash", ROOT),
  [DRUM] = WC_SIMPLE("drum", WASH),
  [HEATER] = WC_SIMPLE("heater", WASH),
  [DRAIN] = WC_SIMPLE("drain", ROOT),
};

static const washchart_Transition transitions[] = {
  {WC_ON(WASH, NEXT), WC_TO(DRAIN), .guard = IS_CLEAN, .action = BEEP},
  {WC_ON(DRAIN, AGAIN), WC_TO(WASH)},
  {WC_AFTER(HEATER, 500), WC_STAY, .action = BEEP},
};

// Each machine's context, in which the callbacks write "+2" for an entry, "-2" for an exit, "?7"
// for a guard and "!8" for an action.
typedef struct {
  char story[200];
  bool is_clean;
  bool action_sends_again;
} Recorder;

static void note(washchart_Machine *machine, char sign, int64_t number) {
  Recorder *recorder = washchart_Machine_context(machine);
  size_t size = strlen(recorder->story);
  snprintf(recorder->story + size, sizeof recorder->story - size, "%c%d", sign, (int)number);
}

// Returns whether these are the callbacks that were made since it was last asked.
static bool saw(Recorder *recorder, const char *story) {
  bool is_same = strcmp(recorder->story, story) == 0;
  if (!is_same) fprintf(stderr, "the callbacks were %s\n", recorder->story);
  recorder->story[0] = '\0';
  return is_same;
}

void washchart_Firmware_on_entry(washchart_Machine *machine, int64_t state) {
  CHECK(washchart_Machine_is_active(machine, state));
  CHECK(washchart_Machine_stop(machine) == washchart_Status_in_callback);
  note(machine, '+', state);
}

void washchart_Firmware_on_exit(washchart_Machine *machine, int64_t state) {
  note(machine, '-', state);
}

bool washchart_Firmware_check_guard(washchart_Machine *machine, int64_t guard) {
  Recorder *recorder = washchart_Machine_context(machine);
  note(machine, '?', guard);
  return recorder->is_clean;
}

void washchart_Firmware_run_action(washchart_Machine *machine, int64_t action) {
  Recorder *recorder = washchart_Machine_context(machine);
  note(machine, '!', action);
  if (recorder->action_sends_again) {
    CHECK(washchart_Machine_send(machine, AGAIN) == washchart_Status_queued);
  }
}

static washchart_Machine recorded_machine(Recorder *recorder) {
  return new_machine(WC_STATES(states), WC_TRANSITIONS(transitions), MAX_STEPS, recorder);
}

static void test_two_machines_keep_apart(void) {
  Recorder first_recorder = {0}, second_recorder = {0};
  washchart_Machine first = recorded_machine(&first_recorder);
  washchart_Machine second = recorded_machine(&second_recorder);

  CHECK(washchart_Machine_start(&first) == washchart_Status_ok);
  CHECK(saw(&first_recorder, "+0+1+2+3") && saw(&second_recorder, ""));
  CHECK(washchart_Machine_is_active(&first, HEATER));
  CHECK(!washchart_Machine_is_active(&second, HEATER));
  CHECK(washchart_Machine_stop(&second) == washchart_Status_not_running);
  CHECK(washchart_Machine_stop(&first) == washchart_Status_ok);
  CHECK(saw(&first_recorder, "-3-2-1-0") && saw(&second_recorder, ""));

  washchart_drop_Machine(&first);
  washchart_drop_Machine(&second);
}

static void test_a_guard_decides(void) {
  Recorder recorder = {0};
  washchart_Machine machine = recorded_machine(&recorder);
  washchart_Machine_start(&machine);

  CHECK(washchart_Machine_send(&machine, NEXT) == washchart_Status_ignored);
  CHECK(saw(&recorder, "+0+1+2+3?7"));
  recorder.is_clean = true;
  CHECK(washchart_Machine_send(&machine, NEXT) == washchart_Status_ok);
  CHECK(saw(&recorder, "?7-3-2-1!8+4"));
  washchart_drop_Machine(&machine);
}

static void test_an_event_from_a_callback_waits(void) {
  Recorder recorder = {.is_clean = true, .action_sends_again = true};
  washchart_Machine machine = recorded_machine(&recorder);
  washchart_Machine_start(&machine);
  CHECK(saw(&recorder, "+0+1+2+3"));

  CHECK(washchart_Machine_send(&machine, NEXT) == washchart_Status_ok);
  CHECK(saw(&recorder, "?7-3-2-1!8+4" "-4+1+2+3"));
  washchart_drop_Machine(&machine);
}

static void test_time_passes(void) {
  Recorder recorder = {0};
  washchart_Machine machine = recorded_machine(&recorder);
  washchart_Machine_start(&machine);

  CHECK(washchart_Machine_advance(&machine, -1) == washchart_Status_negative_time);
  CHECK(washchart_Machine_advance(&machine, 1499) == washchart_Status_ok);
  CHECK(saw(&recorder, "+0+1+2+3!8!8"));
  washchart_drop_Machine(&machine);
}

static void expect_fault(washchart_StateSlice state_rows, washchart_TransitionSlice transition_rows,
                         washchart_Problem problem, int64_t row, const char *message) {
  washchart_MachineOrFault made =
      washchart_Machine_new(state_rows, transition_rows, MAX_STEPS, NULL);
  CHECK(made.kind == washchart_MachineOrFault_failed);
  CHECK(made.failed.problem == problem && made.failed.row == row);
  CHECK(made.failed.message.size == strlen(message));
  CHECK(memcmp(made.failed.message.data, message, strlen(message)) == 0);
  washchart_drop_Fault(&made.failed);
}

static void test_a_row_that_was_left_out_is_explained(void) {
  static const washchart_State gapped[] = {
    [ROOT] = WC_NESTED("root", ROOT, DRUM),
    [DRUM] = WC_SIMPLE("drum", ROOT),
  };
  expect_fault(WC_STATES(gapped), WC_TRANSITIONS(transitions), washchart_Problem_unnamed_state,
               WASH, "state 1 has no name. Was its row left out of the table?");
}

static void test_an_unknown_constant_is_explained(void) {
  const washchart_Problem unknown = washchart_Problem_unknown_constant;
  washchart_State odd_states[] = {WC_NESTED("root", ROOT, WASH), WC_SIMPLE("wash", ROOT)};
  odd_states[WASH].kind = 3;
  expect_fault(WC_STATES(odd_states), (washchart_TransitionSlice){NULL, 0}, unknown, WASH,
               "state 1 \"wash\" has kind 3, which isn't simple, nested or parallel");

  washchart_Transition odd[] = {transitions[0], transitions[1]};
  odd[1].move = 4;
  expect_fault(WC_STATES(states), WC_TRANSITIONS(odd), unknown, 1,
               "transition 1 has move 4, which isn't fresh, shallow_history, deep_history or stay");

  // This is what a row reads as in flash memory that has been erased.
  memset(&odd[1], 0xff, sizeof odd[1]);
  expect_fault(WC_STATES(states), WC_TRANSITIONS(odd), unknown, 1,
               "transition 1 has a trigger of kind 255, which isn't event or after_ms");
}

int main(void) {
  test_two_machines_keep_apart();
  test_a_guard_decides();
  test_an_event_from_a_callback_waits();
  test_time_passes();
  test_a_row_that_was_left_out_is_explained();
  test_an_unknown_constant_is_explained();
}
