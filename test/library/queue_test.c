// Fills the queue from a callback, up to the room that it starts with and far beyond.
#include "allocations.h"
#include "check.h"
#include "machines.h"

enum { RESERVED = 64, MAX_STEPS = 1000000, EVENT_COUNT = 7 };

// Event n runs action n + 1.
static const washchart_State states[] = {WC_SIMPLE("root", 0)};
static washchart_Transition transitions[EVENT_COUNT];

static int64_t burst, sent, handled;

// The order has no short period, so events that are swapped, lost or repeated don't still match it.
static int64_t nth_event(int64_t n) { return n * n % 1000003 % EVENT_COUNT; }

#pragma GCC diagnostic ignored "-Wunused-parameter"
void washchart_Firmware_on_entry(washchart_Machine *machine, int64_t state) {
  for (sent = handled = 0; sent < burst; sent++) {
    CHECK(washchart_Machine_send(machine, nth_event(sent)) == washchart_Status_queued);
  }
  CHECK(handled == 0);
}

void washchart_Firmware_on_exit(washchart_Machine *machine, int64_t state) {}
bool washchart_Firmware_check_guard(washchart_Machine *machine, int64_t guard) { abort(); }

void washchart_Firmware_run_action(washchart_Machine *machine, int64_t action) {
  CHECK(handled < sent && action == nth_event(handled) + 1);
  handled++;
}

static void run_burst(washchart_Machine *machine, int64_t size) {
  burst = size;
  CHECK(washchart_Machine_start(machine) == washchart_Status_ok && handled == size);
  CHECK(washchart_Machine_stop(machine) == washchart_Status_ok);
}

int main(void) {
  count_allocations();
  for (int event = 0; event < EVENT_COUNT; event++) {
    transitions[event] = (washchart_Transition){WC_ON(0, event), WC_STAY, .action = event + 1};
  }

  washchart_Machine machine =
      new_machine(WC_STATES(states), WC_TRANSITIONS(transitions), MAX_STEPS, NULL);

  // Stopping mustn't give up the room that was reserved.
  size_t allocations_to_load = allocations;
  for (int size = 0; size <= RESERVED; size++) run_burst(&machine, size);
  CHECK(allocations == allocations_to_load);

  run_burst(&machine, RESERVED + 1);
  run_burst(&machine, MAX_STEPS);

  // A runaway drops the events that are still waiting, so the next start doesn't see them.
  burst = 2 * MAX_STEPS;
  CHECK(washchart_Machine_start(&machine) == washchart_Status_runaway && handled == MAX_STEPS + 1);
  run_burst(&machine, 1);
  washchart_drop_Machine(&machine);
}
