// Puts every value in every byte of a chart's tables. Whatever they hold, the library has to
// explain them or run them safely, and must never end the process.
#include <string.h>
#include "check.h"
#include "washchart_rows.h"

enum { ROOT, WASH, DRUM, HEATER, PAUSED };
enum { PAUSE, RESUME };
enum { MAX_STEPS = 8 };

static washchart_State states[] = {
  [ROOT] = WC_NESTED("root", ROOT, WASH),
  [WASH] = WC_PARALLEL("wash", ROOT),
  [DRUM] = WC_SIMPLE("drum", WASH),
  [HEATER] = WC_SIMPLE("heater", WASH),
  [PAUSED] = WC_SIMPLE("paused", ROOT),
};

static washchart_Transition transitions[] = {
  {WC_ON(WASH, PAUSE), WC_TO(PAUSED)},
  {WC_ON(PAUSED, RESUME), WC_TO_DEEP_HISTORY(WASH), .guard = 1},
  {WC_AFTER(HEATER, 5), WC_STAY, .action = 1},
};

static int active_count, refused_count, run_count;

#pragma GCC diagnostic ignored "-Wunused-parameter"
void washchart_Firmware_on_entry(washchart_Machine *machine, int64_t state) { active_count++; }
void washchart_Firmware_on_exit(washchart_Machine *machine, int64_t state) { active_count--; }
bool washchart_Firmware_check_guard(washchart_Machine *machine, int64_t guard) { return true; }
void washchart_Firmware_run_action(washchart_Machine *machine, int64_t action) {}

static bool names_row(const washchart_Fault *fault, const char *table) {
  char start[40];
  size_t size = snprintf(start, sizeof start, "%s %d ", table, (int)fault->row);
  return fault->message.size > size && memcmp(fault->message.data, start, size) == 0;
}

static void load_and_run(void) {
  washchart_MachineOrFault made =
      washchart_Machine_new(WC_STATES(states), WC_TRANSITIONS(transitions), MAX_STEPS, NULL);
  if (made.kind == washchart_MachineOrFault_failed) {
    CHECK(names_row(&made.failed, "state") || names_row(&made.failed, "transition"));
    washchart_drop_Fault(&made.failed);
    refused_count++;
    return;
  }

  washchart_Machine_start(&made.ok);
  for (int event = PAUSE; event <= RESUME; event++) {
    washchart_Machine_advance(&made.ok, 10);
    washchart_Machine_send(&made.ok, event);
  }
  washchart_Machine_stop(&made.ok);
  CHECK(active_count == 0);
  washchart_drop_Machine(&made.ok);
  run_count++;
}

static void damage(void *first, void *end) {
  for (uint8_t *byte = first; byte != end; byte++) {
    uint8_t original = *byte;
    for (int value = 0; value <= UINT8_MAX; value++) {
      *byte = value;
      load_and_run();
    }
    *byte = original;
  }
}

int main(void) {
  // A name comes first, and is left alone, since C has to pass a true pointer and size.
  for (int state = ROOT; state <= PAUSED; state++) {
    damage(&states[state].name + 1, &states[state] + 1);
  }
  damage(transitions, &transitions + 1);
  CHECK(refused_count > 0 && run_count > 0);
}
