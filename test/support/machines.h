// Makes machines for the C tests.
#ifndef MACHINES_H
#define MACHINES_H

#include "check.h"
#include "washchart_rows.h"

// Like washchart_Machine_new, but the test fails if the tables are refused.
static inline washchart_Machine new_machine(washchart_StateSlice states,
                                            washchart_TransitionSlice transitions,
                                            uint32_t max_steps, void *context) {
  washchart_MachineOrFault made = washchart_Machine_new(states, transitions, max_steps, context);
  if (made.kind == washchart_MachineOrFault_failed) {
    fprintf(stderr, "%.*s\n", (int)made.failed.message.size, made.failed.message.data);
  }
  CHECK(made.kind == washchart_MachineOrFault_ok);
  return made.ok;
}

#endif
