// Shorthand for writing a chart's tables. Include this in place of washchart.h.
#ifndef WASHCHART_ROWS_H
#define WASHCHART_ROWS_H

#include "washchart.h"

// Rows of the table of states. A name has to be a string literal.
#define WC_SIMPLE(name, parent) WC_STATE_(name, washchart_kind_simple, parent, 0)
#define WC_NESTED(name, parent, initial) WC_STATE_(name, washchart_kind_nested, parent, initial)
#define WC_PARALLEL(name, parent) WC_STATE_(name, washchart_kind_parallel, parent, 0)

#define WC_STATE_(name_, kind_, parent_, initial_)                        \
  {.name = {(const uint8_t *)"" name_, sizeof(name_) - 1}, .kind = kind_, \
   .parent = (parent_), .initial = (initial_)}

// Fields for a row of the table of transitions, as in {WC_ON(IDLE, START), WC_TO(FILL)}. A row has
// one from each group, and may add `.guard` and `.action`.
#define WC_ON(state, event) \
  .source = (state), .trigger = {.kind = washchart_trigger_event, .number = (event)}
#define WC_AFTER(state, ms) \
  .source = (state), .trigger = {.kind = washchart_trigger_after_ms, .number = (ms)}

#define WC_TO(state) .target = (state), .move = washchart_move_fresh
#define WC_TO_SHALLOW_HISTORY(state) .target = (state), .move = washchart_move_shallow_history
#define WC_TO_DEEP_HISTORY(state) .target = (state), .move = washchart_move_deep_history
#define WC_STAY .move = washchart_move_stay

// A whole table, as washchart_Machine_new takes it. These only compile with the array itself. Give
// a pointer its count instead, as in (washchart_TransitionSlice){rows, count}.
#define WC_STATES(array) ((washchart_StateSlice){array, WC_COUNT_(washchart_State, array)})
#define WC_TRANSITIONS(array) \
  ((washchart_TransitionSlice){array, WC_COUNT_(washchart_Transition, array)})

#define WC_COUNT_(Row, array) \
  (sizeof(array) / sizeof(Row) * WC_MUST_BE_AN_ARRAY_OF_ROWS_AND_NOT_A_POINTER_(Row, array))

// This is 1, or else an error that shows its name, whichever warnings are on.
#ifdef __cplusplus
extern "C++" {
template <typename Row, size_t count> char wc_array_of_(const Row (&)[count]);
}
#define WC_MUST_BE_AN_ARRAY_OF_ROWS_AND_NOT_A_POINTER_(Row, array) sizeof(wc_array_of_<Row>(array))
#else
#define WC_MUST_BE_AN_ARRAY_OF_ROWS_AND_NOT_A_POINTER_(Row, array) \
  sizeof(char[__builtin_types_compatible_p(__typeof__(array), Row[]) ? 1 : -1])
#endif

#endif
