// What the firmware is told about a table that can't be run.

// The kind of mistake, for code to test. A Fault's message explains it to a person.
pub type Problem =
  // These are in the table of states.
  | no_states
  | unnamed_state
  | bad_parent
  | out_of_order
  | wrong_kind
  | bad_initial
  // These are in the table of transitions.
  | bad_source
  | bad_delay
  | bad_target
  | crosses_regions
  | hidden_transition
  // This may be in either table.
  | unknown_constant
  // This is in the table of transitions. New ones go last, so the others keep their numbers.
  | no_trigger

// The first mistake that was found. `row` counts from 0, in the table that the message names.
pub data Fault { problem: Problem, row: Int, message: Text }

Fault is Shown {
  fn text(self) -> Text { @message }
}
