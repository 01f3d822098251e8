// What the firmware is told about a table that can't be run.

// The kind of mistake, for code to test. A Fault's message explains it to a person.
pub type Problem = no_states | unnamed_state | bad_parent | out_of_order | wrong_kind | bad_initial

// The first mistake that was found. `row` counts from 0, in the table that the message names.
pub data Fault { problem: Problem, row: Int, message: Text }

Fault is Shown {
  fn text(self) -> Text { @message }
}
