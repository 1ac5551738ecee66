// The ways that a run can fail, and their exit codes.
pub table Exit | code: u8 {
  shortfall    | 1
  bad_input    | 2
  unfinished   | 3
}

pub data Failure { exit: Exit, message: Text }

// The run went to its end, but some cards have no portrait.
pub fn shortfall(message: Str) -> Failure { Failure { exit: :shortfall, message } }

// The run was refused, and has changed nothing.
pub fn bad_input(message: Str) -> Failure { Failure { exit: :bad_input, message } }

pub fn unfinished(reason: Str) -> Failure {
  Failure { exit: :unfinished, message: "stopped before the work was done: {reason}" }
}
