// Why a run ends with no report, or only part of one.
import io
import system

pub table Cause    | exit_code: u8 {
  invalid_campaign | 1
  invalid_list     | 1
  bad_option       | 2
  unreadable_input | 2
  lost_output      | 3
}

pub data Failure { cause: Cause, message: Text }

pub fn Failure.new(cause: Cause, message: Str) -> Failure { Failure { cause, message } }

// Prints the message, and returns the exit code.
pub fn Failure.report(self) -> u8 {
  io.report(@cause.exit_code, "pledges: {system.unquoted_line(@message)}")
}
