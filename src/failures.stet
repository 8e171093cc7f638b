// The ways in which a run can fail, and what the user is told.
import ./problems { InvalidBook }

pub table Cause | exit_code: u8 {
  no_sample     | 1
  bad_input     | 2
  lost_output   | 3
}

pub data Failure { cause: Cause, messages: List<Text> }

pub fn failure(cause: Cause, message: Str) -> Failure { Failure { cause, messages: [message] } }

pub fn refusal(book_name: Str, text: [u8], invalid: InvalidBook) -> Failure {
  failure(:bad_input, invalid.describe(book_name, text))
}
