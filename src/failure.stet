// How a run can fail, with its messages and its exit code.
import system

pub table Trouble | exit_code: u8 {
  different_parts | 1
  lessons_refused | 1
  bad_input       | 2
  no_card         | 3
}

pub data Failure { trouble: Trouble, messages: List<Text> }

pub fn Failure.new(trouble: Trouble, message: Str) -> Failure {
  Failure { trouble, messages: [message] }
}

pub fn report(messages: [Text]) {
  for message in messages { Log.line("rebuild: {system.unquoted_line(message)}") }
}
