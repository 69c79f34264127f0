// Why a command failed, and the exit code that says so.
import cli
import io

pub table Trouble | exit_code: u8 {
  bad_input       | 1
  cannot_start    | 2
  write_failed    | 3
}

pub data Failure { trouble: Trouble, message: Text }

pub fn bad_line(file: cli.File, line_number: Int, message: Str) -> Failure {
  Failure { trouble: :bad_input, message: "{file.text()}:{line_number}: {message}" }
}

pub fn not_saved(error: io.Error) -> Failure {
  Failure { trouble: :write_failed, message: "couldn't save: {error.unquoted()}" }
}

pub fn not_printed(error: io.Error) -> Failure {
  Failure { trouble: :write_failed, message: "the output is incomplete: {error.unquoted()}" }
}
