// The ways that a command can fail, each with its exit code and the shape of its message.
import cli
import io

pub table Trouble | exit_code: u8 {
  bad_input       | 1
  bad_usage       | 2
  unreadable      | 2
  unwritable      | 3
}

pub type Failure { pub readonly trouble: Trouble, pub readonly message: Text }

// The file's contents are at fault.
pub fn bad_input(file: cli.File, reason: Str) -> Failure { about(file, :bad_input, reason) }

// The inputs are at fault together, and no one of them is.
pub fn bad_inputs(message: Str) -> Failure { Failure { trouble: :bad_input, message } }

pub fn bad_usage(message: Str) -> Failure { Failure { trouble: :bad_usage, message } }

// The command line shouldn't have named this file.
pub fn wrong_file(file: cli.File, reason: Str) -> Failure { about(file, :bad_usage, reason) }

pub fn unreadable(error: io.Error) -> Failure { from_error(:unreadable, error) }
pub fn unwritable(error: io.Error) -> Failure { from_error(:unwritable, error) }
pub fn not_saved(folder: cli.File, reason: Str) -> Failure { about(folder, :unwritable, reason) }

fn about(file: cli.File, trouble: Trouble, reason: Str) -> Failure {
  Failure { trouble, message: "{file.text()}: {reason}" }
}

fn from_error(trouble: Trouble, error: io.Error) -> Failure {
  Failure { trouble, message: "{error.unquoted()}" }
}
