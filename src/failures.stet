// What stops a run, and how that or a warning is printed.
import system

pub data Failure { exit_code: u8, message: Text }

pub fn bad_log(path: Path, problem: Str) -> Failure {
  Failure { exit_code: 1, message: "{path.display()}: {problem}" }
}

// A wrong option, or a file that can't be read or written.
pub fn bad_command(message: Str) -> Failure { Failure { exit_code: 2, message } }

pub fn print_problem(message: Str) { Log.line("forcecurve: {system.unquoted_line(message)}") }
