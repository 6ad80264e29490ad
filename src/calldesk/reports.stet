// The exit codes, and how a problem is reported on standard error.
import io
import system

pub const exit_refused: u8 = 1
pub const exit_bad_input: u8 = 2
pub const exit_unwritten: u8 = 3

pub fn report(exit_code: u8, message: Str) -> u8 {
  io.report(exit_code, "calldesk: {system.unquoted_line(message)}")
}
