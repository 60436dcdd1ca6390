import io
import system

// Why a command, or a part of one, couldn't be done, in words for the technician.
pub data Problem { message: Text }

pub Problem is Shown {
  fn text(self) -> Text { @message }
}

// Prints the message on standard error, and returns the exit code for a problem.
pub fn report(message: Str) -> u8 { io.report(1, "uncross: {system.unquoted_line(message)}") }
