import system

// Why a command, or a part of one, couldn't be done, in words for the technician.
pub data Problem { message: Text }

pub Problem is Shown {
  fn text(self) -> Text { @message }
}

// Prints the message on standard error.
pub fn warn(message: Str) { Log.line("uncross: {system.unquoted_line(message)}") }
