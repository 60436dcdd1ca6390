// Stops a command just before one of its file operations, to kill it or to act meanwhile.
import sim
import server/scenarios { kill, read_file, run_command }
import ./commands { uncross }
import ./farm_disk { access_of }

// More file operations than apply makes for one of the sample farms' exchanges.
pub const most_operations = 520

// Runs a command, and does something else just before its file operation with this number. Returns
// the command's exit code, or none if it had ended by then.
fn interrupt_at(operation: Int, arguments: Str, interrupt: concurrent fn()) -> Int? {
  (result, done) = sim.pause_at_file_operation(
    operation,
    1m,
    () => run_command("farm {arguments}"),
    _ => {
      interrupt()
      true
    },
  )

  if done is none { none } else { result.exit_code }
}

pub fn kill_at(operation: Int, arguments: Str) {
  _ = interrupt_at(operation, arguments, () => kill())
}

// Like `interrupt_at` for apply, but each of its operations is tried, in a run of the test.
pub fn apply_interrupted_by(interrupt: concurrent fn(), most: Int = most_operations) -> Int? {
  operation = each(1..=most)
  exit_code = try interrupt_at(operation, "apply", () => interrupt())
  expect operation < most  // So no operation was left out.
  exit_code
}

// Leaves an exchange that has only just been committed.
pub fn kill_apply_once_committed(apply: Str = "apply") {
  for operation in 10..most_operations by 10 {
    kill_at(operation, apply)
    if read_file("farm/.uncross/exchange.json") is not none { return }
    _ = uncross("list")  // This discards the draft.
  }

  panic("no kill came between the commit and the end")
}

// Leaves April's exchange done with A's file, and yet to replace B's.
pub fn kill_apply_between_files() {
  kill_apply_once_committed()
  for operation in 1..most_operations {
    kill_at(operation, "list")
    if access_of("A/.2026-04.uncross-old0") is none { break }
  }

  expect read_file("farm/B/.2026-04.uncross-new") is not none
}
