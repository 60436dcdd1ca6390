// Commands on the farm, and what they print.
import server/scenarios { CommandResult, run_command }

pub const rotate = "correct --from 2026-04-15 A=B B=C C=A"
pub const swap_april = "correct --from 2026-04-15 A=B B=A"
pub const california = "zone America/Los_Angeles"
pub const in_california = "The farm's zone is America/Los_Angeles.\n"

pub const every_command: List<Text> = [
  "apply",
  "plan",
  "totals",
  "list",
  rotate,
  "amend 1",
  "withdraw --all",
  "report --from 2026-04-01 --until 2026-06-01",
  "zone",
  "zone Asia/Kolkata",
]

// Runs a command that has to succeed, and returns what it printed.
pub fn uncross(arguments: Str) -> Text {
  result = run_command("farm {arguments}")
  expect (result.exit_code, result.stderr) == (0, "")
  result.stdout
}

// Withdraws every correction, and moves the readings back.
pub fn undo_all(apply: Str = "apply") {
  _ = uncross("withdraw --all")
  _ = uncross(apply)
}

pub fn expect_refusal(arguments: Str, message: Str) {
  expect run_command("farm {arguments}")
    == CommandResult { exit_code: 1, stderr: "uncross: {message}\n" }
}

// Whether the command failed without printing totals, and its message has this name in it.
pub fn is_refusal_for(result: CommandResult, name: Str) -> Bool {
  result.exit_code == 1 and result.stderr.contains(name) and not result.stdout.contains("(farm)")
}

pub const csv_header = "from,until,row,readings,logged_wh,corrected_wh,change_wh\n"

// Returns a report's lines, without their times.
pub fn rows_of(csv: Str) -> List<Text> {
  csv.lines()[1..].map(line => line.split(',').list()[2..].join(","))
}

pub const april_left_out =
  "uncross: left out 2026-04: it was corrected, and its files are missing\n"

pub fn link_left_out(name: Str) -> Text {
  "uncross: left out {name}: it's a symbolic link, and links aren't followed\n"
}

pub const copied_back = "A/2026-04.csv, line 3: the original was copied back; remove the repeated lines, which start there"
