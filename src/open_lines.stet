// Looks after a last line that may be half written, in a file that an exchange doesn't replace.
//
// A file that only trades equal readings keeps its bytes, so it holds up nothing. But its new
// record covers that line, and may say that it has traded places with an equal one. If the logger
// carries the line on, that one trade is taken back, which changes no file. The whole line is then
// the sensor's newest reading, and the next exchange moves it.
import time { YearMonth }
import ./arrangement { Arrangement }
import ./exchange { Rewrite }
import ./monthly
import ./problem { Problem }
import ./seal { Seal }

// Marks the open lines in a group's records after these rewrites. `applied` has those from before.
pub fn mark(edit records_after: Arrangement, rewrites: [Rewrite], applied: Arrangement) {
  for rewrite in rewrites {
    last_break = rewrite.after.find_last_where(byte => byte is '\r' | '\n') else continue
    start = last_break + 1
    if start == rewrite.after.size or Seal.of(rewrite.after) != rewrite.before { continue }

    // With --assume-closed, an earlier exchange may have put another line last.
    if applied.takes_as_complete(rewrite.row, rewrite.before) { continue }
    records_after.mark_open_line(rewrite.row, rewrite.after[..start])
  }
}

// Refuses a group whose open lines couldn't safely be taken back. A file that has just its own
// readings is never rewritten. So if that left them in another order than they were logged in, its
// original couldn't be restored.
pub fn check_can_be_taken_back(records_after: Arrangement, month: YearMonth) {
  rows = records_after.rows_with_open_lines()
  if rows.is_empty() { return }
  var taken_back = copy records_after
  for row in rows { taken_back.take_back_open_line(row) }
  if taken_back.has_reordered_file() { fail unended(monthly.file_name(rows[0], month)) }
}

pub fn unended(name: Str) -> Problem {
  advice = "try again later, or pass --assume-closed if that line is complete"
  Problem { message: "{name} doesn't end its last line; {advice}" }
}

// Brings the records up to date with any open line that has since been ended or carried on. Returns
// whether there was one. `read` returns a row's file.
pub fn settle(edit applied: Arrangement, read: fn(Str) -> List<u8>?) -> Bool {
  var has_changed = false
  for row in applied.rows_with_open_lines() {
    contents = read(row) else continue
    if applied.settle_open_line(row, contents) { has_changed = true }
  }

  has_changed
}
