// Looks after a last line that may be half written, in a file that an exchange doesn't replace.
//
// A file that only trades equal readings keeps its bytes, so it holds up nothing. But its new
// record covers that line, and may say that it has traded places with an equal one. If the logger
// carries the line on, that one trade is taken back, which changes no file. The whole line is then
// the sensor's newest reading, and the next exchange moves it.
import ./arrangement { Arrangement, Record, Stretch }
import ./exchange { Exchange }
import ./monthly
import ./problem { Problem }
import ./seal { Seal }

// Returns the arrangement after an exchange, with its open lines noted. `earlier` is the one
// before.
pub fn noted(planned: Exchange, earlier: Arrangement) -> Arrangement {
  var applied = copy planned.applied
  for rewrite in planned.rewrites {
    last_break = rewrite.after.find_last_where(byte => byte is '\r' | '\n') else continue
    start = last_break + 1
    if start == rewrite.after.size or Seal.of(rewrite.after) != rewrite.before { continue }

    // With --assume-closed, an earlier exchange may have put another line last.
    if earlier.records.get(rewrite.row) is some(was) {
      if was.before_open_line is none and was.seal == rewrite.before { continue }
    }

    edit record = applied.records.get(rewrite.row) else continue
    record.before_open_line = Seal.of(rewrite.after[..start])
  }

  // A file that has just its own readings is never rewritten. So if taking a trade back left them
  // in another order than they were logged in, its original couldn't be restored.
  rows = open_rows(applied)
  if rows.is_empty() { return applied }
  var reopened = copy applied
  for row in rows { reopen(edit reopened, row) }
  if reopened.records.any((row, record) => has_just_its_own(row, record)) {
    fail unended(monthly.file_name(rows[0], planned.month))
  }

  applied
}

pub fn unended(name: Str) -> Problem {
  advice = "try again later, or pass --assume-closed if that line is complete"
  Problem { message: "{name} doesn't end its last line; {advice}" }
}

// Brings the records up to date with any open line that has since been ended or carried on. Returns
// whether there was one. `read` returns a row's file.
pub fn catch_up(edit applied: Arrangement, read: fn(Str) -> List<u8>?) -> Bool {
  var has_changed = false
  for row in open_rows(applied) {
    contents = read(row) else continue
    edit record = applied.records.get(row) else continue
    size = record.seal.size
    if contents.size <= size or Seal.of(contents[..size]) != record.seal { continue }
    has_changed = true
    if record.seal.added_in(contents) is none {
      reopen(edit applied, row)
    } else {
      record.before_open_line = none
    }
  }

  has_changed
}

fn open_rows(applied: Arrangement) -> List<Text> {
  applied.records.filter_map((row, record) => record.before_open_line.map(_ => copy row))
}

// Leaves the row's open line out of its record. The reading that the line stood for takes the place
// of the sensor's last, which is equal to it.
fn reopen(edit applied: Arrangement, row: Str) {
  // Reopening another row's line may have left this file as it was logged.
  edit record = applied.records.get(row) else return
  last = record.stretches.last() else panic("an open line is a reading")
  position = if last.is_reversed { last.first } else { last.first + last.count - 1 }
  stand_in = Stretch { sensor: last.sensor, first: position, count: 1 }
  record.stretches = replaced(record.stretches, stand_in, [])
  record.seal = record.before_open_line.take() else panic("the row has an open line")
  record.logged -= 1

  own = Stretch { sensor: row, first: record.logged, count: 1 }
  for _, edit other in applied.records {
    other.stretches = replaced(other.stretches, own, [stand_in])
  }

  applied.records.retain((holder, known) => not is_as_logged(holder, known))
}

// `gone` is a single reading.
fn replaced(stretches: [Stretch], gone: Stretch, by: [Stretch]) -> List<Stretch> {
  var result = List<Stretch>()
  for stretch in stretches {
    below = gone.first - stretch.first
    if stretch.sensor != gone.sensor or not 0 <= below < stretch.count {
      result.push(stretch)
      continue
    }

    lower = Stretch { ..stretch, count: below }
    upper = Stretch { ..stretch, first: gone.first + 1, count: stretch.count - below - 1 }
    var parts = [lower] + by + [upper]
    if stretch.is_reversed { parts.reverse() }
    result.extend(parts.filter(part => part.count > 0))
  }

  result
}

fn has_just_its_own(row: Str, record: Record) -> Bool {
  record.stretches.all(stretch => stretch.sensor == row)
    and record.stretches.sum(stretch => stretch.count) == record.logged
}

fn is_as_logged(row: Str, record: Record) -> Bool {
  has_just_its_own(row, record)
    and record.stretches.map(stretch => stretch.first).is_sorted()
    and record.stretches.all(stretch => stretch.count == 1 or not stretch.is_reversed)
}
