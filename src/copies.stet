// Notices an original that has been copied back over its corrected file.
//
// A corrected file can be just the start of its original. The seal then accepts a copy, and would
// take the readings that had left for new ones. The original is worked out from the files that hold
// its readings, so this needs nothing in the record.
import time { YearMonth }
import ./arrangement { Arrangement, Record, RowFile }
import ./monthly
import ./problem { Problem }
import ./seal { Seal }

// What a copy begins with: the original, through the first reading that the corrected file lacks.
pub data Telltale { start: Seal, line_number: Int }

pub fn Telltale.check(self, name: Str, contents: [u8]) {
  if @start.added_in(contents) is not none {
    advice = "remove the repeated lines, which start there"
    fail Problem { message: "{name}, line {@line_number}: the original was copied back; {advice}" }
  }
}

// For each sensor, the rows whose records give them any of its readings, and its own row.
pub type Holders = Map<Text, List<Text>>

pub fn holders_in(applied: Arrangement) -> Holders {
  var holders = Holders()
  for row, _ in applied.records {
    for sensor in applied.sensors_in(row) { holders.get_or_insert(sensor, []).push(row) }
  }

  holders
}

// Returns the telltales of a whole group's files, by row.
pub fn telltales(applied: Arrangement, files: Map<Text, RowFile>) -> Map<Text, Telltale> {
  holders = holders_in(applied)
  Map.of_pairs(files.filter_map((row, file) => {
    (copy row, try telltale(file, applied, try holders.get(row), files))
  }))
}

// Returns none if no copy could pass for this file with lines added. `files` has to include those
// of its sensor's `holders`.
fn telltale(
  file: RowFile,
  applied: Arrangement,
  holders: [Text],
  files: Map<Text, RowFile>,
) -> Telltale? {
  count = try shortened_count(try applied.records.get(file.row))
  var next: [u8]? = none
  for holder in holders {
    other = files.get(holder) else panic("a sensor's holders are in its group")
    for reading in other.readings {
      if reading.sensor != file.row or reading.position > count { continue }
      if reading.position == count {
        next = reading.line.text
      } else if reading.line.text != file.readings[reading.position].line.text {
        // Only the bytes count, since equal readings may have traded places.
        return none
      }
    }
  }

  var start = copy file.header
  for reading in file.readings[..count] { start.extend(reading.line.text) }
  start.extend(next else panic("a month's record places each reading that was logged"))
  Telltale { start: Seal.of(start), line_number: start.count(byte => byte == '\n') + 1 }
}

// Returns how many readings the file was written with, if its original had more.
fn shortened_count(record: Record) -> Int? {
  count = record.reading_count()
  if count < record.logged { count } else { none }
}

// Checks one file, which was traced from `contents`, without its group at hand. `read` returns
// another row's file, and is seldom needed.
pub fn check_alone<E>(
  file: RowFile,
  month: YearMonth,
  contents: [u8],
  applied: Arrangement,
  all_holders: Holders,
  read: fn(Str) -> List<u8>? fails E,
) {
  row = file.row
  record = applied.records.get(row) else return
  if shortened_count(record) is none { return }
  first_added = contents[record.seal.size..].words().first() else return

  // Searching the bytes is much quicker than tracing them, and rules out nearly every new reading.
  holders = all_holders.get(row) else panic("a row counts as holding its own readings")
  var held = Map<Text, List<u8>>(), is_repeated = false
  for holder in holders {
    known = applied.records.get(holder) else panic("every holder has a record")

    // A missing holder is refused when its own turn comes to be traced.
    bytes = if holder == row { copy contents } else { read(holder) else return }
    if bytes.first_items(known.seal.size).contains(first_added) { is_repeated = true }
    held[holder] = bytes
  }

  if not is_repeated { return }
  var files = Map<Text, RowFile>()
  for holder, bytes in held {
    files[holder] = applied.trace(holder, month, bytes) else panic("it has contents")
  }

  if telltale(file, applied, holders, files) is some(sign) {
    sign.check(monthly.file_name(row, month), contents)
  }
}
