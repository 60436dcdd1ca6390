// The arrangement already applied: whose readings each monthly file holds.
//
// It's recorded for readings and not for times, because the loggers go on writing. Whatever is
// added to a file afterwards is from the file's own sensor, however late it comes.
import json { Json }
import time { YearMonth }
import ./monthly { Sheet }
import ./problem { Problem }
import ./readings { Reading }
import ./seal { Seal }

// `count` lines in a row, which were the sensor's readings from position `first` on.
pub data Stretch { sensor: Text, first: Size, count: Size }

// Describes a file as it was last written.
pub data Record {
  seal: Seal,
  stretches: List<Stretch>,
  logged: Size,      // how many readings its own sensor had logged, wherever they are now
  is_created: Bool,  // it was made to take another row's readings
}

// One month's records, by row. A file that's as its logger wrote it has none.
pub data Arrangement { records: Map<Text, Record> = Map() }

pub Arrangement is Json { is_saved = true }

// A monthly file, with each reading traced to its sensor.
pub data RowFile {
  row: Str,
  header: [u8],
  readings: List<Reading>,
  trailer: [u8],
  logged: Size,
  is_created: Bool,
}

// Returns none if the row has no file, and shouldn't have one.
pub fn Arrangement.trace(self, row: Str, month: YearMonth, contents: [u8]?) -> RowFile? {
  name = monthly.file_name(row, month)
  record = @records.get(row)
  bytes = contents else {
    if record is none { return none }
    fail Problem { message: "{name} was corrected, and is now missing; put it back" }
  }

  sheet = monthly.parse(bytes, month) catch damage {
    fail Problem { message: "{name}, line {damage.line_number}: {damage.flaw.message}" }
  }

  if record is some(known) and not known.describes(bytes, sheet) {
    fail Problem { message: "{name} was corrected, and has been edited since; undo that edit" }
  }

  var traced = List<Reading>(), logged = record?.logged else 0
  if @records.get(row) is some(known) {
    for stretch in known.stretches {
      for position in stretch.first..stretch.first + stretch.count {
        traced.push(Reading { sensor: stretch.sensor, position, line: sheet.lines[traced.size] })
      }
    }
  }

  for line in sheet.lines[traced.size..] {
    traced.push(Reading { sensor: row, position: logged, line })
    logged += 1
  }

  is_created = record?.is_created else false
  RowFile {
    row,
    header: sheet.header,
    readings: traced,
    trailer: sheet.trailer,
    logged,
    is_created,
  }
}

// Returns the sensors whose readings the row's file may hold.
pub fn Arrangement.sensors_in(self, row: Str) -> Set<Text> {
  var sensors = Set<Text>()
  sensors.add(row)
  if @records.get(row) is some(record) {
    for stretch in record.stretches { sensors.add(stretch.sensor) }
  }

  sensors
}

// Whether the file still begins with the recorded readings.
fn Record.describes(self, contents: [u8], sheet: Sheet) -> Bool {
  @seal.added_in(contents) is not none
    and @stretches.sum(stretch => stretch.count) <= sheet.lines.size
}

// Records what the file now holds, and returns its contents.
pub fn Arrangement.store(edit self, file: RowFile) -> List<u8> {
  contents = file.contents()
  stretches = stretches_of(file.readings)
  if file.readings.size == file.logged and stretches.all(stretch => stretch.sensor == file.row) {
    _ = @records.swap_remove(file.row)
    return contents
  }

  seal = Seal.of(contents)
  @records[file.row] = Record { seal, stretches, logged: file.logged, is_created: file.is_created }
  contents
}

// Whether the file was only made to take readings, and is no longer needed.
pub fn RowFile.is_spare(self) -> Bool { @is_created and @logged == 0 and @readings.is_empty() }

pub fn RowFile.contents(self) -> List<u8> {
  claim result == @header + @readings.flat_map(reading => reading.line.text) + @trailer

  var contents = copy @header
  for reading in @readings { contents.extend(reading.line.text) }
  contents.extend(@trailer)
  contents
}

fn stretches_of(held: [Reading]) -> List<Stretch> {
  var stretches = List<Stretch>()
  for reading in held {
    if edit stretches.last() is some(last) and last.is_followed_by(reading) {
      last.count += 1
    } else {
      stretches.push(Stretch { sensor: reading.sensor, first: reading.position, count: 1 })
    }
  }

  stretches
}

fn Stretch.is_followed_by(self, reading: Reading) -> Bool {
  @sensor == reading.sensor and @first + @count == reading.position
}
