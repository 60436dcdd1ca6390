// The arrangement already applied: whose readings each monthly file holds.
//
// It's recorded for readings and not for times, because the loggers go on writing. Whatever is
// added to a file afterwards is from the file's own sensor, however late it comes.
part arrangement_open_lines, proofs/arrangement

import json { Json }
import time { YearMonth }
import ./monthly { Sheet, is_made_of }
import ./problem { Problem }
import ./readings { Reading }
import ./seal { Seal }

// `count` lines in a row, which were the sensor's readings from position `first` on. They're
// reversed where they were logged newest first, and have been put in order of time.
pub data Stretch { sensor: Text, first: Size, count: Size, is_reversed: Bool = false }

// Describes a file as it was last written.
pub data Record {
  seal: Seal,
  stretches: List<Stretch>,
  logged: Size,             // how many readings its own sensor had logged, wherever they are now
  is_created: Bool,         // it was made to take another row's readings
  was_empty: Bool = false,  // it was made in place of a file with no bytes

  // If its last line may be half written, this seals what comes before it. See open_lines.stet.
  before_open_line: Seal? = none,
}

// One month's records, by row. A file that's as its logger wrote it has none.
pub data Arrangement { records: Map<Text, Record> = Map() }

pub Arrangement is Json { is_saved = true }

// A monthly file, with each reading traced to its sensor.
pub data RowFile {
  row: Str,
  header: [u8],
  readings: List<Reading>,
  trailer: [u8],
  logged: Size,
  is_created: Bool,  // it's only there to take other rows' readings, and its logger hasn't used it
  was_empty: Bool,   // that's so, and it stands in for a file with no bytes
}

// Where a reading was first logged.
spec data Origin { sensor: Text, position: Int }

spec fn origin_of(reading: Reading) -> Origin {
  Origin { sensor: reading.sensor, position: reading.position }
}

spec fn run_of(sensor: Str, first: Int, count: Int) -> [Origin] {
  range_list(first, first + count).map(position => Origin { sensor, position })
}

spec fn origins_of(stretch: Stretch) -> [Origin] {
  run = run_of(stretch.sensor, stretch.first, stretch.count)
  if stretch.is_reversed { run.reversed() } else { run }
}

spec fn origins_in(stretches: [Stretch]) -> [Origin] {
  claim result.size == stretches.sum(stretch => stretch.count)
  claim every origin in result {
    any stretch in stretches { stretch.sensor == origin.sensor }
  }

  last = stretches.last() else return []
  origins_in(stretches[..stretches.size - 1]) + origins_of(last)
}

// Whether the file's readings are first those of these stretches, and then any that its own sensor
// has added since it had logged `logged`.
spec fn follows(file: RowFile, stretches: [Stretch], logged: Int) -> Bool {
  logged <= file.logged
    and file.readings.map(reading => origin_of(reading))
      == origins_in(stretches) + run_of(file.row, logged, file.logged - logged)
}

// Whether `contents` is this file, given the record that its row has, if any.
pub spec fn is_stored_as(file: RowFile, contents: [u8], record: Record?, month: YearMonth) -> Bool {
  lines = file.readings.map(reading => reading.line)
  is_made_of(contents, file.header, lines, file.trailer, monthly.span_of(month))
    and if record is some(known) {
      known.seal.added_in(contents) is not none
        and follows(file, known.stretches, known.logged)
        and file.is_created == (known.is_created and file.logged == 0)
        and file.was_empty == (known.was_empty and file.is_created)
    } else {
      follows(file, [], 0) and not file.is_created and not file.was_empty
    }
}

// Whether all of the file's parts could have come from this month's files.
pub spec fn is_sound(file: RowFile, month: YearMonth) -> Bool {
  monthly.is_header(file.header)
    and monthly.are_breaks(file.trailer)
    and (not file.is_created or file.logged == 0)
    and (not file.was_empty or file.is_created)
    and every reading in file.readings { monthly.is_line(reading.line, monthly.span_of(month)) }
}

// Returns none if the row has no file, and shouldn't have one.
pub fn Arrangement.trace(self, row: Str, month: YearMonth, contents: [u8]?) -> RowFile? {
  claim if contents is none { succeeds == not @records.has(row) }
  claim if succeeds { (result is none) == (contents is none) }
  claim if succeeds and result is some(file) and contents is some(bytes) {
    file.row == row
      and is_sound(file, month)
      and is_stored_as(file, bytes, @records.get(row), month)
  }

  // Nothing that's properly stored is refused, or mistaken for another file.
  claim every file: RowFile {
    if file.row == row
        and contents is some(bytes)
        and is_stored_as(file, bytes, @records.get(row), month) {
      succeeds and result == file
    }
  }

  name = monthly.file_name(row, month)
  record = @records.get(row)
  bytes = contents else {
    if record is none { return none }
    fail Problem { message: "{name} was corrected, and is now missing; put it back" }
  }

  sheet = monthly.parse(bytes, month) catch damage {
    fail Problem { message: "{name}, line {damage.line_number}: {damage.flaw.message}" }
  }

  if record is some(known) and not known.describes(bytes, sheet) {
    fail Problem { message: "{name} was corrected, and has been edited since; undo that edit" }
  }

  if @records.get(row) is some(known) {
    return labeled(row, sheet, known.stretches, known.logged, known.is_created, known.was_empty)
  }

  labeled(row, sheet, [], 0, false, false)
}

fn labeled(
  row: Str,
  sheet: Sheet,
  stretches: [Stretch],
  had_logged: Size,
  was_created: Bool,
  was_empty: Bool,
) -> RowFile {
  proved require stretches.sum(stretch => stretch.count) <= sheet.lines.size
  claim result.row == row and result.header == sheet.header and result.trailer == sheet.trailer
  claim result.readings.map(reading => reading.line) == sheet.lines
  claim follows(result, stretches, had_logged)
  claim result.is_created == (was_created and result.logged == 0)
  claim result.was_empty == (was_empty and result.is_created)

  var traced = List<Reading>(), logged = had_logged
  for at, stretch in stretches {
    // The file's lines are labeled in order, and none is passed over.
    invariant traced.map(reading => reading.line).is_prefix_of(sheet.lines)

    for done in 0..stretch.count {
      invariant traced.map(reading => origin_of(reading))
        == origins_in(stretches[..at]) + origins_of(stretch)[..done]

      position = stretch.first + if stretch.is_reversed { stretch.count - 1 - done } else { done }
      traced.push(Reading { sensor: stretch.sensor, position, line: sheet.lines[traced.size] })
    }
  }

  for line in sheet.lines[traced.size..] {
    traced.push(Reading { sensor: row, position: logged, line })
    logged += 1
  }

  is_created = was_created and logged == 0
  RowFile {
    row,
    header: sheet.header,
    readings: traced,
    trailer: sheet.trailer,
    logged,
    is_created,
    was_empty: was_empty and is_created,
  }
}

// Whether the records place each reading that their sensors had logged just once, and no others.
// Each fact is recorded at both ends, so damage to one of them shows.
pub fn Arrangement.is_consistent(self) -> Bool {
  var placed = Map<Text, List<(Size, Size)>>()
  for _, record in @records {
    for stretch in record.stretches {
      if not @records.has(stretch.sensor) { return false }
      placed.get_or_insert(stretch.sensor, []).push((stretch.first, stretch.count))
    }
  }

  for sensor, record in @records {
    var next = 0
    for (first, count) in (placed.get(sensor) else []).sorted() {
      if first != next { return false }
      next += count
    }

    if next != record.logged { return false }
    if record.before_open_line is not none and (next == 0 or record.stretches.is_empty()) {
      return false
    }
  }

  true
}

// Returns just these rows' records.
pub fn Arrangement.only(self, rows: [Text]) -> Arrangement {
  claim every row: Text {
    result.records.get(row) == if rows.has(row) { @records.get(row) } else { none }
  }

  var group = Arrangement {}
  for row in rows {
    if @records.get(row) is some(record) { group.records[row] = record }
  }

  group
}

// Gives these rows the records that they have in `group`, and leaves the others'.
pub fn Arrangement.update(edit self, rows: [Text], group: Arrangement) {
  claim every row: Text {
    @records.get(row)
      == if rows.has(row) { group.records.get(row) } else { (old @records).get(row) }
  }

  for row in rows {
    match group.records.get(row) {
      some(record) => @records[row] = record
      none => _ = @records.swap_remove(row)
    }
  }
}

// Returns the sensors whose readings the row's file may hold.
pub fn Arrangement.sensors_in(self, row: Str) -> Set<Text> {
  claim every file: RowFile, contents: List<u8>, month: YearMonth {
    if file.row == row and is_stored_as(file, contents, @records.get(row), month) {
      every reading in file.readings { result.has(reading.sensor) }
    }
  } by {
    sensors_are_recorded(file, contents, @records.get(row), month)
  }

  var sensors = Set<Text>()
  sensors.add(row)
  if @records.get(row) is some(record) {
    for stretch in record.stretches { sensors.add(stretch.sensor) }
    prove sensors.has(row) and every stretch in record.stretches { sensors.has(stretch.sensor) }
  }

  sensors
}

// How many readings the file was written with.
pub fn Record.reading_count(self) -> Int { @stretches.sum(stretch => stretch.count) }

// Whether the file still begins with the recorded readings.
fn Record.describes(self, contents: [u8], sheet: Sheet) -> Bool {
  @seal.added_in(contents) is not none and @reading_count() <= sheet.lines.size
}

// Records what the file now holds, and returns its contents.
pub fn Arrangement.store(edit self, file: RowFile) -> List<u8> {
  // Read again, the file has the same readings, from the same sensors and in the same order.
  claim every month: YearMonth {
    if is_sound(file, month) and not file.is_spare() {
      is_stored_as(file, result, @records.get(file.row), month)
    }
  }

  claim every month: YearMonth {
    if is_sound(file, month) and not file.is_spare() {
      if @trace(file.row, month, result) returns traced { traced == file }
    }
  }

  claim result == file.contents()
  claim if file.is_spare() { not @records.has(file.row) }
  claim every other: Text {
    other == file.row or @records.get(other) == (old @records).get(other)
  }

  contents = file.contents()
  proof texts_of_lines(file.readings)
  stretches = stretches_of(file.readings)
  if are_as_logged(stretches, file.row, file.logged) {
    _ = @records.swap_remove(file.row)
    return contents
  }

  // A made file's last line break is left to its logger, which may yet make the file in its own
  // way.
  seal = Seal.of(contents[..contents.size - if file.is_created { file.trailer.size } else { 0 }])
  @records[file.row] = Record {
    seal,
    stretches,
    logged: file.logged,
    is_created: file.is_created,
    was_empty: file.was_empty,
  }

  contents
}

// When a logger adds lines to a file, the file keeps the readings that it had, and the new ones are
// its own sensor's next. `grown` is the file with those added, and `longer` is its contents.
pub proof fn added_lines_are_the_loggers(
  record: Record?,
  month: YearMonth,
  file: RowFile,
  contents: [u8],
  grown: RowFile,
  longer: [u8],
) {
  require is_stored_as(file, contents, record, month)
  require contents.is_prefix_of(longer), longer == grown.contents(), is_sound(grown, month)
  require grown.row == file.row, grown.header == file.header
  require grown.is_created == (file.is_created and grown.logged == 0)
  require grown.was_empty == (file.was_empty and grown.is_created)
  require file.readings.is_prefix_of(grown.readings)
  require grown.logged - file.logged == grown.readings.size - file.readings.size
  require every at, added in grown.readings[file.readings.size..] {
    added.sensor == file.row and added.position == file.logged + at
  }

  claim is_stored_as(grown, longer, record, month)

  span = monthly.span_of(month)
  lines = grown.readings.map(reading => reading.line)
  texts_of_lines(grown.readings)
  monthly.lines_end_at_breaks(longer, grown.header, lines, grown.trailer, span, file.readings.size)
  if record is some(known) {
    prove known.seal.added_in(longer) is not none
  } else {
    prove follows(grown, [], 0)
  }
}

// Whether these are all `logged` of the row's own readings, in their order, and no others. A file
// that holds just those needs no record.
fn are_as_logged(stretches: [Stretch], row: Str, logged: Size) -> Bool {
  claim if result { origins_in(stretches) == run_of(row, 0, logged) }
  claim if stretches.is_empty() and logged == 0 { result }

  var next = 0
  for at, stretch in stretches {
    invariant origins_in(stretches[..at]) == run_of(row, 0, next)

    runs_forward = stretch.count == 1 or not stretch.is_reversed
    if stretch.sensor != row or stretch.first != next or not runs_forward { return false }
    next += stretch.count
  }

  next == logged
}

// Whether the file was only made to take readings, and is no longer needed.
pub fn RowFile.is_spare(self) -> Bool { @is_created and @logged == 0 and @readings.is_empty() }

pub fn RowFile.contents(self) -> List<u8> {
  claim result == @header + @readings.flat_map(reading => reading.line.text) + @trailer

  var contents = copy @header
  for reading in @readings { contents.extend(reading.line.text) }
  contents.extend(@trailer)
  contents
}

fn stretches_of(held: [Reading]) -> List<Stretch> {
  claim origins_in(result) == held.map(reading => origin_of(reading))
  claim result.is_empty() == held.is_empty()

  var stretches = List<Stretch>()
  for at, reading in held {
    invariant origins_in(stretches) == held[..at].map(done => origin_of(done))

    if edit stretches.last() is some(last) and last.is_followed_by(reading) {
      last.is_reversed = reading.position < last.first
      last.first = min(last.first, reading.position)
      last.count += 1
    } else {
      stretches.push(Stretch { sensor: reading.sensor, first: reading.position, count: 1 })
    }
  }

  stretches
}

fn Stretch.is_followed_by(self, reading: Reading) -> Bool {
  goes_on = not @is_reversed and reading.position == @first + @count
  goes_back = (@is_reversed or @count == 1) and reading.position == @first - 1
  @sensor == reading.sensor and (goes_on or goes_back)
}
