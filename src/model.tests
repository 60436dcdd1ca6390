// A slow and obvious farm, written from the spec. It calls nothing of the program's.

// Each logger has its own habits. c's never ends a file with a line break.
pub table Row | before: Str | after: Str {
  a           | ""          | "\n"
  b           | ""          | "\r\n"
  c           | "\n"        | ""
}

// With so few times, corrections often overlap or tie, and a logger often repeats a time.
pub table Slot | date: Str    | month: Str {
  first        | "2026-04-10" | "2026-04"
  second       | "2026-04-20" | "2026-04"
  third        | "2026-05-01" | "2026-05"
  fourth       | "2026-05-20" | "2026-05"
}

pub type Shape = swap(Row, Row) | rotate | pairs(Row?, Row?, Row?)

pub data Fix { number: Int = 0, from: Slot, until: Slot?, shape: Shape }

fn Fix.row_of(self, sensor: Row) -> Row? {
  match @shape {
    :swap(one, other) => if sensor == one { other } else if sensor == other { one } else { none }
    :rotate => Row.all[(Int(sensor) + 1) % 3]
    :pairs(of_a, of_b, of_c) => [of_a, of_b, of_c][Int(sensor)]
  }
}

pub fn Fix.arguments(self) -> Text {
  var words = "--from {@from.date}"
  if @until is some(end) { words.add(" --until {end.date}") }
  for sensor in Row.all {
    if @row_of(sensor) is some(row) { words.add(" {sensor.name}={row.name}") }
  }

  words
}

pub fn Fix.names_a_sensor(self) -> Bool { Row.all.any(sensor => @row_of(sensor) is not none) }

fn Fix.end(self) -> Int {
  if @until is some(end) { Int(end) } else { 99 }
}

fn true_owner(fixes: [Fix], sensor: Row, slot: Slot) -> Row {
  var row = sensor
  for fix in fixes {
    if Int(fix.from) <= Int(slot) < fix.end() { row = fix.row_of(sensor) else row }
  }

  row
}

pub fn are_allowed(fixes: [Fix]) -> Bool {
  fixes.all(fix => Int(fix.from) < fix.end())
    and Slot.all.all(slot => Set.of(Row.all.map(row => true_owner(fixes, row, slot))).size == 3)
}

pub data Logged { sensor: Row, slot: Slot, wh: Int, held_by: Row }

pub fn Logged.line(self) -> Text { "{@slot.date}T00:00:00Z,{@wh}" }

pub fn Logged.as_written(self) -> Text { "{@sensor.before}{@line()}{@sensor.after}" }

pub data Model { fixes: List<Fix> = [], readings: List<Logged> = [] }

// Returns how many readings had to move.
pub fn Model.apply(edit self) -> Int {
  var moved = 0
  for edit reading in @readings {
    row = true_owner(@fixes, reading.sensor, reading.slot)
    if row != reading.held_by { moved += 1 }
    reading.held_by = row
  }

  moved
}

pub fn Model.lines_in(self, row: Row, month: Str) -> List<Text> {
  @readings.filter(it => it.held_by == row and it.slot.month == month).map(it => it.line()).sorted()
}

pub fn Model.original(self, row: Row, month: Str) -> Text {
  own = @readings.filter(it => it.sensor == row and it.slot.month == month)
  "time,wh{row.after}" + own.map(it => it.as_written()).join("")
}

// Returns the row's name, and its energy as logged and as corrected.
pub fn Model.totals(self, row: Row) -> List<Text> {
  logged = @readings.filter(it => it.sensor == row).sum(it => it.wh)
  corrected = @readings.filter(it => it.held_by == row).sum(it => it.wh)
  [row.name, "{logged}.000", "{corrected}.000"]
}
