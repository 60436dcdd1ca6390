// A slow and obvious farm, written from the spec. It calls nothing of the program's.

// Each logger has its own habits. c's and d's never end a file with a line break. Five rows are
// enough for two separate groups, one of them a rotation.
pub table Row | before: Str | after: Str {
  a           | ""          | "\n"
  b           | ""          | "\r\n"
  c           | "\n"        | ""
  d           | "\r\n"      | ""
  e           | ""          | "\n"
}

// With so few times, corrections often overlap or tie, and a logger often repeats a time.
pub table Slot | date: Str    | month: Str {
  first        | "2026-04-10" | "2026-04"
  second       | "2026-04-20" | "2026-04"
  third        | "2026-05-01" | "2026-05"
  fourth       | "2026-05-20" | "2026-05"
}

// Each reading is at its slot's midnight in UTC. That date starts later in the west, and earlier in
// the east.
pub table Place | zone: Str             | offset: Str | lag: Int {
  east          | "Asia/Kolkata"        | "+05:30"    | -1
  greenwich     | "UTC"                 | "Z"         | 0
  west          | "America/Los_Angeles" | "-07:00"    | 1
}

// Returns a number that puts the start of this date, in this place, in order with any other.
fn Slot.start_in(self, place: Place) -> Int { 3 * Int(self) + place.lag }

// `split` rotates a, b and c, and swaps d and e.
pub type Shape = swap(Row, Row) | rotate | split | pairs(Row?, Row?, Row?, Row?, Row?)

fn Shape.row_of(self, sensor: Row) -> Row? {
  match self {
    :swap(one, other) => if sensor == one { other } else if sensor == other { one } else { none }
    :rotate => Row.all[(Int(sensor) + 1) % Row.all.size]
    :split => [Row.b, :c, :a, :e, :d][Int(sensor)]
    :pairs(of_a, of_b, of_c, of_d, of_e) => [of_a, of_b, of_c, of_d, of_e][Int(sensor)]
  }
}

fn Shape.arguments(self) -> Text {
  Row.all.filter_map(sensor => @row_of(sensor).map(row => "{sensor.name}={row.name}")).join(" ")
}

pub fn Shape.names_a_sensor(self) -> Bool { Row.all.any(sensor => @row_of(sensor) is not none) }

// `places` is where the farm was when the start and the end were given.
pub data Fix {
  number: Int = 0,
  from: Slot,
  until: Slot?,
  places: (Place, Place) = (:greenwich, :greenwich),
  shape: Shape,
}

pub fn Fix.arguments(self) -> Text {
  until = if @until is some(end) { " --until {end.date}" } else { "" }
  "--from {@from.date}{until} {@shape.arguments()}"
}

// What's none is left as it is.
pub data Amendment { from: Slot?, end: End?, shape: Shape? }

pub type End = until(Slot) | no_end

pub fn Amendment.arguments(self) -> Text {
  var words = ""
  if @from is some(start) { words.add(" --from {start.date}") }
  if @end is some(:until(end)) { words.add(" --until {end.date}") }
  if @end is some(:no_end) { words.add(" --no-end") }
  if @shape is some(shape) { words.add(" {shape.arguments()}") }
  words
}

pub fn Fix.amend(edit self, change: Amendment, place: Place) {
  if change.from is some(start) {
    @from = start
    @places.0 = place
  }

  if change.end is some(:until(end)) {
    @until = end
    @places.1 = place
  }

  if change.end is some(:no_end) { @until = none }
  if change.shape is some(shape) and shape.names_a_sensor() { @shape = shape }
}

fn Fix.start(self) -> Int { @from.start_in(@places.0) }

fn Fix.end(self) -> Int {
  if @until is some(end) { end.start_in(@places.1) } else { 99 }
}

fn true_owner(fixes: [Fix], sensor: Row, time: Int) -> Row {
  var row = sensor
  for fix in fixes {
    if fix.start() <= time < fix.end() { row = fix.shape.row_of(sensor) else row }
  }

  row
}

pub fn are_allowed(fixes: [Fix]) -> Bool {
  fixes.all(fix => fix.start() < fix.end())
    and Slot.all
      .flat_map(slot => Place.all.map(place => slot.start_in(place)))
      .all(time => Set.of(Row.all.map(row => true_owner(fixes, row, time))).size == Row.all.size)
}

// What a logger writes in place of the energy while its inverter is offline.
pub table Blank | cell: Str {
  nothing       | ""
  usual         | "NaN"
  small         | "nan"
}

pub type Outages = Map<(Row, Slot), Blank>

// Each reading has a number of its own. That's its energy, or a further cell if it's blank.
pub data Logged { sensor: Row, slot: Slot, number: Int, blank: Blank?, held_by: Row }

fn Logged.time(self) -> Int { @slot.start_in(:greenwich) }

pub fn Logged.line(self) -> Text {
  cells = if @blank is some(blank) { "{blank.cell},{@number}" } else { "{@number}" }
  "{@slot.date}T00:00:00Z,{cells}"
}

pub fn Logged.as_written(self) -> Text { "{@sensor.before}{@line()}{@sensor.after}" }

// `openings` has what each row's file for a month held before its logger's first reading.
pub data Model {
  fixes: List<Fix> = [],
  readings: List<Logged> = [],
  openings: Map<(Row, Text), Text> = Map(),
  chosen_place: Place? = none,
  outages: Outages = Map(),
  left_empty: Set<(Row, Text)> = Set(),
}

// Energies and bills come from these alone, as if no blank had ever been logged.
fn Model.measured(self) -> List<Logged> { @readings.filter(it => it.blank is none) }

pub fn Model.place(self) -> Place { @chosen_place else :greenwich }

pub fn Model.owner_of(self, reading: Logged) -> Row {
  true_owner(@fixes, reading.sensor, reading.time())
}

// Returns the readings that have to move.
pub fn Model.due(self) -> List<Logged> { @readings.filter(it => @owner_of(it) != it.held_by) }

// Returns how many readings had to move.
pub fn Model.apply(edit self) -> Int {
  var moved = 0
  for edit reading in @readings {
    row = true_owner(@fixes, reading.sensor, reading.time())
    if row != reading.held_by { moved += 1 }
    reading.held_by = row
  }

  moved
}

pub fn Model.lines_in(self, row: Row, month: Str) -> List<Text> {
  @readings.filter(it => it.held_by == row and it.slot.month == month).map(it => it.line()).sorted()
}

// Returns none if the row's logger has made no file for that month.
pub fn Model.original(self, row: Row, month: Str) -> Text? {
  opening = @openings.get((row, "{month}")) else {
    return if @left_empty.has((row, "{month}")) { "" } else { none }
  }

  own = @readings.filter(it => it.sensor == row and it.slot.month == month)
  opening + own.map(it => it.as_written()).join("")
}

// Returns the row's name, and its energy as logged and as corrected.
pub fn Model.totals(self, row: Row) -> List<Text> {
  logged = @measured().filter(it => it.sensor == row).sum(it => it.number)
  corrected = @measured().filter(it => it.held_by == row).sum(it => it.number)
  [row.name, "{logged}.000", "{corrected}.000"]
}

// Returns a report's lines for the period between two dates.
pub fn Model.period(self, from: Slot, until: Slot) -> Text {
  place = @place()
  times = "{from.date}T00:00:00{place.offset},{until.date}T00:00:00{place.offset}"
  within = @measured().filter(it => from.start_in(place) <= it.time() < until.start_in(place))
  var lines = ""
  for row in Row.all {
    logged = within.filter(it => it.sensor == row).sum(it => it.number)
    owned = within.filter(it => @owner_of(it) == row)
    corrected = owned.sum(it => it.number)
    energies = "{logged}.000,{corrected}.000,{corrected - logged}.000"
    lines.add("{times},{row.name},{owned.size},{energies}\n")
  }

  total = within.sum(it => it.number)
  lines + "{times},(farm),{within.size},{total}.000,{total}.000,0.000\n"
}

pub fn Model.has_yet_to_move(self, from: Slot, until: Slot) -> Bool {
  @readings.any(it => {
    from.start_in(@place()) <= it.time() < until.start_in(@place()) and @owner_of(it) != it.held_by
  })
}
