// Plays a generated history on both the program and the plain model, and compares them as it goes.
import sim
import server/scenarios { kill, read_file, run_command, write_file }
import /src/main { with_empty_disk }
import /src/model { Amendment, Fix, Logged, Model, Outages, Place, Row, Slot }
import ./commands { uncross }
import ./farm_disk { april, expect_nothing_left_over, log, may }
import ./interruptions { kill_at, most_operations }

pub type Step =
  | correct(Fix)
  | amend(u8, Amendment)
  | withdraw(u8)
  | zone(Place)
  | log(Row, Slot)
  | log_all(Slot)
  | apply
  | try_apply    // without --assume-closed, which c's and d's loggers need
  | kill(Slot?)  // an apply is killed, and the loggers may write before the next command

pub type Steps = List<Step> where it.size <= 14

// The other files are made later, by an exchange or by their loggers.
fn starts_with_file(row: Row, month: Str) -> Bool { (row, month) is not (:c, "2026-05") | (:e, _) }

pub const months: List<Text> = [april, may]

pub fn monthly_file(row: Row, month: Str) -> Text? { read_file("farm/{row.name}/{month}.csv") }

fn lines_on_disk(row: Row, month: Str) -> List<Text> {
  contents = monthly_file(row, month) else ""
  contents.words().filter(word => word != "time,wh").map(word => "{word}").sorted()
}

pub fn expect_same_readings(expected: Model) {
  for row in Row.all {
    for month in months {
      expect lines_on_disk(row, month) == expected.lines_in(row, month)
    }
  }
}

// A logger starts its file if it's missing or empty, and otherwise carries on from whatever is
// there.
fn log_in_both(edit expected: Model, row: Row, slot: Slot) {
  name = "{row.name}/{slot.month}.csv"
  if not expected.openings.has((row, "{slot.month}")) {
    expected.openings[(row, "{slot.month}")] = match monthly_file(row, slot.month) {
      some(made) if not made.is_empty() => if made.ends_with("\r\n") {
        "time,wh\r\n"
      } else {
        "time,wh\n"
      }
      else => {
        write_file("farm/{name}", "time,wh{row.after}")
        "time,wh{row.after}"
      }
    }
  }

  reading = Logged {
    sensor: row,
    slot,
    number: expected.readings.size + 1,
    blank: expected.outages.get((row, slot)),
    held_by: row,
  }

  log(name, reading.as_written())
  expected.readings.push(reading)
}

fn change_in_both(edit expected: Model, command: Str, fixes: [Fix]) -> Bool {
  is_allowed = model.are_allowed(fixes)
  expect run_command("farm {command}").exit_code == if is_allowed { 0 } else { 1 }
  if is_allowed { expected.fixes = fixes }
  is_allowed
}

pub fn apply_in_both(edit expected: Model) {
  printed = uncross("apply --assume-closed")
  expect printed.contains("Moved {expected.apply()} reading")
  for row in Row.all {
    line = printed.lines().first_where(line => line.starts_with("{row.name} ")) else ""
    expect line.words().map(word => "{word}").first_items(3) == expected.totals(row)
  }

  expect_same_readings(expected)
}

// Only the disk can say how far an apply got. But two moves that share a file must both have been
// made or neither, and every other reading must be where it was.
fn follow_the_disk(edit expected: Model, due: [Logged]) {
  var outcomes = Map<(Row, Text), Bool>()
  for reading in due {
    month = reading.slot.month
    owner = expected.owner_of(reading)
    has_moved = lines_on_disk(owner, month).has(reading.line())
    for row in [reading.held_by, owner] {
      expect outcomes.get_or_insert((row, "{month}"), has_moved) == has_moved
    }

    if has_moved { expected.readings[reading.number - 1].held_by = owner }
  }

  expect_same_readings(expected)
}

fn kill_in_both(edit expected: Model, logged_after: Slot?) {
  due = expected.due()
  operation = 1 + Sim.below(2 * most_operations)
  kill_at(operation, "apply --assume-closed")
  if logged_after is some(slot) {
    for row in Row.all { log_in_both(edit expected, row, slot) }
  }

  _ = uncross("list")
  follow_the_disk(edit expected, due)
}

// No reading enters or leaves a file that doesn't end its last line, and no other file stops apply.
fn try_apply_in_both(edit expected: Model) {
  due = expected.due()
  held_up = due.filter(reading => {
    [reading.held_by, expected.owner_of(reading)].any(row => {
      monthly_file(row, reading.slot.month) is some(text)
        and not text.is_empty()
        and not text.ends_with("\n")
    })
  })

  expect run_command("farm apply").exit_code == if held_up.is_empty() { 0 } else { 1 }
  follow_the_disk(edit expected, due)
  left = expected.due()
  expect held_up.all(reading => left.has(reading))
  expect left.all(reading => held_up.any(other => other.slot.month == reading.slot.month))
}

// `is_empty` says, for each month, whether the files that have no readings at first are empty or
// missing.
fn follow(steps: [Step], outages: Outages, is_empty: [Bool; 2]) -> Model {
  var expected = Model { outages }, entered = 0
  for row in Row.all {
    write_file("farm/{row.name}/notes.txt", "")
    for slot in Slot.all {
      if starts_with_file(row, slot.month) { log_in_both(edit expected, row, slot) }
    }

    for at, month in months {
      if starts_with_file(row, month) or not is_empty[at] { continue }
      write_file("farm/{row.name}/{month}.csv", "")
      expected.left_empty.add((row, copy month))
    }
  }

  for step in steps {
    var fixes = copy expected.fixes
    place = expected.place()
    match step {
      :correct(fix) => if fix.shape.names_a_sensor() {
        fixes.push(Fix { ..fix, number: entered + 1, places: (place, place) })
        if change_in_both(edit expected, "correct {fix.arguments()}", fixes) { entered += 1 }
      }
      :amend(pick, change) => if not fixes.is_empty() {
        at = Int(pick) % fixes.size
        fixes[at].amend(change, place)
        _ = change_in_both(edit expected, "amend {fixes[at].number}{change.arguments()}", fixes)
      }
      :withdraw(pick) => if not fixes.is_empty() {
        gone = fixes.remove(Int(pick) % fixes.size)
        _ = change_in_both(edit expected, "withdraw {gone.number}", fixes)
      }
      :zone(chosen) => {
        _ = uncross("zone {chosen.zone}")
        expected.chosen_place = chosen
      }
      :log(row, slot) => log_in_both(edit expected, row, slot)
      :log_all(slot) => for row in Row.all { log_in_both(edit expected, row, slot) }
      :apply => apply_in_both(edit expected)
      :try_apply => try_apply_in_both(edit expected)
      :kill(logged_after) => kill_in_both(edit expected, logged_after)
    }
  }

  expected
}

fn apply_and_undo(edit expected: Model) {
  apply_in_both(edit expected)
  _ = change_in_both(edit expected, "withdraw --all", [])
  kill_in_both(edit expected, none)
  apply_in_both(edit expected)
  for row in Row.all {
    for month in months {
      expect monthly_file(row, month) == expected.original(row, month)
    }
  }

  expect uncross("zone") == "The farm's zone is {expected.place().zone}.\n"
  expect_nothing_left_over(has_zone: expected.chosen_place is not none)
}

pub data History {
  first: (Slot, Slot?),
  is_split: Bool,
  first_run: Slot??,
  outages: Outages,
  is_empty: [Bool; 2],
  steps: Steps,
}

// Whatever the scene does after the history, it has to leave a farm that can be undone to the byte.
pub fn History.play(self, scene: fn(edit Model)) {
  // Drawn steps seldom have an applied correction for the rest to build on, so each begins with
  // one.
  crossing = Fix {
    from: @first.0,
    until: @first.1,
    shape: if @is_split { :split } else { :rotate },
  }

  var opening: List<Step> = [:correct(crossing), :apply]
  if @first_run is some(logged_after) { opening.insert(1, :kill(logged_after)) }
  with_empty_disk(() => {
    var expected = follow(opening + @steps, @outages, @is_empty)
    scene(edit expected)
    apply_and_undo(edit expected)
  })
}
