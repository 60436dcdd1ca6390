// Each row's energy, as it was logged and as it's corrected.
import time { YearMonth }
import unicode
import ./arrangement { Arrangement, RowFile, is_stored_as }
import ./monthly { WattHours }
import ./readings { Reading, energy_of, has_number, true_owner }
import ./wiring { Link }

// The sums are in thousandths of a watt-hour.
pub type Totals {
  pub readonly logged: Map<Text, i128>,
  pub readonly corrected: Map<Text, i128>,
  pub readonly misplaced: Int,  // how many of the readings aren't in their true row's file yet
}
  // The corrections don't change the farm's total.
  claim @logged.values().sum() == @corrected.values().sum()

pub fn Totals.new() -> Totals {
  claim result.logged.is_empty() and result.corrected.is_empty() and result.misplaced == 0

  Totals { logged: Map(), corrected: Map(), misplaced: 0 }
}

// Whether `after` is `before` with each of the holder's readings counted once, as logged under its
// sensor and as corrected under its true row.
pub spec fn has_counted(
  after: Totals,
  before: Totals,
  holder: Str,
  held: [Reading],
  links: [Link],
) -> Bool {
  after.misplaced == before.misplaced + held.count(reading => true_owner(reading, links) != holder)
    and every row: Text {
      (after.logged.get(row) else 0)
          == (before.logged.get(row) else 0)
            + held.sum(reading => if reading.sensor == row { energy_of(reading) } else { 0 })
        and (after.corrected.get(row) else 0)
          == (before.corrected.get(row) else 0)
            + held.sum(reading => if true_owner(reading, links) == row {
              energy_of(reading)
            } else {
              0
            })
    }
}

pub spec fn have_same_energies(one: Totals, other: Totals) -> Bool {
  every row: Text {
    (one.logged.get(row) else 0) == (other.logged.get(row) else 0)
      and (one.corrected.get(row) else 0) == (other.corrected.get(row) else 0)
  }
}

// Counting a file gives each row the same energies as if the file had no blank readings.
pub proof fn blanks_change_no_energy(
  counted: Totals,
  without_blanks: Totals,
  before: Totals,
  holder: Str,
  held: [Reading],
  links: [Link],
) {
  require has_counted(counted, before, holder, held, links)
  require has_counted(
    without_blanks,
    before,
    holder,
    held.filter(reading => has_number(reading)),
    links,
  )
  claim have_same_energies(counted, without_blanks)
}

// Counts a file that `applied` has traced.
pub fn Totals.add_file(
  edit self,
  file: RowFile,
  month: YearMonth,
  applied: Arrangement,
  all_links: [Link],
) {
  claim succeeds
  claim every contents: List<u8> {
    if is_stored_as(file, contents, applied.records.get(file.row), month) {
      has_counted(self, old self, file.row, file.readings, all_links)
    }
  }

  row = file.row
  links = wiring.narrowed(all_links, applied.sensors_in(row), monthly.span_of(month))
  for at, reading in file.readings {
    invariant every contents: List<u8> {
      if is_stored_as(file, contents, applied.records.get(row), month) {
        has_counted(self, old self, row, file.readings[..at], all_links)
      }
    }

    @add_reading(row, reading, wiring.owner(links, reading.sensor, reading.line.time))
  }
}

// Counts a reading that's in `holder`'s file, and belongs to `owner`.
pub fn Totals.add_reading(edit self, holder: Str, reading: Reading, owner: Str) {
  @add(reading.sensor, owner, reading.line.energy)
  if owner != holder { @misplaced += 1 }
}

// Counts a reading that was logged under `sensor`, and belongs to `row`. A blank one adds no
// energy, but still gets both of them listed.
fn Totals.add(edit self, sensor: Str, row: Str, energy: WattHours?) {
  units = energy?.units else 0
  @logged.get_or_insert(sensor, 0) += units
  @corrected.get_or_insert(row, 0) += units
}

// Lists `rows`, and any other row that has been counted.
pub fn Totals.table(self, rows: [Text]) -> Text {
  var lines: List<List<Text>> = [["row", "logged Wh", "corrected Wh", "change"]]
  for row in Set.of(rows + @logged.keys() + @corrected.keys()) {
    lines.push(cells(row, @logged.get(row) else 0, @corrected.get(row) else 0))
  }

  lines.push(cells("(farm)", @logged.values().sum(), @corrected.values().sum()))
  unicode.format_table(lines, [:left, :right, :right, :right]).trim_end()
}

fn cells(name: Str, logged: i128, corrected: i128) -> List<Text> {
  sign = if corrected > logged { "+" } else { "" }
  [name, watt_hours(logged), watt_hours(corrected), sign + watt_hours(corrected - logged)]
}

pub fn watt_hours(thousandths: i128) -> Text {
  if thousandths < 0 { return "-" + watt_hours(-thousandths) }
  "{thousandths / 1000}.{Int(thousandths % 1000).zero_pad(3)}"
}

expect watt_hours(-5) == "-0.005"

test "the largest readings add up exactly" {
  var totals = Totals.new()
  for _ in 0..2 { totals.add("A", "B", WattHours.units(Int.max_value())) }
  expect totals.table(["A", "B"]).contains("+18446744073709551.614")
}
