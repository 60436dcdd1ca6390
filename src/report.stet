// Each row's readings and energy in each period of a bill.
import csv
import time { YearMonth }
import zone { Zone }
import ./arrangement { Arrangement }
import ./local_time
import ./monthly
import ./periods { Periods }
import ./readings { Reading }
import ./totals { Totals, watt_hours }
import ./wiring { Link }

pub const header = "from,until,row,readings,logged_wh,corrected_wh,change_wh\n"

// One period's sums. `owned` has how many readings truly belong to each row.
data Tally { totals: Totals, owned: Map<Text, Int> }

pub type Report {
  pub readonly periods: Periods,
  tallies: List<Tally>,  // one for each period
  rows: Set<Text>,       // the farm's, and then any other that owns a reading in any period
}

pub fn Report.new(take periods: Periods, rows: [Text]) -> Report {
  tallies = List.filled(periods.count(), Tally { totals: Totals.new(), owned: Map() })
  Report { periods, tallies, rows: Set.of(rows) }
}

// Counts the row's file for the month, if it has one.
pub fn Report.add_file(
  edit self,
  row: Str,
  month: YearMonth,
  contents: [u8]?,
  applied: Arrangement,
  all_links: [Link],
) {
  file = applied.trace(row, month, contents) else return
  links = wiring.narrowed(all_links, applied.sensors_in(row), monthly.span_of(month))
  for reading in file.readings {
    period = @periods.find(reading.line.time) else continue
    owner = wiring.owner(links, reading.sensor, reading.line.time)
    @tallies[period].add(row, reading, owner)
    if owner != row { @rows.add(owner) }
  }
}

fn Tally.add(edit self, holder: Str, reading: Reading, owner: Str) {
  @totals.add_reading(holder, reading, owner)
  @owned.increment(owner)
}

// How many of the counted readings aren't in their true row's file yet.
pub fn Report.misplaced(self) -> Int { @tallies.sum(tally => tally.totals.misplaced) }

// Returns one period's lines of CSV.
pub fn Report.lines(self, period: Int, farm_zone: Zone) -> Text {
  times = @periods.edges[period..period + 2].map(edge => local_time.format(edge, farm_zone))
  owned = @tallies[period].owned
  logged = @tallies[period].totals.logged
  corrected = @tallies[period].totals.corrected

  var lines = ""
  for row in @rows {
    own = cells(row, owned.get(row) else 0, logged.get(row) else 0, corrected.get(row) else 0)
    csv.add_exact_row(edit lines, (copy times) + own, ',', :lf)
  }

  whole = cells("(farm)", owned.values().sum(), logged.values().sum(), corrected.values().sum())
  csv.add_exact_row(edit lines, times + whole, ',', :lf)
  lines
}

fn cells(name: Str, count: Int, logged: i128, corrected: i128) -> List<Text> {
  [name, "{count}", watt_hours(logged), watt_hours(corrected), watt_hours(corrected - logged)]
}
