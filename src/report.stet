// Each row's readings and energy in each period of a bill.
part proofs/report

import csv
import time { YearMonth }
import zone { Zone }
import ./arrangement { Arrangement, RowFile, is_stored_as }
import ./local_time
import ./monthly
import ./periods { Periods }
import ./readings { Reading, has_number, true_owner }
import ./totals { Totals, has_counted, watt_hours }
import ./wiring { Link }

pub const header = "from,until,row,readings,logged_wh,corrected_wh,change_wh\n"

// One period's sums. `owned` has how many readings with a number truly belong to each row.
data Tally { totals: Totals, owned: Map<Text, Int> }

pub type Report {
  pub readonly periods: Periods,
  tallies: List<Tally>,  // one for each period
  rows: Set<Text>,       // the farm's, and then any other that owns a reading in any period
}
  claim @tallies.size == @periods.edges.size - 1

pub fn Report.new(take periods: Periods, rows: [Text]) -> Report {
  claim result.periods == periods
  claim every tally in result.tallies {
    tally.owned.is_empty() and tally.totals.logged.is_empty() and tally.totals.corrected.is_empty()
  }

  tallies = List.filled(periods.count(), Tally { totals: Totals.new(), owned: Map() })
  Report { periods, tallies, rows: Set.of(rows) }
}

spec fn within(readings: [Reading], periods: Periods, period: Int) -> [Reading] {
  readings.filter(reading => periods.is_in(period, reading.line.time))
}

// Whether each period has counted just those of the holder's readings whose times are in it.
spec fn has_billed(
  after: Report,
  before: Report,
  holder: Str,
  held: [Reading],
  links: [Link],
) -> Bool {
  after.periods == before.periods and every period in 0..before.tallies.size {
    has_tallied(
      after.tallies[period],
      before.tallies[period],
      holder,
      within(held, before.periods, period),
      links,
    )
  }
}

spec fn has_tallied(
  after: Tally,
  before: Tally,
  holder: Str,
  held: [Reading],
  links: [Link],
) -> Bool {
  has_counted(after.totals, before.totals, holder, held, links) and every row: Text {
    (after.owned.get(row) else 0)
      == (before.owned.get(row) else 0)
        + held.count(reading => has_number(reading) and true_owner(reading, links) == row)
  }
}

// Counts a file that `applied` has traced.
pub fn Report.add_file(
  edit self,
  file: RowFile,
  month: YearMonth,
  applied: Arrangement,
  all_links: [Link],
) {
  claim succeeds
  claim every contents: List<u8> {
    if is_stored_as(file, contents, applied.records.get(file.row), month) {
      has_billed(self, old self, file.row, file.readings, all_links)
    }
  }

  row = file.row
  links = wiring.narrowed(all_links, applied.sensors_in(row), monthly.span_of(month))
  for at, reading in file.readings {
    invariant every contents: List<u8> {
      if is_stored_as(file, contents, applied.records.get(row), month) {
        has_billed(self, old self, row, file.readings[..at], all_links)
      }
    }

    prove every period in 0..@tallies.size {
      within(file.readings[..at + 1], @periods, period)
        == within(file.readings[..at], @periods, period)
          + if @periods.is_in(period, reading.line.time) { [reading] } else { [] }
    }

    period = @periods.find(reading.line.time) else continue
    owner = wiring.owner(links, reading.sensor, reading.line.time)
    @tallies[period].add(row, reading, owner)
    if owner != row { @rows.add(owner) }
  }
}

fn Tally.add(edit self, holder: Str, reading: Reading, owner: Str) {
  claim every start: Tally, held: List<Reading>, links: List<Link> {
    if owner == true_owner(reading, links) and has_tallied(old self, start, holder, held, links) {
      has_tallied(self, start, holder, held + [reading], links)
    }
  } by {
    prove every row: Text {
      (held + [reading]).count(other => has_number(other) and true_owner(other, links) == row)
        == held.count(other => has_number(other) and true_owner(other, links) == row)
          + if has_number(reading) and true_owner(reading, links) == row { 1 } else { 0 }
    }
  }

  @totals.add_reading(holder, reading, owner)
  if reading.line.energy is not none { @owned.get_or_insert(owner, 0) += 1 }
}

// How many of the counted readings aren't in their true row's file yet.
pub fn Report.misplaced(self) -> Int { @tallies.sum(tally => tally.totals.misplaced) }

// Returns one period's lines of CSV.
pub fn Report.lines(self, period: Int, farm_zone: Zone) -> Text {
  times = @periods.edges[period..period + 2].map(edge => local_time.format(edge, farm_zone))
  owned = @tallies[period].owned
  logged = @tallies[period].totals.logged
  corrected = @tallies[period].totals.corrected

  var lines = ""
  for row in @rows {
    own = cells(row, owned.get(row) else 0, logged.get(row) else 0, corrected.get(row) else 0)
    csv.add_exact_row(edit lines, (copy times) + own, ',', :lf)
  }

  whole = cells("(farm)", owned.values().sum(), logged.values().sum(), corrected.values().sum())
  csv.add_exact_row(edit lines, times + whole, ',', :lf)
  lines
}

fn cells(name: Str, count: Int, logged: i128, corrected: i128) -> List<Text> {
  [name, "{count}", watt_hours(logged), watt_hours(corrected), watt_hours(corrected - logged)]
}
