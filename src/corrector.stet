// The commands that go through the monthly files.
import io
import printf
import time { YearMonth }
import zone { Zone }
import ./arrangement { Arrangement, RowFile }
import ./copies
import ./exchange { Exchange }
import ./farm { Farm }
import ./journal { Batch }
import ./local_time
import ./monthly
import ./periods { Periods }
import ./problem { Problem }
import ./report { Report }
import ./totals { Totals }
import ./wiring { Link }

data Progress { links: List<Link>, farm_zone: Zone, moved: Int = 0, skipped: Int = 0 }

fn Progress.new(site: Farm) -> Progress {
  book = site.book()
  Progress { links: book.wiring().links, farm_zone: book.time_zone() }
}

pub fn preview(site: Farm) {
  claim never uses files except [files.read]

  report_left_out(site, _ => true)
  var progress = Progress.new(site)
  for month in site.months() {
    progress.each_exchange(site, month, site.arrangement(month), _ => none)
  }

  Console.print("Would move {count_of(progress.moved)}.")
  progress.check()
}

pub fn apply(site: Farm, assume_closed: Bool) {
  report_left_out(site, _ => true)
  site.add_marks()
  var progress = Progress.new(site)
  for month in site.months() {
    applied = site.settle_arrangement(month)
    var batch = Batch.new()
    progress.each_exchange(site, month, applied, planned => {
      site.carry_out(edit batch, planned, applied, assume_closed)
    })

    site.conclude(batch, applied)
  }

  Console.print("Moved {count_of(progress.moved)}.")
  progress.check()
  print_totals(site, site.months())
}

pub fn report_totals(site: Farm, only: YearMonth?) {
  report_left_out(site, month => only is none or only == month)
  print_totals(site, site.months().filter(month => only is none or only == month))
}

// Nothing is printed on standard output until every file that matters has been counted.
pub fn print_report(site: Farm, periods: Periods, farm_zone: Zone) {
  claim never uses files except [files.read]

  span = periods.whole()
  report_left_out(site, month => monthly.may_hold(month, span))
  months = site.months().filter(month => monthly.may_hold(month, span))
  links = site.book().wiring().links
  var bill = Report.new(periods, site.rows)
  each_file(site, months, (file, month, applied) => bill.add_file(file, month, applied, links))

  io.with_stdout(add => {
    add(report.header)
    for period in 0..periods.count() { add(bill.lines(period, farm_zone)) }
  })

  if bill.misplaced() > 0 { problem.warn(reminder(bill.misplaced())) }
}

fn report_left_out(site: Farm, is_wanted: fn(YearMonth) -> Bool) {
  for name in site.symbolic_links {
    problem.warn("left out {name}: it's a symbolic link, and links aren't followed")
  }

  for month in site.archived_months() {
    if not is_wanted(month) { continue }
    problem.warn("left out {month}: it was corrected, and its files are missing")
  }
}

// Plans each group's exchange in turn, and passes it to `carry_out`, which returns why it wasn't
// made, if it wasn't. Groups share no files, so one that has a problem doesn't hold up the others.
fn Progress.each_exchange<E>(
  edit self,
  site: Farm,
  month: YearMonth,
  applied: Arrangement,
  carry_out: fn(Exchange) -> Problem? fails E,
) {
  for rows in exchange.connected_rows(month, applied, @links) {
    planned = plan(site, month, rows, applied.only(rows), @links) catch e {
      @skip(month, rows, "{e}")
      continue
    }

    if planned.moves.is_empty() { continue }
    if carry_out(planned) is some(obstacle) {
      @skip(month, rows, obstacle.message)
      continue
    }

    print_moves(planned, @farm_zone)
    @moved += planned.moves.sum(move => move.count)
  }
}

fn plan(
  site: Farm,
  month: YearMonth,
  rows: [Text],
  applied: Arrangement,
  links: [Link],
) -> Exchange {
  var group = Map<Text, List<u8>?>()
  for row in rows { group[row] = site.read(row, month) }
  empty_rows = rows.filter(row => site.has_empty_file(row, month))
  exchange.plan(month, group, applied, links, empty_rows)
}

fn Progress.skip(edit self, month: YearMonth, rows: [Text], reason: Str) {
  problem.warn("skipped {month} for {rows.join(", ")}: {reason}")
  @skipped += 1
}

fn Progress.check(self) {
  if @skipped > 0 {
    groups = @skipped.with_noun("group of files was", "groups of files were")
    fail Problem { message: "{groups} skipped" }
  }
}

fn print_moves(planned: Exchange, farm_zone: Zone) {
  for move in planned.moves {
    from = monthly.file_name(move.from, planned.month)
    to = monthly.file_name(move.to, planned.month)
    times = [move.first, move.last].map(moment => local_time.format(moment, farm_zone)).join(" to ")
    Console.print(printf.replace_control_chars("{from} -> {to}: {count_of(move.count)}, {times}"))
  }
}

fn count_of(readings: Int) -> Text { readings.with_noun("reading", "readings") }

// The totals follow the corrections, whether or not the readings have been moved yet.
fn print_totals(site: Farm, months: [YearMonth]) {
  links = site.book().wiring().links
  var sums = Totals.new()
  each_file(site, months, (file, month, applied) => sums.add_file(file, month, applied, links))

  Console.print(sums.table(site.rows))
  if sums.misplaced > 0 { Console.print(reminder(sums.misplaced)) }
}

fn reminder(misplaced: Int) -> Text {
  "Run apply to move {count_of(misplaced)} that these totals already count as moved."
}

// Traces each row's file for each of these months, and passes it to `count`. Fails at a file that's
// damaged, edited, lost or copied back.
fn each_file(site: Farm, months: [YearMonth], count: fn(RowFile, YearMonth, Arrangement)) {
  for month in months {
    applied = site.arrangement(month)
    holders = copies.holders_in(applied)

    // A row that has a record counts even if its folder has gone, so that the loss is noticed.
    var rows = Set.of(site.rows)
    rows.extend(applied.records.keys())
    for row in rows {
      contents = site.read(row, month)
      file = applied.trace(row, month, contents) else continue
      bytes = contents else panic("only a file with contents is traced")
      copies.check_alone(file, month, bytes, applied, holders, holder => site.read(holder, month))
      count(file, month, applied)
    }
  }
}
