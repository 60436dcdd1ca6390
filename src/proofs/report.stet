// Why a report's periods add up to its whole span, and why blank readings change nothing in it.
part of report

// However a span is cut, any amount that's summed over its periods comes to the same as over the
// whole span. So no reading is billed twice or missed.
pub proof fn parts_add_up(readings: [Reading], periods: Periods, amount: fn(Reading) -> Int) {
  claim range_list(0, periods.edges.size - 1)
      .sum(period => within(readings, periods, period).sum(amount))
    == readings.filter(reading => periods.spans(reading.line.time)).sum(amount)

  first_parts_add_up(readings, periods, periods.edges.size - 1, amount)
}

proof fn first_parts_add_up(
  readings: [Reading],
  periods: Periods,
  count: Int,
  amount: fn(Reading) -> Int,
) {
  require 0 <= count < periods.edges.size
  claim range_list(0, count).sum(period => within(readings, periods, period).sum(amount))
    == readings
      .filter(reading => periods.edges[0] <= reading.line.time < periods.edges[count])
      .sum(amount)

  if count > 0 {
    first_parts_add_up(readings, periods, count - 1, amount)
    next_part_adds(readings, periods, count - 1, amount)
  }
}

proof fn next_part_adds(
  readings: [Reading],
  periods: Periods,
  period: Int,
  amount: fn(Reading) -> Int,
) {
  require 0 <= period < periods.edges.size - 1
  claim readings
      .filter(reading => periods.edges[0] <= reading.line.time < periods.edges[period + 1])
      .sum(amount)
    == readings
        .filter(reading => periods.edges[0] <= reading.line.time < periods.edges[period])
        .sum(amount)
      + within(readings, periods, period).sum(amount)

  if readings.size > 0 {
    next_part_adds(readings[..readings.size - 1], periods, period, amount)
  }
}

// Counting a file gives each period the same bill as if the file had no blank readings.
pub proof fn blanks_change_no_bill(
  counted: Report,
  without_blanks: Report,
  before: Report,
  holder: Str,
  held: [Reading],
  links: [Link],
  period: Int,
) {
  require has_billed(counted, before, holder, held, links)
  require has_billed(
    without_blanks,
    before,
    holder,
    held.filter(reading => has_number(reading)),
    links,
  )
  require 0 <= period < before.tallies.size

  spec tally = counted.tallies[period]
  spec other = without_blanks.tallies[period]
  claim totals.have_same_energies(tally.totals, other.totals)
  claim every row: Text {
    (tally.owned.get(row) else 0) == (other.owned.get(row) else 0)
  }

  blanks_leave_each_period(held, before.periods, period)
  totals.blanks_change_no_energy(
    tally.totals,
    other.totals,
    before.tallies[period].totals,
    holder,
    within(held, before.periods, period),
    links,
  )
}

proof fn blanks_leave_each_period(held: [Reading], periods: Periods, period: Int) {
  require 0 <= period < periods.edges.size - 1
  claim within(held.filter(reading => has_number(reading)), periods, period)
    == within(held, periods, period).filter(reading => has_number(reading))

  if held.size > 0 {
    blanks_leave_each_period(held[..held.size - 1], periods, period)
  }
}
