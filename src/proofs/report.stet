// Why a report's periods add up to its whole span.
part of report

// However a span is cut, any amount that's summed over its periods comes to the same as over the
// whole span. So no reading is billed twice or missed.
pub proof fn parts_add_up(readings: [Reading], periods: Periods, amount: fn(Reading) -> Int) {
  claim range_list(0, periods.edges.size - 1)
      .sum(period => within(readings, periods, period).sum(amount))
    == readings.filter(reading => periods.spans(reading.line.time)).sum(amount)

  first_parts_add_up(readings, periods, periods.edges.size - 1, amount)
}

proof fn first_parts_add_up(
  readings: [Reading],
  periods: Periods,
  count: Int,
  amount: fn(Reading) -> Int,
) {
  require 0 <= count < periods.edges.size
  claim range_list(0, count).sum(period => within(readings, periods, period).sum(amount))
    == readings
      .filter(reading => periods.edges[0] <= reading.line.time < periods.edges[count])
      .sum(amount)

  if count > 0 {
    first_parts_add_up(readings, periods, count - 1, amount)
    next_part_adds(readings, periods, count - 1, amount)
  }
}

proof fn next_part_adds(
  readings: [Reading],
  periods: Periods,
  period: Int,
  amount: fn(Reading) -> Int,
) {
  require 0 <= period < periods.edges.size - 1
  claim readings
      .filter(reading => periods.edges[0] <= reading.line.time < periods.edges[period + 1])
      .sum(amount)
    == readings
        .filter(reading => periods.edges[0] <= reading.line.time < periods.edges[period])
        .sum(amount)
      + within(readings, periods, period).sum(amount)

  if readings.size > 0 {
    next_part_adds(readings[..readings.size - 1], periods, period, amount)
  }
}
