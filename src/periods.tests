import tzdata
import ./local_time { When }

const california = "America/Los_Angeles"

fn zone_of(name: Str) -> Zone { tzdata.load(name) else panic("it's a zone") }

fn cut(from: Str, until: Str, unit: Unit?, name: Str) -> Periods {
  (some(start), some(end)) = (When.read(from), When.read(until)) else panic("they're well formed")
  farm_zone = zone_of(name)
  Periods.of(start.moment_in(farm_zone), end.moment_in(farm_zone), unit, farm_zone)
}

fn lengths(from: Str, until: Str, unit: Unit?, name: Str = california) -> List<Duration> {
  periods = cut(from, until, unit, name)
  List.filled_by(periods.count(), at => periods.edges[at + 1] - periods.edges[at])
}

expect lengths("2026-03-07", "2026-03-10", none) == [71h]
expect lengths("2026-03-07", "2026-03-10", :day) == [24h, 23h, 24h]
expect lengths("2026-10-31T18:00", "2026-11-02T06:00", :day) == [6h, 25h, 6h]
expect lengths("2026-04-15T09:00", "2026-04-15T10:00", :day) == [1h]
expect lengths("2026-01-31", "2026-04-02", :month) == [24h, 24h * 28, 24h * 31 - 1h, 24h]
expect lengths("2026-12-01", "2027-01-01", :month) == [24h * 31]

// Havana skips midnight, and Samoa skipped December 30.
expect lengths("2026-03-07", "2026-03-10", :day, "America/Havana") == [24h, 23h, 24h]
expect lengths("2011-12-29", "2012-01-01", :day, "Pacific/Apia") == [24h, 24h]

// Newfoundland went back from 00:01 to 23:01, so November 7 has begun by the second 23:30.
expect lengths("2010-11-06T23:30:00-03:30", "2010-11-09", :day, "America/St_Johns") == [1470m, 24h]

expect lengths("0000-01-01", "0000-01-03", :day, "UTC") == [24h, 24h]
expect lengths("9999-12-30", "9999-12-31T12:00", :day) == [24h, 12h]
expect lengths("9999-11-30", "9999-12-31", :month) == [24h, 24h * 30]

test "a span has to end after it starts" {
  expect cut(
    "2026-04-15",
    each("2026-04-15", "2026-04-14"),
    each(none, some(Unit.day)),
    california,
  ) fails Problem { message: "--until has to be after --from" }
}

test "there can be 10,000 periods, and no more" {
  (unit, end) = each((Unit.day, "2027-05-19"), (Unit.month, "2833-05-01"))
  expect cut("2000-01-01", end, unit, california).count() == 10_000
  expect cut("2000-01-01", "{end}T00:00:01", unit, california) fails Problem {
    message: "there would be over 10,000 periods",
  }
}

test "a period has its first moment, and not its last" {
  periods = cut("2026-10-31", "2026-11-02", :day, california)
  expect periods.edges.map(edge => periods.find(edge - 1us)) == [none, 0, 1]
  expect periods.edges.map(edge => periods.find(edge)) == [0, 1, none]
}

// This watches the clock, and never asks when a day starts.
test "in any zone, a period starts just when the clocks first show a later day or month" (
  pick: u16,
  changes_back: u8,
  quarters_before: u8,
  quarters: u16,
  unit: Unit,
) {
  names = tzdata.names()
  farm_zone = zone_of(names[Int(pick) % names.size])

  // Since 1980, every offset has been a number of quarters of an hour, as the times here are.
  var near = Moment.epoch() + 24h * 21_000
  for _ in 0..changes_back {
    near = max(farm_zone.previous_change(near) else break, Moment.epoch() + 24h * 4000)
  }

  from = near.round_down(15m) - 15m * Int(quarters_before)
  count = 1 + Int(quarters) % 4000
  var edges: List<Moment> = [from], latest = ""
  for step in -200..count {
    now = from + 15m * step
    shown = farm_zone.format(if unit is :day { "%F" } else { "%Y-%m" }, now)
    if shown <= latest { continue }
    latest = shown
    if step > 0 { edges.push(now) }
  }

  edges.push(from + 15m * count)
  expect Periods.of(from, from + 15m * count, unit, farm_zone).edges == edges
}
