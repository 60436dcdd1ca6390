fn zone_of(name: Str) -> Zone {
  zone_named(name) catch e { panic("{e}") }
}

fn at(text: Str) -> Moment { time.parse(text) else panic("it has an offset") }

test "a time is printed with the offset at that moment" {
  for (name, moment, printed) in [
    ("America/Los_Angeles", "2026-11-01T08:30:00Z", "2026-11-01T01:30:00-07:00"),
    ("America/Los_Angeles", "2026-11-01T09:30:00Z", "2026-11-01T01:30:00-08:00"),
    ("America/Los_Angeles", "1800-01-01T07:52:58Z", "1800-01-01T00:00:58-07:52"),
    ("Asia/Kolkata", "2026-04-15T00:00:00.000001Z", "2026-04-15T05:30:00.000001+05:30"),
    ("Asia/Kolkata", "9999-12-31T23:59:59Z", "9999-12-31T23:59:59Z"),
    ("Europe/London", "2026-01-15T12:00:00Z", "2026-01-15T12:00:00Z"),
    ("Europe/London", "2026-07-15T12:00:00Z", "2026-07-15T13:00:00+01:00"),
  ] {
    expect format(at(moment), zone_of(name)) == printed
  }
}

test "in every zone, a printed time reads back as the same moment" {
  for name in tzdata.names() {
    farm_zone = zone_of(name)
    for year in ["0000", "1800", "1930", "1970", "2026", "9999"] {
      for moment in [at("{year}-01-01T00:00:00Z"), at("{year}-12-31T23:59:59.999999Z")] {
        expect time.parse(format(moment, farm_zone)) == moment
      }
    }
  }
}

fn meaning(text: Str, name: Str) -> Text {
  when = When.read(text) else panic("it's well formed")
  "{Timestamp.of(when.moment_in(zone_of(name)) catch e { return e.message })}"
}

test "a date means the day's first moment, even if midnight is skipped or comes twice" {
  expect meaning("2026-04-15", "UTC") == "2026-04-15T00:00:00Z"
  expect meaning("2026-04-15", "America/Los_Angeles") == "2026-04-15T07:00:00Z"
  expect meaning("2026-03-08", "America/Havana") == "2026-03-08T05:00:00Z"
  expect meaning("2026-11-01", "America/Havana") == "2026-11-01T04:00:00Z"

  // Samoa had no December 30.
  expect meaning(each("2011-12-30", "2011-12-31"), "Pacific/Apia") == "2011-12-30T10:00:00Z"
}

test "a time means the farm's clock, unless it has an offset" {
  for (text, moment) in [
    ("2026-04-15T09:30", "2026-04-15T16:30:00Z"),
    ("2026-04-15T09:30:05", "2026-04-15T16:30:05Z"),
    ("2026-03-08T01:59:59", "2026-03-08T09:59:59Z"),
    ("2026-03-08T03:00", "2026-03-08T10:00:00Z"),
    ("2026-11-01T00:59:59", "2026-11-01T07:59:59Z"),
    ("2026-11-01T02:00", "2026-11-01T10:00:00Z"),
    ("2026-11-01T01:30:00-08:00", "2026-11-01T09:30:00Z"),
    ("2026-03-08T02:30:00+02:00", "2026-03-08T00:30:00Z"),
  ] {
    expect meaning(text, "America/Los_Angeles") == moment
  }
}

test "a time that the clocks skip or show twice needs an offset" {
  expect meaning("2026-03-08T02:00", "America/Los_Angeles")
    == "the farm's clocks skip 2026-03-08T02:00:00; give a time with an offset, such as 2026-03-08T01:00:00-08:00 or 2026-03-08T03:00:00-07:00"
  expect meaning("2026-11-01T01:00", "America/Los_Angeles")
    == "the farm's clocks show 2026-11-01T01:00:00 twice; give a time with an offset, such as 2026-11-01T01:00:00-07:00 or 2026-11-01T01:00:00-08:00"
}

test "a time beyond the calendar's ends is refused" {
  expect meaning("9999-12-31", "America/Los_Angeles") == "9999-12-31T08:00:00Z"
  expect meaning("9999-12-31T16:00", "America/Los_Angeles").contains("outside the years")
  expect meaning("0000-01-01", "UTC") == "0000-01-01T00:00:00Z"
  expect meaning("0000-01-01", "Asia/Kolkata").contains("outside the years")
  expect meaning("9999-12-31T23:59:59.999999Z", "Asia/Kolkata") == "9999-12-31T23:59:59.999999Z"
}

test "no other form of time is read" {
  for text in [
    "2026-04-15T", "2026-04-15T09", "2026-04-15T24:00", "2026-04-15T09:30:00.5", "09:30",
  ] {
    expect When.read(text) is none
  }
}
