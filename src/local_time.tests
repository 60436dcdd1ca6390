fn zone_of(name: Str) -> Zone {
  zone_named(name) catch e { panic("{e}") }
}

fn at(text: Str) -> Moment { time.parse(text) else panic("it has an offset") }

test "a time is printed with the offset at that moment" {
  for (name, moment, printed) in [
    ("America/Los_Angeles", "2026-11-01T08:30:00Z", "2026-11-01T01:30:00-07:00"),
    ("America/Los_Angeles", "2026-11-01T09:30:00Z", "2026-11-01T01:30:00-08:00"),
    ("America/Los_Angeles", "1800-01-01T07:52:58Z", "1800-01-01T00:00:58-07:52"),
    ("Asia/Kolkata", "2026-04-15T00:00:00.000001Z", "2026-04-15T05:30:00.000001+05:30"),
    ("Asia/Kolkata", "9999-12-31T23:59:59Z", "9999-12-31T23:59:59Z"),
    ("Europe/London", "2026-01-15T12:00:00Z", "2026-01-15T12:00:00Z"),
    ("Europe/London", "2026-07-15T12:00:00Z", "2026-07-15T13:00:00+01:00"),
  ] {
    expect format(at(moment), zone_of(name)) == printed
  }
}

test "in every zone, a printed time reads back as the same moment" {
  for name in tzdata.names() {
    farm_zone = zone_of(name)
    for year in ["0000", "1800", "1930", "1970", "2026", "9999"] {
      for moment in [at("{year}-01-01T00:00:00Z"), at("{year}-12-31T23:59:59.999999Z")] {
        expect time.parse(format(moment, farm_zone)) == moment
      }
    }
  }
}
