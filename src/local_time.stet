// The farm's own time. The zones' rules are built in, so the computer's settings never matter.
import time { Date, TimeOfDay, Timestamp }
import tzdata
import zone { LocalTime, Zone }
import ./problem { Problem }

pub fn zone_named(name: Str) -> Zone {
  tzdata.load(name) else {
    advice = "give an IANA name such as America/Los_Angeles"
    fail Problem { message: "there's no zone named \"{name}\"; {advice}" }
  }
}

// RFC 3339 has no seconds in an offset. Where an old offset had some, the time of day takes them.
pub fn format(moment: Moment, farm_zone: Zone) -> Text {
  Timestamp.of(moment).format_with_offset(farm_zone.offset_at(moment).seconds / 60)
}

// A time as it's given on the command line, before the farm's zone is known.
pub type When = date(Date) | on_clock(LocalTime) | exact(Moment)

pub When is Shown, FromText {
  fn text(self) -> Text {
    match self {
      :date(date) => "{date}"
      :on_clock(shown) => "{shown}"
      :exact(moment) => "{moment}"
    }
  }

  fn read(text: Str) -> When? {
    if Date.parse(text) is some(date) { return :date(date) }
    if time.parse(text) is some(moment) { return :exact(moment) }

    // A LocalTime would drop the end of a long fraction in silence.
    if text.has('.') { return none }
    (day, hour) = text.cut('T')
    :on_clock(LocalTime { date: try Date.parse(day), time: try TimeOfDay.parse(try hour) })
  }
}

pub fn When.moment_in(self, farm_zone: Zone) -> Moment {
  moment = match self {
    :date(date) => farm_zone.start_of_day(date)
    :on_clock(shown) => match farm_zone.to_moment(shown) {
      :unique(only) => only
      :ambiguous(first, second) => fail needs_offset("show {shown} twice", first, second, farm_zone)
      :skipped(first, second) => fail needs_offset("skip {shown}", first, second, farm_zone)
    }
    :exact(given) => given
  }

  // No other moment could be printed.
  if not (time.min_millis <= moment.ms() <= time.max_millis) {
    fail Problem { message: "{self} is outside the years 0 to 9999 in UTC" }
  }

  moment
}

fn needs_offset(trouble: Str, first: Moment, second: Moment, farm_zone: Zone) -> Problem {
  choices = "{format(first, farm_zone)} or {format(second, farm_zone)}"
  Problem { message: "the farm's clocks {trouble}; give a time with an offset, such as {choices}" }
}
