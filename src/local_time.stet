// The farm's own time. The zones' rules are built in, so the computer's settings never matter.
import time { Timestamp }
import tzdata
import zone { Zone }
import ./problem { Problem }

pub fn zone_named(name: Str) -> Zone {
  tzdata.load(name) else {
    advice = "give an IANA name such as America/Los_Angeles"
    fail Problem { message: "there's no zone named \"{name}\"; {advice}" }
  }
}

// RFC 3339 has no seconds in an offset. Where an old offset had some, the time of day takes them.
pub fn format(moment: Moment, farm_zone: Zone) -> Text {
  Timestamp.of(moment).format_with_offset(farm_zone.offset_at(moment).seconds / 60)
}
