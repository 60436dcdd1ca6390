// The farm's own time. The zones' rules are built in, so the computer's settings never matter.
import tzdata
import zone { Zone }
import ./problem { Problem }

pub fn zone_named(name: Str) -> Zone {
  tzdata.load(name) else {
    advice = "give an IANA name such as America/Los_Angeles"
    fail Problem { message: "there's no zone named \"{name}\"; {advice}" }
  }
}
