// The book of corrections that the technicians have entered, which also keeps the farm's zone.
import json { Json }
import zone { Zone }
import ./local_time
import ./problem { Problem }
import ./records
import ./wiring { Clash, Link, Span, Wiring, is_during, true_row }

// The sensor that reports under the name `sensor` was really measuring `row`.
pub data Pair { sensor: Text, row: Text }

pub data Correction { number: Int, span: Span, pairs: List<Pair>, note: Text = "" }

// The corrections are in the order they were entered. A withdrawn one's number isn't used again.
pub data Book {
  corrections: List<Correction> = [],
  last_number: Int = 0,
  zone: Text? = none,  // the farm's, once it's been set, even to UTC
}

pub Book is Json { is_saved = true }

pub fn Book.zone_name(self) -> Str { @zone else "UTC" }

pub fn Book.time_zone(self) -> Zone {
  local_time.zone_named(@zone_name()) catch e {
    fail Problem { message: "{records.book} is damaged: {e}" }
  }
}

// Fails if the saved name isn't a zone's. Every command that needs the zone would refuse it, so it
// mustn't be shown as the one that's in force.
pub fn Book.check_zone(self) { _ = @time_zone() }

pub fn Book.set_zone(edit self, name: Str) {
  // The corrections alone say who owns a reading, and they keep their moments.
  claim @corrections == old @corrections

  _ = local_time.zone_named(name)
  @zone = name
}

pub fn Book.has_anything_to_lose(self) -> Bool { not @corrections.is_empty() or @zone is not none }

// Returns the new correction's number.
pub fn Book.add(edit self, span: Span, pairs: [Pair], note: Str) -> Int {
  number = @last_number.checked_add(1) else fail Problem { message: "there are no numbers left" }
  @corrections.push(Correction { number, span, pairs, note })
  @last_number = number
  number
}

pub fn Book.position_of(self, number: Int) -> Int {
  @corrections.find_where(correction => correction.number == number)
    else fail Problem { message: "there's no correction {number}" }
}

pub fn Book.withdraw(edit self, numbers: [Int]) {
  for number in numbers { _ = @position_of(number) }
  @corrections.retain(correction => not numbers.has(correction.number))
}

// The row that the technicians have put a sensor on: that of the last correction which names the
// sensor and is in force at the time, or else the sensor's own.
pub spec fn stated_row(corrections: [Correction], sensor: Str, time: Moment) -> Str {
  last = corrections.last() else return sensor
  earlier = stated_row(corrections[..corrections.size - 1], sensor, time)
  if is_during(time, last.span) { paired_row(last.pairs, sensor) else earlier } else { earlier }
}

spec fn paired_row(pairs: [Pair], sensor: Str) -> Str? {
  last = pairs.last() else return none
  if last.sensor == sensor { return last.row }
  paired_row(pairs[..pairs.size - 1], sensor)
}

spec fn is_well_formed(correction: Correction) -> Bool {
  is_during(correction.span.from, correction.span) and every at, pair in correction.pairs {
    every earlier in correction.pairs[..at] { earlier.sensor != pair.sensor }
  }
}

spec fn never_share_a_row(corrections: [Correction]) -> Bool {
  every first: Text, second: Text, time: Moment {
    first == second or stated_row(corrections, first, time) != stated_row(corrections, second, time)
  }
}

// Composes the corrections, or fails if they don't make sense together.
pub fn Book.wiring(self) -> Wiring {
  claim if succeeds {
    every sensor: Text, time: Moment {
      true_row(result.links, sensor, time) == stated_row(@corrections, sensor, time)
    }
  }

  // Corrections that give two sensors the same row are refused, and no sound ones are.
  claim succeeds
    == (never_share_a_row(@corrections)
      and every correction in @corrections { is_well_formed(correction) })

  for correction in @corrections { correction.check() }
  Wiring.of(links_of(@corrections)) catch clash { fail describe(clash, @time_zone()) }
}

fn links_of(corrections: [Correction]) -> List<Link> {
  claim every sensor: Text, time: Moment {
    true_row(result, sensor, time) == stated_row(corrections, sensor, time)
  }

  var links = List<Link>()
  for correction in corrections {
    spec before = links
    for done, pair in correction.pairs {
      invariant every sensor: Text, time: Moment {
        true_row(links, sensor, time)
          == if is_during(time, correction.span) {
            paired_row(correction.pairs[..done], sensor) else true_row(before, sensor, time)
          } else {
            true_row(before, sensor, time)
          }
      }

      links.push(Link { sensor: pair.sensor, row: pair.row, span: correction.span })
    }
  }

  links
}

fn Correction.check(self) {
  claim succeeds == is_well_formed(self)

  if @span.until is some(end) and end <= @span.from {
    fail Problem { message: "a correction has to end after it starts" }
  }

  var sensors = Set<Text>()
  for at, pair in @pairs {
    invariant every sensor: Text {
      sensors.has(sensor) == @pairs[..at].any(done => done.sensor == sensor)
    }

    if sensors.has(pair.sensor) {
      fail Problem { message: "sensor {pair.sensor} is named twice" }
    }

    sensors.add(pair.sensor)
  }
}

fn describe(clash: Clash, farm_zone: Zone) -> Problem {
  sensors = "sensors {clash.first} and {clash.second}"
  time = local_time.format(clash.time, farm_zone)
  Problem { message: "{sensors} would both have row {clash.row} at {time}" }
}
