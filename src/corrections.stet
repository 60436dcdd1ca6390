// The book of corrections that the technicians have entered.
import json { Json }
import time
import ./problem { Problem }
import ./wiring { Clash, Link, Span, Wiring }

// The sensor that reports under the name `sensor` was really measuring `row`.
pub data Pair { sensor: Text, row: Text }

pub data Correction { number: Int, span: Span, pairs: List<Pair>, note: Text = "" }

// The corrections are in the order they were entered. A withdrawn one's number isn't used again.
pub data Book { corrections: List<Correction> = [], last_number: Int = 0 }

pub Book is Json { is_saved = true }

// Returns the new correction's number.
pub fn Book.add(edit self, span: Span, pairs: [Pair], note: Str) -> Int {
  number = @last_number.checked_add(1) else fail Problem { message: "there are no numbers left" }
  @corrections.push(Correction { number, span, pairs, note })
  @last_number = number
  number
}

pub fn Book.position_of(self, number: Int) -> Int {
  @corrections.find_where(correction => correction.number == number)
    else fail Problem { message: "there's no correction {number}" }
}

pub fn Book.withdraw(edit self, numbers: [Int]) {
  for number in numbers { _ = @position_of(number) }
  @corrections.retain(correction => not numbers.has(correction.number))
}

// Composes the corrections, or fails if they don't make sense together.
pub fn Book.wiring(self) -> Wiring {
  claim if succeeds {
    result.links == @corrections.flat_map(correction => correction.links())
  }

  for correction in @corrections { correction.check() }
  links = @corrections.flat_map(correction => correction.links())
  Wiring.of(links) catch clash { fail describe(clash) }
}

fn Correction.links(self) -> List<Link> {
  @pairs.map(pair => Link { sensor: pair.sensor, row: pair.row, span: @span })
}

fn Correction.check(self) {
  if @span.until is some(end) and end <= @span.from {
    fail Problem { message: "a correction has to end after it starts" }
  }

  var sensors = Set<Text>()
  for pair in @pairs {
    if sensors.has(pair.sensor) {
      fail Problem { message: "sensor {pair.sensor} is named twice" }
    }

    sensors.add(pair.sensor)
  }
}

fn describe(clash: Clash) -> Problem {
  sensors = "sensors {clash.first} and {clash.second}"
  Problem {
    message: "{sensors} would both have row {clash.row} at {time.Timestamp.of(clash.time)}",
  }
}
