// Sorts readings out among the rows that own them.
import ./monthly { Line }
import ./wiring { Link, true_row }

// `sensor` and `position` say where the reading was first logged, and follow it from file to file.
pub data Reading { sensor: Str, position: Size, line: Line }

pub spec fn true_owner(reading: Reading, links: [Link]) -> Str {
  true_row(links, reading.sensor, reading.line.time)
}

pub spec fn has_number(reading: Reading) -> Bool { reading.line.energy is not none }

// In thousandths of a watt-hour. A blank reading has no energy.
pub spec fn energy_of(reading: Reading) -> Int { reading.line.energy?.units else 0 }

pub spec fn energy_at(readings: [Reading], time: Moment) -> Int {
  readings.sum(reading => if reading.line.time == time { energy_of(reading) } else { 0 })
}

// Returns the readings of each row that has any.
pub fn by_owner(readings: [Reading], links: [Link]) -> Map<Text, List<Reading>> {
  claim every row: Text {
    (result.get(row) else []) == readings.filter(reading => true_owner(reading, links) == row)
  }

  var piles = Map<Text, List<Reading>>()
  for reading in readings {
    row = wiring.owner(links, reading.sensor, reading.line.time)
    piles.get_or_insert(row, []).push(reading)
  }

  piles
}

// A file with only its own sensor's readings has them as they were logged, even if a clock was set
// back meanwhile. Any other file is in order of time.
pub spec fn is_in_file_order(row: Str, readings: [Reading]) -> Bool {
  if readings.all(reading => reading.sensor == row) {
    every at in 1..readings.size { readings[at - 1].position <= readings[at].position }
  } else {
    every at in 1..readings.size { readings[at - 1].line.time <= readings[at].line.time }
  }
}

// Whether these are the row's own readings from the first on, as its logger wrote them.
pub spec fn is_as_logged(row: Str, readings: [Reading]) -> Bool {
  every at, reading in readings { reading.sensor == row and reading.position == at }
}

// However a sensor's readings were scattered, they go back in the order they were logged.
pub proof fn logged_order_comes_back(row: Str, logged: [Reading], returned: [Reading]) {
  require is_as_logged(row, logged)
  require is_permutation(returned, logged), is_in_file_order(row, returned)
  claim returned == logged

  permutation_sorted(returned, logged, (first, second) => first.position < second.position)
}

pub fn in_file_order(row: Str, pile: [Reading]) -> List<Reading> {
  from pile
  claim is_permutation(result, pile) and is_in_file_order(row, result)

  if pile.all(reading => reading.sensor == row) {
    return pile.sorted_by(reading => reading.position)
  }

  pile.sorted_by(reading => (reading.line.time, reading.position))
}
