// Sorts readings out among the rows that own them.
import ./monthly { Line }
import ./wiring { Link, true_row }

// `sensor` and `position` say where the reading was first logged, and follow it from file to file.
pub data Reading { sensor: Str, position: Size, line: Line }

spec fn energy_at(readings: [Reading], time: Moment) -> Int {
  readings.sum(reading => if reading.line.time == time { reading.line.energy.units } else { 0 })
}

// Returns the readings of each row that has any.
pub fn by_owner(readings: [Reading], links: [Link]) -> Map<Text, List<Reading>> {
  claim every row, pile in result {
    every reading in pile { true_row(links, reading.sensor, reading.line.time) == row }
  }

  // No reading is lost, doubled, altered or made up.
  claim every reading: Reading {
    result.values().sum(pile => pile.count_of(reading)) == readings.count_of(reading)
  }

  // The farm's total for each interval stays the same.
  claim every time: Moment {
    result.values().sum(pile => energy_at(pile, time)) == energy_at(readings, time)
  }

  // With no corrections, each reading goes back to the row that logged it.
  claim if links.is_empty() {
    every row, pile in result {
      every reading in pile { reading.sensor == row }
    }
  }

  var piles = Map<Text, List<Reading>>()
  for reading in readings {
    row = wiring.owner(links, reading.sensor, reading.line.time)
    piles.get_or_insert(row, []).push(reading)
  }

  piles
}

// A file with only its own sensor's readings has them as they were logged, even if a clock was set
// back meanwhile. Any other file is in order of time.
pub fn in_file_order(row: Str, pile: [Reading]) -> List<Reading> {
  claim is_permutation(result, pile)

  if pile.all(reading => reading.sensor == row) {
    return pile.sorted_by(reading => reading.position)
  }

  pile.sorted_by(reading => (reading.line.time, reading.position))
}
