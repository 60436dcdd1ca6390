import ./monthly { WattHours }
import ./wiring { Span }

fn hour(n: Int) -> Moment { Moment.epoch() + 1h * n }

fn logged(sensor: Str, position: Size, at: Int) -> Reading {
  Reading { sensor, position, line: Line { time: hour(at), energy: WattHours.units(1), text: "" } }
}

fn names(readings: [Reading]) -> Text {
  readings.map(reading => "{reading.sensor}{reading.position}").join(" ")
}

test "a reading moves even if the other sensor has a gap" {
  span = Span { from: hour(1) }
  links = [Link { sensor: "A", row: "B", span }, Link { sensor: "B", row: "A", span }]
  piles = by_owner([logged("A", 0, 0), logged("A", 1, 1), logged("B", 0, 0)], links)
  expect piles.map((row, pile) => "{row}: {names(pile)}") == ["A: A0", "B: A1 B0"]
}

test "a row's own readings go back in the order they were logged" {
  pile = [logged("A", 2, 1), logged("A", 0, 5), logged("A", 1, 1)]
  expect names(in_file_order("A", pile)) == "A0 A1 A2"
  expect names(in_file_order("A", pile + [logged("B", 9, 3)])) == "A1 A2 B9 A0"
}
