import ./wiring { Span }

const april = YearMonth { year: 2026, month: 4 }

fn day(n: Int) -> Moment { april.first_day().start_of_day() + 24h * (n - 1) }

fn crossed(first: Str, second: Str, from: Int) -> List<Link> {
  span = Span { from: day(from) }
  [Link { sensor: first, row: second, span }, Link { sensor: second, row: first, span }]
}

fn group_of(a: Str, b: Str?) -> Map<Text, List<u8>?> {
  var group = Map<Text, List<u8>?>()
  group["A"] = copy a.bytes
  group["B"] = b.map(text => copy text.bytes)
  group
}

const one_reading = "time,wh\r\n2026-04-09T00:00:00Z,1\r\n"

test "rows are connected by the month's corrections, and by what's already applied" {
  links = crossed("D", "C", 1) + crossed("D", "E", 9) + crossed("A", "C", 40)
  applied = plan(april, group_of(one_reading, none), Arrangement {}, crossed("A", "B", 1)).applied
  expect connected_rows(april, applied, links) == [["A", "B"], ["C", "D", "E"]]
}

test "a missing file is made in its source's style, and removed again" {
  there = plan(april, group_of(one_reading, none), Arrangement {}, crossed("A", "B", 1))
  expect there.moves == [Move { from: "A", to: "B", count: 1, first: day(9), last: day(9) }]
  expect there.rewrites.map(rewrite => rewrite.after.utf8_lossy()) == ["time,wh\r\n", one_reading]

  back = plan(april, group_of("time,wh\r\n", one_reading), there.applied, [])
  expect back.rewrites[0].after == one_reading.bytes
  expect back.rewrites.map(rewrite => rewrite.is_spare) == [false, true]
  expect back.applied == Arrangement {}
}

test "equal readings trade places without a rewrite" {
  exchange = plan(april, group_of(one_reading, one_reading), Arrangement {}, crossed("A", "B", 1))
  expect exchange.moves.size == 2 and exchange.rewrites.is_empty()
}

test "readings don't move under different columns" {
  group = group_of(one_reading, "time,wh,volts\n")
  expect plan(april, group, Arrangement {}, crossed("A", "B", 10)).moves.is_empty()
  expect plan(april, group, Arrangement {}, crossed("A", "B", 1)) fails Problem {
    message: "A/2026-04.csv and B/2026-04.csv have different columns",
  }
}
