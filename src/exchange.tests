import ./arrangement { Stretch }
import ./wiring { Span }

const april = YearMonth { year: 2026, month: 4 }

fn day(n: Int) -> Moment { april.first_day().start_of_day() + 24h * (n - 1) }

fn crossed(first: Str, second: Str, from: Int) -> List<Link> {
  span = Span { from: day(from) }
  [Link { sensor: first, row: second, span }, Link { sensor: second, row: first, span }]
}

fn group_of(a: Str, b: Str?) -> Map<Text, List<u8>?> {
  var group = Map<Text, List<u8>?>()
  group["A"] = copy a.bytes
  group["B"] = b.map(text => copy text.bytes)
  group
}

const one_reading = "time,wh\r\n2026-04-09T00:00:00Z,1\r\n"

test "rows are connected by the month's corrections, and by what's already applied" {
  links = crossed("D", "C", 1) + crossed("D", "E", 9) + crossed("A", "C", 40)
  applied =
    plan(april, group_of(one_reading, none), Arrangement {}, crossed("A", "B", 1)).records_after
  expect connected_rows(april, applied, links) == [["A", "B"], ["C", "D", "E"]]
}

test "a missing file is made in its source's style, and removed again" {
  there = plan(april, group_of(one_reading, none), Arrangement {}, crossed("A", "B", 1))
  expect there.moves == [Move { from: "A", to: "B", count: 1, first: day(9), last: day(9) }]
  expect there.rewrites.map(rewrite => rewrite.after.utf8_lossy()) == ["time,wh\r\n", one_reading]

  back = plan(april, group_of("time,wh\r\n", one_reading), there.records_after, [])
  expect back.rewrites[0].after == one_reading.bytes
  expect back.rewrites.map(rewrite => rewrite.is_spare) == [false, true]
  expect back.records_after == Arrangement {}
}

test "equal readings trade places without a byte changing" {
  exchange = plan(april, group_of(one_reading, one_reading), Arrangement {}, crossed("A", "B", 1))
  expect exchange.moves.size == 2
  expect exchange.rewrites.map(rewrite => rewrite.after.utf8_lossy()) == [one_reading, one_reading]
}

test "readings don't move under different columns" {
  group = group_of(one_reading, "time,wh,volts\n")
  expect plan(april, group, Arrangement {}, crossed("A", "B", 10)).moves.is_empty()
  expect plan(april, group, Arrangement {}, crossed("A", "B", 1)) fails Problem {
    message: "A/2026-04.csv and B/2026-04.csv have different columns",
  }
}

test "a reading never goes to a row whose file wasn't read" {
  stray = Stretch { sensor: "B€", first: 0, count: 1 }
  var applied = Arrangement {}
  applied.records["A"] = Record {
    seal: Seal.of(one_reading),
    stretches: [stray],
    logged: 0,
    is_created: false,
  }

  expect plan(april, group_of(one_reading, none), applied, []) fails Problem {
    message: "readings would go to B€, which isn't connected to these rows",
  }
}

fn logged_in_order(count: Int, is_newest_first: Bool) -> Text {
  var lines = List.filled_by(count, n => "{day(1) + 1h * n},{n}\n")
  if is_newest_first { lines.reverse() }
  "time,wh\n" + lines.join("")
}

test "a record grows with the corrections, and not with the readings" (
  a: (u8, Bool),
  b: (u8, Bool),
  hours: (u8, u8),
) {
  (a_text, b_text) = (logged_in_order(a.0, a.1), logged_in_order(b.0, b.1))
  from = day(1) + 1h * Int(hours.0)
  span = Span { from, until: from + 1h * (Int(hours.1) + 1) }
  links = crossed("A", "B", 1).map(link => Link { ..link, span })
  applied = plan(april, group_of(a_text, b_text), Arrangement {}, links).records_after

  // A file has its readings from before the correction, from during it and from after it.
  expect applied.records.all((_, record) => record.stretches.size <= 3)
  expect applied.is_consistent()
}

type Name = a | b | c | d | e | f

// A tie is a link that's in force in April, or a stretch that's recorded. A link for June isn't
// one.
type Tie = linked(Name, Name) | held(Name, Name) | linked_in_june(Name, Name)

test "rows are in the same group just when ties join them" (ties: List<Tie>) {
  var links = List<Link>(), applied = Arrangement {}, joined = List<(Name, Name)>()
  for tie in ties {
    match tie {
      :linked(sensor, row) => {
        links.push(Link { sensor: sensor.name, row: row.name, span: Span { from: day(30) } })
        joined.push((sensor, row))
      }
      :held(sensor, row) => {
        empty = Record { seal: Seal.of(""), stretches: [], logged: 0, is_created: false }
        edit record = applied.records.get_or_insert(row.name, empty)
        record.stretches.push(Stretch { sensor: sensor.name, first: 0, count: 1 })
        joined.push((sensor, row))
      }
      :linked_in_june(sensor, row) => links.extend(crossed(sensor.name, row.name, 70))
    }
  }

  var labels = Name.all.map(name => Int(name))
  for (sensor, row) in joined {
    (from, to) = (labels[Int(sensor)], labels[Int(row)])
    labels = labels.map(label => if label == from { to } else { label })
  }

  tied = Name.all.filter(name => joined.any(((sensor, row)) => name == sensor or name == row))
  expected = tied.group_by(name => labels[Int(name)]).values()
  expect connected_rows(april, applied, links)
    == expected.map(group => group.map(name => "{name.name}"))
}

test "a correction reaches the day on either side of a month" {
  late = "time,wh\n2026-05-01T23:59:59Z,1\n"
  early = "time,wh\n2026-03-31T00:00:00Z,1\n"
  (contents, span) =
    each((late, Span { from: day(32) - 1s }), (early, Span { from: day(-9), until: day(0) + 1s }))
  links = crossed("A", "B", 1).map(link => Link { ..link, span })
  expect connected_rows(april, Arrangement {}, links) == [["A", "B"]]
  expect plan(april, group_of(contents, none), Arrangement {}, links).moves.size == 1
}
