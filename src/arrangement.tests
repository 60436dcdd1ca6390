const april = YearMonth { year: 2026, month: 4 }
const a_text = "time,wh\n2026-04-01T00:00:00Z,1\n2026-04-02T00:00:00Z,2"
const b_text = "time,wh\n2026-04-03T00:00:00Z,3\n"

fn traced(applied: Arrangement, row: Str, contents: [u8]) -> RowFile {
  applied.trace(row, april, contents) else panic("the file exists")
}

// Moves B's reading to A, and returns the arrangement with both files' new contents.
fn after_a_move() -> (Arrangement, List<u8>, List<u8>) {
  fresh = Arrangement {}
  a = traced(fresh, "A", a_text)
  b = traced(fresh, "B", b_text)
  var applied = Arrangement {}
  new_a = applied.store(RowFile { ..a, readings: a.readings + b.readings })
  new_b = applied.store(RowFile { ..b, readings: [] })
  (applied, new_a, new_b)
}

fn origins(file: RowFile) -> Text {
  file.readings.map(reading => "{reading.sensor}{reading.position}").join(" ")
}

test "moved readings keep their origin, and added ones are the file's own" {
  (applied, a, b) = after_a_move()
  expect origins(traced(applied, "A", concat([a, "\n2026-04-01T06:00:00Z,4"]))) == "A0 A1 B0 A2"
  expect origins(traced(applied, "B", concat([b, "2026-04-04T00:00:00Z,5\n"]))) == "B1"
}

test "a corrected file that's edited, restored or removed is refused" {
  (applied, a, _) = after_a_move()
  edited = each(a.replace(",2", ",9"), concat([a, "0"]), copy a_text.bytes)
  expect applied.trace("A", april, edited) fails Problem {
    message: "A/2026-04.csv was corrected, and has been edited since; undo that edit",
  }

  expect applied.trace("B", april, none) fails Problem { .. }
  expect applied.trace("C", april, none) is none
}

test "a stretch that was saved without a direction runs forward" {
  expect json.decode_saved<Arrangement>(
    `{"records":{"A":{"seal":{"size":0,"sha256":""},"logged":2,"is_created":false,"stretches":[{"sensor":"A","first":0,"count":2}]}}}`
  ).records.values()[0].stretches
    == [Stretch { sensor: "A", first: 0, count: 2, is_reversed: false }]
}

test "a file with just its own readings needs no record" {
  (before, _, _) = after_a_move()
  var applied = copy before
  expect applied.store(traced(Arrangement {}, "A", a_text)) == a_text.bytes
  expect applied.records.keys() == ["B"]
}

test "a file with just its own readings keeps a record if they're out of order" {
  own = traced(Arrangement {}, "A", a_text)
  var applied = Arrangement {}
  contents = applied.store(RowFile { ..own, readings: own.readings.reversed() })
  expect origins(traced(applied, "A", contents)) == "A1 A0"
}
