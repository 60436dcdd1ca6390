// How the records keep track of a last line that may be half written. open_lines.stet says when.
part of arrangement

pub fn Arrangement.rows_with_open_lines(self) -> List<Text> {
  @records.filter_map((row, record) => record.before_open_line.map(_ => copy row))
}

// Whether the row's record seals just these contents, and takes their last line as complete.
pub fn Arrangement.takes_as_complete(self, row: Str, contents: Seal) -> Bool {
  @records.get(row) is some(record) and record.before_open_line is none and record.seal == contents
}

// `earlier_lines` is all that comes before the open line. A file with no record needs no mark.
pub fn Arrangement.mark_open_line(edit self, row: Str, earlier_lines: [u8]) {
  if edit @records.get(row) is some(record) { record.before_open_line = Seal.of(earlier_lines) }
}

// Brings the row's record up to date, if its open line has been ended or carried on in `contents`.
// Returns whether it has.
pub fn Arrangement.settle_open_line(edit self, row: Str, contents: [u8]) -> Bool {
  edit record = @records.get(row) else return false
  size = record.seal.size
  if contents.size <= size or Seal.of(contents[..size]) != record.seal { return false }
  if record.seal.added_in(contents) is none {
    @take_back_open_line(row)
  } else {
    record.before_open_line = none
  }

  true
}

// Leaves the row's open line out of its record. The reading that the line stood for takes the place
// of the sensor's last, which is equal to it.
pub fn Arrangement.take_back_open_line(edit self, row: Str) {
  // Taking back another row's line may have left this file as it was logged.
  edit record = @records.get(row) else return
  last = record.stretches.last() else panic("an open line is a reading")
  position = if last.is_reversed { last.first } else { last.first + last.count - 1 }
  stand_in = Stretch { sensor: last.sensor, first: position, count: 1 }
  record.stretches = replaced(record.stretches, stand_in, [])
  record.seal = record.before_open_line.take() else panic("the row has an open line")
  record.logged -= 1

  own = Stretch { sensor: row, first: record.logged, count: 1 }
  for _, edit other in @records { other.stretches = replaced(other.stretches, own, [stand_in]) }
  @records.retain((holder, known) => not are_as_logged(known.stretches, holder, known.logged))
}

// `gone` is a single reading.
fn replaced(stretches: [Stretch], gone: Stretch, by: [Stretch]) -> List<Stretch> {
  var result = List<Stretch>()
  for stretch in stretches {
    below = gone.first - stretch.first
    if stretch.sensor != gone.sensor or not 0 <= below < stretch.count {
      result.push(stretch)
      continue
    }

    lower = Stretch { ..stretch, count: below }
    upper = Stretch { ..stretch, first: gone.first + 1, count: stretch.count - below - 1 }
    var parts = [lower] + by + [upper]
    if stretch.is_reversed { parts.reverse() }
    result.extend(parts.filter(part => part.count > 0))
  }

  result
}

// Whether a file holds just its own readings, and still has a record because they're out of order.
pub fn Arrangement.has_reordered_file(self) -> Bool {
  @records.any((row, record) => {
    record.stretches.all(stretch => stretch.sensor == row)
      and record.reading_count() == record.logged
  })
}
