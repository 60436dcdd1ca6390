// The steps of `plan`, in the order that it takes them.
part of exchange

fn trace_group(month: YearMonth, group: Map<Text, List<u8>?>, applied: Arrangement) -> Files {
  claim if succeeds { is_traced(result, month, group, applied) }

  var files = Files()
  for row, contents in group {
    // Each row that's done has its file, unless it has neither contents nor a record.
    invariant every done, found in group {
      _rest.has(done) or files.has(done) or (found is none and not applied.records.has(done))
    }

    // Each of those files is the one that its contents stand for.
    invariant every done, file in files {
      file.row == done
        and is_sound(file, month)
        and group.get(done) is some(some(found))
        and is_stored_as(file, found, applied.records.get(done), month)
    }

    if applied.trace(row, month, contents) is some(file) { files[row] = file }
  }

  files
}

fn check_for_copies(month: YearMonth, group: Map<Text, List<u8>?>, telltales: Map<Text, Telltale>) {
  for row, sign in telltales {
    if group.get(row) is some(some(contents)) {
      sign.check(monthly.file_name(row, month), contents)
    }
  }
}

// Whether both lists of links give each of these readings to the same row.
spec fn agree_on(files: Files, links: [Link], other: [Link]) -> Bool {
  every _, file in files {
    every reading in file.readings { true_owner(reading, links) == true_owner(reading, other) }
  }
}

// Returns the links that matter to the group's readings.
fn links_for(
  month: YearMonth,
  group: Map<Text, List<u8>?>,
  applied: Arrangement,
  links: [Link],
) -> List<Link> {
  claim every files: Files {
    if is_traced(files, month, group, applied) { agree_on(files, result, links) }
  }

  var sensors = Set<Text>()
  for row, _ in group {
    invariant every files: Files {
      if is_traced(files, month, group, applied) {
        every done, file in files {
          _rest.has(done) or every reading in file.readings { sensors.has(reading.sensor) }
        }
      }
    }

    sensors.add_all(applied.sensors_in(row))
  }

  wiring.narrowed(links, sensors, monthly.span_of(month))
}

// Whether the moves go just where some reading has to go.
spec fn are_needed_moves(moves: [Move], files: Files, links: [Link]) -> Bool {
  (every move in moves {
    move.from != move.to
      and any reading in held_by(files, move.from) { true_owner(reading, links) == move.to }
  })
    and every row, file in files {
      every reading in file.readings {
        true_owner(reading, links) == row
          or any move in moves { move.from == row and move.to == true_owner(reading, links) }
      }
    }
}

fn moves_among(
  month: YearMonth,
  group: Map<Text, List<u8>?>,
  applied: Arrangement,
  files: Files,
  links: [Link],
) -> List<Move> {
  proved require is_traced(files, month, group, applied)
  claim are_needed_moves(result, files, links)

  var moves = List<Move>()
  for row, file in files {
    invariant every move in moves {
      move.from != move.to
        and any reading in held_by(files, move.from) { true_owner(reading, links) == move.to }
    }

    invariant every done, seen in files {
      _rest.has(done) or every reading in seen.readings {
        true_owner(reading, links) == done
          or any move in moves { move.from == done and move.to == true_owner(reading, links) }
      }
    }

    near = wiring.narrowed(links, applied.sensors_in(row), monthly.span_of(month))
    prove every reading in file.readings { true_owner(reading, near) == true_owner(reading, links) }
    moves.append(moves_from(file, near))
  }

  moves
}

fn moves_from(file: RowFile, links: [Link]) -> List<Move> {
  claim every move in result {
    move.from == file.row
      and move.to != file.row
      and 0 < move.count == file.readings.count(reading => true_owner(reading, links) == move.to)
  }

  claim every reading in file.readings {
    true_owner(reading, links) == file.row
      or any move in result { move.to == true_owner(reading, links) }
  }

  var leaving = Map<Text, Move>()
  for done, reading in file.readings {
    invariant every to, move in leaving {
      move.from == file.row
        and move.to == to
        and to != file.row
        and 0 < move.count == file.readings[..done].count(seen => true_owner(seen, links) == to)
    }

    invariant every seen in file.readings[..done] {
      true_owner(seen, links) == file.row or leaving.has(true_owner(seen, links))
    }

    at = reading.line.time
    to = wiring.owner(links, reading.sensor, at)
    if to == file.row { continue }
    edit move =
      leaving.get_or_insert_by(to, () => Move { from: file.row, to, count: 0, first: at, last: at })
    move.count += 1
    move.first = min(move.first, at)
    move.last = max(move.last, at)
  }

  leaving.values()
}

// Returns the rows at either end of a move, in order.
fn rows_in(moves: [Move]) -> List<Text> {
  claim every row: Text {
    result.has(row) == any move in moves { move.from == row or move.to == row }
  }

  var rows = Set<Text>()
  for move in moves {
    rows.add(move.from)
    rows.add(move.to)
  }

  rows.keys().sorted()
}

// Adds a file with just a header for each row that has to take readings, and whose file is missing
// or empty. Returns the row that each missing one is modeled on.
fn add_missing_files(
  month: YearMonth,
  edit files: Files,
  moves: [Move],
  empty_rows: [Text],
) -> Map<Text, Text> {
  from moves

  proved require are_sound(files, month)
  claim are_sound(files, month)
  claim every row, file in old files { files.get(row) == file }
  claim every row, file in files {
    (old files).has(row)
      or (file.is_created and file.readings.is_empty() and any move in moves { move.to == row })
  }

  claim every row, file in files {
    (old files).has(row) or file.was_empty == empty_rows.has(row)
  }

  claim every row: Text { held_by(files, row) == held_by(old files, row) }
  claim every reading: Reading { copies_in(files, reading) == copies_in(old files, reading) }

  var models = Map<Text, Text>()
  for move in moves {
    source = files.get(move.from) else panic("readings move out of a file that exists")
    target = files.get(move.to) else {
      was_empty = empty_rows.has(move.to)
      files[move.to] = new_file(move.to, source, was_empty)
      if not was_empty { models[move.to] = move.from }
      continue
    }

    check_columns(month, source, target)
  }

  models
}

spec fn have_same_frames(files: Files, others: Files) -> Bool {
  (every row, _ in others { files.has(row) }) and every row, file in files {
    others.get(row) is some(other) and differ_only_in_readings(file, other)
  }
}

// Gives each of these rows the readings that it owns, in place of those that it holds.
fn refill(edit files: Files, rows: [Text], links: [Link]) {
  from links

  claim every row in rows {
    every reading: Reading {
      held_by(files, row).count_of(reading)
        == if true_owner(reading, links) == row { copies_in(old files, reading) } else { 0 }
    }
  }

  claim every row: Text { rows.has(row) or files.get(row) == (old files).get(row) }
  claim every row in rows { is_in_file_order(row, held_by(files, row)) }
  claim have_same_frames(files, old files)

  if rows.is_empty() { return }
  var piles = Map<Text, List<Reading>>()
  spec var held = List<Reading>()
  for _, file in files {
    invariant every row: Text, reading: Reading {
      (piles.get(row) else []).count_of(reading)
        == if true_owner(reading, links) == row { held.count_of(reading) } else { 0 }
    }

    spec earlier = piles
    spec held += file.readings
    parts = readings.by_owner(file.readings, links)
    for row, part in parts {
      invariant every other: Text {
        (piles.get(other) else [])
          == (earlier.get(other) else [])
            + if _rest.has(other) { [] } else { parts.get(other) else [] }
      }

      piles.get_or_insert(row, []).extend(part)
    }
  }

  prove every reading: Reading { held.count_of(reading) == copies_in(files, reading) }
  for at, row in rows {
    invariant have_same_frames(files, old files)
    invariant every done in rows[..at] { is_in_file_order(done, held_by(files, done)) }
    invariant every done in rows[..at] {
      every reading: Reading {
        held_by(files, done).count_of(reading)
          == if true_owner(reading, links) == done { copies_in(old files, reading) } else { 0 }
      }
    }

    invariant every other: Text {
      rows.has(other) or files.get(other) == (old files).get(other)
    }

    edit file = files.get(row) else panic("both ends of a move have a file")

    // Keeping the list, and not making another, saves memory.
    file.readings.clear()
    file.readings.extend(readings.in_file_order(row, piles.get(row) else []))
  }
}

// Records what these rows' files now hold, and returns their new contents.
fn write(
  month: YearMonth,
  group: Map<Text, List<u8>?>,
  edit records_after: Arrangement,
  files: Files,
  rows: [Text],
  models: Map<Text, Text>,
) -> List<Rewrite> {
  proved require are_sound(files, month)
  claim every row: Text {
    rows.has(row) or records_after.records.get(row) == (old records_after).records.get(row)
  }

  claim every row in rows { group.has(row) }
  claim every rewrite in result { rows.has(rewrite.row) }
  claim every row in rows {
    any rewrite in result { rewrite.row == row }
  }

  claim are_written(result, rows, files, month, group, records_after)

  var rewrites = List<Rewrite>()
  for at, row in rows {
    invariant every other: Text {
      rows.has(other) or records_after.records.get(other) == (old records_after).records.get(other)
    }

    invariant every done in rows[..at] { group.has(done) }
    invariant every rewrite in rewrites { rows.has(rewrite.row) }
    invariant every done in rows[..at] {
      any rewrite in rewrites { rewrite.row == done }
    }

    invariant are_written(rewrites, rows[..at], files, month, group, records_after)

    file = files.get(row) else panic("both ends of a move have a file")
    was = group.get(row) else panic("readings only move among connected rows")
    rewrites.push(Rewrite {
      row,
      before: if was is some(contents) { Seal.of(contents) } else { Seal.of(file.header) },
      after: records_after.store(file),
      ending: if was is none { file.trailer.size } else { 0 },
      is_spare: file.is_spare(),
      was_empty: file.was_empty,
      modeled_on: models.get(row) else row,
    })
  }

  rewrites
}

// Returns a file with no readings yet, in the style of one that it takes readings from.
fn new_file(row: Str, source: RowFile, was_empty: Bool) -> RowFile {
  trailer = if source.trailer.starts_with("\r\n") { "\r\n" } else { "\n" }
  RowFile {
    row,
    header: source.header,
    readings: [],
    trailer,
    logged: 0,
    is_created: true,
    was_empty,
  }
}

// A reading's further cells would take on another meaning under another header.
fn check_columns(month: YearMonth, source: RowFile, target: RowFile) {
  if monthly.columns(source.header) != monthly.columns(target.header) {
    names = "{monthly.file_name(source.row, month)} and {monthly.file_name(target.row, month)}"
    fail Problem { message: "{names} have different columns" }
  }
}
