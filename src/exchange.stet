// Compares the true wiring with the arrangement already applied, and plans what has to move.
part proofs/exchange

import graph { Graph }
import time { YearMonth }
import ./arrangement { Arrangement, Record, RowFile, is_sound, is_stored_as }
import ./monthly
import ./problem { Problem }
import ./readings { Reading, energy_at, is_in_file_order, true_owner }
import ./seal { Seal }
import ./wiring { Link }

// `count` readings, with times from `first` to `last`, go from one row's file to another's.
pub data Move { from: Text, to: Text, count: Int, first: Moment, last: Moment }

// A file's new contents. A file that has to be made counts as one with just its header before.
pub data Rewrite {
  row: Text,
  before: Seal,
  after: List<u8>,
  ending: Size,      // how many of its last bytes are only used if no logger makes the file first
  is_spare: Bool,    // the file is to be removed, unless its logger has started to use it
  modeled_on: Text,  // the row whose file's owner and permissions it gets
}

// A group's files, by row.
pub type Files = Map<Text, RowFile>

// All that has to change together. `applied` is the month's arrangement afterwards. The claims of
// `plan` say how `before` and `after` match what's on the disk.
pub data Exchange {
  month: YearMonth,
  moves: List<Move>,
  rewrites: List<Rewrite>,
  applied: Arrangement,
  before: ProofOnly<Files>,
  after: ProofOnly<Files>,
}

// Returns the groups of rows whose files may have to trade readings in this month. Rows are
// connected by a correction, or by holding each other's readings from an earlier one.
pub fn connected_rows(month: YearMonth, applied: Arrangement, links: [Link]) -> List<List<Text>> {
  span = monthly.span_of(month)
  var ties = links.filter(link => link.span.overlaps(span)).map(link => (link.sensor, link.row))
  for row, record in applied.records {
    for stretch in record.stretches { ties.push((stretch.sensor, row)) }
  }

  rows = Set.of(ties.flat_map(((sensor, row)) => [sensor, row])).keys().sorted()
  edges = ties.map(((sensor, row)) => (position_in(rows, sensor), position_in(rows, row)))
  connections = Graph.from_edges(rows.size, edges) else panic("every row in a tie is listed")
  connections.connected_components().to_lists().map(members => members.map(at => rows[at]))
}

fn position_in(sorted_rows: [Text], row: Str) -> Int {
  sorted_rows.partition_point(other => other < row)
}

spec fn held_by(files: Files, row: Str) -> [Reading] {
  if files.get(row) is some(file) { file.readings } else { [] }
}

spec fn all_readings(files: Files) -> [Reading] { files.values().flat_map(file => file.readings) }

spec fn copies_in(files: Files, reading: Reading) -> Int {
  files.values().sum(file => file.readings.count_of(reading))
}

// Whether each row has all of its own readings from among those in `before`, and no others.
spec fn is_sorted_out(after: Files, before: Files, links: [Link]) -> Bool {
  every row: Text, reading: Reading {
    held_by(after, row).count_of(reading)
      == if true_owner(reading, links) == row { copies_in(before, reading) } else { 0 }
  }
}

// Whether the row holds a reading of another's, or another holds one of this row's.
spec fn is_crossed(files: Files, row: Str, links: [Link]) -> Bool {
  any holder, file in files {
    any reading in file.readings { (holder == row) != (true_owner(reading, links) == row) }
  }
}

// Whether the rewrite replaces just what was read, with contents that stand for `file`. It only
// removes an empty file that was made to take readings.
spec fn writes(
  rewrite: Rewrite,
  file: RowFile,
  month: YearMonth,
  was: List<u8>?,
  record: Record?,
) -> Bool {
  (if was is some(contents) { rewrite.before == Seal.of(contents) and rewrite.ending == 0 })
    and rewrite.is_spare == (file.is_created and file.logged == 0 and file.readings.is_empty())
    and if rewrite.is_spare {
      record is none
    } else {
      is_stored_as(file, rewrite.after, record, month)
    }
}

// Whether the files in `after` are what the disk holds, once the rewrites are made and the records
// are saved.
spec fn is_written(planned: Exchange, group: Map<Text, List<u8>?>) -> Bool {
  are_written(
    planned.rewrites,
    planned.after.keys(),
    planned.after,
    planned.month,
    group,
    planned.applied,
  )
}

spec fn are_written(
  rewrites: [Rewrite],
  rows: [Text],
  files: Files,
  month: YearMonth,
  group: Map<Text, List<u8>?>,
  applied: Arrangement,
) -> Bool {
  (every rewrite in rewrites {
    files.get(rewrite.row) is some(file)
      and group.get(rewrite.row) is some(was)
      and writes(rewrite, file, month, was, applied.records.get(rewrite.row))
  })
    and every row in rows {
      (any rewrite in rewrites { rewrite.row == row })
        or (files.get(row) is some(file)
          and group.get(row) is some(some(contents))
          and is_stored_as(file, contents, applied.records.get(row), month))
    }
}

// Whether each file is as it was, or has other readings in their proper order. Any new one is
// marked as made.
spec fn is_refilled(after: Files, before: Files) -> Bool {
  (every row, _ in before { after.has(row) }) and every row, file in after {
    (before.get(row) == file or is_in_file_order(row, file.readings))
      and if before.get(row) is some(was) {
        differ_only_in_readings(file, was)
      } else {
        file.is_created
      }
  }
}

spec fn differ_only_in_readings(file: RowFile, other: RowFile) -> Bool {
  file == RowFile { ..other, readings: file.readings }
}

spec fn are_sound(files: Files, month: YearMonth) -> Bool {
  every row, file in files { file.row == row and is_sound(file, month) }
}

// Whether these files have all that `original` was made of, and no more readings of its sensor.
spec fn can_restore(files: Files, original: RowFile) -> Bool {
  files.get(original.row) is some(file)
    and differ_only_in_readings(file, original)
    and is_in_file_order(original.row, file.readings)
    and every reading: Reading {
      if reading.sensor == original.row {
        copies_in(files, reading) == original.readings.count_of(reading)
      }
    }
}

// Whether the row's file has these contents after the exchange.
spec fn leaves(planned: Exchange, group: Map<Text, List<u8>?>, row: Str, contents: [u8]) -> Bool {
  if planned.rewrites.any(rewrite => rewrite.row == row) {
    every rewrite in planned.rewrites {
      if rewrite.row == row { rewrite.after == contents and not rewrite.is_spare }
    }
  } else {
    group.get(row) is some(some(unchanged)) and unchanged == contents
  }
}

// `group` has the contents of each file in a group of connected rows, or none where there's no
// file.
pub fn plan(
  month: YearMonth,
  group: Map<Text, List<u8>?>,
  applied: Arrangement,
  all_links: [Link],
) -> Exchange {
  // `before` is what the files hold now, and `after` is what they hold once they're rewritten.
  claim if succeeds { is_traced(result.before, month, group, applied) }
  claim if succeeds { result.month == month and is_written(result, group) }

  // Any other row keeps its record, and so do the month's other groups.
  claim if succeeds {
    every row: Text {
      (group.has(row) and result.after.has(row))
        or result.applied.records.get(row) == applied.records.get(row)
    }
  }

  // Only a file's readings change, and they're then in order.
  claim if succeeds { is_refilled(result.after, result.before) }

  // Every reading ends up in its true row, and none is lost, doubled, altered or made up.
  claim if succeeds { is_sorted_out(result.after, result.before, all_links) }
  claim if succeeds {
    is_permutation(all_readings(result.after), all_readings(result.before))
  }

  // The farm's total for each interval stays the same.
  claim if succeeds {
    every time: Moment {
      energy_at(all_readings(result.after), time) == energy_at(all_readings(result.before), time)
    }
  }

  // A file is only rewritten if it has to give or take a reading.
  claim if succeeds {
    every rewrite in result.rewrites { is_crossed(result.before, rewrite.row, all_links) }
  }

  // Files that were never corrected can be restored, and no exchange changes that.
  claim every original: RowFile {
    if succeeds
        and group.all((row, _) => not applied.records.has(row))
        and result.before.get(original.row) == original {
      can_restore(result.before, original)
    }
  } by {
    fresh_files_can_be_restored(result.before, month, group, applied, original)
  }

  claim every original: RowFile {
    if succeeds and can_restore(result.before, original) { can_restore(result.after, original) }
  } by {
    still_can_be_restored(result.after, result.before, all_links, original)
  }

  // Once all corrections are withdrawn, each file gets its original bytes back.
  claim every original: RowFile, contents: List<u8> {
    if succeeds
        and all_links.is_empty()
        and is_stored_as(original, contents, none, month)
        and can_restore(result.before, original) {
      leaves(result, group, original.row, contents)
    }
  } by {
    is_restored(result, group, all_links, original, contents)
  }

  var files = trace_group(month, group, applied)
  spec traced = files
  links = links_for(month, group, applied, all_links)
  moves = moves_among(month, group, applied, files, links)
  rows = rows_in(moves)
  prove every row: Text { rows.has(row) == is_crossed(traced, row, all_links) } by {
    crossed_rows_have_moves(traced, moves, row, links, all_links)
  }

  // This can only happen if the month's record has changed since the rows were grouped.
  if rows.first_where(row => not group.has(row)) is some(row) {
    fail Problem { message: "readings would go to {row}, which isn't connected to these rows" }
  }

  models = add_missing_files(month, edit files, moves)
  spec completed = files
  refill(edit files, rows, links)
  proof sorted_out_by_refilling(traced, completed, files, rows, links, all_links)
  proof sorting_out_keeps_readings(files, traced, all_links)

  proof refilled_files_are_sound(files, completed, traced, month, all_links)

  var after = copy applied
  rewrites = write(month, group, edit after, files, rows, models)
  Exchange {
    month,
    moves,
    rewrites,
    applied: after,
    before: proof_only(traced),
    after: proof_only(files),
  }
}

// Whether `files` is what the group's contents and their records stand for.
spec fn is_traced(
  files: Files,
  month: YearMonth,
  group: Map<Text, List<u8>?>,
  applied: Arrangement,
) -> Bool {
  (every row, contents in group {
    files.has(row) or (contents is none and not applied.records.has(row))
  })
    and every row, file in files {
      file.row == row
        and is_sound(file, month)
        and group.get(row) is some(some(contents))
        and is_stored_as(file, contents, applied.records.get(row), month)
    }
}

fn trace_group(month: YearMonth, group: Map<Text, List<u8>?>, applied: Arrangement) -> Files {
  claim if succeeds { is_traced(result, month, group, applied) }

  var files = Files()
  for row, contents in group {
    if applied.trace(row, month, contents) is some(file) { files[row] = file }
  }

  files
}

// Whether both lists of links give each of these readings to the same row.
spec fn agree_on(files: Files, links: [Link], other: [Link]) -> Bool {
  every _, file in files {
    every reading in file.readings { true_owner(reading, links) == true_owner(reading, other) }
  }
}

// Returns the links that matter to the group's readings.
fn links_for(
  month: YearMonth,
  group: Map<Text, List<u8>?>,
  applied: Arrangement,
  links: [Link],
) -> List<Link> {
  claim every files: Files {
    if is_traced(files, month, group, applied) { agree_on(files, result, links) }
  }

  var sensors = Set<Text>()
  for row, _ in group {
    invariant every files: Files {
      if is_traced(files, month, group, applied) {
        every done, file in files {
          _rest.has(done) or every reading in file.readings { sensors.has(reading.sensor) }
        }
      }
    }

    sensors.add_all(applied.sensors_in(row))
  }

  wiring.narrowed(links, sensors, monthly.span_of(month))
}

// Whether the moves go just where some reading has to go.
spec fn are_needed_moves(moves: [Move], files: Files, links: [Link]) -> Bool {
  (every move in moves {
    move.from != move.to
      and any reading in held_by(files, move.from) { true_owner(reading, links) == move.to }
  })
    and every row, file in files {
      every reading in file.readings {
        true_owner(reading, links) == row
          or any move in moves { move.from == row and move.to == true_owner(reading, links) }
      }
    }
}

fn moves_among(
  month: YearMonth,
  group: Map<Text, List<u8>?>,
  applied: Arrangement,
  files: Files,
  links: [Link],
) -> List<Move> {
  proved require is_traced(files, month, group, applied)
  claim are_needed_moves(result, files, links)

  var moves = List<Move>()
  for row, file in files {
    invariant every move in moves {
      move.from != move.to
        and any reading in held_by(files, move.from) { true_owner(reading, links) == move.to }
    }

    invariant every done, seen in files {
      _rest.has(done) or every reading in seen.readings {
        true_owner(reading, links) == done
          or any move in moves { move.from == done and move.to == true_owner(reading, links) }
      }
    }

    near = wiring.narrowed(links, applied.sensors_in(row), monthly.span_of(month))
    prove every reading in file.readings { true_owner(reading, near) == true_owner(reading, links) }
    moves.append(moves_from(file, near))
  }

  moves
}

fn moves_from(file: RowFile, links: [Link]) -> List<Move> {
  claim every move in result {
    move.from == file.row
      and move.to != file.row
      and 0 < move.count == file.readings.count(reading => true_owner(reading, links) == move.to)
  }

  claim every reading in file.readings {
    true_owner(reading, links) == file.row
      or any move in result { move.to == true_owner(reading, links) }
  }

  var leaving = Map<Text, Move>()
  for done, reading in file.readings {
    invariant every to, move in leaving {
      move.from == file.row
        and move.to == to
        and to != file.row
        and 0 < move.count == file.readings[..done].count(seen => true_owner(seen, links) == to)
    }

    invariant every seen in file.readings[..done] {
      true_owner(seen, links) == file.row or leaving.has(true_owner(seen, links))
    }

    at = reading.line.time
    to = wiring.owner(links, reading.sensor, at)
    if to == file.row { continue }
    edit move =
      leaving.get_or_insert_by(to, () => Move { from: file.row, to, count: 0, first: at, last: at })
    move.count += 1
    move.first = min(move.first, at)
    move.last = max(move.last, at)
  }

  leaving.values()
}

// Returns the rows at either end of a move, in order.
fn rows_in(moves: [Move]) -> List<Text> {
  claim every row: Text {
    result.has(row) == any move in moves { move.from == row or move.to == row }
  }

  var rows = Set<Text>()
  for move in moves {
    rows.add(move.from)
    rows.add(move.to)
  }

  rows.keys().sorted()
}

// Adds an empty file for each row that has to take readings and has none. Returns the row that each
// is modeled on.
fn add_missing_files(month: YearMonth, edit files: Files, moves: [Move]) -> Map<Text, Text> {
  from moves

  proved require are_sound(files, month)
  claim are_sound(files, month)
  claim every row, file in old files { files.get(row) == file }
  claim every row, file in files {
    (old files).has(row)
      or (file.is_created and file.readings.is_empty() and any move in moves { move.to == row })
  }

  claim every row: Text { held_by(files, row) == held_by(old files, row) }
  claim every reading: Reading { copies_in(files, reading) == copies_in(old files, reading) }

  var models = Map<Text, Text>()
  for move in moves {
    source = files.get(move.from) else panic("readings move out of a file that exists")
    target = files.get(move.to) else {
      files[move.to] = new_file(move.to, source)
      models[move.to] = move.from
      continue
    }

    check_columns(month, source, target)
  }

  models
}

spec fn have_same_frames(files: Files, others: Files) -> Bool {
  (every row, _ in others { files.has(row) }) and every row, file in files {
    others.get(row) is some(other) and differ_only_in_readings(file, other)
  }
}

// Gives each of these rows the readings that it owns, in place of those that it holds.
fn refill(edit files: Files, rows: [Text], links: [Link]) {
  from links

  claim every row in rows {
    every reading: Reading {
      held_by(files, row).count_of(reading)
        == if true_owner(reading, links) == row { copies_in(old files, reading) } else { 0 }
    }
  }

  claim every row: Text { rows.has(row) or files.get(row) == (old files).get(row) }
  claim every row in rows { is_in_file_order(row, held_by(files, row)) }
  claim have_same_frames(files, old files)

  if rows.is_empty() { return }
  var piles = Map<Text, List<Reading>>()
  spec var held = List<Reading>()
  for _, file in files {
    invariant every row: Text, reading: Reading {
      (piles.get(row) else []).count_of(reading)
        == if true_owner(reading, links) == row { held.count_of(reading) } else { 0 }
    }

    spec earlier = piles
    spec held += file.readings
    parts = readings.by_owner(file.readings, links)
    for row, part in parts {
      invariant every other: Text {
        (piles.get(other) else [])
          == (earlier.get(other) else [])
            + if _rest.has(other) { [] } else { parts.get(other) else [] }
      }

      piles.get_or_insert(row, []).extend(part)
    }
  }

  prove every reading: Reading { held.count_of(reading) == copies_in(files, reading) }
  for at, row in rows {
    invariant have_same_frames(files, old files)
    invariant every done in rows[..at] { is_in_file_order(done, held_by(files, done)) }
    invariant every done in rows[..at] {
      every reading: Reading {
        held_by(files, done).count_of(reading)
          == if true_owner(reading, links) == done { copies_in(old files, reading) } else { 0 }
      }
    }

    invariant every other: Text {
      rows.has(other) or files.get(other) == (old files).get(other)
    }

    edit file = files.get(row) else panic("both ends of a move have a file")

    // Keeping the list, and not making another, saves memory.
    file.readings.clear()
    file.readings.extend(readings.in_file_order(row, piles.get(row) else []))
  }
}

// Records what these rows' files now hold, and returns those whose contents have to change.
fn write(
  month: YearMonth,
  group: Map<Text, List<u8>?>,
  edit applied: Arrangement,
  files: Files,
  rows: [Text],
  models: Map<Text, Text>,
) -> List<Rewrite> {
  proved require are_sound(files, month)
  claim every row: Text {
    rows.has(row) or applied.records.get(row) == (old applied).records.get(row)
  }

  claim every row in rows { group.has(row) }
  claim every rewrite in result { rows.has(rewrite.row) }
  claim are_written(result, rows, files, month, group, applied)

  var rewrites = List<Rewrite>()
  for at, row in rows {
    invariant every other: Text {
      rows.has(other) or applied.records.get(other) == (old applied).records.get(other)
    }

    invariant every done in rows[..at] { group.has(done) }
    invariant every rewrite in rewrites { rows.has(rewrite.row) }
    invariant are_written(rewrites, rows[..at], files, month, group, applied)

    file = files.get(row) else panic("both ends of a move have a file")
    was = group.get(row) else panic("readings only move among connected rows")
    rewrite = Rewrite {
      row,
      before: if was is some(contents) { Seal.of(contents) } else { Seal.of(file.header) },
      after: applied.store(file),
      ending: if was is none { file.trailer.size } else { 0 },
      is_spare: file.is_spare(),
      modeled_on: models.get(row) else row,
    }

    // Equal readings, such as a night's zeros, can trade places without a byte changing.
    if rewrite.is_spare or was != rewrite.after { rewrites.push(rewrite) }
  }

  rewrites
}

// Returns an empty file for a row that has none, in the style of one that it takes readings from.
fn new_file(row: Str, source: RowFile) -> RowFile {
  trailer = if source.trailer.starts_with("\r\n") { "\r\n" } else { "\n" }
  RowFile { row, header: source.header, readings: [], trailer, logged: 0, is_created: true }
}

// A reading's further cells would take on another meaning under another header.
fn check_columns(month: YearMonth, source: RowFile, target: RowFile) {
  if monthly.columns(source.header) != monthly.columns(target.header) {
    names = "{monthly.file_name(source.row, month)} and {monthly.file_name(target.row, month)}"
    fail Problem { message: "{names} have different columns" }
  }
}
