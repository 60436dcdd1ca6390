// Compares the true wiring with the arrangement already applied, and plans what has to move.
import graph { Graph }
import time { YearMonth }
import ./arrangement { Arrangement, RowFile }
import ./monthly
import ./problem { Problem }
import ./readings { Reading }
import ./seal { Seal }
import ./wiring { Link }

// `count` readings, with times from `first` to `last`, go from one row's file to another's.
pub data Move { from: Text, to: Text, count: Int, first: Moment, last: Moment }

// A file's new contents. A file that has to be made counts as one with just its header before.
pub data Rewrite {
  row: Text,
  before: Seal,
  after: List<u8>,
  is_spare: Bool,    // the file is to be removed, unless its logger has started to use it
  modeled_on: Text,  // the row whose file's owner and permissions it gets
}

// All that has to change together. `applied` is the month's arrangement afterwards.
pub data Exchange {
  month: YearMonth,
  moves: List<Move>,
  rewrites: List<Rewrite>,
  applied: Arrangement,
}

// Returns the groups of rows whose files may have to trade readings in this month. Rows are
// connected by a correction, or by holding each other's readings from an earlier one.
pub fn connected_rows(month: YearMonth, applied: Arrangement, links: [Link]) -> List<List<Text>> {
  span = monthly.span_of(month)
  var ties = links.filter(link => link.span.overlaps(span)).map(link => (link.sensor, link.row))
  for row, record in applied.records {
    for stretch in record.stretches { ties.push((stretch.sensor, row)) }
  }

  rows = Set.of(ties.flat_map(((sensor, row)) => [sensor, row])).keys().sorted()
  edges = ties.map(((sensor, row)) => (position_in(rows, sensor), position_in(rows, row)))
  connections = Graph.from_edges(rows.size, edges) else panic("every row in a tie is listed")
  connections.connected_components().to_lists().map(members => members.map(at => rows[at]))
}

fn position_in(sorted_rows: [Text], row: Str) -> Int {
  sorted_rows.partition_point(other => other < row)
}

// `group` has the contents of each file in a group of connected rows, or none where there's no
// file.
pub fn plan(
  month: YearMonth,
  group: Map<Text, List<u8>?>,
  applied: Arrangement,
  all_links: [Link],
) -> Exchange {
  span = monthly.span_of(month)
  links = wiring.narrowed(all_links, Set.of(group.keys()), span)
  var files = Map<Text, RowFile>()
  for row, contents in group {
    if applied.trace(row, month, contents) is some(file) { files[row] = file }
  }

  var moves = List<Move>()
  for row, file in files {
    moves.append(moves_from(file, wiring.narrowed(links, applied.sensors_in(row), span)))
  }

  if moves.is_empty() { return Exchange { month, moves, rewrites: [], applied } }

  var models = Map<Text, Text>()
  for move in moves {
    source = files.get(move.from) else panic("readings move out of a file that exists")
    target = files.get(move.to) else {
      files[move.to] = new_file(move.to, source)
      models[move.to] = move.from
      continue
    }

    check_columns(month, source, target)
  }

  var held = List<Reading>()
  for _, file in files { held.extend(file.readings) }
  piles = readings.by_owner(held, links)

  var after = copy applied, rewrites = List<Rewrite>(), gained = 0
  for row in Set.of(moves.flat_map(move => [move.from, move.to])).keys().sorted() {
    file = files.get(row) else panic("both ends of a move have a file")
    pile = if piles.get(row) is some(owned) { readings.in_file_order(row, owned) } else { [] }
    gained += pile.size - file.readings.size
    refilled = RowFile { ..file, readings: pile }
    rewrite = Rewrite {
      row,
      before: Seal.of(file.contents()),
      after: after.store(refilled),
      is_spare: refilled.is_spare(),
      modeled_on: models.get(row) else row,
    }

    // Equal readings, such as a night's zeros, can trade places without a byte changing.
    if rewrite.after != file.contents() { rewrites.push(rewrite) }
  }

  if gained != 0 {
    panic("the rewritten files hold as many readings as they did")
  }

  Exchange { month, moves, rewrites, applied: after }
}

fn moves_from(file: RowFile, links: [Link]) -> List<Move> {
  var leaving = Map<Text, Move>()
  for reading in file.readings {
    at = reading.line.time
    to = wiring.owner(links, reading.sensor, at)
    if to == file.row { continue }
    edit move =
      leaving.get_or_insert_by(to, () => Move { from: file.row, to, count: 0, first: at, last: at })
    move.count += 1
    move.first = min(move.first, at)
    move.last = max(move.last, at)
  }

  leaving.values()
}

// Returns an empty file for a row that has none, in the style of one that it takes readings from.
fn new_file(row: Str, source: RowFile) -> RowFile {
  trailer = if source.trailer.starts_with("\r\n") { "\r\n" } else { "\n" }
  RowFile { row, header: source.header, readings: [], trailer, logged: 0, is_created: true }
}

// A reading's further cells would take on another meaning under another header.
fn check_columns(month: YearMonth, source: RowFile, target: RowFile) {
  if monthly.columns(source.header) != monthly.columns(target.header) {
    names = "{monthly.file_name(source.row, month)} and {monthly.file_name(target.row, month)}"
    fail Problem { message: "{names} have different columns" }
  }
}
