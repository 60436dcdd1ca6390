// Compares the true wiring with the arrangement already applied, and plans what has to move.
part exchange_steps, exchange_terms, proofs/exchange

import graph { Graph }
import time { YearMonth }
import ./arrangement { Arrangement, Record, RowFile, is_sound, is_stored_as }
import ./copies { Telltale }
import ./monthly
import ./problem { Problem }
import ./readings { Reading, energy_at, is_in_file_order, true_owner }
import ./seal { Seal }
import ./wiring { Link }

// `count` readings, with times from `first` to `last`, go from one row's file to another's.
pub data Move { from: Text, to: Text, count: Int, first: Moment, last: Moment }

// The new contents of a file that gives or takes readings, even if they equal the old. A file that
// has to be made counts as one with just its header before.
pub data Rewrite {
  row: Text,
  before: Seal,
  after: List<u8>,
  ending: Size,      // how many of its last bytes are only used if no logger makes the file first
  is_spare: Bool,    // the file is to be removed, unless its logger has started to use it
  was_empty: Bool,   // if it's spare, an empty file is to take its place
  modeled_on: Text,  // the row whose file's owner and permissions it gets
}

// A group's files, by row.
pub type Files = Map<Text, RowFile>

// All that has to change together. `records_after` has the group's new records. The claims of
// `plan` say how `before` and `after` match what's on the disk.
pub data Exchange {
  month: YearMonth,
  moves: List<Move>,
  rewrites: List<Rewrite>,
  records_after: Arrangement,
  old_telltales: Map<Text, Telltale>,  // these show an original that's copied back meanwhile
  new_telltales: Map<Text, Telltale>,
  before: ProofOnly<Files>,
  after: ProofOnly<Files>,
}

// Returns the groups of rows whose files may have to trade readings in this month. Rows are
// connected by a correction, or by holding each other's readings from an earlier one.
pub fn connected_rows(month: YearMonth, applied: Arrangement, links: [Link]) -> List<List<Text>> {
  span = monthly.span_of(month)
  var ties = links.filter(link => link.span.overlaps(span)).map(link => (link.sensor, link.row))
  for row, record in applied.records {
    for stretch in record.stretches { ties.push((stretch.sensor, row)) }
  }

  rows = Set.of(ties.flat_map(((sensor, row)) => [sensor, row])).keys().sorted()
  edges = ties.map(((sensor, row)) => (position_in(rows, sensor), position_in(rows, row)))
  connections = Graph.from_edges(rows.size, edges) else panic("every row in a tie is listed")
  connections.connected_components().to_lists().map(members => members.map(at => rows[at]))
}

fn position_in(sorted_rows: [Text], row: Str) -> Int {
  sorted_rows.partition_point(other => other < row)
}

// `group` has the contents of each file in a group of connected rows, or none where it's missing
// or empty. `empty_rows` says which of those are empty.
pub fn plan(
  month: YearMonth,
  group: Map<Text, List<u8>?>,
  applied: Arrangement,
  all_links: [Link],
  empty_rows: [Text] = [],
) -> Exchange {
  // `before` is what the files hold now, and `after` is what they hold once they're rewritten.
  claim if succeeds { is_traced(result.before, month, group, applied) }
  claim if succeeds { result.month == month and is_written(result, group) }

  // Any other row keeps its record, and so do the month's other groups.
  claim if succeeds {
    every row: Text {
      (group.has(row) and result.after.has(row))
        or result.records_after.records.get(row) == applied.records.get(row)
    }
  }

  // No record changes unless its file is among those that the journal checks before it commits.
  claim if succeeds {
    every row: Text {
      result.records_after.records.get(row) == applied.records.get(row)
        or any rewrite in result.rewrites { rewrite.row == row }
    }
  }

  // A plan with no moves is passed over, so it mustn't have anything to write.
  claim if succeeds and result.moves.is_empty() { result.rewrites.is_empty() }

  // Only a file's readings change, and they're then in order.
  claim if succeeds { is_refilled(result.after, result.before) }

  // A file that's made remembers whether it stands in for an empty one.
  claim if succeeds {
    every row, file in result.after {
      result.before.has(row) or file.was_empty == empty_rows.has(row)
    }
  }

  // Every reading ends up in its true row, and none is lost, doubled, altered or made up.
  claim if succeeds { is_sorted_out(result.after, result.before, all_links) }
  claim if succeeds {
    is_permutation(all_readings(result.after), all_readings(result.before))
  }

  // The farm's total for each interval stays the same.
  claim if succeeds {
    every time: Moment {
      energy_at(all_readings(result.after), time) == energy_at(all_readings(result.before), time)
    }
  }

  // A file is only rewritten if it has to give or take a reading.
  claim if succeeds {
    every rewrite in result.rewrites { is_crossed(result.before, rewrite.row, all_links) }
  }

  // Files that were never corrected can be restored, and no exchange changes that.
  claim every original: RowFile {
    if succeeds
        and group.all((row, _) => not applied.records.has(row))
        and result.before.get(original.row) == original {
      can_restore(result.before, original)
    }
  } by {
    fresh_files_can_be_restored(result.before, month, group, applied, original)
  }

  claim every original: RowFile {
    if succeeds and can_restore(result.before, original) { can_restore(result.after, original) }
  } by {
    // Sorting the readings out keeps every one of the original's.
    still_can_be_restored(result.after, result.before, all_links, original)
  }

  // Once all corrections are withdrawn, each file gets its original bytes back.
  claim every original: RowFile, contents: List<u8> {
    if succeeds
        and all_links.is_empty()
        and is_stored_as(original, contents, none, month)
        and can_restore(result.before, original) {
      leaves(result, group, original.row, contents)
    }
  } by {
    is_restored(result, group, all_links, original, contents)
  }

  var files = trace_group(month, group, applied)
  spec traced = files
  old_telltales = copies.telltales(applied, files)
  check_for_copies(month, group, old_telltales)
  links = links_for(month, group, applied, all_links)
  moves = moves_among(month, group, applied, files, links)
  rows = rows_in(moves)
  prove every row: Text { rows.has(row) == is_crossed(traced, row, all_links) } by {
    crossed_rows_have_moves(traced, moves, row, links, all_links)
  }

  // This can only happen if the month's record has changed since the rows were grouped.
  if rows.first_where(row => not group.has(row)) is some(row) {
    fail Problem { message: "readings would go to {row}, which isn't connected to these rows" }
  }

  models = add_missing_files(month, edit files, moves, empty_rows)
  spec completed = files
  refill(edit files, rows, links)
  proof sorted_out_by_refilling(traced, completed, files, rows, links, all_links)
  proof sorting_out_keeps_readings(files, traced, all_links)

  proof refilled_files_are_sound(files, completed, traced, month, all_links)

  var records_after = copy applied
  rewrites = write(month, group, edit records_after, files, rows, models)
  new_telltales = if rewrites.is_empty() {
    old_telltales
  } else {
    copies.telltales(records_after, files)
  }

  Exchange {
    month,
    moves,
    rewrites,
    records_after,
    old_telltales,
    new_telltales,
    before: proof_only(traced),
    after: proof_only(files),
  }
}
