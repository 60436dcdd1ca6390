// Why refilling just the rows at the ends of the moves puts every reading in its true row.
part of exchange

proof fn crossed_rows_have_moves(
  files: Files,
  moves: [Move],
  row: Str,
  links: [Link],
  all_links: [Link],
) {
  require are_needed_moves(moves, files, links), agree_on(files, links, all_links)
  claim is_crossed(files, row, all_links)
    == any move in moves { move.from == row or move.to == row }
}

// A reading that only one row may hold has as many copies in all as it has there.
proof fn copies_in_one_row(files: Files, row: Str, reading: Reading) {
  require every other, file in files { other == row or file.readings.count_of(reading) == 0 }
  claim copies_in(files, reading) == held_by(files, row).count_of(reading)
}

proof fn copies_are_counted(files: Files, reading: Reading) {
  claim all_readings(files).count_of(reading) == copies_in(files, reading)

  copies_add_up(files.values(), reading)
}

proof fn copies_add_up(files: [RowFile], reading: Reading) {
  claim files.flat_map(file => file.readings).count_of(reading)
    == files.sum(file => file.readings.count_of(reading))

  if files.last() is some(last) { copies_add_up(files[..files.size - 1], reading) }
}

proof fn sorted_out_by_refilling(
  before: Files,
  completed: Files,
  after: Files,
  rows: [Text],
  links: [Link],
  all_links: [Link],
) {
  require agree_on(before, links, all_links)
  require every row: Text { rows.has(row) == is_crossed(before, row, all_links) }
  require every row: Text { rows.has(row) or held_by(after, row) == held_by(before, row) }
  require every reading: Reading { copies_in(completed, reading) == copies_in(before, reading) }
  require every row in rows {
    every reading: Reading {
      held_by(after, row).count_of(reading)
        == if true_owner(reading, links) == row { copies_in(completed, reading) } else { 0 }
    }
  }

  claim is_sorted_out(after, before, all_links)

  // A row that wasn't refilled wasn't crossed, so it already had every copy of its own readings.
  prove every row: Text, reading: Reading {
    if not rows.has(row) and true_owner(reading, all_links) == row {
      held_by(before, row).count_of(reading) == copies_in(before, reading)
    }
  } by {
    copies_in_one_row(before, row, reading)
  }
}

proof fn sorting_out_keeps_readings(after: Files, before: Files, links: [Link]) {
  require is_sorted_out(after, before, links)
  claim every reading: Reading { copies_in(after, reading) == copies_in(before, reading) }
  claim is_permutation(all_readings(after), all_readings(before))
  claim every time: Moment {
    energy_at(all_readings(after), time) == energy_at(all_readings(before), time)
  }

  prove every reading: Reading { copies_in(after, reading) == copies_in(before, reading) } by {
    copies_in_one_row(after, true_owner(reading, links), reading)
  }

  prove every reading: Reading {
    all_readings(after).count_of(reading) == all_readings(before).count_of(reading)
  } by {
    copies_are_counted(after, reading)
    copies_are_counted(before, reading)
  }

  prove is_permutation(all_readings(after), all_readings(before))
}

proof fn refilled_files_are_sound(
  after: Files,
  completed: Files,
  before: Files,
  month: YearMonth,
  links: [Link],
) {
  require are_sound(before, month), are_sound(completed, month)
  require have_same_frames(after, completed), is_sorted_out(after, before, links)
  claim are_sound(after, month)

  prove every row, file in after {
    every reading in file.readings { monthly.is_line(reading.line, monthly.span_of(month)) }
  } by {
    prove held_by(after, row).count_of(reading) > 0
  }
}

proof fn fresh_files_can_be_restored(
  files: Files,
  month: YearMonth,
  group: Map<Text, List<u8>?>,
  applied: Arrangement,
  original: RowFile,
) {
  require is_traced(files, month, group, applied), files.get(original.row) == original
  require every row, _ in group { not applied.records.has(row) }
  claim can_restore(files, original)

  prove every row, file in files { readings.is_as_logged(row, file.readings) }
}

proof fn still_can_be_restored(after: Files, before: Files, links: [Link], original: RowFile) {
  require is_sorted_out(after, before, links), is_refilled(after, before)
  require can_restore(before, original)
  claim can_restore(after, original)

  sorting_out_keeps_readings(after, before, links)
}

proof fn is_restored(
  planned: Exchange,
  group: Map<Text, List<u8>?>,
  links: [Link],
  original: RowFile,
  contents: [u8],
) {
  require links.is_empty(), is_sorted_out(planned.after, planned.before, links)
  require is_refilled(planned.after, planned.before), is_written(planned, group)
  require is_stored_as(original, contents, none, planned.month),
    can_restore(planned.before, original)
  claim leaves(planned, group, original.row, contents)

  still_can_be_restored(planned.after, planned.before, links, original)
  arrangement.unrecorded_is_as_logged(original, contents, planned.month)
  returned = held_by(planned.after, original.row)
  prove every reading: Reading {
    returned.count_of(reading) == original.readings.count_of(reading)
  }

  readings.logged_order_comes_back(original.row, original.readings, returned)
  prove planned.after.get(original.row) == original
}
