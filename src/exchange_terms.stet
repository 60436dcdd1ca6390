// The terms that the claims of `plan` are stated in.
part of exchange

// Whether `files` is what the group's contents and their records stand for.
spec fn is_traced(
  files: Files,
  month: YearMonth,
  group: Map<Text, List<u8>?>,
  applied: Arrangement,
) -> Bool {
  (every row, contents in group {
    files.has(row) or (contents is none and not applied.records.has(row))
  })
    and every row, file in files {
      file.row == row
        and is_sound(file, month)
        and group.get(row) is some(some(contents))
        and is_stored_as(file, contents, applied.records.get(row), month)
    }
}

spec fn held_by(files: Files, row: Str) -> [Reading] {
  if files.get(row) is some(file) { file.readings } else { [] }
}

spec fn all_readings(files: Files) -> [Reading] { files.values().flat_map(file => file.readings) }

spec fn copies_in(files: Files, reading: Reading) -> Int {
  files.values().sum(file => file.readings.count_of(reading))
}

// Whether each row has all of its own readings from among those in `before`, and no others.
spec fn is_sorted_out(after: Files, before: Files, links: [Link]) -> Bool {
  every row: Text, reading: Reading {
    held_by(after, row).count_of(reading)
      == if true_owner(reading, links) == row { copies_in(before, reading) } else { 0 }
  }
}

// Whether the row holds a reading of another's, or another holds one of this row's.
spec fn is_crossed(files: Files, row: Str, links: [Link]) -> Bool {
  any holder, file in files {
    any reading in file.readings { (holder == row) != (true_owner(reading, links) == row) }
  }
}

// Whether the rewrite replaces just what was read, with contents that stand for `file`. It only
// gives up a file that was made to take readings and has none, and then for what was there before.
spec fn writes(
  rewrite: Rewrite,
  file: RowFile,
  month: YearMonth,
  was: List<u8>?,
  record: Record?,
) -> Bool {
  (if was is some(contents) { rewrite.before == Seal.of(contents) and rewrite.ending == 0 })
    and rewrite.is_spare == (file.is_created and file.logged == 0 and file.readings.is_empty())
    and rewrite.was_empty == file.was_empty
    and if rewrite.is_spare {
      record is none
    } else {
      is_stored_as(file, rewrite.after, record, month)
    }
}

// Whether the files in `after` are what the disk holds, once the rewrites are made and the records
// are saved.
spec fn is_written(planned: Exchange, group: Map<Text, List<u8>?>) -> Bool {
  are_written(
    planned.rewrites,
    planned.after.keys(),
    planned.after,
    planned.month,
    group,
    planned.records_after,
  )
}

spec fn are_written(
  rewrites: [Rewrite],
  rows: [Text],
  files: Files,
  month: YearMonth,
  group: Map<Text, List<u8>?>,
  records_after: Arrangement,
) -> Bool {
  (every rewrite in rewrites {
    files.get(rewrite.row) is some(file)
      and group.get(rewrite.row) is some(was)
      and writes(rewrite, file, month, was, records_after.records.get(rewrite.row))
  })
    and every row in rows {
      (any rewrite in rewrites { rewrite.row == row })
        or (files.get(row) is some(file)
          and group.get(row) is some(some(contents))
          and is_stored_as(file, contents, records_after.records.get(row), month))
    }
}

// Whether each file is as it was, or has other readings in their proper order. Any new one is
// marked as made.
spec fn is_refilled(after: Files, before: Files) -> Bool {
  (every row, _ in before { after.has(row) }) and every row, file in after {
    (before.get(row) == file or is_in_file_order(row, file.readings))
      and if before.get(row) is some(was) {
        differ_only_in_readings(file, was)
      } else {
        file.is_created
      }
  }
}

spec fn differ_only_in_readings(file: RowFile, other: RowFile) -> Bool {
  file == RowFile { ..other, readings: file.readings }
}

spec fn are_sound(files: Files, month: YearMonth) -> Bool {
  every row, file in files { file.row == row and is_sound(file, month) }
}

// Whether these files have all that `original` was made of, and no more readings of its sensor.
spec fn can_restore(files: Files, original: RowFile) -> Bool {
  files.get(original.row) is some(file)
    and differ_only_in_readings(file, original)
    and is_in_file_order(original.row, file.readings)
    and every reading: Reading {
      if reading.sensor == original.row {
        copies_in(files, reading) == original.readings.count_of(reading)
      }
    }
}

// Whether the row's file has these contents after the exchange.
spec fn leaves(planned: Exchange, group: Map<Text, List<u8>?>, row: Str, contents: [u8]) -> Bool {
  if planned.rewrites.any(rewrite => rewrite.row == row) {
    every rewrite in planned.rewrites {
      if rewrite.row == row { rewrite.after == contents and not rewrite.is_spare }
    }
  } else {
    group.get(row) is some(some(unchanged)) and unchanged == contents
  }
}
