// What follows from how a file is stored.
part of arrangement

// A file with no record has its own sensor's readings, numbered from the first.
pub proof fn unrecorded_is_as_logged(file: RowFile, contents: [u8], month: YearMonth) {
  require is_stored_as(file, contents, none, month)
  claim readings.is_as_logged(file.row, file.readings)
}

proof fn sensors_are_recorded(file: RowFile, contents: [u8], record: Record?, month: YearMonth) {
  require is_stored_as(file, contents, record, month)
  claim every reading in file.readings {
    reading.sensor == file.row
      or (record is some(known)
        and any stretch in known.stretches { stretch.sensor == reading.sensor })
  }
}

proof fn texts_of_lines(held: [Reading]) {
  claim held.map(reading => reading.line).flat_map(line => line.text)
    == held.flat_map(reading => reading.line.text)
}
