// The format of a monthly file: a header, and then a line for each reading.
part proofs/monthly

import time { YearMonth }
import ./wiring { Span, is_during }

const line_breaks = ascii_set("\r\n")
const byte_order_mark = "\u{feff}"

pub type WattHours = Decimal(3)

// `text` begins with the line break *before* the reading, and any blank lines. So a reading can
// leave any file and come back to the same bytes, even where the last line has no break after it.
// `energy` is none for a blank reading, which is what's logged while an inverter is offline.
pub data Line { time: Moment, energy: WattHours?, text: [u8] }

// `trailer` is the line breaks at the end of the file.
pub data Sheet { header: [u8], lines: List<Line>, trailer: [u8] }

pub table Flaw | message: Str {
  bad_header   | "expected the header time,wh"
  bad_time     | "expected a time such as 2026-04-15T09:30:00Z"
  bad_energy   | "expected watt-hours, with at most three decimal places"
  wrong_month  | "the time isn't in the file's month"
}

pub data Damage { line_number: Int, flaw: Flaw }

pub fn file_name(row: Str, month: YearMonth) -> Text { "{row}/{month}.csv" }

pub fn month_of(name: Str) -> YearMonth? { YearMonth.parse(try name.strip_suffix(".csv")) }

// Returns the times that a month's file may hold. It has a day to spare at each end, since a logger
// may start its months by local time.
pub fn span_of(month: YearMonth) -> Span {
  Span {
    from: month.first_day().start_of_day() - 24h,
    until: month.last_day().start_of_day() + 48h,
  }
}

// Whether the month's files may hold any of these times.
pub fn may_hold(month: YearMonth, times: Span) -> Bool {
  claim every time: Moment {
    if is_during(time, span_of(month)) and is_during(time, times) { result }
  }

  span_of(month).overlaps(times)
}

// Whether every logger has gone on to a later month's file.
pub fn is_over(month: YearMonth, now: Moment) -> Bool {
  span_of(month).until is some(end) and end <= now
}

pub spec fn is_break(byte: u8) -> Bool { byte == '\r' or byte == '\n' }

pub spec fn are_breaks(bytes: [u8]) -> Bool {
  every byte in bytes { is_break(byte) }
}

spec fn has_no_break(bytes: [u8]) -> Bool {
  every byte in bytes { not is_break(byte) }
}

pub spec fn is_header(header: [u8]) -> Bool { has_no_break(header) and names_columns(header) }

// A line is some line breaks, and then the cells that give its time and its energy.
pub spec fn is_line(line: Line, span: Span) -> Bool {
  start = line.text.find_where(byte => not is_break(byte)) else return false
  start > 0
    and has_no_break(line.text[start..])
    and is_during(line.time, span)
    and (parse_cells(line.text[start..], span) returns cells and cells == (line.time, line.energy))
}

// Whether `contents` is just this header, these lines and these final line breaks.
pub spec fn is_made_of(
  contents: [u8],
  header: [u8],
  lines: [Line],
  trailer: [u8],
  span: Span,
) -> Bool {
  contents == header + lines.flat_map(line => line.text) + trailer
    and is_header(header)
    and are_breaks(trailer)
    and every line in lines { is_line(line, span) }
}

pub fn parse(contents: [u8], month: YearMonth) -> Sheet {
  // Every byte of the file is kept.
  claim if succeeds {
    is_made_of(contents, result.header, result.lines, result.trailer, span_of(month))
  }

  // A file that's put together from any files' parts reads back as those parts.
  claim every sheet: Sheet {
    if is_made_of(contents, sheet.header, sheet.lines, sheet.trailer, span_of(month)) {
      succeeds and result == sheet
    }
  }

  span = span_of(month)
  header = contents[..line_end(contents, 0)]
  prove every sheet: Sheet {
    if is_made_of(contents, sheet.header, sheet.lines, sheet.trailer, span) {
      sheet.header == header
    }
  } by {
    header_ends_at_break(contents, sheet, span, header.size)
  }

  if not names_columns(header) { fail Damage { line_number: 1, flaw: :bad_header } }

  var lines = List<Line>(), at = header.size
  loop {
    invariant at <= contents.size and contents[..at] == header + lines.flat_map(line => line.text)
    invariant at == contents.size or is_break(contents[at])
    invariant every line in lines { is_line(line, span) }
    invariant every sheet: Sheet {
      if is_made_of(contents, sheet.header, sheet.lines, sheet.trailer, span) {
        lines.is_prefix_of(sheet.lines)
      }
    }

    start = contents.skip(at, line_breaks)
    prove every sheet: Sheet {
      if is_made_of(contents, sheet.header, sheet.lines, sheet.trailer, span) {
        (start == contents.size) == (lines.size == sheet.lines.size)
      }
    } by {
      ends_after_last_line(contents, sheet, span, lines.size, at, start)
    }

    if start == contents.size { break }
    end = line_end(contents, start)
    prove every sheet: Sheet {
      if is_made_of(contents, sheet.header, sheet.lines, sheet.trailer, span) {
        sheet.lines[lines.size].text == contents[at..end]
      }
    } by {
      next_line_is_found(contents, sheet, span, lines.size, at, start, end)
    }

    prove contents[at..end].find_where(byte => not is_break(byte)) == start - at
    (moment, energy) = parse_cells(contents[start..end], span) catch flaw {
      fail Damage { line_number: contents[..start].count(byte => byte == '\n') + 1, flaw }
    }

    lines.push(Line { time: moment, energy, text: contents[at..end] })
    at = end
  }

  Sheet { header, lines, trailer: contents[at..] }
}

pub fn columns(header: [u8]) -> [u8] { header.strip_prefix(byte_order_mark) else header }

fn names_columns(header: [u8]) -> Bool {
  names = columns(header)
  names == "time,wh".bytes or names.starts_with("time,wh,")
}

fn line_end(contents: [u8], start: Int) -> Int {
  start + (contents[start..].find_in(line_breaks) else contents.size - start)
}

// Any cells after the first two are the logger's own business.
fn parse_cells(line: [u8], span: Span) -> (Moment, WattHours?) {
  (stamp, rest) = line.cut(',')
  moment = time.parse(stamp) else fail Flaw.bad_time
  if not span.covers(moment) { fail Flaw.wrong_month }
  (cell, _) = (rest else fail Flaw.bad_energy).cut(',')
  if cell.is_empty() or cell.equals_no_case_ascii("NaN") { return (moment, none) }
  digits = cell.utf8() else fail Flaw.bad_energy
  (moment, WattHours.read(digits) else fail Flaw.bad_energy)
}
