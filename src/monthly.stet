// The format of a monthly file: a header, and then a line for each reading.
import time { YearMonth }
import ./wiring { Span }

const line_breaks = ascii_set("\r\n")
const byte_order_mark = "\u{feff}"

pub type WattHours = Decimal(3)

// `text` begins with the line break *before* the reading, and any blank lines. So a reading can
// leave any file and come back to the same bytes, even where the last line has no break after it.
pub data Line { time: Moment, energy: WattHours, text: [u8] }

// `trailer` is the line breaks at the end of the file.
pub data Sheet { header: [u8], lines: List<Line>, trailer: [u8] }

pub table Flaw | message: Str {
  bad_header   | "expected the header time,wh"
  bad_time     | "expected a time such as 2026-04-15T09:30:00Z"
  bad_energy   | "expected watt-hours, with at most three decimal places"
  wrong_month  | "the time isn't in the file's month"
}

pub data Damage { line_number: Int, flaw: Flaw }

pub fn file_name(row: Str, month: YearMonth) -> Text { "{row}/{month}.csv" }

pub fn month_of(name: Str) -> YearMonth? { YearMonth.parse(try name.strip_suffix(".csv")) }

// Returns the times that a month's file may hold. It has a day to spare at each end, since a logger
// may start its months by local time.
pub fn span_of(month: YearMonth) -> Span {
  Span {
    from: month.first_day().start_of_day() - 24h,
    until: month.last_day().start_of_day() + 48h,
  }
}

// Whether every logger has gone on to a later month's file.
pub fn is_over(month: YearMonth, now: Moment) -> Bool {
  span_of(month).until is some(end) and end <= now
}

pub fn parse(contents: [u8], month: YearMonth) -> Sheet {
  // Every byte of the file is kept.
  claim if succeeds {
    result.header + result.lines.flat_map(line => line.text) + result.trailer == contents
  }

  header = contents[..line_end(contents, 0)]
  names = columns(header)
  if names != "time,wh".bytes and not names.starts_with("time,wh,") {
    fail Damage { line_number: 1, flaw: :bad_header }
  }

  span = span_of(month)
  var lines = List<Line>(), at = header.size
  loop {
    start = contents.skip(at, line_breaks)
    if start == contents.size { break }
    end = line_end(contents, start)
    (moment, energy) = parse_cells(contents[start..end], span) catch flaw {
      fail Damage { line_number: contents[..start].count(byte => byte == '\n') + 1, flaw }
    }

    lines.push(Line { time: moment, energy, text: contents[at..end] })
    at = end
  }

  Sheet { header, lines, trailer: contents[at..] }
}

pub fn columns(header: [u8]) -> [u8] { header.strip_prefix(byte_order_mark) else header }

fn line_end(contents: [u8], start: Int) -> Int {
  start + (contents[start..].find_in(line_breaks) else contents.size - start)
}

// Any cells after the first two are the logger's own business.
fn parse_cells(line: [u8], span: Span) -> (Moment, WattHours) {
  (stamp, rest) = line.cut(',')
  moment = time.parse(stamp) else fail Flaw.bad_time
  if not span.covers(moment) { fail Flaw.wrong_month }
  (cell, _) = (rest else fail Flaw.bad_energy).cut(',')
  digits = cell.utf8() else fail Flaw.bad_energy
  (moment, WattHours.read(digits) else fail Flaw.bad_energy)
}
