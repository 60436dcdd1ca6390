// Why a file can be split into lines in only one way.
part of monthly

// Whether the first line break from `start` on is at `end`, or else the file ends there.
spec fn is_line_end(contents: [u8], start: Int, end: Int) -> Bool {
  0 <= start <= end <= contents.size
    and (end == contents.size or is_break(contents[end]))
    and every at in start..end { not is_break(contents[at]) }
}

// Whether the line breaks that begin at `at` go on until `start`.
spec fn is_line_start(contents: [u8], at: Int, start: Int) -> Bool {
  0 <= at <= start <= contents.size
    and (start == contents.size or not is_break(contents[start]))
    and every skipped in at..start { is_break(contents[skipped]) }
}

proof fn rest_after(
  contents: [u8],
  header: [u8],
  lines: [Line],
  trailer: [u8],
  span: Span,
  count: Int,
  at: Int,
) {
  require is_made_of(contents, header, lines, trailer, span)
  require 0 <= count <= lines.size
  require at == header.size + lines[..count].flat_map(line => line.text).size
  claim at <= contents.size
  claim contents[at..] == lines[count..].flat_map(line => line.text) + trailer
  claim at == contents.size or is_break(contents[at])
  claim if count < lines.size { appears_at(contents, lines[count].text, at) }
}

proof fn header_ends_at_break(contents: [u8], sheet: Sheet, span: Span, end: Int) {
  require is_made_of(contents, sheet.header, sheet.lines, sheet.trailer, span)
  require is_line_end(contents, 0, end)
  claim sheet.header == contents[..end]

  rest_after(contents, sheet.header, sheet.lines, sheet.trailer, span, 0, sheet.header.size)
}

proof fn ends_after_last_line(
  contents: [u8],
  sheet: Sheet,
  span: Span,
  count: Int,
  at: Int,
  start: Int,
) {
  require is_made_of(contents, sheet.header, sheet.lines, sheet.trailer, span)
  require 0 <= count <= sheet.lines.size
  require at == sheet.header.size + sheet.lines[..count].flat_map(line => line.text).size
  require is_line_start(contents, at, start)
  claim (start == contents.size) == (count == sheet.lines.size)
}

proof fn next_line_is_found(
  contents: [u8],
  sheet: Sheet,
  span: Span,
  count: Int,
  at: Int,
  start: Int,
  end: Int,
) {
  require is_made_of(contents, sheet.header, sheet.lines, sheet.trailer, span)
  require 0 <= count < sheet.lines.size
  require at == sheet.header.size + sheet.lines[..count].flat_map(line => line.text).size
  require is_line_start(contents, at, start), is_line_end(contents, start, end)
  claim sheet.lines[count].text == contents[at..end]

  text = sheet.lines[count].text
  rest_after(contents, sheet.header, sheet.lines, sheet.trailer, span, count + 1, at + text.size)
}

pub proof fn lines_end_at_breaks(
  contents: [u8],
  header: [u8],
  lines: [Line],
  trailer: [u8],
  span: Span,
  count: Int,
) {
  require is_made_of(contents, header, lines, trailer, span), 0 <= count <= lines.size

  spec end = header.size + lines[..count].flat_map(line => line.text).size
  claim end == contents.size or (end < contents.size and is_break(contents[end]))

  rest_after(contents, header, lines, trailer, span, count, end)
}
