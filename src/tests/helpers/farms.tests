// The sample farms that several subjects' tests start from.
import server/scenarios { read_file, remove_file, write_file }
import /src/main { with_empty_disk }
import ./commands { swap_april, uncross }
import ./farm_disk { Access, access_of, set_access }

pub const april_a = "time,wh\n2026-04-10T12:00:00Z,100\n2026-04-20T12:00:00Z,101.5\n"
pub const april_b = "time,wh\n2026-04-10T12:00:00Z,200\n2026-04-20T12:00:00Z,202\n"
pub const april_c = "time,wh\n2026-04-10T12:00:00Z,300\n2026-04-20T12:00:00Z,303\n"
pub const april_d = "time,wh\n2026-04-10T12:00:00Z,400\n2026-04-20T12:00:00Z,404\n"
pub const may_a = "time,wh\n2026-05-10T12:00:00Z,110\n"
pub const may_b = "time,wh\n2026-05-10T12:00:00Z,220\n"

// Row C has no file for May.
const originals: List<(Text, Text)> = [
  ("farm/A/2026-04.csv", april_a),
  ("farm/B/2026-04.csv", april_b),
  ("farm/C/2026-04.csv", april_c),
  ("farm/A/2026-05.csv", may_a),
  ("farm/B/2026-05.csv", may_b),
]

pub fn with_farm(scene: fn()) {
  with_empty_disk(() => {
    for (path, contents) in originals { write_file(path, contents) }
    scene()
  })
}

pub fn expect_originals() {
  for (path, contents) in originals { expect read_file(path) == contents }
  expect read_file("farm/C/2026-05.csv") is none
}

// What `rotate` does to the originals.
pub const rotated_totals = """
  row     logged Wh  corrected Wh    change
  A         311.500       403.000   +91.500
  B         622.000       411.500  -210.500
  C         603.000       722.000  +119.000
  (farm)   1536.500      1536.500     0.000

  """

pub const rotated_moves = """
  A/2026-04.csv -> B/2026-04.csv: 1 reading, 2026-04-20T12:00:00Z to 2026-04-20T12:00:00Z
  B/2026-04.csv -> C/2026-04.csv: 1 reading, 2026-04-20T12:00:00Z to 2026-04-20T12:00:00Z
  C/2026-04.csv -> A/2026-04.csv: 1 reading, 2026-04-20T12:00:00Z to 2026-04-20T12:00:00Z
  A/2026-05.csv -> B/2026-05.csv: 1 reading, 2026-05-10T12:00:00Z to 2026-05-10T12:00:00Z
  B/2026-05.csv -> C/2026-05.csv: 1 reading, 2026-05-10T12:00:00Z to 2026-05-10T12:00:00Z

  """

pub fn expect_rotated() {
  expect read_file("farm/A/2026-04.csv")
    == "time,wh\n2026-04-10T12:00:00Z,100\n2026-04-20T12:00:00Z,303\n"
  expect read_file("farm/B/2026-04.csv")
    == "time,wh\n2026-04-10T12:00:00Z,200\n2026-04-20T12:00:00Z,101.5\n"
  expect read_file("farm/C/2026-04.csv")
    == "time,wh\n2026-04-10T12:00:00Z,300\n2026-04-20T12:00:00Z,202\n"
  expect read_file("farm/A/2026-05.csv") == "time,wh\n"
  expect read_file("farm/B/2026-05.csv") == may_a
  expect read_file("farm/C/2026-05.csv") == may_b
}

// Each of these is a single exchange. May's makes a file, and its withdrawal removes one.
pub table Change | span: Str                              | is_withdrawn: Bool {
  april          | "--from 2026-04-15 --until 2026-04-25" | false
  may            | "--from 2026-05-05"                    | false
  may_undone     | "--from 2026-05-05"                    | true
}

// Leaves the change for the next apply to make.
pub fn Change.enter(self, apply: Str = "apply") {
  _ = uncross("correct {@span} A=B B=C C=A")
  if @is_withdrawn {
    _ = uncross(apply)
    _ = uncross("withdraw --all")
  }
}

// A reading for May that's logged after the others.
pub const late_line = "2026-05-11T12:00:00Z,5\n"

// At night the rows log equal readings, which can trade places without a byte changing.
pub const night = "time,wh\n2026-05-10T02:00:00Z,0.0"

// Each row's logger runs as a user of its own.
pub const access_a = Access { user: 1001, group: 2001, mode: 0o640 }
pub const access_b = Access { user: 1002, group: 2002, mode: 0o664 }
pub const access_c = Access { user: 1003, group: 2003, mode: 0o600 }

pub fn give_may_to_its_loggers() {
  set_access("A/2026-05.csv", access_a)
  set_access("B/2026-05.csv", access_b)
}

pub fn access_in_may() -> List<Access?> {
  ["A", "B", "C"].map(row => access_of("{row}/2026-05.csv"))
}

// C's file for May is empty, and the next apply fills it or empties it again.
pub fn with_empty_file(change: Change, scene: fn()) {
  with_farm(() => {
    write_file("farm/C/2026-05.csv", "")
    give_may_to_its_loggers()
    set_access("C/2026-05.csv", access_c)
    change.enter()
    scene()
  })
}

pub const two_of_a = "time,wh\n2026-04-10T12:00:00Z,100\n2026-04-20T12:00:00Z,101\n"

// A farm of just these two files for April.
pub fn with_pair(a: Str, b: Str, scene: fn()) {
  with_empty_disk(() => {
    write_file("farm/A/2026-04.csv", a)
    write_file("farm/B/2026-04.csv", b)
    scene()
  })
}

// With these, swapping A and B from April 15 only takes a reading from A, and gives it to B.
pub const short_b = "time,wh\n2026-04-10T12:00:00Z,200\n"
pub const corrected_a = "time,wh\n2026-04-10T12:00:00Z,100\n"
pub const corrected_b = short_b + "2026-04-20T12:00:00Z,101.5\n"

pub fn with_one_reading_moved(scene: fn()) {
  with_pair(april_a, short_b, () => {
    _ = uncross(swap_april)
    expect uncross("apply") == """
      A/2026-04.csv -> B/2026-04.csv: 1 reading, 2026-04-20T12:00:00Z to 2026-04-20T12:00:00Z
      Moved 1 reading.
      row     logged Wh  corrected Wh    change
      A         201.500       100.000  -101.500
      B         200.000       301.500  +101.500
      (farm)    401.500       401.500     0.000

      """
    scene()
  })
}

pub const blank_line = "2026-04-20T12:00:00Z,NaN\n"

// The next apply gives B's blank reading back, so A's new version is just the start of its old one.
pub fn with_blank_going_back(scene: fn()) {
  with_pair(corrected_a, short_b + blank_line, () => {
    for command in [swap_april, "apply", "withdraw --all"] { _ = uncross(command) }
    scene()
  })
}

// B's blank reading is in A's file, or on its way there. A's file may have been made for it.
pub fn with_blank_moving(scene: fn(Text)) {
  start_of_a = each(corrected_a, "")
  with_pair(start_of_a, short_b + blank_line, () => {
    if start_of_a.is_empty() and each(true, false) { remove_file("farm/A/2026-04.csv") }
    for command in [swap_april, "apply", "withdraw --all"][..each(1, 3)] { _ = uncross(command) }
    scene(if start_of_a.is_empty() { "time,wh\n" } else { start_of_a })
  })
}
