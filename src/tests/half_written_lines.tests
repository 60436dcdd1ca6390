// Without --assume-closed, a line that's written in two parts ends up whole, in its true row.
import server/scenarios { CommandResult, kill, read_file, run_command, write_file }
import /src/main { with_empty_disk }
import ./helpers/commands {
  expect_refusal, is_refusal_for, rotate, rows_of, swap_april, uncross, undo_all,
}
import ./helpers/farm_disk {
  add_and_close, april, april_record, expect_nothing_left_over, files_in, hold_open, log, may, pair,
}
import ./helpers/farms {
  Change, april_b, expect_originals, may_a, may_b, night, two_of_a, with_farm, with_pair,
}
import ./helpers/interruptions { apply_interrupted_by }
import ./helpers/ticks { Day, Tick, Ticks, lines_of }

test "apply waits for a half-written line, and goes on with other groups" with scenarios {
  half_written = two_of_a + "2026-04-21T12:00:00Z,"
  with_pair(half_written, april_b, () => {
    write_file("farm/A/2026-03.csv", "time,wh\n2026-03-10T12:00:00Z,1")
    write_file("farm/A/2026-05.csv", "time,wh\n2026-05-10T12:00:00Z,10\n")
    write_file("farm/B/2026-05.csv", "time,wh\n2026-05-10T12:00:00Z,20\n")
    expect uncross(swap_april) == "Entered correction 1. Run apply to move the readings.\n"
    result = run_command("farm apply")
    expect files_in(april, pair) == [half_written, april_b]
    expect is_refusal_for(result, "A/2026-04.csv") and result.stderr.contains("--assume-closed")
    expect result.stdout == """
      A/2026-05.csv -> B/2026-05.csv: 1 reading, 2026-05-10T12:00:00Z to 2026-05-10T12:00:00Z
      B/2026-05.csv -> A/2026-05.csv: 1 reading, 2026-05-10T12:00:00Z to 2026-05-10T12:00:00Z
      Moved 2 readings.

      """

    log("A/2026-04.csv", "103\n")
    expect uncross("apply") == """
      A/2026-04.csv -> B/2026-04.csv: 2 readings, 2026-04-20T12:00:00Z to 2026-04-21T12:00:00Z
      B/2026-04.csv -> A/2026-04.csv: 1 reading, 2026-04-20T12:00:00Z to 2026-04-20T12:00:00Z
      Moved 3 readings.
      row     logged Wh  corrected Wh  change
      A         315.000       323.000  +8.000
      B         422.000       414.000  -8.000
      (farm)    737.000       737.000   0.000

      """
  })
}

test "a last line that's never ended needs a promise that it's complete" with scenarios {
  with_pair(two_of_a, "time,wh\r\n2026-04-10T12:00:00Z,200\r\n2026-04-20T12:00:00Z,202", () => {
    _ = uncross("correct --from 2026-04-01 --until 2026-04-15 A=B B=A")
    moves = """
      A/2026-04.csv -> B/2026-04.csv: 1 reading, 2026-04-10T12:00:00Z to 2026-04-10T12:00:00Z
      B/2026-04.csv -> A/2026-04.csv: 1 reading, 2026-04-10T12:00:00Z to 2026-04-10T12:00:00Z

      """
    sums = """
      row     logged Wh  corrected Wh    change
      A         201.000       301.000  +100.000
      B         402.000       302.000  -100.000
      (farm)    603.000       603.000     0.000

      """
    expect uncross("plan") == moves + "Would move 2 readings.\n"
    result = run_command("farm apply")
    expect is_refusal_for(result, "--assume-closed") and result.stdout == "Moved 0 readings.\n"
    expect uncross("totals")
      == sums + "Run apply to move 2 readings that these totals already count as moved.\n"
    expect uncross("apply --assume-closed") == moves + "Moved 2 readings.\n" + sums
  })
}

test "the rest of a half-written line never joins another reading" with scenarios {
  with_farm(() => {
    Change.may.enter()
    write_file("farm/A/2026-05.csv", may_a.trim_suffix("0\n"))

    // The logger finishes its line, and closes the file, after apply has read it.
    held = hold_open("A/2026-05.csv")
    process = scenarios.start_command("farm apply")
    scenarios.wait(100ms)
    expect read_file("farm/.uncross/draft.json") is not none
    log("A/2026-05.csv", "0\n")
    add_and_close(held, "")

    expect process.wait_for_exit(1m) == 1
    expect process.stderr().contains("A/2026-05.csv changed while it was being read")
    expect_originals()
  })
}

test "a line that's started at any step of an exchange can be finished after it" with scenarios {
  set_time_limit(600s)
  with_farm(() => {
    each(Change.may, Change.may_undone).enter()
    is_killed = each(false, true)
    (start, rest) = ("2026-05-11T12:00:00Z,", "5\n")
    _ = apply_interrupted_by(() => {
      if is_killed { kill() }
      for row in ["A", "C"] { log("{row}/2026-05.csv", start) }
    }) else return

    _ = run_command("farm apply")
    for row in ["A", "C"] { log("{row}/2026-05.csv", rest) }
    undo_all()
    expect files_in(may) == [may_a + start + rest, may_b, "time,wh\n" + start + rest]
  })
}

test "a half-written line holds up nothing in a file that keeps its bytes, and can be finished"
    with scenarios {
  // The line stays, or trades places with an equal one that's whole or half written too.
  (start, rest) = ("2026-04-20T02:00:00Z,", "5\n")
  (until, end_of_b) = each((" --until 2026-04-15", "\n"), ("", "\n"), ("", ""))
  dark = "time,wh\n2026-04-10T02:00:00Z,0\n"
  with_pair(dark + start, dark + start + end_of_b, () => {
    _ = uncross("correct --from 2026-04-01{until} A=B B=A")
    expect uncross("apply").contains(if until.is_empty() { "Moved 4" } else { "Moved 2" })
    expect uncross("apply").starts_with("Moved 0 readings.")

    log("A/2026-04.csv", rest)
    if end_of_b.is_empty() { log("B/2026-04.csv", "\n") }
    logged: List<Text?> = [dark + start + rest, dark + start + "\n"]
    if each(true, false) {
      owner = if until.is_empty() { "B,2,0.000,5.000,5.000" } else { "A,2,5.000,5.000,0.000" }
      bill = run_command("farm report --from 2026-04-01 --until 2026-05-01")
      expect rows_of(bill.stdout).has(owner)
      _ = uncross("apply")
      expect files_in(april, pair) == if until.is_empty() { logged.reversed() } else { logged }
    }

    undo_all()
    expect files_in(april, pair) == logged
    expect_nothing_left_over()
  })
}

test "a half-written line isn't traded away if that could lose another file's order"
    with scenarios {
  line = "2026-04-20T02:00:00Z,0"
  newest_first = "time,wh\n{line}\n2026-04-10T02:00:00Z,7\n"
  with_pair("time,wh\n{line}", newest_first, () => {
    _ = uncross(swap_april)
    expect is_refusal_for(run_command("farm apply"), "A/2026-04.csv doesn't end its last line")
    expect files_in(april, pair) == ["time,wh\n{line}", newest_first]
  })
}

test "an open file is left alone even if it would only trade equal readings" with scenarios {
  with_farm(() => {
    for row in ["A", "B"] { write_file("farm/{row}/2026-05.csv", night) }
    _ = uncross("correct --from 2026-05-05 A=B B=A")
    held = hold_open("A/2026-05.csv")
    expect run_command("farm apply").stderr.contains("has A/2026-05.csv open for writing")

    // The logger was in the middle of its line.
    add_and_close(held, "25\n")
    _ = uncross("apply --assume-closed")
    expect read_file("farm/B/2026-05.csv") == night + "25"
  })
}

test "a line that was taken as complete is never carried on" with scenarios {
  with_pair(two_of_a.trim_end(), april_b, () => {
    write_file("farm/C/2026-04.csv", two_of_a)
    _ = uncross(swap_april)
    _ = uncross("apply --assume-closed")

    // A's last line is now B's reading, and stays there as A trades an equal one with C.
    _ = uncross("correct --from 2026-04-01 --until 2026-04-15 A=C C=A")
    expect uncross("apply").contains("Moved 2 readings.")
    log("A/2026-04.csv", "5\n")
    expect_refusal(
      "totals",
      "A/2026-04.csv was corrected, and has been edited since; undo that edit",
    )
  })
}

// Where a logger pauses in "2026-04-05T00:00:00Z,15\r\n". Its first part may equal another reading.
table Pause    | at: Int {
  in_time      | 9
  after_comma  | 21
  in_energy    | 22
  before_break | 23
  within_break | 24
}

// A technician rewires the rows from a day on, withdraws everything, or runs apply.
type Errand = swap(Day) | rotate(Day) | withdraw | apply
type Errands = List<Errand> where it.size <= 3

fn Errand.run(self) -> CommandResult {
  run_command(match self {
    :swap(from) => "farm correct --from {from.date} A=B B=A C=C"
    :rotate(from) => "farm correct --from {from.date} A=B B=C C=A"
    :withdraw => "farm withdraw --all"
    :apply => "farm apply"
  })
}

// After the readings that all rows have in common, a logger writes any of its own, and maybe a line
// in two parts.
data Logger { own: Tick?, writes_in_parts: Bool }

test "a line that's written in two parts ends up whole, in its true row" (
  common: Ticks,
  loggers: [Logger; 3],
  line: (Tick, Pause),
  errands: (Errands, Errand, Errands),
  is_withdrawn_first: Bool,
) with scenarios {
  set_time_limit(120s)
  whole = lines_of([line.0], "")[0] + "5\r\n"
  names = ["A", "B", "C"].map(row => "{row}/2026-04.csv")
  with_empty_disk(() => {
    var logged = List<Text>(), pausing = List<Text>()
    for at, logger in loggers {
      var ticks: List<Tick> = copy common
      if logger.own is some(tick) { ticks.push(tick) }
      start = "time,wh{lines_of(ticks, "\r\n").join("")}\r\n"
      write_file("farm/{names[at]}", start)
      if logger.writes_in_parts { pausing.push(names[at]) }
      logged.push(if logger.writes_in_parts { start + whole } else { start })
    }

    for errand in errands.0 { expect errand.run().exit_code == 0 }
    for name in pausing { log(name, whole[..line.1.at]) }
    for errand in [errands.1] + errands.2 {
      _ = errand.run()
      _ = Errand.apply.run()
    }

    for name in pausing { log(name, whole[line.1.at..]) }

    if not is_withdrawn_first {
      _ = uncross("correct --from 2026-04-01 A=C B=A C=B")
      _ = uncross("apply")
      for at, name in names {
        held = read_file("farm/{name}") else ""
        expect held.lines().sorted() == logged[(at + 1) % 3].lines().sorted()
      }
    }

    undo_all()
    expect names.map(name => read_file("farm/{name}") else "") == logged
    expect read_file(april_record) is none
  })
}
