// These tests run the real main on a simulated machine.
import io
import time
import server/scenarios { CommandResult, kill, main_host, read_file, run_command, write_file }
import ./tests/helpers/commands {
  expect_refusal, is_refusal_for, rotate, rows_of, swap_april, uncross, undo_all,
}
import ./tests/helpers/farm_disk {
  Harm, access_of, add_and_close, april, april_record, expect_nothing_left_over, files_in,
  hold_open, log, may, move, on_disk, pair, set_access,
}
import ./tests/helpers/farms {
  Change, access_a, access_b, access_c, access_in_may, april_a, april_b, blank_line, corrected_a,
  expect_originals, expect_rotated, give_may_to_its_loggers, late_line, may_a, may_b, night,
  short_b, two_of_a, with_blank_going_back, with_blank_moving, with_empty_file, with_farm,
  with_pair,
}
import ./tests/helpers/interruptions {
  apply_interrupted_by, kill_apply_between_files, kill_apply_once_committed,
}
import ./tests/helpers/ticks { Day, Tick, Ticks, lines_of }

pub fn with_empty_disk(scene: fn()) { scenarios.run(main, autostart: false, () => scene()) }

test "readings logged after an apply are moved by the next, however late" with scenarios {
  with_farm(() => {
    _ = uncross(rotate)
    _ = uncross("apply")
    log("A/2026-04.csv", "2026-04-18T12:00:00Z,7\n")
    log("C/2026-05.csv", "2026-05-10T12:00:00Z,330\n")
    expect uncross("apply").contains("Moved 2 readings.")
    expect read_file("farm/A/2026-05.csv") == "time,wh\n2026-05-10T12:00:00Z,330\n"

    undo_all()
    expect read_file("farm/A/2026-04.csv") == april_a + "2026-04-18T12:00:00Z,7\n"
    expect read_file("farm/C/2026-05.csv") == "time,wh\n2026-05-10T12:00:00Z,330\n"
  })
}

test "a reading that's logged during an exchange, or after a kill, is kept" with scenarios {
  set_time_limit(600s)
  with_farm(() => {
    each(Change.may, Change.may_undone).enter()
    is_killed = each(false, true)
    exit_code = apply_interrupted_by(() => {
      if is_killed { kill() }
      for row in ["A", "C"] { log("{row}/2026-05.csv", late_line) }
    }) else return

    expect exit_code == if is_killed { 137 } else { 0 }
    undo_all()
    expect read_file("farm/A/2026-05.csv") == may_a + late_line
    expect read_file("farm/B/2026-05.csv") == may_b
    expect read_file("farm/C/2026-05.csv") == "time,wh\n" + late_line
  })
}

test "a logger can start a missing file after a kill, with line breaks of its own" with scenarios {
  set_time_limit(600s)
  with_farm(() => {
    Change.may.enter()
    own = each("time,wh\r\n2026-05-11T12:00:00Z,5\r\n", "time,wh\r\n2026-05-11T12:00:00Z,5")
    _ = apply_interrupted_by(() => kill()) else return
    if access_of("C/2026-05.csv") is not none { return }
    write_file("farm/C/2026-05.csv", own)

    _ = uncross("apply --assume-closed")
    undo_all("apply --assume-closed")
    expect read_file("farm/B/2026-05.csv") == may_b
    expect read_file("farm/C/2026-05.csv") == own
  })
}

test "a busy logger's readings stay in the order they were logged" with scenarios {
  set_time_limit(600s)
  with_farm(() => {
    each(Change.may, Change.may_undone).enter()
    pause = each(300us, 1ms, 2ms, 3ms, 5ms, 8ms)
    process = scenarios.start_command("farm apply")
    var logged = ""
    for n in 0..60 {
      scenarios.wait(pause)
      line = "2026-05-11T12:00:00Z,{n}\n"
      for row in ["A", "C"] { log("{row}/2026-05.csv", line) }
      logged.add(line)
    }

    expect (process.wait_for_exit(1m), process.stderr()) == (0, "")
    undo_all()
    expect read_file("farm/A/2026-05.csv") == may_a + logged
    expect read_file("farm/C/2026-05.csv") == "time,wh\n" + logged
  })
}

// After a pause of `tenths` of a millisecond, the loggers write one of two lines, the first of
// which is the start of the second. The apply may then be killed and started again.
data Entry { tenths: u8, is_long: Bool, is_killed: Rarely }

type Rarely = Int where 0 <= it <= 7
type Entries = List<Entry> where it.size <= 12

test "loggers that repeat their lines during an exchange lose none and gain none" (
  is_undoing: Bool,
  breaks_come_first: Bool,
  entries: Entries,
) with scenarios {
  set_time_limit(120s)
  with_farm(() => {
    start_a = if breaks_come_first { may_a.trim_end() } else { may_a }
    write_file("farm/A/2026-05.csv", start_a)
    apply = if breaks_come_first { "apply --assume-closed" } else { "apply" }
    (if is_undoing { Change.may_undone } else { Change.may }).enter(apply)
    kill_apply_once_committed(apply)

    var process = scenarios.start_command("farm {apply}")
    var logged_a = "{start_a}", logged_c = "time,wh\n"
    for entry in entries + entries + entries {
      scenarios.wait(100us * Int(entry.tenths))
      line = "2026-05-11T12:00:00Z,{if entry.is_long { 12 } else { 1 }}"
      for_a = if breaks_come_first { "\n{line}" } else { "{line}\n" }
      log("A/2026-05.csv", for_a)
      log("C/2026-05.csv", "{line}\n")
      logged_a.add(for_a)
      logged_c.add("{line}\n")
      if entry.is_killed == 7 {
        kill()
        process = scenarios.start_command("farm {apply}")
      }
    }

    expect (process.wait_for_exit(1m), process.stderr()) == (0, "")
    undo_all(apply)
    expect read_file("farm/A/2026-05.csv") == logged_a
    expect (read_file("farm/C/2026-05.csv") else "time,wh\n") == logged_c
    expect_nothing_left_over()
  })
}

test "the rest of a half-written line never joins another reading" with scenarios {
  with_farm(() => {
    Change.may.enter()
    write_file("farm/A/2026-05.csv", may_a.trim_suffix("0\n"))

    // The logger finishes its line, and closes the file, after apply has read it.
    held = hold_open("A/2026-05.csv")
    process = scenarios.start_command("farm apply")
    scenarios.wait(100ms)
    expect read_file("farm/.uncross/draft.json") is not none
    log("A/2026-05.csv", "0\n")
    add_and_close(held, "")

    expect process.wait_for_exit(1m) == 1
    expect process.stderr().contains("A/2026-05.csv changed while it was being read")
    expect_originals()
  })
}

test "apply waits for a half-written line, and goes on with other groups" with scenarios {
  half_written = two_of_a + "2026-04-21T12:00:00Z,"
  with_pair(half_written, april_b, () => {
    write_file("farm/A/2026-03.csv", "time,wh\n2026-03-10T12:00:00Z,1")
    write_file("farm/A/2026-05.csv", "time,wh\n2026-05-10T12:00:00Z,10\n")
    write_file("farm/B/2026-05.csv", "time,wh\n2026-05-10T12:00:00Z,20\n")
    expect uncross(swap_april) == "Entered correction 1. Run apply to move the readings.\n"
    result = run_command("farm apply")
    expect files_in(april, pair) == [half_written, april_b]
    expect is_refusal_for(result, "A/2026-04.csv") and result.stderr.contains("--assume-closed")
    expect result.stdout == """
      A/2026-05.csv -> B/2026-05.csv: 1 reading, 2026-05-10T12:00:00Z to 2026-05-10T12:00:00Z
      B/2026-05.csv -> A/2026-05.csv: 1 reading, 2026-05-10T12:00:00Z to 2026-05-10T12:00:00Z
      Moved 2 readings.

      """

    log("A/2026-04.csv", "103\n")
    expect uncross("apply") == """
      A/2026-04.csv -> B/2026-04.csv: 2 readings, 2026-04-20T12:00:00Z to 2026-04-21T12:00:00Z
      B/2026-04.csv -> A/2026-04.csv: 1 reading, 2026-04-20T12:00:00Z to 2026-04-20T12:00:00Z
      Moved 3 readings.
      row     logged Wh  corrected Wh  change
      A         315.000       323.000  +8.000
      B         422.000       414.000  -8.000
      (farm)    737.000       737.000   0.000

      """
  })
}

test "a last line that's never ended needs a promise that it's complete" with scenarios {
  with_pair(two_of_a, "time,wh\r\n2026-04-10T12:00:00Z,200\r\n2026-04-20T12:00:00Z,202", () => {
    _ = uncross("correct --from 2026-04-01 --until 2026-04-15 A=B B=A")
    moves = """
      A/2026-04.csv -> B/2026-04.csv: 1 reading, 2026-04-10T12:00:00Z to 2026-04-10T12:00:00Z
      B/2026-04.csv -> A/2026-04.csv: 1 reading, 2026-04-10T12:00:00Z to 2026-04-10T12:00:00Z

      """
    sums = """
      row     logged Wh  corrected Wh    change
      A         201.000       301.000  +100.000
      B         402.000       302.000  -100.000
      (farm)    603.000       603.000     0.000

      """
    expect uncross("plan") == moves + "Would move 2 readings.\n"
    result = run_command("farm apply")
    expect is_refusal_for(result, "--assume-closed") and result.stdout == "Moved 0 readings.\n"
    expect uncross("totals")
      == sums + "Run apply to move 2 readings that these totals already count as moved.\n"
    expect uncross("apply --assume-closed") == moves + "Moved 2 readings.\n" + sums
  })
}

test "a line that's started at any step of an exchange can be finished after it" with scenarios {
  set_time_limit(600s)
  with_farm(() => {
    each(Change.may, Change.may_undone).enter()
    is_killed = each(false, true)
    (start, rest) = ("2026-05-11T12:00:00Z,", "5\n")
    _ = apply_interrupted_by(() => {
      if is_killed { kill() }
      for row in ["A", "C"] { log("{row}/2026-05.csv", start) }
    }) else return

    _ = run_command("farm apply")
    for row in ["A", "C"] { log("{row}/2026-05.csv", rest) }
    undo_all()
    expect files_in(may) == [may_a + start + rest, may_b, "time,wh\n" + start + rest]
  })
}

test "after a kill, a logger can add the very line that its file has given away" with scenarios {
  with_blank_going_back(() => {
    kill_apply_between_files()
    log("A/2026-04.csv", blank_line)
    expect uncross("totals") == """
      row     logged Wh  corrected Wh  change
      A         100.000       100.000   0.000
      B         200.000       200.000   0.000
      (farm)    300.000       300.000   0.000

      """
    expect files_in(april, pair) == [corrected_a + blank_line, short_b + blank_line]
    expect_nothing_left_over()
  })
}

test "whichever version a line reaches after a kill, it counts once, for its logger"
    with scenarios {
  set_time_limit(600s)
  with_blank_moving(start_of_a => {
    _ = apply_interrupted_by(() => kill()) else return

    // This makes a version that has given the reading away look like one that has it.
    log("A/2026-04.csv", blank_line)
    undo_all()
    expect files_in(april, pair) == [start_of_a + blank_line, short_b + blank_line]
    expect_nothing_left_over()
  })
}

test "what's logged after a kill survives faults in the recovery" with scenarios {
  set_time_limit(600s)
  with_farm(() => {
    Change.may.enter()
    kill_apply_once_committed()
    expect read_file("farm/B/2026-05.csv") == may_b
    log("B/2026-05.csv", late_line)
    on_disk(() => io.sync("farm/B/2026-05.csv"))

    _ = simulate(() => run_command("farm totals"))
    undo_all()
    expect read_file("farm/B/2026-05.csv") == may_b + late_line
  })
}

test "a reading that reached the old version goes before later ones" with scenarios {
  set_time_limit(600s)
  with_farm(() => {
    Change.may.enter()
    kill_apply_once_committed()

    // Make A's rename, as apply would have, just as its logger writes to the old version.
    move("farm/A/.2026-05.uncross-new", "farm/A/2026-05.csv")

    next_line = each("2026-05-12T12:00:00Z,6\n", late_line)
    for (name, line) in [("A/.2026-05.uncross-old0", late_line), ("A/2026-05.csv", next_line)] {
      log(name, line)
    }

    on_disk(() => io.sync_tree("farm"))
    _ = simulate(() => run_command("farm totals"))
    undo_all()
    expect read_file("farm/A/2026-05.csv") == may_a + late_line + next_line
  })
}

test "a file that a logger holds open is left alone, with its group" with scenarios {
  with_farm(() => {
    _ = uncross(rotate)
    held = hold_open("B/2026-05.csv")
    result = run_command("farm apply")
    expect result.exit_code == 1 and result.stdout.ends_with("Moved 3 readings.\n")
    expect result.stderr.contains("another program has B/2026-05.csv open for writing")
    expect read_file("farm/A/2026-05.csv") == may_a

    add_and_close(held, "")
    _ = uncross("apply")
    expect_rotated()
  })
}

test "a half-written line holds up nothing in a file that keeps its bytes, and can be finished"
    with scenarios {
  // The line stays, or trades places with an equal one that's whole or half written too.
  (start, rest) = ("2026-04-20T02:00:00Z,", "5\n")
  (until, end_of_b) = each((" --until 2026-04-15", "\n"), ("", "\n"), ("", ""))
  dark = "time,wh\n2026-04-10T02:00:00Z,0\n"
  with_pair(dark + start, dark + start + end_of_b, () => {
    _ = uncross("correct --from 2026-04-01{until} A=B B=A")
    expect uncross("apply").contains(if until.is_empty() { "Moved 4" } else { "Moved 2" })
    expect uncross("apply").starts_with("Moved 0 readings.")

    log("A/2026-04.csv", rest)
    if end_of_b.is_empty() { log("B/2026-04.csv", "\n") }
    logged: List<Text?> = [dark + start + rest, dark + start + "\n"]
    if each(true, false) {
      owner = if until.is_empty() { "B,2,0.000,5.000,5.000" } else { "A,2,5.000,5.000,0.000" }
      bill = run_command("farm report --from 2026-04-01 --until 2026-05-01")
      expect rows_of(bill.stdout).has(owner)
      _ = uncross("apply")
      expect files_in(april, pair) == if until.is_empty() { logged.reversed() } else { logged }
    }

    undo_all()
    expect files_in(april, pair) == logged
    expect_nothing_left_over()
  })
}

test "a half-written line isn't traded away if that could lose another file's order"
    with scenarios {
  line = "2026-04-20T02:00:00Z,0"
  newest_first = "time,wh\n{line}\n2026-04-10T02:00:00Z,7\n"
  with_pair("time,wh\n{line}", newest_first, () => {
    _ = uncross(swap_april)
    expect is_refusal_for(run_command("farm apply"), "A/2026-04.csv doesn't end its last line")
    expect files_in(april, pair) == ["time,wh\n{line}", newest_first]
  })
}

test "a line that was taken as complete is never carried on" with scenarios {
  with_pair(two_of_a.trim_end(), april_b, () => {
    write_file("farm/C/2026-04.csv", two_of_a)
    _ = uncross(swap_april)
    _ = uncross("apply --assume-closed")

    // A's last line is now B's reading, and stays there as A trades an equal one with C.
    _ = uncross("correct --from 2026-04-01 --until 2026-04-15 A=C C=A")
    expect uncross("apply").contains("Moved 2 readings.")
    log("A/2026-04.csv", "5\n")
    expect_refusal(
      "totals",
      "A/2026-04.csv was corrected, and has been edited since; undo that edit",
    )
  })
}

test "an open file is left alone even if it would only trade equal readings" with scenarios {
  with_farm(() => {
    for row in ["A", "B"] { write_file("farm/{row}/2026-05.csv", night) }
    _ = uncross("correct --from 2026-05-05 A=B B=A")
    held = hold_open("A/2026-05.csv")
    expect run_command("farm apply").stderr.contains("has A/2026-05.csv open for writing")

    // The logger was in the middle of its line.
    add_and_close(held, "25\n")
    _ = uncross("apply --assume-closed")
    expect read_file("farm/B/2026-05.csv") == night + "25"
  })
}

test "a logger that opens a file after the commit holds the exchange up until it's done"
    with scenarios {
  with_farm(() => {
    Change.may.enter()
    kill_apply_once_committed()
    held = hold_open("B/2026-05.csv")
    expect_refusal(
      "totals",
      "an exchange is unfinished, and the next command will try again: another program has B/2026-05.csv open for writing",
    )

    add_and_close(held, late_line)
    undo_all()
    expect read_file("farm/A/2026-05.csv") == may_a
    expect read_file("farm/B/2026-05.csv") == may_b + late_line
  })
}

test "another user's file for this month needs a promise that it's closed" with scenarios {
  with_farm(() => {
    now = Clock.now()
    current = "farm/A/{time.date(now).year_month()}.csv"
    write_file(current, "time,wh\n{now},1\n")
    main_host().edit_disk(disk => disk.user = 1000)
    _ = uncross(rotate)
    expect run_command("farm apply").stderr.contains("stop the loggers, and pass --assume-closed")
    expect_rotated()
    expect uncross("apply --assume-closed").contains("Moved 1 reading.")
    expect read_file(current) == "time,wh\n"
  })
}

test "files keep their owners and permissions, and a made file gets its source's" with scenarios {
  with_farm(() => {
    give_may_to_its_loggers()
    Change.may.enter()
    _ = uncross("apply")
    expect access_in_may() == [access_a, access_b, access_b]

    undo_all()
    expect access_in_may() == [access_a, access_b, none]
  })
}

test "owners and permissions survive any fault" with scenarios {
  set_time_limit(300s)
  with_farm(() => {
    give_may_to_its_loggers()
    Change.may.enter()
    _ = simulate(() => run_command("farm apply"))
    _ = uncross("apply")
    expect access_in_may() == [access_a, access_b, access_b]
  })
}

test "an empty file comes back with its own owner and permissions, whatever fails" with scenarios {
  set_time_limit(300s)
  with_empty_file(each(Change.may, Change.may_undone), () => {
    _ = simulate(() => run_command("farm apply"))
    _ = uncross("list")
    expect files_in(may) == [may_a, may_b, ""] or files_in(may) == ["time,wh\n", may_a, may_b]
    expect access_in_may() == [access_a, access_b, access_c]

    undo_all()
    expect files_in(may) == [may_a, may_b, ""]
    expect access_in_may() == [access_a, access_b, access_c]
    expect_nothing_left_over()
  })
}

const most_changes = 120

test "however a disk fails, every file ends with its owner and permissions" with scenarios {
  set_time_limit(600s)
  with_farm(() => {
    // C's file is made or removed, or else it's filled or emptied again.
    is_empty = each(false, true)
    if is_empty {
      write_file("farm/C/2026-05.csv", "")
      set_access("C/2026-05.csv", access_c)
    }

    give_may_to_its_loggers()
    change = each(Change.may, Change.may_undone)
    change.enter()
    record = ".uncross/2026-05.json"
    if change.is_withdrawn {
      _ = uncross("correct --from 2026-05-05 A=B B=A")
      set_access(record, access_a)
    }

    (first, in_a_row) = (each(0..most_changes), each(1, 2, 4))
    main_host().edit_disk(disk => disk.failing_changes = [first] + List.filled(in_a_row - 1, 0))
    result = run_command("farm apply")
    main_host().edit_disk(disk => disk.failing_changes = [])
    expect first < most_changes - 1 or result.exit_code == 0  // So no change was left out.

    _ = uncross("apply")
    made = if change.is_withdrawn { none } else { some(access_b) }
    expect access_in_may() == [access_a, access_b, if is_empty { access_c } else { made }]
    expect not change.is_withdrawn or access_of(record) == access_a
  })
}

test "an owner that's set after a kill is kept" with scenarios {
  set_time_limit(600s)
  with_farm(() => {
    give_may_to_its_loggers()
    each(Change.may, Change.may_undone).enter()
    _ = apply_interrupted_by(() => kill()) else return

    // B's file changes hands, and C's logger starts a file of its own if it has none.
    set_access("B/2026-05.csv", access_c)
    log("C/2026-05.csv", late_line)
    set_access("C/2026-05.csv", access_c)
    undo_all()
    expect access_in_may() == [access_a, access_c, access_c]
  })
}

test "a made file that's removed just as its logger starts comes back with its owner"
    with scenarios {
  set_time_limit(600s)
  with_farm(() => {
    renames_in_one_step = each(true, false)
    main_host().edit_disk(disk => disk.supports_new_renames = renames_in_one_step)
    give_may_to_its_loggers()
    Change.may_undone.enter()
    kill_apply_once_committed()

    // Empty C's file and remove it, as apply would have, just as its logger writes to it.
    move("farm/C/.2026-05.uncross-new", "farm/C/.2026-05.uncross-old1")
    Harm.removed.befall("farm/C/2026-05.csv")

    log("C/.2026-05.uncross-old1", late_line)
    if each(false, true) {
      write_file("farm/C/2026-05.csv", "")
      set_access("C/2026-05.csv", access_b)
    }

    on_disk(() => io.sync_tree("farm"))

    _ = simulate(() => run_command("farm list"))
    _ = uncross("list")
    expect read_file("farm/C/2026-05.csv") == "time,wh\n" + late_line
    expect access_in_may() == [access_a, access_b, access_b]
  })
}

// Where a logger pauses in "2026-04-05T00:00:00Z,15\r\n". Its first part may equal another reading.
table Pause    | at: Int {
  in_time      | 9
  after_comma  | 21
  in_energy    | 22
  before_break | 23
  within_break | 24
}

// A technician rewires the rows from a day on, withdraws everything, or runs apply.
type Errand = swap(Day) | rotate(Day) | withdraw | apply
type Errands = List<Errand> where it.size <= 3

fn Errand.run(self) -> CommandResult {
  run_command(match self {
    :swap(from) => "farm correct --from {from.date} A=B B=A C=C"
    :rotate(from) => "farm correct --from {from.date} A=B B=C C=A"
    :withdraw => "farm withdraw --all"
    :apply => "farm apply"
  })
}

// After the readings that all rows have in common, a logger writes any of its own, and maybe a line
// in two parts.
data Logger { own: Tick?, writes_in_parts: Bool }

test "a line that's written in two parts ends up whole, in its true row" (
  common: Ticks,
  loggers: [Logger; 3],
  line: (Tick, Pause),
  errands: (Errands, Errand, Errands),
  is_withdrawn_first: Bool,
) with scenarios {
  set_time_limit(120s)
  whole = lines_of([line.0], "")[0] + "5\r\n"
  names = ["A", "B", "C"].map(row => "{row}/2026-04.csv")
  with_empty_disk(() => {
    var logged = List<Text>(), pausing = List<Text>()
    for at, logger in loggers {
      var ticks: List<Tick> = copy common
      if logger.own is some(tick) { ticks.push(tick) }
      start = "time,wh{lines_of(ticks, "\r\n").join("")}\r\n"
      write_file("farm/{names[at]}", start)
      if logger.writes_in_parts { pausing.push(names[at]) }
      logged.push(if logger.writes_in_parts { start + whole } else { start })
    }

    for errand in errands.0 { expect errand.run().exit_code == 0 }
    for name in pausing { log(name, whole[..line.1.at]) }
    for errand in [errands.1] + errands.2 {
      _ = errand.run()
      _ = Errand.apply.run()
    }

    for name in pausing { log(name, whole[line.1.at..]) }

    if not is_withdrawn_first {
      _ = uncross("correct --from 2026-04-01 A=C B=A C=B")
      _ = uncross("apply")
      for at, name in names {
        held = read_file("farm/{name}") else ""
        expect held.lines().sorted() == logged[(at + 1) % 3].lines().sorted()
      }
    }

    undo_all()
    expect names.map(name => read_file("farm/{name}") else "") == logged
    expect read_file(april_record) is none
  })
}
