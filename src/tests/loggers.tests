// Loggers take no lock. Whenever one writes, its lines are kept, once each and in their order.
import io
import time
import server/scenarios { kill, main_host, read_file, run_command, write_file }
import ./helpers/commands { expect_refusal, rotate, uncross, undo_all }
import ./helpers/farm_disk {
  access_of, add_and_close, april, expect_nothing_left_over, files_in, hold_open, log, move,
  on_disk, pair,
}
import ./helpers/farms {
  Change, april_a, blank_line, corrected_a, expect_rotated, late_line, may_a, may_b, short_b,
  with_blank_going_back, with_blank_moving, with_farm,
}
import ./helpers/interruptions {
  apply_interrupted_by, kill_apply_between_files, kill_apply_once_committed,
}

test "readings logged after an apply are moved by the next, however late" with scenarios {
  with_farm(() => {
    _ = uncross(rotate)
    _ = uncross("apply")
    log("A/2026-04.csv", "2026-04-18T12:00:00Z,7\n")
    log("C/2026-05.csv", "2026-05-10T12:00:00Z,330\n")
    expect uncross("apply").contains("Moved 2 readings.")
    expect read_file("farm/A/2026-05.csv") == "time,wh\n2026-05-10T12:00:00Z,330\n"

    undo_all()
    expect read_file("farm/A/2026-04.csv") == april_a + "2026-04-18T12:00:00Z,7\n"
    expect read_file("farm/C/2026-05.csv") == "time,wh\n2026-05-10T12:00:00Z,330\n"
  })
}

test "a reading that's logged during an exchange, or after a kill, is kept" with scenarios {
  set_time_limit(600s)
  with_farm(() => {
    each(Change.may, Change.may_undone).enter()
    is_killed = each(false, true)
    exit_code = apply_interrupted_by(() => {
      if is_killed { kill() }
      for row in ["A", "C"] { log("{row}/2026-05.csv", late_line) }
    }) else return

    expect exit_code == if is_killed { 137 } else { 0 }
    undo_all()
    expect read_file("farm/A/2026-05.csv") == may_a + late_line
    expect read_file("farm/B/2026-05.csv") == may_b
    expect read_file("farm/C/2026-05.csv") == "time,wh\n" + late_line
  })
}

test "a logger can start a missing file after a kill, with line breaks of its own" with scenarios {
  set_time_limit(600s)
  with_farm(() => {
    Change.may.enter()
    own = each("time,wh\r\n2026-05-11T12:00:00Z,5\r\n", "time,wh\r\n2026-05-11T12:00:00Z,5")
    _ = apply_interrupted_by(() => kill()) else return
    if access_of("C/2026-05.csv") is not none { return }
    write_file("farm/C/2026-05.csv", own)

    _ = uncross("apply --assume-closed")
    undo_all("apply --assume-closed")
    expect read_file("farm/B/2026-05.csv") == may_b
    expect read_file("farm/C/2026-05.csv") == own
  })
}

test "what's logged after a kill survives faults in the recovery" with scenarios {
  set_time_limit(600s)
  with_farm(() => {
    Change.may.enter()
    kill_apply_once_committed()
    expect read_file("farm/B/2026-05.csv") == may_b
    log("B/2026-05.csv", late_line)
    on_disk(() => io.sync("farm/B/2026-05.csv"))

    _ = simulate(() => run_command("farm totals"))
    undo_all()
    expect read_file("farm/B/2026-05.csv") == may_b + late_line
  })
}

test "a reading that reached the old version goes before later ones" with scenarios {
  set_time_limit(600s)
  with_farm(() => {
    Change.may.enter()
    kill_apply_once_committed()

    // Make A's rename, as apply would have, just as its logger writes to the old version.
    move("farm/A/.2026-05.uncross-new", "farm/A/2026-05.csv")

    next_line = each("2026-05-12T12:00:00Z,6\n", late_line)
    for (name, line) in [("A/.2026-05.uncross-old0", late_line), ("A/2026-05.csv", next_line)] {
      log(name, line)
    }

    on_disk(() => io.sync_tree("farm"))
    _ = simulate(() => run_command("farm totals"))
    undo_all()
    expect read_file("farm/A/2026-05.csv") == may_a + late_line + next_line
  })
}

test "a busy logger's readings stay in the order they were logged" with scenarios {
  set_time_limit(600s)
  with_farm(() => {
    each(Change.may, Change.may_undone).enter()
    pause = each(300us, 1ms, 2ms, 3ms, 5ms, 8ms)
    process = scenarios.start_command("farm apply")
    var logged = ""
    for n in 0..60 {
      scenarios.wait(pause)
      line = "2026-05-11T12:00:00Z,{n}\n"
      for row in ["A", "C"] { log("{row}/2026-05.csv", line) }
      logged.add(line)
    }

    expect (process.wait_for_exit(1m), process.stderr()) == (0, "")
    undo_all()
    expect read_file("farm/A/2026-05.csv") == may_a + logged
    expect read_file("farm/C/2026-05.csv") == "time,wh\n" + logged
  })
}

type Rarely = Int where 0 <= it <= 7

// After a pause of `tenths` of a millisecond, the loggers write one of two lines, the first of
// which is the start of the second. The apply may then be killed and started again.
data Entry { tenths: u8, is_long: Bool, is_killed: Rarely }

type Entries = List<Entry> where it.size <= 12

test "loggers that repeat their lines during an exchange lose none and gain none" (
  is_undoing: Bool,
  breaks_come_first: Bool,
  entries: Entries,
) with scenarios {
  set_time_limit(120s)
  with_farm(() => {
    start_a = if breaks_come_first { may_a.trim_end() } else { may_a }
    write_file("farm/A/2026-05.csv", start_a)
    apply = if breaks_come_first { "apply --assume-closed" } else { "apply" }
    (if is_undoing { Change.may_undone } else { Change.may }).enter(apply)
    kill_apply_once_committed(apply)

    var process = scenarios.start_command("farm {apply}")
    var logged_a = "{start_a}", logged_c = "time,wh\n"
    for entry in entries + entries + entries {
      scenarios.wait(100us * Int(entry.tenths))
      line = "2026-05-11T12:00:00Z,{if entry.is_long { 12 } else { 1 }}"
      for_a = if breaks_come_first { "\n{line}" } else { "{line}\n" }
      log("A/2026-05.csv", for_a)
      log("C/2026-05.csv", "{line}\n")
      logged_a.add(for_a)
      logged_c.add("{line}\n")
      if entry.is_killed == 7 {
        kill()
        process = scenarios.start_command("farm {apply}")
      }
    }

    expect (process.wait_for_exit(1m), process.stderr()) == (0, "")
    undo_all(apply)
    expect read_file("farm/A/2026-05.csv") == logged_a
    expect (read_file("farm/C/2026-05.csv") else "time,wh\n") == logged_c
    expect_nothing_left_over()
  })
}

test "after a kill, a logger can add the very line that its file has given away" with scenarios {
  with_blank_going_back(() => {
    kill_apply_between_files()
    log("A/2026-04.csv", blank_line)
    expect uncross("totals") == """
      row     logged Wh  corrected Wh  change
      A         100.000       100.000   0.000
      B         200.000       200.000   0.000
      (farm)    300.000       300.000   0.000

      """
    expect files_in(april, pair) == [corrected_a + blank_line, short_b + blank_line]
    expect_nothing_left_over()
  })
}

test "whichever version a line reaches after a kill, it counts once, for its logger"
    with scenarios {
  set_time_limit(600s)
  with_blank_moving(start_of_a => {
    _ = apply_interrupted_by(() => kill()) else return

    // This makes a version that has given the reading away look like one that has it.
    log("A/2026-04.csv", blank_line)
    undo_all()
    expect files_in(april, pair) == [start_of_a + blank_line, short_b + blank_line]
    expect_nothing_left_over()
  })
}

test "a file that a logger holds open is left alone, with its group" with scenarios {
  with_farm(() => {
    _ = uncross(rotate)
    held = hold_open("B/2026-05.csv")
    result = run_command("farm apply")
    expect result.exit_code == 1 and result.stdout.ends_with("Moved 3 readings.\n")
    expect result.stderr.contains("another program has B/2026-05.csv open for writing")
    expect read_file("farm/A/2026-05.csv") == may_a

    add_and_close(held, "")
    _ = uncross("apply")
    expect_rotated()
  })
}

test "a logger that opens a file after the commit holds the exchange up until it's done"
    with scenarios {
  with_farm(() => {
    Change.may.enter()
    kill_apply_once_committed()
    held = hold_open("B/2026-05.csv")
    expect_refusal(
      "totals",
      "an exchange is unfinished, and the next command will try again: another program has B/2026-05.csv open for writing",
    )

    add_and_close(held, late_line)
    undo_all()
    expect read_file("farm/A/2026-05.csv") == may_a
    expect read_file("farm/B/2026-05.csv") == may_b + late_line
  })
}

test "another user's file for this month needs a promise that it's closed" with scenarios {
  with_farm(() => {
    now = Clock.now()
    current = "farm/A/{time.date(now).year_month()}.csv"
    write_file(current, "time,wh\n{now},1\n")
    main_host().edit_disk(disk => disk.user = 1000)
    _ = uncross(rotate)
    expect run_command("farm apply").stderr.contains("stop the loggers, and pass --assume-closed")
    expect_rotated()
    expect uncross("apply --assume-closed").contains("Moved 1 reading.")
    expect read_file(current) == "time,wh\n"
  })
}
