// A file of zero bytes counts as missing, and is empty again once the readings that it took leave.
import server/scenarios {
  CommandResult, kill, main_host, read_file, remove_file, run_command, write_file,
}
import ./helpers/commands {
  april_left_out, expect_refusal, is_refusal_for, rotate, swap_april, uncross, undo_all,
}
import ./helpers/farm_disk {
  access_of, add_and_close, expect_nothing_left_over, files_in, hold_open, log, may, set_access,
}
import ./helpers/farms {
  Change, access_a, access_b, access_c, access_in_may, corrected_a, late_line, may_a, may_b,
  with_empty_file, with_farm, with_pair,
}
import ./helpers/interruptions { apply_interrupted_by }

const readers: List<Text> = ["plan", "totals", "report --from 2026-04-01 --until 2026-07-01"]

fn read_farm() -> List<CommandResult> { readers.map(command => run_command("farm {command}")) }

test "an empty file is read just as a missing one is, corrected or not" with scenarios {
  with_farm(() => {
    for command in [rotate, "apply"][..each(0..=2)] { _ = uncross(command) }
    names: List<Text> = each(
      ["A/2026-04.csv"],
      ["C/2026-05.csv"],
      ["A/2026-06.csv"],
      ["A/2026-04.csv", "B/2026-04.csv", "C/2026-04.csv"],
    )
    for name in names { write_file("farm/{name}", "") }
    when_empty = read_farm()
    for name in names { remove_file("farm/{name}") }
    expect when_empty == read_farm()
  })
}

test "a corrected file that's been emptied is never taken to have no readings" with scenarios {
  with_farm(() => {
    for command in [rotate, "apply", "withdraw --all"] { _ = uncross(command) }
    write_file("farm/C/2026-05.csv", "")
    for command in readers + ["apply"] {
      result = run_command("farm {command}")
      expect is_refusal_for(result, "C/2026-05.csv was corrected, and is now missing")
    }

    expect files_in(may) == ["time,wh\n", may_a, ""]
  })
}

test "an empty file doesn't bring an archived month back" with scenarios {
  with_farm(() => {
    for command in [rotate, "apply"] { _ = uncross(command) }
    for row in ["A", "B", "C"] { remove_file("farm/{row}/2026-04.csv") }
    write_file("farm/B/2026-04.csv", "")
    for result in read_farm() + [run_command("farm apply")] {
      expect (result.exit_code, result.stderr) == (0, april_left_out)
    }
  })
}

test "an empty file that takes nothing is left alone, even if it's open or private" with scenarios {
  with_farm(() => {
    _ = uncross("correct --from 2026-05-15 B=C C=B")
    when_missing = read_farm()
    write_file("farm/C/2026-05.csv", "")
    held = hold_open("C/2026-05.csv")
    _ = uncross("apply")
    add_and_close(held, "")

    set_access("C/2026-05.csv", access_c)
    main_host().edit_disk(disk => disk.user = 1000)
    expect read_farm() == when_missing
    expect access_of("C/2026-05.csv") == access_c
  })
}

test "a file with any bytes at all still needs its header" with scenarios {
  with_farm(() => {
    write_file("farm/C/2026-06.csv", each("\n", " ", "\u{feff}", "\0", "2026-06-10T12:00:00Z,\n"))
    expect_refusal("totals", "C/2026-06.csv, line 1: expected the header time,wh")
  })
}

test "an empty file takes the readings that are sent to its row, and is empty again after"
    with scenarios {
  moving = "2026-04-20T12:00:00Z,101.5\n2026-04-21T12:00:00Z,\n"
  with_pair(corrected_a + moving, "", () => {
    expect uncross(swap_april) == "Entered correction 1. Run apply to move the readings.\n"
    expect uncross("apply") == """
      A/2026-04.csv -> B/2026-04.csv: 2 readings, 2026-04-20T12:00:00Z to 2026-04-21T12:00:00Z
      Moved 2 readings.
      row     logged Wh  corrected Wh    change
      A         201.500       100.000  -101.500
      B           0.000       101.500  +101.500
      (farm)    201.500       201.500     0.000

      """
    expect read_file("farm/B/2026-04.csv") == "time,wh\n" + moving

    undo_all()
    expect read_file("farm/A/2026-04.csv") == corrected_a + moving
    expect read_file("farm/B/2026-04.csv") == ""
    expect_nothing_left_over()
  })
}

test "an empty file that's held open isn't replaced under its logger" with scenarios {
  with_empty_file(:may, () => {
    held = hold_open("C/2026-05.csv")
    expect is_refusal_for(run_command("farm apply"), "has C/2026-05.csv open for writing")
    add_and_close(held, "time,wh\n" + late_line)
    expect files_in(may) == [may_a, may_b, "time,wh\n" + late_line]
  })
}

test "a logger can leave an empty file at any step of an exchange" with scenarios {
  set_time_limit(600s)
  with_farm(() => {
    Change.may.enter()
    is_killed = each(false, true)
    exit_code = apply_interrupted_by(() => {
      if is_killed { kill() }
      if read_file("farm/C/2026-05.csv") is none { write_file("farm/C/2026-05.csv", "") }
    }) else return

    expect exit_code == if is_killed { 137 } else { 0 }
    _ = uncross("apply")
    expect files_in(may) == ["time,wh\n", may_a, may_b]
  })
}

test "a logger can start its empty file at any step of an exchange" with scenarios {
  set_time_limit(600s)
  with_empty_file(each(Change.may, Change.may_undone), () => {
    is_killed = each(false, true)
    exit_code = apply_interrupted_by(() => {
      if is_killed { kill() }
      log("C/2026-05.csv", late_line)
    }) else return

    expect exit_code == if is_killed { 137 } else { 0 }
    undo_all()
    expect files_in(may) == [may_a, may_b, "time,wh\n" + late_line]
    expect_nothing_left_over()
  })
}

test "a logger that starts an empty file just as it's replaced keeps its own bytes" with scenarios {
  set_time_limit(600s)
  with_empty_file(:may, () => {
    _ = apply_interrupted_by(() => kill()) else return
    old_version = "farm/C/.2026-05.uncross-old0"
    if read_file(old_version) is none or read_file("farm/C/2026-05.csv") != may_b { return }

    first = "time,wh\r\n2026-05-11T12:00:00Z,5\r\n"
    next = each("", "2026-05-12T12:00:00Z,6\r\n")
    write_file(old_version, first)
    log("C/2026-05.csv", next)
    undo_all()
    expect files_in(may) == [may_a, may_b, first + next]
  })
}

test "a line that reaches a file just as it's emptied again is kept" with scenarios {
  set_time_limit(600s)
  with_empty_file(:may_undone, () => {
    _ = apply_interrupted_by(() => kill()) else return
    if read_file("farm/C/.2026-05.uncross-old0") is none { return }
    if read_file("farm/C/2026-05.csv") != "" { return }

    log("C/.2026-05.uncross-old1", late_line)
    next = each("", "2026-05-12T12:00:00Z,6\n")
    if not next.is_empty() { log("C/2026-05.csv", next) }
    _ = uncross("list")
    expect files_in(may) == [may_a, may_b, "time,wh\n" + late_line + next]
    expect access_in_may() == [access_a, access_b, access_c]
  })
}
