// Totals, plan and apply. Just the readings that are in the wrong row move, and withdrawing every
// correction restores the originals.
import io
import server/scenarios { check_concurrent, read_file, run_command, write_file }
import /src/main { with_empty_disk }
import ./helpers/commands { expect_refusal, is_refusal_for, rotate, uncross, undo_all }
import ./helpers/farm_disk { on_disk }
import ./helpers/farms {
  Change, expect_originals, expect_rotated, may_b, night, rotated_moves, rotated_totals, with_farm,
}
import ./helpers/histories { History }

test "totals give each reading to its true row" with scenarios {
  with_farm(() => {
    _ = uncross(rotate)
    expect uncross("totals")
      == rotated_totals + "Run apply to move 5 readings that these totals already count as moved.\n"
    expect uncross("totals --month 2026-05").contains("C           0.000       220.000  +220.000")
  })
}

test "totals aren't given if a file is damaged" with scenarios {
  with_farm(() => {
    write_file("farm/B/2026-05.csv", may_b + "noon,3\n")
    expect_refusal("totals", "B/2026-05.csv, line 3: expected a time such as 2026-04-15T09:30:00Z")
  })
}

test "plan prints the moves, and makes none" with scenarios {
  with_farm(() => {
    expect uncross("plan") == "Would move 0 readings.\n"
    _ = uncross(rotate)
    expect uncross("plan") == rotated_moves + "Would move 5 readings.\n"
    expect_originals()
  })
}

test "a damaged file holds up only the files connected to it" with scenarios {
  with_farm(() => {
    _ = uncross(rotate)
    write_file("farm/C/2026-04.csv", "\n")
    result = run_command("farm plan")
    expect result.exit_code == 1 and result.stdout.ends_with("Would move 2 readings.\n")
    expect result.stderr == """
      uncross: skipped 2026-04 for A, B, C: C/2026-04.csv, line 1: expected the header time,wh
      uncross: 1 group of files was skipped

      """
  })
}

test "apply moves the readings once, and withdrawing restores the files" with scenarios {
  with_farm(() => {
    _ = uncross(rotate)
    expect uncross("apply") == rotated_moves + "Moved 5 readings.\n" + rotated_totals
    expect_rotated()
    expect uncross("apply") == "Moved 0 readings.\n" + rotated_totals

    undo_all()
    expect_originals()
    expect read_file("farm/.uncross/2026-04.json") is none
  })
}

test "an amendment moves only the difference" with scenarios {
  with_farm(() => {
    _ = uncross(rotate)
    _ = uncross("apply")
    _ = uncross("correct --from 2026-05-01 A=C B=B")
    expect uncross("apply").starts_with("""
      B/2026-05.csv -> C/2026-05.csv: 1 reading, 2026-05-10T12:00:00Z to 2026-05-10T12:00:00Z
      C/2026-05.csv -> B/2026-05.csv: 1 reading, 2026-05-10T12:00:00Z to 2026-05-10T12:00:00Z
      Moved 2 readings.
      """)
  })
}

test "overlapping corrections are applied, amended and withdrawn" with scenarios {
  logged = [
    (
      "farm/A/2026-04.csv",
      "time,wh\n2026-04-10T12:00:00Z,100\n2026-04-20T12:00:00Z,101\n2026-04-28T12:00:00Z,102\n",
    ),
    (
      "farm/B/2026-04.csv",
      "time,wh\n2026-04-10T12:00:00Z,200\n2026-04-20T12:00:00Z,201\n2026-04-28T12:00:00Z,202\n",
    ),
    (
      "farm/C/2026-04.csv",
      "time,wh\n2026-04-10T12:00:00Z,300\n2026-04-20T12:00:00Z,301\n2026-04-28T12:00:00Z,302\n",
    ),
    ("farm/A/2026-05.csv", "time,wh\n2026-05-10T12:00:00Z,110\n"),
    ("farm/B/2026-05.csv", "time,wh\n2026-05-10T12:00:00Z,220\n"),
  ]

  with_empty_disk(() => {
    for (path, contents) in logged { write_file(path, contents) }
    expect uncross("correct --from 2026-04-15 A=B B=C C=A")
      == "Entered correction 1. Run apply to move the readings.\n"
    expect uncross("correct --from 2026-04-25 --until 2026-05-01 A=C B=B")
      == "Entered correction 2. Run apply to move the readings.\n"
    expect uncross("apply") == """
      A/2026-04.csv -> B/2026-04.csv: 1 reading, 2026-04-20T12:00:00Z to 2026-04-20T12:00:00Z
      A/2026-04.csv -> C/2026-04.csv: 1 reading, 2026-04-28T12:00:00Z to 2026-04-28T12:00:00Z
      B/2026-04.csv -> C/2026-04.csv: 1 reading, 2026-04-20T12:00:00Z to 2026-04-20T12:00:00Z
      C/2026-04.csv -> A/2026-04.csv: 2 readings, 2026-04-20T12:00:00Z to 2026-04-28T12:00:00Z
      A/2026-05.csv -> B/2026-05.csv: 1 reading, 2026-05-10T12:00:00Z to 2026-05-10T12:00:00Z
      B/2026-05.csv -> C/2026-05.csv: 1 reading, 2026-05-10T12:00:00Z to 2026-05-10T12:00:00Z
      Moved 7 readings.
      row     logged Wh  corrected Wh    change
      A         413.000       703.000  +290.000
      B         823.000       613.000  -210.000
      C         903.000       823.000   -80.000
      (farm)   2139.000      2139.000     0.000

      """

    refused = run_command("farm withdraw 1")
    expect is_refusal_for(refused, "would both have row C") and refused.stdout == ""
    expect uncross("amend 2 --from 2026-04-18")
      == "Amended correction 2. Run apply to move the readings.\n"
    expect uncross("totals --month 2026-04") == """
      row     logged Wh  corrected Wh    change
      A         303.000       703.000  +400.000
      B         603.000       603.000     0.000
      C         903.000       503.000  -400.000
      (farm)   1809.000      1809.000     0.000
      Run apply to move 2 readings that these totals already count as moved.

      """

    expect uncross("withdraw --all") == "Withdrew 2 corrections. Run apply to move the readings.\n"
    expect uncross("apply") == """
      A/2026-04.csv -> C/2026-04.csv: 2 readings, 2026-04-20T12:00:00Z to 2026-04-28T12:00:00Z
      B/2026-04.csv -> A/2026-04.csv: 1 reading, 2026-04-20T12:00:00Z to 2026-04-20T12:00:00Z
      C/2026-04.csv -> B/2026-04.csv: 1 reading, 2026-04-20T12:00:00Z to 2026-04-20T12:00:00Z
      C/2026-04.csv -> A/2026-04.csv: 1 reading, 2026-04-28T12:00:00Z to 2026-04-28T12:00:00Z
      B/2026-05.csv -> A/2026-05.csv: 1 reading, 2026-05-10T12:00:00Z to 2026-05-10T12:00:00Z
      C/2026-05.csv -> B/2026-05.csv: 1 reading, 2026-05-10T12:00:00Z to 2026-05-10T12:00:00Z
      Moved 7 readings.
      row     logged Wh  corrected Wh  change
      A         413.000       413.000   0.000
      B         823.000       823.000   0.000
      C         903.000       903.000   0.000
      (farm)   2139.000      2139.000   0.000

      """
    for (path, contents) in logged { expect read_file(path) == contents }
    expect read_file("farm/C/2026-05.csv") is none
  })
}

test "files that only trade equal readings aren't replaced" with scenarios {
  with_farm(() => {
    for row in ["A", "B"] { write_file("farm/{row}/2026-05.csv", night) }
    _ = uncross("correct --from 2026-05-05 A=B B=A")
    before = on_disk(() => io.list("farm/A"))
    expect uncross("apply").contains("Moved 2 readings.")
    expect on_disk(() => io.list("farm/A")) == before
    expect uncross("apply").starts_with("Moved 0 readings.")
  })
}

test "other commands can run during an apply" with scenarios {
  set_time_limit(300s)
  with_farm(() => {
    Change.may.enter()
    other = each("farm apply", "farm totals", "farm withdraw --all")
    check_concurrent("farm apply", other, reads: ["farm plan", "farm list"])
  })
}

test "any history matches the model, and can be undone to the byte" (history: History)
    with scenarios {
  set_time_limit(120s)
  history.play((edit _expected) => {})
}
