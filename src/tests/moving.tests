// Totals, plan and apply. Just the readings that are in the wrong row move, and withdrawing every
// correction restores the originals.
import io
import server/scenarios { check_concurrent, read_file, run_command, write_file }
import ./helpers/commands { expect_refusal, rotate, uncross, undo_all }
import ./helpers/farm_disk { on_disk }
import ./helpers/farms {
  Change, expect_originals, expect_rotated, may_b, night, rotated_moves, rotated_totals, with_farm,
}
import ./helpers/histories { History }

test "totals give each reading to its true row" with scenarios {
  with_farm(() => {
    _ = uncross(rotate)
    expect uncross("totals")
      == rotated_totals + "Run apply to move 5 readings that these totals already count as moved.\n"
    expect uncross("totals --month 2026-05").contains("C           0.000       220.000  +220.000")
  })
}

test "totals aren't given if a file is damaged" with scenarios {
  with_farm(() => {
    write_file("farm/B/2026-05.csv", may_b + "noon,3\n")
    expect_refusal("totals", "B/2026-05.csv, line 3: expected a time such as 2026-04-15T09:30:00Z")
  })
}

test "plan prints the moves, and makes none" with scenarios {
  with_farm(() => {
    expect uncross("plan") == "Would move 0 readings.\n"
    _ = uncross(rotate)
    expect uncross("plan") == rotated_moves + "Would move 5 readings.\n"
    expect_originals()
  })
}

test "a damaged file holds up only the files connected to it" with scenarios {
  with_farm(() => {
    _ = uncross(rotate)
    write_file("farm/C/2026-04.csv", "\n")
    result = run_command("farm plan")
    expect result.exit_code == 1 and result.stdout.ends_with("Would move 2 readings.\n")
    expect result.stderr == """
      uncross: skipped 2026-04 for A, B, C: C/2026-04.csv, line 1: expected the header time,wh
      uncross: 1 group of files was skipped

      """
  })
}

test "apply moves the readings once, and withdrawing restores the files" with scenarios {
  with_farm(() => {
    _ = uncross(rotate)
    expect uncross("apply") == rotated_moves + "Moved 5 readings.\n" + rotated_totals
    expect_rotated()
    expect uncross("apply") == "Moved 0 readings.\n" + rotated_totals

    undo_all()
    expect_originals()
    expect read_file("farm/.uncross/2026-04.json") is none
  })
}

test "an amendment moves only the difference" with scenarios {
  with_farm(() => {
    _ = uncross(rotate)
    _ = uncross("apply")
    _ = uncross("correct --from 2026-05-01 A=C B=B")
    expect uncross("apply").starts_with("""
      B/2026-05.csv -> C/2026-05.csv: 1 reading, 2026-05-10T12:00:00Z to 2026-05-10T12:00:00Z
      C/2026-05.csv -> B/2026-05.csv: 1 reading, 2026-05-10T12:00:00Z to 2026-05-10T12:00:00Z
      Moved 2 readings.
      """)
  })
}

test "files that only trade equal readings aren't replaced" with scenarios {
  with_farm(() => {
    for row in ["A", "B"] { write_file("farm/{row}/2026-05.csv", night) }
    _ = uncross("correct --from 2026-05-05 A=B B=A")
    before = on_disk(() => io.list("farm/A"))
    expect uncross("apply").contains("Moved 2 readings.")
    expect on_disk(() => io.list("farm/A")) == before
    expect uncross("apply").starts_with("Moved 0 readings.")
  })
}

test "other commands can run during an apply" with scenarios {
  set_time_limit(300s)
  with_farm(() => {
    Change.may.enter()
    other = each("farm apply", "farm totals", "farm withdraw --all")
    check_concurrent("farm apply", other, reads: ["farm plan", "farm list"])
  })
}

test "any history matches the model, and can be undone to the byte" (history: History)
    with scenarios {
  set_time_limit(120s)
  history.play((edit _expected) => {})
}
