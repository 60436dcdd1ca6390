// A blank reading moves like any other, but adds no energy and isn't billed.
import server/scenarios { CommandResult, read_file, run_command, write_file }
import /src/main { with_empty_disk }
import ./helpers/commands { expect_refusal, rows_of, swap_april, uncross, undo_all }
import ./helpers/farm_disk { move }
import ./helpers/farms { may_b, with_farm, with_pair }

const offline_a =
  "time,wh\n2026-04-10T12:00:00Z,100\n2026-04-20T12:00:00Z,NaN\n2026-04-21T12:00:00Z,101.5\n"

const offline_b =
  "time,wh\n2026-04-10T12:00:00Z,\n2026-04-20T12:00:00Z,0\n2026-04-21T12:00:00Z,202\n"

test "a blank reading moves like any other, adds no energy and isn't billed" with scenarios {
  with_pair(offline_a, offline_b, () => {
    write_file("farm/C/2026-04.csv", "")
    expect uncross("totals") == """
      row     logged Wh  corrected Wh  change
      A         201.500       201.500   0.000
      B         202.000       202.000   0.000
      C           0.000         0.000   0.000
      (farm)    403.500       403.500   0.000

      """

    _ = uncross(swap_april)
    command = "report --from 2026-04-10 --until 2026-04-22"
    bill = """
      from,until,row,readings,logged_wh,corrected_wh,change_wh
      2026-04-10T00:00:00Z,2026-04-22T00:00:00Z,A,3,201.500,302.000,100.500
      2026-04-10T00:00:00Z,2026-04-22T00:00:00Z,B,1,202.000,101.500,-100.500
      2026-04-10T00:00:00Z,2026-04-22T00:00:00Z,C,0,0.000,0.000,0.000
      2026-04-10T00:00:00Z,2026-04-22T00:00:00Z,(farm),4,403.500,403.500,0.000

      """
    reminder = "Run apply to move 4 readings that these totals already count as moved.\n"
    expect run_command("farm {command}")
      == CommandResult { stdout: bill, stderr: "uncross: {reminder}" }
    expect uncross("totals").ends_with(reminder)
    expect uncross("plan").ends_with("Would move 4 readings.\n")
    expect uncross("apply") == """
      A/2026-04.csv -> B/2026-04.csv: 2 readings, 2026-04-20T12:00:00Z to 2026-04-21T12:00:00Z
      B/2026-04.csv -> A/2026-04.csv: 2 readings, 2026-04-20T12:00:00Z to 2026-04-21T12:00:00Z
      Moved 4 readings.
      row     logged Wh  corrected Wh    change
      A         201.500       302.000  +100.500
      B         202.000       101.500  -100.500
      C           0.000         0.000     0.000
      (farm)    403.500       403.500     0.000

      """
    expect uncross(command) == bill
    expect read_file("farm/B/2026-04.csv")
      == "time,wh\n2026-04-10T12:00:00Z,\n2026-04-20T12:00:00Z,NaN\n2026-04-21T12:00:00Z,101.5\n"

    undo_all()
    expect read_file("farm/A/2026-04.csv") == offline_a
    expect read_file("farm/B/2026-04.csv") == offline_b
  })
}

test "an outage shows in a report's readings, where a zero still counts" with scenarios {
  with_empty_disk(() => {
    write_file(
      "farm/A/2026-04.csv",
      "time,wh,volts\r\n2026-04-29T12:00:00Z,7.25,600\r\n2026-04-29T12:05:00Z,nan,0\r\n2026-04-30T12:00:00Z,,0\r\n2026-04-30T12:05:00Z,NAN\r\n",
    )
    write_file("farm/A/2026-05.csv", "")
    write_file(
      "farm/B/2026-04.csv",
      "time,wh,volts\r\n2026-04-29T12:00:00Z,8,601\r\n2026-04-30T12:00:00Z,0,0\r\n2026-04-30T12:05:00Z,\r\n",
    )
    expect uncross("report --from 2026-04-29 --until 2026-05-01 --by day") == """
      from,until,row,readings,logged_wh,corrected_wh,change_wh
      2026-04-29T00:00:00Z,2026-04-30T00:00:00Z,A,1,7.250,7.250,0.000
      2026-04-29T00:00:00Z,2026-04-30T00:00:00Z,B,1,8.000,8.000,0.000
      2026-04-29T00:00:00Z,2026-04-30T00:00:00Z,(farm),2,15.250,15.250,0.000
      2026-04-30T00:00:00Z,2026-05-01T00:00:00Z,A,0,0.000,0.000,0.000
      2026-04-30T00:00:00Z,2026-05-01T00:00:00Z,B,1,0.000,0.000,0.000
      2026-04-30T00:00:00Z,2026-05-01T00:00:00Z,(farm),1,0.000,0.000,0.000

      """
  })
}

test "damage after a blank reading is still damage" with scenarios {
  with_farm(() => {
    write_file(
      "farm/A/2026-04.csv",
      "time,wh\n2026-04-10T12:00:00Z,NaN\n2026-04-11T12:00:00Z,N/A\n",
    )
    expect_refusal(
      "totals",
      "A/2026-04.csv, line 3: expected watt-hours, with at most three decimal places",
    )
  })
}

test "a row whose folder has gone is listed even if it only owns a blank reading" with scenarios {
  with_farm(() => {
    write_file("farm/B/2026-05.csv", may_b.replace("220", "NaN"))
    _ = uncross("correct --from 2026-05-01 B=C C=B")
    move("farm/C", "elsewhere")
    expect rows_of(run_command("farm report --from 2026-05-05 --until 2026-06-01").stdout) == [
      "A,1,110.000,110.000,0.000",
      "B,0,0.000,0.000,0.000",
      "C,0,0.000,0.000,0.000",
      "(farm),1,110.000,110.000,0.000",
    ]
    expect run_command("farm totals").stdout.contains("\nC ")
  })
}
