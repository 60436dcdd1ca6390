// An original that's copied back over its corrected file never counts a reading twice.
import server/scenarios { CommandResult, kill, read_file, run_command, write_file }
import /src/main { with_empty_disk }
import /src/model { Row }
import ./helpers/commands { copied_back, expect_refusal, is_refusal_for, uncross }
import ./helpers/farm_disk { april, files_in, log, pair }
import ./helpers/farms { april_a, corrected_a, short_b, with_one_reading_moved }
import ./helpers/histories { History, monthly_file, months }
import ./helpers/interruptions { apply_interrupted_by, kill_apply_once_committed }
import ./helpers/ticks { Day, Tick, Ticks, lines_of }

test "an original that's copied back is refused until its repeated lines are removed"
    with scenarios {
  with_one_reading_moved(() => {
    new_line = "2026-04-21T12:00:00Z,7\n"
    write_file("farm/A/2026-04.csv", april_a + each("", new_line))
    expect_refusal("totals", copied_back)
    for (command, verb) in [("plan", "Would move"), ("apply", "Moved")] {
      expect run_command("farm {command}") == CommandResult {
        exit_code: 1,
        stdout: "{verb} 0 readings.\n",
        stderr: "uncross: skipped 2026-04 for A, B: {copied_back}\nuncross: 1 group of files was skipped\n",
      }
    }

    write_file("farm/A/2026-04.csv", corrected_a + new_line)
    expect uncross("apply") == """
      A/2026-04.csv -> B/2026-04.csv: 1 reading, 2026-04-21T12:00:00Z to 2026-04-21T12:00:00Z
      Moved 1 reading.
      row     logged Wh  corrected Wh    change
      A         208.500       100.000  -108.500
      B         200.000       308.500  +108.500
      (farm)    408.500       408.500     0.000

      """
  })
}

test "any other repeated line is a new reading" with scenarios {
  with_one_reading_moved(() => {
    (row, lines, total) = each(
      ("A", "2026-04-10T12:00:00Z,100\n", "501.500"),
      ("A", "2026-04-20T12:00:00Z,101.55\n", "503.050"),
      ("A", "2026-04-21T12:00:00Z,7\n2026-04-20T12:00:00Z,101.5\n", "510.000"),
      ("B", "2026-04-20T12:00:00Z,101.5\n", "503.000"),
    )
    log("{row}/2026-04.csv", lines)
    expect uncross("apply").contains("(farm)    {total}")
  })
}

test "a grown file is refused just when it's its original through the first added reading" (
  logged: (Ticks, Ticks, Ticks),
  from: Day,
  swapped_from: Day?,
  has_cr: Bool,
  has_last_break: Bool,
) with scenarios {
  set_time_limit(120s)
  line_break = if has_cr { "\r\n" } else { "\n" }
  ending = if has_last_break { line_break } else { "" }
  rows = [("A", logged.0), ("B", logged.1), ("C", logged.2)]
  with_empty_disk(() => {
    for (row, ticks) in rows {
      write_file("farm/{row}/2026-04.csv", "time,wh{lines_of(ticks, line_break).join("")}{ending}")
    }

    _ = uncross("correct --from {from.date} A=B B=C C=A")
    if swapped_from is some(day) { _ = uncross("correct --from {day.date} A=C B=B C=A") }
    _ = uncross(if has_last_break { "apply" } else { "apply --assume-closed" })

    choices = Day.all.flat_map(day => [Tick { day, is_zero: true }, Tick { day, is_zero: false }])
    for (row, ticks) in rows {
      name = "{row}/2026-04.csv"
      corrected = read_file("farm/{name}") else panic("it was written above")
      count = corrected.count("Z,")
      original_start = "time,wh" + lines_of(ticks.first_items(count + 1), line_break).join("")
      for line in lines_of(choices, line_break) {
        grown = corrected.trim_end() + line
        write_file("farm/{name}", grown + ending)
        for command in ["totals", "plan"] {
          result = run_command("farm {command}")
          if grown == original_start {
            expect is_refusal_for(result, "{name}, line {count + 2}:")
          } else {
            expect result.exit_code == 0
          }
        }
      }

      write_file("farm/{name}", corrected)
    }
  })
}

test "after any history, an original that's copied over its corrected file is refused" (
  history: History,
) with scenarios {
  set_time_limit(120s)
  history.play((edit expected) => {
    for row in Row.all {
      for month in months {
        original = expected.original(row, month) else continue
        current = monthly_file(row, month) else panic("its logger has made it")
        if current == original { continue }
        name = "{row.name}/{month}.csv"
        write_file("farm/{name}", original)
        for command in ["totals", "plan"] {
          expect is_refusal_for(run_command("farm {command}"), name)
        }

        write_file("farm/{name}", current)
      }
    }
  })
}

test "an original that's copied back after a kill isn't taken for new lines" with scenarios {
  with_one_reading_moved(() => {
    _ = uncross("withdraw --all")
    kill_apply_once_committed()
    write_file("farm/A/2026-04.csv", april_a)
    result = run_command("farm totals")
    expect read_file("farm/A/2026-04.csv") == april_a
    expect is_refusal_for(result, copied_back)

    write_file("farm/A/2026-04.csv", corrected_a)
    _ = uncross("apply")
    expect files_in(april, pair) == [april_a, short_b]
  })
}

test "an original that's copied back at any step of an exchange never counts twice" with scenarios {
  set_time_limit(600s)
  with_one_reading_moved(() => {
    // A takes its reading back, takes one of B's, or gives another away.
    match each(0..3) {
      0 => _ = uncross("withdraw --all")
      1 => log("B/2026-04.csv", "2026-04-21T12:00:00Z,7\n")
      else => log("A/2026-04.csv", "2026-04-21T12:00:00Z,7\n")
    }

    is_killed = each(false, true)
    _ = apply_interrupted_by(() => {
      if is_killed { kill() }

      // The logger's last line may reach the old version, even once that's been replaced.
      old_version = "A/.2026-04.uncross-old0"
      if read_file("farm/{old_version}") is not none {
        log(old_version, "2026-04-22T12:00:00Z,8\n")
      }

      write_file("farm/A/2026-04.csv", april_a)
    }) else return

    result = run_command("farm totals")
    held = files_in(april, pair).map(file => file else "").join("")
    expect is_refusal_for(result, "A/") or (result.exit_code == 0 and held.count(",101.5") == 1)
  })
}
