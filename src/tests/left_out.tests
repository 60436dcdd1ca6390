// Archived months, linked rows and rows whose folders have gone are never left out in silence.
import server/scenarios { CommandResult, read_file, run_command, write_file }
import /src/model { Row }
import ./helpers/commands {
  april_left_out, expect_refusal, link_left_out, rotate, rows_of, swap_april, uncross, undo_all,
}
import ./helpers/farm_disk { files_in, make_link, may, move, pair }
import ./helpers/farms {
  Change, april_c, expect_originals, may_a, may_b, rotated_moves, rotated_totals, with_farm,
}
import ./helpers/histories { History, monthly_file, months }

test "an archived month is named as left out, and is restored once it's back" with scenarios {
  with_farm(() => {
    _ = uncross(rotate)
    _ = uncross("apply")
    may_totals = uncross("totals --month 2026-05")
    for row in ["A", "B", "C"] { move("farm/{row}/2026-04.csv", "farm/{row}/2026-04.csv.gz") }
    for (command, stdout) in [
      ("totals", may_totals),
      ("plan", "Would move 0 readings.\n"),
      ("apply", "Moved 0 readings.\n" + may_totals),
    ] {
      expect run_command("farm {command}") == CommandResult { stdout, stderr: april_left_out }
    }

    expect run_command("farm totals --month 2026-04").stderr == april_left_out
    _ = uncross("totals --month 2026-05")
    _ = uncross("withdraw --all")
    expect run_command("farm apply").stderr == april_left_out

    for row in ["A", "B", "C"] { move("farm/{row}/2026-04.csv.gz", "farm/{row}/2026-04.csv") }
    _ = uncross("apply")
    expect_originals()
  })
}

test "after any history, totals never leave a corrected month out in silence" (
  history: History,
  is_archived: (Bool, Bool),
  spared: Row?,
  is_record_lost: Bool,
) with scenarios {
  set_time_limit(120s)
  history.play((edit expected) => {
    var away = List<Text>(), missed = List<Text>()
    for (month, is_gone) in [(months[0], is_archived.0), (months[1], is_archived.1)] {
      if not is_gone { continue }
      rows = Row.all.filter(row => row != spared and monthly_file(row, month) is not none)
      away.extend(rows.map(row => "farm/{row.name}/{month}.csv"))
      record = "farm/.uncross/{month}.json"
      if is_record_lost and read_file(record) is not none { away.push(record) }
      if expected.readings.any(
        it => it.slot.month == month and it.held_by != it.sensor and rows.has(it.held_by)
      ) {
        missed.push(month)
      }
    }

    for path in away { move(path, "{path}.gz") }
    for command in ["totals", "plan"] {
      result = run_command("farm {command}")
      for month in missed {
        expect result.exit_code == 1 or result.stderr.contains("left out {month}")
      }
    }

    for path in away { move("{path}.gz", path) }
  })
}

test "a row whose folder is a link is named as left out" with scenarios {
  with_farm(() => {
    move("farm/C", "elsewhere")
    _ = uncross(swap_april)
    _ = uncross("apply")
    command = each("plan", "apply", "totals", "totals --month 2026-05")
    stdout = uncross(command)
    make_link("C", "../elsewhere")
    expect run_command("farm {command}") == CommandResult { stdout, stderr: link_left_out("C") }
    _ = uncross("list")
  })
}

test "a linked row is named, and has a line in every period if it owns a reading in any"
    with scenarios {
  with_farm(() => {
    _ = uncross("correct --from 2026-05-01 A=B B=A")
    move("farm/A", "elsewhere")
    make_link("A", "../elsewhere")
    result = run_command("farm report --from 2026-04-01 --until 2026-06-01 --by month")
    expect result.exit_code == 0 and result.stderr.starts_with(link_left_out("A"))
    expect rows_of(result.stdout) == [
      "B,2,402.000,402.000,0.000",
      "C,2,603.000,603.000,0.000",
      "A,0,0.000,0.000,0.000",
      "(farm),4,1005.000,1005.000,0.000",
      "B,0,220.000,0.000,-220.000",
      "C,0,0.000,0.000,0.000",
      "A,1,0.000,220.000,220.000",
      "(farm),1,220.000,220.000,0.000",
    ]
    expect run_command("farm totals").stdout.lines()[1..4].map(line => line[..1]) == ["B", "C", "A"]
  })
}

// These are in order of name.
table LinkName | text: Str    | shown: Str {
  hidden       | ".old"       | ""
  plain        | "D"          | "D"
  two_lines    | "E\nF"       | `E\x0aF`
  lost_found   | "lost+found" | "lost+found"
}

table LinkTarget | path: Str {
  row            | "A"
  file           | "A/2026-04.csv"
  outside        | "../elsewhere"
  nothing        | "gone"
}

test "each link at the top is named once unless it's hidden, and nothing else changes" (
  links: Map<LinkName, LinkTarget>,
) with scenarios {
  with_farm(() => {
    write_file("elsewhere/2026-04.csv", april_c)
    _ = uncross(rotate)
    var stderr = ""
    for name in LinkName.all {
      make_link(name.text, (links.get(name) else continue).path)
      if name != :hidden { stderr.add(link_left_out(name.shown)) }
    }

    for (command, stdout) in [
      ("plan", rotated_moves + "Would move 5 readings.\n"),
      ("apply", rotated_moves + "Moved 5 readings.\n" + rotated_totals),
      ("totals", copy rotated_totals),
    ] {
      expect run_command("farm {command}") == CommandResult { stdout, stderr }
    }
  })
}

test "a link isn't followed, and only plain folders are rows" with scenarios {
  with_farm(() => {
    for folder in ["lost+found", ".old"] { write_file("farm/{folder}/2026-05.csv", may_a) }
    make_link("D", "A")
    _ = uncross(rotate)
    result = run_command("farm totals")
    expect (result.exit_code, result.stderr) == (0, link_left_out("D"))
    expect result.stdout.starts_with(rotated_totals)

    make_link("C/2026-05.csv", "../A/2026-05.csv")
    expect run_command("farm apply").stderr
      .starts_with(link_left_out("D") + "uncross: skipped 2026-05 for A, B, C:")
    expect read_file("farm/A/2026-05.csv") == may_a and read_file("farm/B/2026-05.csv") == may_b
  })
}

test "a row whose folder has gone holds up its group, and its readings are missed" with scenarios {
  with_farm(() => {
    Change.may.enter()
    is_applied = each(false, true)
    if is_applied {
      _ = uncross("apply")
      _ = uncross("withdraw --all")
    }

    before = files_in(may, pair)
    move("farm/C", "away")
    expect run_command("farm apply").stderr.starts_with("uncross: skipped 2026-05 for A, B, C:")
    expect files_in(may, pair) == before
    if is_applied {
      expect_refusal("totals", "C/2026-05.csv was corrected, and is now missing; put it back")
    }

    move("away", "farm/C")
    undo_all()
    expect_originals()
  })
}
