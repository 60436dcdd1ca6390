// Reports. Each reading is billed once, by its time, and the CSV is the same before and after
// apply.
import time
import server/scenarios { CommandResult, kill, remove_file, run_command, write_file }
import /src/main { with_empty_disk }
import /src/model { Model, Place, Slot }
import ./helpers/commands {
  april_left_out, california, csv_header, every_command, expect_refusal, in_california,
  is_refusal_for, rotate, uncross,
}
import ./helpers/farm_disk { april_record, log, make_link }
import ./helpers/farms { Change, april_a, corrected_b, may_a, with_farm, with_one_reading_moved }
import ./helpers/histories { History, apply_in_both, months }
import ./helpers/interruptions { apply_interrupted_by, kill_apply_once_committed }

const autumn_report = """
  from,until,row,readings,logged_wh,corrected_wh,change_wh
  2026-10-30T00:00:00-07:00,2026-10-31T00:00:00-07:00,A,2,110.000,110.000,0.000
  2026-10-30T00:00:00-07:00,2026-10-31T00:00:00-07:00,B,2,220.000,220.000,0.000
  2026-10-30T00:00:00-07:00,2026-10-31T00:00:00-07:00,(farm),4,330.000,330.000,0.000
  2026-10-31T00:00:00-07:00,2026-11-01T00:00:00-07:00,A,2,112.500,224.000,111.500
  2026-10-31T00:00:00-07:00,2026-11-01T00:00:00-07:00,B,2,224.000,112.500,-111.500
  2026-10-31T00:00:00-07:00,2026-11-01T00:00:00-07:00,(farm),4,336.500,336.500,0.000
  2026-11-01T00:00:00-07:00,2026-11-02T00:00:00-08:00,A,1,101.750,204.000,102.250
  2026-11-01T00:00:00-07:00,2026-11-02T00:00:00-08:00,B,2,204.000,101.750,-102.250
  2026-11-01T00:00:00-07:00,2026-11-02T00:00:00-08:00,(farm),3,305.750,305.750,0.000

  """

test "a report follows the farm's days, before and after apply" with scenarios {
  with_empty_disk(() => {
    write_file(
      "farm/A/2026-10.csv",
      "time,wh\n2026-10-30T20:00:00Z,100\n2026-10-31T00:30:00Z,10\n2026-10-31T20:00:00Z,101.5\n",
    )
    write_file(
      "farm/A/2026-11.csv",
      "time,wh\n2026-11-01T00:30:00Z,11\n2026-11-01T20:00:00Z,102\n2026-11-02T07:30:00Z,-0.25\n2026-11-02T08:00:00Z,0.5\n",
    )
    write_file(
      "farm/B/2026-10.csv",
      "time,wh\n2026-10-30T20:00:00Z,200\n2026-10-31T00:30:00Z,20\n2026-10-31T20:00:00Z,202\n",
    )
    write_file("farm/B/2026-11.csv", "time,wh\n2026-11-01T00:30:00Z,22\n2026-11-01T20:00:00Z,204\n")
    expect uncross(california) == in_california
    expect uncross("correct --from 2026-10-31 A=B B=A")
      == "Entered correction 1. Run apply to move the readings.\n"

    by_day = "report --from 2026-10-30 --until 2026-11-02 --by day"
    expect run_command("farm {by_day}") == CommandResult {
      stdout: autumn_report,
      stderr: "uncross: Run apply to move 7 readings that these totals already count as moved.\n",
    }

    // No reading of this day has to move, so there's no reminder.
    _ = uncross("report --from 2026-10-30 --until 2026-10-31")
    expect uncross("apply") == """
      A/2026-10.csv -> B/2026-10.csv: 1 reading, 2026-10-31T13:00:00-07:00 to 2026-10-31T13:00:00-07:00
      B/2026-10.csv -> A/2026-10.csv: 1 reading, 2026-10-31T13:00:00-07:00 to 2026-10-31T13:00:00-07:00
      A/2026-11.csv -> B/2026-11.csv: 4 readings, 2026-10-31T17:30:00-07:00 to 2026-11-02T00:00:00-08:00
      B/2026-11.csv -> A/2026-11.csv: 2 readings, 2026-10-31T17:30:00-07:00 to 2026-11-01T12:00:00-08:00
      Moved 8 readings.
      row     logged Wh  corrected Wh    change
      A         324.750       538.000  +213.250
      B         648.000       434.750  -213.250
      (farm)    972.750       972.750     0.000

      """
    expect uncross(by_day) == autumn_report

    expect is_refusal_for(run_command("farm amend 1 --until 2026-11-01T01:30"), "offset")
    expect uncross("zone Asia/Kolkata") == "The farm's zone is Asia/Kolkata.\n"
    expect uncross("list") == """
      number  from                       until  sensor=row  note
      1       2026-10-31T12:30:00+05:30  -      A=B B=A

      """
  })
}

test "a reading is billed by its time, whichever month's file holds it" with scenarios {
  with_empty_disk(() => {
    write_file("farm/A/2026-01.csv", "not a log\n")
    write_file(
      "farm/A/2026-04.csv",
      "time,wh\n2026-04-15T09:29:59Z,1\n2026-04-15T09:30:00Z,1200\n2026-05-01T01:00:00Z,4\n",
    )
    write_file(
      "farm/A/2026-05.csv",
      "time,wh\n2026-05-01T01:00:00+02:00,30.125\n2026-05-14T23:59:59Z,50\n2026-05-15T00:00:00Z,600\n",
    )
    write_file("farm/B, east/2026-05.csv", "time,wh\n2026-05-02T12:00:00Z,7\n")
    expect uncross("report --from 2026-04-15T09:30 --until 2026-05-15 --by month") == """
      from,until,row,readings,logged_wh,corrected_wh,change_wh
      2026-04-15T09:30:00Z,2026-05-01T00:00:00Z,A,2,1230.125,1230.125,0.000
      2026-04-15T09:30:00Z,2026-05-01T00:00:00Z,"B, east",0,0.000,0.000,0.000
      2026-04-15T09:30:00Z,2026-05-01T00:00:00Z,(farm),2,1230.125,1230.125,0.000
      2026-05-01T00:00:00Z,2026-05-15T00:00:00Z,A,2,54.000,54.000,0.000
      2026-05-01T00:00:00Z,2026-05-15T00:00:00Z,"B, east",1,7.000,7.000,0.000
      2026-05-01T00:00:00Z,2026-05-15T00:00:00Z,(farm),3,61.000,61.000,0.000

      """
  })
}

test "a report needs two times in order, and at most 10,000 periods" with scenarios {
  with_farm(() => {
    for usage in [
      "--from 2026-04-01",
      "--until 2026-05-01",
      "--from 2026-04-01 --until 2026-05-01 --by week",
    ] {
      expect run_command("farm report {usage}").exit_code == 2
    }

    _ = uncross(california)
    expect_refusal(
      "report --from 2026-04-15 --until 2026-04-15T07:00:00Z",
      "--until has to be after --from",
    )
    expect_refusal(
      "report --from 2000-01-01 --until 2027-05-20 --by day",
      "there would be over 10,000 periods",
    )
    for times in [
      "--from 2026-03-08T02:30 --until 2027-01-01",
      "--from 2026-01-01 --until 2026-11-01T01:30",
    ] {
      expect is_refusal_for(run_command("farm report {times}"), "offset")
    }
  })
}

test "a report quotes just the names that need it, and separates no thousands" with scenarios {
  with_empty_disk(() => {
    (name, cell) = each(
      ("a b", "a b"),
      ("a,b", `"a,b"`),
      (`5" row`, `"5"" row"`),
      ("a\nb", "\"a\nb\""),
      ("a\rb", "\"a\rb\""),
    )
    write_file("farm/{name}/2026-04.csv", "time,wh\n" + "2026-04-10T12:00:00Z,-2\n".repeat(1000))
    times = "2026-04-01T00:00:00Z,2026-05-01T00:00:00Z"
    expect uncross("report --from 2026-04-01 --until 2026-05-01")
      == csv_header
        + [cell, "(farm)"].map(row => "{times},{row},1000,-2000.000,-2000.000,0.000\n").join("")
  })
}

// Each is four days long, and California's clocks change on the second.
table Season | start: Str             | months: [Str; 2] {
  spring     | "2026-03-07T00:00:00Z" | ["2026-03", "2026-03"]
  autumn     | "2026-10-31T00:00:00Z" | ["2026-10", "2026-11"]
}

type Hour = Int where 0 <= it <= 96

fn Season.at(self, hour: Int) -> Moment {
  (time.parse(@start) else panic("it's a time")) + 1h * hour
}

test "however a span is cut, each reading is billed once, in the period that has its time" (
  season: Season,
  ends: (Hour, Hour),
  swapped_from: Hour,
) with scenarios {
  set_time_limit(120s)
  (from, until) = (season.at(min(ends.0, ends.1)), season.at(max(ends.0, ends.1) + 1))
  with_empty_disk(() => {
    // A logs each hour's number. Where the months' files overlap, it takes turns between them.
    var files = Map<Text, Text>()
    for hour in 0..=96 {
      month = season.months[if hour < 48 { hour % 2 } else { 1 }]
      files.get_or_insert(month, "time,wh\n").add("{season.at(hour)},{hour}\n")
    }

    for month, contents in files { write_file("farm/A/{month}.csv", contents) }
    write_file("farm/B/notes.txt", "")
    _ = uncross(california)
    _ = uncross("correct --from {season.at(swapped_from)} A=B B=A")
    _ = uncross("apply")
    for cut in ["", "--by day", "--by month"] {
      var start = from
      for lines in uncross("report --from {from} --until {until} {cut}").lines()[1..].chunks(3) {
        [first, last] = lines[0].split(',').list()[..2] else panic("there are two")
        end = time.parse(last) else panic("it's a time")
        expect time.parse(first) == start and start < end

        hours = List.filled_by(97, hour => hour).filter(hour => start <= season.at(hour) < end)
        kept = hours.filter(hour => hour < swapped_from)
        moved = hours.sum() - kept.sum()
        expect lines.map(line => line.trim_prefix("{first},{last},")) == [
          "A,{kept.size},{hours.sum()}.000,{kept.sum()}.000,{-moved}.000",
          "B,{hours.size - kept.size},0.000,{moved}.000,{moved}.000",
          "(farm),{hours.size},{hours.sum()}.000,{hours.sum()}.000,0.000",
        ]
        start = end
      }

      expect start == until
    }
  })
}

fn expect_same_reports(expected: Model) {
  for at, from in Slot.all {
    for until in Slot.all[at + 1..] {
      // The third slot is the first of May.
      periods = if at < Int(Slot.third) < Int(until) {
        expected.period(from, :third) + expected.period(:third, until)
      } else {
        expected.period(from, until)
      }

      result = run_command("farm report --from {from.date} --until {until.date} --by month")
      expect (result.exit_code, result.stdout) == (0, csv_header + periods)
      expect result.stderr.contains("Run apply") == expected.has_yet_to_move(from, until)
    }
  }
}

test "after any history, reports match the model in any zone, before and after apply" (
  history: History,
  place: Place,
) with scenarios {
  set_time_limit(120s)
  history.play((edit expected) => {
    _ = uncross("zone {place.zone}")
    expected.chosen_place = place
    expect_same_reports(expected)
    apply_in_both(edit expected)
    expect_same_reports(expected)
  })
}

test "a report is the same at any step of an apply, or after a kill there" with scenarios {
  set_time_limit(300s)
  with_farm(() => {
    Change.may.enter()
    command = "farm report --from 2026-04-01 --until 2026-06-01 --by month"
    before = run_command(command).stdout
    is_killed = each(false, true)
    _ = apply_interrupted_by(() => {
      if is_killed { kill() }
      result = run_command(command)
      expect (result.exit_code, result.stdout) == (0, before)
    })
  })
}

// April's files may hold times from March 31 up to May 2.
const with_april: List<Text> = [
  "report --from 2026-03-01 --until 2026-03-31T00:00:00.000001Z",
  "report --from 2026-01-01 --until 2027-01-01 --by month",
  "report --from 2026-05-01T23:59:59.999999Z --until 2026-06-01",
]

const without_april: List<Text> = [
  "report --from 2026-03-01 --until 2026-03-31",
  "report --from 2026-05-02 --until 2026-06-01 --by day",
]

test "what stops a month's totals stops just the reports that need that month" with scenarios {
  with_one_reading_moved(() => {
    write_file("farm/A/2026-05.csv", may_a)
    _ = uncross("apply")
    before = without_april.map(command => uncross(command))
    match each(0..8) {
      0 => log("B/2026-04.csv", "noon,3\n")
      1 => write_file("farm/B/2026-04.csv", corrected_b.replace("200", "201"))
      2 => remove_file("farm/B/2026-04.csv")
      3 => write_file("farm/A/2026-04.csv", april_a)
      4 => remove_file(april_record)
      5 => write_file(april_record, "\{}")
      6 => write_file(april_record, "[")
      else => {
        remove_file("farm/B/2026-04.csv")
        make_link("B/2026-04.csv", "../A/2026-04.csv")
      }
    }

    stderr = run_command("farm totals --month 2026-04").stderr
    for command in with_april {
      expect run_command("farm {command}") == CommandResult { exit_code: 1, stderr }
    }

    expect without_april.map(command => uncross(command)) == before
  })
}

test "an archived month is named by just the reports that need it" with scenarios {
  with_farm(() => {
    _ = uncross(rotate)
    _ = uncross("apply")
    for row in ["A", "B", "C"] { remove_file("farm/{row}/2026-04.csv") }
    for command in without_april { _ = uncross(command) }
    for command in with_april {
      result = run_command("farm {command}")
      expect (result.exit_code, result.stderr) == (0, april_left_out)
    }
  })
}

test "an exchange that can't be finished stops every command but a report on other months"
    with scenarios {
  with_farm(() => {
    Change.may.enter()
    on_april = "report --from 2026-04-01 --until 2026-04-30"
    stdout = uncross(on_april)
    kill_apply_once_committed()
    remove_file("farm/B/.2026-05.uncross-new")

    stderr = run_command("farm totals").stderr
    expect stderr.contains("an exchange is unfinished")
    for command in every_command + ["report --from 2026-04-01 --until 2026-04-30T00:01"] {
      expect run_command("farm {command}") == CommandResult { exit_code: 1, stderr }
    }

    expect run_command("farm {on_april}") == CommandResult { stdout, stderr }

    // Now nothing says which month is half changed.
    write_file("farm/.uncross/exchange.json", "[")
    expect is_refusal_for(run_command("farm {on_april}"), "exchange.json is damaged")
  })
}

test "whatever fails as a report finishes an exchange, it prints the right CSV or none"
    with scenarios {
  set_time_limit(300s)
  with_farm(() => {
    Change.may.enter()
    command = "farm report --from 2026-04-01 --until {each("2026-04-30", "2026-06-01")}"
    right = run_command(command).stdout
    kill_apply_once_committed()
    result = simulate(() => run_command(command))
    if result.stderr.contains("standard output") {
      // What was written before the output failed can't be taken back.
      expect result.exit_code != 0 and right.starts_with(result.stdout)
    } else {
      expect result.stdout == right or (result.exit_code != 0 and result.stdout == "")
    }
  })
}
