// The farm's zone: what a date or a time means, and that a new zone moves no reading.
import server/scenarios {
  check_all_or_nothing, check_concurrent, read_file, run_command, write_file,
}
import ./helpers/commands {
  california, expect_refusal, in_california, is_refusal_for, rotate, uncross,
}
import ./helpers/farm_disk { book_file, log }
import ./helpers/farms {
  expect_originals, expect_rotated, rotated_moves, rotated_totals, with_farm,
}

test "the zone is UTC until it's set, and outlasts the corrections" with scenarios {
  with_farm(() => {
    expect uncross("zone") == "The farm's zone is UTC.\n"
    expect read_file(book_file) is none
    expect uncross(california) == in_california
    for command in [rotate, "apply", "withdraw --all", "apply"] { _ = uncross(command) }
    expect uncross("zone") == in_california
    expect uncross("zone UTC") == "The farm's zone is UTC.\n"
  })
}

test "an unknown zone changes nothing" with scenarios {
  with_farm(() => {
    if each(false, true) { _ = uncross(california) }
    before = read_file(book_file)
    for name in ["Mars/Olympus", "america/los_angeles", "America", "localtime", "PST8", "../UTC"] {
      expect_refusal(
        "zone {name}",
        "there's no zone named \"{name}\"; give an IANA name such as America/Los_Angeles",
      )
    }

    expect read_file(book_file) == before
  })
}

test "a saved zone that's unknown isn't taken for UTC, and can be set again" with scenarios {
  with_farm(() => {
    _ = uncross(california)
    _ = uncross(rotate)
    book = read_file(book_file) else panic("it was just saved")
    write_file(book_file, book.replace("America", "Amerika"))
    for command in ["zone", "list", "plan", "apply"] {
      expect is_refusal_for(run_command("farm {command}"), "corrections.json is damaged")
    }

    expect_originals()
    expect uncross(california) == in_california
  })
}

test "times are printed with the farm's offset, and a new zone moves no correction" with scenarios {
  with_farm(() => {
    _ = uncross("{rotate} --until 2026-12-01")
    _ = uncross(california)
    expect uncross("list").contains("2026-04-14T17:00:00-07:00  2026-11-30T16:00:00-08:00")
    expect_refusal(
      "amend 1 A=B",
      "refused: sensors A and B would both have row B at 2026-04-14T17:00:00-07:00",
    )

    moves = rotated_moves.replace("12:00:00Z", "05:00:00-07:00")
    expect uncross("plan") == moves + "Would move 5 readings.\n"
    expect uncross("apply") == moves + "Moved 5 readings.\n" + rotated_totals
    expect_rotated()
  })
}

test "a correction is entered in the farm's time, and an amendment keeps the other end"
    with scenarios {
  with_farm(() => {
    _ = uncross(california)
    _ = uncross("{rotate} --until 2026-12-01T09:30")
    expect uncross("list").contains("2026-04-15T00:00:00-07:00  2026-12-01T09:30:00-08:00")

    _ = uncross("zone Asia/Kolkata")
    _ = uncross("amend 1 --until 2026-06-01")
    expect uncross("list").contains("2026-04-15T12:30:00+05:30  2026-06-01T00:00:00+05:30")

    _ = uncross("zone UTC")
    _ = uncross("amend 1 --from 2026-04-16T06:00:30")
    expect uncross("list").contains("2026-04-16T06:00:30Z  2026-05-31T18:30:00Z")
  })
}

test "a skipped or repeated time changes no correction" with scenarios {
  with_farm(() => {
    _ = uncross(california)
    _ = uncross(rotate)
    before = read_file(book_file)
    for unclear in ["2026-03-08T02:30", "2026-11-01T01:30:00"] {
      for command in [
        "correct A=A --from",
        "{rotate} --until",
        "amend 1 --from",
        "amend 1 --until",
      ] {
        expect is_refusal_for(run_command("farm {command} {unclear}"), "offset")
      }
    }

    expect read_file(book_file) == before
  })
}

test "the computer's own zone never matters" with scenarios {
  with_farm(() => {
    for command in [rotate, california] {
      expect run_command("TZ=Asia/Tokyo farm {command}").exit_code == 0
    }

    expect run_command("TZ=Asia/Tokyo farm list").stdout.contains("2026-04-14T17:00:00-07:00")
  })
}

test "a reading still needs its offset" with scenarios {
  with_farm(() => {
    _ = uncross(california)
    log("B/2026-05.csv", "2026-05-11T12:00:00,3\n")
    expect_refusal("totals", "B/2026-05.csv, line 3: expected a time such as 2026-04-15T09:30:00Z")
  })
}

test "a zone is set whole or not at all, and no fault makes it seem lost" with scenarios {
  with_farm(() => {
    check_all_or_nothing("farm {california}", reads: ["farm zone"])
    _ = uncross(california)
    _ = simulate(() => run_command("farm zone UTC"))
    expect [in_california, "The farm's zone is UTC.\n"].has(uncross("zone"))
  })
}

test "the zone can be set while a correction is entered" with scenarios {
  with_farm(() => {
    (first, second) = each((california, rotate), (rotate, california))
    check_concurrent("farm {first}", "farm {second}", reads: ["farm zone", "farm list"])
  })
}
