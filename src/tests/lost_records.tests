// A file in `.uncross/` that's lost or damaged never gives a wrong answer, and no kill makes one
// seem lost.
import server/scenarios { CommandResult, read_file, remove_file, run_command, write_file }
import ./helpers/commands {
  california, every_command, expect_refusal, in_california, is_refusal_for, rotate, uncross,
  undo_all,
}
import ./helpers/farm_disk { april_record, book_file, files_in, lose, may, names_in_farm }
import ./helpers/farms { expect_originals, expect_rotated, with_farm }
import ./helpers/histories { History, expect_same_readings }

test "a damaged book isn't taken for an empty one" with scenarios {
  with_farm(() => {
    write_file(book_file, "[")
    expect run_command("farm {rotate}").stderr.contains("corrections.json is damaged")
    expect read_file(book_file) == "["
  })
}

test "every command stops while the corrections are lost" with scenarios {
  with_farm(() => {
    _ = uncross(rotate)
    for command in ["apply", "withdraw --all"][..each(2, 1, 0)] { _ = uncross(command) }
    before = files_in(may)
    book = lose(".uncross/corrections.json", each(false, true))
    left = read_file(book_file)
    for command in every_command {
      result = run_command("farm {command}")
      expect (files_in(may), read_file(book_file), result.stdout) == (before, left, "")
      expect is_refusal_for(result, ".uncross/corrections.json")
    }

    write_file(book_file, book)
    undo_all()
    expect_originals()

    // There's nothing left to lose.
    remove_file(book_file)
    expect uncross("list") == "There are no corrections.\n"
  })
}

test "every command stops while the zone is lost, even with no corrections" with scenarios {
  with_farm(() => {
    _ = uncross(california)
    match each(0..3) {
      0 => {}
      1 => for command in [rotate, "withdraw --all", "apply"] { _ = uncross(command) }
      else => {
        remove_file("farm/.uncross/has-corrections")
        _ = uncross("apply")
      }
    }

    book = lose(".uncross/corrections.json", each(false, true))
    for command in every_command {
      expect_refusal(command, ".uncross/corrections.json is missing or emptied; put it back")
    }

    write_file(book_file, book)
    expect uncross("zone") == in_california
  })
}

test "no fault in entering or withdrawing makes the corrections seem lost" with scenarios {
  with_farm(() => {
    _ = simulate(() => ["{rotate}", "withdraw --all"].map(command => run_command("farm {command}")))
    _ = uncross("list")
  })
}

test "a record that names the wrong sensor moves nothing" with scenarios {
  with_farm(() => {
    _ = uncross(rotate)
    _ = uncross("apply")
    _ = uncross("withdraw --all")
    record = read_file(april_record) else panic("it was just saved")
    write_file(april_record, record.replace(`"sensor": "C"`, `"sensor": "B"`))
    result = run_command("farm apply")
    expect_rotated()
    expect result.exit_code == 1 and result.stderr.contains("2026-04.json is damaged")
  })
}

test "no wrong name or digit in a month's record gives a wrong answer" with scenarios {
  set_time_limit(300s)
  with_farm(() => {
    _ = uncross(rotate)
    _ = uncross("apply")
    _ = uncross("withdraw --all")

    record = read_file(april_record) else panic("it was just saved")
    places = List.filled_by(record.size, at => at)
    at = each(places.filter(place => record[place] is 'A'..='C' | '0'..='9'))
    choices = if record[at].is_digit() { "0129" } else { "ABCD" }
    var damaged = copy record.bytes
    damaged[at] = choices[each(0..4)]
    write_file(april_record, damaged)

    if run_command("farm apply").exit_code != 0 {
      expect damaged != record.bytes
      write_file(april_record, record)
      _ = uncross("apply")
    }

    expect_originals()
  })
}

test "a month whose record is lost isn't corrected again" with scenarios {
  with_farm(() => {
    _ = uncross(rotate)
    _ = uncross("apply")
    record = read_file(april_record) else panic("it was just saved")
    match each(none, some(`{"records":{}}`), some("\{}")) {
      some(emptied) => write_file(april_record, emptied)
      none => remove_file(april_record)
    }

    for command in ["apply", "plan", "totals"] {
      result = run_command("farm {command}")
      expect_rotated()
      expect (result.exit_code, result.stdout) == (1, "")
      expect result.stderr.contains(".uncross/2026-04.json")
    }

    _ = uncross("totals --month 2026-05")
    write_file(april_record, record)
    undo_all()
    expect_originals()
  })
}

// Returns the names of the files that the program keeps for itself, whatever they are.
fn own_files() -> List<Text> {
  names_in_farm().filter(name => name.starts_with(".uncross/"))
}

test "after any history, losing one of the program's files is refused or does no harm" (
  history: History,
  is_emptied: Bool,
  pick: u8,
) with scenarios {
  set_time_limit(120s)
  history.play((edit expected) => {
    names = own_files()
    if names.is_empty() { return }
    for command in ["totals", "plan", "zone"] {
      right = CommandResult { stdout: uncross(command) }
      for name in names {
        was = lose(name, is_emptied)
        result = run_command("farm {command}")
        expect result == right or is_refusal_for(result, name)
        write_file("farm/{name}", was)
      }
    }

    lost = names[Int(pick) % names.size]
    contents = lose(lost, is_emptied)
    outcome = run_command("farm apply --assume-closed")
    if outcome.exit_code != 0 {
      expect is_refusal_for(outcome, lost)
      write_file("farm/{lost}", contents)
      _ = uncross("apply --assume-closed")
    }

    _ = expected.apply()
    expect_same_readings(expected)
  })
}
