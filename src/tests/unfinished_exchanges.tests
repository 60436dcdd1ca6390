// Whatever happens to its files meanwhile, finishing an exchange never discards a reading's only
// copy.
import sim
import server/scenarios { kill, read_file, remove_file, run_command, write_file }
import ./helpers/commands { every_command, is_refusal_for, swap_april, uncross, undo_all }
import ./helpers/farm_disk { Harm, access_of, april, files_in, log, may, names_in_farm, pair }
import ./helpers/farms {
  Change, april_b, blank_line, corrected_a, expect_originals, may_a, may_b, short_b, two_of_a,
  with_blank_going_back, with_blank_moving, with_empty_file, with_farm, with_pair,
}
import ./helpers/interruptions {
  apply_interrupted_by, kill_apply_between_files, kill_apply_once_committed, kill_at,
  most_operations,
}

test "an exchange isn't finished without a new version that's been removed" with scenarios {
  with_farm(() => {
    Change.may.enter()
    kill_apply_once_committed()
    remove_file("farm/B/.2026-05.uncross-new")
    result = run_command("farm list")
    expect read_file("farm/A/2026-05.csv") == may_a
    expect result.exit_code == 1
  })
}

test "an empty file isn't taken for its new version, if that's been removed" with scenarios {
  with_empty_file(:may, () => {
    kill_apply_once_committed()
    remove_file("farm/C/.2026-05.uncross-new")
    expect is_refusal_for(run_command("farm list"), "C/.2026-05.uncross-new")
    expect files_in(may) == [may_a, may_b, ""]
  })
}

test "a new version that's cut short at any step of an exchange causes no panic" with scenarios {
  set_time_limit(600s)
  with_empty_file(:may, () => {
    exit_code = apply_interrupted_by(() => {
      path = "farm/C/.2026-05.uncross-new"
      if read_file(path) is not none { write_file(path, "time") }
    }) else return

    expect exit_code is 0 | 1
  })
}

test "whatever happens to a waiting version, no file changes until it's put back" with scenarios {
  set_time_limit(600s)
  with_farm(() => {
    each(Change.may, Change.may_undone).enter()
    _ = apply_interrupted_by(() => kill()) else return
    if read_file("farm/.uncross/exchange.json") is none { return }
    left = files_in(may)
    for row in ["A", "B", "C"] {
      name = "{row}/.2026-05.uncross-new"
      staged = read_file("farm/{name}") else continue
      for (harm, loses_backup) in [
        (Harm.removed, false),
        (Harm.removed, true),
        (Harm.cut_within_line, false),
        (Harm.header_altered, false),
      ] {
        harm.befall("farm/{name}")
        if loses_backup { remove_file("farm/{row}/.2026-05.uncross-old0") }
        result = run_command("farm list")
        expect files_in(may) == left
        expect result.exit_code == 1 and result.stderr.contains(name)
        write_file("farm/{name}", staged)
      }
    }

    undo_all()
    expect_originals()
  })
}

test "an exchange isn't finished while a file that it has replaced lacks its readings"
    with scenarios {
  with_pair(two_of_a, april_b, () => {
    _ = uncross(swap_april)
    kill_apply_between_files()
    corrected = corrected_a + "2026-04-20T12:00:00Z,202\n"
    expect files_in(april, pair) == [corrected, april_b]

    harmed = each(corrected_a, two_of_a, "time,wh\n", "")
    write_file("farm/A/2026-04.csv", harmed)
    for command in every_command {
      result = run_command("farm {command}")
      expect files_in(april, pair) == [harmed, april_b]
      expect is_refusal_for(result, "A/2026-04.csv")
    }

    write_file("farm/A/2026-04.csv", corrected)
    _ = uncross("list")
    expect files_in(april, pair) == [corrected, short_b + "2026-04-20T12:00:00Z,101\n"]
    expect uncross("apply").starts_with("Moved 0 readings.")
  })
}

test "a file that kept its bytes may have a reading's only copy too" with scenarios {
  with_farm(() => {
    // A takes C's reading, which equals its own.
    write_file("farm/C/2026-05.csv", may_a)
    Change.may.enter()
    kill_apply_once_committed()
    write_file("farm/A/2026-05.csv", "time,wh\n")
    result = run_command("farm list")
    expect files_in(may) == ["time,wh\n", may_b, may_a]
    expect is_refusal_for(result, "A/2026-05.csv")

    write_file("farm/A/2026-05.csv", may_a)
    _ = uncross("list")
    expect files_in(may) == [may_a, may_a, may_b]
  })
}

// These only take whole lines away, so each reading is either still there or gone.
type WholeLineHarm = Harm where it is not :cut_within_line | :header_altered
type OneOfThree = Int where 0 <= it <= 2

// Returns the readings that any file in the farm has, hidden or not.
fn readings_anywhere() -> Set<Text> {
  var found = Set<Text>()
  for name in names_in_farm() {
    // A file with several names is only read under one of them.
    text = read_file("farm/{name}") else continue
    found.extend(text.lines().filter(line => line.contains("Z,")).map(line => "{line}"))
  }

  found
}

test "whatever befalls a file after a kill, finishing the exchange discards no reading" (
  change: Change,
  logs_late: [Bool; 3],
  harm: WholeLineHarm,
  victim: OneOfThree,
) with scenarios {
  set_time_limit(120s)
  with_farm(() => {
    change.enter()
    month = if change == :april { april } else { may }
    names = ["A", "B", "C"].map(row => "{row}/{month}.csv")
    path = "farm/{names[victim]}"
    backup = read_file(path) else "time,wh\n"
    kill_apply_once_committed()
    for at, name in names {
      if logs_late[at] { log(name, "{month}-28T12:00:00Z,{at}\n") }
    }

    operation = 1 + Sim.below(most_operations / 2)
    kill_at(operation, "list")
    unharmed = read_file(path)
    harm.befall(path, backup)
    before = readings_anywhere()
    result = run_command("farm list")
    expect readings_anywhere().has_all(before)

    // A refusal names the file, and lasts only until it's as it was.
    if result.exit_code == 0 { return }
    expect is_refusal_for(result, names[victim])
    if unharmed is some(contents) { write_file(path, contents) } else { Harm.removed.befall(path) }

    _ = uncross("list")
    expect readings_anywhere().has_all(before)
  })
}

test "an edit made after a kill is never overwritten" with scenarios {
  set_time_limit(600s)
  with_farm(() => {
    Change.may.enter()
    _ = apply_interrupted_by(() => kill()) else return
    was = read_file("farm/B/2026-05.csv") else panic("it's always there")
    if was != may_b { return }
    write_file("farm/B/2026-05.csv", may_b.replace("220", "999"))
    result = run_command("farm totals")
    expect read_file("farm/B/2026-05.csv") == may_b.replace("220", "999")

    // If the exchange wasn't committed, the edited file simply counts as the original.
    if result.exit_code == 0 { return }
    expect result.stderr.contains("B/2026-05.csv was edited meanwhile")
    match each(0..3) {
      0 => write_file("farm/B/2026-05.csv", was)
      1 => remove_file("farm/B/2026-05.csv")
      else => write_file("farm/B/2026-05.csv", "")
    }

    undo_all()
    expect_originals()
  })
}

test "a file that's made with other columns during an exchange is never merged" with scenarios {
  with_farm(() => {
    Change.may.enter()
    kill_apply_once_committed()
    other = "time,wh,volts\n2026-05-11T12:00:00Z,5,600\n"
    write_file("farm/C/2026-05.csv", other)
    expect run_command("farm apply").stderr.contains("C/2026-05.csv was edited meanwhile")
    expect read_file("farm/C/2026-05.csv") == other

    remove_file("farm/C/2026-05.csv")
    undo_all()
    expect_originals()
  })
}

// Gives a file's name to a copy of it, as moving the farm to another disk does.
fn replace_with_copy(path: Str) {
  Harm.restored(true).befall(path, read_file(path) else panic("it's always there"))
}

test "a file that's been copied since a kill is still taken for the version that it is"
    with scenarios {
  set_time_limit(600s)
  with_blank_going_back(() => {
    _ = apply_interrupted_by(() => kill()) else return
    log("A/2026-04.csv", blank_line)
    replace_with_copy("farm/A/2026-04.csv")
    _ = uncross("apply")
    expect files_in(april, pair) == [corrected_a + blank_line, short_b + blank_line]
  })
}

test "a copy of an old version isn't taken for a new one that's removed" with scenarios {
  with_blank_going_back(() => {
    kill_apply_once_committed()
    replace_with_copy("farm/A/2026-04.csv")
    remove_file("farm/A/.2026-04.uncross-new")
    expect is_refusal_for(run_command("farm list"), "A/.2026-04.uncross-new")
  })
}

test "whatever is logged after a kill, an old version isn't taken for a new one that's removed"
    with scenarios {
  set_time_limit(600s)
  with_blank_moving(_ => {
    _ = apply_interrupted_by(() => kill()) else return
    name = "A/.2026-04.uncross-new"
    staged = read_file("farm/{name}") else return
    if read_file("farm/.uncross/exchange.json") is none { return }
    if access_of("A/2026-04.csv") is none { return }

    remove_file("farm/{name}")
    log("A/2026-04.csv", blank_line)
    left = files_in(april, pair)
    expect is_refusal_for(run_command("farm list"), name) and files_in(april, pair) == left
    write_file("farm/{name}", staged)
    _ = uncross("list")
  })
}
