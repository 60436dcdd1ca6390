// Files keep their owners and permissions, and no disk error leaves the wrong ones for good.
import io
import server/scenarios { kill, main_host, read_file, run_command, write_file }
import ./helpers/commands { uncross, undo_all }
import ./helpers/farm_disk {
  Harm, access_of, expect_nothing_left_over, files_in, log, may, move, on_disk, set_access,
}
import ./helpers/farms {
  Change, access_a, access_b, access_c, access_in_may, give_may_to_its_loggers, late_line, may_a,
  may_b, with_empty_file, with_farm,
}
import ./helpers/interruptions { apply_interrupted_by, kill_apply_once_committed }

test "files keep their owners and permissions, and a made file gets its source's" with scenarios {
  with_farm(() => {
    give_may_to_its_loggers()
    Change.may.enter()
    _ = uncross("apply")
    expect access_in_may() == [access_a, access_b, access_b]

    undo_all()
    expect access_in_may() == [access_a, access_b, none]
  })
}

test "owners and permissions survive any fault" with scenarios {
  set_time_limit(300s)
  with_farm(() => {
    give_may_to_its_loggers()
    Change.may.enter()
    _ = simulate(() => run_command("farm apply"))
    _ = uncross("apply")
    expect access_in_may() == [access_a, access_b, access_b]
  })
}

test "an empty file comes back with its own owner and permissions, whatever fails" with scenarios {
  set_time_limit(300s)
  with_empty_file(each(Change.may, Change.may_undone), () => {
    _ = simulate(() => run_command("farm apply"))
    _ = uncross("list")
    expect files_in(may) == [may_a, may_b, ""] or files_in(may) == ["time,wh\n", may_a, may_b]
    expect access_in_may() == [access_a, access_b, access_c]

    undo_all()
    expect files_in(may) == [may_a, may_b, ""]
    expect access_in_may() == [access_a, access_b, access_c]
    expect_nothing_left_over()
  })
}

const most_changes = 120

test "however a disk fails, every file ends with its owner and permissions" with scenarios {
  set_time_limit(600s)
  with_farm(() => {
    // C's file is made or removed, or else it's filled or emptied again.
    is_empty = each(false, true)
    if is_empty {
      write_file("farm/C/2026-05.csv", "")
      set_access("C/2026-05.csv", access_c)
    }

    give_may_to_its_loggers()
    change = each(Change.may, Change.may_undone)
    change.enter()
    record = ".uncross/2026-05.json"
    if change.is_withdrawn {
      _ = uncross("correct --from 2026-05-05 A=B B=A")
      set_access(record, access_a)
    }

    (first, in_a_row) = (each(0..most_changes), each(1, 2, 4))
    main_host().edit_disk(disk => disk.failing_changes = [first] + List.filled(in_a_row - 1, 0))
    result = run_command("farm apply")
    main_host().edit_disk(disk => disk.failing_changes = [])
    expect first < most_changes - 1 or result.exit_code == 0  // So no change was left out.

    _ = uncross("apply")
    made = if change.is_withdrawn { none } else { some(access_b) }
    expect access_in_may() == [access_a, access_b, if is_empty { access_c } else { made }]
    expect not change.is_withdrawn or access_of(record) == access_a
  })
}

test "an owner that's set after a kill is kept" with scenarios {
  set_time_limit(600s)
  with_farm(() => {
    give_may_to_its_loggers()
    each(Change.may, Change.may_undone).enter()
    _ = apply_interrupted_by(() => kill()) else return

    // B's file changes hands, and C's logger starts a file of its own if it has none.
    set_access("B/2026-05.csv", access_c)
    log("C/2026-05.csv", late_line)
    set_access("C/2026-05.csv", access_c)
    undo_all()
    expect access_in_may() == [access_a, access_c, access_c]
  })
}

test "a made file that's removed just as its logger starts comes back with its owner"
    with scenarios {
  set_time_limit(600s)
  with_farm(() => {
    renames_in_one_step = each(true, false)
    main_host().edit_disk(disk => disk.supports_new_renames = renames_in_one_step)
    give_may_to_its_loggers()
    Change.may_undone.enter()
    kill_apply_once_committed()

    // Empty C's file and remove it, as apply would have, just as its logger writes to it.
    move("farm/C/.2026-05.uncross-new", "farm/C/.2026-05.uncross-old1")
    Harm.removed.befall("farm/C/2026-05.csv")

    log("C/.2026-05.uncross-old1", late_line)
    if each(false, true) {
      write_file("farm/C/2026-05.csv", "")
      set_access("C/2026-05.csv", access_b)
    }

    on_disk(() => io.sync_tree("farm"))

    _ = simulate(() => run_command("farm list"))
    _ = uncross("list")
    expect read_file("farm/C/2026-05.csv") == "time,wh\n" + late_line
    expect access_in_may() == [access_a, access_b, access_b]
  })
}
