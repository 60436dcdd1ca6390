// Connected files change together or not at all, under kills, power cuts and failing disks.
import file_details
import server/scenarios { check_all_or_nothing, main_host, power_loss, read_file, run_command }
import ./helpers/commands { rotate, uncross, undo_all }
import ./helpers/farm_disk { log, on_disk }
import ./helpers/farms { Change, expect_originals, late_line, may_a, may_b, with_farm }
import ./helpers/interruptions { apply_interrupted_by, kill_apply_once_committed }

test "connected files change together, whatever fails" with scenarios {
  set_time_limit(300s)
  with_farm(() => {
    each(Change.all).enter()
    check_all_or_nothing("farm apply", reads: ["farm plan", "farm totals"])
  })
}

test "after faults in applying and in undoing, the originals still come back" with scenarios {
  set_time_limit(300s)
  with_farm(() => {
    _ = uncross(rotate)
    _ = simulate(() => {
      _ = run_command("farm apply")
      _ = run_command("farm withdraw --all")
      run_command("farm apply")
    })

    undo_all()
    expect_originals()
  })
}

// On a disk such as NFS, a file that mustn't replace another is linked, and then loses its first
// name.
test "a made file that a kill left with both its names has its readings once" with scenarios {
  with_farm(() => {
    Change.may.enter()
    kill_apply_once_committed()
    on_disk(() => file_details.make_hard_link("farm/C/.2026-05.uncross-new", "farm/C/2026-05.csv"))
    expect uncross("apply") == "Moved 0 readings.\n" + uncross("totals")
    expect read_file("farm/C/2026-05.csv") == may_b
  })
}

test "connected files change together on a disk that links in place of renaming" with scenarios {
  set_time_limit(300s)
  with_farm(() => {
    main_host().edit_disk(disk => disk.supports_new_renames = false)
    Change.may.enter()
    _ = simulate(() => run_command("farm apply"))
    undo_all()
    expect_originals()
  })
}

test "a power cut after the commit keeps the readings that a logger hadn't synced" with scenarios {
  with_farm(() => {
    Change.may.enter()
    log("B/2026-05.csv", late_line)
    kill_apply_once_committed()
    power_loss()

    undo_all()
    expect read_file("farm/B/2026-05.csv") == may_b + late_line
  })
}

test "a committed exchange relies on nothing that a power cut can take" with scenarios {
  set_time_limit(600s)
  with_farm(() => {
    // The rows trade all they have, which rewrites their files, or only equal readings. C's logger
    // makes its file, and neither logger syncs.
    _ = uncross("correct --from {each("2026-05-05", "2026-05-11")} A=C C=A")
    for row in ["A", "C"] { log("{row}/2026-05.csv", late_line) }
    if apply_interrupted_by(() => power_loss()) is none { power_loss() }

    // Until the commit, it's up to the disk what's left of the loggers' lines.
    _ = uncross("list")
    if read_file("farm/.uncross/2026-05.json") is none { return }
    undo_all()
    expect read_file("farm/A/2026-05.csv") == may_a + late_line
    expect read_file("farm/C/2026-05.csv") == "time,wh\n" + late_line
  })
}
