// Farms that an older build corrected, or left in the middle of an exchange, still work.
import server/scenarios { CommandResult, remove_file, run_command, write_file }
import ./helpers/commands {
  april_left_out, copied_back, every_command, expect_refusal, uncross, undo_all,
}
import ./helpers/farm_disk {
  april, april_record, book_file, expect_nothing_left_over, files_in, log, pair,
}
import ./helpers/farms {
  april_a, april_c, april_d, blank_line, corrected_a, corrected_b, short_b, with_pair,
}

// What the build from before the marks left in `.uncross/`, once it had swapped those files.
const older_record = `{"records": {"A": {"seal": {"size": 33, "sha256": "bc9a4aad5008b1b8c948759308ece92f44b162967e304dcad435d9f63c4ccbe9"}, "stretches": [{"sensor": "A", "first": 0, "count": 1, "is_reversed": false}], "logged": 2, "is_created": false}, "B": {"seal": {"size": 60, "sha256": "d78a8c4e2a4af67f65239b27307ece7951b1075270975deee2644a596258e04a"}, "stretches": [{"sensor": "B", "first": 0, "count": 1, "is_reversed": false}, {"sensor": "A", "first": 1, "count": 1, "is_reversed": false}], "logged": 1, "is_created": false}}}`
const older_book = `{"corrections": [{"number": 1, "span": {"from": "2026-04-15T00:00:00.000Z"}, "pairs": [{"sensor": "A", "row": "B"}, {"sensor": "B", "row": "A"}], "note": ""}], "last_number": 1}`

fn with_older_farm(scene: fn()) {
  with_pair(corrected_a, corrected_b, () => {
    write_file(april_record, older_record)
    write_file(book_file, older_book)
    scene()
  })
}

fn expect_older_farm_undone() {
  undo_all()
  expect files_in(april, pair) == [april_a, short_b]
  expect_nothing_left_over()
}

test "a farm that an older build corrected still restores" with scenarios {
  with_older_farm(() => {
    expect uncross("totals").ends_with("(farm)    401.500       401.500     0.000\n")
    write_file(april_record, `{"records":{}}`)
    expect_refusal("totals", ".uncross/2026-04.json was emptied; put it back")
    write_file(april_record, older_record)
    expect_older_farm_undone()
  })
}

test "an older build's records are guarded from the next apply, whatever fails" with scenarios {
  with_older_farm(() => {
    _ = simulate(() => run_command("farm apply"))
    expect uncross("apply").starts_with("Moved 0 readings.")
    remove_file(april_record)
    expect_refusal(
      "apply",
      "2026-04 was corrected, and .uncross/2026-04.json is now missing; put it back",
    )
    write_file(april_record, older_record)
    expect_older_farm_undone()
  })
}

test "an older build's corrections are missed from the start" with scenarios {
  with_older_farm(() => {
    remove_file(book_file)
    expect_refusal(
      each(every_command),
      ".uncross/corrections.json is missing or emptied; put it back",
    )
    write_file(book_file, each(older_book, `{"last_number": 1}`))
    expect_older_farm_undone()
  })
}

test "an original is recognized in a farm that an older build corrected" with scenarios {
  with_older_farm(() => {
    write_file("farm/A/2026-04.csv", april_a)
    expect_refusal("totals", copied_back)
  })
}

test "an older build's archived month is left out aloud, even if its record is damaged"
    with scenarios {
  with_older_farm(() => {
    for row in ["A", "B"] { remove_file("farm/{row}/2026-04.csv") }
    write_file("farm/A/2026-05.csv", "time,wh\n2026-05-02T12:00:00Z,10\n")
    write_file("farm/B/2026-05.csv", "time,wh\n2026-05-02T12:00:00Z,25\n")
    write_file(april_record, each(older_record, "["))
    expect run_command("farm totals") == CommandResult {
      stdout: """
        row     logged Wh  corrected Wh   change
        A          10.000        25.000  +15.000
        B          25.000        10.000  -15.000
        (farm)     35.000        35.000    0.000
        Run apply to move 2 readings that these totals already count as moved.

        """,
      stderr: april_left_out,
    }
  })
}

// What an older build left as it gave B's blank reading back, while C and D stayed swapped.
const older_journal = `{"month": "2026-04", "replacements": [{"row": "A", "month": "2026-04", "before": {"size": 58, "sha256": "0effe1165d59b49486adff2505b4aef5b807854d8629cfd2ce56b85be8560894"}, "after": {"size": 33, "sha256": "bc9a4aad5008b1b8c948759308ece92f44b162967e304dcad435d9f63c4ccbe9"}, "is_spare": false, "was_empty": false}, {"row": "B", "month": "2026-04", "before": {"size": 33, "sha256": "782d2329eda8bd01e7d8ea52631ff0bd1e266dac0c3e17c4d11dbc2d3d68baac"}, "after": {"size": 58, "sha256": "d16833d3065ebf8a82c70565ad1f575e51e7e8ac98bf1236d2d47deeb25e974a"}, "is_spare": false, "was_empty": false, "old_telltale": {"start": {"size": 57, "sha256": "1de7f05916c07af3042c3b7a7fb49b392cc99c6efbd814e2008add3a8b4359f0"}, "line_number": 3}}], "applied": {"records": {"D": {"seal": {"size": 58, "sha256": "6116f0f3f89a2eeba85432af1497c9d3cb7fbca5993c972c0f8bbcd40f9be8e6"}, "stretches": [{"sensor": "C", "first": 0, "count": 2, "is_reversed": false}], "logged": 2, "is_created": false, "was_empty": false}, "C": {"seal": {"size": 58, "sha256": "d26e0502a11dabab138e71f928b373ec6352d8b57f1b6b18f8a9ec7d8f35f6c5"}, "stretches": [{"sensor": "D", "first": 0, "count": 2, "is_reversed": false}], "logged": 2, "is_created": false, "was_empty": false}}}}`

test "an exchange that an older build left is finished, and keeps the other groups' records"
    with scenarios {
  with_pair(corrected_a, short_b, () => {
    write_file("farm/B/.2026-04.uncross-new", short_b + blank_line)
    write_file("farm/C/2026-04.csv", april_d)
    write_file("farm/D/2026-04.csv", april_c)
    write_file(book_file, `{"last_number": 2}`)
    write_file("farm/.uncross/exchange.json", older_journal)
    late = each("", blank_line)
    log("A/2026-04.csv", late)

    expect uncross("apply").contains("Moved 4 readings.")
    expect files_in(april, pair) == [corrected_a + late, short_b + blank_line]
    expect files_in(april, ["C", "D"]) == [april_c, april_d]
    expect_nothing_left_over()
  })
}
