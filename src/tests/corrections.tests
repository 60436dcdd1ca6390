// Entering, amending and withdrawing corrections. Two sensors never have the same row at once.
import server/scenarios {
  check_all_or_nothing, check_concurrent, read_file, run_command, write_file,
}
import ./helpers/commands { expect_refusal, rotate, uncross }
import ./helpers/farm_disk { book_file }
import ./helpers/farms { expect_originals, with_farm }

test "corrections are entered, amended, listed and withdrawn" with scenarios {
  with_farm(() => {
    expect uncross("list") == "There are no corrections.\n"
    expect uncross("{rotate} --note repair")
      == "Entered correction 1. Run apply to move the readings.\n"
    _ = uncross("correct --from 2026-05-01T08:00:00+02:00 --until 2026-06-01 A=C B=B")
    _ = uncross("amend 1 --from 2026-04-12 --until 2026-07-01")
    expect uncross("list") == """
      number  from                  until                 sensor=row   note
      1       2026-04-12T00:00:00Z  2026-07-01T00:00:00Z  A=B B=C C=A  repair
      2       2026-05-01T06:00:00Z  2026-06-01T00:00:00Z  A=C B=B

      """
    expect uncross("withdraw 2 2") == "Withdrew 1 correction. Run apply to move the readings.\n"
    _ = uncross("amend 1 --no-end --note later A=B B=A")
    expect uncross("list").ends_with("1       2026-04-12T00:00:00Z  -      A=B B=A     later\n")
    _ = uncross("withdraw --all")
    expect uncross(rotate).starts_with("Entered correction 3.")
  })
}

test "mistakes in a correction are refused" with scenarios {
  with_farm(() => {
    expect_refusal("correct --from 2026-04-15 A=D D=A", "the farm has no row named \"D\"")
    expect_refusal("correct --from 2026-04-15 A=B A=A", "refused: sensor A is named twice")
    expect_refusal(
      "{rotate} --until 2026-04-15",
      "refused: a correction has to end after it starts",
    )
    expect_refusal("amend 7 --no-end", "there's no correction 7")
    expect_refusal("withdraw 7", "there's no correction 7")
    for usage in ["correct --from 2026-02-30 A=A", "correct --from 2026-02-03", "withdraw"] {
      expect run_command("farm {usage}").exit_code == 2
    }

    expect read_file(book_file) is none
  })
}

test "a correction's times are kept exactly, however fine or far off" with scenarios {
  with_farm(() => {
    _ = uncross("correct --from 2026-04-15T00:00:00.000001Z --until 9999-12-31 A=B B=A")
    expect uncross("list").contains("2026-04-15T00:00:00.000001Z  9999-12-31T00:00:00Z")
  })
}

test "no command can leave two sensors with the same row" with scenarios {
  with_farm(() => {
    _ = uncross(rotate)
    _ = uncross("correct --from 2026-05-01 A=C B=B")
    before = uncross("list")
    expect_refusal(
      "correct --from 2026-01-01 --until 2026-01-02 A=B",
      "refused: sensors A and B would both have row B at 2026-01-01T00:00:00Z",
    )
    expect_refusal(
      "amend 1 --until 2026-06-01",
      "refused: sensors A and C would both have row C at 2026-06-01T00:00:00Z",
    )
    expect_refusal(
      "withdraw 1",
      "refused: sensors A and C would both have row C at 2026-05-01T00:00:00Z",
    )
    expect uncross("list") == before
    _ = uncross("withdraw 1 2")
  })
}

test "a clash that's edited into the book by hand moves nothing" with scenarios {
  with_farm(() => {
    _ = uncross(rotate)
    book = read_file(book_file) else panic("it was just saved")
    write_file(book_file, book.replace(`"row": "A"`, `"row": "B"`))
    expect_refusal(
      each("apply", "plan", "totals"),
      "sensors A and C would both have row B at 2026-04-15T00:00:00Z",
    )
    expect_originals()
  })
}

test "a correction is entered whole or not at all" with scenarios {
  with_farm(() => check_all_or_nothing("farm {rotate}", reads: ["farm list"]))
}

test "two technicians can enter corrections at once" with scenarios {
  with_farm(() => {
    check_concurrent("farm {rotate}", "farm correct --from 2026-05-01 A=B B=A", reads: [
      "farm list",
    ])
  })
}
