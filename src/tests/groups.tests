// A month's groups share its record, but each is committed or skipped on its own.
import server/scenarios { kill, read_file, run_command, write_file }
import ./helpers/commands { is_refusal_for, uncross, undo_all }
import ./helpers/farm_disk { access_of, add_and_close, expect_nothing_left_over, hold_open, move }
import ./helpers/farms { april_a, april_b, april_c, april_d, with_farm }
import ./helpers/interruptions { apply_interrupted_by, kill_at, most_operations }

// Two groups that have nothing in common but April's record.
table Group | rows: (Str, Str) | contents: (Str, Str) {
  first     | ("A", "B")       | (april_a, april_b)
  second    | ("C", "D")       | (april_c, april_d)
}

fn with_two_groups(scene: fn()) {
  with_farm(() => {
    write_file("farm/D/2026-04.csv", april_d)
    _ = uncross("correct --from 2026-04-01 --until 2026-04-25 A=B B=A C=D D=C")
    scene()
  })
}

// Fails the test unless both files are the originals, or each is the other's.
fn Group.is_swapped(self) -> Bool {
  first = read_file("farm/{@rows.0}/2026-04.csv")
  second = read_file("farm/{@rows.1}/2026-04.csv")
  if first == @contents.0 and second == @contents.1 { return false }
  expect first == @contents.1 and second == @contents.0
  true
}

fn swapped_groups() -> List<Group> { Group.all.filter(group => group.is_swapped()) }

// Returns the groups that are swapped once the next apply is done.
fn choose_direction(is_undoing: Bool) -> List<Group> {
  if not is_undoing { return Group.all }
  _ = uncross("apply")
  _ = uncross("withdraw --all")
  []
}

// The totals are only right if the month's record says what every file holds.
fn expect_recorded_and_undone() {
  expect uncross("totals --month 2026-04")
      .lines()[1..5]
      .map(line => "{line.words().get(1) else ""}")
    == ["201.500", "402.000", "603.000", "804.000"]
  undo_all()
  expect swapped_groups().is_empty() and read_file("farm/.uncross/2026-04.json") is none
}

test "a group is put back while another in its month stays corrected" with scenarios {
  with_two_groups(() => {
    expect uncross("apply").contains("Moved 8 readings.")
    expect swapped_groups() == Group.all

    kept = each(Group.all)
    _ = uncross("amend 1 {kept.rows.0}={kept.rows.1} {kept.rows.1}={kept.rows.0}")
    expect uncross("apply").contains("Moved 4 readings.")
    expect swapped_groups() == [kept]
    expect_recorded_and_undone()
  })
}

test "a skipped group keeps its record while another in its month is committed" with scenarios {
  with_two_groups(() => {
    is_undoing = each(false, true)
    wanted = choose_direction(is_undoing)
    skipped = each(Group.all)
    name = "{skipped.rows.1}/2026-04.csv"
    path = "farm/{name}"

    // An open file is found after the draft is saved, and damage before.
    result = if each(true, false) {
      held = hold_open(name)
      outcome = run_command("farm apply")
      add_and_close(held, "")
      outcome
    } else {
      was = read_file(path) else panic("it's always there")
      write_file(path, "\n")
      outcome = run_command("farm apply")
      write_file(path, was)
      outcome
    }

    expect result.exit_code == 1 and result.stdout.ends_with("Moved 4 readings.\n")
    expect result.stderr.starts_with(
      "uncross: skipped 2026-04 for {skipped.rows.0}, {skipped.rows.1}:"
    )
    expect swapped_groups() == Group.all.filter(group => (group == skipped) == is_undoing)

    expect uncross("apply").contains("Moved 4 readings.")
    expect swapped_groups() == wanted
    expect_recorded_and_undone()
  })
}

test "a kill between two groups leaves one done and the other not" with scenarios {
  with_two_groups(() => {
    for operation in 10..most_operations by 10 {
      kill_at(operation, "apply")
      _ = uncross("list")
      if not swapped_groups().is_empty() { break }
    }

    expect swapped_groups() == [Group.first]
    expect_recorded_and_undone()
  })
}

test "each of a month's groups changes whole or not at all, whatever fails" with scenarios {
  set_time_limit(300s)
  with_two_groups(() => {
    wanted = choose_direction(each(false, true))
    result = simulate(() => run_command("farm apply"))
    _ = uncross("list")
    swapped = swapped_groups()
    expect result.exit_code != 0 or swapped == wanted
    expect_recorded_and_undone()
  })
}

test "after a kill among a month's groups, no lost record gives a wrong answer" with scenarios {
  set_time_limit(600s)
  with_two_groups(() => {
    wanted = choose_direction(each(false, true))
    _ = apply_interrupted_by(() => kill(), most: 2 * most_operations) else return
    if access_of(".uncross/exchange.json") is none { return }

    // The first group's journal is kept until the month's record has its changes.
    name = each(".uncross/exchange-1.json", ".uncross/2026-04.json")
    if access_of(name) is none { return }
    move("farm/{name}", "away")
    result = run_command("farm apply")
    if result.exit_code != 0 {
      expect is_refusal_for(result, name)
      move("away", "farm/{name}")
      _ = uncross("apply")
    }

    expect swapped_groups() == wanted
    expect_recorded_and_undone()
    expect_nothing_left_over()
  })
}
