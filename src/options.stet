// The command line.
import cli
import time
import ./corrections { Pair }
import ./local_time { When }
import ./periods { Unit }

// Moves a solar farm's readings to the rows that they really came from.
pub data Options {
  farm: cli.File,  // the folder that has a folder for each row
  command: Command,
}

pub Options is cli.Cli { farm as "FARM", command as "COMMAND" }

pub type Command =
  | correct(Correct)    // enter a correction
  | amend(Amend)        // change parts of a correction
  | withdraw(Withdraw)  // take corrections back
  | plan                // print what apply would move
  | apply(Apply)        // move the readings, and print the totals
  | totals(Period)      // print each row's energy, as logged and as corrected
  | report(Billing)     // print each row's readings and energy between two times, as CSV
  | list                // print the corrections
  | zone(name: Text?)   // print the farm's time zone, or set it by its IANA name

pub data Correct {
  pairs: List<Rewiring>,  // A=B says that the readings logged under A came from row B
  from: When,             // when the wiring went wrong: a date or a time, in the farm's zone
  until: When?,           // when it was put right, if it has been
  note: Text?,            // a remark to keep with the correction
} where not pairs.is_empty(), "a correction needs at least one SENSOR=ROW"

Correct is cli.Cli {
  pairs as "SENSOR=ROW", from as "--from WHEN", until as "--until WHEN"
}

pub data Amend {
  number: Int,
  pairs: List<Rewiring>,  // if there are any, they replace all of the correction's pairs
  from: When?,            // a new start
  until: When?,           // a new end
  no_end: Bool,           // remove the end
  note: Text?,            // a new remark
} where not no_end or until is none, "--until can't go with --no-end"

Amend is cli.Cli {
  number as "NUMBER"
  pairs as "SENSOR=ROW"
  from as "--from WHEN"
  until as "--until WHEN"
}

pub data Withdraw {
  numbers: List<Int>,
  all: Bool,  // withdraw every correction
} where all == numbers.is_empty(), "give either the corrections' numbers or --all"

Withdraw is cli.Cli { numbers as "NUMBER" }

pub data Apply {
  // trust that each file's last line is complete and, where Linux can't tell,
  // that no logger has it open. Loggers that never end their last line need this
  assume_closed: Bool,
}

Apply is cli.Cli

pub data Period {
  month: time.YearMonth?,  // count only this month's files
}

Period is cli.Cli { month as "--month YYYY-MM" }

pub data Billing {
  from: When,   // the first moment that counts: a date or a time, in the farm's zone
  until: When,  // the first moment that doesn't
  unit: Unit?,  // cut the report where each local day or month starts
}

Billing is cli.Cli {
  from as "--from WHEN", until as "--until WHEN", unit as "--by"
}

pub data Rewiring { pair: Pair }

Rewiring is Shown, FromText {
  fn text(self) -> Text { "{@pair.sensor}={@pair.row}" }

  fn read(text: Str) -> Rewiring? {
    (sensor, row) = text.cut('=')
    Rewiring { pair: Pair { sensor, row: try row } }
  }
}
