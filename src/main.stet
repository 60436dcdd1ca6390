// uncross FARM COMMAND
//
// Moves a solar farm's readings to the rows that they really came from.
import cli
import io
import unicode
import ./access
import ./corrector
import ./corrections { Book, Pair }
import ./farm { Farm }
import ./journal
import ./local_time
import ./options { Amend, Billing, Correct, Options, Rewiring, Withdraw }
import ./periods { Periods }
import ./problem
import ./records
import ./replacement { Replacement }
import ./wiring { Span }

// No command, now or later, has its own way to save the corrections or to replace a monthly file.
claim never uses Farm.save_book except [Farm.change_book]
claim never uses Replacement.install except [journal.commit, journal.recover]

// Nor can it stage one in a way that loses its owner. A note of copied lines never replaces a file.
claim never uses io.Folder.stage except [access.stage, Replacement.add_note]

// Only a report goes on while an exchange is unfinished.
claim never uses Farm.open_for_report except [report]

claim never uses files except [
  files.read,
  Farm.open,
  Farm.open_for_report,
  Farm.save_book,
  Farm.settle_arrangement,
  Farm.carry_out,
  Farm.conclude,
  records.add_mark,
]

fn main() -> u8 {
  given = cli.read<Options>("uncross") catch e { return cli.report(e) }
  run(given) catch e {
    problem.warn("{e}")
    return 1
  }

  0
}

fn run(given: Options) {
  path = given.farm.path()
  match given.command {
    :correct(request) => correct(Farm.open(path), request)
    :amend(request) => amend(Farm.open(path), request)
    :withdraw(request) => withdraw(Farm.open(path), request)
    :plan => corrector.preview(Farm.open(path))
    :apply(request) => corrector.apply(Farm.open(path), request.assume_closed)
    :totals(period) => corrector.report_totals(Farm.open(path), period.month)
    :report(request) => report(path, request)
    :list => list(Farm.open(path))
    :zone(name) => set_or_print_zone(Farm.open(path), name)
  }
}

fn set_or_print_zone(site: Farm, name: Text?) {
  if name is some(wanted) { site.change_book((edit book) => book.set_zone(wanted)) }
  book = site.book()
  book.check_zone()
  Console.print("The farm's zone is {book.zone_name()}.")
}

fn correct(site: Farm, request: Correct) {
  pairs = known_pairs(site, request.pairs)
  farm_zone = site.book().time_zone()
  span = Span {
    from: request.from.moment_in(farm_zone),
    until: if request.until is some(end) { end.moment_in(farm_zone) } else { none },
  }

  var number = 0
  site.change_book((edit book) => number = book.add(span, pairs, request.note else ""))
  Console.print("Entered correction {number}. Run apply to move the readings.")
}

fn amend(site: Farm, request: Amend) {
  pairs = known_pairs(site, request.pairs)
  site.change_book((edit book) => {
    farm_zone = book.time_zone()
    at = book.position_of(request.number)
    edit correction = book.corrections[at]
    if not pairs.is_empty() { correction.pairs = pairs }
    if request.from is some(start) { correction.span.from = start.moment_in(farm_zone) }
    if request.until is some(end) { correction.span.until = end.moment_in(farm_zone) }
    if request.no_end { correction.span.until = none }
    if request.note is some(note) { correction.note = note }
  })

  Console.print("Amended correction {request.number}. Run apply to move the readings.")
}

fn withdraw(site: Farm, request: Withdraw) {
  numbers = if request.all {
    site.book().corrections.map(correction => correction.number)
  } else {
    Set.of(request.numbers).keys()
  }

  site.change_book((edit book) => book.withdraw(numbers))
  count = numbers.size.with_noun("correction", "corrections")
  Console.print("Withdrew {count}. Run apply to move the readings.")
}

fn report(path: Path, request: Billing) {
  (site, stuck) = Farm.open_for_report(path)
  farm_zone = site.book().time_zone()
  from = request.from.moment_in(farm_zone)
  until = request.until.moment_in(farm_zone)
  periods = Periods.of(from, until, request.unit, farm_zone)
  if stuck is some(exchange) { exchange.check_outside(periods.whole()) }
  corrector.print_report(site, periods, farm_zone)
}

fn known_pairs(site: Farm, rewirings: [Rewiring]) -> List<Pair> {
  pairs = rewirings.map(rewiring => rewiring.pair)
  for pair in pairs {
    site.check_row(pair.sensor)
    site.check_row(pair.row)
  }

  pairs
}

fn list(site: Farm) { Console.print(listing(site.book())) }

fn listing(book: Book) -> Text {
  if book.corrections.is_empty() { return "There are no corrections." }

  farm_zone = book.time_zone()
  var lines: List<List<Text>> = [["number", "from", "until", "sensor=row", "note"]]
  for correction in book.corrections {
    until = correction.span.until.map(end => local_time.format(end, farm_zone)) else "-"
    pairs = correction.pairs.map(pair => "{pair.sensor}={pair.row}").join(" ")
    lines.push([
      "{correction.number}",
      local_time.format(correction.span.from, farm_zone),
      until,
      pairs,
      correction.note,
    ])
  }

  unicode.format_table(lines, []).trim_end()
}
