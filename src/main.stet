// The command. Only this module touches files and the terminal.
import cli
import io
import messages
import system
import time
import ./close { Close }
import ./drafts
import ./group { Group }
import ./journal
import ./ledger
import ./matching
import ./money { Amount, Currency }
import ./report
import ./sheet { Sheet }
import ./trail

// Reconciles what the companies of a group say they owe each other at month end.
data Options {
  ledgers: Ledgers,            // entries, with those booked so far in the next month
  month: Month,                // the month to close, such as 2026-12
  companies: cli.File,         // each company and its currency, most senior first
  rates: cli.File,             // what one unit of each currency costs in the group's
  currency: CurrencyCode,      // the group's currency
  prevails: drafts.Rule,       // whose books prevail
  journal: cli.File?,          // also save the draft entries here, as CSV
  matches: cli.File?,          // also save how each entry was matched here, as CSV
  window: matching.Days = 10,  // match by amount alone up to this many days apart
  transit: matching.Days = 0,  // take unmatched entries of this many last days as timing
  batches: Bool,               // also match one entry with the total of a day's unmatched entries
  tolerance: Text?,            // pass over pairs that differ by at most this much
}

Options is cli.Cli {
  ledgers as "LEDGER",
  month as "--month YYYY-MM",
  currency as "--currency CODE",
  prevails as "--prevails",
  window as "--window DAYS",
  transit as "--transit DAYS",
  tolerance as "--tolerance AMOUNT"
}

// No file is saved before it has been looked at, and there's no other way to change one.
claim before io.save(path, _) {
  any refuse_to_replace(file, _, _) returned _ { file.path() == path }
}

claim never uses files except [files.read, io.save]

type Ledgers = List<cli.File> where it.size > 0
type Month = time.YearMonth where it.plus_months(1) is not none, "has no next month"
type CurrencyCode = Text where messages.is_currency_code(it), "has to be a code such as EUR"

fn read_sheet(file: cli.File) -> Sheet { Sheet.decode(file.text(), io.read(file.path())) }

// A ledger that's read twice would double its balances, and an output mustn't replace an input.
fn refuse_repeated_files(options: Options) {
  var files = options.ledgers + [options.companies, options.rates]
  if options.journal is some(file) { files.push(file) }
  if options.matches is some(file) { files.push(file) }
  var seen = Set<(Int, Int)>()
  for file in files {
    stat = io.stat(file.path()) else continue
    if not seen.add((stat.device, stat.inode)) {
      fail Refusal { message: "{file.text()} is given twice" }
    }
  }
}

// These are added to, and never replaced, even if the shell has sent them to a file.
const standard_streams: List<Text> = ["/dev/stdout", "/dev/stderr", "/dev/fd/1", "/dev/fd/2"]

// If an output's name is left out, the next argument is taken for it, and that may be a ledger.
fn refuse_to_replace(file: cli.File, option: Str, heading: [Text]) {
  stat = io.stat(file.path()) else return
  if stat.kind != :file or stat.size == 0 or standard_streams.has(file.text()) { return }
  header = heading.join(",")
  var reader = io.reader(file.path())
  longest = "\u{feff}{header}\r\n".size
  first_line = reader.read_line(longest) catch io.Error { reason: :too_large, .. } { none }
  if first_line != some(header.into_bytes()) {
    fail Refusal {
      message: "{file.text()} isn't a file that {option} saved, so it won't be replaced",
    }
  }
}

fn read_tolerance(text: Str, currency: Currency) -> Amount {
  if currency.read(text) is some(limit) and limit.amount >= 0 { return limit.amount }
  fail Refusal {
    message: "--tolerance: \"{text}\" isn't an amount of {currency.code} that's 0 or more, such as "
      + currency.digits(500),
  }
}

type Refusal { message: Text }

// Returns 0 if there's nothing to adjust, and 1 if there is.
fn run(options: Options) -> u8 {
  refuse_repeated_files(options)
  companies = read_sheet(options.companies)
  group = Group.read(options.month, options.currency, companies, read_sheet(options.rates))
  tolerance = options.tolerance.map(text => read_tolerance(text, group.currency))
  entries = ledger.read(group, options.ledgers.map(file => read_sheet(file)))
  search = matching.Options {
    window: options.window,
    transit: options.transit,
    batches: options.batches,
  }

  close = Close(group, entries, options.prevails, search, tolerance)
  if options.journal is some(file) { refuse_to_replace(file, "--journal", journal.heading) }
  if options.matches is some(file) { refuse_to_replace(file, "--matches", trail.heading) }
  if options.journal is some(file) {
    io.save(file.path(), journal.csv_text(close.group, close.drafts))
  }

  if options.matches is some(file) {
    refuse_repeated_files(options)  // Two names for a new file can't be compared until it exists.
    io.save(file.path(), trail.csv_text(close))
  }

  io.with_stdout(print => print(report.text(close)))
  if close.drafts.is_empty() { 0 } else { 1 }
}

fn main() -> u8 {
  options = cli.read<Options>("sistermatch") catch e { return cli.report(e) }
  run(options) catch failure {
    message = match failure {
      sheet.Mistake(mistake) => "{mistake}"
      io.Error(reason) => "{reason.unquoted()}"
      Refusal(refusal) => refusal.message
    }

    io.report(2, "sistermatch: {system.unquoted_line(message)}")
  }
}
