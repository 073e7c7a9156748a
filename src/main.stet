// The command. Only this module and outputs.stet touch files and the terminal.
import cli
import io
import messages
import system
import time
import ./close { Close }
import ./drafts
import ./group { Group }
import ./ledger
import ./matching
import ./money { Amount, Currency }
import ./outputs { NamedFiles, Output }
import ./report
import ./sheet { Sheet }

// Reconciles what the companies of a group say they owe each other at month end.
data Options {
  ledgers: Ledgers,            // entries, with those booked so far in the next month
  month: Month,                // the month to close, such as 2026-12
  companies: cli.File,         // each company and its currency, most senior first
  rates: cli.File,             // what one unit of each currency costs in the group's
  currency: CurrencyCode,      // the group's currency
  prevails: drafts.Rule,       // whose books prevail
  journal: cli.File?,          // also save the draft entries here, as CSV
  matches: cli.File?,          // also save how each entry was matched here, as CSV
  window: matching.Days = 10,  // match by amount alone up to this many days apart
  transit: matching.Days = 0,  // take unmatched entries of this many last days as timing
  batches: Bool,               // also match one entry with the total of a day's unmatched entries
  tolerance: Text?,            // pass over pairs that differ by at most this much
}

Options is cli.Cli {
  ledgers as "LEDGER",
  month as "--month YYYY-MM",
  currency as "--currency CODE",
  prevails as "--prevails",
  window as "--window DAYS",
  transit as "--transit DAYS",
  tolerance as "--tolerance AMOUNT"
}

// No file is saved before it has been looked at, and there's no other way to change one.
claim before io.save(path, _) {
  any outputs.refuse_to_replace(file, _, _) returned _ { file.path() == path }
}

claim never uses files except [files.read, io.save]

type Ledgers = List<cli.File> where it.size > 0
type Month = time.YearMonth where it.plus_months(1) is not none, "has no next month"
type CurrencyCode = Text where messages.is_currency_code(it), "has to be a code such as EUR"

fn Options.named_files(self) -> NamedFiles {
  var to_save = List<Output>()
  if @journal is some(file) { to_save.push(Output { kind: :journal, file }) }
  if @matches is some(file) { to_save.push(Output { kind: :matches, file }) }
  NamedFiles { inputs: @ledgers + [@companies, @rates], outputs: to_save }
}

fn read_sheet(file: cli.File) -> Sheet { Sheet.decode(file.text(), io.read(file.path())) }

type BadTolerance { message: Text }

fn read_tolerance(text: Str, currency: Currency) -> Amount {
  if currency.read(text) is some(limit) and limit.amount >= 0 { return limit.amount }
  fail BadTolerance {
    message: "--tolerance: \"{text}\" isn't an amount of {currency.code} that's 0 or more, such as "
      + currency.digits(500),
  }
}

// Returns 0 if there's nothing to adjust, and 1 if there is.
fn run(options: Options) -> u8 {
  named = options.named_files()
  named.refuse_repeats()
  companies = read_sheet(options.companies)
  group = Group.read(options.month, options.currency, companies, read_sheet(options.rates))
  tolerance = options.tolerance.map(text => read_tolerance(text, group.currency))
  entries = ledger.read(group, options.ledgers.map(file => read_sheet(file)))
  search = matching.Options {
    window: options.window,
    transit: options.transit,
    batches: options.batches,
  }

  close = Close(group, entries, options.prevails, search, tolerance)
  named.save_outputs(close)
  io.with_stdout(print => print(report.text(close)))
  if close.drafts.is_empty() { 0 } else { 1 }
}

fn main() -> u8 {
  options = cli.read<Options>("sistermatch") catch e { return cli.report(e) }
  run(options) catch failure {
    message = match failure {
      sheet.Mistake(mistake) => "{mistake}"
      io.Error(reason) => "{reason.unquoted()}"
      outputs.Refusal(refusal) => refusal.message
      BadTolerance(bad) => bad.message
    }

    io.report(2, "sistermatch: {system.unquoted_line(message)}")
  }
}
