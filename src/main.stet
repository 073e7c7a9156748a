// The command. Only this module touches files and the terminal.
import cli
import io
import messages
import system
import time
import ./close { Close }
import ./group { Group }
import ./ledger
import ./matching
import ./report
import ./sheet { Sheet }

// Reconciles what the companies of a group say they owe each other at month end.
data Options {
  ledgers: Ledgers,            // entries, with those booked so far in the next month
  month: time.YearMonth,       // the month to close, such as 2026-12
  companies: cli.File,         // each company and its currency
  rates: cli.File,             // what one unit of each currency costs in the group's
  currency: CurrencyCode,      // the group's currency
  window: matching.Days = 10,  // match by amount alone up to this many days apart
  transit: matching.Days = 0,  // take unmatched entries of this many last days as timing
}

Options is cli.Cli {
  ledgers as "LEDGER",
  month as "--month YYYY-MM",
  currency as "--currency CODE",
  window as "--window DAYS",
  transit as "--transit DAYS"
}

type Ledgers = List<cli.File> where it.size > 0
type CurrencyCode = Text where messages.is_currency_code(it), "has to be a code such as EUR"

fn read_sheet(file: cli.File) -> Sheet {
  Sheet { name: file.text(), text: io.read_text(file.path()) }
}

fn read_ledgers(files: [cli.File]) -> List<Sheet> {
  for at, file in files {
    if files[..at].any(earlier => io.is_same_file(earlier.path(), file.path())) {
      fail Refusal { message: "{file.text()} is given twice" }
    }
  }

  files.map(file => read_sheet(file))
}

type Refusal { message: Text }

fn run(options: Options) -> u8 {
  companies = read_sheet(options.companies)
  group = Group.read(options.month, options.currency, companies, read_sheet(options.rates))
  entries = ledger.read(group, read_ledgers(options.ledgers))
  close =
    Close(group, entries, matching.Options { window: options.window, transit: options.transit })
  io.with_stdout(print => print(report.text(close)))
  if close.disagreements.is_empty() { 0 } else { 1 }
}

fn main() -> u8 {
  options = cli.read<Options>("sistermatch") catch e { return cli.report(e) }
  run(options) catch failure {
    message = match failure {
      sheet.Mistake(mistake) => "{mistake}"
      io.Error(reason) => "{reason.unquoted()}"
      Refusal(refusal) => refusal.message
    }

    io.report(2, "sistermatch: {system.unquoted_line(message)}")
  }
}
