// A small group that the tests share. It closes in euros, and in December 2026 by default.
import time
import ./group { Group }
import ./ledger { Entry }
import ./matching
import ./sheet { Sheet }

pub const companies = "company,currency\nDE,EUR\nUS,USD\nJP,JPY\nFR,EUR\n"
pub const rates = "date,currency,rate\n2026-12-31,USD,0.9\n2026-12-31,JPY,0.00613\n"
pub const header = "company,sister,side,date,reference,currency,amount,book_amount\n"

pub const december = time.YearMonth { year: 2026, month: 12 }
pub const january = time.YearMonth { year: 2027, month: 1 }

pub fn sample_group(month: time.YearMonth = december) -> Group {
  Group.read(
    month,
    "EUR",
    Sheet { name: "companies", text: companies },
    Sheet { name: "rates", text: rates.replace("2026-12", "{month}") },
  )
}

// Reads rows that have the header's columns.
pub fn entries_of(rows: [Str], month: time.YearMonth = december) -> List<Entry> {
  ledger.read(sample_group(month), [Sheet { name: "ledger", text: "{header}{rows.join("\n")}" }])
}

// Expands a short row such as "DE>US 12-30 INV1 100 USD", where > is a receivable and < a payable,
// and a reference of - is blank. A foreign amount is booked as 0, unless a sixth word gives it.
pub fn row(short: Str) -> Text {
  [companies_and_side, day, reference, amount, code, ..] = short.words().list() else panic("short")
  company = companies_and_side[..2]
  sister = companies_and_side[3..]
  side = if companies_and_side.has('>') { "receivable" } else { "payable" }
  year = if day.starts_with("01") { 2027 } else { 2026 }
  booked = short.words().get(5) else if companies.contains("{company},{code}") { "" } else { "0" }
  "{company},{sister},{side},{year}-{day},{reference.trim_prefix("-")},{code},{amount},{booked}"
}

pub fn short_entries(rows: [Str]) -> List<Entry> {
  expanded = rows.map(short => row(short))
  entries_of(expanded.map(text => text[..]))
}

pub fn verdicts_of(entries: [Entry]) -> List<matching.Verdict> {
  month_end = sample_group().month.last_day()
  matching.pair_up(entries, month_end, matching.Options { window: 10, transit: 0 })
}
