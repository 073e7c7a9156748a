// A small group that the tests share. It closes December 2026 in euros.
import time
import ./group { Group }
import ./ledger { Entry }
import ./sheet { Sheet }

pub const companies = "company,currency\nDE,EUR\nUS,USD\nJP,JPY\nFR,EUR\n"
pub const rates = "date,currency,rate\n2026-12-31,USD,0.9\n2026-12-31,JPY,0.00613\n"
pub const header = "company,sister,side,date,reference,currency,amount,book_amount\n"

pub fn sample_group() -> Group {
  Group.read(
    time.YearMonth { year: 2026, month: 12 },
    "EUR",
    Sheet { name: "companies", text: companies },
    Sheet { name: "rates", text: rates },
  )
}

// Reads rows that have the header's columns.
pub fn entries_of(rows: [Str]) -> List<Entry> {
  ledger.read(sample_group(), [Sheet { name: "ledger", text: "{header}{rows.join("\n")}" }])
}
