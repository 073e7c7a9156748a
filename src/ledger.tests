import time
import ./fixtures { entries_of, header }
import ./sheet { Mistake }

fn refusal(row: Str) -> Text {
  _ = entries_of([row]) catch Mistake(mistake) { return "{mistake}".trim_prefix("ledger:2: ") }
  "accepted"
}

test "both sides of a debt belong to one pair" {
  [sale, purchase] = entries_of([
    "DE,US,receivable,2026-12-31,INV-1,USD,100,91.5",
    "us,de,Payable,2027-01-01,inv 1,usd,100,",
  ]) else panic("there are two rows")
  expect sale.pair == Pair { seller: 0, buyer: 1 } and purchase.pair == sale.pair
  expect (sale.gap(), purchase.gap()) == (10_000, -10_000)
  expect "{sale.booked}, {purchase.booked}" == "91.50 EUR, 100.00 USD"
  expect not sale.is_late and purchase.is_late
}

test "references are compared without case, spaces or punctuation" {
  expect reference_key("Inv-2026/ 07") == "inv202607"
  expect reference_key("請求-1") == "請求1"
  expect reference_key("-") == ""
}

test "a row that can't be read exactly is refused" {
  expect refusal("DE,XX,payable,2026-12-01,,EUR,1,") == `"XX" isn't in the list of companies`
  expect refusal("DE,de,payable,2026-12-01,,EUR,1,") == "DE can't be its own sister"
  expect refusal("DE,US,AP,2026-12-01,,EUR,1,") == `the side is "AP", and not receivable or payable`
  expect refusal("DE,US,payable,1/12/26,,EUR,1,") == `"1/12/26" isn't a date such as 2026-12-31`
  expect refusal("DE,US,payable,2026-12-01,,GBP,1,1") == "there's no rate for GBP dated in 2026-12"
  expect refusal("JP,US,payable,2026-12-01,,USD,1,146.8")
    == `"146.8" isn't an amount of JPY such as -123456`
  expect refusal("DE,US,payable,2026-12-01,,USD,1,")
    == "book_amount is blank, but the entry is in USD and the books are in EUR"
}

test "a book amount that no rate could explain is refused" {
  expect refusal("DE,US,payable,2026-12-01,,EUR,100,90")
    == "the amount and the book amount are both in EUR, but differ"
  expect refusal("DE,US,payable,2026-12-01,,USD,{each("-100,90", "100,-90")}")
    == "the amount and the book amount have opposite signs"
  expect refusal("DE,US,payable,2026-12-31,revaluation,USD,0,-3.20") == "accepted"
}

test "entries that are too large to add up are refused" {
  group = Group.read(
    time.YearMonth { year: 2026, month: 12 },
    "EUR",
    Sheet { name: "companies", text: "company,currency\nA,EUR\nB,EUR" },
    Sheet { name: "rates", text: "date,currency,rate\n2026-12-31,XAU,9223372.036854775807" },
  )
  row = "A,B,payable,2026-12-01,,XAU,-922337203685477.58,0"
  expect read(group, [Sheet { name: "ledger", text: "{header}{row}" }]) fails Mistake {
    message: "the entries are worth over 10^20 EUR in all",
    ..,
  }
}

test "the limit is on all the ledgers together, and counts book amounts too" {
  group = Group.read(
    time.YearMonth { year: 2026, month: 12 },
    "EUR",
    Sheet { name: "companies", text: "company,currency\nA,GBP\nB,EUR" },
    Sheet { name: "rates", text: "date,currency,rate\n2026-12-31,GBP,100000" },
  )

  // Each row is worth half of the limit.
  row = each(
    "B,A,payable,2026-12-01,,GBP,500000000000000,0",
    "A,B,payable,2026-12-01,,EUR,0,-500000000000000",
  )
  half = Sheet { name: "half", text: "{header}{row}" }
  cent = Sheet { name: "cent", text: "{header}B,A,payable,2026-12-01,,EUR,0.01," }
  expect read(group, [half, half]).size == 2
  expect read(group, [half, half, cent]) fails Mistake {
    source: Source { file: "cent", line: 2 },
    ..,
  }
}

test "a blank book amount is accepted in a company's own currency, and named in any other" {
  (company, own) = each(("DE", "EUR"), ("US", "USD"), ("JP", "JPY"))
  (code, amount) = (each("EUR", "USD", "JPY"), each(-1, 0, 1))
  answer = refusal("{company},FR,payable,2026-12-01,,{code},{amount},{each("", " ", `""`)}")
  expect if code == own { answer == "accepted" } else { answer.contains("book_amount") }
}
