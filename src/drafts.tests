import ./fixtures { sample_group, short_entries, verdicts_of }

fn shown(drafts: [Draft]) -> List<Text> {
  group = sample_group()
  drafts.map(draft => {
    lines = draft.lines.map(line => {
      "{line.account.name} {group.name(line.sister)} {line.original} {line.booked}"
    })

    "{group.name(draft.company)} {draft.date}: {lines.join(", ")}"
  })
}

fn corrected(rule: Rule, rows: [Str]) -> List<Text> {
  entries = short_entries(rows)
  shown(corrections(sample_group(), findings.list(entries, verdicts_of(entries)), rule))
}

test "the company that doesn't prevail takes a dispute, in its own currency" {
  rows = ["JP>DE 12-01 A 100 USD", "DE<JP 12-01 A 90 USD"]
  expect corrected(:seller, rows)
    == ["DE 2026-12-31: payable JP -10.00 USD -900, suspense JP 10.00 USD 900"]
  expect corrected(each(Rule.buyer, Rule.senior), rows)
    == ["JP 2026-12-31: receivable DE -10.00 USD -1468, suspense DE 10.00 USD 1468"]
}

test "a one-sided entry is copied if its books prevail, and otherwise taken back" {
  rows = ["DE>FR 12-01 A 5 EUR"]
  expect corrected(each(Rule.seller, Rule.senior), rows)
    == ["FR 2026-12-31: payable DE -5.00 EUR -500, suspense DE 5.00 EUR 500"]
  expect corrected(:buyer, rows)
    == ["DE 2026-12-31: receivable FR -5.00 EUR -500, suspense FR 5.00 EUR 500"]
}

test "timing is bridged for one day" {
  expect corrected(:seller, ["DE>FR 12-30 A 5 EUR", "FR<DE 01-03 A 5 EUR"]) == [
    "FR 2026-12-31: payable DE -5.00 EUR -500, in_transit DE 5.00 EUR 500",
    "FR 2027-01-01: payable DE 5.00 EUR 500, in_transit DE -5.00 EUR -500",
  ]
}

test "whoever named the wrong sister moves the entry as it was booked, under any rule" {
  expect corrected(each(Rule.all), ["DE>US 12-01 A 5 EUR", "US<FR 12-01 A 5 EUR 6"])
    == ["US 2026-12-31: payable FR 5.00 EUR 600, payable DE -5.00 EUR -600"]
  expect corrected(each(Rule.all), ["DE>US 12-01 A 5 EUR", "FR<DE 12-01 A 5 EUR"])
    == ["DE 2026-12-31: receivable US -5.00 EUR -500, receivable FR 5.00 EUR 500"]
}

fn revalued(rule: Rule, rows: [Str]) -> List<Text> {
  entries = short_entries(rows)
  mended = corrections(sample_group(), findings.list(entries, verdicts_of(entries)), rule)
  shown(revaluations(sample_group(), entries, mended, passed: Set()))
}

test "each company revalues its own foreign balance, under any rule" {
  expect revalued(each(Rule.all), ["DE>JP 12-01 A 100 USD 95", "JP<DE 12-01 A 100 USD 15000"]) == [
    "DE 2026-12-31: receivable JP 0.00 USD -500, exchange JP 0.00 USD 500",
    "JP 2026-12-31: payable DE 0.00 USD 318, exchange DE 0.00 USD -318",
  ]
}

test "a revaluation covers the corrected balance, and not the disagreement" {
  expect revalued(:buyer, ["DE>US 12-01 A 100 USD 95", "US<DE 12-01 A 90 USD"])
    == ["DE 2026-12-31: receivable US 0.00 USD -500, exchange US 0.00 USD 500"]
  expect revalued(each(Rule.all), ["DE>US 12-31 A 100 USD 90", "US<DE 01-01 A 100 USD"]) == []
}

test "what a settled invoice left behind is cleared" {
  expect revalued(:seller, ["DE>US 12-01 A 100 USD 95", "DE>US 12-20 A -100 USD -91"])
    == ["DE 2026-12-31: receivable US 0.00 USD -400, exchange US 0.00 USD 400"]
}

test "a pair that agrees is left alone, even at an old rate" {
  expect revalued(:seller, ["DE>FR 12-01 A 100 USD 95", "FR<DE 12-01 A 100 USD 95"]) == []
}

test "an entry that was taken back isn't moved, at the cost of the sister that it named" {
  rows = ["DE>US 12-01 A 5 EUR", "DE>US 12-02 A -5 EUR", "FR<DE 12-01 A 5 EUR"]
  expect corrected(:seller, rows)
    == ["FR 2026-12-31: payable DE 5.00 EUR 500, suspense DE -5.00 EUR -500"]
}
