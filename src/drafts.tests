import ./fixtures { sample_group, short_entries, verdicts_of }

fn shown(drafts: [Draft]) -> List<Text> {
  group = sample_group()
  drafts.map(draft => {
    lines = draft.lines.map(line => {
      "{line.account.name} {group.name(line.sister)} {line.original} {line.booked}"
    })

    "{group.name(draft.company)} {draft.date}: {lines.join(", ")}"
  })
}

fn corrected(rule: Rule, rows: [Str]) -> List<Text> {
  entries = short_entries(rows)
  shown(corrections(sample_group(), findings.list(entries, verdicts_of(entries)), rule))
}

test "the company that doesn't prevail takes a dispute, in its own currency" {
  rows = ["JP>DE 12-01 A 100 USD", "DE<JP 12-01 A 90 USD"]
  expect corrected(:seller, rows)
    == ["DE 2026-12-31: payable JP -10.00 USD -900, suspense JP 10.00 USD 900"]
  expect corrected(each(Rule.buyer, Rule.senior), rows)
    == ["JP 2026-12-31: receivable DE -10.00 USD -1468, suspense DE 10.00 USD 1468"]
}

test "a one-sided entry is copied if its books prevail, and otherwise taken back" {
  rows = ["DE>FR 12-01 A 5 EUR"]
  expect corrected(each(Rule.seller, Rule.senior), rows)
    == ["FR 2026-12-31: payable DE -5.00 EUR -500, suspense DE 5.00 EUR 500"]
  expect corrected(:buyer, rows)
    == ["DE 2026-12-31: receivable FR -5.00 EUR -500, suspense FR 5.00 EUR 500"]
}

test "timing is bridged for one day" {
  expect corrected(:seller, ["DE>FR 12-30 A 5 EUR", "FR<DE 01-03 A 5 EUR"]) == [
    "FR 2026-12-31: payable DE -5.00 EUR -500, in_transit DE 5.00 EUR 500",
    "FR 2027-01-01: payable DE 5.00 EUR 500, in_transit DE -5.00 EUR -500",
  ]
}

test "whoever named the wrong sister moves the entry as it was booked, under any rule" {
  expect corrected(each(Rule.all), ["DE>US 12-01 A 5 EUR", "US<FR 12-01 A 5 EUR 6"])
    == ["US 2026-12-31: payable FR 5.00 EUR 600, payable DE -5.00 EUR -600"]
  expect corrected(each(Rule.all), ["DE>US 12-01 A 5 EUR", "FR<DE 12-01 A 5 EUR"])
    == ["DE 2026-12-31: receivable US -5.00 EUR -500, receivable FR 5.00 EUR 500"]
}
