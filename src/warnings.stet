// Signs that the input is incomplete or wrong, though each row of it can be read.
import time
import ./group { CompanyId, Group }
import ./ledger { Entry }

const max_drift_percent = 10
const max_rate_age_days = 7

pub fn list(group: Group, entries: [Entry]) -> List<Text> {
  missing_ledgers(group, entries)
    + odd_rates(group, entries)
    + far_dates(group, entries)
    + early_rates(group, entries)
}

// A ledger that was left off the command line makes everything that names it look one-sided.
fn missing_ledgers(group: Group, entries: [Entry]) -> List<Text> {
  var keepers = Set<CompanyId>(), named = Set<CompanyId>()
  for entry in entries {
    if entry.is_late { continue }
    keepers.add(entry.company())
    named.add(entry.sister())
  }

  named.difference(keepers).map(company => {
    "{group.name(company)} has no entries up to month end, though others name it. "
      + "Is its ledger missing?"
  })
}

// A mistyped book amount, or a rate that's quoted the wrong way up, would pass for exchange.
fn odd_rates(group: Group, entries: [Entry]) -> List<Text> {
  entries
    .filter(entry => not entry.is_late and has_odd_rate(entry))
    .group_by(entry => (entry.company(), entry.original.currency))
    .map(((company, currency), odd) => {
      count = odd.size.with_noun("entry", "entries")
      "{group.name(company)} booked {count} in {currency.code} over {max_drift_percent}% from the "
        + "closing rate, first at {odd[0].source}. Check the book amounts and the rate."
    })
}

fn has_odd_rate(entry: Entry) -> Bool {
  expected = entry.booked.currency.nearest(entry.original.worth())
  entry.original.amount != 0
    and (entry.booked.amount - expected).abs() > max(expected.abs() * max_drift_percent / 100, 1)
}

// A mistyped year would pass for timing.
fn far_dates(group: Group, entries: [Entry]) -> List<Text> {
  entries
    .filter(entry => group.month.months_until(entry.date.year_month()) > 1)
    .sorted_by(entry => entry.company())
    .group_by(entry => entry.company())
    .map((company, far) => {
      count = far.size.with_noun("entry", "entries")
      "{group.name(company)} has {count} dated after next month, first at {far[0].source}. "
        + "Check the dates."
    })
}

// If the rate for month end is left out, an earlier one is taken for the closing rate.
fn early_rates(group: Group, entries: [Entry]) -> List<Text> {
  var used = Set.of(group.companies.map(company => company.currency.code[..]))
  for entry in entries { used.add(entry.original.currency.code) }
  used.keys().sorted().filter_map(code => {
    date = try group.rate_date(code)
    if time.days_between(date, group.month.last_day()) <= max_rate_age_days { return none }
    "The closing rate of {code} is dated {date}, over {max_rate_age_days} days before month end."
  })
}
