// One month-end reconciliation, from the entries to all that's reported.
import ./grid
import ./group { Group }
import ./ledger { Entry, Pair }
import ./matching

pub data Close {
  group: Group,
  entries: List<Entry>,
  pair_count: Size,
  disagreements: List<Disagreement>,  // In the order of the list of companies.
}

pub data Disagreement { pair: Pair, row: grid.Row }

pub fn Close.new(take group: Group, take entries: List<Entry>, options: matching.Options) -> Close {
  verdicts = matching.pair_up(entries, group.month.last_day(), options)
  totals = grid.add_up(entries, verdicts)
  var disagreements = List<Disagreement>()
  for pair in totals.keys().sorted() {
    row = totals[pair].rounded(group.currency)
    if not row.is_clear() { disagreements.push(Disagreement { pair, row }) }
  }

  Close { group, entries, pair_count: totals.size, disagreements }
}
