// The single disagreements behind the grid, in their original currencies.
import ./grid
import ./ledger { Entry, Pair }
import ./matching { Basis, Cause, Verdict }
import ./money { Amount, Currency, Money }

// What one match adds to one cause, for one pair and in one currency.
pub data Finding {
  pair: Pair,
  cause: Cause,
  gap: Money,  // Receivable minus payable. It's never 0.
  match_id: Size,
  basis: Basis,
  entries: List<Entry>,  // All of the match, in any pair.
}

data Place { pair: Pair, cause: Cause, currency: Currency, match_id: Size }

// One pair's month-end receivable minus payable, in one original currency.
pub spec fn ledger_gap(entries: [Entry], pair: Pair, currency: Currency) -> Int {
  entries.sum(entry => {
    if entry.pair != pair or entry.original.currency != currency or entry.is_late { return 0 }
    if entry.side == :receivable { entry.original.amount } else { -entry.original.amount }
  })
}

pub spec fn listed_gap(findings: [Finding], pair: Pair, currency: Currency) -> Int {
  findings.sum(each => {
    if each.pair == pair and each.gap.currency == currency { each.gap.amount } else { 0 }
  })
}

spec fn placed_gap(gaps: [MapEntry<Place, Amount>], pair: Pair, currency: Currency) -> Int {
  gaps.sum(gap => if gap.key.pair == pair and gap.key.currency == currency { gap.value } else { 0 })
}

// Returns the findings by pair, then by cause, and then in the order of the ledgers.
pub fn list(entries: [Entry], verdicts: [Verdict]) -> List<Finding> {
  require verdicts.size == entries.size

  // Every unit that two companies disagree on is listed, in its own currency.
  claim every pair: Pair {
    every currency: Currency {
      listed_gap(result, pair, currency) == ledger_gap(entries, pair, currency)
    }
  }

  members = members_by_match(verdicts)
  var findings = List<Finding>()
  gaps = add_up_shares(entries, verdicts).entry_list()
  for done, gap in gaps {
    invariant every pair: Pair {
      every currency: Currency {
        listed_gap(findings, pair, currency) == placed_gap(gaps[..done], pair, currency)
      }
    }

    if gap.value == 0 { continue }
    Place { pair, cause, currency, match_id } = gap.key
    findings.push(Finding {
      pair,
      cause,
      gap: Money { amount: gap.value, currency },
      match_id,
      basis: verdicts[match_id].basis,
      entries: members[match_id].map(at => entries[at]),
    })
  }

  findings.sorted_by(finding => (finding.pair, Int(finding.cause)))
}

fn add_up_shares(entries: [Entry], verdicts: [Verdict]) -> Map<Place, Amount> {
  require verdicts.size == entries.size

  claim every pair: Pair {
    every currency: Currency {
      placed_gap(result.entry_list(), pair, currency) == ledger_gap(entries, pair, currency)
    }
  }

  var gaps = Map<Place, Amount>()
  for at, entry in entries { add_shares(edit gaps, entry, verdicts[at]) }
  gaps
}

fn add_shares(edit gaps: Map<Place, Amount>, entry: Entry, verdict: Verdict) {
  claim every pair: Pair {
    every currency: Currency {
      placed_gap(gaps.entry_list(), pair, currency)
        == placed_gap((old gaps).entry_list(), pair, currency) + ledger_gap([entry], pair, currency)
    }
  }

  spec var added = 0
  for done, cause in Cause.all {
    invariant added == Cause.all[..done].sum(each => grid.share(entry, verdict, each))
    invariant every pair: Pair {
      every currency: Currency {
        placed_gap(gaps.entry_list(), pair, currency)
          == placed_gap((old gaps).entry_list(), pair, currency)
            + if pair == entry.pair and currency == entry.original.currency { added } else { 0 }
      }
    }

    share = grid.share(entry, verdict, cause)
    spec added += share
    if share == 0 { continue }
    place = Place {
      pair: entry.pair,
      cause,
      currency: entry.original.currency,
      match_id: verdict.match_id,
    }

    gaps.get_or_insert(place, 0) += share
  }
}

fn members_by_match(verdicts: [Verdict]) -> Map<Size, List<Size>> {
  var members = Map<Size, List<Size>>()
  for at, verdict in verdicts { members.get_or_insert(verdict.match_id, []).push(at) }
  members
}

// Returns the entry that names the wrong sister, and then the one that shows who the right one is.
pub fn Finding.mix_up(self) -> (Entry, Entry) {
  require @cause == :wrong_sister

  [a, b] = @entries else panic("a mix-up is always between two entries")
  if matching.names_wrong_sister(a, b) { (a, b) } else { (b, a) }
}
