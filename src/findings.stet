// The single disagreements behind the grid, in their original currencies.
import ./grid
import ./ledger { Entry, Pair }
import ./matching { Basis, Cause, Verdict, is_mix_up }
import ./money { Amount, Currency, Money }

part proofs/mix_ups

// What one match adds to one cause, for one pair and in one currency.
pub data Finding {
  pair: Pair,
  cause: Cause,
  gap: Money,  // Receivable minus payable. It's never 0.
  match_id: Size,
  basis: Basis,
  entries: List<Entry>,  // All of the match, in any pair.
}

data Place { pair: Pair, cause: Cause, currency: Currency, match_id: Size }

spec fn signed(entry: Entry) -> Int {
  if entry.side == :receivable { entry.original.amount } else { -entry.original.amount }
}

// One pair's month-end receivable minus payable, in one original currency.
pub spec fn ledger_gap(entries: [Entry], pair: Pair, currency: Currency) -> Int {
  entries.sum(entry => {
    if entry.pair != pair or entry.original.currency != currency or entry.is_late { return 0 }
    signed(entry)
  })
}

pub spec fn listed_gap(findings: [Finding], pair: Pair, currency: Currency) -> Int {
  findings.sum(each => {
    if each.pair == pair and each.gap.currency == currency { each.gap.amount } else { 0 }
  })
}

spec fn placed_gap(gaps: [MapEntry<Place, Amount>], pair: Pair, currency: Currency) -> Int {
  gaps.sum(gap => if gap.key.pair == pair and gap.key.currency == currency { gap.value } else { 0 })
}

// Whether a finding is what one of a mix-up's two entries adds to its own pair.
pub spec fn is_half_of(finding: Finding, wrong: Entry, right: Entry) -> Bool {
  own = if finding.pair == wrong.pair { wrong } else { right }
  is_mix_up(wrong, right)
    and (finding.entries == [wrong, right] or finding.entries == [right, wrong])
    and finding.pair == own.pair
    and finding.gap.currency == own.original.currency
    and finding.gap.amount == signed(own)
}

// The pair in which both entries of a mix-up belong.
pub spec fn right_pair(finding: Finding) -> Pair {
  [a, b] = finding.entries else return finding.pair
  if is_mix_up(a, b) { b.pair } else { a.pair }
}

// What mix-ups would add to a pair's gap, if all their entries were in the right pairs.
pub spec fn moved_gap(findings: [Finding], pair: Pair, currency: Currency) -> Int {
  findings.sum(each => {
    is_moved_here = each.cause == :wrong_sister and right_pair(each) == pair
    if is_moved_here and each.gap.currency == currency { each.gap.amount } else { 0 }
  })
}

// Whether each wrong sister's finding comes from two of these entries, and is canceled by another.
pub spec fn are_mix_ups_whole(findings: [Finding], entries: [Entry]) -> Bool {
  (every finding in findings {
    if finding.cause == :wrong_sister {
      any wrong in entries {
        any right in entries { is_half_of(finding, wrong, right) }
      }
    }
  })
    and every pair: Pair {
      every currency: Currency { moved_gap(findings, pair, currency) == 0 }
    }
}

// Returns the findings by pair, then by cause, and then in the order of the ledgers.
pub fn list(entries: [Entry], verdicts: [Verdict]) -> List<Finding> {
  require verdicts.size == entries.size

  claim if matching.are_mix_ups_paired(entries, verdicts) { are_mix_ups_whole(result, entries) }
  claim every finding in result {
    any entry in entries { entry.pair == finding.pair }
  }

  // Every unit that two companies disagree on is listed, in its own currency.
  claim every pair: Pair {
    every currency: Currency {
      listed_gap(result, pair, currency) == ledger_gap(entries, pair, currency)
    }
  }

  spec is_paired = matching.are_mix_ups_paired(entries, verdicts)
  members = members_by_match(verdicts)
  var findings = List<Finding>()
  gaps = add_up_shares(entries, verdicts).entry_list()
  for done, gap in gaps {
    invariant every pair: Pair {
      every currency: Currency {
        listed_gap(findings, pair, currency) == placed_gap(gaps[..done], pair, currency)
      }
    }

    invariant if is_paired {
      every finding in findings {
        if finding.cause == :wrong_sister {
          any wrong in entries {
            any right in entries { is_half_of(finding, wrong, right) }
          }
        }
      }
    }

    invariant if is_paired {
      every pair: Pair {
        every currency: Currency {
          moved_gap(findings, pair, currency)
            == moved_shares(gaps[..done], entries, verdicts, pair, currency)
        }
      }
    }

    if gap.value == 0 { continue }
    Place { pair, cause, currency, match_id } = gap.key
    findings.push(Finding {
      pair,
      cause,
      gap: Money { amount: gap.value, currency },
      match_id,
      basis: verdicts[match_id].basis,
      entries: members[match_id].map(at => entries[at]),
    })

    spec right = partner_of(verdicts, match_id)
    prove if is_paired and cause == :wrong_sister {
      is_half_of(findings[findings.size - 1], entries[match_id], entries[right])
    } by {
      prove is_entry_share(gap.key, gap.value, entries, verdicts, entries.size)
      prove matching.is_mix_up_match(entries, verdicts, match_id, right)
      two_members(members[match_id], match_id, right)
      prove members[match_id] == [min(match_id, right), max(match_id, right)]
    }
  }

  findings.sorted_by(finding => (finding.pair, Int(finding.cause)))
}

fn add_up_shares(entries: [Entry], verdicts: [Verdict]) -> Map<Place, Amount> {
  require verdicts.size == entries.size

  claim every place, _ in result {
    any entry in entries { entry.pair == place.pair }
  }

  claim every pair: Pair {
    every currency: Currency {
      placed_gap(result.entry_list(), pair, currency) == ledger_gap(entries, pair, currency)
    }
  }

  claim if matching.are_mix_ups_paired(entries, verdicts) {
    every place, gap in result { is_entry_share(place, gap, entries, verdicts, entries.size) }
  }

  claim if matching.are_mix_ups_paired(entries, verdicts) {
    every pair: Pair {
      every currency: Currency {
        moved_shares(result.entry_list(), entries, verdicts, pair, currency) == 0
      }
    }
  }

  var gaps = Map<Place, Amount>()
  for at in 0..entries.size {
    invariant if matching.are_mix_ups_paired(entries, verdicts) {
      every place, gap in gaps { is_entry_share(place, gap, entries, verdicts, at) }
    }

    invariant every pair: Pair {
      every currency: Currency {
        moved_shares(gaps.entry_list(), entries, verdicts, pair, currency)
          == range_list(0, at).sum(each => moved_share(entries, verdicts, each, pair, currency))
      }
    }

    add_shares(edit gaps, entries, verdicts, at)
  }

  proof mix_ups_cancel(entries, verdicts)
  gaps
}

fn add_shares(edit gaps: Map<Place, Amount>, entries: [Entry], verdicts: [Verdict], at: Size) {
  require at < entries.size, verdicts.size == entries.size

  claim every place, _ in gaps { (old gaps).has(place) or place.pair == entries[at].pair }
  claim every place, gap in gaps {
    if place.cause == :wrong_sister {
      if is_place_of(place, entries[at], verdicts[at]) {
        gap == ((old gaps).get(place) else 0) + signed(entries[at])
      } else {
        (old gaps).get(place) == gap
      }
    }
  }

  claim every pair: Pair {
    every currency: Currency {
      moved_shares(gaps.entry_list(), entries, verdicts, pair, currency)
        == moved_shares((old gaps).entry_list(), entries, verdicts, pair, currency)
          + moved_share(entries, verdicts, at, pair, currency)
    }
  }

  claim every pair: Pair {
    every currency: Currency {
      placed_gap(gaps.entry_list(), pair, currency)
        == placed_gap((old gaps).entry_list(), pair, currency)
          + ledger_gap(entries[at..=at], pair, currency)
    }
  }

  entry = entries[at]
  verdict = verdicts[at]
  spec var added = 0
  for done, cause in Cause.all {
    invariant every pair: Pair {
      every currency: Currency {
        moved_shares(gaps.entry_list(), entries, verdicts, pair, currency)
          == moved_shares((old gaps).entry_list(), entries, verdicts, pair, currency)
            + if done > 1 { moved_share(entries, verdicts, at, pair, currency) } else { 0 }
      }
    }

    invariant every pair: Pair {
      every currency: Currency {
        placed_gap(gaps.entry_list(), pair, currency)
          == placed_gap((old gaps).entry_list(), pair, currency)
            + if pair == entry.pair and currency == entry.original.currency { added } else { 0 }
      }
    }

    share = grid.share(entry, verdict, cause)
    spec added += share
    if share == 0 { continue }
    place = Place {
      pair: entry.pair,
      cause,
      currency: entry.original.currency,
      match_id: verdict.match_id,
    }

    gaps.get_or_insert(place, 0) += share
  }
}

fn members_by_match(verdicts: [Verdict]) -> Map<Size, List<Size>> {
  claim are_members(result, verdicts)

  var members = Map<Size, List<Size>>()
  for at, verdict in verdicts {
    invariant are_members(members, verdicts[..at])

    members.get_or_insert(verdict.match_id, []).push(at)
  }

  members
}

// Returns the entry that names the wrong sister, and then the one that shows who the right one is.
// If that's a batch, it's the entry that has the batch's reference.
pub fn Finding.mix_up(self) -> (Entry, Entry) {
  require @cause == :wrong_sister

  claim if @entries is [a, b] and is_mix_up(a, b) { result == (a, b) }
  claim if @entries is [a, b] and is_mix_up(b, a) { result == (b, a) }

  sold = ledger.first_with_reference(@entries.filter(entry => entry.side == :receivable))
  bought = ledger.first_with_reference(@entries.filter(entry => entry.side == :payable))
  if matching.names_wrong_sister(sold, bought) { (sold, bought) } else { (bought, sold) }
}
