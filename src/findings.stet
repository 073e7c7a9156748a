// The single disagreements behind the grid, in their original currencies.
import ./grid
import ./ledger { Entry, Pair }
import ./matching { Basis, Cause, Verdict, is_beside, is_mix_up, signed }
import ./money { Amount, Currency, Money }

part proofs/mix_ups

// What one match adds to one cause, for one pair and in one currency. The report and README.md call
// it a disagreement.
pub data Finding {
  pair: Pair,
  cause: Cause,
  gap: Money,  // Receivable minus payable. It's never 0.
  match_id: Size,
  basis: Basis,
  entries: List<Entry>,  // All of the match, in any pair.
}

data Place { pair: Pair, cause: Cause, currency: Currency, match_id: Size }

// One pair's month-end receivable minus payable, in one original currency.
pub spec fn ledger_gap(entries: [Entry], pair: Pair, currency: Currency) -> Int {
  entries.sum(entry => {
    if entry.pair != pair or entry.original.currency != currency or entry.is_late { return 0 }
    signed(entry)
  })
}

pub spec fn listed_gap(findings: [Finding], pair: Pair, currency: Currency) -> Int {
  findings.sum(each => {
    if each.pair == pair and each.gap.currency == currency { each.gap.amount } else { 0 }
  })
}

spec fn placed_gap(gaps: [MapEntry<Place, Amount>], pair: Pair, currency: Currency) -> Int {
  gaps.sum(gap => if gap.key.pair == pair and gap.key.currency == currency { gap.value } else { 0 })
}

// Whether a finding is what one of a mix-up's two halves adds to its own pair.
pub spec fn is_half_of(finding: Finding, wrong: Entry, right: Entry) -> Bool {
  is_mix_up(wrong, right)
    and finding.entries.has(wrong)
    and finding.entries.has(right)
    and (every entry in finding.entries { entry == wrong or is_beside(entry, right) })
    and (finding.pair == wrong.pair or finding.pair == right.pair)
    and finding.gap.currency == wrong.original.currency
    and finding.gap.amount
      == if finding.pair == wrong.pair { signed(wrong) } else { -signed(wrong) }
}

// The pair in which all entries of a mix-up belong.
pub spec fn right_pair(finding: Finding) -> Pair {
  a = finding.entries.first() else return finding.pair
  b = finding.entries.first_where(entry => entry.side != a.side) else return finding.pair
  if is_mix_up(a, b) { b.pair } else { a.pair }
}

// What mix-ups would add to a pair's gap, if all their entries were in the right pairs.
pub spec fn moved_gap(findings: [Finding], pair: Pair, currency: Currency) -> Int {
  findings.sum(each => {
    is_moved_here = each.cause == :wrong_sister and right_pair(each) == pair
    if is_moved_here and each.gap.currency == currency { each.gap.amount } else { 0 }
  })
}

// Whether a wrong sister's finding comes from a mix-up among these entries.
pub spec fn is_from_mix_up(finding: Finding, entries: [Entry], verdicts: [Verdict]) -> Bool {
  finding.cause != :wrong_sister or any right in 0..entries.size {
    matching.is_whole_mix_up_at_end(entries, verdicts, finding.match_id, right)
      and is_half_of(finding, entries[finding.match_id], entries[right])
  }
}

// Whether each wrong sister's finding is half of a mix-up, and is canceled by another.
pub spec fn do_mix_up_findings_cancel(findings: [Finding]) -> Bool {
  (every finding in findings {
    finding.cause != :wrong_sister or is_half_of_a_mix_up(finding)
  })
    and every pair: Pair {
      every currency: Currency { moved_gap(findings, pair, currency) == 0 }
    }
}

pub spec fn is_half_of_a_mix_up(finding: Finding) -> Bool {
  any wrong in finding.entries {
    any right in finding.entries { is_half_of(finding, wrong, right) }
  }
}

// Returns the findings by pair, then by cause, and then in the order of the ledgers.
pub fn list(entries: [Entry], verdicts: [Verdict]) -> List<Finding> {
  require verdicts.size == entries.size

  claim if matching.are_mix_ups_whole_at_end(entries, verdicts) {
    do_mix_up_findings_cancel(result)
      and every finding in result { is_from_mix_up(finding, entries, verdicts) }
  }

  // A mix-up is listed under the pair to which its entry is moved, too.
  claim if matching.are_mix_ups_whole_at_end(entries, verdicts) {
    every finding in result {
      finding.cause != :wrong_sister or any other in result { other.pair == right_pair(finding) }
    }
  }

  claim every finding in result {
    any entry in entries { entry.pair == finding.pair }
  }

  // Every unit that two companies disagree on is listed, in its own currency.
  claim every pair: Pair {
    every currency: Currency {
      listed_gap(result, pair, currency) == ledger_gap(entries, pair, currency)
    }
  }

  spec is_paired = matching.are_mix_ups_whole_at_end(entries, verdicts)
  members = members_by_match(verdicts)
  var findings = List<Finding>()
  by_place = add_up_shares(entries, verdicts)
  gaps = by_place.entry_list()
  for done, gap in gaps {
    invariant every pair: Pair {
      every currency: Currency {
        listed_gap(findings, pair, currency) == placed_gap(gaps[..done], pair, currency)
      }
    }

    invariant if is_paired {
      every finding in findings { is_from_mix_up(finding, entries, verdicts) }
    }

    invariant if is_paired {
      every pair: Pair {
        every currency: Currency {
          moved_gap(findings, pair, currency)
            == moved_shares(gaps[..done], entries, verdicts, pair, currency)
        }
      }
    }

    invariant every earlier in gaps[..done] {
      earlier.value == 0 or any finding in findings { finding.pair == earlier.key.pair }
    }

    invariant if is_paired {
      every finding in findings {
        finding.cause != :wrong_sister or has_gap(gaps, right_pair(finding))
      }
    }

    if gap.value == 0 { continue }
    Place { pair, cause, currency, match_id } = gap.key
    findings.push(Finding {
      pair,
      cause,
      gap: Money { amount: gap.value, currency },
      match_id,
      basis: verdicts[match_id].basis,
      entries: members[match_id].map(at => entries[at]),
    })

    spec right = partner_of(verdicts, match_id)
    spec finding = findings[findings.size - 1]
    prove if is_paired and cause == :wrong_sister {
      matching.is_whole_mix_up_at_end(entries, verdicts, match_id, right)
        and is_half_of(finding, entries[match_id], entries[right])
        and right_pair(finding) == entries[right].pair
    } by {
      prove gap.value == place_gap(gap.key, entries, verdicts, entries.size)
      gap_of_half(gap.key, entries, verdicts)
      prove members[match_id].has(match_id) and members[match_id].has(right)
      prove is_half_of(finding, entries[match_id], entries[right])
    }

    prove if is_paired and cause == :wrong_sister { has_gap(gaps, entries[right].pair) } by {
      spec there = Place { ..gap.key, pair: entries[right].pair }
      gap_of_right_half(there, entries, verdicts, right)
      prove by_place.get(there) is some(amount) and amount != 0
    }
  }

  findings.sorted_by(finding => (finding.pair, Int(finding.cause)))
}

fn add_up_shares(entries: [Entry], verdicts: [Verdict]) -> Map<Place, Amount> {
  require verdicts.size == entries.size

  claim every place, _ in result {
    any entry in entries { entry.pair == place.pair }
  }

  claim every pair: Pair {
    every currency: Currency {
      placed_gap(result.entry_list(), pair, currency) == ledger_gap(entries, pair, currency)
    }
  }

  claim every place: Place {
    if place.cause == :wrong_sister {
      (result.get(place) else 0) == place_gap(place, entries, verdicts, entries.size)
    }
  }

  claim if matching.are_mix_ups_whole_at_end(entries, verdicts) {
    every pair: Pair {
      every currency: Currency {
        moved_shares(result.entry_list(), entries, verdicts, pair, currency) == 0
      }
    }
  }

  var gaps = Map<Place, Amount>()
  for at in 0..entries.size {
    invariant every place: Place {
      if place.cause == :wrong_sister {
        (gaps.get(place) else 0) == place_gap(place, entries, verdicts, at)
      }
    }

    invariant every pair: Pair {
      every currency: Currency {
        moved_shares(gaps.entry_list(), entries, verdicts, pair, currency)
          == range_list(0, at).sum(each => moved_share(entries, verdicts, each, pair, currency))
      }
    }

    add_shares(edit gaps, entries, verdicts, at)
  }

  prove every pair: Pair {
    every currency: Currency {
      if matching.are_mix_ups_whole_at_end(entries, verdicts) {
        moved_shares(gaps.entry_list(), entries, verdicts, pair, currency) == 0
      }
    }
  } by {
    if matching.are_mix_ups_whole_at_end(entries, verdicts) {
      mix_ups_cancel(entries, verdicts, pair, currency)
    }
  }

  gaps
}

fn add_shares(edit gaps: Map<Place, Amount>, entries: [Entry], verdicts: [Verdict], at: Size) {
  require at < entries.size, verdicts.size == entries.size

  claim every place, _ in gaps { (old gaps).has(place) or place.pair == entries[at].pair }
  claim every place: Place {
    if place.cause == :wrong_sister {
      (gaps.get(place) else 0)
        == ((old gaps).get(place) else 0) + place_share(place, entries, verdicts, at)
    }
  }

  claim every pair: Pair {
    every currency: Currency {
      moved_shares(gaps.entry_list(), entries, verdicts, pair, currency)
        == moved_shares((old gaps).entry_list(), entries, verdicts, pair, currency)
          + moved_share(entries, verdicts, at, pair, currency)
    }
  }

  claim every pair: Pair {
    every currency: Currency {
      placed_gap(gaps.entry_list(), pair, currency)
        == placed_gap((old gaps).entry_list(), pair, currency)
          + ledger_gap(entries[at..=at], pair, currency)
    }
  }

  entry = entries[at]
  verdict = verdicts[at]
  spec var added = 0
  for done, cause in Cause.all {
    invariant every pair: Pair {
      every currency: Currency {
        moved_shares(gaps.entry_list(), entries, verdicts, pair, currency)
          == moved_shares((old gaps).entry_list(), entries, verdicts, pair, currency)
            + if done > 1 { moved_share(entries, verdicts, at, pair, currency) } else { 0 }
      }
    }

    invariant every pair: Pair {
      every currency: Currency {
        placed_gap(gaps.entry_list(), pair, currency)
          == placed_gap((old gaps).entry_list(), pair, currency)
            + if pair == entry.pair and currency == entry.original.currency { added } else { 0 }
      }
    }

    share = grid.share(entry, verdict, cause)
    spec added += share
    if share == 0 { continue }
    place = Place {
      pair: entry.pair,
      cause,
      currency: entry.original.currency,
      match_id: verdict.match_id,
    }

    gaps.get_or_insert(place, 0) += share
  }
}

fn members_by_match(verdicts: [Verdict]) -> Map<Size, List<Size>> {
  claim are_members(result, verdicts)

  var members = Map<Size, List<Size>>()
  for at, verdict in verdicts {
    invariant are_members(members, verdicts[..at])

    members.get_or_insert(verdict.match_id, []).push(at)
  }

  members
}

// Returns the entry that names the wrong sister, and then the one that shows who the right one is.
// If that's a batch, it's the entry that has the batch's reference.
pub fn Finding.mix_up(self) -> (Entry, Entry) {
  require @cause == :wrong_sister

  claim every wrong in @entries {
    every right in @entries {
      if is_half_of(self, wrong, right) {
        result.0 == wrong and is_beside(result.1, right) and right_pair(self) == right.pair
      }
    }
  }

  sold = ledger.first_with_reference(@entries.filter(entry => entry.side == :receivable))
  bought = ledger.first_with_reference(@entries.filter(entry => entry.side == :payable))
  if matching.names_wrong_sister(sold, bought) { (sold, bought) } else { (bought, sold) }
}
