// Which pairs differ by too little to chase.
import ./close { Disagreement }
import ./findings { Finding, is_half_of_a_mix_up, listed_gap, right_pair }
import ./ledger { Pair }
import ./money { Amount, Currency }

spec fn is_within(each: Disagreement, limit: Amount) -> Bool {
  -limit <= each.row.difference <= limit
    and every currency: Currency { listed_gap(each.findings, each.pair, currency) == 0 }
}

// Whether a move takes an entry out of this pair, or puts one in it.
pub spec fn is_moved(pair: Pair, compared: [Disagreement]) -> Bool {
  any each in compared {
    any finding in each.findings {
      finding.cause == :wrong_sister and (finding.pair == pair or right_pair(finding) == pair)
    }
  }
}

// Whether each finding is its pair's own, and each wrong sister's is half of a mix-up.
spec fn are_well_formed(compared: [Disagreement]) -> Bool {
  every each in compared {
    every finding in each.findings {
      finding.pair == each.pair and (finding.cause != :wrong_sister or is_half_of_a_mix_up(finding))
    }
  }
}

// Whether the two pairs of each move are both passed over, or both kept.
pub spec fn splits_no_move(passed: Set<Pair>, compared: [Disagreement]) -> Bool {
  every each in compared {
    every finding in each.findings {
      finding.cause != :wrong_sister or passed.has(finding.pair) == passed.has(right_pair(finding))
    }
  }
}

// Returns the pairs to pass over. Nothing is drafted for those, so they have to agree in every
// original currency already.
pub fn pairs_within(compared: [Disagreement], limit: Amount) -> Set<Pair> {
  proved require are_well_formed(compared)

  claim every pair in result {
    any each in compared { each.pair == pair and is_within(each, limit) }
  }

  claim every each in compared {
    if is_within(each, limit) and not is_moved(each.pair, compared) { result.has(each.pair) }
  }

  claim splits_no_move(result, compared)

  var passed = Set<Pair>()
  for each in compared {
    if each.row.difference.abs() <= limit and has_no_gap(each) { passed.add(each.pair) }
  }

  keep_moves_whole(edit passed, compared)
  passed
}

// Whether a pair's findings offset each other in every original currency.
fn has_no_gap(each: Disagreement) -> Bool {
  proved require every finding in each.findings { finding.pair == each.pair }

  claim result == every currency: Currency { listed_gap(each.findings, each.pair, currency) == 0 }

  var gaps = Map<Currency, Amount>()
  for done, finding in each.findings {
    invariant every currency: Currency {
      (gaps.get(currency) else 0) == listed_gap(each.findings[..done], each.pair, currency)
    }

    gaps.get_or_insert(finding.gap.currency, 0) += finding.gap.amount
  }

  gaps.all((_, gap) => gap == 0)
}

// A move is a draft of both of its pairs. So a pair that keeps its drafts keeps the other pair of
// each of its moves, which may have more moves in turn.
fn keep_moves_whole(edit passed: Set<Pair>, compared: [Disagreement]) {
  proved require are_well_formed(compared)

  claim every pair in passed { (old passed).has(pair) }
  claim every pair in old passed { passed.has(pair) or is_moved(pair, compared) }
  claim splits_no_move(passed, compared)

  tied = pairs_tied_by_moves(compared)
  var waiting = tied.keys().filter(pair => not passed.has(pair))
  while waiting.pop() is some(kept) {
    invariant every pair in waiting { not passed.has(pair) }
    invariant every pair: Pair {
      passed.has(pair) or waiting.has(pair) or ties_none(tied, pair, passed)
    }

    for done, other in tied[kept] {
      invariant every pair in waiting { not passed.has(pair) }
      invariant every pair: Pair {
        pair == kept or passed.has(pair) or waiting.has(pair) or ties_none(tied, pair, passed)
      }

      invariant every pair in tied[kept][..done] { not passed.has(pair) }

      if passed.swap_remove(other) { waiting.push(other) }
    }
  }
}

spec fn ties(tied: Map<Pair, List<Pair>>, pair: Pair, other: Pair) -> Bool {
  tied.get(pair) is some(others) and others.has(other)
}

spec fn ties_none(tied: Map<Pair, List<Pair>>, pair: Pair, passed: Set<Pair>) -> Bool {
  every other: Pair { not (ties(tied, pair, other) and passed.has(other)) }
}

spec fn ties_only_moves(tied: Map<Pair, List<Pair>>, compared: [Disagreement]) -> Bool {
  every pair: Pair {
    every other: Pair { not ties(tied, pair, other) or is_moved(other, compared) }
  }
}

spec fn is_tied(tied: Map<Pair, List<Pair>>, finding: Finding) -> Bool {
  finding.cause != :wrong_sister
    or (ties(tied, finding.pair, right_pair(finding))
      and ties(tied, right_pair(finding), finding.pair))
}

fn pairs_tied_by_moves(compared: [Disagreement]) -> Map<Pair, List<Pair>> {
  proved require are_well_formed(compared)

  claim every each in compared {
    every finding in each.findings { is_tied(result, finding) }
  }

  claim ties_only_moves(result, compared)

  var tied = Map<Pair, List<Pair>>()
  for done, each in compared {
    for at, finding in each.findings {
      invariant ties_only_moves(tied, compared)
      invariant every earlier in compared[..done] {
        every one in earlier.findings { is_tied(tied, one) }
      }

      invariant every one in each.findings[..at] { is_tied(tied, one) }

      if finding.cause != :wrong_sister { continue }
      right = finding.mix_up().1
      prove is_moved(finding.pair, compared) and is_moved(right.pair, compared)
      tied.get_or_insert(finding.pair, []).push(right.pair)
      tied.get_or_insert(right.pair, []).push(finding.pair)
    }
  }

  tied
}
