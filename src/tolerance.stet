// Which pairs differ by too little to chase.
import ./close { Disagreement }
import ./findings { Finding }
import ./ledger { Pair }
import ./money { Amount, Currency }

// Returns the pairs to pass over. Nothing is drafted for those, so they have to agree in every
// original currency already.
pub fn pairs_within(compared: [Disagreement], limit: Amount) -> Set<Pair> {
  var passed = Set<Pair>()
  for each in compared {
    if each.row.difference.abs() <= limit and leave_no_gap(each.findings) { passed.add(each.pair) }
  }

  keep_moves_whole(edit passed, compared)
  passed
}

// Whether one pair's findings offset each other in every original currency.
fn leave_no_gap(findings: [Finding]) -> Bool {
  var gaps = Map<Currency, Amount>()
  for finding in findings {
    gaps.get_or_insert(finding.gap.currency, 0) += finding.gap.amount
  }

  gaps.all((_, gap) => gap == 0)
}

// A move is a draft of both of its pairs. So a pair that keeps its drafts keeps the other pair of
// each of its moves, which may have more moves in turn.
fn keep_moves_whole(edit passed: Set<Pair>, compared: [Disagreement]) {
  tied = pairs_tied_by_moves(compared)
  var waiting = tied.keys().filter(pair => not passed.has(pair))
  while waiting.pop() is some(kept) {
    for other in tied[kept] {
      if passed.swap_remove(other) { waiting.push(other) }
    }
  }
}

fn pairs_tied_by_moves(compared: [Disagreement]) -> Map<Pair, List<Pair>> {
  var tied = Map<Pair, List<Pair>>()
  for each in compared {
    for finding in each.findings {
      if finding.cause != :wrong_sister { continue }
      (wrong, right) = finding.mix_up()
      tied.get_or_insert(wrong.pair, []).push(right.pair)
      tied.get_or_insert(right.pair, []).push(wrong.pair)
    }
  }

  tied
}
