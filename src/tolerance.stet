// Which pairs differ by too little to chase.
import ./close { Disagreement }
import ./findings { Finding }
import ./ledger { Pair }
import ./money { Amount, Currency }

// Returns the pairs to pass over. Nothing is drafted for those, so they have to agree in every
// original currency already.
pub fn pairs_within(compared: [Disagreement], limit: Amount) -> Set<Pair> {
  var passed = Set<Pair>()
  for each in compared {
    if each.findings.any(finding => finding.cause == :wrong_sister) { continue }
    if each.row.difference.abs() <= limit and leave_no_gap(each.findings) { passed.add(each.pair) }
  }

  passed
}

// Whether one pair's findings offset each other in every original currency.
fn leave_no_gap(findings: [Finding]) -> Bool {
  var gaps = Map<Currency, Amount>()
  for finding in findings {
    gaps.get_or_insert(finding.gap.currency, 0) += finding.gap.amount
  }

  gaps.all((_, gap) => gap == 0)
}
