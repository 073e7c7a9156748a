// Which pairs differ by too little to chase.
import ./close { Disagreement }
import ./ledger { Pair }
import ./money { Amount }

// Returns the pairs to pass over. Nothing is drafted for those, so they have to agree in every
// original currency already.
pub fn pairs_within(compared: [Disagreement], limit: Amount) -> Set<Pair> {
  var passed = Set<Pair>()
  for each in compared {
    if each.row.difference.abs() <= limit and each.findings.is_empty() { passed.add(each.pair) }
  }

  passed
}
