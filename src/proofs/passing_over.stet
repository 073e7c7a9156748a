// Why the pairs that are left, once some are passed over, still make a whole reconciliation.
part of close

proof fn pairs_are_distinct(pairs: [Comparison]) {
  require are_in_order(pairs)

  claim every at in 0..pairs.size {
    every before in 0..at { pairs[before].pair < pairs[at].pair }
  }

  if pairs.size > 1 { pairs_are_distinct(pairs[..pairs.size - 1]) }
}

proof fn all_findings_are_shown(
  all_pairs: [Comparison],
  shown: [Comparison],
  listed: [Finding],
  passed: Set<Pair>,
) {
  require shown == all_pairs.filter(each => not passed.has(each.pair))
  require every finding in listed { not passed.has(finding.pair) }
  require every pair: Pair {
    findings_for(pair, all_pairs) == listed.filter(finding => finding.pair == pair)
  }

  claim every pair: Pair {
    findings_for(pair, shown) == listed.filter(finding => finding.pair == pair)
  }

  prove every pair: Pair {
    if passed.has(pair) {
      findings_for(pair, shown).size == 0
    } else {
      findings_for(pair, shown) == findings_for(pair, all_pairs)
    }
  }
}
