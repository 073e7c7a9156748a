// Why the pairs that are left, once some are passed over, still make a whole reconciliation.
part of close

proof fn pairs_are_distinct(pairs: [Disagreement]) {
  require are_in_order(pairs)

  claim every at in 0..pairs.size {
    every before in 0..at { pairs[before].pair < pairs[at].pair }
  }

  if pairs.size > 1 { pairs_are_distinct(pairs[..pairs.size - 1]) }
}

// Leaving out whole pairs leaves no half of a move behind, so long as no move is split.
proof fn moves_stay_whole(all: [Finding], listed: [Finding], passed: Set<Pair>) {
  require are_mix_ups_whole(all)
  require listed == all.filter(finding => not passed.has(finding.pair))
  require every finding in all {
    finding.cause != :wrong_sister or passed.has(finding.pair) == passed.has(right_pair(finding))
  }

  claim are_mix_ups_whole(listed)
}

// A kept pair's moves are listed under kept pairs.
proof fn moves_stay_on_the_grid(all: [Disagreement], shown: [Disagreement], passed: Set<Pair>) {
  require shown == all.filter(each => not passed.has(each.pair)), splits_no_move(passed, all)
  require every each in all {
    every finding in each.findings { finding.pair == each.pair }
  }

  claim every pair: Pair {
    passed.has(pair) or not is_moved(pair, all) or is_moved(pair, shown)
  }
}

proof fn kept_findings_are_shown(
  all_pairs: [Disagreement],
  shown: [Disagreement],
  all: [Finding],
  listed: [Finding],
  passed: Set<Pair>,
) {
  require shown == all_pairs.filter(each => not passed.has(each.pair))
  require listed == all.filter(finding => not passed.has(finding.pair))
  require every pair: Pair {
    findings_for(pair, all_pairs) == all.filter(finding => finding.pair == pair)
  }

  claim every pair: Pair {
    findings_for(pair, shown) == listed.filter(finding => finding.pair == pair)
  }

  prove every pair: Pair {
    if passed.has(pair) {
      findings_for(pair, shown).size == 0
    } else {
      findings_for(pair, shown) == findings_for(pair, all_pairs)
    }
  }

  prove every pair: Pair {
    findings_for(pair, shown) == listed.filter(finding => finding.pair == pair)
  } by {
    keeps_all_or_none(all, passed, pair)
  }
}

proof fn keeps_all_or_none(all: [Finding], passed: Set<Pair>, pair: Pair) {
  spec kept = all.filter(each => not passed.has(each.pair)).filter(each => each.pair == pair)
  claim if passed.has(pair) {
    kept.size == 0
  } else {
    kept == all.filter(each => each.pair == pair)
  }

  if all.size > 0 { keeps_all_or_none(all[..all.size - 1], passed, pair) }
}
