// One month-end reconciliation, from the entries to all that's reported.
import ./drafts { Draft, Rule }
import ./findings {
  Finding, do_mix_up_findings_cancel, ledger_gap, listed_gap, moved_gap, right_pair,
}
import ./grid
import ./group { Group }
import ./ledger { Entry, Pair }
import ./matching { Verdict }
import ./money { Amount, Currency }

part proofs/passing_over

// The report and the saved files show what a Close holds, so the rules are claimed here.
pub type Close {
  pub readonly group: Group,
  pub readonly entries: List<Entry>,
  pub readonly verdicts: List<Verdict>,  // One for each entry.
  pub readonly rule: Rule,
  pub readonly tolerance: Amount?,  // In the group's currency.
  pub readonly pair_count: Size,
  pub readonly on_grid: List<Comparison>,      // In the order of the list of companies.
  pub readonly passed_over: List<Comparison>,  // What the tolerance takes off the grid.
  pub readonly drafts: List<Draft>,            // By company.
}
  // Every pair that disagrees either has one row or is passed over once, with its own figures.
  claim is_whole_grid(@on_grid, @passed_over, @entries, @group.currency)

  // A pair is passed over just if it's within the tolerance and has no disagreement to list. Then
  // it owes nothing that its sister hasn't booked, and is changed by no draft.
  claim every each in @passed_over { is_tolerable(each, @tolerance) }
  claim every each in @on_grid { not is_tolerable(each, @tolerance) }
  claim every each in @passed_over {
    every original: Currency { ledger_gap(@entries, each.pair, original) == 0 }
  }
  claim every each in @passed_over {
    every draft in @drafts { not drafts.changes(draft, each.pair) }
  }

  // Each listed gap is corrected once, and the prevailing books never give way.
  claim every pair: Pair {
    drafts.drafts_each_gap_once(@drafts, findings_for(pair, @on_grid), pair)
  }
  claim every draft in @drafts {
    drafts.is_dated_right(draft, @group)
      and drafts.respects(draft, @rule)
      and drafts.is_at_closing_rate(draft, @group)
  }
  claim every draft in @drafts { drafts.is_fair_move(draft, @entries, @verdicts) }
  claim drafts.are_bridges_reversed(@drafts)

  // Revaluations bring each company's own balances to the closing rate, and do nothing else.
  claim every draft in @drafts { drafts.is_fair_revaluation(draft, @group, @entries, @drafts) }
  claim drafts.revalues_at_most_once(@drafts)
  claim every pair: Pair {
    has_pair(@passed_over, pair)
      or drafts.revalues_all_that_differs(@drafts, @group, @entries, pair)
  }

  // An exchange gain or loss is never posted on a debt in the company's own currency.
  claim if every entry in @entries { ledger.is_sound(entry, @group) } {
    every draft in @drafts { not drafts.blames_rates_at_home(draft, @group) }
  }

  // Once the drafts are posted, every pair agrees in every original currency.
  claim every pair: Pair {
    every currency: Currency {
      ledger_gap(@entries, pair, currency) + drafts.drafted_gap(@drafts, pair, currency) == 0
    }
  }

// One pair's two balances, compared. It has no findings if it only differs by exchange and
// rounding, and it can have a row of zeros if its findings offset each other or are tiny.
pub data Comparison { pair: Pair, row: grid.Row, findings: List<Finding> }

// Whether a pair is shown with its own figures, and with its whole gap in each original currency.
spec fn is_faithful(shown: Comparison, entries: [Entry], currency: Currency) -> Bool {
  grid.is_row_of(shown.row, entries, shown.pair, currency)
    and (every finding in shown.findings { finding.pair == shown.pair })
    and every original: Currency {
      listed_gap(shown.findings, shown.pair, original) == ledger_gap(entries, shown.pair, original)
    }
}

spec fn agrees(entries: [Entry], pair: Pair, currency: Currency) -> Bool {
  grid.has_equal_balances(entries, pair, currency)
    and every original: Currency { ledger_gap(entries, pair, original) == 0 }
}

spec fn has_pair(pairs: [Comparison], pair: Pair) -> Bool {
  any each in pairs { each.pair == pair }
}

spec fn are_in_order(pairs: [Comparison]) -> Bool {
  every at in 1..pairs.size { pairs[at - 1].pair < pairs[at].pair }
}

// Whether every pair that disagrees is shown or passed over, faithfully and only once.
spec fn is_whole_grid(
  shown: [Comparison],
  passed_over: [Comparison],
  entries: [Entry],
  currency: Currency,
) -> Bool {
  (every each in shown { is_faithful(each, entries, currency) })
    and (every each in passed_over { is_faithful(each, entries, currency) })
    and are_in_order(shown)
    and are_in_order(passed_over)
    and (every each in shown { not has_pair(passed_over, each.pair) })
    and every pair: Pair {
      agrees(entries, pair, currency) or has_pair(shown, pair) or has_pair(passed_over, pair)
    }
}

spec fn is_tolerable(each: Comparison, tolerance: Amount?) -> Bool {
  tolerance is some(limit) and -limit <= each.row.difference <= limit and each.findings.size == 0
}

spec fn findings_for(pair: Pair, shown: [Comparison]) -> [Finding] {
  if shown.first_where(each => each.pair == pair) is some(each) { each.findings } else { [] }
}

pub fn Close.new(
  take group: Group,
  take entries: List<Entry>,
  rule: Rule,
  options: matching.Options,
  limit: Amount? = none,
) -> Close {
  claim identical(result.group, old group) and result.entries == old entries and result.rule == rule
  claim result.tolerance == limit

  verdicts = matching.pair_up(entries, group.month.last_day(), options)
  listed = findings.list(entries, verdicts)
  (compared, pair_count) = compare_pairs(entries, verdicts, listed, group.currency)
  passed = if limit is some(amount) { pairs_within(compared, amount) } else { Set<Pair>() }
  proof pairs_are_distinct(compared)
  prove every each in compared { passed.has(each.pair) == is_tolerable(each, limit) }
  prove every finding in listed { not passed.has(finding.pair) }

  spec all_pairs = compared
  (on_grid, passed_over) = split_off_passed_over(compared, passed)
  proof all_findings_are_shown(all_pairs, on_grid, listed, passed)
  all_drafts = drafts.list(group, entries, listed, rule, passed)
  prove every draft in all_drafts { drafts.is_fair_move(draft, entries, verdicts) }
  prove if every entry in entries { ledger.is_sound(entry, group) } {
    every draft in all_drafts { not drafts.blames_rates_at_home(draft, group) }
  } by {
    drafts.rates_are_not_blamed_at_home(group, entries, verdicts, all_drafts, rule)
  }

  Close {
    group,
    entries,
    verdicts,
    rule,
    tolerance: limit,
    pair_count,
    on_grid,
    passed_over,
    drafts: all_drafts,
  }
}

// Returns the pairs that differ by too little to chase. Mistakes may be large and still offset each
// other, so a pair that has any is kept.
fn pairs_within(compared: [Comparison], limit: Amount) -> Set<Pair> {
  claim every pair in result {
    any each in compared { each.pair == pair and is_tolerable(each, limit) }
  }

  claim every each in compared { not is_tolerable(each, limit) or result.has(each.pair) }

  var passed = Set<Pair>()
  for each in compared {
    if each.row.difference.abs() <= limit and each.findings.is_empty() { passed.add(each.pair) }
  }

  passed
}

// Returns the pairs that keep their rows, and then those that are passed over.
fn split_off_passed_over(
  take compared: List<Comparison>,
  passed: Set<Pair>,
) -> (List<Comparison>, List<Comparison>) {
  proved require are_in_order(compared)

  claim are_in_order(result.0) and are_in_order(result.1)
  claim result.0 == (old compared).filter(each => not passed.has(each.pair))
  claim result.1 == (old compared).filter(each => passed.has(each.pair))

  // No difference is lost between the Total line and the net difference that's passed over.
  claim result.0.sum(each => each.row.difference) + result.1.sum(each => each.row.difference)
    == (old compared).sum(each => each.row.difference)

  var shown = List<Comparison>(), passed_over = List<Comparison>()
  for done, each in take compared {
    invariant are_in_order(shown) and are_in_order(passed_over)
    invariant shown.size == 0
      or (done > 0 and shown[shown.size - 1].pair <= (old compared)[done - 1].pair)
    invariant passed_over.size == 0
      or (done > 0 and passed_over[passed_over.size - 1].pair <= (old compared)[done - 1].pair)

    if passed.has(each.pair) { passed_over.push(each) } else { shown.push(each) }
  }

  (shown, passed_over)
}

// Returns the pairs that disagree, and how many pairs there are in all.
fn compare_pairs(
  entries: [Entry],
  verdicts: [Verdict],
  all_findings: [Finding],
  currency: Currency,
) -> (List<Comparison>, Size) {
  require verdicts.size == entries.size
  proved require every finding in all_findings {
    any entry in entries { entry.pair == finding.pair }
  }

  proved require every pair: Pair {
    every original: Currency {
      listed_gap(all_findings, pair, original) == ledger_gap(entries, pair, original)
    }
  }

  claim is_whole_grid(result.0, [], entries, currency)
  claim every pair: Pair {
    findings_for(pair, result.0) == all_findings.filter(finding => finding.pair == pair)
  }

  totals = grid.add_up(entries, verdicts)
  by_pair = all_findings.group_by(finding => finding.pair)
  pairs = totals.keys().sorted()
  var shown = List<Comparison>()
  prove every at in 1..pairs.size { pairs[at - 1] < pairs[at] }
  for done, pair in pairs {
    invariant every each in shown { is_faithful(each, entries, currency) }
    invariant every at in 1..shown.size { shown[at - 1].pair < shown[at].pair }
    invariant shown.size == 0 or (done > 0 and shown[shown.size - 1].pair <= pairs[done - 1])
    invariant every earlier in pairs[..done] {
      agrees(entries, earlier, currency) or any each in shown { each.pair == earlier }
    }

    invariant every each in shown {
      each.findings == all_findings.filter(finding => finding.pair == each.pair)
    }

    invariant every earlier in pairs[..done] {
      not by_pair.has(earlier) or any each in shown { each.pair == earlier }
    }

    row = totals[pair].rounded(currency)
    found = by_pair.get(pair) else []
    prove found == all_findings.filter(finding => finding.pair == pair)
    prove every original: Currency {
      listed_gap(found, pair, original) == listed_gap(all_findings, pair, original)
    }

    prove grid.is_row_of(row, entries, pair, currency)
    if row.is_clear() and found.is_empty() { continue }
    shown.push(Comparison { pair, row, findings: found })
  }

  prove every pair: Pair { totals.has(pair) or agrees(entries, pair, currency) }
  (shown, totals.size)
}
