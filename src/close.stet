// One month-end reconciliation, from the entries to all that's reported.
import ./drafts { Draft, Rule }
import ./findings { Finding }
import ./grid
import ./group { Group }
import ./ledger { Entry, Pair }
import ./matching

pub data Close {
  group: Group,
  entries: List<Entry>,
  verdicts: List<matching.Verdict>,  // One for each entry.
  rule: Rule,
  pair_count: Size,
  disagreements: List<Disagreement>,  // In the order of the list of companies.
  drafts: List<Draft>,                // By company.
}

// A pair can disagree with a row of zeros, if its findings offset each other or are tiny.
pub data Disagreement { pair: Pair, row: grid.Row, findings: List<Finding> }

pub fn Close.new(
  take group: Group,
  take entries: List<Entry>,
  rule: Rule,
  options: matching.Options,
) -> Close {
  verdicts = matching.pair_up(entries, group.month.last_day(), options)
  totals = grid.add_up(entries, verdicts)
  all_findings = findings.list(entries, verdicts)
  by_pair = all_findings.group_by(finding => finding.pair)
  var disagreements = List<Disagreement>()
  for pair in totals.keys().sorted() {
    row = totals[pair].rounded(group.currency)
    found = by_pair.get(pair) else []
    if row.is_clear() and found.is_empty() { continue }
    disagreements.push(Disagreement { pair, row, findings: found })
  }

  var all_drafts = drafts.corrections(group, all_findings, rule)
  all_drafts.append(drafts.revaluations(group, entries, all_drafts))
  all_drafts.sort_by(draft => draft.company)
  Close {
    group,
    entries,
    verdicts,
    rule,
    pair_count: totals.size,
    disagreements,
    drafts: all_drafts,
  }
}
