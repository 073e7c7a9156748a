// The adjusting entries that bring each pair into agreement.
import time
import ./findings {
  Finding, do_mix_up_findings_cancel, is_half_of_a_mix_up, listed_gap, moved_gap, right_pair,
}
import ./group { CompanyId, Group }
import ./ledger { Entry, Pair, Side }
import ./matching { Cause, Verdict, is_mix_up, is_whole_mix_up_at_end }
import ./money { Amount, Currency, Money, Worth, is_nearest }

part drafts_rules

// Whose books prevail. The senior company is the one that's listed first.
pub table Rule | winner: Str {
  seller       | "the seller"
  buyer        | "the buyer"
  senior       | "the senior company"
}

fn Rule.yielding_side(self, pair: Pair) -> Side {
  match self {
    :seller => :payable
    :buyer => :receivable
    :senior => if pair.seller < pair.buyer { :payable } else { :receivable }
  }
}

pub table Account | title: Str                | side: Side? {
  receivable      | "Intercompany receivable" | :receivable
  payable         | "Intercompany payable"    | :payable
  in_transit      | "In transit"              | none
  suspense        | "Intercompany suspense"   | none
  exchange        | "Exchange gain or loss"   | none
}

table account_of(side: Side) -> Account {
  :receivable => :receivable
  :payable    => :payable
}

pub table Purpose | memo: Str {
  timing          | "Bridge month end"
  timing_reversal | "Reverse the month-end bridge"
  wrong_sister    | "Move to the right sister"
  disputed        | "Take the prevailing amount"
  one_sided       | "Follow the prevailing books"
  exchange        | "Revalue to the closing rate"
}

// Debits are positive and credits negative. So on either intercompany account, a line adds its
// amount to the pair's receivable minus payable.
pub data Line {
  account: Account,
  sister: CompanyId,
  reference: Text,  // That of the entry that a later run should match this line with.
  original: Money,
  booked: Amount,  // In the company's currency.
}

pub type Draft {
  pub readonly company: CompanyId,
  pub readonly date: time.Date,
  pub readonly purpose: Purpose,
  pub readonly lines: List<Line>,
}
  claim @lines.size == 2 and @lines.sum(line => line.booked) == 0

  // An exchange gain or loss never settles a disagreement in the original currency.
  claim if @lines.any(line => line.account == :exchange) {
    @lines.all(line => line.original.amount == 0)
  }

fn Line.opposite(self) -> Line {
  Line { ..self, original: @original.negated(), booked: -@booked }
}

// Returns all of the month's drafts, by company. Pairs that are passed over aren't revalued.
pub fn list(
  group: Group,
  entries: [Entry],
  findings: [Finding],
  rule: Rule,
  passed: Set<Pair>,
) -> List<Draft> {
  proved require do_mix_up_findings_cancel(findings)
  proved require every finding in findings { is_outside(finding, passed) }

  claim every draft in result { leaves_alone(draft, passed) }
  claim every draft in result { is_dated_right(draft, group) }
  claim every draft in result { respects(draft, rule) and is_at_closing_rate(draft, group) }
  claim are_bridges_reversed(result)
  claim every draft in result {
    draft.purpose != :wrong_sister or any finding in findings { is_move_for(draft, finding) }
  }

  claim every draft in result { is_fair_revaluation(draft, group, entries, result) }
  claim revalues_at_most_once(result)
  claim every pair: Pair {
    passed.has(pair) or revalues_all_that_differs(result, group, entries, pair)
  }

  claim every pair: Pair { drafts_each_gap_once(result, findings, pair) }
  claim every pair: Pair {
    every currency: Currency {
      listed_gap(findings, pair, currency) + drafted_gap(result, pair, currency) == 0
    }
  }

  var drafts = corrections(group, findings, rule)
  spec mended = drafts
  drafts.append(revaluations(group, entries, drafts, passed))
  prove are_bridges_reversed(drafts)
  spec unsorted = drafts
  drafts.sort_by(draft => draft.company)
  prove is_permutation(drafts, unsorted)
  prove every bridge: Draft { drafts.sum(draft => bridging(draft, bridge)) == 0 } by {
    permutation_sum(drafts, unsorted, draft => bridging(draft, bridge))
  }

  prove every holding: Holding {
    corrected(entries, drafts, holding, :original) == corrected(entries, mended, holding, :original)
      and corrected(entries, drafts, holding, :booked)
        == corrected(entries, mended, holding, :booked)
  }

  prove every pair: Pair {
    every side: Side {
      corrected_side(entries, drafts, pair, side) == corrected_side(entries, mended, pair, side)
    }
  }

  drafts
}

// Returns the drafts that close the findings' gaps in the original currencies.
fn corrections(group: Group, findings: [Finding], rule: Rule) -> List<Draft> {
  proved require every finding in findings {
    finding.cause != :wrong_sister or is_half_of_a_mix_up(finding)
  }

  claim every draft in result { draft.purpose != :exchange and is_dated_right(draft, group) }
  claim every draft in result { is_called_for(draft, findings) }
  claim every draft in result { respects(draft, rule) and is_at_closing_rate(draft, group) }
  claim are_bridges_reversed(result)
  claim every draft in result {
    draft.purpose != :wrong_sister or any finding in findings { is_move_for(draft, finding) }
  }

  claim every pair: Pair { drafts_each_gap_once(result, findings, pair) }
  claim every pair: Pair {
    every currency: Currency {
      listed_gap(findings, pair, currency) + drafted_gap(result, pair, currency)
        == moved_gap(findings, pair, currency)
    }
  }

  var drafts = List<Draft>()
  for done, finding in findings {
    invariant every draft in drafts {
      draft.purpose != :wrong_sister or any each in findings { is_move_for(draft, each) }
    }

    invariant every pair: Pair { drafts_each_gap_once(drafts, findings[..done], pair) }
    invariant every pair: Pair {
      every currency: Currency {
        listed_gap(findings[..done], pair, currency) + drafted_gap(drafts, pair, currency)
          == moved_gap(findings[..done], pair, currency)
      }
    }

    invariant every draft in drafts { draft.purpose != :exchange and is_dated_right(draft, group) }
    invariant every draft in drafts { respects(draft, rule) and is_at_closing_rate(draft, group) }
    invariant are_bridges_reversed(drafts)
    invariant every draft in drafts { is_called_for(draft, findings) }

    if finding.cause == :wrong_sister {
      // A mix-up is found in both of its pairs, and one entry mends both.
      (wrong, right) = finding.mix_up()
      if finding.pair == wrong.pair { drafts.push(move(group, wrong, right)) }
      continue
    }

    draft = give_way(group, finding, rule)
    drafts.push(draft)
    if finding.cause == :timing { drafts.push(draft.reversed()) }
  }

  drafts
}

// The company whose books don't prevail takes the gap, at the closing rate.
fn give_way(group: Group, finding: Finding, rule: Rule) -> Draft {
  require finding.cause != :wrong_sister, finding.pair.seller != finding.pair.buyer

  claim result.company != prevailing(rule, finding.pair)
  claim result.lines[0].sister == prevailing(rule, finding.pair)
  claim result.lines[0].account.side is some(kept) and finding.pair.keeper(kept) == result.company
  claim result.lines[0].original.currency == finding.gap.currency
  claim result.lines[0].original.amount + finding.gap.amount == 0
  claim result.lines[1].account is :in_transit | :suspense

  side = rule.yielding_side(finding.pair)
  company = finding.pair.keeper(side)
  own_entries = finding.entries.filter(entry => entry.pair == finding.pair)
  first_day =
    own_entries.map(entry => entry.date).min() else panic("a gap comes from its pair's entries")
  earliest = ledger.first_with_reference(own_entries.filter(entry => entry.date == first_day))
  original = finding.gap.negated()
  booked = group.companies[company].currency.nearest(original.worth())
  line = Line {
    account: account_of(side),
    sister: finding.pair.keeper(side.other()),
    reference: earliest.reference,
    original,
    booked,
  }

  (purpose, offset): (Purpose, Account) = match finding.cause {
    :timing => (:timing, :in_transit)
    :disputed => (:disputed, :suspense)
    :one_sided => (:one_sided, :suspense)
    :wrong_sister => never
  }

  Draft {
    company,
    date: group.month.last_day(),
    purpose,
    lines: [line, Line { ..line.opposite(), account: offset }],
  }
}

// The late entry will arrive by itself, so a bridge has to be taken back the next day.
fn Draft.reversed(self) -> Draft {
  claim is_reversal_of(result, self) and @date.plus_days(1) == result.date

  Draft {
    ..self,
    date: @date.plus_days(1) else panic("the calendar's last month is never closed"),
    purpose: :timing_reversal,
    lines: [@lines[0].opposite(), @lines[1].opposite()],
  }
}

// Moves an entry to the sister that keeps its partner, exactly as it was booked.
fn move(group: Group, entry: Entry, partner: Entry) -> Draft {
  claim if is_mix_up(entry, partner) { is_move_of(result, entry, partner) }
  claim result.purpose == :wrong_sister and result.date == group.month.last_day()

  line = line_of(entry)
  Draft {
    company: entry.company(),
    date: group.month.last_day(),
    purpose: :wrong_sister,
    lines: [
      line.opposite(),
      Line { ..line, sister: partner.company(), reference: partner.reference },
    ],
  }
}

fn line_of(entry: Entry) -> Line {
  line = Line {
    account: account_of(entry.side),
    sister: entry.sister(),
    reference: entry.reference,
    original: entry.original,
    booked: entry.booked.amount,
  }

  match entry.side {
    :receivable => line
    :payable => line.opposite()
  }
}

// What one side of a pair holds in one original currency, with debits positive.
data Position { original: Amount = 0, booked: Amount = 0 }
type Positions { by_pair: Map<Pair, Map<(Side, Currency), Position>> = Map() }

fn Positions.post(edit self, company: CompanyId, line: Line) {
  claim every holding: Holding {
    @held(holding, :original)
        == (old self).held(holding, :original) + line_amount(company, line, holding, :original)
      and @held(holding, :booked)
        == (old self).held(holding, :booked) + line_amount(company, line, holding, :booked)
  }

  claim every pair: Pair {
    every side: Side {
      @booked(pair, side) == (old self).booked(pair, side) + line_booked(company, line, pair, side)
    }
  }

  side = line.account.side else return
  edit held = @by_pair.get_or_insert(Pair.kept_by(company, side, line.sister), Map())
  edit position = held.get_or_insert((side, line.original.currency), Position {})
  position.original += line.original.amount
  position.booked += line.booked
}

// Returns the month-end balances, as they'll be once the corrections are posted.
fn post_all(group: Group, entries: [Entry], corrections: [Draft]) -> Positions {
  proved require every draft in corrections {
    draft.purpose != :exchange and is_dated_right(draft, group)
  }

  claim result.holds(entries, corrections)

  var positions = Positions {}
  for done, entry in entries {
    invariant positions.holds(entries[..done], [])

    if not entry.is_late { positions.post(entry.company(), line_of(entry)) }
  }

  for done, draft in corrections {
    invariant positions.holds(entries, corrections[..done])

    if draft.date > group.month.last_day() { continue }
    for at, line in draft.lines {
      invariant every holding: Holding {
        every measure: Measure {
          positions.held(holding, measure)
            == corrected(entries, corrections[..done], holding, measure)
              + draft.lines[..at].sum(each => line_amount(draft.company, each, holding, measure))
        }
      }

      invariant every pair: Pair {
        every side: Side {
          positions.booked(pair, side)
            == corrected_side(entries, corrections[..done], pair, side)
              + draft.lines[..at].sum(each => line_booked(draft.company, each, pair, side))
        }
      }

      positions.post(draft.company, line)
    }
  }

  positions
}

// Returns the drafts that bring foreign balances to the closing rate, in each pair that still has a
// difference once the corrections are posted, and isn't passed over.
fn revaluations(
  group: Group,
  entries: [Entry],
  corrections: [Draft],
  passed: Set<Pair>,
) -> List<Draft> {
  proved require every draft in corrections {
    draft.purpose != :exchange and is_dated_right(draft, group)
  }

  claim every draft in result { is_fair_revaluation(draft, group, entries, corrections) }
  claim revalues_at_most_once(result)
  claim every draft in result { leaves_alone(draft, passed) }
  claim every holding: Holding {
    passed.has(holding.pair)
      or times_revalued(result, holding) >= 1
      or needs_no_revaluation(holding, group, entries, corrections)
  }

  claim every draft in result { draft.purpose == :exchange and is_dated_right(draft, group) }
  claim every draft in result {
    every line in draft.lines { line.original.amount == 0 }
  }

  positions = post_all(group, entries, corrections)
  var drafts = List<Draft>()
  pairs = positions.by_pair.keys().sorted()
  for done, pair in pairs {
    invariant every draft in drafts { is_fair_revaluation(draft, group, entries, corrections) }
    invariant every holding: Holding {
      times_revalued(drafts, holding) <= Int(pairs[..done].has(holding.pair))
    }

    invariant every holding: Holding {
      not pairs[..done].has(holding.pair)
        or passed.has(holding.pair)
        or times_revalued(drafts, holding) >= 1
        or needs_no_revaluation(holding, group, entries, corrections)
    }

    prove not pairs[..done].has(pair)
    if passed.has(pair) { continue }
    held = positions.by_pair[pair]
    difference =
      book_worth(group, pair, :receivable, held) + book_worth(group, pair, :payable, held)
    if group.currency.nearest(difference) == 0 { continue }
    for (side, currency), position in held {
      invariant every draft in drafts { is_fair_revaluation(draft, group, entries, corrections) }
      invariant every holding: Holding {
        is_done = holding.pair == pair
          and held.has((holding.side, holding.currency))
          and not _rest.has((holding.side, holding.currency))
        times_revalued(drafts, holding) <= Int(pairs[..done].has(holding.pair) or is_done)
      }

      invariant every holding: Holding {
        is_done = holding.pair == pair and not _rest.has((holding.side, holding.currency))
        not (pairs[..done].has(holding.pair) or is_done)
          or passed.has(holding.pair)
          or times_revalued(drafts, holding) >= 1
          or needs_no_revaluation(holding, group, entries, corrections)
      }

      prove positions.held(Holding { pair, side, currency }, :original) == position.original
      prove positions.held(Holding { pair, side, currency }, :booked) == position.booked
      if revalue(group, pair, side, currency, position) is some(draft) { drafts.push(draft) }
    }
  }

  drafts
}

// What one side's book balance is worth, over all its original currencies.
fn book_worth(
  group: Group,
  pair: Pair,
  side: Side,
  held: Map<(Side, Currency), Position>,
) -> Worth {
  claim group.companies.get(pair.keeper(side)) is some(keeper)
    and result == side_total(held, side) * keeper.currency.unit_worth

  amount = held.entry_list().sum(each => if each.key.0 == side { each.value.booked } else { 0 })
  Money { amount, currency: group.companies[pair.keeper(side)].currency }.worth()
}

fn revalue(group: Group, pair: Pair, side: Side, currency: Currency, position: Position) -> Draft? {
  company = pair.keeper(side)
  worth = Money { amount: position.original, currency }.worth()
  change = group.companies[company].currency.nearest(worth) - position.booked
  if change == 0 { return none }
  line = Line {
    account: account_of(side),
    sister: pair.keeper(side.other()),
    reference: "",
    original: Money { amount: 0, currency },
    booked: change,
  }

  Draft {
    company,
    date: group.month.last_day(),
    purpose: :exchange,
    lines: [line, Line { ..line.opposite(), account: :exchange }],
  }
}
