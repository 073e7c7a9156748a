// The terms in which the claims say what the drafts have to be. None of this runs, and it
// mustn't be merged with the code that it judges.
part of drafts

spec fn prevailing(rule: Rule, pair: Pair) -> CompanyId {
  match rule {
    :seller => pair.seller
    :buyer => pair.buyer
    :senior => min(pair.seller, pair.buyer)
  }
}

// The pair whose balance a line changes, if it's on an intercompany account.
spec fn pair_of(company: CompanyId, line: Line) -> Pair? {
  match line.account {
    :receivable => Pair { seller: company, buyer: line.sister }
    :payable => Pair { seller: line.sister, buyer: company }
    :in_transit | :suspense | :exchange => none
  }
}

// Whether a draft changes a pair's receivable or payable.
pub spec fn changes(draft: Draft, pair: Pair) -> Bool {
  draft.lines is [first, second]
    and (pair_of(draft.company, first) == pair or pair_of(draft.company, second) == pair)
}

// Whether a draft changes only a finding's pair, or the one to which its entry is moved.
spec fn is_called_for(draft: Draft, findings: [Finding]) -> Bool {
  any finding in findings {
    every pair: Pair {
      not changes(draft, pair)
        or pair == finding.pair
        or (finding.cause == :wrong_sister and pair == right_pair(finding))
    }
  }
}

spec fn leaves_alone(draft: Draft, passed: Set<Pair>) -> Bool {
  every pair: Pair { not (passed.has(pair) and changes(draft, pair)) }
}

// Whether a finding is in none of these pairs, and moves no entry into one.
pub spec fn is_outside(finding: Finding, passed: Set<Pair>) -> Bool {
  not passed.has(finding.pair)
    and (finding.cause != :wrong_sister or not passed.has(right_pair(finding)))
}

pub spec fn is_dated_right(draft: Draft, group: Group) -> Bool {
  month_end = group.month.last_day()
  if draft.purpose == :timing_reversal {
    month_end.plus_days(1) == draft.date and draft.date > month_end
  } else {
    draft.date == month_end
  }
}

// Whether a draft leaves the prevailing books alone, unless it only moves an entry or revalues.
pub spec fn respects(draft: Draft, rule: Rule) -> Bool {
  offset: Account = match draft.purpose {
    :timing | :timing_reversal => :in_transit
    :disputed | :one_sided => :suspense
    :wrong_sister | :exchange => return true
  }

  pair_of(draft.company, draft.lines[0]) is some(pair)
    and draft.company != prevailing(rule, pair)
    and draft.lines[1].account == offset
}

// Whether each line's book amount is its original amount at the closing rate. A move and a
// revaluation have rules of their own.
pub spec fn is_at_closing_rate(draft: Draft, group: Group) -> Bool {
  draft.purpose is :wrong_sister | :exchange or every line in draft.lines {
    worth = line.original.amount * line.original.currency.unit_worth
    group.companies.get(draft.company) is some(company)
      and is_nearest(line.booked, worth, company.currency)
  }
}

spec fn is_opposite(line: Line, other: Line) -> Bool {
  line.account == other.account
    and line.sister == other.sister
    and line.reference == other.reference
    and line.original.currency == other.original.currency
    and line.original.amount == -other.original.amount
    and line.booked == -other.booked
}

spec fn is_reversal_of(draft: Draft, bridge: Draft) -> Bool {
  [first, second] = draft.lines else return false
  [their_first, their_second] = bridge.lines else return false
  draft.purpose == :timing_reversal
    and draft.company == bridge.company
    and is_opposite(first, their_first)
    and is_opposite(second, their_second)
}

// This is 1 if a draft posts this very bridge, and -1 if it takes it back.
spec fn bridging(draft: Draft, bridge: Draft) -> Int {
  is_same = draft.company == bridge.company and draft.lines == bridge.lines
  if draft.purpose == :timing and is_same {
    1
  } else if is_reversal_of(draft, bridge) {
    -1
  } else {
    0
  }
}

// Whether each bridge is taken back exactly once, and nothing else is.
pub spec fn are_bridges_reversed(drafts: [Draft]) -> Bool {
  every bridge: Draft { drafts.sum(draft => bridging(draft, bridge)) == 0 }
}

// Whether a draft takes the wrong entry out of its pair and puts it in the right one, in the same
// books and at the amounts at which it was booked.
spec fn is_move_of(draft: Draft, wrong: Entry, right: Entry) -> Bool {
  [taken, put] = draft.lines else return false
  sign = if wrong.side == :receivable { 1 } else { -1 }
  account: Account = if wrong.side == :receivable { :receivable } else { :payable }
  taken.account == account
    and put.account == account
    and pair_of(draft.company, taken) == wrong.pair
    and pair_of(draft.company, put) == right.pair
    and taken.original.currency == wrong.original.currency
    and put.original.currency == wrong.original.currency
    and taken.original.amount == -sign * wrong.original.amount
    and put.original.amount == sign * wrong.original.amount
    and put.booked == sign * wrong.booked.amount
}

// Whether a draft is no move, or else moves one entry that did name the wrong sister. The rest of
// its match is in the right sister's books, names that entry's company and adds up to its amount.
pub spec fn is_fair_move(draft: Draft, entries: [Entry], verdicts: [Verdict]) -> Bool {
  draft.purpose != :wrong_sister or any wrong in 0..entries.size {
    any right in 0..entries.size {
      is_whole_mix_up_at_end(entries, verdicts, wrong, right)
        and is_move_of(draft, entries[wrong], entries[right])
    }
  }
}

pub spec fn is_move_for(draft: Draft, finding: Finding) -> Bool {
  finding.cause == :wrong_sister and every wrong in finding.entries {
    every right in finding.entries {
      if is_mix_up(wrong, right) { is_move_of(draft, wrong, right) }
    }
  }
}

// Whether a draft's first line closes this gap exactly, for this cause.
spec fn closes(draft: Draft, pair: Pair, cause: Cause, gap: Money) -> Bool {
  [line, _] = draft.lines else return false
  purpose: Purpose = match cause {
    :timing => :timing
    :wrong_sister => :wrong_sister
    :disputed => :disputed
    :one_sided => :one_sided
  }

  draft.purpose == purpose
    and pair_of(draft.company, line) == pair
    and line.original.currency == gap.currency
    and line.original.amount == -gap.amount
}

// A mix-up is found in both of its pairs, and is drafted for the wrong one.
spec fn calls_for(finding: Finding, pair: Pair, cause: Cause, gap: Money) -> Bool {
  finding.pair == pair
    and finding.cause == cause
    and finding.gap == gap
    and (cause != :wrong_sister or right_pair(finding) != pair)
}

// Whether each of a pair's gaps has a draft of its own, and no correction is without a gap.
pub spec fn drafts_each_gap_once(drafts: [Draft], findings: [Finding], pair: Pair) -> Bool {
  every cause: Cause {
    every gap: Money {
      drafts.sum(draft => Int(closes(draft, pair, cause, gap)))
        == findings.sum(finding => Int(calls_for(finding, pair, cause, gap)))
    }
  }
}

spec fn line_gap(company: CompanyId, line: Line, pair: Pair, currency: Currency) -> Int {
  if pair_of(company, line) == pair and line.original.currency == currency {
    line.original.amount
  } else {
    0
  }
}

spec fn draft_gap(draft: Draft, pair: Pair, currency: Currency) -> Int {
  [first, second] = draft.lines else return 0
  if draft.purpose == :timing_reversal { return 0 }
  line_gap(draft.company, first, pair, currency) + line_gap(draft.company, second, pair, currency)
}

// What the drafts add to a pair's month-end receivable minus payable, in one original currency.
// By `is_dated_right`, only the reversals fall after month end.
pub spec fn drafted_gap(drafts: [Draft], pair: Pair, currency: Currency) -> Int {
  drafts.sum(draft => draft_gap(draft, pair, currency))
}

// One side of one pair, in one original currency.
data Holding { pair: Pair, side: Side, currency: Currency }

type Measure = original | booked

spec fn holding_of(company: CompanyId, line: Line) -> Holding? {
  side: Side = if line.account == :receivable { :receivable } else { :payable }
  Holding { pair: try pair_of(company, line), side, currency: line.original.currency }
}

spec fn line_amount(company: CompanyId, line: Line, holding: Holding, measure: Measure) -> Int {
  if holding_of(company, line) != holding { return 0 }
  if measure == :original { line.original.amount } else { line.booked }
}

spec fn entry_amount(entry: Entry, holding: Holding, measure: Measure) -> Int {
  its_holding = Holding { pair: entry.pair, side: entry.side, currency: entry.original.currency }
  if entry.is_late or its_holding != holding { return 0 }
  amount = if measure == :original { entry.original.amount } else { entry.booked.amount }
  if entry.side == :receivable { amount } else { -amount }
}

spec fn correction_amount(draft: Draft, holding: Holding, measure: Measure) -> Int {
  [first, second] = draft.lines else return 0
  if draft.purpose is :timing_reversal | :exchange { return 0 }
  line_amount(draft.company, first, holding, measure)
    + line_amount(draft.company, second, holding, measure)
}

// A holding's month-end balance, with debits positive, after the corrections and before it's
// revalued.
spec fn corrected(entries: [Entry], drafts: [Draft], holding: Holding, measure: Measure) -> Int {
  entries.sum(entry => entry_amount(entry, holding, measure))
    + drafts.sum(draft => correction_amount(draft, holding, measure))
}

// Whether a draft is no revaluation, or else takes one corrected book balance to just what that
// company's own original balance is worth. The sister's figures play no part in that, so it can't
// take up what the two disagree on.
pub spec fn is_fair_revaluation(
  draft: Draft,
  group: Group,
  entries: [Entry],
  drafts: [Draft],
) -> Bool {
  if draft.purpose != :exchange { return true }
  [line, offset] = draft.lines else return false
  holding = holding_of(draft.company, line) else return false
  company = group.companies.get(draft.company) else return false
  worth = corrected(entries, drafts, holding, :original) * holding.currency.unit_worth
  offset.account == :exchange
    and line.booked != 0
    and is_nearest(
      corrected(entries, drafts, holding, :booked) + line.booked,
      worth,
      company.currency,
    )
}

// Whether a draft posts an exchange gain or loss on a debt in the company's own currency, which no
// rate could have caused.
pub spec fn blames_rates_at_home(draft: Draft, group: Group) -> Bool {
  draft.lines is [line, _]
    and (any each in draft.lines { each.account == :exchange })
    and group.companies.get(draft.company)?.currency == line.original.currency
}

pub proof fn rates_are_not_blamed_at_home(
  group: Group,
  entries: [Entry],
  verdicts: [Verdict],
  drafts: [Draft],
  rule: Rule,
) {
  require every entry in entries { ledger.is_sound(entry, group) }
  require every draft in drafts {
    respects(draft, rule)
      and is_at_closing_rate(draft, group)
      and is_fair_move(draft, entries, verdicts)
      and is_fair_revaluation(draft, group, entries, drafts)
  }

  claim every draft in drafts { not blames_rates_at_home(draft, group) }

  prove every holding: Holding {
    if is_at_home(holding, group) {
      corrected(entries, drafts, holding, :booked) == corrected(entries, drafts, holding, :original)
    }
  } by {
    prove every entry in entries {
      entry_amount(entry, holding, :booked) == entry_amount(entry, holding, :original)
    }

    prove every draft in drafts {
      correction_amount(draft, holding, :booked) == correction_amount(draft, holding, :original)
    }
  }
}

spec fn is_at_home(holding: Holding, group: Group) -> Bool {
  keeper = if holding.side == :receivable { holding.pair.seller } else { holding.pair.buyer }
  group.companies.get(keeper)?.currency == holding.currency
}

spec fn revalues(draft: Draft, holding: Holding) -> Bool {
  draft.purpose == :exchange
    and draft.lines is [line, _]
    and holding_of(draft.company, line) == holding
}

spec fn times_revalued(drafts: [Draft], holding: Holding) -> Int {
  drafts.sum(draft => Int(revalues(draft, holding)))
}

pub spec fn revalues_at_most_once(drafts: [Draft]) -> Bool {
  every holding: Holding { times_revalued(drafts, holding) <= 1 }
}

spec fn line_booked(company: CompanyId, line: Line, pair: Pair, side: Side) -> Int {
  line_amount(company, line, Holding { pair, side, currency: line.original.currency }, :booked)
}

// One side's corrected book balance, over all its original currencies.
spec fn corrected_side(entries: [Entry], drafts: [Draft], pair: Pair, side: Side) -> Int {
  entries.sum(
    entry => entry_amount(entry, Holding { pair, side, currency: entry.original.currency }, :booked)
  ) + drafts.sum(draft => correction_booked(draft, pair, side))
}

spec fn correction_booked(draft: Draft, pair: Pair, side: Side) -> Int {
  [first, second] = draft.lines else return 0
  if draft.purpose is :timing_reversal | :exchange { return 0 }
  line_booked(draft.company, first, pair, side) + line_booked(draft.company, second, pair, side)
}

// Whether a holding needs no revaluation, as its pair has no difference once it's corrected, or
// it's at the closing rate already.
spec fn needs_no_revaluation(
  holding: Holding,
  group: Group,
  entries: [Entry],
  drafts: [Draft],
) -> Bool {
  seller = group.companies.get(holding.pair.seller) else return true
  buyer = group.companies.get(holding.pair.buyer) else return true
  difference = corrected_side(entries, drafts, holding.pair, :receivable)
      * seller.currency.unit_worth
    + corrected_side(entries, drafts, holding.pair, :payable) * buyer.currency.unit_worth
  keeper = if holding.side == :receivable { seller } else { buyer }
  worth = corrected(entries, drafts, holding, :original) * holding.currency.unit_worth
  is_nearest(0, difference, group.currency)
    or is_nearest(corrected(entries, drafts, holding, :booked), worth, keeper.currency)
}

pub spec fn revalues_all_that_differs(
  drafts: [Draft],
  group: Group,
  entries: [Entry],
  pair: Pair,
) -> Bool {
  every holding: Holding {
    holding.pair != pair
      or times_revalued(drafts, holding) >= 1
      or needs_no_revaluation(holding, group, entries, drafts)
  }
}

spec fn side_total(held: Map<(Side, Currency), Position>, side: Side) -> Int {
  held.entry_list().sum(each => if each.key.0 == side { each.value.booked } else { 0 })
}

spec fn Positions.booked(self, pair: Pair, side: Side) -> Int {
  if @by_pair.get(pair) is some(held) { side_total(held, side) } else { 0 }
}

spec fn Positions.held(self, holding: Holding, measure: Measure) -> Int {
  held = @by_pair.get(holding.pair) else return 0
  position = held.get((holding.side, holding.currency)) else return 0
  if measure == :original { position.original } else { position.booked }
}

spec fn Positions.holds(self, entries: [Entry], drafts: [Draft]) -> Bool {
  (every holding: Holding {
    every measure: Measure {
      @held(holding, measure) == corrected(entries, drafts, holding, measure)
    }
  })
    and every pair: Pair {
      every side: Side {
        @booked(pair, side) == corrected_side(entries, drafts, pair, side)
      }
    }
}
