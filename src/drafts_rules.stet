// The terms in which the claims say what the drafts have to be. None of this runs, and it calls
// none of the code that it judges.
part of drafts

spec fn prevailing(rule: Rule, pair: Pair) -> CompanyId {
  match rule {
    :seller => pair.seller
    :buyer => pair.buyer
    :senior => min(pair.seller, pair.buyer)
  }
}

// The pair whose balance a line changes, if it's on an intercompany account.
spec fn pair_of(company: CompanyId, line: Line) -> Pair? {
  match line.account {
    :receivable => Pair { seller: company, buyer: line.sister }
    :payable => Pair { seller: line.sister, buyer: company }
    :in_transit | :suspense | :exchange => none
  }
}

pub spec fn is_dated_right(draft: Draft, group: Group) -> Bool {
  month_end = group.month.last_day()
  if draft.purpose == :timing_reversal {
    month_end.plus_days(1) == draft.date and draft.date > month_end
  } else {
    draft.date == month_end
  }
}

// Whether a draft leaves the prevailing books alone, unless it only moves an entry or revalues.
pub spec fn respects(draft: Draft, rule: Rule) -> Bool {
  offset: Account = match draft.purpose {
    :timing | :timing_reversal => :in_transit
    :disputed | :one_sided => :suspense
    :wrong_sister | :exchange => return true
  }

  pair_of(draft.company, draft.lines[0]) is some(pair)
    and draft.company != prevailing(rule, pair)
    and draft.lines[1].account == offset
}

// Whether each line's book amount is its original amount at the closing rate. A move and a
// revaluation have rules of their own.
pub spec fn is_at_closing_rate(draft: Draft, group: Group) -> Bool {
  draft.purpose is :wrong_sister | :exchange or every line in draft.lines {
    worth = line.original.amount * line.original.currency.unit_worth
    group.companies.get(draft.company) is some(company)
      and is_nearest(line.booked, worth, company.currency)
  }
}

spec fn is_opposite(line: Line, other: Line) -> Bool {
  line.account == other.account
    and line.sister == other.sister
    and line.reference == other.reference
    and line.original.currency == other.original.currency
    and line.original.amount == -other.original.amount
    and line.booked == -other.booked
}

spec fn is_reversal_of(draft: Draft, bridge: Draft) -> Bool {
  [first, second] = draft.lines else return false
  [their_first, their_second] = bridge.lines else return false
  draft.purpose == :timing_reversal
    and draft.company == bridge.company
    and is_opposite(first, their_first)
    and is_opposite(second, their_second)
}

// This is 1 if a draft posts this very bridge, and -1 if it takes it back.
spec fn bridging(draft: Draft, bridge: Draft) -> Int {
  is_same = draft.company == bridge.company and draft.lines == bridge.lines
  if draft.purpose == :timing and is_same {
    1
  } else if is_reversal_of(draft, bridge) {
    -1
  } else {
    0
  }
}

// Whether each bridge is taken back exactly once, and nothing else is.
pub spec fn are_bridges_reversed(drafts: [Draft]) -> Bool {
  every bridge: Draft { drafts.sum(draft => bridging(draft, bridge)) == 0 }
}
