// The ordinary steps, which match entries within one pair. `one_pass` gives their order.
part of matching

// Matches what both sides have booked next month under one reference, in the same amount or total.
// It leaves the month's gap as it was, so half of it mustn't be taken to close that. But the
// month's own entries have first call on the same amount or total.
fn Matcher.match_next_month(edit self) {
  var awaited = Set<Size>()
  groups = @leftovers_by(entry => (entry.pair, try reference_of(entry), entry.original))
  for _, members in groups {
    for (up, down) in @opposites(members, none) {
      match (@entries[up].is_late, @entries[down].is_late) {
        (true, true) => @settle([up, down], :reference, :timing)
        (true, false) => awaited.add(up)
        (false, true) => awaited.add(down)
        (false, false) => {}
      }
    }
  }

  totals = @leftovers_by(entry => {
    (entry.pair, try reference_of(entry), entry.original.currency, entry.original.amount > 0)
  })

  for _, members in totals {
    for_month = if @entries[members[0]].is_late { 0 } else { @count_until_agreed(members) else 0 }
    rest = members[for_month..].filter(at => @entries[at].is_late and not awaited.has(at))
    if @count_until_agreed(rest) is some(count) { @settle(rest[..count], :reference, :timing) }
  }
}

// Matches a reference whose totals agree at month end, or come to agree afterward. Either side may
// have split it over several entries.
fn Matcher.match_reference_totals(edit self) {
  groups = @leftovers_by(entry => (entry.pair, try reference_of(entry), entry.original.currency))
  for _, members in groups {
    side = @entries[members[0]].side
    if members.all(at => @entries[at].side == side) { continue }
    if @count_until_agreed(members) is some(count) {
      @settle(members[..count], :reference, :timing)
    }
  }
}

// Returns how many entries it takes to cover the month and leave no gap.
fn Matcher.count_until_agreed(self, members: [Size]) -> Size? {
  var gap: Amount = 0
  for position, at in members {
    gap += @entries[at].gap()
    covers_month = members.get(position + 1).map(next => @entries[next].is_late) else true
    if gap == 0 and covers_month { return position + 1 }
  }

  none
}

fn Matcher.match_reference_and_amount(edit self) {
  groups = @leftovers_by(entry => (entry.pair, try reference_of(entry), entry.original))
  for _, members in groups { @pair_off(members, none, :reference) }
}

// Matches what both sides booked under one reference, in different amounts or currencies. Invoices
// and payments are kept apart, and a side's late entries only count if it has none in the month.
fn Matcher.match_disputes(edit self) {
  groups = @leftovers_by(entry => (entry.pair, try reference_of(entry), entry.original.amount > 0))
  for _, members in groups {
    sold = @month_or_else_late(members.filter(at => @entries[at].side == :receivable))
    bought = @month_or_else_late(members.filter(at => @entries[at].side == :payable))
    if sold.is_empty() or bought.is_empty() or @entries[members[0]].is_late { continue }
    @settle(sold + bought, :reference, :disputed)
  }
}

fn Matcher.month_or_else_late(self, members: [Size]) -> List<Size> {
  in_month = members.filter(at => not @entries[at].is_late)
  if in_month.is_empty() { members } else { in_month }
}

fn Matcher.match_amount_and_date(edit self, offered: [Size], window: Days) {
  groups = @leftovers_among(offered, entry => (entry.pair, entry.original))
  for _, members in groups { @pair_off(members, window, :amount_and_date) }
}

// Matches an entry with its opposite in the same books.
fn Matcher.match_reversals(edit self, offered: [Size]) {
  groups = @leftovers_among(offered, entry => {
    size = entry.original.amount.abs()
    (entry.pair, entry.side, entry.reference_key, entry.original.currency, size)
  })

  for _, members in groups { @pair_off(members, none, :reversal) }
}

// Matches equal amounts up to month end, however far apart, if neither has a reference. Nothing
// else ties such an entry to the draft that was posted for it at month end.
fn Matcher.match_without_references(edit self) {
  groups = @leftovers_by(entry => {
    if entry.is_late or not entry.reference_key.is_empty() { return none }
    (entry.pair, entry.original)
  })

  for _, members in groups { @pair_off(members, none, :amount_alone) }
}

fn Matcher.pair_off(edit self, members: [Size], window: Days?, basis: Basis) {
  for (up, down) in @opposites(members, window) { @settle([up, down], basis, :timing) }
}
