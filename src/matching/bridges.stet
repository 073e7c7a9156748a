// Recognizes the bridges that were drafted for a month end, once they've been posted.
part of matching

// Returns each entry on a month's last day that's taken back on the next, with its reversal. A
// posted bridge looks like that, but so may an accrual, or an invoice and its payment.
fn Matcher.bridges_among(self, members: [Size]) -> List<Reversal> {
  var awaiting = Map<(Booking, time.Date), List<Size>>(), bridges = List<Reversal>()
  for at in members {
    entry = @entries[at]
    if entry.date.plus_days(1) is some(next) and next.day == 1 {
      awaiting.get_or_insert((Booking.of(entry).reversed(), next), []).push(at)
    } else if entry.date.day == 1 {
      edit waiting = awaiting.get((Booking.of(entry), entry.date)) else continue
      if waiting.pop() is some(bridge) { bridges.push(Reversal(bridge, at)) }
    }
  }

  bridges
}

// Returns the bridges of earlier months that have taken other entries' partners, each with its
// reversal. A bridge shows that it's in the way if one of the two is left over, or its books have
// leftovers like both.
fn Matcher.stale_bridges(self) -> List<Reversal> {
  bridges = @bridges_among(@in_play.filter(at => {
    not @entries[at].is_late and @verdicts[at]?.basis != :reversal
  }))

  if bridges.is_empty() { return [] }
  leftovers = @leftovers_by(entry => if entry.is_late { none } else { amount_in_books(entry) })

  bridges.filter(bridge => {
    Entry { pair, side, original, .. } = @entries[bridge.entry]
    @verdicts[bridge.entry] is none
      or @verdicts[bridge.opposite()] is none
      or (leftovers.has((pair, side, original)) and leftovers.has((pair, side, original.negated())))
  })
}

// Returns this month's bridges, in the pairs that still have a disagreement.
fn Matcher.bridges_in_doubt(self) -> List<Reversal> {
  bridges = @bridges_among(@in_play)
    .filter(bridge => @entries[bridge.opposite()].is_late and not @entries[bridge.entry].is_late)

  if bridges.is_empty() { return [] }
  unsettled = Set.of(@unsettled().map(topic => topic.pair))
  bridges.filter(bridge => unsettled.has(@entries[bridge.entry].pair))
}

// Joins each bridge and its reversal to a match that has the bridge's reference, and just the gap
// that it closes. `without` is the matching from which the bridges were left out.
fn Matcher.bridged(self, bridges: [Reversal], without: Matcher) -> List<Match> {
  // What only looks like a bridge may have a partner, which is left over without it.
  needed = Set.of(without.in_play.filter_map(at => {
    if without.verdicts[at] is none and not @entries[at].is_late { @verdicts[at] } else { none }
  }))

  var spare = Map<(Topic, Currency, Amount), List<Reversal>>()
  for bridge in bridges {
    if @verdicts[bridge.entry] is some(verdict) and needed.has(verdict) { continue }
    entry = @entries[bridge.entry]
    closed = (Topic.of(entry), entry.original.currency, -entry.gap())
    spare.get_or_insert(closed, []).push(bridge)
  }

  var found = List<Match>()
  for Match { members, .. } in without.matches() {
    in_month = members.filter(at => not @entries[at].is_late)
    gap = in_month.sum(at => @entries[at].gap())
    if gap == 0 { continue }
    for at in in_month {
      entry = @entries[at]
      edit fitting = spare.get((Topic.of(entry), entry.original.currency, gap)) else continue
      bridge = fitting.pop() else continue
      found.push(Match { members: members + bridge.members(), basis: :bridge })
      break
    }
  }

  found
}
