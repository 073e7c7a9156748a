// Finds the entries that were reversed and then booked again.
part of matching

// Returns the first two entries of each rebooking whose reversal is left over. A rebooking is a
// positive entry, then its opposite, then a new positive entry that the sister doesn't have, all
// under one reference and up to month end.
fn Matcher.rebookings(self) -> List<Reversal> {
  opposites = @possible_reversals()
  if opposites.all(at => @verdicts[at] is not none) { return [] }
  by_reference = @in_play.group_by(at => (@entries[at].pair, @entries[at].reference_key[..]))
  by_books = opposites.group_by(at => {
    (@entries[at].pair, @entries[at].reference_key[..], @entries[at].side)
  })

  var found = List<Reversal>()
  for (pair, reference_key, side), own in by_books {
    found.append(@rebookings_among(by_reference[(pair, reference_key)], side, own))
  }

  // The partner that one rebooking gives up would be matched with the next of that amount, and so
  // on, a round for each. So those that have canceled by themselves are returned along with it.
  left_over = Set.of(found.filter_map(each => {
    at = each.opposite()
    if @verdicts[at] is none { amount_in_books(@entries[at]) } else { none }
  }))

  found.filter(each => left_over.has(amount_in_books(@entries[each.opposite()])))
}

// Returns the negative entries up to month end that have a reference, and are either left over or
// canceled by then with their own opposite. One that's canceled as part of a batch has a partner.
fn Matcher.possible_reversals(self) -> List<Size> {
  var canceled = Set<(Size, Booking)>(), negative = List<Size>()
  for at in @in_play {
    entry = @entries[at]
    if entry.is_late or entry.reference_key.is_empty() { continue }
    if entry.original.amount < 0 {
      negative.push(at)
    } else if @verdicts[at] is some(verdict) and verdict.basis == :reversal {
      canceled.add((verdict.match_id, Booking.of(entry).reversed()))
    }
  }

  negative.filter(at => {
    verdict = @verdicts[at] else return true
    verdict.basis == :reversal and canceled.has((verdict.match_id, Booking.of(@entries[at])))
  })
}

// Finds the entry that each of `opposites` takes back, if it's rebooked afterward. They're all on
// one side, and `members` is all that either side has under their reference.
fn Matcher.rebookings_among(
  self,
  members: [Size],
  side: Side,
  opposites: [Size],
) -> List<Reversal> {
  sisters = Set.of(members.filter(at => @entries[at].side != side).map(at => @entries[at].original))
  charges = members.filter(at => {
    @entries[at].side == side and @entries[at].original.amount > 0 and not @entries[at].is_late
  })

  // If any entry can be the new one, one of the latest can. So one of those always has to stand.
  new = charges.filter(at => not sisters.has(@entries[at].original))
  last = new.last() else return []
  var latest = Set.of(new.filter(at => @entries[at].date == @entries[last].date))
  var oldest_last = charges.reversed().group_by(at => @entries[at].original)
  var found = List<Reversal>()
  for at in opposites {
    edit standing = oldest_last.get(@entries[at].original.negated()) else continue
    first = standing.last() else continue
    is_in_order = @entries[first].date <= @entries[at].date <= @entries[last].date
    if not is_in_order or (latest.size == 1 and latest.has(first)) { continue }
    _ = standing.pop()
    _ = latest.swap_remove(first)
    found.push(Reversal(first, at))
  }

  found
}
