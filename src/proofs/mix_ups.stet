// Why the two findings of a mix-up cancel each other, once its wrong entry is moved.
part of findings

// The first of the other entries in an entry's match.
spec fn partner_of(verdicts: [Verdict], at: Int) -> Int {
  match_id = verdicts.get(at)?.match_id
  range_list(0, verdicts.size)
      .find_where(other => other != at and match_id == verdicts[other].match_id)
    else at
}

// Whether this is the pair of a mix-up's right half.
spec fn belongs_in(entries: [Entry], verdicts: [Verdict], match_id: Int, pair: Pair) -> Bool {
  entries.get(partner_of(verdicts, match_id))?.pair == pair
}

spec fn moved_share(
  entries: [Entry],
  verdicts: [Verdict],
  at: Int,
  pair: Pair,
  currency: Currency,
) -> Int {
  entry = entries.get(at) else return 0
  verdict = verdicts.get(at) else return 0
  if verdict.cause != :wrong_sister or entry.original.currency != currency { return 0 }
  if belongs_in(entries, verdicts, verdict.match_id, pair) { signed(entry) } else { 0 }
}

spec fn moved_shares(
  gaps: [MapEntry<Place, Amount>],
  entries: [Entry],
  verdicts: [Verdict],
  pair: Pair,
  currency: Currency,
) -> Int {
  gaps.sum(gap => {
    if gap.key.cause != :wrong_sister or gap.key.currency != currency { return 0 }
    if belongs_in(entries, verdicts, gap.key.match_id, pair) { gap.value } else { 0 }
  })
}

spec fn place_share(place: Place, entries: [Entry], verdicts: [Verdict], at: Int) -> Int {
  entry = entries.get(at) else return 0
  verdict = verdicts.get(at) else return 0
  is_here = place.pair == entry.pair
    and place.currency == entry.original.currency
    and place.cause == verdict.cause
    and place.match_id == verdict.match_id
  if is_here { signed(entry) } else { 0 }
}

// What the first `count` entries add to a wrong sister's gap.
spec fn place_gap(place: Place, entries: [Entry], verdicts: [Verdict], count: Int) -> Int {
  range_list(0, count).sum(at => place_share(place, entries, verdicts, at))
}

// Whether each match has its own entries, in order, and no others.
spec fn are_members(by_match: Map<Size, List<Size>>, verdicts: [Verdict]) -> Bool {
  (every at, verdict in verdicts {
    by_match.get(verdict.match_id) is some(members) and members.has(at)
  })
    and every match_id, members in by_match {
      every position, at in members {
        verdicts.get(at)?.match_id == match_id and (position == 0 or members[position - 1] < at)
      }
    }
}

// Any entry of a mix-up's right half can stand for it, and so the first can.
proof fn partner_is_right(entries: [Entry], verdicts: [Verdict], at: Int) {
  require matching.are_mix_ups_whole_at_end(entries, verdicts), 0 <= at < verdicts.size
  require verdicts[at].cause == :wrong_sister

  claim matching.is_whole_mix_up_at_end(
    entries,
    verdicts,
    verdicts[at].match_id,
    partner_of(verdicts, verdicts[at].match_id),
  )
}

// A mix-up's gap is the wrong entry's in one pair, and its opposite in the other.
proof fn gap_of_half(place: Place, entries: [Entry], verdicts: [Verdict]) {
  require matching.are_mix_ups_whole_at_end(entries, verdicts), verdicts.size == entries.size
  require place.cause == :wrong_sister, place_gap(place, entries, verdicts, entries.size) != 0

  claim matching.is_whole_mix_up_at_end(
    entries,
    verdicts,
    place.match_id,
    partner_of(verdicts, place.match_id),
  )
  claim place.currency == entries[place.match_id].original.currency
  claim place.pair == entries[place.match_id].pair
    or belongs_in(entries, verdicts, place.match_id, place.pair)
  claim place_gap(place, entries, verdicts, entries.size)
    == if place.pair == entries[place.match_id].pair {
      signed(entries[place.match_id])
    } else {
      -signed(entries[place.match_id])
    }

  all = range_list(0, entries.size)
  wrong = place.match_id
  member = all.first_where(at => place_share(place, entries, verdicts, at) != 0) else return
  partner_is_right(entries, verdicts, member)
  if place.pair == entries[wrong].pair {
    sum_differs_at(all, wrong, at => place_share(place, entries, verdicts, at), _ => 0)
  } else {
    sum_differs_at(
      all,
      wrong,
      at => place_share(place, entries, verdicts, at),
      at => matching.match_share(entries, verdicts.get(at), at, wrong),
    )
  }
}

proof fn gap_of_right_half(place: Place, entries: [Entry], verdicts: [Verdict], right: Int) {
  require matching.is_whole_mix_up_at_end(entries, verdicts, place.match_id, right)
  require place.cause == :wrong_sister, place.pair == entries[right].pair
  require place.currency == entries[right].original.currency

  claim place_gap(place, entries, verdicts, entries.size) == -signed(entries[place.match_id])

  sum_differs_at(
    range_list(0, entries.size),
    place.match_id,
    at => place_share(place, entries, verdicts, at),
    at => matching.match_share(entries, verdicts.get(at), at, place.match_id),
  )
}

spec fn has_gap(gaps: [MapEntry<Place, Amount>], pair: Pair) -> Bool {
  any gap in gaps { gap.key.pair == pair and gap.value != 0 }
}

// What an entry adds to a pair through one match, if that's a mix-up that belongs there.
spec fn moved_by(
  entries: [Entry],
  verdicts: [Verdict],
  match_id: Int,
  at: Int,
  pair: Pair,
  currency: Currency,
) -> Int {
  if verdicts.get(at)?.match_id == match_id {
    moved_share(entries, verdicts, at, pair, currency)
  } else {
    0
  }
}

proof fn one_mix_up_cancels(
  entries: [Entry],
  verdicts: [Verdict],
  match_id: Int,
  pair: Pair,
  currency: Currency,
) {
  require matching.are_mix_ups_whole_at_end(entries, verdicts), verdicts.size == entries.size

  claim range_list(0, entries.size)
      .sum(at => moved_by(entries, verdicts, match_id, at, pair, currency))
    == 0

  all = range_list(0, entries.size)
  member = all.first_where(at => moved_by(entries, verdicts, match_id, at, pair, currency) != 0)
    else return
  partner_is_right(entries, verdicts, member)
  sum_same(
    all,
    at => moved_by(entries, verdicts, match_id, at, pair, currency),
    at => matching.match_share(entries, verdicts.get(at), at, match_id),
  )
}

proof fn mix_ups_cancel(entries: [Entry], verdicts: [Verdict], pair: Pair, currency: Currency) {
  require matching.are_mix_ups_whole_at_end(entries, verdicts), verdicts.size == entries.size

  claim range_list(0, entries.size).sum(at => moved_share(entries, verdicts, at, pair, currency))
    == 0

  // Think of a table in which each entry's row has its share in its match's column.
  all = range_list(0, entries.size)
  prove every at in 0..entries.size {
    all.sum(match_id => moved_by(entries, verdicts, match_id, at, pair, currency))
      == moved_share(entries, verdicts, at, pair, currency)
  } by {
    if verdicts[at].cause == :wrong_sister {
      sum_differs_at(
        all,
        verdicts[at].match_id,
        match_id => moved_by(entries, verdicts, match_id, at, pair, currency),
        _ => 0,
      )
    }
  }

  // Each column adds up to nothing, so the rows do too.
  prove every match_id in 0..entries.size {
    all.sum(at => moved_by(entries, verdicts, match_id, at, pair, currency)) == 0
  } by {
    one_mix_up_cancels(entries, verdicts, match_id, pair, currency)
  }

  sum_by_rows_or_columns(
    all,
    all,
    (at, match_id) => moved_by(entries, verdicts, match_id, at, pair, currency),
    at => moved_share(entries, verdicts, at, pair, currency),
    _ => 0,
  )
}
