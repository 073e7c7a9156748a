// Why the two findings of a mix-up cancel each other, once its wrong entry is moved.
part of findings

// The other entry of the mix-up that an entry is in.
spec fn partner_of(verdicts: [Verdict], at: Int) -> Int {
  match_id = verdicts.get(at)?.match_id
  range_list(0, verdicts.size)
      .find_where(other => other != at and match_id == verdicts[other].match_id)
    else at
}

// Whether this is the pair of a mix-up's right entry.
spec fn belongs_in(entries: [Entry], verdicts: [Verdict], match_id: Int, pair: Pair) -> Bool {
  entries.get(partner_of(verdicts, match_id))?.pair == pair
}

spec fn moved_share(
  entries: [Entry],
  verdicts: [Verdict],
  at: Int,
  pair: Pair,
  currency: Currency,
) -> Int {
  entry = entries.get(at) else return 0
  verdict = verdicts.get(at) else return 0
  if verdict.cause != :wrong_sister or entry.original.currency != currency { return 0 }
  if belongs_in(entries, verdicts, verdict.match_id, pair) { signed(entry) } else { 0 }
}

spec fn moved_shares(
  gaps: [MapEntry<Place, Amount>],
  entries: [Entry],
  verdicts: [Verdict],
  pair: Pair,
  currency: Currency,
) -> Int {
  gaps.sum(gap => {
    if gap.key.cause != :wrong_sister or gap.key.currency != currency { return 0 }
    if belongs_in(entries, verdicts, gap.key.match_id, pair) { gap.value } else { 0 }
  })
}

spec fn is_place_of(place: Place, entry: Entry, verdict: Verdict) -> Bool {
  place.pair == entry.pair
    and place.currency == entry.original.currency
    and place.cause == verdict.cause
    and place.match_id == verdict.match_id
}

// Whether a wrong sister's gap is that of just one of the first `count` entries.
spec fn is_entry_share(
  place: Place,
  gap: Int,
  entries: [Entry],
  verdicts: [Verdict],
  count: Int,
) -> Bool {
  place.cause != :wrong_sister
    or (count <= entries.size and count <= verdicts.size and any at in 0..count {
      is_place_of(place, entries[at], verdicts[at]) and gap == signed(entries[at])
    })
}

// Whether each match has its own entries, in order, and no others.
spec fn are_members(by_match: Map<Size, List<Size>>, verdicts: [Verdict]) -> Bool {
  (every at, verdict in verdicts {
    by_match.get(verdict.match_id) is some(members) and members.has(at)
  })
    and every match_id, members in by_match {
      every position, at in members {
        verdicts.get(at)?.match_id == match_id and (position == 0 or members[position - 1] < at)
      }
    }
}

proof fn two_members(members: [Size], a: Int, b: Int) {
  require a != b, (any at in members { at == a }), any at in members { at == b }
  require every position, at in members {
    (at == a or at == b) and (position == 0 or members[position - 1] < at)
  }

  claim members.size == 2 and members[0] == min(a, b) and members[1] == max(a, b)
}

spec fn has_partner(entries: [Entry], verdicts: [Verdict], at: Int) -> Bool {
  partner = partner_of(verdicts, at)
  verdicts.size == entries.size
    and 0 <= at < entries.size
    and 0 <= partner < entries.size
    and partner_of(verdicts, partner) == at
    and verdicts[partner].match_id == verdicts[at].match_id
    and verdicts[partner].cause == verdicts[at].cause
    and entries[partner].original.currency == entries[at].original.currency
    and signed(entries[partner]) == -signed(entries[at])
}

proof fn partners_are_mutual(entries: [Entry], verdicts: [Verdict], at: Int) {
  require matching.are_mix_ups_paired(entries, verdicts), 0 <= at < verdicts.size
  require verdicts[at].cause == :wrong_sister

  claim has_partner(entries, verdicts, at)

  // The search from the wrong entry finds the right one, and the search from that finds it again.
  wrong = verdicts[at].match_id
  prove matching.is_mix_up_match(entries, verdicts, wrong, partner_of(verdicts, wrong))
  prove range_list(0, verdicts.size)[wrong] == wrong
}

proof fn mix_ups_cancel(entries: [Entry], verdicts: [Verdict]) {
  require verdicts.size == entries.size

  claim if matching.are_mix_ups_paired(entries, verdicts) {
    every pair: Pair {
      every currency: Currency {
        range_list(0, entries.size).sum(at => moved_share(entries, verdicts, at, pair, currency))
          == 0
      }
    }
  }

  if matching.are_mix_ups_paired(entries, verdicts) {
    prove every at, verdict in verdicts {
      if verdict.cause == :wrong_sister { has_partner(entries, verdicts, at) }
    } by {
      partners_are_mutual(entries, verdicts, at)
    }

    prove every pair: Pair {
      every currency: Currency {
        range_list(0, entries.size).sum(at => moved_share(entries, verdicts, at, pair, currency))
          == 0
      }
    } by {
      opposites_cancel(
        entries.size,
        at => partner_of(verdicts, at),
        at => moved_share(entries, verdicts, at, pair, currency),
      )
    }
  }
}

// Terms add up to zero if each has a partner of its own that's its opposite.
proof fn opposites_cancel(count: Int, partner: fn(Int) -> Int, term: fn(Int) -> Int) {
  require count >= 0
  require every at in 0..count {
    term(at) == 0
      or (0 <= partner(at) < count
        and partner(partner(at)) == at
        and term(partner(at)) == -term(at))
  }

  claim range_list(0, count).sum(term) == 0

  // Think of a table in which each row has its term in its partner's column.
  all = range_list(0, count)
  prove every row in 0..count {
    all.sum(column => if column == partner(row) { term(row) } else { 0 }) == term(row)
  } by {
    if term(row) != 0 {
      sum_differs_at(
        all,
        partner(row),
        column => if column == partner(row) { term(row) } else { 0 },
        _ => 0,
      )
    }
  }

  // Each column has only its partner's term, so the total equals its own negation.
  prove every column in 0..count {
    all.sum(row => if column == partner(row) { term(row) } else { 0 }) == -term(column)
  } by {
    if term(column) != 0 {
      sum_differs_at(
        all,
        partner(column),
        row => if column == partner(row) { term(row) } else { 0 },
        _ => 0,
      )
    }
  }

  sum_by_rows_or_columns(
    all,
    all,
    (row, column) => if column == partner(row) { term(row) } else { 0 },
    term,
    column => -term(column),
  )
}
