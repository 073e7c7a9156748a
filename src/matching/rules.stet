// The terms in which claims and proofs speak of matches. None of this runs.
//
// Some come in two forms. One that ends in `_so_far` is about a pass, in which an entry may have no
// verdict yet. One that ends in `_at_end` is about the verdicts that `pair_up` returns.
part of matching

pub spec fn signed(entry: Entry) -> Int {
  if entry.side == :receivable { entry.original.amount } else { -entry.original.amount }
}

// Whether `right` is on the other side from `wrong`, in its currency, and names the company that
// keeps `wrong`, but is kept by a company that `wrong` doesn't name.
pub spec fn is_mix_up(wrong: Entry, right: Entry) -> Bool {
  same_seller = wrong.pair.seller == right.pair.seller
  same_buyer = wrong.pair.buyer == right.pair.buyer
  not wrong.is_late
    and wrong.original.currency == right.original.currency
    and wrong.side != right.side
    and if wrong.side == :receivable {
      same_seller and not same_buyer
    } else {
      same_buyer and not same_seller
    }
}

// Whether two entries are in the same books, with the same sister and in the same currency.
pub spec fn is_beside(entry: Entry, other: Entry) -> Bool {
  entry.pair == other.pair
    and entry.side == other.side
    and entry.original.currency == other.original.currency
}

pub spec fn signed_at(entries: [Entry], at: Int) -> Int {
  if entries.get(at) is some(entry) { signed(entry) } else { 0 }
}

// What one entry adds to a match's receivables minus its payables.
pub spec fn match_share(entries: [Entry], verdict: Verdict?, at: Int, match_id: Int) -> Int {
  if verdict?.match_id == match_id { signed_at(entries, at) } else { 0 }
}

// A match's receivables minus its payables.
pub spec fn match_gap_at_end(entries: [Entry], verdicts: [Verdict], match_id: Int) -> Int {
  range_list(0, entries.size).sum(at => match_share(entries, verdicts.get(at), at, match_id))
}

// Whether the match that's named after `wrong` is a mix-up. Its other half is `right` and any
// entries beside it, and adds up to the wrong entry's amount.
pub spec fn is_whole_mix_up_at_end(
  entries: [Entry],
  verdicts: [Verdict],
  wrong: Int,
  right: Int,
) -> Bool {
  verdicts.size == entries.size
    and 0 <= wrong < entries.size
    and 0 <= right < entries.size
    and is_mix_up(entries[wrong], entries[right])
    and verdicts[wrong].match_id == wrong
    and verdicts[right].match_id == wrong
    and (every at, verdict in verdicts {
      if verdict.match_id == wrong {
        verdict.cause == :wrong_sister and (at == wrong or is_beside(entries[at], entries[right]))
      }
    })
    and match_gap_at_end(entries, verdicts, wrong) == 0
}

// Whether every entry that's put down to a wrong sister is in such a mix-up.
pub spec fn are_mix_ups_whole_at_end(entries: [Entry], verdicts: [Verdict]) -> Bool {
  every verdict in verdicts {
    if verdict.cause == :wrong_sister {
      any right in 0..entries.size {
        is_whole_mix_up_at_end(entries, verdicts, verdict.match_id, right)
      }
    }
  }
}

spec fn match_gap_so_far(entries: [Entry], verdicts: [Verdict?], match_id: Int) -> Int {
  range_list(0, entries.size)
    .sum(at => match_share(entries, verdicts.get(at) else none, at, match_id))
}

spec fn is_whole_mix_up_so_far(
  entries: [Entry],
  verdicts: [Verdict?],
  verdict: Verdict,
  right: Int,
) -> Bool {
  verdicts.size == entries.size
    and verdict.match_id < entries.size
    and 0 <= right < entries.size
    and is_mix_up(entries[verdict.match_id], entries[right])
    and verdicts[right] == verdict
    and match_gap_so_far(entries, verdicts, verdict.match_id) == 0
    and every at, found in verdicts {
      found != verdict or at == verdict.match_id or is_beside(entries[at], entries[right])
    }
}

// A match is named after one of its entries. A mix-up is named after the wrong one, and the others
// are its other half.
spec fn are_matches_whole_so_far(entries: [Entry], verdicts: [Verdict?]) -> Bool {
  verdicts.size == entries.size and every found in verdicts {
    if found is some(verdict) {
      verdict.match_id < verdicts.size
        and verdicts[verdict.match_id] == found
        and (verdict.cause != :wrong_sister or any right in 0..verdicts.size {
          is_whole_mix_up_so_far(entries, verdicts, verdict, right)
        })
    }
  }
}

// Whether the first of `members` names the wrong sister, and the others are its other half.
spec fn is_mix_up_among(entries: [Entry], members: [Size]) -> Bool {
  members.size >= 2
    and (every at in members { at < entries.size })
    and is_mix_up(entries[members[0]], entries[members[1]])
    and (every at in members[1..] { is_beside(entries[at], entries[members[1]]) })
    and members.sum(at => signed_at(entries, at)) == 0
}
