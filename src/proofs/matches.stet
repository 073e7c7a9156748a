// Why each mix-up stays whole, as other matches are made and the leftovers get their verdicts.
part of matching

proof fn one_more_member(
  entries: [Entry],
  before: [Verdict?],
  after: [Verdict?],
  at: Int,
  verdict: Verdict,
) {
  require before.size == entries.size, after.size == entries.size, 0 <= at < entries.size
  require before[at] is none, after[at] == verdict
  require every other, found in after { other == at or found == before[other] }

  claim every match_id: Int {
    match_gap_so_far(entries, after, match_id)
      == match_gap_so_far(entries, before, match_id) + match_share(entries, verdict, at, match_id)
  } by {
    sum_differs_at(
      range_list(0, entries.size),
      at,
      each => match_share(entries, after.get(each) else none, each, match_id),
      each => match_share(entries, before.get(each) else none, each, match_id),
    )
  }
}

proof fn one_more_match(
  entries: [Entry],
  before: [Verdict?],
  after: [Verdict?],
  members: [Size],
  verdict: Verdict,
) {
  require are_matches_whole_so_far(entries, before), after.size == entries.size
  require members.size > 0, verdict.match_id == members[0]
  require every at in members { at < entries.size and before[at] is none }
  require every at, found in after {
    found == if members.has(at) { some(verdict) } else { before[at] }
  }

  require every match_id: Int {
    match_gap_so_far(entries, after, match_id)
      == match_gap_so_far(entries, before, match_id)
        + if match_id == members[0] { members.sum(at => signed_at(entries, at)) } else { 0 }
  }

  require if verdict.cause == :wrong_sister { is_mix_up_among(entries, members) }

  claim are_matches_whole_so_far(entries, after)

  // No older match has the new one's name.
  prove every found in before { found?.match_id != members[0] }
  prove match_gap_so_far(entries, before, members[0]) == 0
  prove every other: Verdict {
    every right in 0..entries.size {
      if is_whole_mix_up_so_far(entries, before, other, right) {
        is_whole_mix_up_so_far(entries, after, other, right)
      }
    }
  }
}

proof fn leftovers_join_no_match(entries: [Entry], matched: [Verdict?], verdicts: [Verdict]) {
  require are_matches_whole_so_far(entries, matched), verdicts.size == entries.size
  require every at, verdict in verdicts {
    if matched[at] is some(found) {
      verdict == found
    } else {
      verdict.match_id == at and verdict.cause != :wrong_sister
    }
  }

  claim are_mix_ups_whole_at_end(entries, verdicts)

  prove every verdict in verdicts {
    if verdict.cause == :wrong_sister {
      match_gap_at_end(entries, verdicts, verdict.match_id)
        == match_gap_so_far(entries, matched, verdict.match_id)
    }
  } by {
    if verdict.cause == :wrong_sister {
      sum_same(
        range_list(0, entries.size),
        at => match_share(entries, verdicts.get(at), at, verdict.match_id),
        at => match_share(entries, matched.get(at) else none, at, verdict.match_id),
      )
    }
  }

  prove every verdict in verdicts {
    every right in 0..entries.size {
      if verdict.cause == :wrong_sister
          and is_whole_mix_up_so_far(entries, matched, verdict, right) {
        is_whole_mix_up_at_end(entries, verdicts, verdict.match_id, right)
      }
    }
  }
}
