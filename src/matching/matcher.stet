// The state of one pass over the entries, and the lookups that its steps share.
part of matching

// Entries that belong together, and agree once next month's are counted.
data Match { members: List<Size>, basis: Basis }

// Entries are named by their position in `entries`, and every list of them here is in date order.
// `in_play` lists those that take part, whether or not they're matched yet. It leaves out
// revaluations, and the reversals that were known before the pass.
type Matcher { entries: [Entry], in_play: List<Size>, verdicts: List<Verdict?> }
  claim @verdicts.size == @entries.size
  claim are_matches_whole_so_far(@entries, @verdicts)

fn Matcher.new(entries: [Entry]) -> Matcher {
  var in_play = List<Size>()
  for at, entry in entries {
    if entry.original.amount != 0 { in_play.push(at) }
  }

  // Ties are broken by content, so that the order of the rows makes no difference.
  in_play.sort_by(at => {
    entry = entries[at]
    (
      entry.date,
      entry.reference_key[..],
      entry.gap(),
      Int(entry.side),
      entry.original.currency.code[..],
    )
  })

  Matcher { entries, in_play, verdicts: List.filled(entries.size, none) }
}

// Cancels each entry with its reversal, and hides the two from all that follows.
fn Matcher.cancel(edit self, reversals: [Reversal]) {
  claim @entries == old @entries

  for reversal in reversals { @settle(reversal.members(), :reversal, :timing) }
  @in_play = @in_play.filter(at => @verdicts[at] is none)
}

// Makes the matches that an earlier pass brought to light.
fn Matcher.match_known(edit self, known: [Match]) {
  for Match { members, basis } in known {
    // One of its entries may have been canceled since the match was found.
    if members.all(at => @verdicts[at] is none) { @settle(members, basis, :timing) }
  }
}

// Makes one match. No other function of a pass gives a verdict.
fn Matcher.settle(edit self, members: [Size], basis: Basis, cause: Cause) {
  require members.size > 0, members.all(at => @verdicts[at] is none)
  require if basis is :batch | :reversal { @leave_no_gap(members) }
  require if basis == :reversal { @is_taken_back(members[0], members[1..]) }
  proved require if cause == :wrong_sister { is_mix_up_among(@entries, members) }

  claim @entries == old @entries

  verdict = Verdict { match_id: members[0], basis, cause }
  for done, at in members {
    // Only the members' verdicts change.
    invariant every each, found in @verdicts {
      found == if members[..done].has(each) { some(verdict) } else { (old @verdicts)[each] }
    }

    // So only this match's gap does, by each member once.
    invariant every match_id: Int {
      match_gap_so_far(@entries, @verdicts, match_id)
        == match_gap_so_far(@entries, old @verdicts, match_id)
          + if match_id == members[0] {
            members[..done].sum(each => signed_at(@entries, each))
          } else {
            0
          }
    }

    if @verdicts[at] is not none { panic("no entry is in a match twice") }
    spec before = @verdicts
    @verdicts[at] = verdict
    proof one_more_member(@entries, before, @verdicts, at, verdict)
  }

  proof one_more_match(@entries, old @verdicts, @verdicts, members, verdict)
}

// Whether entries are all in one currency, and leave no gap between them.
fn Matcher.leave_no_gap(self, members: [Size]) -> Bool {
  members.all(at => @entries[at].original.currency == @entries[members[0]].original.currency)
    and members.sum(at => @entries[at].gap()) == 0
}

// Whether `others` are all in an entry's own books, and one of them has its reference.
fn Matcher.is_taken_back(self, entry: Size, others: [Size]) -> Bool {
  Entry { pair, side, reference_key, .. } = @entries[entry]
  others.all(at => @entries[at].pair == pair and @entries[at].side == side)
    and others.any(at => @entries[at].reference_key == reference_key)
}

// How far a search looks: up to month end, or at the entries after it too.
type Reach = this_month | any_date

fn Reach.covers(self, entry: Entry) -> Bool { self == :any_date or not entry.is_late }

// Returns the entries within reach that are still unmatched.
fn Matcher.leftovers(self, reach: Reach) -> List<Size> {
  @in_play.filter(at => @verdicts[at] is none and reach.covers(@entries[at]))
}

// Groups the entries that are still unmatched, and leaves out those that have no key.
fn Matcher.leftovers_by<K: Key + Copy>(self, key: fn(Entry) -> K?) -> Map<K, List<Size>> {
  @leftovers_among(@in_play, key)
}

fn Matcher.leftovers_among<K: Key + Copy>(
  self,
  offered: [Size],
  key: fn(Entry) -> K?,
) -> Map<K, List<Size>> {
  var groups = Map<K, List<Size>>()
  for at in offered {
    if @verdicts[at] is none and key(@entries[at]) is some(found) {
      groups.get_or_insert(found, []).push(at)
    }
  }

  groups
}

fn reference_of(entry: Entry) -> Text? {
  if entry.reference_key.is_empty() { none } else { entry.reference_key }
}

// Pairs gaps of one size and opposite signs, oldest first, and no more than `window` days apart.
fn Matcher.opposites(self, members: [Size], window: Days?) -> List<(Size, Size)> {
  raising = members.filter(at => @entries[at].gap() > 0)
  lowering = members.filter(at => @entries[at].gap() < 0)
  var pairs = List<(Size, Size)>(), up = 0, down = 0
  while up < raising.size and down < lowering.size {
    days = time.days_between(@entries[raising[up]].date, @entries[lowering[down]].date)
    if window is some(limit) and days.abs() > limit {
      if days > 0 { up += 1 } else { down += 1 }
      continue
    }

    pairs.push((raising[up], lowering[down]))
    up += 1
    down += 1
  }

  pairs
}

fn Matcher.dated_near(self, date: time.Date, window: Days?, members: [Size]) -> [Size] {
  limit = window else return members
  from = members.partition_point(at => time.days_between(@entries[at].date, date) > limit)
  to = members.partition_point(at => time.days_between(date, @entries[at].date) <= limit)
  members[from..to]
}

// Returns the matches whose entries agree once next month's are counted. That leaves out disputes
// and the moves that are due now, but not a mix-up whose wrong entry is next month's.
fn Matcher.matches(self) -> List<Match> {
  @in_play.group_by(at => @verdicts[at]).filter_map((found, members) => {
    verdict = try found
    if verdict.cause == :timing { Match { members, basis: verdict.basis } } else { none }
  })
}

// One reference in one pair.
data Topic { pair: Pair, reference_key: Text }

fn Topic.of(entry: Entry) -> Topic {
  Topic { pair: entry.pair, reference_key: entry.reference_key }
}

// Returns the references that have an entry up to month end which isn't agreed by then.
fn Matcher.unsettled(self) -> Set<Topic> {
  late = Set.of(@in_play.filter(at => @entries[at].is_late).map(at => @verdicts[at]))
  Set.of(@in_play.filter_map(at => {
    is_agreed = @verdicts[at]?.cause == :timing and not late.has(@verdicts[at])
    if is_agreed or @entries[at].is_late { none } else { Topic.of(@entries[at]) }
  }))
}
