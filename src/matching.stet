// Pairs entries in their original currency. Book amounts and rates play no part here.
import time
import ./group { CompanyId }
import ./ledger { Entry, Pair, Side }
import ./money { Amount, Currency, Money }

part matching/batches
part matching/bridges
part matching/other_sisters
part matching/payments
part matching/rebookings
part matching/reversals
part matching/rules
part proofs/matches

// Why two companies disagree in the original currency. Exchange rates aren't among these, so no
// mistake in pairing can blame them.
pub table Cause | title: Str {
  timing        | "Timing"
  wrong_sister  | "Wrong sister"
  disputed      | "Disputed"
  one_sided     | "One-sided"
}

// What ties the entries of a match together.
pub type Basis =
  | reference
  | amount_and_date
  | amount_alone
  | batch
  | bridge
  | reversal
  | revaluation
  | unmatched

// Each entry gets one verdict, and the entries of a match get the same one. An entry with no
// partner is a match by itself. `cause` is what any gap in the match is put down to. It's :timing
// for entries that agree, since only month end falling between them can leave a gap.
pub data Verdict { match_id: Size, basis: Basis, cause: Cause }

pub type Days = Int where it >= 0

pub data Options {
  window: Days,  // How far apart two entries may be dated, if only their amount ties them.
  transit: Days,  // An unmatched entry from this many last days of the month is taken as timing.
  batches: Bool = false,  // Whether one entry may be matched with a batch.
}

// Returns each entry's verdict.
pub fn pair_up(entries: [Entry], month_end: time.Date, options: Options) -> List<Verdict> {
  claim result.size == entries.size
  claim are_mix_ups_paired(entries, result)

  var matcher = search(entries, [], [], options)

  // A posted bridge or its reversal can take the place of an entry in the very match that it
  // bridges. Without them, that match is made as it was when the bridge was drafted.
  bridges = matcher.bridges_in_doubt()
  if not bridges.is_empty() {
    without = search(entries, as_lists(bridges), [], options)
    bridged = matcher.bridged(bridges, without)
    if not bridged.is_empty() { matcher = search(entries, [], bridged, options) }
  }

  verdicts = List.filled_by(entries.size, at => {
    matcher.verdicts[at] else alone(at, entries[at], month_end, options.transit)
  })

  proof leftovers_join_no_match(entries, matcher.verdicts, verdicts)
  verdicts
}

// Entries that belong together, and agree once next month's are counted.
data Match { members: List<Size>, basis: Basis }

fn as_lists(opposites: [(Size, Size)]) -> List<List<Size>> {
  opposites.map(((entry, reversal)) => [entry, reversal])
}

// Matches all the entries, beginning with the reversals and then the matches that are known.
fn search(
  entries: [Entry],
  take reversals: List<List<Size>>,
  take known: List<Match>,
  options: Options,
) -> Matcher {
  claim result.entries == entries

  // A reversal looks like a payment, so it's only known for one when nothing else explains it. Its
  // entry may have been matched by then, so the two are set aside, and the matching starts again.
  loop {
    var matcher = Matcher(entries)
    matcher.set_aside(reversals)
    matcher.match_all(known, options)
    payments = matcher.half_quoted_payments(options)
    if not payments.is_empty() {
      matcher = Matcher(entries)
      matcher.set_aside(reversals)
      matcher.match_all(copy known + payments, options)
    }

    var overlooked = matcher.stale_bridges()
    if overlooked.is_empty() { overlooked = matcher.rebookings() }
    if overlooked.is_empty() { overlooked = matcher.reversed_moves() }
    if overlooked.is_empty() { overlooked = matcher.posted_moves() }
    var canceled = as_lists(overlooked)
    if canceled.is_empty() and options.batches { canceled = matcher.moves_reversed_as_batches() }
    if canceled.is_empty() { return matcher }
    reversals.append(canceled)
  }
}

fn alone(at: Size, entry: Entry, month_end: time.Date, transit: Days) -> Verdict {
  // This is true of late entries too, which are next month's business.
  is_in_transit = time.days_between(entry.date, month_end) < transit
  Verdict {
    match_id: at,
    basis: if entry.original.amount == 0 { :revaluation } else { :unmatched },
    cause: if is_in_transit { :timing } else { :one_sided },
  }
}

// Entries are named by their position in `entries`. Every list of them here is in date order.
type Matcher { entries: [Entry], by_date: List<Size>, verdicts: List<Verdict?> }
  claim @verdicts.size == @entries.size
  claim are_matches_whole(@entries, @verdicts)

fn Matcher.new(entries: [Entry]) -> Matcher {
  var by_date = List<Size>()
  for at, entry in entries {
    if entry.original.amount != 0 { by_date.push(at) }
  }

  // Ties are broken by content, so that the order of the rows makes no difference.
  by_date.sort_by(at => {
    entry = entries[at]
    (
      entry.date,
      entry.reference_key[..],
      entry.gap(),
      Int(entry.side),
      entry.original.currency.code[..],
    )
  })

  Matcher { entries, by_date, verdicts: List.filled(entries.size, none) }
}

// Cancels each entry with its reversal, and hides the two from all that follows.
fn Matcher.set_aside(edit self, reversals: [List<Size>]) {
  claim @entries == old @entries

  for members in reversals { @settle(members, :reversal, :timing) }
  @by_date = @by_date.filter(at => @verdicts[at] is none)
}

// Stronger evidence is tried first, so that a coincidence of amounts can't take an entry from the
// partner that its reference names.
fn Matcher.match_all(edit self, known: [Match], options: Options) {
  Options { window, batches, .. } = options
  for Match { members, basis } in known {
    // One of its entries may have been canceled since the match was found.
    if members.all(at => @verdicts[at] is none) { @settle(members, basis, :timing) }
  }

  @match_next_month()
  @match_reference_totals()
  @match_reference_and_amount()
  if batches { @match_batches(:quoted, :any_date) }
  @match_disputes()
  @search_other_pairs(:reference, none)

  // What the month explains by itself isn't offered to next month's entries.
  for reach in Reach.all {
    @match_amount_and_date(reach, window)
    if batches { @match_batches(:near(window), reach) }
    @match_reversals(reach)
    if batches {
      @match_batches(:reversal, reach)

      // A batch may only add up now that the reversed entries are out of it.
      @match_batches(:near(window), reach)
    }
  }

  @search_other_pairs(:amount_and_date, window)
  if batches { @search_other_pairs_for_batches(window) }
  @match_without_references()
}

// Groups the entries that are still unmatched, and leaves out those that have no key.
fn Matcher.leftovers_by<K: Key + Copy>(self, key: fn(Entry) -> K?) -> Map<K, List<Size>> {
  var groups = Map<K, List<Size>>()
  for at in @by_date {
    if @verdicts[at] is none and key(@entries[at]) is some(found) {
      groups.get_or_insert(found, []).push(at)
    }
  }

  groups
}

// Returns the matches that have been made, apart from disputes and moves.
fn Matcher.matches(self) -> List<Match> {
  @by_date.group_by(at => @verdicts[at]).filter_map((found, members) => {
    verdict = try found
    if verdict.cause == :timing { Match { members, basis: verdict.basis } } else { none }
  })
}

// One reference in one pair.
data Topic { pair: Pair, reference_key: Text }

fn Topic.of(entry: Entry) -> Topic {
  Topic { pair: entry.pair, reference_key: entry.reference_key }
}

// Returns the references that have an entry up to month end which isn't agreed by then.
fn Matcher.unsettled(self) -> Set<Topic> {
  late = Set.of(@by_date.filter(at => @entries[at].is_late).map(at => @verdicts[at]))
  Set.of(@by_date.filter_map(at => {
    is_agreed = @verdicts[at]?.cause == :timing and not late.has(@verdicts[at])
    if is_agreed or @entries[at].is_late { none } else { Topic.of(@entries[at]) }
  }))
}

fn Matcher.settle(edit self, members: [Size], basis: Basis, cause: Cause) {
  require members.size > 0, members.all(at => @verdicts[at] is none)
  require if basis is :batch | :reversal { @cancel_out(members) }
  require if basis == :reversal { @is_taken_back(members[0], members[1..]) }
  proved require if cause == :wrong_sister { is_mix_up_among(@entries, members) }

  claim @entries == old @entries

  verdict = Verdict { match_id: members[0], basis, cause }
  for done, at in members {
    // Only the members' verdicts change.
    invariant every each, found in @verdicts {
      found == if members[..done].has(each) { some(verdict) } else { (old @verdicts)[each] }
    }

    // So only this match's gap does, by each member once.
    invariant every match_id: Int {
      gap_so_far(@entries, @verdicts, match_id)
        == gap_so_far(@entries, old @verdicts, match_id)
          + if match_id == members[0] {
            members[..done].sum(each => signed_at(@entries, each))
          } else {
            0
          }
    }

    if @verdicts[at] is not none { panic("no entry is in a match twice") }
    spec before = @verdicts
    @verdicts[at] = verdict
    proof one_more_member(@entries, before, @verdicts, at, verdict)
  }

  proof one_more_match(@entries, old @verdicts, @verdicts, members, verdict)
}

// Whether entries are all in one currency, and leave no gap between them.
fn Matcher.cancel_out(self, members: [Size]) -> Bool {
  members.all(at => @entries[at].original.currency == @entries[members[0]].original.currency)
    and members.sum(at => @entries[at].gap()) == 0
}

// Whether `others` are all in an entry's own books, and one of them has its reference.
fn Matcher.is_taken_back(self, entry: Size, others: [Size]) -> Bool {
  Entry { pair, side, reference_key, .. } = @entries[entry]
  others.all(at => @entries[at].pair == pair and @entries[at].side == side)
    and others.any(at => @entries[at].reference_key == reference_key)
}

fn reference_of(entry: Entry) -> Text? {
  if entry.reference_key.is_empty() { none } else { entry.reference_key }
}

// Matches what both sides have booked next month under one reference, in the same amount or total.
// It leaves the month's gap as it was, so half of it mustn't be taken to close that. But the
// month's own entries have first call on the same amount or total.
fn Matcher.match_next_month(edit self) {
  var awaited = Set<Size>()
  groups = @leftovers_by(entry => (entry.pair, try reference_of(entry), entry.original))
  for _, members in groups {
    for (up, down) in @opposites(members, none) {
      match (@entries[up].is_late, @entries[down].is_late) {
        (true, true) => @settle([up, down], :reference, :timing)
        (true, false) => awaited.add(up)
        (false, true) => awaited.add(down)
        (false, false) => {}
      }
    }
  }

  totals = @leftovers_by(entry => {
    (entry.pair, try reference_of(entry), entry.original.currency, entry.original.amount > 0)
  })

  for _, members in totals {
    for_month = if @entries[members[0]].is_late { 0 } else { @count_until_agreed(members) else 0 }
    rest = members[for_month..].filter(at => @entries[at].is_late and not awaited.has(at))
    if @count_until_agreed(rest) is some(count) { @settle(rest[..count], :reference, :timing) }
  }
}

// Matches a reference whose totals agree at month end, or come to agree afterward. Either side may
// have split it over several entries.
fn Matcher.match_reference_totals(edit self) {
  groups = @leftovers_by(entry => (entry.pair, try reference_of(entry), entry.original.currency))
  for _, members in groups {
    side = @entries[members[0]].side
    if members.all(at => @entries[at].side == side) { continue }
    if @count_until_agreed(members) is some(count) {
      @settle(members[..count], :reference, :timing)
    }
  }
}

// Returns how many entries it takes to cover the month and leave no gap.
fn Matcher.count_until_agreed(self, members: [Size]) -> Size? {
  var gap: Amount = 0
  for position, at in members {
    gap += @entries[at].gap()
    covers_month = members.get(position + 1).map(next => @entries[next].is_late) else true
    if gap == 0 and covers_month { return position + 1 }
  }

  none
}

fn Matcher.match_reference_and_amount(edit self) {
  groups = @leftovers_by(entry => (entry.pair, try reference_of(entry), entry.original))
  for _, members in groups { @pair_off(members, none, :reference) }
}

// Matches what both sides booked under one reference, in different amounts or currencies. Invoices
// and payments are kept apart, and a side's late entries only count if it has none in the month.
fn Matcher.match_disputes(edit self) {
  groups = @leftovers_by(entry => (entry.pair, try reference_of(entry), entry.original.amount > 0))
  for _, members in groups {
    sold = @month_or_else_late(members.filter(at => @entries[at].side == :receivable))
    bought = @month_or_else_late(members.filter(at => @entries[at].side == :payable))
    if sold.is_empty() or bought.is_empty() or @entries[members[0]].is_late { continue }
    @settle(sold + bought, :reference, :disputed)
  }
}

fn Matcher.month_or_else_late(self, members: [Size]) -> List<Size> {
  in_month = members.filter(at => not @entries[at].is_late)
  if in_month.is_empty() { members } else { in_month }
}

type Reach = this_month | any_date

fn Reach.covers(self, entry: Entry) -> Bool { self == :any_date or not entry.is_late }

fn Matcher.match_amount_and_date(edit self, reach: Reach, window: Days) {
  groups = @leftovers_by(entry => {
    if not reach.covers(entry) { return none }
    (entry.pair, entry.original)
  })

  for _, members in groups { @pair_off(members, window, :amount_and_date) }
}

// Matches an entry with its opposite in the same books.
fn Matcher.match_reversals(edit self, reach: Reach) {
  groups = @leftovers_by(entry => {
    if not reach.covers(entry) { return none }
    size = entry.original.amount.abs()
    (entry.pair, entry.side, entry.reference_key, entry.original.currency, size)
  })

  for _, members in groups { @pair_off(members, none, :reversal) }
}

// Matches equal amounts up to month end, however far apart, if neither has a reference. Nothing
// else ties such an entry to the draft that was posted for it at month end.
fn Matcher.match_without_references(edit self) {
  groups = @leftovers_by(entry => {
    if entry.is_late or not entry.reference_key.is_empty() { return none }
    (entry.pair, entry.original)
  })

  for _, members in groups { @pair_off(members, none, :amount_alone) }
}

fn Matcher.pair_off(edit self, members: [Size], window: Days?, basis: Basis) {
  for (up, down) in @opposites(members, window) { @settle([up, down], basis, :timing) }
}

// Pairs gaps of one size and opposite signs, oldest first, and no more than `window` days apart.
fn Matcher.opposites(self, members: [Size], window: Days?) -> List<(Size, Size)> {
  raising = members.filter(at => @entries[at].gap() > 0)
  lowering = members.filter(at => @entries[at].gap() < 0)
  var pairs = List<(Size, Size)>(), up = 0, down = 0
  while up < raising.size and down < lowering.size {
    days = time.days_between(@entries[raising[up]].date, @entries[lowering[down]].date)
    if window is some(limit) and days.abs() > limit {
      if days > 0 { up += 1 } else { down += 1 }
      continue
    }

    pairs.push((raising[up], lowering[down]))
    up += 1
    down += 1
  }

  pairs
}

fn Matcher.dated_near(self, date: time.Date, window: Days?, members: [Size]) -> [Size] {
  limit = window else return members
  from = members.partition_point(at => time.days_between(@entries[at].date, date) > limit)
  to = members.partition_point(at => time.days_between(date, @entries[at].date) <= limit)
  members[from..to]
}
