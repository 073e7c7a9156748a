// Pairs entries in their original currency. Book amounts and rates play no part here.
import time
import ./group { CompanyId }
import ./ledger { Entry, Pair, Side }
import ./money { Amount, Currency, Money }

part matching/batches, matching/bridges, matching/payments, matching/rules, proofs/matches

// Why two companies disagree in the original currency. Exchange rates aren't among these, so no
// mistake in pairing can blame them.
pub table Cause | title: Str {
  timing        | "Timing"
  wrong_sister  | "Wrong sister"
  disputed      | "Disputed"
  one_sided     | "One-sided"
}

// What ties the entries of a match together.
pub type Basis =
  | reference
  | amount_and_date
  | amount_alone
  | batch
  | bridge
  | reversal
  | revaluation
  | unmatched

// Each entry gets one verdict, and the entries of a match get the same one. An entry with no
// partner is a match by itself. `cause` is what any gap in the match is put down to. It's :timing
// for entries that agree, since only month end falling between them can leave a gap.
pub data Verdict { match_id: Size, basis: Basis, cause: Cause }

pub type Days = Int where it >= 0

pub data Options {
  window: Days,  // How far apart two entries may be dated, if only their amount ties them.
  transit: Days,  // An unmatched entry from this many last days of the month is taken as timing.
  batches: Bool = false,  // Whether one entry may be matched with a batch.
}

// Returns each entry's verdict.
pub fn pair_up(entries: [Entry], month_end: time.Date, options: Options) -> List<Verdict> {
  claim result.size == entries.size
  claim are_mix_ups_paired(entries, result)

  var matcher = search(entries, [], [], options)

  // A posted bridge or its reversal can take the place of an entry in the very match that it
  // bridges. Without them, that match is made as it was when the bridge was drafted.
  bridges = matcher.bridges_in_doubt()
  if not bridges.is_empty() {
    without = search(entries, as_lists(bridges), [], options)
    bridged = matcher.bridged(bridges, without)
    if not bridged.is_empty() { matcher = search(entries, [], bridged, options) }
  }

  verdicts = List.filled_by(entries.size, at => {
    matcher.verdicts[at] else alone(at, entries[at], month_end, options.transit)
  })

  proof leftovers_join_no_match(entries, matcher.verdicts, verdicts)
  verdicts
}

// Entries that belong together, and agree once next month's are counted.
data Match { members: List<Size>, basis: Basis }

fn as_lists(opposites: [(Size, Size)]) -> List<List<Size>> {
  opposites.map(((entry, reversal)) => [entry, reversal])
}

// Matches all the entries, beginning with the reversals and then the matches that are known.
fn search(
  entries: [Entry],
  take reversals: List<List<Size>>,
  take known: List<Match>,
  options: Options,
) -> Matcher {
  claim result.entries == entries

  // A reversal looks like a payment, so it's only known for one when nothing else explains it. Its
  // entry may have been matched by then, so the two are set aside, and the matching starts again.
  loop {
    var matcher = Matcher(entries)
    matcher.set_aside(reversals)
    matcher.match_all(known, options)
    payments = matcher.half_quoted_payments(options)
    if not payments.is_empty() {
      matcher = Matcher(entries)
      matcher.set_aside(reversals)
      matcher.match_all(copy known + payments, options)
    }

    var overlooked = matcher.stale_bridges()
    if overlooked.is_empty() { overlooked = matcher.rebookings() }
    if overlooked.is_empty() { overlooked = matcher.reversed_moves() }
    if overlooked.is_empty() { overlooked = matcher.posted_moves() }
    var canceled = as_lists(overlooked)
    if canceled.is_empty() and options.batches { canceled = matcher.moves_reversed_as_batches() }
    if canceled.is_empty() { return matcher }
    reversals.append(canceled)
  }
}

fn alone(at: Size, entry: Entry, month_end: time.Date, transit: Days) -> Verdict {
  // This is true of late entries too, which are next month's business.
  is_in_transit = time.days_between(entry.date, month_end) < transit
  Verdict {
    match_id: at,
    basis: if entry.original.amount == 0 { :revaluation } else { :unmatched },
    cause: if is_in_transit { :timing } else { :one_sided },
  }
}

// Entries are named by their position in `entries`. Every list of them here is in date order.
type Matcher { entries: [Entry], by_date: List<Size>, verdicts: List<Verdict?> }
  claim @verdicts.size == @entries.size
  claim are_matches_whole(@entries, @verdicts)

fn Matcher.new(entries: [Entry]) -> Matcher {
  var by_date = List<Size>()
  for at, entry in entries {
    if entry.original.amount != 0 { by_date.push(at) }
  }

  // Ties are broken by content, so that the order of the rows makes no difference.
  by_date.sort_by(at => {
    entry = entries[at]
    (
      entry.date,
      entry.reference_key[..],
      entry.gap(),
      Int(entry.side),
      entry.original.currency.code[..],
    )
  })

  Matcher { entries, by_date, verdicts: List.filled(entries.size, none) }
}

// Cancels each entry with its reversal, and hides the two from all that follows.
fn Matcher.set_aside(edit self, reversals: [List<Size>]) {
  claim @entries == old @entries

  for members in reversals { @settle(members, :reversal, :timing) }
  @by_date = @by_date.filter(at => @verdicts[at] is none)
}

// Stronger evidence is tried first, so that a coincidence of amounts can't take an entry from the
// partner that its reference names.
fn Matcher.match_all(edit self, known: [Match], options: Options) {
  Options { window, batches, .. } = options
  for Match { members, basis } in known {
    // One of its entries may have been canceled since the match was found.
    if members.all(at => @verdicts[at] is none) { @settle(members, basis, :timing) }
  }

  @match_next_month()
  @match_reference_totals()
  @match_reference_and_amount()
  if batches { @match_batches(:quoted, :any_date) }
  @match_disputes()
  @search_other_pairs(:reference, none)

  // What the month explains by itself isn't offered to next month's entries.
  for reach in Reach.all {
    @match_amount_and_date(reach, window)
    if batches { @match_batches(:near(window), reach) }
    @match_reversals(reach)
    if batches {
      @match_batches(:reversal, reach)

      // A batch may only add up now that the reversed entries are out of it.
      @match_batches(:near(window), reach)
    }
  }

  @search_other_pairs(:amount_and_date, window)
  if batches { @search_other_pairs_for_batches(window) }
  @match_without_references()
}

// Groups the entries that are still unmatched, and leaves out those that have no key.
fn Matcher.leftovers_by<K: Key + Copy>(self, key: fn(Entry) -> K?) -> Map<K, List<Size>> {
  var groups = Map<K, List<Size>>()
  for at in @by_date {
    if @verdicts[at] is none and key(@entries[at]) is some(found) {
      groups.get_or_insert(found, []).push(at)
    }
  }

  groups
}

// Returns the matches that have been made, apart from disputes and moves.
fn Matcher.matches(self) -> List<Match> {
  @by_date.group_by(at => @verdicts[at]).filter_map((found, members) => {
    verdict = try found
    if verdict.cause == :timing { Match { members, basis: verdict.basis } } else { none }
  })
}

// One reference in one pair.
data Topic { pair: Pair, reference_key: Text }

fn Topic.of(entry: Entry) -> Topic {
  Topic { pair: entry.pair, reference_key: entry.reference_key }
}

// Returns the references that have an entry up to month end which isn't agreed by then.
fn Matcher.unsettled(self) -> Set<Topic> {
  late = Set.of(@by_date.filter(at => @entries[at].is_late).map(at => @verdicts[at]))
  Set.of(@by_date.filter_map(at => {
    is_agreed = @verdicts[at]?.cause == :timing and not late.has(@verdicts[at])
    if is_agreed or @entries[at].is_late { none } else { Topic.of(@entries[at]) }
  }))
}

fn Matcher.settle(edit self, members: [Size], basis: Basis, cause: Cause) {
  require members.size > 0, members.all(at => @verdicts[at] is none)
  require if basis is :batch | :reversal { @cancel_out(members) }
  require if basis == :reversal { @is_taken_back(members[0], members[1..]) }
  proved require if cause == :wrong_sister { is_mix_up_among(@entries, members) }

  claim @entries == old @entries

  verdict = Verdict { match_id: members[0], basis, cause }
  for done, at in members {
    // Only the members' verdicts change.
    invariant every each, found in @verdicts {
      found == if members[..done].has(each) { some(verdict) } else { (old @verdicts)[each] }
    }

    // So only this match's gap does, by each member once.
    invariant every match_id: Int {
      gap_so_far(@entries, @verdicts, match_id)
        == gap_so_far(@entries, old @verdicts, match_id)
          + if match_id == members[0] {
            members[..done].sum(each => signed_at(@entries, each))
          } else {
            0
          }
    }

    if @verdicts[at] is not none { panic("no entry is in a match twice") }
    spec before = @verdicts
    @verdicts[at] = verdict
    proof one_more_member(@entries, before, @verdicts, at, verdict)
  }

  proof one_more_match(@entries, old @verdicts, @verdicts, members, verdict)
}

// Whether entries are all in one currency, and leave no gap between them.
fn Matcher.cancel_out(self, members: [Size]) -> Bool {
  members.all(at => @entries[at].original.currency == @entries[members[0]].original.currency)
    and members.sum(at => @entries[at].gap()) == 0
}

// Whether `others` are all in an entry's own books, and one of them has its reference.
fn Matcher.is_taken_back(self, entry: Size, others: [Size]) -> Bool {
  Entry { pair, side, reference_key, .. } = @entries[entry]
  others.all(at => @entries[at].pair == pair and @entries[at].side == side)
    and others.any(at => @entries[at].reference_key == reference_key)
}

fn reference_of(entry: Entry) -> Text? {
  if entry.reference_key.is_empty() { none } else { entry.reference_key }
}

// Matches what both sides have booked next month under one reference, in the same amount or total.
// It leaves the month's gap as it was, so half of it mustn't be taken to close that. But the
// month's own entries have first call on the same amount or total.
fn Matcher.match_next_month(edit self) {
  var awaited = Set<Size>()
  groups = @leftovers_by(entry => (entry.pair, try reference_of(entry), entry.original))
  for _, members in groups {
    for (up, down) in @opposites(members, none) {
      match (@entries[up].is_late, @entries[down].is_late) {
        (true, true) => @settle([up, down], :reference, :timing)
        (true, false) => awaited.add(up)
        (false, true) => awaited.add(down)
        (false, false) => {}
      }
    }
  }

  totals = @leftovers_by(entry => {
    (entry.pair, try reference_of(entry), entry.original.currency, entry.original.amount > 0)
  })

  for _, members in totals {
    for_month = if @entries[members[0]].is_late { 0 } else { @count_until_agreed(members) else 0 }
    rest = members[for_month..].filter(at => @entries[at].is_late and not awaited.has(at))
    if @count_until_agreed(rest) is some(count) { @settle(rest[..count], :reference, :timing) }
  }
}

// Matches a reference whose totals agree at month end, or come to agree afterward. Either side may
// have split it over several entries.
fn Matcher.match_reference_totals(edit self) {
  groups = @leftovers_by(entry => (entry.pair, try reference_of(entry), entry.original.currency))
  for _, members in groups {
    side = @entries[members[0]].side
    if members.all(at => @entries[at].side == side) { continue }
    if @count_until_agreed(members) is some(count) {
      @settle(members[..count], :reference, :timing)
    }
  }
}

// Returns how many entries it takes to cover the month and leave no gap.
fn Matcher.count_until_agreed(self, members: [Size]) -> Size? {
  var gap: Amount = 0
  for position, at in members {
    gap += @entries[at].gap()
    covers_month = members.get(position + 1).map(next => @entries[next].is_late) else true
    if gap == 0 and covers_month { return position + 1 }
  }

  none
}

fn Matcher.match_reference_and_amount(edit self) {
  groups = @leftovers_by(entry => (entry.pair, try reference_of(entry), entry.original))
  for _, members in groups { @pair_off(members, none, :reference) }
}

// Matches what both sides booked under one reference, in different amounts or currencies. Invoices
// and payments are kept apart, and a side's late entries only count if it has none in the month.
fn Matcher.match_disputes(edit self) {
  groups = @leftovers_by(entry => (entry.pair, try reference_of(entry), entry.original.amount > 0))
  for _, members in groups {
    sold = @month_or_else_late(members.filter(at => @entries[at].side == :receivable))
    bought = @month_or_else_late(members.filter(at => @entries[at].side == :payable))
    if sold.is_empty() or bought.is_empty() or @entries[members[0]].is_late { continue }
    @settle(sold + bought, :reference, :disputed)
  }
}

fn Matcher.month_or_else_late(self, members: [Size]) -> List<Size> {
  in_month = members.filter(at => not @entries[at].is_late)
  if in_month.is_empty() { members } else { in_month }
}

type Reach = this_month | any_date

fn Reach.covers(self, entry: Entry) -> Bool { self == :any_date or not entry.is_late }

fn Matcher.match_amount_and_date(edit self, reach: Reach, window: Days) {
  groups = @leftovers_by(entry => {
    if not reach.covers(entry) { return none }
    (entry.pair, entry.original)
  })

  for _, members in groups { @pair_off(members, window, :amount_and_date) }
}

// Matches an entry with its opposite in the same books.
fn Matcher.match_reversals(edit self, reach: Reach) {
  groups = @leftovers_by(entry => {
    if not reach.covers(entry) { return none }
    size = entry.original.amount.abs()
    (entry.pair, entry.side, entry.reference_key, entry.original.currency, size)
  })

  for _, members in groups { @pair_off(members, none, :reversal) }
}

// Matches equal amounts up to month end, however far apart, if neither has a reference. Nothing
// else ties such an entry to the draft that was posted for it at month end.
fn Matcher.match_without_references(edit self) {
  groups = @leftovers_by(entry => {
    if entry.is_late or not entry.reference_key.is_empty() { return none }
    (entry.pair, entry.original)
  })

  for _, members in groups { @pair_off(members, none, :amount_alone) }
}

fn Matcher.pair_off(edit self, members: [Size], window: Days?, basis: Basis) {
  for (up, down) in @opposites(members, window) { @settle([up, down], basis, :timing) }
}

// Pairs gaps of one size and opposite signs, oldest first, and no more than `window` days apart.
fn Matcher.opposites(self, members: [Size], window: Days?) -> List<(Size, Size)> {
  raising = members.filter(at => @entries[at].gap() > 0)
  lowering = members.filter(at => @entries[at].gap() < 0)
  var pairs = List<(Size, Size)>(), up = 0, down = 0
  while up < raising.size and down < lowering.size {
    days = time.days_between(@entries[raising[up]].date, @entries[lowering[down]].date)
    if window is some(limit) and days.abs() > limit {
      if days > 0 { up += 1 } else { down += 1 }
      continue
    }

    pairs.push((raising[up], lowering[down]))
    up += 1
    down += 1
  }

  pairs
}

// Whether `entry` names the wrong sister, if `partner` belongs with it: that's on the other side,
// and names its keeper, but is kept by a company that `entry` doesn't name.
pub fn names_wrong_sister(entry: Entry, partner: Entry) -> Bool {
  entry.side != partner.side
    and entry.pair != partner.pair
    and entry.pair.keeper(entry.side) == partner.pair.keeper(entry.side)
}

// What two entries of different pairs have in common if one of them names the wrong sister.
// `company` is the seller of both or the buyer of both, as `role` says.
data Clue { role: Side, company: CompanyId, side: Side, original: Money, reference_key: Text }

fn clue(entry: Entry, role: Side, basis: Basis) -> Clue? {
  reference_key: Text = if basis == :reference { try reference_of(entry) } else { "" }
  company = entry.pair.keeper(role)
  Clue { role, company, side: entry.side, original: entry.original, reference_key }
}

// Matches leftovers of different pairs. A match here moves a debt between companies, so it's only
// made if each entry is the other's only candidate.
fn Matcher.search_other_pairs(edit self, basis: Basis, window: Days?) {
  var index = Map<Clue, List<Size>>()
  for role in Side.all {
    for found, members in @leftovers_by(entry => clue(entry, role, basis)) {
      index[found] = members
    }
  }

  for at in copy @by_date {
    if @verdicts[at] is not none { continue }
    partner = @only_candidate(at, index, basis, window) else continue
    if @only_candidate(partner, index, basis, window) != at { continue }
    @settle_if_mixed_up([at, partner], basis)
  }
}

// Matches the first entry with the others, if it names the wrong sister and they're its other half.
fn Matcher.settle_if_mixed_up(edit self, members: [Size], basis: Basis) {
  entry = @entries[members[0]]
  partner = @entries[members[1]]
  is_one_half =
    members[1..].all(at => @entries[at].pair == partner.pair and @entries[at].side == partner.side)
  if not (names_wrong_sister(entry, partner) and is_one_half and @cancel_out(members)) { return }

  // A mistake that's dated next month hasn't reached this month's balances.
  @settle(members, basis, if entry.is_late { :timing } else { :wrong_sister })
}

fn Matcher.only_candidate(
  self,
  at: Size,
  index: Map<Clue, List<Size>>,
  basis: Basis,
  window: Days?,
) -> Size? {
  entry = @entries[at]
  var candidates = List<Size>()
  for role in Side.all {
    wanted = Clue { ..try clue(entry, role, basis), side: entry.side.other() }
    members = index.get(wanted) else continue
    candidates.extend(@dated_near(entry.date, window, members).first_items(2))
  }

  if candidates is [only] { only } else { none }
}

fn Matcher.dated_near(self, date: time.Date, window: Days?, members: [Size]) -> [Size] {
  limit = window else return members
  from = members.partition_point(at => time.days_between(@entries[at].date, date) > limit)
  to = members.partition_point(at => time.days_between(date, @entries[at].date) <= limit)
  members[from..to]
}

// What one company has booked with one sister under one reference.
data Booking { pair: Pair, side: Side, reference_key: Text, original: Money }

fn Booking.of(entry: Entry) -> Booking {
  Entry { pair, side, reference_key, original, .. } = entry
  Booking { pair, side, reference_key, original }
}

fn Booking.reversed(self) -> Booking { Booking { ..self, original: @original.negated() } }

// What an entry has in common with its reversal.
fn booking_or_reversal(entry: Entry) -> Booking {
  booking = Booking.of(entry)
  if entry.original.amount > 0 { booking } else { booking.reversed() }
}

// Returns the entries of the matches that span two pairs, whether their move is due now or next
// month.
fn Matcher.mixed_up(self) -> List<Size> {
  wrong = Set.of(@by_date.filter_map(at => {
    first = try @verdicts[at]?.match_id
    if @entries[first].pair == @entries[at].pair { none } else { first }
  }))

  @by_date.filter(at => @verdicts[at] is some(verdict) and wrong.has(verdict.match_id))
}

// Returns each entry that a move to another sister rests on, with the leftover that takes it back.
// Whichever of the move's two it is, a bystander would be left with a debt that was never there.
fn Matcher.reversed_moves(self) -> List<(Size, Size)> {
  var moves = Map.of(@mixed_up(), at => (Booking.of(@entries[at]).reversed(), at))
  @by_date.filter_map(at => {
    if @verdicts[at] is not none or @entries[at].is_late { return none }
    (try moves.swap_remove(Booking.of(@entries[at])), at)
  })
}

// Returns each entry with its reversal, if both are dated up to month end and both would be moved
// on the word of next month's entries. That's what becomes of a posted move and a bridge's
// reversal.
fn Matcher.posted_moves(self) -> List<(Size, Size)> {
  mixed_up = @mixed_up()
  late = Set.of(mixed_up.filter(at => @entries[at].is_late).map(at => @verdicts[at]))
  early = mixed_up.filter(at => not @entries[at].is_late and late.has(@verdicts[at]))
  early
    .group_by(at => booking_or_reversal(@entries[at]))
    .values()
    .flat_map(members => @opposites(members, none))
}

// Returns the first two entries of each rebooking whose reversal is left over. A rebooking is a
// positive entry, then its opposite, then a new positive entry that the sister doesn't have, all
// under one reference and up to month end.
fn Matcher.rebookings(self) -> List<(Size, Size)> {
  opposites = @possible_reversals()
  if opposites.all(at => @verdicts[at] is not none) { return [] }
  by_reference = @by_date.group_by(at => (@entries[at].pair, @entries[at].reference_key[..]))
  by_books = opposites.group_by(at => {
    (@entries[at].pair, @entries[at].reference_key[..], @entries[at].side)
  })

  var found = List<(Size, Size)>()
  for (pair, reference_key, side), own in by_books {
    found.append(@rebookings_among(by_reference[(pair, reference_key)], side, own))
  }

  // The partner that one rebooking gives up would be matched with the next of that amount, and so
  // on, a round for each. So those that have canceled by themselves are set aside along with it.
  left_over = Set.of(found.filter_map(((_, at)) => {
    if @verdicts[at] is none { amount_in_books(@entries[at]) } else { none }
  }))

  found.filter(((_, at)) => left_over.has(amount_in_books(@entries[at])))
}

fn amount_in_books(entry: Entry) -> (Pair, Side, Money) { (entry.pair, entry.side, entry.original) }

// Returns the negative entries up to month end that have a reference, and are either left over or
// canceled by then with their own opposite. One that's canceled as part of a batch has a partner.
fn Matcher.possible_reversals(self) -> List<Size> {
  var canceled = Set<(Size, Booking)>(), negative = List<Size>()
  for at in @by_date {
    entry = @entries[at]
    if entry.is_late or entry.reference_key.is_empty() { continue }
    if entry.original.amount < 0 {
      negative.push(at)
    } else if @verdicts[at] is some(verdict) and verdict.basis == :reversal {
      canceled.add((verdict.match_id, Booking.of(entry).reversed()))
    }
  }

  negative.filter(at => {
    verdict = @verdicts[at] else return true
    verdict.basis == :reversal and canceled.has((verdict.match_id, Booking.of(@entries[at])))
  })
}

// Finds the entry that each of `opposites` takes back, if it's rebooked afterward. They're all on
// one side, and `members` is all that either side has under their reference.
fn Matcher.rebookings_among(
  self,
  members: [Size],
  side: Side,
  opposites: [Size],
) -> List<(Size, Size)> {
  sisters = Set.of(members.filter(at => @entries[at].side != side).map(at => @entries[at].original))
  charges = members.filter(at => {
    @entries[at].side == side and @entries[at].original.amount > 0 and not @entries[at].is_late
  })

  // If any entry can be the new one, one of the latest can. So one of those always has to stand.
  new = charges.filter(at => not sisters.has(@entries[at].original))
  last = new.last() else return []
  var latest = Set.of(new.filter(at => @entries[at].date == @entries[last].date))
  var oldest_last = charges.reversed().group_by(at => @entries[at].original)
  var found = List<(Size, Size)>()
  for at in opposites {
    edit standing = oldest_last.get(@entries[at].original.negated()) else continue
    first = standing.last() else continue
    is_in_order = @entries[first].date <= @entries[at].date <= @entries[last].date
    if not is_in_order or (latest.size == 1 and latest.has(first)) { continue }
    _ = standing.pop()
    _ = latest.swap_remove(first)
    found.push((first, at))
  }

  found
}
