// Matches one entry with a batch, such as a transfer with a line for each invoice that it pays.
part of matching

// One day of one company's books with one sister, in one currency. A batch lies within one.
data Page { pair: Pair, side: Side, currency: Currency, date: time.Date }

fn Page.of(entry: Entry) -> Page {
  Page { pair: entry.pair, side: entry.side, currency: entry.original.currency, date: entry.date }
}

type Signs = positive | negative | both

fn signs_of(is_mixed: Bool) -> List<Signs> {
  if is_mixed { [:both] } else { [:positive, :negative] }
}

// Returns a page's unmatched entries of these signs, if they make a batch.
fn Matcher.batch_on(self, page: [Size], signs: Signs) -> List<Size>? {
  positive = page.filter(at => @verdicts[at] is none and @entries[at].original.amount > 0)
  negative = page.filter(at => @verdicts[at] is none and @entries[at].original.amount < 0)
  members: List<Size> = match signs {
    :positive => positive
    :negative => negative
    :both => if positive.is_empty() or negative.is_empty() { [] } else { positive + negative }
  }

  if members.size >= 2 and @total(members).amount != 0 { members } else { none }
}

fn Matcher.total(self, batch: [Size]) -> Money {
  Money { ..@entries[batch[0]].original, amount: batch.sum(at => @entries[at].original.amount) }
}

// The order in which batches are matched. `late_halves` is how many of the entry and the batch are
// next month's.
table Turn     | late_halves: Int | is_mixed: Bool {
  own          | 0                | false
  own_mixed    | 0                | true
  across       | 1                | false
  across_mixed | 1                | true
  next         | 2                | false
  next_mixed   | 2                | true
}

// What ties an entry to a batch, besides the total.
type Tie =
  | quoted      // It's the sister's, and has one of the batch's references.
  | near(Days)  // It's the sister's, and is dated within so many days.
  | reversal    // It's in the batch's own books, and has one of its references.

// The reference by which an entry is looked up. It's none if the entry lacks one that's needed.
fn Tie.key_of(self, entry: Entry) -> Text? {
  if self is :near(_) { "" } else { reference_of(entry) }
}

// Matches each batch with an entry of its own pair. Both come from the entries that are offered.
fn Matcher.match_batches(edit self, offered: [Size], tie: Tie) {
  pages = @leftovers_among(offered, entry => Page.of(entry))
  singles = @leftovers_among(offered, entry => {
    (Booking { ..Booking.of(entry), reference_key: try tie.key_of(entry) }, entry.is_late)
  })

  var waiting = List.filled(Turn.all.size, Set.of(pages.keys()))
  while waiting.find_where(due => not due.is_empty()) is some(number) {
    turn = Turn.all[number]
    due = replace(edit waiting[number], Set()).keys()
    for page in due.sorted_by(each => (each.date, Int(each.side))) {
      for signs in signs_of(turn.is_mixed) {
        batch = @batch_on(pages[page], signs) else continue
        single = @oldest_partner(batch, tie, turn, singles) else continue
        @settle([single] + batch, if tie is :reversal { :reversal } else { :batch }, :timing)

        // That entry may have been all that spoiled a total on its own page.
        for edit again in waiting { again.add(Page.of(@entries[single])) }
      }
    }
  }
}

fn Matcher.oldest_partner(
  self,
  batch: [Size],
  tie: Tie,
  turn: Turn,
  singles: Map<(Booking, Bool), List<Size>>,
) -> Size? {
  Entry { pair, side, date, is_late, .. } = @entries[batch[0]]
  late_singles = turn.late_halves - Int(is_late)
  if late_singles is not 0 | 1 { return none }
  total = @total(batch)
  (its_side, original) = if tie is :reversal {
    (side, total.negated())
  } else {
    (side.other(), total)
  }

  window: Days? = if tie is :near(days) { days } else { none }
  references = Set.of(batch.filter_map(at => tie.key_of(@entries[at]))).keys()
  found = references.filter_map(reference_key => {
    wanted = Booking { pair, side: its_side, reference_key, original }
    members = try singles.get((wanted, late_singles == 1))
    try @dated_near(date, window, members).first_where(at => {
      is_in_batch = turn.is_mixed and its_side == side and @entries[at].date == date
      @verdicts[at] is none and not is_in_batch
    })
  })

  try found.min_by(at => (@entries[at].date, @entries[at].reference_key[..]))
}

// Returns all the batches that unmatched entries make, with those of one sign first. They may
// overlap.
fn Matcher.batches(self) -> List<List<Size>> {
  pages = @leftovers_by(entry => Page.of(entry)).values()
  [false, true].flat_map(is_mixed => {
    pages.flat_map(page => signs_of(is_mixed).filter_map(signs => @batch_on(page, signs)))
  })
}

// Matches an entry that names the wrong sister with the batch that's its other half. The usual
// search is run on stand-ins, in which each batch is one entry, so both kinds count as candidates.
fn Matcher.search_other_pairs_for_batches(edit self, window: Days) {
  batches = @batches()
  totals = Set.of(batches.map(batch => @total(batch)))
  singles = @in_play.filter(at => @verdicts[at] is none and totals.has(@entries[at].original))
  stand_ins = singles.map(at => @entries[at])
    + batches.map(batch => Entry { ..@entries[batch[0]], original: @total(batch) })

  var trial = Matcher(stand_ins)
  trial.search_other_pairs(:amount_and_date, window)
  for number, batch in batches {
    // A mix-up is named after its wrong half, and only a single entry is ever moved.
    wrong = trial.verdicts[singles.size + number]?.match_id else continue
    single = singles.get(wrong) else continue
    members = [single] + batch
    if members.all(at => @verdicts[at] is none) { @settle_if_mixed_up(members, :batch) }
  }
}

// Like `reversed_moves`, but where either the move's half or what takes it back is a batch.
fn Matcher.moves_reversed_as_batches(self) -> List<Reversal> {
  halves = @mixed_up().group_by(at => (@verdicts[at]?.match_id, @entries[at].side)).values()
  if halves.is_empty() { return [] }
  moved = halves.filter_map(half => if half is [only] { only } else { none })
  left_over = @in_play.filter(at => @verdicts[at] is none and not @entries[at].is_late)
  found = @reversals_between(moved, @batches().filter(batch => not @entries[batch[0]].is_late))
  if found.is_empty() {
    @reversals_between(left_over, halves.filter(half => half.size > 1))
  } else {
    found
  }
}

// Cancels batches with single entries, and uses no entry twice.
fn Matcher.reversals_between(self, singles: [Size], batches: [List<Size>]) -> List<Reversal> {
  if batches.is_empty() { return [] }
  var by_booking = Map.of(singles.reversed(), at => (Booking.of(@entries[at]), at))
  var used = Set<Size>(), found = List<Reversal>()
  for batch in batches {
    if batch.any(at => used.has(at)) { continue }
    original = @total(batch).negated()
    for at in batch {
      if @entries[at].reference_key.is_empty() { continue }
      single =
        by_booking.swap_remove(Booking { ..Booking.of(@entries[at]), original }) else continue
      used.extend(batch)
      found.push(Reversal { entry: single, canceled_by: batch })
      break
    }
  }

  found
}
