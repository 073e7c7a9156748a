// Finds the entries that were taken back in their own books, and so mustn't be moved.
part of matching

// An entry, and what cancels it in its own books. That's its opposite, or else a batch's lines.
data Reversal { entry: Size, canceled_by: List<Size> }

fn Reversal.new(entry: Size, opposite: Size) -> Reversal {
  Reversal { entry, canceled_by: [opposite] }
}

fn Reversal.opposite(self) -> Size {
  [only] = @canceled_by else panic("this entry is canceled by one other, and not by a batch")
  only
}

fn Reversal.members(self) -> List<Size> { [@entry] + @canceled_by }

// What one company has booked with one sister under one reference.
data Booking { pair: Pair, side: Side, reference_key: Text, original: Money }

fn Booking.of(entry: Entry) -> Booking {
  Entry { pair, side, reference_key, original, .. } = entry
  Booking { pair, side, reference_key, original }
}

fn Booking.reversed(self) -> Booking { Booking { ..self, original: @original.negated() } }

// What an entry has in common with its reversal.
fn booking_or_reversal(entry: Entry) -> Booking {
  booking = Booking.of(entry)
  if entry.original.amount > 0 { booking } else { booking.reversed() }
}

fn amount_in_books(entry: Entry) -> (Pair, Side, Money) { (entry.pair, entry.side, entry.original) }

// Returns each entry that a move to another sister rests on, with the leftover that takes it back.
// Whichever of the move's two it is, a bystander would be left with a debt that was never there.
fn Matcher.reversed_moves(self) -> List<Reversal> {
  var moves = Map.of(@mixed_up(), at => (Booking.of(@entries[at]).reversed(), at))
  @in_play.filter_map(at => {
    if @verdicts[at] is not none or @entries[at].is_late { return none }
    Reversal(try moves.swap_remove(Booking.of(@entries[at])), at)
  })
}

// Returns each entry with its reversal, if both are dated up to month end and both would be moved
// on the word of next month's entries. That's what becomes of a posted move and a bridge's
// reversal.
fn Matcher.posted_moves(self) -> List<Reversal> {
  mixed_up = @mixed_up()
  late = Set.of(mixed_up.filter(at => @entries[at].is_late).map(at => @verdicts[at]))
  early = mixed_up.filter(at => not @entries[at].is_late and late.has(@verdicts[at]))
  early
    .group_by(at => booking_or_reversal(@entries[at]))
    .values()
    .flat_map(members => @opposites(members, none))
    .map(((up, down)) => Reversal(up, down))
}
