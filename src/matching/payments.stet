// Finds the payments that only one of the two companies has booked under the invoice's reference.
// Matching by reference takes such a payment for a correction of its invoice, or for the other half
// of one, so it has to be kept out of that. They're found by a trial, which matches by amount and
// date as if nobody had quoted the invoice.
part of matching

// What a negative entry under an invoice's reference looks like, though any may be a payment.
type Look =
  | payment     // It looks like none of the others.
  | correction  // It brings the two companies' charges up to month end nearer to each other.
  | draft       // It's a correction on a month's last day, and next month has no such charge.
  | bridge      // It's half of a bridge whose reversal is after this month end.
  | old_bridge  // It's half of an earlier month's bridge.

// Whether an entry only gets a partner that no other entry wants.
table Look.is_last_choice(self) -> Bool {
  // Nothing else explains it.
  :payment                                        => false

  // These are explained without a partner, and taking one away could bring back a mistake.
  :correction or :draft or :bridge or :old_bridge => true
}

// Whether an entry is taken for the other half of the sister's entry that has its reference and
// amount. Both companies then quote the invoice, so the two are twins, and stay out of the trial.
table Look.can_be_twin(self, reach: Reach) -> Bool {
  // Their reference is better evidence than a third entry's amount.
  :payment                             | _           => true

  // A real payment next to its invoice, or to the next fee, has this look too. So the sister's
  // entry may find another partner in the month, and if it finds none, the two are twins.
  :bridge                              | :this_month => false
  :bridge                              | :any_date   => true

  // These concern one company's books alone, so the sister's entry still needs a partner.
  :correction or :draft or :old_bridge | _           => false
}

// Whether an entry whose reference is settled is kept from a single entry of the same amount.
table Look.stays_if_settled(self, reach: Reach) -> Bool {
  // The reference may only look settled because a payment was taken for a correction.
  :payment or :correction | _           => false

  // A partner in the month shows that it was a payment. Next month's isn't enough, or a month whose
  // drafts are posted would get the same draft again.
  :draft or :bridge       | :this_month => false
  :draft or :bridge       | :any_date   => true

  // It and its reversal are both in the month, and add up to nothing.
  :old_bridge             | _           => true
}

// The look of each entry that quotes an invoice. Other entries have none.
type Looks { by_entry: Map<Size, Look> }

fn Looks.quotes_invoice(self, at: Size) -> Bool { @by_entry.has(at) }

fn Looks.is_last_choice(self, at: Size) -> Bool {
  @by_entry.get(at) is some(look) and look.is_last_choice()
}

fn Looks.can_be_twin(self, at: Size, reach: Reach) -> Bool {
  @by_entry.get(at) is some(look) and look.can_be_twin(reach)
}

fn Looks.stays_if_settled(self, at: Size, reach: Reach) -> Bool {
  @by_entry.get(at) is some(look) and look.stays_if_settled(reach)
}

// Returns the payments to match before anything else, if this pass was misled by any of them.
fn Matcher.half_quoted_payments(self, options: Options) -> List<Match> {
  unsettled = @unsettled()
  suspects = Set.of(@in_play.filter(at => {
    @verdicts[at] is none or unsettled.has(Topic.of(@entries[at]))
  }))

  pairs = Set.of(suspects.map(at => @entries[at].pair))
  in_doubt = Matcher { ..self, in_play: @in_play.filter(at => pairs.has(@entries[at].pair)) }
  looks = in_doubt.looks()
  if looks.by_entry.is_empty() { return [] }
  found = in_doubt.match_as_if_unquoted(looks, suspects, options).filter(each => {
    quoted = each.members.first_where(at => looks.quotes_invoice(at)) else return false
    each.members.any(at => @entries[at].reference_key != @entries[quoted].reference_key)
  })

  if found.any(each => each.members.any(at => suspects.has(at))) { found } else { [] }
}

// Returns the look of each negative entry whose reference is also that of a charge in its pair.
fn Matcher.looks(self) -> Looks {
  members = @in_play.filter(at => @verdicts[at]?.basis != :bridge)
  var bridged = Map<Size, Look>()
  for bridge in @bridges_among(members) {
    look: Look = if @entries[bridge.opposite()].is_late { :bridge } else { :old_bridge }
    for at in bridge.members() { bridged[at] = look }
  }

  var gaps = Map<(Topic, Currency), Amount>(), charged_late = Set<Topic>()
  for at in @in_play {
    entry = @entries[at]
    if entry.original.amount < 0 or entry.reference_key.is_empty() or bridged.has(at) { continue }
    edit gap = gaps.get_or_insert((Topic.of(entry), entry.original.currency), 0)
    if entry.is_late { charged_late.add(Topic.of(entry)) } else { gap += entry.gap() }
  }

  // Of two entries that could be the correction, the later one is, since drafts come last.
  var looks = Map<Size, Look>()
  for at in reverse members {
    entry = @entries[at]
    if entry.original.amount > 0 { continue }
    edit gap = gaps.get((Topic.of(entry), entry.original.currency)) else continue
    if bridged.get(at) is some(look) {
      looks[at] = look
    } else if not entry.is_late and (gap + entry.gap()).abs() < gap.abs() {
      gap += entry.gap()
      is_last_day = entry.date == entry.date.year_month().last_day()
      is_draft = is_last_day and not charged_late.has(Topic.of(entry))
      looks[at] = if is_draft { :draft } else { :correction }
    } else {
      looks[at] = :payment
    }
  }

  Looks { by_entry: looks }
}

// Whether an entry is left over, or has only been matched by amount and date or as a batch.
fn Matcher.is_loose(self, at: Size) -> Bool {
  @verdicts[at] is none or @verdicts[at]?.basis is :amount_and_date | :batch
}

// Returns the matches that the loose entries make, once those that quote an invoice have joined
// them. `suspects` are the entries that are left over, or whose reference has a disagreement.
fn Matcher.match_as_if_unquoted(
  self,
  looks: Looks,
  suspects: Set<Size>,
  options: Options,
) -> List<Match> {
  var trial = Matcher { ..self, verdicts: List.filled(@entries.size, none) }
  for found in @matches() {
    if @stands_in_trial(found, looks) { trial.settle(found.members, found.basis, :timing) }
  }

  for reach in Reach.all {
    open = trial.leftovers(:any_date).filter(at => @is_loose(at) or looks.quotes_invoice(at))
    twins = @twins_among(open, looks, reach, options.window)
    offered = open.filter(at => reach.covers(@entries[at]) and not twins.has(at))
    staying = Set.of(offered.filter(at => {
      looks.stays_if_settled(at, reach) and not @is_loose(at) and not suspects.has(at)
    }))

    first_choices = offered.filter(at => not looks.is_last_choice(at))
    trial.match_half_quoted(first_choices, staying, looks, options)
    trial.match_half_quoted(offered, staying, looks, options)
  }

  trial.matches()
}

// A loose match within a pair stands, unless it has both a last choice and an entry of the month.
fn Matcher.stands_in_trial(self, found: Match, looks: Looks) -> Bool {
  earliest = @entries[found.members[0]]
  @leave_no_gap(found.members) and found.members.all(at => {
    @is_loose(at)
      and @entries[at].pair == earliest.pair
      and (earliest.is_late or not looks.is_last_choice(at))
  })
}

// Matches the offered entries by amount and date, or as batches. Those that are `staying` with
// their references are only given up to a batch.
fn Matcher.match_half_quoted(
  edit self,
  offered: [Size],
  staying: Set<Size>,
  looks: Looks,
  options: Options,
) {
  if options.batches { @match_batches(offered, :quoted) }

  // Only one company's half may quote an invoice, or two unrelated corrections could match.
  for quoting_side in Side.all {
    half_quoted =
      offered.filter(at => @entries[at].side == quoting_side or not looks.quotes_invoice(at))
    @match_amount_and_date(half_quoted.filter(at => not staying.has(at)), options.window)
    if options.batches { @match_batches(half_quoted, :near(options.window)) }
  }
}

// Returns the entries whose other half has their invoice's reference too. While the month's own
// entries are matched, a half that's outside the window doesn't count.
fn Matcher.twins_among(self, open: [Size], looks: Looks, reach: Reach, window: Days) -> Set<Size> {
  var twins = Set<Size>()
  payments = open.filter(at => looks.can_be_twin(at, reach))
  for _, members in payments.group_by(at => (Topic.of(@entries[at]), @entries[at].original)) {
    for (up, down) in @opposites(members, window) { twins.extend([up, down]) }
    if reach == :this_month { continue }
    rest = members.filter(at => not twins.has(at))
    for (up, down) in @opposites(rest, none) { twins.extend([up, down]) }
  }

  // The other half may be under the wrong sister.
  for verdict, members in @mixed_up().group_by(at => @verdicts[at]) {
    is_payment = members.all(at => not looks.is_last_choice(at))
    if verdict?.basis == :reference and is_payment { twins.extend(members) }
  }

  twins
}
