// Finds the payments that only one of the two companies has booked under the invoice's reference.
// Matching by reference takes such a payment for a correction of its invoice, or for the other half
// of one, so it has to be kept out of that.
part of matching

// What a negative entry under an invoice's reference looks like, though any may be a payment. A
// correction brings the two companies' charges up to month end nearer to each other, and a draft is
// a correction on a month's last day. A bridge's reversal has its bridge's look.
//
// - `is_last_choice`: it only gets a partner that no other entry wants.
// - `is_twin`: it's the other half of the sister's entry that has its reference and amount.
// - `stays`: if its reference is settled, it isn't taken out of that for one equal amount.
table Look   | is_last_choice: Bool | is_twin: When   | stays: When {
  payment    | false                | :always         | :no
  correction | true                 | :no             | :no
  draft      | true                 | :no             | :for_next_month
  bridge     | true                 | :for_next_month | :for_next_month
  old_bridge | true                 | :no             | :always
}

type When = no | for_next_month | always

fn When.covers(self, reach: Reach) -> Bool {
  self == :always or (self == :for_next_month and reach == :any_date)
}

// Returns the payments to match before anything else, if this matching was misled by any of them.
fn Matcher.half_quoted_payments(self, options: Options) -> List<Match> {
  unsettled = @unsettled()
  suspects = Set.of(@in_play.filter(at => {
    @verdicts[at] is none or unsettled.has(Topic.of(@entries[at]))
  }))

  pairs = Set.of(suspects.map(at => @entries[at].pair))
  in_doubt = Matcher { ..self, in_play: @in_play.filter(at => pairs.has(@entries[at].pair)) }
  looks = in_doubt.looks()
  if looks.is_empty() { return [] }
  found = in_doubt.match_as_if_unquoted(looks, suspects, options).filter(each => {
    quoted = each.members.first_where(at => looks.has(at)) else return false
    each.members.any(at => @entries[at].reference_key != @entries[quoted].reference_key)
  })

  if found.any(each => each.members.any(at => suspects.has(at))) { found } else { [] }
}

// Returns the look of each negative entry whose reference is also that of a charge in its pair.
fn Matcher.looks(self) -> Map<Size, Look> {
  members = @in_play.filter(at => @verdicts[at]?.basis != :bridge)
  var bridged = Map<Size, Look>()
  for bridge in @bridges_among(members) {
    look: Look = if @entries[bridge.opposite()].is_late { :bridge } else { :old_bridge }
    for at in bridge.members() { bridged[at] = look }
  }

  var gaps = Map<(Topic, Currency), Amount>(), charged_late = Set<Topic>()
  for at in @in_play {
    entry = @entries[at]
    if entry.original.amount < 0 or entry.reference_key.is_empty() or bridged.has(at) { continue }
    edit gap = gaps.get_or_insert((Topic.of(entry), entry.original.currency), 0)
    if entry.is_late { charged_late.add(Topic.of(entry)) } else { gap += entry.gap() }
  }

  // Of two entries that could be the correction, the later one is, since drafts come last.
  var looks = Map<Size, Look>()
  for at in reverse members {
    entry = @entries[at]
    if entry.original.amount > 0 { continue }
    edit gap = gaps.get((Topic.of(entry), entry.original.currency)) else continue
    if bridged.get(at) is some(look) {
      looks[at] = look
    } else if not entry.is_late and (gap + entry.gap()).abs() < gap.abs() {
      gap += entry.gap()
      is_last_day = entry.date == entry.date.year_month().last_day()
      is_draft = is_last_day and not charged_late.has(Topic.of(entry))
      looks[at] = if is_draft { :draft } else { :correction }
    } else {
      looks[at] = :payment
    }
  }

  looks
}

// Whether an entry is left over, or has only been matched by amount and date or as a batch.
fn Matcher.is_loose(self, at: Size) -> Bool {
  @verdicts[at] is none or @verdicts[at]?.basis is :amount_and_date | :batch
}

// Returns the matches that the loose entries make, once those that quote an invoice have joined
// them. `suspects` are the entries that are left over, or whose reference has a disagreement.
fn Matcher.match_as_if_unquoted(
  self,
  looks: Map<Size, Look>,
  suspects: Set<Size>,
  options: Options,
) -> List<Match> {
  // A loose match within a pair stands, unless it has both a last choice and an entry of the month.
  var trial = Matcher { ..self, verdicts: List.filled(@entries.size, none) }
  for Match { members, basis } in @matches() {
    is_next_month = @entries[members[0]].is_late
    is_kept = @leave_no_gap(members) and members.all(at => {
      @is_loose(at)
        and @entries[at].pair == @entries[members[0]].pair
        and (is_next_month or looks.get(at)?.is_last_choice != true)
    })

    if is_kept { trial.settle(members, basis, :timing) }
  }

  for reach in Reach.all {
    open = @in_play.filter(at => trial.verdicts[at] is none and (@is_loose(at) or looks.has(at)))
    twins = @quoted_by_both(open, looks, reach, options.window)
    staying = Set.of(open.filter(at => {
      looks.get(at) is some(look)
        and look.stays.covers(reach)
        and not @is_loose(at)
        and not suspects.has(at)
    }))

    offered = open.filter(at => reach.covers(@entries[at]) and not twins.has(at))
    first_choices = offered.filter(at => looks.get(at)?.is_last_choice != true)
    trial.match_half_quoted(first_choices, staying, looks, options)
    trial.match_half_quoted(offered, staying, looks, options)
  }

  trial.matches()
}

// Matches the offered entries by amount and date, or as batches. Those that are `staying` with
// their references are only given up to a batch.
fn Matcher.match_half_quoted(
  edit self,
  offered: [Size],
  staying: Set<Size>,
  looks: Map<Size, Look>,
  options: Options,
) {
  if options.batches { @match_batches(offered, :quoted) }

  // Only one company's half may quote an invoice, or two unrelated corrections could match.
  for quoting_side in Side.all {
    half_quoted = offered.filter(at => @entries[at].side == quoting_side or not looks.has(at))
    @match_amount_and_date(half_quoted.filter(at => not staying.has(at)), options.window)
    if options.batches { @match_batches(half_quoted, :near(options.window)) }
  }
}

// Returns the entries whose other half has their invoice's reference too. While the month's own
// entries are matched, a half that's outside the window doesn't count.
fn Matcher.quoted_by_both(
  self,
  open: [Size],
  looks: Map<Size, Look>,
  reach: Reach,
  window: Days,
) -> Set<Size> {
  var twins = Set<Size>()
  payments = open.filter(at => looks.get(at) is some(look) and look.is_twin.covers(reach))
  for _, members in payments.group_by(at => (Topic.of(@entries[at]), @entries[at].original)) {
    for (up, down) in @opposites(members, window) { twins.extend([up, down]) }
    if reach == :this_month { continue }
    rest = members.filter(at => not twins.has(at))
    for (up, down) in @opposites(rest, none) { twins.extend([up, down]) }
  }

  // The other half may be under the wrong sister.
  for verdict, members in @mixed_up().group_by(at => @verdicts[at]) {
    is_payment = members.all(at => looks.get(at)?.is_last_choice != true)
    if verdict?.basis == :reference and is_payment { twins.extend(members) }
  }

  twins
}
