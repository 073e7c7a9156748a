// Looks for a leftover's other half in other pairs, in case one of the two names the wrong sister.
// Such a match is called a mix-up.
part of matching

// Whether `entry` names the wrong sister, if `partner` belongs with it: that's on the other side,
// and names its keeper, but is kept by a company that `entry` doesn't name.
pub fn names_wrong_sister(entry: Entry, partner: Entry) -> Bool {
  entry.side != partner.side
    and entry.pair != partner.pair
    and entry.pair.keeper(entry.side) == partner.pair.keeper(entry.side)
}

// What two entries of different pairs have in common if one of them names the wrong sister.
// `company` is the seller of both or the buyer of both, as `role` says.
data Clue { role: Side, company: CompanyId, side: Side, original: Money, reference_key: Text }

fn clue(entry: Entry, role: Side, basis: Basis) -> Clue? {
  reference_key: Text = if basis == :reference { try reference_of(entry) } else { "" }
  company = entry.pair.keeper(role)
  Clue { role, company, side: entry.side, original: entry.original, reference_key }
}

// Matches leftovers of different pairs. A match here moves a debt between companies, so it's only
// made if each entry is the other's only candidate.
fn Matcher.search_other_pairs(edit self, basis: Basis, window: Days?) {
  var index = Map<Clue, List<Size>>()
  for role in Side.all {
    for found, members in @leftovers_by(entry => clue(entry, role, basis)) {
      index[found] = members
    }
  }

  for at in copy @in_play {
    if @verdicts[at] is not none { continue }
    partner = @only_candidate(at, index, basis, window) else continue
    if @only_candidate(partner, index, basis, window) != at { continue }
    @settle_if_mixed_up([at, partner], basis)
  }
}

// Matches the first entry with the others, if it names the wrong sister and they're its other half.
fn Matcher.settle_if_mixed_up(edit self, members: [Size], basis: Basis) {
  entry = @entries[members[0]]
  partner = @entries[members[1]]
  is_one_half =
    members[1..].all(at => @entries[at].pair == partner.pair and @entries[at].side == partner.side)
  if not (names_wrong_sister(entry, partner) and is_one_half and @leave_no_gap(members)) { return }

  // A mistake that's dated next month hasn't reached this month's balances.
  @settle(members, basis, if entry.is_late { :timing } else { :wrong_sister })
}

fn Matcher.only_candidate(
  self,
  at: Size,
  index: Map<Clue, List<Size>>,
  basis: Basis,
  window: Days?,
) -> Size? {
  entry = @entries[at]
  var candidates = List<Size>()
  for role in Side.all {
    wanted = Clue { ..try clue(entry, role, basis), side: entry.side.other() }
    members = index.get(wanted) else continue
    candidates.extend(@dated_near(entry.date, window, members).first_items(2))
  }

  if candidates is [only] { only } else { none }
}

// Returns the entries of the matches that span two pairs, whether their move is due now or next
// month.
fn Matcher.mixed_up(self) -> List<Size> {
  wrong = Set.of(@in_play.filter_map(at => {
    first = try @verdicts[at]?.match_id
    if @entries[first].pair == @entries[at].pair { none } else { first }
  }))

  @in_play.filter(at => @verdicts[at] is some(verdict) and wrong.has(verdict.match_id))
}
