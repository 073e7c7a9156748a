// Pairs entries in their original currency. Book amounts and rates play no part here.
import time
import ./group { CompanyId }
import ./ledger { Entry, Pair, Side }
import ./money { Amount, Currency, Money }

part matching/batches
part matching/bridges
part matching/matcher
part matching/other_sisters
part matching/payments
part matching/rebookings
part matching/reversals
part matching/rules
part matching/steps
part proofs/matches

// Why two companies disagree in the original currency. Exchange rates aren't among these, so no
// mistake in pairing can blame them.
pub table Cause | title: Str {
  timing        | "Timing"
  wrong_sister  | "Wrong sister"
  disputed      | "Disputed"
  one_sided     | "One-sided"
}

// What ties the entries of a match together.
pub type Basis =
  | reference
  | amount_and_date
  | amount_alone
  | batch
  | bridge
  | reversal
  | revaluation
  | unmatched

// Each entry gets one verdict, and the entries of a match get the same one. An entry with no
// partner is a match by itself. `cause` is what any gap in the match is put down to. It's :timing
// for entries that agree, since only month end falling between them can leave a gap.
pub data Verdict { match_id: Size, basis: Basis, cause: Cause }

pub type Days = Int where it >= 0

pub data Options {
  window: Days,  // How far apart two entries may be dated, if only their amount ties them.
  transit: Days,  // An unmatched entry from this many last days of the month is taken as timing.
  batches: Bool = false,  // Whether one entry may be matched with a batch.
}

// Returns each entry's verdict.
pub fn pair_up(entries: [Entry], month_end: time.Date, options: Options) -> List<Verdict> {
  claim result.size == entries.size
  claim are_mix_ups_paired(entries, result)

  var matcher = search(entries, [], [], options)

  // A posted bridge or its reversal can take the place of an entry in the very match that it
  // bridges. Without them, that match is made as it was when the bridge was drafted.
  bridges = matcher.bridges_in_doubt()
  if not bridges.is_empty() {
    without = search(entries, bridges, [], options)
    bridged = matcher.bridged(bridges, without)
    if not bridged.is_empty() { matcher = search(entries, [], bridged, options) }
  }

  verdicts = List.filled_by(entries.size, at => {
    matcher.verdicts[at] else alone(at, entries[at], month_end, options.transit)
  })

  proof leftovers_join_no_match(entries, matcher.verdicts, verdicts)
  verdicts
}

// Matches all the entries, beginning with the reversals and then the matches that are known.
fn search(
  entries: [Entry],
  take reversals: List<Reversal>,
  take known: List<Match>,
  options: Options,
) -> Matcher {
  claim result.entries == entries

  // A reversal looks like a payment, so it's only known for one when nothing else explains it. Its
  // entry may have been matched by then, so the two are set aside, and the matching starts again.
  loop {
    var matcher = Matcher(entries)
    matcher.set_aside(reversals)
    matcher.match_all(known, options)
    payments = matcher.half_quoted_payments(options)
    if not payments.is_empty() {
      matcher = Matcher(entries)
      matcher.set_aside(reversals)
      matcher.match_all(copy known + payments, options)
    }

    var overlooked = matcher.stale_bridges()
    if overlooked.is_empty() { overlooked = matcher.rebookings() }
    if overlooked.is_empty() { overlooked = matcher.reversed_moves() }
    if overlooked.is_empty() { overlooked = matcher.posted_moves() }
    if overlooked.is_empty() and options.batches {
      overlooked = matcher.moves_reversed_as_batches()
    }

    if overlooked.is_empty() { return matcher }
    reversals.append(overlooked)
  }
}

fn alone(at: Size, entry: Entry, month_end: time.Date, transit: Days) -> Verdict {
  // This is true of late entries too, which are next month's business.
  is_in_transit = time.days_between(entry.date, month_end) < transit
  Verdict {
    match_id: at,
    basis: if entry.original.amount == 0 { :revaluation } else { :unmatched },
    cause: if is_in_transit { :timing } else { :one_sided },
  }
}

// Stronger evidence is tried first, so that a coincidence of amounts can't take an entry from the
// partner that its reference names.
fn Matcher.match_all(edit self, known: [Match], options: Options) {
  Options { window, batches, .. } = options
  for Match { members, basis } in known {
    // One of its entries may have been canceled since the match was found.
    if members.all(at => @verdicts[at] is none) { @settle(members, basis, :timing) }
  }

  @match_next_month()
  @match_reference_totals()
  @match_reference_and_amount()
  if batches { @match_batches(:quoted, :any_date) }
  @match_disputes()
  @search_other_pairs(:reference, none)

  // What the month explains by itself isn't offered to next month's entries.
  for reach in Reach.all {
    @match_amount_and_date(reach, window)
    if batches { @match_batches(:near(window), reach) }
    @match_reversals(reach)
    if batches {
      @match_batches(:reversal, reach)

      // A batch may only add up now that the reversed entries are out of it.
      @match_batches(:near(window), reach)
    }
  }

  @search_other_pairs(:amount_and_date, window)
  if batches { @search_other_pairs_for_batches(window) }
  @match_without_references()
}
