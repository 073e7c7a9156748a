// Pairs entries in their original currency. Book amounts and rates play no part here.
//
// This file has the order of matching, and matching/ has the steps. `one_pass` tries each kind of
// evidence once, from the strongest to the weakest, and never undoes a match. That's all that most
// ledgers need.
//
// But the ledgers don't say whether a negative entry is a payment, a reversal or half of a bridge,
// and that may only show in what a pass leaves over. Then a new pass is made, which begins with
// what was learned. Three things can be learned, in this order:
//
// 1. Payments that only one company quotes. A round is one pass, and a second if it shows any.
// 2. Reversals that were overlooked. Rounds are repeated until there are none.
// 3. This month's posted bridges. They're looked for once, after the last round, and if there are
//    any, the rounds begin again.
import time
import ./group { CompanyId }
import ./ledger { Entry, Pair, Side }
import ./money { Amount, Currency, Money }

part matching/batches
part matching/bridges
part matching/matcher
part matching/other_sisters
part matching/payments
part matching/rebookings
part matching/reversals
part matching/rules
part matching/steps
part proofs/matches

// Why two companies disagree in the original currency. Exchange rates aren't among these, so no
// mistake in pairing can blame them.
pub table Cause | title: Str {
  timing        | "Timing"
  wrong_sister  | "Wrong sister"
  disputed      | "Disputed"
  one_sided     | "One-sided"
}

// What ties the entries of a match together.
pub type Basis =
  | reference
  | amount_and_date
  | amount_alone
  | batch
  | bridge
  | reversal
  | revaluation
  | unmatched

// Each entry gets one verdict, and the entries of a match get the same one. An entry with no
// partner is a match by itself. `cause` is what any gap in the match is put down to. It's :timing
// for entries that agree, since only month end falling between them can leave a gap.
pub data Verdict { match_id: Size, basis: Basis, cause: Cause }

pub type Days = Int where it >= 0

pub data Options {
  window: Days,  // How far apart two entries may be dated, if only their amount ties them.
  transit: Days,  // An unmatched entry from this many last days of the month is taken as timing.
  batches: Bool = false,  // Whether one entry may be matched with a batch.
}

// Returns each entry's verdict.
pub fn pair_up(entries: [Entry], month_end: time.Date, options: Options) -> List<Verdict> {
  claim result.size == entries.size
  claim are_mix_ups_whole_at_end(entries, result)

  var matcher = match_in_rounds(entries, [], [], options)

  // A posted bridge or its reversal can take the place of an entry in the very match that it
  // bridges. Without them, that match is made as it was when the bridge was drafted.
  bridges = matcher.bridges_in_doubt()
  if not bridges.is_empty() {
    without = match_in_rounds(entries, bridges, [], options)
    bridged = matcher.bridged(bridges, without)
    if not bridged.is_empty() { matcher = match_in_rounds(entries, [], bridged, options) }
  }

  verdicts = List.filled_by(entries.size, at => {
    matcher.verdicts[at] else alone(at, entries[at], month_end, options.transit)
  })

  proof leftovers_join_no_match(entries, matcher.verdicts, verdicts)
  verdicts
}

// Makes passes until one overlooks no reversal. Each round adds to `reversals`, but finds its own
// payments, since they depend on what has been canceled.
fn match_in_rounds(
  entries: [Entry],
  take reversals: List<Reversal>,
  known: [Match],
  options: Options,
) -> Matcher {
  from entries
  claim result.entries == entries

  loop {
    var matcher = one_pass(entries, reversals, known, options)
    payments = matcher.half_quoted_payments(options)
    if not payments.is_empty() {
      matcher = one_pass(entries, reversals, copy known + payments, options)
    }

    overlooked = matcher.overlooked_reversals(options)
    if overlooked.is_empty() { return matcher }
    reversals.append(overlooked)
  }
}

// Begins with the reversals and matches that are known. After those, stronger evidence is tried
// first, so that a coincidence of amounts can't take an entry from the partner that its reference
// names.
fn one_pass(entries: [Entry], reversals: [Reversal], known: [Match], options: Options) -> Matcher {
  from entries
  claim result.entries == entries

  Options { window, batches, .. } = options
  var matcher = Matcher(entries)
  matcher.cancel(reversals)
  matcher.match_known(known)

  // By reference, at any date.
  matcher.match_next_month()
  matcher.match_reference_totals()
  matcher.match_reference_and_amount()
  if batches { matcher.match_batches(matcher.leftovers(:any_date), :quoted) }
  matcher.match_disputes()
  matcher.search_other_pairs(:reference, none)

  // By amount, within a pair. What the month explains by itself isn't offered to next month.
  for reach in Reach.all {
    offered = matcher.leftovers(reach)
    matcher.match_amount_and_date(offered, window)
    if batches { matcher.match_batches(offered, :near(window)) }
    matcher.match_reversals(offered)
    if batches {
      matcher.match_batches(offered, :reversal)

      // A batch may only add up now that the reversed entries are out of it.
      matcher.match_batches(offered, :near(window))
    }
  }

  // By amount, under another sister or at any distance.
  matcher.search_other_pairs(:amount_and_date, window)
  if batches { matcher.search_other_pairs_for_batches(window) }
  matcher.match_without_references()
  matcher
}

// Returns reversals whose entries this pass gave to other partners. It stops at the first kind that
// it finds, since two kinds can claim one entry, and canceling one changes what the next would see.
fn Matcher.overlooked_reversals(self, options: Options) -> List<Reversal> {
  // An old bridge can look like part of a rebooking, so it goes first.
  var found = @stale_bridges()

  // Moves are made from what's left within the pairs, so that's put right before they're judged.
  if found.is_empty() { found = @rebookings() }

  // Of the moves, one whose reversal is left over is the plainer mistake. In a posted one, the
  // reversal has a partner too, and only the dates give it away.
  if found.is_empty() { found = @reversed_moves() }
  if found.is_empty() { found = @posted_moves() }

  // As in a pass, a single entry is better evidence than a total.
  if found.is_empty() and options.batches { found = @moves_reversed_as_batches() }
  found
}

// The verdict on an entry that has no partner.
fn alone(at: Size, entry: Entry, month_end: time.Date, transit: Days) -> Verdict {
  // This is true of late entries too, which are next month's business.
  is_in_transit = time.days_between(entry.date, month_end) < transit
  Verdict {
    match_id: at,
    basis: if entry.original.amount == 0 { :revaluation } else { :unmatched },
    cause: if is_in_transit { :timing } else { :one_sided },
  }
}
