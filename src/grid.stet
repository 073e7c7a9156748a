// Each pair's difference in the group's currency, divided by cause.
import ./ledger { Entry, Pair, Side }
import ./matching { Cause, Verdict }
import ./money { Amount, Currency, Worth, is_nearest }

// Returns what an entry adds to one cause, in its original currency. A late entry isn't in the
// balances, so whatever it adds to its match's cause, it takes from timing.
pub fn share(entry: Entry, verdict: Verdict, cause: Cause) -> Amount {
  own = if cause == verdict.cause { entry.gap() } else { 0 }
  if entry.is_late and cause == :timing { own - entry.gap() } else { own }
}

// One pair's exact figures.
pub type Totals {
  pub readonly receivable: Worth = 0,
  pub readonly payable: Worth = 0,
  pub readonly exchange: Worth = 0,
  pub readonly causes: [Worth; 4] = [0; 4],  // In the order of `Cause.all`.
}
  claim @exchange + @causes.sum() == @receivable - @payable

spec fn booked_worth(entry: Entry, side: Side) -> Int {
  if entry.is_late or entry.side != side { return 0 }
  entry.booked.amount * entry.booked.currency.unit_worth
}

spec fn original_worth(entry: Entry) -> Int {
  if entry.is_late { return 0 }
  worth = entry.original.amount * entry.original.currency.unit_worth
  if entry.side == :receivable { worth } else { -worth }
}

fn Totals.add(edit self, entry: Entry, verdict: Verdict) {
  claim @receivable == old @receivable + booked_worth(entry, :receivable)
  claim @payable == old @payable + booked_worth(entry, :payable)
  claim @causes.sum() == (old @causes).sum() + original_worth(entry)
  claim if entry.booked == entry.original { @exchange == old @exchange }

  for at, cause in Cause.all {
    @causes[at] += share(entry, verdict, cause) * entry.original.currency.unit_worth
  }

  if entry.is_late { return }

  // Only the distance between an entry's own two amounts counts as exchange.
  drift = entry.booked.worth() - entry.original.worth()
  match entry.side {
    :receivable => {
      @receivable += entry.booked.worth()
      @exchange += drift
    }
    :payable => {
      @payable += entry.booked.worth()
      @exchange -= drift
    }
  }
}

// One pair's month-end book balance on one side, at the closing rate.
spec fn balance(entries: [Entry], pair: Pair, side: Side) -> Int {
  entries.sum(entry => if entry.pair == pair { booked_worth(entry, side) } else { 0 })
}

// One pair's month-end disagreement in the original currencies, at the closing rates.
spec fn disagreement(entries: [Entry], pair: Pair) -> Int {
  entries.sum(entry => if entry.pair == pair { original_worth(entry) } else { 0 })
}

spec fn is_added_up(totals: Totals, entries: [Entry], pair: Pair) -> Bool {
  is_unconverted = every entry in entries { entry.pair != pair or entry.booked == entry.original }
  totals.receivable == balance(entries, pair, :receivable)
    and totals.payable == balance(entries, pair, :payable)
    and totals.causes.sum() == disagreement(entries, pair)
    and (totals.exchange == 0 or not is_unconverted)
}

// The claims hold for any verdicts, so they don't depend on the matching being right.
pub fn add_up(entries: [Entry], verdicts: [Verdict]) -> Map<Pair, Totals> {
  require verdicts.size == entries.size

  // No entry is left out or counted twice.
  claim every entry in entries { result.has(entry.pair) }
  claim every pair, totals in result {
    totals.receivable == balance(entries, pair, :receivable)
      and totals.payable == balance(entries, pair, :payable)
  }

  // The causes other than exchange hold the whole disagreement in the original currencies.
  claim every pair, totals in result { totals.causes.sum() == disagreement(entries, pair) }

  // Where nobody converted anything, nothing is blamed on exchange rates.
  claim every pair, totals in result {
    if every entry in entries { entry.pair != pair or entry.booked == entry.original } {
      totals.exchange == 0
    }
  }

  var by_pair = Map<Pair, Totals>()
  for at, entry in entries {
    invariant every done in entries[..at] { by_pair.has(done.pair) }
    invariant every pair: Pair {
      is_added_up(by_pair.get(pair) else Totals {}, entries[..at], pair)
    }

    by_pair.get_or_insert(entry.pair, Totals {}).add(entry, verdicts[at])
  }

  by_pair
}

// Figures as they're printed, in the smallest unit of the group's currency.
pub type Row {
  pub readonly receivable: Amount = 0,
  pub readonly payable: Amount = 0,
  pub readonly difference: Amount = 0,
  pub readonly exchange: Amount = 0,
  pub readonly causes: [Amount; 4] = [0; 4],
  pub readonly rounding: Amount = 0,
}
  claim @difference == @receivable - @payable
  claim @exchange + @causes.sum() + @rounding == @difference

// Rounds each figure by itself, so that it can be checked by hand. What that leaves over is shown
// as rounding, and not hidden in a cause.
pub fn Totals.rounded(self, currency: Currency) -> Row {
  claim is_nearest(result.receivable, @receivable, currency)
  claim is_nearest(result.payable, @payable, currency)
  claim is_nearest(result.exchange, @exchange, currency)
  claim every at in 0..4 { is_nearest(result.causes[at], @causes[at], currency) }
  claim -2 * currency.unit_worth
    <= result.causes.sum() * currency.unit_worth - @causes.sum()
    <= 2 * currency.unit_worth
  claim -3 <= result.rounding <= 3

  receivable = currency.nearest(@receivable)
  payable = currency.nearest(@payable)
  exchange = currency.nearest(@exchange)
  var causes: [Amount; 4] = [0; 4]
  for at, worth in @causes { causes[at] = currency.nearest(worth) }
  difference = receivable - payable
  rounding = difference - exchange - causes.sum()

  // Seven figures were rounded, each by at most half a unit.
  spec unit = currency.unit_worth
  prove -4 * unit <= 2 * (causes.sum() * unit - @causes.sum()) <= 4 * unit by {
    prove causes.sum() == causes[0] + causes[1] + causes[2] + causes[3]
    prove is_nearest(causes[0], @causes[0], currency)
      and is_nearest(causes[1], @causes[1], currency)
    prove is_nearest(causes[2], @causes[2], currency)
      and is_nearest(causes[3], @causes[3], currency)
  }

  prove -7 * unit <= 2 * rounding * unit <= 7 * unit
  Row { receivable, payable, difference, exchange, causes, rounding }
}

// Whether a row has a pair's own figures. Exchange is only what its disagreement in the original
// currencies leaves of its difference, and the four other causes are each rounded by themselves.
pub spec fn is_row_of(row: Row, entries: [Entry], pair: Pair, currency: Currency) -> Bool {
  receivable = balance(entries, pair, :receivable)
  payable = balance(entries, pair, :payable)
  disagreed = disagreement(entries, pair)
  unit = currency.unit_worth
  is_nearest(row.receivable, receivable, currency)
    and is_nearest(row.payable, payable, currency)
    and is_nearest(row.exchange, receivable - payable - disagreed, currency)
    and -2 * unit <= row.causes.sum() * unit - disagreed <= 2 * unit
    and -3 <= row.rounding <= 3
}

// Whether a pair's receivable and payable round to the same figure.
pub spec fn has_equal_balances(entries: [Entry], pair: Pair, currency: Currency) -> Bool {
  any figure: Amount {
    is_nearest(figure, balance(entries, pair, :receivable), currency)
      and is_nearest(figure, balance(entries, pair, :payable), currency)
  }
}

pub fn Row.add(edit self, other: Row) {
  @receivable += other.receivable
  @payable += other.payable
  @difference += other.difference
  @exchange += other.exchange
  for at in 0..4 { @causes[at] += other.causes[at] }
  @rounding += other.rounding
}

pub fn Row.empty() -> Row { Row {} }

pub fn Row.is_clear(self) -> Bool {
  @difference == 0 and @exchange == 0 and @causes.all(amount => amount == 0)
}
