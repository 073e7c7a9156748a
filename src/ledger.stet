// The entries in the companies' ledgers.
import csv
import time
import unicode
import ./group { CompanyId, Group }
import ./money { Amount, Currency, Money, Worth }
import ./sheet { Sheet, Source }

// The seller keeps the receivable, and the buyer keeps the payable.
pub type Side = receivable | payable

// What one company owes another. What's owed the other way is another pair.
pub data Pair { seller: CompanyId, buyer: CompanyId }

Pair is Ordered

pub fn Pair.kept_by(company: CompanyId, side: Side, sister: CompanyId) -> Pair {
  match side {
    :receivable => Pair { seller: company, buyer: sister }
    :payable => Pair { seller: sister, buyer: company }
  }
}

pub fn Pair.keeper(self, side: Side) -> CompanyId {
  match side {
    :receivable => @seller
    :payable => @buyer
  }
}

pub table Side.other(self) -> Side {
  :receivable => :payable
  :payable    => :receivable
}

// Positive amounts raise the debt on either side, and payments and credit notes are negative.
pub data Entry {
  pair: Pair,
  side: Side,
  date: time.Date,
  is_late: Bool,  // It's dated after month end, so it's only evidence of timing.
  reference: Text,
  reference_key: Text,  // The reference without case, spaces or punctuation.
  original: Money,      // In the currency of the transaction.
  booked: Money,        // In the currency of the company that keeps the entry.
  source: Source,
}

pub fn Entry.company(self) -> CompanyId { @pair.keeper(@side) }
pub fn Entry.sister(self) -> CompanyId { @pair.keeper(@side.other()) }

// What the entry adds to its pair's receivable minus payable, in the original currency.
pub fn Entry.gap(self) -> Amount {
  match @side {
    :receivable => @original.amount
    :payable => -@original.amount
  }
}

// Returns the first entry that has a reference, or else the first. A batch goes by its reference.
pub fn first_with_reference(entries: [Entry]) -> Entry {
  require entries.size > 0

  entries.first_where(entry => not entry.reference_key.is_empty()) else entries[0]
}

data Row {
  company: Text,
  sister: Text,
  side: Text,
  date: Text,
  reference: Text,
  currency: Text,
  amount: Text,
  book_amount: Text,
}

Row is csv.Csv

// 10^20 of the group's currency. Every later sum is at most a few times the total of all entries,
// so this keeps them inside an i128.
const max_total_worth: Worth = 1_000_000_000_000_000_000_000_000_000_000_000_000

// What the claims about the grid and the drafts take an entry to mean.
pub spec fn is_sound(entry: Entry, group: Group) -> Bool {
  keeper = if entry.side == :receivable { entry.pair.seller } else { entry.pair.buyer }
  entry.pair.seller != entry.pair.buyer
    and entry.is_late == (entry.date > group.month.last_day())
    and group.companies.get(keeper)?.currency == entry.booked.currency
    and (entry.booked.currency != entry.original.currency or entry.booked == entry.original)
}

pub fn read(group: Group, sheets: [Sheet]) -> List<Entry> {
  claim if succeeds {
    every entry in result { is_sound(entry, group) }
  }

  var entries = List<Entry>(), room = max_total_worth
  for sheet in sheets {
    sheet.each_row<Row>((row, source) => {
      entry = read_entry(group, row, source)
      room -= max(entry.original.worth().abs(), entry.booked.worth().abs())
      if room < 0 {
        fail source.mistake("the entries are worth over 10^20 {group.currency.code} in all")
      }

      entries.push(entry)
    })
  }

  entries
}

fn read_entry(group: Group, row: Row, source: Source) -> Entry {
  claim if succeeds { is_sound(result, group) }

  company = group.find_company(row.company, source)
  sister = group.find_company(row.sister, source)
  if company == sister { fail source.mistake("{row.company} can't be its own sister") }
  side = Side.from_name(row.side.lower_ascii())
    else fail source.mistake("the side is \"{row.side}\", and not receivable or payable")
  date = source.read_date(row.date)
  original = read_money(row.amount, group.find_currency(row.currency, source), source)
  Entry {
    pair: Pair.kept_by(company, side, sister),
    side,
    date,
    is_late: date.year_month() > group.month,
    reference: row.reference,
    reference_key: reference_key(row.reference),
    original,
    booked: read_booked(row.book_amount, group.companies[company].currency, original, source),
    source,
  }
}

// Whatever separates the book amount from the original will be put down to exchange rates, so this
// refuses what no rate could explain.
fn read_booked(text: Str, currency: Currency, original: Money, source: Source) -> Money {
  is_foreign = currency != original.currency
  if text.is_empty() {
    if not is_foreign { return original }
    fail source.mistake(
      "book_amount is blank, but the entry is in {original.currency.code} and the books are in "
        + currency.code
    )
  }

  booked = read_money(text, currency, source)
  if not is_foreign and booked != original {
    fail source.mistake("the amount and the book amount are both in {currency.code}, but differ")
  }

  if booked.amount.sign() * original.amount.sign() < 0 {
    fail source.mistake("the amount and the book amount have opposite signs")
  }

  booked
}

fn read_money(text: Str, currency: Currency, source: Source) -> Money {
  currency.read(text) else fail source.mistake(
    "\"{text}\" isn't an amount of {currency.code} such as {currency.digits(-123_456)}"
  )
}

fn reference_key(reference: Str) -> Text {
  var key = ""
  for c in unicode.name_key(reference).chars {
    if c is 'a'..='z' | '0'..='9' or Int(c) > 127 { key.push_char(c) }
  }

  key
}
