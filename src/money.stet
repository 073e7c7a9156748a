// Exact amounts of money, and their worth at the closing rate.
import messages

// A count of a currency's smallest unit, such as cents or yen.
pub type Amount = i128

// What money is worth at the closing rate, counted in 10^-16 of the group's currency. That's fine
// enough to hold any amount times any rate, so worths add up with no rounding.
pub type Worth = i128

// What one whole unit of a currency costs in the group's currency.
pub type Rate = Decimal(12)

// No currency has more than four decimal places.
type Written = Decimal(4)
type Places = Int where 0 <= it <= 4
type UnitWorth = Worth where it >= 1

pub data Currency { code: Text, places: Places, unit_worth: UnitWorth }
pub data Money { amount: Amount, currency: Currency }

// The code has the decimal places that ISO 4217 gives it, or two if it isn't listed there.
pub fn Currency.new(code: Str, rate: Rate) -> Currency {
  require rate > 0

  // A whole unit is worth the rate. Worths have four more decimal places than rates.
  claim result.unit_worth * 10.power(result.places) == rate.units * 10_000

  zero = messages.Money.minor(0, code).amount
  places = Places.of(zero.cut('.').1?.size else 0) else panic("ISO 4217 has at most four places")
  Currency { code, places, unit_worth: i128(rate.units) * Int(10).pow(4 - places) }
}

// Returns none unless the text is a number, and a whole count of this currency's smallest unit.
pub fn Currency.read(self, text: Str) -> Money? {
  // A spreadsheet that writes 1.23457E+11 has already dropped digits.
  if text.has('e') or text.has('E') { return none }
  written = try Written.read(text)
  step = Int(10).pow(4 - @places)
  if written.units % step != 0 { return none }
  Money { amount: written.units / step, currency: self }
}

// Writes an amount with all of the currency's decimal places, as in -1234.50.
pub fn Currency.digits(self, amount: Amount) -> Text {
  sign = if amount < 0 { "-" } else { "" }
  digits = amount.abs().text().pad_start(@places + 1, '0')
  point = digits.size - @places
  if @places == 0 { "{sign}{digits}" } else { "{sign}{digits[..point]}.{digits[point..]}" }
}

// Whether an amount is the nearest that its currency can come to a worth. Ties go away from zero.
pub spec fn is_nearest(amount: Int, worth: Int, currency: Currency) -> Bool {
  twice_the_excess = 2 * (amount * currency.unit_worth - worth)
  if worth >= 0 {
    -currency.unit_worth < twice_the_excess <= currency.unit_worth
  } else {
    -currency.unit_worth <= twice_the_excess < currency.unit_worth
  }
}

// Returns the amount of this currency that comes nearest to a worth.
pub fn Currency.nearest(self, worth: Worth) -> Amount {
  claim is_nearest(result, worth, self)

  worth.div_round(@unit_worth, :half_up) else panic("dividing by a positive number can't overflow")
}

pub fn Money.negated(self) -> Money { Money { ..self, amount: -@amount } }
pub fn Money.worth(self) -> Worth { @amount * @currency.unit_worth }

Money is Shown {
  fn text(self) -> Text { "{@currency.digits(@amount).with_commas()} {@currency.code}" }
}
