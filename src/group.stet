// The group as it stands at one month end: its companies, and the closing rate of each currency.
import csv
import messages
import time
import ./money { Currency, Rate }
import ./sheet { Sheet, Source }

// A company's position in the list of companies, which begins with the most senior.
pub type CompanyId = Size

pub data Company { name: Text, currency: Currency }

pub type Group {
  pub readonly month: time.YearMonth,
  pub readonly currency: Currency,
  pub readonly companies: List<Company>,
  ids: Map<Text, CompanyId>,
  rates: Map<Text, ClosingRate>,
}

// The group's own currency needs no rate, so it has no date.
data ClosingRate { currency: Currency, date: time.Date? }

data CompanyRow { company: Text, currency: Text }
data RateRow { date: Text, currency: Text, rate: Text }

CompanyRow is csv.Csv
RateRow is csv.Csv

// `code` is the currency that the rates are quoted in, and that the grid is shown in.
pub fn Group.read(month: time.YearMonth, code: Str, companies: Sheet, rates: Sheet) -> Group {
  currency = Currency(code.upper_ascii(), 1)
  closing = read_closing_rates(rates, month, currency)
  var group = Group { month, currency, companies: [], ids: Map(), rates: closing }
  companies.each_row<CompanyRow>((row, source) => group.add_company(row, source))
  group
}

fn Group.add_company(edit self, row: CompanyRow, source: Source) {
  key = row.company.upper_ascii()
  if key.is_empty() { fail source.mistake("the company has no name") }
  if @ids.has(key) { fail source.mistake("{row.company} is listed twice") }
  currency = @find_currency(row.currency, source)
  @ids[key] = @companies.size
  @companies.push(Company { name: row.company, currency })
}

// A currency's closing rate is its last one in the month. A rate from another month is never used.
fn read_closing_rates(
  rates: Sheet,
  month: time.YearMonth,
  base: Currency,
) -> Map<Text, ClosingRate> {
  var quotes = Map<(time.Date, Text), Rate>()
  rates.each_row<RateRow>((row, source) => {
    date = source.read_date(row.date)
    code = read_code(row.currency, source)
    rate = read_rate(row.rate, source)
    if code == base.code and rate != 1 {
      fail source.mistake("{code} is the group's currency, so its rate has to be 1")
    }

    if quotes.get_or_insert((date, code), rate) != rate {
      fail source.mistake("{code} already has another rate on {date}")
    }
  })

  var closing = Map.of_pairs([(base.code, ClosingRate { currency: base, date: none })])
  for quote in quotes.entry_list().sorted_by(each => each.key.0) {
    (date, code) = quote.key
    if date.year_month() == month and code != base.code {
      closing[code] = ClosingRate { currency: Currency(code, quote.value), date }
    }
  }

  closing
}

fn read_rate(text: Str, source: Source) -> Rate {
  if Rate.read(text) is some(rate) and rate > 0 { return rate }
  fail source.mistake("\"{text}\" isn't a rate above 0, with at most 12 decimal places")
}

fn read_code(text: Str, source: Source) -> Text {
  if not messages.is_currency_code(text) {
    fail source.mistake("\"{text}\" isn't a currency code such as USD")
  }

  text.upper_ascii()
}

pub fn Group.find_currency(self, text: Str, source: Source) -> Currency {
  code = read_code(text, source)
  rate = @rates.get(code) else fail source.mistake("there's no rate for {code} dated in {@month}")
  rate.currency
}

// Returns the date of a currency's closing rate, or none for the group's own.
pub fn Group.rate_date(self, code: Str) -> time.Date? { @rates[code].date }

pub fn Group.find_company(self, name: Str, source: Source) -> CompanyId {
  @ids.get(name.upper_ascii()) else fail source.mistake("\"{name}\" isn't in the list of companies")
}

pub fn Group.name(self, company: CompanyId) -> Str { @companies[company].name }
