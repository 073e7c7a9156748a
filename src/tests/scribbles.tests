// Generates arbitrary ledgers, and options to close them with, for rules that hold of any input.
import ../fixtures { row }
import ../matching

pub table Name | text: Str {
  de           | "DE"
  us           | "US"
  jp           | "JP"
  fr           | "FR"
}

pub table Code | text: Str {
  eur          | "EUR"
  usd          | "USD"
  jpy          | "JPY"
}

// Few values, so that entries often share a reference, an amount or a date by chance.
pub table Day | text: Str {
  earlier     | "11-20"
  early       | "12-01"
  near        | "12-24"
  last        | "12-31"
  first       | "01-01"
  later       | "01-20"
}

// These fall on, between and beyond the distances of those days.
pub table Span | days: matching.Days {
  zero         | 0
  day          | 1
  week         | 7
  ten_days     | 10
  months       | 62
}

pub data Search { window: Span, transit: Span, batches: Bool }

pub fn Search.options(self) -> matching.Options {
  matching.Options { window: @window.days, transit: @transit.days, batches: @batches }
}

pub type Small = Int where -2 <= it <= 3
pub type Reference = a | b | blank

pub data Scribble {
  company: Name,
  sister: Name,
  is_sale: Bool,
  day: Day,
  reference: Reference,
  amount: Small,
  code: Code,
  rate: u8,
  lines: Lines?,
}

// Two more entries that add up to a scribble, which would seldom come up by chance.
pub data Lines { kept_by: Keeper, day: Day, first: Small, references: (Reference, Reference) }
pub type Keeper = sister | same_company | bystander

fn Scribble.with_lines(self) -> List<Scribble> {
  lines = @lines else return [self]
  third =
    Name.all.first_where(name => name != @company and name != @sister) else panic("four names")
  line = match lines.kept_by {
    :sister => Scribble { ..self, company: @sister, sister: @company, is_sale: not @is_sale }
    :bystander => Scribble { ..self, company: third, sister: @company, is_sale: not @is_sale }
    :same_company => self
  }

  total = if lines.kept_by == :same_company { -@amount } else { @amount }
  rest = Small.of(total - lines.first) else return [self]
  [
    self,
    Scribble { ..line, day: lines.day, reference: lines.references.0, amount: lines.first },
    Scribble { ..line, day: lines.day, reference: lines.references.1, amount: rest },
  ]
}

pub fn scribbled(scribbles: [Scribble]) -> List<Text> {
  scribbles
    .filter(each => each.company != each.sister)
    .flat_map(each => each.with_lines())
    .map(each => {
      is_own = fixtures.companies.contains("{each.company.text},{each.code.text}")
      booked = if is_own {
        each.amount
      } else if each.amount == 0 {
        Int(each.rate)
      } else {
        each.amount * each.rate
      }

      side = if each.is_sale { ">" } else { "<" }
      reference = if each.reference == :blank { "-" } else { each.reference.name }
      row(
        "{each.company.text}{side}{each.sister.text} {each.day.text} {reference} {each.amount} {each.code.text} {booked}"
      )
    })
}
