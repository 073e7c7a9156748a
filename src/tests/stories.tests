// Generates ledgers with planted mistakes, along with the causes that a close should find.
import ../fixtures { row }
import ../matching { Cause }
import ./scribbles { Code, Name }

// What one company gets wrong about a sale that the other books properly.
pub type Slip = nothing | split | late | short | missing | twice | wrong_sister | reversed_in_error

// Whether the two companies use one reference, each its own, or none.
pub type Naming = agreed | own | blank

pub data Sale {
  seller: Name,
  buyer: Name,
  code: Code,
  slip: Slip,
  is_sellers_slip: Bool,
  naming: Naming,
  is_early: Bool,
}

pub fn Sale.bystander(self) -> Name {
  Name.all.first_where(name => name != @seller and name != @buyer) else panic("four names")
}

// These return the start of a short row, such as "DE>US".
pub fn Sale.sellers_books(self) -> Text { "{@seller.text}>{@buyer.text}" }
pub fn Sale.buyers_books(self) -> Text { "{@buyer.text}<{@seller.text}" }

pub fn Sale.proper_books(self) -> Text {
  if @is_sellers_slip { @buyers_books() } else { @sellers_books() }
}

pub fn Sale.slipping_books(self) -> Text {
  if @is_sellers_slip { @sellers_books() } else { @buyers_books() }
}

pub fn Sale.misnamed_books(self) -> Text { "{@slipping_books()[..3]}{@bystander().text}" }

// What a unit in the proper books adds to the pair's receivable minus payable.
pub fn Sale.sign(self) -> Int {
  if @is_sellers_slip { -1 } else { 1 }
}

// Returns the reference in the books that are right, and the one in those that slip. A split or a
// dispute can only be recognized by its reference.
pub fn Sale.references(self, number: Int) -> (Text, Text) {
  match @naming {
    :own if @slip is not :split | :short => ("R{number}", "X{number}")
    :blank if @slip is not :split | :short => ("-", "-")
    else => ("R{number}", "R{number}")
  }
}

// Books sales whose slips are known, and works out what each pair should show for each cause.
pub data Story { rows: List<Text> = [], expected: Map<(Text, Text, Cause, Text), Int> = Map() }

pub fn Story.note(
  edit self,
  seller: Name,
  buyer: Name,
  cause: Cause,
  code: Code,
  whole_units: Int,
) {
  cents = if code == :jpy { whole_units } else { whole_units * 100 }
  @expected.get_or_insert((seller.text, buyer.text, cause, code.text), 0) += cents
}

// An amount under the wrong sister is missing from its own pair, and is too much in the one named.
pub fn Story.note_wrong_sister(edit self, sale: Sale, amount: Int) {
  Sale { seller, buyer, code, is_sellers_slip, .. } = sale
  third = sale.bystander()
  (named_seller, named_buyer) = if is_sellers_slip { (seller, third) } else { (third, buyer) }
  @note(seller, buyer, :wrong_sister, code, sale.sign() * amount)
  @note(named_seller, named_buyer, :wrong_sister, code, -sale.sign() * amount)
}

fn Story.book(edit self, sale: Sale, number: Int) {
  Sale { seller, buyer, code, slip, is_early, .. } = sale
  amount = 1000 * (number + 1)
  sign = sale.sign()
  days = if is_early and slip != :late { "12-0" } else { "12-2" }

  (proper_reference, reference) = sale.references(number)
  @rows.push(row("{sale.proper_books()} {days}7 {proper_reference} {amount} {code.text}"))

  books = if slip == :wrong_sister { sale.misnamed_books() } else { sale.slipping_books() }
  booked: List<(Text, Int)> = match slip {
    :nothing | :wrong_sister => [("{days}8", amount)]
    :split => [("{days}8", 400), ("{days}9", amount - 400)]
    :late => [("01-02", amount)]
    :short => [("{days}8", amount - 7)]
    :missing => []
    :twice => [("{days}8", amount), ("{days}9", amount)]
    :reversed_in_error => [("{days}8", amount), ("{days}9", -amount)]
  }

  for (day, part) in booked {
    @rows.push(row("{books} {day} {reference} {part} {code.text}"))
  }

  match slip {
    :nothing | :split => {}
    :late => @note(seller, buyer, :timing, code, sign * amount)
    :short => @note(seller, buyer, :disputed, code, sign * 7)
    :missing | :reversed_in_error => @note(seller, buyer, :one_sided, code, sign * amount)
    :twice => @note(seller, buyer, :one_sided, code, -sign * amount)
    :wrong_sister => @note_wrong_sister(sale, amount)
  }
}

pub fn story_of(sales: [Sale]) -> Story {
  var story = Story {}
  for number, sale in sales {
    if sale.seller != sale.buyer { story.book(sale, number) }
  }

  story.expected.retain((_, amount) => amount != 0)
  story
}
