// Lays the drafts out as a journal, with a debit and a credit column.
import csv
import ./drafts { Draft }
import ./group { Group }
import ./money { Amount, Currency }

pub data Columns { debit: Amount, credit: Amount }

pub fn columns(draft: Draft) -> List<Columns> {
  claim result.size == draft.lines.size
  claim every at, each in result { each.debit - each.credit == draft.lines[at].booked }
  claim every each in result { min(each.debit, each.credit) == 0 }
  claim result.sum(each => each.debit) == result.sum(each => each.credit)

  draft.lines.map(line => Columns { debit: max(line.booked, 0), credit: max(-line.booked, 0) })
}

// A column's cell is empty if the amount is in the other column.
pub fn cell(amount: Amount, currency: Currency) -> Text {
  if amount == 0 { "" } else { currency.digits(amount) }
}

pub const heading: List<Text> = [
  "entry",
  "date",
  "company",
  "account",
  "sister",
  "book_currency",
  "debit",
  "credit",
  "original_currency",
  "original_amount",
  "reference",
  "memo",
]

pub fn csv_text(group: Group, drafts: [Draft]) -> Text {
  var out = csv.Writer.for_people(',', line_ending: :lf)
  out.write_row(heading)
  for number, draft in drafts {
    company = group.companies[draft.company]
    for at, each in columns(draft) {
      line = draft.lines[at]
      out.write_row([
        "{number + 1}",
        "{draft.date}",
        company.name,
        line.account.title,
        group.name(line.sister),
        company.currency.code,
        cell(each.debit, company.currency),
        cell(each.credit, company.currency),
        line.original.currency.code,
        line.original.currency.digits(line.original.amount),
        line.reference,
        draft.purpose.memo,
      ])
    }
  }

  out.take_text()
}
