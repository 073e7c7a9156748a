// The audit trail: every ledger entry, with what it was matched to and on what evidence.
import csv
import ./close { Close }
import ./matching { Cause }

pub const heading: List<Text> = [
  "match",
  "matched_by",
  "result",
  "company",
  "sister",
  "side",
  "date",
  "reference",
  "currency",
  "amount",
  "source",
]

pub fn csv_text(close: Close) -> Text {
  causes = causes_by_match(close)
  var out = csv.Writer.for_people(',', line_ending: :lf)
  out.write_row(heading)
  for at, entry in close.entries {
    verdict = close.verdicts[at]
    outcome: Text = if causes.get(verdict.match_id) is some(found) {
      found.map(cause => cause.name).join(" ")
    } else if entry.is_late {
      "next_month"
    } else {
      "agreed"
    }

    out.write_row([
      "{verdict.match_id + 1}",
      verdict.basis.name,
      outcome,
      close.group.name(entry.company()),
      close.group.name(entry.sister()),
      entry.side.name,
      "{entry.date}",
      entry.reference,
      entry.original.currency.code,
      entry.original.currency.digits(entry.original.amount),
      "{entry.source}",
    ])
  }

  out.take_text()
}

fn causes_by_match(close: Close) -> Map<Size, List<Cause>> {
  var causes = Map<Size, List<Cause>>()
  for each in close.on_grid {
    for finding in each.findings {
      causes.get_or_insert(finding.match_id, []).push_unique(finding.cause)
    }
  }

  causes
}
