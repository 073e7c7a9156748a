// Which entries make a batch, and what it's matched with. Whole closes with --batches are in
// src/tests/batches.tests.
import ../fixtures { short_entries }

// Lists the matches that --batches makes, without the entries that are left over.
fn batched(rows: [Str], window: Days = 10) -> Text {
  all = matches(rows, window: window, batches: true)
  all.split_text("; ").filter(each => not each.contains("unmatched")).join("; ")
}

test "a transfer that quotes one of its invoices is no dispute, at any date" {
  day = each("11-01", "12-20", "01-30")
  rows = ["US<DE {day} {each("A", "b")} -3 USD", "DE>US 12-20 A -1 USD", "DE>US 12-20 B -2 USD"]
  expect batched(rows) == "[0, 1, 2] batch timing"
  expect matches(rows).contains("reference disputed")
}

test "a batch is all of a day's entries of one sign, or all of both" {
  (total, members) = each((-3, "0, 1, 2"), (12, "0, 3, 4"), (9, "0, 1, 2, 3, 4"))
  expect batched([
    "US<DE 11-01 A {total} USD",
    "DE>US 12-20 A -1 USD",
    "DE>US 12-20 B -2 USD",
    "DE>US 12-20 A 4 USD",
    "DE>US 12-20 D 8 USD",
  ]) == "[{members}] batch timing"
}

test "a batch is on one day, in one currency and in one company's books with one sister" {
  second = each(
    "DE>US 12-21 B -2 USD",
    "DE>US 12-20 B -2 EUR",
    "DE>FR 12-20 B -2 USD",
    "DE<US 12-20 B -2 USD",
  )
  expect batched(["US<DE 12-20 A -3 USD", "DE>US 12-20 A -1 USD", second])
    == "[0, 1] reference disputed"
}

test "a transfer has to have the whole total, in the same currency" {
  lines = ["DE>US 12-20 A -1 USD", "DE>US 12-20 B -2 USD"]
  expect batched(["US<DE 12-20 A {each("-2.99 USD", "-3 EUR")}", lines[0], lines[1]])
    == "[0, 1] reference disputed"
  expect batched(["US<DE 12-20 A -3 USD", lines[0], lines[1], "DE>US 12-20 C -4 USD"])
    == "[0, 1] reference disputed"
}

test "a blank reference quotes no batch" {
  expect batched(["US<DE 11-01 - -3 USD", "DE>US 12-20 - -1 USD", "DE>US 12-20 B -2 USD"]) == ""
}

test "an entry that has found a batch of its own no longer spoils another" {
  day = each("12-01", "12-20", "01-20")
  expect batched([
    "US<DE 11-01 A -3 USD",
    "DE>US 12-10 A -1 USD",
    "DE>US 12-10 B -2 USD",
    "DE>US 12-10 C -12 USD",
    "US<DE {day} C -4 USD",
    "US<DE {day} D -8 USD",
  ]) == "[0, 1, 2] batch timing; [3, 4, 5] batch timing"
}

test "the month's own batch goes first, then one of one sign, and then the oldest" {
  (plain_day, other_day, others, members) = each(
    ("01-02", "12-20", ["A -7", "D 4"], "0, 3, 4"),
    ("12-20", "12-10", ["A -7", "D 4"], "0, 1, 2"),
    ("12-20", "12-10", ["A -1.50", "D -1.50"], "0, 3, 4"),
  )
  expect batched([
    "US<DE {each("12-15", "01-15")} A -3 USD",
    "DE>US {plain_day} A -1 USD",
    "DE>US {plain_day} B -2 USD",
    "DE>US {other_day} {others[0]} USD",
    "DE>US {other_day} {others[1]} USD",
  ]) == "[{members}] batch timing"
}

test "a batch takes the oldest entry that quotes it" {
  expect batched([
    "US<DE {each("12-02", "01-02")} A -3 USD",
    "US<DE 12-01 B -3 USD",
    "DE>US 12-20 A -1 USD",
    "DE>US 12-20 B -2 USD",
  ]) == "[1, 2, 3] batch timing"
}

test "under another reference or none, a batch is matched up to the edge of the window" {
  lines = ["DE>US 12-29 A -1 USD", "DE>US 12-29 - -2 USD"]
  transfer = "{each("X", "-")} -3 USD"
  expect batched(["US<DE {each("12-25", "01-02")} {transfer}", lines[0], lines[1]], window: 4)
    == "[0, 1, 2] batch timing"
  expect batched(["US<DE {each("12-24", "01-03")} {transfer}", lines[0], lines[1]], window: 4) == ""
}

test "a quoted reference outranks a single equal amount, which outranks a near date" {
  (reference, found) = each(("A", "[0, 1, 2] batch"), ("X", "[0, 3] amount_and_date"))
  expect batched([
    "US<DE 12-20 {reference} -3 USD",
    "DE>US 12-20 A -1 USD",
    "DE>US 12-20 B -2 USD",
    "DE>US 12-21 Y -3 USD",
  ]) == "{found} timing"
}

test "the month's own batch outranks next month's single entry" {
  expect batched([
    "US<DE 12-30 X -3 USD",
    "DE>US 12-30 A -1 USD",
    "DE>US 12-30 B -2 USD",
    "DE>US 01-02 Y -3 USD",
  ]) == "[0, 1, 2] batch timing"
}

test "a batch's line is no reversal of an invoice that the sister lacks" {
  expect batched([
    "US<DE 12-20 X -3 USD",
    "DE>US 12-20 A -1 USD",
    "DE>US 12-20 B -2 USD",
    "DE>US 11-01 A 1 USD",
  ]) == "[0, 1, 2] batch timing"
}

test "a line that was reversed doesn't spoil its batch" {
  expect batched([
    "US<DE 12-30 X -3 USD",
    "DE>US 12-30 A -1 USD",
    "DE>US 12-30 B -2 USD",
    "DE>US 12-30 C -4 USD",
    "DE>US {each("12-31", "01-20")} C 4 USD",
  ]) == "[0, 1, 2] batch timing; [3, 4] reversal timing"
}

test "two transfers aren't matched with one batch" {
  expect batched([
    "US<DE 12-20 X -3 USD",
    "US<DE {each("12-20", "12-21")} Y -4 USD",
    "DE>US 12-20 A -2 USD",
    "DE>US 12-20 B -5 USD",
  ]) == ""
}

test "a batch cancels with the opposite of its total, under one of its references, at any date" {
  lines = ["US<DE 12-20 A -1 USD", "US<DE 12-20 B -2 USD"]
  day = each("11-01", "12-20", "01-30")
  expect batched(["US<DE {day} {each("A", "B")} 3 USD", lines[0], lines[1]])
    == "[0, 1, 2] reversal timing"
}

test "a batch's reversal is in its own books and currency, and has a reference of its own" {
  other = each(
    "US<DE 12-21 X 3 USD",
    "US<DE 12-21 - 3 USD",
    "US<DE 12-21 A 3 EUR",
    "US<DE 12-21 A -3 USD",
    "US<FR 12-21 A 3 USD",
    "US>DE 12-21 A 3 USD",
  )
  expect batched([other, "US<DE 12-20 A -1 USD", "US<DE 12-20 - -2 USD"]) == ""
}

test "a batch isn't reversed by one of its own entries" {
  expect batched(["US<DE 12-20 A 3 USD", "US<DE 12-20 B -2 USD", "US<DE 12-20 C -4 USD"]) == ""
}

test "the sister's entry outranks a batch's reversal, unless it's next month's" {
  (day, found) = each(("12-31", "[0, 1, 3] batch"), ("01-01", "[0, 1, 2] reversal"))
  expect batched([
    "US<DE 12-30 A -1 USD",
    "US<DE 12-30 B -2 USD",
    "US<DE 12-31 A 3 USD",
    "DE>US {day} X -3 USD",
  ]) == "{found} timing"
}

test "another invoice's rebooking doesn't take a line out of a batch that's canceled" {
  expect batched([
    "DE>US 11-01 A 2 USD",
    "US<DE 11-01 A 2 USD",
    "US<DE 12-30 A -2 USD",
    "US<DE 12-30 B -1 USD",
    "US<DE 12-31 A 3 USD",
    "DE>US 12-01 C 9 USD",
    "US<DE 12-02 C 2 USD",
    "US<DE 12-03 C -2 USD",
    "US<DE 12-04 C 8 USD",
  ])
    == "[0, 1] reference timing; [2, 3, 4] reversal timing; [5, 8] reference disputed; [6, 7] reversal timing"
}

test "an entry under the wrong sister is matched with a batch, up to the edge of the window" {
  lines = ["DE>US 12-11 A -4 USD", "DE>US 12-11 B 1 USD"]
  expect batched(["US<FR {each("12-01", "12-21")} X -3 USD", lines[0], lines[1]])
    == "[0, 1, 2] batch wrong_sister"
  other = each("11-30 A -3 USD", "12-22 A -3 USD", "12-11 A -3 EUR", "12-11 A -2.99 USD")
  expect batched(["US<FR {other}", lines[0], lines[1]]) == ""
}

test "a batch that names the wrong sister is never moved" {
  lines = ["US<FR 12-11 A -1 USD", "US<FR 12-11 B -2 USD"]
  expect batched([lines[0], lines[1], "DE>US 12-11 X -3 USD"]) == ""
  expect batched([lines[0], lines[1], "DE>US 12-11 X -1.50 USD", "DE>US 12-11 Y -1.50 USD"]) == ""
}

test "with another candidate for the entry or the batch, no sister is guessed" {
  rows: List<Str> = ["US<FR 12-11 X -3 USD", "DE>US 12-11 A -1 USD", "DE>US 12-11 B -2 USD"]
  books = each("JP>US", "FR>JP", "US<JP", "JP<DE")
  expect batched(rows + ["{books} 12-12 C -1.50 USD", "{books} 12-12 D -1.50 USD"]) == ""
  expect batched(rows + ["{books} 12-12 C -3 USD", "{books} 12-13 D -3 USD"]) == ""
  expect batched(rows + ["US<JP 12-12 C -3 USD"]) == ""
  expect batched(rows + ["{books} 12-22 C -3 USD"]) == "[0, 1, 2] batch wrong_sister"
}

test "a single entry under another sister outranks a batch" {
  expect batched([
    "US<FR 12-11 X -3 USD",
    "DE>US 12-11 A -1 USD",
    "DE>US 12-11 B -2 USD",
    "JP>US 12-12 C -3 USD",
  ]) == "[0, 3] amount_and_date wrong_sister"
}

test "of two batches that overlap, only the one of one sign is matched under another sister" {
  expect batched([
    "US<FR 12-10 X 1 USD",
    "US<FR 12-12 Y -3 USD",
    "DE>US 12-11 A -1 USD",
    "DE>US 12-11 B -2 USD",
    "DE>US 12-11 C 4 USD",
  ]) == "[1, 2, 3] batch wrong_sister"
}

test "an entry that a batch takes back is no half of a move, unless that's next month" {
  (books, other) = each(("DE>FR", "US<DE"), ("US<DE", "DE>FR"))
  (day, found) =
    each(("12-31", "[0, 2, 3] reversal timing"), ("01-01", "[0, 1] reference wrong_sister"))
  expect batched([
    "{books} 12-01 A 3 USD",
    "{other} 12-02 A 3 USD",
    "{books} {day} A -1 USD",
    "{books} {day} B -2 USD",
  ]) == found
}

test "nor is a batch that's taken back, though it only adds up once a stray entry is moved" {
  (day, found) =
    each(("12-31", "[1, 2, 3] reversal timing"), ("01-01", "[0, 1, 2] batch wrong_sister"))
  expect batched([
    "US<FR 12-11 X 3 USD",
    "DE>US 12-11 A 1 USD",
    "DE>US 12-11 B 2 USD",
    "DE>US {day} B -3 USD",
    "DE>US 12-11 C 7 USD",
    "JP<DE 12-11 Y 7 USD",
  ]) == "{found}; [4, 5] amount_and_date wrong_sister"
}

test "a batch's reversal is no longer part of its own day's batch" {
  (amount, found) = each(
    ("12", "[0, 1, 2] reversal timing"),
    ("9", "[0, 1, 2] reversal timing; [3, 4, 5] reversal timing"),
  )
  expect batched([
    "US<DE 12-20 A 1 USD",
    "US<DE 12-20 B 2 USD",
    "US<DE 12-20 A -3 USD",
    "US<DE 12-20 C -4 USD",
    "US<DE 12-20 D -5 USD",
    "US<DE 12-21 C {amount} USD",
  ]) == found
}

// Few values, so that totals often agree by chance.
table Day | text: Str {
  near    | "12-20"
  last    | "12-31"
  first   | "01-01"
  later   | "01-20"
}

type Small = Int where -3 <= it <= 3
type Reference = a | b | blank
data Jotting { books: Books, day: Day, amounts: Amounts }
type Amounts = List<(Small, Reference)> where it.size <= 4
type Jottings = List<Jotting> where it.size <= 8

table Books | text: Str {
  seller    | "DE>US"
  buyer     | "US<DE"
  misnamed  | "US<FR"
  bystander | "JP>US"
}

fn jotted(jottings: [Jotting]) -> List<Entry> {
  rows = jottings.flat_map(each => {
    each.amounts.filter(line => line.0 != 0).map(((amount, reference)) => {
      "{each.books.text} {each.day.text} {if reference == :blank { "-" } else { reference.name }} {amount} USD"
    })
  })

  short_entries(rows.map(row => row[..]))
}

// A slow model of the rules for batches in README.md and NOTES.md follows. It shares no code with
// batches.stet.
fn plain_batches(entries: [Entry], left: [Size]) -> List<List<Size>> {
  var found = List<List<Size>>()
  for at in left {
    day = left.filter(other => {
      (entries[other].company(), entries[other].sister(), entries[other].side, entries[other].date)
        == (entries[at].company(), entries[at].sister(), entries[at].side, entries[at].date)
    })

    alike = day.filter(
      other => entries[other].original.amount.sign() == entries[at].original.amount.sign()
    )
    for batch in [alike, day] {
      if batch.size >= 2 and plain_total(entries, batch) != 0 { found.push_unique(batch) }
    }
  }

  found
}

fn plain_total(entries: [Entry], members: [Size]) -> Amount {
  members.sum(at => entries[at].original.amount)
}

fn is_plainly_tied(entries: [Entry], single: Size, batch: [Size], tie: Tie) -> Bool {
  (entry, line, total) = (entries[single], entries[batch[0]], plain_total(entries, batch))
  quotes = entry.reference != "" and batch.any(at => entries[at].reference == entry.reference)
  entry.pair == line.pair and not batch.has(single) and match tie {
    :quoted => entry.side != line.side and entry.original.amount == total and quotes
    :reversal => entry.side == line.side and entry.original.amount == -total and quotes
    :near(days) => entry.side != line.side
      and entry.original.amount == total
      and time.days_between(entry.date, line.date).abs() <= days
  }
}

// Returns all the matches that could be made, with the one that should be made first at the front.
fn plain_choices(entries: [Entry], left: [Size], tie: Tie) -> List<(Size, List<Size>)> {
  choices = plain_batches(entries, left).flat_map(batch => {
    left.filter(at => is_plainly_tied(entries, at, batch, tie)).map(at => (at, batch))
  })

  choices.sorted_by(((single, batch)) => {
    (entry, line) = (entries[single], entries[batch[0]])
    signs = Set.of(batch.map(at => entries[at].original.amount.sign()))
    (
      (Int(entry.is_late) + Int(line.is_late), signs.size),
      (line.date, Int(line.side), line.original.amount < 0),
      (entry.date, entries[single].reference[..], single),
    )
  })
}

// Returns the matches that a matcher has made, each as its first entry and the others.
fn Matcher.made(self) -> Set<(Size, List<Size>)> {
  positions = List.filled_by(@entries.size, at => Size(at)).filter(at => @verdicts[at] is not none)
  Set.of(positions
    .group_by(at => @verdicts[at]?.match_id else at)
    .map((first, members) => { (first, members.filter(at => at != first)) }))
}

test "within a pair, batches are matched as in a plain model" (jottings: Jottings, reach: Reach) {
  tie = each(Tie.quoted, Tie.near(11), Tie.reversal)
  entries = jotted(jottings.map(each => Jotting { ..each, books: Books.all[Int(each.books) % 2] }))
  var matcher = Matcher(entries)
  matcher.match_batches(matcher.leftovers(reach), tie)
  made = matcher.made()

  all = List
    .filled_by(entries.size, at => Size(at))
    .filter(at => reach == :any_date or not entries[at].is_late)
  unmatched = all.filter(at => matcher.verdicts[at] is none)
  expect plain_choices(entries, unmatched, tie) == []
  for (single, batch) in made {
    expect is_plainly_tied(entries, single, batch, tie)

    // It's whole: nothing that's left over belongs in it.
    expect plain_batches(entries, (unmatched + batch).sorted()).has(batch)
  }

  at_first = plain_choices(entries, all, tie)
  var left = copy all, expected = Set<(Size, List<Size>)>()
  loop {
    choices = plain_choices(entries, left, tie)

    // The rules say that a batch which another match brings to light is tried again, but not when.
    if choices.any(choice => not at_first.has(choice)) { return }
    (single, batch) = choices.first() else break
    expected.add((single, batch))
    left.retain(at => at != single and not batch.has(at))
  }

  expect made == expected
}

fn are_plain_candidates(entries: [Entry], one: [Size], other: [Size]) -> Bool {
  (a, b) = (entries[one[0]], entries[other[0]])
  a.side != b.side
    and (a.pair.seller == b.pair.seller or a.pair.buyer == b.pair.buyer)
    and plain_total(entries, one) == plain_total(entries, other)
    and time.days_between(a.date, b.date).abs() <= 11
}

test "under other sisters, batches are matched as in a plain model" (jottings: Jottings) {
  entries = jotted(jottings)
  var matcher = Matcher(entries)
  matcher.search_other_pairs_for_batches(11)
  made = matcher.made()

  all = List.filled_by(entries.size, at => Size(at))
  batches = plain_batches(entries, all)
  halves: List<List<Size>> = batches + all.map(at => [at])
  var allowed = Set<(Size, List<Size>)>()
  for batch in batches {
    [[single]] = halves.filter(half => are_plain_candidates(entries, half, batch)) else continue
    (entry, line) = (entries[single], entries[batch[0]])
    is_misnamed = line.sister() == entry.company() and entry.sister() != line.company()
    if is_misnamed and halves.count(half => are_plain_candidates(entries, half, [single])) == 1 {
      allowed.add((single, batch))
    }
  }

  // One may only be left out if it shares an entry with another.
  expect allowed.has_all(made)
  for (single, batch) in allowed {
    expect (batch + [single]).any(at => matcher.verdicts[at] is not none)
  }
}
