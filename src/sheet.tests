data Row { a: Text, b: Text }
Row is csv.Csv

fn rows_of(text: Str) -> Text {
  var rows = List<Text>()
  Sheet { name: "f", text }.each_row<Row>((row, at) => rows.push("{at} {row.a}|{row.b}")) catch e {
    return "{e}"
  }

  rows.join("; ")
}

test "reads what a spreadsheet exports" {
  expect rows_of("\u{feff}Note, B ,A\r\nx, 2 ,1\r\n,,\r\n\r\n\"y\nz\",,\"3,4\"\r\n")
    == "f:2 1|2; f:5 3,4|"
}

test "a missing column is refused, even if there are no rows" {
  expect rows_of("a\n") == "f:1: there's no column called b"
  expect rows_of("") == "f:1: there's no column called a"
}

test "a broken row is refused with its line" {
  expect rows_of("a,b\n1,2\n{each("1", "1,2,3", "\"1,2")}").starts_with("f:3: ")
}

test "two columns of one name are refused, since either could be meant" {
  expect rows_of("a,b,{each("a", " A")}\n1,2,3") == "f:1: two columns have the same name"
}

data Dated { a: Text, date: Text }
Dated is csv.Csv

test "wherever two quotes stray, a sheet is refused or every row is read" {
  var cells: List<List<Text>> = [["a", "b", "date", "note"]]
  for day in 1..=3 { cells.push(["{day}", "x", "2026-12-0{day}", ""]) }
  edit opening = cells[each(0..4)][each(0..4)]
  opening = "\"{opening}"
  cells[each(0..4)][each(0..4)] += "\""

  // Each column takes its turn as the first and the last.
  first = each(0..4)
  text = cells.map(row => line_from(row, first)).join(each("\n", "\r\n"))
  var lines = List<Int>()
  Sheet { name: "f", text }.each_row<Dated>((row, source) => {
    _ = source.read_date(row.date)
    lines.push(source.line)
  }) catch _ {
    return
  }

  expect lines == [2, 3, 4]
}

fn line_from(cells: [Text], first: Size) -> Text {
  List.filled_by(cells.size, at => cells[(first + at) % cells.size]).join(",")
}

test "a note may run over several lines, with commas or a date" {
  note = each("1 High St,\nLeeds, LS1, UK", "due,2026-12-01,or later", "due\n2026-12-01")
  expect rows_of("a,b,note\n1,2,\"{note}\"") == "f:2 1|2"
}
