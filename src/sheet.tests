data Row { a: Text, b: Text }
Row is csv.Csv

fn rows_of(text: Str) -> Text {
  var rows = List<Text>()
  Sheet { name: "f", text }.each_row<Row>((row, at) => rows.push("{at} {row.a}|{row.b}")) catch e {
    return "{e}"
  }

  rows.join("; ")
}

test "reads what a spreadsheet exports" {
  expect rows_of("\u{feff}Note, B ,A\r\nx, 2 ,1\r\n,,\r\n\r\n\"y\nz\",,\"3,4\"\r\n")
    == "f:2 1|2; f:5 3,4|"
}

test "a missing column is refused, even if there are no rows" {
  expect rows_of("a\n") == "f:1: there's no column called b"
  expect rows_of("") == "f:1: there's no column called a"
}

test "a broken row is refused with its line" {
  expect rows_of("a,b\n1,2\n{each("1", "1,2,3", "\"1,2")}").starts_with("f:3: ")
}

test "two columns of one name are refused, since either could be meant" {
  expect rows_of("a,b,{each("a", " A")}\n1,2,3") == "f:1: two columns have the same name"
}
