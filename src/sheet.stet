// Reads the CSV files that the user gives, and says where a mistake in one is.
import csv
import time

pub data Sheet { name: Text, text: Text }
pub data Source { file: Text, line: Int }
pub data Mistake { source: Source, message: Text }

Source is Shown {
  fn text(self) -> Text { "{@file}:{@line}" }
}

Mistake is Shown {
  fn text(self) -> Text { "{@source}: {@message}" }
}

pub fn Source.mistake(self, message: Str) -> Mistake { Mistake { source: self, message } }

pub fn Source.read_date(self, text: Str) -> time.Date {
  time.Date.parse(text) else fail @mistake("\"{text}\" isn't a date such as 2026-12-31")
}

pub fn Sheet.decode(name: Str, bytes: [u8]) -> Sheet {
  claim succeeds == (bytes.utf8() is not none)
  claim if succeeds { result.name == name and result.text.bytes == bytes }

  if bytes.utf8() is some(text) { return Sheet { name, text } }
  invalid = bytes.find_invalid_utf8() else panic("what isn't UTF-8 has an invalid byte")
  line = 1 + bytes[..invalid].count(byte => byte == '\n')
  fail Source { file: name, line }.mistake("the line isn't UTF-8 text")
}

// Passes each row to `handle`, with its cells trimmed. Columns are found by name, in any case and
// order, and those that T doesn't have are ignored.
pub fn Sheet.each_row<T: csv.Csv + Owned>(self, handle: fn(T, Source) fails Mistake) {
  var reader = open_reader(self) catch e { fail @unreadable(e) }
  for column in csv.column_names<T>() {
    if not reader.names.has(column) {
      fail Source { file: @name, line: 1 }.mistake("there's no column called {column}")
    }
  }

  refuse_hidden_rows(reader.names, Source { file: @name, line: 1 })
  while (reader.next() catch e { fail @unreadable(e) }) {
    if reader.row.all(cell => cell.is_blank()) { continue }
    source = Source { file: @name, line: reader.line }
    refuse_hidden_rows(reader.row, source)
    row = reader.decode<T>(csv.RecordOptions { trim_cells: true }) catch e {
      fail source.mistake("{e.column}: {e.message}")
    }

    handle(row, source)
  }
}

const cell_ends = ascii_set(",\n")

// Two stray quotes in one column are valid CSV, and make one cell of all that's between them. Such
// a cell has a line break and the rest of a row, with its commas and its date.
fn refuse_hidden_rows(cells: [Text], source: Source) {
  for cell in cells {
    if not cell.has('\n') or cell.count(",") < cells.size - 1 { continue }
    if cell.split_in(cell_ends).any(piece => time.Date.parse(piece.trim()) is not none) {
      fail source.mistake("a quote that opens here takes in other rows, so it may be a stray one")
    }
  }
}

fn open_reader(sheet: Sheet) -> csv.Reader {
  var reader = csv.named_reader(sheet.text, ',')
  reader.rename_columns(name => name.trim().lower_ascii())
  reader
}

fn Sheet.unreadable(self, error: csv.ParseError) -> Mistake {
  Source { file: @name, line: error.line }.mistake("{error.kind.message()}")
}
