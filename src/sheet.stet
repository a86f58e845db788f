// Reads the operator's spreadsheets, and words what's wrong with a cell.
import csv
import time { Date }
import unicode
import ./refusal { Refusal }

pub type Row { file: Text, line: Int, cells: Map<Text, Text> }

// Every one of `columns` has to be there, so that a misspelled heading isn't read as blank cells.
// One of `optional` that isn't there is blank in every row. Other columns are ignored.
pub fn read(file: Str, contents: [u8], columns: [Str], optional: [Str] = []) -> List<Row> {
  text = contents.utf8() else fail Refusal("{file} isn't UTF-8. Save it as \"CSV UTF-8\"")
  read_rows(file, text, columns, optional) catch csv.ParseError(e) { fail Refusal("{file}: {e}") }
}

fn read_rows(file: Str, text: Str, columns: [Str], optional: [Str]) -> List<Row> {
  // A named reader would refuse two ignored columns with the same heading.
  var reader = csv.reader(text, ','), rows = List<Row>()
  _ = reader.next()
  headings = reader.row.map(heading => unicode.trim(heading).lower_ascii())
  var positions = Map<Text, Int?>()
  for column in columns + optional {
    if columns.has(column) and not headings.has(column) {
      fail Refusal("{file} has no column named {column}")
    }

    positions[column] = headings.find(column)
    if headings.count(heading => heading == column) > 1 {
      fail Refusal("{file} has two columns named {column}")
    }
  }

  while reader.next() {
    if reader.row.size != headings.size {
      fail csv.ParseError { line: reader.line, kind: :wrong_cell_count }
    }

    if reader.row.all(cell => unicode.trim(cell).is_empty()) { continue }
    var cells = Map<Text, Text>()
    for column, at in positions {
      cells[column] = if at is some(index) { unicode.trim(reader.row[index]) } else { "" }
    }

    rows.push(Row { file, line: reader.line, cells })
  }

  rows
}

pub fn Row.problem(self, message: Str) -> Refusal { Refusal("{@file}, line {@line}: {message}") }

// Returns none for a blank cell. A line break is refused, since it could forge a line of a letter.
pub fn Row.optional(self, column: Str) -> Text? {
  cell = @cells.get(column) else panic("the column was given to `read`")
  if cell.char_list().any(c => c.is_unsafe_to_print()) {
    fail @problem("{column} has a line break or another control character")
  }

  if is_shortened_number(cell) {
    fail @problem(
      "{column} has been shortened to {cell}. "
        + "Format the column as text, and type the whole number again"
    )
  }

  if cell.is_empty() { none } else { cell }
}

// Excel saves 202704010001 as 2.02704E+11, and so different bookings come to look the same.
fn is_shortened_number(cell: Str) -> Bool { cell.contains("E+") and cell.to_float() is not none }

pub fn Row.text(self, column: Str) -> Text {
  @optional(column) else fail @problem("{column} is blank")
}

pub fn Row.integer(self, column: Str, low: Int, high: Int) -> Int {
  claim if succeeds { low <= result <= high }

  if @text(column).to_int() is some(number) and low <= number <= high { return number }
  fail @problem("{column} must be a whole number from {low} to {high}")
}

pub fn Row.optional_count(self, column: Str) -> Int? {
  cell = try @optional(column)
  if cell.to_int() is some(number) and number >= 0 { return number }
  fail @problem("{column} must be a whole number from 0, or blank")
}

pub fn Row.date(self, column: Str) -> Date {
  parse_date(@text(column)) else fail @problem("{column} must be a date such as 2027-04-01")
}

pub fn Row.optional_date(self, column: Str) -> Date? {
  if @optional(column) is none { none } else { @date(column) }
}

// Excel in China saves 2027-04-01 as 2027/4/1.
fn parse_date(text: Str) -> Date? {
  [year, month, day] = text.split('/').list() else return Date.parse(text)
  if year.size != 4 { return none }
  Date.of(try year.to_int(), try month.to_int(), try day.to_int())
}

expect parse_date("2027/4/1") == Date.of(2027, 4, 1)
expect parse_date("1/4/27") is none
expect parse_date("2027/2/29") is none
