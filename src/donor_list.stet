// Reads a donation platform's list of gifts, whose format README.md describes.
import csv
import scan
import time { Date }
import unicode
import ./line_ends { find_odd_line_end, odd_line_end_message }
import ./money { Money }
import ./names { name_key, tidy_name }
import ./public_gifts { DatedGift, Donor }

const quote_or_line_feed = ascii_set("\"\n")

pub data ListError { line: Int, message: Text }

// How many cells the header has, and where the ones that matter are.
data Columns { count: Size, date: Size, donor: Size, amount: Size }

// `sponsors` has the key of each sponsor's name.
pub fn read_donors(list: [u8], sponsors: Set<Text>) -> List<Donor> {
  text = list.utf8() else fail not_utf8(list)
  leniency = csv.Leniency { trim_around_quotes: true }
  strict = csv.repair(text.trim_prefix("\u{feff}"), ',', leniency)
  var rows = csv.reader(strict, ',')
  if not next_row(edit rows) {
    fail ListError { line: 1, message: "expected a header with 'date', 'donor' and 'amount'" }
  }

  check_header_is_one_line(strict, rows.line)
  columns = Columns {
    count: rows.row.size,
    date: find_column(rows, "date"),
    donor: find_column(rows, "donor"),
    amount: find_column(rows, "amount"),
  }

  var donors = Map<Text, Donor>()
  while next_row(edit rows) {
    if rows.row.size != columns.count {
      fail mistake(rows, "the header has {columns.count} cells, but this row has {rows.row.size}")
    }

    key = read_donor_key(rows, columns, sponsors)
    donors.get_or_insert(key, Donor { gifts: [] }).gifts.push(read_gift(rows, columns))
  }

  donors.values()
}

fn not_utf8(list: [u8]) -> ListError {
  index = list.split('\n').list().find_where(line => line.utf8() is none)
    else panic("no character has a line feed inside it")
  ListError { line: index + 1, message: "the list isn't UTF-8 text" }
}

fn mistake(rows: csv.Reader, message: Str) -> ListError { ListError { line: rows.line, message } }

// Moves to the next row that isn't a blank line, or returns false if there's none.
fn next_row(edit rows: csv.Reader) -> Bool {
  loop {
    has_row = rows.next() catch error {
      fail ListError { line: error.line, message: "{error.kind.message()}" }
    }

    if not has_row { return false }
    if rows.row.size > 1 or not unicode.trim(rows.row[0]).is_empty() { return true }
  }
}

// The rows after an odd line end would pass for more of the header's columns. One that joins two
// gifts needs no check, since that row has too many cells. The header starts on `first_line`, and
// only the list's text shows which of its cells are quoted.
fn check_header_is_one_line(list: Str, first_line: Size) {
  header = first_row_with_quotes_emptied(from_line(list, first_line))
  for index, line in header.lines() {
    if find_odd_line_end(unicode.trim(line)) is not none {
      fail ListError { line: first_line + index, message: odd_line_end_message }
    }
  }
}

// The text from the start of this line on. The first line is 1.
fn from_line(text: Str, line: Size) -> Str {
  var rest = text
  for _ in 1..line {
    rest = rest.cut('\n').1 else panic("the text has that many lines")
  }

  rest
}

// Of what's between two quotes, it keeps only the line feeds, so that lines can still be counted.
fn first_row_with_quotes_emptied(list: Str) -> Text {
  var scanner = scan.new(list), row = ""
  loop {
    row.add(scanner.eat_until_one_of(quote_or_line_feed))
    if not scanner.eat("\"") { return row }
    line_feeds = "\n".repeat(scanner.eat_until('"').count("\n"))
    _ = scanner.eat("\"")
    row.add("\"{line_feeds}\"")
  }
}

fn find_column(header: csv.Reader, name: Str) -> Size {
  names = header.row.map(cell => unicode.trim(cell).lower_ascii())
  at = names.find(name) else fail mistake(header, "the header has no '{name}' column")
  if names[at + 1..].has(name) { fail mistake(header, "the header has '{name}' twice") }
  at
}

fn read_donor_key(rows: csv.Reader, columns: Columns, sponsors: Set<Text>) -> Text {
  name = rows.row[columns.donor]
  key = name_key(name)
  if key.is_empty() { fail mistake(rows, "the donor is blank") }
  if sponsors.has(key) {
    fail mistake(rows, "'{tidy_name(name)}' is a sponsor, so this may be their pledge being paid")
  }

  key
}

fn read_gift(rows: csv.Reader, columns: Columns) -> DatedGift {
  date = Date.read(unicode.trim(rows.row[columns.date]))
    else fail mistake(rows, "expected a real date, such as 2026-12-01")
  amount = Money.read(unicode.trim(rows.row[columns.amount]))
    else fail mistake(rows, "expected an amount, such as 25 or 1,250.50")
  DatedGift { date, amount }
}
