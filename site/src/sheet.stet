// Reads the replies out of a spreadsheet's rows.
import csv
import unicode

pub fn replies_in(text: Str) -> List<Text> {
  grid = grid_of(text)
  if grid.fault is not none { return [] }
  rows = grid.rows.map(row => row.map(cell => Text(unicode.trim(cell))))
  first = grid.rows.first() else return []
  has_heading = width_of(rows) > 1 or is_heading(first)
  body = if has_heading { rows[1..] } else { rows }
  filled_cells(body, wordiest_column(body))
}

fn width_of(rows: [List<Text>]) -> Size { rows.map(row => row.size).max() else 0 }

fn cell_at(row: [Text], column: Size) -> Text { row.get(column) else "" }

fn filled_cells(rows: [List<Text>], column: Size) -> List<Text> {
  rows.map(row => cell_at(row, column)).filter(cell => not cell.is_empty())
}

// A help desk's export has ids and dates as well, but the replies are where most of the text is.
fn wordiest_column(rows: [List<Text>]) -> Size {
  amounts = List.filled_by(width_of(rows), column => rows.sum(row => cell_at(row, column).size))
  amounts.find_max_by(amount => amount) else 0
}

// Prose has commas and quotations too. So it takes a heading to make a sheet, or else so many
// quoted cells of several lines that they can't be quotations.
pub fn looks_like_one(text: Str) -> Bool {
  grid = grid_of(text)
  rows = grid.rows
  if grid.fault is not none or rows.size < 2 or not grid.is_even() { return false }

  has_heading = rows[0].count(cell => not cell.is_empty()) > 1 and is_heading(rows[0])
  has_heading or 2 * rows.count(row => row.any(cell => cell.has('\n'))) >= rows.size
}

// A text cut at one separator. If it has a fault, `rows` are the ones before that.
data Grid { separator: csv.Separator, rows: List<List<Text>>, fault: csv.ParseError? = none }

// Nothing says which separator a sheet has, or that it has one, so each is tried.
fn grid_of(text: Str) -> Grid {
  grids = separators.map(separator => Grid.of(text, separator))

  // A copied column's commas aren't quoted, so it's cut at tabs, and any that it has are put back.
  column = Grid { ..grids[0], rows: grids[0].rows.map(row => [row.join("\t")]) }
  grids.filter(grid => grid.has_columns(column)).max_by(grid => grid.fit()) else column
}

const separators: List<csv.Separator> = ['\t', ',', ';']

fn Grid.of(text: Str, separator: csv.Separator) -> Grid {
  mended = csv.repair(text, separator, csv.Leniency { quotes: :allow_bare })
  var reader = csv.reader(mended, separator), rows = List<List<Text>>()
  {
    while reader.next() { rows.push(reader.row) }
  } catch fault {
    return Grid { separator, rows, fault }
  }

  Grid { separator, rows }
}

// Whether the separator stands between cells, and isn't just the punctuation of a single `column`.
fn Grid.has_columns(self, column: Grid) -> Bool {
  first = @rows.first() else return false
  divided = @divided_rows()
  if 2 * divided > @rows.size { return true }

  // The other rows may be short. But a sentence may have a slip in it, so it needs their support.
  if @divides(first) {
    is_supported = divided > 1 and 2 * divided > @rows.count(row => row.size > 1)
    if is_supported or not first.any(is_sentence) { return true }
  }

  first.size > 1 and @is_even() and (is_heading(first) or @quotes_left() < column.quotes_left())
}

// Of two separators that both give columns, the one with the larger fit is used.
fn Grid.fit(self) -> (Bool, Int, F64) {
  (@rows[0].size > 1, -@quotes_left(), F64(@divided_rows()) / F64(@rows.size))
}

fn Grid.is_even(self) -> Bool { @rows.all(row => row.size == @rows[0].size) }

fn Grid.divided_rows(self) -> Int { @rows.count(row => @divides(row)) }

fn Grid.divides(self, row: [Text]) -> Bool {
  for at in 1..row.size {
    if @separator == '\t' or not may_be_punctuation(row[at - 1], row[at]) { return true }
  }

  false
}

// The wrong separator leaves the quotation marks around cells in them, or trips on one.
fn Grid.quotes_left(self) -> Int {
  if @fault is not none { return Int.max_value() }
  @rows.sum(row => row.sum(cell => cell.count("\"")))
}

// Whether a comma or a semicolon between these could be prose, as in "Hi, Bo", "1,000" or ";)".
fn may_be_punctuation(before: Str, after: Str) -> Bool {
  next = after.bytes.first() else return true
  next is ' ' | ')' or (next.is_digit() and before.bytes.last() is some('0'..='9'))
}

fn is_heading(row: [Text]) -> Bool { row.all(is_column_name) }

// In prose, a comma is followed by a space.
fn is_column_name(cell: Text) -> Bool {
  not cell.starts_with(" ") and not has_stop(cell) and is_short(cell)
}

fn is_sentence(cell: Text) -> Bool { has_stop(cell) and not is_short(cell) }

fn has_stop(cell: Str) -> Bool { cell.bytes.any(byte => byte is '.' | '!' | '?' | '\n') }

fn is_short(cell: Str) -> Bool { cell.words().list().size <= 3 }
