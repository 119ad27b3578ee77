// Reads the replies out of a spreadsheet's rows.
import csv
import unicode

pub data Reading { replies: List<Text> = [], omissions: Omissions = Omissions {} }

// All that the lead must be told about what isn't among the replies.
pub data Omissions {
  heading: Text? = none,  // Its cell in the replies' column, if one was left out.
  long_rows: Int = 0,     // These have cells beyond the heading's, so theirs may be out of place.
  unreadable_line: Size? = none,
}

pub fn read(text: Str) -> Reading {
  claim is_reading_of(result, text)

  grid = grid_of(text)
  if grid.fault is some(fault) {
    return Reading { omissions: Omissions { unreadable_line: fault.line } }
  }

  first = grid.rows.first() else return Reading {}
  of_rows(trimmed(grid.rows), is_heading(first))
}

// A sheet gives either the line at which it can't be read, or else the replies of all its rows.
pub spec fn is_reading_of(reading: Reading, text: Str) -> Bool {
  grid = grid_of(text)
  if grid.fault is some(fault) {
    return reading == Reading { omissions: Omissions { unreadable_line: fault.line } }
  }

  if grid.rows.is_empty() { return reading == Reading {} }
  has_heading = grid.rows.any(row => row.size > 1) or grid.rows[0].all(reads_like_name)
  (reading.omissions.heading is not none) == has_heading
    and reading.omissions.unreadable_line is none
    and any column: Size { takes_column(reading, trimmed(grid.rows), column) }
}

// No row is left out, unless it's the first and its cell is given as the heading.
spec fn takes_column(reading: Reading, rows: [List<Text>], column: Size) -> Bool {
  if rows.is_empty() { return false }
  shown = reading.omissions.heading
  under = if shown is none { rows } else { rows[1..] }
  reading.replies == under.map(row => cell_at(row, column)).filter(cell => cell != "")
    and (shown is none or shown == cell_at(rows[0], column))
    and (every other: Size { text_in(under, other) <= text_in(under, column) })
    and reading.omissions.long_rows == under.count(row => may_be_shifted(row, rows[0].size, column))
}

// A row that's wider than the heading is only safe if it has nothing past the heading, and nothing
// after its reply, which could be the rest of that reply or the reply itself.
spec fn may_be_shifted(row: [Text], width: Int, column: Int) -> Bool {
  row.size > width and any at, cell in row { cell != "" and (at >= width or at > column) }
}

spec fn reads_like_name(cell: Text) -> Bool {
  cell.bytes.word_list().size <= 3
    and not cell.starts_with(" ")
    and every byte in cell.bytes { byte is not '.' | '!' | '?' | '\n' }
}

fn trimmed(rows: [List<Text>]) -> List<List<Text>> {
  claim result.size == rows.size
  claim every at, row in rows {
    result[at].size == row.size
      and every column, cell in row { result[at][column] == unicode.trim(cell) }
  }

  rows.map(row => row.map(cell => Text(unicode.trim(cell))))
}

fn of_rows(rows: [List<Text>], starts_with_name: Bool) -> Reading {
  require not rows.is_empty()
  claim (result.omissions.heading is not none)
    == (starts_with_name or rows.any(row => row.size > 1))
  claim result.omissions.unreadable_line is none
  claim any column: Size { takes_column(result, rows, column) }

  has_heading = starts_with_name or rows.any(row => row.size > 1)
  body = if has_heading { rows[1..] } else { rows }

  // With nothing under it, the heading is most likely a reply, so the column to show is its own.
  is_bare = body.all(row => row.all(cell => cell == ""))
  column = wordiest_column(if is_bare { rows } else { body })
  Reading {
    replies: body.map(row => cell_at(row, column)).filter(cell => cell != ""),
    omissions: Omissions {
      heading: if has_heading { some(cell_at(rows[0], column)) } else { none },
      long_rows: body.count(row => is_long(row, rows[0].size, column)),
    },
  }
}

// A stray separator pushes the rest of its row to the right. The cell that goes past the heading
// may be an empty one, so anything after the replies' column counts too.
fn is_long(row: [Text], width: Size, column: Size) -> Bool {
  claim result == may_be_shifted(row, width, column)

  row.size > width and row[min(width, column + 1)..].any(cell => cell != "")
}

fn cell_at(row: [Text], column: Size) -> Text {
  claim result == if column < row.size { row[column] } else { "" }

  row.get(column) else ""
}

spec fn text_in(rows: [List<Text>], column: Size) -> Int {
  rows.sum(row => if column < row.size { row[column].size } else { 0 })
}

// A help desk's export has ids and dates as well, but the replies are where most of the text is.
fn wordiest_column(rows: [List<Text>]) -> Size {
  claim every other: Size { text_in(rows, other) <= text_in(rows, result) }

  width = rows.map(row => row.size).max() else 0
  amounts = List.filled_by(width, column => rows.sum(row => cell_at(row, column).size))
  amounts.find_max_by(amount => amount) else 0
}

// Prose has commas and quotations too. So it takes a heading to make a sheet, or else so many
// quoted cells of several lines that they can't be quotations.
pub fn looks_like_one(text: Str) -> Bool {
  grid = grid_of(text)
  rows = grid.rows
  if grid.fault is not none or rows.size < 2 or not grid.is_even() { return false }

  has_heading = rows[0].count(cell => not cell.is_empty()) > 1 and is_heading(rows[0])
  has_heading or 2 * rows.count(row => row.any(cell => cell.has('\n'))) >= rows.size
}

// A text cut at one separator. If it has a fault, `rows` are the ones before that.
data Grid { separator: csv.Separator, rows: List<List<Text>>, fault: csv.ParseError? = none }

// Nothing says which separator a sheet has, or that it has one, so each is tried.
fn grid_of(text: Str) -> Grid {
  // Whichever is chosen, it's a cut of the whole text.
  claim result == Grid.of(text, result.separator) or result == Grid.of(text, '\t').as_column()

  // This is read at each keystroke, and an ordinary export leaves no doubt.
  (first_line, _) = text.cut('\n')
  if separators.filter(separator => first_line.has(separator)) is [only] {
    likely = Grid.of(text, only)
    if likely.is_mostly_divided() { return likely }
  }

  grids = separators.map(separator => Grid.of(text, separator))

  // A copied column's commas aren't quoted, so it's cut at tabs, and any that it has are put back.
  column = grids[0].as_column()
  grids.filter(grid => grid.has_columns(column)).max_by(grid => grid.fit()) else column
}

const separators: List<csv.Separator> = ['\t', ',', ';']

fn Grid.of(text: Str, separator: csv.Separator) -> Grid {
  claim result.separator == separator

  // It has a fault only if the text breaks the rules of CSV, and otherwise has every row and cell.
  spec body = csv.without_bom(mended(text, separator), true)
  claim (result.fault is none) == csv.is_table(body, separator, Size.largest())
  claim if result.fault is none {
    csv.has_same_cells(result.rows, csv.table_of(body, separator))
  }

  strict = mended(text, separator)
  var reader = csv.reader(strict, separator), rows = List<List<Text>>()
  {
    while reader.next() { rows.push(reader.row) }
  } catch fault {
    return Grid { separator, rows, fault }
  }

  Grid { separator, rows }
}

// A quotation mark in the middle of a cell is only text.
fn mended(text: Str, separator: csv.Separator) -> Text {
  csv.repair(text, separator, csv.Leniency { quotes: :allow_bare })
}

fn Grid.as_column(self) -> Grid {
  claim result.fault == @fault and result.rows.size == @rows.size
  claim every at, row in @rows {
    result.rows[at].size == 1 and result.rows[at][0] == row.join("\t")
  }

  Grid { ..self, rows: @rows.map(row => [row.join("\t")]) }
}

// Whether the separator stands between cells, and isn't just the punctuation of a single `column`.
fn Grid.has_columns(self, column: Grid) -> Bool {
  first = @rows.first() else return false
  if @is_mostly_divided() { return true }

  // The other rows may be short. But a sentence may have a slip in it, so it needs their support.
  if @divides(first) {
    divided = @divided_rows()
    is_supported = divided > 1 and 2 * divided > @rows.count(row => row.size > 1)
    if is_supported or not first.any(is_sentence) { return true }
  }

  first.size > 1 and @is_even() and (is_heading(first) or @quotes_left() < column.quotes_left())
}

// Of two separators that both give columns, the one with the larger fit is used.
fn Grid.fit(self) -> (Bool, Int, F64) {
  (@rows[0].size > 1, -@quotes_left(), F64(@divided_rows()) / F64(@rows.size))
}

fn Grid.is_even(self) -> Bool { @rows.all(row => row.size == @rows[0].size) }

fn Grid.is_mostly_divided(self) -> Bool { 2 * @divided_rows() > @rows.size }

fn Grid.divided_rows(self) -> Int { @rows.count(row => @divides(row)) }

fn Grid.divides(self, row: [Text]) -> Bool {
  for at in 1..row.size {
    if @separator == '\t' or not may_be_punctuation(row[at - 1], row[at]) { return true }
  }

  false
}

// The wrong separator leaves the quotation marks around cells in them, or trips on one.
fn Grid.quotes_left(self) -> Int {
  if @fault is not none { return Int.max_value() }
  @rows.sum(row => row.sum(cell => cell.count("\"")))
}

// Whether a comma or a semicolon between these could be prose, as in "Hi, Bo", "1,000" or ";)".
fn may_be_punctuation(before: Str, after: Str) -> Bool {
  next = after.bytes.first() else return true
  next is ' ' | ')' or (next.is_digit() and before.bytes.last() is some('0'..='9'))
}

fn is_heading(row: [Text]) -> Bool { row.all(is_column_name) }

// In prose, a comma is followed by a space.
fn is_column_name(cell: Text) -> Bool {
  claim result == reads_like_name(cell)

  not cell.starts_with(" ") and not has_stop(cell) and is_short(cell)
}

fn is_sentence(cell: Text) -> Bool { has_stop(cell) and not is_short(cell) }

fn has_stop(cell: Str) -> Bool { cell.bytes.any(byte => byte is '.' | '!' | '?' | '\n') }

fn is_short(cell: Str) -> Bool { cell.words().list().size <= 3 }
