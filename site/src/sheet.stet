// Reads the replies out of a spreadsheet's rows.
import csv
import unicode
import ./headings { follow }

// A copied column's commas aren't quoted, so it's cut at tabs, and any that it has are put back.
pub table Separator | label: Str        | sign: csv.Separator {
  commas            | "Commas"          | ','
  semicolons        | "Semicolons"      | ';'
  tabs              | "Tabs"            | '\t'
  single_column     | "A single column" | '\t'
}

// What the lead has chosen for a sheet. What she hasn't is guessed.
pub data Layout { separator: Separator? = none, column: Size? = none }

// Only a sheet has a `cut`.
pub data Reading { replies: List<Text> = [], omissions: Omissions = Omissions {}, cut: Cut? = none }

// The separator and the column that were used. A column that has no heading has an empty one here.
pub data Cut { separator: Separator, column: Size = 0, headings: List<Text> = [] }

// All that the lead must be told about what isn't among the replies.
pub data Omissions {
  heading: Text? = none,  // Its cell in the replies' column, if one was left out.
  long_rows: Int = 0,     // These have cells beyond the heading's, so theirs may be out of place.
  unreadable_line: Size? = none,
}

pub fn read(text: Str, layout: Layout) -> Reading {
  claim is_reading_of(result, text, layout)

  grid = grid_of(text, layout.separator)
  reading = match grid.rows.first() {
    some(first) => of_rows(trimmed(grid.rows), is_heading(first), grid.separator, layout.column)
    none => Reading { cut: Cut { separator: grid.separator } }
  }

  // The columns are still offered while a quoted cell is half typed.
  fault = grid.fault else return reading
  Reading { omissions: Omissions { unreadable_line: fault.line }, cut: reading.cut }
}

// A sheet gives either the line at which it can't be read, or else the replies of all its rows.
pub spec fn is_reading_of(reading: Reading, text: Str, layout: Layout) -> Bool {
  grid = grid_of(text, layout.separator)
  cut = reading.cut else return false
  if cut.separator != grid.separator { return false }
  if grid.fault is some(fault) {
    return reading.replies.is_empty()
      and reading.omissions == Omissions { unreadable_line: fault.line }
  }

  if grid.rows.is_empty() {
    return reading.replies.is_empty() and reading.omissions == Omissions {}
  }

  has_heading = grid.rows.any(row => row.size > 1) or grid.rows[0].all(reads_like_name)
  (reading.omissions.heading is not none) == has_heading
    and reading.omissions.unreadable_line is none
    and takes_column(reading, trimmed(grid.rows), cut.column, layout.column)
    and offers_columns(cut.headings, trimmed(grid.rows), has_heading)
}

// No row is left out, unless it's the first and its cell is given as the heading.
spec fn takes_column(reading: Reading, rows: [List<Text>], column: Size, chosen: Size?) -> Bool {
  if rows.is_empty() { return false }
  shown = reading.omissions.heading
  under = if shown is none { rows } else { rows[1..] }
  reading.replies == under.map(row => cell_at(row, column)).filter(cell => cell != "")
    and (shown is none or shown == cell_at(rows[0], column))
    and (chosen is none or chosen == column)
    and (chosen is not none
      or every other: Size { text_in(under, other) <= text_in(under, column) })
    and reading.omissions.long_rows == under.count(row => may_be_shifted(row, rows[0].size, column))
}

// Every cell is in a column that can be chosen, under that column's own heading.
spec fn offers_columns(headings: [Text], rows: [List<Text>], has_heading: Bool) -> Bool {
  if rows.is_empty() { return false }
  (every row in rows { row.size <= headings.size }) and every at, heading in headings {
    heading == if has_heading { cell_at(rows[0], at) } else { "" }
  }
}

// A row that's wider than the heading is only safe if it has nothing past the heading, and nothing
// after its reply, which could be the rest of that reply or the reply itself.
spec fn may_be_shifted(row: [Text], width: Int, column: Int) -> Bool {
  row.size > width and any at, cell in row { cell != "" and (at >= width or at > column) }
}

spec fn reads_like_name(cell: Text) -> Bool {
  cell.bytes.word_list().size <= 3
    and not cell.starts_with(" ")
    and every byte in cell.bytes { byte is not '.' | '!' | '?' | '\n' }
}

fn trimmed(rows: [List<Text>]) -> List<List<Text>> {
  claim result.size == rows.size
  claim every at, row in rows {
    result[at].size == row.size
      and every column, cell in row { result[at][column] == unicode.trim(cell) }
  }

  rows.map(row => row.map(cell => Text(unicode.trim(cell))))
}

fn of_rows(
  rows: [List<Text>],
  starts_with_name: Bool,
  separator: Separator,
  chosen: Size?,
) -> Reading {
  require not rows.is_empty()
  claim (result.omissions.heading is not none)
    == (starts_with_name or rows.any(row => row.size > 1))
  claim result.omissions.unreadable_line is none
  claim result.cut is some(cut)
    and cut.separator == separator
    and takes_column(result, rows, cut.column, chosen)
    and offers_columns(cut.headings, rows, result.omissions.heading is not none)

  has_heading = starts_with_name or rows.any(row => row.size > 1)
  body = if has_heading { rows[1..] } else { rows }

  // With nothing under it, the heading is most likely a reply, so the column to show is its own.
  is_bare = body.all(row => row.all(cell => cell == ""))
  column = chosen else wordiest_column(if is_bare { rows } else { body })
  headings =
    List.filled_by(width_of(rows), at => if has_heading { cell_at(rows[0], at) } else { "" })
  Reading {
    replies: body.map(row => cell_at(row, column)).filter(cell => cell != ""),
    omissions: Omissions {
      heading: if has_heading { some(cell_at(rows[0], column)) } else { none },
      long_rows: body.count(row => is_long(row, rows[0].size, column)),
    },
    cut: Cut { separator, column, headings },
  }
}

// A stray separator pushes the rest of its row to the right. The cell that goes past the heading
// may be an empty one, so anything after the replies' column counts too.
fn is_long(row: [Text], width: Size, column: Size) -> Bool {
  claim result == may_be_shifted(row, width, column)

  row.size > width and row[min(width, column + 1)..].any(cell => cell != "")
}

fn cell_at(row: [Text], column: Size) -> Text {
  claim result == if column < row.size { row[column] } else { "" }

  row.get(column) else ""
}

spec fn text_in(rows: [List<Text>], column: Size) -> Int {
  rows.sum(row => if column < row.size { row[column].size } else { 0 })
}

// A help desk's export has ids and dates as well, but the replies are where most of the text is.
fn wordiest_column(rows: [List<Text>]) -> Size {
  claim every other: Size { text_in(rows, other) <= text_in(rows, result) }

  amounts = List.filled_by(width_of(rows), column => rows.sum(row => cell_at(row, column).size))
  amounts.find_max_by(amount => amount) else 0
}

fn width_of(rows: [List<Text>]) -> Size { rows.map(row => row.size).max() else 0 }

// The choices that are left once a sheet's text has been edited.
pub fn Layout.after_edit(self, before: Str, after: Str) -> Layout {
  claim result.separator == @separator and if @column is none { result.column is none }

  var column = @column else return self
  (was, now) = (grid_of(before, @separator), grid_of(after, @separator))
  if trimmed(was.rows.first_items(1)) is [old_top] and trimmed(now.rows.first_items(1)) is [top] {
    column = follow(column, old_top, top) else return Layout { ..self, column: none }
  }

  // While a quoted cell is half typed, the rows can't show that a column has gone.
  is_gone = now.fault is none and column >= width_of(now.rows)
  Layout { ..self, column: if is_gone { none } else { some(column) } }
}

// Prose has commas and quotations too. So it takes a sep= line or a heading to make a sheet, or
// else so many quoted cells of several lines that they can't be quotations.
pub fn looks_like_one(text: Str) -> Bool {
  if without_sep_line(text).0 is not none { return true }

  grid = guessed_grid(text)
  rows = grid.rows
  if grid.fault is not none or rows.size < 2 or not grid.is_even() { return false }

  has_heading = rows[0].count(cell => not cell.is_empty()) > 1 and is_heading(rows[0])
  has_heading or 2 * rows.count(row => row.any(cell => cell.has('\n'))) >= rows.size
}

// A text cut at one separator. If it has a fault, `rows` are the ones before that.
data Grid { separator: Separator, rows: List<List<Text>>, fault: csv.ParseError? = none }

fn grid_of(text: Str, chosen: Separator?) -> Grid {
  claim is_cut_of(result, without_sep_line(text).1)
  claim if chosen is some(separator) {
    result.separator == separator
  } else if without_sep_line(text).0 is some(named) {
    result.separator == named
  }

  (named, rest) = without_sep_line(text)
  match if chosen is none { named } else { chosen } {
    none => guessed_grid(rest)
    some(:single_column) => Grid.of(rest, :tabs).as_column()
    some(separator) => Grid.of(rest, separator)
  }
}

// Returns the separator that a first line such as Excel's "sep=;" names, and the text without that.
// The line's ending stays, so that the others keep their numbers.
fn without_sep_line(text: Str) -> (Separator?, Str) {
  claim if result.0 is some(named) {
    is_sep_line_before(result.1.bytes, text.bytes, named)
  } else {
    result.1 == text
      and every named: Separator, rest: [u8] { not is_sep_line_before(rest, text.bytes, named) }
  }

  unmarked = text.strip_prefix("\u{feff}") else text
  after = unmarked.strip_prefix("sep=") else return (none, text)
  named = separators.first_where(it => after.bytes.first() == it.sign) else return (none, text)
  if after.bytes.get(1) is none | some('\r' | '\n') { (named, after[1..]) } else { (none, text) }
}

spec fn is_sep_line_before(rest: [u8], text: [u8], named: Separator) -> Bool {
  line = "sep=".bytes + [named.sign]
  named != :single_column
    and (text == line + rest or text == "\u{feff}".bytes + line + rest)
    and (rest.is_empty() or rest[0] is '\r' | '\n')
}

spec fn is_cut_of(grid: Grid, text: Str) -> Bool {
  if grid.separator == :single_column { return grid == Grid.of(text, :tabs).as_column() }
  grid == Grid.of(text, grid.separator)
}

// Nothing says which separator this sheet has, or that it has one, so each is tried.
fn guessed_grid(text: Str) -> Grid {
  claim is_cut_of(result, text)

  // This is read at each keystroke, and an ordinary export leaves no doubt.
  (first_line, _) = text.cut('\n')
  if separators.filter(separator => first_line.has(separator.sign)) is [only] {
    likely = Grid.of(text, only)
    if likely.is_mostly_divided() { return likely }
  }

  grids = separators.map(separator => Grid.of(text, separator))
  column = grids[0].as_column()
  grids.filter(grid => grid.has_columns(column)).max_by(grid => grid.fit()) else column
}

const separators: List<Separator> = [:tabs, :commas, :semicolons]

fn Grid.of(text: Str, separator: Separator) -> Grid {
  claim result.separator == separator

  // It has a fault only if the text breaks the rules of CSV, and otherwise has every row and cell.
  spec body = csv.without_bom(mended(text, separator.sign), true)
  claim (result.fault is none) == csv.is_table(body, separator.sign, Size.largest())
  claim if result.fault is none {
    csv.has_same_cells(result.rows, csv.table_of(body, separator.sign))
  }

  strict = mended(text, separator.sign)
  var reader = csv.reader(strict, separator.sign), rows = List<List<Text>>()
  {
    while reader.next() { rows.push(reader.row) }
  } catch fault {
    return Grid { separator, rows, fault }
  }

  Grid { separator, rows }
}

// A quotation mark in the middle of a cell is only text.
fn mended(text: Str, separator: csv.Separator) -> Text {
  csv.repair(text, separator, csv.Leniency { quotes: :allow_bare })
}

fn Grid.as_column(self) -> Grid {
  claim result.separator == :single_column
    and result.fault == @fault
    and result.rows.size == @rows.size
  claim every at, row in @rows {
    result.rows[at].size == 1 and result.rows[at][0] == row.join("\t")
  }

  Grid { ..self, separator: :single_column, rows: @rows.map(row => [row.join("\t")]) }
}

// Whether the separator stands between cells, and isn't just the punctuation of a single `column`.
fn Grid.has_columns(self, column: Grid) -> Bool {
  first = @rows.first() else return false
  if @is_mostly_divided() { return true }

  // The other rows may be short. But a sentence may have a slip in it, so it needs their support.
  if @divides(first) {
    divided = @divided_rows()
    is_supported = divided > 1 and 2 * divided > @rows.count(row => row.size > 1)
    if is_supported or not first.any(is_sentence) { return true }
  }

  first.size > 1 and @is_even() and (is_heading(first) or @quotes_left() < column.quotes_left())
}

// Of two separators that both give columns, the one with the larger fit is used.
fn Grid.fit(self) -> (Bool, Int, F64) {
  (@rows[0].size > 1, -@quotes_left(), F64(@divided_rows()) / F64(@rows.size))
}

fn Grid.is_even(self) -> Bool { @rows.all(row => row.size == @rows[0].size) }

fn Grid.is_mostly_divided(self) -> Bool { 2 * @divided_rows() > @rows.size }

fn Grid.divided_rows(self) -> Int { @rows.count(row => @divides(row)) }

fn Grid.divides(self, row: [Text]) -> Bool {
  for at in 1..row.size {
    if @separator == :tabs or not may_be_punctuation(row[at - 1], row[at]) { return true }
  }

  false
}

// The wrong separator leaves the quotation marks around cells in them, or trips on one.
fn Grid.quotes_left(self) -> Int {
  if @fault is not none { return Int.max_value() }
  @rows.sum(row => row.sum(cell => cell.count("\"")))
}

// Whether a comma or a semicolon between these could be prose, as in "Hi, Bo", "1,000" or ";)".
fn may_be_punctuation(before: Str, after: Str) -> Bool {
  next = after.bytes.first() else return true
  next is ' ' | ')' or (next.is_digit() and before.bytes.last() is some('0'..='9'))
}

fn is_heading(row: [Text]) -> Bool { row.all(is_column_name) }

// In prose, a comma is followed by a space.
fn is_column_name(cell: Text) -> Bool {
  claim result == reads_like_name(cell)

  not cell.starts_with(" ") and not has_stop(cell) and is_short(cell)
}

fn is_sentence(cell: Text) -> Bool { has_stop(cell) and not is_short(cell) }

fn has_stop(cell: Str) -> Bool { cell.bytes.any(byte => byte is '.' | '!' | '?' | '\n') }

fn is_short(cell: Str) -> Bool { cell.words().list().size <= 3 }
