// Reads the replies out of a spreadsheet's rows. This and grid.stet are proved, for whichever
// separator is used. If nothing names one, `grid_of` asks guesses.stet, and that's the only guess.
import unicode
import ./grid { Grid, Separator, is_cut_of, width_of, without_sep_line }
import ./guesses

// What the lead has chosen for a sheet. What she hasn't is guessed.
pub data Layout { separator: Separator? = none, column: Size? = none }

// Only a sheet has a `cut`.
pub data Reading { replies: List<Text> = [], omissions: Omissions = Omissions {}, cut: Cut? = none }

// The separator and the column that were used. A column that has no heading has an empty one here.
pub data Cut { separator: Separator, column: Size = 0, headings: List<Text> = [] }

// All that the lead must be told about what isn't among the replies.
pub data Omissions {
  heading: Text? = none,  // Its cell in the replies' column, if one was left out.
  long_rows: Int = 0,     // These have cells beyond the heading's, so theirs may be out of place.
  unreadable_line: Size? = none,
}

pub fn read(text: Str, layout: Layout) -> Reading {
  claim is_reading_of(result, text, layout)

  grid = grid_of(text, layout.separator)
  reading = match grid.rows.first() {
    some(first) => of_rows(trimmed(grid.rows), is_heading(first), grid.separator, layout.column)
    none => Reading { cut: Cut { separator: grid.separator } }
  }

  // The columns are still offered while a quoted cell is half typed.
  fault = grid.fault else return reading
  Reading { omissions: Omissions { unreadable_line: fault.line }, cut: reading.cut }
}

pub fn grid_of(text: Str, chosen: Separator?) -> Grid {
  claim is_cut_of(result, without_sep_line(text).1)
  claim if chosen is some(separator) {
    result.separator == separator
  } else if without_sep_line(text).0 is some(named) {
    result.separator == named
  }

  (named, rest) = without_sep_line(text)
  match if chosen is none { named } else { chosen } {
    none => guesses.likeliest_grid(rest)
    some(:single_column) => Grid.of(rest, :tabs).as_column()
    some(separator) => Grid.of(rest, separator)
  }
}

// A sheet gives either the line at which it can't be read, or else the replies of all its rows.
pub spec fn is_reading_of(reading: Reading, text: Str, layout: Layout) -> Bool {
  grid = grid_of(text, layout.separator)
  cut = reading.cut else return false
  if cut.separator != grid.separator { return false }
  if grid.fault is some(fault) {
    return reading.replies.is_empty()
      and reading.omissions == Omissions { unreadable_line: fault.line }
  }

  if grid.rows.is_empty() {
    return reading.replies.is_empty() and reading.omissions == Omissions {}
  }

  has_heading = grid.rows.any(row => row.size > 1) or grid.rows[0].all(reads_like_name)
  (reading.omissions.heading is not none) == has_heading
    and reading.omissions.unreadable_line is none
    and takes_column(reading, trimmed(grid.rows), cut.column, layout.column)
    and offers_columns(cut.headings, trimmed(grid.rows), has_heading)
}

// No row is left out, unless it's the first and its cell is given as the heading.
spec fn takes_column(reading: Reading, rows: [List<Text>], column: Size, chosen: Size?) -> Bool {
  if rows.is_empty() { return false }
  shown = reading.omissions.heading
  under = if shown is none { rows } else { rows[1..] }
  reading.replies == under.map(row => cell_at(row, column)).filter(cell => cell != "")
    and (shown is none or shown == cell_at(rows[0], column))
    and (chosen is none or chosen == column)
    and (chosen is not none
      or every other: Size { text_in(under, other) <= text_in(under, column) })
    and reading.omissions.long_rows == under.count(row => may_be_shifted(row, rows[0].size, column))
}

// Every cell is in a column that can be chosen, under that column's own heading.
spec fn offers_columns(headings: [Text], rows: [List<Text>], has_heading: Bool) -> Bool {
  if rows.is_empty() { return false }
  (every row in rows { row.size <= headings.size }) and every at, heading in headings {
    heading == if has_heading { cell_at(rows[0], at) } else { "" }
  }
}

// A row that's wider than the heading is only safe if it has nothing past the heading, and nothing
// after its reply, which could be the rest of that reply or the reply itself.
spec fn may_be_shifted(row: [Text], width: Int, column: Int) -> Bool {
  row.size > width and any at, cell in row { cell != "" and (at >= width or at > column) }
}

spec fn reads_like_name(cell: Text) -> Bool {
  cell.bytes.word_list().size <= 3
    and not cell.starts_with(" ")
    and every byte in cell.bytes { byte is not '.' | '!' | '?' | '\n' }
}

pub fn trimmed(rows: [List<Text>]) -> List<List<Text>> {
  claim result.size == rows.size
  claim every at, row in rows {
    result[at].size == row.size
      and every column, cell in row { result[at][column] == unicode.trim(cell) }
  }

  rows.map(row => row.map(cell => Text(unicode.trim(cell))))
}

fn of_rows(
  rows: [List<Text>],
  starts_with_name: Bool,
  separator: Separator,
  chosen: Size?,
) -> Reading {
  require not rows.is_empty()
  claim (result.omissions.heading is not none)
    == (starts_with_name or rows.any(row => row.size > 1))
  claim result.omissions.unreadable_line is none
  claim result.cut is some(cut)
    and cut.separator == separator
    and takes_column(result, rows, cut.column, chosen)
    and offers_columns(cut.headings, rows, result.omissions.heading is not none)

  has_heading = starts_with_name or rows.any(row => row.size > 1)
  body = if has_heading { rows[1..] } else { rows }

  // With nothing under it, the heading is most likely a reply, so the column to show is its own.
  is_bare = body.all(row => row.all(cell => cell == ""))
  column = chosen else wordiest_column(if is_bare { rows } else { body })
  headings =
    List.filled_by(width_of(rows), at => if has_heading { cell_at(rows[0], at) } else { "" })
  Reading {
    replies: body.map(row => cell_at(row, column)).filter(cell => cell != ""),
    omissions: Omissions {
      heading: if has_heading { some(cell_at(rows[0], column)) } else { none },
      long_rows: body.count(row => is_long(row, rows[0].size, column)),
    },
    cut: Cut { separator, column, headings },
  }
}

// A stray separator pushes the rest of its row to the right. The cell that goes past the heading
// may be an empty one, so anything after the replies' column counts too.
fn is_long(row: [Text], width: Size, column: Size) -> Bool {
  claim result == may_be_shifted(row, width, column)

  row.size > width and row[min(width, column + 1)..].any(cell => cell != "")
}

fn cell_at(row: [Text], column: Size) -> Text {
  claim result == if column < row.size { row[column] } else { "" }

  row.get(column) else ""
}

spec fn text_in(rows: [List<Text>], column: Size) -> Int {
  rows.sum(row => if column < row.size { row[column].size } else { 0 })
}

// A help desk's export has ids and dates as well, but the replies are where most of the text is.
fn wordiest_column(rows: [List<Text>]) -> Size {
  claim every other: Size { text_in(rows, other) <= text_in(rows, result) }

  amounts = List.filled_by(width_of(rows), column => rows.sum(row => cell_at(row, column).size))
  amounts.find_max_by(amount => amount) else 0
}

pub fn is_heading(row: [Text]) -> Bool { row.all(is_column_name) }

// In prose, a comma is followed by a space.
fn is_column_name(cell: Text) -> Bool {
  claim result == reads_like_name(cell)

  not cell.starts_with(" ") and not has_stop(cell) and is_short(cell)
}

pub fn has_stop(cell: Str) -> Bool { cell.bytes.any(byte => byte is '.' | '!' | '?' | '\n') }

pub fn is_short(cell: Str) -> Bool { cell.words().list().size <= 3 }
