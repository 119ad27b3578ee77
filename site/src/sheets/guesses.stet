// Guesses whether text is a sheet, and what its separator is. It's only tested that they're good.
import ./grid { Grid, is_cut_of, separators, without_sep_line }
import ./sheet { has_stop, is_heading, is_short }

// Prose has commas and quotations too. So it takes a sep= line or a heading to make a sheet, or
// else so many quoted cells of several lines that they can't be quotations.
pub fn looks_like_sheet(text: Str) -> Bool {
  if without_sep_line(text).0 is not none { return true }

  grid = likeliest_grid(text)
  rows = grid.rows
  if grid.fault is not none or rows.size < 2 or not is_even(grid) { return false }

  has_heading = rows[0].count(cell => not cell.is_empty()) > 1 and is_heading(rows[0])
  has_heading or 2 * rows.count(row => row.any(cell => cell.has('\n'))) >= rows.size
}

// Nothing says which separator this sheet has, or that it has one, so each is tried.
pub fn likeliest_grid(text: Str) -> Grid {
  // Whichever is picked, the rows are the true ones for it. The proofs need no more.
  claim is_cut_of(result, text)

  // This is read at each keystroke, and an ordinary export leaves no doubt.
  (first_line, _) = text.cut('\n')
  if separators.filter(separator => first_line.has(separator.sign)) is [only] {
    likely = Grid.of(text, only)
    if is_mostly_divided(likely) { return likely }
  }

  grids = separators.map(separator => Grid.of(text, separator))
  column = grids[0].as_column()
  grids.filter(grid => has_columns(grid, column)).max_by(grid => Merit.of(grid)) else column
}

// Whether the separator stands between cells, and isn't just the punctuation of a single `column`.
// A sheet can show that in any of three ways.
fn has_columns(grid: Grid, column: Grid) -> Bool {
  if grid.rows.is_empty() { return false }
  is_mostly_divided(grid) or has_divided_top(grid) or is_regular_table(grid, column)
}

fn is_mostly_divided(grid: Grid) -> Bool { 2 * divided_rows(grid) > grid.rows.size }

// The rows under a heading may be short. But a sentence may have a slip in it, so it needs their
// support.
fn has_divided_top(grid: Grid) -> Bool {
  top = grid.rows[0]
  if not divides(grid, top) { return false }

  divided = divided_rows(grid)
  is_supported = divided > 1 and 2 * divided > grid.rows.count(row => row.size > 1)
  is_supported or not top.any(is_sentence)
}

// Every separator may look like punctuation, as between two numbers. Rows of one width are then
// enough, if the first is a heading or their quotation marks go round their cells.
fn is_regular_table(grid: Grid, column: Grid) -> Bool {
  top = grid.rows[0]
  top.size > 1 and is_even(grid) and (is_heading(top) or quotes_left(grid) < quotes_left(column))
}

// Of two separators that both give columns, the one with more merit is used. Each field only breaks
// a tie in those above it.
data Merit {
  cuts_top_row: Bool,
  tidiness: Int,  // This falls with each quotation mark that's left in a cell.
  share_divided: F64,
}

Merit is Ordered

fn Merit.of(grid: Grid) -> Merit {
  Merit {
    cuts_top_row: grid.rows[0].size > 1,
    tidiness: -quotes_left(grid),
    share_divided: F64(divided_rows(grid)) / F64(grid.rows.size),
  }
}

fn is_even(grid: Grid) -> Bool { grid.rows.all(row => row.size == grid.rows[0].size) }

fn divided_rows(grid: Grid) -> Int { grid.rows.count(row => divides(grid, row)) }

// Whether any separator in a row can't be punctuation.
fn divides(grid: Grid, row: [Text]) -> Bool {
  for at in 1..row.size {
    if grid.separator == :tabs or not may_be_punctuation(row[at - 1], row[at]) { return true }
  }

  false
}

// The wrong separator leaves the quotation marks around cells in them, or trips on one.
fn quotes_left(grid: Grid) -> Int {
  if grid.fault is not none { return Int.max_value() }
  grid.rows.sum(row => row.sum(cell => cell.count("\"")))
}

// Whether a comma or a semicolon between these could be prose, as in "Hi, Bo", "1,000" or ";)".
fn may_be_punctuation(before: Str, after: Str) -> Bool {
  next = after.bytes.first() else return true
  next is ' ' | ')' or (next.is_digit() and before.bytes.last() is some('0'..='9'))
}

fn is_sentence(cell: Text) -> Bool { has_stop(cell) and not is_short(cell) }
