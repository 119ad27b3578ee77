// Guesses whether text is a sheet, and what its separator is. It's only tested that they're good.
import ./grid { Grid, is_cut_of, separators, without_sep_line }
import ./sheet { has_stop, is_heading, is_short }

// Prose has commas and quotations too. So it takes a sep= line or a heading to make a sheet, or
// else so many quoted cells of several lines that they can't be quotations.
pub fn looks_like_sheet(text: Str) -> Bool {
  if without_sep_line(text).0 is not none { return true }

  grid = likeliest_grid(text)
  rows = grid.rows
  if grid.fault is not none or rows.size < 2 or not is_even(grid) { return false }

  has_heading = rows[0].count(cell => not cell.is_empty()) > 1 and is_heading(rows[0])
  has_heading or 2 * rows.count(row => row.any(cell => cell.has('\n'))) >= rows.size
}

// Nothing says which separator this sheet has, or that it has one, so each is tried.
pub fn likeliest_grid(text: Str) -> Grid {
  claim is_cut_of(result, text)

  // This is read at each keystroke, and an ordinary export leaves no doubt.
  (first_line, _) = text.cut('\n')
  if separators.filter(separator => first_line.has(separator.sign)) is [only] {
    likely = Grid.of(text, only)
    if is_mostly_divided(likely) { return likely }
  }

  grids = separators.map(separator => Grid.of(text, separator))
  column = grids[0].as_column()
  grids.filter(grid => has_columns(grid, column)).max_by(grid => fit(grid)) else column
}

// Whether the separator stands between cells, and isn't just the punctuation of a single `column`.
fn has_columns(grid: Grid, column: Grid) -> Bool {
  first = grid.rows.first() else return false
  if is_mostly_divided(grid) { return true }

  // The other rows may be short. But a sentence may have a slip in it, so it needs their support.
  if divides(grid, first) {
    divided = divided_rows(grid)
    is_supported = divided > 1 and 2 * divided > grid.rows.count(row => row.size > 1)
    if is_supported or not first.any(is_sentence) { return true }
  }

  first.size > 1
    and is_even(grid)
    and (is_heading(first) or quotes_left(grid) < quotes_left(column))
}

// Of two separators that both give columns, the one with the larger fit is used.
fn fit(grid: Grid) -> (Bool, Int, F64) {
  (grid.rows[0].size > 1, -quotes_left(grid), F64(divided_rows(grid)) / F64(grid.rows.size))
}

fn is_even(grid: Grid) -> Bool { grid.rows.all(row => row.size == grid.rows[0].size) }

fn is_mostly_divided(grid: Grid) -> Bool { 2 * divided_rows(grid) > grid.rows.size }

fn divided_rows(grid: Grid) -> Int { grid.rows.count(row => divides(grid, row)) }

fn divides(grid: Grid, row: [Text]) -> Bool {
  for at in 1..row.size {
    if grid.separator == :tabs or not may_be_punctuation(row[at - 1], row[at]) { return true }
  }

  false
}

// The wrong separator leaves the quotation marks around cells in them, or trips on one.
fn quotes_left(grid: Grid) -> Int {
  if grid.fault is not none { return Int.max_value() }
  grid.rows.sum(row => row.sum(cell => cell.count("\"")))
}

// Whether a comma or a semicolon between these could be prose, as in "Hi, Bo", "1,000" or ";)".
fn may_be_punctuation(before: Str, after: Str) -> Bool {
  next = after.bytes.first() else return true
  next is ' ' | ')' or (next.is_digit() and before.bytes.last() is some('0'..='9'))
}

fn is_sentence(cell: Text) -> Bool { has_stop(cell) and not is_short(cell) }
