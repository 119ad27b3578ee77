// Sheets for tests to draw, and the replies that each should give. Those are worked out from the
// cells, and never from the text.
import ./grid

// A reader can trip on any of these.
pub table Cell | text: Str {
  name         | "Reply"
  empty        | ""
  id           | "101"
  amount       | "1,5"
  stop         | "Ticket No."
  question     | "Solved?"
  long_name    | "Date of last update"
  sentence     | "Your Axe is back."
  commas       | "Hi Ann, your Axe is back, at last."
  smiley       | "Sorry; it's gone ;)"
  quotation    | "Say \"hi\" to Bo"
  lines        | "Hi Cy,\n\n\tDone.\n---\nMara"
  padded       | "  Done.          "
}

pub table DrawnSeparator | text: Str | choice: grid.Separator {
  comma                  | ","       | :commas
  tab                    | "\t"      | :tabs
  semicolon              | ";"       | :semicolons
}

pub type Name = Cell where it is :name | :stop | :question | :long_name

// A sheet has to be one that a person could tell from a single column. So either it starts with two
// or more names, or each row starts with an id and a name, and the first can go on with anything.
pub type Top = names(Name, Name, List<Name>) | ticket(List<Cell>)

// A row that's drawn longer than the first is cut short.
pub data DrawnSheet {
  top: Top,
  drawn_rows: List<List<Cell>>,
  separator: DrawnSeparator,
  quotes_all: Bool,
  is_from_windows: Bool,
  names_separator: Bool,
}

pub fn DrawnSheet.names(self) -> List<Cell> {
  match @top {
    :names(first, second, more) => [first, second] + more
    :ticket(more) => [Cell.id, :name] + more
  }
}

fn DrawnSheet.body(self) -> List<List<Cell>> {
  start: List<Cell> = if @top is :ticket(_) { [:id, :name] } else { [] }
  @drawn_rows.map(row => (start + row).first_items(@names().size).list())
}

pub fn DrawnSheet.text(self) -> Text {
  var lines =
    ([@names()] + @body()).map(row => row.map(cell => @written(cell)).join(@separator.text))
  if @names_separator { lines.insert(0, "sep={@separator.text}") }
  lines.join(if @is_from_windows { "\r\n" } else { "\n" })
}

fn DrawnSheet.written(self, cell: Cell) -> Text {
  needs_quotes = cell.text.contains(@separator.text) or cell.text.has('"') or cell.text.has('\n')
  if needs_quotes or @quotes_all { "\"{cell.text.replace("\"", "\"\"")}\"" } else { cell.text }
}

pub fn DrawnSheet.filled_cells(self, column: Int) -> List<Text> {
  var cells = List<Text>()
  for row in @body() {
    if row.get(column) is some(cell) and cell != :empty { cells.push(cell.text.trim()) }
  }

  cells
}

// If there's nothing under the heading, it's the column with the longest name.
fn DrawnSheet.wordiest(self) -> Int {
  if @body().all(row => row.all(cell => cell == :empty)) {
    return @names().find_max_by(name => name.text.trim().size) else 0
  }

  var best = 0
  for column in 0..@names().size {
    if @filled_cells(column).join("").size > @filled_cells(best).join("").size { best = column }
  }

  best
}

pub fn DrawnSheet.replies(self) -> List<Text> { @filled_cells(@wordiest()) }

pub fn DrawnSheet.heading(self) -> Text { @names()[@wordiest()].text.trim() }
