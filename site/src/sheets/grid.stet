// Cuts text into rows and cells, at a separator that's given. Nothing here is guessed.
import csv

// A copied column's commas aren't quoted, so it's cut at tabs, and any that it has are put back.
pub table Separator | label: Str        | sign: csv.Separator {
  commas            | "Commas"          | ','
  semicolons        | "Semicolons"      | ';'
  tabs              | "Tabs"            | '\t'
  single_column     | "A single column" | '\t'
}

// A text cut at one separator. If it has a fault, `rows` are the ones before that.
pub data Grid { separator: Separator, rows: List<List<Text>>, fault: csv.ParseError? = none }

// Returns the separator that a first line such as Excel's "sep=;" names, and the text without that.
// The line's ending stays, so that the others keep their numbers.
pub fn without_sep_line(text: Str) -> (Separator?, Str) {
  claim if result.0 is some(named) {
    is_sep_line_before(result.1.bytes, text.bytes, named)
  } else {
    result.1 == text
      and every named: Separator, rest: [u8] { not is_sep_line_before(rest, text.bytes, named) }
  }

  unmarked = text.strip_prefix("\u{feff}") else text
  after = unmarked.strip_prefix("sep=") else return (none, text)
  named = separators.first_where(it => after.bytes.first() == it.sign) else return (none, text)
  if after.bytes.get(1) is none | some('\r' | '\n') { (named, after[1..]) } else { (none, text) }
}

spec fn is_sep_line_before(rest: [u8], text: [u8], named: Separator) -> Bool {
  line = "sep=".bytes + [named.sign]
  named != :single_column
    and (text == line + rest or text == "\u{feff}".bytes + line + rest)
    and (rest.is_empty() or rest[0] is '\r' | '\n')
}

pub spec fn is_cut_of(grid: Grid, text: Str) -> Bool {
  if grid.separator == :single_column { return grid == Grid.of(text, :tabs).as_column() }
  grid == Grid.of(text, grid.separator)
}

pub const separators: List<Separator> = [:tabs, :commas, :semicolons]

pub fn Grid.of(text: Str, separator: Separator) -> Grid {
  claim result.separator == separator

  // It has a fault only if the text breaks the rules of CSV, and otherwise has every row and cell.
  spec body = csv.without_bom(mended(text, separator.sign), true)
  claim (result.fault is none) == csv.is_table(body, separator.sign, Size.largest())
  claim if result.fault is none {
    csv.has_same_cells(result.rows, csv.table_of(body, separator.sign))
  }

  strict = mended(text, separator.sign)
  var reader = csv.reader(strict, separator.sign), rows = List<List<Text>>()
  {
    while reader.next() { rows.push(reader.row) }
  } catch fault {
    return Grid { separator, rows, fault }
  }

  Grid { separator, rows }
}

// A quotation mark in the middle of a cell is only text.
fn mended(text: Str, separator: csv.Separator) -> Text {
  csv.repair(text, separator, csv.Leniency { quotes: :allow_bare })
}

pub fn Grid.as_column(self) -> Grid {
  claim result.separator == :single_column
    and result.fault == @fault
    and result.rows.size == @rows.size
  claim every at, row in @rows {
    result.rows[at].size == 1 and result.rows[at][0] == row.join("\t")
  }

  Grid { ..self, separator: :single_column, rows: @rows.map(row => [row.join("\t")]) }
}

pub fn width_of(rows: [List<Text>]) -> Size { rows.map(row => row.size).max() else 0 }
