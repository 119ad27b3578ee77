// Cuts the versions of one paragraph into columns, each of which is fixed text or a blank.
import ./alignment { Alignment }
import ./blanks
import ./letters { Gap, Token }

// Each version's tokens in one column. Read across the columns, they're the whole version.
pub type Column = List<[Token]>

// A blank has a value for each version.
pub type Segment = fixed(Text) | blank(values: List<Text>, brings_space: Bool)

pub fn segments_of(versions: [List<Token>]) -> List<Segment> {
  spell(blanks.recut(columns_of(versions), versions))
}

// A paragraph that's written afresh each time is one blank, whatever words its versions share.
pub fn as_one_blank(versions: [List<Token>]) -> List<Segment> {
  spell([versions.map(it => it[..])])
}

// Each token that all the versions have is a column, and so is whatever lies between two of those.
fn columns_of(versions: [List<Token>]) -> List<Column> {
  alignment = Alignment.of(versions)
  var columns = List<Column>(), done = List<Size>.filled(versions.size, 0)
  for at in 0..alignment.typical.size {
    places = alignment.places.filter_map(it => it[at])
    if places.size < versions.size { continue }

    columns.push(List.filled_by(versions.size, row => versions[row][done[row]..places[row]]))
    columns.push(List.filled_by(versions.size, row => versions[row][places[row]..places[row] + 1]))
    done = places.map(place => place + 1)
  }

  columns.push(List.filled_by(versions.size, row => versions[row][done[row]..]))
  columns.filter(column => column.any(cell => not cell.is_empty()))
}

// The spacing before a column is fixed text if every version has some there. Otherwise it comes and
// goes with the values, as in "Thanks again." and "Thanks."
fn spell(columns: [Column]) -> List<Segment> {
  var segments = List<Segment>(), ends_in_space = List.filled(columns.first()?.size else 0, false)
  for at, column in columns {
    is_spaced = every_version_is_spaced(columns[at..])
    if is_spaced {
      if at > 0 { add_fixed(edit segments, usual_gap(column).text) }
      ends_in_space.fill(true)
    }

    brings_space = not is_spaced and column.all(cell => cell.first()?.gap != Gap.joined)
    var values = List<Text>()
    for row, cell in column {
      text = text_of(cell)
      values.push(if brings_space or ends_in_space[row] { text.trim_start() } else { text })
      if not cell.is_empty() { ends_in_space[row] = false }
    }

    if values.all(value => value == values[0]) {
      add_fixed(edit segments, values[0])
    } else {
      segments.push(:blank(values, brings_space))
    }
  }

  segments
}

// The end of the paragraph counts as spacing.
fn every_version_is_spaced(columns: [Column]) -> Bool {
  for row in 0..columns[0].size {
    next = columns.first_where(column => not column[row].is_empty()) else continue
    if next[row][0].gap == :joined { return false }
  }

  true
}

fn usual_gap(column: Column) -> Gap {
  gaps = column.filter_map(cell => cell.first()?.gap)
  if 2 * gaps.count(gap => gap == :line_break) > gaps.size { :line_break } else { :space }
}

// A line break in a value is only where that agent's text happened to wrap.
pub fn text_of(cell: [Token]) -> Text {
  cell.map(token => if token.gap == :joined { token.text } else { " {token.text}" }).join("")
}

fn add_fixed(edit segments: List<Segment>, text: Str) {
  if edit segments.last() is some(:fixed(before)) {
    before.add(text)
  } else {
    segments.push(:fixed(text))
  }
}
