// Recuts a paragraph's columns so that each blank holds one thing. Lining up alone would give one
// blank for "Hi Ann" and "Hello Bo", and two for "Thanks for writing" and "Thank you for your
// note".
import ./columns { Column, text_of }
import ./letters { Token }

// How many fixed tokens may lie inside a phrase that's swapped for another.
const longest_bridge = 3

// A blank with more ways to start or end than this has no stock words round it.
const most_stock_phrases = 5

// `columns` are those of `versions`.
pub fn recut(columns: [Column], versions: [List<Token>]) -> List<Column> {
  with_phrases_joined(columns, versions).flat_map(column => split_round_detail(column))
}

fn texts_of(column: Column) -> List<Text> { column.map(cell => Text(text_of(cell).trim_start())) }

fn varies(column: Column) -> Bool { Set.of(texts_of(column)).size > 1 }

fn has_detail(cell: [Token]) -> Bool { cell.any(token => token.is_detail) }

fn is_mostly_details(column: Column) -> Bool { 2 * column.count(has_detail) >= column.size }

fn with_phrases_joined(columns: [Column], versions: [List<Token>]) -> List<Column> {
  var joined = List<Column>(), last_blank: Size? = none
  for column in columns {
    if not varies(column) {
      joined.push(column)
    } else if last_blank is some(start)
        and is_one_phrase(joined[start], joined[start + 1..], column) {
      joined.push(column)
      phrase = spanning(joined, start, versions)
      joined.truncate(start)
      joined.push(phrase)
    } else {
      last_blank = joined.size
      joined.push(column)
    }
  }

  joined
}

// Two blanks of ordinary words are one phrase if they're close, and always change together.
fn is_one_phrase(first: Column, bridge: [Column], second: Column) -> Bool {
  if bridge.size > longest_bridge or bridge.any(column => not column[0][0].is_word()) {
    return false
  }

  if is_mostly_details(first) or is_mostly_details(second) { return false }

  (firsts, seconds) = (texts_of(first), texts_of(second))
  pairs = Set.of(List.filled_by(firsts.size, row => (firsts[row], seconds[row]))).size
  if pairs != Set.of(firsts).size or pairs != Set.of(seconds).size { return false }

  // Values that never repeat change together whatever they are, so those have to read like prose.
  is_prose = first.sum(cell => cell.size) + second.sum(cell => cell.size) >= 6 * first.size
  2 * pairs <= first.size or is_prose
}

// Returns one column in place of all those from `start` on.
fn spanning(columns: [Column], start: Size, versions: [List<Token>]) -> Column {
  List.filled_by(versions.size, row => {
    from = columns[..start].sum(column => column[row].size)
    versions[row][from..columns.sum(column => column[row].size)]
  })
}

// Takes stock words off each side of a name or a code, as columns of their own.
fn split_round_detail(column: Column) -> List<Column> {
  if not is_mostly_details(column) { return [column] }

  heads = stock_phrases(column.filter_map(cell => cell[..try cell.find_where(it => it.is_detail)]))
  tails = stock_phrases(
    column.filter_map(cell => cell[(try cell.find_last_where(it => it.is_detail)) + 1..])
  )

  var before = Column(), middle = Column(), after = Column()
  for cell in column {
    start = longest_fit(cell.size, size => heads.has(key_of(cell[..size])))
    end = cell.size
      - longest_fit(cell.size - start, size => tails.has(key_of(cell[cell.size - size..])))
    before.push(cell[..start])
    middle.push(cell[start..end])
    after.push(cell[end..])
  }

  [before, middle, after].filter(part => part.any(cell => not cell.is_empty()))
}

fn key_of(tokens: [Token]) -> Text { tokens.map(token => token.text).join(" ") }

// Returns the different phrases, or none at all unless they're few and most cells have one.
fn stock_phrases(phrases: [[Token]]) -> Set<Text> {
  different = Set.of(phrases.map(key_of))
  is_usual = 2 * phrases.count(phrase => not phrase.is_empty()) >= phrases.size
  if is_usual and different.size <= most_stock_phrases { different } else { Set() }
}

// Returns the most tokens that fit, of those that are `available`.
fn longest_fit(available: Size, fits: fn(Size) -> Bool) -> Size {
  for size in reverse 1..=available {
    if fits(size) { return size }
  }

  0
}
