// Tells a sheet's columns apart by their headings.
import unicode

// No two columns get the same label. A heading that could pass for a numbered one is numbered too.
pub fn labels(headings: [Text]) -> List<Text> {
  shown = headings.map(heading => unicode.words(heading).map(word => Text(word)).join(" "))
  var uses = Map<Text, Int>()
  for heading in shown { uses.get_or_insert(heading, 0) += 1 }

  List.filled_by(shown.size, at => {
    heading = shown[at]
    if heading.is_empty() { return "No heading (column {at + 1})" }
    is_clear = uses[heading] == 1 and not heading.contains("(column ")
    if is_clear { heading } else { "{heading} (column {at + 1})" }
  })
}

// Where a column is once its heading row has been edited. It's none if it was removed, or if it
// can't be told from another.
pub fn follow(column: Size, before: [Text], after: [Text]) -> Size? {
  heading = before.get(column) else return column
  is_as_wide = after.size == before.size
  is_another_row = not before.any(other => other != "" and after.has(other))
  if is_another_row or (is_as_wide and after[column] == heading) { return column }

  (was_at, is_at) = (places_of(heading, before), places_of(heading, after))
  if is_at.size == was_at.size { return is_at[was_at.count(at => at < column)] }

  // It was only reworded if the others are still where they were.
  if not is_as_wide { return none }
  for at, other in before {
    if at != column and after[at] != other and after.has(other) { return none }
  }

  column
}

fn places_of(heading: Text, row: [Text]) -> List<Size> {
  var places = List<Size>()
  for at, cell in row {
    if cell == heading { places.push(at) }
  }

  places
}
