// Follows a chosen column through an edit of its sheet. Which column it becomes is only tested.
import ./grid { width_of }
import ./sheet { Layout, grid_of, trimmed }

// The choices that are left once a sheet's text has been edited.
pub fn layout_after(layout: Layout, before: Str, after: Str) -> Layout {
  claim result.separator == layout.separator and if layout.column is none { result.column is none }

  var column = layout.column else return layout
  (was, now) = (grid_of(before, layout.separator), grid_of(after, layout.separator))
  if trimmed(was.rows.first_items(1)) is [old_top] and trimmed(now.rows.first_items(1)) is [top] {
    column = follow(column, old_top, top) else return Layout { ..layout, column: none }
  }

  // While a quoted cell is half typed, the rows can't show that a column has gone.
  is_gone = now.fault is none and column >= width_of(now.rows)
  Layout { ..layout, column: if is_gone { none } else { some(column) } }
}

// Where a column is once its heading row has been edited. It's none if it was removed, or if it
// can't be told from another.
fn follow(column: Size, before: [Text], after: [Text]) -> Size? {
  heading = before.get(column) else return column
  is_as_wide = after.size == before.size
  is_another_row = not before.any(other => other != "" and after.has(other))
  if is_another_row or (is_as_wide and after[column] == heading) { return column }

  (was_at, is_at) = (places_of(heading, before), places_of(heading, after))
  if is_at.size == was_at.size { return is_at[was_at.count(at => at < column)] }

  // It was only reworded if the others are still where they were.
  if not is_as_wide { return none }
  for at, other in before {
    if at != column and after[at] != other and after.has(other) { return none }
  }

  column
}

fn places_of(heading: Text, row: [Text]) -> List<Size> {
  var places = List<Size>()
  for at, cell in row {
    if cell == heading { places.push(at) }
  }

  places
}
