// Tells a sheet's columns apart by their headings.
import unicode

// No two columns get the same label. A heading that could pass for a numbered one is numbered too.
pub fn labels(headings: [Text]) -> List<Text> {
  shown = headings.map(heading => unicode.words(heading).map(word => Text(word)).join(" "))
  var uses = Map<Text, Int>()
  for heading in shown { uses.get_or_insert(heading, 0) += 1 }

  List.filled_by(shown.size, at => {
    heading = shown[at]
    if heading.is_empty() { return "No heading (column {at + 1})" }
    is_clear = uses[heading] == 1 and not heading.contains("(column ")
    if is_clear { heading } else { "{heading} (column {at + 1})" }
  })
}
