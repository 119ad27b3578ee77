// The rule that an optional paragraph is "no" if it's empty, unless another with its tag isn't.
// Only a bare one can be empty. A search puts such a paragraph in like any other, and it's left out
// here.
import ./pattern { Pattern }
import ./row { Row }

// One of a pattern's paragraphs, with its section and its fields by their numbers.
data Shape { section: Size?, fields: List<Size>, is_bare: Bool }

pub type EmptyParagraphs { shapes: List<Shape>, bare_fields: Set<Size> }

pub fn EmptyParagraphs.of(pattern: Pattern) -> EmptyParagraphs {
  (fields, sections) = (Set.of(pattern.field_tags()), pattern.section_numbers())
  shapes = List.filled_by(pattern.blocks.size, at => Shape {
    section: sections[at],
    fields: pattern.blocks[at].field_tags()
      .map(tag => { fields.position(tag) else panic("every field is listed") }),
    is_bare: pattern.blocks[at].is_bare(),
  })

  bare_fields = Set.of(shapes.filter(shape => shape.is_bare).flat_map(shape => copy shape.fields))
  EmptyParagraphs { shapes, bare_fields }
}

// Returns a fit without its empty paragraphs. A field that's only in those then has no value.
pub fn EmptyParagraphs.left_out_of(self, take row: Row) -> Row {
  var writes = List.filled(row.included.size, false)
  for shape in @shapes {
    section = shape.section else continue
    has_words = shape.fields.any(field => row.values[field]?.is_blank() == false)
    if has_words or not shape.is_bare { writes[section] = true }
  }

  for section, edit is_in in row.included {
    if not writes[section] { is_in = false }
  }

  var is_used = List.filled(row.values.size, false)
  for shape in @shapes {
    if not row.has_paragraph(shape.section) { continue }
    for field in shape.fields { is_used[field] = true }
  }

  for field, edit value in row.values {
    if not is_used[field] { value = none }
  }

  row
}

// Whether a field that has no value counts as having one of these. It does if one of them could
// leave its paragraph empty, since the paragraph would then be left out all the same.
pub fn EmptyParagraphs.excuse_absence(self, field: Size, choices: [Text]) -> Bool {
  @bare_fields.has(field) and choices.has("")
}
