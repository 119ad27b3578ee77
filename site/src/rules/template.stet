// A template, the replies that were matched to it, and what it means to fill it in.
import ./fields { Blank, Fields }
import ./spacing { is_same_apart_from_spacing, normal_form }

// A blank has its place in the template's `fields.blanks`.
pub type Piece = fixed(Text) | blank(Size)

// `used_by` says, for each matched reply, whether it has this paragraph. One that has a `section`
// is optional even if they all do. That's the first of the paragraphs that go in or stay out with
// it.
pub data Paragraph { pieces: List<Piece>, used_by: List<Bool>, section: Size? = none }

pub fn Paragraph.uses(self) -> Int { @used_by.count(is_used => is_used) }

pub fn Paragraph.is_optional(self) -> Bool { @section is not none or @used_by.has(false) }

// Returns the paragraph with `stand_in` for each blank.
pub fn Paragraph.fixed_text(self, stand_in: Str) -> Text {
  @pieces.map(piece => Text(if piece is :fixed(text) { text[..] } else { stand_in })).join("")
}

// `replies` are places in the pile, and a *row* is a place in `replies`.
pub type Template {
  pub readonly paragraphs: List<Paragraph>,
  pub readonly fields: Fields,
  pub readonly replies: List<Size>,
}
  claim is_well_formed(@paragraphs, @fields.blanks, @replies.size)

pub fn Template.new(
  take paragraphs: List<Paragraph>,
  blanks: [Blank],
  take replies: List<Size>,
) -> Template {
  proved require is_well_formed(paragraphs, blanks, replies.size)
  claim result.paragraphs == paragraphs and result.fields.blanks == blanks
  claim result.replies == replies

  Template { paragraphs, fields: Fields.of(blanks), replies }
}

pub fn Template.with_fields(
  take paragraphs: List<Paragraph>,
  blanks: [Blank],
  field_of: [Size],
  take replies: List<Size>,
) -> Template {
  proved require is_well_formed(paragraphs, blanks, replies.size)
  claim result.paragraphs == paragraphs and result.fields.blanks == blanks
  claim result.fields.field_of == field_of and result.replies == replies

  Template { paragraphs, fields: Fields.given(blanks, field_of), replies }
}

// Returns the template without some of its replies, and with its text and fields as they were.
pub fn Template.without(self, taken: Set<Size>) -> Template {
  claim every reply: Size {
    result.replies.has(reply) == (@replies.has(reply) and not taken.has(reply))
  }

  claim result.fields.field_of == @fields.field_of
  claim result.paragraphs.size == @paragraphs.size
  claim every at, paragraph in @paragraphs {
    result.paragraphs[at].pieces == paragraph.pieces
      and result.paragraphs[at].is_optional() == paragraph.is_optional()
  }

  rows = List.filled_by(@replies.size, row => Size(row)).filter(row => not taken.has(@replies[row]))
  paragraphs = List.filled_by(@paragraphs.size, at => Paragraph {
    pieces: @paragraphs[at].pieces,
    used_by: rows.map(row => @paragraphs[at].used_by[row]),
    section: if @paragraphs[at].is_optional() { @section_of(at) } else { none },
  })

  blanks =
    @fields.blanks.map(blank => Blank { ..blank, values: rows.map(row => blank.values[row]) })
  Template.with_fields(paragraphs, blanks, @fields.field_of, rows.map(row => @replies[row]))
}

// Returns the paragraph whose name an optional one goes by, which is usually itself.
pub fn Template.section_of(self, paragraph: Size) -> Size {
  @paragraphs[paragraph].section else paragraph
}

// Each paragraph has a cell for each row, and the blanks are just those in the paragraphs.
pub spec fn is_well_formed(paragraphs: [Paragraph], blanks: [Blank], rows: Int) -> Bool {
  paragraphs.all(paragraph => paragraph.used_by.size == rows and blanks_fit(paragraph, blanks))
    and every at in 0..blanks.size { paragraphs.any(it => it.pieces.has(:blank(at))) }
}

// A paragraph's blanks exist, and have values in just the replies that have the paragraph.
pub spec fn blanks_fit(paragraph: Paragraph, blanks: [Blank]) -> Bool {
  every piece in paragraph.pieces {
    if piece is :blank(at) {
      at < blanks.size and is_filled_in(blanks[at].values, paragraph.used_by)
    }
  }
}

// The rows that have a value are just those that `used_by` picks.
pub spec fn is_filled_in(values: [Text?], used_by: [Bool]) -> Bool {
  values.size == used_by.size
    and every row in 0..values.size { (values[row] is not none) == used_by[row] }
}

// Returns a blank's paragraph, and its place among that one's pieces.
pub fn Template.position_of(self, blank: Size) -> (Size, Size) {
  for at, paragraph in @paragraphs {
    if paragraph.pieces.find(:blank(blank)) is some(piece) { return (at, piece) }
  }

  panic("a blank is in a paragraph")
}

// What's needed to write one reply: a value for each field, and whether each paragraph goes in.
pub data Entry { values: List<Text>, included: List<Bool> }

// Returns the entry that was recovered from a matched reply. A field that's only in paragraphs that
// the reply lacks is left empty.
pub fn Template.entry(self, row: Size) -> Entry {
  require row < @replies.size
  claim result.included == @paragraphs.map(paragraph => paragraph.used_by[row])
  claim result.values == @fields.values.map(values => values[row] else "")

  Entry {
    values: @fields.values.map(values => values[row] else ""),
    included: @paragraphs.map(paragraph => paragraph.used_by[row]),
  }
}

pub fn Template.piece_text(self, piece: Piece, entry: Entry) -> Text {
  claim result.bytes == @piece_with(piece, entry.values)

  match piece {
    :fixed(text) => text
    :blank(at) => {
      field = @fields.field_of.get(at) else return ""
      value = entry.values.get(field) else ""
      is_spaced = @fields.blanks.get(at)?.brings_space == true and not value.is_empty()
      if is_spaced { " {value}" } else { value }
    }
  }
}

// Writes a reply, with a blank line after each paragraph.
pub fn Template.fill(self, entry: Entry) -> Text {
  claim result.bytes == @filled_with(entry)

  var text = ""
  for at, paragraph in @paragraphs {
    if entry.included.get(at) != true { continue }
    for piece in paragraph.pieces { text.add(@piece_text(piece, entry)) }
    text.add("\n\n")
  }

  text
}

// What filling means: the paragraphs that are included, in order, and nothing else.
pub spec fn Template.filled_with(self, entry: Entry) -> [u8] {
  range_list(0, @paragraphs.size).flat_map(at => {
    if entry.included.get(at) != true { return [] }
    @paragraphs[at].pieces.flat_map(piece => @piece_with(piece, entry.values)) + "\n\n".bytes
  })
}

// Fixed text is kept as it is, and a blank gets its field's value.
pub spec fn Template.piece_with(self, piece: Piece, values: [Text]) -> [u8] {
  match piece {
    :fixed(text) => text.bytes
    :blank(at) => if at < @fields.blanks.size and @fields.field_of[at] < values.size {
      spelled(@fields.blanks[at], values[@fields.field_of[at]])
    } else {
      []
    }
  }
}

pub spec fn spelled(blank: Blank, value: Str) -> [u8] {
  if blank.brings_space and value != "" { " ".bytes + value.bytes } else { value.bytes }
}

// A matched reply as it was lined up, with each blank's own value. This knows nothing of fields.
pub spec fn Template.lined_up(self, row: Size) -> [u8] {
  range_list(0, @paragraphs.size).flat_map(at => {
    if @paragraphs[at].used_by.get(row) != true { return [] }
    @paragraphs[at].pieces.flat_map(piece => own_text(piece, @fields.blanks, row)) + "\n\n".bytes
  })
}

// Whether a matched reply has the paragraph that a blank is in.
pub spec fn Template.has_blank(self, row: Size, blank: Size) -> Bool {
  @paragraphs.any(
    paragraph => paragraph.used_by.get(row) == true and paragraph.pieces.has(:blank(blank))
  )
}

pub spec fn own_text(piece: Piece, blanks: [Blank], row: Size) -> [u8] {
  match piece {
    :fixed(text) => text.bytes
    :blank(at) => if blanks.get(at) is some(blank) and blank.values.get(row) is some(some(value)) {
      spelled(blank, value)
    } else {
      []
    }
  }
}

// Whether filling in a matched reply's values gives that reply.
pub fn Template.reproduces(self, row: Size, reply: Str) -> Bool {
  require row < @replies.size
  claim result == (normal_form(@rebuilt(row).char_list()) == normal_form(reply.char_list()))

  is_same_apart_from_spacing(@rebuilt(row), reply)
}

// Joining blanks into fields never puts another blank's value into a reply.
pub fn Template.rebuilt(self, row: Size) -> Text {
  require row < @replies.size
  claim result.bytes == @lined_up(row)

  @fill(@entry(row))
}
