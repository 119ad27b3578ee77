// A template, the replies that were matched to it, and what it means to fill it in.
import unicode
import ./fields { Fields }

// A blank has its place in the template's `fields.blanks`.
pub type Piece = fixed(Text) | blank(Size)

// `used_by` says, for each matched reply, whether it has this paragraph.
pub data Paragraph { pieces: List<Piece>, used_by: List<Bool> }

pub fn Paragraph.uses(self) -> Int { @used_by.count(is_used => is_used) }

pub fn Paragraph.is_optional(self) -> Bool { @used_by.has(false) }

// Returns the paragraph with `stand_in` for each blank.
pub fn Paragraph.fixed_text(self, stand_in: Str) -> Text {
  @pieces.map(piece => Text(if piece is :fixed(text) { text[..] } else { stand_in })).join("")
}

// `replies` are places in the pile, and a *row* is a place in `replies`.
pub data Template { paragraphs: List<Paragraph>, fields: Fields, replies: List<Size> }

// What's needed to write one reply: a value for each field, and whether each paragraph goes in.
pub data Entry { values: List<Text>, included: List<Bool> }

// Returns the entry that was recovered from a matched reply.
pub fn Template.entry(self, row: Int) -> Entry {
  Entry {
    values: @fields.values.map(values => value_in(values, row)),
    included: @paragraphs.map(paragraph => paragraph.used_by.get(row) == true),
  }
}

// A field that's only in paragraphs that the reply lacks is left empty.
fn value_in(values: [Text?], row: Int) -> Text {
  if values.get(row) is some(some(value)) { value } else { "" }
}

pub fn Template.piece_text(self, piece: Piece, entry: Entry) -> Text {
  match piece {
    :fixed(text) => text
    :blank(at) => {
      field = @fields.field_of.get(at) else return ""
      value = entry.values.get(field) else ""
      is_spaced = @fields.blanks.get(at)?.brings_space == true and not value.is_empty()
      if is_spaced { " {value}" } else { value }
    }
  }
}

// Writes a reply, with a blank line after each paragraph.
pub fn Template.fill(self, entry: Entry) -> Text {
  var text = ""
  for at, paragraph in @paragraphs {
    if entry.included.get(at) != true { continue }
    for piece in paragraph.pieces { text.add(@piece_text(piece, entry)) }
    text.add("\n\n")
  }

  text
}

// Normalizing spacing makes each run of spaces, tabs and line breaks one space, and drops those at
// the ends. So two texts are the same apart from that if they split into the same words.
pub fn is_same_apart_from_spacing(a: Str, b: Str) -> Bool { unicode.words(a) == unicode.words(b) }

// Whether filling in a matched reply's values gives that reply.
pub fn Template.reproduces(self, row: Int, reply: Str) -> Bool {
  is_same_apart_from_spacing(@fill(@entry(row)), reply)
}
