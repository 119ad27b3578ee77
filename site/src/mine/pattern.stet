// The wording of a template that the lead has written, apart from any replies.
import ../rules/fields { Blank }
import ../rules/spacing { is_spacing }
import ../rules/template { Paragraph, Piece, Template }
import ./row { Row }

// A field that `brings_space` has one before its value, unless that's empty.
pub type Bit = fixed(Text) | field(tag: Text, brings_space: Bool)

// One paragraph. If it's optional, `section` is its tag.
pub data Block { bits: List<Bit>, section: Text? = none }

// Whether it's optional and has no fixed text, so that only its values show that it's there.
pub fn Block.is_bare(self) -> Bool {
  @section is not none
    and @bits.all(bit => if bit is :fixed(text) { text.chars.all(is_spacing) } else { true })
}

pub fn Block.field_tags(self) -> List<Text> {
  @bits.filter_map(bit => if bit is :field(tag, _) { some(copy tag) } else { none })
}

pub data Pattern { blocks: List<Block> }

// These list each tag once, from the top.
pub fn Pattern.field_tags(self) -> List<Text> {
  var tags = Set<Text>()
  for block in @blocks {
    for bit in block.bits {
      if bit is :field(tag, _) { tags.add(tag) }
    }
  }

  tags.keys()
}

pub fn Pattern.section_tags(self) -> List<Text> {
  Set.of(@blocks.filter_map(block => copy block.section)).keys()
}

// Returns each paragraph's place in `section_tags`, if it's optional.
pub fn Pattern.section_numbers(self) -> List<Size?> {
  sections = Set.of(@section_tags())
  @blocks.map(block => sections.position(try block.section))
}

pub fn Pattern.tags(self) -> List<Text> { @field_tags() + @section_tags() }

pub fn Pattern.retag(edit self, from: Str, to: Str) {
  for edit block in @blocks {
    if block.section == from { block.section = to }
    for edit bit in block.bits {
      if edit bit is :field(tag, _) and tag == from { tag = to }
    }
  }
}

// Gives each of a field's blanks but the first a tag of its own, and returns those.
pub fn Pattern.separate(edit self, field: Str) -> List<Text> {
  taken = Set.of(@tags())
  var added = List<Text>(), number = 1
  for edit block in @blocks {
    for edit bit in block.bits {
      if edit bit is :field(tag, _) and tag == field {
        if number > 1 {
          while taken.has("{field}_{number}") { number += 1 }
          tag = "{field}_{number}"
          added.push(tag)
        }

        number += 1
      }
    }
  }

  added
}

// Returns the template that has these replies, given the row that each fits with.
pub fn Pattern.template(self, replies: [Size], rows: [Row]) -> Template {
  require rows.size == replies.size
  claim result.replies == replies

  // It has this wording, and each blank is in its own tag's field.
  claim result.paragraphs.size == @blocks.size
  claim every at, block in @blocks {
    says_same(
      result.paragraphs[at],
      block,
      result.fields.blanks,
      result.fields.field_of,
      @field_tags(),
    )
  }

  (tags, sections) = (@field_tags(), @section_numbers())
  var paragraphs = List<Paragraph>(), blanks = List<Blank>(), field_of = List<Size>()
  for at, block in @blocks {
    invariant paragraphs.size == at and field_of.size == blanks.size

    used_by = rows.map(row => row.has_paragraph(sections[at]))
    var pieces = List<Piece>()
    for place, bit in block.bits {
      invariant pieces.size == place and field_of.size == blanks.size
      invariant every done, paragraph in paragraphs {
        says_same(paragraph, @blocks[done], blanks, field_of, tags)
      }

      invariant every done, piece in pieces {
        stands_for(piece, block.bits[done], blanks, field_of, tags)
      }

      match bit {
        :fixed(text) => pieces.push(:fixed(text))
        :field(tag, brings_space) => {
          field = tags.find(tag) else panic("every field is listed")
          values = List.filled_by(rows.size, row => {
            if not used_by[row] { return none }
            some(rows[row].value(field) else panic("a paragraph that's in has its values"))
          })

          pieces.push(:blank(blanks.size))
          blanks.push(Blank { values, brings_space })
          field_of.push(field)
        }
      }
    }

    paragraphs.push(Paragraph { pieces, used_by, section: @section_of(block) })
  }

  Template.with_fields(paragraphs, blanks, field_of, replies)
}

spec fn says_same(
  paragraph: Paragraph,
  block: Block,
  blanks: [Blank],
  field_of: [Size],
  tags: [Text],
) -> Bool {
  (paragraph.section is none) == (block.section is none)
    and paragraph.pieces.size == block.bits.size
    and every at, bit in block.bits {
      stands_for(paragraph.pieces[at], bit, blanks, field_of, tags)
    }
}

spec fn stands_for(
  piece: Piece,
  bit: Bit,
  blanks: [Blank],
  field_of: [Size],
  tags: [Text],
) -> Bool {
  match bit {
    :fixed(text) => piece == :fixed(text)
    :field(tag, brings_space) => piece is :blank(at)
      and at < min(blanks.size, field_of.size)
      and blanks[at].brings_space == brings_space
      and tags.find(tag) == field_of[at]
  }
}

fn Pattern.section_of(self, block: Block) -> Size? {
  if block.section is none { return none }
  Size(@blocks.find_where(other => other.section == block.section) else panic("it's one of these"))
}
