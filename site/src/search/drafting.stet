// Writes the template for a group whose paragraphs have been matched.
import ../rules/fields { Blank }
import ../rules/template { Paragraph, Piece, Template, blanks_fit, is_filled_in }
import ./columns
import ./outline { Letter, Slot }

// `group` has the letters of `replies`, and `slots` are in order.
pub fn draft(replies: [Size], group: [Letter], slots: [Slot]) -> Template {
  claim result.replies == replies

  var blanks = List<Blank>(), paragraphs = List<Paragraph>()
  for slot in slots {
    versions = slot.versions(group)
    segments = if slot.kind is :own_words(_) {
      columns.as_one_blank(versions)
    } else {
      columns.segments_of(versions)
    }

    used_by = List.filled_by(replies.size, row => slot.places[row] is not none)

    var pieces = List<Piece>()
    for segment in segments {
      match segment {
        :fixed(text) => pieces.push(:fixed(text))
        :blank(values, brings_space) => {
          pieces.push(:blank(blanks.size))
          blanks.push(Blank { values: spread(values, used_by), brings_space })
        }
      }
    }

    paragraphs.push(Paragraph { pieces, used_by })
  }

  Template(paragraphs, blanks, replies)
}

// Deals the values out to the replies that have the paragraph.
fn spread(values: [Text], used_by: [Bool]) -> List<Text?> {
  claim is_filled_in(result, used_by)

  var dealt = List<Text?>(), next = 0
  for is_used in used_by {
    dealt.push(if is_used { values[next] } else { none })
    if is_used { next += 1 }
  }

  dealt
}

// The percentage of its replies' text that a template has as fixed text, and not in blanks.
pub fn fixed_share(template: Template) -> Int {
  fixed = template.paragraphs.sum(paragraph => paragraph.uses() * paragraph.pieces.sum(fixed_size))

  typed = template.fields.blanks.sum(blank => blank.values.sum(value => value?.size else 0))
  100 * fixed / max(1, fixed + typed)
}

fn fixed_size(piece: Piece) -> Int {
  if piece is :fixed(text) { text.size } else { 0 }
}
