// Says where a part of a template is in its replies, in a way that lasts however the pile is
// ordered, spaced or grouped.
import crc
import ../rules/template { Template }

// It's a hash of a reply's words. A name has to outlast any change of spacing, so this ignores the
// lines, where the `Key` in mine/flat.stet can't. It's also shorter, since thousands are saved, and
// if two were ever the same, the worst result would be a name in the wrong place.
pub type Mark = u32

// A stretch of one reply, in bytes that aren't spacing. `mark` stands for the reply and the kind of
// part.
pub data Place { mark: Mark, from: Int, to: Int }

// A browser's field drops CRs, so a reply is known by its words alone.
pub fn of_replies(replies: [Text]) -> List<Mark> {
  replies.map(reply => {
    var mark: Mark = 0
    for word in reply.words() { mark = crc.crc32(mark, word) }
    mark
  })
}

// In these, `replies` has the marks of the whole pile.
pub fn of_template(template: Template, replies: [Mark]) -> List<Place> {
  ends = offsets(template, template.paragraphs.size)
  List.filled_by(template.replies.size, row => {
    Place { mark: replies[template.replies[row]], from: 0, to: ends[row] }
  })
}

pub fn of_blank(template: Template, blank: Size, replies: [Mark]) -> List<Place> {
  (paragraph, piece) = template.position_of(blank)
  starts = offsets(template, paragraph, piece: piece)
  var found = List<Place>()
  for row, reply in template.replies {
    value = template.fields.blanks[blank].values[row] else continue
    found.push(Place {
      mark: crc.crc32(replies[reply], " blank"),
      from: starts[row],
      to: starts[row] + printed_size(value),
    })
  }

  found
}

pub fn of_paragraph(template: Template, paragraph: Size, replies: [Mark]) -> List<Place> {
  (starts, ends) = (offsets(template, paragraph), offsets(template, paragraph + 1))
  var found = List<Place>()
  for row, reply in template.replies {
    if not template.paragraphs[paragraph].used_by[row] { continue }
    found.push(Place {
      mark: crc.crc32(replies[reply], " paragraph"),
      from: starts[row],
      to: ends[row],
    })
  }

  found
}

// How much of each matched reply comes before a paragraph, or before one of its pieces.
fn offsets(template: Template, paragraph: Size, piece: Size = 0) -> List<Int> {
  var sizes = List.filled(template.replies.size, 0)
  for at, it in template.paragraphs.first_items(paragraph + 1) {
    for passed in if at < paragraph { it.pieces[..] } else { it.pieces[..piece] } {
      match passed {
        :fixed(text) => {
          size = printed_size(text)
          for row, is_used in it.used_by {
            if is_used { sizes[row] += size }
          }
        }
        :blank(blank) => for row, value in template.fields.blanks[blank].values {
          if value is some(text) { sizes[row] += printed_size(text) }
        }
      }
    }
  }

  sizes
}

// The search writes all spacing as spaces and line breaks.
fn printed_size(text: Str) -> Int { text.bytes.count(byte => byte is not ' ' | '\n') }
