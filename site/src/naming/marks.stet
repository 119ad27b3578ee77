// A mark stands for a reply, or for a place in one, however the pile is ordered or grouped.
import crc
import ../rules/template { Template }

// It's a hash. If two were ever the same, the worst result would be a name in the wrong place.
pub type Mark = u32

pub fn of_replies(replies: [Text]) -> List<Mark> { replies.map(reply => crc.crc32(0, reply)) }

// In these, `replies` has the marks of the whole pile.
pub fn of_template(template: Template, replies: [Mark]) -> List<Mark> {
  template.replies.map(reply => replies[reply])
}

// A blank is known in a reply by its value, and by how many earlier blanks have that value too.
pub fn of_blank(template: Template, blank: Size, replies: [Mark]) -> List<Mark> {
  blanks = template.fields.blanks
  var found = List<Mark>()
  for row, reply in template.replies {
    value = blanks[blank].values[row] else continue
    earlier = blanks[..blank].count(other => other.values[row] == value)
    found.push(crc.crc32(replies[reply], "blank {earlier} {value}"))
  }

  found
}

pub fn of_paragraph(template: Template, paragraph: Size, replies: [Mark]) -> List<Mark> {
  var found = List<Mark>()
  for row, reply in template.replies {
    if not template.paragraphs[paragraph].used_by[row] { continue }
    earlier = template.paragraphs[..paragraph].count(other => other.used_by[row])
    found.push(crc.crc32(replies[reply], "paragraph {earlier}"))
  }

  found
}
