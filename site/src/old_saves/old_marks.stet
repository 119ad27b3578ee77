// An earlier version pinned a name or a separation to a mark for each reply, and not to a stretch
// of it. Those are still in the `pinned` of Names and Separations. They count wherever nothing
// newer does, and are dropped when the lead changes that part. None is ever added.
import crc
import ../naming/marks { Mark }
import ../naming/names { Names }
import ../naming/separations { Separations }
import ../rules/template { Template }

pub fn names_at(names: Names, marks: [Mark]) -> List<Text> {
  marks.filter_map(mark => copy names.pinned.get(mark))
}

pub fn drop_names(edit names: Names, marks: [Mark]) {
  for mark in marks { _ = names.pinned.swap_remove(mark) }
}

pub fn is_separated(separations: Separations, marks: [Mark]) -> Bool {
  marks.any(mark => separations.pinned.has(mark))
}

pub fn drop_separations(edit separations: Separations, marks: [Mark]) {
  for mark in marks { _ = separations.pinned.swap_remove(mark) }
}

// The rest of this file works the marks out as that version did, so it can't be changed.
pub fn of_replies(replies: [Text]) -> List<Mark> { replies.map(reply => crc.crc32(0, reply)) }

// In these, `replies` has the old marks of the whole pile.
pub fn of_template(template: Template, replies: [Mark]) -> List<Mark> {
  template.replies.map(reply => replies[reply])
}

pub fn of_blank(template: Template, blank: Size, replies: [Mark]) -> List<Mark> {
  blanks = template.fields.blanks
  var found = List<Mark>()
  for row, reply in template.replies {
    value = blanks[blank].values[row] else continue
    earlier = blanks[..blank].count(other => other.values[row] == value)
    found.push(crc.crc32(replies[reply], "blank {earlier} {value}"))
  }

  found
}

pub fn of_paragraph(template: Template, paragraph: Size, replies: [Mark]) -> List<Mark> {
  var found = List<Mark>()
  for row, reply in template.replies {
    if not template.paragraphs[paragraph].used_by[row] { continue }
    earlier = template.paragraphs[..paragraph].count(other => other.used_by[row])
    found.push(crc.crc32(replies[reply], "paragraph {earlier}"))
  }

  found
}
