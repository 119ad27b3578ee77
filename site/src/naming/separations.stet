// Blanks can agree by chance, as when the days to wait and the days that are left are the same in
// every reply so far. These are the ones that the lead has said are different things.
import json { Json }
import ../rules/fields { Blank }
import ../rules/template { Template }
import ./marks { Mark }

pub data Separations { pinned: Set<Mark> = Set() }
pub Separations is Json

pub fn Separations.set(edit self, places: [Mark], is_apart: Bool) {
  for mark in places {
    if is_apart { @pinned.add(mark) } else { _ = @pinned.swap_remove(mark) }
  }
}

// `replies` has the marks of the whole pile.
pub fn Separations.applied_to(self, take template: Template, replies: [Mark]) -> Template {
  // Separating can only change which field a blank is in.
  claim result.paragraphs == template.paragraphs and result.replies == template.replies
  claim result.fields.blanks.size == template.fields.blanks.size
  claim every at, blank in template.fields.blanks {
    Blank { ..result.fields.blanks[at], is_apart: blank.is_apart } == blank
  }

  if @pinned.size == 0 { return template }

  blanks = List.filled_by(template.fields.blanks.size, at => {
    is_apart = marks.of_blank(template, at, replies).any(mark => @pinned.has(mark))
    Blank { ..template.fields.blanks[at], is_apart }
  })

  Template(template.paragraphs, blanks, template.replies)
}
