// Blanks can agree by chance, as when the days to wait and the days that are left are the same in
// every reply so far. These are the ones that the lead has said are different things.
import json { Json }
import ../old_saves/old_marks
import ../rules/fields { Blank }
import ../rules/template { Template }
import ./anchors { Anchor, Anchors }
import ./marks { Mark }
import ./pins { Pins }

// `pinned` is only for old_saves/old_marks.stet.
pub data Separations { pins: Pins = Pins {}, pinned: Set<Mark> = Set() }
pub Separations is Json

pub fn Separations.set(edit self, anchor: Anchor, is_apart: Bool) {
  @pins.put(anchor.places, if is_apart { "apart" } else { "" })
  old_marks.drop_separations(edit self, anchor.old_marks)
}

fn Separations.has(self, anchor: Anchor) -> Bool {
  not @pins.labels_at(anchor.places).is_empty() or old_marks.is_separated(self, anchor.old_marks)
}

pub fn Separations.applied_to(self, take template: Template, anchors: Anchors) -> Template {
  // Separating can only change which field a blank is in.
  claim result.paragraphs == template.paragraphs and result.replies == template.replies
  claim result.fields.blanks.size == template.fields.blanks.size
  claim every at, blank in template.fields.blanks {
    Blank { ..result.fields.blanks[at], is_apart: blank.is_apart } == blank
  }

  if self == Separations {} { return template }

  blanks = List.filled_by(template.fields.blanks.size, at => {
    is_apart = @has(anchors.for_blanks(template, [at]))
    Blank { ..template.fields.blanks[at], is_apart }
  })

  Template(template.paragraphs, blanks, template.replies)
}
