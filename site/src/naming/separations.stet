// Blanks can agree by chance, as when the days to wait and the days that are left are the same in
// every reply so far. These are the ones that the lead has said are different things.
import json { Json }
import ../rules/fields { Blank }
import ../rules/template { Template }
import ./marks { Mark, Place, ReplyMark }
import ./pins { Pins }

// `pinned` has the ones that earlier versions saved, by their old marks.
pub data Separations { pins: Pins = Pins {}, pinned: Set<Mark> = Set() }
pub Separations is Json

pub fn Separations.set(edit self, places: [Place], is_apart: Bool) {
  @pins.put(places, if is_apart { "apart" } else { "" })
  for place in places { _ = @pinned.swap_remove(place.old_mark) }
}

fn Separations.has_any(self, places: [Place]) -> Bool {
  not @pins.labels_at(places).is_empty() or places.any(place => @pinned.has(place.old_mark))
}

// `replies` has the marks of the whole pile.
pub fn Separations.applied_to(self, take template: Template, replies: [ReplyMark]) -> Template {
  // Separating can only change which field a blank is in.
  claim result.paragraphs == template.paragraphs and result.replies == template.replies
  claim result.fields.blanks.size == template.fields.blanks.size
  claim every at, blank in template.fields.blanks {
    Blank { ..result.fields.blanks[at], is_apart: blank.is_apart } == blank
  }

  if self == Separations {} { return template }

  blanks = List.filled_by(template.fields.blanks.size, at => {
    is_apart = @has_any(marks.of_blank(template, at, replies))
    Blank { ..template.fields.blanks[at], is_apart }
  })

  Template(template.paragraphs, blanks, template.replies)
}
