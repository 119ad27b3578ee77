// What a name or a separation is pinned to.
import ../old_saves/old_marks
import ../rules/template { Template }
import ./marks { Mark, Place }

// It's where a template, or a part of one, is in its replies. `old_marks` is how an earlier version
// said the same, and only goes to old_saves/old_marks.stet.
pub data Anchor { places: List<Place>, old_marks: List<Mark> }

// Gives the anchors in one pile. It has a mark for each reply, which takes a moment to work out.
pub type Anchors { marks: List<Mark>, old_marks: List<Mark> }

pub fn Anchors.of(replies: [Text]) -> Anchors {
  Anchors { marks: marks.of_replies(replies), old_marks: old_marks.of_replies(replies) }
}

pub fn Anchors.for_template(self, template: Template) -> Anchor {
  Anchor {
    places: marks.of_template(template, @marks),
    old_marks: old_marks.of_template(template, @old_marks),
  }
}

pub fn Anchors.for_blanks(self, template: Template, blanks: [Size]) -> Anchor {
  Anchor {
    places: blanks.flat_map(blank => marks.of_blank(template, blank, @marks)),
    old_marks: blanks.flat_map(blank => old_marks.of_blank(template, blank, @old_marks)),
  }
}

pub fn Anchors.for_paragraph(self, template: Template, paragraph: Size) -> Anchor {
  Anchor {
    places: marks.of_paragraph(template, paragraph, @marks),
    old_marks: old_marks.of_paragraph(template, paragraph, @old_marks),
  }
}
