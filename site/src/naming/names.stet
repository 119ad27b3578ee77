// Keeps the names that the lead has given. Templates are found afresh whenever a slider moves, so
// a name can't be kept on one. It's pinned to the replies instead, and goes wherever they go.
import json { Json }
import unicode
import ../old_saves/old_marks
import ../rules/distinct { DistinctNames, Wish }
import ../rules/fields
import ../rules/sorting { Sorting }
import ../rules/template { Template }
import ./anchors { Anchor, Anchors }
import ./lineage { Lineage, Origin }
import ./marks { Mark }
import ./pins { Pins }
import ./suggestions

// `pinned` is only for old_saves/old_marks.stet.
pub data Names { pins: Pins = Pins {}, pinned: Map<Mark, Text> = Map() }
pub Names is Json

// An empty name brings back the suggested one.
pub fn Names.pin(edit self, anchor: Anchor, name: Str) {
  @pins.put(anchor.places, name)
  old_marks.drop_names(edit self, anchor.old_marks)
}

// Where replies with different names have come together, the commonest name wins.
fn Names.at(self, anchor: Anchor) -> Wish? {
  var given = @pins.labels_at(anchor.places)
  if given.is_empty() { given = old_marks.names_at(self, anchor.old_marks) }

  var votes = Map<Text, Int>()
  for name in given { votes.get_or_insert(name, 0) += 1 }
  votes.map((name, count) => Wish { name, votes: count }).max_by(wish => wish.votes)
}

// Something in a template that has a name. Paragraphs count from the template's first, though only
// optional ones are named.
pub type Part = field(Size) | paragraph(Size)

// `tags` has a name for each of `parts`, which are the fields and then the optional paragraphs.
pub type Named {
  pub readonly template: Template,
  pub readonly origin: Origin,
  pub readonly title: Text,
  pub readonly parts: List<Part>,
  pub readonly tags: DistinctNames,
}
  claim @tags.all.size == @parts.size
  claim every part: Part { @parts.has(part) == needs_name(@template, part) }

pub spec fn needs_name(template: Template, part: Part) -> Bool {
  match part {
    :field(field) => field < template.fields.values.size
    :paragraph(at) => at < template.paragraphs.size
      and template.paragraphs[at].is_optional()
      and template.section_of(at) == at
  }
}

// It's none unless the lead wrote this template.
pub fn Named.own_id(self) -> Int? {
  if @origin is :own(label, _) { label.id } else { none }
}

// Returns the template whose replies a found one's names and separations are pinned to.
pub fn Named.whole(self) -> read Template { whole_of(@template, @origin) }

fn whole_of(template: Template, origin: Origin) -> read Template {
  if origin is :trimmed(whole) { whole } else { template }
}

pub fn Named.tag(self, part: Part) -> Text {
  // It's the name over that part's column, and no other part has it.
  claim @tags.all.has(result)
  claim every at, tag in @tags.all {
    if tag == result { @parts[at] == part }
  }

  @tags.all[@parts.find(part) else panic("only fields and optional paragraphs have names")]
}

// Returns the part that decides whether an optional paragraph goes in.
pub fn Named.section(self, paragraph: Size) -> Part { :paragraph(@template.section_of(paragraph)) }

// Returns a matched reply's line in the table of values, with a cell for each of `parts`. An
// optional paragraph's is "yes", or else `left_out`.
pub fn Named.cells(self, row: Size, left_out: Str) -> List<Text> {
  require row < @template.replies.size
  claim result.size == @parts.size
  claim every column, part in @parts {
    match part {
      :field(field) => result[column] == (@template.fields.values[field][row] else "")
      :paragraph(at) => result[column]
        == if @template.paragraphs[at].used_by[row] { "yes" } else { left_out }
    }
  }

  entry = @template.entry(row)
  @parts.map(part => match part {
    :field(field) => entry.values[field]
    :paragraph(at) => if entry.included[at] { "yes" } else { left_out }
  })
}

pub fn Names.applied_to(self, sorting: Sorting, lineage: Lineage) -> List<Named> {
  // The page shows and exports these, so they have to be the templates that were checked.
  claim result.map(named => named.template) == sorting.templates

  anchors = Anchors.of(sorting.replies)
  titles = DistinctNames.of(@wanted_titles(sorting.templates, lineage, anchors), " ")

  List.filled_by(sorting.templates.size, at => {
    template = sorting.templates[at]
    (origin, parts) = (lineage.origins[at], parts_of(template))
    tags = if origin is :own(label, _) {
      DistinctNames.of(List.filled_by(parts.size, part => Wish { name: label.tags[part] }), "_")
    } else {
      @tags_for(whole_of(template, origin), parts, anchors)
    }

    Named { template, origin, title: titles.all[at], parts, tags }
  })
}

// The lead's own templates outvote any other, and don't change what's suggested for those.
fn Names.wanted_titles(
  self,
  templates: [Template],
  lineage: Lineage,
  anchors: Anchors,
) -> List<Wish> {
  var found = List<Template>()
  for at, template in templates {
    if lineage.origins[at] is not :own(..) { found.push(template) }
  }

  suggested = suggestions.titles(found + lineage.dropped)
  var wanted = List<Wish>(), next = 0
  for at, template in templates {
    origin = lineage.origins[at]
    if origin is :own(label, _) {
      wanted.push(Wish { name: label.title, votes: Int.max_value() })
    } else {
      anchor = anchors.for_template(whole_of(template, origin))
      wanted.push(@at(anchor) else Wish { name: suggested[next] })
      next += 1
    }
  }

  wanted
}

fn parts_of(template: Template) -> List<Part> {
  claim every part: Part { result.has(part) == needs_name(template, part) }

  var parts = List.filled_by(template.fields.values.size, field => Part.field(field))
  for at, paragraph in template.paragraphs {
    if paragraph.is_optional() and template.section_of(at) == at { parts.push(:paragraph(at)) }
  }

  parts
}

fn Names.tags_for(self, template: Template, parts: [Part], anchors: Anchors) -> DistinctNames {
  wanted = parts.map(part => {
    @at(anchor_of(template, part, anchors)) else Wish { name: suggestion_for(template, part) }
  })

  DistinctNames.of(wanted, "_")
}

pub fn suggestion_for(template: Template, part: Part) -> Text {
  match part {
    :field(field) => suggestions.field_name(template, field)
    :paragraph(at) => suggestions.paragraph_name(template.paragraphs[at])
  }
}

pub fn anchor_of(template: Template, part: Part, anchors: Anchors) -> Anchor {
  match part {
    :field(field) => anchors.for_blanks(template, template.fields.blanks_of(field))
    :paragraph(at) => anchors.for_paragraph(template, at)
  }
}

pub fn as_title(typed: Str) -> Text { unicode.words(typed).map(word => Text(word)).join(" ") }

// Says why a part can't have this tag, if another has it. To name two fields alike is to ask for
// them to be one, so the answer shows a reply that rules that out.
pub fn Named.objection(self, part: Part, tag: Str) -> Text? {
  other = @parts[try @tags.all.find_where(it => it == tag)]
  if other == part { return none }

  if part is :field(mine) and other is :field(theirs) {
    (a, b) = (@template.fields.values[mine], @template.fields.values[theirs])
    if fields.first_difference(a, b) is some(row) {
      return "This can't be {tag} too. In reply {@template.replies[row] + 1} "
        + "this is “{a[row] else ""}”, but {tag} is “{b[row] else ""}”."
    }
  }

  "Something else in this template is already called {tag}."
}
