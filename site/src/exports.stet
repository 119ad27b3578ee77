// Writes what was found in forms that other tools can read.
import csv
import json { Json }
import ./naming/names { Named }
import ./pile
import ./rules/sorting { Sorting }
import ./signs { Signs }

// Writes a template in Mustache, whose tags most help desks and mail merges understand.
pub fn mustache(named: Named) -> Text {
  signs = Signs.apart_from(named.template.paragraphs.map(it => it.fixed_text(" ")).join(" "))
  var text = signs.first_line()
  for at, paragraph in named.template.paragraphs {
    // Mustache drops a line that has only a section's tag, so an optional paragraph takes its own
    // blank line with it.
    section = if paragraph.is_optional() { some(named.tag(named.section(at))) } else { none }
    if section is some(tag) { text.add(signs.around("#{tag}") + "\n") }
    if at > 0 { text.add("\n") }

    for piece in paragraph.pieces {
      match piece {
        :fixed(fixed) => text.add(fixed)
        :blank(blank) => text.add(blank_tags(named, blank, signs))
      }
    }

    text.add("\n")
    if section is some(tag) { text.add(signs.around("/{tag}") + "\n") }
  }

  text
}

// A section on the field itself leaves its space out when it's empty.
fn blank_tags(named: Named, blank: Size, signs: Signs) -> Text {
  tag = named.tag(:field(named.template.fields.field_of[blank]))
  value = signs.around(tag)
  if not named.template.fields.blanks[blank].brings_space { return value }
  "{signs.around("#{tag}")} {value}{signs.around("/{tag}")}"
}

// Writes a template that's all fixed text.
pub fn mustache_of_reply(reply: Str) -> Text {
  signs = Signs.apart_from(reply)
  signs.first_line() + pile.lines_of(reply).join("\n")
}

pub fn all_templates(templates: [Named]) -> Text {
  templates.map(named => "=== {named.title} ===\n\n{mustache(named)}").join("\n\n")
}

// This is for a spreadsheet, so a value that would run as a formula gets an apostrophe before it.
// A paragraph that's left out has an empty cell, since Mustache takes any text as true, even "no".
pub fn values_csv(named: Named) -> Text {
  var writer = csv.Writer.for_people(',')
  writer.write_row([Text("Reply #")] + named.tags.all)
  for row, reply in named.template.replies {
    writer.write_row(["{reply + 1}"] + named.cells(row, ""))
  }

  "\u{feff}{writer.take_text()}"
}

// How many values the sheet has changed. It's read back, since only its writer knows the rules.
pub fn apostrophe_count(named: Named) -> Int {
  rows = csv.rows(values_csv(named), ',') catch _ { panic("a written sheet can be read") }
  var count = 0
  for row, written in rows[1..] {
    for at, value in named.cells(row, "") {
      if written[at + 1] != value { count += 1 }
    }
  }

  count
}

// The result can be pasted back in as a pile of its own. If the replies have lines of dashes in
// them, its divider may have to be chosen by hand.
pub fn leftovers_text(sorting: Sorting) -> Text {
  pile.of_replies(sorting.leftovers.map(reply => sorting.replies[reply])).text
}

data Everything { templates: List<ExportedTemplate>, leftovers: List<ExportedLeftover> }
data ExportedTemplate { name: Text, mustache: Text, replies: List<ExportedReply> }
data ExportedReply { number: Int, values: Map<Text, Text>, paragraphs: Map<Text, Bool> }
data ExportedLeftover { number: Int, text: Text }
Everything is Json

pub fn everything_json(templates: [Named], sorting: Sorting) -> Text {
  json.pretty(json.encode(Everything {
    templates: templates.map(named => {
      replies = List.filled_by(named.template.replies.size, row => exported_reply(named, row))
      ExportedTemplate { name: named.title, mustache: mustache(named), replies }
    }),
    leftovers: sorting.leftovers.map(at => ExportedLeftover {
      number: at + 1,
      text: sorting.replies[at],
    }),
  }))
}

fn exported_reply(named: Named, row: Size) -> ExportedReply {
  require row < named.template.replies.size

  // Under each field's tag is what the table has in that column.
  claim every column, part in named.parts {
    if part is :field(_) {
      result.values.get(named.tag(part)) == named.cells(row, "no")[column]
    }
  }

  entry = named.template.entry(row)
  var reply = ExportedReply {
    number: named.template.replies[row] + 1,
    values: Map(),
    paragraphs: Map(),
  }

  for part in named.parts {
    match part {
      :field(field) => reply.values[named.tag(part)] = entry.values[field]
      :paragraph(at) => reply.paragraphs[named.tag(part)] = entry.included[at]
    }
  }

  reply
}
