import unicode
import ../testing/sorted_piles { Sorted, sorted }

const names: List<Text> = ["Ann", "Bo", "Cy", "Di", "Ed", "Flo", "Gus", "Hal", "Ivy", "Jo"]
const survey = "Please rate this reply."

fn restored(row: Int, more: Str = "") -> Text {
  "Hi {names[row % 10]},\n\nWe found your lost item {row} and put it back in your bag, {names[row % 10]}.\n\n{more}"
}

fn banned(row: Int) -> Text {
  "Your ban of {row} days has been reviewed, and it will stay in place."
}

fn groups_in(findings: Sorted) -> List<List<Size>> {
  findings.sorting.templates.map(it => it.replies)
}

// Shows a field by its number, and an optional paragraph in brackets.
pub fn sketch(template: Template) -> List<Text> {
  template.paragraphs.map(paragraph => {
    text = paragraph.pieces
      .map(piece => match piece {
        :fixed(fixed) => fixed
        :blank(at) => "<{template.fields.field_of[at]}>"
      })
      .join("")
    if paragraph.is_optional() { "[{text}]" } else { text }
  })
}

test "a pile is sorted into templates, largest first, and leftovers" {
  findings =
    sorted(List.filled_by(4, banned) + ["Happy birthday!"] + List.filled_by(5, it => restored(it)))
  expect groups_in(findings) == [[5, 6, 7, 8, 9], [0, 1, 2, 3]]
  expect sketch(findings.sorting.templates[0])
    == ["Hi <0>,", "We found your lost item <1> and put it back in your bag, <0>."]
  expect findings.sorting.leftovers == [4] and findings.reasons[4] == :unlike
}

test "a paragraph is optional if enough replies have it, and otherwise makes a separate template" {
  replies = List.filled_by(10, row => restored(row, more: if row < 4 { survey } else { "" }))
  together = sorted(replies, settings: Settings { optional_share: 40 })
  expect sketch(together.sorting.templates[0]).last() == "[{survey}]"

  apart = sorted(replies, settings: Settings { optional_share: 41 })
  expect groups_in(apart) == [[4, 5, 6, 7, 8, 9], [0, 1, 2, 3]]
  expect sketch(apart.sorting.templates[1]).last() == survey

  too_few = sorted(replies, settings: Settings { optional_share: 41, least_replies: 5 })
  expect too_few.sorting.leftovers == [0, 1, 2, 3] and too_few.reasons[0] == :rare_paragraph
}

test "a reply that has its paragraph breaks in other places still fits" {
  usual = List.filled_by(5, row => restored(row, more: "{survey} It only takes a minute."))
  odd = each(usual[0].replace("\n\n", " "), usual[0].replace("reply. ", "reply.\n\n"))
  findings = sorted(usual + [odd])
  expect groups_in(findings) == [[0, 1, 2, 3, 4, 5]]
  expect sketch(findings.sorting.templates[0]) == sketch(sorted(usual).sorting.templates[0])
}

test "a personal paragraph in each reply is one blank" {
  notes: List<Text> = ["What a raid.", "Nice hat, too.", "Say hi to the cat.", "I play a bard."]
  findings = sorted(List.filled_by(4, row => restored(row, more: notes[row])))
  expect sketch(findings.sorting.templates[0]).last() == "<2>"
}

test "a reply whose paragraphs are in another order is left over" {
  swapped = "Hi Jo,\n\n{survey}\n\nWe found your lost item 9 and put it back in your bag, Jo."
  findings = sorted(List.filled_by(4, row => restored(row, more: survey)) + [swapped])
  expect findings.sorting.leftovers == [4] and findings.reasons[4] == :reordered
}

test "a one-off edit is left over, or becomes a blank if there's no allowance for it" {
  edited = banned(9).replace("reviewed", each("looked at", "carefully reviewed", "", "reviewed "))
  replies = List.filled_by(9, banned) + [edited]
  weeded = sorted(replies, settings: Settings { edit_allowance: 10 })
  expect weeded.sorting.leftovers == [9] and weeded.reasons[9] == :one_off_edit
  expect weeded.sorting.templates[0].fields.values.size == 1

  kept = sorted(replies, settings: Settings { edit_allowance: 9 })
  expect kept.sorting.leftovers.is_empty() and kept.sorting.templates[0].fields.values.size == 2
}

test "a name or a number that seldom changes is still a blank" {
  findings = sorted(List.filled(19, banned(7)) + [banned(30)])
  expect findings.sorting.leftovers.is_empty()
}

test "replies with next to nothing in common make no template, however low the sliders" {
  replies: List<Text> = ["Red fox runs far.", "A blue whale sings.", "Owls hunt at night."]
  findings =
    sorted(replies, settings: Settings { reply_likeness: 0, optional_share: 0, least_replies: 2 })
  expect findings.sorting.leftovers == [0, 1, 2] and findings.reasons[0] == :too_loose
}

test "identical replies make a template with no fields, and an empty pile makes none" {
  expect sketch(sorted(List.filled(4, Text("Thanks!"))).sorting.templates[0]) == ["Thanks!"]
  expect groups_in(sorted([])).is_empty()
}

table Scrap   | text: Str {
  greeting    | "Hi Ann,\n\n"
  stock       | "We put it back in your bag. "
  other_stock | "Please rate this reply"
  name        | " Bo"
  number      | "7"
  comma       | ","
  stop        | "."
  line        | "\n"
  paragraph   | "\n\n"
  wide        | "好\u{a0}"
}

test "the search never proposes a template that breaks a rule, and explains every leftover" (
  base: List<Scrap>,
  edits: List<(u8, List<Scrap>)>,
  settings: Settings,
) {
  replies = edits.map(((at, added)) => {
    var scraps = copy base
    scraps.replace_range(at % (base.size + 1), min(base.size, at % (base.size + 1) + at % 2), added)
    scraps.map(scrap => Text(scrap.text)).join("")
  })

  findings = sorted(replies, settings: Settings { ..settings, least_replies: each(2, 3) })
  expect findings.reasons.keys().sorted() == findings.sorting.leftovers
  expect not findings.reasons.values().has(:refused)

  for template in findings.sorting.templates {
    for row, reply in template.replies {
      expect unicode.words(template.fill(template.entry(row))) == unicode.words(replies[reply])
    }
  }
}
