import ../rules/template { Paragraph }
import ../search/settings { Settings }
import ../testing/sorted_piles { sorted }

// The first four have a paragraph, with a blank in it, that comes before the item.
fn pile() -> List<Text> {
  List.filled_by(10, row => {
    extra = if row < 4 { "Sorry for the {row + 20} days.\n\n" } else { "" }
    "Hi P{row},\n\n{extra}We found your Axe{row} and put it back in the bag where it belongs."
  })
}

// The first four then make a template of their own.
const splitting = Settings { optional_share: 50 }

fn with_item_named(name: Str) -> Names {
  var names = Names {}
  template = sorted(pile()).sorting.templates[0]
  anchors = Anchors.of(pile())
  names.pin(anchor_of(template, :field(2), anchors), name)
  names.pin(anchors.for_template(template), "Lost")
  names
}

test "a name stays with its field when a template is split, and the fields are renumbered" {
  named = sorted(pile(), settings: splitting, given: with_item_named("weapon")).templates
  expect named.map(it => it.title) == ["Lost", "Lost 2"]
  expect named[0].tags.all == ["player_name", "weapon"]
  expect named[1].tags.all == ["player_name", "days", "weapon"]
}

test "a name stays when the pile is reordered and added to" {
  more =
    pile().reversed() + ["Hi Q,\n\nWe found your Cap and put it back in the bag where it belongs."]
  named = sorted(more, given: with_item_named("weapon")).templates
  expect named[0].tags.all == ["player_name", "days", "weapon", "with_sorry"]
}

test "an empty name leaves the suggestion" {
  expect sorted(pile(), given: with_item_named("")).templates[0].tag(:field(2)) == "item"
}

test "two fields that differ can't be given one name" {
  named = sorted(pile()).templates[0]
  expect named.objection(:field(2), "player_name")
    == "This can't be player_name too. In reply 1 this is “Axe0”, but player_name is “P0”."
  expect named.objection(:field(2), "with_sorry") is not none
  expect named.objection(:field(2), each("item", "weapon")) is none
}

test "when templates with different names become one, the larger one's name wins" {
  var names = Names {}
  for template in sorted(pile(), settings: splitting).sorting.templates {
    names.pin(Anchors.of(pile()).for_template(template), "Of {template.replies.size}")
  }

  expect sorted(pile(), given: names).templates.map(it => it.title) == ["Of 6"]
}

// Naming runs on the page's own thread, at each change. These next two take a second or so, and
// overrun a test's time limit if each template's work grows with the number of others.
test "naming the most templates that a pile can have doesn't hold up the page" {
  texts = List.filled_by(1500, at => List.filled_by(30, line => "Case {at} is closed. See {line}."))
  var sorting = Sorting(List.filled_by(3000, at => texts[at / 2].join("\n\n")))
  for at, lines in texts {
    paragraphs = lines.map(line => Paragraph { pieces: [:fixed(line)], used_by: [true, true] })
    expect sorting.adopt(Template(paragraphs, [], [2 * at, 2 * at + 1]))
  }

  lineage = Lineage { origins: List.filled(1500, :found), dropped: [] }
  expect Names {}.applied_to(sorting, lineage).last()?.title == "Case 1499 is closed"
}

test "numbering thousands of templates that have one title doesn't hold up the page" {
  titles = DistinctNames.of(List.filled(5000, Wish { name: "Closed" }), " ")
  expect titles.all.last() == "Closed 5000"
}
