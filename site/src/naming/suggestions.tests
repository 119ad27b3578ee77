import ../sample
import ../search/settings { Settings }
import ../testing/sorted_piles { sorted }

fn field_names(template: Template) -> Text {
  List.filled_by(template.fields.values.size, field => field_name(template, field)).join(" ")
}

test "the sample's templates get names that can be read" {
  templates = sorted(sample.replies()).sorting.templates
  expect titles(templates) == [
    "I'm sorry that your … went missing",
    "Your refund",
    "Good news: we've confirmed that the account",
    "We've finished reviewing your appeal",
    "The bug",
    "Your character … has been moved",
  ]
  expect templates.first_items(3).map(field_names) == [
    "greeting player_name item logs_for date embers sign_off agent_name",
    "greeting player_name item order_number amount detail business_days sign_off agent_name",
    "greeting player_name email hours came_from sign_off agent_name",
  ]
  expect paragraph_name(templates[0].paragraphs[2]) == "with_apology"
}

test "a tag has only lower-case words and underscores" {
  expect as_tag("  Player's \{\{Näme}} #2 ") == "players_näme_2"
  expect as_tag("?!") == ""
}

test "a template always has a title, even with no words to take one from" {
  (reply, expected) = each(("***", "Untitled"), ("... and it is done.", "And it is done"))
  templates = sorted(List.filled(4, Text(reply))).sorting.templates
  expect titles(templates) == [expected]
}

test "templates that were split from one keep its title" {
  templates = sorted(sample.replies(), settings: Settings { optional_share: 100 }).sorting.templates
  expect Set.of(titles(templates)).size == 6
}
