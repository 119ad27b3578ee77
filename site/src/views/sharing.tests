import csv
import test_tabs { BrowserTab, role }
import ../testing/page_steps { open_entry, open_with, rename, save_as, settle }
import ../testing/piles { six_edited, small_pile, the_six }

with test_tabs

const lost_item = `
  Hi {{player_name}},

  We found your {{loot}} and put it back in the bag. Have fun, {{player_name}}!
  {{#with_reply}}

  Please rate this reply.
  {{/with_reply}}

  `

fn downloaded(tab: BrowserTab) -> List<(Text, Text)> {
  tab.downloads().map(file => (copy file.name, file.body.utf8_lossy()))
}

test "a template is copied with the names that it was given" {
  tab = open_with(small_pile())
  rename(tab, "field 2", "loot")
  tab.click("Copy template")
  expect tab.copied() == lost_item
  expect tab.is_visible("The template is on the clipboard.")
}

test "a template's values are downloaded as a sheet" {
  tab = open_with(small_pile())
  open_entry(tab, "Your ban of … days")
  tab.click("Download values")
  expect downloaded(tab) == [
    ("your_ban_of_days_values.csv", "\u{feff}Reply #,days\r\n11,3\r\n12,14\r\n13,7\r\n14,3\r\n"),
  ]
}

fn letters(player: Str, item: Str) -> List<Text> {
  values: List<(Text, Text)> = [(player, item), ("Bo", "Cap"), ("Cy", "Bow"), ("Di", "Orb")]
  values.map(it => "Hi {it.0},\n\nYour {it.1} is back in your bag.")
}

test "a download says how many values got an apostrophe, and nothing if none did" {
  tab = open_with(letters("@ann", "+5 Sword"))
  expect not tab.screen().contains("apostrophe")
  tab.click("Download values")
  expect csv.rows(downloaded(tab)[0].1, ',')[1] == ["1", "'@ann", "'+5 Sword"]
  expect tab.has_text(role(:alert), "In that download, 2 values got an apostrophe")
  expect tab.has_text(role(:alert), "The JSON export is exact.")

  tab.click("Edit the pile")
  tab.type("Replies", letters("Ann", "Axe").join("\n---\n"))
  tab.click("Find the templates")
  settle()
  tab.click("Download values")
  expect downloaded(tab).size == 2 and not tab.screen().contains("apostrophe")
}

test "a blank that's been separated and named has its own tag and its own column" {
  tab = open_with(small_pile())
  tab.click("Separate player_name")
  settle()
  rename(tab, "field 2", "loot")
  rename(tab, "field 3", "nickname")
  tab.click("Copy template")
  expect tab.copied() == lost_item.replace("fun, \{\{player_name}}", "fun, \{\{nickname}}")

  tab.click("Download values")
  lines = downloaded(tab)[0].1.lines().map(line => Text(line))
  expect lines[0] == "Reply #,player_name,loot,nickname,with_reply"
  expect lines[4..6] == ["4,Di,Cap,Di,yes", "5,Ed,Axe,Ed,"] and lines.size == 11
}

test "the templates, the leftovers and everything can each be exported" {
  tab = open_with(small_pile())
  rename(tab, "field 2", "loot")
  for choice in ["All templates, as text", "The leftovers, as text", "Everything, as JSON"] {
    tab.click("Export")
    tab.click(choice)
  }

  files = downloaded(tab)
  ban = "Your ban of \{\{days}} days has been reviewed, and it will stay in place.\n"
  expect files[0]
    == (
      "templates.txt",
      "=== We found your … and put ===\n\n{lost_item}\n\n=== Your ban of … days ===\n\n{ban}",
    )
  expect files[1] == ("leftovers.txt", "The chicken can't be tamed.")
  expect files[2].0 == "templates.json" and files[2].1.contains(`"loot": "Moon Ring"`)
}

test "a template of mine is exported under its name, and the replies that it lost as leftovers" {
  tab = open_with(the_six())
  save_as(tab, six_edited)
  rename(tab, "the template", "Restored")
  for choice in ["All templates, as text", "The leftovers, as text"] {
    tab.click("Export")
    tab.click(choice)
  }

  (ed, flo) =
    ("Hi Ed, I've restored your Elm to your bag.", "Hi Flo, I've restored your Fig to your bag.")
  expect downloaded(tab) == [
    ("templates.txt", "=== Restored ===\n\n{six_edited}\n"),
    ("leftovers.txt", "{ed}\n\n---\n\n{flo}"),
  ]
}
