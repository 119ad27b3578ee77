// How a template of mine reads a reply that's new to it.
import test_tabs { BrowserTab }
import ../testing/page_steps {
  add_reply, copied_template, correct, exported_json, open_with, paste_over, save, settle,
  shown_rows, start_with, values,
}

with test_tabs

fn open_saved_unchanged(replies: [Text]) -> BrowserTab {
  tab = open_with(replies)
  tab.click("Edit template")
  save(tab)
  tab
}

fn found_letter(greeting: Str, item: Str) -> Text {
  "{greeting}\n\nWe found your {item} and have put it back in your bag."
}

test "a name is cut from the punctuation that touches it" {
  tab = open_saved_unchanged(
    [("Hi Ann,", "Axe"), ("Hi Bo!", "Cap"), ("Hi Cy,", "Bow"), ("Hi Di!", "Orb")].map(
      ((greeting, item)) => found_letter(greeting, item)
    )
  )
  expect copied_template(tab).starts_with(`Hi {{player_name}}{{punctuation}}`)
  tab.click("Edit the pile")
  paste_over(tab, tab.value("Replies").replace("Axe", "Iron Axe"))
  tab.click("Find the templates")
  settle()
  for greeting in ["Hi Gustav,", "Hi Mary Jane!", "Hi Jo-Ann!!", "Hi Ed"] {
    add_reply(tab, found_letter(greeting, "Gem"))
  }

  expect values(tab)[1] == "1,Ann,,,Iron Axe"
  expect values(tab)[5..] == ["5,Gustav,,,Gem", "6,Mary Jane,!,Gem", "7,Jo-Ann,!!,Gem", "8,Ed,,Gem"]
}

test "an amount is cut from the sign that touches it" {
  tab = start_with(
    ["We sent 14.99€ back.", "We sent 120£ back."],
    `We sent {{amount}}{{sign}} back.`,
  )
  expect values(tab)[1..] == ["1,14.99,€", "2,120,£"]
}

test "a word is cut if the reply fits no other way" {
  tab = start_with(["Gems ends in s.", "Boxes ends in es."], `{{stem}}{{end}} ends in {{end}}.`)
  expect values(tab)[1..] == ["1,Gem,s", "2,Box,es"]
}

fn noted_letter(name: Str, item: Str, note: Str, ending: Str) -> Text {
  found = "We found your {item} in the logs and have put it back in your bag."
  ["Hi {name},", found, Text(note), Text(ending)].filter(it => it != "").join("\n\n")
}

// The six letters end with each of `endings` in turn. Gus and Hal, who are added, have the last.
fn open_notes(endings: [Text]) -> BrowserTab {
  six = [
    ("Ann", "Axe", "Good luck with the raid tonight."),
    ("Bo", "Cap", "Say hello to your guild from me."),
    ("Cy", "Bow", "What a lovely name for a horse."),
    ("Di", "Orb", ""),
    ("Ed", "Elm", ""),
    ("Flo", "Fig", ""),
  ]
  tab = open_saved_unchanged(List.filled_by(6, at => {
    noted_letter(six[at].0, six[at].1, six[at].2, endings[at % endings.size])
  }))

  expect copied_template(tab).contains("\{\{#with_note}}\n\n\{\{personal_note}}\n\{\{/with_note}}")
  ending = endings[endings.size - 1]
  add_reply(tab, noted_letter("Gus", "Gem", "", ending))
  add_reply(tab, noted_letter("Hal", "Hat", "Have fun out there.", ending))
  tab.click("Values")
  tab
}

const sign_offs: List<Text> = ["Cheers,\nMara", "Best regards,\nMara"]

test "a reply with no note isn't said to have one" {
  tab = open_notes(["Please log out and back in to see it."])
  expect shown_rows(tab)[6..] == ["7,Gus,Gem,,no", "8,Hal,Hat,Have fun out there.,yes"]
  expect values(tab)[7..] == ["7,Gus,Gem,,", "8,Hal,Hat,Have fun out there.,yes"]
  expect exported_json(tab)
    .contains(`"item": "Gem", "personal_note": "" }, "paragraphs": { "with_note": false }`)
}

test "a sign-off's first word isn't taken for a note" {
  tab = open_notes(sign_offs)
  expect shown_rows(tab)[6..]
    == ["7,Gus,Gem,,Best regards,no", "8,Hal,Hat,Have fun out there.,Best regards,yes"]
}

test "an item's last word isn't taken for a note" {
  tab = start_with(
    ["Found: Iron Axe\n\nBye.", "Found: Cap\n\nHave fun.\n\nBye."],
    "Found: \{\{item}}\n\n\{\{#extra}}\{\{note}}\{\{/extra}}\n\nBye.",
  )
  tab.click("Values")
  expect shown_rows(tab) == ["1,Iron Axe,,no", "2,Cap,Have fun.,yes"]
}

test "a note is part of a paragraph if the reply fits no other way" {
  tab = start_with(
    ["Found it. Have fun. Bye.", "Found it.\n\nBye."],
    "Found it.\n\n\{\{#extra}}\{\{note}}\{\{/extra}}\n\nBye.",
  )
  tab.click("Values")
  expect shown_rows(tab) == ["1,Have fun.,yes", "2,,no"]
}

test "a note that a correction leaves empty is left out" {
  tab = open_notes(sign_offs)
  correct(tab, 7, "agent_name", "regards")
  expect shown_rows(tab)[6] == "7,Gus,Gem,Best,regards,yes"
  (tag, typed) = each(("agent_name", "Best regards"), ("personal_note", ""))
  correct(tab, 7, tag, typed)
  expect shown_rows(tab)[6] == "7,Gus,Gem,,Best regards,no"
}
