// How a template of mine reads a reply that's new to it.
import test_tabs { BrowserTab }
import ../helpers {
  add_reply, copied_template, open_with, paste_over, save, settle, start_with, values,
}

with test_tabs

fn open_saved_unchanged(replies: [Text]) -> BrowserTab {
  tab = open_with(replies)
  tab.click("Edit template")
  save(tab)
  tab
}

fn found_letter(greeting: Str, item: Str) -> Text {
  "{greeting}\n\nWe found your {item} and have put it back in your bag."
}

test "a name is cut from the punctuation that touches it" {
  tab = open_saved_unchanged(
    [("Hi Ann,", "Axe"), ("Hi Bo!", "Cap"), ("Hi Cy,", "Bow"), ("Hi Di!", "Orb")].map(
      ((greeting, item)) => found_letter(greeting, item)
    )
  )
  expect copied_template(tab).starts_with(`Hi {{player_name}}{{punctuation}}`)
  tab.click("Edit the pile")
  paste_over(tab, tab.value("Replies").replace("Axe", "Iron Axe"))
  tab.click("Find the templates")
  settle()
  for greeting in ["Hi Gustav,", "Hi Mary Jane!", "Hi Jo-Ann!!", "Hi Ed"] {
    add_reply(tab, found_letter(greeting, "Gem"))
  }

  expect values(tab)[1] == "1,Ann,,,Iron Axe"
  expect values(tab)[5..] == ["5,Gustav,,,Gem", "6,Mary Jane,!,Gem", "7,Jo-Ann,!!,Gem", "8,Ed,,Gem"]
}

test "so is an amount from its sign" {
  tab = start_with(
    ["We sent 14.99€ back.", "We sent 120£ back."],
    `We sent {{amount}}{{sign}} back.`,
  )
  expect values(tab)[1..] == ["1,14.99,€", "2,120,£"]
}

test "a word is cut if the reply fits no other way" {
  tab = start_with(["Gems ends in s.", "Boxes ends in es."], `{{stem}}{{end}} ends in {{end}}.`)
  expect values(tab)[1..] == ["1,Gem,s", "2,Box,es"]
}
