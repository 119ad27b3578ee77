import test_tabs { css, open_tab, role }
import ../testing/page_steps {
  add_reply, contents, open_entry, open_files, open_with, reload, rename, settle, slide,
}
import ../testing/piles { small_pile }

with test_tabs

test "each field lists its commonest values, and how many more it has" {
  tab = open_with(small_pile())
  expect tab.texts(css(".part .values"))
    == ["Ann · Bo · Cy", "Axe · Moon Ring · Cap", "Please rate this reply."]
  expect tab.texts(css(".part .more")) == ["+7", "+3"]
}

test "a name is tidied into a tag, and shown in all of the field's blanks" {
  tab = open_with(small_pile())
  rename(tab, "field 1", " Player's Name ")
  rename(tab, "paragraph 3", "Ask for rating")
  expect tab.texts(css(".letter .tag")) == ["players_name", "item", "players_name"]
  expect tab.texts(css(".optional code")) == ["ask_for_rating"]

  rename(tab, "field 1", "")
  expect tab.value("Name of field 1") == "player_name"
}

test "names outlast the sliders and a reload" {
  tab = open_with(small_pile())
  rename(tab, "field 2", "loot")
  rename(tab, "the template", "  Lost   item ")
  slide(tab, "Optional paragraph", 50)
  reload(tab)
  expect contents(tab).first_items(2) == ["Lost item: 6", "Lost item 2: 4"]
  open_entry(tab, "Lost item 2")
  expect tab.value("Name of field 2") == "loot"
}

test "two fields that differ can't be given one name, and the page shows where they differ" {
  tab = open_with(small_pile())
  rename(tab, "field 2", "Player name")
  expect tab.texts(role(:alert))
    == ["This can't be player_name too. In reply 1 this is “Axe”, but player_name is “Ann”."]
  expect tab.value("Name of field 2") == "item"

  rename(tab, "field 2", "loot")
  expect tab.count(role(:alert)) == 0
}

test "a name that's still being typed goes to its own template when another is opened" {
  tab = open_with(small_pile())
  tab.type("Name of field 1", "who")
  open_entry(tab, "Your ban of … days")
  expect tab.value("Name of field 1") == "days"
  open_entry(tab, "We found your … and put")
  expect tab.value("Name of field 1") == "who"
}

test "pressing a blank goes to its name, and rings the field's blanks" {
  tab = open_with(small_pile())
  tab.click(css(".letter p:first-child .tone-0"))
  expect tab.is_focused("Name of field 1")
  expect tab.texts(css(".ringed")) == ["player_name", "player_name"]
}

test "blanks that agree can be separated, stay so as the sliders move, and be rejoined" {
  tab = open_with(small_pile())
  rename(tab, "field 1", "who")
  expect tab.texts(css(".joining")) == ["2 blanks that always agree. Separate"]
  tab.click("Separate who")
  slide(tab, "Optional paragraph", 50)
  expect tab.texts(css(".letter .tag")) == ["who", "item", "who_2"]

  rename(tab, "field 3", "who")
  expect tab.texts(role(:alert)) == ["Something else in this template is already called who."]
  tab.click("Rejoin who_2")
  settle()
  expect tab.texts(css(".letter .tag")) == ["who", "item", "who"]
}

test "one reply that disagrees keeps two blanks as separate fields" {
  tab = open_with(small_pile().map(it => it.replace("Have fun, Jo", "Have fun, Joanna")))
  expect tab.texts(css(".letter .tag")) == ["player_name", "item", "fun"]
  expect tab.count(css(".joining")) == 0
}

test "an objection goes when the template is regrouped" {
  tab = open_with(small_pile().reversed())
  rename(tab, "field 2", "player_name")
  expect tab.count(role(:alert)) == 1
  slide(tab, "Optional paragraph", 50)
  expect tab.count(role(:alert)) == 0
}

test "a name that was given isn't taken by a new field's suggestion" {
  tab = open_with(List.filled_by(4, at => "We took back your Cap and then we sent out Axe{at}."))
  rename(tab, "field 1", "item")
  add_reply(tab, "We took back your Hat and then we sent out Bow.")
  expect tab.texts(css(".letter p")) == ["We took back your item_2 and then we sent out item."]
}

test "a name that was given to a template isn't taken by a larger one's suggestion" {
  tab = open_with(small_pile())
  open_entry(tab, "Your ban of … days")
  rename(tab, "the template", "We found your … and put")
  expect contents(tab).first_items(2)
    == ["We found your … and put 2: 10", "We found your … and put: 4"]
}

test "a name and a separation stay when a new reply makes their blanks wider" {
  tab = open_with(
    ["Moon", "Sun", "Star", "Ice"].map(
      it => "You lost the {it} Ring, so we sent a {it} Ring today."
    )
  )
  tab.click("Separate item")
  settle()
  rename(tab, "field 1", "lost")
  rename(tab, "field 2", "sent")
  add_reply(tab, "You lost the Iron Axe, so we sent a Iron Axe today.")
  expect tab.texts(css(".letter p")) == ["You lost the lost, so we sent a sent today."]
}

test "a field keeps its name in the replies that lack its first blank" {
  tab = open_with(List.filled_by(10, at => {
    apology = if at < 4 { "We are sorry, P{at}, for the long wait.\n\n" } else { "" }
    "{apology}We found the lost thing and put it back in the bag. Have fun with it, P{at}!"
  }))

  rename(tab, "field 1", "who")
  slide(tab, "Optional paragraph", 50)
  expect tab.texts(css(".letter .tag")) == ["who"]
}

test "names stay when another file is added to a sheet from Windows" {
  rows = List.filled_by(4, at => "{at},\"Hi P{at},\r\n\r\nIt is back in your bag.\"\r\n")
  tab = open_tab("/")
  open_files(tab, [("march.csv", "Id,Reply\r\n{rows.join("")}")])
  tab.click("Find the templates")
  settle()
  rename(tab, "field 1", "who")
  rename(tab, "the template", "Found")

  tab.click("Edit the pile")
  open_files(tab, [("april.csv", "Id,Reply\r\n9,The chicken can't be tamed.")])
  tab.click("Find the templates")
  settle()
  expect contents(tab) == ["Found: 4", "Leftovers: 1"] and tab.value("Name of field 1") == "who"
}
