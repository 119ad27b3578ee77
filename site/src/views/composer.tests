import test_tabs { css, role }
import ../testing/page_steps { open_with, slide }
import ../testing/piles { small_pile }

with test_tabs

test "a new reply can be copied once its fields are filled" {
  tab = open_with(small_pile())
  tab.click("Write a reply")
  expect tab.is_visible("2 fields still to fill.")
  tab.type("player_name", " Zed ")
  expect tab.texts(css(".filled .tag")) == ["item"] and tab.is_disabled("Copy reply")

  tab.type("item", "moo")
  tab.click(role(:option, "Moon Ring"))
  tab.click("Copy reply")
  reply = "Hi Zed,\n\nWe found your Moon Ring and put it back in the bag. Have fun, Zed!"
  expect tab.copied() == reply

  tab.click("with_reply")
  tab.click("Copy reply")
  expect tab.copied() == "{reply}\n\nPlease rate this reply."
}

test "a half-written reply outlasts another pane and the sliders, until it's cleared" {
  tab = open_with(small_pile())
  tab.click("Write a reply")
  tab.type("player_name", "Zed")
  tab.click("Template")
  slide(tab, "Optional paragraph", 50)
  tab.click("Write a reply")
  expect tab.texts(css(".filled mark")) == ["Zed", "Zed"]
  tab.click("Clear")
  expect tab.value("player_name") == "" and tab.count(css(".filled mark")) == 0
}

test "a field in a paragraph that's left out isn't asked for" {
  tab = open_with(List.filled_by(6, row => {
    gift = if row < 2 { "\n\nHere are {row + 5} coins." } else { "" }
    "We found your lost bag and sent it back to you today.{gift}"
  }))

  tab.click("Write a reply")
  expect tab.count(css(".answer")) == 0 and not tab.is_disabled("Copy reply")
  tab.click("with_coins")
  expect tab.texts(css(".answer label")) == ["coins"] and tab.is_disabled("Copy reply")
}

test "words get a space before them in a blank that could also be punctuation" {
  endings: List<Text> = ["!", " again", ".", " so much"]
  tab = open_with(
    endings.map(ending => "We have put it back in your bag, and we thank you{ending}")
  )
  tab.click("Write a reply")
  (typed, ending) = each(("kindly", "you kindly"), ("!!", "you!!"))
  tab.type("thank", typed)
  expect tab.texts(css(".filled p")) == ["We have put it back in your bag, and we thank {ending}"]
}

test "a blank that some replies left empty may stay so, and is spaced properly either way" {
  endings: List<Text> = ["", " again", "", " so much"]
  tab = open_with(
    endings.map(ending => "We have put it back in your bag, and we thank you{ending}.")
  )
  tab.click("Write a reply")
  tab.click("Copy reply")
  expect tab.copied() == "We have put it back in your bag, and we thank you."
  tab.type("thank", "kindly")
  tab.click("Copy reply")
  expect tab.copied() == "We have put it back in your bag, and we thank you kindly."
}

test "an optional paragraph that most replies have starts out ticked" {
  tab = open_with(small_pile().first_items(7))
  tab.click("Write a reply")
  expect tab.is_checked("with_reply")
  expect tab.texts(css(".filled p")).last() == "Please rate this reply."
}

test "a value that a past reply had is spaced as it was there" {
  endings: List<Text> = ["!", " (at last)", ".", " again"]
  stock = "We have put it back in your bag, and we thank you"
  tab = open_with(endings.map(ending => "{stock}{ending}"))
  tab.click("Write a reply")
  tab.type("thank", "(at last)")
  expect tab.texts(css(".filled p")) == ["{stock} (at last)"]
}
