import test_tabs { css }
import ../testing/page_steps { contents, open_entry, open_with, settle }
import ../testing/piles { small_pile }

with test_tabs

test "the largest template opens first, with its fields and its optional paragraph" {
  tab = open_with(small_pile())
  expect contents(tab) == ["We found your … and put: 10", "Your ban of … days: 4", "Leftovers: 1"]
  expect tab.texts(css(".letter p")) == [
    "Hi player_name,",
    "We found your item and put it back in the bag. Have fun, player_name!",
    "Please rate this reply.",
  ]
  expect tab.texts(css(".optional small")) == ["Optional, in 4 of 10: with_reply"]
  expect tab.texts(css(".facts li"))
    == ["Reproduces all 10 of its replies", "2 fields", "1 optional paragraph"]
}

test "another template is opened from the list, or from the strip" {
  tab = open_with(small_pile())
  open_entry(tab, "Your ban of … days")
  expect tab.texts(css(".letter p"))
    == ["Your ban of days days has been reviewed, and it will stay in place."]
  tab.click(css(".ticks.tone-0"))
  expect tab.texts(css("nav [aria-current=true] .count")) == ["10"]
}

test "the strip has a tick for each reply" {
  tab = open_with(small_pile())
  for (ticks, count) in [("tone-0", 10), ("tone-1", 4), ("loose", 1)] {
    expect tab.attribute(css(".ticks.{ticks}"), "style") == "--count: {count};"
  }
}

test "a new pile opens at its largest template" {
  tab = open_with(small_pile())
  open_entry(tab, "Leftovers")
  tab.click("Edit the pile")
  tab.paste("Replies", "\n---\nOne more.\n---\n")
  tab.click("Find the templates")
  settle()
  expect tab.texts(css("nav [aria-current=true] .count")) == ["10"]
}
