import test_tabs { css }
import ../testing/page_steps { counts, headline, open_entry, open_with, reload, settle, slide }
import ../testing/piles { small_pile }

with test_tabs

test "a paragraph that 40% have is optional up to 40%, and then makes a separate template" {
  tab = open_with(small_pile())
  slide(tab, "Optional paragraph", 40)
  expect counts(tab) == "10 4 1" and tab.count(css(".optional")) == 1
  slide(tab, "Optional paragraph", 41)
  expect counts(tab) == "6 4 4 1" and tab.count(css(".optional")) == 0
  expect tab.is_visible("Optional if 41% of replies have it. If fewer do, they split off.")
}

test "asking for more likeness turns an optional paragraph into a separate template" {
  tab = open_with(small_pile())
  slide(tab, "Separate template", 95)
  expect counts(tab) == "6 4 4 1"
}

test "a reworded paragraph is one with blanks, or two optional ones" {
  tab = open_with(List.filled_by(8, row => {
    "We found your item {row} and put it back in the bag.\n\nPlease rate this {if row < 4 { "reply" } else { "game" }}."
  }))

  expect tab.count(css(".optional")) == 0 and tab.is_visible("2 fields")
  slide(tab, "Reworded paragraph", 90)
  expect tab.texts(css(".optional p")) == ["Please rate this reply.", "Please rate this game."]
}

test "with no allowance for one-off edits, the edit becomes a field" {
  tab = open_with(small_pile().map(it => it.replace("Have fun, Jo", "Take care, Jo")))
  expect headline(tab) == "15 replies: 2 templates and 2 leftovers" and tab.is_visible("2 fields")
  slide(tab, "One-off edits", 0)
  expect headline(tab) == "15 replies: 2 templates and 1 leftover" and tab.is_visible("3 fields")
}

test "a group that's too small is left over, until the sliders are reset" {
  tab = open_with(small_pile())
  expect tab.is_disabled("Reset the sliders")
  slide(tab, "Smallest template", 5)
  reload(tab)
  expect headline(tab) == "15 replies: 1 template and 5 leftovers"
  tab.click("Reset the sliders")
  settle()
  expect headline(tab) == "15 replies: 2 templates and 1 leftover"
  expect tab.value("Smallest template") == "4"
}

test "the open template stays open when its place in the list changes" {
  tab = open_with(small_pile())
  open_entry(tab, "Your ban of … days")
  slide(tab, "Optional paragraph", 100)
  expect tab.texts(css("nav [aria-current=true] .title")) == ["Your ban of … days"]
}

test "a slider that moves again during a search ends with its last position's answer" {
  tab = open_with(small_pile())
  for position in [5, 11, 20, 5] { tab.type("Smallest template", "{position}") }
  settle()
  expect headline(tab) == "15 replies: 1 template and 5 leftovers"
}
