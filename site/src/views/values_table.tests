import test_tabs { BrowserTab, css, role }
import ../testing/page_steps { open_entry, open_with, rename, slide }
import ../testing/piles { small_pile }

with test_tabs

fn lines(tab: BrowserTab, width: Int) -> List<Text> {
  tab.texts(css("tbody td, tbody th")).chunks(width).list().map(cells => cells.join("|"))
}

test "the table has each matched reply's values, under the names that they were given" {
  tab = open_with(small_pile())
  rename(tab, "field 2", "loot")
  tab.click("Values")
  expect tab.texts(css("thead th")) == ["Reply", "player_name", "loot", "with_reply"]
  expect lines(tab, 4) == [
    "1|Ann|Axe|yes", "2|Bo|Moon Ring|yes", "3|Cy|Axe|yes", "4|Di|Cap|yes", "5|Ed|Axe|no",
    "6|Flo|Moon Ring|no", "7|Gus|Bow|no", "8|Hal|Elm|no", "9|Ivy|Orb|no", "10|Jo|Axe|no",
  ]
}

test "replies keep their numbers in the pile, and sort by value" {
  tab = open_with(small_pile())
  tab.click("Values")
  open_entry(tab, "Your ban of … days")
  expect lines(tab, 2) == ["11|3", "12|14", "13|7", "14|3"]
  tab.click("days")
  expect lines(tab, 2) == ["11|3", "14|3", "13|7", "12|14"]
  tab.click("days")
  expect lines(tab, 2) == ["12|14", "13|7", "14|3", "11|3"]
}

test "a reply that's searched for can be compared with the filled template" {
  tab = open_with(small_pile())
  tab.click("Values")
  tab.type("Search", "moon")
  expect lines(tab, 4) == ["2|Bo|Moon Ring|yes", "6|Flo|Moon Ring|no"]

  tab.click("Compare reply 6")
  body = "We found your Moon Ring and put it back in the bag. Have fun, Flo!"
  expect tab.texts(css(".original")) == ["Hi Flo, {body}"]
  expect tab.texts(css(".filled p")) == ["Hi Flo,", body]
  expect tab.texts(css(".filled mark")) == ["Flo", "Moon Ring", "Flo"]
  tab.click("Close")
  expect tab.count(role(:dialog)) == 0
}

test "the table follows the sliders" {
  tab = open_with(small_pile())
  tab.click("Values")
  tab.click("with_reply")
  slide(tab, "Optional paragraph", 50)
  expect lines(tab, 3).first_items(2) == ["5|Ed|Axe", "6|Flo|Moon Ring"]
}
