import test_tabs { css, role }
import ../helpers { open_entry, open_with, slide, small_pile }

with test_tabs

fn edited_pile() -> List<Text> {
  small_pile().map(it => it.replace("Have fun, Jo", "Go and play, Jo"))
}

test "each leftover is shown whole under its reason, with a near miss's new words marked" {
  tab = open_with(edited_pile())
  open_entry(tab, "Leftovers")
  expect tab.texts(css("article h3")) == ["A one-off edit 1", "Like no other 1"]
  expect tab.texts(css("article h4")) == ["Reply 10", "Reply 15"]
  expect tab.texts(css(".letter p")) == [
    "Hi Jo,",
    "We found your Axe and put it back in the bag. Go and play, Jo!",
    "The chicken can't be tamed.",
  ]
  expect tab.texts(css("mark")) == ["Go and play"]
}

test "a near miss can be compared with the closest reply that fits" {
  tab = open_with(edited_pile())
  open_entry(tab, "Leftovers")
  tab.click("Compare with reply 5, in “We found your … and put”")
  expect tab.is_visible("From reply 5, which fits, to reply 10")
  expect tab.texts(css("dialog ins")).any(text => text.contains("Go and play"))
  expect tab.texts(css("dialog del")).any(text => text.contains("Have fun"))
  tab.press("escape")
  expect tab.count(role(:dialog)) == 0
}

test "following the advice lets the leftovers in" {
  tab = open_with(edited_pile().first_items(12))
  open_entry(tab, "Leftovers")
  expect tab.texts(css("article h3")) == ["A one-off edit 1", "Too few alike 2"]
  slide(tab, "One-off edits", 0)
  expect tab.texts(css("article h3")) == ["Too few alike 2"]
  slide(tab, "Smallest template", 2)
  expect tab.is_visible("There are none. Every reply fits a template.")
}

test "a pile with no templates opens at its leftovers, which are shown a batch at a time" {
  tab = open_with(List.filled_by(30, at => "x".repeat(at + 1)))
  expect tab.has_text(css("article"), "No templates were found.")
  expect tab.count(css("article li")) == 24
  tab.click("Show more (6 to go)")
  expect tab.count(css("article li")) == 30
}

test "a near miss names the template that it's near" {
  tab = open_with(
    small_pile() + ["Your ban of 5 days has been reviewed, and it will stay in place.\n\nOh well."]
  )
  open_entry(tab, "Leftovers")
  expect tab.count(css("article .link")) == 0
  slide(tab, "Optional paragraph", 25)
  expect tab.texts(css("article h3")).first() == "A paragraph that too few have 1"
  expect tab.texts(css("article .link")) == ["Compare with reply 11, in “Your ban of … days”"]
}
