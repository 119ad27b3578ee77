import test_tabs { css, role }
import ../testing/page_steps {
  contents, copied_template, counts, editor, forecast, open_entry, open_with, remove_template, save,
  save_as, slide, values, write,
}
import ../testing/piles { six_edited, six_found, small_pile, the_six }

with test_tabs

fn edited_pile() -> List<Text> {
  small_pile().map(it => it.replace("Have fun, Jo", "Go and play, Jo"))
}

test "each leftover is shown whole under its reason, with a near miss's new words marked" {
  tab = open_with(edited_pile())
  open_entry(tab, "Leftovers")
  expect tab.texts(css("article h3")) == ["A one-off edit 1", "Like no other 1"]
  expect tab.texts(css("article h4")) == ["Reply 10", "Reply 15"]
  expect tab.texts(css(".letter p")) == [
    "Hi Jo,",
    "We found your Axe and put it back in the bag. Go and play, Jo!",
    "The chicken can't be tamed.",
  ]
  expect tab.texts(css("mark")) == ["Go and play"]
}

test "a near miss can be compared with the closest reply that fits" {
  tab = open_with(edited_pile())
  open_entry(tab, "Leftovers")
  tab.click("Compare with reply 5, in “We found your … and put”")
  expect tab.is_visible("From reply 5, which fits, to reply 10")
  expect tab.texts(css("dialog ins")).any(text => text.contains("Go and play"))
  expect tab.texts(css("dialog del")).any(text => text.contains("Have fun"))
  tab.press("escape")
  expect tab.count(role(:dialog)) == 0
}

test "following the advice lets the leftovers in" {
  tab = open_with(edited_pile().first_items(12))
  open_entry(tab, "Leftovers")
  expect tab.texts(css("article h3")) == ["A one-off edit 1", "Too few alike 2"]
  slide(tab, "One-off edits", 0)
  expect tab.texts(css("article h3")) == ["Too few alike 2"]
  slide(tab, "Smallest template", 2)
  expect tab.is_visible("There are none. Every reply fits a template.")
}

test "a pile with no templates opens at its leftovers, which are shown a batch at a time" {
  tab = open_with(List.filled_by(30, at => "x".repeat(at + 1)))
  expect tab.has_text(css("article"), "No templates were found.")
  expect tab.count(css("article li")) == 24
  tab.click("Show more (6 to go)")
  expect tab.count(css("article li")) == 30
}

test "a near miss names the template that it's near" {
  tab = open_with(
    small_pile() + ["Your ban of 5 days has been reviewed, and it will stay in place.\n\nOh well."]
  )
  open_entry(tab, "Leftovers")
  expect tab.count(css("article .link")) == 0
  slide(tab, "Optional paragraph", 25)
  expect tab.texts(css("article h3")).first() == "A paragraph that too few have 1"
  expect tab.texts(css("article .link")) == ["Compare with reply 11, in “Your ban of … days”"]
}

test "what's left of a found template says why, and can be compared with my wording" {
  tab = open_with(the_six())
  tab.type("Name of the template", "Restored")
  save_as(tab, six_edited)
  open_entry(tab, "Leftovers")
  expect tab.texts(css("article h3")) == ["Yours took most of their template 2"]
  expect tab.texts(css("mark")) == ["I've", "I've"]
  tab.click(css("article li:first-child .link", text: "Compare with your wording, in “Restored”"))
  expect tab.is_visible("From your wording to reply 5")
  expect tab.texts(css("dialog del")).join(" ").contains("I have")
  expect tab.texts(css("dialog del")).join(" ").contains("player_name")
  expect tab.texts(css("dialog ins")).join(" ").contains("I've")
  tab.press("escape")

  open_entry(tab, "Restored")
  save_as(tab, six_edited.replace("I have", "I've"))
  expect counts(tab) == "4 2 0"
  slide(tab, "Smallest template", 5)
  open_entry(tab, "Leftovers")
  expect tab.texts(css("article h3")) == ["Yours left too few for their template 4"]
}

test "a leftover can start a template, which gets the replies that no other of mine fits better" {
  tab = open_with(the_six())
  tab.type("Name of the template", "First")
  save_as(tab, six_edited)
  open_entry(tab, "Leftovers")
  tab.click("Start a template from reply 5")
  expect tab.value(editor) == the_six()[4]
  write(tab, six_found)
  expect forecast(tab) == "It would keep 0, gain 2 and lose 0."
  save(tab)
  expect contents(tab) == ["First: 4", "Hi …, … restored: 2", "Leftovers: 0"]
  expect values(tab)[1..] == ["5,Ed,I've,Elm", "6,Flo,I've,Fig"]

  open_entry(tab, "First")
  remove_template(tab)
  expect contents(tab) == ["Hi …, … restored: 6", "Leftovers: 0"]
  expect values(tab)[..2] == ["Reply #,player_name,wording,item", "1,Ann,I have,Axe"]
}

test "a leftover's own braces stay fixed text" {
  tab = open_with([`Type {{help}} or {{#more`, "Bye."])
  tab.click("Start a template from reply 1")
  save(tab)
  expect counts(tab) == "1 1" and tab.is_visible("0 fields")
  expect copied_template(tab) == "\{\{=<% %>=}}\nType \{\{help}} or \{\{#more"
}
