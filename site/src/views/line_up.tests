import test_tabs { css }
import ../testing/page_steps { open_entry, open_with }
import ../testing/piles { small_pile }

with test_tabs

test "a paragraph's versions are counted and lined up, with the commonest first" {
  tab = open_with(small_pile())
  open_entry(tab, "Your ban of … days")
  tab.click("Line-up")
  expect tab.texts(css("tbody tr:has(mark) > *")).chunks(4).list().map(cells => cells.join("|"))
    == [
      "2 ×|Your ban of|3|days has been reviewed, and it will stay in place.",
      "1 ×|Your ban of|14|days has been reviewed, and it will stay in place.",
      "1 ×|Your ban of|7|days has been reviewed, and it will stay in place.",
    ]
}

test "only the commonest versions are shown at first, and a fixed paragraph is shown once" {
  tab = open_with(small_pile())
  tab.click("Line-up")
  expect tab.texts(css("h3")) == [
    "Paragraph 1 in 10 of 10 replies",
    "Paragraph 2 in 10 of 10 replies",
    "Paragraph 3 in 4 of 10 replies",
  ]
  expect tab.texts(css(".unchanging")) == ["Please rate this reply."]
  expect tab.texts(css("section:first-child mark")).join(" ") == "Ann Bo Cy Di"
  tab.click("Show all 10 versions of paragraph 1")
  expect tab.texts(css("section:first-child mark")).join(" ")
    == "Ann Bo Cy Di Ed Flo Gus Hal Ivy Jo"
}
