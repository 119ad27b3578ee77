import test_tabs { css, open_tab }
import ./helpers { headline, open_with, settle, small_pile }

with test_tabs

test "a pasted pile is sorted, and is still there after a reload" {
  tab = open_with(small_pile())
  expect headline(tab) == "15 replies: 2 templates and 1 leftover"
  tab.reload()
  settle()
  expect headline(tab) == "15 replies: 2 templates and 1 leftover"
}

test "the sample can be tried with one press" {
  set_time_limit(120s)
  tab = open_tab("/")
  tab.click("Try a sample pile")
  settle()
  expect headline(tab) == "240 replies: 6 templates and 17 leftovers"
}

test "the tally follows the divider, and one reply isn't enough" {
  tab = open_tab("/")
  expect tab.is_disabled("Find the templates")
  tab.type("Replies", "Hi Ann,\nDone.\n\nHi Bo,\nDone.")
  expect tab.texts(css(".tally")) == ["2 replies. The first is Hi Ann, Done."]
  tab.type("What divides one reply from the next", "One reply on each line")
  expect tab.texts(css(".tally")) == ["4 replies. The first is Hi Ann,"]
  tab.type("What divides one reply from the next", "A line of dashes (---)")
  expect tab.has_text(css(".tally"), "only one reply") and tab.is_disabled("Find the templates")
}

test "a pile that's too large is refused" {
  tab = open_tab("/")
  tab.paste("Replies", "Done.\n".repeat(3000))
  expect not tab.is_disabled("Find the templates")
  tab.paste("Replies", "Done.")
  expect tab.texts(css(".tally")) == ["That's 3,001 replies, and the most is 3,000."]
  expect tab.is_disabled("Find the templates")
}

test "an edit to the pile counts only once it's confirmed" {
  tab = open_with(small_pile())
  tab.click("Edit the pile")
  tab.type("Replies", "One.\nTwo.")
  tab.click("Cancel")
  expect headline(tab) == "15 replies: 2 templates and 1 leftover"

  tab.click("Edit the pile")
  expect tab.value("Replies") == small_pile().join("\n---\n")
  tab.type("Replies", "One.\nTwo.")
  tab.click("Find the templates")
  settle()
  expect headline(tab) == "2 replies: 0 templates and 2 leftovers"
}
