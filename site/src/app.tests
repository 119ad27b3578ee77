import test_tabs { css, open_tab, role }
import ./testing/page_steps { add_reply, headline, open_with, reload, rename, settle, slide }
import ./testing/piles { small_pile }

with test_tabs

test "a pasted pile is sorted, and is still there after a reload" {
  tab = open_with(small_pile())
  expect headline(tab) == "15 replies: 2 templates and 1 leftover"
  reload(tab)
  expect headline(tab) == "15 replies: 2 templates and 1 leftover"
}

test "the sample can be tried with one press" {
  set_time_limit(120s)
  tab = open_tab("/")
  tab.click("Try a sample pile")
  settle()
  expect headline(tab) == "240 replies: 6 templates and 17 leftovers"
}

test "the tally follows the divider, and one reply isn't enough" {
  tab = open_tab("/")
  expect tab.is_disabled("Find the templates")
  tab.type("Replies", "Hi Ann,\nDone.\n\nHi Bo,\nDone.")
  expect tab.texts(css(".tally")) == ["2 replies. The first is Hi Ann, Done."]
  tab.type("What divides one reply from the next", "One reply on each line")
  expect tab.texts(css(".tally")) == ["4 replies. The first is Hi Ann,"]
  tab.type("What divides one reply from the next", "A line of dashes (---)")
  expect tab.has_text(css(".tally"), "only one reply") and tab.is_disabled("Find the templates")
}

test "a pile that's too large is refused" {
  tab = open_tab("/")
  tab.paste("Replies", "Done.\n".repeat(3000))
  expect not tab.is_disabled("Find the templates")
  tab.paste("Replies", "Done.")
  expect tab.texts(css(".tally")) == ["That's 3,001 replies, and the most is 3,000."]
  expect tab.is_disabled("Find the templates")
}

test "an edit to the pile counts only once it's confirmed" {
  tab = open_with(small_pile())
  tab.click("Edit the pile")
  tab.type("Replies", "One.\nTwo.")
  tab.click("Cancel")
  expect headline(tab) == "15 replies: 2 templates and 1 leftover"

  tab.click("Edit the pile")
  expect tab.value("Replies") == small_pile().join("\n---\n")
  tab.type("Replies", "One.\nTwo.")
  tab.click("Find the templates")
  settle()
  expect headline(tab) == "2 replies: 0 templates and 2 leftovers"
}

test "a sheet can be opened, and more files added to it" {
  tab = open_tab("/")
  tab.add_file("tickets.csv", "text/csv", "id,reply\n1,\"Hi Ann,\n\nDone.\"\n2,So sorry.\n".bytes)
  tab.add_file("one.txt", "text/plain", "Hi Bo,\n\nDone.\n\nMara".bytes)
  tab.add_file("photo.png", "image/png", [0xff, 0xfe, 0x80])
  tab.drop_files(css(".drop-zone"), ["tickets.csv"])
  expect tab.texts(css(".tally")) == ["2 replies. The first is Hi Ann, Done."]

  tab.drop_files(css(".drop-zone"), ["photo.png", "one.txt"])
  expect tab.value("Replies")
    == "Hi Ann,\n\nDone.\n\n---\n\nSo sorry.\n\n---\n\nHi Bo,\n\nDone.\n\nMara"
  expect tab.has_text(role(:alert), "Couldn't read photo.png.")
}

test "starting over asks first, and then leaves nothing behind" {
  tab = open_with(small_pile())
  rename(tab, "field 2", "loot")
  tab.click("Separate player_name")
  slide(tab, "Smallest template", 5)
  tab.click("Start over")
  tab.click("Cancel")
  expect tab.value("Name of field 2") == "loot"

  tab.click("Start over")
  tab.click("Remove them")
  expect tab.value("Replies") == ""
  tab.reload()
  tab.paste("Replies", small_pile().join("\n---\n"))
  tab.click("Find the templates")
  settle()
  expect tab.value("Name of field 2") == "item" and tab.value("Smallest template") == "4"
  expect tab.is_visible("2 fields")
}

test "a pile that there's no room to save is still sorted" {
  tab = open_tab("/")
  tab.set_storage_full(true)
  tab.paste("Replies", small_pile().join("\n---\n"))
  tab.click("Find the templates")
  settle()
  rename(tab, "field 2", "loot")
  slide(tab, "Smallest template", 5)
  expect headline(tab) == "15 replies: 1 template and 5 leftovers"
  expect tab.value("Name of field 2") == "loot"
}

test "two tabs keep each other's names" {
  first = open_with(small_pile())
  second = open_tab("/")
  settle()
  first.type("Name of field 1", "who")
  rename(second, "field 2", "loot")
  first.press("enter")
  settle()
  for tab in [first, second] {
    expect tab.texts(css(".letter .tag")) == ["who", "loot", "who"]
  }
}

test "every screen fits a phone" {
  set_time_limit(120s)
  tab = open_tab("/")
  tab.resize(360, 740)
  expect not tab.overflows_horizontally(css("html"))
  tab.click("Try a sample pile")
  settle()
  for target in ["Line-up", "Values", "Write a reply", "Template", css("nav .loose")] {
    tab.click(target)
    expect not tab.overflows_horizontally(css("html"))
  }
}

test "clicking and typing at random never breaks the page" {
  set_time_limit(120s)
  tab = open_with(small_pile())
  tab.click(each("Template", "Line-up", "Values", "Write a reply"))
  tab.run_random_steps(40)
  expect tab.is_visible("Mail Merge in Reverse")
}

test "names and separations that an earlier version saved are kept, and can be changed" {
  tab = open_with(small_pile().first_items(5))
  tab.store(
    :local,
    "names",
    `{"pinned":[[1894364510,"Found"],[3423437658,"nick"],[3443988514,"rating"]]}`,
  )
  tab.store(:local, "separations", `{"pinned":[3423437658,2859380015]}`)
  reload(tab)
  expect tab.value("Name of the template") == "Found"
    and tab.value("Name of paragraph 3") == "rating"
  expect tab.texts(css(".letter .tag")) == ["player_name", "item", "nick"]

  rename(tab, "field 3", "")
  expect tab.texts(css(".letter .tag")) == ["player_name", "item", "fun"]
  tab.click("Rejoin fun")
  settle()
  expect tab.texts(css(".letter .tag")) == ["player_name", "item", "player_name"]
}

test "replies that are being pasted stay when another tab sorts a pile" {
  tab = open_tab("/")
  tab.paste("Replies", "One.\nTwo.")
  _ = open_with(small_pile())
  expect tab.is_visible("Replies") and tab.value("Replies") == "One.\nTwo."
}

test "an edit doesn't replace what another tab has added without asking" {
  tab = open_with(small_pile())
  other = open_tab("/")
  tab.click("Edit the pile")
  tab.paste("Replies", "\n---\nOne.\n---\nTwo.")
  add_reply(other, "Three.")
  tab.click("Find the templates")
  settle()
  expect headline(other) == "16 replies: 2 templates and 2 leftovers"

  tab.click("Replace it")
  settle()
  for it in [tab, other] {
    expect headline(it) == "17 replies: 2 templates and 3 leftovers"
  }
}

test "the browser asks before replies that haven't been sorted are lost" {
  tab = open_tab("/")
  tab.paste("Replies", "One.\nTwo.")
  tab.reload()
  expect tab.browser_messages() == ["Leave site?"]
}
