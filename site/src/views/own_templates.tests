// What a template of mine does once it's saved.
import test_tabs { BrowserTab, css, role }
import ../testing/page_steps {
  contents, copied_template, counts, editor, facts, forecast, open_entry, open_with, reload,
  remove_template, rename, save, save_as, settle, values, write,
}
import ../testing/piles { for_four, small_pile, the_refunds }

with test_tabs

fn replace_in_text(tab: BrowserTab, part: Str, by: Str) {
  tab.click("Edit template")
  expect tab.value(editor).contains(part)
  write(tab, tab.value(editor).replace(part, by))
}

test "fields can be cut afresh, and each takes the shortest value that works" {
  tab = open_with(the_refunds())
  save_as(tab, `We have refunded {{price}} for {{item}} to {{player}} today.`)
  expect values(tab) == [
    "Reply #,price,item,player",
    "1,$4.99,Axe,Ann",
    "2,£7.50,Cap,Bo",
    "3,$9.99,Map,Hell to Cy",
    "4,£2.50,Orb,Di",
  ]
}

test "a tag that's used twice has one value, until it's separated" {
  tab = open_with(
    for_four("Your ITEM was lost. Your ITEM is back in your bag.")
      + ["Your Elm was lost. Your Fig is back in your bag."]
  )
  replace_in_text(tab, `{{item_2}}`, `{{item}}`)
  save(tab)
  expect counts(tab) == "4 1" and tab.is_visible("1 field")
  expect values(tab) == ["Reply #,item", "1,Axe", "2,Cap", "3,Bow", "4,Orb"]

  tab.click("Separate item")
  settle()
  expect counts(tab) == "5 0" and tab.is_visible("2 fields") and values(tab)[5] == "5,Elm,Fig"
  expect copied_template(tab) == `Your {{item}} was lost. Your {{item_2}} is back in your bag.`
}

const restart = "Please restart the game twice and then look in every one of the bags that you own."

fn nine_letters() -> List<Text> {
  for_four("Hi NAME,\n\nYour ITEM is back.")
    + [("Ed", "Elm"), ("Flo", "Fig"), ("Gus", "Hat"), ("Ivy", "Jar")].map(
      ((name, item)) => "Hi {name},\n\nYour {item} is back.\n\n{restart}"
    )
    + ["Hi Kim,\n\nSorry for the wait,\n\nYour Key is back."]
}

test "an optional paragraph gains replies, but a name can't run across a blank line" {
  tab = open_with(nine_letters())
  expect counts(tab) == "5 4 0"
  tab.click(css("nav .count", text: "4"))
  replace_in_text(tab, restart, "\{\{#restart}}{restart}\{\{/restart}}")
  expect forecast(tab) == "It would keep 4, gain 4 and lose 0."
  save(tab)
  expect counts(tab) == "8 1"
    and tab.texts(css(".optional small")) == ["Optional, in 4 of 8: restart"]
  expect values(tab)[4..6] == ["4,Di,Orb,", "5,Ed,Elm,yes"]
  open_entry(tab, "Leftovers")
  expect tab.texts(css("article h4")) == ["Reply 9"]
}

test "values stay as they were, through a reload, a renaming and another edit" {
  tab = open_with(
    [("Good morning Ann", "Axe"), ("Hi Bo", "Cap"), ("Hi Cy", "Bow"), ("Hello Di", "Orb")].map(
      ((start, item)) => "{start},\n\nYour {item} is back in your bag."
    )
  )
  replace_in_text(tab, "your bag", `{{place}}`)
  save(tab)
  rows: List<Text> = [
    "1,Good morning,Ann,Axe,your bag",
    "2,Hi,Bo,Cap,your bag",
    "3,Hi,Cy,Bow,your bag",
    "4,Hello,Di,Orb,your bag",
  ]
  expect values(tab) == [Text("Reply #,greeting,player_name,item,place")] + rows
  reload(tab)
  expect values(tab)[1..] == rows

  rename(tab, "field 1", "hello")
  reload(tab)
  expect values(tab) == [Text("Reply #,hello,player_name,item,place")] + rows
  replace_in_text(tab, "is back", `{{state}}`)
  save(tab)
  expect values(tab)[1] == "1,Good morning,Ann,Axe,is back,your bag"
}

test "a template with braces of its own can be saved unchanged" {
  tab = open_with(for_four(`Hi NAME, type {{help}} to get your ITEM back.`))
  (text, rows) = (copied_template(tab), values(tab))
  tab.click("Edit template")
  expect tab.texts(css("dialog code")) == ["<%item%>", "<%#name%>…<%/name%>"]
  save(tab)
  expect facts(tab).starts_with("Mine · Reproduces all 4")
  expect (copied_template(tab), values(tab)) == (text, rows)
}

test "one of the sample's templates can be saved unchanged, and no other template changes" {
  set_time_limit(120s)
  tab = test_tabs.open_tab("/")
  tab.click("Try a sample pile")
  settle()
  (listed, text, rows) = (contents(tab), copied_template(tab), values(tab))
  tab.click("Edit template")
  save(tab)
  expect facts(tab).starts_with("Mine") and copied_template(tab) == text
  expect rows.all(row => values(tab).has(row)) and contents(tab)[1..6] == listed[1..6]
}

test "renaming changes the tags and the name of a template of mine, and can't make two fields one" {
  tab = open_with(small_pile())
  tab.click("Edit template")
  save(tab)
  rename(tab, "the template", "Lost item")
  rename(tab, "field 1", "Who")
  rename(tab, "paragraph 3", "rating")
  rename(tab, "field 2", "who")
  expect tab.has_text(role(:alert), "This can't be who too.")
  reload(tab)
  expect values(tab)[..2] == ["Reply #,who,item,rating", "1,Ann,Axe,yes"]

  rename(tab, "field 1", "")
  expect tab.texts(css(".letter .tag")) == ["player_name", "item", "player_name"]

  open_entry(tab, "Your ban of … days")
  tab.click("Edit template")
  save(tab)
  rename(tab, "the template", "Lost item")
  expect contents(tab) == ["Lost item: 10", "Lost item 2: 4", "Leftovers: 1"]
}

test "separating keeps values that a fresh match would cut another way" {
  tab = open_with(for_four("Lost: Old ITEM today. Sent: Old ITEM now."))
  save_as(tab, `Lost: {{item}} today. Sent: {{item}} {{when}}.`)
  tab.click("Separate item")
  reload(tab)
  expect values(tab)[..2] == ["Reply #,item,item_2,when", "1,Old Axe,Old Axe,now"]
}

test "two paragraphs with one name have one column and one checkbox" {
  tab = open_with(["A\n\nB\n\nC", "B", "A\n\nB", "B"])
  tab.click("Edit the pile")
  tab.paste("Replies", "\n---\n{for_four("Your ITEM is back in your bag.").join("\n---\n")}")
  tab.click("Find the templates")
  settle()
  save_as(tab, "\{\{#x}}A\{\{/x}}\n\nB\n\n\{\{#x}}C\{\{/x}}")
  expect values(tab) == ["Reply #,x", "1,yes", "2,", "4,"]
  expect copied_template(tab) == "\{\{#x}}\nA\n\{\{/x}}\n\nB\n\{\{#x}}\n\nC\n\{\{/x}}"
  tab.click("Write a reply")
  tab.click("x")
  expect tab.texts(css(".letter p")) == ["A", "B", "C"]
}

test "a found template that has lost half of its replies can be renamed, separated and rejoined" {
  tab = open_with(small_pile().first_items(8))
  rename(tab, "the template", "Found")
  rename(tab, "field 2", "loot")
  tab.click("Separate player_name")
  settle()
  save_as(tab, "Hi \{\{a}},\n\nWe found \{\{b}}\n\nPlease rate this reply.")
  expect contents(tab) == ["Found: 4", "Found 2: 4", "Leftovers: 0"]

  open_entry(tab, "Found 2")
  rename(tab, "the template", "Rest")
  rename(tab, "field 2", "gear")
  rename(tab, "paragraph 3", "rating")
  tab.click("Rejoin fun")
  settle()
  expect values(tab)[..2] == ["Reply #,player_name,gear,rating", "5,Ed,Axe,"]

  open_entry(tab, "Found")
  remove_template(tab)
  expect contents(tab) == ["Rest: 8", "Leftovers: 0"] and values(tab)[1] == "1,Ann,Axe,yes"
}
