import json
import test_tabs { BrowserTab, css, open_tab }
import ../pile { Pile }
import ../testing/page_steps { headline, notices, open_files, paste_over, reload, settle, tally }
import ../testing/piles { desk, four_replies }

with test_tabs

const plain = "Id,Reply\n1,Your Elm is back.\n2,Your Fig is back."

fn opened(files: [(Text, Text)]) -> BrowserTab {
  tab = open_tab("/")
  open_files(tab, files)
  tab
}

fn options(tab: BrowserTab, label: Str) -> List<Text> {
  tab.texts(css("select[aria-label='{label}'] option"))
}

// Sorts the pile, and gives the replies that were saved.
fn sorted_replies(tab: BrowserTab) -> List<Text> {
  tab.click("Find the templates")
  settle()
  json.decode<Pile>(tab.stored(:local, "pile") else "\{}").replies()
}

test "a sheet starts at the guess, whether it's opened or pasted" {
  tab = open_tab("/")
  if each(false, true) { open_files(tab, [("desk.csv", desk)]) } else { tab.paste("Replies", desk) }
  expect options(tab, "Separator")
    == ["Best guess: Commas", "Commas", "Semicolons", "Tabs", "A single column"]
  expect options(tab, "Column")
    == ["Best guess: Player message", "Ticket", "Player message", "Reply"]
  expect tab.value("Separator") == "" and tab.value("Column") == ""
  expect tally(tab)
    == "4 replies. The first is My axe vanished after the patch … need it for tonight's raid."
}

test "text that isn't a sheet has no separator or column, and nor has an empty box" {
  tab = opened([("desk.csv", desk)])
  expect tab.count(css(".sheet-choices")) == 1
  tab.type("What divides one reply from the next", "One reply on each line")
  expect tab.count(css(".sheet-choices")) == 0
  tab.type("Replies", "")
  tab.type("What divides one reply from the next", "Spreadsheet rows (CSV)")
  expect tab.count(css(".sheet-choices")) == 0
}

test "the chosen column is sorted, and is still chosen after a reload" {
  tab = opened([("desk.csv", desk)])
  tab.type("Column", "Reply")
  expect tally(tab) == "4 replies. The first is {four_replies[0]}"
  expect notices(tab) == ["desk.csv: The heading “Reply” was left out."]
  expect sorted_replies(tab) == four_replies
  for _ in 0..2 {
    expect headline(tab) == "4 replies: 1 template and 0 leftovers"
    expect notices(tab) == ["The heading “Reply” was left out."]
    tab.click("Copy template")
    expect tab.copied() == "Hi \{\{player_name}}, your \{\{item}} is back.\n"
    reload(tab)
  }

  tab.click("Edit the pile")
  expect tab.value("Column") == "2" and options(tab, "Column")[3] == "Reply"
}

test "a chosen column outlasts an added row, and its replies outlast an added file" {
  tab = opened([("desk.csv", desk)])
  tab.type("Column", "Reply")
  tab.paste("Replies", `105,Help,"Hi Ed, your Elm is back."`)
  expect tally(tab) == "5 replies. The first is {four_replies[0]}"
  open_files(tab, [("plain.csv", plain)])
  expect sorted_replies(tab)
    == four_replies + ["Hi Ed, your Elm is back.", "Your Elm is back.", "Your Fig is back."]
}

test "columns with the same heading can be told apart, and an empty one can't be sorted" {
  twice =
    "Text,Text,Note\nMy axe is gone again.,Axe restored.,\nMy cap is gone again.,Cap restored.,"
  tab = opened([("twice.csv", twice)])
  expect options(tab, "Column")[1..] == ["Text (column 1)", "Text (column 2)", "Note"]
  tab.type("Column", "Note")
  expect tab.is_visible("This column has no replies.") and tab.is_disabled("Find the templates")
  tab.type("Column", "Text (column 2)")
  expect not tab.is_visible("This column has no replies.")
  expect sorted_replies(tab) == ["Axe restored.", "Cap restored."]
}

test "a single column can be chosen, and then has no heading" {
  lines: List<Text> = [
    "Hi Ann,your Axe is back",
    "Hi Bo,your Cap is back",
    "Hi Cy,your Bow is back",
  ]
  tab = opened([("column.csv", lines.join("\n"))])
  expect notices(tab).size == 1
  tab.type("Separator", "A single column")
  expect notices(tab).is_empty() and not tab.screen().contains("heading")
  expect sorted_replies(tab) == lines
}

test "a sep= line gives the guess, and stays out of the replies when a single column is chosen" {
  lines: List<Text> = [
    "sep=;",
    "Id;Reply",
    "1;Hi Ann, your Axe is back.",
    "2;Hi Bo, your Cap is back.",
  ]
  tab = open_tab("/")
  tab.paste("Replies", lines.join("\n"))
  expect options(tab, "Separator")[0] == "Best guess: Semicolons"
  expect tally(tab) == "2 replies. The first is Hi Ann, your Axe is back."

  tab.type("Separator", "A single column")
  tab.click("Find the templates")
  reload(tab)
  expect headline(tab) == "2 replies: 0 templates and 2 leftovers"
  expect tab.texts(css("article .letter p")) == lines[2..]
  expect notices(tab) == ["The heading “Id;Reply” was left out."]
}

test "commas can be chosen where spaces follow them" {
  tab = opened([("spaced.csv", "Id, Reply\n1, Your Axe is back.\n2, Your Cap is back.")])
  expect options(tab, "Separator")[0] == "Best guess: A single column"
  tab.type("Separator", "Commas")
  expect sorted_replies(tab) == ["Your Axe is back.", "Your Cap is back."]
}

test "the warnings follow the choices, and a new separator puts the column back" {
  tab = opened([("a.csv", "Id,Reply;Agent\n1,Hi Ed, it's back.;Mara\n2,Done.;Jon")])
  tab.type("Separator", "Commas")
  tab.type("Column", "Id")
  expect notices(tab) == [
    "a.csv: The heading “Id” was left out.",
    "a.csv: A reply may be cut short or missing in 1 row with more cells than the heading.",
  ]

  tab.type("Separator", "Semicolons")
  expect tab.value("Column") == ""
    and notices(tab) == ["a.csv: The heading “Id,Reply” was left out."]
}

test "the column that's shown follows an edit of the heading" {
  tab = open_tab("/")
  tab.paste("Replies", desk)
  tab.type("Column", "Reply")
  tab.paste("Replies", "Total")
  expect tab.value("Column") == "2" and tally(tab) == "4 replies. The first is {four_replies[0]}"
  paste_over(tab, "{desk}Total".replace("Ticket,", "Ticket,A,"))
  expect tab.value("Column") == "3"
  paste_over(tab, "{desk}Total".replace("Ticket,", "Ticket,A,").replace(",Reply", ""))
  expect tab.value("Column") == "" and tab.value("Separator") == "commas"
}

test "a new sheet that's pasted over the old one starts at the guess" {
  tab = opened([("desk.csv", desk)])
  tab.type("Column", "Ticket")
  paste_over(tab, plain.replace(",", ";"))
  expect tab.value("Separator") == "" and tab.value("Column") == ""
  expect tally(tab) == "2 replies. The first is Your Elm is back."
}

test "the browser asks before a choice that hasn't been sorted is lost" {
  tab = opened([("desk.csv", desk)])
  _ = sorted_replies(tab)
  tab.click("Edit the pile")
  tab.type("Column", "Reply")
  tab.reload()
  expect tab.browser_messages() == ["Leave site?"]
}

const plain_replies: List<Text> = ["Your Elm is back.", "Your Fig is back."]

fn expect_joined(tab: BrowserTab, replies: [Text]) {
  expect tab.value("Replies") == replies.join("\n\n---\n\n")
  expect tally(tab) == "{replies.size} replies. The first is {replies[0]}"
}

test "files that are joined each have their own choices, until they're sorted" {
  tab = opened([("desk.csv", desk), ("plain.csv", plain)])
  tab.type("Column for desk.csv", "Reply")
  expect_joined(tab, four_replies + plain_replies)
  tab.type("Column for plain.csv", "Id")
  expect_joined(tab, four_replies + ["1", "2"])
  expect notices(tab)
    == ["desk.csv: The heading “Reply” was left out.", "plain.csv: The heading “Id” was left out."]

  expect sorted_replies(tab) == four_replies + ["1", "2"]
  tab.click("Edit the pile")
  expect tab.count(css(".sheet-choices")) == 0
}

test "a sheet that was edited in the box keeps its edit and its choices when it's joined" {
  tab = open_tab("/")
  tab.paste("Replies", desk)
  tab.type("Column", "Ticket")
  tab.paste("Replies", "105,Help,Done.")
  open_files(tab, [("plain.csv", plain), ("letter.txt", "Bye.")])
  expect tab.texts(css(".sheet-choices strong")) == ["Pasted text", "plain.csv"]
  expect tab.value("Column for Pasted text") == "0"
  tab.type("Column for Pasted text", "Reply")
  expect_joined(tab, four_replies + ["Done."] + plain_replies + ["Bye."])
}

test "an edit of the joined text ends its files' choices, and no later choice undoes it" {
  tab = opened([("desk.csv", desk), ("plain.csv", plain)])
  tab.type("Column for desk.csv", "Reply")
  tab.paste("Replies", " Bye.")
  expect tab.count(css(".sheet-choices")) == 0 and notices(tab).size == 2

  open_files(tab, [("more.csv", plain)])
  expect tab.texts(css(".sheet-choices strong")) == ["more.csv"]
  tab.type("Column for more.csv", "Id")
  expect_joined(tab, four_replies + ["Your Elm is back.", "Your Fig is back. Bye.", "1", "2"])
  expect notices(tab).size == 3
}

test "choices that leave the box empty can be changed, also after another file is opened" {
  tab = opened([("a.csv", "Reply,Note\nDone.,"), ("b.csv", "Reply,Note\nSorry.,")])
  for name in ["a.csv", "b.csv"] { tab.type("Column for {name}", "Note") }
  expect tab.value("Replies") == ""
  open_files(tab, [("plain.csv", plain)])
  tab.type("Column for b.csv", "Reply")
  expect_joined(tab, ["Sorry."] + plain_replies)
}

test "a sheet's choices fit a phone, however long the names are" {
  tab = opened([
    ("{"long".repeat(30)}.csv", "Id,{"Reply ".repeat(40)}\n1,Done."),
    ("desk.csv", desk),
  ])
  tab.resize(360, 740)
  expect tab.count(css(".sheet-choices")) == 2 and not tab.overflows_horizontally(css("html"))
}
