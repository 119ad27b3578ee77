import test_tabs { BrowserTab, css, open_tab }
import ../drawn_sheets { DrawnSheet }
import ../helpers { four_replies, headline, open_files, settle, ticket_rows, tickets }
import ../pile { Pile }

with test_tabs

const divider = "What divides one reply from the next"

// The replies in the form as it stands.
fn replies_in(tab: BrowserTab) -> List<Text> {
  Pile { text: tab.value("Replies"), divider: pile.Divider.from_name(tab.value(divider)) }.replies()
}

fn tally(tab: BrowserTab) -> Text { tab.texts(css(".tally")).join("|") }

test "a help desk's export is sorted into one template, and is the same after a reload" {
  tab = open_tab("/")
  open_files(tab, [("tickets.csv", tickets())])
  expect tally(tab) == "4 replies. The first is {four_replies[0]}"
  tab.click("Find the templates")
  for _ in 0..2 {
    settle()
    expect headline(tab) == "4 replies: 1 template and 0 leftovers"
    tab.click("Copy template")
    expect tab.copied() == "Hi \{\{player_name}}, your \{\{item}} is back in your bag.\n"
    tab.reload()
  }
}

test "two exports that are opened together give the replies of each" {
  tab = open_tab("/")
  open_files(tab, [("tickets.csv", tickets()), ("MARCH.CSV", tickets())])
  expect tally(tab) == "8 replies. The first is {four_replies[0]}"
  expect replies_in(tab) == four_replies + four_replies
}

test "a CSV file is a sheet, whatever shape it has" {
  quoted = four_replies.map(reply => "\"{reply}\"\n").join("")
  short = "Ticket No.,Reply\n1,Your Axe is back.\n2,Your Cap is back."
  cases: List<(Text, Text, List<Text>)> = [
    ("tickets.csv", "{tickets()}Total,4\n", four_replies),
    ("short.csv", short, ["Your Axe is back.", "Your Cap is back."]),
    ("column.csv", "Reply\n{quoted}", four_replies),
    ("bare.csv", ticket_rows(), four_replies[1..].list()),
  ]
  (name, text, replies) = cases[each(0..4)]
  tab = open_tab("/")
  open_files(tab, [(name, text)])
  expect tally(tab) == "{replies.size} replies. The first is {replies[0]}"
  expect replies_in(tab) == replies
}

table Ending | text: Str {
  csv        | ".csv"
  tsv        | ".tsv"
  upper_csv  | ".CSV"
  mixed_tsv  | ".txt.Tsv"
}

type DrawnFile = sheet(DrawnSheet, Ending) | letter
type DrawnFiles = List<DrawnFile> where it.size <= 4

const letter: List<Text> = ["Hi Jo,it's back."]

test "each file that's opened adds its own replies, in order" (files: DrawnFiles) {
  set_time_limit(120s)
  tab = open_tab("/")
  var expected = List<Text>()
  for at, file in files {
    (name, text, replies) = match file {
      :sheet(drawn, ending) => ("{at}{ending.text}", drawn.text(), drawn.replies())
      :letter => ("{at}.csv.txt", letter[0], letter)
    }

    tab.add_file(name, "text/plain", text.bytes)
    tab.type(css("input[type=file]"), name)
    expected.append(replies)
    expect replies_in(tab) == expected
  }
}
