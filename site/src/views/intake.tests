import json
import test_tabs { BrowserTab, css, open_tab, role }
import ../pile { Pile }
import ../sheets/drawn_sheets { DrawnSheet }
import ../testing/page_steps { headline, notices, open_files, paste_over, reload, settle, tally }
import ../testing/piles { desk, four_replies, ticket_rows, tickets }

with test_tabs

const divider = "What divides one reply from the next"

// The replies in the form as it stands.
fn replies_in(tab: BrowserTab) -> List<Text> {
  Pile { text: tab.value("Replies"), divider: pile.Divider.from_name(tab.value(divider)) }.replies()
}

const reply_left_out = "The heading “Reply” was left out."

test "a help desk's export is sorted into one template, and is the same after a reload" {
  tab = open_tab("/")
  open_files(tab, [("tickets.csv", tickets())])
  expect tally(tab) == "4 replies. The first is {four_replies[0]}"
  tab.click("Find the templates")
  for _ in 0..2 {
    settle()
    expect headline(tab) == "4 replies: 1 template and 0 leftovers"
    tab.click("Copy template")
    expect tab.copied() == "Hi \{\{player_name}}, your \{\{item}} is back.\n"
    tab.reload()
  }
}

test "two exports that are opened together give the replies of each" {
  tab = open_tab("/")
  open_files(tab, [("tickets.csv", tickets()), ("MARCH.CSV", tickets())])
  expect tally(tab) == "8 replies. The first is {four_replies[0]}"
  expect replies_in(tab) == four_replies + four_replies
}

fn from_excel(sign: Str) -> Text {
  rows = [
    ["Id", "Agent", "Reply"],
    ["1", "Mara", "\"Hi Ann, your Axe is back.\""],
    ["2", "Dev", "\"Hi Bo, your Cap is back.\""],
  ]
  "sep={sign}\n{rows.map(row => row.join(sign)).join("\n")}"
}

test "Excel's sep= line is neither the heading nor a reply" {
  tab = open_tab("/")
  signs = each([","][..], [";"][..], [",", ";"][..])
  open_files(tab, List.filled_by(signs.size, at => ("{at}.csv", from_excel(signs[at]))))
  expect tally(tab) == "{2 * signs.size} replies. The first is Hi Ann, your Axe is back."
  expect notices(tab) == List.filled_by(signs.size, at => "{at}.csv: {reply_left_out}")
}

test "a CSV file is a sheet, whatever shape it has" {
  quoted = four_replies.map(reply => "\"{reply}\"\n").join("")
  short = "Ticket No.,Reply\n1,Your Axe is back.\n2,Your Cap is back."
  cases: List<(Text, Text, List<Text>)> = [
    ("tickets.csv", "{tickets()}Total,4\n", four_replies),
    ("short.csv", short, ["Your Axe is back.", "Your Cap is back."]),
    ("column.csv", "Reply\n{quoted}", four_replies),
    ("bare.csv", ticket_rows(), four_replies[1..].list()),
  ]
  (name, text, replies) = cases[each(0..4)]
  tab = open_tab("/")
  open_files(tab, [(name, text)])
  expect tally(tab) == "{replies.size} replies. The first is {replies[0]}"
  expect replies_in(tab) == replies
}

test "the page says which heading it left out of each file" {
  tab = open_tab("/")
  open_files(tab, [("bare.csv", ticket_rows())])
  bare = "bare.csv: The heading “{four_replies[0]}” was left out."
  expect notices(tab) == [bare]

  open_files(tab, [("tickets.csv", tickets()), ("MARCH.CSV", tickets()), ("a.txt", "Reply\nDone.")])
  open_files(tab, [("guessed.txt", "id,Answer\n1,Done."), ("column.tsv", "Thanks Ann\nDone.")])
  expect notices(tab) == [
    bare,
    "tickets.csv: {reply_left_out}",
    "MARCH.CSV: {reply_left_out}",
    "guessed.txt: The heading “Answer” was left out.",
    "column.tsv: The heading “Thanks Ann” was left out.",
  ]
}

test "pasted text has a heading only while it's read as a sheet" {
  tab = open_tab("/")
  tab.paste("Replies", tickets())
  tab.type(divider, "Spreadsheet rows (CSV)")
  expect tally(tab) == "4 replies. The first is {four_replies[0]}"
  expect notices(tab) == [reply_left_out]
  tab.type(divider, "One reply on each line")
  expect notices(tab).is_empty()
}

test "replies on lines of their own keep their commas, and have no heading" {
  tab = open_tab("/")
  tab.paste("Replies", four_replies.join("\n"))
  if each(false, true) { tab.type(divider, "Spreadsheet rows (CSV)") }
  expect replies_in(tab) == four_replies and not tab.screen().contains("heading")
}

test "a sheet that can't be read is reported, alone or among other files" {
  broken = "Ticket,Reply\n1,Done.\n2,\"Hi Bo, sorry.\n3,Done."
  report = "broken.csv: No replies were taken. Check the quotation marks and line ending on line 3."
  tab = open_tab("/")
  if each(false, true) {
    open_files(tab, [("broken.csv", broken), ("tickets.csv", tickets())])
  } else {
    open_files(tab, [("broken.csv", broken)])
    expect notices(tab) == [report] and tab.is_disabled("Find the templates")
    open_files(tab, [("tickets.csv", tickets())])
  }

  expect notices(tab) == [report, "tickets.csv: {reply_left_out}"]
  expect replies_in(tab) == four_replies
}

test "a row with more cells than the heading is reported" {
  tab = open_tab("/")
  open_files(tab, [("long.csv", "{tickets()}105,2026-03-05,Hi Ed, sorry.\n106,2026-03-06,Done.,")])
  expect notices(tab) == [
    "long.csv: {reply_left_out}",
    "long.csv: A reply may be cut short or missing in 1 row with more cells than the heading.",
  ]
}

test "what's said of files outlasts an edit, but not their text" {
  tab = open_tab("/")
  windows = "id,Reply\r\n1,\"Hi Ann,\r\nDone.\"\r\n"
  open_files(tab, [("a.csv", windows), ("b.csv", windows)])
  tab.paste("Replies", " Bye.")
  expect notices(tab) == ["a.csv: {reply_left_out}", "b.csv: {reply_left_out}"]
  tab.type("Replies", "One.\nTwo.")
  expect notices(tab).is_empty()
}

const three_letters =
  "Hi Ann,\n\nYour Axe is back.\n---\nHi Bo,\n\nYour Cap is back.\n---\nHi Cy,\n\nYour Bow is back."

test "new text isn't cut as the last file was" {
  tab = open_tab("/")
  open_files(tab, [("desk.csv", desk)])
  if each(false, true) {
    tab.click("Find the templates")
    reload(tab)
    tab.click("Edit the pile")
  }

  if each(false, true) { tab.type("Replies", "") }
  paste_over(tab, three_letters)
  expect tally(tab) == "3 replies. The first is Hi Ann, Your Axe is back."
  expect notices(tab).is_empty()
}

test "files that leave the box empty don't say how the next text is cut" {
  tab = open_tab("/")
  open_files(tab, [("a.csv", "")])
  if each(false, true) {
    open_files(tab, [("b.csv", "Id,Reply"), ("c.csv", "Id,Reply")])
  }

  tab.paste("Replies", three_letters.replace("---", "==="))
  expect tally(tab) == "3 replies. The first is Hi Ann, Your Axe is back."
}

test "a divider that's chosen while the box is empty stays for what's pasted next" {
  tab = open_tab("/")
  if each(false, true) {
    open_files(tab, [("desk.csv", desk)])
    tab.type("Replies", "")
  }

  tab.type(divider, "One blank line")
  tab.paste("Replies", three_letters)
  expect tally(tab) == "4 replies. The first is Hi Ann,"
}

// Such a pile opens at its results, and its first row used to be a reply.
test "a sheet that an earlier version saved without a heading says what's left out" {
  tab = open_tab("/")
  tab.store(:local, "pile", json.encode(Pile { text: ticket_rows(), divider: :sheet }))
  reload(tab)
  expect tab.has_text(css("h1"), "3 replies")
  expect notices(tab) == ["The heading “{four_replies[0]}” was left out."]
}

table Ending | text: Str {
  csv        | ".csv"
  tsv        | ".tsv"
  upper_csv  | ".CSV"
  mixed_tsv  | ".txt.Tsv"
}

type DrawnFile = sheet(DrawnSheet, Ending) | letter
type DrawnFiles = List<DrawnFile> where it.size <= 4

const letter: List<Text> = ["Hi Jo,it's back."]

test "each file that's opened adds its own replies, in order, and shows its heading" (
  files: DrawnFiles,
) {
  set_time_limit(120s)
  tab = open_tab("/")
  var expected = List<Text>(), told = List<Text>()
  for at, file in files {
    (name, text, replies) = match file {
      :sheet(drawn, ending) => ("{at}{ending.text}", drawn.text(), drawn.replies())
      :letter => ("{at}.csv.txt", letter[0], letter)
    }

    tab.add_file(name, "text/plain", text.bytes)
    tab.type(css("input[type=file]"), name)
    expected.append(replies)
    expect replies_in(tab) == expected

    if file is :sheet(drawn, _) {
      shown = drawn.heading().words().list().join(" ")
      said = if shown.is_empty() { Text("An empty heading") } else { "The heading “{shown}”" }
      told.push("{name}: {said} was left out.")
    }

    expect notices(tab) == told
  }
}

table Slip        | text: Str {
  quote           | "\""
  comma           | ","
  tab             | "\t"
  carriage_return | "\r"
}

test "a slip anywhere in a sheet loses no reply without a warning" (slip: Slip, place: u8) {
  set_time_limit(120s)
  text = tickets()
  at = Int(place) % text.size
  tab = open_tab("/")
  tab.paste("Replies", "One.\nTwo.")
  tab.add_file("a.csv", "text/csv", "{text[..at]}{slip.text}{text[at..]}".bytes)
  tab.type(css("input[type=file]"), "a.csv")

  kept = letters_of(tab.value("Replies"))
  is_whole = four_replies.all(reply => kept.contains(letters_of(reply)))
  expect is_whole or tab.is_visible(css(".notices .warning"))
}

fn letters_of(text: Str) -> List<u8> { text.bytes.filter(byte => byte is 'A'..='Z' | 'a'..='z') }

test "a heading doesn't count toward the largest pile" {
  tab = open_tab("/")
  tab.add_file("a.csv", "text/csv", "Ticket No.,Solved?,Reply\n{ticket_rows().repeat(750)}".bytes)
  tab.type(css("input[type=file]"), "a.csv")
  expect tally(tab) == "3,000 replies. The first is {four_replies[0]}"
  expect not tab.is_disabled("Find the templates")
}

type Move = add | confirm | reload
type Moves = List<(Bool, Move)> where it.size <= 8

test "a reply stays in its tab or in the saved pile, unless the lead was asked" (moves: Moves) {
  set_time_limit(120s)
  tabs = [open_tab("/"), open_tab("/")]
  var saved = List<Text>(), unsaved = [List<Text>(), List<Text>()], is_behind = [false, false]
  for step, (is_second, move) in moves {
    (mine, theirs) = if is_second { (1, 0) } else { (0, 1) }
    tab = tabs[mine]
    match move {
      :add => {
        if tab.count(css("textarea")) == 0 { tab.click("Edit the pile") }
        tab.paste("Replies", "One {step}.\nTwo {step}.\n")
        unsaved[mine].append(["One {step}.", "Two {step}."])
      }
      :confirm => if not unsaved[mine].is_empty() {
        tab.click("Find the templates")
        expect tab.count(role(:button, "Replace it")) == if is_behind[mine] { 1 } else { 0 }
        if is_behind[mine] {
          tab.click("Go back")
        } else {
          saved.append(replace(edit unsaved[mine], []))
          is_behind[theirs] = not unsaved[theirs].is_empty()
        }
      }
      :reload => {
        asked = tab.browser_messages().size
        tab.reload()
        expect tab.browser_messages().size == asked + if unsaved[mine].is_empty() { 0 } else { 1 }
        (unsaved[mine], is_behind[mine]) = ([], false)
      }
    }

    settle()
    expect json.decode<Pile>(tab.stored(:local, "pile") else "\{}").replies() == saved
    for at, replies in unsaved { expect replies.all(reply => replies_in(tabs[at]).has(reply)) }
  }
}
