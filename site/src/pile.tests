import json
import ./sheets/drawn_sheets { Cell, DrawnSeparator, DrawnSheet }
import ./testing/piles { desk, four_replies, ticket_rows, tickets }

fn replies_in(text: Str) -> List<Text> { Pile { text }.replies() }

test "each usual way to divide replies is recognized" {
  two: List<Text> = ["Hi Ann,\n\nDone.", "Hi Bo,\n\nSorry."]
  between = each("\n---\n", "\r\n\r\n -------- \r\n", "\n====\n", "\n\n\n", "\n \n\t\n\n\n")
  expect replies_in(two.join(between)) == two
}

test "short replies can be divided by one blank line, or by none" {
  two: List<Text> = ["Hi Ann, done", "Hi Bo, sorry"]
  expect replies_in(two.join(each("\n", "\n\n", "\r"))) == two
}

test "dividers at the ends, or side by side, don't make empty replies" {
  expect replies_in("---\nOne\n---\n\n---\nTwo\n---\n") == ["One", "Two"]
  expect replies_in(each("", " \n\u{a0}\n", "---")).is_empty()
}

test "a chosen divider is used in place of the guess" {
  pile = Pile { text: "Done.\n---\nMara\n===\nSorry.\n---\nJon", divider: :equals }
  expect pile.replies() == ["Done.\n---\nMara", "Sorry.\n---\nJon"]
}

test "a help desk's export gives its wordiest column, without the heading" {
  text = "id,Reply,agent\n1,\"Hi Ann,\n\nDone.\",Mara\n2,\"Say \"\"hi\"\" to Bo.\",Jon\n"
  expect replies_in(text) == ["Hi Ann,\n\nDone.", "Say \"hi\" to Bo."]
}

test "a column that's copied from a spreadsheet keeps its commas and its first row" {
  text = "\"Hi Ann,\n\nDone.\"\nHi Bo, sorry, no.\n\"Hi Cy,\nYes.\"\n"
  expect replies_in(text) == ["Hi Ann,\n\nDone.", "Hi Bo, sorry, no.", "Hi Cy,\nYes."]
}

test "neither a quotation of several lines nor a greeting's comma makes a sheet" {
  quoting: List<Text> = ["You wrote:\n\"I lost\nmy axe\"\nIt's back.", "Done."]
  expect replies_in(quoting.join("\n---\n")) == quoting
  expect replies_in("Hi Ann,\nHi Bo,") == ["Hi Ann,", "Hi Bo,"]
}

table Line | text: Str {
  prose    | "Hi; \"Bo\",\tok | fine"
  dashes   | "---"
  equals   | "==="
  blank    | ""
}

test "replies that are joined come apart again, whatever dividers they hold" (
  middles: List<List<Line>>,
) {
  replies = middles.map(lines => "Hi,\n{lines.map(line => Text(line.text)).join("\n")}\nMara")
  expect of_replies(replies).replies() == replies
}

table Sign  | text: Str {
  dashes    | "\n---\n"
  equals    | "\r===\r"
  quote     | "\""
  comma     | ","
  semicolon | ";"
  tab       | "\t"
  bracket   | ")"
  digit     | "7"
  stop      | "Done."
  mark      | "\u{feff}"
}

test "joining keeps each reply's words, whatever it starts or ends with" (drawn: List<List<Sign>>) {
  replies = drawn
    .map(signs => Text(unicode.trim(signs.map(sign => Text(sign.text)).join(""))))
    .filter(reply => not reply.is_empty())
  reading = of_replies(replies).reading()
  expect reading.replies.map(spaced) == replies.map(spaced)
  expect reading.omissions.long_rows == 0 and reading.omissions.unreadable_line is none
}

fn spaced(reply: Text) -> Text { unicode.words(reply).map(word => Text(word)).join(" ") }

type Scrap = word | comma | quote | space | line_break

test "no word is lost or moved by cutting at lines" (scraps: List<Scrap>) {
  text = scraps
    .map(scrap => match scrap {
      :word => Text("word")
      :comma => ","
      :quote => "\""
      :space => " "
      :line_break => "\n"
    })
    .join("")
  divider = each(Divider.dashes, Divider.two_blank_lines, Divider.blank_line, Divider.line_break)
  expect unicode.words(read(text, divider).replies.join(" ")) == unicode.words(text)
}

fn replies_in_sheet(text: Str) -> List<Text> { Pile { text, divider: :sheet }.replies() }

test "the first row of a sheet is its heading, whatever it says" {
  separator = each(",", "\t", ";")
  heading = each("Ticket,Date of last update,Reply", "Ticket No.,Solved?,Reply")
  text = "{heading.replace(",", separator)}\n{ticket_rows(separator)}"
  expect replies_in_sheet(text) == four_replies
  expect replies_in_sheet(ticket_rows(separator)) == four_replies[1..]
}

test "a sheet needs neither quotation marks nor rows of one length" {
  expect replies_in_sheet("{tickets()}Total,4\n") == four_replies
  expect replies_in_sheet("Ticket No.,Reply\n1,Your Axe is back.\n2,Your Cap is back.")
    == ["Your Axe is back.", "Your Cap is back."]
  expect replies_in_sheet("Reply,Solved?\nYour Axe is back.\nYour Cap is back.")
    == ["Your Axe is back.", "Your Cap is back."]
}

test "a single column isn't cut at its punctuation" {
  column = each(
    "Hi Ann, your Axe is back.\nHi Bo, your Cap is back.",
    "Hi Ann, your \"Axe\" is back.\nHi Bo, your \"Cap\" is back.",
    "You now have 1,000 gold.\nYou now have 2,500 gold.",
    "Thanks for writing in to us,\nWe will look into it,",
    "Hi Ann,your Axe is back.\nHi Bo, your Cap is back.",
    "Your Axe is back. ;)\nYour Cap is back.",
    "Your Axe is back.\nYour Cap\tis back.\nYour Bow is back.",
  )
  expect replies_in_sheet(column).join("\n") == column
}

test "a sheet's replies are the filled cells under the heading of its wordiest column" (
  drawn: DrawnSheet,
) {
  expect replies_in_sheet(drawn.text()) == drawn.replies()
}

test "a chosen column's replies are its filled cells, under its heading" (
  drawn: DrawnSheet,
  pick: u8,
) {
  headings = drawn.names().map(name => Text(name.text.trim()))
  (separator, column) = (drawn.separator.choice, Int(pick) % headings.size)
  expect read(drawn.text(), :sheet, layout: Layout { separator, column }) == Reading {
    replies: drawn.filled_cells(column),
    omissions: sheet.Omissions { heading: headings[column] },
    cut: sheet.Cut { separator, column, headings },
  }
}

test "choosing what was guessed changes nothing" (signs: List<Sign>) {
  text = signs.map(sign => Text(sign.text)).join("")
  guessed = read(text, :sheet)
  cut = guessed.cut else panic("a sheet has a cut")
  layout = Layout { separator: cut.separator, column: each(none, some(cut.column)) }
  expect read(text, :sheet, layout: layout) == guessed
}

test "a chosen separator is used in place of the guess" {
  text = "A,B;C\tD\n1,22;333\t4"
  replies = Separator.all.map(
    separator => read(text, :sheet, layout: Layout { separator }).replies.join("|")
  )
  expect replies == ["22;333\t4", "333\t4", "1,22;333", "1,22;333\t4"]
}

test "any text after a sep= line is read as it is at that separator, until another is chosen" (
  signs: List<Sign>,
  named: DrawnSeparator,
  chosen: Separator?,
  has_mark: Bool,
) {
  rest = "{each("\n", "\r\n", "\r")}{signs.map(sign => Text(sign.text)).join("")}"
  text = "{if has_mark { "\u{feff}" } else { "" }}sep={named.text}{rest}"
  expect Pile { text, layout: Layout { separator: chosen } }.reading()
    == read(rest, :sheet, layout: Layout { separator: chosen else named.choice })
}

test "a line only names the separator if that's all it says, and it's a sheet's first" {
  expect replies_in_sheet(each("sep=,", "sep=\t\n")).is_empty()
  first = each("sep=", "sep=|", "sep=,,", "sep=;x")
  alone = Layout { separator: :single_column }
  expect read("{first}\nDone.", :sheet, layout: alone).omissions.heading == first
  expect read("Reply\nsep=,", :sheet, layout: alone).replies == ["sep=,"]
  expect read("sep=,\nDone.", :line_break).replies == ["sep=,", "Done."]
  expect read("sep=,\nId,Reply\n1,\"Hi", :sheet).omissions.unreadable_line == 3
}

test "a long row is reported if it may have shifted the chosen column" {
  text = "Id,Reply,Agent\n1,Hi Ed, your Axe is back.,"
  counts = [0, 1, 2].map(column => {
    read(text, :sheet, layout: Layout { separator: :commas, column }).omissions.long_rows
  })

  expect counts == [1, 1, 0]
}

test "a pile that was saved before there were choices reads as it did" {
  saved = json.decode<Pile>("\{\"text\":{json.encode(Text(desk))},\"divider\":\"sheet\"}")
  expect saved == Pile { text: desk, divider: :sheet }
  expect saved.replies().map(reply => Text(reply[..5])) == ["My ax", "I log", "The s", "Where"]
}

// A spreadsheet only quotes a copied cell that has several lines.
test "a copied column's replies are its filled cells, whole" (drawn: List<Cell>) {
  cells = [Cell.commas] + drawn
  text = cells.map(it => if it.text.has('\n') { "\"{it.text}\"" } else { Text(it.text) }).join("\n")
  expect replies_in_sheet(text) == cells.filter(it => it != :empty).map(it => Text(it.text.trim()))
}

test "a heading may be a whole question, or be short of cells itself" {
  asked = "Ticket,What did the agent say?\n1\n2,Your Axe is back.\n3\n4"
  expect replies_in_sheet(asked) == ["Your Axe is back."]
  expect replies_in_sheet("March\n{ticket_rows()}") == four_replies
}

test "the separator is the one between the cells, whatever is inside them" {
  text = each(
    "Amount, in gold;Reply\n1,5;Hi Ann, it's back.\n2,5;Hi Bo, it's back.",
    "Name,first\tReply\nAnn\tHi Ann, it's back.\nBo\tHi Bo, it's back.",
    "Ticket,Reply;text\n1,\"Hi Ann, it's back.\"\n2,\"Hi Bo, it's back.\"",
    "\"Hi Cy, it's back.\",\n\"Hi Ann, it's back.\",\n\"Hi Bo, it's back.\",",
  )
  expect replies_in_sheet(text) == ["Hi Ann, it's back.", "Hi Bo, it's back."]
}

test "a stray comma is reported even if the row ends in an empty cell" {
  text = each(
    "Ticket,Reply,Agent\n1,Your Cap is back.,Mara\n2,Hi Ed, your Axe is back.,\n3,All is well.,",
    "Name,Reply,Agent\nAnn,Your Cap is back.,Mara\nLee, Bo,It's back.,\nCy,All is well.,",
    "Ticket,Reply,\n1,Your Cap is back.,\n2,Hi Ed, your Axe is back.,\n3,All is well.,",
  )
  expect read(text, :sheet).omissions.long_rows == 1
}

// The other cells are short, so that the replies' column has the most text wherever it is.
test "a separator that should have been quoted loses no reply without a warning" (
  before: List<Bool>,
  after: List<Bool>,
  separator: DrawnSeparator,
  place: u8,
) {
  (left, right) = ([true] + before.first_items(2), after.first_items(2))
  heading = left.map(_ => Text("Id")) + ["Reply"] + right.map(_ => Text("Agent"))
  var rows = [heading] + List.filled(4, left.map(code) + ["It is back now."] + right.map(code))
  column = Int(place) % heading.size
  rows[2][column] = "Hi{separator.text}{rows[2][column]}"

  reading = read(rows.map(row => row.join(separator.text)).join("\n"), :sheet)
  is_whole = reading.replies == rows[1..].map(row => row[left.size])
  expect is_whole or reading.omissions.long_rows == 1
}

fn code(is_filled: Bool) -> Text {
  if is_filled { "x" } else { "" }
}
