import ./pile { Choice }
import ./sheets/drawn_sheets { DrawnSheet }
import ./sheets/grid
import ./testing/piles { desk, four_replies }

table File | file_name: Str | text: Str {
  desk     | "desk.csv"     | desk
  windows  | "windows.csv"  | "Id;Reply\r\n1;Your Elm is back.\r\n2;Your Fig is back.\r\n"
  old_mac  | "old_mac.tsv"  | "Id\tReply\r1\tYour Gem is back.\r2\tYour Hat is back.\r"
  heading  | "heading.csv"  | "Id,Reply"
  empty    | "empty.csv"    | ""
  letter   | "letter.txt"   | "Hi Jo,\n\nIt's back."
  ruled    | "ruled.txt"    | "Done.\n---\nMara\n===\nSorry.\n===\nBye."
}

fn File.opened(self) -> OpenedFile { OpenedFile { name: @file_name, text: @text } }

// What the lead can do before she sorts. She only chooses a divider for text that's there.
type Step =
  | open(List<File>)
  | divide(Divider)
  | choose(part: u8, DrawnChoice)
  | add_line
  | paste_over(File)
  | empty
  | sort

// A number picks among the joined files or the columns, and wraps round.
type DrawnChoice = separator(grid.Separator?) | column(u8)

// It's none if the page would offer no such choice.
fn DrawnChoice.offered_for(self, pile: Pile) -> Choice? {
  headings = (try pile.reading().cut).headings
  if pile.text.is_blank() { return none }
  match self {
    :separator(separator) => :separator(separator)
    :column(pick) => if headings.is_empty() { none } else { :column(Int(pick) % headings.size) }
  }
}

// A browser's field turns each line ending into an LF.
fn in_field(text: Str) -> Text { text.replace("\r\n", "\n").replace("\r", "\n") }

fn Draft.take_step(edit self, step: Step) {
  match step {
    :open(files) => @add_files(files.map(file => file.opened()))
    :divide(divider) => if not @pile.text.is_blank() { @set_divider(divider) }
    :choose(pick, drawn) => if @joined.is_empty() {
      if drawn.offered_for(@pile) is some(choice) { @choose(choice) }
    } else {
      at = Int(pick) % @joined.size
      if drawn.offered_for(@joined[at].pile) is some(choice) { @choose_for(at, choice) }
    }
    :add_line => @set_text("{in_field(@pile.text)}\nOne more.")
    :paste_over(file) => @set_text(in_field(file.text))
    :empty => @set_text("")
    :sort => self = Draft { pile: @pile }
  }
}

fn drafted(steps: [Step]) -> Draft {
  var draft = Draft { pile: Pile {} }
  for step in steps { draft.take_step(step) }
  draft
}

test "new text is read as on a fresh page, whatever was there before" (steps: List<Step>) {
  var draft = drafted(steps)
  if each(false, true) { draft.set_text(each("", " \n")) }
  text = each("¡Hola!\n\nUno\n---\n¡Hola!\n\nDos…", "№,Answer\n1,Uno\n2,Dos…")
  draft.set_text(text)
  expect draft == Draft { pile: Pile { text } }
}

test "a divider that's chosen for an empty box stays for the next text" (
  steps: List<Step>,
  divider: Divider,
) {
  var draft = drafted(steps + [:empty])
  draft.set_divider(divider)
  draft.set_text(desk)
  expect draft == Draft { pile: Pile { text: desk, divider } }
}

test "an edit that leaves half of the text keeps the divider and the separator" (
  steps: List<Step>,
  place: u8,
) {
  var draft = drafted(steps)
  (before, text) = (copy draft.pile, in_field(draft.pile.text))
  if text.is_blank() { return }

  length = text.size / each(2, 10)
  from = Int(place) % (text.size - length + 1)
  draft.set_text("{text[..from]}{each("", "#")}{text[from + length..]}")
  expect draft.pile.divider == before.divider
    and draft.pile.layout.separator == before.layout.separator
}

test "an edit that leaves less than half of the text puts everything back to the guess" {
  var draft = pasted(desk, 2)
  (length, from) = (desk.size / 2 + 1, each(0, 40, desk.size - desk.size / 2 - 1))
  text = "{desk[..from]}#{desk[from + length..]}"
  draft.set_text(text)
  expect draft == Draft { pile: Pile { text } }
}

fn pasted(text: Str, column: Size) -> Draft {
  var draft = Draft { pile: Pile { text } }
  draft.choose(:column(column))
  draft
}

test "a column stays chosen while a row is typed, a key at a time" {
  var draft = pasted(desk, 2)
  for key in `105,Help,"Hi Ed, your Elm is back."`.chars {
    draft.set_text("{draft.pile.text}{key}")
  }

  expect draft.pile.replies() == four_replies + ["Hi Ed, your Elm is back."]
}

test "a chosen column outlasts a quotation mark that's typed anywhere, and taken out again" {
  var draft = pasted(desk, 2)
  at = each(0..desk.size)
  draft.set_text("{desk[..at]}\"{desk[at..]}")
  draft.set_text(desk)
  expect draft.pile.replies() == four_replies
}

test "changing the separator puts the column back to the guess" {
  var draft = pasted(desk, 2)
  draft.choose(:separator(each(none, some(grid.Separator.tabs))))
  draft.choose(:separator(:commas))
  expect draft.pile.replies() == Pile { text: desk }.replies()
}

test "a column that has no heading goes with its last cell" {
  var draft = pasted("Id,Reply\n1,Your Axe is back.\n2,Done.", 1)
  draft.set_text("{draft.pile.text},Mara")
  draft.choose(:column(2))
  expect draft.pile.replies() == ["Mara"]
  draft.set_text(draft.pile.text.replace(",Mara", ""))
  expect draft.pile.replies() == ["Your Axe is back.", "Done."]
}

test "when a column is removed row by row, the chosen one is kept unless it's that one" {
  (chosen, removed) = (each(0..4), each(0..4))
  var rows: List<List<Text>> = [["Id", "Message", "Reply", "Agent"]]
  for id in 1..=3 {
    rows.push(["{id}", "I lost {id} of my axes.", "Here are {id}.", "Mara {id}"])
  }

  wanted = rows[1..].map(row => row[chosen])

  var draft = pasted(text_of(rows), chosen)
  for at in 0..rows.size {
    rows[at].remove(removed)
    draft.set_text(text_of(rows))
  }

  if chosen == removed {
    expect draft.pile.layout.column is none
  } else {
    expect draft.pile.replies() == wanted
  }
}

fn text_of(rows: [List<Text>]) -> Text { rows.map(row => row.join(",")).join("\n") }

test "opening files adds their replies to those in the box, whatever was chosen" (
  steps: List<Step>,
) {
  var draft = drafted(steps)
  before = draft.pile.replies().map(reply => in_field(reply))
  draft.take_step(:open([:windows]))
  expect draft.pile.replies() == before + ["Your Elm is back.", "Your Fig is back."]
}

test "no choice loses what was typed, before or after files were added" (
  steps: List<Step>,
  files: List<File>,
  choices: List<(u8, DrawnChoice)>,
) {
  var draft = drafted(steps + [:add_line, :open(files)])
  typed = draft.joined.first()?.pile.text else draft.pile.text
  expect typed.ends_with("One more.")
  for (pick, drawn) in choices {
    draft.take_step(:choose(pick, drawn))
    expect typed == (draft.joined.first()?.pile.text else draft.pile.text)
  }
}

type DrawnSheets = List<DrawnSheet> where it.size <= 3

// What's expected is worked out from the cells that were drawn.
test "each joined sheet gives the column that was last chosen for it" (
  first: DrawnSheet,
  more: DrawnSheets,
  picks: List<(u8, u8)>,
) {
  sheets = [first, first] + more
  var draft = Draft { pile: Pile {} }
  for drawn in sheets {
    draft.add_files([OpenedFile { name: "a.csv", text: drawn.text() }])
  }

  var replies = sheets.map(drawn => drawn.replies()), told = sheets.map(drawn => drawn.heading())
  for (file, pick) in picks {
    at = Int(file) % sheets.size
    column = Int(pick) % sheets[at].names().size
    draft.choose_for(at, :column(column))
    (replies[at], told[at]) =
      (sheets[at].filled_cells(column), Text(sheets[at].names()[column].text.trim()))
    expect draft.pile.replies() == replies.flat_map(it => it)
    expect draft.sources().filter_map(source => source.omissions.heading) == told
  }
}

test "a choice leaves the divider that the lead gave the joined text" {
  var draft = drafted([:open([:letter]), :open([:desk]), :divide(:line_break)])
  draft.choose_for(1, :column(2))
  expect draft.pile.divider == Divider.line_break and draft.pile.text.ends_with(four_replies[3])
}
