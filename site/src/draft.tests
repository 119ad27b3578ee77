import ./helpers { desk }

table File | file_name: Str | text: Str {
  desk     | "desk.csv"     | desk
  windows  | "windows.csv"  | "Id;Reply\r\n1;Your Elm is back.\r\n2;Your Fig is back.\r\n"
  old_mac  | "old_mac.tsv"  | "Id\tReply\r1\tYour Gem is back.\r2\tYour Hat is back.\r"
  heading  | "heading.csv"  | "Id,Reply"
  empty    | "empty.csv"    | ""
  letter   | "letter.txt"   | "Hi Jo,\n\nIt's back."
  ruled    | "ruled.txt"    | "Done.\n---\nMara\n===\nSorry.\n===\nBye."
}

fn File.opened(self) -> OpenedFile { OpenedFile { name: @file_name, text: @text } }

// What the lead can do before she sorts. She only chooses a divider for text that's there.
type Step = open(List<File>) | divide(Divider) | add_line | paste_over(File) | empty | sort

// A browser's field turns each line ending into an LF.
fn in_field(text: Str) -> Text { text.replace("\r\n", "\n").replace("\r", "\n") }

fn drafted(steps: [Step]) -> Draft {
  var draft = Draft { pile: Pile {} }
  for step in steps {
    match step {
      :open(files) => draft.add_files(files.map(file => file.opened()))
      :divide(divider) => if not draft.pile.text.is_blank() { draft.pile.divider = divider }
      :add_line => draft.set_text("{in_field(draft.pile.text)}\nOne more.")
      :paste_over(file) => draft.set_text(in_field(file.text))
      :empty => draft.set_text("")
      :sort => draft = Draft { pile: draft.pile }
    }
  }

  draft
}

test "new text is read as on a fresh page, whatever was there before" (steps: List<Step>) {
  var draft = drafted(steps)
  if each(false, true) { draft.set_text(each("", " \n")) }
  text = each("¡Hola!\n\nUno\n---\n¡Hola!\n\nDos…", "№,Answer\n1,Uno\n2,Dos…")
  draft.set_text(text)
  expect draft == Draft { pile: Pile { text } }
}

test "a divider that's chosen for an empty box stays for the next text" (
  steps: List<Step>,
  divider: Divider,
) {
  var draft = drafted(steps + [:empty])
  draft.pile.divider = divider
  draft.set_text(desk)
  expect draft == Draft { pile: Pile { text: desk, divider } }
}

test "an edit that leaves half of the text keeps the divider" (steps: List<Step>, place: u8) {
  var draft = drafted(steps)
  (divider, text) = (draft.pile.divider, in_field(draft.pile.text))
  if text.is_blank() { return }

  length = text.size / each(2, 10)
  from = Int(place) % (text.size - length + 1)
  draft.set_text("{text[..from]}{each("", "#")}{text[from + length..]}")
  expect draft.pile.divider == divider
}
