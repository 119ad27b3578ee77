// Cuts pasted text into replies.
import json { Json }
import unicode
import ./sheets/grid { Separator }
import ./sheets/guesses
import ./sheets/sheet { Layout, Reading }

// What stands between one reply and the next.
pub table Divider | label: Str {
  dashes          | "A line of dashes (---)"
  equals          | "A line of equals signs (===)"
  two_blank_lines | "Two blank lines"
  blank_line      | "One blank line"
  line_break      | "One reply on each line"
  sheet           | "Spreadsheet rows (CSV)"
}

// Without a `divider`, one is guessed from the text. The `layout` only counts in a sheet.
pub data Pile { text: Text = "", divider: Divider? = none, layout: Layout = Layout {} }
pub Pile is Json

pub fn Pile.reading(self) -> Reading {
  claim if @divider == Divider.sheet { sheet.is_reading_of(result, @text, @layout) }

  read(@text, @divider else guess_divider(@text), layout: @layout)
}

pub fn Pile.replies(self) -> List<Text> { @reading().replies }

// A choice of none goes back to the guess.
pub type Choice = separator(Separator?) | column(Size?)

// The guesses that a choice rests on are settled with it, or the next edit could change them.
pub fn Pile.choose(edit self, choice: Choice) {
  claim @text == old @text and @divider == Divider.sheet
  claim match choice {
    :separator(separator) => @layout == Layout { separator, column: none }
    :column(column) => @layout.column == column
      and @layout.separator == sheet.read(@text, old @layout).cut?.separator
  }

  @divider = :sheet
  @layout = match choice {
    :separator(separator) => Layout { separator, column: none }
    :column(column) => Layout { separator: sheet.read(@text, @layout).cut?.separator, column }
  }
}

// Joins replies by a divider that none of them has inside it.
pub fn of_replies(replies: [Text]) -> Pile {
  if replies.is_empty() { return Pile {} }

  lines = replies.flat_map(reply => lines_of(reply))
  if not lines.any(line => is_rule(line, '-')) {
    return Pile { text: replies.join("\n\n---\n\n"), divider: :dashes }
  }

  if not lines.any(line => is_rule(line, '=')) {
    return Pile { text: replies.join("\n\n===\n\n"), divider: :equals }
  }

  rows = replies.map(reply => ",\"{reply.replace("\"", "\"\"")}\"\n")
  Pile { text: "Note,Reply\n{rows.join("")}", divider: :sheet }
}

pub fn guess_divider(text: Str) -> Divider {
  if guesses.looks_like_sheet(text) { return :sheet }

  lines = lines_of(unicode.trim(text))
  dashes = lines.count(line => is_rule(line, '-'))
  equals = lines.count(line => is_rule(line, '='))
  if equals > dashes { return :equals }
  if dashes > 0 { return :dashes }
  if read(text, :two_blank_lines).replies.size > 1 { return :two_blank_lines }
  if lines.any(is_blank) { :blank_line } else { :line_break }
}

pub fn read(text: Str, divider: Divider, layout: Layout = Layout {}) -> Reading {
  claim if divider == :sheet { sheet.is_reading_of(result, text, layout) }

  lines = lines_of(text)
  parts = match divider {
    :dashes => lines.split_where(line => is_rule(line, '-')).map(part => part.join("\n"))
    :equals => lines.split_where(line => is_rule(line, '=')).map(part => part.join("\n"))
    :two_blank_lines => emptied(lines).join("\n").split_text("\n\n\n").map(part => Text(part))
    :blank_line => lines.split_where(is_blank).map(part => part.join("\n"))
    :line_break => lines
    :sheet => return sheet.read(text, layout)
  }

  replies = parts.map(part => Text(unicode.trim(part))).filter(reply => not reply.is_empty())
  Reading { replies }
}

pub fn lines_of(text: Str) -> List<Text> {
  text.replace("\r\n", "\n").replace("\r", "\n").lines().map(line => Text(line))
}

pub fn is_blank(line: Text) -> Bool { unicode.trim(line).is_empty() }

fn emptied(lines: [Text]) -> List<Text> {
  lines.map(line => if is_blank(line) { "" } else { line })
}

fn is_rule(line: Str, sign: u8) -> Bool {
  signs = unicode.trim(line)
  signs.size >= 3 and signs.bytes.all(byte => byte == sign)
}
