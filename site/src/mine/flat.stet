// A reply with its spacing normalized, which is how a pattern is matched against it.
import crc
import unicode
import ../pile
import ./seams { Seams }

// Replies have the same key if they have the same words on the same lines, and are then always
// lined up alike. It's saved, so it has to be worked out the same way in every version.
//
// Values are kept by this, and names by the `Mark` in naming/marks.stet. A mark won't do here,
// since the lines decide where a value can end, and two replies with one key get each other's
// corrections.
pub type Key = Text

// `marked` is `text` with a line break, in place of the space, wherever the reply has a blank line.
// `lined` also has a CR for each other line break.
pub type Flat {
  pub readonly text: Text,
  pub readonly marked: Text,
  pub readonly key: Key,
  lined: Text,
}

pub fn Flat.of(reply: Str) -> Flat {
  var lined = "", gap = ""
  for line in pile.lines_of(unicode.trim(reply)) {
    words = unicode.words(line)
    if words.is_empty() {
      gap = "\n"
      continue
    }

    lined.add(gap)
    lined.add(words.join(" "))
    gap = "\r"
  }

  marked = lined.replace("\r", " ")
  key = "{crc.crc32(0, lined).hex(8)}{crc.crc32c(0, lined).hex(8)}"
  Flat { text: marked.replace("\n", " "), marked, key, lined }
}

pub fn Flat.seams(self) -> Seams { Seams.of(@lined.replace("\n", "\n\n")) }

pub fn Flat.has_space_at(self, at: Size) -> Bool { @text.get(at) == ' ' }

// Returns how far a filled template has got once it writes a space at `at`. One that's at either
// end, or follows another, counts for nothing.
pub fn Flat.after_space(self, at: Size) -> Size? {
  if at == 0 or at == @text.size or @has_space_at(at - 1) { return at }
  if @has_space_at(at) { at + 1 } else { none }
}

// Returns the end of the next character that isn't a space.
pub fn Flat.next_end(self, at: Size) -> Size? {
  var end = at + if @has_space_at(at) { 2 } else { 1 }
  if end > @text.size { return none }
  while not @text.is_boundary(end) { end += 1 }
  end
}

pub fn Flat.has_blank_line_at(self, at: Size) -> Bool { @marked.get(at) == '\n' }

test "a reply's key follows its words and lines, and not its other spacing" {
  flat = Flat.of(" Hi\u{a0} Ann,\r\n \r\n\r\nAll\tdone\r\nnow. ")
  expect (flat.text, flat.marked) == ("Hi Ann, All done now.", "Hi Ann,\nAll done now.")
  expect flat.key == Flat.of("Hi Ann,\n\nAll done\nnow.").key
  expect flat.key != Flat.of(each("Hi Ann,\nAll done\nnow.", "Hi Ann,\n\nAll done now.")).key
}

// These are CRC-32's and CRC-32C's published check values.
expect Flat.of("123456789").key == "cbf43926e3069283"
