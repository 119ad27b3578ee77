// A pile while it's being put together from pasted text and files.
import ./pile { Divider, Pile, guess_divider }
import ./sheet { Layout, Omissions }

pub data OpenedFile { name: Text, text: Text }

fn OpenedFile.is_sheet(self) -> Bool {
  name = @name.lower_ascii()
  name.ends_with(".csv") or name.ends_with(".tsv")
}

// A file that's opened by itself is taken as if it had been pasted, unless its name makes it a
// sheet. An empty one sets no divider, since that would stay for whatever is pasted next.
fn OpenedFile.alone(self) -> Pile {
  claim result.text == @text
  claim (result.divider == Divider.sheet) == (@is_sheet() and not @text.is_blank())

  Pile {
    text: @text,
    divider: if @is_sheet() and not @text.is_blank() { some(:sheet) } else { none },
  }
}

// Among others, it's a single reply unless it's plainly divided.
fn OpenedFile.among_others(self) -> Pile {
  claim result.text == @text and if @is_sheet() { result.divider == Divider.sheet }

  divider = if @is_sheet() { Divider.sheet } else { guess_divider(@text) }
  Pile { text: @text, divider: if divider is :equals | :sheet { divider } else { :dashes } }
}

// `name` is a file's, and is empty for pasted text.
pub data Source { name: Text, omissions: Omissions }

// `file_name` is set while the pile is one file's own text. Once there are more, it only has their
// replies, so `joined` remembers what was left out of each.
pub data Draft { pile: Pile, file_name: Text = "", joined: List<Source> = [] }

pub fn Draft.add_files(edit self, files: [OpenedFile]) {
  // When files are joined, all that was left out of each is kept, to be told.
  spec earlier = (old @joined).size
  claim (old @joined).is_prefix_of(@joined)
  claim if files.size > 1 or (files.size == 1 and not (old @pile).text.is_blank()) {
    @joined.size == earlier + 1 + files.size
      and @joined[earlier]
        == Source { name: old @file_name, omissions: (old @pile).reading().omissions }
      and every at, file in files {
        @joined[earlier + 1 + at]
          == Source { name: file.name, omissions: file.among_others().reading().omissions }
      }
  }

  if files.is_empty() { return }
  if @pile.text.is_blank() and files is [only] {
    (@pile, @file_name) = (only.alone(), only.name)
    return
  }

  readings =
    [(@file_name, @pile.reading())] + files.map(file => (file.name, file.among_others().reading()))
  @joined.append(readings.map(((name, reading)) => Source { name, omissions: reading.omissions }))
  (@pile, @file_name) = (pile.of_replies(readings.flat_map(it => it.1.replies)), "")
}

pub fn Draft.set_text(edit self, text: Str) {
  claim @pile.text == text

  // New text keeps nothing of the old, but a divider that was chosen for an empty box is meant for
  // it.
  claim if (old @pile).text.is_blank() {
    self == Draft { pile: Pile { text, divider: (old @pile).divider } }
  } else if text.is_blank() or is_mostly_replaced((old @pile).text, text) {
    self == Draft { pile: Pile { text } }
  } else {
    @pile.divider == (old @pile).divider and @pile.layout.separator == (old @pile).layout.separator
  }

  if @pile.text.is_blank() {
    self = Draft { pile: Pile { text, divider: @pile.divider, layout: Layout {} } }
  } else if text.is_blank() or is_mostly_replaced(@pile.text, text) {
    self = Draft { pile: Pile { text } }
  } else {
    @pile = Pile { ..@pile, text, layout: @pile.layout.after_edit(@pile.text, text) }
  }
}

// One edit replaces one stretch of the text, so what it kept is at the two ends.
fn is_mostly_replaced(before: Str, after: Str) -> Bool {
  shown = before.replace("\r\n", "\n").replace("\r", "\n")  // A browser's field has no CRs.
  kept = min(shown.common_prefix(after).size + shown.common_suffix(after).size, after.size)
  2 * kept < shown.size
}
