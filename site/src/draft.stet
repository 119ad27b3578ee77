// A pile while it's being put together from pasted text and files.
import ./pile { Choice, Divider, Pile, guess_divider }
import ./sheets/edits
import ./sheets/sheet { Layout, Omissions }

pub data OpenedFile { name: Text, text: Text }

fn OpenedFile.is_sheet(self) -> Bool {
  name = @name.lower_ascii()
  name.ends_with(".csv") or name.ends_with(".tsv")
}

// A file that's opened by itself is taken as if it had been pasted, unless its name makes it a
// sheet. An empty one sets no divider, since that would stay for whatever is pasted next.
fn OpenedFile.alone(self) -> Pile {
  claim result.text == @text
  claim (result.divider == Divider.sheet) == (@is_sheet() and not @text.is_blank())

  Pile {
    text: @text,
    divider: if @is_sheet() and not @text.is_blank() { some(:sheet) } else { none },
  }
}

// Among others, it's a single reply unless it's plainly divided.
fn OpenedFile.among_others(self) -> Pile {
  claim result.text == @text and if @is_sheet() { result.divider == Divider.sheet }

  divider = if @is_sheet() { Divider.sheet } else { guess_divider(@text) }
  Pile { text: @text, divider: if divider is :equals | :sheet { divider } else { :dashes } }
}

// `name` is a file's, and is empty for pasted text.
pub data Source { name: Text, omissions: Omissions }

// One of the files that have been joined, or the text that they were added to.
pub data JoinedFile { name: Text, pile: Pile }

fn join(files: [JoinedFile]) -> Pile {
  pile.of_replies(files.flat_map(file => file.pile.replies()))
}

// `file_name` is set while the pile is one file's own text. Once there are more, it only has their
// replies, and `joined` has the files. After an edit, `sealed` just has what was left out of each.
pub type Draft {
  pub readonly pile: Pile,
  pub readonly file_name: Text = "",
  pub readonly joined: List<JoinedFile> = [],
  sealed: List<Source> = [],
}
  // A choice writes the text again from `joined`, so nothing else may be in it.
  claim @joined.is_empty() or @pile.text == join(@joined).text

pub fn Draft.new(take pile: Pile) -> Draft { Draft { pile } }

pub fn Draft.set_divider(edit self, divider: Divider?) { @pile.divider = divider }

// This is for the sheet whose own text is in the box.
pub fn Draft.choose(edit self, choice: Choice) { @pile.choose(choice) }

// What was left out of each file on its way into the pile.
pub fn Draft.sources(self) -> List<Source> {
  claim result.size == @sealed.size + @joined.size and @sealed.is_prefix_of(result)
  claim every at, file in @joined {
    result[@sealed.size + at]
      == Source { name: file.name, omissions: file.pile.reading().omissions }
  }

  @sealed
    + @joined.map(file => Source { name: file.name, omissions: file.pile.reading().omissions })
}

pub fn Draft.add_files(edit self, files: [OpenedFile]) {
  // When files are joined, all that was left out of each is kept, to be told.
  spec was = old self
  claim was.sources().is_prefix_of(@sources())
  claim if files.size > 1 or (files.size == 1 and not was.pile.text.is_blank()) {
    @pile == join(@joined)
      and @joined
        == was.files_in_box()
          + files.map(file => JoinedFile { name: file.name, pile: file.among_others() })
  }

  if files.is_empty() { return }
  if @pile.text.is_blank() and @joined.is_empty() and files is [only] {
    (@pile, @file_name) = (only.alone(), only.name)
    return
  }

  joined =
    @files_in_box() + files.map(file => JoinedFile { name: file.name, pile: file.among_others() })
  sealed = if @is_as_joined() { @sealed } else { @sources() }
  self = Draft { pile: join(joined), file_name: "", sealed, joined }
}

// Another divider can cut the joined text into replies that its files don't have.
fn Draft.is_as_joined(self) -> Bool {
  not @joined.is_empty() and @pile.replies() == join(@joined).replies()
}

// Where the replies in the box come from.
fn Draft.files_in_box(self) -> List<JoinedFile> {
  claim result == [JoinedFile { name: @file_name, pile: @pile }]
    or (not @joined.is_empty() and result == @joined and join(result).replies() == @pile.replies())

  if @is_as_joined() { @joined } else { [JoinedFile { name: @file_name, pile: @pile }] }
}

pub fn Draft.choose_for(edit self, at: Size, choice: Choice) {
  require at < @joined.size
  spec was = old self
  claim @sealed == was.sealed and @joined.size == was.joined.size
  claim every other, file in was.joined {
    if other == at { @joined[at].pile.text == file.pile.text } else { @joined[other] == file }
  }

  claim if was.pile == join(was.joined) { @pile == join(@joined) }

  var joined = @joined
  joined[at].pile.choose(choice)
  var rejoined = join(joined)

  // A divider that the lead has chosen for the joined text stays for as long as there's any.
  if @pile.divider != join(@joined).divider and not rejoined.text.is_empty() {
    rejoined.divider = @pile.divider
  }

  self = Draft { ..self, pile: rejoined, joined }
}

pub fn Draft.set_text(edit self, text: Str) {
  claim @pile.text == text and @joined.is_empty()

  // New text keeps nothing of the old, but a divider that was chosen for an empty box is meant for
  // it.
  claim if (old @pile).text.is_blank() {
    self == Draft { pile: Pile { text, divider: (old @pile).divider } }
  } else if text.is_blank() or is_mostly_replaced((old @pile).text, text) {
    self == Draft { pile: Pile { text } }
  } else {
    @pile.divider == (old @pile).divider
      and @pile.layout.separator == (old @pile).layout.separator
      and @sources() == (old self).sources()
  }

  if @pile.text.is_blank() {
    self = Draft { pile: Pile { text, divider: @pile.divider, layout: Layout {} } }
  } else if text.is_blank() or is_mostly_replaced(@pile.text, text) {
    self = Draft { pile: Pile { text } }
  } else {
    edited = Pile { ..@pile, text, layout: edits.layout_after(@pile.layout, @pile.text, text) }
    self = Draft { ..self, pile: edited, sealed: @sources(), joined: [] }
  }
}

// One edit replaces one stretch of the text, so what it kept is at the two ends.
fn is_mostly_replaced(before: Str, after: Str) -> Bool {
  shown = before.replace("\r\n", "\n").replace("\r", "\n")  // A browser's field has no CRs.
  kept = min(shown.common_prefix(after).size + shown.common_suffix(after).size, after.size)
  2 * kept < shown.size
}
