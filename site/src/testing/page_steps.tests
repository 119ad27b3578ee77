// What the lead can do on the page, and ways to read back what it shows.
import csv
import test_tabs { BrowserTab, css, open_tab, wait }

// The search runs in a worker, which takes a moment.
pub fn settle() { wait(100ms) }

// If the browser asks first, the tab agrees to go.
pub fn reload(tab: BrowserTab) {
  tab.reload()
  settle()
}

pub fn open_with(replies: [Text]) -> BrowserTab {
  tab = open_tab("/")
  tab.paste("Replies", replies.join("\n---\n"))
  tab.click("Find the templates")
  settle()
  tab
}

// Opens files together, given the name and the text of each.
pub fn open_files(tab: BrowserTab, files: [(Text, Text)]) {
  for (name, text) in files { tab.add_file(name, "text/plain", text.bytes) }
  tab.drop_files(css(".drop-zone"), files.map(file => file.0[..]))
}

// This is one edit, where `type` would replace it all with the first key.
pub fn paste_over(tab: BrowserTab, text: Str) {
  tab.press_in("Replies", "ctrl+a")
  tab.paste("Replies", text)
  expect tab.value("Replies") == text
}

pub fn tally(tab: BrowserTab) -> Text { tab.texts(css(".tally")).join("|") }

pub fn notices(tab: BrowserTab) -> List<Text> { tab.texts(css(".notices li")) }

// Each entry of the list at the side, with its number of replies.
pub fn contents(tab: BrowserTab) -> List<Text> {
  (titles, counts) = (tab.texts(css("nav .title")), tab.texts(css("nav .count")))
  List.filled_by(titles.size, at => "{titles[at]}: {counts[at]}")
}

pub fn open_entry(tab: BrowserTab, title: Str) { tab.click(css("nav .title", text: title)) }

pub fn slide(tab: BrowserTab, slider: Str, position: Int) {
  tab.type(slider, "{position}")
  settle()
}

pub fn rename(tab: BrowserTab, what: Str, name: Str) {
  tab.type("Name of {what}", name)
  tab.press("enter")
}

pub fn headline(tab: BrowserTab) -> Text { tab.texts(css("h1")).join("|") }

pub fn add_reply(tab: BrowserTab, reply: Str) {
  tab.click("Edit the pile")
  tab.paste("Replies", "\n---\n{reply}")
  tab.click("Find the templates")
  settle()
}

pub fn use_pile(tab: BrowserTab, replies: [Text]) {
  tab.click("Edit the pile")
  paste_over(tab, replies.join("\n---\n"))
  tab.click("Find the templates")
  settle()
}

pub const editor = "Text of the template"

// Replaces the text in the open editor, and waits for it to be checked.
pub fn write(tab: BrowserTab, text: Str) {
  tab.type(editor, "")
  if not text.is_empty() { tab.paste(editor, text) }
  settle()
  settle()
}

pub fn save(tab: BrowserTab) {
  settle()
  tab.click("Save")
  settle()
  expect not tab.is_visible(editor)
}

// Saves the open template with this text.
pub fn save_as(tab: BrowserTab, text: Str) {
  tab.click("Edit template")
  write(tab, text)
  save(tab)
}

// Sorts a pile that's all leftovers, and saves this text as a template that the first one starts.
pub fn start_with(replies: [Text], text: Str) -> BrowserTab {
  tab = open_with(replies)
  tab.click("Start a template from reply 1")
  write(tab, text)
  save(tab)
  tab
}

pub fn remove_template(tab: BrowserTab) {
  tab.click("Remove template")
  tab.click("Remove it")
  settle()
}

// Returns the rows that the table of values shows.
pub fn shown_rows(tab: BrowserTab) -> List<Text> {
  width = tab.count(css("thead th"))
  tab.texts(css("tbody td, tbody th")).chunks(width).list().map(cells => cells.join(","))
}

pub fn press_cell(tab: BrowserTab, reply: Int, tag: Str) {
  tab.click(css("button[aria-label^='Correct {tag} of reply {reply}:']"))
}

pub fn correct(tab: BrowserTab, reply: Int, tag: Str, typed: Str) {
  press_cell(tab, reply, tag)
  tab.type("New {tag} of reply {reply}", typed)
  tab.press("enter")
  settle()
}

pub fn forecast(tab: BrowserTab) -> Text { tab.texts(css(".forecast")).join("|") }

pub fn facts(tab: BrowserTab) -> Text { tab.texts(css(".facts li")).join(" · ") }

pub fn counts(tab: BrowserTab) -> Text { tab.texts(css("nav .count")).join(" ") }

pub fn copied_template(tab: BrowserTab) -> Text {
  tab.click("Copy template")
  (tab.copied() else panic("it's copied")).trim_end()
}

// Returns the JSON with one space for each run of spacing.
pub fn exported_json(tab: BrowserTab) -> Text {
  tab.click("Export")
  tab.click("Everything, as JSON")
  (tab.downloads().last() else panic("it's downloaded")).body.utf8_lossy().words().list().join(" ")
}

// Returns the rows of the open template's CSV, without any quotation marks.
pub fn values(tab: BrowserTab) -> List<Text> {
  tab.click("Download values")
  file = tab.downloads().last() else panic("it's downloaded")
  csv.rows(file.body.utf8_lossy(), ',').map(row => row.join(","))
}
