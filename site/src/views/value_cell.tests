import test_tabs { BrowserTab, css, open_tab, role }
import ../testing/page_steps {
  add_reply, copied_template, correct, counts, exported_json, open_entry, open_with, paste_over,
  press_cell, reload, remove_template, rename, save, save_as, settle, shown_rows, slide, start_with,
  use_pile, values, write,
}
import ../testing/piles { for_four, refund_text, the_refunds }

with test_tabs

fn open_values(replies: [Text], text: Str) -> BrowserTab {
  tab = open_with(replies)
  save_as(tab, text)
  tab.click("Values")
  tab
}

fn open_refunds() -> BrowserTab { open_values(the_refunds(), refund_text) }

fn reload_at_values(tab: BrowserTab) {
  reload(tab)
  tab.click("Values")
}

// Returns the table's rows, which have to be the CSV's too.
fn rows(tab: BrowserTab) -> List<Text> {
  expect shown_rows(tab) == values(tab)[1..]
  shown_rows(tab)
}

const uncorrected = "3,$9.99,Map,Hell to Cy"
const as_corrected = "3,$9.99,Map to Hell,Cy"

test "a correction changes its own row, wherever that's shown, and not the wording" {
  tab = open_refunds()
  correct(tab, 3, "item", "Map to Hell")
  expect rows(tab) == ["1,$4.99,Axe,Ann", "2,£7.50,Cap,Bo", as_corrected, "4,£2.50,Orb,Di"]
  expect copied_template(tab) == refund_text

  expect exported_json(tab)
    .contains(`"number": 3, "values": { "price": "$9.99", "item": "Map to Hell", "player": "Cy" }`)

  tab.click("Compare reply 3")
  expect tab.texts(css(".filled mark")) == ["$9.99", "Map to Hell", "Cy"]
  tab.click("Close")
  tab.click("Line-up")
  expect tab.texts(css(".versions mark"))[6..9] == ["$9.99", "Map to Hell", "Cy"]
}

test "a correction loses the spaces at its ends, and the table keeps its search" {
  tab = open_refunds()
  tab.type("Search", "Hell")
  correct(tab, 3, "player", " Cy ")
  expect shown_rows(tab) == [as_corrected] and tab.value("Search") == "Hell"
  expect values(tab)[3] == as_corrected
}

test "a correction outlasts a slider, a reload, a renaming, an edit and a new reply" {
  tab = open_refunds()
  correct(tab, 3, "item", "Map to Hell")
  slide(tab, "Smallest template", 20)
  reload(tab)
  rename(tab, "field 2", "thing")
  tab.click("Edit template")
  save(tab)
  tab.click("Edit the pile")
  paste_over(
    tab,
    "We have refunded $1.99 for Key to Town to Ed today.\n---\n{tab.value("Replies")}",
  )
  tab.click("Find the templates")
  settle()
  tab.click("Values")
  expect (rows(tab)[0], rows(tab)[3]) == ("1,$1.99,Key,Town to Ed", "4,$9.99,Map to Hell,Cy")
}

test "copies are corrected together, whether they came before the template was saved or after" {
  is_early = each(false, true)
  tab = open_values(the_refunds() + the_refunds()[2..if is_early { 3 } else { 2 }], refund_text)
  if not is_early { add_reply(tab, the_refunds()[2]) }
  correct(tab, each(3, 5), "item", "Map to Hell")
  expect rows(tab)[2..] == [as_corrected, "4,£2.50,Orb,Di", "5,$9.99,Map to Hell,Cy"]
}

fn open_greetings(text: Str, added: Str) -> BrowserTab {
  tab = open_values(for_four("Hi NAME, your ITEM is back."), text)
  add_reply(tab, added)
  tab
}

test "the newest correction comes first" {
  tab = open_greetings(
    `{{greeting}} {{player}}, your {{item}} is back.`,
    "Good morning Mary Jane, your Elm is back.",
  )
  expect rows(tab)[4] == "5,Good,morning Mary Jane,Elm"
  correct(tab, 5, "greeting", "Good morning Mary")
  expect rows(tab)[4] == "5,Good morning Mary,Jane,Elm"
  correct(tab, 5, "player", "Mary Jane")
  expect rows(tab)[4] == "5,Good morning,Mary Jane,Elm"
}

test "a cell can be emptied, and filled again" {
  tab = open_greetings(
    `Hi {{title}} {{player}}, your {{item}} is back.`,
    "Hi Mary Jane, your Elm is back.",
  )
  expect rows(tab)[4] == "5,Mary,Jane,Elm"
  correct(tab, 5, "title", "")
  expect rows(tab)[4] == "5,,Mary Jane,Elm"
  reload_at_values(tab)
  expect rows(tab)[4] == "5,,Mary Jane,Elm"
  correct(tab, 5, "title", "Mary")
  expect rows(tab)[4] == "5,Mary,Jane,Elm"
}

test "Escape drops a correction, and a found template's cells can't be typed in" {
  tab = open_refunds()
  press_cell(tab, 3, "item")
  tab.type("New item of reply 3", "Map to Hell")
  tab.press("escape")
  settle()
  expect tab.is_focused("Correct item of reply 3: Map") and rows(tab)[2] == uncorrected
  expect tab.count(css("td.value button")) == 12 and not tab.has_text(css(".hint"), "as mine first")

  remove_template(tab)
  expect tab.count(css("td.value")) > 0 and tab.count(css("td.value button, td input")) == 0
  expect tab.has_text(css(".hint"), "save the template as mine first")
}

test "leaving a cell drops its correction" {
  tab = open_refunds()
  press_cell(tab, 3, "item")
  tab.type("New item of reply 3", "Map to Hell")
  press_cell(tab, 1, "price")
  expect tab.count(css("td input")) == 1 and rows(tab)[2] == uncorrected
  press_cell(tab, 3, "item")
  expect tab.value("New item of reply 3") == "Map"
}

test "a correction can be made by the keyboard alone, and what's typed replaces the value" {
  tab = open_refunds()
  tab.focus("Compare reply 3")
  for key in ["tab", "tab", "tab", "enter", "shift+c", "y", "enter"] { tab.press(key) }
  settle()
  expect tab.is_focused("Correct player of reply 3: Cy") and rows(tab)[2] == as_corrected
}

test "a value that the reply doesn't have is refused, and can be typed again" {
  tab = open_refunds()
  saved = tab.stored(:local, "mine")
  correct(tab, 3, "item", "Map to Heck")
  expect tab.has_text(role(:alert), "can't reproduce this reply")
  expect tab.value("New item of reply 3") == "Map to Heck" and tab.stored(:local, "mine") == saved
  tab.type("New item of reply 3", "Map to Hell")
  expect tab.count(role(:alert)) == 0
  tab.press("enter")
  settle()
  expect rows(tab)[2] == as_corrected
}

test "a paragraph's cell can't be typed in, and nor can the fields of one that's left out" {
  tab = open_values(
    for_four("Hi NAME, your ITEM is back.") + ["Hi Ed, your Elm is back.\n\nBye Ed, from Mo."],
    "Hi \{\{who}}, your \{\{item}} is back.\n\n\{\{#bye}}Bye \{\{who}}, from \{\{agent}}.\{\{/bye}}",
  )
  expect shown_rows(tab)[3..] == ["4,Di,Orb,,no", "5,Ed,Elm,Mo,yes"]
  expect tab.texts(css("tbody tr:nth-child(4) button")) == ["4", "Di", "Orb"]
  expect tab.texts(css("tbody tr:nth-child(5) button")) == ["5", "Ed", "Elm", "Mo"]
}

test "the table keeps its order and its page through a correction" {
  replies = List.filled_by(30, at => "We have refunded ${at + 1} for Map to Hell to Cy today.")
  tab = open_values(replies, refund_text)
  for _ in 0..2 { tab.click("price") }
  tab.click("Next page")
  correct(tab, 4, "player", "Cy")
  expect shown_rows(tab).size == 5
  expect shown_rows(tab)[..2] == ["5,$5,Map,Hell to Cy", "4,$4,Map to Hell,Cy"]
}

const to_ed: Text = "We have refunded $1 for Key to Town to Ed today."

test "an edit keeps what another tab has corrected since it began" {
  tab = open_values(the_refunds() + [to_ed], refund_text)
  correct(tab, 5, "player", "Ed")
  tab.click("Edit template")
  write(tab, refund_text.replace("today", `{{when}}`))

  other = open_tab("/")
  settle()
  other.click("Values")
  correct(other, 3, "player", "Cy")
  settle()
  save(tab)
  for it in [tab, other] {
    expect rows(it)[2..]
      == ["{as_corrected},today", "4,£2.50,Orb,Di,today", "5,$1,Key to Town,Ed,today"]
  }
}

test "two tabs keep each other's corrections" {
  tab = open_values(the_refunds() + [to_ed], refund_text)
  other = open_tab("/")
  settle()
  other.click("Values")
  press_cell(tab, 3, "player")
  tab.type("New player of reply 3", "Cy")
  correct(other, 5, "player", "Ed")
  tab.press("enter")
  settle()
  for it in [tab, other] {
    expect rows(it)[2..] == [as_corrected, "4,£2.50,Orb,Di", "5,$1,Key to Town,Ed"]
  }
}

test "while a correction is on its way, the old values can't be downloaded, and another can be made" {
  tab = open_values(the_refunds() + [to_ed], refund_text)
  for (reply, player) in [(3, "Cy"), (5, "Ed")] {
    press_cell(tab, reply, "player")
    tab.type("New player of reply {reply}", player)
    tab.press("enter")
  }

  tab.click("Export")
  expect shown_rows(tab)[2] == uncorrected
  expect tab.is_disabled("Download values") and tab.is_disabled("Everything, as JSON")
  tab.press("escape")
  settle()
  expect rows(tab)[2..] == [as_corrected, "4,£2.50,Orb,Di", "5,$1,Key to Town,Ed"]
}

test "a correction outlasts Separate, but gives way to a wording that has no room for it" {
  tab = open_values(
    for_four("We sent Old ITEM to NAME. Enjoy Old ITEM, NAME!"),
    `We sent {{kind}} {{item}} to {{player}}. Enjoy {{again}}, {{player}}!`,
  )
  correct(tab, 1, "kind", "")
  tab.click("Template")
  tab.click("Separate player")
  reload_at_values(tab)
  expect rows(tab)[..2] == ["1,,Old Axe,Ann,Old Axe,Ann", "2,Old,Cap,Bo,Old Cap,Bo"]

  save_as(tab, `We sent Old {{item}} to {{player}}. {{rest}}`)
  expect rows(tab)[0] == "1,Axe,Ann,Enjoy Old Axe, Ann!"
}

// The template has no replies while its text has the typo.
fn mistype_and_mend(tab: BrowserTab) {
  save_as(tab, refund_text.replace("today", "tody"))
  reload(tab)
  tab.click(css("nav .badge"))
  save_as(tab, refund_text)
}

// Reply 3 is out of the pile while the text is saved unchanged.
fn save_without_reply_3(tab: BrowserTab) {
  use_pile(tab, the_refunds().filter(reply => not reply.contains("Cy")))
  tab.click("Edit template")
  save(tab)
  use_pile(tab, the_refunds())
}

fn reply_3(tab: BrowserTab) -> Text { values(tab)[3] }

test "a correction outlasts a typo, its reply's absence and the retyping of another tag" {
  tab = open_refunds()
  correct(tab, 3, "player", "Cy")
  for step in each([0, 1, 2][..], [1][..], [2][..]) {
    match step {
      0 => mistype_and_mend(tab)
      1 => save_without_reply_3(tab)
      else => save_as(tab, refund_text.replace("item", "thing"))
    }

    expect reply_3(tab) == as_corrected
  }
}

test "a second correction keeps the first if both fit, and otherwise ends it" {
  tab = start_with(
    ["Sent A to B to C to D to E.", "Sent F to G to H."],
    `Sent {{a}} to {{b}} to {{c}}.`,
  )
  tab.click("Values")
  correct(tab, 1, "c", "E")
  reload_at_values(tab)
  correct(tab, 1, "a", "A to B")
  expect rows(tab)[0] == "1,A to B,C to D,E"
  correct(tab, 1, "b", "C")
  expect rows(tab)[0] == "1,A to B,C,D to E"
  correct(tab, 1, "a", "A")
  expect rows(tab)[0] == "1,A,B,C to D to E"
}

test "a correction goes with its template, and isn't there when the same text is saved again" {
  tab = open_refunds()
  correct(tab, 3, "player", "Cy")
  expect reply_3(tab) == as_corrected
  remove_template(tab)
  save_as(tab, refund_text)
  expect rows(tab)[2] == uncorrected
}

test "a reply whose words change loses its correction, and has it again when they're changed back" {
  tab = open_refunds()
  correct(tab, 3, "player", "Cy")
  use_pile(tab, the_refunds().map(reply => reply.replace("$9.99", "$8.99")))
  expect rows(tab)[2] == "3,$8.99,Map,Hell to Cy"
  use_pile(tab, the_refunds())
  expect rows(tab)[2] == as_corrected
}

test "a correction follows its field's new name, and is forgotten with a text that lacks that" {
  tab = open_refunds()
  correct(tab, 3, "player", "Cy")
  tab.click("Template")
  rename(tab, "field 3", "who")
  tab.click("Values")
  save_as(tab, `We have refunded {{price}} for {{thing}} to {{who}} today.`)
  expect rows(tab)[2] == as_corrected
  save_as(tab, refund_text)
  expect rows(tab)[2] == uncorrected
}

test "a corrected value is offered for a new reply, in place of the one that it replaced" {
  tab = open_refunds()
  correct(tab, 3, "player", "Cy")
  tab.click("Write a reply")
  tab.type("price", "$1")
  tab.type("item", "Map")
  expect tab.texts(role(:option)) == ["Map to Hell"]
  tab.click(role(:option, "Map to Hell"))
  tab.type("player", "Zed")
  tab.click("Copy reply")
  expect tab.copied() == "We have refunded $1 for Map to Hell to Zed today."
}

test "a correction that would hand the reply to another template of mine names that template" {
  tab = start_with(["Sorry Ann. Done.", "Bye."], `{{start}} Done.`)
  rename(tab, "the template", "Short")
  open_entry(tab, "Leftovers")
  tab.click("Start a template from reply 2")
  write(tab, "\{\{#sorry}}Sorry \{\{who}}.\{\{/sorry}}\n\n\{\{rest}}")
  save(tab)
  expect counts(tab) == "2 0 0"

  tab.click("Values")
  correct(tab, 1, "rest", "Sorry Ann. Done.")
  expect tab.texts(role(:alert))
    == ["That value would leave a paragraph out, and the reply would go to “Short”."]
  tab.press("escape")
  expect shown_rows(tab)[0] == "1,Ann,Done.,yes"
}

// It has the refunds' template, with reply 3 corrected, but doesn't say which value was typed.
const saved_earlier = `{"templates":[{"id":0,"revision":1,"title":"Refunds","pattern":{"blocks":[`
  + `{"bits":[{"fixed":"We have refunded "},{"field":["price",false]},{"fixed":" for "},`
  + `{"field":["item",false]},{"fixed":" to "},{"field":["player",false]},{"fixed":" today."}]}]},`
  + `"past":{"keys":["da3b0f553b8e8e0d","2afb21cd9a210d52","a172b67ca98cabb6","b459550af52fb9ea"],`
  + `"values":{"price":[null,null,"$9.99",null],"item":[null,null,"Map to Hell",null],`
  + `"player":[null,null,"Cy",null]},"included":{}}}],"made":1}`

test "a correction that an earlier version saved opens, and outlasts a typo and an absence" {
  tab = open_with(the_refunds())
  tab.store(:local, "mine", saved_earlier)
  reload_at_values(tab)
  expect reply_3(tab) == as_corrected
  mistype_and_mend(tab)
  expect reply_3(tab) == as_corrected
  save_without_reply_3(tab)
  expect reply_3(tab) == as_corrected
}

test "corrections that there's no room to save are still made" {
  tab = open_values(the_refunds() + [to_ed], refund_text)
  tab.set_storage_full(true)
  correct(tab, 3, "player", "Cy")
  correct(tab, 5, "player", "Ed")
  expect shown_rows(tab)[2..] == [as_corrected, "4,£2.50,Orb,Di", "5,$1,Key to Town,Ed"]
}

test "an open cell fits a phone, and random steps from there never break the page" {
  set_time_limit(120s)
  tab = open_refunds()
  tab.resize(360, 740)
  correct(tab, 3, "player", "Cy, and a good deal more than there's room for")
  expect tab.count(role(:alert)) == 1 and not tab.overflows_horizontally(css("html"))
  tab.run_random_steps(20)
  expect tab.is_visible("Mail Merge in Reverse")
}
