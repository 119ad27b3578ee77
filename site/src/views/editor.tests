import test_tabs { css, open_tab, role }
import ../testing/page_steps {
  add_reply, contents, copied_template, counts, editor, facts, forecast, open_with, reload,
  remove_template, save, save_as, settle, slide, values, write,
}
import ../testing/piles { six_edited, six_found, the_six }
import ../testing/writing { twelve_twice }

with test_tabs

const gus = "Hi Gus, I have restored your Hat to your bag."

test "an edit is forecast, outlasts the sliders, a reload and the pile, and can be removed" {
  tab = open_with(the_six())
  title = tab.value("Name of the template")
  expect tab.count(css(".badge")) == 0 and not tab.is_visible("Remove template")
  tab.click("Edit template")
  expect tab.value(editor) == "{six_found}\n"
  write(tab, six_edited)
  expect forecast(tab) == "It would keep 4, gain 0 and lose 2."
  expect tab.texts(css(".losses p")) == the_six()[4..]
  save(tab)

  for least in [4, 2, 20] {
    slide(tab, "Smallest template", least)
    for _ in 0..2 {
      expect contents(tab) == ["{title}: 4", "Leftovers: 2"]
      expect facts(tab)
        == "Mine · Reproduces all 4 of its replies · 2 fields · 0 optional paragraphs"
      reload(tab)
    }
  }

  slide(tab, "Smallest template", 4)
  add_reply(tab, gus)
  expect contents(tab) == ["{title}: 5", "Leftovers: 2"]
    and tab.texts(css("nav .badge")) == ["Mine"]

  tab.click("Remove template")
  tab.click("Cancel")
  expect counts(tab) == "5 2"
  remove_template(tab)
  expect counts(tab) == "7 0" and copied_template(tab) == six_found
  expect tab.count(css(".badge")) == 0
}

test "a text that's refused stays in the editor, and one that fits nothing can be saved and used" {
  tab = open_with(the_six())
  tab.click("Edit template")
  for (text, reason) in [
    (`Hi {{player_name, done.`, `has no }} to end it`),
    (`{{#extra}}Hi {{player_name}}.`, `has no {{/extra}} to end it`),
    (`Hi {{#extra}}dear {{/extra}}{{player_name}}.`, "round a whole paragraph"),
    ("", "needs some text"),
  ] {
    write(tab, text)
    tab.click("Save")
    settle()
    expect tab.has_text(role(:alert), reason) and tab.value(editor) == text
    expect counts(tab) == "6 0"
  }

  write(tab, `Hi {{player_name}}, we put your {{item}} back.`)
  expect forecast(tab) == "It would keep 0, gain 0 and lose 6." and tab.count(role(:alert)) == 0
  save(tab)
  expect counts(tab) == "6 0 0"
  expect facts(tab) == "Mine · It has no replies · 2 fields · 0 optional paragraphs"
  expect copied_template(tab) == `Hi {{player_name}}, we put your {{item}} back.`
  expect values(tab) == ["Reply #,player_name,item"]

  for pane in ["Line-up", "Values", "Write a reply"] { tab.click(pane) }
  tab.type("player_name", "Zed")
  tab.type("item", "Cup")
  tab.press("escape")
  tab.click("Copy reply")
  expect tab.copied() == "Hi Zed, we put your Cup back."
}

test "cancelling changes nothing, and Escape and the browser ask before an edit is lost" {
  tab = open_with(the_six())
  tab.click("Edit template")
  tab.press("escape")
  expect not tab.is_visible(editor)

  tab.click("Edit template")
  write(tab, six_edited)
  tab.press("escape")
  tab.click("Go back")
  expect tab.value(editor) == six_edited
  tab.click("Cancel")
  reload(tab)
  expect counts(tab) == "6 0" and tab.stored(:local, "mine") is none

  save_as(tab, six_edited)
  reload(tab)
  expect tab.browser_messages().is_empty()
  tab.click("Edit template")
  write(tab, six_found)
  tab.reload()
  expect tab.browser_messages() == ["Leave site?"]
}

test "starting over removes my templates" {
  tab = open_with(the_six())
  save_as(tab, six_edited)
  tab.click("Start over")
  tab.click("Remove them")
  tab.paste("Replies", the_six().join("\n---\n"))
  tab.click("Find the templates")
  settle()
  expect counts(tab) == "6 0"
}

test "an edit outlasts another tab's changes, and doesn't replace its wording without asking" {
  tab = open_with(the_six())
  save_as(tab, six_edited)
  tab.click("Edit template")
  write(tab, six_found)

  other = open_tab("/")
  settle()
  add_reply(other, gus)
  save_as(other, `Hi {{rest}}`)
  settle()
  tab.click("Save")
  settle()
  expect copied_template(other) == `Hi {{rest}}`

  tab.click("Replace it")
  settle()
  for it in [tab, other] {
    expect counts(it) == "7 0" and copied_template(it) == six_found
  }
}

test "the replies that would be lost are shown a batch at a time" {
  tab = open_with(List.filled_by(30, at => "We have put {at} gems back in your bag."))
  tab.click("Edit template")
  write(tab, "Nothing")
  expect tab.count(css(".losses p")) == 24
  tab.click("Show more (6 to go)")
  expect tab.count(css(".losses p")) == 30
}

test "a text that's too slow is refused, and can still be changed" {
  set_time_limit(120s)
  tab = open_with(the_six())
  tab.click("Edit template")
  write(tab, twelve_twice())
  tab.click("Save")
  expect tab.has_text(role(:alert), "too slow to match") and tab.value(editor) == twelve_twice()
  write(tab, six_edited)
  save(tab)
  expect counts(tab) == "4 2"
}

test "the page says so if a saved one is too slow for a reply that's added later" {
  set_time_limit(120s)
  tab = open_with(["aa", "b"])
  tab.click("Start a template from reply 1")
  write(tab, twelve_twice())
  save(tab)
  expect counts(tab) == "1 1" and tab.count(role(:alert)) == 0
  add_reply(tab, gus)
  expect counts(tab) == "1 2" and tab.has_text(role(:alert), "was too slow to match with 1 reply,")
}

test "the editor and a template of mine fit a phone" {
  set_time_limit(120s)
  tab = open_with(the_six())
  tab.resize(360, 740)
  tab.click("Edit template")
  write(tab, six_edited)
  expect not tab.overflows_horizontally(css("dialog"))
  save(tab)
  expect not tab.overflows_horizontally(css("html"))
}
