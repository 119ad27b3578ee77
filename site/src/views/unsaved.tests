// What happens when the browser has no room for the lead's work.
import test_tabs { BrowserTab, css, open_tab, role }
import ../testing/page_steps {
  add_reply, correct, headline, open_with, reload, rename, save, save_as, settle, shown_rows, slide,
  use_pile,
}
import ../testing/piles { refund_text, small_pile, the_refunds, the_six }

with test_tabs

fn warns(tab: BrowserTab) -> Bool {
  tab.texts(role(:alert))
    .any(it => it.contains("isn't saved") and it.contains("may be out of room"))
}

// Reloads, and returns whether the browser asked first.
fn reload_asks(tab: BrowserTab) -> Bool {
  before = tab.browser_messages().size
  reload(tab)
  tab.browser_messages().size > before
}

fn open_unsaved() -> BrowserTab {
  tab = open_with(the_refunds())
  expect not warns(tab)
  tab.set_storage_full(true)
  use_pile(tab, small_pile())
  expect headline(tab) == "15 replies: 2 templates and 1 leftover"
  tab
}

test "the browser asks before a pile that isn't saved is lost" {
  tab = open_unsaved()
  slide(tab, "Smallest template", 5)
  expect (warns(tab), reload_asks(tab)) == (true, true)
  expect headline(tab).starts_with("4 replies") and not warns(tab)
}

test "a pile that there's room for ends the warning" {
  tab = open_unsaved()
  expect warns(tab)
  slide(tab, "Smallest template", 5)
  tab.set_storage_full(false)
  use_pile(tab, the_six())
  expect not warns(tab) and not reload_asks(tab)
  expect headline(tab) == "6 replies: 1 template and 0 leftovers"
  expect tab.value("Smallest template") == "5"
}

test "a correction that there was no room for is saved at the next change, once there is" {
  tab = open_with(the_refunds())
  save_as(tab, refund_text)
  tab.click("Values")
  tab.set_storage_full(true)
  correct(tab, 3, "player", "Cy")
  expect shown_rows(tab)[2] == "3,$9.99,Map to Hell,Cy" and warns(tab)

  tab.set_storage_full(false)
  slide(tab, "Smallest template", 3)
  expect not warns(tab) and not reload_asks(tab)
  tab.click("Values")
  expect shown_rows(tab)[2] == "3,$9.99,Map to Hell,Cy"
}

test "saving again doesn't replace a pile that another tab has saved meanwhile" {
  tab = open_unsaved()
  tab.set_storage_full(false)
  other = open_tab("/")
  settle()
  use_pile(other, the_six())
  slide(tab, "Smallest template", 5)
  expect headline(other).starts_with("6 replies") and not warns(other)
  expect headline(tab).starts_with("15 replies") and warns(tab) and reload_asks(tab)
}

// There's one for each thing that the page saves.
type Work = add_reply | slide | rename | separate | save_template | start_over

fn Work.do(self, tab: BrowserTab, step: Int) {
  match self {
    :add_reply => add_reply(tab, "Reply {step}.")
    :slide => slide(tab, "Optional paragraph", 11 + step)
    :rename => rename(tab, "field 2", "name_{step}")
    :separate => tab.click("Separate player_name")
    :save_template => {
      tab.click("Edit template")
      save(tab)
    }
    :start_over => {
      tab.click("Start over")
      tab.click("Remove them")
      tab.paste("Replies", small_pile().join("\n---\n"))
      tab.click("Find the templates")
    }
  }
}

fn work_shown(tab: BrowserTab) -> List<Text> {
  tab.texts(css("h1, .facts li, .letter .tag")) + [tab.value("Optional paragraph")]
}

test "the page warns, and the browser asks, just when a reload would lose work" {
  set_time_limit(240s)
  tab = open_with(small_pile())
  tab.set_storage_full(true)
  each(Work.all).do(tab, 0)
  settle()

  // More work follows, with or without room for it.
  tab.set_storage_full(each(true, false))
  each(Work.add_reply, Work.slide).do(tab, 1)
  settle()

  (before, warned) = (work_shown(tab), warns(tab))
  asked = reload_asks(tab)
  expect (warned, asked) == (work_shown(tab) != before, work_shown(tab) != before)
}
