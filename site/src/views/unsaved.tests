// What happens when the browser has no room for the lead's work.
import test_tabs { BrowserTab, role }
import ../helpers { headline, open_with, settle, slide, small_pile, the_refunds, the_six, use_pile }

with test_tabs

fn warns(tab: BrowserTab) -> Bool {
  tab.texts(role(:alert))
    .any(it => it.contains("isn't saved") and it.contains("may be out of room"))
}

// Returns whether the browser asked first. The tab always agrees to go.
fn reload(tab: BrowserTab) -> Bool {
  before = tab.browser_messages().size
  tab.reload()
  settle()
  tab.browser_messages().size > before
}

fn open_unsaved() -> BrowserTab {
  tab = open_with(the_refunds())
  expect not warns(tab)
  tab.set_storage_full(true)
  use_pile(tab, small_pile())
  expect headline(tab) == "15 replies: 2 templates and 1 leftover"
  tab
}

test "the browser asks before a pile that isn't saved is lost" {
  tab = open_unsaved()
  slide(tab, "Smallest template", 5)
  expect (warns(tab), reload(tab)) == (true, true)
  expect headline(tab).starts_with("4 replies") and not warns(tab)
}

test "a pile that there's room for ends the warning" {
  tab = open_unsaved()
  expect warns(tab)
  slide(tab, "Smallest template", 5)
  tab.set_storage_full(false)
  use_pile(tab, the_six())
  expect not warns(tab) and not reload(tab)
  expect headline(tab) == "6 replies: 1 template and 0 leftovers"
  expect tab.value("Smallest template") == "5"
}
