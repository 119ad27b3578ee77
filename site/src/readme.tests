import test_tabs { css, open_tab }
import ./testing/page_steps { copied_template, headline, open_entry, settle, values }

const readme: Str = embed "../../README.md"

// Returns what's in the first block that's fenced as this language.
fn block(language: Str) -> Text {
  rest = readme.cut_text("```{language}\n").1 else panic("README.md has a block of {language}")
  rest.cut_text("\n```").0
}

test "README.md's example comes out just as it's shown" with test_tabs {
  tab = open_tab("/")
  tab.paste("Replies", block("text"))
  tab.click("Find the templates")
  settle()
  expect headline(tab) == "5 replies: 1 template and 1 leftover" and readme.contains(headline(tab))
  expect copied_template(tab) == block("mustache")
  expect values(tab).join("\n") == block("csv")

  open_entry(tab, "Leftovers")
  expect tab.texts(css("article .letter p")) == ["The chicken can't be tamed."]
}
