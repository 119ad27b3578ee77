import unicode
import ./naming/names { Names }
import ./sample
import ./search/discovery { Study }
import ./search/settings { Settings }

fn found_in(replies: [Text], settings: Settings = Settings {}) -> (List<Named>, Sorting) {
  sorting = Study.of(replies).findings(settings).sorting
  (Names {}.applied_to(sorting), sorting)
}

// A reader of Mustache that shares no code with the page.
fn render(template: Str, reply: ExportedReply) -> Text {
  var open = "\{\{", close = "}}", rest = template, text = ""
  var sections = List<Bool>()
  loop {
    (before, after) = rest.cut_text(open)
    is_shown = not sections.has(false)
    if is_shown { text.add(before) }
    (tag, following) = (after else return text).cut_text(close)
    rest = following else panic("a tag is closed")
    if tag.strip_prefix("=") is some(signs) {
      words = signs.trim_suffix("=").words().list()
      (open, close) = (Text(words[0]), Text(words[1]))
    } else if tag.strip_prefix("#") is some(section) {
      sections.push(reply.paragraphs.get(section) else (not reply.values[section].is_empty()))
    } else if tag.starts_with("/") {
      sections.pop()
    } else if is_shown {
      text.add(reply.values[tag])
    }
  }
}

fn expect_pile_rebuilt(replies: [Text], settings: Settings) {
  (templates, sorting) = found_in(replies, settings: settings)
  exported = json.decode<Everything>(everything_json(templates, sorting))
  var rebuilt = exported.leftovers.map(it => (it.number, copy it.text))
  for template in exported.templates {
    for reply in template.replies {
      rebuilt.push((reply.number, render(template.mustache, reply)))
    }
  }

  rebuilt.sort()
  expect rebuilt.map(it => it.0) == List.filled_by(replies.size, at => at + 1)
  for at, reply in replies { expect unicode.words(rebuilt[at].1) == unicode.words(reply) }
}

test "the whole sample can be rebuilt from its export alone" {
  set_time_limit(120s)
  expect_pile_rebuilt(sample.replies(), Settings { edit_allowance: each(0, 15) })
}

table Scrap | text: Str {
  stock     | "We put it back in your bag. "
  name      | " Bo"
  comma     | ","
  open      | "\{"
  close     | "}"
  percent   | "%"
  less      | "<"
  paragraph | "\n\n"
}

test "so can a pile that's full of Mustache's own signs" (
  base: List<Scrap>,
  middles: List<List<Scrap>>,
) {
  replies = middles.map(middle => (base + middle + base).map(scrap => Text(scrap.text)).join(""))
  expect_pile_rebuilt(replies, Settings { least_replies: 2, reply_likeness: 20 })
}

test "a placeholder that an agent left in isn't taken for a field" {
  (templates, _) =
    found_in(List.filled_by(4, at => "Hi \{\{name}}, it's 100% back after {at} days."))
  expect mustache(templates[0])
    == "\{\{=<%% %%>=}}\nHi \{\{name}}, it's 100% back after <%%days%%> days.\n"
}

test "a name that may be missing takes its space with it" {
  greetings: List<Text> = ["Hi Ann,", "Hi,", "Hi Bo,", "Hi Cy,"]
  replies = greetings.map(greeting => "{greeting}\n\nWe have put it back in your bag.")
  expect mustache(found_in(replies).0[0]).lines()[0]
    == `Hi{{#player_name}} {{player_name}}{{/player_name}},`
  expect_pile_rebuilt(replies, Settings {})
}

test "a value can't run as a formula, and commas are quoted" {
  values: List<Text> = ["=A1", "1,000", "Bo", "Cy"]
  (templates, _) = found_in(values.map(value => "We have now sent it to {value} for you."))
  expect csv.rows(values_csv(templates[0]), ',').map(row => row.join("|"))
    == ["Reply #|sent_to", "1|'=A1", "2|1,000", "3|Bo", "4|Cy"]
}
