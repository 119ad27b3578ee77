import random
import unicode
import ./mine/drawn_patterns { drawn_pattern, drawn_reply }
import ./mine/own { Basis, Mine }
import ./naming/anchors { Anchors }
import ./naming/names { Names }
import ./naming/separations { Separations }
import ./naming/suggestions
import ./sample
import ./search/likeness { Percent }
import ./search/settings { Settings }
import ./testing/sorted_piles { Sorted, sorted }

// A reader of Mustache that shares no code with the page.
fn render(template: Str, reply: ExportedReply) -> Text {
  var open = "\{\{", close = "}}", rest = template, text = ""
  var sections = List<Bool>()
  loop {
    (before, after) = rest.cut_text(open)
    is_shown = not sections.has(false)
    if is_shown { text.add(before) }
    (tag, following) = (after else return text).cut_text(close)
    rest = following else panic("a tag is closed")
    if tag.strip_prefix("=") is some(signs) {
      words = signs.trim_suffix("=").words().list()
      (open, close) = (Text(words[0]), Text(words[1]))
    } else if tag.strip_prefix("#") is some(section) {
      sections.push(reply.paragraphs.get(section) else (not reply.values[section].is_empty()))
    } else if tag.starts_with("/") {
      sections.pop()
    } else if is_shown {
      text.add(reply.values[tag])
    }
  }
}

// Reads the values back as a mail merge does, to which every cell is text.
fn replies_in_sheet(sheet: Str) -> List<ExportedReply> {
  rows = csv.rows(sheet, ',').map(row => row.map(cell => csv.unescape_formula(cell)))
  names = rows[0]
  rows[1..].map(cells => {
    expect cells.size == names.size
    number = cells[0].to_int() else panic("a row starts with its reply's number")
    var reply = ExportedReply { number, values: Map(), paragraphs: Map() }
    for at in 1..names.size { reply.values[names[at]] = cells[at] }
    reply
  })
}

fn expect_pile_rebuilt(replies: [Text], settings: Settings) {
  expect_exports_rebuild(replies, sorted(replies, settings: settings))
}

// The pile is rebuilt twice: from the JSON, and from each template with its sheet of values.
fn expect_exports_rebuild(replies: [Text], found: Sorted) {
  templates = found.templates
  exported = json.decode<Everything>(everything_json(templates, found.sorting))
  expect_rebuilt(replies, exported)

  from_sheets = templates.map(named => ExportedTemplate {
    name: "",
    mustache: mustache(named),
    replies: replies_in_sheet(values_csv(named)),
  })

  expect_rebuilt(replies, Everything { ..exported, templates: from_sheets })

  // Both give each reply the values that the table does.
  for at, named in templates {
    for row in 0..named.template.replies.size {
      (in_json, in_sheet) = (exported.templates[at].replies[row], from_sheets[at].replies[row])
      for column, cell in named.cells(row, "") {
        tag = named.tags.all[column]
        expect in_sheet.values[tag] == cell
        expect cell
          == (in_json.values.get(tag) else if in_json.paragraphs[tag] { "yes" } else { "" })
      }
    }
  }

  // The lead is told of each value that had to have apostrophes taken off.
  for named in templates {
    cells = csv.rows(values_csv(named), ',').flat_map(row => row)
    expect apostrophe_count(named) == cells.count(cell => csv.unescape_formula(cell) != cell)
  }
}

fn expect_rebuilt(replies: [Text], exported: Everything) {
  var rebuilt = exported.leftovers.map(it => (it.number, copy it.text))
  for template in exported.templates {
    for reply in template.replies {
      rebuilt.push((reply.number, render(template.mustache, reply)))
    }
  }

  rebuilt.sort()
  expect rebuilt.map(it => it.0) == List.filled_by(replies.size, at => at + 1)
  for at, reply in replies { expect unicode.words(rebuilt[at].1) == unicode.words(reply) }
}

test "the whole sample can be rebuilt from its export alone" {
  set_time_limit(120s)
  expect_pile_rebuilt(sample.replies(), Settings { edit_allowance: each(0, 15) })
}

table Scrap | text: Str {
  stock     | "We put it back in your bag. "
  name      | " Bo"
  comma     | ","
  open      | "\{"
  close     | "}"
  percent   | "%"
  less      | "<"
  paragraph | "\n\n"
}

test "a pile that's full of Mustache's own signs can be rebuilt from its export" (
  base: List<Scrap>,
  middles: List<List<Scrap>>,
) {
  replies = middles.map(middle => (base + middle + base).map(scrap => Text(scrap.text)).join(""))
  expect_pile_rebuilt(replies, Settings { least_replies: 2, reply_likeness: 20 })
}

// A sheet's writer or reader can trip on any of these.
table Value | text: Str {
  ann       | "Ann"
  bo        | "Bo"
  nothing   | ""
  yes       | "yes"
  formula   | "=A1"
  escaped   | "'=A1"
  inner     | "Cy,@Di;-Ed"
  quoted    | "\"Moon\nRing\""
  zeros     | "007"
  tag       | "\{\{item}}"
}

// The player is named up to three times, so that there are blanks to join and to separate.
data DrawnReply {
  player: Value,
  item: Value,
  is_late: Bool,
  is_rated: Bool,
  signed_to: Value? = none,
}

fn DrawnReply.text(self) -> Text {
  var text = "Hi {@player.text},\n\n"
  if @is_late {
    text.add("We are sorry, {@player.text}, that this took us so very long.\n\n")
  }

  text.add("We found your {@item.text} and put it back in the bag. ")
  text.add("Have fun, {(@signed_to else @player).text}!")
  if @is_rated { text.add("\n\nPlease rate this reply.") }
  text
}

// These make a template, whatever else is drawn.
const usual_replies: List<DrawnReply> = [
  DrawnReply { player: :ann, item: :zeros, is_late: true, is_rated: false },
  DrawnReply { player: :bo, item: :formula, is_late: true, is_rated: true },
  DrawnReply { player: :bo, item: :quoted, is_late: false, is_rated: false },
]

table Name | typed: Str {
  item     | "Item"
  numbered | "item 2"
  player   | "Player name"
  heading  | "Reply #"
  signs    | "=\{\{/a.b}}, \"c\""
  cleared  | ""
}

// A number picks among the first template's parts or fields, and wraps round.
type Step = rename(u8, Name) | separate(u8) | rejoin(u8) | slide(optional_share: Percent)
type Steps = List<Step> where it.size <= 6
type DrawnReplies = List<DrawnReply> where it.size <= 6

// What the page keeps while a pile is worked on.
data Session {
  replies: List<Text>,
  settings: Settings = Settings { least_replies: 2, edit_allowance: 0 },
  given: Names = Names {},
  apart: Separations = Separations {},
}

fn Session.found(self) -> Sorted {
  sorted(@replies, settings: @settings, given: @given, apart: @apart)
}

// Takes a step as the page would, and sees that it had its effect.
fn Session.follow(edit self, step: Step) {
  if step is :slide(share) { @settings.optional_share = share }
  templates = @found().templates
  named = templates.first() else return
  fields = named.template.fields
  if fields.values.is_empty() { return }

  anchors = Anchors.of(@replies)
  if step is :rename(pick, name) {
    (part, tag) = (named.parts[Int(pick) % named.parts.size], suggestions.as_tag(name.typed))
    if named.objection(part, tag) is not none { return }
    @given.pin(names.anchor_of(named.template, part, anchors), tag)
    expect tag.is_empty() or @found().templates[0].tag(part) == tag
  } else if step is :separate(pick) | :rejoin(pick) {
    is_apart = step is :separate(_)
    blanks = fields.blanks_of(Int(pick) % fields.values.size)
    chosen = if is_apart { blanks[1..] } else { blanks[..] }
    @apart.set(anchors.for_blanks(named.template, chosen), is_apart)
    after = @found().templates[0].template.fields
    expect chosen.all(at => after.blanks[at].is_apart == is_apart)
  }
}

test "a pile can be rebuilt after any renaming, separating and regrouping" (
  drawn: DrawnReplies,
  steps: Steps,
) {
  set_time_limit(120s)
  replies = (usual_replies + drawn).map(reply => reply.text())
  var session = Session { replies }
  expect not session.found().templates.is_empty()

  // The first step separates, so that most of the others find blanks that are apart.
  for step in [Step.separate(0)] + steps {
    session.follow(step)
    expect_exports_rebuild(replies, session.found())
  }
}

test "a pile that's shared between found templates and drawn ones of mine can be rebuilt" {
  set_time_limit(120s)
  var rng = random.new(3)
  for _ in 0..50 {
    var mine = Mine {}, replies = usual_replies.map(reply => reply.text())
    for _ in 0..2 {
      pattern = drawn_pattern(edit rng)
      for _ in 0..4 { replies.push(drawn_reply(edit rng, pattern)) }
      _ = mine.save(Basis { title: "Mine" }, pattern)
    }

    found = sorted(replies, settings: Settings { least_replies: 2, reply_likeness: 20 }, mine: mine)
    expect found.templates.count(named => named.own_id() is not none) == 2
    expect_exports_rebuild(replies, found)
  }
}

test "a placeholder that an agent left in isn't taken for a field" {
  replies = List.filled_by(4, at => "Hi \{\{name}}, it's 100% back after {at} days.")
  expect mustache(sorted(replies).templates[0])
    == "\{\{=<%% %%>=}}\nHi \{\{name}}, it's 100% back after <%%days%%> days.\n"
}

test "a name that may be missing takes its space with it" {
  greetings: List<Text> = ["Hi Ann,", "Hi,", "Hi Bo,", "Hi Cy,"]
  replies = greetings.map(greeting => "{greeting}\n\nWe have put it back in your bag.")
  expect mustache(sorted(replies).templates[0]).lines()[0]
    == `Hi{{#player_name}} {{player_name}}{{/player_name}},`
  expect_pile_rebuilt(replies, Settings {})
}

test "a value can't run as a formula, and commas are quoted" {
  values: List<Text> = ["=A1", "1,000", "Bo", "Cy"]
  named = sorted(values.map(value => "We have now sent it to {value} for you.")).templates[0]
  expect csv.rows(values_csv(named), ',').map(row => row.join("|"))
    == ["Reply #|sent_to", "1|'=A1", "2|1,000", "3|Bo", "4|Cy"]
}

test "each value that got an apostrophe is counted once, and one that had its own isn't" {
  values: List<Text> = ["=A1", "Cy,@Di;-Ed", "O'Hara", "Bo"]
  named = sorted(values.map(value => "We have now sent it to {value} for you.")).templates[0]
  expect csv.rows(values_csv(named), ',')[1..].map(row => row[1..].join("|"))
    == ["'=A1", "Cy,'@Di;'-Ed", "O'Hara", "Bo"]
  expect apostrophe_count(named) == 2
}

test "a mail merge that's given the sheet leaves out the paragraphs that a reply lacks" {
  replies = List.filled_by(4, at => {
    "We have put {at} gems back in your bag.{if at < 2 { "\n\nYou get a refund." } else { "" }}"
  })

  named = sorted(replies).templates[0]
  expect render(mustache(named), replies_in_sheet(values_csv(named))[3]).trim() == replies[3]
}
