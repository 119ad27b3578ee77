import json
import random
import unicode
import ../testing/writing { lined, twelve_twice, written }
import ./drawn_patterns { drawn_pattern, drawn_reply }
import ./own { Basis }
import ./parsing
import ./past { Past }
import ./pattern { Pattern }
import ./slow_matching { Choices, best_fit, with_typed }

fn with_value(mine: Mine, reply: Str, tag: Str, typed: Str) -> Mine {
  corrected(mine, Correction { id: 0, reply: lined(reply), tag, typed })
}

// Returns a reply's values in the first template, with a dash for each that it lacks.
fn cells(mine: Mine, reply: Str) -> Text {
  template = shares.of(mine.templates, [lined(reply)])[0].template
  expect template.reproduces(0, lined(reply))
  template.fields.values.map(column => column[0] else "-").join("|")
}

fn after(text: Str, reply: Str, tag: Str, typed: Str) -> Text {
  cells(with_value(written([text]), reply, tag, typed), reply)
}

test "spacing in what's typed is normalized" {
  typed = each("Map to Hell", " \u{a0}Map  to\u{a0}Hell\t")
  expect after(`{{a}} to {{b}}.`, "Map to Hell to Cy.", "a", typed) == "Map to Hell|Cy"
}

test "a value that can't reproduce the reply is refused" {
  typed = each("Sword", "map", "", "Map to", "Map to Hell to Cy.", "Cy")
  expect after(`{{a}} to {{b}}.`, "Map to Hell to Cy.", "a", typed) fails Refusal.no_fit
}

test "a value only gets a space at an end if no other field can supply it" {
  expect after(`{{a}}{{b}}`, "Moon Ring", "b", "Ring") == "Moon |Ring"
  expect after(`Thanks{{a}} {{b}}`, "Thanks so much Ann", "a", "so much") == " so much|Ann"
}

test "the guesses that README.md warns of can be corrected" {
  note = `Hi.~{{#extra}}{{note}}{{/extra}}~{{sign_off}}`
  cases = [
    (`Hi {{a}}{{b}}`, "Hi Dr. Who,", "Dr|. Who,", "a", "Dr. Who", "Dr. Who|,"),
    (`{{sign}}{{amount}}`, "120", "120|", "sign", "", "|120"),
    (`{{amount}}{{unit}}`, "5kg", "5kg|", "unit", "kg", "5|kg"),
    (note, "Hi.~Best regards", "Best regards|", "note", "", "-|Best regards"),
  ]
  for (text, reply, guessed, tag, typed, mended) in cases {
    expect (cells(written([text]), reply), after(text, reply, tag, typed)) == (guessed, mended)
  }
}

test "a tag that's used twice is corrected in both places, or not at all" {
  text = `{{a}} {{b}}, {{a}} {{c}}`
  expect after(text, "Moon Ring lost, Moon Ring sent", "a", "Moon Ring") == "Moon Ring|lost|sent"
  expect after(text, "Moon Ring lost, Moon Axe sent", "a", "Moon Ring") fails Refusal.no_fit
}

test "what's typed may run across a blank line, but a value that's worked out may not" {
  expect after(`{{a}}~{{b}}`, "Hi~Ann Lee", "a", "Hi Ann") == "Hi Ann|Lee"
  expect after(`{{a}}~{{b}}`, "Hi~Ann Lee", "b", "Lee") fails Refusal.no_fit
}

test "an earlier correction is kept ahead of the values above it that weren't typed" {
  reply = "1 2 2 3"
  first = with_value(written([`{{a}} {{b}} {{c}}`]), reply, "c", "3")
  expect cells(first, reply) == "1|2 2|3"
  expect cells(with_value(first, reply, "b", "2"), reply) == "1 2|2|3"
}

const apology = `{{#sorry}}Sorry {{who}}.{{/sorry}}~{{rest}}`

test "a paragraph can go out and come back, and its field then takes a new value" {
  reply = "Sorry Ann. Done."
  out = with_value(written([apology]), reply, "rest", reply)
  expect cells(out, reply) == "-|Sorry Ann. Done."
  expect cells(with_value(out, reply, "rest", "Done."), reply) == "Ann|Done."
  expect with_value(out, reply, "who", "Ann") fails Refusal.outdated
}

test "a correction that would hand the reply to another template is refused" {
  reply = "Sorry Ann. Done."
  mine = written([apology, `{{start}} Done.`])
  expect cells(mine, reply) == "Ann|Done."
  expect with_value(mine, reply, "rest", reply) fails Refusal.won_by("Mine 2")
}

test "a correction whose template, tag or reply has gone is refused" {
  expect with_value(written([]), "Hi Ann", "a", "Ann") fails Refusal.outdated
  expect with_value(written([`Hi {{b}}`]), "Hi Ann", "a", "Ann") fails Refusal.outdated
  expect with_value(written([`Bye {{a}}`]), "Hi Ann", "a", "Ann") fails Refusal.outdated
  expect with_value(written([`{{a}}`, `Hi {{a}}`]), "Hi Ann", "a", "Hi Ann") fails Refusal.outdated
}

test "a correction is refused if its reply has gone to a template with fewer fields" {
  mine = written([`{{a}} {{b}}`, `Hi {{a}}`])
  expect with_value(mine, "Hi Ann", "b", "Ann") fails Refusal.outdated
}

test "a correction that's too slow to try is refused" {
  set_time_limit(120s)
  mine = written(["{twelve_twice()}\{\{end}}"])
  expect with_value(mine, "a".repeat(200), "end", "b") fails Refusal.too_slow
}

test "the same words on other lines aren't a copy" {
  mine = with_value(written([`{{a}} to {{b}}.`]), "Map to Hell to Cy.", "b", "Cy")
  expect cells(mine, " Map  to Hell to Cy.\n") == "Map to Hell|Cy"
  expect cells(mine, "Map to Hell\nto Cy.") == "Map|Hell to Cy"
}

// Returns each reply's row, which is none if it doesn't fit.
fn rows_in(mine: Mine, replies: [Text]) -> List<Choices?> {
  (pattern, template) = (mine.templates[0].pattern, shares.of(mine.templates, replies)[0].template)
  List.filled_by(replies.size, reply => {
    row = try template.replies.find(reply)
    var choices = Choices {}
    for field, tag in pattern.field_tags() {
      if template.fields.values[field][row] is some(value) { choices.values[tag] = value }
    }

    for at, block in pattern.blocks {
      if block.section is some(tag) { choices.included[tag] = template.paragraphs[at].used_by[row] }
    }

    choices
  })
}

// Returns the reply's typed values afterwards, or none if the correction is refused.
fn slowly_typed(
  pattern: Pattern,
  correction: Correction,
  had: Choices,
  older: [Typed],
) -> List<Typed>? {
  newest = Typed { tag: correction.tag, words: unicode.words(correction.typed).join(" ") }
  wanted = [newest] + older.filter(it => it.tag != newest.tag)
  shown = with_typed(pattern, correction.reply, had, wanted).1
  if shown.has(newest) { shown } else { none }
}

test "drawn corrections give the rows that the slow matcher does, and change no other reply" {
  set_time_limit(120s)
  var rng = random.new(each(1, 2, 3)), moved = 0, refused = 0
  for _ in 0..300 {
    pattern = drawn_pattern(edit rng)
    var mine = Mine {}, replies = List<Text>()
    _ = mine.save(Basis { title: "Mine" }, pattern)
    for _ in 0..3 { replies.push(drawn_reply(edit rng, pattern)) }
    replies.push(" {replies[0]} ")

    var history = Map<Key, List<Typed>>()
    for _ in 0..6 {
      (before, at) = (rows_in(mine, replies), rng.below(replies.size))
      had = before[at] else continue
      if had.values.is_empty() { continue }

      // What's typed is a few characters of the reply.
      chars = replies[at].char_list()
      typed = chars[rng.below(chars.size + 1)..].first_items(rng.below(5)).map(char => "{char}")
      tag = had.values.keys()[rng.below(had.values.size)]
      correction = Correction { id: 0, reply: replies[at], tag, typed: typed.join("") }
      edit values = history.get_or_insert(Flat.of(replies[at]).key, [])
      values = slowly_typed(pattern, correction, had, values) else {
        expect corrected(mine, correction) fails Refusal.no_fit
        refused += 1
        continue
      }

      var rest = copy had
      _ = rest.values.swap_remove(tag)
      expected = best_fit(pattern, replies[at], rest, typed: values) else panic("it fits")
      mine = json.decode<Mine>(json.encode(corrected(mine, correction)))
      expect mine.templates[0].pattern == pattern
      for reply, row in rows_in(mine, replies) {
        is_copy = Flat.of(replies[reply]).key == Flat.of(replies[at]).key
        expect row == if is_copy { some(expected) } else { before[reply] }
      }

      if expected != had { moved += 1 }
    }
  }

  expect moved > 50 and refused > 50
}

table Note | text: Str {
  absent   | ""
  word     | "Enjoy!"
  sentence | "Have fun out there."
}

data Letter { has_long_item: Bool, note: Note, has_long_sign_off: Bool }
type Letters = List<Letter> where 1 <= it.size <= 3

fn Letter.cells(self) -> List<Text> {
  [
    if @has_long_item { "Iron Axe." } else { "Cap." },
    @note.text,
    if @has_long_sign_off { "Best regards" } else { "Cheers" },
  ]
}

test "a paragraph with no fixed text is marked as in just the letters that have it" (
  letters: Letters,
) {
  // Some agents leave no blank lines, and it then takes fixed text to show where the item ends.
  (between, stop) = each(("\n\n", ""), ("\n", "."))
  replies = List.filled_by(letters.size, at => {
    "Found {at}: {letters[at].cells().filter(cell => cell != "").join(between)},\nMara"
  })

  // The replies are new, or the paragraph is, and one of them may have been corrected since.
  var past = Past {}, mine = Mine {}
  if each(false, true) { past.keys = replies.map(reply => Flat.of(reply).key) }
  text =
    lined(`Found {{number}}: {{item}}` + stop + `~{{#extra}}{{note}}{{/extra}}~{{sign_off}}, Mara`)
  _ = mine.save(Basis { title: "Mine", past }, parsing.parse(text))
  if each(false, true) { mine = with_value(mine, replies[0], "number", "0") }

  for at, row in rows_in(mine, replies) {
    expect row?.included.get("extra") == (letters[at].note != :absent)
  }
}
