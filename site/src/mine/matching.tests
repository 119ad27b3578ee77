import random
import ../testing/writing { lined, many_fields, twelve_twice }
import ./drawn_patterns { drawn_choices, drawn_pattern, drawn_text, filled }
import ./parsing
import ./slow_matching { Choices, best_fit, spaced }

// The text and the reply are `lined`.
fn verdict(text: Str, reply: Str, earlier: Row = Row {}, typed: [Typed] = []) -> Verdict {
  flat = Flat.of(lined(reply))
  var ration = Ration.for_one(flat)
  Matcher(parsing.parse(lined(text))).fit(flat, earlier, typed, edit ration)
}

// A dash stands for a field that has no value.
fn values(text: Str, reply: Str, had: [Text?] = []) -> Text? {
  :fits(row) = verdict(text, reply, earlier: Row { values: had }) else return none
  row.values.map(value => value else "-").join("|")
}

// Says whether each paragraph is in.
fn included(text: Str, reply: Str, had: [Bool?] = []) -> List<Bool>? {
  :fits(row) = verdict(text, reply, earlier: Row { included: had }) else return none
  parsing.parse(lined(text)).section_numbers().map(it => row.has_paragraph(it))
}

test "a reply fits if only its spacing differs" {
  expect values(`Hi {{a}},~Bye  now.`, " Hi\u{a0}Ann\nLee, Bye~now.\n") == "Ann Lee"
  expect values(`Hi {{a}}, bye.`, each("HiAnn, bye.", "Hi Ann, bye", "Oh Hi Ann, bye.")) is none
}

test "a field takes the shortest value that works, and is only empty if nothing else does" {
  expect values(`{{item}} to {{player}}.`, "Map to Hell to Cy.") == "Map|Hell to Cy"
  expect values(`{{sign}}{{amount}}`, "£7.50") == "£|7.50"
  expect values(`Hi {{a}} {{b}}.`, "Hi Ann.") == "|Ann"
  expect values(`Hi {{a}} {{b}} there`, "Hi Ann there") == "Ann|"
}

table Word  | text: Str {
  name      | "Gustav"
  two_names | "Mary Jane"
  hyphened  | "Jo-Ann"
  accented  | "Zoe\u{308}"
  irish     | "O’Neil"
  amount    | "14.99"
  address   | "ann@example.com"
  wide      | "田中"
}

table Sign | text: Str {
  comma    | ","
  stop     | "."
  cheer    | "!!"
  euro     | "€"
  heart    | "❤\u{fe0f}"
}

type Pair = word_first(Word, Sign) | sign_first(Sign, Word) | word_alone(Word)
type Pairs = List<Pair> where 1 <= it.size <= 4

test "touching fields give back the words and the signs that they were filled with" (pairs: Pairs) {
  filled = pairs.map(pair => match pair {
    :word_first(word, sign) => [word.text, sign.text]
    :sign_first(sign, word) => [sign.text, word.text]
    :word_alone(word) => [word.text, ""]
  })

  between = each(" and ", "~And ")
  text = List.filled_by(pairs.size, at => "\{\{a{at}}}\{\{b{at}}}").join(between)
  reply = filled.map(pair => pair.join("")).join(between)
  expect values(text, reply) == filled.map(pair => pair.join("|")).join("|")
}

test "fields that touch are cut at the first sign that works, or else the others are empty" {
  expect values(`Hi {{a}}{{b}}`, "Hi Dr. Who,") == "Dr|. Who,"
  expect values(`{{a}}{{b}} {{b}}`, "Dr. Who, ,") == "Dr. Who|,"
  expect values(`{{a}}{{b}}{{c}}`, "£7.50!") == "£|7.50|!"
  expect values(`{{a}}{{b}}{{c}}`, "Mary Jane") == "Mary Jane||"
  expect values(`{{a}}{{b}}{{#c}} {{c}}{{/c}}`, "Mary Jane") == "Mary||Jane"
  expect values(`{{a}}{{#b}} {{b}}{{/b}}{{c}}`, "Hi Ann,") == "Hi|Ann|,"
}

test "no word is cut that a choice further up would spare, and no more are than have to be" {
  text = `{{x}} {{end}}: {{stem}}{{end}}.`
  expect values(text, "a b c: ab c.") == "a b|c|ab "
  expect values("{text} \{\{c}}\{\{d}}: \{\{d}}", "a b c: ab c. Gems: s") == "a b|c|ab |Gem|s"
}

test "an old value isn't changed to spare a word from being cut" {
  expect values(`{{x}} {{end}}: {{stem}}{{end}}.`, "a b c: ab c.", had: ["a"]) == "a|b c|a"
  expect values(`Hi {{a}}{{b}}`, "Hi Gustav,", had: ["G", "ustav,"]) == "G|ustav,"
}

test "a value has a space at its end only where the reply needs one" {
  expect values(`Thanks{{a}}`, "Thanks again.") == " again."
  expect values(`Hi {{a}},`, "Hi Ann ,") == "Ann "
  expect values(`Hi{{a}},`, "Hi ,") == " "
  expect values(`Hi {{a}} bye{{a}}!`, "Hi Ann bye Ann !") == " Ann "
  expect values(`Hi{{#a}} {{a}}{{/a}},`, "Hi Ann,") == "Ann"
  expect values(`Hi{{#a}} {{a}}{{/a}},`, "Hi,") == ""
  expect values(`Hi{{#a}} {{a}}{{/a}},`, "High,") is none
  expect values(`{{a}}{{#b}} {{b}}{{/b}},`, "Hi Ann Lee,") == "Hi|Ann Lee"
}

test "a tag that's used twice has one value" {
  expect values(`{{a}} {{b}}, {{a}}!`, "Moon Ring found, Moon Ring!") == "Moon Ring|found"
  expect values(`{{a}} and {{a}}`, "Elm and Fig") is none
  expect included(`{{#x}}A{{/x}}~B~{{#x}}C{{/x}}`, "A B C") == [true, true, true]
  expect included(`{{#x}}A{{/x}}~B~{{#x}}C{{/x}}`, each("A B", "B C")) is none
}

test "only a value that the reply already had can run across a blank line" {
  expect values(`Hi {{a}},~Done.`, "Hi Kim,~Sorry,~Done.") is none
  expect values(`{{a}}: {{a}}`, each("A~B: A B", "A B: A~B")) is none
  expect values(`Hi {{a}},~Done.`, "Hi Kim,~Sorry,~Done.", had: ["Kim, Sorry"]) == "Kim, Sorry"
}

test "a field stays as it was if it can, deciding from the top" {
  reply = "Good morning Ann,"
  expect values(`{{a}} {{b}},`, reply, had: ["Good morning", "Ann"]) == "Good morning|Ann"
  expect values(`{{a}} {{b}},`, reply, had: ["", "Ann"]) == "|Good morning Ann"
  expect values(`{{a}} {{b}},`, reply, had: [each(none, some("Hi")), "Ann"]) == "Good|morning Ann"
}

test "a paragraph goes in if it can, unless it was out" {
  expect included(`{{#x}}Sorry.{{/x}}~{{a}}`, "Sorry. Done.") == [true, true]
  expect included(`{{#x}}Sorry.{{/x}}~{{a}}`, "Sorry. Done.", had: [false]) == [false, true]
  expect included(`{{#x}}Sorry.{{/x}}~{{a}}`, "Sorry.~Done.", had: [false]) == [true, true]
}

test "a typed value that fits comes first, whatever those above it were" {
  (had, words) = (Row { values: ["Map"] }, each("Cy", "Bo"))
  expect verdict(`{{a}} to {{b}}.`, "Map to Hell to Cy.", earlier: had, typed: [
    Typed { tag: "b", words },
  ])
    == :fits(Row {
      values: if words == "Cy" { ["Map to Hell", "Cy"] } else { ["Map", "Hell to Cy"] },
    })
}

test "a typed value can't be got round by leaving its paragraph out" {
  matcher = Matcher(parsing.parse("\{\{#x}}Sorry \{\{a}}.\{\{/x}}\n\n\{\{b}}"))
  typed = [Typed { tag: "a", words: each("Bo", "") }]
  expect matcher.fitting(Flat.of("Sorry Ann. Done."), Row {}, typed) == some([])

  // Both ways reach the last field at the same place.
  had = Row { included: [false, true] }
  expect verdict(`{{#x}}{{a}}{{/x}}~{{#y}}Hi{{/y}}~{{b}}`, "Hi Ann.", earlier: had, typed: [
    Typed { tag: "a", words: "Hi" },
  ]) == :fits(Row { values: ["Hi", "Ann."], included: [true, false] })
}

test "a newer typed value takes a space, or the help of an older one, if both then fit" {
  typed = [Typed { tag: "b", words: "y" }, Typed { tag: "c", words: "w" }]
  expect verdict(`{{a}}-{{b}}-{{c}}`, "x-y-z- y-w", typed: typed)
    == :fits(Row { values: ["x-y-z", " y", "w"] })
  across = [Typed { tag: "a", words: "A B" }, Typed { tag: "b", words: "C D" }]
  expect verdict(`{{a}}: {{b}}`, "A~B: C~D", typed: across) is :fits(_)
}

test "a typed value keeps a space that it had, though it no longer needs it" {
  had = Row { values: ["Moon", " Ring"] }
  expect verdict(`{{a}}{{b}}`, "Moon Ring", earlier: had, typed: [
    Typed { tag: "b", words: "Ring" },
  ]) == :fits(Row { values: ["Moon", " Ring"] })
}

test "a paragraph that's empty is left out, even if it was in or its value was typed" {
  had = Row { values: [""], included: [each(false, true)] }
  typed = [Typed { tag: "a", words: "" }].first_items(each(0, 1))
  expect verdict(`{{#x}}{{a}}{{/x}}~{{b}}`, "Done.", earlier: had, typed: typed)
    == :fits(Row { values: [none, "Done."], included: [false] })
}

test "an empty paragraph stays in if it shares its tag with one that the reply needs" {
  expect included(`{{#x}}{{a}}{{/x}}~B~{{#x}}C{{/x}}`, "B C") == [true, true, true]
}

test "a paragraph with no fixed text is part of one only where it has to be, or already was" {
  expect values(`{{#x}}{{a}}{{/x}}~{{b}}:~{{#y}}{{c}}{{/y}}~Bye`, "Iron Axe: Enjoy Bye")
    == "-|Iron Axe|Enjoy"
  expect values(`{{#x}}{{a}}{{/x}}~{{b}}`, "Hi there Ann", had: ["Hi there"]) == "Hi there|Ann"
}

test "many fields or optional paragraphs are no trouble if none is repeated" {
  reply = "word ".repeat(150)
  expect verdict("{many_fields(40, between: each("", " "))}!", "{reply}! more") == :no_fit
  sections = List.filled_by(60, at => "\{\{#s{at}}}word\{\{/s{at}}}~").join("")
  expect verdict("{sections}!", "{reply}!") == :no_fit
  expect verdict(many_fields(3000, between: " "), "word ".repeat(3000)) is :fits(_)
}

test "many repeated fields are no trouble if they're easy to tell apart" {
  words = List.filled_by(30, at => "w{at}").join(" and ")
  text = many_fields(30, between: " and ")
  expect verdict("{text}. {text}.", "{words}. {words}x.") == :no_fit
}

test "a hopeless search is given up" {
  set_time_limit(120s)
  expect verdict(twelve_twice(), "{"a".repeat(200)}b") == :too_slow
}

test "a reply still fits if the search for a neater fit is hopeless" {
  set_time_limit(120s)
  words = "a,".repeat(6)
  expect verdict("{twelve_twice()}\{\{end}}!", "{words.repeat(2)}{"a, ".repeat(40)}!") is :fits(_)
}

fn row_of(choices: Choices, pattern: Pattern) -> Row {
  Row {
    values: pattern.field_tags().map(tag => copy choices.values.get(tag)),
    included: pattern.section_tags().map(tag => copy choices.included.get(tag)),
  }
}

test "the matcher finds the fit that the slow one does, and finds one whenever there is one" {
  set_time_limit(120s)
  var rng = random.new(each(1, 2, 3)), fits = 0, misses = 0
  is_corrected = each(false, true)
  for _ in 0..1000 {
    pattern = drawn_pattern(edit rng)
    var had = drawn_choices(edit rng)
    reply = filled(edit rng, pattern, had)

    // What's typed is what the reply was filled with, or something else.
    var typed = List<Typed>()
    if is_corrected {
      for tag in pattern.field_tags() {
        value = if rng.below(2) == 0 { drawn_text(edit rng, 2) } else { copy had.values[tag] }
        if rng.below(3) > 0 { typed.push(Typed { tag, words: spaced(value) }) }
      }

      rng.shuffle(edit typed)
    }

    // It had some of those values, or none. A past value has its spacing normalized.
    had.values.retain((_, _) => rng.below(3) == 0)
    had.included.retain((_, _) => rng.below(3) == 0)
    for tag in had.values.keys() {
      had.values[tag] = spaced("<{had.values[tag]}>").replace("<", "").replace(">", "")
    }

    expected = if best_fit(pattern, reply, had, typed: typed) is some(fit) {
      fits += 1
      Verdict.fits(row_of(fit, pattern))
    } else {
      misses += 1
      Verdict.no_fit
    }

    flat = Flat.of(reply)
    var ration = Ration.for_one(flat)
    verdict = Matcher(pattern).fit(flat, row_of(had, pattern), typed, edit ration)
    expect (pattern, reply, had, typed, verdict) == (pattern, reply, had, typed, expected)
  }

  expect fits > 300 and misses > 50
}
