import random
import ../testing/writing { twelve_twice, written }
import ./drawn_patterns { drawn_pattern, drawn_reply }
import ./flat { Flat }
import ./parsing
import ./past { Past }
import ./slow_matching { Choices, best_fit, printed_size }

fn won(texts: [Text], replies: [Text]) -> List<List<Size>> {
  of(written(texts).templates, replies).map(share => share.template.replies)
}

test "a reply goes to the template that gives it the most fixed characters, or else the first" {
  expect won([`{{a}} done`, `All {{a}}`, `All is {{a}}`], ["All done", "All is done", "No"])
    == [[0], [], [1]]
  expect won([`{{a}} cd`, `ab {{a}}`], ["ab cd"]) == [[0], []]
}

test "spacing, a character's bytes and a paragraph that's left out add no fixed characters" {
  expect won([`{{a}} xyz`, each(`a  b  c {{a}}`, `{{a}} ééé {{b}}`)], ["a b c ééé xyz"])
    == [[0], []]
  expect won([`Hi {{a}}`, "Hi \{\{a}}\n\n\{\{#b}}Bye\{\{/b}}"], ["Hi Ann", "Hi Ann Bye"])
    == [[0], [1]]
}

test "a hopeless reply is counted as unchecked, and an easy one after it is still matched" {
  set_time_limit(120s)
  replies: List<Text> = ["{"a".repeat(200)}b", "abcdefghijklabcdefghijkl"]
  share = of(written([twelve_twice()]).templates, replies)[0]
  expect share.unchecked == 1 and share.template.replies == [1]
}

test "a template that's saved again keeps its name and its turn" {
  var mine = written([`{{a}}`, `ab {{a}}`])
  _ = mine.save(Basis { id: 0, title: "Other" }, parsing.parse(`{{a}} cd`))
  expect mine.templates.map(own => own.title) == ["Mine", "Mine 2"]
  expect of(mine.templates, ["ab cd"])[0].template.replies == [0]
}

test "a forecast counts a reply that another template would win as lost" {
  replies: List<Text> = ["Hi Ann!", "Hi Bo!", "Hi Cy?", "Bye", "Hi Di!", "Hi Ed!"]
  past = Past { keys: replies[..4].map(reply => Flat.of(reply).key) }
  expect forecast(
    written([`Hi B{{a}}!`]),
    Basis { title: "New", past },
    parsing.parse(`Hi {{a}}!`),
    replies,
  ) == Forecast { kept: 1, gained: 2, lost: [1, 2, 3] }
}

fn fixed_characters(pattern: Pattern, choices: Choices) -> Int {
  pattern.blocks
    .filter(block => choices.included[block.section else return true])
    .sum(block => block.bits.sum(bit => if bit is :fixed(text) { printed_size(text) } else { 0 }))
}

test "each template has just the replies that fit it, except those that another wins" {
  set_time_limit(120s)
  var rng = random.new(7)
  for _ in 0..100 {
    var mine = Mine {}, replies = List<Text>()
    for _ in 0..3 {
      pattern = drawn_pattern(edit rng)
      for _ in 0..2 { replies.push(drawn_reply(edit rng, pattern)) }
      _ = mine.save(Basis { title: "Mine" }, pattern)
    }

    var expected = List<List<Size>>.filled(3, [])
    for at, reply in replies {
      scores = mine.templates.map(own => {
        fixed_characters(own.pattern, best_fit(own.pattern, reply, Choices {}) else return -1)
      })

      if scores.max() is some(best) and best >= 0 and scores.find(best) is some(first) {
        expected[first].push(at)
      }
    }

    templates = of(mine.templates, replies).map(share => share.template)
    expect templates.map(template => template.replies) == expected
    for template in templates {
      for row, reply in template.replies { expect template.reproduces(row, replies[reply]) }
    }
  }
}
