import ./fields { Blank }
import ./template { Entry, Paragraph }

const pile: List<Text> = ["Hi  Ann,\r\nEnjoy the axe!", "Goodbye.", "Hi Bo,", "Hi Bo ,"]

// "Hi {name}," and then, in the first reply only, "Enjoy the {item}!"
fn gift(first: Size, second: Size) -> Template {
  paragraphs: List<Paragraph> = [
    Paragraph { pieces: [:fixed("Hi "), :blank(0), :fixed(",")], used_by: [true, true] },
    Paragraph { pieces: [:fixed("Enjoy the "), :blank(1), :fixed("!")], used_by: [true, false] },
  ]
  blanks = [Blank { values: ["Ann", "Bo"] }, Blank { values: ["axe", none] }]
  Template(paragraphs, blanks, [first, second])
}

test "a template is filled with each reply's values and paragraphs" {
  template = gift(0, 2)
  expect template.entry(1) == Entry { values: ["Bo", ""], included: [true, false] }
  expect template.fill(template.entry(0)) == "Hi Ann,\n\nEnjoy the axe!\n\n"
  expect template.fill(template.entry(1)) == "Hi Bo,\n\n"
  expect template.paragraphs.map(it => it.is_optional()) == [false, true]
}

test "a template that reproduces its replies takes them from the leftovers" {
  var sorting = Sorting(pile)
  expect sorting.adopt(gift(0, 2))
  expect sorting.leftovers == [1, 3]
}

test "a template is refused if it gets a reply wrong, or names one that isn't there" {
  var sorting = Sorting(pile)
  expect not sorting.adopt(gift(0, each(0, 1, 3, 4)))
  expect sorting.leftovers == [0, 1, 2, 3] and sorting.templates.is_empty()
}

test "a reply can't be matched twice" {
  var sorting = Sorting(pile + ["Hi Bo,"])
  expect sorting.adopt(gift(0, 4))
  expect not sorting.adopt(gift(0, 2))
}

test "a template that loses a reply keeps its optional paragraph, though all the rest have it" {
  template = gift(0, 2).without(Set.of([Size(2)]))
  expect template.replies == [0] and template.entry(0) == gift(0, 2).entry(0)
  expect template.paragraphs.map(it => it.is_optional()) == [false, true]
}
