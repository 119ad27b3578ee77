// Paragraphs are divided by bars. A field is in brackets, with a plus if it brings its space.
fn outline(text: Str) -> Text {
  pattern = parse(text) catch bad { return bad.reason }
  pattern.blocks
    .map(block => {
      bits = block.bits.map(bit => match bit {
        :fixed(fixed) => copy fixed
        :field(tag, brings_space) => "[{if brings_space { "+" } else { "" }}{tag}]"
      })

      if block.section is some(tag) { "{tag}? {bits.join("")}" } else { bits.join("") }
    })
    .join("|")
}

// Backticks keep the braces plain, and a tilde stands for a line break.
fn lines(text: Str) -> Text { outline(text.replace("~", "\n")) }

test "fixed text and fields are read as they were typed" {
  expect lines(`~Hi  {{ Name }},~ ~~Your {{item_2}}{{é}} is~back. {a} }}~`)
    == "Hi  [Name],|Your [item_2][é] is\nback. \{a} }}"
  expect outline("One\r\n\r\nTwo\r\nlines") == "One|Two\nlines"
}

test "an optional paragraph's tags can go on either side of its blank lines" {
  text = each(
    `A~~{{#r}}B {{x}}{{/r}}~~C`,
    `A~{{#r}}~~B {{x}}~{{/r}}~~C~`,
    `A~~{{#r}}~B {{x}}~{{/r}}~~C`,
    `A{{#r}}~~B {{x}}{{/r}}~~C`,
    `A~{{#r}}~B {{x}}~{{/r}}~C`,
  )
  expect lines(text) == "A|r? B [x]|C"
}

test "every paragraph can be optional, and two can have one name" {
  expect lines(`{{#a}}~A~{{/a}}~{{#b}}~~B~{{/b}}~~{{#a}}C{{/a}}`) == "a? A|b? B|a? C"
}

test "a field can bring its own space, also in an optional paragraph" {
  expect lines(`{{#hi}}Hi{{#name}} {{name}}{{/name}},{{/hi}}`) == "hi? Hi[+name],"
}

test "a first line can change the signs, and braces are then fixed text" {
  expect lines(`{{=<%% %%>=}}~Type {{help}} for 5% of <<%%item%%>>.`)
    == `Type {{help}} for 5% of <[item]>.`
  expect lines(`{{=<% %>=}}~<%#a%>Hi`) == "<%#a%> has no <%/a%> to end it."
}

test "a text that's empty, or has a tag out of place, is refused with its reason" {
  for (text, reason) in [
    ("", `A template needs some text.`),
    (` ~ `, `A template needs some text.`),
    (`{{=<% %>=}}~`, `A template needs some text.`),
    (`Hi {{name, done.~Bye`, `The tag that starts “{{name, done.” has no }} to end it.`),
    (`{{name, {{item}}`, `The tag that starts “{{name, {{item” has no }} to end it.`),
    (`{{#extra}}Hi {{name}}.`, `{{#extra}} has no {{/extra}} to end it.`),
    (`Hi.{{/extra}}`, `{{/extra}} has no {{#extra}} to start it.`),
    (`{{#a}}Hi.{{/b}}`, `{{/b}} has no {{#b}} to start it.`),
    (`{{#a}}{{#b}}Hi.{{/b}}{{/a}}`, `{{#a}} has to end before {{#b}} starts.`),
    (`Hi.~~{{#a}} ~ {{/a}}`, `The optional paragraph a has nothing in it.`),
    (`{{#a}}A~~B{{/a}}`, `{{#a}} has more than one paragraph in it. Put tags round each.`),
    (`{{#a}}PS {{a}}{{/a}}`, `a can't be the name of both a field and an optional paragraph.`),
  ] {
    expect lines(text) == reason
  }
}

test "only a whole paragraph can be optional" {
  text = each(
    `Hi {{#a}}dear {{/a}}{{name}}.`,
    `{{#a}}Dear{{/a}} Ann`,
    `Bye.~{{#a}}Mara{{/a}}`,
    `Hi{{#a}} {{name}}{{/a}},`,
  )
  expect lines(text).starts_with(`{{#a}} and {{/a}} have to go round a whole paragraph`)
}

test "Mustache's other tags are refused, and so is a name that a mail merge couldn't use" {
  tag = each("", `#`, `^a`, `>a`, `!a`, `&a`, `{a}`, `a.b`, `.`, `=[ ]=`, `=<% %%>=`, `a~b`)
  expect lines("\{\{{tag}}} Hi").contains("isn't a tag that can be used here.")
  expect lines(`Hi {{Player name}}`).ends_with("as in player_name.")
}

test "any text is read or refused, without a panic" (text: Text) { _ = outline(text) }
