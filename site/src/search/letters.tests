fn texts_of(reply: Str) -> List<Text> {
  paragraphs_of(reply).map(tokens => tokens.map(token => token.text).join("|"))
}

test "punctuation comes off words, but not out of them" {
  expect texts_of("Don't pay $4.99 (ann@example.com).")
    == ["Don't|pay|$|4.99|(|ann@example.com|)|."]
}

test "a number comes off a unit that's hyphenated to it" {
  expect texts_of("a 7-day in-game ban, 2027-01-09") == ["a|7|-|day|in-game|ban|,|2027-01-09"]
}

test "text without spaces is read by the character, and accents stay with their letters" {
  expect texts_of("你好Ann cafe\u{301}") == ["你|好|Ann|cafe\u{301}"]
}

test "blank lines divide paragraphs" {
  expect texts_of("Hi,\n \n\nOne.\nTwo.\r\n\r\nMara") == ["Hi|,", "One|.|Two|.", "Mara"]
}

test "without blank lines, a greeting or a full stop at the end of a line ends a paragraph" {
  expect texts_of("Hi Bo,\nIt is\ndone.\nBest,\nMara") == ["Hi|Bo|,", "It|is|done|.", "Best|,|Mara"]
}

test "names and codes are details, but a sentence's first word and I aren't" {
  tokens = paragraphs_of("Hi Bo, I'm sending 2 Iron Axes. They go to x_x.")[0]
  expect tokens.filter(it => it.is_detail).map(it => it.text) == ["Bo", "2", "Iron", "Axes", "x_x"]
}

test "the tokens and their gaps spell the reply" (reply: Text) {
  spelled = paragraphs_of(reply).flatten().map(token => "{token.gap.text}{token.text}").join("")
  expect unicode.words(spelled) == unicode.words(reply)
}
