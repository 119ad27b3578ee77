import unicode

test "only the kind and amount of spacing may differ" {
  expect is_same_apart_from_spacing(" a\u{a0}b\t\r\n\nc ", "a b c")
  expect not is_same_apart_from_spacing("a b", each("ab", "a B", "a b.", "b a", "a"))
}

// The search cuts replies up with `unicode.words`, so the check has to agree with that.
test "a character is spacing just if words are cut at it" {
  for code in 0..=0xffff {
    char = Char.of(code) else continue
    expect is_spacing(char) == (unicode.words("a{char}b").size == 2)
  }
}

test "two short texts are the same just if they have the same words" {
  var texts: List<Text> = [""]
  for _ in 0..4 {
    texts = [Text("")] + texts.flat_map(it => ["{it}a", "{it}é", "{it} ", "{it}\n"])
  }

  for a in texts {
    for b in texts {
      expect is_same_apart_from_spacing(a, b) == (unicode.words(a) == unicode.words(b))
    }
  }
}
