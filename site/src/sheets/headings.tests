test "only a heading that's empty or repeated gets its column's number" {
  expect labels(["Text", "", "Text", "Our\nreply"])
    == ["Text (column 1)", "No heading (column 2)", "Text (column 3)", "Our reply"]
}

table Heading | text: Str {
  empty       | ""
  plain       | "No heading"
  spaced      | "No \n heading"
  numbered    | "No heading (column 1)"
}

test "no two labels look alike" (drawn: List<Heading>) {
  shown =
    labels(drawn.map(heading => Text(heading.text))).map(label => label.words().list().join(" "))
  expect Set.of(shown).size == drawn.size
}
