fn cells(row: Str) -> List<Text> { row.split(',').list().map(cell => Text(cell)) }

test "only a heading that's empty or repeated gets its column's number" {
  expect labels(cells("Text,,Text,Our\nreply"))
    == ["Text (column 1)", "No heading (column 2)", "Text (column 3)", "Our reply"]
}

table Heading | text: Str {
  empty       | ""
  plain       | "No heading"
  spaced      | "No \n heading"
  numbered    | "No heading (column 1)"
}

test "no two labels look alike" (drawn: List<Heading>) {
  shown =
    labels(drawn.map(heading => Text(heading.text))).map(label => label.words().list().join(" "))
  expect Set.of(shown).size == drawn.size
}

fn followed(column: Size, before: Str, after: Str) -> Size? {
  follow(column, cells(before), cells(after))
}

test "a column stays while its heading or another is reworded" {
  after = each("Id,Answer,Agent", "Id,,Agent", "Id,Id,Agent", "Reply,Reply,Agent", "No.,Text,Agent")
  expect followed(1, "Id,Reply,Agent", after) == 1
  expect followed(1, "Text,Text,Note", "Tex,Text,Note") == 1
}

test "it stays when another row comes to the top" {
  expect followed(2, "Id,Note,Reply", each("March", "1,,Done.")) == 2
  expect followed(2, "March", "Id,Note,Reply") == 2
}

test "it moves with its heading" {
  expect followed(1, "Id,Reply,Agent", "Reply,Agent") == 0
  expect followed(1, "Id,Reply,Agent", each("Id,Date,Reply,Agent", "Id,Agent,Reply")) == 2
  expect followed(2, "Id,Text,Text", "Text,Text") == 1
}

test "it's gone with its heading's cell, and no other column is taken for it" {
  expect followed(1, "Id,Reply,Agent", each("Id,Agent", "Id", "Id,Agent,Date")) is none
  expect followed(each(0, 1), "Text,Text,Note", "Text,Note") is none
}
