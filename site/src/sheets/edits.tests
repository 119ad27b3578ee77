fn cells(row: Str) -> List<Text> { row.split(',').list().map(cell => Text(cell)) }

fn followed(column: Size, before: Str, after: Str) -> Size? {
  follow(column, cells(before), cells(after))
}

test "a column stays while its heading or another is reworded" {
  after = each("Id,Answer,Agent", "Id,,Agent", "Id,Id,Agent", "Reply,Reply,Agent", "No.,Text,Agent")
  expect followed(1, "Id,Reply,Agent", after) == 1
  expect followed(1, "Text,Text,Note", "Tex,Text,Note") == 1
}

test "a column stays when another row comes to the top" {
  expect followed(2, "Id,Note,Reply", each("March", "1,,Done.")) == 2
  expect followed(2, "March", "Id,Note,Reply") == 2
}

test "a column moves with its heading" {
  expect followed(1, "Id,Reply,Agent", "Reply,Agent") == 0
  expect followed(1, "Id,Reply,Agent", each("Id,Date,Reply,Agent", "Id,Agent,Reply")) == 2
  expect followed(2, "Id,Text,Text", "Text,Text") == 1
}

test "a column goes with its heading's cell, and no other column is taken for it" {
  expect followed(1, "Id,Reply,Agent", each("Id,Agent", "Id", "Id,Agent,Date")) is none
  expect followed(each(0, 1), "Text,Text,Note", "Text,Note") is none
}
