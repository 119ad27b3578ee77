// Shortens text that there's little room for.

// Text of more than `most` words keeps just so many at its start and at its end.
pub data Room { most: Int, at_start: Int, at_end: Int }

pub fn shortened(text: Str, room: Room) -> Text {
  words = text.words().list().map(word => Text(word))
  if words.size <= room.most { return words.join(" ") }
  "{words.first_items(room.at_start).join(" ")} … {words.last_items(room.at_end).join(" ")}"
}

test "only text that has too many words is shortened" {
  room = Room { most: 4, at_start: 2, at_end: 1 }
  expect shortened(" a b\nc d ", room) == "a b c d"
  expect shortened("a b c d e", room) == "a b … e"
}
