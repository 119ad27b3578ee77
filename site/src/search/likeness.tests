import ./letters

pub fn wording(text: Str) -> Wording { Wording.of(letters.paragraphs_of(text)) }

test "replies that differ only in names, numbers and case are wholly alike" {
  a = wording("Hi Ann, your 2 Iron Axes are back.")
  expect a.likeness(wording("hi Bo Lind, your Cap are back!")) == 100
}

test "likeness is the share of words and pairs in common" {
  // Each has three words and two pairs. They share "a", "b" and "a b".
  expect wording("a b c").likeness(wording("a b d")) == 60
  expect wording("a b").likeness(wording("c d")) == 0
}

test "replies in capitals aren't all taken for one name" {
  expect wording("WE HAVE SENT YOUR AXE BACK").likeness(wording("WE CANNOT LIFT THIS BAN NOW")) < 20
}

test "likeness is the same both ways, and whole for a text and itself" (a: Text, b: Text) {
  expect wording(a).likeness(wording(b)) == wording(b).likeness(wording(a))
  expect wording(a).likeness(wording(a)) == 100
}
