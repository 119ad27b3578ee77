// Each reply's paragraphs are divided by bars.
fn outline_of(replies: [Text], least: Percent = 45) -> List<Slot> {
  in_order(slots_of(replies.map(reply => read_letter(reply.replace("|", "\n\n"))), least))
}

fn places_in(replies: [Text], least: Percent = 45) -> List<List<Size?>> {
  outline_of(replies, least: least).map(slot => slot.places)
}

test "greetings and sign-offs are matched though they share no words" {
  slots = outline_of(["Hi Ann,|It is done.|Best,\nMara", "Greetings!|It is done.|Jon"])
  expect slots.map(slot => slot.kind is :greeting | :sign_off) == [true, false, true]
  expect slots.all(slot => slot.uses() == 2)
}

test "how alike two paragraphs have to be is a setting" {
  (a, b) = (Text("We sent it to you."), Text("We sent it back today."))
  expect places_in([a, a, b, b], least: 45) == [[0, 0, 0, 0]]
  expect places_in([a, a, b, b], least: 70) == [[0, 0, none, none], [none, none, 0, 0]]
}

test "optional paragraphs are ordered by the one reply that has both" {
  replies: List<Text> = [
    "It is done.|Rate us.",
    "It is done.|So sorry.",
    "It is done.|So sorry.|Rate us.",
  ]
  expect places_in(replies) == [[0, 0, 0], [none, 1, 1], [1, none, 2]]
}

test "paragraphs that were each written once share a slot if they're in the same place" {
  slots = outline_of(["Nice hat.|It is done.", "What a raid.|It is done.", "It is done.|Bye now."])
  expect slots.map(slot => slot.places) == [[0, 0, none], [1, 1, 0], [none, none, 1]]
  expect slots[0].kind == :own_words(0)
}

test "a paragraph that's said twice has two slots" {
  expect places_in(["Sorry.|It is done.|Sorry.", "Sorry.|It is done."])
    == [[0, 0], [1, 1], [2, none]]
}

test "a reply with its paragraphs in another order is noticed" {
  slots = outline_of(["Rate us.|It is done.", "It is done.|Rate us.", "It is done.|Rate us."])
  expect [0, 1, 2].map(row => misplaced_slot(slots, row) is not none) == [true, false, false]
}
