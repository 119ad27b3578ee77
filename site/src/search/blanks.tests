import ./columns { lined_up }

test "a greeting and the name after it are separate blanks" {
  expect lined_up(["Hi Ann,", "Hello Bo Lind,", "Hey there Cy,"])
    == "[Hi|Hello|Hey there] [Ann|Bo Lind|Cy],"
}

test "a name that doesn't look like one is found by the greeting before it" {
  expect lined_up(["Hi Ann,", "Hello Bo,", "Hi moonpie,"]) == "[Hi|Hello|Hi] [Ann|Bo|moonpie],"
}

test "a greeting with no name leaves the name empty" {
  expect lined_up(["Hi Ann,", "Hello Bo!", "Hello,"]) == "[Hi|Hello|Hello]_[Ann|Bo|][,|!|,]"
}

test "a dash before a signature is a sign-off like any other" {
  expect lined_up(["Best,\nSam", "- GM Tundra", "Cheers,\nAl"])
    == "[Best,|-|Cheers,]\n[Sam|GM Tundra|Al]"
}

test "stock words after a detail are a blank of their own" {
  expect lined_up(["Wait 2 days.", "Wait 36 hours."]) == "Wait [2|36] [days|hours]."
  expect lined_up(["Hi Ann,", "Hello Bo!"]) == "[Hi|Hello] [Ann|Bo][,|!]"
}

test "a name keeps the small words inside it" {
  expect lined_up(["An Axe of Ice!", "An Elm Bow!", "An Orb!"]) == "An [Axe of Ice|Elm Bow|Orb]!"
}

test "a phrase that's swapped for another is one blank" {
  (a, b) = (Text("Thanks for writing."), Text("Thank you for your note."))
  expect lined_up([a, b, a, b])
    == "[Thanks for writing|Thank you for your note|Thanks for writing|Thank you for your note]."
}

test "neighboring blanks that change independently stay apart" {
  versions: List<Text> = ["an axe or cap", "an axe or hat", "an orb or cap", "an orb or cap"]
  expect lined_up(versions) == "an [axe|axe|orb|orb] or [cap|hat|cap|cap]"
}

test "details that go together, such as a pack and its price, stay apart" {
  (a, b) = (Text("Get 50 for 2 coins"), Text("Get 90 for 3 coins"))
  expect lined_up([a, b, a, b]) == "Get [50|90|50|90] for [2|3|2|3] coins"
}
