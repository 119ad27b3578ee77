import unicode
import ./letters

// Each version is read as a paragraph in the middle of a reply.
fn segments_in(versions: [Text]) -> List<Segment> {
  segments_of(versions.map(version => letters.paragraphs_of("Hi,\n\n{version}")[1..].flatten()))
}

// Shows each blank as its values, as in "Hi [Ann|Bo],". A space that it brings is an underscore.
pub fn lined_up(versions: [Text]) -> Text {
  segments_in(versions)
    .map(segment => match segment {
      :fixed(text) => text
      :blank(values, brings_space) => "{if brings_space { "_" } else { "" }}[{values.join("|")}]"
    })
    .join("")
}

test "what changes is a blank, however many words it has" {
  expect lined_up(["Your Axe is back.", "Your Iron Cap is back."]) == "Your [Axe|Iron Cap] is back."
  expect lined_up(["Order #12: $4.99.", "Order #7: $10."]) == "Order #[12|7]: $[4.99|10]."
}

test "a word in a value isn't taken for the same word in the fixed text" {
  versions: List<Text> = ["We sent Axe to the inn.", "We sent Ring of the Moon to the inn."]
  expect lined_up(versions) == "We sent [Axe|Ring of the Moon] to the inn."
}

test "spacing alone doesn't make a blank, and the usual line break is kept" {
  expect lined_up(["All the best,\nMara", "All  the\nbest, Mara", "All the best,\nMara"])
    == "All the best,\nMara"
}

test "words that only some versions have are a blank that can be empty" {
  expect lined_up(["So sorry.", "So very sorry."]) == "So [|very] sorry."
  expect lined_up(["Thanks.", "Thanks again."]) == "Thanks_[|again]."
  expect lined_up(["It is done, Bo", "It is , Bo"]) == "It is [done|], Bo"
  expect lined_up(["Done.", "Done. Have fun."]) == "Done. [|Have fun.]"
}

table Scrap  | text: Str {
  the        | " the"
  axe        | " axe"
  name       | " Ann"
  other_name | " Bo"
  number     | "7"
  comma      | ","
  stop       | "."
  space      | " "
}

test "the segments give back every version" (first: List<Scrap>, others: List<List<Scrap>>) {
  versions = ([first] + others).map(scraps => scraps.map(scrap => Text(scrap.text)).join(""))
  segments = segments_in(versions)
  for row, version in versions {
    filled = segments.map(segment => match segment {
      :fixed(text) => text
      :blank(values, true) if not values[row].is_empty() => " {values[row]}"
      :blank(values, _) => values[row]
    })

    expect unicode.words(filled.join("")) == unicode.words(version)
  }
}
