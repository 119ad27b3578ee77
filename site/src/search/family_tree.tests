import ./letters

fn wordings_of(texts: [Text]) -> List<Wording> {
  texts.map(text => Wording.of(letters.paragraphs_of(text)))
}

fn groups_of(texts: [Text], least: Percent) -> List<List<Size>> {
  FamilyTree.of(wordings_of(texts)).cut(List.filled_by(texts.size, at => at), least)
}

test "the tree is cut finer as more likeness is asked for" {
  // The first and third are 60% alike, and the second and fourth are the same.
  texts: List<Text> = ["a b c", "x y z", "a b d", "x y z"]
  expect groups_of(texts, 0) == [[0, 1, 2, 3]]
  expect groups_of(texts, 60) == [[0, 2], [1, 3]]
  expect groups_of(texts, each(61, 100)) == [[0], [1, 3], [2]]
}

test "a reply that's halfway between two groups doesn't chain them together" {
  texts: List<Text> = ["a b c d", "a b c d", "a b c d w x y", "w x y z", "w x y z"]
  expect groups_of(texts, 45) == [[0, 1, 2], [3, 4]]
}

test "an empty pile has no groups, and a lone reply has one" {
  expect groups_of([], 50).is_empty()
  expect groups_of(["a"], 50) == [[0]]
}

type Word = a | b | c | d | e

test "no two groups are left apart that are alike enough to join" (
  replies: List<List<Word>>,
  least: Percent,
) {
  texts = replies.map(words => words.map(word => Text(word.name)).join(" "))
  wordings = wordings_of(texts)
  groups = groups_of(texts, least)
  expect groups.flatten().sorted() == List.filled_by(texts.size, at => at)

  for at, one in groups {
    for other in groups[..at] {
      total = one.sum(x => other.sum(y => Int(wordings[x].likeness(wordings[y]))))
      expect total <= least * one.size * other.size
    }
  }
}
