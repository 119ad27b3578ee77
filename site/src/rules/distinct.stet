// Keeps names apart. Two fields with one name would be one field wherever the template is used.

pub type DistinctNames { pub readonly all: List<Text> }
  claim every later in 0..@all.size {
    every earlier in 0..later { @all[earlier] != @all[later] }
  }

// `votes` is how many places the lead has given this name to, so a suggestion has none.
pub data Wish { name: Text, votes: Int = 0 }

// A name goes to the wish with the most votes, or to the first in a tie. The others get a number,
// as in "item_2", which skips any name that's wished for.
pub fn DistinctNames.of(wishes: [Wish], joiner: Str) -> DistinctNames {
  claim result.all.size == wishes.size

  // A name is only changed if another wish has as good a right to it.
  claim every at, wish in wishes { result.all[at] == wish.name or has_rival(wishes, at) }

  var names = DistinctNames { all: [] }
  for at, wish in wishes {
    invariant names.all.size == at
    invariant every earlier, name in names.all {
      if name == wishes[earlier].name {
        wishes.all(it => it.name != name or it.votes <= wishes[earlier].votes)
      } else {
        has_rival(wishes, earlier) and not wishes.any(it => it.name == name)
      }
    }

    is_outvoted = wishes.any(rival => rival.name == wish.name and rival.votes > wish.votes)
    if is_outvoted or names.all.has(wish.name) {
      names.all.push(numbered(wish.name, joiner, names.all, wishes))
    } else {
      names.all.push(wish.name)
    }
  }

  names
}

spec fn has_rival(wishes: [Wish], at: Int) -> Bool {
  wish = wishes.get(at) else return false
  any place, rival in wishes {
    place != at and rival.name == wish.name and rival.votes >= wish.votes
  }
}

// Returns the name, with a number if it's taken.
pub fn unused(name: Str, taken: [Text], joiner: Str) -> Text {
  claim not taken.has(result) and (result == name or taken.has(name))

  if not taken.has(name) { return name }
  numbered(name, joiner, taken, taken.map(other => Wish { name: other }))
}

fn numbered(name: Str, joiner: Str, used: [Text], wishes: [Wish]) -> Text {
  claim not used.has(result) and not wishes.any(it => it.name == result)

  // All the earlier wishes for this name but one have had a number.
  var number = max(2, 1 + wishes[..used.size].count(it => it.name == name))
  loop {
    candidate = "{name}{joiner}{number}"
    if not used.has(candidate) and not wishes.any(it => it.name == candidate) { return candidate }
    number += 1
  }
}

expect DistinctNames.of(["a", "b", "a", "a", "a_2"].map(name => Wish { name }), "_").all
  == ["a", "b", "a_3", "a_4", "a_2"]

expect DistinctNames.of([0, 2, 5, 5].map(votes => Wish { name: "a", votes }), "_").all
  == ["a_2", "a_3", "a", "a_4"]
