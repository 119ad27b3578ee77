// Keeps names apart. Two fields with one name would be one field wherever the template is used.

pub type DistinctNames { pub readonly all: List<Text> }
  claim every later in 0..@all.size {
    every earlier in 0..later { @all[earlier] != @all[later] }
  }

// `votes` is how many places the lead has given this name to, so a suggestion has none.
pub data Wish { name: Text, votes: Int = 0 }

// A name that's already been used gets a number, as in "item_2". The number skips any name that's
// wanted further on.
pub fn DistinctNames.of(wishes: [Wish], joiner: Str) -> DistinctNames {
  claim result.all.size == wishes.size

  // A name is only changed if another wish has as good a right to it.
  claim every at, wish in wishes {
    result.all[at] == wish.name or any place, rival in wishes {
      place != at and rival.name == wish.name and rival.votes >= wish.votes
    }
  }

  var names = DistinctNames { all: [] }
  for wish in wishes {
    var candidate = copy wish.name, number = 1
    while names.all.has(candidate) or (number > 1 and wishes.any(it => it.name == candidate)) {
      number += 1
      candidate = "{wish.name}{joiner}{number}"
    }

    names.all.push(candidate)
  }

  names
}

expect DistinctNames.of(["a", "b", "a", "a", "a_2"].map(name => Wish { name }), "_").all
  == ["a", "b", "a_3", "a_4", "a_2"]

expect DistinctNames.of([0, 2, 5, 5].map(votes => Wish { name: "a", votes }), "_").all
  == ["a_2", "a_3", "a", "a_4"]
