// Keeps names apart. Two fields with one name would be one field wherever the template is used.

pub type DistinctNames { pub readonly all: List<Text> }
  claim every later in 0..@all.size {
    every earlier in 0..later { @all[earlier] != @all[later] }
  }

// A name that's already been used gets a number, as in "item_2". The number skips any name that's
// wanted further on.
pub fn DistinctNames.of(wanted: [Text], joiner: Str) -> DistinctNames {
  claim result.all.size == wanted.size

  var names = DistinctNames { all: [] }
  for name in wanted {
    var candidate = copy name, number = 1
    while names.all.has(candidate) or (number > 1 and wanted.has(candidate)) {
      number += 1
      candidate = "{name}{joiner}{number}"
    }

    names.all.push(candidate)
  }

  names
}

expect DistinctNames.of(["a", "b", "a", "a", "a_2"], "_").all == ["a", "b", "a_3", "a_4", "a_2"]
