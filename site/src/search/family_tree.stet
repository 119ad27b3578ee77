// Groups replies by likeness. The two groups whose replies are most alike on average are joined,
// again and again, and the tree of those joins can then be cut at any likeness.
import ./likeness { Percent, Wording }

// Each group is known by its first reply, so `kept` is less than `absorbed`.
data Join { kept: Size, absorbed: Size, likeness: F64 }

pub type FamilyTree { size: Size, joins: List<Join> }

// This follows a chain of nearest neighbors until two are each other's nearest. It gives the same
// tree as searching all the pairs at each step, in far less time.
pub fn FamilyTree.of(wordings: [Wording]) -> FamilyTree {
  var groups = Groups.of(wordings), joins = List<Join>(), chain = List<Size>()
  while joins.size + 1 < wordings.size {
    if chain.is_empty() { chain.push(0) }
    tip = chain[chain.size - 1]
    before = chain.get(chain.size - 2)
    nearest = groups.nearest(tip, preferred: before)
    if nearest == before {
      chain.truncate(chain.size - 2)
      joins.push(groups.join(min(tip, nearest), max(tip, nearest)))
    } else {
      chain.push(nearest)
    }
  }

  FamilyTree { size: wordings.size, joins }
}

// Divides `replies` into the groups that are at least this alike.
pub fn FamilyTree.cut(self, replies: [Size], least: Percent) -> List<List<Size>> {
  var head = List.filled_by(@size, at => at)
  for join in @joins {
    if join.likeness >= F64(least) { head[join.absorbed] = join.kept }
  }

  // A reply's head comes before it, and so has already been followed to the end.
  for at in 0..@size { head[at] = head[head[at]] }
  replies.group_by(reply => head[reply]).values()
}

// The groups so far. One that has been absorbed has no members.
type Groups { members: List<Int>, likeness: List<List<F64>> }

fn Groups.of(wordings: [Wording]) -> Groups {
  count = wordings.size
  var likeness = List.filled(count, List.filled(count, 0.0))
  for a in 0..count {
    for b in 0..a {
      shared = F64(wordings[a].likeness(wordings[b]))
      likeness[a][b] = shared
      likeness[b][a] = shared
    }
  }

  Groups { members: List.filled(count, 1), likeness }
}

// A tie goes to `preferred`, which keeps the chain from running in a circle.
fn Groups.nearest(self, group: Size, preferred: Size?) -> Size {
  row = @likeness[group]
  var best = preferred
  for other, likeness in row {
    if other == group or @members[other] == 0 { continue }
    if best is some(so_far) and row[so_far] >= likeness { continue }
    best = other
  }

  best else panic("there are at least two groups")
}

fn Groups.join(edit self, kept: Size, absorbed: Size) -> Join {
  join = Join { kept, absorbed, likeness: @likeness[kept][absorbed] }
  share = F64(@members[absorbed]) / F64(@members[kept] + @members[absorbed])
  for other in 0..@members.size {
    // Written this way, the average of two equal numbers is exact.
    average = @likeness[kept][other] + (@likeness[absorbed][other] - @likeness[kept][other]) * share
    @likeness[kept][other] = average
    @likeness[other][kept] = average
  }

  @members[kept] += @members[absorbed]
  @members[absorbed] = 0
  join
}
