// Finds the replies in which someone reworded what everyone else left alone. Each such edit would
// put a blank in the template that's of no use to anyone.
import ./alignment { Alignment }
import ./letters { Token }
import ./outline { Letter, Slot }

// Returns the rows to set aside, which are no more than `most`. The rarest edits go first.
pub fn rows_to_set_aside(group: [Letter], slots: [Slot], most: Int) -> Set<Size> {
  var edits = List<List<Size>>()
  for slot in slots {
    if slot.kind is :own_words(_) { continue }
    rows = slot.rows()
    edits.append(rare_edits(slot.versions(group)).map(versions => versions.map(at => rows[at])))
  }

  var chosen = Set<Size>()
  for rows in edits.sorted_by(it => it.size) {
    if chosen.size + rows.count(row => not chosen.has(row)) > most { continue }
    for row in rows { chosen.add(row) }
  }

  chosen
}

// Two versions are few, and so are three in a hundred, but never more than one in eight.
fn few_of(versions: Int) -> Int { min(max(2, versions * 3 / 100), versions / 8) }

// Returns the versions that differ, for each place where only a few do. A name or a number is
// expected to change, so it's a blank however seldom it does.
fn rare_edits(versions: [List<Token>]) -> List<List<Size>> {
  alignment = Alignment.of(versions)
  few = few_of(versions.size)
  var edits = List<List<Size>>()
  for at in 0..=alignment.typical.size {
    edits.push(adding_before(at, alignment, versions, few))
    if at < alignment.typical.size { edits.push(oddly_spaced(at, alignment, versions)) }
    if alignment.typical.get(at) is some(token) and not token.is_detail {
      edits.push(alignment.lacking(at))
    }
  }

  edits.filter(edited => 0 < edited.size <= few)
}

// Returns the versions that have a space before the token where most have none, or the reverse.
fn oddly_spaced(at: Size, alignment: Alignment, versions: [List<Token>]) -> List<Size> {
  var joined = List<Size>(), spaced = List<Size>()
  for version, places in alignment.places {
    token = versions[version][places[at] else continue]
    if token.gap == :joined { joined.push(version) } else { spaced.push(version) }
  }

  if joined.size < spaced.size { joined } else { spaced }
}

// Returns the versions that have words of their own just before the typical one's token `at`, or at
// the end. Beside a blank there's nothing to return, since those words are part of its value.
fn adding_before(at: Size, alignment: Alignment, versions: [List<Token>], few: Int) -> List<Size> {
  (is_first, is_last) = (at == 0, at == alignment.typical.size)
  if not is_first and alignment.lacking(at - 1).size > few { return [] }
  if not is_last and alignment.lacking(at).size > few { return [] }

  var adding = List<Size>()
  for version, places in alignment.places {
    from = if is_first { 0 } else { (places[at - 1] else continue) + 1 }
    to = if is_last { versions[version].size } else { places[at] else continue }
    if from < to { adding.push(version) }
  }

  adding
}
