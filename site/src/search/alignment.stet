// Lines up the versions of one paragraph, word by word, against the most typical of them.
import ./letters { Token }

// `places[version][at]` is where that version has the typical one's token `at`, if it does.
pub data Alignment { typical: List<Token>, places: List<List<Size?>> }

pub fn Alignment.of(versions: [List<Token>]) -> Alignment {
  typical = most_typical(versions)
  Alignment { typical, places: versions.map(version => places_in(version, typical)) }
}

// Returns the versions that lack the typical one's token `at`.
pub fn Alignment.lacking(self, at: Size) -> List<Size> {
  var found = List<Size>()
  for version, places in @places {
    if places[at] is none { found.push(version) }
  }

  found
}

// A token counts for a version if most of the others have it too, and otherwise against it.
fn most_typical(versions: [List<Token>]) -> List<Token> {
  var holders = Map<Text, Int>()
  for version in versions {
    for text in Set.of(version.map(token => token.text)) { holders.get_or_insert(text, 0) += 1 }
  }

  versions.max_by(version => version.sum(token => 2 * holders[token.text] - versions.size)) else []
}

// A part of the typical version, and the part of another that's still to be compared with it.
data Region { from: Size, to: Size, other_from: Size, other_to: Size }

// The same tokens, in a row, in both.
data Run { at: Size, other_at: Size, size: Size }

// Pairs the longest shared run first, and then looks on each side of it. Pairing as many tokens as
// possible would instead take the "the" in "Ring of the Moon" for one in the fixed text.
fn places_in(version: [Token], typical: [Token]) -> List<Size?> {
  var positions = Map<Text, List<Size>>()
  for at, token in version { positions.get_or_insert(token.text, []).push(at) }

  var places = List<Size?>.filled(typical.size, none)
  var pending: List<Region> = [
    Region { from: 0, to: typical.size, other_from: 0, other_to: version.size },
  ]
  while pending.pop() is some(region) {
    run = longest_run(typical, version, positions, region) else continue
    for step in 0..run.size { places[run.at + step] = run.other_at + step }
    pending.push(Region { ..region, to: run.at, other_to: run.other_at })
    pending.push(Region { ..region, from: run.at + run.size, other_from: run.other_at + run.size })
  }

  places
}

fn longest_run(
  typical: [Token],
  version: [Token],
  positions: Map<Text, List<Size>>,
  within: Region,
) -> Run? {
  var best: Run? = none
  for at in within.from..within.to {
    for other_at in positions.get(typical[at].text) else continue {
      if other_at < within.other_from or other_at >= within.other_to { continue }

      is_mid_run = at > within.from
        and other_at > within.other_from
        and typical[at - 1].text == version[other_at - 1].text
      if is_mid_run { continue }

      size = shared_start(typical[at..within.to], version[other_at..within.other_to])
      if size > (best?.size else 0) { best = Run { at, other_at, size } }
    }
  }

  best
}

fn shared_start(a: [Token], b: [Token]) -> Size {
  most = min(a.size, b.size)
  for at in 0..most {
    if a[at].text != b[at].text { return at }
  }

  most
}
