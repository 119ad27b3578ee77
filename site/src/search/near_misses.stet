// Finds the template that each leftover came closest to, and the words that kept it out.
import ../rules/sorting { Sorting }
import ../rules/template { Template }
import ./letters { Token }
import ./likeness { Wording }
import ./outline { Letter }

// A stretch that `is_new` has words that none of the template's replies have.
pub data Stretch { text: Text, is_new: Bool }

// `reply` is the matched reply that's most like the leftover, and `template` is that one's.
pub data NearMiss { template: Size, reply: Size, paragraphs: List<List<Stretch>> }

const least_likeness = 50

// `pile` and `wordings` have an item for each of the sorting's replies. What's left of a template
// that was `dropped` is compared with the replies that were taken from it, however unlike they are.
pub fn find(
  sorting: Sorting,
  dropped: [Template],
  pile: [Letter],
  wordings: [Wording],
) -> Map<Size, NearMiss> {
  var matched = List<(Size, Size)>()
  for at, template in sorting.templates {
    matched.append(template.replies.map(reply => (at, reply)))
  }

  var dropped_from = Map<Size, Size>()
  for at, template in dropped {
    for reply in template.replies { dropped_from[reply] = at }
  }

  taken = List.filled_by(dropped.size, at => matched.filter(it => dropped_from.get(it.1) == at))

  var found = Map<Size, NearMiss>(), vocabularies = Map<Size, Set<Text>>()
  for leftover in sorting.leftovers {
    (rivals, least) = match dropped_from.get(leftover) {
      some(at) => (taken[at][..], 0)
      none => (matched[..], least_likeness)
    }

    (template, reply) =
      rivals.max_by(it => wordings[leftover].likeness(wordings[it.1])) else continue
    if wordings[leftover].likeness(wordings[reply]) < least { continue }

    if not vocabularies.has(template) {
      vocabularies[template] = vocabulary(sorting.templates[template].replies, pile)
    }

    paragraphs = pile[leftover].map(passage => stretches(passage.tokens, vocabularies[template]))
    found[leftover] = NearMiss { template, reply, paragraphs }
  }

  found
}

fn vocabulary(replies: [Size], pile: [Letter]) -> Set<Text> {
  var words = Set<Text>()
  for reply in replies {
    for passage in pile[reply] {
      for token in passage.tokens { words.add(token.text) }
    }
  }

  words
}

// A short gap between two new words is marked with them, so that an edit reads as one phrase.
const longest_gap = 2

fn stretches(tokens: [Token], known: Set<Text>) -> List<Stretch> {
  var is_new = tokens.map(token => not token.is_detail and not known.has(token.text))
  for at in 0..tokens.size {
    if not is_new[at] { continue }
    next = is_new[at + 1..].first_items(longest_gap + 1).find(true) else continue
    is_new[at..at + next + 1].fill(true)
  }

  var found: List<Stretch> = [Stretch { text: "", is_new: false }]
  for at, token in tokens {
    gap = if at == 0 { "" } else { token.gap.text }
    edit last = found[found.size - 1]
    if last.is_new == is_new[at] {
      last.text.add("{gap}{token.text}")
    } else if is_new[at] {
      last.text.add(gap)
      found.push(Stretch { text: token.text, is_new: true })
    } else {
      found.push(Stretch { text: "{gap}{token.text}", is_new: false })
    }
  }

  found
}
