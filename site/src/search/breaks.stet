// Gives a group's replies the same paragraph breaks. One agent runs two paragraphs together, and
// another breaks one in two, but that's only spacing, and shouldn't make a blank.
import unicode
import ./letters { Token }
import ./outline { Letter, Passage }

// A place where a paragraph might start is known by this many tokens from there on.
const opening_size = 3

// How many replies start a paragraph with some words, and how many have them inside one.
data Votes { starting: Int = 0, inside: Int = 0 }

pub fn evened_out(take group: List<Letter>) -> List<Letter> {
  votes = count_votes(group)
  for edit letter in group {
    if rebroken(letter, votes) is some(paragraphs) {
      letter = paragraphs.map(tokens => Passage.of(letters.with_details_marked(tokens)))
    }
  }

  group
}

fn opening_at(tokens: [Token], at: Size) -> Text? {
  if tokens[at].gap == :joined or at + opening_size > tokens.size { return none }
  if not tokens[at].text.first_chars(1).chars.any(unicode.is_upper) { return none }
  tokens[at..at + opening_size].map(token => token.text).join(" ")
}

fn count_votes(group: [Letter]) -> Map<Text, Votes> {
  var votes = Map<Text, Votes>()
  for letter in group {
    for passage in letter {
      for at in 0..passage.tokens.size {
        edit tally = votes.get_or_insert(opening_at(passage.tokens, at) else continue, Votes {})
        if at == 0 { tally.starting += 1 } else { tally.inside += 1 }
      }
    }
  }

  votes
}

// It takes three to one to overrule a reply's own break, or its lack of one.
fn starts_paragraph(tokens: [Token], at: Size, votes: Map<Text, Votes>) -> Bool {
  tally = votes[opening_at(tokens, at) else return at == 0]
  if at == 0 { tally.inside < 3 * tally.starting } else { tally.starting >= 3 * tally.inside }
}

// Returns none if the letter's breaks are the usual ones already.
fn rebroken(letter: Letter, votes: Map<Text, Votes>) -> List<List<Token>>? {
  var paragraphs = List<List<Token>>(), has_changed = false
  for passage in letter {
    for at, token in passage.tokens {
      starts = paragraphs.is_empty() or starts_paragraph(passage.tokens, at, votes)
      if starts != (at == 0) { has_changed = true }
      if starts { paragraphs.push([]) }
      paragraphs[paragraphs.size - 1].push(token)
    }
  }

  if has_changed { paragraphs } else { none }
}
