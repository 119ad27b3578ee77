// Measures how much wording two texts share.
import crc
import unicode
import ./letters { Token }

pub type Percent = Int where 0 <= it <= 100

// A text's words and pairs of neighboring words, as hashes in rising order. A name or a code counts
// as the same word whatever it is, since those are expected to change from reply to reply.
pub type Wording { hashes: List<u32> }

// A longer run of capitalized words is a title or a shout, and not a name.
const longest_name = 4

pub fn Wording.of(paragraphs: [List<Token>]) -> Wording {
  var hashes = List<u32>()
  for tokens in paragraphs {
    var previous: u32? = none
    for word in masked_words(tokens) {
      hash = crc.crc32(0, word)
      hashes.push(hash)
      if previous is some(before) { hashes.push(crc.crc32(before, " {word}")) }
      previous = hash
    }
  }

  hashes.sort()
  hashes.dedup()
  Wording { hashes }
}

fn masked_words(tokens: [Token]) -> List<Text> {
  var words = List<Text>()
  for run in tokens.chunks_by(token => token.is_detail) {
    if run[0].is_detail and run.size <= longest_name {
      words.push("#")
    } else {
      words.append(run.filter(token => token.is_word()).map(token => unicode.lower(token.text)))
    }
  }

  // A text with no words, such as a row of stars, can only be told by its signs.
  if words.is_empty() { tokens.map(token => token.text) } else { words }
}

// The share of the two texts' wording that they have in common, which is Dice's coefficient.
pub fn Wording.likeness(self, other: Wording) -> Percent {
  var here = 0, there = 0, shared = 0
  while here < @hashes.size and there < other.hashes.size {
    (mine, theirs) = (@hashes[here], other.hashes[there])
    if mine == theirs { shared += 1 }
    if mine <= theirs { here += 1 }
    if mine >= theirs { there += 1 }
  }

  total = @hashes.size + other.hashes.size
  if total == 0 { 100 } else { 200 * shared / total }
}
