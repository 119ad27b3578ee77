// Where a reply's words and paragraphs begin and end, as sorting sees them.
import unicode
import ../search/letters { Token }

// What a place in a reply is between. Spacing is one of the `other` kinds.
pub type Seam = in_word | word_and_sign | other

// Places are those of the reply with its spacing normalized. `next_starts` has each paragraph's
// start, with the next one's or the reply's end.
pub type Seams { kinds: List<Seam>, next_starts: Map<Size, Size> }

pub fn Seams.of(reply: Str) -> Seams {
  var kinds = List<Seam>(), starts = List<Size>()
  for tokens in letters.paragraphs_of(reply) {
    for at, token in tokens {
      if token.gap != :joined and not kinds.is_empty() { kinds.push(:other) }
      if at == 0 { starts.push(kinds.size) }
      is_edge = token.gap == :joined and is_sign(token) != is_sign(tokens[at - 1])
      kinds.push(if is_edge { :word_and_sign } else { :other })
      kinds.grow_by(token.text.size - 1, :in_word)
    }
  }

  var next_starts = Map<Size, Size>()
  for at, start in starts { next_starts[start] = starts.get(at + 1) else kinds.size }
  kinds.push(:other)
  Seams { kinds, next_starts }
}

// It goes by the first character, since the mark that colors an emoji can be part of a word too.
fn is_sign(token: Token) -> Bool {
  token.text.first_chars(1).chars.all(char => char != '_' and not unicode.is_word_char(char))
}

pub fn Seams.at(self, place: Size) -> Seam { @kinds[place] }

// It's none unless a paragraph starts at `place`.
pub fn Seams.after_paragraph(self, place: Size) -> Size? { copy @next_starts.get(place) }
