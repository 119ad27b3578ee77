// Reads a reply as paragraphs of words, which is how the search sees it.
import unicode
import ../pile

// The spacing before a token.
pub table Gap | text: Str {
  joined      | ""
  space       | " "
  line_break  | "\n"
}

// A word, a number or a punctuation mark. One that `is_detail` looks like a name or a code.
pub data Token { text: Text, gap: Gap, is_detail: Bool = false }

pub fn Token.is_word(self) -> Bool { @text.chars.any(unicode.is_word_char) }

pub fn paragraphs_of(reply: Str) -> List<List<Token>> {
  lines = pile.lines_of(unicode.trim(reply))
  blocks = if lines.any(pile.is_blank) {
    lines.split_where(pile.is_blank)
  } else {
    unspaced_blocks(lines)
  }

  blocks.filter(block => not block.is_empty()).map(tokens_of)
}

// Some agents leave no blank lines. For them a paragraph ends with the greeting, or with any line
// that ends a sentence, which leaves wrapped lines and a name under a sign-off together.
fn unspaced_blocks(lines: [Text]) -> List<[Text]> {
  var blocks = List<[Text]>(), start = 0
  for at, line in lines {
    last = unicode.trim(line).last_bytes(1)
    if last is "." | "!" | "?" or (at == 0 and last == ",") or at == lines.size - 1 {
      blocks.push(lines[start..at + 1])
      start = at + 1
    }
  }

  blocks
}

fn tokens_of(lines: [Text]) -> List<Token> {
  var tokens = List<Token>()
  for line in lines {
    var gap = Gap.line_break
    for word in unicode.words(line) {
      for text in take parts_of(word) {
        tokens.push(Token { text, gap })
        gap = :joined
      }

      gap = :space
    }
  }

  with_details_marked(tokens)
}

// Takes the punctuation off a word, but leaves "4.99", "don't" and "ann@example.com" whole.
fn parts_of(word: Str) -> List<Text> {
  chars = word.char_list()
  var parts = List<Text>(), is_in_word = false
  for at, char in chars {
    is_inner = is_in_word and joins_word(chars, at)
    continues = is_accent(char) or is_inner or (is_in_word and is_spelling(char))
    if continues and edit parts.last() is some(last) {
      last.push_char(char)
    } else {
      parts.push("{char}")
      is_in_word = is_spelling(char)
    }
  }

  parts
}

// Chinese and Japanese have no spaces, so each of their wide characters is a token.
fn is_spelling(char: Char) -> Bool {
  char == '_' or (unicode.is_word_char(char) and unicode.char_width(char) < 2)
}

// Whether the character at `at`, which follows part of a word, ties that to some more. The hyphen
// in "7-day" doesn't, so that the number can be a blank by itself.
fn joins_word(chars: [Char], at: Size) -> Bool {
  next = chars.get(at + 1) else return false
  if chars[at] == '-' and chars[at - 1].is_digit() and unicode.is_lower(next) { return false }
  is_spelling(next) and chars[at] is '.' | ',' | '-' | '\'' | '’' | '@' | '/' | ':' | '+'
}

fn is_accent(char: Char) -> Bool { unicode.char_width(char) == 0 }

pub fn with_details_marked(take tokens: List<Token>) -> List<Token> {
  var starts_sentence = true
  for edit token in tokens {
    is_code = token.is_word() and token.text.chars.any(char => char.is_digit() or char is '_' | '@')
    token.is_detail = is_code or (not starts_sentence and is_name(token.text))

    // What follows a dash is more often a signature or an item than a sentence.
    is_opening_mark = not token.is_word() and token.text is not "-" | "–" | "—"
    starts_sentence = token.text is "." | "!" | "?" or (starts_sentence and is_opening_mark)
  }

  tokens
}

fn is_name(word: Str) -> Bool {
  is_pronoun = word == "I" or word.starts_with("I'") or word.starts_with("I’")
  not is_pronoun and word.chars.any(unicode.is_upper)
}
