// Reads a template's text. It's the part of Mustache that `exports.mustache` writes, with more
// freedom about where the tags round a paragraph go.
import unicode
import ../naming/suggestions
import ../pile
import ../rules/spacing { is_spacing }
import ../signs { Signs }
import ./pattern { Bit, Block, Pattern }

// The reason is for the lead to read.
pub data BadText { reason: Text }

pub fn parse(text: Str) -> Pattern {
  (signs, body) = Signs.read_from(text)
  var reader = Reader { signs }
  for lexeme in lexemes_of(pile.lines_of(body).join("\n"), signs) { reader.read(lexeme) }

  if reader.section is some(tag) {
    fail BadText { reason: "{signs.around("#{tag}")} has no {signs.around("/{tag}")} to end it." }
  }

  if reader.blocks.is_empty() { fail BadText { reason: "A template needs some text." } }

  pattern = Pattern { blocks: reader.blocks }
  fields = Set.of(pattern.field_tags())
  if pattern.section_tags().first_where(tag => fields.has(tag)) is some(tag) {
    fail BadText { reason: "{tag} can't be the name of both a field and an optional paragraph." }
  }

  pattern
}

type Lexeme = text(Text) | field(tag: Text, brings_space: Bool) | opening(Text) | closing(Text)

// How much of a tag that isn't closed is quoted.
const quoted_size = 24

fn lexemes_of(text: Str, signs: Signs) -> List<Lexeme> {
  var lexemes = List<Lexeme>(), rest = text
  loop {
    (before, after) = rest.cut_text(signs.open)
    if not before.is_empty() { lexemes.push(:text(before)) }
    (inside, following) = (after else return lexemes).cut_text(signs.close)
    if following is some(more) and not inside.contains(signs.open) {
      lexemes.push(tag_of(inside, signs))
      join_spaced_field(edit lexemes)
      rest = more
    } else {
      start = inside.cut('\n').0.first_chars(quoted_size)
      fail BadText {
        reason: "The tag that starts “{signs.open}{start}” has no {signs.close} to end it.",
      }
    }
  }
}

fn tag_of(inside: Str, signs: Signs) -> Lexeme {
  tag = unicode.trim(inside)
  if tag.strip_prefix("#") is some(name) { return :opening(checked_name(name, inside, signs)) }
  if tag.strip_prefix("/") is some(name) { return :closing(checked_name(name, inside, signs)) }
  :field(checked_name(tag, inside, signs), false)
}

fn checked_name(typed: Str, inside: Str, signs: Signs) -> Text {
  name = unicode.trim(typed)
  if not name.is_empty() and name.chars.all(char => char == '_' or unicode.is_word_char(char)) {
    return name
  }

  tidied = suggestions.as_tag(name)
  fail BadText {
    reason: "{signs.around(inside)} isn't a tag that can be used here. A name has only letters, "
      + "digits and underscores, as in {if tidied.is_empty() { "player_name" } else { tidied[..] }}.",
  }
}

// `{{#name}} {{name}}{{/name}}` is one field, which brings its own space.
fn join_spaced_field(edit lexemes: List<Lexeme>) {
  [:opening(opened), :text(" "), :field(tag, false), :closing(closed)] =
    lexemes.last_items(4) else return
  if opened != tag or closed != tag { return }

  field = Lexeme.field(tag, true)
  lexemes.truncate(lexemes.size - 4)
  lexemes.push(field)
}

// Gathers lexemes into paragraphs. `gap` is the spacing since the last word or field, and `edge` is
// the name of a section that began or ended in it.
data Reader {
  signs: Signs,
  blocks: List<Block> = [],
  gap: Text = "",
  edge: Text? = none,
  section: Text? = none,
}

fn Reader.read(edit self, lexeme: Lexeme) {
  match lexeme {
    :text(text) => @read_text(text)
    :field(tag, brings_space) => @add(:field(tag, brings_space))
    :opening(tag) => {
      if @section is some(outer) {
        fail BadText {
          reason: "{@signs.around("#{outer}")} has to end before {@signs.around("#{tag}")} starts.",
        }
      }

      (@section, @edge) = (some(tag), some(tag))
    }
    :closing(tag) => {
      if @section != tag {
        fail BadText {
          reason: "{@signs.around("/{tag}")} has no {@signs.around("#{tag}")} to start it.",
        }
      }

      if @edge is not none {
        fail BadText { reason: "The optional paragraph {tag} has nothing in it." }
      }

      (@section, @edge) = (none, some(tag))
    }
  }
}

fn Reader.read_text(edit self, text: Str) {
  var rest = text
  while not rest.is_empty() {
    (gap, after_gap) = unicode.split_prefix_where(rest, is_spacing)
    (word, after_word) = unicode.split_prefix_where(after_gap, char => not is_spacing(char))
    @gap.add(gap)
    if not word.is_empty() { @add(:fixed(word)) }
    rest = after_word
  }
}

fn Reader.add(edit self, take bit: Bit) {
  if @blocks.is_empty() or @gap.count("\n") >= 2 {
    if @edge is none and @section is some(tag) {
      fail BadText {
        reason: "{@signs.around("#{tag}")} has more than one paragraph in it. Put tags round each.",
      }
    }

    @blocks.push(Block { bits: [bit], section: @section })
  } else if @edge is some(tag) {
    fail BadText {
      reason: "{@signs.around("#{tag}")} and {@signs.around("/{tag}")} have to go round a whole "
        + "paragraph, with a blank line between it and any other.",
    }
  } else {
    edit bits = @blocks[@blocks.size - 1].bits
    if not @gap.is_empty() { append(edit bits, :fixed(@gap)) }
    append(edit bits, bit)
  }

  (@gap, @edge) = ("", none)
}

fn append(edit bits: List<Bit>, take bit: Bit) {
  if bit is :fixed(text) and edit bits.last() is some(:fixed(before)) {
    before.add(text)
  } else {
    bits.push(bit)
  }
}
