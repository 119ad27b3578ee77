// A slow matcher that follows "Which replies fit" in README.md, and shares no code with the real
// one. It tries every value for every tag, fills the template in, and compares that with the reply.
import unicode
import ./pattern { Block, Pattern }
import ./typed { Typed }

// What the tags are, or were.
pub data Choices { values: Map<Text, Text> = Map(), included: Map<Text, Bool> = Map() }

// Where a blank's value starts and ends, by how many printed characters come before. It `touches`
// if it comes straight after another blank.
pub data Span { tag: Text, from: Int, to: Int, touches: Bool }

// `decided` has the tags from the top, each with the place of its choice among those that it had.
// `bare` has the start and the end of each optional paragraph that went in, and has no fixed text.
pub data Fit {
  choices: Choices = Choices {},
  decided: List<(Text, Int)> = [],
  spans: List<Span> = [],
  bare: List<(Int, Int)> = [],
}

// `typed` has the newest value first.
pub fn best_fit(pattern: Pattern, reply: Str, take had: Choices, typed: [Typed] = []) -> Choices? {
  var (fits, shown) = with_typed(pattern, reply, had, typed)
  for it in shown {
    kept = spacings(it).filter(value => value == had.values.get(it.tag))
    value = try (kept + spacings(it)).first_where(
      value => fits.any(fit => gives(pattern, fit.choices, it.tag, value))
    )
    fits.retain(fit => gives(pattern, fit.choices, it.tag, value))
    had.values[it.tag] = value
  }

  // No tag is changed just to avoid a last resort.
  plain = (try fits.first()).choices
  values = had.values.filter((tag, value) => plain.values.get(tag) == value)
  included = had.included.filter((tag, is_in) => plain.included.get(tag) == is_in)
  keeping = fits.filter(fit => {
    values.all((tag, value) => gives(pattern, fit.choices, tag, value))
      and included.all((tag, is_in) => fit.choices.included.get(tag) == is_in)
  })

  best = try keeping.min_by(fit => {
    (
      last_resorts(fit, reply),
      fit.decided.map(((tag, place)) => (rank(fit, tag, reply, had), place)),
    )
  })

  without_empty_paragraphs(pattern, best.choices)
}

// Returns the typed values that fit with the newer ones, after the fits that have them all.
pub fn with_typed(
  pattern: Pattern,
  reply: Str,
  had: Choices,
  typed: [Typed],
) -> (List<Fit>, List<Typed>) {
  var known = had.values.map((tag, value) => (copy tag, copy value))
  for it in typed {
    known.append(spacings(it).map(value => (copy it.tag, copy value)))
  }

  var fits = all_fits(pattern, reply, Known { values: known, included: had.included }, Fit {})
  var shown = List<Typed>()
  for it in typed {
    with_it =
      fits.filter(fit => spacings(it).any(value => gives(pattern, fit.choices, it.tag, value)))
    if with_it.is_empty() { continue }
    fits = with_it
    shown.push(it)
  }

  (fits, shown)
}

fn spacings(typed: Typed) -> List<Text> {
  [("", ""), (" ", ""), ("", " "), (" ", " ")].map(((lead, trail)) => "{lead}{typed.words}{trail}")
}

fn is_bare(block: Block) -> Bool {
  block.section is not none and block.bits.all(bit => bit is :field(..) or bit == :fixed(" "))
}

fn has_field(block: Block, tag: Str) -> Bool {
  block.bits.any(bit => bit is :field(it, _) and it == tag)
}

// A paragraph with no fixed text is left out when it's empty, so its fields count as empty then.
fn gives(pattern: Pattern, choices: Choices, tag: Str, value: Str) -> Bool {
  if choices.values.get(tag) is some(given) { return given == value }
  value == "" and pattern.blocks.any(block => is_bare(block) and has_field(block, tag))
}

fn without_empty_paragraphs(pattern: Pattern, take choices: Choices) -> Choices {
  for tag in choices.included.keys() {
    is_empty = pattern.blocks.filter(block => block.section == tag).all(block => {
      is_bare(block)
        and choices.values.all((field, value) => value.is_blank() or not has_field(block, field))
    })

    if is_empty { choices.included[tag] = false }
  }

  shown = pattern.blocks.filter(block => choices.included[block.section else return true])
  choices.values.retain((tag, _) => shown.any(block => has_field(block, tag)))
  choices
}

fn last_resorts(fit: Fit, reply: Str) -> Int {
  cut_words = fit.spans.count(span => {
    span.touches and span.from < span.to and sides(reply, span.from) == (true, true)
  })

  edges = Set.of(blank_lines(reply) + [printed_size(reply)]).keys()
  paragraphs = List.filled_by(edges.size - 1, at => (edges[at], edges[at + 1]))
  cut_words + fit.bare.count(span => not paragraphs.has(span))
}

// An old value comes first. Where two fields touch, a new one that ends where a word meets a sign
// is next, and then one that leaves the others empty.
fn rank(fit: Fit, tag: Text, reply: Str, had: Choices) -> Int {
  at = fit.spans.find_where(span => span.tag == tag) else return 0
  if had.values.get(tag) == fit.choices.values[tag] { return 0 }

  (span, after) = (fit.spans[at], fit.spans[at + 1..])
  touching = after[..after.find_where(it => not it.touches) else after.size]
  if touching.is_empty() or span.from == span.to { return 3 }
  if sides(reply, span.to) is some((before, behind)) and before != behind { return 1 }
  if touching.all(it => fit.choices.values[it.tag] == "") { 2 } else { 3 }
}

// Says whether the characters on each side of a place are part of a word, unless there's spacing
// there. In a drawn reply the only sign is a comma, and one that's between letters is in their
// word.
fn sides(reply: Str, place: Int) -> (Bool, Bool)? {
  var start = 0
  for word in unicode.words(reply) {
    is_letter = word.char_list().map(char => char != ',')
    is_in_word = List.filled_by(is_letter.size, at => {
      is_letter[at] or (0 < at < is_letter.size - 1 and is_letter[at - 1] and is_letter[at + 1])
    })

    at = place - start
    if 0 < at < is_in_word.size { return (is_in_word[at - 1], is_in_word[at]) }
    start += is_in_word.size
  }

  none
}

// The values that aren't new, with their tags, and what the paragraphs were.
data Known { values: List<(Text, Text)>, included: Map<Text, Bool> }

// Decides the first tag that's still open in every way: as it was, and then with a paragraph going
// in, or a value from the shortest up.
fn all_fits(pattern: Pattern, reply: Str, had: Known, take fit: Fit) -> List<Fit> {
  var text = "", spans = List<Span>(), bare = List<(Int, Int)>(), found = List<Fit>()
  for block in pattern.blocks {
    if block.section is some(tag) {
      is_in = fit.choices.included.get(tag) else {
        first = had.included.get(tag) else true
        for place, choice in [first, not first] {
          var more = copy fit
          more.choices.included[tag] = choice
          more.decided.push((tag, place))
          found.append(all_fits(pattern, reply, had, more))
        }

        return found
      }

      if not is_in { continue }
    }

    start = printed_size(text)
    for at, bit in block.bits {
      match bit {
        :fixed(fixed) => text.add(fixed)
        :field(tag, brings_space) => {
          from = printed_size(text)
          value = fit.choices.values.get(tag) else {
            if not spaced(reply).starts_with(spaced(text)) { return [] }
            known = had.values.filter(it => it.0 == tag).map(it => copy it.1)
            for place, choice in candidates(reply, from, known) {
              var more = copy fit
              more.choices.values[tag] = choice
              more.decided.push((tag, place))
              found.append(all_fits(pattern, reply, had, more))
            }

            return found
          }

          text.add(if brings_space and value != "" { " {value}" } else { value })
          touches = at > 0 and block.bits[at - 1] is :field(..) and not brings_space
          spans.push(Span { tag, from, to: printed_size(text), touches })
        }
      }
    }

    if is_bare(block) { bare.push((start, printed_size(text))) }
    text.add("\n\n")
  }

  crosses = spans.any(span => {
    not had.values.has((copy span.tag, copy fit.choices.values[span.tag]))
      and blank_lines(reply).any(at => span.from < at < span.to)
  })

  if spaced(text) == spaced(reply) and not crosses { [Fit { ..fit, spans, bare }] } else { [] }
}

pub fn spaced(text: Str) -> Text { unicode.words(text).join(" ") }

pub fn printed_size(text: Str) -> Int { unicode.words(text).sum(word => word.char_count()) }

// Returns how many characters that aren't spacing come before each.
fn blank_lines(reply: Str) -> List<Int> {
  paragraphs = reply.split_text("\n\n")
  List.filled_by(paragraphs.size, at => paragraphs[..at].sum(printed_size))
}

// Returns the values that could come after so many printed characters.
fn candidates(reply: Str, skipped: Int, known: [Text]) -> List<Text> {
  var found = Set.of(known), passed = 0, words = ""
  for char in spaced(reply).chars {
    if char != ' ' { passed += 1 }
    if passed <= skipped { continue }
    words.push_char(char)
    if char == ' ' { continue }
    for value in [copy words, " {words}", "{words} ", " {words} "] { found.add(value) }
  }

  found.add("")
  found.add(" ")
  found.keys()
}
