// A slow matcher that's written from the ticket's words, and shares no code with the real one. It
// tries every value for every tag, fills the template in, and compares that with the reply.
import random { Rng }
import unicode
import ../rules/template { Entry }
import ./flat { Flat }
import ./matching { Earlier, Matcher, Verdict }
import ./pattern { Bit, Block, Pattern }

// What the tags are, or were. The value of the tag that's `typed` is a correction.
pub data Choices {
  values: Map<Text, Text> = Map(),
  included: Map<Text, Bool> = Map(),
  typed: Text? = none,
}

// Decides the first tag that's still open, in the order that the ticket prefers.
pub fn best_fit(
  pattern: Pattern,
  reply: Str,
  had: Choices,
  chosen: Choices = Choices {},
) -> Choices? {
  var text = "", new_values = List<(Int, Int)>()
  for block in pattern.blocks {
    if block.section is some(tag) {
      is_in = chosen.included.get(tag) else {
        for choice in [had.included.get(tag) else true, true, false] {
          var more = copy chosen
          more.included[tag] = choice
          if best_fit(pattern, reply, had, chosen: more) is some(fit) { return fit }
        }

        return none
      }

      if not is_in { continue }
    }

    for bit in block.bits {
      match bit {
        :fixed(fixed) => text.add(fixed)
        :field(tag, brings_space) => {
          value = chosen.values.get(tag) else {
            if not spaced(reply).starts_with(spaced(text)) { return none }
            for choice in candidates(reply, had.values.get(tag)) {
              if had.typed == tag and choice != had.values[tag] { continue }
              var more = copy chosen
              more.values[tag] = choice
              if best_fit(pattern, reply, had, chosen: more) is some(fit) { return fit }
            }

            return none
          }

          start = printed_size(text)
          text.add(if brings_space and value != "" { " {value}" } else { value })
          if had.values.get(tag) != value { new_values.push((start, printed_size(text))) }
        }
      }
    }

    text.add("\n\n")
  }

  if had.typed is some(tag) and not chosen.values.has(tag) { return none }
  crosses = new_values.any(it => blank_lines(reply).any(at => it.0 < at < it.1))
  if spaced(text) == spaced(reply) and not crosses { chosen } else { none }
}

fn spaced(text: Str) -> Text { unicode.words(text).join(" ") }

pub fn printed_size(text: Str) -> Int { unicode.words(text).sum(word => word.char_count()) }

// Returns how many characters that aren't spacing come before each.
fn blank_lines(reply: Str) -> List<Int> {
  paragraphs = reply.split_text("\n\n")
  List.filled_by(paragraphs.size, at => paragraphs[..at].sum(printed_size))
}

fn candidates(reply: Str, had: read Text?) -> List<Text> {
  chars = spaced(reply).char_list()
  var found = Set<Text>()
  if had is some(value) { found.add(value) }
  for size in 1..=chars.size {
    for from in 0..=chars.size - size {
      words = chars[from..from + size].map(char => "{char}").join("")
      if words != words.trim() { continue }
      for value in [copy words, " {words}", "{words} ", " {words} "] { found.add(value) }
    }
  }

  found.keys() + ["", " "]
}

// There are few of each thing, so that a reply often fits in several ways.
const scraps: List<Text> = ["a", "a", "é", ",", " ", " ", "\n\n"]
const fields: List<Text> = ["x", "y", "z"]
const sections: List<Text> = ["p", "q"]

fn one_of(edit rng: Rng, choices: [Text]) -> Text { choices[rng.below(choices.size)] }

fn drawn_text(edit rng: Rng, most: Int) -> Text {
  var text = ""
  for _ in 0..rng.below(most + 1) { text.add(one_of(edit rng, scraps)) }
  text
}

pub fn drawn_pattern(edit rng: Rng) -> Pattern {
  var pattern = Pattern { blocks: [] }
  for _ in 0..=rng.below(3) {
    var block = Block { bits: [] }
    if rng.below(3) == 0 { block.section = one_of(edit rng, sections) }
    for _ in 0..=rng.below(3) {
      block.bits.push(
        if rng.below(2) == 0 {
          :field(one_of(edit rng, fields), rng.below(4) == 0)
        } else {
          :fixed(one_of(edit rng, scraps[..6]))
        }
      )
    }

    pattern.blocks.push(block)
  }

  pattern
}

fn drawn_choices(edit rng: Rng) -> Choices {
  var choices = Choices {}
  for tag in fields { choices.values[tag] = drawn_text(edit rng, 3) }
  for tag in sections { choices.included[tag] = rng.below(2) == 0 }
  choices
}

// Fills the pattern in, and now and then slips.
fn filled(edit rng: Rng, pattern: Pattern, choices: Choices) -> Text {
  var text = ""
  for block in pattern.blocks {
    if block.section is some(tag) and not choices.included[tag] { continue }
    for bit in block.bits {
      if rng.below(12) == 0 { text.add(drawn_text(edit rng, 2)) }
      match bit {
        :fixed(fixed) => text.add(fixed)
        :field(tag, brings_space) => {
          if brings_space and choices.values[tag] != "" { text.add(" ") }
          text.add(choices.values[tag])
        }
      }
    }

    text.add(if rng.below(2) == 0 { " " } else { "\n\n" })
  }

  text
}

pub fn drawn_reply(edit rng: Rng, pattern: Pattern) -> Text {
  choices = drawn_choices(edit rng)
  filled(edit rng, pattern, choices)
}

test "the matcher finds the fit that the ticket prefers, and finds one whenever there is one" {
  set_time_limit(120s)
  var rng = random.new(each(1, 2, 3)), fits = 0, misses = 0
  is_corrected = each(false, true)
  for _ in 0..1000 {
    pattern = drawn_pattern(edit rng)
    var had = drawn_choices(edit rng)
    reply = filled(edit rng, pattern, had)

    // It had some of those values, or none. A past value has its spacing normalized.
    had.values.retain((_, _) => rng.below(3) == 0)
    had.included.retain((_, _) => rng.below(3) == 0)
    for tag in had.values.keys() {
      had.values[tag] = spaced("<{had.values[tag]}>").replace("<", "").replace(">", "")
    }

    if is_corrected {
      had.typed = pattern.field_tags().first_where(tag => had.values.has(tag))
    }

    expected = if best_fit(pattern, reply, had) is some(fit) {
      fits += 1
      Verdict.fits(Entry {
        values: pattern.field_tags().map(tag => Text(fit.values.get(tag) else "")),
        included: pattern.blocks.map(block => fit.included[block.section else return true]),
      })
    } else {
      misses += 1
      Verdict.no_fit
    }

    var matcher = Matcher(pattern)
    verdict = matcher.fit(Flat.of(reply), earlier: Earlier {
      values: pattern.field_tags().map(tag => copy had.values.get(tag)),
      included: pattern.section_tags().map(tag => copy had.included.get(tag)),
      pinned: pattern.field_tags().find_where(tag => tag == had.typed),
    })

    expect (pattern, reply, had, verdict) == (pattern, reply, had, expected)
  }

  expect fits > 300 and misses > 50
}
