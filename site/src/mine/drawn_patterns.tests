// Draws patterns at random, and replies that mostly fit them.
import random { Rng }
import ./pattern { Block, Pattern }
import ./slow_matching { Choices }

// There are few of each thing, so that a reply often fits in several ways.
const scraps: List<Text> = ["a", "a", "é", ",", " ", " ", "\n\n"]
const fields: List<Text> = ["x", "y", "z"]
const sections: List<Text> = ["p", "q"]

fn one_of(edit rng: Rng, choices: [Text]) -> Text { choices[rng.below(choices.size)] }

pub fn drawn_text(edit rng: Rng, most: Int) -> Text {
  var text = ""
  for _ in 0..rng.below(most + 1) { text.add(one_of(edit rng, scraps)) }
  text
}

pub fn drawn_pattern(edit rng: Rng) -> Pattern {
  var pattern = Pattern { blocks: [] }
  for _ in 0..=rng.below(3) {
    var block = Block { bits: [] }
    if rng.below(3) == 0 { block.section = one_of(edit rng, sections) }
    for _ in 0..=rng.below(3) {
      block.bits.push(
        if rng.below(2) == 0 {
          :field(one_of(edit rng, fields), rng.below(4) == 0)
        } else {
          :fixed(one_of(edit rng, scraps[..6]))
        }
      )
    }

    pattern.blocks.push(block)
  }

  pattern
}

pub fn drawn_choices(edit rng: Rng) -> Choices {
  var choices = Choices {}
  for tag in fields { choices.values[tag] = drawn_text(edit rng, 3) }
  for tag in sections { choices.included[tag] = rng.below(2) == 0 }
  choices
}

// Fills the pattern in, and now and then slips.
pub fn filled(edit rng: Rng, pattern: Pattern, choices: Choices) -> Text {
  var text = ""
  for block in pattern.blocks {
    if block.section is some(tag) and not choices.included[tag] { continue }
    for bit in block.bits {
      if rng.below(12) == 0 { text.add(drawn_text(edit rng, 2)) }
      match bit {
        :fixed(fixed) => text.add(fixed)
        :field(tag, brings_space) => {
          if brings_space and choices.values[tag] != "" { text.add(" ") }
          text.add(choices.values[tag])
        }
      }
    }

    text.add(if rng.below(2) == 0 { " " } else { "\n\n" })
  }

  text
}

pub fn drawn_reply(edit rng: Rng, pattern: Pattern) -> Text {
  choices = drawn_choices(edit rng)
  filled(edit rng, pattern, choices)
}
