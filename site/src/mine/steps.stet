// A pattern as a flat list of what has to be matched, in order.
import ../rules/spacing { is_spacing }
import ./pattern { Bit, Pattern }

// Fields and sections are numbered as the pattern lists their tags. One that `recurs` is used again
// further down. A blank `is_before_space` if the next step starts with one. Two blanks touch if
// there's no fixed text between them, and the second brings no space.
pub data BlankStep {
  field: Size,
  brings_space: Bool,
  recurs: Bool,
  is_before_space: Bool,
  touches_last: Bool,
  touches_next: Bool,
}

// If its paragraph is left out, the next step is `skip_to`.
pub data SwitchStep { section: Size, skip_to: Size, recurs: Bool, is_bare: Bool }

// Fixed text has a single space for each run of spacing. Each paragraph has an `end`, which writes
// one.
pub type Step = fixed(Text, is_required: Bool) | blank(BlankStep) | switch(SwitchStep) | end

pub fn of(pattern: Pattern) -> List<Step> {
  (fields, sections) = (Set.of(pattern.field_tags()), Set.of(pattern.section_tags()))
  var uses_left = Map<Text, Int>()
  for block in pattern.blocks {
    if block.section is some(tag) { uses_left.increment(tag) }
    for tag in block.field_tags() { uses_left.increment(tag) }
  }

  var steps = List<Step>()
  for block in pattern.blocks {
    if block.section is some(tag) {
      uses_left[tag] -= 1
      steps.push(:switch(SwitchStep {
        section: sections.position(tag) else panic("every section is listed"),
        skip_to: steps.size + block.bits.size + 2,
        recurs: uses_left[tag] > 0,
        is_bare: block.is_bare(),
      }))
    }

    for at, bit in block.bits {
      match bit {
        :fixed(text) => steps.push(:fixed(squeezed(text), block.section is none))
        :field(tag, brings_space) => {
          uses_left[tag] -= 1
          next = block.bits.get(at + 1) else Bit.fixed(" ")
          steps.push(:blank(BlankStep {
            field: fields.position(tag) else panic("every field is listed"),
            brings_space,
            recurs: uses_left[tag] > 0,
            is_before_space: next is :fixed(after) and after.first_chars(1).chars.any(is_spacing),
            touches_last: at > 0 and block.bits[at - 1] is :field(..) and not brings_space,
            touches_next: next is :field(_, false),
          }))
        }
      }
    }

    steps.push(:end)
  }

  steps
}

fn squeezed(text: Str) -> Text {
  var kept = "", is_after_space = false
  for char in text.chars {
    if not is_spacing(char) { kept.push_char(char) } else if not is_after_space { kept.push(' ') }

    is_after_space = is_spacing(char)
  }

  kept
}
