// What it means for two texts to be the same apart from spacing.

pub fn is_same_apart_from_spacing(a: Str, b: Str) -> Bool {
  claim result == (normal_form(a.char_list()) == normal_form(b.char_list()))

  // No letter, digit or mark is ever lost, added, changed or moved.
  claim if result { printed(a.char_list()) == printed(b.char_list()) }

  normalized(a.char_list()) == normalized(b.char_list())
}

// Each run of spacing becomes one space, and those at the ends are dropped.
pub spec fn normal_form(chars: [Char]) -> [Char] {
  last = chars.last() else return []
  before = chars[..chars.size - 1]
  if is_spacing(last) { return normal_form(before) }
  starts_later_word = printed(before).size > 0 and is_spacing(before[before.size - 1])
  normal_form(before) + if starts_later_word { [' ', last] } else { [last] }
}

pub spec fn printed(chars: [Char]) -> [Char] { chars.filter(char => not is_spacing(char)) }

fn normalized(chars: [Char]) -> List<Char> {
  claim result == normal_form(chars)
  claim printed(result) == printed(chars)

  var kept = List<Char>(), owes_space = false
  for at, char in chars {
    invariant kept == normal_form(chars[..at]) and printed(kept) == printed(chars[..at])
    invariant kept.is_empty() == printed(chars[..at]).is_empty()
    invariant owes_space == (not kept.is_empty() and is_spacing(chars[at - 1]))

    if is_spacing(char) {
      owes_space = not kept.is_empty()
    } else {
      if owes_space { kept.push(' ') }
      kept.push(char)
      owes_space = false
    }
  }

  kept
}

// A byte order mark is invisible, and is left wherever two files were joined.
pub fn is_spacing(char: Char) -> Bool {
  claim if char is ' ' | '\t' | '\n' | '\r' | '\u{a0}' { result }
  claim if char is '!'..='~' { not result }

  char.is_space() or char == '\u{feff}'
}
