// What a template's tags start and end with. Mustache can't escape a brace, so a text that has
// braces of its own starts with a line that switches to other signs.
import unicode

pub data Signs { open: Text = "\{\{", close: Text = "}}" }

pub fn Signs.around(self, inside: Str) -> Text { "{@open}{inside}{@close}" }

// Returns signs that can't be confused with anything in this fixed text.
pub fn Signs.apart_from(fixed: Str) -> Signs {
  if not fixed.has('{') and not fixed.has('}') { return Signs {} }

  var percents = "%"
  while fixed.contains(percents) { percents.add("%") }
  with_percents(percents)
}

fn with_percents(percents: Str) -> Signs { Signs { open: "<{percents}", close: "{percents}>" } }

// The usual signs need none.
pub fn Signs.first_line(self) -> Text {
  if self == Signs {} { "" } else { "\{\{={@open} {@close}=}}\n" }
}

// Returns the signs that a text uses, and what follows any line that switches to them.
pub fn Signs.read_from(text: Str) -> (Signs, Str) {
  rest = unicode.trim(text).strip_prefix("\{\{=<") else return (Signs {}, text)
  percents = unicode.split_prefix_where(rest, char => char == '%').0
  if not percents.is_empty() and rest.strip_prefix("{percents} {percents}>=}}") is some(body) {
    return (with_percents(percents), body)
  }

  (Signs {}, text)
}
