// Writes a new reply from a template.
import unicode
import ./naming/names { Named }
import ./rules/fields
import ./rules/template { Entry }

// What's been typed and ticked, by tag. So a name that's typed once serves for every template.
pub data Answers { typed: Map<Text, Text> = Map(), ticked: Map<Text, Bool> = Map() }

pub fn Answers.entry(self, named: Named) -> Entry {
  template = named.template
  Entry {
    values: List.filled_by(template.fields.values.size, field => {
      spaced_like(@typed.get(named.tag(:field(field))) else "", template.fields.values[field])
    }),
    included: List.filled_by(template.paragraphs.size, at => @includes(named, at)),
  }
}

// Until it's been ticked either way, an optional paragraph goes in if most replies have it.
fn Answers.includes(self, named: Named, at: Size) -> Bool {
  paragraph = named.template.paragraphs[at]
  if not paragraph.is_optional() { return true }
  @ticked.get(named.tag(named.section(at))) else (2 * paragraph.uses() > paragraph.used_by.size)
}

// Where a blank may be punctuation or words, as in "Thanks{!}" and "Thanks{ again.}", the words
// carry their own space, which nobody would type. A past value gets the spacing that it usually
// had, and a new one's is a guess.
fn spaced_like(typed: Str, past: [Text?]) -> Text {
  value = typed.trim()
  if fields.commonest_first(past).first_where(it => it.trim() == value) is some(known) {
    return known
  }

  needs_space = past.any(it => it?.starts_with(" ") == true)
  if needs_space and value.first_chars(1).chars.any(unicode.is_word_char) {
    " {value}"
  } else {
    value
  }
}

// Whether a field is in any of the paragraphs that are going in.
pub fn is_used(named: Named, entry: Entry, field: Size) -> Bool {
  blanks = named.template.fields.blanks_of(field)
  for at, paragraph in named.template.paragraphs {
    if entry.included[at] and blanks.any(blank => paragraph.pieces.has(:blank(blank))) {
      return true
    }
  }

  false
}

// Returns the fields that still need a value. One that a past reply left empty doesn't.
pub fn missing_fields(named: Named, entry: Entry) -> List<Size> {
  var missing = List<Size>()
  for field, past in named.template.fields.values {
    if entry.values[field].is_empty() and not past.has("") and is_used(named, entry, field) {
      missing.push(field)
    }
  }

  missing
}

// An empty blank leaves two spaces, which are closed up.
pub fn text(named: Named, entry: Entry) -> Text {
  lines = named.template.fill(entry).trim().lines()
  lines.map(line => line.words().list().map(word => Text(word)).join(" ")).join("\n")
}
