// Guesses names from the words round a blank, so that a template can be read before it's named.
// The guesses only know English.
import unicode
import ../rules/template { Paragraph, Template }

const small_words = """
  a an the your our my this that these it its is are was were be been has have had will would can
  i im ive we weve wed you youve and or but so if as also please since because isnt
  """
const prepositions = "to for from in on at of with by until within about after before"

const months =
  "january february march april may june july august september october november december"

const greetings = "hi hello hey dear greetings good"

// A name that's safe between braces and in a column's heading, such as "order_number".
pub fn as_tag(name: Str) -> Text { words_in(name).join("_") }

fn words_in(text: Str) -> List<Text> {
  plain = unicode.lower(text).replace("'", "").replace("’", "")
  unicode
    .split_where(plain, char => not unicode.is_word_char(char))
    .filter(word => not word.is_empty())
    .map(word => Text(word))
}

fn is_among(word: Str, list: Str) -> Bool { list.words().any(it => it == word) }

fn is_telling(word: Text) -> Bool {
  not is_among(word, small_words) and not is_among(word, prepositions)
}

// A blank's values, and the fixed text on each side of it as far as the next blank.
data Setting { values: List<Text>, before: Text, after: Text, is_before_blank: Bool, role: Role }
type Role = greeting | sign_off | whole_paragraph | body

pub fn field_name(template: Template, field: Size) -> Text {
  setting = setting_of(template, template.fields.blanks_of(field)[0])
  match setting.role {
    :greeting => {
      if most_have_word(setting, greetings) {
        "greeting"
      } else if most(setting, has_word) {
        "player_name"
      } else {
        "punctuation"
      }
    }
    :sign_off => if setting.is_before_blank { "sign_off" } else { "agent_name" }
    :whole_paragraph => "personal_note"
    :body => name_by_values(setting) else name_by_words_before(setting)
  }
}

fn setting_of(template: Template, blank: Size) -> Setting {
  (index, at) = template.position_of(blank)
  pieces = template.paragraphs[index].pieces
  Setting {
    values: template.fields.blanks[blank].values.filter_map(value => copy value),
    before: if pieces.get(at - 1) is some(:fixed(text)) { text } else { "" },
    after: if pieces.get(at + 1) is some(:fixed(text)) { text } else { "" },
    is_before_blank: pieces[at + 1..].any(piece => piece is :blank(_)),
    role: role_of(template, index),
  }
}

fn role_of(template: Template, index: Size) -> Role {
  paragraph = template.paragraphs[index]
  text = paragraph.fixed_text("")
  is_short = template.paragraphs.size > 1 and words_in(text).size <= 5 and not text.ends_with(".")
  if is_short and index == 0 { return :greeting }
  if is_short and index == template.paragraphs.size - 1 { return :sign_off }
  if paragraph.pieces.size == 1 { :whole_paragraph } else { :body }
}

fn has_word(value: Text) -> Bool { value.chars.any(unicode.is_word_char) }

fn most(setting: Setting, is_so: fn(Text) -> Bool) -> Bool {
  2 * setting.values.count(is_so) > setting.values.size
}

fn most_have_word(setting: Setting, list: Str) -> Bool {
  most(setting, value => words_in(value).any(word => is_among(word, list)))
}

fn name_by_values(setting: Setting) -> Text? {
  if most(setting, value => value.has('@') and value.has('.')) { return "email" }
  if most(setting, value => value.chars.any(char => char.is_digit()))
      and most_have_word(setting, months) {
    return "date"
  }

  if not most(setting, value => value.to_float() is not none) { return none }
  if ["$", "€", "£"].any(sign => setting.before.ends_with(sign)) { return "amount" }

  last = words_in(setting.before).last() else ""
  if setting.before.ends_with("#") and is_telling(last) { return "{last}_number" }

  unit = words_in(setting.after.cut_in(ascii_set(".,!?")).0).first_items(2)
  count = unit.find_where(word => not is_telling(word)) else unit.size
  if count == 0 { none } else { unit[..count].join("_") }
}

// Gives a name such as "moved_to", from the last telling word and any preposition after it.
fn name_by_words_before(setting: Setting) -> Text {
  words = words_in(setting.before.split_in(ascii_set(".!?")).last() else "")
  is_named_thing = most(setting, value => value.chars.any(unicode.is_upper))
  last = words.last() else ""
  if is_among(last, "your the a an") and is_named_thing { return "item" }
  if is_among(last, greetings) { return "player_name" }

  at = words.find_last_where(is_telling)
    else return if words.is_empty() { "wording" } else { "detail" }
  link = words[at..].last_where(word => is_among(word, prepositions)) else return words[at]
  "{words[at]}_{link}"
}

// Names an optional paragraph after its longest word, which is often its subject.
pub fn paragraph_name(paragraph: Paragraph) -> Text {
  words = words_in(paragraph.fixed_text(" ")).first_items(8)
  "with_{words.filter(is_telling).max_by(word => word.size) else "note"}"
}

const title_words = 7

pub fn titles(templates: [Template]) -> List<Text> {
  var sharers = Map<Text, Int>()
  for template in templates {
    for text in Set.of(template.paragraphs.map(it => it.fixed_text(" "))) {
      sharers.get_or_insert(text, 0) += 1
    }
  }

  templates.map(template => title(template, text => 2 * sharers[text] > max(2, templates.size)))
}

// A title is how the template starts, leaving out short paragraphs and those that most others have.
fn title(template: Template, is_common: fn(Text) -> Bool) -> Text {
  paragraph = template.paragraphs.min_by(it => {
    text = it.fixed_text(" ")
    (words_in(text).size < 6, it.is_optional(), is_common(text))
  }) else return "Untitled"

  whole = paragraph.fixed_text("…")
  from_first_word = unicode.split_prefix_where(whole, char => not unicode.is_word_char(char)).1
  words = unicode.words(from_first_word.cut_text(". ").0.cut('(').0)
  if words.is_empty() { return "Untitled" }

  kept = words.first_items(title_words).map(word => Text(word))
  end = kept.find_last_where(word => words_in(word).any(is_telling)) else kept.size - 1
  start = kept[..end + 1].join(" ").trim_end_chars(ascii_set(".,:;"))
  unicode.upper(start.first_chars(1)) + start[start.first_chars(1).size..]
}
