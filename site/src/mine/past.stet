// The replies that a template had when it was edited, and what each tag was in them. These stay as
// they were if they can, so they're saved with the template.
import ../naming/names { Named }
import ./flat { Flat, Key }
import ./matching { Earlier }
import ./pattern { Pattern }

// Each tag has a column, with a row for each of `keys`.
pub data Past {
  keys: List<Key> = [],
  values: Map<Text, List<Text?>> = Map(),
  included: Map<Text, List<Bool>> = Map(),
}

// `replies` is the whole pile.
pub fn Past.of(named: Named, replies: [Text]) -> Past {
  template = named.template
  var past = Past { keys: template.replies.map(reply => Flat.of(replies[reply]).key) }
  for part in named.parts {
    match part {
      :field(field) => past.values[named.tag(part)] = template.fields.values[field]
      :paragraph(at) => past.included[named.tag(part)] = template.paragraphs[at].used_by
    }
  }

  past
}

// Drops the tags that a pattern doesn't have, so that none comes back through a renaming.
pub fn Past.within(self, pattern: Pattern) -> Past {
  (fields, sections) = (pattern.field_tags(), pattern.section_tags())
  Past {
    keys: @keys,
    values: @values.filter((tag, _) => fields.has(tag)),
    included: @included.filter((tag, _) => sections.has(tag)),
  }
}

pub fn Past.retag(edit self, from: Str, to: Str) {
  if @values.swap_remove(from) is some(column) { @values[to] = column }
  if @included.swap_remove(from) is some(column) { @included[to] = column }
}

pub fn Past.by_reply(self, pattern: Pattern) -> Map<Key, Earlier> {
  (fields, sections) = (pattern.field_tags(), pattern.section_tags())
  var found = Map<Key, Earlier>()
  for row, key in @keys {
    found[key] = Earlier {
      values: fields.map(tag => copy (try @values.get(tag))[row]),
      included: sections.map(tag => (try @included.get(tag))[row]),
    }
  }

  found
}
