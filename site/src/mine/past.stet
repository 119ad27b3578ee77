// The replies that a template had when it was edited, or that have been corrected since, and what
// each tag was in them. These stay as they were if they can, so they're saved with the template.
import ../naming/names { Named }
import ./flat { Flat, Key }
import ./pattern { Pattern }
import ./row { Row }

// Each tag has a column, with a row for each of `keys`. Of a reply's copies, the last row counts.
pub data Past {
  keys: List<Key> = [],
  values: Map<Text, List<Text?>> = Map(),
  included: Map<Text, List<Bool?>> = Map(),
}

// `replies` is the whole pile.
pub fn Past.of(named: Named, replies: [Text]) -> Past {
  template = named.template
  var past = Past { keys: template.replies.map(reply => Flat.of(replies[reply]).key) }
  for part in named.parts {
    match part {
      :field(field) => past.values[named.tag(part)] = template.fields.values[field]
      :paragraph(at) =>
        past.included[named.tag(part)] = template.paragraphs[at].used_by.map(is_in => some(is_in))
    }
  }

  past
}

// Drops the tags that a pattern doesn't have, so that none comes back through a renaming.
pub fn Past.within(self, pattern: Pattern) -> Past {
  (fields, sections) = (pattern.field_tags(), pattern.section_tags())
  Past {
    keys: @keys,
    values: @values.filter((tag, _) => fields.has(tag)),
    included: @included.filter((tag, _) => sections.has(tag)),
  }
}

pub fn Past.retag(edit self, from: Str, to: Str) {
  if @values.swap_remove(from) is some(column) { @values[to] = column }
  if @included.swap_remove(from) is some(column) { @included[to] = column }
}

pub fn Past.by_reply(self, pattern: Pattern) -> Map<Key, Row> {
  claim every key: Key {
    if @keys.find_last_where(it => it == key) is some(row) {
      result.get(key) == @row_at(row, pattern.field_tags(), pattern.section_tags())
    } else {
      not result.has(key)
    }
  }

  (fields, sections) = (pattern.field_tags(), pattern.section_tags())
  var found = Map<Key, Row>()
  for row, key in @keys { found[key] = @row_at(row, fields, sections) }
  found
}

pub fn Past.row_at(self, row: Size, fields: [Text], sections: [Text]) -> Row {
  Row {
    values: fields.map(tag => @value(row, tag)),
    included: sections.map(tag => @was_in(row, tag)),
  }
}

// A tag that the last edit added may have no column, and is then new to the reply.
pub fn Past.value(self, row: Size, tag: Str) -> Text? { copy try (try @values.get(tag)).get(row) }

pub fn Past.was_in(self, row: Size, tag: Str) -> Bool? { try (try @included.get(tag)).get(row) }

// Whether a reply had a paragraph with this field in it.
pub fn Past.has_blank(self, key: Key, pattern: Pattern, field: Str) -> Bool {
  row = @keys.find_last_where(it => it == key) else return false
  pattern.blocks.any(block => {
    block.bits.any(bit => bit is :field(tag, _) and tag == field)
      and @was_in(row, block.section else return true) != false
  })
}

// No reply but the one with this key has gained a row, lost one or had one changed.
pub spec fn Past.is_same_but_for(self, before: Past, key: Key) -> Bool {
  (@keys == before.keys or @keys == before.keys + [key]) and every row, other in before.keys {
    other == key or every tag: Text {
      @value(row, tag) == before.value(row, tag) and @was_in(row, tag) == before.was_in(row, tag)
    }
  }
}

// So the matcher is told just what it was before about any other reply.
pub proof fn others_are_recalled_alike(after: Past, before: Past, key: Key, pattern: Pattern) {
  require after.is_same_but_for(before, key)
  claim every other: Key {
    other == key or after.by_reply(pattern).get(other) == before.by_reply(pattern).get(other)
  }
}

// Records what each tag is in one reply and its copies.
pub fn Past.put(edit self, key: Key, pattern: Pattern, given: Row) {
  claim @is_same_but_for(old self, key)

  if not @keys.has(key) { @keys.push(key) }
  row = @keys.find_last_where(it => it == key) else panic("it's been added")
  for at, tag in pattern.field_tags() {
    edit column = @values.get_or_insert(tag, [])
    column.grow_by(@keys.size - column.size, none)
    column[row] = given.values[at]
  }

  for at, tag in pattern.section_tags() {
    edit column = @included.get_or_insert(tag, [])
    column.grow_by(@keys.size - column.size, none)
    column[row] = given.included[at]
  }
}
