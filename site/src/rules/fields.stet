// Decides which of a template's blanks are one field.

// What a blank or a field holds in each reply. It's none where a reply lacks the paragraph.
pub type Values = List<Text?>

// A blank that `brings_space` has one before its value, unless that's empty, as in "Hi Ann," and
// "Hi,". One that `is_apart` has been told to stay a field of its own.
pub data Blank { values: Values, brings_space: Bool = false, is_apart: Bool = false }

// Two blanks that are seen together only once may well agree by chance.
const least_evidence = 2

// No reply has one thing in `a` and another in `b`.
pub spec fn never_differ(a: [Text?], b: [Text?]) -> Bool {
  a.size == b.size
    and every row in 0..a.size { a[row] is none or b[row] is none or a[row] == b[row] }
}

// How many replies have a value in both.
spec fn seen_together(a: [Text?], b: [Text?]) -> Int {
  range_list(0, min(a.size, b.size)).count(row => a[row] is not none and b[row] is not none)
}

// Some reply has the same text in both, and not just nothing.
spec fn share_text(a: [Text?], b: [Text?]) -> Bool {
  any row in 0..min(a.size, b.size) { a[row] is not none and a[row] != "" and a[row] == b[row] }
}

// Wherever the blank has a value, the field has the same one.
pub spec fn covers(field: [Text?], blank: [Text?]) -> Bool {
  field.size == blank.size
    and every row in 0..blank.size { blank[row] is none or field[row] == blank[row] }
}

// A template's blanks, in the order that they're read, and the fields that fill them. If they
// `are_given`, the fields weren't worked out from these values.
pub type Fields {
  pub readonly blanks: List<Blank> = [],
  pub readonly field_of: List<Size> = [],
  pub readonly values: List<Values> = [],
  pub readonly are_given: Bool = false,
}
  claim @field_of.size == @blanks.size
  claim every at, field in @field_of {
    field < @values.size and covers(@values[field], @blanks[at].values)
  }
  // Every field fills a blank, and has no value that isn't one of its blanks'.
  claim every field in 0..@values.size { @field_of.has(field) }
  claim every field, column in @values {
    every row, value in column {
      value is none
        or any at, blank in @blanks { @field_of[at] == field and blank.values[row] == value }
    }
  }
  // A blank that's set apart never joins an earlier one.
  claim every at, blank in @blanks {
    if blank.is_apart {
      every earlier in 0..at { @field_of[earlier] != @field_of[at] }
    }
  }
  // Two blanks are one field only if they agree in every reply.
  claim every a in 0..@blanks.size {
    every b in 0..@blanks.size {
      if @field_of[a] == @field_of[b] { never_differ(@blanks[a].values, @blanks[b].values) }
    }
  }
  // Blanks that have never been seen to say the same thing aren't taken for one field.
  claim every at, blank in @blanks {
    @are_given or not @field_of[..at].has(@field_of[at]) or any earlier in 0..at {
      @field_of[earlier] == @field_of[at] and share_text(@blanks[earlier].values, blank.values)
    }
  }

pub fn Fields.of(blanks: [Blank]) -> Fields {
  claim result.blanks == blanks and not result.are_given

  var fields = Fields {}
  for blank in blanks { fields.add(blank) }
  fields
}

// Fields are numbered as they first appear.
pub fn Fields.given(blanks: [Blank], field_of: [Size]) -> Fields {
  require field_of.size == blanks.size
  claim result.blanks == blanks and result.field_of == field_of

  var fields = Fields { are_given: true }
  for at, blank in blanks { fields.add_to(field_of[at], blank) }
  fields
}

fn Fields.add_to(edit self, field: Size, blank: Blank) {
  require @are_given and field <= @values.size

  if field == @values.size {
    @values.push(blank.values)
  } else if not blank.is_apart and first_difference(@values[field], blank.values) is none {
    @values[field] = joined(@values[field], blank.values)
  } else {
    panic("the blanks of a given field agree")
  }

  @field_of.push(field)
  @blanks.push(blank)
}

// The blank joins the first field that it agrees with, or else starts a new one.
fn Fields.add(edit self, blank: Blank) {
  claim @blanks == old @blanks + [blank]
  spec has_match = any field in old @values {
    never_differ(field, blank.values)
      and seen_together(field, blank.values) >= 2
      and share_text(field, blank.values)
  }

  claim (@field_of[@field_of.size - 1] < old @values.size) == (has_match and not blank.is_apart)

  if not blank.is_apart and @values.find_where(field => can_join(field, blank.values)) is some(at) {
    @values[at] = joined(@values[at], blank.values)
    @field_of.push(at)
  } else {
    @field_of.push(@values.size)
    @values.push(blank.values)
  }

  @blanks.push(blank)
}

fn can_join(field: [Text?], blank: [Text?]) -> Bool {
  claim result
    == (never_differ(field, blank)
      and seen_together(field, blank) >= 2
      and share_text(field, blank))

  field.size == blank.size
    and first_difference(field, blank) is none
    and rows_in_common(field, blank) >= least_evidence
    and any_text_in_common(field, blank)
}

fn any_text_in_common(a: [Text?], b: [Text?]) -> Bool {
  require a.size == b.size
  claim result == share_text(a, b)

  for row, value in a {
    if value is some(text) and not text.is_empty() and value == b[row] { return true }
  }

  false
}

// Returns the first row in which both have a value, and not the same one.
pub fn first_difference(a: [Text?], b: [Text?]) -> Size? {
  require a.size == b.size
  claim (result is none) == never_differ(a, b)
  claim if result is some(row) { row < a.size and a[row] != b[row] }

  for row in 0..a.size {
    if a[row] is not none and b[row] is not none and a[row] != b[row] { return row }
  }

  none
}

fn rows_in_common(a: [Text?], b: [Text?]) -> Int {
  require a.size == b.size
  claim result == seen_together(a, b)

  var count = 0
  for row in 0..a.size {
    if a[row] is not none and b[row] is not none { count += 1 }
  }

  count
}

fn joined(field: [Text?], blank: [Text?]) -> Values {
  proved require never_differ(field, blank)
  claim covers(result, field) and covers(result, blank)
  claim every row, value in result { value == field[row] or value == blank[row] }

  List.filled_by(field.size, row => if field[row] is none { blank[row] } else { field[row] })
}

// Returns the blanks that a field fills.
pub fn Fields.blanks_of(self, field: Int) -> List<Size> {
  var found = List<Size>()
  for at, its_field in @field_of {
    if its_field == field { found.push(at) }
  }

  found
}

// Returns the different values, with the commonest first.
pub fn commonest_first(values: [Text?]) -> List<Text> {
  var uses = Map<Text, Int>()
  for value in values { uses.get_or_insert(value else continue, 0) += 1 }
  uses.keys().sorted_by(value => -uses[value])
}
