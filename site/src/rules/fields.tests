// A dash stands for a reply that lacks the blank's paragraph.
fn blank(values: Str) -> Blank {
  Blank {
    values: values.words().list().map(word => if word == "-" { none } else { some(Text(word)) }),
  }
}

test "blanks that always agree are one field" {
  fields = Fields.of([blank("Ann Bo Cy"), blank("axe bow cap"), blank("Ann Bo Cy")])
  expect fields.field_of == [0, 1, 0]
  expect fields.blanks_of(0) == [0, 2]
}

test "one reply that disagrees keeps two blanks apart" {
  expect Fields.of([blank("Ann Bo Cy"), blank("Ann Bo cy")]).field_of == [0, 1]
}

test "a reply that lacks a paragraph neither agrees nor disagrees" {
  fields = Fields.of([blank("- Bo Cy Di"), blank("Ann Bo Cy -")])
  expect fields.values == [blank("Ann Bo Cy Di").values]
}

test "blanks that are seen together once, or never, stay apart" {
  expect Fields.of([blank("Ann Bo -"), blank("- Bo Cy")]).field_of == [0, 1]
  expect Fields.of([blank("Ann Bo - -"), blank("- - Cy Di")]).field_of == [0, 1]
}

test "blanks that are only empty together stay apart" {
  (very, again) =
    (Blank { values: ["", "", "very", none] }, Blank { values: ["", "", none, "again"] })
  expect Fields.of([very, again]).field_of == [0, 1]
}

test "two blanks that disagree aren't joined through a third" {
  fields = Fields.of([blank("Ann Bo -"), blank("Ann Bo Cy"), blank("Ann Bo Di")])
  expect fields.field_of == [0, 0, 1]
}

test "a blank that's set apart starts its own field" {
  apart = Blank { ..blank("Ann Bo"), is_apart: true }
  expect Fields.of([blank("Ann Bo"), apart]).field_of == [0, 1]
}

test "given fields stay as they're given, whatever their values show" {
  blanks = [blank("Ann Bo -"), blank("Ann Bo -"), blank("- - Cy")]
  fields = Fields.given(blanks, [0, 1, 0])
  expect fields.values == [blank("Ann Bo Cy").values, blank("Ann Bo -").values]
}
