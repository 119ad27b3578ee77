// Picks how a pattern is filled to give a reply. What the lead typed comes first, then what each
// tag was, and then the neatest new values.
import ./backtracking { Preference, Preferences, Puzzle }
import ./empty_paragraphs { EmptyParagraphs }
import ./flat { Flat }
import ./pattern { Pattern }
import ./ration { Ration }
import ./row { Row }
import ./steps { Step }
import ./typed { Typed }

pub type Verdict = fits(Row) | no_fit | too_slow

pub type Matcher {
  steps: List<Step>,
  fields: List<Text>,
  section_count: Size,
  empty_paragraphs: EmptyParagraphs,
}

pub fn Matcher.new(pattern: Pattern) -> Matcher {
  Matcher {
    steps: steps.of(pattern),
    fields: pattern.field_tags(),
    section_count: pattern.section_tags().size,
    empty_paragraphs: EmptyParagraphs.of(pattern),
  }
}

// `earlier` is the row that the reply had, and `typed` has the newest value first.
pub fn Matcher.fit(
  self,
  reply: Flat,
  earlier: Row,
  typed: [Typed],
  edit ration: Ration,
) -> Verdict {
  puzzle = Puzzle.of(@steps, reply) else return :no_fit
  {
    preferences = @holding(puzzle, earlier, typed, edit ration).preferences
    plain = puzzle.solve(preferences, :plain, edit ration) else return :no_fit
    :fits(@empty_paragraphs.left_out_of(@neatest(puzzle, preferences, plain)))
  } catch _ {
    :too_slow
  }
}

// Returns those of the typed values that `fit` would give the reply, or none if that's too slow.
pub fn Matcher.fitting(self, reply: Flat, earlier: Row, typed: [Typed]) -> List<Typed>? {
  puzzle = Puzzle.of(@steps, reply) else return []
  var ration = Ration.for_one(reply)
  holding = @holding(puzzle, earlier, typed, edit ration) catch _ { return none }
  holding.typed
}

// Each tag prefers what it was. A field is offered its typed value too, since that can run across a
// blank line, and a newer one may not fit without it.
fn Matcher.preferences(self, earlier: Row, typed: [Typed]) -> Preferences {
  var values = List.filled_by(@fields.size, at => preference_for(earlier.value(at)))
  for it in typed { values[@field_of(it.tag)].choices.append(spacings(it.words)) }

  included = List.filled_by(@section_count, at => preference_for(earlier.is_in(at)))
  Preferences { values, included }
}

fn preference_for<T>(take had: T?) -> Preference<T> {
  Preference { choices: if take had is some(it) { [it] } else { [] } }
}

// The typed values that fit a reply, and the preferences that hold its fields to them.
data Holding { typed: List<Typed>, preferences: Preferences }

// A typed value is held if it fits with the newer ones.
fn Matcher.holding(
  self,
  puzzle: Puzzle,
  earlier: Row,
  typed: [Typed],
  edit ration: Ration,
) -> Holding {
  var preferences = @preferences(earlier, typed), held = List<Typed>()
  for it in typed {
    if @try_holding(puzzle, edit preferences, it.tag, spacings(it.words), edit ration) {
      held.push(it)
    }
  }

  // Spaces are only settled now, or a newer value's could keep an older one out.
  for it in held {
    for value in @spacings_after(earlier, it) {
      if @try_holding(puzzle, edit preferences, it.tag, [value], edit ration) { break }
    }
  }

  Holding { typed: held, preferences }
}

// Holds a field to these values, and returns true, if the reply then still fits.
fn Matcher.try_holding(
  self,
  puzzle: Puzzle,
  edit preferences: Preferences,
  tag: Str,
  take choices: List<Text>,
  edit ration: Ration,
) -> Bool {
  field = @field_of(tag)
  before = replace(edit preferences.values[field], @held_to(field, choices))
  if puzzle.solve(preferences, :plain, edit ration) is not none { return true }
  preferences.values[field] = before
  false
}

fn Matcher.held_to(self, field: Size, take choices: List<Text>) -> Preference<Text> {
  must_appear = not @empty_paragraphs.excuse_absence(field, choices)
  Preference { choices, is_held: true, must_appear }
}

fn Matcher.field_of(self, tag: Str) -> Size {
  Size(@fields.find(tag) else panic("a value is forgotten with its tag"))
}

// A typed value keeps the spaces that it had, if it can.
fn Matcher.spacings_after(self, earlier: Row, typed: Typed) -> List<Text> {
  var values = spacings(typed.words)
  if earlier.value(@field_of(typed.tag)) is some(had) and had.trim() == typed.words {
    values.insert(0, had)
  }

  values
}

// Typed words only get a space at an end if nothing fits without one. The table doesn't show such a
// space, so nobody would know to type it.
fn spacings(words: Str) -> List<Text> { [Text(words), " {words}", "{words} ", " {words} "] }

// `plain` has the shortest values, and each paragraph that can go in. This looks again at all
// that's new in it, for the fit with the fewest last resorts.
fn Matcher.neatest(self, puzzle: Puzzle, take preferences: Preferences, take plain: Row) -> Row {
  if not @steps.any(may_need_last_resort) { return plain }
  held = @holding_granted(preferences, plain) else return plain

  seams = puzzle.reply.seams()
  var ration = Ration.for_neatness(puzzle.reply), last_resorts = 0
  loop {
    found = puzzle.solve(held, :neat(seams, last_resorts), edit ration) catch _ { return plain }
    if take found is some(row) { return row }
    last_resorts += 1
  }
}

fn may_need_last_resort(step: Step) -> Bool {
  (step is :blank(blank) and blank.touches_next) or (step is :switch(switch) and switch.is_bare)
}

// Holds each tag that a row gives one of its choices. It's none if that leaves nothing to decide.
fn Matcher.holding_granted(self, take preferences: Preferences, row: Row) -> Preferences? {
  var has_other = false
  for at, given in row.values {
    value = given else continue
    edit preference = preferences.values[at]
    if preference.choices.has(value) {
      preference = @held_to(at, preference.choices)
    } else {
      has_other = true
    }
  }

  for at, given in row.included {
    is_in = given else continue
    edit preference = preferences.included[at]
    if preference.choices.has(is_in) { preference.is_held = true } else { has_other = true }
  }

  if has_other { preferences } else { none }
}
