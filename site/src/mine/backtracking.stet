// Finds a way to fill a pattern that gives a reply. It tries each tag's choices from the top, in
// the order that they're preferred, and goes back when it's stuck, so the first fit is the best.
import ./flat { Flat }
import ./ration { Ration }
import ./row { Row }
import ./seams { Seam, Seams }
import ./spots { Boundary, Spot, Visits }
import ./steps { BlankStep, Step, SwitchStep }

// A tag's `choices` are tried first, and if it `is_held`, nothing else is. A field that
// `must_appear` has to be in a paragraph that goes in.
pub data Preference<T> { choices: List<T>, is_held: Bool = false, must_appear: Bool = false }

pub data Preferences { values: List<Preference<Text>>, included: List<Preference<Bool>> }

// A `plain` search knows nothing of words or paragraphs. A `neat` one goes by the reply's seams,
// and takes no more than so many *last resorts*. One of those is a cut inside a word, between two
// fields that touch, or a bare paragraph that goes in where it isn't a whole one of the reply.
pub type Standard = plain | neat(seams: read Seams, last_resorts: Int)

fn Standard.sees(self, seam: Seam, place: Size) -> Bool {
  self is :neat(seams, _) and seams.at(place) == seam
}

// A pattern's steps, and a reply that they may fit.
pub type Puzzle { steps: [Step], pub readonly reply: read Flat, latest: List<Size> }

// It's none if the reply lacks some of the fixed text.
pub fn Puzzle.of(steps: [Step], reply: Flat) -> Puzzle? {
  latest = try latest_starts(steps, reply.text)
  Puzzle { steps, reply, latest }
}

// Returns the first fit that meets the standard, and fails if the ration runs out first.
pub fn Puzzle.solve(
  self,
  preferences: Preferences,
  standard: Standard,
  edit ration: Ration,
) -> Row? {
  last_resorts = if standard is :neat(_, most) { most } else { 0 }
  var search = Search {
    steps: @steps,
    reply: @reply,
    latest: @latest,
    preferences,
    standard,
    values: List.filled(preferences.values.size, none),
    included: List.filled(preferences.included.size, none),
    wants_space: List.filled(preferences.values.size, false),
    moves: [:arrive(Spot { step: 0, at: 0, context: 0, last_resorts })],
    visits: Visits(@steps.size, @reply.text.size),
  }

  search.run(edit ration)
}

// Returns how late each step can start, and leave room for the fixed text that has to follow. Most
// replies lack some of that, and are ruled out here.
fn latest_starts(steps: [Step], reply: Str) -> List<Size>? {
  var rest = reply, latest = List<Size>()
  for step in reverse steps {
    if step is :fixed(text, true) and not text.is_blank() {
      (before, some(_)) = rest.cut_last_text(text.trim()) else return none
      rest = before
    }

    latest.push(rest.size)
  }

  latest.reversed()
}

// A stretch of the reply that has no space at either end, and any spaces that are put round it. One
// that `is_old` may run across a blank line.
data Value {
  from: Size,
  to: Size,
  has_lead: Bool = false,
  has_trail: Bool = false,
  is_old: Bool = false,
}

// Something that's still to be tried.
type Move =
  | arrive(Spot)
  | choose(Spot, SwitchStep, is_in: Bool)
  | fill(Spot, BlankStep, Value)
  | lengthen(Spot, BlankStep, Value)
  | add_spaces(Spot, BlankStep, Value)
  | forget_value(field: Size)
  | forget_choice(section: Size)

// The last of `moves` is tried first. A field `wants_space` once its value has met a space in the
// reply that nothing else supplies.
type Search {
  steps: [Step],
  reply: read Flat,
  latest: [Size],
  preferences: read Preferences,
  standard: Standard,
  values: List<Value?>,
  included: List<Bool?>,
  wants_space: List<Bool>,
  moves: List<Move>,
  visits: Visits,
  contexts: Int = 0,
}

fn Search.run(edit self, edit ration: Ration) -> Row? {
  while @moves.pop() is some(move) {
    ration.spend_on_move()
    match move {
      :arrive(spot) if spot.step < @steps.size => @arrive(spot, edit ration)
      :arrive(spot) => if spot.at == @reply.text.size { return @row() }
      :choose(spot, switch, is_in) => {
        @included[switch.section] = is_in
        @pass_switch(@after_choice(spot, switch.recurs), switch, is_in)
      }
      :fill(spot, blank, value) => {
        @values[blank.field] = value
        @wants_space[blank.field] = false
        @pass_blank(@after_choice(spot, blank.recurs), blank, value, edit ration)
      }
      :lengthen(spot, blank, value) => @offer_longer(spot, blank, value)
      :add_spaces(spot, blank, value) => if @wants_space[blank.field] {
        @offer_spaced(spot, blank, value)
      }
      :forget_value(field) => @values[field] = none
      :forget_choice(section) => @included[section] = none
    }
  }

  none
}

fn Search.row(self) -> Row {
  Row { values: @values.map(value => text_of(try value, @reply)), included: @included }
}

fn text_of(value: Value, reply: Flat) -> Text {
  lead = if value.has_lead { " " } else { "" }
  trail = if value.has_trail { " " } else { "" }
  "{lead}{reply.text[value.from..value.to]}{trail}"
}

fn Search.after_choice(edit self, spot: Spot, recurs: Bool) -> Spot {
  if not recurs { return spot }
  @contexts += 1
  Spot { ..spot, context: @contexts }
}

fn Search.arrive(edit self, spot: Spot, edit ration: Ration) {
  match @steps[spot.step] {
    :fixed(text, _) => @pass_fixed(spot, text, edit ration)
    :end => @pass_end(spot)
    :blank(blank) => if @values[blank.field] is some(value) {
      @pass_blank(spot, blank, value, edit ration)
    } else if @visits.record(spot, :start) == :first {
      @offer_values(spot, blank)
    }
    :switch(switch) => if @included[switch.section] is some(is_in) {
      @pass_switch(spot, switch, is_in)
    } else if @visits.record(spot, :start) == :first {
      preference = @preferences.included[switch.section]
      first = preference.choices.first() else true
      @moves.push(:forget_choice(switch.section))
      if not preference.is_held { @moves.push(:choose(spot, switch, not first)) }
      @moves.push(:choose(spot, switch, first))
    }
  }
}

// The values that are preferred come first, then new ones from the shortest up, and last of all
// nothing. If it touches the next, a neat search tries new ones that end at a sign, then those that
// leave the next empty, and then the rest.
fn Search.offer_values(edit self, spot: Spot, blank: BlankStep) {
  start = if @reply.has_space_at(spot.at) { spot.at + 1 } else { spot.at }
  empty = Value { from: start, to: start }
  @moves.push(:forget_value(blank.field))
  if not @preferences.values[blank.field].is_held {
    @moves.push(:add_spaces(spot, blank, empty))
    @moves.push(:fill(spot, blank, empty))
    if not blank.brings_space or @reply.after_space(spot.at) is not none {
      @moves.push(:lengthen(spot, blank, empty))
      if blank.touches_next and @standard is :neat(..) and spot.boundary != :passed {
        @moves.push(:lengthen(Spot { ..spot, boundary: :at_end }, blank, empty))
        @moves.push(:lengthen(Spot { ..spot, boundary: :at_sign }, blank, empty))
      }
    }
  }

  for had in reverse @preferences.values[blank.field].choices {
    words = had.trim()
    if not @reply.text[start..].starts_with(words) { continue }
    @moves.push(:fill(spot, blank, Value {
      from: start,
      to: start + words.size,
      has_lead: had.starts_with(" "),
      has_trail: had.ends_with(" ") and not words.is_empty(),
      is_old: true,
    }))
  }
}

fn Search.offer_longer(edit self, spot: Spot, blank: BlankStep, shorter: Value) {
  if @reply.has_blank_line_at(shorter.to) { return }
  value = Value { ..shorter, to: @reply.next_end(shorter.to) else return }
  if value.to > @latest[spot.step] { return }

  // Unless the value is needed again, only its end matters, and every later end has been tried too.
  begun = @before_words(spot, blank) else return
  if not blank.recurs and @visits.record(Spot { ..begun, at: value.to }, :end) == :repeat { return }

  @moves.push(:lengthen(spot, blank, value))
  if spot.boundary == :at_sign and not @standard.sees(:word_and_sign, value.to) { return }
  @moves.push(:add_spaces(spot, blank, value))
  @moves.push(:fill(spot, blank, value))
}

// Returns the spot once a blank has begun a value that isn't empty, if it may.
fn Search.before_words(self, spot: Spot, blank: BlankStep) -> Spot? {
  if spot.boundary == :passed { return none }
  if blank.touches_last and @standard.sees(:in_word, spot.at) {
    spot.after_last_resort()
  } else {
    spot
  }
}

fn Search.offer_spaced(edit self, spot: Spot, blank: BlankStep, value: Value) {
  if value.from < value.to {
    @moves.push(:fill(spot, blank, Value { ..value, has_lead: true, has_trail: true }))
    @moves.push(:fill(spot, blank, Value { ..value, has_trail: true }))
  }

  @moves.push(:fill(spot, blank, Value { ..value, has_lead: true }))
}

// Each of these goes on to the next step, if the reply has what this one writes.
fn Search.pass_switch(edit self, spot: Spot, switch: SwitchStep, is_in: Bool) {
  step = if is_in { spot.step + 1 } else { switch.skip_to }

  // This can't wait for the end, or `visits` would rule out later steps that a real fit needs.
  for skipped in @steps[spot.step + 1..step] {
    :blank(blank) = skipped else continue
    is_absent = not blank.recurs and @values[blank.field] is none
    if is_absent and @preferences.values[blank.field].must_appear { return }
  }

  var next = Spot { ..spot, step }
  if is_in and switch.is_bare and @standard is :neat(seams, _) {
    next.ends_at = seams.after_paragraph(spot.at)
    if next.ends_at is none { next = next.after_last_resort() else return }
  }

  @moves.push(:arrive(next))
}

fn Search.pass_end(edit self, spot: Spot) {
  at = @reply.after_space(spot.at) else return
  var next = Spot { ..spot, step: spot.step + 1, at, ends_at: none }
  if spot.ends_at is some(end) and end != at { next = next.after_last_resort() else return }
  @moves.push(:arrive(next))
}

fn Search.pass_fixed(edit self, spot: Spot, text: Str, edit ration: Ration) {
  var at = spot.at
  for byte in text.bytes {
    if byte == ' ' {
      at = @reply.after_space(at) else return
    } else if @reply.text.get(at) == byte {
      at += 1
      ration.spend_on_byte()
    } else {
      return
    }
  }

  @moves.push(:arrive(Spot { ..spot, step: spot.step + 1, at }))
}

fn Search.pass_blank(edit self, spot: Spot, blank: BlankStep, value: Value, edit ration: Ration) {
  has_words = value.from < value.to
  begun = if has_words or value.has_lead { @before_words(spot, blank) else return } else { spot }
  var at = spot.at
  if value.has_lead or (blank.brings_space and has_words) {
    at = @reply.after_space(at) else return
  } else if has_words and @reply.has_space_at(at) {
    @wants_space[blank.field] = true
  }

  // A new value has no blank line in it, so it only equals marked text that has none either.
  text = if value.is_old { @reply.text.bytes } else { @reply.marked.bytes }
  if at == value.from {
    at = value.to
  } else {
    for byte in text[value.from..value.to] {
      if text.get(at) != byte { return }
      at += 1
      ration.spend_on_byte()
    }
  }

  if value.has_trail {
    at = @reply.after_space(at) else return
  } else if @reply.has_space_at(at) and not blank.is_before_space {
    @wants_space[blank.field] = true
  }

  boundary: Boundary = if blank.touches_next and spot.boundary is :at_end | :passed {
    :passed
  } else {
    :anywhere
  }

  @moves.push(:arrive(Spot { ..begun, step: spot.step + 1, at, boundary }))
}
