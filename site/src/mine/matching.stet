// Finds how a pattern can be filled to give a reply. It tries each tag's choices from the top, in
// the order that they're preferred, and goes back when it's stuck, so the first fit is the best.
import ../rules/template { Entry }
import ./flat { Flat }
import ./pattern { Pattern }
import ./steps { Blank, Step, Switch }

// What each field and section was in a reply that the template already had, by their numbers. A
// field that's `pinned` has to have its value here, in a paragraph that goes in.
pub data Earlier { values: List<Text?> = [], included: List<Bool?> = [], pinned: Size? = none }

pub type Verdict = fits(Entry) | no_fit | too_slow

// Repeated tags can take any amount of work to match, so it's rationed. Each reply has an allowance
// for its size, and there's a reserve for the few that need more.
const work_per_byte = 12
const reserve = 2_000_000

// `section_of` has an item for each paragraph.
pub type Matcher {
  steps: List<Step>,
  field_count: Size,
  section_count: Size,
  section_of: List<Size?>,
  work_left: Int = reserve,
}

pub fn Matcher.new(pattern: Pattern) -> Matcher {
  sections = pattern.section_tags()
  Matcher {
    steps: steps.of(pattern),
    field_count: pattern.field_tags().size,
    section_count: sections.size,
    section_of: pattern.blocks.map(block => Size.of(try sections.find(try block.section))),
  }
}

pub fn Matcher.fit(edit self, reply: Flat, earlier: Earlier = Earlier {}) -> Verdict {
  @work_left = @work_left.clamp(0, reserve) + work_per_byte * reply.text.size
  latest = latest_starts(@steps, reply.text) else return :no_fit

  var search = Search {
    steps: @steps,
    latest,
    reply,
    earlier,
    last_pinned: @steps.find_last_where(step => step is :blank(it) and it.field == earlier.pinned),
    values: List.filled(@field_count, none),
    included: List.filled(@section_count, none),
    wants_space: List.filled(@field_count, false),
    work_left: @work_left,
  }

  verdict = search.run(@section_of)
  @work_left = search.work_left
  verdict
}

// Returns how late each step can start, and leave room for the fixed text that has to follow. Most
// replies lack some of that, and are ruled out here.
fn latest_starts(steps: [Step], reply: Str) -> List<Size>? {
  var rest = reply, latest = List<Size>()
  for step in reverse steps {
    if step is :fixed(text, true) and not text.is_blank() {
      (before, some(_)) = rest.cut_last_text(text.trim()) else return none
      rest = before
    }

    latest.push(rest.size)
  }

  latest.reversed()
}

// A stretch of the reply that has no space at either end, and any spaces that are put round it. One
// that `is_old` may run across a blank line.
data Value {
  from: Size,
  to: Size,
  has_lead: Bool = false,
  has_trail: Bool = false,
  is_old: Bool = false,
}

// The steps before `step` have given the reply up to `at`. `context` changes with each choice for a
// tag that recurs, so the rest of the search goes the same way from any two spots that are equal.
data Spot { step: Size, at: Size, context: Int }

// Something that's still to be tried.
type Move =
  | arrive(Spot)
  | choose(Spot, Switch, is_in: Bool)
  | fill(Spot, Blank, Value)
  | lengthen(Spot, Blank, Value)
  | add_spaces(Spot, Blank, Value)
  | forget_value(field: Size)
  | forget_choice(section: Size)

// The last of `moves` is tried first. A field `wants_space` once its value has met a space in the
// reply that nothing else supplies. `seen` has the context that each place was last reached in.
// `last_pinned` is the step of the pinned field's last blank.
data Search {
  steps: [Step],
  latest: List<Size>,
  reply: read Flat,
  earlier: read Earlier,
  last_pinned: Size?,
  values: List<Value?>,
  included: List<Bool?>,
  wants_space: List<Bool>,
  work_left: Int,
  moves: List<Move> = [],
  seen: Map<Int, Int> = Map(),
  contexts: Int = 0,
}

fn Search.run(edit self, section_of: [Size?]) -> Verdict {
  @moves.push(:arrive(Spot { step: 0, at: 0, context: 0 }))
  while @moves.pop() is some(move) {
    @work_left -= 1
    if @work_left < 0 { return :too_slow }

    match move {
      :arrive(spot) if spot.step < @steps.size => @arrive(spot)
      :arrive(spot) => if spot.at == @reply.text.size { return :fits(@entry(section_of)) }
      :choose(spot, switch, is_in) => {
        @included[switch.section] = is_in
        @pass_switch(@after_choice(spot, switch.recurs), switch, is_in)
      }
      :fill(spot, blank, value) => {
        @values[blank.field] = value
        @wants_space[blank.field] = false
        @pass_blank(@after_choice(spot, blank.recurs), blank, value)
      }
      :lengthen(spot, blank, value) => @offer_longer(spot, blank, value)
      :add_spaces(spot, blank, value) => if @wants_space[blank.field] {
        @offer_spaced(spot, blank, value)
      }
      :forget_value(field) => @values[field] = none
      :forget_choice(section) => @included[section] = none
    }
  }

  :no_fit
}

fn Search.entry(self, section_of: [Size?]) -> Entry {
  Entry {
    values: @values.map(value => if value is some(it) { text_of(it, @reply) } else { "" }),
    included: section_of.map(section => @included[section else return true] == true),
  }
}

fn text_of(value: Value, reply: Flat) -> Text {
  lead = if value.has_lead { " " } else { "" }
  trail = if value.has_trail { " " } else { "" }
  "{lead}{reply.text[value.from..value.to]}{trail}"
}

fn Search.after_choice(edit self, spot: Spot, recurs: Bool) -> Spot {
  if not recurs { return spot }
  @contexts += 1
  Spot { ..spot, context: @contexts }
}

// The search ends at the first fit, so whatever it has tried before has failed. It keeps track of
// where each step has started, and of where its value has ended.
fn Search.is_first_try(edit self, spot: Spot, is_end: Bool) -> Bool {
  place = 2 * (spot.step * (@reply.text.size + 1) + spot.at) + if is_end { 1 } else { 0 }
  @seen.put(place, spot.context) != spot.context
}

fn Search.arrive(edit self, spot: Spot) {
  match @steps[spot.step] {
    :fixed(text, _) => @pass_fixed(spot, text)
    :blank(blank) => if @values[blank.field] is some(value) {
      @pass_blank(spot, blank, value)
    } else if @is_first_try(spot, false) {
      @offer_values(spot, blank)
    }
    :switch(switch) => if @included[switch.section] is some(is_in) {
      @pass_switch(spot, switch, is_in)
    } else if @is_first_try(spot, false) {
      was_out = @earlier.included.get(switch.section) == some(some(false))
      @moves.push(:forget_choice(switch.section))
      @moves.push(:choose(spot, switch, was_out))
      @moves.push(:choose(spot, switch, not was_out))
    }
  }
}

// The value that it had comes first, then new ones from the shortest up, and last of all nothing.
fn Search.offer_values(edit self, spot: Spot, blank: Blank) {
  start = if @reply.has_space_at(spot.at) { spot.at + 1 } else { spot.at }
  empty = Value { from: start, to: start }
  @moves.push(:forget_value(blank.field))
  if blank.field != @earlier.pinned {
    @moves.push(:add_spaces(spot, blank, empty))
    @moves.push(:fill(spot, blank, empty))
    if not blank.brings_space or @reply.after_space(spot.at) is not none {
      @moves.push(:lengthen(spot, blank, empty))
    }
  }

  if @earlier.values.get(blank.field) is some(some(had)) {
    words = had.trim()
    if not @reply.text[start..].starts_with(words) { return }
    @moves.push(:fill(spot, blank, Value {
      from: start,
      to: start + words.size,
      has_lead: had.starts_with(" "),
      has_trail: had.ends_with(" ") and not words.is_empty(),
      is_old: true,
    }))
  }
}

fn Search.offer_longer(edit self, spot: Spot, blank: Blank, shorter: Value) {
  if @reply.has_blank_line_at(shorter.to) { return }
  value = Value { ..shorter, to: @reply.next_end(shorter.to) else return }
  if value.to > @latest[spot.step] { return }

  // Unless the value is needed again, only its end matters, and every later end has been tried too.
  if not blank.recurs and not @is_first_try(Spot { ..spot, at: value.to }, true) { return }

  @moves.push(:lengthen(spot, blank, value))
  @moves.push(:add_spaces(spot, blank, value))
  @moves.push(:fill(spot, blank, value))
}

fn Search.offer_spaced(edit self, spot: Spot, blank: Blank, value: Value) {
  if value.from < value.to {
    @moves.push(:fill(spot, blank, Value { ..value, has_lead: true, has_trail: true }))
    @moves.push(:fill(spot, blank, Value { ..value, has_trail: true }))
  }

  @moves.push(:fill(spot, blank, Value { ..value, has_lead: true }))
}

// Each of these goes on to the next step, if the reply has what this one writes.
fn Search.pass_switch(edit self, spot: Spot, switch: Switch, is_in: Bool) {
  step = if is_in { spot.step + 1 } else { switch.skip_to }

  // This can't wait for the end, or `seen` would rule out later steps that a real fit needs.
  if @earlier.pinned is some(field) and @last_pinned is some(last) {
    if last < step and @values[field] is none { return }
  }

  @moves.push(:arrive(Spot { ..spot, step }))
}

fn Search.pass_fixed(edit self, spot: Spot, text: Str) {
  var at = spot.at
  for byte in text.bytes {
    if byte == ' ' {
      at = @reply.after_space(at) else return
    } else if @reply.text.get(at) == byte {
      at += 1
      @work_left -= 1
    } else {
      return
    }
  }

  @moves.push(:arrive(Spot { ..spot, step: spot.step + 1, at }))
}

fn Search.pass_blank(edit self, spot: Spot, blank: Blank, value: Value) {
  has_words = value.from < value.to
  var at = spot.at
  if value.has_lead or (blank.brings_space and has_words) {
    at = @reply.after_space(at) else return
  } else if has_words and @reply.has_space_at(at) {
    @wants_space[blank.field] = true
  }

  // A new value has no blank line in it, so it only equals marked text that has none either.
  text = if value.is_old { @reply.text.bytes } else { @reply.marked.bytes }
  if at == value.from {
    at = value.to
  } else {
    for byte in text[value.from..value.to] {
      if text.get(at) != byte { return }
      at += 1
      @work_left -= 1
    }
  }

  if value.has_trail {
    at = @reply.after_space(at) else return
  } else if @reply.has_space_at(at) and not blank.is_before_space {
    @wants_space[blank.field] = true
  }

  @moves.push(:arrive(Spot { ..spot, step: spot.step + 1, at }))
}
