// Picks how a pattern is filled to give a reply. What the lead typed comes first, then what each
// tag was, and then the neatest new values.
import ../rules/template { Entry }
import ./backtracking { Row, Search, Preference, Preferences }
import ./flat { Flat }
import ./pattern { Pattern }
import ./steps { Step }
import ./typed { Typed }

// What each field and section was in a reply that the template already had, by their numbers.
pub data Earlier { values: List<Text?> = [], included: List<Bool?> = [] }

pub type Verdict = fits(Entry) | no_fit | too_slow

// Repeated tags can take any amount of work to match, so it's rationed. Each reply has an allowance
// for its size, and there's a reserve for the few that need more. A reply that's been corrected
// takes several searches, so it has a reserve of its own.
const work_per_byte = 12
const reserve = 2_000_000

// Looking for a neater fit is rationed apart, so it can't cost this reply or another its place.
const neat_work_per_byte = 200
const least_neat_work = 20_000

// `section_of` has an item for each paragraph.
pub type Matcher {
  steps: List<Step>,
  fields: List<Text>,
  section_count: Size,
  section_of: List<Size?>,
  work_left: Int = reserve,
}

pub fn Matcher.new(pattern: Pattern) -> Matcher {
  sections = pattern.section_tags()
  Matcher {
    steps: steps.of(pattern),
    fields: pattern.field_tags(),
    section_count: sections.size,
    section_of: pattern.blocks.map(block => Size.of(try sections.find(try block.section))),
  }
}

// `typed` has the newest value first.
pub fn Matcher.fit(
  edit self,
  reply: Flat,
  earlier: Earlier = Earlier {},
  typed: [Typed] = [],
) -> Verdict {
  @work_left = @work_left.clamp(0, reserve) + work_per_byte * reply.text.size
  work = if typed.is_empty() { @work_left } else { own_ration(reply) }
  var search = Search.of(@steps, reply, @preferences(earlier), work) else return :no_fit
  _ = hold_typed(edit search, typed, @fields)
  plain = search.run()
  if typed.is_empty() { @work_left = search.work_left }
  if search.has_given_up { return :too_slow }
  :fits(@entry(neatest(edit search, plain else return :no_fit)))
}

// Returns those of the typed values that `fit` would give the reply, or none if that's too slow.
pub fn Matcher.fitting(self, reply: Flat, earlier: Earlier, typed: [Typed]) -> List<Typed>? {
  var search = Search.of(@steps, reply, @preferences(earlier), own_ration(reply)) else return []
  held = hold_typed(edit search, typed, @fields)
  if search.has_given_up { none } else { held }
}

fn own_ration(reply: Flat) -> Int { reserve + work_per_byte * reply.text.size }

fn Matcher.preferences(self, earlier: Earlier) -> Preferences {
  Preferences {
    values: List.filled_by(
      @fields.size,
      at => preference_for(copy earlier.values.get(at) else none),
    ),
    included: List.filled_by(
      @section_count,
      at => preference_for(earlier.included.get(at) else none),
    ),
  }
}

fn preference_for<T>(take had: T?) -> Preference<T> {
  Preference { choices: if take had is some(it) { [it] } else { [] } }
}

// A section is left out if it writes nothing.
fn Matcher.entry(self, row: Row) -> Entry {
  values = row.values.map(value => Text(value else ""))
  var writes = List.filled(@section_count, false)
  for at, step in @steps {
    :switch(switch) = step else continue
    inside = @steps[at..switch.skip_to]
    has_words = inside.any(it => it is :blank(blank) and not values[blank.field].is_blank())
    if has_words or not switch.is_bare { writes[switch.section] = true }
  }

  included = @section_of.map(it => {
    section = it else return true
    row.included[section] and writes[section]
  })

  Entry { values, included }
}

// Holds each value that fits with the newer ones, and returns those.
fn hold_typed(edit search: Search, typed: [Typed], tags: [Text]) -> List<Typed> {
  fields = typed.map(it => tags.find(it.tag) else panic("a value is forgotten with its tag"))
  had = fields.map(field => copy search.preferences.values[field].choices)

  // An older one may be needed for a newer one to fit, since it can run across a blank line.
  for at, field in fields {
    search.preferences.values[field].choices.append(spacings(typed[at].words))
  }

  var held = List<Size>()
  for at, field in fields {
    if try_holding(edit search, field, spacings(typed[at].words)) { held.push(at) }
  }

  // Each then keeps the spaces that it had, if it can.
  for at in held {
    words = typed[at].words
    for value in had[at].filter(it => it.trim() == words) + spacings(words) {
      if try_holding(edit search, fields[at], [value]) { break }
    }
  }

  held.map(at => typed[at])
}

// Typed words only get a space at an end if nothing fits without one. The table doesn't show such a
// space, so nobody would know to type it.
fn spacings(words: Str) -> List<Text> { [Text(words), " {words}", "{words} ", " {words} "] }

// Holds a field to these values, and returns true, if the reply then still fits.
fn try_holding(edit search: Search, field: Size, take choices: List<Text>) -> Bool {
  before = replace(edit search.preferences.values[field], Preference { choices, is_held: true })
  if search.run() is not none { return true }
  search.preferences.values[field] = before
  false
}

// `plain` has the shortest values, and each paragraph that can go in. This looks again at all
// that's new in it, for the fit with the fewest last resorts.
fn neatest(edit search: Search, take plain: Row) -> Row {
  if not search.steps.any(may_need_last_resort) { return plain }
  if not hold_granted(edit search.preferences, plain) { return plain }

  search.seams = search.reply.seams()
  search.work_left = least_neat_work + neat_work_per_byte * search.reply.text.size
  var last_resorts = 0
  while not search.has_given_up {
    if search.run(last_resorts: last_resorts) is some(row) { return row }
    last_resorts += 1
  }

  plain
}

fn may_need_last_resort(step: Step) -> Bool {
  (step is :blank(blank) and blank.touches_next) or (step is :switch(switch) and switch.is_bare)
}

// Holds each tag that has its preference in a row, and returns whether there's any other.
fn hold_granted(edit preferences: Preferences, row: Row) -> Bool {
  var has_other = false
  for at, given in row.values {
    value = given else continue
    if preferences.values[at].choices.has(value) {
      preferences.values[at].is_held = true
    } else {
      has_other = true
    }
  }

  for at, is_in in row.included {
    if preferences.included[at].choices.has(is_in) {
      preferences.included[at].is_held = true
    } else {
      has_other = true
    }
  }

  has_other
}
