// The page's state: what the lead has given, which is saved, and what was found in it.
import storage
import worker
import ./mine/corrections { Correction }
import ./mine/own { Basis, Mine }
import ./mine/past { Past }
import ./mine/pattern { Pattern }
import ./naming/anchors { Anchors }
import ./naming/names { Named, Names, Part }
import ./naming/separations { Separations }
import ./naming/suggestions
import ./pile { Pile }
import ./rules/distinct
import ./rules/template { Template }
import ./saving
import ./search/settings { Settings, Slider }
import ./sorter { Findings, Sorter }

// If there's only room to save some of these again, the pile gives way, so it comes last.
live saved_mine = storage.slot("mine", Mine {}, shows_notice: false)
live mine_keeper = saving.keeper(@saved_mine)
live saved_names = storage.slot("names", Names {}, shows_notice: false)
live names_keeper = saving.keeper(@saved_names)
live saved_separations = storage.slot("separations", Separations {}, shows_notice: false)
live separations_keeper = saving.keeper(@saved_separations)
live saved_settings = storage.slot("settings", Settings {}, shows_notice: false)
live settings_keeper = saving.keeper(@saved_settings)
live saved_pile = storage.slot("pile", Pile {}, shows_notice: false)
live pile_keeper = saving.keeper(@saved_pile)

pub live pile = @saved_pile.value
pub live settings = @saved_settings.value
pub live mine = @saved_mine.value
pub live reading = @pile.reading()
pub live replies = @reading.replies

// It's none until the pile has been sorted for the first time.
pub var findings: Findings? = none

// What's shown was found in the pile as it is now, and not in an earlier one.
tested claim if @findings is some(found) { found.sorting.replies == @replies }

// The lead's own templates, as `findings` has them.
var sorted_with = List<(Int, Int)>()

// It's false for a moment after one of those is changed.
pub live is_current = @findings is none or @sorted_with == @mine.revisions()

// Set if the browser wouldn't start the worker that does the sorting.
pub var has_no_worker = false

pub live templates = if @findings is some(found) {
  @saved_names.value.applied_to(found.sorting, @mine.with_newest_names(found.lineage))
} else {
  []
}

live anchors = Anchors.of(@replies)

pub fn use_pile(pile: Pile) { @saved_pile.set(pile) }

pub fn start_over() {
  @saved_pile.set(Pile {})
  @saved_names.set(Names {})
  @saved_separations.set(Separations {})
  @saved_mine.set(Mine {})
  reset_sliders()
}

pub fn slide(slider: Slider, position: Int) {
  @saved_settings.change(it => it.slide(slider, position))
}

pub fn reset_sliders() { @saved_settings.set(Settings {}) }

// Returns the template's id.
pub fn save_own(take basis: Basis, pattern: Pattern) -> Int {
  if basis.title.is_empty() {
    suggested = suggestions.titles([pattern.template([], [])])[0]
    basis.title = distinct.unused(suggested, @templates.map(named => named.title), " ")
  }

  @saved_mine.change(it => {
    at = it.save(basis, pattern)
    it.templates[at].id
  })
}

pub fn remove_own(id: Int) { @saved_mine.change(it => it.remove(id)) }

pub fn correct(correction: Correction) {
  @saved_mine.change(it => { it = corrections.corrected(it, correction) })
}

// In these two, an empty name brings back the suggested one.
pub fn name_template(named: Named, title: Str) {
  if named.own_id() is some(id) {
    wanted = if title.is_empty() { suggestions.titles([named.template])[0] } else { Text(title) }
    @saved_mine.change(it => it.rename(id, wanted))
  } else {
    anchor = @anchors.for_template(named.whole())
    @saved_names.change(it => it.pin(anchor, title))
  }
}

pub fn name_part(named: Named, part: Part, tag: Str) {
  if named.own_id() is some(id) {
    wanted = if tag.is_empty() { names.suggestion_for(named.template, part) } else { Text(tag) }
    @saved_mine.change(it => it.retag(id, named.tag(part), wanted))
  } else {
    anchor = names.anchor_of(named.whole(), part, @anchors)
    @saved_names.change(it => it.pin(anchor, tag))
  }
}

pub fn separate(named: Named, field: Size) {
  if named.origin is :own(label, _) {
    past = Past.of(named, @replies)
    @saved_mine.change(it => it.separate(label, named.tag(:field(field)), past))
  } else {
    set_apart(named.whole(), named.template.fields.blanks_of(field)[1..], true)
  }
}

pub fn rejoin(named: Named, field: Size) {
  set_apart(named.whole(), named.template.fields.blanks_of(field), false)
}

fn set_apart(template: Template, blanks: [Size], is_apart: Bool) {
  anchor = @anchors.for_blanks(template, blanks)
  @saved_separations.change(it => it.set(anchor, is_apart))
}

// The slow part, comparing each reply with every other, is done once and kept in a worker. While a
// slider is dragged, the search skips to its latest position.
task sort_pile {
  restart on @replies

  @findings = none
  @has_no_worker = false
  texts = @replies
  if texts.is_empty() { return }

  var sorter = await worker.keep(() => Sorter.of(texts)) else {
    @has_no_worker = true
    return
  }

  var shared_out = Mine {}
  loop {
    (wanted, apart, written) = (@settings, @saved_separations.value, @mine)
    if written != shared_out {
      await sorter.run(it => it.share_out(written.templates))
      shared_out = written
    }

    @findings = await sorter.run(it => it.findings(wanted, apart))
    @sorted_with = written.revisions()
    await until @settings != wanted or @saved_separations.value != apart or @mine != written
  }
}
