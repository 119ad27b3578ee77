// The templates that the lead has written, as they're saved.
import json { Json }
import ../naming/lineage { Label }
import ../rules/distinct { DistinctNames, Wish }
import ./past { Past }
import ./pattern { Pattern }

// `revision` counts the changes that can move replies or values, which a renaming can't.
pub data Own { id: Int, revision: Int = 0, title: Text, pattern: Pattern, past: Past }

pub fn Own.label(self) -> Label {
  tags = @pattern.field_tags() + @pattern.section_tags()
  Label { id: @id, revision: @revision, title: @title, tags }
}

// They're in the order that they were made. `made` is the next one's id.
pub data Mine { templates: List<Own> = [], made: Int = 0 }
pub Mine is Json

pub fn Mine.get(self, id: Int) -> read Own? { @templates.first_where(own => own.id == id) }

pub fn Mine.revisions(self) -> List<(Int, Int)> { @templates.map(own => (own.id, own.revision)) }

// What editing started from. It has an `id` if that was one of the lead's own.
pub data Basis { id: Int? = none, title: Text, past: Past = Past {} }

// Returns the template's place. It's made anew if another tab has removed it.
pub fn Mine.save(edit self, basis: Basis, pattern: Pattern) -> Size {
  past = basis.past.within(pattern)
  if @templates.find_where(own => own.id == basis.id) is some(at) {
    @templates[at] = Own { ..@templates[at], revision: @templates[at].revision + 1, pattern, past }
    return at
  }

  title = unused(basis.title, @templates.map(own => own.title), " ")
  @templates.push(Own { id: @made, title, pattern, past })
  @made += 1
  @templates.size - 1
}

pub fn Mine.remove(edit self, id: Int) { @templates.retain(own => own.id != id) }

// Returns the name, with a number if it's taken.
pub fn unused(name: Str, taken: [Text], joiner: Str) -> Text {
  wishes = taken.map(other => Wish { name: other, votes: 1 }) + [Wish { name }]
  DistinctNames.of(wishes, joiner).all[taken.size]
}
