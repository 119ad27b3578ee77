// The templates that the lead has written, as they're saved.
import json { Json }
import ../naming/lineage { Label, Lineage }
import ../old_saves/old_corrections
import ../rules/distinct
import ./flat { Key }
import ./past { Past }
import ./pattern { Pattern }
import ./typed { Typings }

// `revision` counts the changes that can move replies or values, which a renaming can't.
pub data Own {
  id: Int,
  revision: Int = 0,
  title: Text,
  pattern: Pattern,
  past: Past,
  typed: Typings = Typings {},
}

// Gives it a new wording, and the `past` of the replies that it has now. Those that have been
// corrected keep their rows even while they're away.
fn Own.reword(edit self, pattern: Pattern, take past: Past) {
  maybe_corrected = old_corrections.replies_of(self)
  @typed = @typed.within(pattern.field_tags())
  corrected = Set.of(@typed.by_reply.keys() + maybe_corrected)
  old_corrections.note(edit @typed, maybe_corrected)

  present = Set.of(past.keys)
  for key, row in @past.by_reply(@pattern) {
    if corrected.has(key) and not present.has(key) { past.put(key, @pattern, row) }
  }

  (@pattern, @past) = (pattern, past.within(pattern))
  @revision += 1
}

pub fn Own.label(self) -> Label {
  Label { id: @id, revision: @revision, title: @title, tags: @pattern.tags() }
}

// They're in the order that they were made. `made` is the next one's id.
pub data Mine { templates: List<Own> = [], made: Int = 0 }
pub Mine is Json

pub fn Mine.get(self, id: Int) -> read Own? { @templates.first_where(own => own.id == id) }

pub fn Mine.revisions(self) -> List<(Int, Int)> { @templates.map(own => (own.id, own.revision)) }

// What editing started from. It has an `id` if that was one of the lead's own, and no title if it
// was a leftover. `saved` is that template of hers, as it was saved then.
pub data Basis { id: Int? = none, title: Text, past: Past = Past {}, saved: Own? = none }

// Returns the past with any rows that another tab has corrected since. If that tab has changed the
// wording, the lead is asked before its work is replaced.
fn Basis.past_beside(self, now: Own) -> Past {
  var past = @past
  if @saved is some(saved) and saved.pattern == now.pattern {
    before = saved.past.by_reply(now.pattern)
    for key, row in now.past.by_reply(now.pattern) {
      if before.get(key) != row { past.put(key, now.pattern, row) }
    }
  }

  past
}

// Returns the template's place. It's made anew if another tab has removed it.
pub fn Mine.save(edit self, basis: Basis, pattern: Pattern) -> Size {
  claim result < @templates.size and @templates[result].pattern == pattern
  claim @templates.size == max(old @templates.size, result + 1)

  // No other changes, and one that's saved again keeps its name and its turn.
  claim every at, own in old @templates {
    if at == result {
      own.id == basis.id and @templates[at].id == own.id and @templates[at].title == own.title
    } else {
      @templates[at] == own
    }
  }

  // It only forgets a typed value if the text lacks its tag.
  claim if (old @templates).get(result) is some(own) {
    every key: Key {
      @templates[result].typed.of(key)
        == own.typed.of(key).filter(it => pattern.field_tags().has(it.tag))
    }
  }

  if @templates.find_where(own => own.id == basis.id) is some(at) {
    past = basis.past_beside(@templates[at])
    @templates[at].reword(pattern, past)
    return at
  }

  title = distinct.unused(basis.title, @templates.map(own => own.title), " ")
  @templates.push(Own {
    id: @made,
    title,
    pattern,
    past: basis.past.within(pattern),
    typed: Typings(),
  })

  @made += 1
  @templates.size - 1
}

pub fn Mine.remove(edit self, id: Int) {
  claim @templates == (old @templates).filter(own => own.id != id)

  @templates.retain(own => own.id != id)
}

// A name that another of them has gets a number, so that the other keeps it.
pub fn Mine.rename(edit self, id: Int, title: Str) {
  others = @templates.filter(own => own.id != id).map(own => own.title)
  edit own = @templates.first_where(it => it.id == id) else return
  own.title = distinct.unused(title, others, " ")
}

// So does a tag, or two fields would become one.
pub fn Mine.retag(edit self, id: Int, from: Str, wanted: Str) {
  edit own = @templates.first_where(it => it.id == id) else return
  to = distinct.unused(wanted, own.pattern.tags().filter(tag => tag != from), "_")
  own.pattern.retag(from, to)
  own.past.retag(from, to)
  own.typed.retag(from, _ => [to])
}

// This is an edit, in which each of the field's blanks keeps the value that it has in `past`. It
// does nothing if the template has changed since `shown`.
pub fn Mine.separate(edit self, shown: Label, field: Str, take past: Past) {
  edit own = @templates.first_where(it => it.label() == shown) else return
  own.reword(copy own.pattern, past)
  added = own.pattern.separate(field)
  for tag in added { own.past.values[tag] = copy own.past.values[field] }

  // A typed value would bring in a paragraph that its reply lacks, so it only goes to the others.
  (pattern, rows) = (own.pattern, own.past)
  own.typed.retag(field, key => {
    present = ([Text(field)] + added).filter(tag => rows.has_blank(key, pattern, tag))
    if present.is_empty() { [Text(field)] } else { present }
  })
}

// A renaming needn't wait for the pile to be sorted again.
pub fn Mine.with_newest_names(self, take lineage: Lineage) -> Lineage {
  for edit origin in lineage.origins {
    if edit origin is :own(label, _)
        and @get(label.id) is some(own)
        and own.revision == label.revision {
      label = own.label()
    }
  }

  lineage
}
