// Corrects a value in one of the lead's own templates. The reply's new row is put in the template's
// past, and it fits, so from then on it stays as any value does.
import ../rules/template { Entry }
import ./flat { Flat }
import ./matching { Earlier, Matcher }
import ./own { Mine, Own }
import ./pattern { Pattern }
import ./shares

// `id` is the template's, and `reply` is the reply's whole text.
pub data Correction { id: Int, reply: Text, tag: Text, typed: Text }

// It's `outdated` if the cell has gone since it was drawn.
pub type Refusal = no_fit | too_slow | won_by(title: Text) | outdated

// The row is worked out from what's saved, and not from the table, which lags behind in a large
// pile.
pub fn corrected(mine: Mine, correction: Correction) -> Mine {
  // No template's wording, name or turn changes, and only one reply's saved values do.
  claim if succeeds {
    result.made == mine.made and result.templates.size == mine.templates.size
  }

  claim if succeeds {
    every at, own in mine.templates {
      now = result.templates[at]
      if own.id == correction.id {
        now == Own { ..own, revision: now.revision, past: now.past }
          and now.past.is_same_but_for(own.past, Flat.of(correction.reply).key)
      } else {
        now == own
      }
    }
  }

  at = mine.templates.find_where(own => own.id == correction.id) else fail Refusal.outdated
  (winner, entry) = match_of(mine, correction.reply) else fail Refusal.outdated
  pattern = mine.templates[at].pattern
  field = pattern.field_tags().find(correction.tag) else fail Refusal.outdated
  before = row_of(pattern, entry)
  if winner != at or before.values[field] is none { fail Refusal.outdated }

  reply = Flat.of(correction.reply)
  after = row_of(pattern, fit_round(pattern, reply, before, field, Flat.of(correction.typed).text))
  var changed = copy mine
  changed.templates[at].past.put(reply.key, pattern, after)
  changed.templates[at].revision += 1

  // A paragraph that's now left out takes its fixed characters with it.
  (new_winner, _) = match_of(changed, correction.reply) else fail Refusal.too_slow
  if new_winner != at { fail Refusal.won_by(mine.templates[new_winner].title) }
  changed
}

// Returns the place of the template that wins a reply, and the reply's entry in it.
fn match_of(mine: Mine, reply: Text) -> (Size, Entry)? {
  found = shares.of(mine.templates, [reply])
  winner = try found.find_where(share => not share.template.replies.is_empty())
  (winner, found[winner].template.entry(0))
}

// A field that's only in paragraphs that are left out has no value, not even an empty one.
fn row_of(pattern: Pattern, entry: Entry) -> Earlier {
  Earlier {
    values: pattern.template([0], [entry]).fields.values.map(column => copy column[0]),
    included: pattern.section_tags().map(tag => {
      entry.included[try pattern.blocks.find_where(block => block.section == tag)]
    }),
  }
}

// The words only get a space at an end if nothing fits without one. The table doesn't show such a
// space, so nobody would know to type it.
fn fit_round(pattern: Pattern, reply: Flat, take row: Earlier, field: Size, words: Str) -> Entry {
  var matcher = Matcher(pattern)
  row.pinned = field
  for value in [Text(words), " {words}", "{words} ", " {words} "] {
    row.values[field] = value
    match take matcher.fit(reply, earlier: row) {
      :fits(entry) => return entry
      :no_fit => {}
      :too_slow => fail Refusal.too_slow
    }
  }

  fail Refusal.no_fit
}
