// Corrects a value in one of the lead's own templates. What she typed is saved, and the rest of the
// reply's new row is put in the template's past, where it stays as any value does.
import ./flat { Flat, Key }
import ./matching { Matcher }
import ./own { Mine, Own }
import ./ration { Ration }
import ./row { Row }
import ./shares
import ./typed { Typed }

// `id` is the template's, and `reply` is the reply's whole text.
pub data Correction { id: Int, reply: Text, tag: Text, typed: Text }

// It's `outdated` if the cell has gone since it was drawn.
pub type Refusal = no_fit | too_slow | won_by(title: Text) | outdated

// The row is worked out from what's saved, and not from the table, which lags behind in a large
// pile.
pub fn corrected(mine: Mine, correction: Correction) -> Mine {
  // No template's wording, name or turn changes, and only one reply's saved values do.
  claim if succeeds {
    result.made == mine.made and result.templates.size == mine.templates.size
  }

  claim if succeeds {
    every at, own in mine.templates {
      now = result.templates[at]
      if own.id == correction.id {
        key = Flat.of(correction.reply).key
        now == Own { ..own, revision: now.revision, past: now.past, typed: now.typed }
          and now.past.is_same_but_for(own.past, key)
          and every other: Key { other == key or now.typed.of(other) == own.typed.of(other) }
      } else {
        now == own
      }
    }
  }

  at = mine.templates.find_where(own => own.id == correction.id) else fail Refusal.outdated
  reply = Flat.of(correction.reply)
  winner = shares.winner_of(mine.templates, reply) else fail Refusal.outdated
  pattern = mine.templates[at].pattern
  field = pattern.field_tags().find(correction.tag) else fail Refusal.outdated
  var before = winner.row
  if winner.place != at or before.values[field] is none { fail Refusal.outdated }

  newest = Typed { tag: correction.tag, words: Flat.of(correction.typed).text }
  matcher = Matcher(pattern)
  typed = with_newest(matcher, reply, before, mine.templates[at].typed.of(reply.key), newest)

  // It doesn't keep any spaces that the cell had at its ends.
  before.values[field] = newest.words
  var ration = Ration.for_one(reply)
  :fits(after) = matcher.fit(reply, before, typed, edit ration) else fail Refusal.too_slow

  var changed = copy mine
  changed.templates[at].typed.by_reply[reply.key] = typed
  changed.templates[at].past.put(reply.key, pattern, after)
  changed.templates[at].revision += 1

  // A paragraph that's now left out takes its fixed characters with it.
  new_winner = shares.winner_of(changed.templates, reply) else fail Refusal.too_slow
  if new_winner.place != at { fail Refusal.won_by(mine.templates[new_winner.place].title) }
  changed
}

// Returns a reply's typed values once it has another. That only ends those that it pushes out of
// the row, so one that's waiting for a wording that it fits goes on waiting.
fn with_newest(
  matcher: Matcher,
  reply: Flat,
  row: Row,
  older: [Typed],
  newest: Typed,
) -> List<Typed> {
  wanted = [newest] + older.filter(it => it.tag != newest.tag)
  was_shown = matcher.fitting(reply, row, older) else fail Refusal.too_slow
  shown = matcher.fitting(reply, row, wanted) else fail Refusal.too_slow
  if not shown.has(newest) { fail Refusal.no_fit }
  wanted.filter(it => shown.has(it) or not was_shown.has(it))
}
