// An earlier version saved a corrected reply's row, but not which value had been typed. So any
// reply that it saved with a template may have been corrected, and has to keep its row while it's
// away.
//
// Such a template's typings aren't marked `is_complete`. Its first edit replaces its rows, so the
// replies are noted then, each by an empty list of typed values. Nothing else has an empty list.
import ../mine/flat { Key }
import ../mine/own { Own }
import ../mine/typed { Typings }

// Returns the replies that an earlier version may have corrected.
pub fn replies_of(own: Own) -> List<Key> {
  if not own.typed.is_complete { return own.past.keys }
  own.typed.by_reply.filter((_, values) => values.is_empty()).keys()
}

// Saves that these replies may have been corrected, for `replies_of` to find at the next edit.
pub fn note(edit typings: Typings, replies: [Key]) {
  claim every key: Key { typings.of(key) == (old typings).of(key) }

  for key in replies { _ = typings.by_reply.get_or_insert(key, []) }
}
