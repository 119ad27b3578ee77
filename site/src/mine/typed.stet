// The values that the lead has typed in a template's table. They're saved apart from its other
// values, which an edit replaces.
import ./flat { Key }

// The words have their spacing normalized, and no space at either end.
pub data Typed { tag: Text, words: Text }

// Each corrected reply has its values, with the newest first. An earlier version didn't record
// them, so the list of a template that it saved isn't complete.
pub data Typings { by_reply: Map<Key, List<Typed>> = Map(), is_complete: Bool = false }

pub fn Typings.of(self, key: Key) -> [Typed] { @by_reply.get(key) else [] }

// Forgets the values of other tags. If the list isn't complete, any of the `saved` replies may have
// been corrected, so each is listed from now on, with no values.
pub fn Typings.within(self, tags: [Text], saved: [Key]) -> Typings {
  claim every key: Key { result.of(key) == @of(key).filter(it => tags.has(it.tag)) }

  var by_reply = Map<Key, List<Typed>>()
  for key, values in @by_reply {
    kept = values.filter(it => tags.has(it.tag))
    if values.is_empty() or not kept.is_empty() { by_reply[key] = kept }
  }

  if not @is_complete {
    for key in saved { _ = by_reply.get_or_insert(key, []) }
  }

  Typings { by_reply, is_complete: true }
}

// Gives each value that was typed under one tag the tags that `to` returns for its reply.
pub fn Typings.retag(edit self, from: Str, to: fn(Key) -> List<Text>) {
  for key, edit values in @by_reply {
    values = values.flat_map(it => {
      if it.tag == from { to(key).map(tag => Typed { ..it, tag }) } else { [it] }
    })
  }
}
